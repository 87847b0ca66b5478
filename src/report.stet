// Words the loops for a reader, with those that depend on order first.
import ./findings { Finding, Verdict, carriers, principal, verdict }
import ./loops { Loop }

pub fn report(loops: [Loop]) -> Text {
  var text = "", counts = List<Text>()
  for wanted in Verdict.all {
    group = loops.filter(found => verdict(found.findings) == wanted)
    for found in group { text.add(describe(found, wanted)) }
    if not group.is_empty() { text.add("\n") }
    counts.push("{group.size.with_commas()} {wanted.adjective}")
  }

  text + "{loops.size.with_noun("loop", "loops")} over maps: {counts.join(", ")}\n"
}

fn describe(found: Loop, verdict: Verdict) -> Text {
  names = carriers(found.findings)
  var text = "{found.file}:{found.line}: {verdict.label}"
  if not names.is_empty() { text.add(", carried out by {names.join(", ")}") }
  text.add(" (over {found.over}, in {found.function})\n")
  for finding in principal(found.findings).sorted_by(finding => not names.has(finding.name)) {
    inside = if finding.inside.is_empty() { "" } else { " (in {finding.inside})" }
    text.add("  line {finding.line}{inside}, {finding.class.label}: {explain(finding)}\n")
  }

  text
}

// The name and the detail are source text, which may itself contain NAME or OTHER.
fn explain(finding: Finding) -> Text {
  finding.reason.explanation.split_text("NAME")
    .map(part => part.replace("OTHER", finding.detail))
    .join(finding.name)
}
