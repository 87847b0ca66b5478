// Words the loops for a reader, with those that depend on order first.
import ./findings { Finding, Verdict, carriers, principal, verdict }
import ./loops { Loop }

// The entry begins with the loop's place and verdict.
pub spec fn announces(entry: [u8], found: Loop) -> Bool {
  opaque
  words = match verdict(found.findings) {
    :depends => "depends on order, carried out by "
    :unknown => "unknown ("
    :harmless => "harmless ("
  }

  entry.starts_with(
    found.file.bytes + ":".bytes + signed_decimal(found.line) + ": ".bytes + words.bytes
  )
}

// Returns the report in pieces: an entry for each loop, a blank line after each group, and a tally.
pub fn report(loops: [Loop]) -> List<Text> {
  claim every found in loops {
    any entry in result { announces(entry.bytes, found) }
  }

  var pieces = List<Text>(), counts = List<Text>()
  for at, wanted in Verdict.all {
    invariant every found in loops {
      if Verdict.all[..at].has(verdict(found.findings)) {
        any entry in pieces { announces(entry.bytes, found) }
      }
    }

    group = entries(loops, wanted)
    counts.push("{group.size.with_commas()} {wanted.adjective}")
    if not group.is_empty() { pieces.append(group + ["\n"]) }
  }

  pieces + ["{loops.size.with_noun("loop", "loops")} over maps: {counts.join(", ")}\n"]
}

fn entries(loops: [Loop], wanted: Verdict) -> List<Text> {
  claim every found in loops {
    if verdict(found.findings) == wanted {
      any entry in result { announces(entry.bytes, found) }
    }
  }

  claim result.size == loops.count(found => verdict(found.findings) == wanted)

  var group = List<Text>()
  for found in loops {
    if verdict(found.findings) == wanted { group.push(describe(found)) }
  }

  group
}

// What the loop's entry says, apart from its file and its line numbers.
pub fn wording(found: Loop) -> Text {
  findings = found.findings.map(finding => Finding { ..finding, line: 0 })
  describe(Loop { ..found, file: "", line: 0, findings })
}

fn describe(found: Loop) -> Text {
  claim announces(result.bytes, found)

  names = carriers(found.findings)
  var text = "{found.file}:{found.line}: {verdict(found.findings).label}"
  if not names.is_empty() { text.add(", carried out by {names.join(", ")}") }
  text + " (over {found.over}, in {found.function})\n" + details(found.findings, names)
}

// The carriers come first.
fn details(findings: [Finding], names: [Text]) -> Text {
  var text = ""
  for finding in principal(findings).sorted_by(finding => not names.has(finding.name)) {
    inside = if finding.inside.is_empty() { "" } else { " (in {finding.inside})" }
    text.add("  line {finding.line}{inside}, {finding.class.label}: {explain(finding)}\n")
  }

  text
}

// The name and the detail are source text, which may itself contain NAME or OTHER.
fn explain(finding: Finding) -> Text {
  finding.reason.explanation.split_text("NAME")
    .map(part => part.replace("OTHER", finding.detail))
    .join(finding.name)
}
