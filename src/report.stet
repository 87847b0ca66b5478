// Words the loops for a reader, with those that depend on order first.
import ./findings { Finding, carriers, principal, verdict }
import ./loops { Loop }
import ./review { Entry }

table Group | adjective: Str {
  depends   | "order-dependent"
  unknown   | "unknown"
  accepted  | "accepted"
  harmless  | "harmless"
}

fn group_of(entry: Entry) -> Group {
  if entry.acceptance is not none { return :accepted }
  match verdict(entry.found.findings) {
    :depends => :depends
    :unknown => :unknown
    :harmless => :harmless
  }
}

// The text begins with the loop's place, whether it's accepted, and its verdict.
pub spec fn announces(text: [u8], entry: Entry) -> Bool {
  opaque
  found = entry.found
  mark = if entry.acceptance is none { ": " } else { ": accepted: " }
  words = match verdict(found.findings) {
    :depends => "depends on order, carried out by "
    :unknown => "unknown ("
    :harmless => "harmless ("
  }

  text.starts_with(
    found.file.bytes + ":".bytes + signed_decimal(found.line) + mark.bytes + words.bytes
  )
}

// Returns the report in pieces: an entry for each loop, a blank line after each group, and a tally.
pub fn report(entries: [Entry]) -> List<Text> {
  claim every entry in entries {
    any piece in result { announces(piece.bytes, entry) }
  }

  var pieces = List<Text>()
  for at, wanted in Group.all {
    invariant every entry in entries {
      if Group.all[..at].has(group_of(entry)) {
        any piece in pieces { announces(piece.bytes, entry) }
      }
    }

    group = describe_group(entries, wanted)
    if not group.is_empty() { pieces.append(group + ["\n"]) }
  }

  pieces + [tally(entries)]
}

const tally_order: List<Group> = [:depends, :unknown, :harmless, :accepted]

fn tally(entries: [Entry]) -> Text {
  counts = tally_order.filter_map(group => {
    count = entries.count(entry => group_of(entry) == group)
    if group == :accepted and count == 0 { return none }
    "{count.with_commas()} {group.adjective}"
  })

  "{entries.size.with_noun("loop", "loops")} over maps: {counts.join(", ")}\n"
}

fn describe_group(entries: [Entry], wanted: Group) -> List<Text> {
  claim every entry in entries {
    if group_of(entry) == wanted {
      any piece in result { announces(piece.bytes, entry) }
    }
  }

  claim result.size == entries.count(entry => group_of(entry) == wanted)

  var group = List<Text>()
  for entry in entries {
    if group_of(entry) == wanted { group.push(describe(entry)) }
  }

  group
}

fn describe(entry: Entry) -> Text {
  claim announces(result.bytes, entry)

  found = entry.found
  acceptance = entry.acceptance else return "{found.file}:{found.line}: " + judgment(found)
  "{found.file}:{found.line}: accepted: " + judgment(found) + "  reason: {acceptance.reason}\n"
}

// What the loop's entry says, apart from its file and its line numbers.
pub fn wording(found: Loop) -> Text {
  judgment(Loop {
    ..found,
    findings: found.findings.map(finding => Finding { ..finding, line: 0 }),
  })
}

// What follows the loop's place. It's the same whether or not the loop is accepted.
fn judgment(found: Loop) -> Text {
  names = carriers(found.findings)
  var text: Text = verdict(found.findings).label
  if not names.is_empty() { text.add(", carried out by {names.join(", ")}") }
  text + " (over {found.over}, in {found.function})\n" + details(found.findings, names)
}

// The carriers come first.
fn details(findings: [Finding], names: [Text]) -> Text {
  var text = ""
  for finding in principal(findings).sorted_by(finding => not names.has(finding.name)) {
    inside = if finding.inside.is_empty() { "" } else { " (in {finding.inside})" }
    text.add("  line {finding.line}{inside}, {finding.class.label}: {explain(finding)}\n")
  }

  text
}

// The name and the detail are source text, which may itself contain NAME or OTHER.
fn explain(finding: Finding) -> Text {
  finding.reason.explanation.split_text("NAME")
    .map(part => part.replace("OTHER", finding.detail))
    .join(finding.name)
}
