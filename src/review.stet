// Decides which loops are accepted.
import ./acceptances { Acceptance, LoopKey }
import ./findings { verdict }
import ./loops { Loop }

// A loop, with the acceptance that holds for it.
pub data Entry { found: Loop, acceptance: Acceptance? }

pub fn Entry.passes(self) -> Bool {
  @acceptance is not none or verdict(@found.findings) == :harmless
}

// The loop's entry in the report may not show it, since that has one finding for each name.
fn has_float_total(found: Loop) -> Bool {
  found.findings.any(finding => finding.reason == :float_total)
}

// Returns what a list would call the loop, or none if it can't be accepted.
fn key_of(found: Loop, fingerprint: Text?) -> LoopKey? {
  if verdict(found.findings) == :harmless or has_float_total(found) { return none }
  LoopKey { fingerprint: try fingerprint, function: found.function }
}

pub table Problem | explanation: Str {
  no_loop         | "this build has no loop over a map there"
  only_harmless   | "what's there is harmless already"
  float_total     | "a floating-point total is never accepted"
}

pub data BadPlace { place: Text, problem: Problem }

pub fn BadPlace.message(self) -> Text { "can't accept \"{@place}\": {@problem.explanation}" }

// Returns what to accept at FILE:LINE. Here and below, each loop has its fingerprint's position.
pub fn keys_at(place: Str, loops: [Loop], fingerprints: [Text?]) -> List<LoopKey> {
  var keys = List<LoopKey>(), problem = Problem.no_loop
  for at, found in loops {
    if "{found.file}:{found.line}" != place { continue }
    if has_float_total(found) { fail BadPlace { place, problem: :float_total } }
    if key_of(found, fingerprints[at]) is some(key) { keys.push(key) }
    problem = :only_harmless
  }

  if keys.is_empty() { fail BadPlace { place, problem } }
  keys
}

pub fn review(loops: [Loop], fingerprints: [Text?], list: [Acceptance]) -> List<Entry> {
  var by_key = Map<LoopKey, Acceptance>()
  for acceptance in list { by_key[acceptance.key] = acceptance }

  var entries = List<Entry>()
  for at, found in loops {
    acceptance = if key_of(found, fingerprints[at]) is some(key) { by_key.get(key) } else { none }
    entries.push(Entry { found, acceptance })
  }

  entries
}

// Returns the acceptances that hold for no loop.
pub fn unused(list: [Acceptance], entries: [Entry]) -> List<Acceptance> {
  used = Set.of(entries.filter_map(entry => entry.acceptance?.key))
  list.filter(acceptance => not used.has(acceptance.key))
}
