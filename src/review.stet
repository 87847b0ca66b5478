// Decides which loops are accepted.
import ./acceptances { Acceptance, LoopKey }
import ./findings { verdict }
import ./loops { Loop }

// A loop, with the acceptance that holds for it.
pub data Entry { found: Loop, acceptance: Acceptance? }

pub fn Entry.passes(self) -> Bool {
  @acceptance is not none or verdict(@found.findings) == :harmless
}

// The loop's entry in the report may not show it, since that has one finding for each name.
fn has_float_total(found: Loop) -> Bool {
  found.findings.any(finding => finding.reason == :float_total)
}

// Returns what a list would call the loop, or none if it can't be accepted.
fn key_of(found: Loop, fingerprint: Text?) -> LoopKey? {
  if verdict(found.findings) == :harmless or has_float_total(found) { return none }
  LoopKey { fingerprint: try fingerprint, function: found.function }
}

pub table Problem | explanation: Str {
  no_loop         | "this build has no loop over a map there"
  only_harmless   | "what's there is harmless already"
  float_total     | "a floating-point total is never accepted"
}

pub data BadPlace { place: Text, problem: Problem }

pub fn BadPlace.message(self) -> Text { "can't accept \"{@place}\": {@problem.explanation}" }

// Returns what to accept at FILE:LINE. Here and below, each loop has its fingerprint's position.
pub fn keys_at(place: Str, loops: [Loop], fingerprints: [Text?]) -> List<LoopKey> {
  var keys = List<LoopKey>(), problem = Problem.no_loop
  for at, found in loops {
    if "{found.file}:{found.line}" != place { continue }
    if has_float_total(found) { fail BadPlace { place, problem: :float_total } }
    if key_of(found, fingerprints[at]) is some(key) { keys.push(key) }
    problem = :only_harmless
  }

  if keys.is_empty() { fail BadPlace { place, problem } }
  keys
}

// The loop isn't harmless, has no floating-point total, and is the one that the key names.
spec fn can_accept(key: LoopKey, found: Loop, fingerprint: Text?) -> Bool {
  fingerprint == key.fingerprint
    and found.function == key.function
    and found.findings.any(finding => finding.reason.verdict != :harmless)
    and found.findings.all(finding => finding.reason != :float_total)
}

spec fn is_reviewed(entry: Entry, fingerprint: Text?, list: [Acceptance]) -> Bool {
  match entry.acceptance {
    some(given) => list.has(given) and can_accept(given.key, entry.found, fingerprint)
    none => every listed in list { not can_accept(listed.key, entry.found, fingerprint) }
  }
}

pub fn review(loops: [Loop], fingerprints: [Text?], list: [Acceptance]) -> List<Entry> {
  // No loop is lost or changed, and each is accepted just when the list has its fingerprint.
  claim result.size == loops.size and every at, entry in result {
    identical(entry.found, loops[at]) and is_reviewed(entry, fingerprints.get(at) else none, list)
  }

  var by_key = Map<LoopKey, Acceptance>()
  for at, acceptance in list {
    invariant every key, given in by_key { given.key == key and list.has(given) }
    invariant every done in list[..at] { by_key.has(done.key) }

    by_key[acceptance.key] = acceptance
  }

  var entries = List<Entry>()
  for at, found in loops {
    acceptance = if key_of(found, fingerprints[at]) is some(key) { by_key.get(key) } else { none }
    entries.push(Entry { found, acceptance })
  }

  entries
}

// Returns the acceptances that hold for no loop.
pub fn unused(list: [Acceptance], entries: [Entry]) -> List<Acceptance> {
  used = Set.of(entries.filter_map(entry => entry.acceptance?.key))
  list.filter(acceptance => not used.has(acceptance.key))
}
