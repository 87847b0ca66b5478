// Judges a `range` over a map, and decides how many looks that takes.
import ./effects { Effect }
import ./findings { verdict }
import ./loops { Loop, site_of }
import ./memory { Memory }
import ./rules { is_fair }
import ./sorting { sorting_after }
import ./spread
import ./syntax { Function, Range, Statement }
import ./walker { LogView, Walker }

// A loop that doesn't log gets only one look, in which a log line before its sort is a use of the
// list only if it may show the list.
//
// A loop that logs gets two. The second sees through every log line, and decides whether the loop
// is harmless. The first sees through none, and names the carriers if both flag the loop. So
// seeing through a log line never changes the carriers of a loop that's flagged anyway, which
// would lapse its acceptance.
//
// `in_loop` is for the loop and for its sort's comparison. `around_loop` is for the statements
// that lead up to the loop, and those between it and the sort.
pub table Look | in_loop: LogView | around_loop: LogView {
  only         | :plain           | :through
  first        | :plain           | :plain
  second       | :through         | :through
}

spec fn differ_only_in_sorting(found: [Effect], judged: [Effect]) -> Bool {
  found.size == judged.size and every at in 0..found.size {
    match (found[at].deed, judged[at].deed) {
      (:access(a), :access(b)) => a.spot == b.spot and a.pin == b.pin and match (a.act, b.act) {
        (:append(some(list), _), :append(other, _)) => other == list
        (:fill(list, counter, _), :fill(other, its, _)) => other == list and its == counter
        else => a.act == b.act
      }
      else => found[at].deed == judged[at].deed
    }
  }
}

pub fn check_range(
  edit walker: Walker,
  memory: Memory,
  function: Function,
  statement: Statement,
  range: Range,
) -> Loop {
  claim result.range == statement.id
    and result.file == function.file
    and result.line == statement.line
  claim is_fair(memory, result.effects, verdict(result.findings))

  // It's judged by all the effects that were found.
  claim any Walker.loop_effects(_, _, walked, _, _) returned found {
    walked == statement and differ_only_in_sorting(found, result.effects)
  }

  // The first walk also tells whether the loop logs, and is the only look's if it doesn't.
  plain = walker.loop_effects(function, statement, range, Look.first.in_loop)
  if not plain.any(effect => effect.deed == :log) {
    return look_at(edit walker, memory, function, statement, range, :only, plain)
  }

  first = look_at(edit walker, memory, function, statement, range, :first, plain)
  seen_through = walker.loop_effects(function, statement, range, Look.second.in_loop)
  second = look_at(edit walker, memory, function, statement, range, :second, seen_through)
  settle(first, second)
}

// If both looks flag a loop, the first one's carriers stand.
fn settle(take first: Loop, take second: Loop) -> Loop {
  claim identical(result, second)
    or (identical(result, Loop { ..first, findings: result.findings })
      and verdict(first.findings) != :harmless
      and verdict(result.findings) != :harmless)
  claim (verdict(result.findings) == :harmless) == (verdict(second.findings) == :harmless)
  claim if verdict(first.findings) != :harmless and verdict(second.findings) != :harmless {
    first.findings.all(finding => result.findings.has(finding))
      and result.findings.all(its => first.findings.has(its) or its.reason == :unknown_effect)
  }

  // A person who accepts the loop isn't left unaware of an unknown effect.
  claim every finding in second.findings {
    if finding.reason == :unknown_effect { result.findings.has(finding) }
  }

  if verdict(first.findings) == :harmless or verdict(second.findings) == :harmless { return second }
  unknowns = second.findings.filter(finding => finding.reason == :unknown_effect)
  Loop { ..first, findings: first.findings + unknowns }
}

// Follows each list that the loop collects to its sort, and then judges the effects.
fn look_at(
  edit walker: Walker,
  memory: Memory,
  function: Function,
  statement: Statement,
  range: Range,
  look: Look,
  take found: List<Effect>,
) -> Loop {
  claim result.range == statement.id
    and result.file == function.file
    and result.line == statement.line
  claim is_fair(memory, result.effects, verdict(result.findings))
  claim differ_only_in_sorting(found, result.effects)

  var effects = found
  for edit effect in effects {
    :access(access) = edit effect.deed else continue
    access.act = match access.act {
      :append(some(list), _) => :append(
        list,
        sorting_after(edit walker, function, statement.id, list, look, is_filled: false),
      )
      :fill(list, counter, _) => :fill(
        list,
        counter,
        sorting_after(edit walker, function, statement.id, list, look, is_filled: true),
      )
      else => continue
    }
  }

  findings = rules.judge(memory, effects)
  Loop {
    file: function.file,
    line: statement.line,
    site: site_of(function, statement),
    function: function.name,
    over: memory.package.spell(range.over),
    findings: findings + spread.further_findings(memory, range, effects, findings),
    range: statement.id,
    effects: proof_only(effects),
  }
}
