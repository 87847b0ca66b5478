// Finds every loop over a map, and has each one judged.
import ./findings { Finding }
import ./memory { Memory }
import ./rules
import ./sorting { natural_sorting, sorting_after }
import ./spread
import ./syntax { Expr, Function, Package, Range, Statement }
import ./walker { Walker }

pub data Loop { file: Text, line: Int, function: Text, over: Text, findings: List<Finding> }

// These hand out a map's entries in no fixed order, with no range statement in the package.
const hidden_loops: List<Text> = [
  "maps.All", "maps.Keys", "maps.Values", "maps.DeleteFunc", "maps.EqualFunc", "sync.Map.Range",
  "reflect.Value.MapKeys", "reflect.Value.MapRange", "reflect.Value.Seq", "reflect.Value.Seq2",
  "reflect.MapIter.Reset",
]

// Returns the loops in the order of their files and lines.
pub fn check(take package: Package) -> List<Loop> {
  var loops = List<Loop>()
  memory = Memory.new(package)
  var walker = Walker.new(memory)
  for function in memory.package.functions {
    check_block(edit walker, function, function.body, edit loops)
  }

  loops.sort_by(found => (found.file[..], found.line))
  loops
}

fn check_block(
  edit walker: Walker,
  function: Function,
  block: [Statement],
  edit loops: List<Loop>,
) {
  package = walker.memory.package
  for statement in block {
    line = statement.line
    var found = List<(Text, List<Finding>)>()
    for expr in statement.exprs() { check_hidden(package, expr, line, edit found) }
    if statement.action is :range(range) and package.kind(range.over.type_id) == :map {
      found.push((package.spell(range.over), check_range(edit walker, function, statement, range)))
    }

    for (over, findings) in take found {
      loops.push(Loop { file: function.file, line, function: function.name, over, findings })
    }

    statement.each_block(inner => check_block(edit walker, function, inner, edit loops))
  }
}

fn check_range(
  edit walker: Walker,
  function: Function,
  statement: Statement,
  range: Range,
) -> List<Finding> {
  var effects = walker.loop_effects(statement, range)
  for edit effect in effects {
    :access(access) = edit effect.deed else continue
    access.act = match access.act {
      :append(some(list), _) =>
        :append(list, sorting_after(edit walker, function, statement.id, list, false))
      :fill(list, counter, _) =>
        :fill(list, counter, sorting_after(edit walker, function, statement.id, list, true))
      else => continue
    }
  }

  findings = rules.judge(walker.memory, effects)
  findings + spread.further_findings(walker.memory, range, effects, findings)
}

fn check_hidden(package: Package, expr: Expr, line: Int, edit found: List<(Text, List<Finding>)>) {
  if (expr.form, expr.operands[..]) is (:library("slices.Sorted"), [source])
      and source.form is :library("maps.Keys" | "maps.Values") {
    map = source.operands[0]
    reason = rules.reason_for_list(natural_sorting(package, expr.type_id))
    found.push(
      (package.spell(map), [Finding { line, class: :collecting, reason, name: "the list" }])
    )
    return check_hidden(package, map, line, edit found)
  }

  if expr.form is :library(name) and hidden_loops.has(name) {
    detail = "calls {name}, and where the entries go isn't followed"
    finding = Finding { line, class: :unknown, reason: :unknown_effect, detail }
    found.push((package.spell(expr.operands.first() else expr), [finding]))
  }

  for operand in expr.operands { check_hidden(package, operand, line, edit found) }
}
