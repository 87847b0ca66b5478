// Finds every loop over a map, and has each one judged.
import ./effects { Effect }
import ./findings { Finding, verdict }
import ./looks { check_range }
import ./memory { Memory }
import ./rules { is_fair }
import ./sorting { natural_sorting }
import ./syntax { Expr, Function, Package, PieceId, Statement, StatementId }
import ./walker { Walker }

pub data Loop {
  file: Text,
  line: Int,
  site: Site,
  function: Text,
  over: Text,
  findings: List<Finding>,
  range: StatementId? = none,  // A loop that's hidden in a library call has none.
  effects: ProofOnly<List<Effect>> = proof_only([]),
}

// Where a loop is, in terms that no move or change of layout affects.
pub data Site {
  declaration: PieceId,
  statement: Int,  // It's counted from the top of the declaration.
}

pub fn site_of(function: Function, statement: Statement) -> Site {
  Site {
    declaration: function.declaration.id,
    statement: statement.id - function.declaration.statements_before,
  }
}

// These hand out a map's entries in no fixed order, with no range statement in the package.
const hidden_loops: List<Text> = [
  "maps.All", "maps.Keys", "maps.Values", "maps.DeleteFunc", "maps.EqualFunc", "sync.Map.Range",
  "reflect.Value.MapKeys", "reflect.Value.MapRange", "reflect.Value.Seq", "reflect.Value.Seq2",
  "reflect.MapIter.Reset",
]

// Says whether wanted is the statement, or is inside it at any depth.
spec fn includes(statement: Statement, wanted: Statement) -> Bool {
  statement == wanted or match statement.action {
    :branch(arms) => arms.any(arm => arm.body.any(inner => includes(inner, wanted)))
    :breakable(body) | :repeat(body) => body.any(inner => includes(inner, wanted))
    :range(range) => range.body.any(inner => includes(inner, wanted))
    :assign(_, _) | :evaluate(_) | :jump(_) | :give_back(_) => false
  }
}

spec fn ranges_over_map(package: Package, statement: Statement) -> Bool {
  statement.action is :range(range)
    and package.types.get(range.over.type_id) is some(type)
    and type.kind == :map
}

spec fn hides_loop(expr: Expr) -> Bool {
  (expr.form is :library(name) and hidden_loops.has(name))
    or expr.operands.any(operand => hides_loop(operand))
}

spec fn has_hidden_loop(statement: Statement) -> Bool {
  match statement.action {
    :assign(targets, values) => (targets + values).any(expr => hides_loop(expr))
    :evaluate(expr) => hides_loop(expr)
    :branch(arms) => arms.any(arm => hides_loop(arm.condition))
    :range(range) => hides_loop(range.over)
    :give_back(values) => values.any(expr => hides_loop(expr))
    :breakable(_) | :repeat(_) | :jump(_) => false
  }
}

spec fn lists(loops: [Loop], file: Str, line: Int, range: StatementId?) -> Bool {
  any found in loops {
    found.file == file and found.line == line and found.range == range
  }
}

// Any loop that the statement itself has is among the loops.
spec fn covers(loops: [Loop], package: Package, file: Str, statement: Statement) -> Bool {
  (not ranges_over_map(package, statement) or lists(loops, file, statement.line, statement.id))
    and (not has_hidden_loop(statement)
      or statement.library_lines.any(line => lists(loops, file, line, none)))
}

spec fn covers_block(loops: [Loop], package: Package, file: Str, block: [Statement]) -> Bool {
  every statement in block {
    every wanted: Statement {
      if includes(statement, wanted) { covers(loops, package, file, wanted) }
    }
  }
}

spec fn are_fair(memory: Memory, loops: [Loop]) -> Bool {
  every found in loops {
    found.range is none or is_fair(memory, found.effects, verdict(found.findings))
  }
}

// Returns the loops in the order of their files and lines.
pub fn check(memory: Memory) -> List<Loop> {
  claim every function in memory.package.functions {
    covers_block(result, memory.package, function.file, function.body)
  }

  claim are_fair(memory, result)

  var loops = List<Loop>(), walker = Walker.new(memory)
  for at, function in memory.package.functions {
    invariant every done in memory.package.functions[..at] {
      covers_block(loops, memory.package, done.file, done.body)
    }

    loops.append(check_block(edit walker, memory, function, function.body))
  }

  loops.sort_by(found => (found.file[..], found.line))
  loops
}

fn check_block(
  edit walker: Walker,
  memory: Memory,
  function: Function,
  block: [Statement],
) -> List<Loop> {
  claim covers_block(result, memory.package, function.file, block)
  claim are_fair(memory, result)

  var loops = List<Loop>()
  for statement in block {
    loops.append(check_statement(edit walker, memory, function, statement))
    loops.append(check_inside(edit walker, memory, function, statement))
  }

  loops
}

fn check_inside(
  edit walker: Walker,
  memory: Memory,
  function: Function,
  statement: Statement,
) -> List<Loop> {
  claim every wanted: Statement {
    if includes(statement, wanted) and wanted != statement {
      covers(result, memory.package, function.file, wanted)
    }
  }

  claim are_fair(memory, result)

  match statement.action {
    :branch(arms) => {
      var loops = List<Loop>()
      for arm in arms {
        loops.append(check_block(edit walker, memory, function, arm.body))
      }

      loops
    }
    :breakable(body) | :repeat(body) => check_block(edit walker, memory, function, body)
    :range(range) => check_block(edit walker, memory, function, range.body)
    :assign(_, _) | :evaluate(_) | :jump(_) | :give_back(_) => []
  }
}

// Leaves out the statement's blocks.
fn check_statement(
  edit walker: Walker,
  memory: Memory,
  function: Function,
  statement: Statement,
) -> List<Loop> {
  claim covers(result, memory.package, function.file, statement)
  claim are_fair(memory, result)

  var uses_seen = 0
  var loops =
    check_hidden(memory.package, function, statement, written_exprs(statement), edit uses_seen)
  if statement.action is :range(range) and memory.package.kind(range.over.type_id) == :map {
    loops.push(check_range(edit walker, memory, function, statement, range))
  }

  loops
}

// `x += y` is translated as `x = x + y`, but any loop in x is there only once.
fn written_exprs(statement: Statement) -> List<Expr> {
  claim if has_hidden_loop(statement) { result.any(expr => hides_loop(expr)) }

  if statement.is_shorthand
      and statement.action is :assign([target], [value])
      and value.operands.first() == target {
    return [value]
  }

  statement.exprs()
}

fn check_hidden(
  package: Package,
  function: Function,
  statement: Statement,
  exprs: [Expr],
  edit uses_seen: Int,  // How many of the statement's library_lines have been passed.
) -> List<Loop> {
  claim every found in result {
    found.file == function.file and statement.library_lines.has(found.line) and found.range is none
  }

  claim if exprs.any(expr => hides_loop(expr)) { not result.is_empty() }

  var loops = List<Loop>()
  for expr in exprs {
    if (expr.form, expr.operands[..]) is (:library("slices.Sorted"), [source])
        and source.form is :library("maps.Keys" | "maps.Values") {
      line = statement.library_lines[uses_seen + 1]
      uses_seen += 2
      reason = rules.reason_for_list(natural_sorting(package, expr.type_id))
      finding = Finding { line, class: :collecting, reason, name: "the list" }
      loops.push(hidden_loop(function, statement, package.spell(source.operands[0]), finding))
      loops.append(check_hidden(package, function, statement, source.operands, edit uses_seen))
      continue
    }

    if expr.form is :library(name) and hidden_loops.has(name) {
      line = statement.library_lines[uses_seen]
      detail = "calls {name}, and where the entries go isn't followed"
      finding = Finding { line, class: :unknown, reason: :unknown_effect, detail }
      over = package.spell(expr.operands.first() else expr)
      loops.push(hidden_loop(function, statement, over, finding))
    }

    if expr.form is :library(_) { uses_seen += 1 }
    loops.append(check_hidden(package, function, statement, expr.operands, edit uses_seen))
  }

  loops
}

fn hidden_loop(
  function: Function,
  statement: Statement,
  take over: Text,
  take finding: Finding,
) -> Loop {
  Loop {
    file: function.file,
    line: finding.line,
    site: site_of(function, statement),
    function: function.name,
    over,
    findings: [finding],
  }
}
