// Finds every loop over a map, and has each one judged.
import ./effects { Effect }
import ./findings { Finding, verdict }
import ./hidden { check_hidden, has_hidden_loop }
import ./looks { check_range }
import ./memory { Memory }
import ./rules { is_fair }
import ./syntax { Function, Package, PieceId, Statement, StatementId }
import ./walker { Walker }

pub data Loop {
  file: Text,
  line: Int,
  site: Site,
  function: Text,
  over: Text,
  findings: List<Finding>,
  range: StatementId? = none,  // A loop that's hidden in a library call has none.
  effects: ProofOnly<List<Effect>> = proof_only([]),
}

// Where a loop is, in terms that no move or change of layout affects.
pub data Site {
  declaration: PieceId,
  statement: Int,  // It's counted from the top of the declaration.
}

pub fn site_of(function: Function, statement: Statement) -> Site {
  Site {
    declaration: function.declaration.id,
    statement: statement.id - function.declaration.statements_before,
  }
}

// Says whether wanted is the statement, or is inside it at any depth.
spec fn includes(statement: Statement, wanted: Statement) -> Bool {
  statement == wanted or match statement.action {
    :branch(arms) => arms.any(arm => arm.body.any(inner => includes(inner, wanted)))
    :breakable(body) | :repeat(body) => body.any(inner => includes(inner, wanted))
    :range(range) => range.body.any(inner => includes(inner, wanted))
    :assign(_, _) | :evaluate(_) | :jump(_) | :give_back(_) => false
  }
}

spec fn ranges_over_map(package: Package, statement: Statement) -> Bool {
  statement.action is :range(range)
    and package.types.get(range.over.type_id) is some(type)
    and type.kind == :map
}

spec fn lists(loops: [Loop], file: Str, line: Int, range: StatementId?) -> Bool {
  any found in loops {
    found.file == file and found.line == line and found.range == range
  }
}

// Any loop that the statement itself has is among the loops.
spec fn covers(loops: [Loop], package: Package, file: Str, statement: Statement) -> Bool {
  (not ranges_over_map(package, statement) or lists(loops, file, statement.line, statement.id))
    and (not has_hidden_loop(statement) or not statement.hidden_loops.is_empty())
    and statement.hidden_loops.all(its => lists(loops, file, its.line, none))
}

spec fn covers_block(loops: [Loop], package: Package, file: Str, block: [Statement]) -> Bool {
  every statement in block {
    every wanted: Statement {
      if includes(statement, wanted) { covers(loops, package, file, wanted) }
    }
  }
}

spec fn are_fair(memory: Memory, loops: [Loop]) -> Bool {
  every found in loops {
    found.range is none or is_fair(memory, found.effects, verdict(found.findings))
  }
}

// Returns the loops in the order of their files and lines.
pub fn check(memory: Memory) -> List<Loop> {
  claim every function in memory.package.functions {
    covers_block(result, memory.package, function.file, function.body)
  }

  claim are_fair(memory, result)

  var loops = List<Loop>(), walker = Walker.new(memory)
  for at, function in memory.package.functions {
    invariant every done in memory.package.functions[..at] {
      covers_block(loops, memory.package, done.file, done.body)
    }

    loops.append(check_block(edit walker, memory, function, function.body))
  }

  loops.sort_by(found => (found.file[..], found.line))
  loops
}

fn check_block(
  edit walker: Walker,
  memory: Memory,
  function: Function,
  block: [Statement],
) -> List<Loop> {
  claim covers_block(result, memory.package, function.file, block)
  claim are_fair(memory, result)

  var loops = List<Loop>()
  for statement in block {
    loops.append(check_statement(edit walker, memory, function, statement))
    loops.append(check_inside(edit walker, memory, function, statement))
  }

  loops
}

fn check_inside(
  edit walker: Walker,
  memory: Memory,
  function: Function,
  statement: Statement,
) -> List<Loop> {
  claim every wanted: Statement {
    if includes(statement, wanted) and wanted != statement {
      covers(result, memory.package, function.file, wanted)
    }
  }

  claim are_fair(memory, result)

  match statement.action {
    :branch(arms) => {
      var loops = List<Loop>()
      for arm in arms {
        loops.append(check_block(edit walker, memory, function, arm.body))
      }

      loops
    }
    :breakable(body) | :repeat(body) => check_block(edit walker, memory, function, body)
    :range(range) => check_block(edit walker, memory, function, range.body)
    :assign(_, _) | :evaluate(_) | :jump(_) | :give_back(_) => []
  }
}

// Leaves out the statement's blocks.
fn check_statement(
  edit walker: Walker,
  memory: Memory,
  function: Function,
  statement: Statement,
) -> List<Loop> {
  claim covers(result, memory.package, function.file, statement)
  claim are_fair(memory, result)

  var loops = check_hidden(memory.package, function, statement)
  if statement.action is :range(range) and memory.package.kind(range.over.type_id) == :map {
    loops.push(check_range(edit walker, memory, function, statement, range))
  }

  loops
}
