// Judges the loops that are hidden in library calls, such as maps.Keys(m). syntax.go finds them,
// and turns those that can be followed into ranges.
import ./findings { Finding }
import ./loops { Loop, site_of }
import ./rules { reason_for_list }
import ./sorting { natural_sorting }
import ./syntax { Expr, Function, HiddenLoop, Package, Statement }

// A statement that uses one of these has to be listed. No proof reaches the Go side, which goes by
// its own list in go/checked/hidden.go, so `check_hidden` makes sure that it passed over none.
const hiding_functions: List<Text> = [
  "maps.All", "maps.Keys", "maps.Values", "maps.DeleteFunc", "maps.EqualFunc", "sync.Map.Range",
  "reflect.Value.MapKeys", "reflect.Value.MapRange", "reflect.Value.Seq", "reflect.Value.Seq2",
  "reflect.MapIter.Reset",
]

spec fn hides_loop(expr: Expr) -> Bool {
  (expr.form is :library(name) and hiding_functions.has(name))
    or expr.operands.any(operand => hides_loop(operand))
}

pub spec fn has_hidden_loop(statement: Statement) -> Bool {
  match statement.action {
    :assign(targets, values) => (targets + values).any(expr => hides_loop(expr))
    :evaluate(expr) => hides_loop(expr)
    :branch(arms) => arms.any(arm => hides_loop(arm.condition))
    :range(range) => hides_loop(range.over)
    :give_back(values) => values.any(expr => hides_loop(expr))
    :breakable(_) | :repeat(_) | :jump(_) => false
  }
}

// Leaves out the statement's blocks.
pub fn check_hidden(package: Package, function: Function, statement: Statement) -> List<Loop> {
  claim if has_hidden_loop(statement) { not result.is_empty() }
  claim result.size == statement.hidden_loops.size and every at, found in result {
    found.file == function.file
      and found.line == statement.hidden_loops[at].line
      and found.range is none
  }

  if statement.hidden_loops.is_empty()
      and statement.exprs().any(expr => uses_hiding_function(expr)) {
    panic("syntax.go notes every hidden loop")
  }

  statement.hidden_loops.map(hidden => Loop {
    file: function.file,
    line: hidden.line,
    site: site_of(function, statement),
    function: function.name,
    over: package.spell(hidden.over),
    findings: [finding_for(package, hidden)],
  })
}

fn uses_hiding_function(expr: Expr) -> Bool {
  claim if hides_loop(expr) { result }

  if expr.form is :library(name) and hiding_functions.has(name) { return true }
  expr.operands.any(operand => uses_hiding_function(operand))
}

fn finding_for(package: Package, hidden: HiddenLoop) -> Finding {
  HiddenLoop { function, line, sorted_into, .. } = hidden
  list_type = sorted_into else {
    detail = "calls {function}, and where the entries go isn't followed"
    return Finding { line, class: :unknown, reason: :unknown_effect, detail }
  }

  reason = reason_for_list(natural_sorting(package, list_type))
  Finding { line, class: :collecting, reason, name: "the list" }
}
