// Follows a difference from where it arises to where it's kept. In `luck[k] = rng.Intn(6)` the
// generator causes it, but it's luck that carries it out. This only adds names to a loop that's
// already flagged, so it can afford to be rough.
import ./effects { Effect }
import ./findings { Finding, verdict }
import ./memory { Memory }
import ./rules
import ./syntax { Expr, Range, Span, Statement, StatementId, VariableId }

type Cause { name: Text, is_draw: Bool = false }

type Spread {
  locals: Span,
  statements: Map<StatementId, Cause> = Map(),
  variables: Map<VariableId, Cause> = Map(),
}

pub fn further_findings(
  memory: Memory,
  range: Range,
  effects: [Effect],
  findings: [Finding],
) -> List<Finding> {
  claim if verdict(findings) == :harmless { result.is_empty() }

  if verdict(findings) != :depends { return [] }
  unsettled = Set.of(findings.filter(f => f.reason.verdict == :depends).map(f => f.name))
  var spread = Spread { locals: range.locals }
  for effect in effects {
    match effect.deed {
      :draw => spread.statements[effect.statement] = Cause { name: effect.name, is_draw: true }
      :access(access) if access.act == :look and unsettled.has(effect.name) => {
        if effects.any(other => rules.clashes(memory, access, other)) {
          _ = spread.statements.get_or_insert(effect.statement, Cause { name: effect.name })
        }
      }
      else => {}
    }
  }

  // An inner loop can take a value back to an earlier statement.
  var known = 0
  while known < spread.statements.size + spread.variables.size {
    known = spread.statements.size + spread.variables.size
    _ = spread.through(range.body, none)
  }

  effects.filter_map(effect => {
    cause = try spread.statements.get(effect.statement)
    if not effect.is_write() and effect.deed is not :exit(_) { return none }
    Finding {
      line: effect.line,
      class: if cause.is_draw { :drawing } else { rules.class_of(effect) },
      reason: if cause.is_draw { :drawn_value } else { :unsettled_value },
      name: effect.name,
      detail: cause.name,
      inside: effect.inside,
    }
  })
}

// Returns the cause of any jump in the block, which decides whether later statements run.
fn Spread.through(edit self, block: [Statement], condition: Cause?) -> Cause? {
  var jump: Cause? = none
  for statement in block {
    cause = @cause_of(statement) else (condition else jump)
    if cause is some(found) { @mark(statement, found) }
    if statement.action is :jump(_) { jump = jump else cause }
    statement.each_block(inner => jump = @through(inner, cause) else jump)
  }

  jump
}

fn Spread.cause_of(self, statement: Statement) -> Cause? {
  if @statements.get(statement.id) is some(cause) { return cause }
  statement.exprs().filter_map(expr => @cause_in(expr)).pop()
}

fn Spread.cause_in(self, expr: Expr) -> Cause? {
  if expr.form is :variable(id) { return @variables.get(id) }
  expr.operands.filter_map(operand => @cause_in(operand)).pop()
}

fn Spread.mark(edit self, statement: Statement, cause: Cause) {
  @statements[statement.id] = cause
  assigned = match statement.action {
    :assign(targets, _) => targets.filter_map(target => target.first_variable())
    :range(range) => [range.key, range.value].filter_map(id => id)
    else => []
  }

  for id in assigned {
    if @locals.first <= id < @locals.end { @variables[id] = cause }
  }
}
