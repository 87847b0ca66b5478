// Follows a difference from where it arises to where it's kept. In `luck[k] = rng.Intn(6)` the
// generator causes it, but it's luck that carries it out. This only adds names to a loop that's
// already flagged, so it errs towards naming too much.
import ./effects { Effect }
import ./findings { Finding, Reason, verdict }
import ./memory { Memory }
import ./ownership { Ownership, Until }
import ./rules
import ./syntax { Expr, Package, Range, Span, Statement, StatementId, VariableId }

type Cause { name: Text, reason: Reason }

type Spread {
  package: read Package,
  ownership: read Ownership,
  locals: Span,
  writers: Set<StatementId>,  // The statements that a write is listed under.
  statements: Map<StatementId, Cause> = Map(),
  variables: Map<VariableId, Cause> = Map(),
}

pub fn further_findings(
  memory: Memory,
  range: Range,
  effects: [Effect],
  findings: [Finding],
) -> List<Finding> {
  claim if verdict(findings) != :depends { result.is_empty() }

  if verdict(findings) != :depends { return [] }
  unsettled = Set.of(findings.filter(f => f.reason.verdict == :depends).map(f => f.name))
  var sure = List<(Effect, Reason)>(), doubtful = List<(Effect, Reason)>(), mixed = List<Finding>()
  for effect in effects {
    if effect.deed == :draw { sure.push((effect, :drawn_value)) }
    :access(access) = effect.deed else continue
    if not effects.any(other => other.is_write() and disturbs(memory, other, effect)) { continue }

    // A contest reads what it holds, so if something else changes one prize, all are unsettled.
    // Filling a list reads its counter.
    is_read = access.act is :look | :visit | :win(_, _) | :unsettled(_) | :advance(_)
    is_sure = unsettled.has(effect.name)
      or (is_read and effects.any(other => {
        other.is_write()
          and are_nested(other.name, effect.name)
          and unsettled.has(other.name)
          and disturbs(memory, other, effect)
      }))

    match (is_read, is_sure) {
      (true, true) => sure.push((effect, :unsettled_value))
      (true, false) => doubtful.push((effect, :doubtful_value))
      (false, true) => mixed.push(finding_at(effect, Cause { name: "", reason: :mixed_changes }))
      (false, false) => {}
    }
  }

  follow(memory, range, effects, sure) + mixed + follow(memory, range, effects, doubtful)
}

fn disturbs(memory: Memory, write: Effect, effect: Effect) -> Bool {
  effect.deed is :access(access) and write != effect and rules.clashes(memory, access, write)
}

// Says whether one name is for a part of the other, as side.runs is of side.
fn are_nested(a: Str, b: Str) -> Bool {
  rest = a.strip_prefix(b) else (b.strip_prefix(a) else return false)
  rest.starts_with(".") or rest.starts_with("[")
}

fn finding_at(effect: Effect, cause: Cause) -> Finding {
  Finding {
    line: effect.line,
    class: if cause.reason == :drawn_value { :drawing } else { rules.class_of(effect) },
    reason: cause.reason,
    name: effect.name,
    detail: cause.name,
    inside: effect.inside,
  }
}

// Returns a finding for each write or exit that the differences from these sources can reach.
fn follow(
  memory: Memory,
  range: Range,
  effects: [Effect],
  sources: [(Effect, Reason)],
) -> List<Finding> {
  if sources.is_empty() { return [] }
  writers = Set.of(effects.filter(effect => effect.is_write()).map(effect => effect.statement))
  Memory { package, ownership } = memory
  var spread = Spread { package, ownership, locals: range.locals, writers }
  var entries: Cause? = none  // Why the entries themselves differ, if the loop changes its map.
  for (effect, reason) in sources {
    cause = Cause { name: effect.name, reason }
    if effect.deed is :access(access) and access.act == :visit { entries = cause }
    if reason == :drawn_value or not spread.statements.has(effect.statement) {
      spread.statements[effect.statement] = cause
    }
  }

  // An inner loop can take a value back to an earlier statement.
  var known = 0
  while known < spread.statements.size + spread.variables.size {
    known = spread.statements.size + spread.variables.size
    _ = spread.through(range.body, entries)
    spread.through_own_entry(memory, effects)
  }

  effects.filter_map(effect => {
    cause = try spread.statements.get(effect.statement)
    if effect.is_write() or effect.deed is :exit(_) { finding_at(effect, cause) } else { none }
  })
}

// Returns the cause of any jump in the block, which decides whether later statements run.
fn Spread.through(edit self, block: [Statement], condition: Cause?) -> Cause? {
  var jump: Cause? = none
  for statement in block {
    cause = @cause_of(statement) else (condition else jump)
    if cause is some(found) { @mark(statement, found) }
    if statement.action is :jump(_) { jump = jump else cause }
    statement.each_block(inner => jump = @through(inner, cause) else jump)

    // A jump in an inner loop also decides how often the statements before it run.
    if statement.action is :repeat(_) | :range(_) and cause is none and jump is some(found) {
      @mark(statement, found)
    }
  }

  jump
}

// In `luck[k] = rng.Intn(6); total += luck[k]`, the read clashes with no other iteration.
fn Spread.through_own_entry(edit self, memory: Memory, effects: [Effect]) {
  for write in effects {
    :access(written) = write.deed else continue
    if not write.is_write() or not written.is_own() { continue }
    cause = copy @statements.get(write.statement) else continue
    for other in effects {
      if other.deed is :access(access)
          and access.act == :look
          and memory.may_overlap(access.spot, written.spot) {
        _ = @statements.get_or_insert(other.statement, cause)
      }
    }
  }
}

fn Spread.cause_of(self, statement: Statement) -> Cause? {
  if @statements.get(statement.id) is some(cause) { return cause }
  var exprs = statement.exprs()

  // A contest's writes are listed under its branch, and not under its assignments.
  if @writers.has(statement.id) {
    statement.each_block(block => for inner in block { exprs.append(inner.exprs()) })
  }

  exprs.filter_map(expr => @cause_in(expr)).pop()
}

fn Spread.cause_in(self, expr: Expr) -> Cause? {
  if expr.form is :variable(id) { return @variables.get(id) }
  expr.operands.filter_map(operand => @cause_in(operand)).pop()
}

fn Spread.mark(edit self, statement: Statement, cause: Cause) {
  @statements[statement.id] = cause
  assigned = match statement.action {
    :assign(targets, _) => targets.filter_map(target => target.first_variable())
    :range(range) => range.variables()
    :evaluate(call) => call.operands
      .filter(operand => @package.kind(operand.type_id) is :pointer | :slice | :map)
      .filter_map(operand => operand.first_variable())
    else => []
  }

  for id in assigned + @changed_indirectly(statement) {
    if @package.declares(@locals, id) { @variables[id] = cause }
  }
}

// Writes to the iteration's own memory aren't listed. So a statement that writes through a
// reference, or passes one on, is taken to change any of that memory that it could reach.
fn Spread.changed_indirectly(self, statement: Statement) -> List<VariableId> {
  exprs = statement.exprs()
  is_indirect = exprs.any(expr => @passes_reference(expr))
    or (statement.action is :assign(targets, _) and targets.any(t => t.container() is not none))
  if not is_indirect { return [] }

  var ids = List<VariableId>()
  for id in @locals.first..@locals.end {
    variable = @package.variable(id)
    is_reached = @package.kind(variable.type_id) is :pointer | :slice | :map
      and @ownership.owner(variable) is some(owner)
      and (not @ownership.is_sealed(owner, Until {}) or exprs.any(e => e.mentions(variable)))
    if is_reached or @ownership.is_addressed(id) { ids.push(id) }
  }

  ids
}

fn Spread.passes_reference(self, expr: Expr) -> Bool {
  is_call = expr.form is :call(_) | :library(_) | :log | :builtin("copy") | :unknown(_, _)
  expr.operands.any(operand => {
    (is_call and @package.may_hold_reference(operand.type_id)) or @passes_reference(operand)
  })
}
