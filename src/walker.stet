// Goes through a loop's body, and lists its effects.
part assignments, calls, contests, entries, exits, flows, logging

import ./comparisons { Comparison }
import ./effects { Access, Act, Deed, Effect, Operator, Pin }
import ./library
import ./memory { Memory, Spot }
import ./ownership { Until, is_fresh }
import ./ranking { Rank, Test }
import ./syntax {
  Action, Arm, Expr, Form, Formatting, Function, FunctionId, Package, Range, Span, Statement,
  StatementId, TypeId, Variable, VariableId,
}

pub type Walker {
  pub readonly memory: read Memory,
  frame: Frame = Frame { log_view: :plain },
  summaries: Map<Call, Summary> = Map(),
  cyclic_calls: List<Call> = [],                     // Those whose summaries meet a cycle.
  meets_cycle: Bool = false,                         // The summary that's being made does.
  logged_parameters: Map<VariableId, Bool> = Map(),  // Whether each only goes to the log.
}

// The piece of code that's being walked.
type Frame {
  log_view: LogView,
  locals: Span = Span { first: 0, end: 0 },  // No other iteration can see these variables.
  roles: Map<VariableId, Role> = Map(),
  call: Call? = none,        // It's set in a function that the loop calls.
  is_generic: Bool = false,  // That function may be given other types by another call.
  is_loop: Bool = false,
  first_statement: StatementId = 0,
  sealed_until: Until = Until {},  // After that, an owner's leaks don't matter.
  statement: StatementId = 0,
  line: Int = 0,
  effects: List<Effect> = [],
}

pub fn Walker.new(memory: Memory) -> Walker { Walker { memory } }

pub fn Walker.loop_effects(
  edit self,
  function: Function,
  statement: Statement,
  range: Range,
  log_view: LogView,
) -> List<Effect> {
  Statement { id, line, .. } = statement
  frame = Frame {
    log_view,
    locals: range.locals,
    is_loop: true,
    first_statement: id,
    sealed_until: Until { line, locals: function.locals },
    statement: id,
    line,
  }

  outer = replace(edit @frame, frame)

  // Finding the roles may follow calls out of turn, so that comes before the cycles are forgotten.
  @frame.roles = @range_roles(range)
  @forget_cycles()
  @walk_block(range.body)
  @visit_map(id, line, range)
  if range.shares_variables { @check_shared_variables(range) }
  @leave(outer)
}

// Lists all that an expression does, even to local variables.
pub fn Walker.expr_effects(edit self, expr: Expr, log_view: LogView) -> List<Effect> {
  outer = replace(edit @frame, Frame { log_view })
  @walk(expr)
  @leave(outer)
}

// The same, for a statement. Its jumps and returns aren't listed.
pub fn Walker.statement_effects(
  edit self,
  statement: Statement,
  log_view: LogView,
) -> List<Effect> {
  outer = replace(edit @frame, Frame { log_view })
  @walk_statement(statement)
  @leave(outer)
}

// The same, for the library's sort of a slice.
pub fn Walker.sort_effects(
  edit self,
  list: Expr,
  comparator: Expr?,
  log_view: LogView,
) -> List<Effect> {
  outer = replace(edit @frame, Frame { log_view })
  @walk(list)
  @touch_inside(:store, list)
  if comparator is some(function) {
    @walk(function)
    if function.form is :function(id) { @walk_call(id, []) } else { @unknown("calls a comparison") }
  }

  @leave(outer)
}

fn Walker.leave(edit self, take outer: Frame) -> List<Effect> {
  inner = replace(edit @frame, outer)
  inner.effects
}

// Says whether it makes no difference how many times expr is evaluated.
pub fn Walker.is_pure_in(edit self, expr: Expr, log_view: LogView) -> Bool {
  @expr_effects(expr, log_view).all(effect => effect.only_looks() or log_view.overlooks(effect))
}

// The same, in the view of the walk that's under way.
fn Walker.is_pure(edit self, expr: Expr) -> Bool { @is_pure_in(expr, @frame.log_view) }

fn Walker.walk_block(edit self, block: [Statement]) {
  start = @ending_start(block)
  var at = 0
  while at < start {
    next = @next_step(block[..start], at)
    if next < start and @walk_fill(block[at], block[next]) {
      for statement in block[at + 1..next] { @walk_statement(statement) }
      at = next + 1
    } else {
      @walk_statement(block[at])
      at += 1
    }
  }

  @walk_ending(block[start..])
}

// Passes over any logging between an assignment and the statement that may go with it.
fn Walker.next_step(edit self, block: [Statement], at: Int) -> Int {
  var next = at + 1
  if block[at].action is not :assign(_, _) { return next }
  while next < block.size and @only_logs(block[next]) { next += 1 }
  next
}

fn Walker.enter(edit self, statement: Statement) {
  @frame.statement = statement.id
  @frame.line = statement.line
}

fn Walker.walk_statement(edit self, statement: Statement) {
  if @is_exit(statement) { return @walk_ending([statement]) }
  @enter(statement)
  match statement.action {
    :assign(targets, values) => @walk_assignment(targets, values)
    :evaluate(expr) => @walk(expr)
    :branch(arms) => {
      if @walk_contest(arms) { return }
      for arm in arms { @walk(arm.condition) }
    }
    :range(range) => @walk_inner_range(range)
    :give_back(values) => @walk_all(values)
    :jump(:to_label) => @unknown("uses goto")
    :breakable(_) | :repeat(_) | :jump(_) => {}
  }

  statement.each_block(block => @walk_block(block))
}

fn Walker.walk_inner_range(edit self, range: Range) {
  @walk(range.over)
  match @memory.package.kind(range.over.type_id) {
    :map => @touch_inside(:look, range.over)
    :slice | :pointer => if range.value is not none { @touch_inside(:look, range.over) }
    :other => @unknown("ranges over a channel or a function")
    else => {}
  }
}

fn Walker.walk_all(edit self, exprs: [Expr]) {
  for expr in exprs { @walk(expr) }
}

fn Walker.walk(edit self, expr: Expr) {
  match expr.form {
    :variable(_) | :field(_) | :item | :element | :entry | :dereference => @touch(:look, expr)
    :address => @locate(expr.operands[0])
    :contents => {
      @walk_all(expr.operands)
      @touch_inside(:look, expr.operands[0])
    }
    :constant(_) | :blank | :stand_in(_) | :function(_) => {}
    :operator(_) | :conversion(_) | :assertion(_) | :method(_) | :literal(_, _) =>
      @walk_all(expr.operands)
    :builtin(name) => @walk_builtin(name, expr.operands)
    :call(id) => @walk_call(id, expr.operands)
    :library(name) => @walk_library(name, expr.operands)
    :log => @walk_log(expr.operands)
    :logged(formatting) => @walk_logged(expr.operands[0], formatting)
    :unknown(deed, name) => {
      @walk_all(expr.operands)
      @unknown(deed.words.replace("NAME", name))
    }
  }
}

fn Walker.walk_builtin(edit self, name: Str, operands: [Expr]) {
  @walk_all(operands)
  match (name, operands) {
    ("len" | "cap", [container]) => match @memory.package.kind(container.type_id) {
      :map => @touch_inside(:look, container)
      :other => @unknown("measures a channel or a value of a type parameter")
      else => {}
    }
    ("append", [list, ..]) => if not @is_private_reference(list) { @shared_array(list) }
    ("delete", [map, key]) => @touch_inside(:remove, map, @key_pin(key))
    ("clear", [container]) => @touch_inside(:store, container)
    ("copy", [to, from]) => {
      @touch_inside(:look, from)
      @touch_inside(:store, to)
    }
    ("make" | "new" | "min" | "max" | "complex" | "real" | "imag", _) => {}
    else => @unknown("calls {name}")
  }
}

fn Walker.shared_array(edit self, list: Expr) {
  @unknown("appends to {@memory.package.spell(list)}, which may share its array with another slice")
}

// Walks what's evaluated to find a place.
fn Walker.locate(edit self, place: Expr) {
  match place.form {
    :variable(_) => {}
    :field(_) | :item => {
      @locate(place.operands[0])
      @walk_all(place.operands[1..])
    }
    :element | :entry | :dereference => @walk_all(place.operands)
    else => @walk(place)
  }
}

fn Walker.touch(edit self, act: Act, place: Expr) {
  @locate(place)
  @touch_located(act, place)
}

fn Walker.touch_located(edit self, act: Act, place: Expr) {
  if @is_private(place) { return }
  spot = @memory.spot(place, @frame.sealed_until) else return
  @record(:access(Access { act, spot, pin: @pin(place) }), place)
}

// Touches any part of what a pointer, a slice or a map refers to. The caller walks the container.
fn Walker.touch_inside(edit self, act: Act, container: Expr, pin: Pin? = none) {
  if @is_private_reference(container) { return }
  if @memory.spot_inside(container, @frame.sealed_until) is some(spot) {
    @record(:access(Access { act, spot, pin }), container)
  } else if @memory.package.kind(container.type_id) != :string {
    @unknown("reaches into a value of a type parameter")
  }
}

// An entry or an element goes by the name of its map or slice.
fn Walker.record(edit self, take deed: Deed, place: Expr) {
  if place.form is :item | :element | :entry { return @record(deed, place.operands[0]) }
  @add_effect(deed, @memory.package.spell(place), place.first_variable())
}

fn Walker.unknown(edit self, what: Str) { @add_effect(:unknown(what)) }

// Lists an effect of the statement that's being walked.
fn Walker.add_effect(edit self, take deed: Deed, take name: Text = "", root: VariableId? = none) {
  @frame.effects.push(Effect { deed, statement: @frame.statement, line: @frame.line, name, root })
}

fn Walker.is_local(self, id: VariableId) -> Bool { @memory.package.declares(@frame.locals, id) }

// Says whether the place is made anew in each iteration. Another could only reach it by way of
// shared memory that this one wrote, and that write and that read are effects themselves.
fn Walker.is_private(self, place: Expr) -> Bool {
  if place.root().form is :variable(id) { return @is_local(id) }
  place.container() is some(container) and @is_private_reference(container)
}

fn Walker.is_allocated_here(self, expr: Expr) -> Bool {
  :variable(id) = expr.form else return is_fresh(expr)
  @role(expr) == :allocated or (@is_local(id) and @memory.ownership.owner(expr) is not none)
}

fn Walker.is_private_reference(self, expr: Expr) -> Bool {
  match expr.form {
    :variable(_) => @role(expr) == :private or @is_allocated_here(expr)
    :address => @is_private(expr.operands[0]) or is_fresh(expr)
    :operator("[:]") | :builtin("append") => @is_private_reference(expr.operands[0])
    else => is_fresh(expr)
  }
}

// Says whether expr has the same value in every iteration, so long as none changes what it reads.
fn Walker.is_fixed(self, expr: Expr) -> Bool {
  match expr.form {
    :variable(id) => not @is_local(id)
    :function(_) | :unknown(_, _) => false
    _ if @frame.is_generic and may_vary_with_types(expr.form) => false
    else => expr.operands.all(operand => @is_fixed(operand))
  }
}

// `N(best)` and `[]N{}` are spelled the same whatever N stands for, and so is a constant of a type
// that's declared with N.
fn may_vary_with_types(form: Form) -> Bool {
  match form {
    :constant(text) => text.contains(" as ")
    :blank | :stand_in(_) => false
    :variable(_) | :field(_) | :item | :element | :entry | :dereference | :address => false
    else => true
  }
}
