// Follows calls. A function's effects are listed once for each way that it's called.
part of walker

// A function, and what's known about each of its parameters.
// Each view has its own summaries, so that one loop's second look can't change another's entry.
type Call { function: FunctionId, roles: List<Role?>, log_view: LogView }

type Summary {
  effects: List<Effect>,
  meets_cycle: Bool,  // Then the effects depend on where the cycle was first entered.
}

// Lets the next loop enter each cycle of calls in its own way, as if no other loop had been
// checked.
fn Walker.forget_cycles(edit self) {
  for call in replace(edit @cyclic_calls, []) { _ = @summaries.swap_remove(call) }
}

fn Walker.walk_call(edit self, id: FunctionId, arguments: [Expr]) {
  @walk_all(arguments)
  @follow_call(id, arguments)
}

fn Walker.follow_call(edit self, id: FunctionId, arguments: [Expr]) {
  package = @memory.package
  function = package.functions[id]
  roles = arguments.map(argument => @argument_role(argument))
  call = Call { function: id, roles, log_view: @frame.log_view }

  // A function that calls itself in the same way adds nothing to its own effects.
  if @frame.call == call { return }
  if not @summaries.has(call) { @summarize(call) }
  if @summaries[call].meets_cycle { @meets_cycle = true }
  for effect in @summaries[call].effects {
    var seen = Effect { ..effect, statement: @frame.statement, line: @frame.line }
    if seen.inside.is_empty() { seen.inside = function.name }

    // The callee's t.total is the caller's team.total.
    if effect.root is some(root)
        and function.parameters.find(root) is some(position)
        and arguments.get(position) is some(argument)
        and argument.first_variable() is not none {
      seen.name = package.spell(argument) + effect.name[package.variables[root].name.size..]
      seen.root = argument.first_variable()
    }

    @frame.effects.push(seen)
  }
}

fn Walker.argument_role(self, argument: Expr) -> Role? {
  is_reference = @memory.package.kind(argument.type_id) is :pointer | :slice | :map
  if is_reference and @is_allocated_here(argument) { return :allocated }
  if is_reference and @is_private_reference(argument) { :private } else { @role(argument) }
}

fn Walker.summarize(edit self, call: Call) {
  function = @memory.package.functions[call.function]
  var roles = Map<VariableId, Role>()
  for position, parameter in function.parameters {
    if call.roles.get(position) is some(some(role)) and @memory.ownership.never_changes(parameter) {
      roles[parameter] = role
    }
  }

  // This is what a call gets that comes back here before the summary is finished.
  unfinished = Effect { deed: :unknown("is part of a cycle of calls"), statement: 0, line: 0 }
  @summaries[call] = Summary { effects: [unfinished], meets_cycle: true }
  caller_meets_cycle = replace(edit @meets_cycle, false)
  Function { locals, is_generic, .. } = function
  outer = replace(edit @frame, Frame { log_view: call.log_view, locals, roles, call, is_generic })
  @walk_block(function.body)

  meets_cycle = replace(edit @meets_cycle, caller_meets_cycle)
  if meets_cycle { @cyclic_calls.push(call) }
  @summaries[call] = Summary { effects: without_repeats(@leave(outer)), meets_cycle }
}

// Names such as p.left.right can double in number with each call, so there has to be a limit.
const max_names_per_access = 20

// One unknown effect says as much as many. An access is kept for each name that it goes by, since
// any write may carry a difference, and only a read's name tells whether it surely sees one.
fn without_repeats(take effects: List<Effect>) -> List<Effect> {
  var seen = Map<Deed, Set<(Text, VariableId?)>>()
  effects.retain(effect => {
    deed: Deed = if effect.deed is :unknown(_) { :unknown("") } else { effect.deed }
    edit names = seen.get_or_insert(deed, Set())
    limit = if effect.deed is :access(_) { max_names_per_access } else { 1 }
    names.size < limit and names.add((effect.name, effect.root))
  })

  effects
}

fn Walker.walk_library(edit self, name: Str, operands: [Expr]) {
  @walk_all(operands)
  match library.behavior(name) {
    :computes if operands.all(operand => @is_plain(operand)) => {}
    :inspects => for operand in operands {
      if @memory.package.kind(operand.type_id) is :slice | :map { @touch_inside(:look, operand) }
    }
    :rearranges if operands.all(operand => @is_private_reference(operand)) => {}
    :makes_generator => {}
    :draws(has_receiver) => {
      @draw(name, if has_receiver { operands } else { [] })

      // What Shuffle's function swaps is what keeps the numbers.
      if operands.last() is some(swap) and swap.form is :function(id) { @walk_call(id, []) }
    }
    :computes | :rearranges | :unknown => @unknown("calls {name}, whose effect isn't known here")
  }
}

fn Walker.is_plain(self, expr: Expr) -> Bool {
  type = @memory.package.types[expr.type_id]
  type.kind is :integer | :float | :string | :boolean and not type.is_generic
}

// A generator that the iteration made for itself gives it the same numbers in any order.
fn Walker.draw(edit self, function: Str, method_operands: [Expr]) {
  [generator, ..] =
    method_operands else return @add_effect(:draw, "{function.cut('.').0}'s generator")

  is_simple = method_operands[1..].all(operand => @is_plain(operand))
  if not (is_simple and @has_own_state(generator)) { @record(:draw, generator) }
}

fn Walker.has_own_state(self, generator: Expr) -> Bool {
  Memory { package, ownership } = @memory
  @is_allocated_here(generator)
    and not package.uses_unsafe
    and package.types[generator.type_id].element is some(pointee)
    and not ownership.is_copied(pointee)
}
