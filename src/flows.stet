// Tells whether a variable makes a difference to anything but the log.
part of walker

// The variables whose values may depend on the one that's being followed.
type Flow { reached: Set<VariableId> }

fn Walker.only_reaches_log(edit self, id: VariableId, locals: Span, body: [Statement]) -> Bool {
  // A loop can take a value back to an earlier statement.
  var flow = Flow { reached: Set.of([id]) }, known = 0
  while known < flow.reached.size {
    known = flow.reached.size
    if not flow.through(edit self, body, false) { return false }
  }

  // Each has to be a local that's only seen where the body names it.
  Memory { package, ownership } = @memory
  flow.reached.all(holder => {
    Variable { origin, is_captured, .. } = package.variables[holder]
    package.declares(locals, holder)
      and origin != :result
      and not is_captured
      and not ownership.is_addressed(holder)
  })
}

// Says whether the parameter's value makes no difference to anything but the log, however it's
// computed with on the way. go/checked/logparameters.go asks something else: whether an `any` is
// handed to the log untouched, so that its argument's type tells which methods may run.
fn Walker.only_logs_parameter(edit self, function: Function, id: VariableId) -> Bool {
  if @logged_parameters.get(id) is some(answer) { return answer }
  @logged_parameters[id] = false  // This ends a cycle.
  answer = @only_reaches_log(id, function.locals, function.body)
  @logged_parameters[id] = answer
  answer
}

// Returns false if the flow does more than log and set variables. A block `is_steered` if the flow
// decides whether it runs.
fn Flow.through(edit self, edit walker: Walker, block: [Statement], is_steered: Bool) -> Bool {
  for statement in block {
    is_reached = is_steered or statement.exprs().any(expr => @reaches(edit walker, expr))
    if is_reached and walker.only_logs(statement) { continue }
    if is_reached and not @take_in(edit walker, statement) { return false }

    var is_contained = true
    statement.each_block(inner => {
      is_contained = is_contained and @through(edit walker, inner, is_reached)
    })

    if not is_contained { return false }
  }

  true
}

// Adds the variables that the statement sets, and returns false if it does anything else.
fn Flow.take_in(edit self, edit walker: Walker, statement: Statement) -> Bool {
  match statement.action {
    :assign(targets, _) => {
      // `_ = k` is a use, as it is in a loop that doesn't log.
      named = targets.filter(target => target.form != :blank)
      if named.is_empty() { return false }
      for target in named {
        :variable(id) = target.form else return false
        @reached.add(id)
      }
    }
    :range(range) => @reached.extend(range.variables())
    :branch(_) | :breakable(_) | :repeat(_) => {}
    :evaluate(_) | :jump(_) | :give_back(_) => return false
  }

  statement.exprs().all(expr => walker.is_pure(expr))
}

// Says whether the flow may change the expression's value, or what it does besides logging.
fn Flow.reaches(self, edit walker: Walker, expr: Expr) -> Bool {
  if expr.form is :variable(id) { return @reached.has(id) }
  for position, operand in expr.operands {
    if @reaches(edit walker, operand) and not walker.only_logs_argument(expr, position) {
      return true
    }
  }

  false
}

fn Walker.only_logs_argument(edit self, call: Expr, position: Int) -> Bool {
  given = call.operands[position]
  argument = if given.form is :logged(_) { given.operands[0] } else { given }
  :call(id) = call.form else return call.form == :log and @is_pure(argument)
  function = @memory.package.functions[id]

  // In f(g()), g's results go to all the later parameters, and only made-up operands follow it.
  may_be_several = argument.form is :call(_) | :library(_)
    and call.operands[position + 1..].all(later => later.form is :constant(_) | :literal(_, _))
  end = if may_be_several { function.parameters.size } else { position + 1 }
  @is_pure(argument)
    and function.parameters[position..end].all(
      parameter => @only_logs_parameter(function, parameter)
    )
}
