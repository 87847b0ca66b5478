// Tells what kind of change an assignment makes.
part of walker

fn Walker.walk_assignment(edit self, targets: [Expr], values: [Expr]) {
  if targets.size == values.size {
    for index, target in targets { @walk_pair(target, values[index]) }
    return
  }

  @walk_all(values)
  for target in targets { @write(:store, target) }
}

fn Walker.walk_pair(edit self, target: Expr, value: Expr) {
  if @combination(target, value) is some((operator, amounts)) {
    @walk_all(amounts)
    return @combine(operator, target)
  }

  if value.appended_to(target) is some(items) and not @is_private(target) and @is_pure(target) {
    @walk_all(items)

    // Two entries' lists may be copies of one slice, with the same spare room behind them.
    if @memory.ownership.owner(target) is none or @pin(target) is not none { @shared_array(target) }
    return @write(:append(if @is_fixed(target) { target } else { none }, :missing), target)
  }

  @walk(value)
  act: Act = if not value.mentions(target) {
    if @is_fixed(value) { :set(value) } else { :store }
  } else if @memory.package.kind(target.type_id) == :float {
    :float_total
  } else {
    :fold
  }

  @write(act, target)
}

// Recognizes `xs[i] = e; i++`, which collects into a list that already has its length. Returns
// false, having recorded nothing, for any other two statements.
fn Walker.walk_fill(edit self, first: Statement, second: Statement) -> Bool {
  :assign([target], [value]) = first.action else return false
  (:element, [list, counter]) = (target.form, target.operands[..]) else return false
  one = Expr { form: :constant("1"), type_id: counter.type_id, operands: [] }
  next = Expr { form: :operator("+"), type_id: counter.type_id, operands: [counter, one] }
  if second.action != :assign([counter], [next]) or counter.form is not :variable(_) {
    return false
  }

  if not @frame.is_loop or not @is_fixed(target) or not @is_pure(list) { return false }

  @enter(first)
  @walk(list)
  @walk(value)
  @touch_inside(:fill(list, counter, :missing), list)
  @touch(:advance(list), counter)
  true
}

fn Walker.combine(edit self, operator: Operator, target: Expr) {
  if operator.is_extreme { return @write(:combine(operator), target) }
  match @memory.package.kind(target.type_id) {
    :integer | :boolean => @write(:combine(operator), target)
    :string => @write(:join_text, target)
    else => @write(:float_total, target)  // A type parameter may be a float.
  }
}

fn Walker.write(edit self, act: Act, target: Expr) {
  @touch(
    if act is :set(_) | :win(_, _) and @may_overlap_askew(target) { :store } else { act },
    target,
  )
  is_shared_entry = target.form == :entry and not @is_private(target) and @pin(target) is none
  if is_shared_entry and @has_float_keys(target.operands[0]) {
    name = @memory.package.spell(target.operands[0])
    @unknown("adds keys to {name} that may be floats, where 0 and -0 replace each other")
  }
}

// Two pointers to arrays may be one item apart, and then even one value doesn't commute with
// itself.
fn Walker.may_overlap_askew(self, target: Expr) -> Bool {
  type = @memory.package.types[target.type_id]
  target.form == :dereference and (type.kind == :array or type.may_be_any())
}

fn Walker.has_float_keys(self, map: Expr) -> Bool {
  types = @memory.package.types
  types[map.type_id].key is some(key) and types[key].may_hold_float
}

// Recognizes `x = x + a - b` and the like, and returns the operator and the other operands.
fn Walker.combination(edit self, target: Expr, value: Expr) -> (Operator, List<Expr>)? {
  (operator, _) = try operator_of(value)
  amounts = try amounts_in(value, target, operator)

  // In `x = x || f()`, whether f is called depends on the iterations before.
  may_skip = @memory.package.kind(target.type_id) == :boolean
  if not @is_pure(if may_skip { value } else { target }) { return none }
  (operator, amounts)
}

// Also says whether the operands can be swapped.
fn operator_of(expr: Expr) -> (Operator, Bool)? {
  match expr.form {
    :operator("+") => (:add, true)
    :operator("-") => (:add, false)
    :operator("*") => (:multiply, true)
    :operator("|" | "||") => (:bit_or, true)
    :operator("&" | "&&") => (:bit_and, true)
    :operator("&^") => (:bit_and, false)
    :operator("^") => (:bit_xor, true)
    :builtin("min") => (:min, true)
    :builtin("max") => (:max, true)
    :library("math.Min") => (:math_min, true)
    :library("math.Max") => (:math_max, true)
    else => none
  }
}

fn amounts_in(value: Expr, target: Expr, operator: Operator) -> List<Expr>? {
  if value == target { return [] }
  (found, is_symmetric) = try operator_of(value)
  if found != operator { return none }
  for index, operand in value.operands {
    if (index == 0 or is_symmetric) and amounts_in(operand, target, operator) is some(amounts) {
      return amounts + value.operands[..index] + value.operands[index + 1..]
    }
  }

  none
}
