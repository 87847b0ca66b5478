// Deals with log.Print, log.Printf and log.Println. What they write, and in what order, is no part
// of a loop's outcome.
part of walker

// How a walk takes a log line. looks.stet says which view each walk has.
pub type LogView =
  | plain    // It's an effect like any other, so it may keep a pattern from being recognized.
  | through  // The walk sees past the line, and into the values that it shows.

// Says whether the effect doesn't count, either as a change or as a use of a list.
pub fn LogView.overlooks(self, effect: Effect) -> Bool { self == :through and effect.deed == :log }

fn Walker.sees_through_logs(self) -> Bool { @frame.log_view == :through }

fn Walker.walk_log(edit self, operands: [Expr]) {
  @walk_all(operands)
  if @memory.package.may_redirect_log {
    @unknown("uses a log that the package may send somewhere other than a file")
  }

  @add_effect(:log)
}

fn Walker.walk_logged(edit self, value: Expr, formatting: Formatting) {
  @walk(value)
  if formatting == :passed_on and @is_argument(value) { return }
  if @sees_through_logs() { @read_logged(value) }
  is_known = match formatting {
    :runs(methods) => not @sees_through_logs() or @follow_methods(methods, value)
    :passed_on | :unknown => false
  }

  if not is_known {
    name = @memory.package.spell(value)
    @unknown("logs {name}, which may call a method whose effect isn't known here")
  }
}

// Says whether the value is a parameter whose argument has been walked. It hasn't if the loop is in
// the helper itself, or if the library calls the helper.
fn Walker.is_argument(self, value: Expr) -> Bool {
  @frame.call is some(call)
    and value.form is :variable(id)
    and @memory.package.functions[call.function].parameters.find(id) is some(position)
    and position < call.roles.size
}

// Records what the methods read. Returns false if they may do more than read and log, since the
// verb decides which of them run, and on what.
fn Walker.follow_methods(edit self, methods: [FunctionId], value: Expr) -> Bool {
  package = @memory.package
  start = @frame.effects.size
  for id in methods {
    receiver = package.variables[package.functions[id].parameters[0]]
    is_on_entry = @role(value) is some(:value(_)) and receiver.type_id == value.type_id
    @follow_call(id, if is_on_entry { [copy value] } else { [] })
  }

  effects = @frame.effects.split_off(start)
  @frame.effects.append(effects.filter(effect => effect.only_looks()))
  effects.all(effect => effect.only_looks() or effect.deed == :log)
}

fn Walker.read_logged(edit self, value: Expr) {
  var seen = Set<TypeId>()
  type = @memory.package.types[value.type_id]
  if type.kind == :pointer and type.element is some(type_id) {
    place = if value.form == :address {
      value.operands[0]
    } else {
      Expr { form: :dereference, type_id, operands: [value] }
    }

    @touch_located(:look, place)
    @read_contents(place, edit seen)
  } else {
    @read_contents(value, edit seen)
  }
}

// Reads each slice and map that a value is or holds. A pointer inside it is shown as an address.
fn Walker.read_contents(edit self, value: Expr, edit seen: Set<TypeId>) {
  package = @memory.package
  type = package.types[value.type_id]
  if type.kind is :slice | :map { @touch_inside(:look, value) }
  if not seen.add(value.type_id) { return }
  for field in type.fields {
    if package.may_hold_reference(field.type_id) { @read_contents(value.field(field), edit seen) }
  }

  form: Form = match type.kind {
    :array => :item
    :slice => :element
    :map => :entry
    else => return
  }

  type_id = type.element else panic("an array, a slice or a map has elements")
  index = Expr { form: :stand_in(:any_index), type_id, operands: [] }
  @read_contents(Expr { form, type_id, operands: [copy value, index] }, edit seen)
}

// Says whether the statement can be left out of a pattern that it interrupts, as `trace(k)` or
// `if debug { log.Print(k) }` can. It still has to be walked, for what it reads.
fn Walker.only_logs(edit self, statement: Statement) -> Bool {
  @sees_through_logs() and match statement.action {
    :evaluate(call) =>
      @is_pure(call) and @expr_effects(call, :through).any(effect => effect.deed == :log)
    :branch(arms) => arms.any(arm => not arm.body.is_empty())
      and arms.all(arm => arm.body.all(inner => @only_logs(inner)) and @is_pure(arm.condition))
    else => false
  }
}
