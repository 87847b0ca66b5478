// Tells which places belong to the iteration's own entry, so that no other iteration has them.
part of walker

// What a variable is known to hold.
type Role =
  | key
  | value(Pin)
  | allocated  // A reference that the iteration allocated.
  | private    // Any other reference to the iteration's own memory, such as a local's address.

fn Walker.range_roles(edit self, range: Range) -> Map<VariableId, Role> {
  Memory { package, ownership } = @memory
  var roles = Map<VariableId, Role>()
  if range.key is some(key) and ownership.never_changes(key) { roles[key] = :key }

  // Different pointers to one struct type never overlap, as pointers to arrays can.
  if range.value is some(value) and ownership.never_changes(value) and not package.uses_unsafe {
    type = package.types[package.variables[value].type_id]
    if type.kind == :pointer and type.element is some(target) and package.kind(target) == :record {
      roles[value] = :value(if @ignores_key(range) { :pointer } else { :shared_pointer })
    }
  }

  roles
}

fn Walker.ignores_key(edit self, range: Range) -> Bool {
  key = range.key else return true
  @sees_through_logs() and @only_reaches_log(key, range.locals, range.body)
}

fn Walker.role(self, expr: Expr) -> Role? {
  match expr.form {
    :variable(id) => @frame.roles.get(id)
    :address => if @pin(expr.operands[0]) is some(pin) and pin is :pointer | :shared_pointer {
      :value(pin)
    } else {
      none
    }
    else => none
  }
}

fn Walker.key_pin(self, index: Expr) -> Pin? {
  if @role(index) == :key { :key } else { none }
}

fn Walker.pin(self, place: Expr) -> Pin? {
  match (place.form, place.operands[..]) {
    (:entry, [_, key]) => @key_pin(key)
    (:item | :element, [list, index]) if @role(index) == :key and @is_fixed(list) => :slot(list)
    (:field(_) | :item, [whole, ..]) => @pin(whole)
    (:dereference, [pointer]) => if @role(pointer) is some(:value(pin)) { pin } else { none }
    else => none
  }
}

// Adds the loop's own reading of the map. An iteration may change its own entry, but not put it
// back after deleting it, since Go may then visit it again. Writing at a NaN key adds one too.
fn Walker.visit_map(edit self, id: StatementId, line: Int, range: Range) {
  map = @memory.spot_inside(range.over, @frame.sealed_until) else panic("the loop is over a map")
  var changes = Changes { loop_id: id }
  for effect in @frame.effects {
    :access(access) = effect.deed else continue
    if not access.act.is_write() or not @memory.may_overlap(access.spot, map) { continue }
    edit statements = if access.act == :remove { changes.removals } else { changes.stores }
    statements.add(effect.statement)
  }

  var is_removed = false
  may_add =
    changes.may_put_back(edit self, range.body, edit is_removed) or @has_float_keys(range.over)
  @frame.line = line
  @frame.statement = id
  @record(
    :access(Access { act: :visit, spot: map, pin: if may_add { none } else { :key } }),
    range.over,
  )
}

// Each iteration gives them new values, so it only matters that they're shared if one is kept.
fn Walker.check_shared_variables(edit self, range: Range) {
  Memory { package, ownership } = @memory
  if not @frame.effects.any(effect => @may_keep_reference(effect)) { return }
  for id in range.variables() {
    Variable { name, is_captured, .. } = package.variables[id]
    if is_captured or ownership.is_addressed(id) {
      @unknown("may keep a reference to {name}, which all entries share before Go 1.22")
    }
  }
}

fn Walker.may_keep_reference(self, effect: Effect) -> Bool {
  :access(Access { act, spot, .. }) = effect.deed else return false
  package = @memory.package
  type = package.types[spot.value_type()]
  kept: List<TypeId?> = if spot.base == :entry or act is :append(_, _) {
    [type.key, type.element]
  } else {
    [spot.value_type()]
  }

  act.is_write() and kept.any(part => part is some(id) and package.may_hold_reference(id))
}

// The statements that delete from the loop's map, and those that store in it.
type Changes {
  loop_id: StatementId,
  removals: Set<StatementId> = Set(),
  stores: Set<StatementId> = Set(),
}

fn Changes.may_put_back(
  self,
  edit walker: Walker,
  block: [Statement],
  edit is_removed: Bool,
) -> Bool {
  for statement in block {
    // In an inner loop, any statement may come after any other.
    is_loop = statement.action is :repeat(_) | :range(_)
    if @removals.has(statement.id)
        or (is_loop and statement.has(inner => @removals.has(inner.id))) {
      is_removed = true
    }

    if is_removed and @stores.has(statement.id) { return true }

    var is_put_back = false, is_removed_after = is_removed
    statement.each_block(inner => {
      var is_removed_inside = is_removed
      is_put_back = @may_put_back(edit walker, inner, edit is_removed_inside) or is_put_back
      if not @ends_iteration(edit walker, inner) {
        is_removed_after = is_removed_after or is_removed_inside
      }
    })

    if is_put_back { return true }
    is_removed = is_removed_after
  }

  false
}

// A block in which something else may jump first doesn't count.
fn Changes.ends_iteration(self, edit walker: Walker, block: [Statement]) -> Bool {
  last = block.last() else return false
  last.action == :jump(:next_of(@loop_id)) and block[..block.size - 1].all(statement => {
    statement.action is :assign(_, _) | :evaluate(_) or walker.only_logs(statement)
  })
}
