// Says whether two places in a Go program may be the same memory. It goes by their types, their
// fields and their owners, and answers yes when in doubt.
import ./layout { Meeting, can_overlap, fits, meet, nests }
import ./ownership { Holder, Ownership, Until }
import ./syntax { Expr, Package, TypeId, VariableId }

pub data Memory { package: Package, ownership: Ownership }

pub type Base = variable(VariableId) | pointee | element | entry

// A field, or with no name any item of an array.
pub data Step { field: Text?, type_id: TypeId }

// A place, described from the last pointer, slice or map on the way to it.
pub data Spot {
  base: Base,
  type_id: TypeId,  // The base's type, or for an entry the map's.
  path: List<Step> = [],
  owner: Holder? = none,
  is_sealed: Bool = false,
}

pub fn Memory.new(take package: Package) -> Memory {
  ownership = Ownership.new(package)
  Memory { package, ownership }
}

// Returns none for a value that isn't in memory, such as a field of a call's result.
pub fn Memory.spot(self, place: Expr, until: Until = Until {}) -> Spot? {
  match place.form {
    :variable(id) => Spot { base: :variable(id), type_id: place.type_id }
    :dereference | :element | :entry => @spot_inside(place.operands[0], until)
    :field(_) | :item => {
      var spot = try @spot(place.operands[0], until)
      field: Text? = if place.form is :field(named) { named.name } else { none }
      if spot.base != :entry { spot.path.push(Step { field, type_id: place.type_id }) }
      spot
    }
    else => none
  }
}

// Returns what a pointer, a slice or a map refers to, and none for any other value.
pub fn Memory.spot_inside(self, container: Expr, until: Until = Until {}) -> Spot? {
  type = @package.types[container.type_id]
  spot = match type.kind {
    :pointer => Spot { base: :pointee, type_id: try type.element }
    :slice => Spot { base: :element, type_id: try type.element }
    :map => Spot { base: :entry, type_id: container.type_id }
    else => return none
  }

  owner = @ownership.owner(container) else return spot
  Spot { ..spot, owner, is_sealed: @ownership.is_sealed(owner, until) }
}

pub fn Spot.value_type(self) -> TypeId { @type_at(@path.size) }

fn Spot.type_at(self, depth: Int) -> TypeId {
  if depth == 0 { @type_id } else { @path[depth - 1].type_id }
}

pub fn Memory.may_overlap(self, a: Spot, b: Spot) -> Bool {
  claim if can_overlap(self, a, b) { result }

  // Otherwise a total could be flagged for the reading of any other variable.
  claim if a.base is :variable(one) and b.base is :variable(other) and one != other { not result }

  if @package.uses_unsafe and (a.base is not :variable(_) or b.base is not :variable(_)) {
    return @is_reachable(a) and @is_reachable(b)
  }

  if have_separate_owners(a, b) or have_separate_owners(b, a) { return false }
  if a.base == :entry or b.base == :entry {
    return a.base == b.base and @may_be_same_type(a.type_id, b.type_id)
  }

  @may_cover(a, b) or @may_cover(b, a)
}

fn have_separate_owners(a: Spot, b: Spot) -> Bool {
  a.owner is not none
    and a.owner != b.owner
    and (a.is_sealed or b.owner is not none or b.base is :variable(_))
}

// Says whether a pointer or a slice may lead to the spot.
fn Memory.is_reachable(self, spot: Spot) -> Bool {
  if spot.base is :variable(id) { @ownership.is_addressed(id) } else { true }
}

// Says whether some type arguments could make the types the same. It looks two levels deep.
pub fn Memory.may_be_same_type(self, a: TypeId, b: TypeId) -> Bool {
  claim if fits(@package, a, b) { result }

  one = @package.types[a]
  other = @package.types[b]
  @are_alike(a, b) and @are_alike(one.key, other.key) and @are_alike(one.element, other.element)
}

fn Memory.are_alike(self, first: TypeId?, second: TypeId?) -> Bool {
  (some(a), some(b)) = (first, second) else return true
  one = @package.types[a]
  other = @package.types[b]
  if a == b or one.may_be_any() or other.may_be_any() { return true }
  (one.is_generic or other.is_generic)
    and one.kind == other.kind
    and one.fields.map(field => field.name[..]) == other.fields.map(field => field.name[..])
}

// Says whether inner's base may be outer, or lie inside it. A type parameter could hold any generic
// struct, so in the package's own fields and slices this goes by whether anything points there.
fn Memory.may_begin_in(self, outer: Spot, inner: Spot) -> Bool {
  base = @package.types[inner.type_id]
  is_generic_struct = base.is_generic and base.kind == :record
  if not (is_generic_struct and @package.types[outer.value_type()].may_be_any()) { return true }
  match outer.path.last() {
    some(Step { field: some(name), .. }) => @ownership.is_pointed_into(name)
    none if outer.base == :element and outer.owner is not none and inner.base == :pointee =>
      @may_be_in_pointed_item(inner.type_id)
    else => true
  }
}

// Says whether the package points into the items of any slice or array that may hold this type.
pub fn Memory.may_be_in_pointed_item(self, type_id: TypeId) -> Bool {
  @ownership.pointed_items.any(item => {
    @may_be_same_type(item, type_id) or @may_hold(item, Spot { base: :pointee, type_id })
  })
}

// Says whether inner may be outer, or a part of it.
fn Memory.may_cover(self, outer: Spot, inner: Spot) -> Bool {
  claim every meeting: Meeting {
    if meet(self, outer, inner, meeting) and outer.base != :entry { result }
  }

  claim if outer.base is :variable(_) and inner.base is :variable(_) and result {
    outer.base == inner.base
  }

  may_begin = @may_begin_in(outer, inner)
  for depth in 0..=inner.path.size {
    invariant every meeting: Meeting {
      if meet(self, outer, inner, meeting) and outer.base != :entry {
        not (0 <= meeting.outer_at + outer.path.size - meeting.inner_at < depth)
      }
    }

    if (depth > 0 or may_begin) and @may_coincide(outer, outer.path.size, inner, depth) {
      return true
    }
  }

  may_begin
    and inner.base is :pointee | :element
    and @is_reachable(outer)
    and @may_hold(outer.value_type(), inner)
}

// Says whether the spots may be the same, when each is cut off at its depth.
fn Memory.may_coincide(self, a: Spot, a_depth: Int, b: Spot, b_depth: Int) -> Bool {
  claim every meeting: Meeting {
    Meeting { outer_at, inner_at, .. } = meeting
    if 0 <= a_depth <= a.path.size and 0 <= b_depth <= b.path.size and a.base != :entry {
      (if meet(self, a, b, meeting) and outer_at + a_depth == inner_at + b_depth { result })
        and (if meet(self, b, a, meeting) and outer_at + b_depth == inner_at + a_depth { result })
    }
  }

  claim if a.base is :variable(_) and b.base is :variable(_) and result { a.base == b.base }

  if not @may_be_same_type(a.type_at(a_depth), b.type_at(b_depth)) { return false }
  if a_depth > 0 and b_depth > 0 {
    return a.path[a_depth - 1].field == b.path[b_depth - 1].field
      and @may_coincide(a, a_depth - 1, b, b_depth - 1)
  }

  if a_depth > 0 { return @may_coincide(b, b_depth, a, a_depth) }
  if b_depth == 0 and b.base == :pointee { return @is_reachable(a) }
  match a.base {
    :pointee => @is_reachable(b)
    :element if b_depth > 0 => b.path[b_depth - 1].field is none and @is_reachable(b)
    else => b_depth == 0 and a.base == b.base
  }
}

// Says whether inner's base may lie strictly inside a value of this type.
fn Memory.may_hold(self, type_id: TypeId, inner: Spot) -> Bool {
  claim every parts: List<Step>, from: Int, to: Int {
    if 0 <= from < to < parts.size
        and parts[from].type_id == type_id
        and nests(@package, parts, from, to)
        and fits(@package, parts[to].type_id, inner.type_id)
        and (inner.base == :pointee or parts[to].field is none) {
      result
    }
  }

  type = @package.types[type_id]
  match type.kind {
    :array => type.element is some(item)
      and (@may_be_same_type(item, inner.type_id) or @may_hold(item, inner))
    :record => type.fields.any(field => {
      (inner.base == :pointee and @may_be_same_type(field.type_id, inner.type_id))
        or @may_hold(field.type_id, inner)
    })
    else => type.may_be_any()
  }
}
