// How Go lays out memory, and which of it a Spot can stand for. It's only for claims, and is
// written without `may_overlap`, so that the two can be checked against each other.
import ./memory { Memory, Spot, Step }
import ./ownership { Holder }
import ./syntax { Package, TypeId, VariableId }

// One allocation, and a way down into it. A slice's elements are the items of an array.
pub data Allocation {
  variable: VariableId?,
  is_map: Bool,
  owner: Holder?,
  is_sealed: Bool,    // Only its owner refers to it.
  parts: List<Step>,  // The whole comes first, and each of the rest is inside the one before.
}

// Where two spots begin, among an allocation's parts.
pub data Meeting { allocation: Allocation, outer_at: Int, inner_at: Int }

// Giving type arguments to one of the types, or to both, can make them the same. Then it does so
// for their keys and their elements too.
pub spec fn fits(package: Package, a: TypeId, b: TypeId) -> Bool {
  a == b
    or (fits_outside(package, a, b)
      and package.types.get(a) is some(one)
      and package.types.get(b) is some(other)
      and (if one.key is some(x) and other.key is some(y) { fits_outside(package, x, y) })
      and (if one.element is some(x) and other.element is some(y) { fits_outside(package, x, y) }))
}

// A type parameter can become anything. Any other type keeps its kind and its fields' names.
spec fn fits_outside(package: Package, a: TypeId, b: TypeId) -> Bool {
  if a == b or is_parameter(package, a) or is_parameter(package, b) { return true }
  one = package.types.get(a) else return false
  other = package.types.get(b) else return false
  (one.is_generic or other.is_generic)
    and one.kind == other.kind
    and one.fields.size == other.fields.size
    and every at in 0..one.fields.size { one.fields[at].name == other.fields[at].name }
}

spec fn is_parameter(package: Package, type_id: TypeId) -> Bool {
  package.types.get(type_id) is some(type) and type.is_generic and type.kind == :other
}

// Only the package's own & gives a pointer into a field, or into an item of a slice that it made.
// The model just holds a generic struct to that, where it's inside a value of a type parameter.
spec fn can_lead_through(memory: Memory, spot: Spot, part: Step, is_owned: Bool) -> Bool {
  if is_parameter(memory.package, part.type_id)
      and memory.package.types.get(spot.type_id) is some(base)
      and base.is_generic
      and base.kind == :record {
    match part.field {
      some(name) => memory.ownership.is_pointed_into(name)
      none => not is_owned or spot.base != :pointee or memory.may_be_in_pointed_item(spot.type_id)
    }
  }
}

// A type parameter may stand for a type with any parts.
spec fn has_part(package: Package, whole: TypeId, part: Step) -> Bool {
  type = package.types.get(whole) else return false
  match type.kind {
    :array => part.field is none and type.element == part.type_id
    :record => any field in type.fields {
      part.field == field.name and field.type_id == part.type_id
    }
    :other => type.is_generic
    else => false
  }
}

// Between these depths, each part is one that the type before it has.
pub spec fn nests(package: Package, parts: [Step], from: Int, to: Int) -> Bool {
  decreases to - from

  if not (0 <= from < to < parts.size) { return true }
  has_part(package, parts[from].type_id, parts[from + 1]) and nests(package, parts, from + 1, to)
}

// The spot stands for a part of the allocation, and its base is the part at this depth.
pub spec fn lies_at(memory: Memory, spot: Spot, allocation: Allocation, at: Int) -> Bool {
  Allocation { variable, is_map, owner, is_sealed, parts } = allocation
  can_be_pointed_to =
    not is_map and (if variable is some(id) { memory.ownership.is_addressed(id) } else { true })
  0 <= at
    and at + spot.path.size < parts.size
    and fits(memory.package, parts[at].type_id, spot.type_id)
    and (every depth in 0..spot.path.size {
      part = parts[at + 1 + depth]
      part.field == spot.path[depth].field
        and fits(memory.package, part.type_id, spot.path[depth].type_id)
    })
    and match spot.base {
      :variable(id) => at == 0 and variable == id and not is_map
      :entry => at == 0 and is_map and variable is none
      :pointee => can_be_pointed_to
      :element => can_be_pointed_to and at > 0 and parts[at].field is none
    }
    and (every depth in 1..=at {
      can_lead_through(memory, spot, parts[depth], owner is not none)
    })
    and (spot.owner is none or (spot.owner == owner and variable is none))
    and (not spot.is_sealed or is_sealed)
    and (not is_sealed or spot.owner == owner)
}

// Inner is outer, or a part of it. The parts have the types that outer's code sees them by.
pub spec fn meet(memory: Memory, outer: Spot, inner: Spot, meeting: Meeting) -> Bool {
  Meeting { allocation, outer_at, inner_at } = meeting
  parts = allocation.parts
  lies_at(memory, outer, allocation, outer_at)
    and lies_at(memory, inner, allocation, inner_at)
    and outer_at + outer.path.size <= inner_at + inner.path.size
    and parts[outer_at].type_id == outer.type_id
    and (every depth in 0..outer.path.size {
      parts[outer_at + 1 + depth].type_id == outer.path[depth].type_id
    })
    and nests(memory.package, parts, outer_at + outer.path.size, inner_at)
}

// A write to one can change what's in the other.
pub spec fn can_overlap(memory: Memory, a: Spot, b: Spot) -> Bool {
  opaque
  any meeting: Meeting { meet(memory, a, b, meeting) or meet(memory, b, a, meeting) }
}
