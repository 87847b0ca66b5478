// What each act does to one place in memory. It's only for claims, and is written without
// `commute`, so that the two can be checked against each other.
import ./effects { Act, Operator, commute }

// A number is a list of one item, and a deleted entry is a list of none.
pub spec data Place {
  items: [u64],
  filled_by: u64?,      // The counter by which the last items were put in.
  slots: [(u64, u64)],  // For a counter, each list that it has filled and where.
}

// One entry's turn at a place.
pub spec data Turn {
  act: Act,
  amount: u64,   // What the entry brings, which can be anything.
  setting: u64,  // What the act itself fixes: its value, its ranking, its counter or its list.
}

// What Go does to a uint64.
spec fn applied(operator: Operator, held: u64, amount: u64) -> u64 {
  match operator {
    :add => held +% amount
    :multiply => held *% amount
    :bit_or => held | amount
    :bit_and => held & amount
    :bit_xor => held ^ amount
    :min | :math_min => min(held, amount)
    :max | :math_max => max(held, amount)
  }
}

// Each rule ranks the values in another order, and leaves no ties.
spec fn winner(rule: u64, held: u64, challenger: u64) -> u64 {
  if (challenger ^ rule) > (held ^ rule) { challenger } else { held }
}

spec fn after(place: Place, turn: Turn) -> Place {
  Turn { act, amount, setting } = turn
  held = place.items.first() else 0
  cleared = Place { items: [], filled_by: none, slots: place.slots }
  match act {
    :look | :visit => place
    :combine(operator) => Place { ..cleared, items: [applied(operator, held, amount)] }
    :set(_) => Place { ..cleared, items: [setting] }
    :remove => cleared
    :append(_, _) => Place { ..cleared, items: place.items + [amount] }
    :win(_, _) => Place { ..cleared, items: [winner(setting, held, amount)] }

    // Another counter writes over what this one put there.
    :fill(_, _, _) => {
      kept: [u64] = if place.filled_by == setting { place.items } else { [] }
      Place { ..cleared, items: kept + [amount], filled_by: setting }
    }
    :advance(_) => Place { ..cleared, items: [held +% 1], slots: place.slots + [(setting, held)] }

    // These may leave anything.
    :float_total | :join_text | :fold | :store | :unsettled(_) => Place {
      ..cleared,
      items: [amount],
    }
  }
}

// A list's order is let off, since the rules have it sorted before it's used.
spec fn ends_alike(place: Place, a: Turn, b: Turn) -> Bool {
  one = after(after(place, a), b)
  other = after(after(place, b), a)
  is_permutation(one.items, other.items) and is_permutation(one.slots, other.slots)
}

spec fn sees_alike(place: Place, reader: Turn, other: Turn) -> Bool {
  reader.act is not (:look | :visit) or after(place, other).items == place.items
}

// Whichever goes first, each entry sees the same, and they leave the same behind.
pub spec fn can_swap(one: Act, other: Act) -> Bool {
  opaque
  every place: Place, a: Turn, b: Turn {
    if a.act == one and b.act == other and (one != other or a.setting == b.setting) {
      ends_alike(place, a, b) and sees_alike(place, a, b) and sees_alike(place, b, a)
    }
  }
}

// Two changes that are said to commute leave the same total in either order, even if it overflows.
pub proof fn totals_ignore_order(a: Operator, b: Operator, held: u64, x: u64, y: u64) {
  require commute(:combine(a), :combine(b))
  claim applied(b, applied(a, held, x), y) == applied(a, applied(b, held, y), x)
}

proof fn winners_ignore_order(rule: u64, held: u64, x: u64, y: u64) {
  claim winner(rule, winner(rule, held, x), y) == winner(rule, winner(rule, held, y), x)
}

proof fn turns_swap(place: Place, a: Turn, b: Turn) {
  require commute(a.act, b.act), a.act != b.act or a.setting == b.setting
  claim ends_alike(place, a, b) and sees_alike(place, a, b) and sees_alike(place, b, a)

  held = place.items.first() else 0
  if a.act is :combine(operator) {
    totals_ignore_order(operator, operator, held, a.amount, b.amount)
  }

  winners_ignore_order(a.setting, held, a.amount, b.amount)
}

pub proof fn commuting_acts_swap(one: Act, other: Act) {
  about can_swap
  claim if commute(one, other) { can_swap(one, other) }

  prove every place: Place, a: Turn, b: Turn {
    if commute(a.act, b.act) and (a.act != b.act or a.setting == b.setting) {
      ends_alike(place, a, b) and sees_alike(place, a, b) and sees_alike(place, b, a)
    }
  } by {
    turns_swap(place, a, b)
  }
}
