// Judges a loop by its effects. The order can't matter if any two iterations can be swapped, and
// they can if no write of one clashes with what the other does.
import ./effects { Access, Act, Effect, Sorting, commute }
import ./findings { Class, Finding, Reason, Verdict, verdict }
import ./layout { can_overlap }
import ./meaning { can_swap }
import ./memory { Memory }
import ./syntax { Action }

// What the spec never accepts. A total or a list that each entry has to itself is left out.
spec fn must_flag(effect: Effect) -> Bool {
  match effect.deed {
    :unknown(_) | :draw => true
    :log => false
    :exit(ending) => ending is none
    :access(access) => access.pin is none | some(:shared_pointer) and match access.act {
      :float_total => true
      :append(_, sorting) | :fill(_, _, sorting) => sorting != :full
      else => false
    }
  }
}

// The loop only reads, logs, and adds to whole numbers that it doesn't otherwise use.
spec fn is_plain_total(memory: Memory, effects: [Effect]) -> Bool {
  every a in effects {
    a.deed == :log
      or (a.deed is :access(total)
        and total.act is :look | :visit | :combine(:add)
        and every b in effects {
          if b.deed is :access(other)
              and total.act is :combine(_)
              and memory.may_overlap(total.spot, other.spot) {
            other.act == total.act and other.spot.value_type() == total.spot.value_type()
          }
        })
  }
}

// Only numbers, strings and flags are combined, and one of those is never part of another.
spec fn interferes(memory: Memory, a: Effect, b: Effect) -> Bool {
  match (a.deed, b.deed) {
    (:exit(one), :exit(other)) => one != other
    (:access(write), :exit(_)) => write.act is not (:look | :visit)
    (:access(write), :access(other)) => write.act is not (:look | :visit)
      and can_overlap(memory, write.spot, other.spot)
      and not (can_swap(write.act, other.act)
        and (write.spot.value_type() == other.spot.value_type() or write.act is :combine(_)))
      and (write.pin != other.pin or write.pin is none | some(:shared_pointer))
    else => false
  }
}

// What a loop with these effects may be called.
pub spec fn is_fair(memory: Memory, effects: [Effect], given: Verdict) -> Bool {
  opaque
  if effects.any(write => effects.any(look => is_read_midway(memory, write, look)))
      and given != :depends {
    return false
  }

  if given != :harmless { return not is_plain_total(memory, effects) }

  // No iteration can get in another's way, or end it before another's writes.
  every a in effects {
    not must_flag(a) and every b in effects { not interferes(memory, a, b) }
  }
}

// The loop changes a place that its entries share, and reads it by the very same name.
spec fn is_read_midway(memory: Memory, write: Effect, look: Effect) -> Bool {
  write.name == look.name
    and write.deed is :access(written)
    and look.deed is :access(seen)
    and written.act is not (:look | :visit)
    and seen.act == :look
    and written.pin is none
    and seen.pin is none
    and can_overlap(memory, written.spot, seen.spot)
}

pub fn judge(memory: Memory, effects: [Effect]) -> List<Finding> {
  claim is_fair(memory, effects, verdict(result)) by {
    unfold is_fair(memory, effects, verdict(result))
  }

  // No doubt hides a sure read, whatever else the loop does and in whatever order.
  claim every write in effects {
    if effects.any(look => is_read_midway(memory, write, look)) {
      result.any(finding => finding.name == write.name and finding.reason.verdict == :depends)
    }
  }

  // There's one finding for logging if the loop logs, and it comes last.
  claim every at, finding in result {
    (finding.reason == :logging)
      == (at == result.size - 1 and effects.any(effect => effect.deed == :log))
  }

  claim if effects.any(effect => effect.deed == :log) { not result.is_empty() }

  effects.filter_map(effect => finding_for(memory, effect, effects)) + first_logging(effects)
}

// However many calls write to the log, only the first has a finding.
fn first_logging(effects: [Effect]) -> List<Finding> {
  logs = effects.filter(effect => effect.deed == :log)
  Effect { line, inside, .. } = logs.min_by(effect => effect.statement) else return []
  [Finding { line, class: :logging, reason: :logging, inside }]
}

// A read has no finding of its own, since the write that it clashes with has one.
fn finding_for(memory: Memory, effect: Effect, effects: [Effect]) -> Finding? {
  Effect { line, name, inside, .. } = effect
  class = class_of(effect)
  match effect.deed {
    :unknown(what) => Finding { line, class, reason: :unknown_effect, detail: what, inside }
    :draw => Finding { line, class, reason: :shared_generator, name, inside }
    :log => none
    :exit(ending) => {
      reason = try reason_for_exit(ending, effects)
      Finding { line, class, reason, name }
    }
    :access(access) => {
      alone = try reason_alone(access)
      finding = Finding { line, class, reason: alone, name, inside }
      ends_early = effects.any(other => other.deed is :exit(_))
      if ends_early and alone == :last_wins { return Finding { ..finding, reason: :first_match } }
      if alone.verdict == :depends { return finding }
      if ends_early { return Finding { ..finding, reason: :cut_short } }

      // Whatever else reaches an entry's pointee does so by another name, so no clash is sure.
      if alone == :shared_pointer { return finding }
      other = gravest_clash(memory, effect, access, effects) else return finding
      reason = reason_for_clash(effect, other)
      if reason.verdict == alone.verdict { return finding }
      Finding { ..finding, reason, detail: other.name }
    }
  }
}

// An exit that cuts writes short has no finding, since each of those writes has one.
fn reason_for_exit(ending: List<Action>?, effects: [Effect]) -> Reason? {
  if ending is none or effects.any(other => other.deed is :exit(its) and its != ending) {
    return :first_match
  }

  if effects.any(other => other.is_write()) { none } else { :same_exit }
}

// Judges a write as if the loop did nothing else.
fn reason_alone(access: Access) -> Reason? {
  if access.act.is_write() and access.is_own() { return :own_entry }
  if access.pin == :shared_pointer and not commute(access.act, access.act) {
    return :shared_pointer
  }

  match access.act {
    :look | :visit => none
    :combine(operator) => if operator.is_extreme { :extreme } else { :whole_total }
    :float_total => :float_total
    :join_text => :joined_text
    :append(_, sorting) | :fill(_, _, sorting) => reason_for_list(sorting)
    :advance(_) => :whole_total
    :fold => :running_value
    :set(_) => :same_value
    :store => :last_wins
    :win(_, _) => :settled_winner
    :unsettled(:tie) => :tie
    :unsettled(:signed_zero) => :signed_zero
    :unsettled(:not_a_number) => :not_a_number
    :remove => :removal
  }
}

pub table reason_for_list(sorting: Sorting) -> Reason {
  :full    => :sorted_list
  :missing => :unsorted_list
  :ties    => :partly_sorted
  :floats  => :sorted_floats
  :unclear => :unclear_sort
}

pub fn class_of(effect: Effect) -> Class {
  match effect.deed {
    :unknown(_) => :unknown
    :draw => :drawing
    :log => :logging
    :exit(_) => :choosing
    :access(access) => class_of_access(access)
  }
}

fn class_of_access(access: Access) -> Class {
  is_item = access.spot.base is :entry | :element and access.spot.path.is_empty()
  match access.act {
    :store | :set(_) if is_item => :collecting
    :store | :float_total | :fold if access.pin is not none => :updating
    :combine(operator) if operator.is_extreme => :choosing
    :combine(_) | :advance(_) | :float_total | :fold => :counting
    :join_text | :append(_, _) | :fill(_, _, _) => :collecting
    :store | :win(_, _) | :unsettled(_) => :choosing
    :set(_) | :remove | :look | :visit => :updating
  }
}

// Says whether it can matter which comes first, of one iteration's access and another's effect.
pub fn clashes(memory: Memory, access: Access, effect: Effect) -> Bool {
  :access(other) = effect.deed else return false
  if access.is_own() and access.pin == other.pin { return false }
  is_alike = commute(access.act, other.act) and have_one_type(memory, access, other)
  (access.act.is_write() or other.act.is_write())
    and not is_alike
    and memory.may_overlap(access.spot, other.spot)
}

// Each generic function has its own names for types. But two numbers that overlap are one number.
fn have_one_type(memory: Memory, a: Access, b: Access) -> Bool {
  a.spot.value_type() == b.spot.value_type()
    or (a.act is :combine(_)
      and not memory.package.uses_unsafe
      and memory.may_be_same_type(a.spot.value_type(), b.spot.value_type()))
}

// Prefers a clash that's sure to one that takes two names to be the same memory.
fn gravest_clash(memory: Memory, write: Effect, access: Access, effects: [Effect]) -> Effect? {
  first = try effects.find_where(other => clashes(memory, access, other))
  effects[first..].first_where(other => {
    reason_for_clash(write, other).verdict == :depends and clashes(memory, access, other)
  }) else effects[first]
}

fn reason_for_clash(write: Effect, other: Effect) -> Reason {
  if write.name != other.name and (write.root is none or write.root != other.root) {
    return :may_alias
  }

  match other.deed {
    :access(Access { pin: some(:shared_pointer), .. }) => :shared_pointer
    :access(Access { act: :visit, .. }) => :changes_own_map
    :access(Access { act: :look, .. }) => :read_midway
    else => :mixed_changes
  }
}
