// What the checker can say about a loop.

pub table Verdict | label: Str {
  depends         | "depends on order"
  unknown         | "unknown"
  harmless        | "harmless"
}

pub table Class | label: Str {
  counting      | "counting"
  collecting    | "collecting"
  choosing      | "choosing a winner"
  drawing       | "drawing random numbers"
  updating      | "updating"
  logging       | "logging"
  unknown       | "unknown effect"
}

// In an explanation, NAME is the finding's name and OTHER is its detail.
pub table Reason   | verdict: Verdict | explanation: Str {
  whole_total      | :harmless        | "NAME is a whole-number total or a flag"
  extreme          | :harmless        | "NAME only keeps the smallest or the largest value"
  settled_winner   | :harmless        | "NAME is settled by the comparison, even where entries tie"
  sorted_list      | :harmless        | "NAME is fully sorted before any other use"
  same_value       | :harmless        | "NAME is only ever given one value"
  removal          | :harmless        | "NAME only has entries deleted"
  own_entry        | :harmless        | "NAME is only changed in each entry's own place"
  same_exit        | :harmless        | "NAME is the same, whichever entry ends the loop"
  logging          | :harmless        | "it writes to the log"
  float_total      | :depends         | "NAME is a floating-point total, which rounds differently in each order"
  joined_text      | :depends         | "NAME is joined together in the order of the entries"
  unsorted_list    | :depends         | "NAME is in the order of the entries, and may be used before a sort"
  partly_sorted    | :depends         | "NAME is sorted, but items that tie stay in no fixed order"
  sorted_floats    | :depends         | "NAME is sorted by floats, which leave 0, -0 and NaN in no fixed order"
  running_value    | :depends         | "NAME is worked out from its earlier value, one entry after another"
  last_wins        | :depends         | "NAME keeps the value from whichever entry sets it last"
  tie              | :depends         | "NAME is left to the order when entries tie, so compare their keys too"
  signed_zero      | :depends         | "NAME is left to the order when 0 ties with -0"
  not_a_number     | :depends         | "NAME is left to the order when a float that's compared is NaN"
  first_match      | :depends         | "NAME comes from whichever matching entry is reached first"
  cut_short        | :depends         | "NAME only takes in the entries that come before the loop ends early"
  read_midway      | :depends         | "NAME is read while other entries are still changing it"
  mixed_changes    | :depends         | "NAME is changed in two ways, and it matters which comes first"
  changes_own_map  | :depends         | "NAME may gain entries, or have later ones changed, during the loop"
  shared_generator | :depends         | "NAME deals out its numbers in the order of the entries"
  drawn_value      | :depends         | "NAME depends on which of the numbers from OTHER each entry gets"
  unsettled_value  | :depends         | "NAME depends on what the entries before have left in OTHER"
  may_alias        | :unknown         | "NAME may be the same memory as OTHER, which the loop also uses"
  shared_pointer   | :unknown         | "NAME is changed through a pointer that two keys may share"
  doubtful_value   | :unknown         | "NAME may depend on the order too, if the loop changes OTHER"
  unclear_sort     | :unknown         | "NAME is sorted by a comparison that isn't understood"
  unknown_effect   | :unknown         | "it OTHER"
}

pub data Finding {
  line: Int,
  class: Class,
  reason: Reason,
  name: Text = "",  // What's changed, such as `total` or `game.catcher`.
  detail: Text = "",
  inside: Text = "",  // The function that does it, if the line only calls for it.
}

pub fn verdict(findings: [Finding]) -> Verdict {
  claim (result == :depends) == findings.any(finding => finding.reason.verdict == :depends)
  claim (result == :harmless) == findings.all(finding => finding.reason.verdict == :harmless)

  if findings.any(finding => finding.reason.verdict == :depends) { return :depends }
  if findings.any(finding => finding.reason.verdict == :unknown) { return :unknown }
  :harmless
}

// Keeps one finding for each name, with the gravest first.
pub fn principal(findings: [Finding]) -> List<Finding> {
  var seen = Set<Text>()
  findings.sorted_by(finding => Int(finding.reason.verdict)).filter(finding => {
    seen.add(if finding.name.is_empty() { finding.detail } else { finding.name })
  })
}

// Returns the names of what carries the difference out of the loop. A generator, or a counter
// that's read as it rises, may well end up the same in every order, and the sign of a zero seldom
// matters. So those are a last resort.
pub fn carriers(findings: [Finding]) -> List<Text> {
  claim result.is_empty() == (verdict(findings) != :depends)
  claim every name in result {
    any finding in findings { finding.name == name and finding.reason.verdict == :depends }
  }

  claim every finding in findings {
    is_last_resort = finding.reason is :shared_generator | :read_midway | :signed_zero
    if finding.reason.verdict == :depends and not is_last_resort { result.has(finding.name) }
  }

  causes = findings.filter(finding => finding.reason.verdict == :depends)
  keepers = causes.filter(finding => {
    finding.reason is not (:shared_generator | :read_midway | :signed_zero)
      or findings.any(other => other.reason == :doubtful_value and other.name == finding.name)
  })

  chosen = if keepers.is_empty() { causes } else { keepers }
  var names = List<Text>()
  for at, finding in chosen {
    invariant every done in chosen[..at] { names.has(done.name) }

    names.push_unique(finding.name)
  }

  names
}
