// Whether a source's new restriction is a looser one than it had. The old rule's waivers pass to
// such a rule, so that no hotel is worse off for it. To allow what the group forbids is another
// matter, called widening, which narrowing.stet refuses.
import ./rules { Restriction, Rule }
import ./values { Value }

pub fn loosens(new: Restriction, former: Restriction) -> Bool {
  claim result == is_looser(new, former)

  // This is the value that shows a bound to be looser.
  prove if new is :min(bound) | :max(bound) { new.permits(:number(bound)) }

  match (new, former) {
    (:min(least), :min(former_least)) => least < former_least
    (:max(most), :max(former_most)) => most > former_most
    (:choices(listed), :choices(former_listed)) =>
      listed.has_all(former_listed) and not former_listed.has_all(listed)
    else => false
  }
}

// They're both minimums, maximums or lists, and the new one allows every value that the former did,
// and more.
pub spec fn is_looser(new: Restriction, former: Restriction) -> Bool {
  (new, former) is (:min(_), :min(_)) | (:max(_), :max(_)) | (:choices(_), :choices(_))
    and (every value: Value { new.permits(value) or not former.permits(value) })
    and any value: Value { new.permits(value) and not former.permits(value) }
}

// Returns whether `wanted` loosens some of the `current` rules, and has nothing else that's new.
pub fn only_loosens(wanted: [Restriction], current: [Rule]) -> Bool {
  added = wanted.filter(new => not current.any(rule => rule.restriction == new))
  not added.is_empty() and added.all(new => current.any(rule => loosens(new, rule.restriction)))
}
