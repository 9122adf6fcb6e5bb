// Why the settling time holds for the counted hours, and which hours and options can't change what
// `examine` finds.
part of survey

// An hour is at least as old as the wait that its files needed. So the slow hours that the settling
// time is learned from are all old enough to count.
proof fn slow_hours_count(hours: [Hour], basis: Basis, rules: Rules, wait: Int) {
  require basis.now == rules.now,
    basis.since == rules.since,
    rules.settle is none,
    basis.settle >= 86_400
  require wait >= basis.settle - 1

  claim slower_than(wait, hours.filter(hour => basis.standing(hour) is :counted))
    == slower_than(wait, ordinary(aged(hours, rules), basis.reloaded, rules.since))

  if hours.size > 0 {
    slow_hours_count(hours[..hours.size - 1], basis, rules, wait)
  }
}

proof fn longer_waits_miss_no_more(hours: [Hour]) {
  claim every wait: Int {
    every longer: Int {
      if wait <= longer { slower_than(longer, hours) <= slower_than(wait, hours) }
    }
  }
}

// A time that's at or before the start of every hour changes nothing.
pub proof fn early_since_is_ignored(hours: [Hour], rules: Rules) {
  spec plain = Rules { ..rules, since: none }

  require every hour in hours { remains(hour.start, rules.since) }

  claim if examine(hours, rules) returns one and examine(hours, plain) returns other {
    one.profile == other.profile
      and one.basis.settle == other.basis.settle
      and every hour in hours { one.basis.standing(hour) == other.basis.standing(hour) }
  }

  if examine(hours, rules) returns one and examine(hours, plain) returns other {
    candidates = aged(hours, rules)
    prove identical(aged(hours, plain), candidates)
    prove is_basis_of(one.basis, candidates, rules)
    prove is_basis_of(other.basis, candidates, plain)
    prove every folder: Text {
      one.basis.reloaded.has(folder) == other.basis.reloaded.has(folder)
    }

    rest = ordinary(candidates, other.basis.reloaded, none)
    same_hours_are_ordinary(candidates, one.basis.reloaded, other.basis.reloaded, rules.since)
    longer_waits_miss_no_more(rest)
    prove one.basis.settle == other.basis.settle
    prove every hour in hours { one.basis.standing(hour) == other.basis.standing(hour) }
    prove identical(one.basis.counted(hours), other.basis.counted(hours))
    prove identical(one.profile, other.profile)
  }
}

proof fn same_hours_are_ordinary(hours: [Hour], one: Set<Text>, other: Set<Text>, since: Second?) {
  require every hour in hours {
    remains(hour.start, since) and one.has(hour.folder) == other.has(hour.folder)
  }

  claim identical(ordinary(hours, one, since), ordinary(hours, other, none))

  if hours.size > 0 {
    same_hours_are_ordinary(hours[..hours.size - 1], one, other, since)
  }
}

// Adding an hour changes nothing if it's too young whatever the source's files say, has a file from
// the future or was partly read.
pub proof fn young_or_partly_read_hours_are_ignored(
  hours: [Hour],
  at: Int,
  others: [Hour],
  rules: Rules,
) {
  require 0 <= at < hours.size and identical(others, hours.without(at))
  require not (hours[at].is_fully_read
    and is_old_enough(hours[at], rules.now, rules.settle else 86_400))

  claim if examine(hours, rules) returns one and examine(others, rules) returns other {
    one.profile == other.profile and one.basis.settle == other.basis.settle
  }

  prove identical(hours, hours[..at] + [hours[at]] + hours[at + 1..])
  prove identical(others, hours[..at] + hours[at + 1..])
  prove identical(rules.candidates(hours), rules.candidates(others))

  if examine(hours, rules) returns one and examine(others, rules) returns other {
    prove identical(one.basis.counted(hours), other.basis.counted(others))
    prove identical(one.profile, other.profile)
  }
}

// Nor does any other hour that's shown as recent. One that's only younger than the learned
// settling time does take part in the search for reloads, and in the learning.
pub proof fn recent_hours_are_ignored(hours: [Hour], at: Int, others: [Hour], rules: Rules) {
  require 0 <= at < hours.size and identical(others, hours.without(at))

  claim if examine(hours, rules) returns one
      and examine(others, rules) returns other
      and one.basis.standing(hours[at]) is :recent {
    one.profile == other.profile
      and one.basis.settle == other.basis.settle
      and every hour in others { one.basis.standing(hour) == other.basis.standing(hour) }
  }

  if examine(hours, rules) returns one
      and examine(others, rules) returns other
      and one.basis.standing(hours[at]) is :recent {
    prove identical(hours, hours[..at] + [hours[at]] + hours[at + 1..])
    prove identical(others, hours[..at] + hours[at + 1..])
    prove is_basis_of(one.basis, aged(hours, rules), rules)
    prove is_basis_of(other.basis, aged(others, rules), rules)
    earlier = aged(hours[..at], rules)
    later = aged(hours[at + 1..], rules)
    prove identical(aged(others, rules), earlier + later)
    if is_old_enough(hours[at], rules.now, rules.settle else 86_400) {
      prove identical(aged(hours, rules), earlier + [hours[at]] + later)
      recent_hour_leaves_basis(earlier, hours[at], later, one.basis, other.basis, rules)
    } else {
      prove identical(aged(hours, rules), earlier + later)
      prove identical(rules.candidates(hours), rules.candidates(others))
    }

    prove one.basis.settle == other.basis.settle
    prove every hour in others { one.basis.standing(hour) == other.basis.standing(hour) }
    prove identical(one.basis.counted(hours), one.basis.counted(others))
    prove identical(one.basis.counted(hours), other.basis.counted(others))
    prove identical(one.profile, other.profile)
  }
}

proof fn recent_hour_leaves_basis(
  earlier: [Hour],
  recent: Hour,
  later: [Hour],
  one: Basis,
  other: Basis,
  rules: Rules,
) {
  require is_basis_of(one, earlier + [recent] + later, rules),
    is_basis_of(other, earlier + later, rules)
  require remains(recent.start, rules.since), not one.reloaded.has(recent.folder)
  require is_old_enough(recent, rules.now, 0), age_of(recent, rules.now) < one.settle

  claim every folder: Text { one.reloaded.has(folder) == other.reloaded.has(folder) }
  claim one.settle == other.settle

  reloads.bystander_is_ignored(earlier, recent, later, rules.reload, rules.since)

  // Its files all came within its age, so they aren't what set the settling time.
  prove is_all_in_after(recent, one.settle - 1)
  rest = ordinary(earlier + later, other.reloaded, rules.since)
  prove identical(ordinary(earlier + later, one.reloaded, rules.since), rest)
  prove if rules.settle is none { is_learned_from(one.settle, rest) }
  longer_waits_miss_no_more(rest)
}
