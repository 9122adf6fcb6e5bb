// Decides which of a source's hours count as evidence, and recommends a wait from them.
import ./hours { ByteCount, Hour, Second, is_earlier, remains }
import ./reloads { Reload }
import ./waits { Share, Wait }

// `settle` is how long after its end an hour has all of its stragglers, if the user says so. Hours
// that start before `since` are left out.
pub data Rules {
  now: Second,
  share: Share,
  settle: Wait?,
  reload: reloads.Pattern,
  since: Second? = none,
}

// Unless it's given, the settling time is learned from the waits that the source's own files
// needed, but is at least this.
const min_learned_settle = 86_400

// Only `counted` hours shape the profile and the recommendation. `earlier` ones aren't even shown.
pub type Standing = counted | recent | reloaded | partly_read | earlier

// A reload wipes out the times at which an hour's files first came, and what it leaves isn't a fair
// sample. So `reloaded` sets whole hours apart, by their folders.
pub data Basis {
  now: Second,
  since: Second?,
  settle: Wait,
  reloads: List<Reload>,
  reloaded: Set<Text>,
}

// A wait, and the bytes that it would have captured.
pub data Step { wait: Wait, bytes: ByteCount }

// `steps` end at the first wait that captures all of `bytes`.
pub data Profile { bytes: ByteCount, recommended: Step, steps: List<Step> }

// There's no profile if the counted hours hold no bytes.
pub data Findings { basis: Basis, profile: Profile? }

const usual_waits: List<Duration> = [0s, 1m, 5m, 15m, 1h, 3h, 6h, 12h, 24h, 72h, 168h, 720h]

spec fn age_of(hour: Hour, now: Int) -> Int { now - (hour.start + 3600) }

// It's at least `settle` old, and has no file dated `now` or later.
spec fn is_old_enough(hour: Hour, now: Int, settle: Int) -> Bool {
  age_of(hour, now) >= settle and every file in hour.files { file.arrival.earliest.second < now }
}

spec fn is_all_in_after(hour: Hour, wait: Int) -> Bool {
  every file in hour.files { waits.is_captured(file, hour, wait) }
}

// How many of the hours have a file that the wait would have missed.
spec fn slower_than(wait: Int, hours: [Hour]) -> Int {
  hours.count(hour => not is_all_in_after(hour, wait))
}

spec fn is_in_any(reloads: [Reload], folder: Str) -> Bool {
  any reload in reloads { reload.folders.has(folder) }
}

// The hours among which reloads are looked for.
spec fn aged(hours: [Hour], rules: Rules) -> [Hour] {
  hours.filter(
    hour => hour.is_fully_read and is_old_enough(hour, rules.now, rules.settle else 86_400)
  )
}

// Each row has the bytes that its wait would have captured. The waits rise, and stop at the first
// that captures everything.
spec fn is_profile_of(profile: Profile, hours: [Hour]) -> Bool {
  steps = profile.steps
  last = steps.last() else return false
  profile.bytes == waits.all_bytes(hours)
    and profile.recommended.bytes == waits.all_captured(hours, profile.recommended.wait)
    and every step in steps { step.bytes == waits.all_captured(hours, step.wait) }
    and every at in 1..steps.size { steps[at - 1].wait < steps[at].wait }
    and last.bytes == profile.bytes
    and every shorter in 0..last.wait { waits.all_captured(hours, shorter) < profile.bytes }
}

// An hour with a file from `now` or later is still filling, however old it is.
fn has_settled(hour: Hour, now: Second, settle: Wait) -> Bool {
  claim result == is_old_enough(hour, now, settle)

  now - waits.end_of(hour) >= max(settle, waits.longest_wait(hour))
}

pub fn Basis.standing(self, hour: Hour) -> Standing {
  if is_earlier(hour.start, @since) { return :earlier }
  if not hour.is_fully_read { return :partly_read }
  if @reloaded.has(hour.folder) { return :reloaded }
  if has_settled(hour, @now, @settle) { :counted } else { :recent }
}

pub fn Basis.counted(self, hours: [Hour]) -> List<Hour> {
  hours.filter(hour => @standing(hour) is :counted)
}

fn Rules.min_settle(self) -> Wait { @settle else min_learned_settle }

// Young hours are dropped before anything else, so that they can't even make a burst a reload.
// Earlier ones stay, or the last hours of a reload would pass for very late ones.
fn Rules.candidates(self, hours: [Hour]) -> List<Hour> {
  claim identical(result, aged(hours, self))

  hours.filter(hour => hour.is_fully_read and has_settled(hour, @now, @min_settle()))
}

// Takes one source's hours.
pub fn examine(hours: [Hour], rules: Rules) -> Findings {
  spec evidence = hours.filter(hour => result.basis.standing(hour) is :counted)

  // The recommendation is the shortest wait that captures the share of the counted hours' bytes.
  claim (result.profile is none) == (waits.all_bytes(evidence) == 0)
  claim if result.profile is some(profile) {
    waits.captures_share(evidence, profile.recommended.wait, rules.share)
      and every shorter in 0..profile.recommended.wait {
        not waits.captures_share(evidence, shorter, rules.share)
      }
  }

  claim if result.profile is some(profile) { is_profile_of(profile, evidence) }

  // Each hour that's left out has its reason, and every other hour counts.
  claim every hour in hours {
    match result.basis.standing(hour) {
      :earlier => not remains(hour.start, rules.since)
      :partly_read => not hour.is_fully_read
      :reloaded => is_in_any(result.basis.reloads, hour.folder)
      :recent => not is_old_enough(hour, rules.now, result.basis.settle)
      :counted => is_old_enough(hour, rules.now, result.basis.settle)
    }
  }

  // Unless the user gives it, the settling time is the shortest from a day up that captures every
  // file of all but two of the counted hours.
  claim if rules.settle is some(chosen) { result.basis.settle == chosen }
  claim if rules.settle is none {
    result.basis.settle >= 86_400
      and slower_than(result.basis.settle, evidence) <= 2
      and every shorter in 86_400..result.basis.settle { slower_than(shorter, evidence) > 2 }
  }

  // No counted hour is earlier, too young, partly read or part of a reload that's shown.
  claim every hour in evidence {
    remains(hour.start, rules.since)
      and age_of(hour, rules.now) >= (rules.settle else 86_400)
      and hour.is_fully_read
  }

  claim every hour in evidence {
    every reload in result.basis.reloads { not reload.folders.has(hour.folder) }
  }

  // What's shown as a reload is one, and no hour of a reload passes for anything else.
  claim every reload in result.basis.reloads {
    reloads.is_true_of(reload, aged(hours, rules), rules.reload, rules.since)
  }

  claim every hour in aged(hours, rules) {
    if remains(hour.start, rules.since)
        and reloads.is_reloaded(hour, aged(hours, rules), rules.reload) {
      result.basis.standing(hour) is :reloaded
    }
  }

  // Unless the user overrides it, each counted hour has had time to receive the slowest file of all
  // but two of the others.
  claim if rules.settle is none {
    every hour in evidence { slower_than(age_of(hour, rules.now), evidence) <= 2 }
  }

  basis = basis_of(rules.candidates(hours), rules)
  if rules.settle is none {
    proof slow_hours_count(hours, basis, rules, basis.settle)
    proof slow_hours_count(hours, basis, rules, basis.settle - 1)
    proof longer_waits_miss_no_more(hours.filter(hour => basis.standing(hour) is :counted))
  }

  Findings { basis, profile: profile_of(basis.counted(hours), rules.share) }
}

spec fn ordinary(hours: [Hour], reloaded: Set<Text>, since: Second?) -> [Hour] {
  hours.filter(hour => remains(hour.start, since) and not reloaded.has(hour.folder))
}

// It's the shortest wait from a day up that captures every file of all but two of the hours.
spec fn is_learned_from(settle: Int, hours: [Hour]) -> Bool {
  settle >= 86_400
    and slower_than(settle, hours) <= 2
    and (settle == 86_400 or slower_than(settle - 1, hours) > 2)
}

// The reloaded hours are set apart, and unless the user gives the settling time, it's learned from
// the others that remain.
spec fn is_basis_of(basis: Basis, candidates: [Hour], rules: Rules) -> Bool {
  basis.now == rules.now
    and basis.since == rules.since
    and (every folder: Text {
      basis.reloaded.has(folder)
        == reloads.names_reloaded(folder, candidates, rules.reload, rules.since)
    })
    and match rules.settle {
      some(chosen) => basis.settle == chosen
      none => is_learned_from(basis.settle, ordinary(candidates, basis.reloaded, rules.since))
    }
}

fn basis_of(candidates: [Hour], rules: Rules) -> Basis {
  claim is_basis_of(result, candidates, rules)
  claim every folder: Text {
    result.reloaded.has(folder) == is_in_any(result.reloads, folder)
  }

  claim every reload in result.reloads {
    reloads.is_true_of(reload, candidates, rules.reload, rules.since)
  }

  found = reloads.find(candidates, rules.reload, rules.since)
  var reloaded = Set<Text>()
  for reload in found { reloaded.extend(reload.folders) }

  prove every folder: Text { reloaded.has(folder) == is_in_any(found, folder) }

  settle = rules.settle else learned_settle(candidates, reloaded, rules.since)
  Basis { now: rules.now, since: rules.since, settle, reloads: found, reloaded }
}

// The third longest of the hours' longest waits, so that one or two freak hours don't make all the
// others recent.
fn learned_settle(candidates: [Hour], reloaded: Set<Text>, since: Second?) -> Wait {
  claim is_learned_from(result, ordinary(candidates, reloaded, since))

  var first: Wait = min_learned_settle, second = first, third = first
  for at, hour in candidates {
    invariant first >= second >= third >= 86_400
    invariant every wait: Wait {
      if wait >= 86_400 {
        min(slower_than(wait, ordinary(candidates[..at], reloaded, since)), 3)
          == Int(wait < first) + Int(wait < second) + Int(wait < third)
      }
    }

    if is_earlier(hour.start, since) or reloaded.has(hour.folder) { continue }
    longest = waits.longest_wait(hour)
    third = max(third, min(second, longest))
    second = max(second, min(first, longest))
    first = max(first, longest)
  }

  third
}

fn profile_of(counted: [Hour], share: Share) -> Profile? {
  claim (result is none) == (waits.all_bytes(counted) == 0)
  claim if result is some(profile) {
    profile.recommended.wait == waits.shortest_wait(counted, share)
      and is_profile_of(profile, counted)
  }

  recommended = try waits.shortest_wait(counted, share)
  longest = try waits.shortest_wait(counted, 100)
  shown = usual_waits.map(wait => wait.seconds()).filter(wait => wait < longest) + [longest]
  Profile {
    bytes: waits.total_bytes(counted),
    recommended: step_at(counted, recommended),
    steps: shown.map(wait => step_at(counted, wait)),
  }
}

fn step_at(counted: [Hour], wait: Wait) -> Step {
  Step { wait, bytes: waits.captured_bytes(counted, wait) }
}

// An hour is at least as old as the wait that its files needed. So the slow hours that the settling
// time is learned from are all old enough to count.
proof fn slow_hours_count(hours: [Hour], basis: Basis, rules: Rules, wait: Int) {
  require basis.now == rules.now,
    basis.since == rules.since,
    rules.settle is none,
    basis.settle >= 86_400
  require wait >= basis.settle - 1

  claim slower_than(wait, hours.filter(hour => basis.standing(hour) is :counted))
    == slower_than(wait, ordinary(aged(hours, rules), basis.reloaded, rules.since))

  if hours.size > 0 {
    slow_hours_count(hours[..hours.size - 1], basis, rules, wait)
  }
}

proof fn longer_waits_miss_no_more(hours: [Hour]) {
  claim every wait: Int {
    every longer: Int {
      if wait <= longer { slower_than(longer, hours) <= slower_than(wait, hours) }
    }
  }
}

// A time that's at or before the start of every hour changes nothing.
pub proof fn early_since_is_ignored(hours: [Hour], rules: Rules) {
  spec plain = Rules { ..rules, since: none }

  require every hour in hours { remains(hour.start, rules.since) }

  claim if examine(hours, rules) returns one and examine(hours, plain) returns other {
    one.profile == other.profile
      and one.basis.settle == other.basis.settle
      and every hour in hours { one.basis.standing(hour) == other.basis.standing(hour) }
  }

  if examine(hours, rules) returns one and examine(hours, plain) returns other {
    candidates = aged(hours, rules)
    prove identical(aged(hours, plain), candidates)
    prove is_basis_of(one.basis, candidates, rules)
    prove is_basis_of(other.basis, candidates, plain)
    prove every folder: Text {
      one.basis.reloaded.has(folder) == other.basis.reloaded.has(folder)
    }

    rest = ordinary(candidates, other.basis.reloaded, none)
    same_hours_are_ordinary(candidates, one.basis.reloaded, other.basis.reloaded, rules.since)
    longer_waits_miss_no_more(rest)
    prove one.basis.settle == other.basis.settle
    prove every hour in hours { one.basis.standing(hour) == other.basis.standing(hour) }
    prove identical(one.basis.counted(hours), other.basis.counted(hours))
    prove identical(one.profile, other.profile)
  }
}

proof fn same_hours_are_ordinary(hours: [Hour], one: Set<Text>, other: Set<Text>, since: Second?) {
  require every hour in hours {
    remains(hour.start, since) and one.has(hour.folder) == other.has(hour.folder)
  }

  claim identical(ordinary(hours, one, since), ordinary(hours, other, none))

  if hours.size > 0 {
    same_hours_are_ordinary(hours[..hours.size - 1], one, other, since)
  }
}

// Adding an hour changes nothing if it's too young whatever the source's files say, has a file from
// the future or was partly read.
pub proof fn young_hours_are_ignored(hours: [Hour], at: Int, others: [Hour], rules: Rules) {
  require 0 <= at < hours.size and identical(others, hours.without(at))
  require not (hours[at].is_fully_read
    and is_old_enough(hours[at], rules.now, rules.settle else 86_400))

  claim if examine(hours, rules) returns one and examine(others, rules) returns other {
    one.profile == other.profile and one.basis.settle == other.basis.settle
  }

  prove identical(hours, hours[..at] + [hours[at]] + hours[at + 1..])
  prove identical(others, hours[..at] + hours[at + 1..])
  prove identical(rules.candidates(hours), rules.candidates(others))

  if examine(hours, rules) returns one and examine(others, rules) returns other {
    prove identical(one.basis.counted(hours), other.basis.counted(others))
    prove identical(one.profile, other.profile)
  }
}

// Nor does any other hour that's shown as recent. One that's only younger than the learned
// settling time does take part in the search for reloads, and in the learning.
pub proof fn recent_hours_are_ignored(hours: [Hour], at: Int, others: [Hour], rules: Rules) {
  require 0 <= at < hours.size and identical(others, hours.without(at))

  claim if examine(hours, rules) returns one
      and examine(others, rules) returns other
      and one.basis.standing(hours[at]) is :recent {
    one.profile == other.profile
      and one.basis.settle == other.basis.settle
      and every hour in others { one.basis.standing(hour) == other.basis.standing(hour) }
  }

  if examine(hours, rules) returns one
      and examine(others, rules) returns other
      and one.basis.standing(hours[at]) is :recent {
    prove identical(hours, hours[..at] + [hours[at]] + hours[at + 1..])
    prove identical(others, hours[..at] + hours[at + 1..])
    prove is_basis_of(one.basis, aged(hours, rules), rules)
    prove is_basis_of(other.basis, aged(others, rules), rules)
    earlier = aged(hours[..at], rules)
    later = aged(hours[at + 1..], rules)
    prove identical(aged(others, rules), earlier + later)
    if is_old_enough(hours[at], rules.now, rules.settle else 86_400) {
      prove identical(aged(hours, rules), earlier + [hours[at]] + later)
      recent_hour_leaves_basis(earlier, hours[at], later, one.basis, other.basis, rules)
    } else {
      prove identical(aged(hours, rules), earlier + later)
      prove identical(rules.candidates(hours), rules.candidates(others))
    }

    prove one.basis.settle == other.basis.settle
    prove every hour in others { one.basis.standing(hour) == other.basis.standing(hour) }
    prove identical(one.basis.counted(hours), one.basis.counted(others))
    prove identical(one.basis.counted(hours), other.basis.counted(others))
    prove identical(one.profile, other.profile)
  }
}

proof fn recent_hour_leaves_basis(
  earlier: [Hour],
  recent: Hour,
  later: [Hour],
  one: Basis,
  other: Basis,
  rules: Rules,
) {
  require is_basis_of(one, earlier + [recent] + later, rules),
    is_basis_of(other, earlier + later, rules)
  require remains(recent.start, rules.since), not one.reloaded.has(recent.folder)
  require is_old_enough(recent, rules.now, 0), age_of(recent, rules.now) < one.settle

  claim every folder: Text { one.reloaded.has(folder) == other.reloaded.has(folder) }
  claim one.settle == other.settle

  reloads.bystander_is_ignored(earlier, recent, later, rules.reload, rules.since)

  // Its files all came within its age, so they aren't what set the settling time.
  prove is_all_in_after(recent, one.settle - 1)
  rest = ordinary(earlier + later, other.reloaded, rules.since)
  prove identical(ordinary(earlier + later, one.reloaded, rules.since), rest)
  prove if rules.settle is none { is_learned_from(one.settle, rest) }
  longer_waits_miss_no_more(rest)
}
