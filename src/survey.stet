// Decides which of a source's hours count as evidence, and recommends a wait from them.
import ./hours { ByteCount, Hour, Second, is_earlier, remains }
import ./reloads { Reload }
import ./waits { Share, Wait }

part proofs/survey

// `settle` is how long after its end an hour has all of its stragglers, if the user says so. Hours
// that start before `since` are left out.
pub data Rules {
  now: Second,
  share: Share,
  settle: Wait?,
  reload: reloads.Pattern,
  since: Second? = none,
}

// Unless it's given, the settling time is learned from the waits that the source's own files
// needed, but is at least this.
const min_learned_settle = 86_400

// Only `counted` hours shape the profile and the recommendation. `earlier` ones aren't even shown.
pub type Standing = counted | recent | reloaded | partly_read | earlier

// A reload wipes out the times at which an hour's files first came, and what it leaves isn't a fair
// sample. So `reloaded` sets whole hours apart, by their folders.
pub data Basis {
  now: Second,
  since: Second?,
  settle: Wait,
  reloads: List<Reload>,
  reloaded: Set<Text>,
}

// A wait, and the bytes that it would have captured.
pub data Step { wait: Wait, bytes: ByteCount }

// `steps` end at the first wait that captures all of `bytes`.
pub data Profile { bytes: ByteCount, recommended: Step, steps: List<Step> }

// There's no profile if the counted hours hold no bytes.
pub data Findings { basis: Basis, profile: Profile? }

const usual_waits: List<Duration> = [0s, 1m, 5m, 15m, 1h, 3h, 6h, 12h, 24h, 72h, 168h, 720h]

spec fn age_of(hour: Hour, now: Int) -> Int { now - (hour.start + 3600) }

// It's at least `settle` old, and has no file dated `now` or later.
spec fn is_old_enough(hour: Hour, now: Int, settle: Int) -> Bool {
  age_of(hour, now) >= settle and every file in hour.files { file.arrival.earliest.second < now }
}

spec fn is_all_in_after(hour: Hour, wait: Int) -> Bool {
  every file in hour.files { waits.is_captured(file, hour, wait) }
}

// How many of the hours have a file that the wait would have missed.
spec fn slower_than(wait: Int, hours: [Hour]) -> Int {
  hours.count(hour => not is_all_in_after(hour, wait))
}

spec fn is_in_any(reloads: [Reload], folder: Str) -> Bool {
  any reload in reloads { reload.folders.has(folder) }
}

// The hours among which reloads are looked for.
spec fn aged(hours: [Hour], rules: Rules) -> [Hour] {
  hours.filter(
    hour => hour.is_fully_read and is_old_enough(hour, rules.now, rules.settle else 86_400)
  )
}

// Each row has the bytes that its wait would have captured. The waits rise, and stop at the first
// that captures everything.
spec fn is_profile_of(profile: Profile, hours: [Hour]) -> Bool {
  steps = profile.steps
  last = steps.last() else return false
  profile.bytes == waits.all_bytes(hours)
    and profile.recommended.bytes == waits.all_captured(hours, profile.recommended.wait)
    and every step in steps { step.bytes == waits.all_captured(hours, step.wait) }
    and every at in 1..steps.size { steps[at - 1].wait < steps[at].wait }
    and last.bytes == profile.bytes
    and every shorter in 0..last.wait { waits.all_captured(hours, shorter) < profile.bytes }
}

// An hour with a file from `now` or later is still filling, however old it is.
fn has_settled(hour: Hour, now: Second, settle: Wait) -> Bool {
  claim result == is_old_enough(hour, now, settle)

  now - waits.end_of(hour) >= max(settle, waits.longest_wait(hour))
}

pub fn Basis.standing(self, hour: Hour) -> Standing {
  if is_earlier(hour.start, @since) { return :earlier }
  if not hour.is_fully_read { return :partly_read }
  if @reloaded.has(hour.folder) { return :reloaded }
  if has_settled(hour, @now, @settle) { :counted } else { :recent }
}

pub fn Basis.counted(self, hours: [Hour]) -> List<Hour> {
  hours.filter(hour => @standing(hour) is :counted)
}

fn Rules.min_settle(self) -> Wait { @settle else min_learned_settle }

// Young hours are dropped before anything else, so that they can't even make a burst a reload.
// Earlier ones stay, or the last hours of a reload would pass for very late ones.
fn Rules.candidates(self, hours: [Hour]) -> List<Hour> {
  claim identical(result, aged(hours, self))

  hours.filter(hour => hour.is_fully_read and has_settled(hour, @now, @min_settle()))
}

// Takes one source's hours.
pub fn examine(hours: [Hour], rules: Rules) -> Findings {
  spec evidence = hours.filter(hour => result.basis.standing(hour) is :counted)

  // The recommendation is the shortest wait that captures the share of the counted hours' bytes.
  claim (result.profile is none) == (waits.all_bytes(evidence) == 0)
  claim if result.profile is some(profile) {
    waits.captures_share(evidence, profile.recommended.wait, rules.share)
      and every shorter in 0..profile.recommended.wait {
        not waits.captures_share(evidence, shorter, rules.share)
      }
  }

  claim if result.profile is some(profile) { is_profile_of(profile, evidence) }

  // Each hour that's left out has its reason, and every other hour counts.
  claim every hour in hours {
    match result.basis.standing(hour) {
      :earlier => not remains(hour.start, rules.since)
      :partly_read => not hour.is_fully_read
      :reloaded => is_in_any(result.basis.reloads, hour.folder)
      :recent => not is_old_enough(hour, rules.now, result.basis.settle)
      :counted => is_old_enough(hour, rules.now, result.basis.settle)
    }
  }

  // Unless the user gives it, the settling time is the shortest from a day up that captures every
  // file of all but two of the counted hours.
  claim if rules.settle is some(chosen) { result.basis.settle == chosen }
  claim if rules.settle is none {
    result.basis.settle >= 86_400
      and slower_than(result.basis.settle, evidence) <= 2
      and every shorter in 86_400..result.basis.settle { slower_than(shorter, evidence) > 2 }
  }

  // No counted hour is earlier, too young, partly read or part of a reload that's shown.
  claim every hour in evidence {
    remains(hour.start, rules.since)
      and age_of(hour, rules.now) >= (rules.settle else 86_400)
      and hour.is_fully_read
  }

  claim every hour in evidence {
    every reload in result.basis.reloads { not reload.folders.has(hour.folder) }
  }

  // What's shown as a reload is one, and no hour of a reload passes for anything else.
  claim every reload in result.basis.reloads {
    reloads.is_true_of(reload, aged(hours, rules), rules.reload, rules.since)
  }

  claim every hour in aged(hours, rules) {
    if remains(hour.start, rules.since)
        and reloads.is_reloaded(hour, aged(hours, rules), rules.reload) {
      result.basis.standing(hour) is :reloaded
    }
  }

  basis = basis_of(rules.candidates(hours), rules)
  if rules.settle is none {
    proof slow_hours_count(hours, basis, rules, basis.settle)
    proof slow_hours_count(hours, basis, rules, basis.settle - 1)
    proof longer_waits_miss_no_more(hours.filter(hour => basis.standing(hour) is :counted))
  }

  Findings { basis, profile: profile_of(basis.counted(hours), rules.share) }
}

spec fn ordinary(hours: [Hour], reloaded: Set<Text>, since: Second?) -> [Hour] {
  hours.filter(hour => remains(hour.start, since) and not reloaded.has(hour.folder))
}

// It's the shortest wait from a day up that captures every file of all but two of the hours.
spec fn is_learned_from(settle: Int, hours: [Hour]) -> Bool {
  settle >= 86_400
    and slower_than(settle, hours) <= 2
    and (settle == 86_400 or slower_than(settle - 1, hours) > 2)
}

// The reloaded hours are set apart, and unless the user gives the settling time, it's learned from
// the others that remain.
spec fn is_basis_of(basis: Basis, candidates: [Hour], rules: Rules) -> Bool {
  basis.now == rules.now
    and basis.since == rules.since
    and (every folder: Text {
      basis.reloaded.has(folder)
        == reloads.names_reloaded(folder, candidates, rules.reload, rules.since)
    })
    and match rules.settle {
      some(chosen) => basis.settle == chosen
      none => is_learned_from(basis.settle, ordinary(candidates, basis.reloaded, rules.since))
    }
}

fn basis_of(candidates: [Hour], rules: Rules) -> Basis {
  claim is_basis_of(result, candidates, rules)
  claim every folder: Text {
    result.reloaded.has(folder) == is_in_any(result.reloads, folder)
  }

  claim every reload in result.reloads {
    reloads.is_true_of(reload, candidates, rules.reload, rules.since)
  }

  found = reloads.find(candidates, rules.reload, rules.since)
  var reloaded = Set<Text>()
  for reload in found { reloaded.extend(reload.folders) }

  prove every folder: Text { reloaded.has(folder) == is_in_any(found, folder) }

  settle = rules.settle else learned_settle(candidates, reloaded, rules.since)
  Basis { now: rules.now, since: rules.since, settle, reloads: found, reloaded }
}

// The third longest of the hours' longest waits, so that one or two freak hours don't make all the
// others recent.
fn learned_settle(candidates: [Hour], reloaded: Set<Text>, since: Second?) -> Wait {
  claim is_learned_from(result, ordinary(candidates, reloaded, since))

  var first: Wait = min_learned_settle, second = first, third = first
  for at, hour in candidates {
    invariant first >= second >= third >= 86_400
    invariant every wait: Wait {
      if wait >= 86_400 {
        min(slower_than(wait, ordinary(candidates[..at], reloaded, since)), 3)
          == Int(wait < first) + Int(wait < second) + Int(wait < third)
      }
    }

    if is_earlier(hour.start, since) or reloaded.has(hour.folder) { continue }
    longest = waits.longest_wait(hour)
    third = max(third, min(second, longest))
    second = max(second, min(first, longest))
    first = max(first, longest)
  }

  third
}

fn profile_of(counted: [Hour], share: Share) -> Profile? {
  claim (result is none) == (waits.all_bytes(counted) == 0)
  claim if result is some(profile) {
    profile.recommended.wait == waits.shortest_wait(counted, share)
      and is_profile_of(profile, counted)
  }

  recommended = try waits.shortest_wait(counted, share)
  longest = try waits.shortest_wait(counted, 100)
  shown = usual_waits.map(wait => wait.seconds()).filter(wait => wait < longest) + [longest]
  Profile {
    bytes: waits.total_bytes(counted),
    recommended: step_at(counted, recommended),
    steps: shown.map(wait => step_at(counted, wait)),
  }
}

fn step_at(counted: [Hour], wait: Wait) -> Step {
  Step { wait, bytes: waits.captured_bytes(counted, wait) }
}
