// Tells deliberate bulk reloads from stragglers. Stragglers add a little to an hour, each in its
// own time. A reload writes much of several old hours, one after another.
import ./hours { Hour, Second, is_earlier, remaining_of, remains }
import ./waits { Share, Wait }

part proofs/reloads

// `after` and `gap` are in seconds.
pub data Pattern { after: Wait, gap: Wait, min_hours: Int }

// `first` and `last` are when it wrote the bulk of its first and last hour. `folders` are in order
// of their hours, and `bytes` is all that they hold.
pub data Reload { first: Moment, last: Moment, folders: List<Text>, bytes: Int }

// An hour's bulk is in once three quarters of its bytes are. So a second copy that's loaded beside
// the first is noticed, as well as one that replaces it.
const bulk: Share = 75

// An hour whose bulk came sooner than this was being written as usual, even during a reload.
const usual_delay = 3600

// The wait captures three quarters of the hour's bytes, or all its files if they're empty.
spec fn captures_bulk(hour: Hour, wait: Int) -> Bool {
  if waits.all_bytes([hour]) > 0 { return waits.captures_share([hour], wait, 75) }
  every file in hour.files { waits.is_captured(file, hour, wait) }
}

// The shortest such wait from `from` on.
spec fn bulk_wait_from(hour: Hour, from: Int) -> Int {
  decreases 400_000_000_000 - from
  claim result >= from
  claim result >= 400_000_000_000 or captures_bulk(hour, result)
  claim every shorter in from..result { not captures_bulk(hour, shorter) }

  if from >= 400_000_000_000 or captures_bulk(hour, from) { return from }
  bulk_wait_from(hour, from + 1)
}

// The whole seconds from an hour's end until its bulk was in, or -1 if it was in by then.
pub spec fn bulk_delay(hour: Hour) -> Int {
  opaque
  bulk_wait_from(hour, 0) - 1
}

pub spec fn bulk_time(hour: Hour) -> Int { hour.start + 3600 + bulk_delay(hour) }

pub spec fn is_delayed(hour: Hour, pattern: Pattern) -> Bool {
  bulk_delay(hour) >= min(3600, pattern.after)
}

// A stretch of time, in seconds since 1970, with both of its ends.
pub spec data Span { first: Int, last: Int }

pub spec fn span_of(reload: Reload) -> Span {
  Span { first: reload.first.seconds(), last: reload.last.seconds() }
}

pub spec fn is_written_in(hour: Hour, span: Span, pattern: Pattern) -> Bool {
  is_delayed(hour, pattern) and span.first <= bulk_time(hour) <= span.last
}

pub spec fn written_in(span: Span, hours: [Hour], pattern: Pattern) -> [Hour] {
  hours.filter(hour => is_written_in(hour, span, pattern))
}

spec fn old_hours_in(span: Span, hours: [Hour], pattern: Pattern) -> Int {
  hours.count(hour => is_written_in(hour, span, pattern) and bulk_delay(hour) >= pattern.after)
}

spec fn goes_on_after(second: Int, span: Span, hours: [Hour], pattern: Pattern) -> Bool {
  any hour in hours {
    is_written_in(hour, span, pattern) and second < bulk_time(hour) <= second + pattern.gap
  }
}

spec fn never_pauses(span: Span, hours: [Hour], pattern: Pattern) -> Bool {
  every second in span.first..span.last { goes_on_after(second, span, hours, pattern) }
}

// What a reload is: a span in which enough old hours were written, with no long pause.
pub spec fn is_reload(span: Span, hours: [Hour], pattern: Pattern) -> Bool {
  old_hours_in(span, hours, pattern) >= pattern.min_hours and never_pauses(span, hours, pattern)
}

pub spec fn is_reloaded(hour: Hour, hours: [Hour], pattern: Pattern) -> Bool {
  any span: Span {
    is_reload(span, hours, pattern) and is_written_in(hour, span, pattern)
  }
}

pub spec fn names_reloaded(folder: Str, hours: [Hour], pattern: Pattern, since: Second?) -> Bool {
  opaque
  any hour in hours {
    hour.folder == folder and remains(hour.start, since) and is_reloaded(hour, hours, pattern)
  }
}

spec fn sums_up(reload: Reload, written: [Hour]) -> Bool {
  is_permutation(reload.folders, written.map(hour => hour.folder))
    and reload.bytes == waits.all_bytes(written)
}

// It has the folders and bytes of just the remaining hours that were written in the span. Only
// `since` can make it shorter than that.
spec fn is_rest_of(
  reload: Reload,
  span: Span,
  hours: [Hour],
  pattern: Pattern,
  since: Second?,
) -> Bool {
  sums_up(reload, remaining_of(written_in(span, hours, pattern), since))
    and span.first <= span_of(reload).first
    and span_of(reload).last <= span.last
    and if since is none { span_of(reload) == span } else { true }
}

pub spec fn is_true_of(reload: Reload, hours: [Hour], pattern: Pattern, since: Second?) -> Bool {
  any span: Span {
    is_reload(span, hours, pattern) and is_rest_of(reload, span, hours, pattern, since)
  }
}

data Delayed { hour: read Hour, bulk_second: Int }

fn Delayed.delay(self) -> Int { @bulk_second - waits.end_of(@hour) }

// Returns one source's reloads, in the order that they ran. Once a burst has enough old hours to be
// a reload, the newer hours that it wrote are part of it too. Hours from before `since` help
// to make a reload one, but are left out of what's returned.
pub fn find(hours: [Hour], pattern: Pattern, since: Second? = none) -> List<Reload> {
  claim every reload in result { is_true_of(reload, hours, pattern, since) }

  // None is missed or cut short.
  claim every hour in hours {
    if remains(hour.start, since) and is_reloaded(hour, hours, pattern) {
      any reload in result { is_written_in(hour, span_of(reload), pattern) }
    }
  }

  claim every folder: Text {
    (any reload in result { reload.folders.has(folder) })
      == names_reloaded(folder, hours, pattern, since)
  }

  // Nor is one split in two.
  claim every at in 1..result.size {
    span_of(result[at]).first - span_of(result[at - 1]).last > pattern.gap
  }

  delayed = delayed_in_order(hours, pattern)
  var reloads = List<Reload>(), burst_start = 0
  for at, each in delayed {
    // `burst_start..=at` is a burst so far, and `reloads` is right for all that came before it.
    invariant 0 <= burst_start <= at and (at < delayed.size or burst_start == at)
    invariant is_cut(delayed, burst_start, pattern)
    invariant every i in burst_start + 1..=at { not is_cut(delayed, i, pattern) }
    invariant every i in 0..burst_start {
      if remains(delayed[i].hour.start, since) and is_reloaded(delayed[i].hour, hours, pattern) {
        any reload in reloads { is_written_in(delayed[i].hour, span_of(reload), pattern) }
      }
    }

    invariant reloads.size == 0
      or (burst_start > 0
        and span_of(reloads[reloads.size - 1]).last <= delayed[burst_start - 1].bulk_second)

    if delayed.get(at + 1) is some(next) and next.bulk_second - each.bulk_second <= pattern.gap {
      continue
    }

    burst = delayed[burst_start..=at]
    if burst.count(member => member.delay() >= pattern.after) >= pattern.min_hours {
      remaining = burst.filter(member => not is_earlier(member.hour.start, since))
      proof rest_is_in_order(burst, remaining, since)
      if not remaining.is_empty() {
        reload = reload_of(remaining)
        proof full_burst_is_a_reload(delayed, burst_start, at + 1, reload, hours, pattern, since)
        reloads.push(reload)
      }
    } else {
      proof thin_burst_is_in_no_reload(delayed, burst_start, at + 1, hours, pattern)
    }

    burst_start = at + 1
  }

  proof no_hour_is_lost(delayed, hours, pattern)
  proof folders_are_the_reloaded(reloads, hours, pattern, since)
  reloads
}

fn delayed_in_order(hours: [Hour], pattern: Pattern) -> List<Delayed> {
  claim are_the_delayed(result, hours, pattern) and is_in_order(result)

  var delayed = List<Delayed>()
  for at, hour in hours {
    invariant identical(
      delayed.map(each => each.hour),
      hours[..at].filter(done => is_delayed(done, pattern)),
    )
    invariant every each in delayed {
      is_delayed(each.hour, pattern) and each.bulk_second == bulk_time(each.hour)
    }

    delay = delay_of(hours[at..at + 1])
    if delay >= min(usual_delay, pattern.after) {
      delayed.push(Delayed { hour, bulk_second: waits.end_of(hour) + delay })
    }
  }

  delayed.sort_by(each => each.bulk_second)
  delayed
}

// Takes a slice of one hour, so that the hour needn't be copied.
fn delay_of(one: [Hour]) -> Int {
  require one.size == 1
  claim result == bulk_delay(one[0])

  // An hour with no bytes goes by its last file, since a reload writes empty files too.
  (waits.shortest_wait(one, bulk) else waits.longest_wait(one[0])) - 1
}

fn reload_of(burst: [Delayed]) -> Reload {
  require not burst.is_empty()
  claim span_of(result).first == burst[0].bulk_second
    and span_of(result).last == burst[burst.size - 1].bulk_second
  claim sums_up(result, burst.map(each => each.hour))

  bytes = burst.sum(each => each.hour.bytes())
  prove bytes == burst.sum(each => each.hour.files.sum(file => file.size))
  Reload {
    first: Moment.from_seconds(burst[0].bulk_second),
    last: Moment.from_seconds(burst[burst.size - 1].bulk_second),
    folders: burst.sorted_by(each => each.hour.start).map(each => each.hour.folder),
    bytes,
  }
}
