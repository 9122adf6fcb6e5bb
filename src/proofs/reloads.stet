// Why sorting the delayed hours, and cutting the list at each long pause, finds the reloads.
part of reloads

// `delayed` has just the delayed hours, each with its time.
spec fn are_the_delayed(delayed: [Delayed], hours: [Hour], pattern: Pattern) -> Bool {
  is_permutation(delayed.map(each => each.hour), hours.filter(hour => is_delayed(hour, pattern)))
    and every each in delayed {
      is_delayed(each.hour, pattern) and each.bulk_second == bulk_time(each.hour)
    }
}

spec fn is_in_order(delayed: [Delayed]) -> Bool {
  every i in 0..delayed.size {
    every j in i..delayed.size { delayed[i].bulk_second <= delayed[j].bulk_second }
  }
}

// Whether the list is cut just before `at`.
spec fn is_cut(delayed: [Delayed], at: Int, pattern: Pattern) -> Bool {
  at <= 0
    or at >= delayed.size
    or delayed[at].bulk_second - delayed[at - 1].bulk_second > pattern.gap
}

spec fn is_burst(delayed: [Delayed], from: Int, to: Int, pattern: Pattern) -> Bool {
  0 <= from < to <= delayed.size
    and is_cut(delayed, from, pattern)
    and is_cut(delayed, to, pattern)
    and every at in from + 1..to { not is_cut(delayed, at, pattern) }
}

proof fn no_hour_is_lost(delayed: [Delayed], hours: [Hour], pattern: Pattern) {
  require are_the_delayed(delayed, hours, pattern)

  claim every each in delayed {
    any hour in hours { identical(hour, each.hour) }
  }

  claim every hour in hours {
    if is_delayed(hour, pattern) {
      any each in delayed { identical(each.hour, hour) }
    }
  }
}

// A burst has just the hours that were written in its span.
proof fn burst_fills_span(delayed: [Delayed], from: Int, to: Int, hours: [Hour], pattern: Pattern) {
  require are_the_delayed(delayed, hours, pattern),
    is_in_order(delayed),
    is_burst(delayed, from, to, pattern)

  spec span = Span { first: delayed[from].bulk_second, last: delayed[to - 1].bulk_second }

  claim is_permutation(delayed[from..to].map(each => each.hour), written_in(span, hours, pattern))

  all = delayed.map(each => each.hour)
  prove identical(all, all[..from] + all[from..to] + all[to..])

  // The cuts keep the hours on either side out of the span.
  filter_none(all[..from], hour => is_written_in(hour, span, pattern))
  filter_none(all[to..], hour => is_written_in(hour, span, pattern))
  prove identical(written_in(span, all, pattern), all[from..to])
  order_is_ignored(span, all, hours.filter(hour => is_delayed(hour, pattern)), pattern)
  only_delayed_hours_are_written(span, hours, pattern)
  prove identical(written_in(span, all, pattern), delayed[from..to].map(each => each.hour))
  prove is_permutation(delayed[from..to].map(each => each.hour), written_in(span, all, pattern))
  permutation_transitive(
    delayed[from..to].map(each => each.hour),
    written_in(span, all, pattern),
    written_in(span, hours, pattern),
  )
}

proof fn order_is_ignored(span: Span, hours: [Hour], others: [Hour], pattern: Pattern) {
  require is_permutation(hours, others)

  claim is_permutation(written_in(span, hours, pattern), written_in(span, others, pattern))
}

proof fn order_is_ignored_by_since(hours: [Hour], others: [Hour], since: Second?) {
  require is_permutation(hours, others)

  claim is_permutation(remaining_of(hours, since), remaining_of(others, since))
}

proof fn only_delayed_hours_are_written(span: Span, hours: [Hour], pattern: Pattern) {
  claim identical(
    written_in(span, hours.filter(hour => is_delayed(hour, pattern)), pattern),
    written_in(span, hours, pattern),
  )

  if hours.size > 0 {
    only_delayed_hours_are_written(span, hours[..hours.size - 1], pattern)
  }
}

proof fn burst_has_its_old_hours(
  delayed: [Delayed],
  from: Int,
  to: Int,
  hours: [Hour],
  pattern: Pattern,
) {
  require are_the_delayed(delayed, hours, pattern),
    is_in_order(delayed),
    is_burst(delayed, from, to, pattern)

  spec span = Span { first: delayed[from].bulk_second, last: delayed[to - 1].bulk_second }

  claim old_hours_in(span, hours, pattern)
    == delayed[from..to].count(each => bulk_delay(each.hour) >= pattern.after)

  burst_fills_span(delayed, from, to, hours, pattern)
  burst = delayed[from..to].map(each => each.hour)
  prove old_hours_in(span, hours, pattern)
    == written_in(span, hours, pattern).count(hour => bulk_delay(hour) >= pattern.after)
  permutation_filter(
    burst,
    written_in(span, hours, pattern),
    hour => bulk_delay(hour) >= pattern.after,
  )
}

proof fn burst_never_pauses(
  delayed: [Delayed],
  from: Int,
  to: Int,
  hours: [Hour],
  pattern: Pattern,
) {
  require are_the_delayed(delayed, hours, pattern),
    is_in_order(delayed),
    is_burst(delayed, from, to, pattern)

  spec span = Span { first: delayed[from].bulk_second, last: delayed[to - 1].bulk_second }

  claim never_pauses(span, hours, pattern)

  no_hour_is_lost(delayed, hours, pattern)
  prove every second in span.first..span.last { goes_on_after(second, span, hours, pattern) } by {
    next = first_after(delayed, from, to, second)
    prove not is_cut(delayed, next, pattern)
    prove is_written_in(delayed[next].hour, span, pattern)
  }
}

// The position of the first hour of a burst that was written after `second`.
spec fn first_after(delayed: [Delayed], from: Int, to: Int, second: Int) -> Int {
  require 0 <= from < to <= delayed.size
  require delayed[from].bulk_second <= second < delayed[to - 1].bulk_second
  decreases to - from
  claim from < result < to
    and delayed[result - 1].bulk_second <= second < delayed[result].bulk_second

  if second < delayed[from + 1].bulk_second {
    from + 1
  } else {
    first_after(delayed, from + 1, to, second)
  }
}

proof fn no_reload_crosses_a_cut(
  delayed: [Delayed],
  at: Int,
  span: Span,
  hours: [Hour],
  pattern: Pattern,
) {
  require are_the_delayed(delayed, hours, pattern), is_in_order(delayed)
  require 0 < at < delayed.size, is_cut(delayed, at, pattern), never_pauses(span, hours, pattern)

  claim not (span.first <= delayed[at - 1].bulk_second < span.last)

  // The list is in order, so no hour at all was written in the pause at a cut.
  no_hour_is_lost(delayed, hours, pattern)
  prove not goes_on_after(delayed[at - 1].bulk_second, span, hours, pattern)
}

// A reload that has one hour of a burst has no hour outside it.
proof fn reload_stays_in_burst(
  delayed: [Delayed],
  from: Int,
  to: Int,
  at: Int,
  span: Span,
  hours: [Hour],
  pattern: Pattern,
) {
  require are_the_delayed(delayed, hours, pattern),
    is_in_order(delayed),
    is_burst(delayed, from, to, pattern)
  require from <= at < to,
    is_written_in(delayed[at].hour, span, pattern),
    never_pauses(span, hours, pattern)

  spec burst = Span { first: delayed[from].bulk_second, last: delayed[to - 1].bulk_second }

  claim old_hours_in(span, hours, pattern) <= old_hours_in(burst, hours, pattern)

  if from > 0 { no_reload_crosses_a_cut(delayed, from, span, hours, pattern) }
  if to < delayed.size { no_reload_crosses_a_cut(delayed, to, span, hours, pattern) }

  prove every hour in hours {
    if is_written_in(hour, span, pattern) { is_written_in(hour, burst, pattern) }
  }
}

proof fn thin_burst_is_in_no_reload(
  delayed: [Delayed],
  from: Int,
  to: Int,
  hours: [Hour],
  pattern: Pattern,
) {
  require are_the_delayed(delayed, hours, pattern),
    is_in_order(delayed),
    is_burst(delayed, from, to, pattern)
  require delayed[from..to].count(each => bulk_delay(each.hour) >= pattern.after)
    < pattern.min_hours

  claim every at in from..to { not is_reloaded(delayed[at].hour, hours, pattern) }

  burst_has_its_old_hours(delayed, from, to, hours, pattern)
  prove every at in from..to {
    every span: Span {
      if is_written_in(delayed[at].hour, span, pattern) and never_pauses(span, hours, pattern) {
        old_hours_in(span, hours, pattern) < pattern.min_hours
      }
    }
  } by {
    reload_stays_in_burst(delayed, from, to, at, span, hours, pattern)
  }
}

// The first and last of a burst's remaining hours span all the others that remain.
proof fn rest_is_in_order(burst: [Delayed], rest: [Delayed], since: Second?) {
  require is_in_order(burst), identical(rest, burst.filter(each => remains(each.hour.start, since)))

  claim every each in burst {
    if remains(each.hour.start, since) {
      rest.size > 0 and rest[0].bulk_second <= each.bulk_second <= rest[rest.size - 1].bulk_second
    }
  }

  claim if rest.size > 0 {
    burst[0].bulk_second <= rest[0].bulk_second
      and rest[rest.size - 1].bulk_second <= burst[burst.size - 1].bulk_second
  }

  claim identical(rest.map(each => each.hour), remaining_of(burst.map(each => each.hour), since))
}

proof fn full_burst_is_a_reload(
  delayed: [Delayed],
  from: Int,
  to: Int,
  reload: Reload,
  hours: [Hour],
  pattern: Pattern,
  since: Second?,
) {
  require are_the_delayed(delayed, hours, pattern),
    is_in_order(delayed),
    is_burst(delayed, from, to, pattern)
  require delayed[from..to].count(each => bulk_delay(each.hour) >= pattern.after)
    >= pattern.min_hours

  spec span = Span { first: delayed[from].bulk_second, last: delayed[to - 1].bulk_second }

  require span.first <= span_of(reload).first, span_of(reload).last <= span.last
  require since is not none or span_of(reload) == span
  require sums_up(reload, remaining_of(delayed[from..to].map(each => each.hour), since))

  claim is_true_of(reload, hours, pattern, since)

  burst_fills_span(delayed, from, to, hours, pattern)
  burst_has_its_old_hours(delayed, from, to, hours, pattern)
  burst_never_pauses(delayed, from, to, hours, pattern)
  burst = delayed[from..to].map(each => each.hour)
  order_is_ignored_by_since(burst, written_in(span, hours, pattern), since)
  rest = remaining_of(burst, since)
  written = remaining_of(written_in(span, hours, pattern), since)
  permutation_map(rest, written, hour => hour.folder)
  permutation_transitive(
    reload.folders,
    rest.map(hour => hour.folder),
    written.map(hour => hour.folder),
  )
  permutation_sum(rest, written, hour => hour.files.sum(file => file.size))
  prove is_reload(span, hours, pattern) and is_rest_of(reload, span, hours, pattern, since)
}

proof fn folders_are_the_written(reload: Reload, hours: [Hour], pattern: Pattern, since: Second?) {
  require is_true_of(reload, hours, pattern, since)

  claim every folder in reload.folders { names_reloaded(folder, hours, pattern, since) }
  claim every hour in hours {
    if remains(hour.start, since) and is_written_in(hour, span_of(reload), pattern) {
      reload.folders.has(hour.folder)
    }
  }
}

proof fn folders_are_the_reloaded(
  found: [Reload],
  hours: [Hour],
  pattern: Pattern,
  since: Second?,
) {
  require every reload in found { is_true_of(reload, hours, pattern, since) }
  require every hour in hours {
    if remains(hour.start, since) and is_reloaded(hour, hours, pattern) {
      any reload in found { is_written_in(hour, span_of(reload), pattern) }
    }
  }

  claim every folder: Text {
    (any reload in found { reload.folders.has(folder) })
      == names_reloaded(folder, hours, pattern, since)
  }

  prove every reload in found {
    every folder in reload.folders { names_reloaded(folder, hours, pattern, since) }
      and every hour in hours {
        if remains(hour.start, since) and is_written_in(hour, span_of(reload), pattern) {
          reload.folders.has(hour.folder)
        }
      }
  } by {
    folders_are_the_written(reload, hours, pattern, since)
  }
}

// Taking away an hour that's in no reload neither makes nor breaks one.
pub proof fn bystander_is_ignored(
  earlier: [Hour],
  bystander: Hour,
  later: [Hour],
  pattern: Pattern,
  since: Second?,
) {
  spec all = earlier + [bystander] + later

  require not is_reloaded(bystander, all, pattern)

  claim every folder: Text {
    names_reloaded(folder, all, pattern, since)
      == names_reloaded(folder, earlier + later, pattern, since)
  }

  prove every span: Span {
    is_reload(span, all, pattern) == is_reload(span, earlier + later, pattern)
  }

  prove every hour in all {
    is_reloaded(hour, all, pattern) == is_reloaded(hour, earlier + later, pattern)
  }
}
