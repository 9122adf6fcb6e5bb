// Tells deliberate bulk reloads from stragglers. Stragglers add a little to an hour, each in its
// own time. A reload writes much of several old hours, one after another.
import ./hours { Hour }
import ./waits { Share }

// `after` and `gap` are in seconds.
pub data Pattern { after: Int, gap: Int, min_hours: Int }

// `first` and `last` are when it wrote the bulk of its first and last hour. `folders` are in order
// of their hours, and `bytes` is all that they hold.
pub data Reload { first: Moment, last: Moment, folders: List<Text>, bytes: Int }

// An hour's bulk is in once three quarters of its bytes are. So a second copy that's loaded beside
// the first is noticed, as well as one that replaces it.
const bulk: Share = 75

// An hour whose bulk came sooner than this was being written as usual, even during a reload.
const usual_delay = 3600

data Delayed { hour: read Hour, bulk_second: Int }

fn Delayed.delay(self) -> Int { @bulk_second - waits.end_of(@hour) }

// Returns one source's reloads, in the order that they ran. Once a burst has enough old hours to be
// a reload, the newer hours that it wrote are part of it too.
pub fn find(hours: [Hour], pattern: Pattern) -> List<Reload> {
  var delayed = List<Delayed>()
  for at, hour in hours {
    wait = waits.shortest_wait(hours[at..at + 1], bulk) else continue
    if wait > min(usual_delay, pattern.after) {
      delayed.push(Delayed { hour, bulk_second: waits.end_of(hour) + wait - 1 })
    }
  }

  delayed.sort_by(each => each.bulk_second)

  var reloads = List<Reload>(), burst_start = 0
  for at, each in delayed {
    if delayed.get(at + 1) is some(next) and next.bulk_second - each.bulk_second <= pattern.gap {
      continue
    }

    burst = delayed[burst_start..=at]
    if burst.count(member => member.delay() >= pattern.after) >= pattern.min_hours {
      reloads.push(reload_of(burst))
    }

    burst_start = at + 1
  }

  reloads
}

fn reload_of(burst: [Delayed]) -> Reload {
  require not burst.is_empty()

  Reload {
    first: Moment.from_seconds(burst[0].bulk_second),
    last: Moment.from_seconds(burst[burst.size - 1].bulk_second),
    folders: burst.sorted_by(each => each.hour.start).map(each => each.hour.folder),
    bytes: burst.sum(each => each.hour.bytes()),
  }
}
