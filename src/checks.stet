// Checks each job against the hours that it read.
import ./hours { File, Hour, Second, Split }
import ./jobs { Job }
import ./scan { Tree }
import ./waits { Wait }

// What the user says of the jobs: the sources that some of their names read, and how long they
// take.
pub data Plan { reads: Map<Text, Set<Text>> = Map(), takes: Wait = 0 }

pub table Verdict | is_listed: Bool {
  late            | true  // A file came after the marker.
  doubtful        | true  // A file may have come while the job ran.
  partial         | true  // An hour is missing or unmarked.
  unknown         | false  // Some input was purged or couldn't be read, and the rest shows no fault.
  whole           | false
}

pub data Gap { source: Text, start: Second }

// `gaps` are in order of start and source.
pub data Check { job: Job, verdict: Verdict, bytes: Split, gaps: List<Gap> }

fn Plan.is_read(self, job: Job, source: Str) -> Bool {
  chosen = @reads.get(job.name) else return true
  chosen.has(source)
}

pub fn check_all(jobs: [Job], tree: Tree, plan: Plan) -> List<Check> {
  jobs.map(job => check(job, tree, plan))
}

fn check(job: Job, tree: Tree, plan: Plan) -> Check {
  var files = List<File>(), gaps = List<Gap>(), has_unseen_input = tree.has_problem_outside_hours
  for source, hours in tree.sources {
    if not plan.is_read(job, source) { continue }
    input = between(hours, job.start, job.start + job.hours * 3600)
    for hour in input { files.extend(hour.files) }
    for number in 0..job.hours {
      start = job.start + number * 3600
      if has_gap_at(hours, start) { gaps.push(Gap { source, start }) }
    }

    if is_purged(hours, job.start) or input.any(hour => not hour.is_fully_read) {
      has_unseen_input = true
    }
  }

  gaps.sort_by(gap => (gap.start, gap.source[..]))

  // This goes by files and not by bytes, since empty files count.
  verdict: Verdict = if files.any(file => job.timing(file, plan.takes) is :late) {
    :late
  } else if files.any(file => job.timing(file, plan.takes) is :undetermined) {
    :doubtful
  } else if not gaps.is_empty() {
    :partial
  } else if has_unseen_input {
    :unknown
  } else {
    :whole
  }

  Check { job, verdict, bytes: job.split(files, plan.takes), gaps }
}

// These three take one source's hours, in order of time.
fn has_gap_at(hours: [Hour], start: Int) -> Bool {
  folders = between(hours, start, start + 1)
  if folders.is_empty() { return not is_purged(hours, start) }
  folders.any(hour => hour.verdict() is :unmarked)
}

fn is_purged(hours: [Hour], start: Int) -> Bool {
  earliest = hours.first() else return true
  start < earliest.start
}

// Searches by halves, since there can be a job for each hour of several years.
fn between(hours: [Hour], from: Int, until: Int) -> [Hour] {
  rest = hours[hours.partition_point(hour => hour.start < from)..]
  rest[..rest.partition_point(hour => hour.start < until)]
}
