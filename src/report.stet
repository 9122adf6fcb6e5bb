// All that a survey found, in the form that's printed.
import ./checks { Check, Plan }
import ./hours { Hour, Split, is_earlier, is_stale, late_bytes, on_time_bytes }
import ./scan
import ./survey { Findings, Rules }
import ./waits

// `hours` are those that --since leaves, and there's at least one.
pub data Source { name: Text, hours: List<Hour>, findings: Findings }

pub data Report {
  rules: Rules,
  sources: List<Source>,
  checks: List<Check>?,  // It's none without --reports.
  left_out: Map<scan.Omission, scan.LeftOut>,
  problems: List<scan.Problem>,
}

pub fn Report.of(
  take tree: scan.Tree,
  rules: Rules,
  job_tree: scan.JobTree?,
  plan: Plan,
) -> Report {
  proved require scan.is_sorted(tree)

  // No source, hour or problem is lost, and each source is judged by its own hours alone, whatever
  // the jobs are.
  claim result.rules == rules
  claim result.problems == (old tree).problems + (job_tree?.problems else [])
  claim result.sources.size == (old tree).sources.size
  claim every at, entry in (old tree).sources.entry_list() {
    result.sources[at].name == entry.key and identical(result.sources[at].hours, entry.value)
  }

  claim every source in result.sources {
    identical(source.findings, survey.examine(source.hours, rules))
  }

  claim (result.checks is none) == (job_tree is none)
  claim if result.checks is some(checked) and job_tree is some(found) {
    checked.size == found.jobs.size
      and every at, job in found.jobs { identical(checked[at], checks.check(job, old tree, plan)) }
  }

  claim if result.checks is some(checked) and job_tree is some(found) {
    (any check in checked { check.verdict.is_listed })
      == any job in found.jobs { checks.verdict_for(job, old tree, plan).is_listed }
  }

  // A job that remains is checked against all of its input, earlier hours included.
  checked = job_tree.map(
    found => found.jobs
      .filter(job => not job.covers_only_earlier(rules.since))
      .map(job => checks.check(job, tree, plan))
  )
  var sources = List<Source>()
  for name, hours in take tree.sources {
    findings = survey.examine(hours, rules)
    var remaining = hours
    remaining.retain(hour => not is_earlier(hour.start, rules.since))
    if not remaining.is_empty() { sources.push(Source { name, hours: remaining, findings }) }
  }

  problems = tree.problems + (job_tree?.problems else [])
  Report { rules, sources, checks: checked, left_out: take tree.left_out, problems }
}

// A recent or reloaded hour is listed like any other, since its report is just as stale.
pub fn Source.to_reprocess(self) -> List<Hour> {
  claim result == @hours.filter(hour => is_stale(hour))

  @hours.filter(hour => hour.verdict().needs_reprocessing)
}

pub fn Source.split(self) -> Split {
  claim result.on_time + result.late + result.undetermined == waits.all_bytes(@hours)
  claim result.on_time == @hours.sum(hour => on_time_bytes(hour))
  claim result.late == @hours.sum(hour => late_bytes(hour))

  splits = @hours.map(hour => hour.split())
  Split {
    on_time: splits.sum(split => split.on_time),
    late: splits.sum(split => split.late),
    undetermined: splits.sum(split => split.undetermined),
  }
}

// Whether counted bytes came later than the settling time, be it the user's or a learned one.
pub fn Source.settles_too_soon(self) -> Bool {
  @findings.profile?.steps.last() is some(slowest) and slowest.wait > @findings.basis.settle
}
