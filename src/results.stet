// All that a survey found, in the form that's printed.
import ./checks { Check, Plan }
import ./hours {
  Hour, Second, Split, is_earlier, is_stale, late_bytes, on_time_bytes, remaining_of, remains,
}
import ./reports
import ./scan/remarks { LeftOut, Omission, Problem }
import ./scan/root { is_sorted }
import ./scan/trees { Trees }
import ./survey { Findings, Rules }
import ./waits

// `hours` are those that --since leaves, and there's at least one.
pub data SourceResults { name: Text, hours: List<Hour>, findings: Findings }

pub data Results {
  rules: Rules,
  sources: List<SourceResults>,
  checks: List<Check>?,  // It's none without --reports.
  left_out: List<MapEntry<Omission, LeftOut>>,
  problems: List<Problem>,
}

spec fn shown_of(
  sources: [MapEntry<Text, List<Hour>>],
  since: Second?,
) -> [MapEntry<Text, List<Hour>>] {
  sources.filter(source => any hour in source.value { remains(hour.start, since) })
}

pub fn Results.of(take trees: Trees, rules: Rules, plan: Plan) -> Results {
  proved require is_sorted(trees.root)

  spec tree = (old trees).root
  spec report_tree = (old trees).dir
  spec shown = shown_of(tree.sources.entry_list(), rules.since)

  // No problem is lost, nor any source or hour that remains. Each source is judged by its own hours
  // alone, whatever the reports are.
  claim result.rules == rules
  claim result.problems == tree.remarks.problems + (report_tree?.remarks.problems else [])
  claim result.left_out
    == tree.remarks.left_out.entry_list() + (report_tree?.remarks.left_out.entry_list() else [])
  claim result.sources.size == shown.size
  claim every at, entry in shown {
    result.sources[at].name == entry.key
      and identical(result.sources[at].hours, remaining_of(entry.value, rules.since))
      and identical(result.sources[at].findings, survey.examine(entry.value, rules))
  }

  claim (any source in result.sources {
    any hour in source.hours { is_stale(hour) }
  })
    == any _, hours in tree.sources {
      any hour in hours { remains(hour.start, rules.since) and is_stale(hour) }
    }

  claim (result.checks is none) == (report_tree is none)
  claim if result.checks is some(checked) and report_tree is some(found) {
    kept = reports.remaining_of(found.reports, rules.since)
    checked.size == kept.size
      and every at, report in kept { identical(checked[at], checks.check(report, tree, plan)) }
  }

  claim if result.checks is some(checked) and report_tree is some(found) {
    (any check in checked { check.verdict.is_listed }) == any report in found.reports {
      reports.covers_remaining(report, rules.since)
        and checks.verdict_for(report, tree, plan).is_listed
    }
  }

  // A report that remains is checked against all of its input, earlier hours included.
  checked = trees.dir.map(
    found => found.reports
      .filter(report => not report.covers_only_earlier(rules.since))
      .map(report => checks.check(report, trees.root, plan))
  )
  problems = trees.problems()
  left_out = trees.left_out()
  var sources = List<SourceResults>()
  spec var done = 0
  for name, hours in take trees.root.sources {
    invariant sources.size == shown_of(tree.sources.entry_list()[..done], rules.since).size
    invariant every at, entry in shown_of(tree.sources.entry_list()[..done], rules.since) {
      sources[at].name == entry.key
        and identical(sources[at].hours, remaining_of(entry.value, rules.since))
        and identical(sources[at].findings, survey.examine(entry.value, rules))
    }

    spec done += 1
    findings = survey.examine(hours, rules)
    var remaining = hours
    remaining.retain(hour => not is_earlier(hour.start, rules.since))
    if not remaining.is_empty() {
      sources.push(SourceResults { name, hours: remaining, findings })
    }
  }

  Results { rules, sources, checks: checked, left_out, problems }
}

// A recent or reloaded hour is listed like any other, since what was made from it is just as stale.
pub fn SourceResults.to_reprocess(self) -> List<Hour> {
  claim result == @hours.filter(hour => is_stale(hour))

  @hours.filter(hour => hour.verdict().needs_reprocessing)
}

pub fn SourceResults.split(self) -> Split {
  claim result.on_time + result.late + result.undetermined == waits.all_bytes(@hours)
  claim result.on_time == @hours.sum(hour => on_time_bytes(hour))
  claim result.late == @hours.sum(hour => late_bytes(hour))

  splits = @hours.map(hour => hour.split())
  Split {
    on_time: splits.sum(split => split.on_time),
    late: splits.sum(split => split.late),
    undetermined: splits.sum(split => split.undetermined),
  }
}

// Whether counted bytes came later than the settling time, be it the user's or a learned one.
pub fn SourceResults.settles_too_soon(self) -> Bool {
  @findings.profile?.steps.last() is some(slowest) and slowest.wait > @findings.basis.settle
}
