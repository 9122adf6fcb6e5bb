// The output that programs read. It has every hour that --since leaves, and with --reports, every
// such report.
import json { Json }
import time { Timestamp }
import ./checks { Check }
import ./hours { Hour, Split, Verdict, timestamp_of }
import ./results { Results, SourceResults }
import ./scan/remarks { Omission }
import ./survey { Standing, Step }
import ./waits { Percent }

data Document is Json {
  now: Timestamp,
  since: Timestamp?,
  share_percent: Percent,
  sources: List<SourceEntry>,
  reports: List<CheckEntry>?,
  left_out: List<LeftOutEntry>,
  problems: List<ProblemEntry>,
}

data SourceEntry {
  name: Text,
  recommended: StepEntry?,
  counted_bytes: Int,
  profile: List<StepEntry>,
  settle_seconds: Int,
  settles_too_soon: Bool,
  bytes: Split,
  reprocess: List<Text>,
  reloads: List<ReloadEntry>,
  hours: List<HourEntry>,
}

SourceEntry is Json { writes_null = true }

data StepEntry { wait_seconds: Int, captured_bytes: Int }
data ReloadEntry { first: Timestamp, last: Timestamp, bytes: Int, folders: List<Text> }
data LeftOutEntry { reason: Omission, count: Int, example: Text }
data ProblemEntry { path: Text, reason: Text }

data HourEntry {
  folder: Text,
  start: Timestamp,
  marker: Timestamp?,
  standing: Standing,
  verdict: Verdict,
  bytes: Split,
  files: FileCounts,
}

HourEntry is Json { writes_null = true }

data FileCounts { on_time: Int, late: Int, undetermined: Int }

data CheckEntry {
  folder: Text,
  name: Text,
  start: Timestamp,
  hours: Int,
  marker: Timestamp,
  verdict: checks.Verdict,
  bytes: Split,
  gaps: List<GapEntry>,
}

data GapEntry { source: Text, start: Timestamp }

pub fn render(results: Results) -> Text {
  document = Document {
    now: timestamp_of(results.rules.now),
    since: results.rules.since.map(second => timestamp_of(second)),
    share_percent: results.rules.share,
    sources: results.sources.map(source => source_entry(source)),
    reports: results.checks.map(checked => checked.map(check => check_entry(check))),
    left_out: results.left_out.map(entry => LeftOutEntry {
      reason: entry.key,
      count: entry.value.count,
      example: entry.value.example,
    }),
    problems: results.problems.map(problem => ProblemEntry {
      path: problem.path,
      reason: problem.cause.description(),
    }),
  }

  json.encode(document) + "\n"
}

fn source_entry(source: SourceResults) -> SourceEntry {
  basis = source.findings.basis
  profile = source.findings.profile
  SourceEntry {
    name: source.name,
    recommended: profile.map(found => step_entry(found.recommended)),
    counted_bytes: profile?.bytes else 0,
    profile: profile.map(found => found.steps.map(step => step_entry(step))) else [],
    settle_seconds: basis.settle,
    settles_too_soon: source.settles_too_soon(),
    bytes: source.split(),
    reprocess: source.to_reprocess().map(hour => hour.folder),
    reloads: basis.reloads.map(reload => ReloadEntry {
      first: Timestamp.of(reload.first),
      last: Timestamp.of(reload.last),
      bytes: reload.bytes,
      folders: reload.folders,
    }),
    hours: source.hours.map(hour => hour_entry(hour, basis.standing(hour))),
  }
}

fn step_entry(step: Step) -> StepEntry {
  StepEntry { wait_seconds: step.wait, captured_bytes: step.bytes }
}

fn hour_entry(hour: Hour, standing: Standing) -> HourEntry {
  HourEntry {
    folder: hour.folder,
    start: timestamp_of(hour.start),
    marker: hour.marker.map(marked => marked.timestamp()),
    standing,
    verdict: hour.verdict(),
    bytes: hour.split(),
    files: FileCounts {
      on_time: hour.count(:on_time),
      late: hour.count(:late),
      undetermined: hour.count(:undetermined),
    },
  }
}

fn check_entry(check: Check) -> CheckEntry {
  CheckEntry {
    folder: check.report.folder,
    name: check.report.name,
    start: timestamp_of(check.report.start),
    hours: check.report.hours,
    marker: check.report.marker.timestamp(),
    verdict: check.verdict,
    bytes: check.bytes,
    gaps: check.gaps.map(gap => GapEntry { source: gap.source, start: timestamp_of(gap.start) }),
  }
}
