// The output that people read.
import printf
import time
import unicode
import ./checks { Check }
import ./hours { Hour, timestamp_of }
import ./results { Results, SourceResults }
import ./survey { Profile, Rules, Standing }
import ./waits { Percent }

pub fn render(results: Results, shows_every_hour: Bool) -> Text {
  var blocks = List<Text>()
  if results.rules.since is some(since) { blocks.push("Since {timestamp_of(since)}.\n") }

  for source in results.sources {
    var parts: List<Text> = [recommendation(source, results.rules)]
    if source.findings.profile is some(profile) { parts.push(profile_table(profile)) }
    parts.push(against_markers(source))
    if not source.findings.basis.reloads.is_empty() { parts.push(reloads_table(source)) }
    parts.push(reprocess_table(source))
    if shows_every_hour {
      parts.push("Every hour:\n" + hours_table(source, source.hours))
    }

    name = printf.replace_control_chars(source.name)
    blocks.push("Source {name}\n" + indented(parts.join("\n")))
  }

  if results.checks is some(checked) { blocks.push(reports_block(checked, shows_every_hour)) }
  remarks = remarks_on(results)
  if not remarks.is_empty() { blocks.push(remarks) }
  blocks.join("\n")
}

fn recommendation(source: SourceResults, rules: Rules) -> Text {
  basis = source.findings.basis
  var text = match source.findings.profile {
    some(profile) => {
      captured = percent(profile.recommended.bytes, profile.bytes)
      wait = duration_text(profile.recommended.wait)
      "Wait {wait} after each hour ends to capture {short(rules.share)} of the bytes."
        + " That would have captured {short(captured)}.\n"
    }
    none => "No wait is recommended, since no hour that counts has any bytes.\n"
  }

  standings = source.hours.map(hour => basis.standing(hour))
  tallies = Standing.all
    .filter(kind => standings.has(kind))
    .map(kind => "{standings.count(each => each == kind)} {label(kind)}")
  settle = duration_text(basis.settle)
  text.add("Hours: {tallies.join(", ")}. An hour counts from {settle} after its end.\n")
  if source.settles_too_soon() {
    limit = if rules.settle is none { "that" } else { "--settle" }
    text.add("Warning: some files came later than {limit}, so this wait may be too short.\n")
  }

  text
}

const bar_width = 30

fn profile_table(profile: Profile) -> Text {
  var rows: List<List<Text>> = [["wait", "bytes missed", "captured"]]
  for step in profile.steps {
    captured = percent(step.bytes, profile.bytes)
    rows.push([
      duration_text(step.wait),
      (profile.bytes - step.bytes).with_commas(),
      "{captured}%",
      "#".repeat((captured * bar_width).to_int(:down) / 100),
    ])
  }

  "Lateness in the counted hours:\n"
    + indented(unicode.format_table(rows, [:right, :right, :right]))
}

fn against_markers(source: SourceResults) -> Text {
  split = source.split()
  unmarked = source.hours.count(hour => hour.verdict() is :unmarked)
  var text =
    "Bytes in all hours: {split.on_time.with_commas()} on time, {split.late.with_commas()} late,"
  text.add(" {split.undetermined.with_commas()} undetermined.\n")
  if unmarked > 0 {
    text.add("No marker in {unmarked.with_noun("hour", "hours")}.\n")
  }

  text
}

fn reloads_table(source: SourceResults) -> Text {
  var rows: List<List<Text>> = [["ran from", "to", "hours", "bytes", "oldest", "newest"]]
  for reload in source.findings.basis.reloads {
    rows.push([
      "{time.Timestamp.of(reload.first)}",
      "{time.Timestamp.of(reload.last)}",
      "{reload.folders.size}",
      reload.bytes.with_commas(),
      reload.folders[0],
      reload.folders[reload.folders.size - 1],
    ])
  }

  "Bulk reloads, set apart:\n"
    + indented(unicode.format_table(rows, [:left, :left, :right, :right]))
}

fn reprocess_table(source: SourceResults) -> Text {
  stale = source.to_reprocess()
  if stale.is_empty() { return "No hour was found to need reprocessing.\n" }
  "Reprocess {stale.size.with_noun("hour", "hours")}:\n" + hours_table(source, stale)
}

fn hours_table(source: SourceResults, hours: [Hour]) -> Text {
  var rows: List<List<Text>> = [
    ["folder", "standing", "verdict", "on time", "late", "undetermined"],
  ]
  for hour in hours {
    split = hour.split()
    rows.push([
      hour.folder,
      label(source.findings.basis.standing(hour)),
      hour.verdict().name,
      split.on_time.with_commas(),
      split.late.with_commas(),
      split.undetermined.with_commas(),
    ])
  }

  indented(unicode.format_table(rows, [:left, :left, :left, :right, :right, :right]))
}

fn reports_block(checked: [Check], shows_every_report: Bool) -> Text {
  if checked.is_empty() { return "Reports: none.\n" }
  verdicts = checked.map(check => check.verdict)
  tallies = checks.Verdict.all
    .filter(kind => verdicts.has(kind))
    .map(kind => "{verdicts.count(each => each == kind)} {kind.name}")
  heading = "Reports: {tallies.join(", ")}.\n"
  listed = checked.filter(check => shows_every_report or check.verdict.is_listed)
  if listed.is_empty() { heading } else { heading + reports_table(listed) }
}

fn reports_table(listed: [Check]) -> Text {
  var rows: List<List<Text>> = [
    ["folder", "verdict", "on time", "late", "undetermined", "gaps", "first gap"],
  ]
  for check in listed {
    rows.push([
      check.report.folder,
      check.verdict.name,
      check.bytes.on_time.with_commas(),
      check.bytes.late.with_commas(),
      check.bytes.undetermined.with_commas(),
      "{check.gaps.size}",
      match check.gaps.first() {
        some(gap) => "{gap.source} {timestamp_of(gap.start)}"
        none => "-"
      },
    ])
  }

  indented(unicode.format_table(rows, [:left, :left, :right, :right, :right, :right]))
}

fn remarks_on(results: Results) -> Text {
  var text = ""
  for MapEntry { key: omission, value: left_out } in results.left_out {
    example = printf.replace_control_chars(left_out.example)
    text.add("Left out {omission.description}: {left_out.count.with_commas()}, such as {example}\n")
  }

  if not results.problems.is_empty() {
    entries = results.problems.size.with_noun("entry", "entries")
    text.add("The survey is incomplete: {entries} couldn't be measured.\n")
  }

  text
}

fn label(standing: Standing) -> Text { standing.name.replace("_", " ") }

// Rounds down, so that 100% always means every byte.
fn percent(part: Int, whole: Int) -> Percent { Percent.units(Int(i128(part) * 1_000_000 / whole)) }

fn short(share: Percent) -> Text { "{share.text().without_trailing_zeros()}%" }

// Writes seconds in the form that the options take, such as 1d2h5s.
fn duration_text(seconds: Int) -> Text {
  if seconds == 0 { return "0s" }
  var text = "", left = seconds
  for (unit, size) in [("d", 86_400), ("h", 3600), ("m", 60), ("s", 1)] {
    if left >= size { text.add("{left / size}{unit}") }
    left %= size
  }

  text
}

fn indented(text: Str) -> Text {
  text.lines().map(line => if line.is_empty() { "\n" } else { "  {line}\n" }).join("")
}

expect duration_text(93_605) == "1d2h5s"
expect percent(9_999_999, 10_000_000) == 99.9999
