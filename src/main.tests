// What the tests in end_to_end/ share. They run the real main on a simulated machine.
import file_details
import io
import time
import server/scenarios { CommandResult, main_host, run_command }
import ./fake_disk { clock_before_write }

// Runs the scene on a simulated machine that has the command.
pub fn on_machine(scene: fn()) { scenarios.run(main, autostart: false, scene) }

// Paths begin above both trees, which are data for ROOT and out for DIR. A time such as
// "08T00:30:00" is in January 2027.
pub fn nanos_at(at: Str) -> Int {
  moment = time.parse("2027-01-{at}Z") else panic("that's a time")
  moment.micros() * 1000
}

pub fn put_at_nanos(nanos: Int, path: Str, size: Size = 0) {
  main_host().edit_disk(disk => {
    disk.time = clock_before_write(nanos)
    disk.write_file(path, List.filled(size, u8(0)))
  })
}

pub fn put(at: Str, path: Str, size: Size = 0, nanos: Int = 0) {
  put_at_nanos(nanos_at(at) + nanos, path, size)
}

pub fn put_link(path: Str, target: Path) {
  here: Path = "."
  link = here.inside(path) else panic("it's inside")
  main_host().run_function(() => {
    if path.cut_last('/') is (folder, some(_)) {
      io.Folder.open_to_edit(here).make_folders(folder, durable: false)
    }

    file_details.make_symlink(target, link)
  })
}

pub fn deny(path: Str) { main_host().edit_disk(disk => disk.denied.push(path)) }

// The change shouldn't be durable. A sync would advance the simulated clock, which the fake disk
// adds to later files' times.
pub fn change_at(nanos: Int, change: fn(io.Folder) fails io.Error) {
  main_host().edit_disk(disk => disk.time = nanos)
  main_host().run_function(() => change(io.Folder.open_to_edit(".")))
}

pub fn move_at(nanos: Int, from: Str, to: Str) {
  change_at(nanos, here => here.rename(from, to, durable: false))
}

// Surveys a tree of these files and sizes, which were written in this order in 2027. Unless the
// options have their own --now, that's still in the future.
pub fn expect_output(files: [(Text, Int)], options: Str, expected: CommandResult) {
  on_machine(() => {
    for at, (path, size) in files { put("08T00:00:00", path, size, nanos: at) }
    expect run_command("data --now 2020-02-01T00:00:00Z {options}") == expected
  })
}

pub fn markers_in(folders: [Text]) -> List<(Text, Int)> {
  folders.map(folder => ("{folder}/_SUCCESS", 0))
}

// One source with a whole hour, a late one, a reload and a recent hour, and one that's just begun.
pub fn with_sample(scene: fn()) {
  on_machine(() => {
    put("01T00:30:00", "data/tv/2027-01-01T00/a", 1000)
    put("01T01:05:00", "data/tv/2027-01-01T00/_SUCCESS")
    put("01T01:30:00", "data/tv/2027-01-01T01/a", 900)
    put("01T02:05:00", "data/tv/2027-01-01T01/_SUCCESS")
    put("01T02:10:00", "data/tv/2027-01-01T01/b", 90)
    put("01T04:00:00", "data/tv/2027-01-01T01/c", 10)
    for n in 2..=4 {
      put("01T0{n + 1}:05:00", "data/tv/2027-01-01T0{n}/_SUCCESS")
      put("05T12:0{n}:00", "data/tv/2027-01-01T0{n}/a", 5000)
    }

    put("08T00:10:00", "data/tv/2027-01-08T00/a", 7000)
    put("08T00:20:00", "data/web/2027/01/08/00/a", 5)
    put("08T00:20:01", "data/web/2027/01/08/00/.a.crc", 1)
    scene()
  })
}

pub fn survey_with(options: Str) -> CommandResult {
  run_command("data --now 2027-01-08T00:30:00Z {options}")
}

pub fn expect_refusal(options: Str, reason: Str) {
  on_machine(() => {
    put("07T00:00:00", "data/tv/2020/01/07/05/_SUCCESS")
    put("08T00:00:00", "out/hourly/2020/01/07/05/_SUCCESS")
    put("08T00:00:00", "other/monthly/2020-01/_SUCCESS")
    put("08T00:00:00", "other/daily/2020-01-07/part-0", 1)
    put_link("alias", "data/tv")
    result = run_command("data --now 2020-02-01T00:00:00Z {options}")
    expect result.exit_code == 2 and result.stdout == ""
    expect result.stderr.contains(reason)
  })
}

// A punctual day of tv, and its daily report.
pub fn with_daily_report(without_hour: Int? = none, scene: fn()) {
  on_machine(() => {
    for hour in 0..24 {
      if hour == without_hour { continue }
      folder = "data/tv/2027/01/07/{hour.zero_pad(2)}"
      put("07T{hour.zero_pad(2)}:50:00", "{folder}/a", 1000)
      marked = if hour == 23 { "08T00" } else { "07T{(hour + 1).zero_pad(2)}" }
      put("{marked}:05:00", "{folder}/_SUCCESS")
    }

    put("08T02:00:00", "out/daily/2027-01-07/_SUCCESS")
    scene()
  })
}

pub fn survey_day(options: Str) -> CommandResult {
  run_command("data --time modified --now 2027-01-10T00:00:00Z {options}")
}

pub const hour_five = "data/tv/2027/01/07/05"

// `row` is the daily report's verdict, its three counts of bytes, its gaps and its first gap.
pub fn expect_daily(row: Str, exit_code: u8, options: Str = "") {
  result = survey_day("--reports out --all-hours {options}")
  rows = result.stdout.lines().map(line => line.words().list().join(" "))
  expect rows.has("daily/2027-01-07 {row}") and result.exit_code == exit_code
}

// The first hour of 2027, and the marker of its report.
pub const first_hour = "data/tv/2027/01/01/00"
pub const first_report = "out/hourly/2027010100/_SUCCESS"
