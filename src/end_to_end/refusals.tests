// The command lines and trees that are refused, with exit code 2.
import server/scenarios { CommandResult, run_command }
import ../main { expect_refusal, on_machine, put, survey_with, with_sample }

with scenarios

test "a value out of range is refused" {
  with_sample(() => {
    for option in [
      "--share 0", "--share 100.1", "--settle=-1s", "--settle 1.5s", "--settle 20000y",
      "--reload-hours 0", "--marker a/b",
    ] {
      result = survey_with(option)
      expect result.exit_code == 2 and result.stdout == ""
    }
  })
}

test "a root that's missing or has no hours is refused" {
  on_machine(() => {
    put("01T00:00:00", "data/README")
    expect run_command("nowhere")
      == CommandResult { exit_code: 2, stderr: "stragglers: nowhere: no such file or folder\n" }
    expect run_command("data") == CommandResult {
      exit_code: 2,
      stderr: "stragglers: data has no hourly folders, such as SOURCE/2027/01/08/05\n",
    }
  })
}

test "a DIR that's missing or has no reports is refused" {
  expect_refusal("--reports nowhere", "nowhere: no such file or folder")
  expect_refusal("--reports other", "other has no reports")
}

test "a DIR that overlaps ROOT is refused, however it's spelled" {
  dir = each("data", "./data/", "out/../data/tv", "alias", ".", "out/..")
  expect_refusal("--reports {dir}", "{dir} and data are one folder, or one is inside the other")
}

test "a second --reports is refused" {
  options =
    each("--reports a --reports b", "--reports=b --json --reports=a", "--reports b --reports b")
  on_machine(() => {
    for folder in ["data/tv/2020/01/07/05", "a/hourly/2020-01-07T06", "b/hourly/2020-01-07T05"] {
      put("08T00:00:00", "{folder}/_SUCCESS")
    }

    result = run_command("data --now 2020-02-01T00:00:00Z {options}")
    expect result.exit_code == 2 and result.stdout == ""
    expect result.stderr.contains("--reports")
  })
}

test "--report-takes needs --reports, and whole seconds" {
  for span in ["30m", "0s"] { expect_refusal("--report-takes {span}", "need --reports") }
  expect_refusal("--reports out --report-takes 1.5s", "has to be whole seconds")
  expect_refusal("--reports out --report-takes=-1s", "has to be a length of time")
}

test "--reads needs --reports, a colon, and names that were found" {
  expect_refusal("--reads hourly:tv", "need --reports")
  expect_refusal("--reports out --reads hourly", "has to be NAME:SOURCE")
  expect_refusal("--reports out --reads hourly:radio", "no source named radio")
  expect_refusal("--reports out --reads hourly:tv --reads daily:tv", "no report named daily")
}

test "a refusal names the ROOT or the option that's at fault" {
  (arguments, named) = each(("nowhere", "nowhere"), ("data --share 0", "--share"))
  on_machine(() => {
    put("08T00:00:00", "data/tv/2020/01/07/05/_SUCCESS")
    result = run_command("{arguments} --now 2020-02-01T00:00:00Z")
    expect result.exit_code == 2 and result.stdout == "" and result.stderr.contains(named)
  })
}
