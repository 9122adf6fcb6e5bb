// These tests run the real main on a simulated machine.
import server/scenarios { CommandResult, run_command }

test "a root that's missing or has no hours is refused" with scenarios {
  scenarios.run(main, autostart: false, files: [("data/README", "")], () => {
    expect run_command("nowhere")
      == CommandResult { exit_code: 2, stderr: "stragglers: nowhere: no such file or folder\n" }
    expect run_command("data") == CommandResult {
      exit_code: 2,
      stderr: "stragglers: data has no hourly folders, such as SOURCE/2027/01/08/05\n",
    }
  })
}
