// These tests run the real main on a simulated machine.
import server/scenarios { CommandResult, run_command }

const two_reps = "id,lat,lon,capacity\nAnn,0,0,20\nBob,0,1,20\n"

fn with_files(accounts: [u8], scene: fn()) {
  scenarios.run(main, autostart: false, files: [("accounts", accounts), ("reps", two_reps)], scene)
}

fn refusal(message: Str) -> CommandResult {
  CommandResult { exit_code: 2, stderr: "territories: {message}\n" }
}

test "a file that's missing or wrong is named" with scenarios {
  with_files("id,lat,lon,workload\na,91,0,1\n", () => {
    expect run_command("accounts x") == refusal("x: no such file or folder")
    expect run_command("accounts reps")
      == refusal("accounts: line 2: lat must be a number from -90 to 90")
    expect run_command("reps accounts") == refusal("accounts: there's no capacity column")
  })
}

test "a misspelled column is pointed out" with scenarios {
  with_files("id,lat,lon,workload,lock\na,0,0,1,yes\n", () => {
    expect run_command("accounts reps").stderr == "territories: accounts: ignoring columns: lock\n"
  })
}
