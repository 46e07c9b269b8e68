// These tests run the real main on a simulated machine.
import server/scenarios { CommandResult, run_command }

// Runs a test's commands on a machine whose file "in" holds this bundle.
fn with_bundle(bundle: Str, scene: fn()) {
  scenarios.run(main, autostart: false, files: [("in", bundle)], scene)
}

const sound = """
  editor: Edith Moreau
  reviewer: Ana Ruiz

  review: r1
  from: Ana Ruiz
  audience: authors
  | The sample is small.
  """

test "check accepts a sound bundle" with scenarios {
  with_bundle(sound, () => {
    expect run_command("check in") == CommandResult { stdout: "No problems in 1 entry.\n" }
  })
}

test "check lists problems by line, and exits with 1" with scenarios {
  with_bundle("{sound}\nauthor: Kim Park", () => {
    expect run_command("check in") == CommandResult {
      exit_code: 1,
      stderr: "line 8: \"author:\" has to come before the first entry\nblindcheck: 1 problem found\n",
    }
  })
}

test "a missing file or a wrong command exits with 2" with scenarios {
  with_bundle(sound, () => {
    expect run_command("check x")
      == CommandResult { exit_code: 2, stderr: "blindcheck: \"x\": no such file or folder\n" }
    expect run_command("publish in").exit_code == 2
  })
}
