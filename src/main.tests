// These tests run the real main on a simulated machine. They're about the commands and their files,
// and those in cases/ use the same helpers on each topic's rules.
import server/scenarios { CommandResult, check_concurrent, read_file, run_command, write_file }

// Runs a test's commands on a machine whose file "in" holds this bundle.
pub fn with_bundle(text: Str, scene: fn()) {
  scenarios.run(main, autostart: false, files: [("in", text)], scene)
}

pub fn saved_reports() -> List<Text?> {
  ["editors", "reviewers", "authors"].map(name => read_file("out/{name}.txt"))
}

pub fn expect_check(text: Str, stdout: Str) {
  with_bundle(text, () => { expect run_command("check in") == CommandResult { stdout } })
}

// Expects both commands to list just these problems, and nothing to be exported.
pub fn expect_refused(text: Str, problems: [Text]) {
  count = problems.size.with_noun("problem", "problems")
  stderr = "{problems.join("\n")}\nblindcheck: nothing is exported from a bundle with {count}\n"
  with_bundle(text, () => {
    for command in ["check in", "export in out"] {
      expect run_command(command) == CommandResult { exit_code: 1, stderr }
    }

    expect saved_reports() == [none, none, none]
  })
}

const sound = """
  editor: Edith Moreau
  reviewer: Ana Ruiz

  comment: c1
  from: Ana Ruiz
  audience: reviewers
  | Fraud?

  reply: c2
  from: Edith Moreau
  audience: authors
  answers: c1
  quote: c1
  | Send the data.
  """

const sound_notices = """
  Nothing is withheld from the reviewers.

  Withheld from the authors:
    line 4: all of comment c1, which is for reviewers
    line 12: that c2 answers comment c1, which is for reviewers
    line 13: c2's quote of comment c1, which is for reviewers

  """

test "check says what an export would withhold" with scenarios {
  with_bundle(sound, () => {
    expect run_command("check in")
      == CommandResult { stdout: "No problems in 2 entries.\n\n{sound_notices}" }
  })
}

test "check lists problems by line, and exits with 1" with scenarios {
  expect_refused("{sound}\nauthor: Kim Park", [
    "line 15: \"author:\" has to come before the first entry",
  ])
}

test "export writes each audience's report, and tells only the editor what it withheld"
    with scenarios {
  with_bundle(sound, () => {
    expect run_command("export in out") == CommandResult {
      stdout: "Wrote editors.txt, reviewers.txt and authors.txt.\n\n{sound_notices}",
    }

    [some(editors), some(reviewers), some(authors)] =
      saved_reports() else panic("a report is missing")
    expect editors.starts_with("Report for the editors") and editors.ends_with(sound_notices)
    expect reviewers.starts_with("Report for the reviewers") and reviewers.count("Fraud?") == 2
    expect authors == """
      Report for the authors

      Reply #1 by Editor 1, for authors, answering [withheld]
          > [quote withheld]
          Send the data.

      """
  })
}

test "a missing or unknown audience stops the export" with scenarios {
  choices = "(expected editors, reviewers or authors)"
  (line, problem) = each(
    ("", "line 4: comment c1 has no \"audience:\""),
    ("audience: panel", "line 6: unknown audience \"panel\""),
  )
  expect_refused(sound.replace("audience: reviewers", line), ["{problem} {choices}"])
}

test "a loop of a quote and an answer stops the export" with scenarios {
  text = """
    editor: Ed Moreau
    comment: c1
    from: Ed Moreau
    audience: editors
    quote: c2
    reply: c2
    from: Ed Moreau
    audience: authors
    answers: c1
    | Thank you.
    """
  expect_refused(text, [
    "line 5: reply loop: c1 quotes c2, which leads back to c1",
    "line 9: reply loop: c2 answers c1, which leads back to c2",
  ])
}

test "an audience with a capital stops the export" with scenarios {
  text = """
    editor: Ed Moreau
    comment: c1
    from: Ed Moreau
    audience: Authors
    | Thank you.
    """
  expect_refused(text, [
    "line 4: unknown audience \"Authors\" (expected editors, reviewers or authors)",
  ])
}

test "an export lists every problem, and leaves the old reports as they were" with scenarios {
  with_bundle(sound, () => {
    expect run_command("export in out").exit_code == 0
    before = saved_reports()
    write_file("in", sound.replace("| Fraud?", "quote: c2").replace("quote: c1", "quote: c9"))
    expect run_command("export in out") == CommandResult {
      exit_code: 1,
      stderr: "line 7: reply loop: c1 quotes c2, which leads back to c1\n"
        + "line 12: reply loop: c2 answers c1, which leads back to c2\n"
        + "line 13: broken reference: no entry has the id \"c9\"\n"
        + "blindcheck: nothing is exported from a bundle with 3 problems\n",
    }

    expect saved_reports() == before
  })
}

test "a report never replaces the bundle" with scenarios {
  with_bundle(sound, () => {
    write_file("out/authors.txt", sound)
    expect run_command("export out/authors.txt out")
      == CommandResult { exit_code: 2, stderr: "blindcheck: a report would overwrite the bundle\n" }
    expect saved_reports() == [none, none, sound]
  })
}

test "two exports at once don't mix their reports" with scenarios {
  with_bundle(sound, () => {
    write_file("other", sound.replace("Send the data.", "Accepted."))
    check_concurrent("export in out", "export other out")
  })
}

test "a missing file or a wrong command exits with 2" with scenarios {
  with_bundle(sound, () => {
    expect run_command("check x")
      == CommandResult { exit_code: 2, stderr: "blindcheck: \"x\": no such file or folder\n" }
    expect run_command("publish in").exit_code == 2
  })
}

test "an export that's cut short leaves no old report beside a new one" with scenarios {
  with_bundle(sound, () => {
    expect run_command("export in out").exit_code == 0
    write_file("other", sound.replace("Send the data.", "Accepted."))
    outcome = simulate(() => run_command("export other out"))
    saved = saved_reports().filter_map(text => text)
    new_count = saved.count(text => text.contains("Accepted."))
    expect new_count == 0 or new_count == saved.size
    if outcome.exit_code == 0 { expect new_count == 3 }
  })
}
