// These tests run the real main on a simulated machine.
import server/scenarios { CommandResult, check_concurrent, read_file, run_command, write_file }

// Runs a test's commands on a machine whose file "in" holds this bundle.
fn with_bundle(text: Str, scene: fn()) {
  scenarios.run(main, autostart: false, files: [("in", text)], scene)
}

fn saved_reports() -> List<Text?> {
  ["editors", "reviewers", "authors"].map(name => read_file("out/{name}.txt"))
}

const sound = """
  editor: Edith Moreau
  reviewer: Ana Ruiz

  comment: c1
  from: Ana Ruiz
  audience: reviewers
  | Fraud?

  reply: c2
  from: Edith Moreau
  audience: authors
  answers: c1
  quote: c1
  | Send the data.
  """

const sound_notices = """
  Nothing is withheld from the reviewers.

  Withheld from the authors:
    line 4: all of comment c1, which is for reviewers
    line 12: that c2 answers comment c1, which is for reviewers
    line 13: c2's quote of comment c1, which is for reviewers

  """

test "check says what an export would withhold" with scenarios {
  with_bundle(sound, () => {
    expect run_command("check in")
      == CommandResult { stdout: "No problems in 2 entries.\n\n{sound_notices}" }
  })
}

test "check lists problems by line, and exits with 1" with scenarios {
  with_bundle("{sound}\nauthor: Kim Park", () => {
    expect run_command("check in") == CommandResult {
      exit_code: 1,
      stderr: "line 15: \"author:\" has to come before the first entry\n"
        + "blindcheck: nothing is exported from a bundle with 1 problem\n",
    }
  })
}

test "export writes each audience's report, and tells only the editor what it withheld"
    with scenarios {
  with_bundle(sound, () => {
    expect run_command("export in out") == CommandResult {
      stdout: "Wrote editors.txt, reviewers.txt and authors.txt.\n\n{sound_notices}",
    }

    [some(editors), some(reviewers), some(authors)] =
      saved_reports() else panic("a report is missing")
    expect editors.starts_with("Report for the editors") and editors.ends_with(sound_notices)
    expect reviewers.starts_with("Report for the reviewers") and reviewers.count("Fraud?") == 2
    expect authors == """
      Report for the authors

      Reply #1 by Editor 1, for authors, answering [withheld]
          > [quote withheld]
          Send the data.

      """
  })
}

test "a missing or unknown audience stops the export" with scenarios {
  with_bundle(sound.replace("audience: reviewers", each("", "audience: panel")), () => {
    expect run_command("export in out").exit_code == 1
    expect saved_reports() == [none, none, none]
  })
}

test "an export lists every problem, and leaves the old reports as they were" with scenarios {
  with_bundle(sound, () => {
    expect run_command("export in out").exit_code == 0
    before = saved_reports()
    write_file("in", sound.replace("| Fraud?", "quote: c2").replace("quote: c1", "quote: c9"))
    expect run_command("export in out") == CommandResult {
      exit_code: 1,
      stderr: "line 7: reply loop: c1 quotes c2, which leads back to c1\n"
        + "line 12: reply loop: c2 answers c1, which leads back to c2\n"
        + "line 13: broken reference: no entry has the id \"c9\"\n"
        + "blindcheck: nothing is exported from a bundle with 3 problems\n",
    }

    expect saved_reports() == before
  })
}

test "a report never replaces the bundle" with scenarios {
  with_bundle(sound, () => {
    write_file("out/authors.txt", sound)
    expect run_command("export out/authors.txt out")
      == CommandResult { exit_code: 2, stderr: "blindcheck: a report would overwrite the bundle\n" }
    expect saved_reports() == [none, none, sound]
  })
}

test "two exports at once don't mix their reports" with scenarios {
  with_bundle(sound, () => {
    write_file("other", sound.replace("Send the data.", "Accepted."))
    check_concurrent("export in out", "export other out")
  })
}

test "a missing file or a wrong command exits with 2" with scenarios {
  with_bundle(sound, () => {
    expect run_command("check x")
      == CommandResult { exit_code: 2, stderr: "blindcheck: \"x\": no such file or folder\n" }
    expect run_command("publish in").exit_code == 2
  })
}

test "an export that's cut short leaves no old report beside a new one" with scenarios {
  with_bundle(sound, () => {
    expect run_command("export in out").exit_code == 0
    write_file("other", sound.replace("Send the data.", "Accepted."))
    outcome = simulate(() => run_command("export other out"))
    saved = saved_reports().filter_map(text => text)
    new_count = saved.count(text => text.contains("Accepted."))
    expect new_count == 0 or new_count == saved.size
    if outcome.exit_code == 0 { expect new_count == 3 }
  })
}

fn expect_check(text: Str, stdout: Str) {
  with_bundle(text, () => { expect run_command("check in") == CommandResult { stdout } })
}

test "the editor is told of a name inside a longer word, in lower case or as initials"
    with scenarios {
  text = """
    reviewer: Dr Ana Ruiz
    reviewer: Mark Kim
    review: r1
    from: Mark Kim
    audience: authors
    | A Ruizian analysis, as the Kims did. See kimresearch.org.
    | Dr Park should mark each nest. thanks mark
    | Best, A.R. and MK
    """
  expect_check(text, """
    No problems in 1 entry.

    Nothing is withheld from the reviewers.

    Nothing is withheld from the authors.

    Not withheld, but may name a reviewer:
      line 6: "Ruizian"
      line 6: "Kims"
      line 6: "kimresearch"
      line 7: "mark"
      line 8: "AR"
      line 8: "MK"

    """)
}

test "a listed word has one row, with its lines in the title and in any entry that's shown"
    with scenarios {
  text = """
    title: Analysis of owl sleep
    editor: Edith Moreau
    reviewer: Ana Ruiz
    alias: Ольга Иванова
    comment: c1
    from: Ana Ruiz
    audience: reviewers
    | Иванова wrote this. A. R.
    review: r1
    from: Edith Moreau
    audience: authors
    | The analysis is sound, says ИВАНОВА (AR).
    | ANALYSIS of variance would do.
    """
  expect_check(text, """
    No problems in 2 entries.

    Nothing is withheld from the reviewers.

    Withheld from the authors:
      line 5: all of comment c1, which is for reviewers

    Not withheld, but may name a reviewer:
      lines 1, 13: "Analysis"
      lines 8, 12: "Иванова"
      lines 8, 12: "AR"

    """)
}

test "a word that's withheld isn't listed" with scenarios {
  text = """
    reviewer: Ana Ruiz
    comment: c1
    from: Ana Ruiz
    audience: editors
    | The Ruizian method was copied without credit. A.R.
    review: r1
    from: Ana Ruiz
    audience: authors
    | The Ruizian method was copied without credit, says A. Ruiz.
    """
  expect_check(text, """
    No problems in 2 entries.

    Withheld from the reviewers:
      line 2: all of comment c1, which is for editors
      line 9: "The Ruizian method was copied without credit" in r1, pasted from comment c1, which is for editors
      line 9: "A. Ruiz" in r1, which names a reviewer

    Withheld from the authors:
      line 2: all of comment c1, which is for editors
      line 9: "The Ruizian method was copied without credit" in r1, pasted from comment c1, which is for editors
      line 9: "A. Ruiz" in r1, which names a reviewer

    """)
}

test "an alias cuts a word that was listed" with scenarios {
  text = """
    reviewer: Ana Ruiz
    alias: Ruizian
    alias: A.R.
    reviewer: Mark Kim
    alias: thanks mark
    review: r1
    from: Mark Kim
    audience: authors
    | A Ruizian view. Best, AR
    | Please mark each nest, thanks mark
    """
  expect_check(text, """
    No problems in 1 entry.

    Withheld from the reviewers:
      line 9: "A Ruizian" in r1, which names a reviewer
      line 9: "AR" in r1, which names a reviewer
      line 10: "thanks mark" in r1, which names a reviewer

    Withheld from the authors:
      line 9: "A Ruizian" in r1, which names a reviewer
      line 9: "AR" in r1, which names a reviewer
      line 10: "thanks mark" in r1, which names a reviewer

    Not withheld, but may name a reviewer:
      line 10: "mark"

    """)
}

test "an everyday word is put back, and is listed for the editors alone" with scenarios {
  text = """
    reviewer: Chris Ross
    reviewer: Ke Li
    everyday: cross
    everyday: Like
    review: r1
    from: Ke Li
    audience: authors
    | The cross-validation looks like a
    | cross-sectional design.
    """
  lists = """
    Nothing is withheld from the reviewers.

    Nothing is withheld from the authors.

    Not withheld, but may name a reviewer:
      lines 8, 9: "cross"
      line 8: "like"

    """
  with_bundle(text, () => {
    expect run_command("export in out")
      == CommandResult { stdout: "Wrote editors.txt, reviewers.txt and authors.txt.\n\n{lists}" }

    [some(editors), some(reviewers), some(authors)] =
      saved_reports() else panic("a report is missing")
    expect editors.ends_with(lists)
    expect reviewers == authors.replace("Report for the authors", "Report for the reviewers")
    expect authors == """
      Report for the authors

      Review #1 by Reviewer 2, for authors
          The cross-validation looks like a
          cross-sectional design.

      """
  })
}

test "an everyday word is still cut with a capital, in an address or in a whole name"
    with scenarios {
  text = """
    everyday: cross
    everyday: rice
    reviewer: Chris Ross
    reviewer: Tom Rice
    review: r1
    from: Tom Rice
    audience: authors
    | The rice plots are small.
    | Ask Rice about them,
    | or write to cross@uni.example
    | or to tom rice today.
    """
  expect_check(text, """
    No problems in 1 entry.

    Withheld from the reviewers:
      line 9: "Rice" in r1, which names a reviewer
      line 10: "cross@uni.example" in r1, which names a reviewer
      line 11: "tom rice" in r1, which names a reviewer

    Withheld from the authors:
      line 9: "Rice" in r1, which names a reviewer
      line 10: "cross@uni.example" in r1, which names a reviewer
      line 11: "tom rice" in r1, which names a reviewer

    Not withheld, but may name a reviewer:
      line 8: "rice"

    """)
}

test "an everyday line with two words stops the export" with scenarios {
  text = """
    reviewer: Chris Ross
    everyday: chris ross
    review: r1
    from: Chris Ross
    audience: authors
    | Fine.
    """
  with_bundle(text, () => {
    expect run_command("export in out") == CommandResult {
      exit_code: 1,
      stderr: "line 2: \"everyday:\" needs exactly one word\n"
        + "blindcheck: nothing is exported from a bundle with 1 problem\n",
    }

    expect saved_reports() == [none, none, none]
  })
}

fn expect_refused(text: Str, problems: [Text]) {
  count = problems.size.with_noun("problem", "problems")
  with_bundle(text, () => {
    expect run_command("export in out") == CommandResult {
      exit_code: 1,
      stderr: "{problems.join("\n")}\nblindcheck: nothing is exported from a bundle with {count}\n",
    }

    expect saved_reports() == [none, none, none]
  })
}

test "a ruling with no place stops the export" with scenarios {
  text = """
    reviewer: Ana Ruiz
    review: r1
    from: Ana Ruiz
    audience: authors
    | We saw this in my lab.
    comment: c1
    from: Ana Ruiz
    audience: authors
    withhold: my lab
    quote: r1
    | So did my laboratory.
    """
  expect_refused(text, ["line 9: \"my lab\" isn't in the text that this line rules on"])
}

test "withheld words are cut from their places, and from quotes of them" with scenarios {
  text = """
    reviewer: Ana Ruiz
    editor: Edith Moreau
    review: r1
    from: Ana Ruiz
    audience: authors
    withhold: https://orcid.org/0000-0002-1825-0097
    withhold: MY LAB
    | We saw this in my
    | lab, and my lab would test it. See https://orcid.org/0000-0002-1825-0097.
    reply: d
    from: Edith Moreau
    audience: authors
    answers: r1
    quote: r1
    | It happens in my lab too.
    """
  printed = """
    Wrote editors.txt, reviewers.txt and authors.txt.

    Withheld from the reviewers:
      line 8: "my lab" in r1, withheld by line 7
      line 9: "my lab" in r1, withheld by line 7
      line 9: "https://orcid.org/0000-0002-1825-0097" in r1, withheld by line 6

    Withheld from the authors:
      line 8: "my lab" in r1, withheld by line 7
      line 9: "my lab" in r1, withheld by line 7
      line 9: "https://orcid.org/0000-0002-1825-0097" in r1, withheld by line 6

    Rulings:
      line 6: withhold "https://orcid.org/0000-0002-1825-0097" in r1, at line 9
      line 7: withhold "MY LAB" in r1, at lines 8, 9

    """
  with_bundle(text, () => {
    expect run_command("export in out") == CommandResult { stdout: printed }

    [some(editors), some(reviewers), some(authors)] =
      saved_reports() else panic("a report is missing")
    expect editors.count("lab, and my lab would test it. See https://orcid.org/") == 2
    expect editors.ends_with(
      printed.trim_prefix("Wrote editors.txt, reviewers.txt and authors.txt.")
    )
    expect reviewers == authors.replace("Report for the authors", "Report for the reviewers")
    expect authors == """
      Report for the authors

      Review #1 by Reviewer 1, for authors
          We saw this in [withheld], and [withheld] would test it. See [withheld].

      Reply #2 by Editor 1, for authors, answering #1
          > Review #1 by Reviewer 1:
          > We saw this in [withheld], and [withheld] would test it. See [withheld].
          It happens in my lab too.

      """
  })
}

test "three or more withheld words are secret in every entry" with scenarios {
  text = """
    reviewer: Ana Ruiz
    editor: Edith Moreau
    comment: c1
    from: Ana Ruiz
    audience: editors
    withhold: Figure 3 looks duplicated
    | Between us, Figure 3 looks duplicated to me.
    review: r1
    from: Ana Ruiz
    audience: authors
    withhold: I turned this paper down for another journal
    | Ruiz finds it weak. I turned this paper down for another journal.
    reply: d
    from: Edith Moreau
    audience: authors
    answers: r1
    | One reviewer says figure 3 looks duplicated,
    | and has turned this paper down for another reason.
    """
  expect_check(text, """
    No problems in 3 entries.

    Withheld from the reviewers:
      line 3: all of comment c1, which is for editors
      line 12: "Ruiz" in r1, which names a reviewer
      line 12: "I turned this paper down for another journal" in r1, withheld by line 11
      line 17: "figure 3 looks duplicated" in d, withheld by line 6
      line 18: "turned this paper down for another" in d, withheld by line 11

    Withheld from the authors:
      line 3: all of comment c1, which is for editors
      line 12: "Ruiz" in r1, which names a reviewer
      line 12: "I turned this paper down for another journal" in r1, withheld by line 11
      line 17: "figure 3 looks duplicated" in d, withheld by line 6
      line 18: "turned this paper down for another" in d, withheld by line 11

    Rulings:
      line 6: withhold "Figure 3 looks duplicated" in c1, at line 7
      line 11: withhold "I turned this paper down for another journal" in r1, at line 12

    """)
}

test "kept words are put back and listed" with scenarios {
  text = """
    title: Field trials of salt in soils
    keep: Field trials
    reviewer: Sarah Field
    reviewer: Na Li
    review: r1
    from: Sarah Field
    audience: authors
    keep: Field
    keep: NaCl
    keep: Li Zhang
    | Field work with NaCl is what Dr Li Zhang does best.
    | Ask Li for the data.
    | Signed, S. Field
    """
  expect_check(text, """
    No problems in 1 entry.

    Withheld from the reviewers:
      line 12: "Li" in r1, which names a reviewer
      line 13: "S. Field" in r1, which names a reviewer

    Withheld from the authors:
      line 12: "Li" in r1, which names a reviewer
      line 13: "S. Field" in r1, which names a reviewer

    Not withheld, but may name a reviewer:
      lines 1, 11: "Field"
      line 11: "NaCl"
      line 11: "Li"

    Rulings:
      line 2: keep "Field trials" in the title, at line 1
      line 8: keep "Field" in r1, at lines 11, 13
      line 9: keep "NaCl" in r1, at line 11
      line 10: keep "Li Zhang" in r1, at line 11

    """)
}

test "keeping a reviewer's whole name stops the export" with scenarios {
  text = """
    reviewer: Dr Ana M. Ruiz
    review: r1
    from: Dr Ana M. Ruiz
    audience: authors
    keep: see Ruiz, Ana
    | For the method, see Ruiz, Ana (2019).
    """
  expect_refused(text, [
    "line 5: \"keep:\" can't have both the first and the last word of a reviewer's name",
  ])
}

test "public words are freed, but not their entry or a passage that runs past them" with scenarios {
  text = """
    reviewer: Ana Ruiz
    editor: Edith Moreau
    comment: c1
    from: Ana Ruiz
    audience: editors
    public: the sample is too small to support the conclusion
    | Frankly the sample is too small to support the conclusion. I suspect fraud.
    comment: c2
    from: Ana Ruiz
    audience: editors
    public: accept with minor revisions
    | Accept with minor revisions.
    comment: d
    from: Edith Moreau
    audience: authors
    quote: c2
    | My decision: accept with minor revisions. The sample is too small to support the conclusion.
    | Yes, frankly the sample is too small to support the conclusion.
    """
  expect_check(text, """
    No problems in 3 entries.

    Withheld from the reviewers:
      line 3: all of comment c1, which is for editors
      line 8: all of comment c2, which is for editors
      line 16: d's quote of comment c2, which is for editors
      line 18: "frankly the sample is too small" in d, pasted from comment c1, which is for editors

    Withheld from the authors:
      line 3: all of comment c1, which is for editors
      line 8: all of comment c2, which is for editors
      line 16: d's quote of comment c2, which is for editors
      line 18: "frankly the sample is too small" in d, pasted from comment c1, which is for editors

    Rulings:
      line 6: public "the sample is too small to support the conclusion" in c1, at line 7
      line 11: public "accept with minor revisions" in c2, at line 12

    """)
}

test "public words are still cut for an unrelated entry, or as a name" with scenarios {
  text = """
    reviewer: Ana Ruiz
    reviewer: Ben Okafor
    comment: c1
    from: Ana Ruiz
    audience: editors
    public: the controls were run a week too late
    public: Okafor found the same effect in mice
    | I think the controls were run a week too late. Also Okafor found the same effect in mice.
    reply: c2
    from: Ben Okafor
    audience: editors
    answers: c1
    | True, Okafor found the same effect in mice.
    comment: c3
    from: Ben Okafor
    audience: reviewers
    | Sadly the controls were run a week too late.
    review: r1
    from: Ana Ruiz
    audience: authors
    | The controls were run a week too late.
    | But Okafor found the same effect in mice.
    """
  expect_check(text, """
    No problems in 4 entries.

    Withheld from the reviewers:
      line 3: all of comment c1, which is for editors
      line 9: all of reply c2, which is for editors
      line 22: "Okafor" in r1, which names a reviewer

    Withheld from the authors:
      line 3: all of comment c1, which is for editors
      line 9: all of reply c2, which is for editors
      line 14: all of comment c3, which is for reviewers
      line 21: "The controls were run a week too late" in r1, pasted from comment c3, which is for reviewers
      line 22: "Okafor" in r1, which names a reviewer

    Rulings:
      line 6: public "the controls were run a week too late" in c1, at line 8
      line 7: public "Okafor found the same effect in mice" in c1, at line 8

    """)
}

test "withholding beats every other ruling" with scenarios {
  text = """
    reviewer: Tom Rice
    everyday: rice
    comment: c1
    from: Tom Rice
    audience: editors
    public: reject this paper
    | Reject this paper.
    review: r1
    from: Tom Rice
    audience: authors
    keep: Rice paper
    withhold: rice
    withhold: reject this paper
    | Rice paper is thin, and rice is cheap.
    | I would reject this paper.
    """
  expect_check(text, """
    No problems in 2 entries.

    Withheld from the reviewers:
      line 3: all of comment c1, which is for editors
      line 14: "Rice" in r1, withheld by line 12
      line 14: "rice" in r1, withheld by line 12
      line 15: "reject this paper" in r1, withheld by line 13

    Withheld from the authors:
      line 3: all of comment c1, which is for editors
      line 14: "Rice" in r1, withheld by line 12
      line 14: "rice" in r1, withheld by line 12
      line 15: "reject this paper" in r1, withheld by line 13

    Rulings:
      line 6: public "reject this paper" in c1, at line 7
      line 11: keep "Rice paper" in r1, at line 14
      line 12: withhold "rice" in r1, at line 14
      line 13: withhold "reject this paper" in r1, at line 15

    """)
}

const mended_example: [u8] = embed "../examples/mended.txt"

test "the round in README.md is mended by its rulings" with scenarios {
  with_bundle(mended_example.utf8() else panic("the example is text"), () => {
    expect run_command("export in out").exit_code == 0
    expect read_file("out/authors.txt") == """
      Report for the authors

      Review #1 by Reviewer 1, for authors
          Field work in [withheld] agrees. Signed, [withheld]

      Comment #2 by Editor 1, for authors
          My decision: accept with minor revisions.

      """
  })
}

const review_heading = "reviewer: Ana Ruiz\nreview: r1\nfrom: Ana Ruiz\naudience: authors\n"

test "an empty subject stops the export" with scenarios {
  expect_refused("{review_heading}subject:\n| Fine.\n", ["line 5: \"subject:\" is empty"])
}

test "a second subject stops the export" with scenarios {
  expect_refused("{review_heading}subject: Sample size\nsubject: Methods\n| Fine.\n", [
    "line 6: \"subject:\" was already given on line 5",
  ])
}

test "a subject after the text stops the export" with scenarios {
  expect_refused("{review_heading}| Fine.\nsubject: Sample size\n", [
    "line 6: \"subject:\" comes after the entry's text (is a heading missing?)",
  ])
}

test "a subject before the first entry is a problem" with scenarios {
  with_bundle("subject: Sample size\n{review_heading}| Fine.\n", () => {
    expect run_command("check in") == CommandResult {
      exit_code: 1,
      stderr: "line 1: \"subject:\" has to be inside a review, a comment or a reply\n"
        + "blindcheck: nothing is exported from a bundle with 1 problem\n",
    }
  })
}

test "no place runs from the subject into the text" with scenarios {
  expect_refused(
    "{review_heading}subject: Sample size\nwithhold: size matters\n| Matters are worse in winter.\n",
    ["line 6: \"size matters\" isn't in the text that this line rules on"],
  )
}

test "a ruling cuts its entry's subject, with a row for that line" with scenarios {
  text = "{review_heading}withhold: my lab\nsubject: Results from my lab\n"
    + "| In my lab the owls slept longer.\n"
  expect_check(text, """
    No problems in 1 entry.

    Withheld from the reviewers:
      line 6: "my lab" in r1, withheld by line 5
      line 7: "my lab" in r1, withheld by line 5

    Withheld from the authors:
      line 6: "my lab" in r1, withheld by line 5
      line 7: "my lab" in r1, withheld by line 5

    Rulings:
      line 5: withhold "my lab" in r1, at lines 6, 7

    """)
}

test "answers take a subject in turn, until one has its own" with scenarios {
  text = """
    editor: Edith Moreau
    reviewer: Ana Ruiz
    author: Kim Park
    review: r1
    from: Ana Ruiz
    audience: authors
    subject: Sample size
    | Twelve owls are too few.
    reply: a1
    from: Kim Park
    audience: authors
    answers: r1
    | We have tagged nine more.
    reply: r2
    from: Ana Ruiz
    audience: authors
    answers: a1
    | That should do.
    reply: d
    subject: Decision
    from: Edith Moreau
    audience: authors
    answers: r2
    quote: r1
    | Please send the new tables.
    """
  entries = """
    Review #1 by Reviewer 1, for authors
    Subject: Sample size
        Twelve owls are too few.

    Reply #2 by Author 1, for authors, answering #1
    Subject: Re: Sample size
        We have tagged nine more.

    Reply #3 by Reviewer 1, for authors, answering #2
    Subject: Re: Sample size
        That should do.

    Reply #4 by Editor 1, for authors, answering #3
    Subject: Decision
        > Review #1 by Reviewer 1:
        > Twelve owls are too few.
        Please send the new tables.

    """
  stdout = """
    Wrote editors.txt, reviewers.txt and authors.txt.

    Nothing is withheld from the reviewers.

    Nothing is withheld from the authors.

    """
  with_bundle(text, () => {
    expect run_command("export in out") == CommandResult { stdout }
    for reader in ["reviewers", "authors"] {
      expect read_file("out/{reader}.txt") == "Report for the {reader}\n\n{entries}"
    }
  })
}

test "a confidential answer that takes a subject doesn't make it secret" with scenarios {
  text = """
    editor: Edith Moreau
    reviewer: Ana Ruiz
    reply: e1
    from: Edith Moreau
    audience: editors
    answers: r1
    | We need a statistician.
    review: r1
    from: Ana Ruiz
    subject: RE: Table 2: units
    audience: authors
    | Please give them in lux.
    """
  expect_check(text, """
    No problems in 2 entries.

    Withheld from the reviewers:
      line 3: all of reply e1, which is for editors

    Withheld from the authors:
      line 3: all of reply e1, which is for editors

    """)
}

test "a name is cut with the path or the file's name that it's in" with scenarios {
  text = """
    reviewer: Ana Ruiz
    review: r1
    from: Ana Ruiz
    audience: authors
    | Your code fails at setwd("/home/ruiza/oslo"), and in C:/Users/ruiza/owls too.
    | See anaruizcheck.R and THERUIZPROJECT.ORG for more.
    | Then run analysis.R in C:/Users/kim/owls again.
    """
  expect_check(text, """
    No problems in 1 entry.

    Withheld from the reviewers:
      line 5: "setwd("/home/ruiza/oslo" in r1, which names a reviewer
      line 5: "C:/Users/ruiza/owls" in r1, which names a reviewer
      line 6: "anaruizcheck.R" in r1, which names a reviewer
      line 6: "THERUIZPROJECT.ORG" in r1, which names a reviewer

    Withheld from the authors:
      line 5: "setwd("/home/ruiza/oslo" in r1, which names a reviewer
      line 5: "C:/Users/ruiza/owls" in r1, which names a reviewer
      line 6: "anaruizcheck.R" in r1, which names a reviewer
      line 6: "THERUIZPROJECT.ORG" in r1, which names a reviewer

    """)
}

test "words between slashes aren't a path, and an unrelated subject isn't a paste" with scenarios {
  text = """
    editor: Ed Moreau
    reviewer: Tom Rice
    everyday: rice
    comment: c1
    from: Tom Rice
    audience: editors
    subject: Sample size
    | They cannot count.
    review: r1
    from: Tom Rice
    audience: authors
    subject: Sample size
    | The sample size of the wheat/rice/maize plots is small.
    """
  expect_check(text, """
    No problems in 2 entries.

    Withheld from the reviewers:
      line 4: all of comment c1, which is for editors

    Withheld from the authors:
      line 4: all of comment c1, which is for editors

    Not withheld, but may name a reviewer:
      line 13: "rice"

    """)
}

test "a paste from the reviewers' report is cut, with the marker in it" with scenarios {
  text = """
    reviewer: Ana Ruiz
    reviewer: Tom Berg
    comment: c1
    from: Ana Ruiz
    audience: reviewers
    | Between us, I think Tom is right: they faked it.
    reply: r2
    from: Tom Berg
    audience: authors
    answers: c1
    | Between us, I think [withheld] is right: they faked it.
    """
  expect_check(text, """
    No problems in 2 entries.

    Withheld from the reviewers:
      line 6: "Tom" in c1, which names a reviewer

    Withheld from the authors:
      line 3: all of comment c1, which is for reviewers
      line 10: that r2 answers comment c1, which is for reviewers
      line 11: "Between us, I think [withheld] is right: they faked it" in r2, pasted from comment c1, which is for reviewers

    """)
}

test "a confidential subject is cut where an answer types it again" with scenarios {
  text = """
    editor: Ed Moreau
    reviewer: Ana Ruiz
    comment: c1
    from: Ana Ruiz
    audience: editors
    subject: Suspected fraud
    | Look at the second figure.
    reply: d
    from: Ed Moreau
    audience: authors
    answers: c1
    subject: Re: Suspected fraud
    | Please send the raw files.
    reply: e
    from: Ed Moreau
    audience: authors
    answers: d
    subject: RE: suspected fraud
    | We need them by Friday.
    """
  expect_check(text, """
    No problems in 3 entries.

    Withheld from the reviewers:
      line 3: all of comment c1, which is for editors
      line 11: that d answers comment c1, which is for editors
      line 12: "Suspected fraud" in d, pasted from comment c1, which is for editors
      line 18: "suspected fraud" in e, pasted from comment c1, which is for editors

    Withheld from the authors:
      line 3: all of comment c1, which is for editors
      line 11: that d answers comment c1, which is for editors
      line 12: "Suspected fraud" in d, pasted from comment c1, which is for editors
      line 18: "suspected fraud" in e, pasted from comment c1, which is for editors

    """)
}

test "a name is cut if its umlauts are spelled out, or were when it was listed" with scenarios {
  text = """
    reviewer: Søren Müller
    reviewer: Joe Schaefer
    review: r1
    from: Søren Müller
    audience: authors
    | Ask Soeren about the Mueller method, or ask Schäfer or Jo.
    """
  expect_check(text, """
    No problems in 1 entry.

    Withheld from the reviewers:
      line 6: "Soeren" in r1, which names a reviewer
      line 6: "Mueller" in r1, which names a reviewer
      line 6: "Schäfer" in r1, which names a reviewer

    Withheld from the authors:
      line 6: "Soeren" in r1, which names a reviewer
      line 6: "Mueller" in r1, which names a reviewer
      line 6: "Schäfer" in r1, which names a reviewer

    """)
}

test "contractions and common words aren't cut as names" with scenarios {
  text = """
    reviewer: Jun Ma
    reviewer: Wei Tan
    reviewer: Asa Snow
    reviewer: Xiaoming Wang
    review: r1
    from: Jun Ma
    audience: authors
    | I'm a statistician, and this isn't an easy paper.
    | As a result, it’s now too long.
    | I think it's Tan who told Xiao Ming that.
    """
  expect_check(text, """
    No problems in 1 entry.

    Withheld from the reviewers:
      line 10: "Tan" in r1, which names a reviewer
      line 10: "Xiao Ming" in r1, which names a reviewer

    Withheld from the authors:
      line 10: "Tan" in r1, which names a reviewer
      line 10: "Xiao Ming" in r1, which names a reviewer

    """)
}

test "two rulings don't keep a first and a last name that are close together" with scenarios {
  text = """
    reviewer: Ana Ruiz
    review: r1
    from: Ana Ruiz
    audience: authors
    keep: Ana
    keep: Ruiz
    | The Santa Ana winds never reach the volcano Nevado del Ruiz in winter.
    | With best wishes, Ana M. Ruiz
    """
  expect_check(text, """
    No problems in 1 entry.

    Withheld from the reviewers:
      line 8: "Ana" in r1, which names a reviewer
      line 8: "Ruiz" in r1, which names a reviewer

    Withheld from the authors:
      line 8: "Ana" in r1, which names a reviewer
      line 8: "Ruiz" in r1, which names a reviewer

    Not withheld, but may name a reviewer:
      line 7: "Ana"
      line 7: "Ruiz"

    Rulings:
      line 5: keep "Ana" in r1, at lines 7, 8
      line 6: keep "Ruiz" in r1, at lines 7, 8

    """)
}

test "a loop of a quote and an answer stops the export" with scenarios {
  text = """
    editor: Ed Moreau
    comment: c1
    from: Ed Moreau
    audience: editors
    quote: c2
    reply: c2
    from: Ed Moreau
    audience: authors
    answers: c1
    | Thank you.
    """
  expect_refused(text, [
    "line 5: reply loop: c1 quotes c2, which leads back to c1",
    "line 9: reply loop: c2 answers c1, which leads back to c2",
  ])
}

test "an audience with a capital stops the export" with scenarios {
  text = """
    editor: Ed Moreau
    comment: c1
    from: Ed Moreau
    audience: Authors
    | Thank you.
    """
  expect_refused(text, [
    "line 4: unknown audience \"Authors\" (expected editors, reviewers or authors)",
  ])
}

test "the editor is warned of a name in the title or in the authors' own words" with scenarios {
  text = """
    title: The Ruiz effect in owls
    reviewer: Ana Ruiz
    author: Kim Park
    comment: c1
    from: Ana Ruiz
    audience: editors
    | Fraud?
    review: r1
    from: Ana Ruiz
    audience: authors
    quote: c1
    | Send the data.
    comment: a1
    from: Kim Park
    audience: authors
    quote: r1
    | We followed Ruiz here.
    """
  expect_check(text, """
    No problems in 3 entries.

    Withheld from the reviewers:
      line 1: "Ruiz" in the title, which names a reviewer
      line 4: all of comment c1, which is for editors
      line 11: r1's quote of comment c1, which is for editors
      line 17: "Ruiz" in a1, which names a reviewer

    Withheld from the authors:
      line 1: "Ruiz" in the title, which names a reviewer. WARNING: the authors wrote this and can tell what's missing, so reword it before sending
      line 4: all of comment c1, which is for editors
      line 11: r1's quote of comment c1, which is for editors
      line 17: "Ruiz" in a1, which names a reviewer. WARNING: the authors wrote this and can tell what's missing, so reword it before sending

    """)
}

test "plain words are left by themselves, and common words in a row" with scenarios {
  text = """
    reviewer: Will Long
    reviewer: Nora Test
    review: r1
    from: Will Long
    audience: authors
    | It will take too long, with neither a map nor a key.
    | Long nights need a test.
    | They will long for sleep.
    | Nor A would do.
    """
  expect_check(text, """
    No problems in 1 entry.

    Withheld from the reviewers:
      line 7: "Long" in r1, which names a reviewer
      line 7: "test" in r1, which names a reviewer
      line 8: "will long" in r1, which names a reviewer
      line 9: "Nor A" in r1, which names a reviewer

    Withheld from the authors:
      line 7: "Long" in r1, which names a reviewer
      line 7: "test" in r1, which names a reviewer
      line 8: "will long" in r1, which names a reviewer
      line 9: "Nor A" in r1, which names a reviewer

    Not withheld, but may name a reviewer:
      line 6: "will"
      line 6: "long"

    """)
}

test "a script's ending makes an address for cutting, but not for the list" with scenarios {
  text = """
    reviewer: Jae Kim
    review: r1
    from: Jae Kim
    audience: authors
    | Run kimresearch.R first,
    | then kimresearch.py and
    | then kimlab.R last.
    """
  expect_check(text, """
    No problems in 1 entry.

    Withheld from the reviewers:
      line 7: "kimlab.R" in r1, which names a reviewer

    Withheld from the authors:
      line 7: "kimlab.R" in r1, which names a reviewer

    Not withheld, but may name a reviewer:
      line 6: "kimresearch"

    """)
}

test "withheld words and a subject are within the title without its hyphen" with scenarios {
  text = """
    title: Long-term owl studies
    editor: Ed Moreau
    comment: c1
    from: Ed Moreau
    audience: editors
    subject: Longterm owl
    withhold: longterm owl studies
    | I run longterm owl studies of my own.
    reply: d
    from: Ed Moreau
    audience: authors
    answers: c1
    subject: Re: Longterm owl
    | We welcome longterm owl studies here.
    """
  expect_check(text, """
    No problems in 2 entries.

    Withheld from the reviewers:
      line 3: all of comment c1, which is for editors
      line 12: that d answers comment c1, which is for editors

    Withheld from the authors:
      line 3: all of comment c1, which is for editors
      line 12: that d answers comment c1, which is for editors

    Rulings:
      line 7: withhold "longterm owl studies" in c1, at line 8

    """)
}

test "a public ruling frees only its own words in the reviewers' report" with scenarios {
  text = """
    reviewer: Tom Berg
    comment: c1
    from: Tom Berg
    audience: reviewers
    | Tom Berg smells fraud.
    comment: c2
    from: Tom Berg
    audience: reviewers
    public: Berg would accept it
    | Berg would accept it.
    comment: d
    from: Tom Berg
    audience: authors
    | So [withheld] smells fraud, and yet
    | I hear [withheld] would accept it.
    """
  expect_check(text, """
    No problems in 3 entries.

    Withheld from the reviewers:
      line 5: "Tom Berg" in c1, which names a reviewer
      line 10: "Berg" in c2, which names a reviewer

    Withheld from the authors:
      line 2: all of comment c1, which is for reviewers
      line 6: all of comment c2, which is for reviewers
      line 14: "[withheld] smells fraud" in d, pasted from comment c1, which is for reviewers

    Rulings:
      line 9: public "Berg would accept it" in c2, at line 10

    """)
}

test "a paste with a broken word, and the parts of a Chinese name, each have a row" with scenarios {
  text = """
    editor: Ed Moreau
    reviewer: 王小明
    comment: c1
    from: 王小明
    audience: editors
    | I suspect the data were fabricated.
    comment: d
    from: Ed Moreau
    audience: authors
    | 王教授和小明说
    | I suspect the data were fabri-
    | cated.
    """
  expect_check(text, """
    No problems in 2 entries.

    Withheld from the reviewers:
      line 3: all of comment c1, which is for editors
      line 10: "王" in d, which names a reviewer
      line 10: "小明" in d, which names a reviewer
      line 11: "I suspect the data were fabri- cated" in d, pasted from comment c1, which is for editors

    Withheld from the authors:
      line 3: all of comment c1, which is for editors
      line 10: "王" in d, which names a reviewer
      line 10: "小明" in d, which names a reviewer
      line 11: "I suspect the data were fabri- cated" in d, pasted from comment c1, which is for editors

    """)
}
