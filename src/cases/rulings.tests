// What the command does with the editor's rulings.
import server/scenarios { CommandResult, run_command }
import ../main { expect_check, expect_refused, saved_reports, with_bundle }

test "a ruling with no place stops the export" with scenarios {
  text = """
    reviewer: Ana Ruiz
    review: r1
    from: Ana Ruiz
    audience: authors
    | We saw this in my lab.
    comment: c1
    from: Ana Ruiz
    audience: authors
    withhold: my lab
    quote: r1
    | So did my laboratory.
    """
  expect_refused(text, ["line 9: \"my lab\" isn't in the text that this line rules on"])
}

test "withheld words are cut from their places, and from quotes of them" with scenarios {
  text = """
    reviewer: Ana Ruiz
    editor: Edith Moreau
    review: r1
    from: Ana Ruiz
    audience: authors
    withhold: https://orcid.org/0000-0002-1825-0097
    withhold: MY LAB
    | We saw this in my
    | lab, and my lab would test it. See https://orcid.org/0000-0002-1825-0097.
    reply: d
    from: Edith Moreau
    audience: authors
    answers: r1
    quote: r1
    | It happens in my lab too.
    """
  printed = """
    Wrote editors.txt, reviewers.txt and authors.txt.

    Withheld from the reviewers:
      line 8: "my lab" in r1, withheld by line 7
      line 9: "my lab" in r1, withheld by line 7
      line 9: "https://orcid.org/0000-0002-1825-0097" in r1, withheld by line 6

    Withheld from the authors:
      line 8: "my lab" in r1, withheld by line 7
      line 9: "my lab" in r1, withheld by line 7
      line 9: "https://orcid.org/0000-0002-1825-0097" in r1, withheld by line 6

    Rulings:
      line 6: withhold "https://orcid.org/0000-0002-1825-0097" in r1, at line 9
      line 7: withhold "MY LAB" in r1, at lines 8, 9

    """
  with_bundle(text, () => {
    expect run_command("export in out") == CommandResult { stdout: printed }

    [some(editors), some(reviewers), some(authors)] =
      saved_reports() else panic("a report is missing")
    expect editors.count("lab, and my lab would test it. See https://orcid.org/") == 2
    expect editors.ends_with(
      printed.trim_prefix("Wrote editors.txt, reviewers.txt and authors.txt.")
    )
    expect reviewers == authors.replace("Report for the authors", "Report for the reviewers")
    expect authors == """
      Report for the authors

      Review #1 by Reviewer 1, for authors
          We saw this in [withheld], and [withheld] would test it. See [withheld].

      Reply #2 by Editor 1, for authors, answering #1
          > Review #1 by Reviewer 1:
          > We saw this in [withheld], and [withheld] would test it. See [withheld].
          It happens in my lab too.

      """
  })
}

test "three or more withheld words are secret in every entry" with scenarios {
  text = """
    reviewer: Ana Ruiz
    editor: Edith Moreau
    comment: c1
    from: Ana Ruiz
    audience: editors
    withhold: Figure 3 looks duplicated
    | Between us, Figure 3 looks duplicated to me.
    review: r1
    from: Ana Ruiz
    audience: authors
    withhold: I turned this paper down for another journal
    | Ruiz finds it weak. I turned this paper down for another journal.
    reply: d
    from: Edith Moreau
    audience: authors
    answers: r1
    | One reviewer says figure 3 looks duplicated,
    | and has turned this paper down for another reason.
    """
  expect_check(text, """
    No problems in 3 entries.

    Withheld from the reviewers:
      line 3: all of comment c1, which is for editors
      line 12: "Ruiz" in r1, which names a reviewer
      line 12: "I turned this paper down for another journal" in r1, withheld by line 11
      line 17: "figure 3 looks duplicated" in d, withheld by line 6
      line 18: "turned this paper down for another" in d, withheld by line 11

    Withheld from the authors:
      line 3: all of comment c1, which is for editors
      line 12: "Ruiz" in r1, which names a reviewer
      line 12: "I turned this paper down for another journal" in r1, withheld by line 11
      line 17: "figure 3 looks duplicated" in d, withheld by line 6
      line 18: "turned this paper down for another" in d, withheld by line 11

    Rulings:
      line 6: withhold "Figure 3 looks duplicated" in c1, at line 7
      line 11: withhold "I turned this paper down for another journal" in r1, at line 12

    """)
}

test "withholding beats every other ruling" with scenarios {
  text = """
    reviewer: Tom Rice
    everyday: rice
    comment: c1
    from: Tom Rice
    audience: editors
    public: reject this paper
    | Reject this paper.
    review: r1
    from: Tom Rice
    audience: authors
    keep: Rice paper
    withhold: rice
    withhold: reject this paper
    | Rice paper is thin, and rice is cheap.
    | I would reject this paper.
    """
  expect_check(text, """
    No problems in 2 entries.

    Withheld from the reviewers:
      line 3: all of comment c1, which is for editors
      line 14: "Rice" in r1, withheld by line 12
      line 14: "rice" in r1, withheld by line 12
      line 15: "reject this paper" in r1, withheld by line 13

    Withheld from the authors:
      line 3: all of comment c1, which is for editors
      line 14: "Rice" in r1, withheld by line 12
      line 14: "rice" in r1, withheld by line 12
      line 15: "reject this paper" in r1, withheld by line 13

    Rulings:
      line 6: public "reject this paper" in c1, at line 7
      line 11: keep "Rice paper" in r1, at line 14
      line 12: withhold "rice" in r1, at line 14
      line 13: withhold "reject this paper" in r1, at line 15

    """)
}

test "kept words are put back and listed" with scenarios {
  text = """
    title: Field trials of salt in soils
    keep: Field trials
    reviewer: Sarah Field
    reviewer: Na Li
    review: r1
    from: Sarah Field
    audience: authors
    keep: Field
    keep: NaCl
    keep: Li Zhang
    | Field work with NaCl is what Dr Li Zhang does best.
    | Ask Li for the data.
    | Signed, S. Field
    """
  expect_check(text, """
    No problems in 1 entry.

    Withheld from the reviewers:
      line 12: "Li" in r1, which names a reviewer
      line 13: "S. Field" in r1, which names a reviewer

    Withheld from the authors:
      line 12: "Li" in r1, which names a reviewer
      line 13: "S. Field" in r1, which names a reviewer

    Not withheld, but may name a reviewer:
      lines 1, 11: "Field"
      line 11: "NaCl"
      line 11: "Li"

    Rulings:
      line 2: keep "Field trials" in the title, at line 1
      line 8: keep "Field" in r1, at lines 11, 13
      line 9: keep "NaCl" in r1, at line 11
      line 10: keep "Li Zhang" in r1, at line 11

    """)
}

test "keeping a reviewer's whole name stops the export" with scenarios {
  text = """
    reviewer: Dr Ana M. Ruiz
    review: r1
    from: Dr Ana M. Ruiz
    audience: authors
    keep: see Ruiz, Ana
    | For the method, see Ruiz, Ana (2019).
    """
  expect_refused(text, [
    "line 5: \"keep:\" can't have both the first and the last word of a reviewer's name",
  ])
}

test "two rulings don't keep a first and a last name that are close together" with scenarios {
  text = """
    reviewer: Ana Ruiz
    review: r1
    from: Ana Ruiz
    audience: authors
    keep: Ana
    keep: Ruiz
    | The Santa Ana winds never reach the volcano Nevado del Ruiz in winter.
    | With best wishes, Ana M. Ruiz
    """
  expect_check(text, """
    No problems in 1 entry.

    Withheld from the reviewers:
      line 8: "Ana" in r1, which names a reviewer
      line 8: "Ruiz" in r1, which names a reviewer

    Withheld from the authors:
      line 8: "Ana" in r1, which names a reviewer
      line 8: "Ruiz" in r1, which names a reviewer

    Not withheld, but may name a reviewer:
      line 7: "Ana"
      line 7: "Ruiz"

    Rulings:
      line 5: keep "Ana" in r1, at lines 7, 8
      line 6: keep "Ruiz" in r1, at lines 7, 8

    """)
}

test "public words are freed, but not their entry or a passage that runs past them" with scenarios {
  text = """
    reviewer: Ana Ruiz
    editor: Edith Moreau
    comment: c1
    from: Ana Ruiz
    audience: editors
    public: the sample is too small to support the conclusion
    | Frankly the sample is too small to support the conclusion. I suspect fraud.
    comment: c2
    from: Ana Ruiz
    audience: editors
    public: accept with minor revisions
    | Accept with minor revisions.
    comment: d
    from: Edith Moreau
    audience: authors
    quote: c2
    | My decision: accept with minor revisions. The sample is too small to support the conclusion.
    | Yes, frankly the sample is too small to support the conclusion.
    """
  expect_check(text, """
    No problems in 3 entries.

    Withheld from the reviewers:
      line 3: all of comment c1, which is for editors
      line 8: all of comment c2, which is for editors
      line 16: d's quote of comment c2, which is for editors
      line 18: "frankly the sample is too small" in d, pasted from comment c1, which is for editors

    Withheld from the authors:
      line 3: all of comment c1, which is for editors
      line 8: all of comment c2, which is for editors
      line 16: d's quote of comment c2, which is for editors
      line 18: "frankly the sample is too small" in d, pasted from comment c1, which is for editors

    Rulings:
      line 6: public "the sample is too small to support the conclusion" in c1, at line 7
      line 11: public "accept with minor revisions" in c2, at line 12

    """)
}

test "public words are still cut for an unrelated entry, or as a name" with scenarios {
  text = """
    reviewer: Ana Ruiz
    reviewer: Ben Okafor
    comment: c1
    from: Ana Ruiz
    audience: editors
    public: the controls were run a week too late
    public: Okafor found the same effect in mice
    | I think the controls were run a week too late. Also Okafor found the same effect in mice.
    reply: c2
    from: Ben Okafor
    audience: editors
    answers: c1
    | True, Okafor found the same effect in mice.
    comment: c3
    from: Ben Okafor
    audience: reviewers
    | Sadly the controls were run a week too late.
    review: r1
    from: Ana Ruiz
    audience: authors
    | The controls were run a week too late.
    | But Okafor found the same effect in mice.
    """
  expect_check(text, """
    No problems in 4 entries.

    Withheld from the reviewers:
      line 3: all of comment c1, which is for editors
      line 9: all of reply c2, which is for editors
      line 22: "Okafor" in r1, which names a reviewer

    Withheld from the authors:
      line 3: all of comment c1, which is for editors
      line 9: all of reply c2, which is for editors
      line 14: all of comment c3, which is for reviewers
      line 21: "The controls were run a week too late" in r1, pasted from comment c3, which is for reviewers
      line 22: "Okafor" in r1, which names a reviewer

    Rulings:
      line 6: public "the controls were run a week too late" in c1, at line 8
      line 7: public "Okafor found the same effect in mice" in c1, at line 8

    """)
}
