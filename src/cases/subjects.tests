// What the command does with subjects.
import server/scenarios { CommandResult, read_file, run_command }
import ../main { expect_check, expect_refused, with_bundle }

const review_heading = "reviewer: Ana Ruiz\nreview: r1\nfrom: Ana Ruiz\naudience: authors\n"

test "an empty subject stops the export" with scenarios {
  expect_refused("{review_heading}subject:\n| Fine.\n", ["line 5: \"subject:\" is empty"])
}

test "a second subject stops the export" with scenarios {
  expect_refused("{review_heading}subject: Sample size\nsubject: Methods\n| Fine.\n", [
    "line 6: \"subject:\" was already given on line 5",
  ])
}

test "a subject after the text stops the export" with scenarios {
  expect_refused("{review_heading}| Fine.\nsubject: Sample size\n", [
    "line 6: \"subject:\" comes after the entry's text (is a heading missing?)",
  ])
}

test "a subject before the first entry is a problem" with scenarios {
  expect_refused("subject: Sample size\n{review_heading}| Fine.\n", [
    "line 1: \"subject:\" has to be inside a review, a comment or a reply",
  ])
}

test "no place runs from the subject into the text" with scenarios {
  expect_refused(
    "{review_heading}subject: Sample size\nwithhold: size matters\n| Matters are worse in winter.\n",
    ["line 6: \"size matters\" isn't in the text that this line rules on"],
  )
}

test "a ruling cuts its entry's subject, with a row for that line" with scenarios {
  text = "{review_heading}withhold: my lab\nsubject: Results from my lab\n"
    + "| In my lab the owls slept longer.\n"
  expect_check(text, """
    No problems in 1 entry.

    Withheld from the reviewers:
      line 6: "my lab" in r1, withheld by line 5
      line 7: "my lab" in r1, withheld by line 5

    Withheld from the authors:
      line 6: "my lab" in r1, withheld by line 5
      line 7: "my lab" in r1, withheld by line 5

    Rulings:
      line 5: withhold "my lab" in r1, at lines 6, 7

    """)
}

test "answers take a subject in turn, until one has its own" with scenarios {
  text = """
    editor: Edith Moreau
    reviewer: Ana Ruiz
    author: Kim Park
    review: r1
    from: Ana Ruiz
    audience: authors
    subject: Sample size
    | Twelve owls are too few.
    reply: a1
    from: Kim Park
    audience: authors
    answers: r1
    | We have tagged nine more.
    reply: r2
    from: Ana Ruiz
    audience: authors
    answers: a1
    | That should do.
    reply: d
    subject: Decision
    from: Edith Moreau
    audience: authors
    answers: r2
    quote: r1
    | Please send the new tables.
    """
  entries = """
    Review #1 by Reviewer 1, for authors
    Subject: Sample size
        Twelve owls are too few.

    Reply #2 by Author 1, for authors, answering #1
    Subject: Re: Sample size
        We have tagged nine more.

    Reply #3 by Reviewer 1, for authors, answering #2
    Subject: Re: Sample size
        That should do.

    Reply #4 by Editor 1, for authors, answering #3
    Subject: Decision
        > Review #1 by Reviewer 1:
        > Twelve owls are too few.
        Please send the new tables.

    """
  stdout = """
    Wrote editors.txt, reviewers.txt and authors.txt.

    Nothing is withheld from the reviewers.

    Nothing is withheld from the authors.

    """
  with_bundle(text, () => {
    expect run_command("export in out") == CommandResult { stdout }
    for reader in ["reviewers", "authors"] {
      expect read_file("out/{reader}.txt") == "Report for the {reader}\n\n{entries}"
    }
  })
}

test "a confidential answer that takes a subject doesn't make it secret" with scenarios {
  text = """
    editor: Edith Moreau
    reviewer: Ana Ruiz
    reply: e1
    from: Edith Moreau
    audience: editors
    answers: r1
    | We need a statistician.
    review: r1
    from: Ana Ruiz
    subject: RE: Table 2: units
    audience: authors
    | Please give them in lux.
    """
  expect_check(text, """
    No problems in 2 entries.

    Withheld from the reviewers:
      line 3: all of reply e1, which is for editors

    Withheld from the authors:
      line 3: all of reply e1, which is for editors

    """)
}

test "a confidential subject is cut where an answer types it again" with scenarios {
  text = """
    editor: Ed Moreau
    reviewer: Ana Ruiz
    comment: c1
    from: Ana Ruiz
    audience: editors
    subject: Suspected fraud
    | Look at the second figure.
    reply: d
    from: Ed Moreau
    audience: authors
    answers: c1
    subject: Re: Suspected fraud
    | Please send the raw files.
    reply: e
    from: Ed Moreau
    audience: authors
    answers: d
    subject: RE: suspected fraud
    | We need them by Friday.
    """
  expect_check(text, """
    No problems in 3 entries.

    Withheld from the reviewers:
      line 3: all of comment c1, which is for editors
      line 11: that d answers comment c1, which is for editors
      line 12: "Suspected fraud" in d, pasted from comment c1, which is for editors
      line 18: "suspected fraud" in e, pasted from comment c1, which is for editors

    Withheld from the authors:
      line 3: all of comment c1, which is for editors
      line 11: that d answers comment c1, which is for editors
      line 12: "Suspected fraud" in d, pasted from comment c1, which is for editors
      line 18: "suspected fraud" in e, pasted from comment c1, which is for editors

    """)
}
