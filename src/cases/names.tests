// What the command cuts as a reviewer's name, and what it leaves.
import server/scenarios { CommandResult, run_command }
import ../main { expect_check, expect_refused, saved_reports, with_bundle }

test "the editor is warned of a name in the title or in the authors' own words" with scenarios {
  text = """
    title: The Ruiz effect in owls
    reviewer: Ana Ruiz
    author: Kim Park
    comment: c1
    from: Ana Ruiz
    audience: editors
    | Fraud?
    review: r1
    from: Ana Ruiz
    audience: authors
    quote: c1
    | Send the data.
    comment: a1
    from: Kim Park
    audience: authors
    quote: r1
    | We followed Ruiz here.
    """
  expect_check(text, """
    No problems in 3 entries.

    Withheld from the reviewers:
      line 1: "Ruiz" in the title, which names a reviewer
      line 4: all of comment c1, which is for editors
      line 11: r1's quote of comment c1, which is for editors
      line 17: "Ruiz" in a1, which names a reviewer

    Withheld from the authors:
      line 1: "Ruiz" in the title, which names a reviewer. WARNING: the authors wrote this and can tell what's missing, so reword it before sending
      line 4: all of comment c1, which is for editors
      line 11: r1's quote of comment c1, which is for editors
      line 17: "Ruiz" in a1, which names a reviewer. WARNING: the authors wrote this and can tell what's missing, so reword it before sending

    """)
}

test "a name is cut if its umlauts are spelled out, or were when it was listed" with scenarios {
  text = """
    reviewer: Søren Müller
    reviewer: Joe Schaefer
    review: r1
    from: Søren Müller
    audience: authors
    | Ask Soeren about the Mueller method, or ask Schäfer or Jo.
    """
  expect_check(text, """
    No problems in 1 entry.

    Withheld from the reviewers:
      line 6: "Soeren" in r1, which names a reviewer
      line 6: "Mueller" in r1, which names a reviewer
      line 6: "Schäfer" in r1, which names a reviewer

    Withheld from the authors:
      line 6: "Soeren" in r1, which names a reviewer
      line 6: "Mueller" in r1, which names a reviewer
      line 6: "Schäfer" in r1, which names a reviewer

    """)
}

test "a name is cut with the path or the file's name that it's in" with scenarios {
  text = """
    reviewer: Ana Ruiz
    review: r1
    from: Ana Ruiz
    audience: authors
    | Your code fails at setwd("/home/ruiza/oslo"), and in C:/Users/ruiza/owls too.
    | See anaruizcheck.R and THERUIZPROJECT.ORG for more.
    | Then run analysis.R in C:/Users/kim/owls again.
    """
  expect_check(text, """
    No problems in 1 entry.

    Withheld from the reviewers:
      line 5: "setwd("/home/ruiza/oslo" in r1, which names a reviewer
      line 5: "C:/Users/ruiza/owls" in r1, which names a reviewer
      line 6: "anaruizcheck.R" in r1, which names a reviewer
      line 6: "THERUIZPROJECT.ORG" in r1, which names a reviewer

    Withheld from the authors:
      line 5: "setwd("/home/ruiza/oslo" in r1, which names a reviewer
      line 5: "C:/Users/ruiza/owls" in r1, which names a reviewer
      line 6: "anaruizcheck.R" in r1, which names a reviewer
      line 6: "THERUIZPROJECT.ORG" in r1, which names a reviewer

    """)
}

test "words between slashes aren't a path, and an unrelated subject isn't a paste" with scenarios {
  text = """
    editor: Ed Moreau
    reviewer: Tom Rice
    everyday: rice
    comment: c1
    from: Tom Rice
    audience: editors
    subject: Sample size
    | They cannot count.
    review: r1
    from: Tom Rice
    audience: authors
    subject: Sample size
    | The sample size of the wheat/rice/maize plots is small.
    """
  expect_check(text, """
    No problems in 2 entries.

    Withheld from the reviewers:
      line 4: all of comment c1, which is for editors

    Withheld from the authors:
      line 4: all of comment c1, which is for editors

    Not withheld, but may name a reviewer:
      line 13: "rice"

    """)
}

test "contractions and common words aren't cut as names" with scenarios {
  text = """
    reviewer: Jun Ma
    reviewer: Wei Tan
    reviewer: Asa Snow
    reviewer: Xiaoming Wang
    review: r1
    from: Jun Ma
    audience: authors
    | I'm a statistician, and this isn't an easy paper.
    | As a result, it’s now too long.
    | I think it's Tan who told Xiao Ming that.
    """
  expect_check(text, """
    No problems in 1 entry.

    Withheld from the reviewers:
      line 10: "Tan" in r1, which names a reviewer
      line 10: "Xiao Ming" in r1, which names a reviewer

    Withheld from the authors:
      line 10: "Tan" in r1, which names a reviewer
      line 10: "Xiao Ming" in r1, which names a reviewer

    """)
}

test "plain words are left by themselves, and common words in a row" with scenarios {
  text = """
    reviewer: Will Long
    reviewer: Nora Test
    review: r1
    from: Will Long
    audience: authors
    | It will take too long, with neither a map nor a key.
    | Long nights need a test.
    | They will long for sleep.
    | Nor A would do.
    """
  expect_check(text, """
    No problems in 1 entry.

    Withheld from the reviewers:
      line 7: "Long" in r1, which names a reviewer
      line 7: "test" in r1, which names a reviewer
      line 8: "will long" in r1, which names a reviewer
      line 9: "Nor A" in r1, which names a reviewer

    Withheld from the authors:
      line 7: "Long" in r1, which names a reviewer
      line 7: "test" in r1, which names a reviewer
      line 8: "will long" in r1, which names a reviewer
      line 9: "Nor A" in r1, which names a reviewer

    Not withheld, but may name a reviewer:
      line 6: "will"
      line 6: "long"

    """)
}

test "an everyday word is put back, and is listed for the editors alone" with scenarios {
  text = """
    reviewer: Chris Ross
    reviewer: Ke Li
    everyday: cross
    everyday: Like
    review: r1
    from: Ke Li
    audience: authors
    | The cross-validation looks like a
    | cross-sectional design.
    """
  lists = """
    Nothing is withheld from the reviewers.

    Nothing is withheld from the authors.

    Not withheld, but may name a reviewer:
      lines 8, 9: "cross"
      line 8: "like"

    """
  with_bundle(text, () => {
    expect run_command("export in out")
      == CommandResult { stdout: "Wrote editors.txt, reviewers.txt and authors.txt.\n\n{lists}" }

    [some(editors), some(reviewers), some(authors)] =
      saved_reports() else panic("a report is missing")
    expect editors.ends_with(lists)
    expect reviewers == authors.replace("Report for the authors", "Report for the reviewers")
    expect authors == """
      Report for the authors

      Review #1 by Reviewer 2, for authors
          The cross-validation looks like a
          cross-sectional design.

      """
  })
}

test "an everyday word is still cut with a capital, in an address or in a whole name"
    with scenarios {
  text = """
    everyday: cross
    everyday: rice
    reviewer: Chris Ross
    reviewer: Tom Rice
    review: r1
    from: Tom Rice
    audience: authors
    | The rice plots are small.
    | Ask Rice about them,
    | or write to cross@uni.example
    | or to tom rice today.
    """
  expect_check(text, """
    No problems in 1 entry.

    Withheld from the reviewers:
      line 9: "Rice" in r1, which names a reviewer
      line 10: "cross@uni.example" in r1, which names a reviewer
      line 11: "tom rice" in r1, which names a reviewer

    Withheld from the authors:
      line 9: "Rice" in r1, which names a reviewer
      line 10: "cross@uni.example" in r1, which names a reviewer
      line 11: "tom rice" in r1, which names a reviewer

    Not withheld, but may name a reviewer:
      line 8: "rice"

    """)
}

test "an everyday line with two words stops the export" with scenarios {
  text = """
    reviewer: Chris Ross
    everyday: chris ross
    review: r1
    from: Chris Ross
    audience: authors
    | Fine.
    """
  expect_refused(text, ["line 2: \"everyday:\" needs exactly one word"])
}
