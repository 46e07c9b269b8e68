// What the command lists for the editor, since it may name a reviewer.
import server/scenarios
import ../main { expect_check }

test "the editor is told of a name inside a longer word, in lower case or as initials"
    with scenarios {
  text = """
    reviewer: Dr Ana Ruiz
    reviewer: Mark Kim
    review: r1
    from: Mark Kim
    audience: authors
    | A Ruizian analysis, as the Kims did. See kimresearch.org.
    | Dr Park should mark each nest. thanks mark
    | Best, A.R. and MK
    """
  expect_check(text, """
    No problems in 1 entry.

    Nothing is withheld from the reviewers.

    Nothing is withheld from the authors.

    Not withheld, but may name a reviewer:
      line 6: "Ruizian"
      line 6: "Kims"
      line 6: "kimresearch"
      line 7: "mark"
      line 8: "AR"
      line 8: "MK"

    """)
}

test "a listed word has one row, with its lines in the title and in any entry that's shown"
    with scenarios {
  text = """
    title: Analysis of owl sleep
    editor: Edith Moreau
    reviewer: Ana Ruiz
    alias: Ольга Иванова
    comment: c1
    from: Ana Ruiz
    audience: reviewers
    | Иванова wrote this. A. R.
    review: r1
    from: Edith Moreau
    audience: authors
    | The analysis is sound, says ИВАНОВА (AR).
    | ANALYSIS of variance would do.
    """
  expect_check(text, """
    No problems in 2 entries.

    Nothing is withheld from the reviewers.

    Withheld from the authors:
      line 5: all of comment c1, which is for reviewers

    Not withheld, but may name a reviewer:
      lines 1, 13: "Analysis"
      lines 8, 12: "Иванова"
      lines 8, 12: "AR"

    """)
}

test "a word that's withheld isn't listed" with scenarios {
  text = """
    reviewer: Ana Ruiz
    comment: c1
    from: Ana Ruiz
    audience: editors
    | The Ruizian method was copied without credit. A.R.
    review: r1
    from: Ana Ruiz
    audience: authors
    | The Ruizian method was copied without credit, says A. Ruiz.
    """
  expect_check(text, """
    No problems in 2 entries.

    Withheld from the reviewers:
      line 2: all of comment c1, which is for editors
      line 9: "The Ruizian method was copied without credit" in r1, pasted from comment c1, which is for editors
      line 9: "A. Ruiz" in r1, which names a reviewer

    Withheld from the authors:
      line 2: all of comment c1, which is for editors
      line 9: "The Ruizian method was copied without credit" in r1, pasted from comment c1, which is for editors
      line 9: "A. Ruiz" in r1, which names a reviewer

    """)
}

test "an alias cuts a word that was listed" with scenarios {
  text = """
    reviewer: Ana Ruiz
    alias: Ruizian
    alias: A.R.
    reviewer: Mark Kim
    alias: thanks mark
    review: r1
    from: Mark Kim
    audience: authors
    | A Ruizian view. Best, AR
    | Please mark each nest, thanks mark
    """
  expect_check(text, """
    No problems in 1 entry.

    Withheld from the reviewers:
      line 9: "A Ruizian" in r1, which names a reviewer
      line 9: "AR" in r1, which names a reviewer
      line 10: "thanks mark" in r1, which names a reviewer

    Withheld from the authors:
      line 9: "A Ruizian" in r1, which names a reviewer
      line 9: "AR" in r1, which names a reviewer
      line 10: "thanks mark" in r1, which names a reviewer

    Not withheld, but may name a reviewer:
      line 10: "mark"

    """)
}

test "a script's ending makes an address for cutting, but not for the list" with scenarios {
  text = """
    reviewer: Jae Kim
    review: r1
    from: Jae Kim
    audience: authors
    | Run kimresearch.R first,
    | then kimresearch.py and
    | then kimlab.R last.
    """
  expect_check(text, """
    No problems in 1 entry.

    Withheld from the reviewers:
      line 7: "kimlab.R" in r1, which names a reviewer

    Withheld from the authors:
      line 7: "kimlab.R" in r1, which names a reviewer

    Not withheld, but may name a reviewer:
      line 6: "kimresearch"

    """)
}
