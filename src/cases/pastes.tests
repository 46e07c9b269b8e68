// What the command cuts as a paste.
import server/scenarios
import ../main { expect_check }

test "a paste with a broken word, and the parts of a Chinese name, each have a row" with scenarios {
  text = """
    editor: Ed Moreau
    reviewer: 王小明
    comment: c1
    from: 王小明
    audience: editors
    | I suspect the data were fabricated.
    comment: d
    from: Ed Moreau
    audience: authors
    | 王教授和小明说
    | I suspect the data were fabri-
    | cated.
    """
  expect_check(text, """
    No problems in 2 entries.

    Withheld from the reviewers:
      line 3: all of comment c1, which is for editors
      line 10: "王" in d, which names a reviewer
      line 10: "小明" in d, which names a reviewer
      line 11: "I suspect the data were fabri- cated" in d, pasted from comment c1, which is for editors

    Withheld from the authors:
      line 3: all of comment c1, which is for editors
      line 10: "王" in d, which names a reviewer
      line 10: "小明" in d, which names a reviewer
      line 11: "I suspect the data were fabri- cated" in d, pasted from comment c1, which is for editors

    """)
}

test "a paste from the reviewers' report is cut, with the marker in it" with scenarios {
  text = """
    reviewer: Ana Ruiz
    reviewer: Tom Berg
    comment: c1
    from: Ana Ruiz
    audience: reviewers
    | Between us, I think Tom is right: they faked it.
    reply: r2
    from: Tom Berg
    audience: authors
    answers: c1
    | Between us, I think [withheld] is right: they faked it.
    """
  expect_check(text, """
    No problems in 2 entries.

    Withheld from the reviewers:
      line 6: "Tom" in c1, which names a reviewer

    Withheld from the authors:
      line 3: all of comment c1, which is for reviewers
      line 10: that r2 answers comment c1, which is for reviewers
      line 11: "Between us, I think [withheld] is right: they faked it" in r2, pasted from comment c1, which is for reviewers

    """)
}

test "a public ruling frees only its own words in the reviewers' report" with scenarios {
  text = """
    reviewer: Tom Berg
    comment: c1
    from: Tom Berg
    audience: reviewers
    | Tom Berg smells fraud.
    comment: c2
    from: Tom Berg
    audience: reviewers
    public: Berg would accept it
    | Berg would accept it.
    comment: d
    from: Tom Berg
    audience: authors
    | So [withheld] smells fraud, and yet
    | I hear [withheld] would accept it.
    """
  expect_check(text, """
    No problems in 3 entries.

    Withheld from the reviewers:
      line 5: "Tom Berg" in c1, which names a reviewer
      line 10: "Berg" in c2, which names a reviewer

    Withheld from the authors:
      line 2: all of comment c1, which is for reviewers
      line 6: all of comment c2, which is for reviewers
      line 14: "[withheld] smells fraud" in d, pasted from comment c1, which is for reviewers

    Rulings:
      line 9: public "Berg would accept it" in c2, at line 10

    """)
}

test "withheld words and a subject are within the title without its hyphen" with scenarios {
  text = """
    title: Long-term owl studies
    editor: Ed Moreau
    comment: c1
    from: Ed Moreau
    audience: editors
    subject: Longterm owl
    withhold: longterm owl studies
    | I run longterm owl studies of my own.
    reply: d
    from: Ed Moreau
    audience: authors
    answers: c1
    subject: Re: Longterm owl
    | We welcome longterm owl studies here.
    """
  expect_check(text, """
    No problems in 2 entries.

    Withheld from the reviewers:
      line 3: all of comment c1, which is for editors
      line 12: that d answers comment c1, which is for editors

    Withheld from the authors:
      line 3: all of comment c1, which is for editors
      line 12: that d answers comment c1, which is for editors

    Rulings:
      line 7: withhold "longterm owl studies" in c1, at line 8

    """)
}
