import ./syntax

const people = "editor: Edith Moreau\nreviewer: Ana Ruiz\nauthor: Kim Park\n"

fn reports_of(entries: Str) -> Reports { Reports(bundle.resolve(syntax.parse(people + entries))) }

test "a name is cut from the title, the text and quotes of it, and the editor is told" {
  reports = reports_of("""
    title: The Ruiz effect
    review: r1
    from: Ana Ruiz
    audience: authors
    | See Ruiz (2019).
    | Yours, Ana
    | Ruiz.
    comment: c1
    from: Kim Park
    audience: authors
    quote: r1
    | We cite Ruiz.
    """)

  // A label in the gap would tell the authors who wrote the cited paper.
  expect reports.authors == """
    Report for the authors
    Paper: The [withheld] effect

    Review #1 by Reviewer 1, for authors
        See [withheld] (2019).
        Yours, [withheld].

    Comment #2 by Author 1, for authors
        > Review #1 by Reviewer 1:
        > See [withheld] (2019).
        > Yours, [withheld].
        We cite [withheld].

    """
  expect reports.reviewers == reports.authors.replace("for the authors", "for the reviewers")
  expect reports.editors.contains("See Ruiz (2019).")

  warning =
    "WARNING: the authors wrote this and can tell what's missing, so reword it before sending"
  expect reports.notices == """
    Withheld from the reviewers:
      line 4: "Ruiz" in the title, which names a reviewer
      line 8: "Ruiz" in r1, which names a reviewer
      line 9: "Ana Ruiz" in r1, which names a reviewer
      line 15: "Ruiz" in c1, which names a reviewer

    Withheld from the authors:
      line 4: "Ruiz" in the title, which names a reviewer. {warning}
      line 8: "Ruiz" in r1, which names a reviewer
      line 9: "Ana Ruiz" in r1, which names a reviewer
      line 15: "Ruiz" in c1, which names a reviewer. {warning}

    """
}
