import ./syntax

fn read(text: Str) -> Bundle { resolve(syntax.parse(text)) }

fn problems(text: Str) -> List<Text> {
  _ = read(text) catch refused {
    return refused.problems.map(problem => "{problem.line}: {problem.message}")
  }

  []
}

test "resolves writers and references, which may point down the file" {
  bundle = read("""
    editor: Ed
    reviewer: Ana Ruiz
    reply: c2
    from: ana ruiz
    audience: reviewers
    answers: c1
    | One
    # A note
    | two.
    quote: c1
    | Three.
    comment: c1
    from: Ed
    audience: editors
    """)
  expect bundle.entries[0] == Entry {
    line: 3,
    kind: :reply,
    id: "c2",
    writer: 1,
    audience: :reviewers,
    answers: Reference { line: 6, target: 1 },
    body: Body {
      text: "One\ntwo.\nThree.\n",
      text_lines: [7, 9, 11],
      parts: [
        :text(Span { start: 0, end: 9 }),
        :quote(Reference { line: 10, target: 1 }),
        :text(Span { start: 9, end: 16 }),
      ],
    },
  }
}

test "a missing audience is refused" {
  expect problems("editor: Ed\ncomment: c1\nfrom: Ed")
    == ["2: comment c1 has no \"audience:\" (expected editors, reviewers or authors)"]
}

test "an unknown audience is refused" {
  audience = each("", "author", "Editors", "everyone", "editors, authors")
  expect problems("editor: Ed\ncomment: c1\nfrom: Ed\naudience: {audience}")
    == ["4: unknown audience \"{audience}\" (expected editors, reviewers or authors)"]
}

test "every problem is reported, in the order of the lines" {
  expect problems("""
    editor: Ed
    reviewer: ED
    author:
    reply: c1
    from: Zed
    audience: authors
    quote: c9
    oops
    reply: c1
    audience: authors
    answers: c8
    review: two words
    from: Ed
    audience: authors
    """)
    == [
      "2: \"ED\" is already listed on line 1",
      "3: the author has no name",
      "4: reply c1 has no \"answers:\"",
      "5: \"Zed\" isn't listed as an editor, a reviewer or an author",
      "7: broken reference: no entry has the id \"c9\"",
      "8: expected \"key: value\", or text that begins with \"|\"",
      "9: the id \"c1\" is already used on line 4",
      "9: reply c1 has no \"from:\"",
      "11: broken reference: no entry has the id \"c8\"",
      "12: the review needs an id of one word",
    ]
}
