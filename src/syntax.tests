fn problems(input: [u8]) -> List<Text> {
  parse(input).problems.map(problem => "{problem.line}: {problem.message}")
}

test "reads people and entries, with their lines" {
  draft = parse("""
    title: Owls: a study
    reviewer: Ana Ruiz
      alias: Anita

    # A note that nobody is sent.
    reply: c2
    from: Ana Ruiz
    audience: authors
    answers: c1
    |   audience: editors
    quote: c1
    |
    """)
  expect draft == Draft {
    title: Field { line: 1, value: "Owls: a study" },
    people: [Person { line: 2, role: :reviewer, name: "Ana Ruiz", aliases: ["Anita"] }],
    entries: [
      DraftEntry {
        line: 6,
        kind: :reply,
        id: "c2",
        from: Field { line: 7, value: "Ana Ruiz" },
        audience: Field { line: 8, value: "authors" },
        answers: Field { line: 9, value: "c1" },
        body: [
          :text(Field { line: 10, value: "  audience: editors" }),
          :quote(Field { line: 11, value: "c1" }),
          :text(Field { line: 12, value: "" }),
        ],
      },
    ],
  }
}

test "a file from Windows reads the same" {
  expect parse("\u{feff}review: r1\r\n| Fine.\r\n") == parse("review: r1\n| Fine.\n")
}

test "a mistyped or lost heading can't join two entries" {
  expect problems("review: r1\n| Fine.\ncoment: c1\n| Fraud.")
    == ["3: unknown key \"coment\" (text has to begin with \"|\")"]
  expect problems("review: r1\n| Fine.\ncomment c1\n| Fraud.")
    == ["3: expected \"key: value\", or text that begins with \"|\""]
  expect problems("review: r1\n| Fine.\naudience: editors\n| Fraud.")
    == ["3: \"audience:\" comes after the entry's text (is a heading missing?)"]
}

test "a second audience doesn't replace the first" {
  expect problems("review: r1\naudience: editors\naudience: authors")
    == ["3: \"audience:\" was already given on line 2"]
}

test "lines that are out of place" {
  expect problems("| Hi\nquote: r1\nfrom: Al\nauthor: Al\nalias: A\nreview: r1\neditor: Bo") == [
    "1: text has to be inside a review, a comment or a reply",
    "2: a quote has to be inside a review, a comment or a reply",
    "3: \"from:\" has to be inside a review, a comment or a reply",
    "5: \"alias:\" has to follow a reviewer",
    "7: \"editor:\" has to come before the first entry",
  ]
}

test "a line break that the parser wouldn't see is refused" {
  expect problems("title: Owls\rcomment: c1") == ["1: the line has control character U+000d"]
  expect problems("title: Owls\u{2028}comment: c1") == ["1: the line has control character U+2028"]
  expect problems([u8('\n'), 0xff]) == ["2: the line isn't UTF-8"]
}

test "everyday words may come anywhere before the first entry" {
  draft = parse("everyday: Crème\nreviewer: Tom Rice\neveryday: rice\nalias: Tommy\neveryday: RICE")
  expect draft.everyday == Set.of(["creme", "rice"]) and draft.problems.is_empty()
  expect draft.people[0].aliases == ["Tommy"]
  expect problems("review: r1\neveryday: rice")
    == ["2: \"everyday:\" has to come before the first entry"]
}

test "an everyday line gives exactly one word" {
  value = each("", "...", "tom rice", "cross, like", "cross-validation")
  expect problems("everyday: {value}") == ["1: \"everyday:\" needs exactly one word"]
}

test "a subject goes wherever \"from:\" may, and keeps its colons" {
  draft = parse("review: r1\nsubject:  RE: Table 2: units \nfrom: Al")
  expect draft.entries[0].subject == Field { line: 2, value: "RE: Table 2: units" }
  expect draft.problems.is_empty()
}

test "a blank subject is a problem, and so is another after it" {
  expect problems("review: r1\nsubject: \u{a0}\nsubject: Owls")
    == ["2: \"subject:\" is empty", "3: \"subject:\" was already given on line 2"]
}
