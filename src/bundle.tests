import ./helpers { problems }
import ./syntax

fn read(text: Str) -> Bundle { resolve(syntax.parse(text)) }

test "resolves writers and references, which may point down the file" {
  bundle = read("""
    editor: Ed
    reviewer: Ana Ruiz
    reply: c2
    from: ana ruiz
    audience: reviewers
    answers: c1
    | One
    # A note
    | two.
    quote: c1
    | Three.
    comment: c1
    from: Ed
    audience: editors
    """)
  expect bundle.entries[0] == Entry {
    line: 3,
    kind: :reply,
    id: "c2",
    writer: 1,
    audience: :reviewers,
    answers: Reference { line: 6, target: 1 },
    body: Prose {
      text: "One\ntwo.\nThree.\n",
      text_lines: [
        TextLine { start: 0, line: 7 },
        TextLine { start: 4, line: 9 },
        TextLine { start: 9, line: 11 },
      ],
      parts: [
        :text(Span { start: 0, end: 9 }),
        :quote(Reference { line: 10, target: 1 }),
        :text(Span { start: 9, end: 16 }),
      ],
    },
  }
}

test "a missing audience is refused" {
  expect problems("editor: Ed\ncomment: c1\nfrom: Ed")
    == ["2: comment c1 has no \"audience:\" (expected editors, reviewers or authors)"]
}

test "an unknown audience is refused" {
  audience = each("", "author", "Editors", "everyone", "editors, authors")
  expect problems("editor: Ed\ncomment: c1\nfrom: Ed\naudience: {audience}")
    == ["4: unknown audience \"{audience}\" (expected editors, reviewers or authors)"]
}

test "every problem is reported, in the order of the lines" {
  expect problems("""
    editor: Ed
    reviewer: ED
    author:
    reply: c1
    from: Zed
    audience: authors
    quote: c9
    oops
    reply: c1
    audience: authors
    answers: c8
    review: two words
    from: Ed
    audience: authors
    """)
    == [
      "2: \"ED\" is already listed on line 1",
      "3: the author has no name",
      "4: reply c1 has no \"answers:\"",
      "5: \"Zed\" isn't listed as an editor, a reviewer or an author",
      "7: broken reference: no entry has the id \"c9\"",
      "8: expected \"key: value\", or text that begins with \"|\"",
      "9: the id \"c1\" is already used on line 4",
      "9: reply c1 has no \"from:\"",
      "11: broken reference: no entry has the id \"c8\"",
      "12: the review needs an id of one word",
    ]
}

// Each comment takes four lines, and its link is on the last: lines 5, 9, 13 and so on.
fn linked(links: [Text]) -> Text {
  var text = "editor: Ed\n"
  for at, link in links {
    text.add("comment: c{at}\nfrom: Ed\naudience: editors\n{link}\n")
  }

  text
}

test "an entry can't answer or quote itself" {
  expect problems(linked(["answers: c0", "quote: c1"]))
    == ["5: reply loop: c0 answers itself", "9: reply loop: c1 quotes itself"]
}

test "a loop's links are reported, and a link that only leads into it isn't" {
  expect problems(linked(["answers: c1", "quote: c2", "answers: c0", "answers: c0"])) == [
    "5: reply loop: c0 answers c1, which leads back to c0",
    "9: reply loop: c1 quotes c2, which leads back to c1",
    "13: reply loop: c2 answers c0, which leads back to c2",
  ]
}

test "a loop is reported even if one of its entries has another problem" {
  text = linked(["answers: c1"]) + "comment: c1\nfrom: Ed\nanswers: c0"
  expect problems(text).count(problem => problem.contains("reply loop")) == 2
}

type Target = Int where 0 <= it <= 7

test "the lines reported are those of the broken links and the loops" (targets: [Target?; 6]) {
  var links = List<Text>(), expected = List<Int>()
  for at, target in targets {
    links.push(if target is some(id) { "answers: c{id}" } else { "" })
    var next = target, is_wrong = target is some(id) and id >= targets.size
    for _ in 0..targets.size {
      if next == at { is_wrong = true }
      next = if next is some(id) and id < targets.size { targets[id] } else { none }
    }

    if is_wrong { expected.push(5 + 4 * at) }
  }

  expect problems(linked(links)).filter_map(problem => problem.cut(':').0.to_int()) == expected
}

// Six entries, so a Target of 6 or 7 is a broken reference.
data Linked { kind: Kind, audience: Audience?, answers: Target?, quotes: [Target?; 2] }

fn Linked.targets(self) -> List<Target> { [@answers, @quotes[0], @quotes[1]].filter_map(id => id) }

fn leads_to(entries: [Linked], from: Target, goal: Int, steps: Int) -> Bool {
  entry = entries.get(from) else return false
  from == goal or (steps > 0 and entry.targets().any(id => leads_to(entries, id, goal, steps - 1)))
}

test "each broken or looping answer or quote is reported, and nothing that's sound" (
  entries: [Linked; 6],
) {
  var lines: List<Text> = ["editor: Ed"], expected = List<Text>()
  for at, entry in entries {
    kind = if entry.kind == :reply and entry.answers is none { Kind.comment } else { entry.kind }
    lines.push("{kind.name}: c{at}")
    if entry.audience is some(audience) {
      lines.push("audience: {audience.name}")
    } else {
      expected.push("{lines.size}: {kind.name} c{at} has no \"audience:\"")
    }

    lines.push("from: Ed")
    for place, id in entry.targets() {
      key = if place == 0 and entry.answers is not none { "answers" } else { "quote" }
      lines.push("{key}: c{id}")
      if id >= entries.size { expected.push("{lines.size}: broken reference") }
      if leads_to(entries, id, at, entries.size) { expected.push("{lines.size}: reply loop") }
      lines.push("| Some text.")
    }
  }

  found = problems(lines.join("\n"))
  expect found.size == expected.size
  for at, problem in found { expect problem.starts_with(expected[at]) }
}

test "a name with no word in it is refused, since it couldn't be found in text" {
  expect problems("reviewer: ???") == ["1: the reviewer has no name"]
}
