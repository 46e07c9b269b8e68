import ./helpers { reports_of }
import ./model
import ./rounds {
  Move, Order, Pick, Plan, Post, Round, Topic, Trim, Turn, Writer, is_meant_for, own_words,
}
import ./syntax { Kind, Verb }

const people = "editor: Edith Moreau\nreviewer: Ana Ruiz\nauthor: Kim Park\n"

test "a name is cut from the title, the text and quotes of it, and the editor is told" {
  reports = reports_of(
    people + """
      title: The Ruiz effect
      review: r1
      from: Ana Ruiz
      audience: authors
      | See Ruiz (2019).
      | Yours, Ana
      | Ruiz.
      comment: c1
      from: Kim Park
      audience: authors
      quote: r1
      | We cite Ruiz.
      """
  )

  // A label in the gap would tell the authors who wrote the cited paper.
  expect reports.authors == """
    Report for the authors
    Paper: The [withheld] effect

    Review #1 by Reviewer 1, for authors
        See [withheld] (2019).
        Yours, [withheld].

    Comment #2 by Author 1, for authors
        > Review #1 by Reviewer 1:
        > See [withheld] (2019).
        > Yours, [withheld].
        We cite [withheld].

    """
  expect reports.reviewers == reports.authors.replace("for the authors", "for the reviewers")
  expect reports.editors.contains("See Ruiz (2019).")

  warning =
    "WARNING: the authors wrote this and can tell what's missing, so reword it before sending"
  expect reports.notices == """
    Withheld from the reviewers:
      line 4: "Ruiz" in the title, which names a reviewer
      line 8: "Ruiz" in r1, which names a reviewer
      line 9: "Ana Ruiz" in r1, which names a reviewer
      line 15: "Ruiz" in c1, which names a reviewer

    Withheld from the authors:
      line 4: "Ruiz" in the title, which names a reviewer. {warning}
      line 8: "Ruiz" in r1, which names a reviewer
      line 9: "Ana Ruiz" in r1, which names a reviewer
      line 15: "Ruiz" in c1, which names a reviewer. {warning}

    """
}

test "a paste is cut for those who may not read its original, even inside a quote" {
  reports = reports_of(
    people + """
      comment: c1
      from: Ana Ruiz
      audience: editors
      | I suspect the data were fabricated.
      comment: c2
      from: Ana Ruiz
      audience: reviewers
      | The second experiment should be dropped entirely.
      comment: c3
      from: Edith Moreau
      audience: authors
      | I hear: "I suspect the data
      | were fabricated". Also, the second experiment should be dropped.
      comment: c4
      from: Edith Moreau
      audience: authors
      quote: c3
      """
  )
  expect reports.authors == """
    Report for the authors

    Comment #1 by Editor 1, for authors
        I hear: "[withheld]". Also, [withheld].

    Comment #2 by Editor 1, for authors
        > Comment #1 by Editor 1:
        > I hear: "[withheld]". Also, [withheld].

    """
  expect reports.reviewers.count("\"[withheld]\". Also, the second experiment should be") == 2
  expect reports.notices == """
    Withheld from the reviewers:
      line 4: all of comment c1, which is for editors
      line 15: "I suspect the data were fabricated" in c3, pasted from comment c1, which is for editors

    Withheld from the authors:
      line 4: all of comment c1, which is for editors
      line 8: all of comment c2, which is for reviewers
      line 15: "I suspect the data were fabricated" in c3, pasted from comment c1, which is for editors
      line 16: "the second experiment should be dropped" in c3, pasted from comment c2, which is for reviewers

    """
}

fn reports_on(round: Round) -> Reports { reports_of(round.text()) }

// Returns a report's words in lower case, with a space on both sides of each.
fn searchable(text: Str) -> Text { " {rounds.split(text.lower_ascii()).join(" ")} " }

// Returns the plan with every paste made whole, and every entry long enough to be recognized.
fn with_whole_pastes(take plan: Plan) -> Plan {
  for edit turn in plan.turns {
    turn.own_size = max(turn.own_size, 6)
    for edit move in turn.moves {
      if move is some(:paste(pick, _)) { move = Move.paste(pick, none) }
    }
  }

  plan
}

test "no word of a whole paste reaches a reader that it wasn't written for" (drawn: Plan) {
  plan = with_whole_pastes(drawn)
  reports = reports_on(Round(plan))
  for reader in Audience.all {
    text = reports.text_for(reader).lower_ascii()
    for at, turn in plan.turns {
      if is_meant_for(reader, turn.audience) { continue }
      for word in own_words(at, turn.own_size) { expect not text.contains(word) }
    }
  }
}

test "no six words in a row reach a reader that they weren't written for" (plan: Plan) {
  reports = reports_on(Round(plan))
  for reader in Audience.all {
    text = searchable(reports.text_for(reader))
    for at, turn in plan.turns {
      if is_meant_for(reader, turn.audience) { continue }
      own = own_words(at, turn.own_size)
      for end in 6..=own.size { expect not text.contains(own[end - 6..end].join(" ")) }
    }
  }
}

test "a blind report has no reviewer's name, alias or id" (plan: Plan) {
  reports = reports_on(Round(plan))
  for text in [reports.reviewers, reports.authors] {
    for name in ["ana", "anita", "ruiz", "ben", "okafor"] {
      expect not text.lower_ascii().contains(name)
    }
  }
}

test "a reader gets every sentence that was written for them, or the editor is told" (plan: Plan) {
  reports = reports_on(Round(plan))
  is_pasted = plan.turns.any(turn => turn.moves.any(move => move is some(:paste(_, _))))
  for reader in Audience.all {
    text = searchable(reports.text_for(reader))
    for at, turn in plan.turns {
      own = own_words(at, turn.own_size)
      if not is_meant_for(reader, turn.audience) or text.contains(own.join(" ")) { continue }
      expect is_pasted and reader != :editors
      (_, some(notices)) = reports.notices.cut_text("from the {reader.name}") else panic("no list")
      for word in own { expect text.contains(word) or notices.contains(word) }
    }
  }
}

// A count, a gap in the numbering or the length of a cut could give away what no word does.
test "a blind report is the same whatever was kept from it" (drawn: Plan, other_writer: Writer) {
  reader = each(Audience.reviewers, :authors)
  plan = with_whole_pastes(drawn)
  round = Round(plan)

  var changed = copy round
  for edit post in changed.posts {
    post.id = "other-{post.id}"
    if not is_meant_for(reader, post.audience) { post.writer = other_writer }
  }

  extra = "review: extra\nfrom: Kim Park\naudience: editors\n| Nobody has repeated any of this.\n"
  (preamble, some(entries)) = changed.text().cut_text("Omar Haddad\n") else panic("Omar is last")
  var text = "{preamble}Omar Haddad\n{extra}{entries}"
  var secrets: List<Text> = ["Ana", "Anita", "Ruiz", "Ben", "Okafor"]
  for at, turn in plan.turns {
    if not is_meant_for(reader, turn.audience) { secrets.append(own_words(at, turn.own_size)) }
  }

  for word in secrets {
    text = text.replace(word, "{word}zz").replace(word.upper_ascii(), "{word.upper_ascii()}ZZ")
  }

  other = reports_of(text)
  expect other.text_for(reader) == reports_on(round).text_for(reader)
}

fn expect_as_modeled(plan: Plan, orders: [Order] = [], topics: [Topic] = []) {
  expect_round_as_modeled(Round(plan).with_subjects(topics).with_rulings(orders))
}

fn expect_round_as_modeled(round: Round) {
  reports = reports_on(round)
  editors = reports.editors.strip_suffix(reports.notices) else panic("the editors have no list")
  expect model.outline(editors) == model.report(round, :editors)
  expect model.outline(reports.reviewers) == model.report(round, :reviewers)
  expect model.outline(reports.authors) == model.report(round, :authors)

  lists = reports.notices.split_text("\n\n").list()
  [reviewers, authors, ..] = lists else panic("there are two lists")
  expect lists.size == 2 or round.posts.any(post => not post.rules.is_empty())
  expect_notices(round, :reviewers, reviewers)
  expect_notices(round, :authors, authors)
}

fn expect_notices(round: Round, reader: Audience, list: Str) {
  [heading, ..] = list.lines() else panic("a list has a heading")
  notices = list.lines()[1..].map(line => Text(line.trim()))
  opening = if notices.is_empty() { "Nothing is withheld" } else { "Withheld" }
  expect heading.starts_with("{opening} from the {reader.name}")
  expect notices.filter(notice => not notice.has('"')) == model.withheld_entries(round, reader)

  cut = notices.filter(notice => notice.has('"')).flat_map(notice => cut_in(round, reader, notice))
  expect cut.sorted() == model.withheld_words(round, reader).sorted()
}

// Checks the line and the original that a notice of a cut gives, and returns its words in the form
// of `model.withheld_words`.
fn cut_in(round: Round, reader: Audience, notice: Str) -> List<Text> {
  [place, excerpt, rest] = notice.split('"').list() else panic("a notice has one excerpt")
  cut = rounds.split(excerpt)
  line = place.trim_prefix("line ").trim_suffix(": ").to_int() else panic("a notice has a line")
  expect rounds.split(round.text().lines()[line - 1]).has(cut[0])

  [_, id, verb, ..] = rounds.split(rest) else panic("a notice has a reason")
  if rest.cut_text("withheld by line ").1?.to_int() is some(ruling) {
    return ["{id} ({round.text().lines()[ruling - 1]}) {cut.join(" ")}"]
  }

  if verb == "pasted" {
    source = round.posts.first_where(post => rest.contains("from {post.kind.name} {post.id},"))
      else panic("a notice names the original")
    expect not is_meant_for(reader, source.audience)
    said = source.subject + source.words() + source.blinded.join([])
    expect cut.all(word => said.any(other => other.equals_no_case_ascii(word)))
  }

  warning = if rest.contains("WARNING") { "warned " } else { "" }
  cut.map(word => "{id} {warning}{if verb == "pasted" { "pasted" } else { "name" }} {word}")
}

test "the reports and the editor's lists are the model's" (plan: Plan) { expect_as_modeled(plan) }

test "with rulings, they're still the model's" (plan: Plan, orders: [Order; 6]) {
  expect_as_modeled(plan, orders)
}

test "with subjects, they're still the model's" (
  plan: Plan,
  orders: [Order; 6],
  topics: [Topic; 4],
) {
  expect_as_modeled(plan, [], topics)
  expect_as_modeled(plan, orders, topics)
}

test "a passage that two subjects and a text share, whoever each of them is for" {
  turn = Turn { kind: each(Kind.comment, :reply), writer: :edith, audience: :editors, own_size: 7 }
  topics = [
    Topic { post: 0, copies: 2, size: each(2, 3, 5, 7) },
    Topic { post: 1, copies: 2, size: each(3, 6) },
  ]
  for one in Audience.all {
    for two in Audience.all {
      for three in Audience.all {
        plan = Plan { turns: [one, two, three].map(audience => Turn { ..turn, audience }) }
        expect_as_modeled(plan, [], topics)
        for verb in Verb.all {
          order = Order { post: 0, verb, front: 0, size: 6, is_on_subject: true }
          expect_as_modeled(plan, [order], topics)
        }
      }
    }
  }
}

test "no report has a subject that wasn't written for it, and no blind one has a name in one" (
  plan: Plan,
  topics: [Topic; 4],
) {
  round = Round(plan).with_subjects(topics)
  reports = reports_on(round)
  for reader in [Audience.reviewers, :authors] {
    text = searchable(reports.text_for(reader))
    allowed = round.posts
      .filter(post => is_meant_for(reader, post.audience))
      .flat_map(post => (post.subject + post.words()).map(word => word.lower_ascii()))
    for word in round.posts.flat_map(post => post.subject.map(typed => typed.lower_ascii())) {
      if model.is_name(word) or not allowed.has(word) { expect not text.contains(word) }
    }
  }
}

test "a ruling of any kind and size, on any of three entries that share a passage" {
  turn = Turn { kind: :comment, writer: :edith, audience: :editors, own_size: each(4, 7) }
  link = each(some(Move.answer(0)), none)
  audience = each(Audience.editors, :reviewers)
  turns: List<Turn> = [
    turn,
    Turn { ..turn, audience, own_size: 0, moves: [:paste(0, none), link, none, none] },
    Turn {
      ..turn,
      audience: :authors,
      own_size: 1,
      moves: [:paste(0, none), :use_alias, none, none],
    },
  ]
  for post in 0..3 {
    for verb in Verb.all {
      for size in 1..=9 {
        order = Order { post, verb, front: size % 2, size }
        expect_as_modeled(Plan { turns }, [order])
        expect_as_modeled(Plan { turns }, [
          order,
          Order { post: 0, verb: :public, front: 0, size: 7 },
        ])
      }
    }
  }
}

test "withheld words reach no blind report, and nor does a whole name" (
  plan: Plan,
  orders: [Order; 6],
) {
  round = Round(plan).with_rulings(orders)
  reports = reports_on(round)
  for report in [reports.reviewers, reports.authors] {
    text = searchable(report.replace(">", " "))
    expect not text.contains(" ana ruiz ") and not text.contains(" ben okafor ")
    for rule in round.posts.flat_map(post => post.rules) {
      if rule.verb != :withhold or rule.words.size < 3 { continue }
      size = min(6, rule.words.size)
      for end in size..=rule.words.size {
        expect not text.contains(" {rule.words[end - size..end].join(" ")} ")
      }
    }
  }
}

// Returns a turn of every kind, by a writer of every role, for every audience.
fn every_turn() -> List<Turn> {
  var turns = List<Turn>()
  for kind in Kind.all {
    for writer in [Writer.edith, :ana, :kim] {
      for audience in Audience.all { turns.push(Turn { kind, writer, audience }) }
    }
  }

  turns
}

// Drawn rounds could miss one combination, so this tries them all.
test "any entry may answer, quote and paste any other, and name a reviewer" {
  opening = Turn { kind: :comment, writer: :omar, audience: :authors, own_size: 1 }
  answer = each(some(Move.answer(1)), none)
  quote = each(some(Move.quote(1)), none)
  moves: [Move?; 4] = [answer, :paste(1, Trim { front: 1, back: 1 }), quote, :mention(:ben)]
  for source in every_turn() {
    for user in every_turn() {
      expect_as_modeled(Plan {
        turns: [opening, Turn { ..source, own_size: 8 }, Turn { ..user, own_size: 1, moves }],
      })
    }
  }
}

test "a passage that three entries share, however they're linked and listed" {
  is_reversed = each(false, true)
  links: [Move?; 5] = [none, :answer(0), :quote(0), :answer(1), :quote(1)]
  turn = Turn { kind: :comment, writer: :edith, audience: :editors }
  second = Turn { ..turn, moves: [:paste(0, none), links[each(0..3)], none, none] }
  third = Turn { ..turn, moves: [:paste(1, none), links[each(0..5)], none, none] }
  for one in Audience.all {
    for two in Audience.all {
      for three in Audience.all {
        turns: List<Turn> = [
          Turn { ..turn, audience: one },
          Turn { ..second, audience: two },
          Turn { ..third, audience: three },
        ]
        expect_as_modeled(Plan { turns, is_reversed })
      }
    }
  }
}

test "a paste of any size, from anywhere in an entry of any size" {
  for own_size in 0..=9 {
    for front in 0..=3 {
      for back in 0..=3 {
        source = Turn { kind: :review, writer: :ana, audience: :editors, own_size }
        moves: [Move?; 4] = [:paste(0, Trim { front, back }), none, none, none]
        user = Turn { kind: :comment, writer: :kim, audience: :authors, own_size: back, moves }
        expect_as_modeled(Plan { turns: [source, user], wrap: front })
      }
    }
  }
}

test "an entry that's only a piece of another, whoever each of them is for" {
  turn = Turn { kind: :comment, writer: :edith, audience: :editors, own_size: 0 }
  link = each(some(Move.answer(0)), none)
  trim = Trim { front: 1, back: each(1..=5) }
  for one in Audience.all {
    for two in Audience.all {
      for three in Audience.all {
        turns: List<Turn> = [
          Turn { ..turn, audience: one, own_size: 8 },
          Turn { ..turn, audience: two, moves: [:paste(0, trim), link, none, none] },
          Turn { ..turn, audience: three, own_size: 1, moves: [:paste(1, none), none, none, none] },
        ]
        expect_as_modeled(Plan { turns })
      }
    }
  }
}

// Returns the authors' copy of `text`, in a round that also has `secret` in a note to the editors.
fn shown_beside_secret(secret: Str, text: Str) -> Text {
  reports = reports_of(
    people + """
      comment: c1
      from: Ana Ruiz
      audience: editors
      | {secret.replace("\n", "\n| ")}
      comment: c2
      from: Edith Moreau
      audience: authors
      | {text.replace("\n", "\n| ")}
      """
  )
  reports.authors.lines()[3..].map(line => line.trim()).join("\n")
}

test "a word that's hyphenated at a line's end doesn't disguise a paste" {
  secret = "I suspect the data were fabricated"
  expect shown_beside_secret(secret, "I suspect the data were fabri-\ncated.") == "[withheld]."
}

test "punctuation inside a word doesn't disguise a paste" {
  expect shown_beside_secret(
    "I don't trust their re-analysis at all",
    "I dont trust their reanalysis at all",
  ) == "[withheld]"
}

// What typing, typesetting or a mail program may put inside a word.
table Break       | typed: Str {
  hyphen          | "-"
  apostrophe      | "\u{2019}"
  period          | "."
  wrapped         | "-\n"
  wrapped_softly  | "\u{ad}\n"
  wrapped_in_mail | "\u{2010}\n> "
  unwrapped       | "- "
}

fn with_breaks(own: [Text], breaks: [Break?]) -> Text {
  List
    .filled_by(own.size, at => "{own[at][..2]}{breaks[at]?.typed else ""}{own[at][2..]}")
    .join(" ")
}

type PassageSize = Int where 3 <= it <= 9

test "a paste is cut whole, whichever words are broken in it or in its original" (
  size: PassageSize,
  in_original: [Break?; 9],
  in_copy: [Break?; 9],
) {
  own = own_words(0, size)
  expect shown_beside_secret(
    with_breaks(own, in_original),
    "See \"{with_breaks(own, in_copy)}\" here.",
  ) == "See \"[withheld]\" here."
}

test "the editor is told once of a paste that has a broken word" {
  reports = reports_of(
    people + """
      comment: c1
      from: Ana Ruiz
      audience: editors
      | I believe that the second author plagiarized the whole of her first chapter.
      comment: c2
      from: Edith Moreau
      audience: reviewers
      | I believe that the second author plagia-
      | rized the whole of her first chapter.
      """
  )
  expect reports.notices.lines().filter(line => line.contains("pasted")) == [
    "  line 11: \"I believe that the second author plagia- rized the whole of her first chapter\""
      + " in c2, pasted from comment c1, which is for editors",
  ]
}

test "a hyphen may still stand for a space" {
  expect shown_beside_secret("Their well known result is false", "Their well-known result is false")
    == "[withheld]"
}

// Adds an entry for the authors, which copies one of the texts in the reviewers' report.
fn with_blinded_copy(take round: Round, pick: Pick, trim: Trim, answers: Pick?) -> Round {
  resolved = bundle.resolve(syntax.parse(round.text()))
  for at, slot in View(resolved, :reviewers, Cuts(resolved).for_reader(:reviewers)).items {
    item = slot else continue
    body = item.pieces.flat_map(piece => if piece is :text(text) { rounds.split(text) } else { [] })
    written = round.order()[at]
    round.posts[written].blinded = [rounds.split(item.subject), body]
  }

  marked = round.posts.flat_map(post => post.blinded).filter(text => text.has("[withheld]"))
  if marked.is_empty() { return round }
  source = marked[pick % marked.size]
  copied = source.last_items(max(source.size - trim.front, 1))
  round.posts.push(Post {
    id: "copy",
    kind: :comment,
    writer: :ben,
    audience: :authors,
    answers: answers.map(parent => parent % round.posts.size),
    lines: [:text(copy copied.first_items(max(copied.size - trim.back, 1)))],
  })

  round
}

test "with a paste from the reviewers' report, they're still the model's" (
  plan: Plan,
  orders: [Order; 6],
  topics: [Topic; 2],
  pick: Pick,
  trim: Trim?,
  answers: Pick?,
) {
  var round = Round(plan).with_subjects(topics)

  // The model doesn't know which words each marker stands for. So it leaves two cases to
  // blinded.tests: a "public:", and a copy from an entry for the authors that has a paste itself.
  for at, edit post in round.posts {
    if at > 0 and post.audience == :authors { post.audience = :reviewers }
    if at > 0 and post.answers is none { post.answers = 0 }
  }

  ruled = round.with_rulings(orders.filter(order => order.verb != :public))
  expect_round_as_modeled(with_blinded_copy(ruled, pick, trim else Trim {}, answers))
}

test "with one subject on many entries, they're still the model's" (
  plan: Plan,
  orders: [Order; 3],
  topic: Topic,
  has_subject: [Bool; 8],
) {
  var round = Round(plan).with_subjects([topic])
  subject = round.posts.flat_map(post => post.subject)
  for at, edit post in round.posts {
    if has_subject[at] { post.subject = subject }
  }

  expect_round_as_modeled(round)
  expect_round_as_modeled(round.with_rulings(orders))
}
