import ./syntax

const people = "editor: Edith Moreau\nreviewer: Ana Ruiz\nauthor: Kim Park\n"

fn reports_of(entries: Str) -> Reports { Reports(bundle.resolve(syntax.parse(people + entries))) }

test "a name is cut from the title, the text and quotes of it, and the editor is told" {
  reports = reports_of("""
    title: The Ruiz effect
    review: r1
    from: Ana Ruiz
    audience: authors
    | See Ruiz (2019).
    | Yours, Ana
    | Ruiz.
    comment: c1
    from: Kim Park
    audience: authors
    quote: r1
    | We cite Ruiz.
    """)

  // A label in the gap would tell the authors who wrote the cited paper.
  expect reports.authors == """
    Report for the authors
    Paper: The [withheld] effect

    Review #1 by Reviewer 1, for authors
        See [withheld] (2019).
        Yours, [withheld].

    Comment #2 by Author 1, for authors
        > Review #1 by Reviewer 1:
        > See [withheld] (2019).
        > Yours, [withheld].
        We cite [withheld].

    """
  expect reports.reviewers == reports.authors.replace("for the authors", "for the reviewers")
  expect reports.editors.contains("See Ruiz (2019).")

  warning =
    "WARNING: the authors wrote this and can tell what's missing, so reword it before sending"
  expect reports.notices == """
    Withheld from the reviewers:
      line 4: "Ruiz" in the title, which names a reviewer
      line 8: "Ruiz" in r1, which names a reviewer
      line 9: "Ana Ruiz" in r1, which names a reviewer
      line 15: "Ruiz" in c1, which names a reviewer

    Withheld from the authors:
      line 4: "Ruiz" in the title, which names a reviewer. {warning}
      line 8: "Ruiz" in r1, which names a reviewer
      line 9: "Ana Ruiz" in r1, which names a reviewer
      line 15: "Ruiz" in c1, which names a reviewer. {warning}

    """
}

test "a paste is cut for those who may not read its original, even inside a quote" {
  reports = reports_of("""
    comment: c1
    from: Ana Ruiz
    audience: editors
    | I suspect the data were fabricated.
    comment: c2
    from: Ana Ruiz
    audience: reviewers
    | The second experiment should be dropped entirely.
    comment: c3
    from: Edith Moreau
    audience: authors
    | I hear: "I suspect the data
    | were fabricated". Also, the second experiment should be dropped.
    comment: c4
    from: Edith Moreau
    audience: authors
    quote: c3
    """)
  expect reports.authors == """
    Report for the authors

    Comment #1 by Editor 1, for authors
        I hear: "[withheld]". Also, [withheld].

    Comment #2 by Editor 1, for authors
        > Comment #1 by Editor 1:
        > I hear: "[withheld]". Also, [withheld].

    """
  expect reports.reviewers.count("\"[withheld]\". Also, the second experiment should be") == 2
  expect reports.notices == """
    Withheld from the reviewers:
      line 4: all of comment c1, which is for editors
      line 15: "I suspect the data were fabricated" in c3, pasted from comment c1, which is for editors

    Withheld from the authors:
      line 4: all of comment c1, which is for editors
      line 8: all of comment c2, which is for reviewers
      line 15: "I suspect the data were fabricated" in c3, pasted from comment c1, which is for editors
      line 16: "the second experiment should be dropped" in c3, pasted from comment c2, which is for reviewers

    """
}

// A generated round. Each entry has a sentence that nobody else would write, and may refer to an
// earlier entry or paste all that one says.
type Pick = Int where 0 <= it <= 7
type Move = answer(Pick) | quote(Pick) | paste(Pick) | sign
data Turn { audience: Audience, moves: [Move?; 3] }
type Turns = List<Turn> where it.size <= 8

// The digits are spelled as letters, so that each is part of a word.
fn own_word(turn: Int, at: Int) -> Text { "x{Char(u8('a' + turn))}{Char(u8('a' + at))}x" }
fn own_sentence(turn: Int) -> Text { List.filled_by(6, at => own_word(turn, at)).join(" ") }

fn write_entries(turns: [Turn]) -> List<Text> {
  var entries = List<Text>(), texts = List<Text>()
  for at, turn in turns {
    var answers = "", quotes = "", text = "| {own_sentence(at)}\n"
    for slot in turn.moves {
      match slot else continue {
        :answer(pick) => if at > 0 { answers = "answers: ruiz{pick % at}\n" }
        :quote(pick) => if at > 0 { quotes.add("quote: ruiz{pick % at}\n") }
        :paste(pick) => if at > 0 { text.add(texts[pick % at].upper_ascii()) }
        :sign => text.add("| Ana Ruiz\n")
      }
    }

    header = "comment: ruiz{at}\nfrom: Ana Ruiz\naudience: {turn.audience.name}\n"
    entries.push(header + answers + quotes + text)
    texts.push(text)
  }

  entries
}

table is_meant_for(reader: Audience, audience: Audience) -> Bool {
  :editors   | _          => true
  :reviewers | :reviewers => true
  _          | :authors   => true
  _          | _          => false
}

test "no word reaches a reader that it wasn't written for, and no name" (turns: Turns, flip: Bool) {
  entries = write_entries(turns)
  reports = reports_of((if flip { entries.reversed() } else { entries }).join(""))
  for reader in Audience.all {
    text = reports.text_for(reader).lower_ascii()
    if reader != :editors {
      expect not text.contains("ruiz") and not text.contains("ana")
    }

    for at, turn in turns {
      if is_meant_for(reader, turn.audience) { continue }
      for word_at in 0..6 { expect not text.contains(own_word(at, word_at)) }
    }
  }
}

test "a reader gets every sentence that was written for them, or the editor is told" (
  turns: Turns,
) {
  reports = reports_of(write_entries(turns).join(""))
  is_pasted = turns.any(turn => turn.moves.any(move => move is some(:paste(_))))
  for at, turn in turns {
    for reader in Audience.all {
      if not is_meant_for(reader, turn.audience) { continue }
      if reports.text_for(reader).contains(own_sentence(at)) { continue }
      expect is_pasted and reader != :editors
      (_, some(notices)) = reports.notices.cut_text("from the {reader.name}") else panic("no list")
      for word_at in 0..6 {
        word = own_word(at, word_at)
        expect reports.text_for(reader).contains(word) or notices.contains(word)
      }
    }
  }
}
