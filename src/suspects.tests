// Draws bundles from phrases whose fate was worked out by hand from README.md's rules.
import unicode
import ./audience { Audience }
import ./helpers { Syllables, capitalized, made_up_word, reports_of }
import ./reports { Reports }
import ./rounds { is_meant_for, own_words }
import ./words

const heading = "\nNot withheld, but may name a reviewer:\n"

const people = """
  editor: Edith Moreau
  author: Lee Park
  reviewer: Dr Ana M. Ruíz
  alias: Prof Ольга Иванова
  reviewer: Mark Kim
  reviewer: Chris Ross
  reviewer: Ke Li
  reviewer: Tom Rice

  """

// How a phrase is typed, how a blind report shows it, and the word that it adds to the list. If it
// `needs` an everyday word, it's shown as typed when that's given, and is only listed then.
table Phrase      | typed: Str                | shown: Str                | listed: Str   | needs: Str {
  name            | "Ana Ruiz"                | "[withheld]"              | ""            | ""
  with_initials   | "A. M. Ruiz"              | "[withheld]"              | ""            | ""
  alias           | "Prof Ольга Иванова"      | "[withheld]"              | ""            | ""
  lower_case      | "thanks mark"             | "thanks mark"             | "mark"        | ""
  alias_word      | "иванова"                 | "иванова"                 | "иванова"     | ""
  loud_alias_word | "ИВАНОВА"                 | "ИВАНОВА"                 | "ИВАНОВА"     | ""
  longer          | "Ruizian"                 | "Ruizian"                 | "Ruizian"     | ""
  longer_accented | "RUÍZIAN"                 | "RUÍZIAN"                 | "RUÍZIAN"     | ""
  longer_lower    | "ruizian"                 | "ruizian"                 | ""            | ""
  late_capital    | "kimchI"                  | "kimchI"                  | ""            | ""
  name_at_end     | "Banana"                  | "Banana"                  | ""            | ""
  beside_a_cut    | "Ruiz-Kims"               | "[withheld]-Kims"         | "Kims"        | ""
  site            | "kimresearch.org"         | "kimresearch.org"         | "kimresearch" | ""
  mail            | "office@kimresearch"      | "office@kimresearch"      | "kimresearch" | ""
  path            | "C:/kimresearch"          | "C:/kimresearch"          | "kimresearch" | ""
  script          | "analysis.R"              | "analysis.R"              | ""            | ""
  not_a_site      | "kimresearch. org"        | "kimresearch. org"        | ""            | ""
  cut_site        | "ruiz.kimresearch.org"    | "[withheld]"              | ""            | ""
  titles          | "Dr or Professor"         | "Dr or Professor"         | ""            | ""
  other_people    | "Moreau, Parks, EM, L.P." | "Moreau, Parks, EM, L.P." | ""            | ""
  initials        | "(AR)"                    | "(AR)"                    | "AR"          | ""
  dotted          | "A.R."                    | "A.R."                    | "AR"          | ""
  spaced          | "Á. R."                   | "Á. R."                   | "ÁR"          | ""
  all_initials    | "A. M. R."                | "A. M. R."                | "AMR"         | ""
  second_initials | "M.K"                     | "M.K"                     | "MK"          | ""
  small_initials  | "Ar, ar, a.r."            | "Ar, ar, a.r."            | ""            | ""
  lone_initials   | "A, R and M"              | "A, R and M"              | ""            | ""
  some_initials   | "AM, RA, DAR, ОИ"         | "AM, RA, DAR, ОИ"         | ""            | ""
  longer_initials | "U.A.R."                  | "U.A.R."                  | ""            | ""
  login           | "cross-validation"        | "[withheld]-validation"   | "cross"       | "cross"
  reversed        | "like"                    | "[withheld]"              | "like"        | "like"
  family_name     | "rícé"                    | "[withheld]"              | "rícé"        | "rice"
  after_initial   | "T. rice"                 | "[withheld]"              | "rice"        | "rice"
  no_name         | "Owl"                     | "Owl"                     | "Owl"         | "owl"
  begins_so       | "Owlet, owl.org"          | "Owlet, owl.org"          | "owl"         | "owl"
  capital         | "Cross, LIKE, ricE"       | "[withheld]"              | ""            | ""
  run_together    | "riceField"               | "[withheld]"              | ""            | ""
  in_address      | "like@uni.example"        | "[withheld]"              | ""            | ""
  in_script       | "cross.R"                 | "[withheld]"              | ""            | ""
  in_name         | "tom rice"                | "[withheld]"              | ""            | ""
  in_broken_name  | "li-ke"                   | "[withheld]"              | ""            | ""
}

type Everyday = cross | like | rice | owl | absent

// A line may also be in an entry of its own, which makes one of the two a paste.
data Line { first: Phrase, second: Phrase?, also_for: Audience? = none }
type Lines = List<Line> where it.size <= 3

data Note { audience: Audience, lines: Lines, quotes_last: Bool = false }
type Notes = List<Note> where it.size <= 4

fn Line.phrases(self) -> List<Phrase> {
  if @second is some(second) { [@first, second] } else { [@first] }
}

// Surrounds the phrases with words that no other line has.
fn Line.text(self, id: Int, spell: fn(Phrase) -> Text) -> Text {
  var parts = own_words(id, 7)
  for at, phrase in @phrases() { parts.insert(2 * at + 1, spell(phrase)) }
  parts.join(" ")
}

// A line of text that's been written, with the narrowest audience of any entry that has it.
data Written { number: Int, line: Line, id: Int, audience: Audience }

type Sample { everyday: List<Everyday>, text: Text, written: List<Written> = [] }

fn Sample.frees(self, phrase: Phrase) -> Bool { @everyday.any(word => word.name == phrase.needs) }

fn Sample.shown(self, phrase: Phrase) -> Text {
  if @frees(phrase) { phrase.typed } else { phrase.shown }
}

fn Sample.lists(self, phrase: Phrase) -> Bool {
  phrase.listed != "" and (phrase.needs == "" or @frees(phrase))
}

fn Sample.add(edit self, prefix: Str, line: Line, id: Int, audience: Audience) {
  @text.add("{prefix}{line.text(id, phrase => phrase.typed)}\n")
  @written.push(Written { number: @text.count("\n"), line, id, audience })
}

fn Sample.begin(edit self, id: Str, audience: Audience) {
  @text.add("comment: {id}\nfrom: Edith Moreau\naudience: {audience.name}\n")
}

fn Sample.new(title: Phrase?, notes: Notes, everyday: [Everyday]) -> Sample {
  var sample = Sample { everyday, text: people }, id = 0
  for word in everyday { sample.text.add("everyday: {word.name.upper_ascii()}\n") }
  if title is some(first) {
    sample.add("title: ", Line { first, second: none }, id, :authors)
  }

  for at, note in notes {
    sample.begin("n{at}", note.audience)
    if note.quotes_last and at > 0 { sample.text.add("quote: n{at - 1}\n") }
    for line in note.lines {
      id += 1
      is_pasted = line.also_for is some(other) and not is_meant_for(note.audience, other)
      sample.add(
        "| ",
        line,
        id,
        if is_pasted { line.also_for else :editors } else { note.audience },
      )
    }
  }

  for original in copy sample.written {
    other = original.line.also_for else continue
    sample.begin("copy{original.id}", other)
    sample.add("| ", original.line, original.id, original.audience)
  }

  sample
}

fn plain(word: Str) -> Text {
  unicode.lower(word).replace("á", "a").replace("é", "e").replace("í", "i")
}

fn Sample.list(self) -> Text {
  var places = List<(Text, Int)>()
  for written in @written.filter(each_line => each_line.audience != :editors) {
    for phrase in written.line.phrases() {
      if @lists(phrase) { places.push((phrase.listed, written.number)) }
    }
  }

  var rows = ""
  for at, (word, _) in places {
    if places[..at].any(earlier => plain(earlier.0) == plain(word)) { continue }
    var lines = places.filter(place => plain(place.0) == plain(word)).map(place => "{place.1}")
    lines.dedup()
    rows.add("  {if lines.size == 1 { "line" } else { "lines" }} {lines.join(", ")}: \"{word}\"\n")
  }

  if rows.is_empty() { "" } else { heading + rows }
}

// Returns what follows the reviewers' and the authors' lists of what was withheld.
fn list_in(reports: Reports) -> Text {
  (_, some(authors)) = reports.notices.cut_text("\n\n") else panic("there are two lists")
  (_, some(rest)) = authors.cut_text("\n\n") else return ""
  "\n{rest}"
}

fn expect_as_worked_out(sample: Sample) {
  reports = reports_of(sample.text)
  expect list_in(reports) == sample.list()
  expect reports.editors.ends_with(reports.notices)
  for reader in [Audience.reviewers, :authors] {
    report = reports.text_for(reader)
    expect not report.contains(heading.trim())
    for written in sample.written {
      shown = written.line.text(written.id, phrase => sample.shown(phrase))
      expect report.contains(shown) == is_meant_for(reader, written.audience)
    }
  }
}

test "each phrase is cut, listed or left, whoever it's written for and pasted from" {
  audience = each(Audience.all)
  also_for = each(none, some(Audience.editors), some(Audience.reviewers))
  everyday = Everyday.all[..each(0, Everyday.all.size)]
  for first in Phrase.all {
    note = Note { audience, lines: [Line { first, second: none, also_for }] }
    expect_as_worked_out(Sample(none, [note], everyday))
    expect_as_worked_out(Sample(first, [note], everyday))
  }
}

test "the list has the words and lines that were worked out, in order" (
  title: Phrase?,
  notes: Notes,
  everyday: List<Everyday>,
) {
  expect_as_worked_out(Sample(title, notes, everyday))
}

// Returns the reports of a bundle whose only entry is for the authors.
fn review_after(preamble: Str, text: Str) -> Reports {
  reports_of("""
    {preamble}
    review: r1
    from: Edith Moreau
    audience: authors
    | {text.replace("\n", "\n| ")}
    """)
}

table Piece | typed: Str {
  will      | "will"
  long      | "long"
  loud      | "LONG"
  owl       | "owl"
  accented  | "Ówl"
  lab       | "la\u{ad}b"
  initial   | "W"
  number    | "42"
  other     | "nest"
  unspaced  | "王"
}

table Gap | typed: Str {
  space   | " "
  nothing | ""
  hyphen  | "-"
  dot     | "."
  at_sign | "@"
  wrap    | "\n"
}

// This looks at what the authors really get, and knows nothing of what's cut or why.
test "no name word or everyday word reaches the authors unlisted" (
  pieces: List<(Piece, Gap)>,
  everyday: List<Piece>,
) {
  text = pieces.map(((piece, gap)) => piece.typed + gap.typed).join("")
  given = everyday.map(piece => "\neveryday: {piece.typed}").join("")
  reports =
    review_after("editor: Edith Moreau\nreviewer: Will Long\nalias: Owl Lab 42{given}", text)
  listed = list_in(reports).lines().filter_map(row => row.split('"').get(1)).flat_map(words.split)
  for word in words.split(reports.authors) {
    if word.key is "will" | "long" | "owl" | "lab" | "42"
        or everyday.any(piece => words.key(piece.typed) == word.key) {
      expect listed.any(row => row.key == word.key)
    }
  }
}

test "any word that's cut as a name can be put back, and only where it may be an ordinary word" (
  drawn: [Syllables; 3],
) {
  [given, family, alias] = drawn.map(part => made_up_word(part)) else panic("there are three")
  preamble = "editor: Edith Moreau\nreviewer: {given} {family}\nalias: {alias}"
  var forms: List<Text> = [given, family, alias, family + given, "dr{family}", "{given}lab"]
  if family.size >= 4 { forms.push(given[..1] + family) }
  for word in forms {
    with_line = "everyday: {word}\n{preamble}"
    plain_use = "Some {word}-like thing"
    expect review_after(preamble, plain_use).authors.contains("Some [withheld]-like thing")
    freed = review_after(with_line, plain_use)
    expect freed.authors.contains(plain_use) and freed.reviewers.contains(plain_use)
    expect list_in(freed) == "{heading}  line 8: \"{word}\"\n"

    for use in [capitalized(word), "{word}@uni.example", "/home/{word}", "{given}\n{family}"] {
      kept = review_after(with_line, "Ask {use} now")
      expect kept.authors == review_after(preamble, "Ask {use} now").authors
      expect list_in(kept) == ""
    }
  }
}

// Returns the list's rows for a text that begins on line 6, without their indentation.
fn rows_for(name: Str, text: Str) -> Text {
  reports = review_after("editor: Edith Moreau\nreviewer: {name}", text)
  list_in(reports).trim_prefix(heading).lines().map(row => row.trim()).join("; ")
}

test rows_for {
  "Ana Ruiz", "See Table B. A.R."         => `line 6: "AR"`
  "Ana Ruiz", "See Table B.\nA.\u{a0}R."  => `line 7: "AR"`
  "Ana Ruiz", "Yours, A.\nR."             => `line 6: "AR"`
  "Ana Ruiz", "A. R. I agree, AR, A.R."   => `line 6: "AR"`
  "Ana Ruiz", "J. A. R. Smith or A.R.M."  => ""
  "Ana Ruiz", "Plan A. R is slow, as A R" => ""
  "Ana Ruiz", "Ruiz, A.R."                => ""
  "Ana Ruiz", "Anatomy, A.R. Ruizian\nAR" => `line 6: "Anatomy"; lines 6, 7: "AR"; line 6: "Ruizian"`
  "Dr Ruiz", "R, R. or DR"                => ""
  "Dan Ross Jr", "DR, not DJ or DRJ"      => `line 6: "DR"`
  "Jean-Luc Roux", "J.L. R. or JR"        => `line 6: "JLR"; line 6: "JR"`
  "Jun Li 李俊", "JL"                     => `line 6: "JL"`
  "Þóra Ærø", "Þ.Æ."                      => `line 6: "ÞÆ"`
  "Džemal Ek", "ǅemalov"                  => `line 6: "ǅemalov"`
  "王 小明", "小 明白 王国"               => ""
}
