import ./helpers { entry, last_shown, problems, reports_of, withheld_rows }

// After these, the first entry's own lines begin on line 6.
const people = "editor: Edith Moreau\nreviewer: Ana Ruiz\n"

fn places(typed: Str, text: Str) -> Text {
  place([DraftRuling { line: 1, verb: :keep, typed }], text)[0].places
    .map(span => Text(text[span.start..span.end]))
    .join("|")
}

test places {
  "my lab", "In MY\nláb, my-lab and my laboratory" => "MY\nláb|my-lab"
  "(my, lab)", "my lab"                            => "my lab"
  "ha ha", "ha ha, ha"                             => "ha ha|ha, ha"
  "reanalysis", "a re-analysis"                    => ""
  "my lab today", "my lab"                         => ""
  "实验室", "我的实验室很小"                       => "实验室"
}

test "a ruling needs words, and a place in its entry's own text" {
  verb = each(Verb.all).name
  quoted = entry("c2", :editors, "| My lab.")
  expect problems(people + entry("c1", :editors, "{verb}: {each("", "...")}\n| My lab."))
    == ["6: \"{verb}:\" needs at least one word"]
  expect problems(people + entry("c1", :editors, "{verb}: my lab\nquote: c2\n| A lab.") + quoted)
    == ["6: \"my lab\" isn't in the text that this line rules on"]
}

test "a ruling has places in its entry's subject, as well as in its text" {
  verb = each(Verb.all).name
  lines = "{verb}: my lab\nsubject: Owls in my lab\n{verb}: owls\n| My lab has two."
  expect reports_of(people + entry("c1", :editors, lines)).notices.ends_with("""
    Rulings:
      line 6: {verb} "my lab" in c1, at lines 7, 9
      line 8: {verb} "owls" in c1, at line 7

    """)
}

test "a ruling has no place in another entry's subject" {
  text = people
    + entry("c2", :authors, "withhold: my lab\nanswers: c1\nquote: c1")
    + entry("c1", :authors, "subject: My lab")
  expect problems(text) == ["6: \"my lab\" isn't in the text that this line rules on"]
}

test "a ruling goes wherever \"from:\" may" {
  verb = each(Verb.all).name
  other = entry("c2", :editors, "")
  expect problems("{people}comment: c1\n{verb}: lab\nfrom: Ana Ruiz\naudience: editors\n| lab")
    == []
  expect problems(
    people + entry("c1", :editors, "{each("| lab", "quote: c2")}\n{verb}: lab\n| lab") + other
  ) == ["7: \"{verb}:\" comes after the entry's text (is a heading missing?)"]
}

test "only \"keep:\" rules on the title, and only if that has its words" {
  verb = each("withhold", "public")
  expect problems("title: Owls\n{verb}: owls")
    == ["2: \"{verb}:\" has to be inside a review, a comment or a reply"]
  expect problems("keep: owls\ntitle: Owls") == []
  expect problems("keep: owls\n{each("", "title: Bats")}")
    == ["1: \"owls\" isn't in the text that this line rules on"]
}

test "an entry for the authors has nothing to make public" {
  expect problems(people + entry("c1", :authors, "public: fine\n| Fine."))
    == ["6: \"public:\" belongs in the confidential entry, not in one for authors"]
}

test "a ruling's problem is reported along with its entry's" {
  unknown = entry("c1", :editors, "keep: gone\n| Fine.").replace("editors", "panel")
  expect problems(people + unknown).size == 2
}

test "the editors alone get the record, with each line where a place begins" {
  reports = reports_of(
    "{people}keep: OWLS\ntitle: Owls, owls\n"
      + entry("c1", :reviewers, "public: Two,  nests\nkeep: one\n| One, one, two\n| nests. One.")
  )
  expect reports.notices.ends_with("""
    which is for reviewers

    Rulings:
      line 3: keep "OWLS" in the title, at line 4
      line 8: public "Two,  nests" in c1, at line 10
      line 9: keep "one" in c1, at lines 10, 11

    """)
  expect reports.editors.ends_with(reports.notices)
  for report in [reports.reviewers, reports.authors] {
    expect not report.contains("Rulings") and not report.contains("OWLS")
  }
}

// Returns the authors' copy of `text`, after an entry for them whose `place` is withheld.
fn shown_after_ruling(typed: Str, place: Str, text: Str) -> Text {
  ruled = entry("c1", :authors, "withhold: {typed}\n| {place}")
  last_shown(people + ruled + entry("c2", :authors, "answers: c1\n| {text}"))
}

test "six withheld words in a row are secret, or all of a ruling that has three to five" {
  long = "one two three four five six seven"
  expect shown_after_ruling(long, long, "Two three four five six seven eight") == "[withheld] eight"
  expect shown_after_ruling(long, long, "two three four five six") == "two three four five six"
  expect shown_after_ruling("a b c d", long + " a b c d", "b c d, A B C D") == "b c d, [withheld]"
  expect shown_after_ruling("two three", long, long) == long
}

test "a broken word doesn't disguise withheld words, whichever text it's in" {
  (whole, broken) = ("their reanalysis is wrong", "their re-analysis is wrong")
  spaced = "their re analysis is wrong"
  expect shown_after_ruling(whole, whole, broken) == "[withheld]"
  expect shown_after_ruling(broken, spaced, whole) == "[withheld]"
  expect shown_after_ruling(spaced, broken, whole) == "[withheld]"
}

test "withheld words are secret in the entry that the ruled one answers" {
  ruled = entry("c1", :editors, "answers: c2\nwithhold: in my lab\n| Not in my lab.")
  expect last_shown(people + ruled + entry("c2", :authors, "| It works in my lab."))
    == "It works [withheld]."
}

test "a passage within the title is only withheld from its places" {
  text = "title: Owls in noisy cities\n{people}"
    + entry("c1", :authors, "withhold: in noisy cities\n| I live in noisy cities.")
    + entry("c2", :authors, "| Owls do well in noisy cities.")
  expect withheld_rows(text) == ["line 8: \"in noisy cities\" in c1, withheld by line 7"]
  expect reports_of(text).authors.contains("Paper: Owls in noisy cities\n")
}

test "a hyphen in the title doesn't make its words secret" {
  typed = each("long term owl studies", "long-term owl studies", "longterm owl studies")
  text = "title: Long-term owl studies\n{people}"
    + entry("c1", :editors, "withhold: {typed}\n| I run {typed} of my own.")
    + entry("c2", :authors, "| See {typed}.")
  expect last_shown(text) == "See {typed}."
}

test "each ruling has a row for each run that it cuts, after the line's other rows" {
  lines = "withhold: lab\nwithhold: my lab\nwithhold: my\n| My lab, my lab or my lab, says Ruiz."
  expect withheld_rows(people + entry("c1", :authors, lines)) == [
    "line 9: \"Ruiz\" in c1, which names a reviewer",
    "line 9: \"My lab, my lab\" in c1, withheld by line 7",
    "line 9: \"My\" in c1, withheld by line 8",
    "line 9: \"lab\" in c1, withheld by line 6",
    "line 9: \"my\" in c1, withheld by line 8",
    "line 9: \"lab\" in c1, withheld by line 6",
    "line 9: \"my lab\" in c1, withheld by line 7",
    "line 9: \"my\" in c1, withheld by line 8",
    "line 9: \"lab\" in c1, withheld by line 6",
  ]
}

test "a place is cut on both sides of a quote" {
  text = people
    + entry("c1", :authors, "| Fine.")
    + entry("c2", :authors, "withhold: my lab\n| In my\nquote: c1\n| lab too.")
  expect reports_of(text).authors
    .ends_with("In [withheld]\n    > Comment #1 by Editor 1:\n    > Fine.\n    [withheld] too.\n")
}

// Returns the authors' copy of `text`, which has these rulings, when this is the reviewer's name.
fn shown_with(name: Str, ruled: Str, text: Str) -> Text {
  last_shown(
    "editor: Edith Moreau\nreviewer: {name}\n" + entry("c1", :authors, "{ruled}\n| {text}")
  )
}

test "a name's cut is lifted if one place has all of it" {
  expect shown_with("Sarah Field", "keep: field", "Field work by S. Field")
    == "Field work by [withheld]"
  expect shown_with("Sarah Field", "keep: by S Field", "Field work by S. Field")
    == "[withheld] work by S. Field"
  expect shown_with("Sarah Field", "keep: Sarah\nkeep: Field", "Sarah Field") == "[withheld]"
  expect shown_with("Na Li", "keep: LiCl NaCl", "LiCl, NaCl") == "LiCl, NaCl"
  expect shown_with("Na Li", "keep: LiCl\nkeep: NaCl", "LiCl, NaCl") == "[withheld]"
  expect shown_with("Ana Ruiz", "keep: ruiz", "At ruiz@uni.example") == "At [withheld]"
}

test "a place still counts if a shorter one begins inside it" {
  expect shown_with("Sarah Field", "keep: big\nkeep: a big Field", "In a big Field")
    == "In a big Field"
}

test "a name is only kept in the ruling's own text, and in quotes of that" {
  text = "title: Ruiz owls\n{people}"
    + entry("c1", :authors, "keep: Ruiz\n| The Ruiz owl.")
    + entry("c2", :authors, "quote: c1\n| Ask Ruiz.")
  expect withheld_rows(text).map(row => row.cut('"').0.trim()) == ["line 1:", "line 13:"]
  expect reports_of(text).authors.ends_with("> The Ruiz owl.\n    Ask [withheld].\n")
}

test "keeping words lifts no paste, and nothing that's withheld" {
  secret = entry("c1", :editors, "| Ruiz made this up.")
  expect last_shown(
    people + secret + entry("c2", :authors, "keep: Ruiz made this up\n| Ruiz made this up.")
  ) == "[withheld]."
  expect shown_with("Ana Ruiz", "keep: Ruiz owl\nwithhold: Ruiz", "A big Ruiz owl")
    == "A big [withheld] owl"
}

test "a whole name stays cut, however it's joined or broken" {
  typed = each(
    "AnaRuiz",
    "anaruiz",
    "ruizana",
    "AnaMRuiz",
    "ruizana@uni.example",
    "A-na Ruiz",
    "anaruizlab.org",
  )
  expect shown_with("Dr Ana Ruiz", "keep: {typed}", typed) == "[withheld]"
  expect shown_with("Xiaoming Wang", "keep: Wang Xiao-Ming", "Wang Xiao-Ming") == "[withheld]"
  expect shown_with("Ana Maria Ruiz", "keep: AnaMariaRuiz", "AnaMariaRuiz") == "[withheld]"
}

test "a short word that's a name backward can be kept, and so can a login or an alias" {
  expect shown_with("Ke Li", "keep: like", "Like this, or LiKe") == "Like this, or [withheld]"
  expect shown_with("Chris Ross", "keep: Cross", "Cross it") == "Cross it"
  expect shown_with("Ana Ruiz\nalias: Owl Lab", "keep: owl lab", "An owl lab") == "An owl lab"
}

test "a reviewer's first and last words can't be kept together" {
  message = "\"keep:\" can't have both the first and the last word of a reviewer's name"
  typed = each("Ana Ruiz", "RUÍZ and ana", "Sukarno", "王小明")
  reviewers = "reviewer: Dr Ana M. Ruiz Jr\nreviewer: Prof Sukarno\nreviewer: 王小明\n"
  expect problems("title: {typed}\nkeep: {typed}\n{reviewers}") == ["2: {message}"]
  expect problems(
    "editor: Edith Moreau\n{reviewers}" + entry("c1", :editors, "keep: {typed}\n| {typed}")
  ) == ["8: {message}"]
}

test "parts of two names can be kept together, and so can an editor's name" {
  typed = each("Dr Ana M", "Ana Okafor", "Edith Moreau")
  listed = "editor: Edith Moreau\nreviewer: Dr Ana M. Ruiz\nreviewer: Ben Okafor\n"
  expect last_shown(listed + entry("c1", :authors, "keep: {typed}\n| {typed}")) == typed
}

const verdict = "the sample is too small to support it"

// Returns the authors' copy of `text`, after a note to the editors with these lines.
fn shown_after_note(lines: Str, text: Str) -> Text {
  last_shown(people + entry("c1", :editors, lines) + entry("c2", :authors, "| {text}"))
}

test "only a passage that's all within one public ruling is freed" {
  note = "| Frankly {verdict} at all."
  expect shown_after_note("public: {verdict}\n{note}", "So {verdict}.") == "So {verdict}."
  expect shown_after_note("public: {verdict}\n{note}", "{verdict} at") == "the sample is [withheld]"
  expect shown_after_note("public: the sample is too\npublic: small to support it\n{note}", verdict)
    == "[withheld]"
}

test "a public passage may have a broken word" {
  (whole, broken) = ("their reanalysis is wrong", "their re-analysis is wrong")
  expect shown_after_note("public: {broken}\n| {broken}", each(whole, broken)).ends_with("is wrong")
}

test "a public passage is protected by an unrelated entry, but not by one that follows it" {
  ruled = entry("c1", :editors, "public: {verdict}\n| {verdict}")
  letter = entry("c3", :authors, "| {verdict}")
  expect last_shown(people + ruled + entry("c2", :editors, "| {verdict}") + letter) == "[withheld]"

  link = each("answers: c1", "quote: c1")
  expect last_shown(people + ruled + entry("c2", :editors, "{link}\n| {verdict}") + letter)
    == verdict
}

test "a reply can't make public what it repeats from the entry that it answers" {
  text = people
    + entry("c1", :editors, "| {verdict}")
    + entry("c2", :reviewers, "answers: c1\npublic: {verdict}\n| {verdict}")
    + entry("c3", :authors, "| {verdict}")
  expect not reports_of(text).reviewers.contains("sample")
}

test "a few public words of a long entry aren't protected by a short reply that repeats them" {
  text = people
    + entry("c1", :editors, "public: accept this paper\n| All in all, I would accept this paper.")
    + entry("c2", :editors, "answers: c1\n| Accept this paper.")
    + entry("c3", :authors, "| We accept this paper.")
  expect last_shown(text) == "We accept this paper."
}

test "a short entry that's public makes no passage of a longer one" {
  text = people
    + entry("c1", :editors, "public: accept this paper\n| Accept this paper.")
    + entry("c2", :editors, "| All in all, I would accept this paper.")
    + entry("c3", :authors, "| We accept this paper.")
  expect last_shown(text) == "We accept this paper."
}

test "withheld words don't get out in a public passage, however few they are" {
  note = "public: {verdict}\n| {verdict}"
  expect shown_after_note("withhold: is too small\n{note}", verdict)
    == "the sample [withheld] to support it"
  expect shown_after_note("withhold: too small\n{note}", verdict) == "[withheld]"
  expect shown_after_note("withhold: it\n{note}", verdict) == "the sample [withheld]"
  expect shown_after_note("withhold: it\n{note}", "the sample is too small to support")
    == "the sample is too small to support"
}

type End = first | last | neither

table Piece | typed: Str | end: End {
  first     | "Søren"    | :first
  broken    | "SOE-REN"  | :first
  last      | "Ruiz"     | :last
  initial   | "M."       | :neither
  word      | "and"      | :neither
  wrapped   | "or\n|"    | :neither
}

type Pieces = List<Piece> where it.size <= 12

// This looks at what the authors really get.
test "no rulings show a first and a last name within two words, and others are kept" (
  drawn: Pieces,
) {
  // Names that touch are one cut, which a ruling of one word never lifts.
  var pieces = List<Piece>()
  for piece in drawn {
    if piece.end != :neither and pieces.last()?.end != :neither { pieces.push(:word) }
    pieces.push(piece)
  }

  far_apart = "Søren a b c SOE-REN a b c Ruiz a b c"
  text = pieces.map(piece => Text(piece.typed)).join(" ")
  ruled = "keep: Søren\nkeep: soe ren\nkeep: Ruiz"
  report = reports_of(
    "editor: Edith Moreau\nreviewer: Dr Søren Ruiz\n"
      + entry("c1", :authors, "{ruled}\n| {far_apart}\n| {text}")
  ).authors
  (_, some(rest)) = report.cut_text(far_apart) else panic("names that are far apart are kept")
  ends = rest.words()
    .map(word => Piece.all.first_where(piece => piece.typed == word)?.end else End.neither)
  expect not has_close_ends(ends)
  expect rest.contains("[withheld]") == has_close_ends(pieces.map(piece => piece.end))
}

fn has_close_ends(ends: [End]) -> Bool {
  List
    .filled_by(ends.size, at => ends[at..].first_items(4))
    .any(near => near.has(:first) and near.has(:last))
}

test "a first and a last name are both kept if they're two people's, or only one was cut" {
  expect shown_with("Ana Ruiz\nreviewer: Ben Okafor", "keep: Ana\nkeep: Okafor", "Ana or Okafor")
    == "Ana or Okafor"
  expect shown_with("Mark Field", "keep: Field", "mark the Field") == "mark the Field"
}

test "two rulings don't free a whole name in the title either" {
  expect reports_of("title: Ruiz and Ana\nkeep: Ana\nkeep: Ruiz\n{people}").authors
    .contains("Paper: [withheld] and [withheld]\n")
}
