import ./audience { Audience }
import ./helpers { entry, last_shown }
import ./rounds { Pick, own_words }

const people = "editor: Edith Moreau\nreviewer: Tom Berg\n"

// Each reason for a gap in the reviewers' report.
table Gap    | typed: Str {
  part       | "Tom"
  whole_name | "Tom Berg"
  possessive | "Berg's"
  address    | "tberg@uni.example"
  withheld   | "my lab"
  pasted     | "only for editors"
}

type Gaps = List<Gap?> where 3 <= it.size <= 12
type Relays = List<Pick> where it.size <= 3

// Returns the last subject or line of text in this reader's report.
fn last_words(text: Str, reader: Audience) -> Text {
  last_shown(text, reader).trim_prefix("Subject: ")
}

// Each relay copies the text from the report into an entry for the authors, and adds a gap to it.
test "nothing of a note reaches the authors by way of the reviewers' report, whatever its gaps" (
  gaps: Gaps,
  is_gap_first: Bool,
  relays: Relays,
  is_subject: [Bool; 2],
) {
  [from, into] =
    is_subject.map(flag => if flag { "subject:" } else { "|" }) else panic("there are two")
  own = own_words(0, gaps.size)
  var parts = List<Text>()
  for at, slot in gaps {
    parts.push(own[at])
    if slot is some(gap) { parts.push(gap.typed) }
  }

  if is_gap_first { parts.reverse() }
  ruling = if gaps.has(:withheld) { "withhold: my lab\n" } else { "" }
  var text = people
    + entry("e", :editors, "| Only for editors.")
    + entry("note", :reviewers, "{ruling}{from} {parts.join(" ")}")
  for at, pick in relays {
    so_far = last_words(text, :reviewers)
    left = own.filter(word => so_far.contains(word))
    text.add(entry("relay{at}", :authors, "withhold: {left[pick % left.size]}\n| {so_far}"))
  }

  copied = "So ({last_words(text, :reviewers)}), I hear."
  text.add(entry("copy", :authors, "{into} {copied}"))
  expect last_words(text, :reviewers) == copied
  expect last_words(text, :authors) == "So ([withheld]), I hear."
}

// Returns the authors' copy of `text`, which comes after these entries.
fn shown_after_entries(entries: Str, text: Str) -> Text {
  last_shown(people + entries + entry("copy", :authors, "| {text}"))
}

const said = "I think Tom Berg is right about this"
const seen = "I think [withheld] is right about this"

test "a marker is one word, and is cut with its brackets" {
  note = entry("note", :reviewers, "| {said} one too")
  expect shown_after_entries(note, "I think [withheld] is right") == "I think [withheld] is right"
  expect shown_after_entries(note, "So [WITHHELD] is right about this one") == "So [withheld]"
  expect shown_after_entries(note, "So I think [with-\n| held] is right about") == "So [withheld]"
  expect shown_after_entries(entry("note", :reviewers, "| Tom Berg lied"), "[withheld] lied")
    == "[withheld] lied"
}

test "a cut that runs across a quote is two markers" {
  entries = entry("c1", :authors, "") + entry("note", :reviewers, "| Ask Tom\nquote: c1\n| Berg")
  expect shown_after_entries(entries, "Ask [withheld] [withheld].") == "[withheld]."
}

test "an entry that the reviewers don't see has no such form" {
  expect shown_after_entries(entry("note", :editors, "| {said}"), seen) == seen
}

test "the title, a link and a public ruling free the blinded words too" {
  entries = each(
    "title: {said}\n" + entry("note", :reviewers, "| {said}"),
    entry("r1", :authors, "| {said}") + entry("note", :reviewers, "answers: r1\n| {said}"),
    entry("note", :reviewers, "public: {said}\n| Unlike Berg, {said} one too"),
  )
  expect shown_after_entries(entries, seen) == seen
}

test "a blinded passage isn't public if it runs past the ruling, or has a withheld word" {
  note = "public: {said}\n| {said} one too"
  expect shown_after_entries(entry("note", :reviewers, note), "{seen} one") == "I think [withheld]"
  expect shown_after_entries(entry("note", :reviewers, "withhold: Berg\n{note}"), seen)
    == "[withheld]"
}

test "a blinded form frees nothing that a confidential entry typed itself" {
  note = entry("note", each(Audience.editors, :reviewers), "answers: r1\n| {seen}")
  expect shown_after_entries(entry("r1", :authors, "| {said}") + note, seen) == "[withheld]"
}
