import ./audience { Audience }
import ./bundle
import ./reports { Reports }
import ./rounds { Pick, own_words }
import ./syntax

fn entry(id: Str, audience: Audience, rest: Str) -> Text {
  "comment: {id}\nfrom: Tom Berg\naudience: {audience.name}\n{rest}\n"
}

fn reports_of(entries: Str) -> Reports {
  Reports(bundle.resolve(syntax.parse("reviewer: Tom Berg\n{entries}")))
}

// Returns the last subject or line of text in this reader's report.
fn last_shown(entries: Str, reader: Audience = :authors) -> Text {
  reports = reports_of(entries)
  line = reports.text_for(reader).lines().last() else panic("a report has a heading")
  line.trim().trim_prefix("Subject: ")
}

// Each reason for a gap in the reviewers' report.
table Gap    | typed: Str {
  part       | "Tom"
  whole_name | "Tom Berg"
  possessive | "Berg's"
  address    | "tberg@uni.example"
  withheld   | "my lab"
  pasted     | "only for editors"
}

type Gaps = List<Gap?> where 3 <= it.size <= 12
type Relays = List<Pick> where it.size <= 3

// Each relay copies the text from the report into an entry for the authors, and adds a gap to it.
test "nothing of a note reaches the authors by way of the reviewers' report, whatever its gaps" (
  gaps: Gaps,
  is_gap_first: Bool,
  relays: Relays,
  is_subject: [Bool; 2],
) {
  [from, into] =
    is_subject.map(flag => if flag { "subject:" } else { "|" }) else panic("there are two")
  own = own_words(0, gaps.size)
  var parts = List<Text>()
  for at, slot in gaps {
    parts.push(own[at])
    if slot is some(gap) { parts.push(gap.typed) }
  }

  if is_gap_first { parts.reverse() }
  ruling = if gaps.has(:withheld) { "withhold: my lab\n" } else { "" }
  var entries = entry("e", :editors, "| Only for editors.")
    + entry("note", :reviewers, "{ruling}{from} {parts.join(" ")}")
  for at, pick in relays {
    so_far = last_shown(entries, :reviewers)
    left = own.filter(word => so_far.contains(word))
    entries.add(entry("relay{at}", :authors, "withhold: {left[pick % left.size]}\n| {so_far}"))
  }

  copied = "So ({last_shown(entries, :reviewers)}), I hear."
  entries.add(entry("copy", :authors, "{into} {copied}"))
  expect last_shown(entries, :reviewers) == copied
  expect last_shown(entries) == "So ([withheld]), I hear."
}

// Returns the authors' copy of `text`, which comes after these entries.
fn shown_after(entries: Str, text: Str) -> Text {
  last_shown(entries + entry("copy", :authors, "| {text}"))
}

const said = "I think Tom Berg is right about this"
const seen = "I think [withheld] is right about this"

test "a marker is one word, and is cut with its brackets" {
  note = entry("note", :reviewers, "| {said} one too")
  expect shown_after(note, "I think [withheld] is right") == "I think [withheld] is right"
  expect shown_after(note, "So [WITHHELD] is right about this one") == "So [withheld]"
  expect shown_after(note, "So I think [with-\n| held] is right about") == "So [withheld]"
  expect shown_after(entry("note", :reviewers, "| Tom Berg lied"), "[withheld] lied")
    == "[withheld] lied"
}

test "a cut that runs across a quote is two markers" {
  entries = entry("c1", :authors, "") + entry("note", :reviewers, "| Ask Tom\nquote: c1\n| Berg")
  expect shown_after(entries, "Ask [withheld] [withheld].") == "[withheld]."
}

test "an entry that the reviewers don't see has no such form" {
  expect shown_after(entry("note", :editors, "| {said}"), seen) == seen
}

test "the title, a link and a public ruling free the blinded words too" {
  entries = each(
    "title: {said}\n" + entry("note", :reviewers, "| {said}"),
    entry("r1", :authors, "| {said}") + entry("note", :reviewers, "answers: r1\n| {said}"),
    entry("note", :reviewers, "public: {said}\n| Unlike Berg, {said} one too"),
  )
  expect shown_after(entries, seen) == seen
}

test "a blinded passage isn't public if it runs past the ruling, or has a withheld word" {
  note = "public: {said}\n| {said} one too"
  expect shown_after(entry("note", :reviewers, note), "{seen} one") == "I think [withheld]"
  expect shown_after(entry("note", :reviewers, "withhold: Berg\n{note}"), seen) == "[withheld]"
}

test "a blinded form frees nothing that a confidential entry typed itself" {
  note = entry("note", each(Audience.editors, :reviewers), "answers: r1\n| {seen}")
  expect shown_after(entry("r1", :authors, "| {said}") + note, seen) == "[withheld]"
}
