import ./bundle
import ./helpers { entry }
import ./syntax

// An entry's audience, and its lines after that. Its id is its position in the list.
type Note = (Audience, Text)

// Describes each paste as "entry<source: text".
fn pastes(notes: [Note], title: Str = "") -> List<Text> {
  var text = "title: {title}\neditor: Edith Moreau\n"
  for at, (audience, rest) in notes { text.add(entry("{at}", audience, rest)) }
  round = bundle.resolve(syntax.parse(text))

  var described = List<Text>()
  all = find(round, :apart, Forms(), retyped.find(round, Forms()))
  for at, found in all.bodies {
    for paste in found {
      excerpt = round.entries[at].body.text[paste.span.start..paste.span.end]
      described.push("{at}<{paste.source}: {excerpt}")
    }
  }

  described
}

const secret = "I suspect the data were fabricated"

test "six words in a row are a paste, and five aren't" {
  note: Note = (:editors, "| Frankly, {secret} last year.")
  expect pastes([note, (:authors, "| One says {secret}. Well?")]) == ["1<0: {secret}"]
  expect pastes([note, (:authors, "| Some suspect the data were fabricated.")]) == []
}

test "case, punctuation, line breaks and quotes don't disguise a paste" {
  disguised: Note = (:authors, "| > i SUSPECT,\n|\n| the\nquote: 0\n| *data* were fabri\u{ad}cated")
  expect pastes([(:editors, "| {secret}"), disguised])
    == ["1<0: i SUSPECT,\n\nthe\n*data* were fabri\u{ad}cated"]
}

test "all of a short entry is a paste, from three words up" {
  reply: Note = (:authors, "| They say this is plagiarism, and I agree.")
  expect pastes([(:editors, "| This is plagiarism."), reply]) == ["1<0: this is plagiarism"]
  expect pastes([(:editors, "| I agree."), reply]) == []
}

test "a paste of a paste goes by the first entry's audience" {
  expect pastes([
    (:editors, "| {secret}"),
    (:reviewers, "answers: 0\n| {secret}"),
    (:authors, "answers: 1\n| {secret}"),
  ]) == ["1<0: {secret}", "2<0: {secret}"]
}

test "moving the copy above its original doesn't make it public" {
  link = each("", "answers: 1\n")
  expect pastes([(:authors, "{link}| {secret}"), (:editors, "| {secret}")]) == ["0<1: {secret}"]
}

test "public words stay public when a confidential reply repeats them" {
  expect pastes([
    (:authors, "| {secret}"),
    (:reviewers, each("answers: 0", "quote: 0")),
    (:editors, "answers: 1\n| {secret}"),
    (:authors, "answers: 2\n| {secret}"),
  ]) == []
}

test "a confidential reply to a leak doesn't make the leak public" {
  expect pastes([
    (:editors, "| {secret}"),
    (:authors, "| {secret}"),
    (:editors, "answers: 1\n| {secret}"),
  ]) == ["1<0: {secret}"]
}

test "the title is public" {
  title = "How owls sleep in large noisy cities"
  expect pastes([(:editors, "| {title}"), (:authors, "| {title}")], title) == []
}

test "a short entry that only repeats part of the title is public too" {
  title = "How owls sleep in large noisy cities"
  expect pastes([(:editors, "| Large noisy cities?"), (:authors, "| {title}")], title) == []
}

test "a passage that runs on past the title is a paste, with the title's words in it" {
  title = "How owls sleep in large noisy cities"
  text = "| {title} is stolen"
  expect pastes([(:editors, text), (:authors, text)], title)
    == ["1<0: sleep in large noisy cities is stolen"]
}

test "a short reply to the reviewers isn't a paste of a long note that has its words" {
  note: Note = (:editors, "| On balance I agree with this, but the method is poor.")
  expect pastes([note, (:reviewers, "| I agree with this.")]) == []
}

test "a short entry is kept from the authors, even if it only repeats a longer note" {
  expect pastes([
    (:editors, "| I think this is plagiarism, and must be rejected."),
    (each(Audience.editors, :reviewers), "answers: 0\n| This is plagiarism."),
    (:authors, "answers: 1\n| They say this is plagiarism."),
  ]).any(paste => paste.starts_with("2<") and paste.ends_with(": this is plagiarism"))
}
