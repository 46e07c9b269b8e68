import ./bundle
import ./syntax

// An entry whose id is its position in the list. `rest` is its lines after the audience.
fn entry(audience: Audience, rest: Str) -> Text { "from: Ed\naudience: {audience.name}\n{rest}\n" }

// Describes each paste as "entry<source: text".
fn pastes(entries: [Text], title: Str = "") -> List<Text> {
  var text = "title: {title}\neditor: Ed\n"
  for at, lines in entries { text.add("comment: {at}\n{lines}") }
  round = bundle.resolve(syntax.parse(text))

  var described = List<Text>()
  all = find(round, :apart, Forms(), retyped.find(round, Forms()))
  for at, found in all.bodies {
    for paste in found {
      excerpt = round.entries[at].body.text[paste.span.start..paste.span.end]
      described.push("{at}<{paste.source}: {excerpt}")
    }
  }

  described
}

const secret = "I suspect the data were fabricated"

test "six words in a row are a paste, and five aren't" {
  note = entry(:editors, "| Frankly, {secret} last year.")
  expect pastes([note, entry(:authors, "| One says {secret}. Well?")]) == ["1<0: {secret}"]
  expect pastes([note, entry(:authors, "| Some suspect the data were fabricated.")]) == []
}

test "case, punctuation, line breaks and quotes don't disguise a paste" {
  disguised = entry(:authors, "| > i SUSPECT,\n|\n| the\nquote: 0\n| *data* were fabri\u{ad}cated")
  expect pastes([entry(:editors, "| {secret}"), disguised])
    == ["1<0: i SUSPECT,\n\nthe\n*data* were fabri\u{ad}cated"]
}

test "all of a short entry is a paste, from three words up" {
  reply = entry(:authors, "| They say this is plagiarism, and I agree.")
  expect pastes([entry(:editors, "| This is plagiarism."), reply]) == ["1<0: this is plagiarism"]
  expect pastes([entry(:editors, "| I agree."), reply]) == []
}

test "a paste of a paste goes by the first entry's audience" {
  expect pastes([
    entry(:editors, "| {secret}"),
    entry(:reviewers, "answers: 0\n| {secret}"),
    entry(:authors, "answers: 1\n| {secret}"),
  ]) == ["1<0: {secret}", "2<0: {secret}"]
}

test "moving the copy above its original doesn't make it public" {
  link = each("", "answers: 1\n")
  expect pastes([entry(:authors, "{link}| {secret}"), entry(:editors, "| {secret}")])
    == ["0<1: {secret}"]
}

test "public words stay public when a confidential reply repeats them" {
  expect pastes([
    entry(:authors, "| {secret}"),
    entry(:reviewers, each("answers: 0", "quote: 0")),
    entry(:editors, "answers: 1\n| {secret}"),
    entry(:authors, "answers: 2\n| {secret}"),
  ]) == []
}

test "a confidential reply to a leak doesn't make the leak public" {
  expect pastes([
    entry(:editors, "| {secret}"),
    entry(:authors, "| {secret}"),
    entry(:editors, "answers: 1\n| {secret}"),
  ]) == ["1<0: {secret}"]
}

test "the title is public" {
  title = "How owls sleep in large noisy cities"
  expect pastes([entry(:editors, "| {title}"), entry(:authors, "| {title}")], title) == []
}

test "a short entry that only repeats part of the title is public too" {
  title = "How owls sleep in large noisy cities"
  expect pastes([entry(:editors, "| Large noisy cities?"), entry(:authors, "| {title}")], title)
    == []
}

test "a passage that runs on past the title is a paste, with the title's words in it" {
  title = "How owls sleep in large noisy cities"
  text = "| {title} is stolen"
  expect pastes([entry(:editors, text), entry(:authors, text)], title)
    == ["1<0: sleep in large noisy cities is stolen"]
}

test "a short reply to the reviewers isn't a paste of a long note that has its words" {
  note = entry(:editors, "| On balance I agree with this, but the method is poor.")
  expect pastes([note, entry(:reviewers, "| I agree with this.")]) == []
}

test "a short entry is kept from the authors, even if it only repeats a longer note" {
  expect pastes([
    entry(:editors, "| I think this is plagiarism, and must be rejected."),
    entry(each(Audience.editors, :reviewers), "answers: 0\n| This is plagiarism."),
    entry(:authors, "answers: 1\n| They say this is plagiarism."),
  ]).any(paste => paste.starts_with("2<") and paste.ends_with(": this is plagiarism"))
}
