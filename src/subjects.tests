import ./audience { Audience }
import ./helpers { entry, reports_of, withheld_rows }
import ./rounds { own_words }

// After these, the first entry's own lines begin on line 6.
const people = "reviewer: Ana Ruiz\nauthor: Edith Moreau\n"

// Returns the rows for the words that are cut for the authors.
fn cut_rows(entries: Str) -> List<Text> {
  withheld_rows(people + entries).filter(row => row.has('"'))
}

test "a name in a subject is cut apart from one in the text, and the editor is warned" {
  reason = "which names a reviewer. WARNING: the authors wrote this and can tell what's missing, "
    + "so reword it before sending"
  expect cut_rows(entry("c1", :authors, "subject: For Ana\n| Ruiz is right."))
    == ["line 6: \"Ana\" in c1, {reason}", "line 7: \"Ruiz\" in c1, {reason}"]
}

test "a part of a name can be kept in a subject, but only in the ruling's own places" {
  expect cut_rows(entry("c1", :authors, "subject: Ruiz owls\nkeep: Ruiz owls\n| Ruiz says so."))
      .map(row => row.cut(':').0)
    == ["line 8"]
  expect cut_rows(entry("c1", :authors, "subject: Ruiz owls\nkeep: Ruiz says\n| Ruiz says so."))
      .map(row => row.cut(':').0)
    == ["line 6"]
}

test "words that are withheld from a subject are cut from every subject and text" {
  ruled = entry("c1", :editors, "subject: Our re-analysis failed\nwithhold: our re analysis failed")
  other = entry("c2", :authors, "subject: So our reanalysis failed\n| Our re analysis failed.")
  expect cut_rows(ruled + other).filter(row => not row.contains("pasted")) == [
    "line 11: \"our reanalysis failed\" in c2, withheld by line 7",
    "line 12: \"Our re analysis failed\" in c2, withheld by line 7",
  ]
}

const secret = "the data were fabricated"

fn pasted_row(line: Int, excerpt: Str = secret) -> Text {
  "line {line}: \"{excerpt}\" in c2, pasted from comment c1, which is for editors"
}

test "a paste is cut from a subject or a text, whichever of them it came from" {
  (from, into) = (each("subject:", "|"), each("subject:", "|"))
  passage = each(secret, "I suspect that {secret}")
  expect cut_rows(
    entry("c1", :editors, "{from} {passage}") + entry("c2", :authors, "{into} So {passage}?")
  ) == [pasted_row(10, passage)]
}

test "a short subject is a passage beside a long text, and a short text beside a long subject" {
  long = "a few thoughts on the second of these studies"
  note = each("subject: {secret}\n| {long}", "subject: {long}\n| {secret}")
  expect cut_rows(entry("c1", :editors, note) + entry("c2", :authors, "| So {secret}."))
    == [pasted_row(11)]
}

test "a subject of four words makes no passage of four words in its entry's text" {
  note =
    entry("c1", :editors, "subject: One two three four\n| On balance I agree with this, I think.")
  expect reports_of(people + note + entry("c2", :reviewers, "| I agree with this.")).reviewers
    .ends_with("I agree with this.\n")
}

test "a broken word doesn't disguise a pasted subject" {
  broken = "the data were fabri-cated"
  expect cut_rows(
    entry("c1", :editors, "subject: {secret}") + entry("c2", :authors, "subject: Re: {broken}")
  ) == [pasted_row(10, broken)]
}

test "public words stay public when a confidential reply has them in its subject, or repeats one" {
  (first, second) = (each("subject:", "|"), each("subject:", "|"))
  expect cut_rows(
    entry("c1", :authors, "{first} {secret}")
      + entry("c2", :editors, "answers: c1\n{second} {secret}")
  ) == []
}

test "a subject that's within the title is no secret" {
  entries = entry("c1", :editors, "subject: Urban owls sleep")
    + entry("c2", :authors, "subject: Urban owls sleep")
  expect cut_rows("title: How urban owls sleep\n{entries}") == []
}

test "a ruling frees a subject's words, unless some are withheld" {
  note = "subject: {secret}\npublic: {secret}"
  text = each("", "| {secret}")
  letter = entry("c2", :authors, "{each("subject:", "|")} {secret}")
  expect cut_rows(letter + entry("c1", :editors, "{note}\n{text}")) == []
  expect cut_rows(letter + entry("c1", :editors, "{note}\nwithhold: data\n{text}"))
    == [pasted_row(6)]
}

test "a word that may name a reviewer is listed from a subject, by that line alone" {
  entries = entry(
    "c1",
    each(Audience.reviewers, :authors),
    "subject: Ruizian views, by A.R.\n| Anatomy, RUIZIAN",
  )
    + entry("c2", :authors, "answers: c1")
    + entry("c3", :editors, "subject: Ruizian")
    + entry("c4", :authors, "subject: Ruiz owls\nkeep: Ruiz")
  expect reports_of(people + entries).notices.contains("""
    Not withheld, but may name a reviewer:
      lines 6, 7: "Ruizian"
      line 6: "AR"
      line 7: "Anatomy"
      line 19: "Ruiz"

    Rulings:
    """)
}

// Returns the subjects that this reader's report shows.
fn shown(entries: Str, reader: Audience) -> List<Text> {
  reports_of(people + entries)
    .text_for(reader)
    .lines()
    .filter_map(line => line.strip_prefix("Subject: ").map(subject => Text(subject)))
}

test "each reader gets a subject with their own cuts" {
  entries = entry("c1", :reviewers, "subject: {secret}")
    + entry("c2", :authors, "subject: Ruiz says {secret} in my lab\nwithhold: my lab")
  expect shown(entries, :editors) == [secret, "Ruiz says {secret} in my lab"]
  expect shown(entries, :reviewers) == [secret, "[withheld] says {secret} in [withheld]"]
  expect shown(entries, :authors) == ["[withheld] says [withheld] in [withheld]"]
}

test "a quote shows no subject, and passes none on" {
  entries = entry("c1", :authors, "subject: Owls\n| Fine.") + entry("c2", :authors, "quote: c1")
  expect reports_of(people + entries).text_for(each(Audience.all)).count("Owls") == 1
}

test for_answer {
  "Sample size"       => "Re: Sample size"
  "Re: Sample size"   => "Re: Sample size"
  "rE:units"          => "rE:units"
  "RE:"               => "RE:"
  "Re"                => "Re: Re"
  "Results: re: owls" => "Re: Results: re: owls"
  "Re：样本"          => "Re: Re：样本"
}

test "a subject goes down a thread with one \"Re: \", in whatever order it's listed" {
  thread = [
    entry("c1", :authors, "subject: Owls"),
    entry("c2", :authors, "answers: c1"),
    entry("c3", :authors, "answers: c2"),
    entry("c4", :authors, "answers: c3\nsubject: RE: Bats"),
    entry("c5", :authors, "answers: c4\nquote: c1"),
  ]
  expected: List<Text> = ["Owls", "Re: Owls", "Re: Owls", "RE: Bats", "RE: Bats"]
  reader = each(Audience.all)
  expect shown(thread.join(""), reader) == expected
  expect shown(thread.reversed().join(""), reader) == expected.reversed()
}

test "a confidential subject doesn't get out through the answers to it" {
  typed = each("Fraud", "RE: Fraud", "Fraud\npublic: fraud")
  entries = entry("c1", :reviewers, "subject: {typed}")
    + entry("c2", :authors, "answers: c1")
    + entry("c3", :authors, "answers: c2")
  expect shown(entries, :authors) == ["Re: [withheld]", "Re: [withheld]"]
  expect shown(entries, :reviewers).count(subject => subject.ends_with("Fraud")) == 3
}

test "a subject goes by its own entry's audience, even through a confidential answer" {
  entries = entry("c1", :authors, "subject: Owls")
    + entry("c2", :editors, "answers: c1")
    + entry("c3", :authors, "answers: c2")
  expect shown(entries, :authors) == ["Owls", "Re: Owls"]
}

test "a taken subject has the cuts of its own line, whatever the answer's rulings say" {
  entries = entry("c1", :authors, "subject: Ruiz on my lab\nwithhold: my lab")
    + entry("c2", :authors, "answers: c1\nkeep: Ruiz\n| Ruiz")
  expect shown(entries, :authors) == ["[withheld] on [withheld]", "Re: [withheld] on [withheld]"]
}

test "an answer doesn't show whether hidden words begin with \"Re:\"" {
  typed = each("Re: owls", "On owls")
  entries = entry("c1", :authors, "subject: {typed}\nwithhold: {typed}")
    + entry("c2", :authors, "answers: c1")
  expect shown(entries, :authors) == ["[withheld]", "Re: [withheld]"]
}

table Prefix | typed: Str {
  nothing    | ""
  usual      | "Re: "
  close      | "RE:"
  twice      | "re: Re:  "
}

// An entry of a thread, which types the thread's subject, has one of its own, or takes one.
type Heading = typed(Prefix) | other | taken
data Answer { audience: Audience, heading: Heading }
type Answers = List<Answer> where it.size <= 4
type SubjectSize = Int where 1 <= it <= 7

test "an answer that types a confidential subject shows no more of it than one that takes it" (
  size: SubjectSize,
  first: Prefix,
  answers: Answers,
  is_reversed: Bool,
) {
  (audience, reader) =
    each((Audience.editors, Audience.reviewers), (:editors, :authors), (:reviewers, :authors))
  own = own_words(0, size)
  var thread = List.filled(1, entry("c0", audience, "subject: {first.typed}{own.join(" ")}"))
  for at, answer in answers {
    subject = match answer.heading {
      :typed(prefix) => "subject: {prefix.typed}{own.join(", ").upper_ascii()}"
      :other => "subject: Owls"
      :taken => ""
    }

    thread.push(entry("c{at + 1}", answer.audience, "answers: c{at}\n{subject}"))
  }

  if is_reversed { thread.reverse() }
  subjects = shown(thread.join(""), reader).join(" ").lower_ascii()
  for word in own { expect not subjects.contains(word) }
}

// Returns the subject that the authors get for an answer to c1, which comes after these entries.
fn answered(entries: Str, subject: Str, link: Str = "answers: c1") -> Text? {
  shown(entries + entry("last", :authors, "subject: {subject}\n{link}"), :authors)
    .last()
    .map(last => Text(last))
}

test "a subject is typed again even if it's broken, or copied from the reviewers' report" {
  expect answered(entry("c1", :editors, "subject: Re-analysis"), "Re:reanalysis") == "Re:[withheld]"
  expect answered(entry("c1", :reviewers, "subject: Ana Ruiz lied"), "Re: [withheld] lied")
    == "Re: [withheld]"
}

test "a short subject is only pasted whole, into a subject further down its thread of answers" {
  note = entry("c1", :editors, "subject: Suspected fraud")
  expect answered(note, "Suspected fraud", each("", "quote: c1")) == "Suspected fraud"
  for typed in ["Fraud", "Suspected fraud again", "Re Suspected fraud", "Re:"] {
    expect answered(note, typed) == typed
  }

  expect cut_rows(note + entry("c2", :authors, "answers: c1\n| Suspected fraud")) == []
}

test "the title, a link and a public ruling free a subject that's typed again" {
  review = entry("r1", :authors, each("subject: Sample size", "| The sample size is small."))
  entries = each(
    "title: On sample size\n" + entry("c1", :editors, "subject: Sample size"),
    review + entry("c1", :editors, "subject: Sample size\nanswers: r1"),
    review + entry("c1", :editors, "subject: Sample size\nquote: r1"),
    entry("c1", :editors, "subject: Sample size\npublic: sample size"),
  )
  expect answered(entries, "Re: Sample size") == "Re: Sample size"
}

test "a hyphen doesn't make a subject secret if it's within the title" {
  entries = "title: Long term effects\n" + entry("c1", :editors, "subject: Long-term")
  expect answered(entries, "Re: Long-term") == "Re: Long-term"
}

test "a subject isn't freed by a part of it, by an unrelated entry or by a confidential link" {
  subject = "subject: Sample size"
  entries = each(
    entry("c1", :editors, "{subject}\npublic: sample"),
    entry("c1", :editors, "{subject}\npublic: sample size\nwithhold: size"),
    entry("r1", :authors, subject) + entry("c1", :editors, subject),
    entry("c0", :reviewers, "| The sample size is a lie.")
      + entry("c1", :editors, "{subject}\nanswers: c0"),
    entry("c0", :editors, subject)
      + entry("c1", :editors, "{subject}\nanswers: c0\npublic: sample size"),
  )
  expect answered(entries, "Re: Sample size") == "Re: [withheld]"
}
