import ./helpers { entry, last_shown }

// Returns whether the authors get the end of an answer to a note for the editors.
fn is_shown(title: Str, note: Str, answer: Str) -> Bool {
  entries = entry("c1", :editors, note) + entry("c2", :authors, "answers: c1\n{answer}")
  not last_shown("title: {title}\neditor: Edith Moreau\n{entries}").ends_with("[withheld]")
}

// Returns whether the words are left as a paste, as withheld words and as a subject.
fn are_within(in_title: Str, typed: Str) -> (Bool, Bool, Bool) {
  (title, passage) = ("{in_title} owl studies", "{typed} owl studies")
  (
    is_shown(title, "| {passage}", "| {passage}"),
    is_shown(title, "withhold: {passage}\n| I run {passage} of my own.", "| {passage}"),
    is_shown(title, "subject: {typed}", "subject: {typed}"),
  )
}

test are_within {
  "long-term", "long-term" => (true, true, true)
  "long-term", "long term" => (false, true, true)
  "long-term", "longterm"  => (false, true, true)
  "long term", "long-term" => (false, false, true)
  "longterm", "long-term"  => (false, false, true)
  "long term", "longterm"  => (false, false, false)
  "longterm", "long term"  => (false, false, false)
}

test has_subject {
  "Urban owls", "OWLS"                       => true
  "Urban owls", "owl"                        => false
  "\u{fdfa}", "\u{627}\u{644}\u{644}\u{647}" => true
}
