// Lists, for the editor, the words that aren't cut but may name a reviewer.
import unicode
import ./bundle { Bundle }
import ./cuts { Cut, Cuts }
import ./names
import ./view
import ./words { Span, Word }

// The keys to look for.
type Watchlist { name_words: Set<Text> = Set(), initials: Set<Text> = Set() }

fn Watchlist.new(round: Bundle) -> Watchlist {
  var watchlist = Watchlist {}
  for person in round.people {
    if person.role != :reviewer { continue }
    watchlist.name_words.extend(name_words(person.name))
    for alias in person.aliases { watchlist.name_words.extend(name_words(alias)) }
    watchlist.initials.extend(initials_of(person.name))
  }

  watchlist
}

fn name_words(name: Str) -> List<Text> {
  words.split(name).filter(word => names.is_name_word(word)).map(word => word.key)
}

// Returns the initials of the name's first and last words, and those of all its words.
fn initials_of(name: Str) -> List<Text> {
  letters = words.split(name)
    .filter(word => not names.is_title(word))
    .map(word => Text(unicode.first_graphemes(word.typed(name), 1)))
    .filter(letter => is_in_capitals(unicode.upper(letter)))
    .map(letter => words.key(letter))
  [first, .., last] = letters else return []
  [first + last, letters.join("")]
}

fn begins_with_capital(typed: Str) -> Bool {
  typed.decode_char(0) is some((first, _)) and words.is_capital(first)
}

fn is_in_capitals(typed: Str) -> Bool {
  begins_with_capital(typed) and not typed.chars.any(c => unicode.is_lower(c))
}

// A place where a text has a word that's to be listed.
data Suspect { start: Size, key: Text, spelling: Text }

// Returns the suspects in what's left of the text after these cuts, in order.
fn Watchlist.find(self, text: Str, made: [Cut]) -> List<Suspect> {
  all_words = words.split(text)
  is_hidden = view.hidden_bytes(text, made)
  in_address = names.flag_addresses(text, all_words)
  var found = List<Suspect>(), capitals = List<Word>()
  for at, word in all_words {
    if not is_hidden[word.span.start..word.span.end].has(false) { continue }
    typed = word.typed(text)
    if @is_suspect(word.key, typed, in_address[at]) {
      found.push(Suspect { start: word.span.start, key: word.key, spelling: typed })
    }

    if is_in_capitals(typed) and unicode.grapheme_count(typed) == 1 { capitals.push(word) }
  }

  for spacing in Spacing.all { found.append(@dotted_initials(text, capitals, spacing)) }
  found.sorted_by(suspect => suspect.start)
}

fn Watchlist.is_suspect(self, key: Str, typed: Str, is_in_address: Bool) -> Bool {
  @name_words.has(key)
    or ((is_in_address or begins_with_capital(typed))
      and @name_words.any(name => key.starts_with(name)))
    or (is_in_capitals(typed) and @initials.has(key))
}

// What may follow each dot in a word like "A. R.". A dot may also end a sentence, so the text is
// read each way. That finds the signature in "Table B. A.R.", but nothing in "U.A.R.".
type Spacing = nothing | spaces | line_breaks

// Reads each run of these single capitals as one word, and returns those that are initials.
fn Watchlist.dotted_initials(self, text: Str, capitals: [Word], spacing: Spacing) -> List<Suspect> {
  var found = List<Suspect>(), start = 0
  for at, letter in capitals {
    if capitals.get(at + 1) is some(next) and are_joined(text, letter.span, next.span, spacing) {
      continue
    }

    run = capitals[start..at + 1]
    key = run.map(word => word.key).join("")
    if @initials.has(key) {
      spelling = run.map(word => Text(word.typed(text))).join("")
      found.push(Suspect { start: run[0].span.start, key, spelling })
    }

    start = at + 1
  }

  found
}

// After a space, a letter needs a dot of its own, since "A. R. I agree" has only two initials.
fn are_joined(text: Str, letter: Span, next: Span, spacing: Spacing) -> Bool {
  gap = text[letter.end..next.start].strip_prefix(".") else return false
  if gap.is_empty() { return true }
  if not unicode.trim(gap).is_empty() or not text[next.end..].starts_with(".") { return false }
  match spacing {
    :nothing => false
    :spaces => not gap.has('\n')
    :line_breaks => true
  }
}

data Row { spelling: Text, lines: List<Int> = [] }

fn Row.text(self) -> Text {
  noun = if @lines.size == 1 { "line" } else { "lines" }
  "  {noun} {@lines.map(line => "{line}").join(", ")}: \"{@spelling}\"\n"
}

// The rows by their words' keys, in the order of their first places.
type Rows = Map<Text, Row>

fn add_place(edit rows: Rows, suspect: Suspect, line: Int) {
  edit row = rows.get_or_insert(suspect.key, Row { spelling: suspect.spelling })
  if row.lines.last() != line { row.lines.push(line) }
}

// The reviewers get all the text that the authors do, so theirs is all there is to search.
fn find_rows(round: Bundle, all_cuts: Cuts) -> Rows {
  made = all_cuts.for_reader(:reviewers)
  watchlist = Watchlist(round)
  var rows = Rows()
  if round.title is some(title) {
    for suspect in watchlist.find(title.value, made.title) {
      add_place(edit rows, suspect, title.line)
    }
  }

  for at, entry in round.entries {
    if entry.audience == :editors { continue }
    for suspect in watchlist.find(entry.body.text, made.entries[at]) {
      add_place(edit rows, suspect, entry.body.line_at(suspect.start))
    }
  }

  rows
}

// Returns the list after a blank line, or nothing if it has no rows.
pub fn render(round: Bundle, all_cuts: Cuts) -> Text {
  rows = find_rows(round, all_cuts)
  if rows.is_empty() { return "" }
  var text = "\nNot withheld, but may name a reviewer:\n"
  for _, row in rows { text.add(row.text()) }
  text
}
