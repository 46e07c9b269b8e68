// Lists, for the editor, the words that aren't cut but may name a reviewer.
import unicode
import ./addresses
import ./audience { Audience }
import ./bundle { Bundle, Prose }
import ./cuts { Cut, Cuts }
import ./notices
import ./sections { Section }
import ./spellings
import ./syntax { Person }
import ./umlauts { NameSet }
import ./view
import ./words { Span, Word }

// The key is that of a word in a reviewer's name or alias.
spec fn is_name_key(people: [Person], key: Str) -> Bool {
  any person in people {
    person.role == :reviewer
      and (has_name_word(person.name, key)
        or any alias in person.aliases { has_name_word(alias, key) })
  }
}

spec fn has_name_word(name: Str, key: Str) -> Bool {
  any word in words.split(name) { spellings.is_proper(word) and word.key == key }
}

// The word mustn't pass in silence, and these cuts leave some of it.
spec fn needs_row(round: Bundle, text: Str, made: [Cut], word: Word) -> Bool {
  (is_name_key(round.people, word.key) or round.everyday.has(word.key))
    and view.is_left(text, made, word.span)
}

// The words to look for.
type Watchlist {
  name_words: NameSet = NameSet(),
  everyday: Set<Text>,
  initials: NameSet = NameSet(),
}

fn Watchlist.new(round: Bundle) -> Watchlist {
  claim every key: Text {
    if is_name_key(round.people, key) { result.name_words.keys.has(key) }
  }

  claim identical(result.everyday, round.everyday)

  var watchlist = Watchlist { everyday: round.everyday }
  for person in round.people {
    if person.role != :reviewer { continue }
    add_name_words(edit watchlist.name_words, person.name)
    for alias in person.aliases { add_name_words(edit watchlist.name_words, alias) }
    for initials in initials_of(person.name) { watchlist.initials.add(initials) }
  }

  watchlist
}

fn add_name_words(edit found: NameSet, name: Str) {
  claim every key: Text {
    found.keys.has(key) == ((old found).keys.has(key) or has_name_word(name, key))
  }

  for word in words.split(name) {
    if spellings.is_name_word(word) { found.add(word) }
  }
}

// Returns the initials of the name's first and last words, and those of all its words.
fn initials_of(name: Str) -> List<Word> {
  letters = words.split(name)
    .filter(word => not spellings.is_title(word))
    .map(word => Text(unicode.first_graphemes(word.typed(name), 1)))
    .filter(letter => is_in_capitals(unicode.upper(letter)))
    .map(letter => words.word(letter, 0, letter.size))
  [first, .., last] = letters else return []
  [words.join([first, last]), words.join(letters)]
}

fn begins_with_capital(typed: Str) -> Bool {
  typed.decode_char(0) is some((first, _)) and words.is_capital(first)
}

fn is_in_capitals(typed: Str) -> Bool {
  begins_with_capital(typed) and not typed.chars.any(c => unicode.is_lower(c))
}

// A place where a text has a word that's to be listed.
data Suspect { start: Size, key: Text, spelling: Text }

// Returns the suspects in what's left of the text after these cuts, in order.
fn Watchlist.find(self, text: Str, made: [Cut]) -> List<Suspect> {
  claim every word in words.split(text) {
    if (@name_words.keys.has(word.key) or @everyday.has(word.key))
        and view.is_left(text, made, word.span) {
      any suspect in result { suspect.key == word.key and suspect.start == word.span.start }
    }
  }

  all_words = words.split(text)
  is_hidden = view.hidden_bytes(text, made)
  in_address = addresses.flag_words(text, all_words, :listing)
  var found = List<Suspect>(), capitals = List<Word>()
  for at, word in all_words {
    if not is_hidden[word.span.start..word.span.end].has(false) { continue }
    typed = word.typed(text)
    if @is_suspect(word, typed, in_address[at]) {
      found.push(Suspect { start: word.span.start, key: word.key, spelling: typed })
    }

    if is_in_capitals(typed) and unicode.grapheme_count(typed) == 1 { capitals.push(word) }
  }

  for spacing in Spacing.all { found.append(@dotted_initials(text, capitals, spacing)) }
  found.sorted_by(suspect => suspect.start)
}

fn Watchlist.is_suspect(self, word: Word, typed: Str, is_in_address: Bool) -> Bool {
  @name_words.has(word)
    or @everyday.has(word.key)
    or ((is_in_address or begins_with_capital(typed)) and @name_words.has_start_of(word))
    or (is_in_capitals(typed) and @initials.has(word))
}

// What may follow each dot in a word like "A. R.". A dot may also end a sentence, so the text is
// read each way. That finds the signature in "Table B. A.R.", but nothing in "U.A.R.".
type Spacing = nothing | spaces | line_breaks

// Reads each run of these single capitals as one word, and returns those that are initials.
fn Watchlist.dotted_initials(self, text: Str, capitals: [Word], spacing: Spacing) -> List<Suspect> {
  var found = List<Suspect>(), start = 0
  for at, letter in capitals {
    if capitals.get(at + 1) is some(next) and are_joined(text, letter.span, next.span, spacing) {
      continue
    }

    run = capitals[start..at + 1]
    joined = words.join(run)
    if @initials.has(joined) {
      spelling = run.map(word => Text(word.typed(text))).join("")
      found.push(Suspect { start: run[0].span.start, key: joined.key, spelling })
    }

    start = at + 1
  }

  found
}

// After a space, a letter needs a dot of its own, since "A. R. I agree" has only two initials.
fn are_joined(text: Str, letter: Span, next: Span, spacing: Spacing) -> Bool {
  gap = text[letter.end..next.start].strip_prefix(".") else return false
  if gap.is_empty() { return true }
  if not unicode.trim(gap).is_empty() or not text[next.end..].starts_with(".") { return false }
  match spacing {
    :nothing => false
    :spaces => not gap.has('\n')
    :line_breaks => true
  }
}

data Row { spelling: Text, lines: List<Int> = [] }

fn Row.text(self) -> Text { "  {notices.describe_lines(@lines)}: \"{@spelling}\"\n" }

// The rows by their words' keys, in the order of their first places.
type Rows = Map<Text, Row>

spec fn gives_line(rows: Rows, key: Str, line: Int) -> Bool {
  rows.get(key) is some(row) and row.lines.has(line)
}

// Each word that this reader gets, and that needs a row, has one with its line.
spec fn lists_words(rows: Rows, round: Bundle, reader: Audience, made: Cuts) -> Bool {
  lists_title(rows, round, made.title) and every at, entry in round.entries {
    if reader.may_read(entry.audience) { lists_entry(rows, round, at, made) }
  }
}

spec fn lists_entry(rows: Rows, round: Bundle, at: Size, made: Cuts) -> Bool {
  at < round.entries.size and every section: Section {
    at < made.entries.of(section).size
      and lists_prose(rows, round, round.entries[at].prose(section), made.entries.of(section)[at])
  }
}

spec fn lists_title(rows: Rows, round: Bundle, made: [Cut]) -> Bool {
  if round.title is some(title) {
    every word in words.split(title.value) {
      if needs_row(round, title.value, made, word) { gives_line(rows, word.key, title.line) }
    }
  }
}

spec fn lists_prose(rows: Rows, round: Bundle, prose: Prose, made: [Cut]) -> Bool {
  every word in words.split(prose.text) {
    if needs_row(round, prose.text, made, word) {
      gives_line(rows, word.key, prose.line_at(word.span.start))
    }
  }
}

// Adds the suspects of one text, each of which is on the line at the same position.
fn add_places(edit rows: Rows, found: [Suspect], lines: [Int]) {
  require lines.size == found.size
  claim every at, suspect in found { gives_line(rows, suspect.key, lines[at]) }
  claim every key: Text {
    every line: Int {
      if gives_line(old rows, key, line) { gives_line(rows, key, line) }
    }
  }

  for at, suspect in found {
    edit row = rows.get_or_insert(suspect.key, Row { spelling: suspect.spelling })
    if row.lines.last() != lines[at] { row.lines.push(lines[at]) }
  }
}

fn add_prose(edit rows: Rows, watchlist: Watchlist, prose: Prose, made: [Cut]) {
  found = watchlist.find(prose.text, made)
  add_places(edit rows, found, found.map(suspect => prose.line_at(suspect.start)))
}

// The reviewers get all the text that the authors do, so theirs is all there is to search.
fn find_rows(round: Bundle, all_cuts: Cuts) -> Rows {
  claim lists_words(result, round, :reviewers, all_cuts.for_reader(:reviewers))

  made = all_cuts.for_reader(:reviewers)
  watchlist = Watchlist(round)
  var rows = Rows()
  if round.title is some(title) {
    found = watchlist.find(title.value, made.title)
    add_places(edit rows, found, List.filled(found.size, title.line))
  }

  for at, entry in round.entries {
    invariant lists_title(rows, round, made.title)
    invariant every done, earlier in round.entries[..at] {
      if earlier.audience != :editors { lists_entry(rows, round, done, made) }
    }

    if entry.audience == :editors { continue }
    add_prose(edit rows, watchlist, entry.subject, made.entries.subjects[at])
    add_prose(edit rows, watchlist, entry.body, made.entries.bodies[at])
  }

  rows
}

// No name word or everyday word reaches the reviewers or the authors, unless its row gives its
// line.
pub proof fn name_words_are_listed(round: Bundle, all_cuts: Cuts, reader: Audience) {
  require reader != :editors, all_cuts.entries.has_size(round.entries.size)
  claim if find_rows(round, all_cuts) returns rows and all_cuts.for_reader(reader) returns made {
    lists_words(rows, round, reader, made)
  }

  if find_rows(round, all_cuts) returns rows
      and all_cuts.for_reader(:reviewers) returns fewer
      and all_cuts.for_reader(reader) returns made {
    prove lists_words(rows, round, :reviewers, fewer)
    prove lists_title(rows, round, made.title) by {
      more_cuts_leave_less(round.title_text(), all_cuts.title, reader)
    }

    prove every at, entry in round.entries {
      if reader.may_read(entry.audience) { lists_entry(rows, round, at, made) }
    } by {
      more_cuts_leave_less(entry.subject.text, all_cuts.entries.subjects[at], reader)
      more_cuts_leave_less(entry.body.text, all_cuts.entries.bodies[at], reader)
    }
  }
}

proof fn more_cuts_leave_less(text: [u8], found: [Cut], reader: Audience) {
  require reader != :editors
  claim every span: Span {
    if view.is_left(text, cuts.kept_from(found, reader), span) {
      view.is_left(text, cuts.kept_from(found, :reviewers), span)
    }
  }
}

// Returns the list after a blank line, or nothing if it has no rows.
pub fn render(round: Bundle, all_cuts: Cuts) -> Text {
  claim every _, row in find_rows(round, all_cuts) { result.contains(row.text()) }

  rows = find_rows(round, all_cuts)
  if rows.is_empty() { return "" }
  var text = "\nNot withheld, but may name a reviewer:\n"
  for _, row in rows { text.add(row.text()) }
  text
}
