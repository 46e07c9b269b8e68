// Reads a bundle's lines into a Draft, in which names, audiences and references are still text.
//
// Every line has to say what it is. If unmarked lines counted as text, a mistyped heading would
// join a confidential comment to the public one above it.
import unicode
import ./problem { Problem }
import ./words

pub type Role = editor | reviewer | author
pub type Kind = review | comment | reply
pub type Verb = withhold | keep | public

// Some text from the bundle, and the number of its line.
pub data Field { line: Int, value: Text }

pub data Person { line: Int, role: Role, name: Text, aliases: List<Text> = [] }
pub type BodyLine = text(Field) | quote(Field)
pub data DraftRuling { line: Int, verb: Verb, typed: Text }

pub data DraftEntry {
  line: Int,
  kind: Kind,
  id: Text,
  from: Field? = none,
  audience: Field? = none,
  answers: Field? = none,
  subject: Field? = none,
  rulings: List<DraftRuling> = [],
  body: List<BodyLine> = [],
}

pub data Draft {
  title: Field? = none,
  title_rulings: List<DraftRuling> = [],
  people: List<Person> = [],
  everyday: Set<Text> = Set(),  // the keys of the words that "everyday:" gives
  entries: List<DraftEntry> = [],
  problems: List<Problem> = [],
}

// What's wrong with the line that's being read.
type Mistake { message: Text }

const byte_order_mark = "\u{feff}"

pub fn parse(input: [u8]) -> Draft {
  var draft = Draft {}, line = 0
  unmarked = input.strip_prefix(byte_order_mark) else input
  for bytes in unmarked.split('\n') {
    line += 1
    draft.add_line(line, bytes.strip_suffix("\r") else bytes) catch mistake {
      draft.problems.push(Problem { line, message: mistake.message })
    }
  }

  draft
}

// A text editor may show one of these as a line break, so its user would see other lines than the
// parser does.
fn is_control(c: Char) -> Bool {
  c != '\t' and unicode.category(c) is :control | :line_separator | :paragraph_separator
}

fn Draft.add_line(edit self, line: Int, bytes: [u8]) {
  whole = bytes.utf8() else fail Mistake { message: "the line isn't UTF-8" }
  for c in whole.chars {
    if is_control(c) {
      fail Mistake { message: "the line has control character U+{Int(c).hex(4)}" }
    }
  }

  text = whole.trim()
  if text.is_empty() or text.starts_with("#") { return }
  if text.strip_prefix("|") is some(prose) {
    @open_entry("text").body.push(:text(Field { line, value: prose.trim_prefix(" ") }))
    return
  }

  (key, some(value)) = text.cut(':')
    else fail Mistake { message: "expected \"key: value\", or text that begins with \"|\"" }

  @add_field(key.trim(), Field { line, value: unicode.trim(value) })
}

fn Draft.add_field(edit self, key: Str, take field: Field) {
  if Kind.from_name(key) is some(kind) {
    @entries.push(DraftEntry { line: field.line, kind, id: field.value })
    return
  }

  if Role.from_name(key) is some(role) {
    @check_in_preamble(key)
    @people.push(Person { line: field.line, role, name: field.value })
    return
  }

  if Verb.from_name(key) is some(verb) {
    @add_ruling(DraftRuling { line: field.line, verb, typed: field.value })
    return
  }

  match key {
    "title" => {
      @check_in_preamble(key)
      set_once(edit @title, key, field)
    }
    "alias" => {
      @check_in_preamble(key)
      @add_alias(field.value)
    }
    "everyday" => {
      @check_in_preamble(key)
      @add_everyday(field.value)
    }
    "from" => set_once(edit @open_header(key).from, key, field)
    "audience" => set_once(edit @open_header(key).audience, key, field)
    "answers" => set_once(edit @open_header(key).answers, key, field)
    "subject" => {
      set_once(edit @open_header(key).subject, key, field)
      if field.value.is_empty() { fail Mistake { message: "\"subject:\" is empty" } }
    }
    "quote" => @open_entry("a quote").body.push(:quote(field))
    else => fail Mistake { message: "unknown key \"{key}\" (text has to begin with \"|\")" }
  }
}

fn Draft.check_in_preamble(self, key: Str) {
  if not @entries.is_empty() {
    fail Mistake { message: "\"{key}:\" has to come before the first entry" }
  }
}

fn Draft.add_alias(edit self, alias: Str) {
  if @people.last()?.role != :reviewer {
    fail Mistake { message: "\"alias:\" has to follow a reviewer" }
  }

  @people[@people.size - 1].aliases.push(alias)
}

fn Draft.add_everyday(edit self, value: Str) {
  [word] = words.split(value) else fail Mistake { message: "\"everyday:\" needs exactly one word" }
  @everyday.add(word.key)
}

fn Draft.add_ruling(edit self, take ruling: DraftRuling) {
  if words.split(ruling.typed).is_empty() {
    fail Mistake { message: "\"{ruling.verb.name}:\" needs at least one word" }
  }

  if ruling.verb == :keep and @entries.is_empty() {
    @title_rulings.push(ruling)
  } else {
    @open_header(ruling.verb.name).rulings.push(ruling)
  }
}

// Returns the entry that's being read.
fn Draft.open_entry(self, what: Str) -> edit DraftEntry fails Mistake {
  if @entries.is_empty() {
    fail Mistake { message: "{what} has to be inside a review, a comment or a reply" }
  }

  @entries[@entries.size - 1]
}

// Returns the entry that's being read, if its body hasn't begun. A field after the body probably
// belongs to an entry whose heading was lost.
fn Draft.open_header(self, key: Str) -> edit DraftEntry fails Mistake {
  if @entries.last() is some(entry) and not entry.body.is_empty() {
    fail Mistake { message: "\"{key}:\" comes after the entry's text (is a heading missing?)" }
  }

  @open_entry("\"{key}:\"")
}

fn set_once(edit slot: Field?, key: Str, take field: Field) {
  if slot is some(first) {
    fail Mistake { message: "\"{key}:\" was already given on line {first.line}" }
  }

  slot = field
}
