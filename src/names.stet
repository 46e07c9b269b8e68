// Finds the reviewers' names in text.
import unicode
import ./syntax { Person }
import ./words { Span, Word }

// These may be listed with a name, but aren't part of it.
const titles: Set<Text> = Set.of(["dr", "prof", "professor", "mr", "mrs", "ms", "phd", "jr", "sr"])

// Words that are also names, or pieces of one. They're left alone in lower case, since a gap at
// every "will" would spell out the name that it hides.
const everyday_words: Set<Text> = Set.of(
  """
    an and art as at be bell best bill black block brown case chance da dale day de del den der di do
    du else field frank good grace grant gray green grey hall he hill hope in king la lane law le long
    love low man mark max may me min new no of on or page park power price read rich rose sharp short
    small so song stone strong sun the to van von ward we wells west white will wood young
    """.words()
    .map(word => Text(word))
)

// Inside an address, a shorter name than this has to be most of a word, as "li" is of "jli".
const min_embedded_size = 4

// A spelling is a name's keys with nothing between them, so O'Brien matches OBrien, and Xiaoming
// matches Xiao-Ming.
pub type Names {
  whole: Set<Text> = Set(),  // the spellings of names and aliases that have several words
  parts: Set<Text> = Set(),  // those of given names, family names and aliases of one word
  sorted: List<Text> = [],   // both kinds, for finding those that begin a certain way
  initials: Set<Text> = Set(),
}

pub fn Names.new(people: [Person]) -> Names {
  var names = Names {}
  for person in people {
    if person.role != :reviewer { continue }
    names.add_name(person.name)
    for alias in person.aliases { names.add_spelling(words.split(alias)) }
  }

  names.sorted = names.whole.union(names.parts).keys().sorted()
  names
}

fn spelling(run: [Word]) -> Text { run.map(word => word.key).join("") }

fn Names.add_spelling(edit self, run: [Word]) {
  if run.size == 1 { @parts.add(spelling(run)) }
  if run.size > 1 { @whole.add(spelling(run)) }
}

fn Names.add_name(edit self, name: Str) {
  all_words = words.split(name)
  @add_spelling(all_words)

  proper = all_words.filter(word => not titles.has(word.key))
  for word in proper {
    @initials.add(unicode.first_graphemes(word.key, 1))
    if word.key.char_count() > 1 { @parts.add(word.key) }
  }

  if proper is [first, .., last] {
    @add_spelling([first, last])
    @add_spelling([last, first])
  }

  // A double name, or one in a script whose every character is a word, is also a part as a whole.
  for piece in unicode.words(name) {
    run = words.split(piece)
    if run.is_empty() or titles.has(spelling(run)) { continue }
    if run.size > 1 or not piece.chars.any(c => has_case(c)) { @parts.add(spelling(run)) }
  }
}

fn has_case(c: Char) -> Bool { unicode.is_upper(c) or unicode.is_lower(c) }

// Returns where `text`, whose words are given, names a reviewer. Neighboring names share a span.
pub fn Names.find(self, text: Str, all_words: [Word]) -> List<Span> {
  var is_name = List.filled(all_words.size, false)
  for start in 0..all_words.size {
    for at in start..start + @name_size(text, all_words[start..]) { is_name[at] = true }
  }

  @mark_run_together(text, all_words, edit is_name)
  @mark_addresses(text, all_words, edit is_name)
  @mark_initials(text, all_words, edit is_name)

  var spans = List<Span>()
  for at, word in all_words {
    if not is_name[at] { continue }
    if at > 0 and is_name[at - 1] {
      spans[spans.size - 1].end = word.span.end
    } else {
      spans.push(word.span)
    }
  }

  spans
}

// Returns how many words the longest name at the start of `rest` has, or 0 if none starts there.
fn Names.name_size(self, text: Str, rest: [Word]) -> Size {
  var joined = "", size = 0
  for at, word in rest {
    joined.add(word.key)
    next = @sorted.get(@sorted.partition_point(known => known < joined)) else break
    if not next.starts_with(joined) { break }
    if @whole.has(joined) or (@parts.has(joined) and not is_everyday(text, rest[..at + 1])) {
      size = at + 1
    }
  }

  size
}

fn is_everyday(text: Str, run: [Word]) -> Bool {
  run.all(word => {
    is_as_typed = text[word.span.start..word.span.end] == word.key
    is_as_typed and (word.key == "a" or everyday_words.has(word.key))
  })
}

// Marks a word in which a capital sets off a name, as in a citation's key or a file's name.
fn Names.mark_run_together(self, text: Str, all_words: [Word], edit is_name: [Bool]) {
  for at, word in all_words {
    pieces = words.split_at_capitals(text, word.span)
    for start in 0..pieces.size {
      if @name_size(text, pieces[start..]) > 0 { is_name[at] = true }
    }
  }
}

// Marks all of a mail, web or file address that has a name in it, since the rest says where they
// work.
fn Names.mark_addresses(self, text: Str, all_words: [Word], edit is_name: [Bool]) {
  var start = 0
  for at, word in all_words {
    if all_words.get(at + 1) is some(next) {
      if not text[word.span.end..next.span.start].chars.any(c => c.is_space()) { continue }
    }

    run = all_words[start..at + 1]
    if is_address(text, run) and run.any(piece => @is_embedded_in(piece.key)) {
      for inside in start..at + 1 { is_name[inside] = true }
    }

    start = at + 1
  }
}

fn is_address(text: Str, run: [Word]) -> Bool {
  span = words.span_of(run)
  (before, typed) = (text[..span.start], text[span.start..span.end])
  is_mail_or_handle = typed.has('@') or before.ends_with("@")
  is_web = (typed.has('/') and typed.has('.')) or run[0].key == "www"
  is_path = before.ends_with("/") or typed.has('\\')
  is_mail_or_handle or is_web or is_path or run[1..].any(word => is_ending(text, word))
}

// Returns whether this is like the "org" of a site or the "pdf" of a file. A capital after the dot
// more likely begins a sentence.
fn is_ending(text: Str, word: Word) -> Bool {
  text[..word.span.start].ends_with(".") and text[word.span.start] is 'a'..='z'
}

fn Names.is_embedded_in(self, key: Str) -> Bool {
  @sorted.any(known => {
    key.contains(known) and (known.size >= min_embedded_size or key.size <= known.size + 2)
  })
}

// Extends each name over the initials beside it, as in "A. M. Ruiz" and "Ruiz, A.".
fn Names.mark_initials(self, text: Str, all_words: [Word], edit is_name: [Bool]) {
  for at in 1..all_words.size {
    if is_name[at - 1] and @is_initial(text, all_words[at]) { is_name[at] = true }
  }

  for at in reverse 1..all_words.size {
    if is_name[at] and @is_initial(text, all_words[at - 1]) { is_name[at - 1] = true }
  }
}

fn Names.is_initial(self, text: Str, word: Word) -> Bool {
  @initials.has(word.key)
    and text[word.span.start..word.span.end].chars.any(c => unicode.is_upper(c))
}
