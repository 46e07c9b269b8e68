// Works out the ways to spell the reviewers' names, and tells which words of a text spell one.
part proofs/spellings

import unicode
import ./compounds
import ./english { are_plain, is_ordinary, is_plain_run, may_be_ordinary }
import ./syntax { Person }
import ./umlauts { NameSet }
import ./words { Word, spelled }

// These may be listed with a name, but aren't part of it.
const titles: Set<Text> = Set.of(["dr", "prof", "professor", "mr", "mrs", "ms", "phd", "jr", "sr"])

// A spelling is a name's keys with nothing between them, so O'Brien matches OBrien, and Xiaoming
// matches Xiao-Ming.
type NameSets {
  whole: NameSet = NameSet(),     // those of names and aliases that have several words
  parts: NameSet = NameSet(),     // those of given names, family names and aliases of one word
  initials: NameSet = NameSet(),  // each by itself, and those of one name run together
  logins: NameSet = NameSet(),    // such as "aruiz"
}

pub type Spellings {
  pub readonly people: List<Person>,
  sets: NameSets,
  // the wholes and the parts, for finding those that begin a certain way
  pub readonly sorted: List<Text>,
  pub readonly varying: List<Word>,  // those of them that have other spellings, in the same order
}
  claim every person in @people { @sets.has_person(person) }
  claim @sorted.is_sorted()
  claim every whole in @sets.whole.keys { @sorted.has(whole) }
  claim every part in @sets.parts.keys { @sorted.has(part) }

// These words of the text spell the listed ones, and can't be taken for a single plain word or for
// ordinary English.
spec fn spells(people: [Person], text: Str, run: [Word], listed: [Word]) -> Bool {
  listed.size > 0
    and spelled(run) == spelled(listed)
    and (listed.size > 1 or not is_plain_run(text, run))
    and not may_be_ordinary(people, text, run, is_whole: listed.size > 1)
}

// These words of the text are a reviewer's name, a word or a longer part of it, or an alias.
pub spec fn names_reviewer(people: [Person], text: Str, run: [Word]) -> Bool {
  any person in people {
    name = words.split(person.name)
    person.role == :reviewer
      and (spells(people, text, run, name)
        or (any word in name { is_proper(word) and spells(people, text, run, [word]) })
        or (any part in double_names(person.name) {
          spelled(run) == spelled(part)
            and not is_plain_run(text, run)
            and not may_be_ordinary(people, text, run, is_whole: false)
        })
        or any alias in person.aliases { spells(people, text, run, words.split(alias)) })
  }
}

// The word isn't a title, an initial or a single character of a script without spaces.
pub spec fn is_proper(word: Word) -> Bool {
  not titles.has(word.key) and word.key.char_count() > 1 and not word.is_unspaced()
}

pub fn is_title(word: Word) -> Bool { titles.has(word.key) }

pub fn is_name_word(word: Word) -> Bool {
  not is_title(word) and not word.is_unspaced() and word.key.char_count() > 1
}

pub fn Spellings.new(people: [Person]) -> Spellings {
  claim identical(result.people, people)

  var sets = NameSets {}
  for at, person in people {
    invariant every earlier in people[..at] { sets.has_person(earlier) }

    if person.role == :reviewer { sets.add_reviewer(person) }
  }

  sorted = sets.whole.keys.union(sets.parts.keys).keys().sorted()
  varying = (sets.whole.varying + sets.parts.varying).sorted_by(name => name.key[..])
  Spellings { people, sets, sorted, varying }
}

fn NameSets.add_reviewer(edit self, person: Person) {
  claim @includes(old self) and @has_person(person)

  @add_name(person.name)
  @add_double_names(person.name)
  for at, alias in person.aliases {
    invariant @includes(old self) and @has_name(words.split(person.name))
    invariant @has_parts(double_names(person.name))
    invariant every earlier in person.aliases[..at] { @has_listed(words.split(earlier)) }

    @add_spelling(words.split(alias))
  }
}

fn NameSets.add_spelling(edit self, run: [Word]) {
  claim @includes(old self) and @has_listed(run)

  if run.size == 1 { @parts.add(words.join(run)) }
  if run.size > 1 { @whole.add(words.join(run)) }
}

fn NameSets.add_name(edit self, name: Str) {
  claim @includes(old self) and @has_name(words.split(name))

  all_words = words.split(name)
  @add_spelling(all_words)

  proper = all_words.filter(word => not titles.has(word.key) and not word.is_unspaced())
  @add_words(proper)
  @add_variants(proper)
}

// Adds what a name becomes when its words are reordered, shortened or run together.
fn NameSets.add_variants(edit self, proper: [Word]) {
  claim @includes(old self)

  if proper is [first, .., last] {
    @add_spelling([first, last])
    @add_spelling([last, first])
    @initials.add(initials(proper))
    @initials.add(initials(proper[..proper.size - 1]))
  }

  for login in compounds.logins(proper) { @logins.add(login) }

  // Two or three words may be written as one, as in Xiaoming and Vanderberg.
  long = proper.filter(word => word.key.char_count() > 1)
  for start in 0..long.size {
    for end in start + 2..=min(start + 3, long.size) { @parts.add(words.join(long[start..end])) }
  }
}

pub fn initials(name: [Word]) -> Word { words.join(name.map(word => word.initial())) }

fn NameSets.add_words(edit self, proper: [Word]) {
  claim @includes(old self)
  claim every word in proper { word.key.char_count() <= 1 or @parts.keys.has(word.key) }

  for word in proper {
    @initials.add(word.initial())
    if word.key.char_count() > 1 { @parts.add(word) }
  }
}

// A double name, or one in a script whose every character is a word, is also a part as a whole.
fn NameSets.add_double_names(edit self, name: Str) {
  claim @includes(old self) and @has_parts(double_names(name))

  for run in double_names(name) { @parts.add(words.join(run)) }
}

fn double_names(name: Str) -> List<List<Word>> {
  var found = List<List<Word>>()

  // These dots divide a foreign name in Japanese and Chinese.
  for piece in unicode.words(name.replace("・", " ").replace("·", " ")) {
    run = words.split(piece)
    if run.is_empty() or titles.has(words.join(run).key) { continue }
    if run.size > 1 or not piece.chars.any(c => has_case(c)) { found.push(run) }
  }

  // A Chinese, Japanese or Korean name in one piece begins with a family name of about half its
  // size.
  if found.filter(run => run[0].is_unspaced()) is [run]
      and run.size > 1
      and run[0].script() is some(:han | :hangul) {
    found.push(copy run[..run.size / 2])
    found.push(copy run[run.size / 2..])
  }

  found
}

fn has_case(c: Char) -> Bool { unicode.is_upper(c) or unicode.is_lower(c) }

// Returns how many words the longest name at the start of `rest` has, or 0 if none starts there.
pub fn Spellings.name_size(self, text: Str, rest: [Word]) -> Size {
  claim result <= rest.size
  claim every end in 1..=rest.size {
    if names_reviewer(@people, text, rest[..end]) { end <= result }
  }

  prove every end in 1..=rest.size {
    if names_reviewer(@people, text, rest[..end]) { @sets.has_run(@people, text, rest[..end]) }
  }

  var joined = words.join([]), size = 0
  for at, word in rest {
    invariant joined.key.bytes == spelled(rest[..at]) and size <= at

    joined.add(word)
    may_go_on = @has_prefix(joined.key)
      or umlauts.near(@varying, joined).any(name => umlauts.starts_with(name, joined))
    if not may_go_on { break }

    run = rest[..at + 1]
    if (@sets.whole.has(joined) and not is_ordinary(@people, text, run, is_whole: true))
        or (@sets.parts.has(joined)
          and not are_plain(text, run)
          and not is_ordinary(@people, text, run, is_whole: false)) {
      size = at + 1
    }
  }

  size
}

// Returns whether some spelling begins this way.
fn Spellings.has_prefix(self, prefix: Str) -> Bool {
  claim every known in @sorted {
    if known.starts_with(prefix) { result }
  }

  next = @sorted.get(@sorted.partition_point(known => known < prefix))

  // The spellings that share a prefix sort together, beginning where the prefix itself would.
  prove every known in @sorted {
    if known.starts_with(prefix) { next is some(first) and first.starts_with(prefix) }
  } by {
    prefix_is_least(prefix, known)
  }

  next is some(first) and first.starts_with(prefix)
}

// Returns whether the word is a whole name, a part of one or an alias.
pub fn Spellings.has(self, word: Word) -> Bool { @sets.parts.has(word) or @sets.whole.has(word) }

pub fn Spellings.has_login(self, word: Word) -> Bool { @sets.logins.has(word) }

// Returns whether the word is one or more of a reviewer's initials, in upper case.
pub fn Spellings.is_initial(self, text: Str, word: Word) -> Bool {
  @sets.initials.has(word)
    and word.has_upper_case(text)
    and not word.typed(text).chars.any(c => unicode.is_lower(c))
}
