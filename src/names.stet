// Finds the reviewers' names in text.
part proofs/names

import unicode
import ./addresses
import ./english { are_plain, is_ordinary, is_plain_run, may_be_ordinary }
import ./full_names { FullName }
import ./rulings { Places, Ruling }
import ./syntax { Person }
import ./umlauts { NameSet }
import ./words { Span, Word, spelled }

// These may be listed with a name, but aren't part of it.
const titles: Set<Text> = Set.of(["dr", "prof", "professor", "mr", "mrs", "ms", "phd", "jr", "sr"])

// A shorter name than this is inside too many other words, as Thi is in "This". It has no plural or
// login, and in an address it has to be most of a word, as "li" is of "jli".
const min_embedded_size = 4

// What people join to a name, as in "drruiz" and "Ruizlab".
const joined_before: List<Text> = ["dr", "prof", "team"]
const joined_after: List<Text> = ["lab", "labs", "group", "team", "etal"]

// A spelling is a name's keys with nothing between them, so O'Brien matches OBrien, and Xiaoming
// matches Xiao-Ming.
type Spellings {
  whole: NameSet = NameSet(),     // those of names and aliases that have several words
  parts: NameSet = NameSet(),     // those of given names, family names and aliases of one word
  initials: NameSet = NameSet(),  // each by itself, and those of one name run together
  logins: NameSet = NameSet(),    // such as "aruiz"
}

pub type Names {
  pub readonly people: List<Person>,
  pub readonly everyday: Set<Text>,  // the keys of the words that "everyday:" gives
  known: Spellings,
  full_names: List<FullName>,
  sorted: List<Text>,   // the wholes and the parts, for finding those that begin a certain way
  varying: List<Word>,  // those of them that have other spellings, in the same order
}
  claim every person in @people { @known.has_person(person) }
  claim full_names.has_reviewers(@full_names, @people)
  claim @sorted.is_sorted()
  claim every whole in @known.whole.keys { @sorted.has(whole) }
  claim every part in @known.parts.keys { @sorted.has(part) }

// These words of the text spell the listed ones, and can't be taken for a single plain word or for
// ordinary English.
pub spec fn spells(people: [Person], text: Str, run: [Word], listed: [Word]) -> Bool {
  listed.size > 0
    and spelled(run) == spelled(listed)
    and (listed.size > 1 or not is_plain_run(text, run))
    and not may_be_ordinary(people, text, run, is_whole: listed.size > 1)
}

// These words of the text are a reviewer's name, a word or a longer part of it, or an alias.
spec fn names_reviewer(people: [Person], text: Str, run: [Word]) -> Bool {
  any person in people {
    name = words.split(person.name)
    person.role == :reviewer
      and (spells(people, text, run, name)
        or (any word in name { is_proper(word) and spells(people, text, run, [word]) })
        or (any part in double_names(person.name) {
          spelled(run) == spelled(part)
            and not is_plain_run(text, run)
            and not may_be_ordinary(people, text, run, is_whole: false)
        })
        or any alias in person.aliases { spells(people, text, run, words.split(alias)) })
  }
}

// The bundle gives this word as an everyday one, and here it has no capital and isn't in an
// address.
spec fn is_everyday_use(everyday: Set<Text>, text: Str, all_words: [Word], at: Size) -> Bool {
  at < all_words.size
    and everyday.has(all_words[at].key)
    and not all_words[at].has_capital(text)
    and addresses.flag_words(text, all_words, :cutting).get(at) == false
}

// Words `start..end` of the text name a reviewer, and aren't just one everyday word.
pub spec fn must_hide(
  people: [Person],
  everyday: Set<Text>,
  text: Str,
  all_words: [Word],
  start: Size,
  end: Size,
) -> Bool {
  opaque

  start < end <= all_words.size
    and names_reviewer(people, text, all_words[start..end])
    and (end > start + 1 or not is_everyday_use(everyday, text, all_words, start))
}

// This word of a run that names a reviewer is in a place of a "keep:", and the run isn't the whole
// of a reviewer's name.
pub spec fn may_keep(people: [Person], ruled: [Ruling], run: [Word], word: Word) -> Bool {
  opaque

  rulings.is_ruled(ruled, :keep, word.span) and not full_names.is_whole_name(people, run)
}

// The word isn't a title, an initial or a single character of a script without spaces.
pub spec fn is_proper(word: Word) -> Bool {
  not titles.has(word.key) and word.key.char_count() > 1 and not word.is_unspaced()
}

pub fn is_title(word: Word) -> Bool { titles.has(word.key) }

pub fn is_name_word(word: Word) -> Bool {
  not is_title(word) and not word.is_unspaced() and word.key.char_count() > 1
}

pub fn Names.new(people: [Person], everyday: Set<Text>) -> Names {
  claim identical(result.people, people) and identical(result.everyday, everyday)

  var known = Spellings {}
  for at, person in people {
    invariant every earlier in people[..at] { known.has_person(earlier) }

    if person.role == :reviewer { known.add_reviewer(person) }
  }

  Names {
    people,
    everyday,
    known,
    full_names: full_names.of_reviewers(people),
    sorted: known.whole.keys.union(known.parts.keys).keys().sorted(),
    varying: (known.whole.varying + known.parts.varying).sorted_by(name => name.key[..]),
  }
}

fn Spellings.add_reviewer(edit self, person: Person) {
  claim @includes(old self) and @has_person(person)

  @add_name(person.name)
  @add_double_names(person.name)
  for at, alias in person.aliases {
    invariant @includes(old self) and @has_name(words.split(person.name))
    invariant @has_parts(double_names(person.name))
    invariant every earlier in person.aliases[..at] { @has_listed(words.split(earlier)) }

    @add_spelling(words.split(alias))
  }
}

fn Spellings.add_spelling(edit self, run: [Word]) {
  claim @includes(old self) and @has_listed(run)

  if run.size == 1 { @parts.add(words.join(run)) }
  if run.size > 1 { @whole.add(words.join(run)) }
}

fn Spellings.add_name(edit self, name: Str) {
  claim @includes(old self) and @has_name(words.split(name))

  all_words = words.split(name)
  @add_spelling(all_words)

  proper = all_words.filter(word => not titles.has(word.key) and not word.is_unspaced())
  @add_words(proper)
  @add_variants(proper)
}

// Adds what a name becomes when its words are reordered, shortened or run together.
fn Spellings.add_variants(edit self, proper: [Word]) {
  claim @includes(old self)

  if proper is [first, .., last] {
    @add_spelling([first, last])
    @add_spelling([last, first])
    @initials.add(initials(proper))
    @initials.add(initials(proper[..proper.size - 1]))
  }

  for login in logins(proper) { @logins.add(login) }

  // Two or three words may be written as one, as in Xiaoming and Vanderberg.
  long = proper.filter(word => word.key.char_count() > 1)
  for start in 0..long.size {
    for end in start + 2..=min(start + 3, long.size) { @parts.add(words.join(long[start..end])) }
  }
}

fn initials(name: [Word]) -> Word { words.join(name.map(word => word.initial())) }

// Returns the ways of putting initials before a word of the name. The family name may come first.
fn logins(name: [Word]) -> List<Word> {
  [first, .., last] = name else return []
  var pairs = name[1..].map(word => (first.initial(), word))
  pairs.push((last.initial(), first))
  pairs.push((initials(name[..name.size - 1]), last))
  pairs
    .filter(((_, word)) => is_long(word) and not english.is_plain_word(word))
    .map(((letters, word)) => words.join([letters, word]))
}

fn is_long(name: Word) -> Bool { name.key.char_count() >= min_embedded_size }

fn Spellings.add_words(edit self, proper: [Word]) {
  claim @includes(old self)
  claim every word in proper { word.key.char_count() <= 1 or @parts.keys.has(word.key) }

  for word in proper {
    @initials.add(word.initial())
    if word.key.char_count() > 1 { @parts.add(word) }
  }
}

// A double name, or one in a script whose every character is a word, is also a part as a whole.
fn Spellings.add_double_names(edit self, name: Str) {
  claim @includes(old self) and @has_parts(double_names(name))

  for run in double_names(name) { @parts.add(words.join(run)) }
}

fn double_names(name: Str) -> List<List<Word>> {
  var found = List<List<Word>>()

  // These dots divide a foreign name in Japanese and Chinese.
  for piece in unicode.words(name.replace("・", " ").replace("·", " ")) {
    run = words.split(piece)
    if run.is_empty() or titles.has(words.join(run).key) { continue }
    if run.size > 1 or not piece.chars.any(c => has_case(c)) { found.push(run) }
  }

  // A Chinese, Japanese or Korean name in one piece begins with a family name of about half its
  // size.
  if found.filter(run => run[0].is_unspaced()) is [run]
      and run.size > 1
      and run[0].script() is some(:han | :hangul) {
    found.push(copy run[..run.size / 2])
    found.push(copy run[run.size / 2..])
  }

  found
}

fn has_case(c: Char) -> Bool { unicode.is_upper(c) or unicode.is_lower(c) }

// Returns where `text`, whose words are given, names a reviewer, apart from what its rulings keep.
// Neighboring names share a span.
pub fn Names.find(self, text: Str, all_words: [Word], ruled: [Ruling] = []) -> List<Span> {
  proved require words.are_in_order(all_words)
  claim every start in 0..all_words.size {
    every end in start + 1..=all_words.size {
      if must_hide(@people, @everyday, text, all_words, start, end) {
        every at in start..end {
          (any span in result { span.covers(all_words[at].span) })
            or may_keep(@people, ruled, all_words[start..end], all_words[at])
        }
      }
    }
  }

  was_name = @mark_names(text, all_words)
  var is_name = copy was_name
  @unmark_kept(text, all_words, ruled, edit is_name)
  is_kept = List.filled_by(all_words.size, at => was_name[at] and not is_name[at])
  @mark_spread_names(all_words, is_kept, edit is_name)
  join_marked(all_words, is_name)
}

// Returns a flag for each word, which is set if it would be cut as a name without any rulings.
fn Names.mark_names(self, text: Str, all_words: [Word]) -> List<Bool> {
  claim result.size == all_words.size
  claim every start in 0..all_words.size {
    every end in start + 1..=all_words.size {
      if must_hide(@people, @everyday, text, all_words, start, end) {
        every at in start..end { result[at] }
      }
    }
  }

  prove every start in 0..all_words.size {
    every end in start + 1..=all_words.size {
      if names_reviewer(@people, text, all_words[start..end]) {
        @known.has_run(@people, text, all_words[start..end])
      }
    }
  }

  is_everyday = @flag_everyday(text, all_words)
  var is_name = @mark_spellings(text, all_words, is_everyday)
  @mark_run_together(text, all_words, is_everyday, edit is_name)
  @mark_addresses(text, all_words, edit is_name)
  @mark_initials(text, all_words, edit is_name)
  is_name
}

// Unmarks each run of marked words that the rulings keep.
fn Names.unmark_kept(self, text: Str, all_words: [Word], ruled: [Ruling], edit is_name: [Bool]) {
  proved require words.are_in_order(all_words) and is_name.size == all_words.size
  claim unmarks_only_kept(@people, ruled, all_words, is_name, old is_name)

  kept = Places(ruled, :keep)
  var start = 0
  while start < all_words.size {
    // Each run begins after a word that wasn't marked, so no name reaches into it from outside.
    invariant start == 0 or start > all_words.size or not (old is_name)[start - 1]
    invariant every at in start..all_words.size { is_name[at] == (old is_name)[at] }

    var end = start
    while end < all_words.size and is_name[end] { end += 1 }
    if end > start and @is_kept(text, all_words[start..end], kept) {
      proof kept_run_has_kept_parts(@people, ruled, kept, all_words, start, end)
      is_name[start..end].fill(false)
    }

    start = end + 1
  }
}

// Marks kept runs again where they'd show a whole name between them, as in "Ana M. Ruiz".
fn Names.mark_spread_names(self, all_words: [Word], is_kept: [Bool], edit is_name: [Bool]) {
  claim keeps_marks(is_name, old is_name)

  for start in 0..all_words.size {
    if not is_kept[start] { continue }
    for name in @full_names {
      size = name.spread_size(all_words[start..], is_kept[start..]) else continue
      for at in start..start + size {
        if is_kept[at] { is_name[at] = true }
      }
    }
  }

  // A cut is lifted whole, or not at all.
  for at in 1..all_words.size {
    if is_name[at - 1] and is_kept[at] { is_name[at] = true }
  }

  for at in reverse 1..all_words.size {
    if is_name[at] and is_kept[at - 1] { is_name[at - 1] = true }
  }
}

// Returns whether the run is all within one of the places, and has no whole name in it.
fn Names.is_kept(self, text: Str, run: [Word], kept: Places) -> Bool {
  proved require words.are_in_order(run) and not run.is_empty()
  claim if result { is_kept_run(@people, kept, run) }

  proof words.span_has_every_word(run)
  kept.cover(words.span_of(run)) and not @full_names.any(name => name.is_in(text, run))
}

// Returns a flag for each word, which is set if the editor has said that it's no name by itself.
fn Names.flag_everyday(self, text: Str, all_words: [Word]) -> List<Bool> {
  claim result.size == all_words.size
  claim every at, flag in result { flag == is_everyday_use(@everyday, text, all_words, at) }

  if @everyday.is_empty() { return List.filled(all_words.size, false) }
  in_address = addresses.flag_words(text, all_words, :cutting)
  List.filled_by(all_words.size, at => {
    @everyday.has(all_words[at].key) and not all_words[at].has_capital(text) and not in_address[at]
  })
}

fn join_marked(all_words: [Word], is_name: [Bool]) -> List<Span> {
  proved require words.are_in_order(all_words) and is_name.size == all_words.size
  claim every at, word in all_words {
    if is_name[at] {
      any span in result { span.covers(word.span) }
    }
  }

  var spans = List<Span>()
  for at, word in all_words {
    invariant if at > 0 and is_name[at - 1] {
      spans.last() is some(span)
        and span.start <= all_words[at - 1].span.start
        and span.end == all_words[at - 1].span.end
    }

    if not is_name[at] { continue }
    if at > 0 and is_name[at - 1] {
      spans[spans.size - 1].end = word.span.end
    } else {
      spans.push(word.span)
    }
  }

  spans
}

// Returns a flag for each word, which is set if it's in a run that spells a name.
fn Names.mark_spellings(self, text: Str, all_words: [Word], is_everyday: [Bool]) -> List<Bool> {
  proved require is_everyday.size == all_words.size
  claim @known.is_marked(@people, text, all_words, is_everyday, result, all_words.size)

  var is_name = List.filled(all_words.size, false)
  for start in 0..all_words.size {
    size = @name_size(text, all_words[start..])
    if size == 1 and is_everyday[start] { continue }
    for at in start..start + size { is_name[at] = true }
  }

  is_name
}

// Returns how many words the longest name at the start of `rest` has, or 0 if none starts there.
fn Names.name_size(self, text: Str, rest: [Word]) -> Size {
  claim result <= rest.size
  claim every end in 1..=rest.size {
    if @known.has_run(@people, text, rest[..end]) { end <= result }
  }

  var joined = words.join([]), size = 0
  for at, word in rest {
    invariant joined.key.bytes == spelled(rest[..at]) and size <= at

    joined.add(word)
    may_go_on = @has_prefix(joined.key)
      or umlauts.near(@varying, joined).any(name => umlauts.starts_with(name, joined))
    if not may_go_on { break }

    run = rest[..at + 1]
    if (@known.whole.has(joined) and not is_ordinary(@people, text, run, is_whole: true))
        or (@known.parts.has(joined)
          and not are_plain(text, run)
          and not is_ordinary(@people, text, run, is_whole: false)) {
      size = at + 1
    }
  }

  size
}

// Returns whether some spelling begins this way.
fn Names.has_prefix(self, prefix: Str) -> Bool {
  claim every known in @sorted {
    if known.starts_with(prefix) { result }
  }

  next = @sorted.get(@sorted.partition_point(known => known < prefix))

  // The spellings that share a prefix sort together, beginning where the prefix itself would.
  prove every known in @sorted {
    if known.starts_with(prefix) { next is some(first) and first.starts_with(prefix) }
  } by {
    prefix_is_least(prefix, known)
  }

  next is some(first) and first.starts_with(prefix)
}

// Marks a word that's a usual compound of a name, or in which a capital sets one off, as in a
// citation's key or a file's name.
fn Names.mark_run_together(
  self,
  text: Str,
  all_words: [Word],
  is_everyday: [Bool],
  edit is_name: [Bool],
) {
  claim keeps_marks(is_name, old is_name)

  for at, word in all_words {
    if is_everyday[at] { continue }
    if @is_compound(word) or @is_plural(text, word) { is_name[at] = true }
    pieces = words.split_at_capitals(text, word.span)
    for start in 0..pieces.size {
      if @name_size(text, pieces[start..]) > 0 { is_name[at] = true }
    }
  }
}

fn Names.is_spelling(self, word: Word) -> Bool { @known.parts.has(word) or @known.whole.has(word) }

fn Names.is_compound(self, word: Word) -> Bool {
  @known.logins.has(word)
    or joined_before.any(before => word.between(before, "") is some(rest) and @is_spelling(rest))
    or joined_after.any(after => {
      word.between("", after) is some(rest)
        and (@is_spelling(rest) or (rest.between("the", "") is some(name) and @is_spelling(name)))
    })
}

// This covers a possessive with no apostrophe too. In lower case it's more likely a word like
// "chaos".
fn Names.is_plural(self, text: Str, word: Word) -> Bool {
  word.has_upper_case(text) and ["s", "es"].any(ending => {
    stem = word.between("", ending) else return false
    (is_long(stem) and @is_spelling(stem))
      or umlauts.near(@varying, stem).any(name => is_long(name) and umlauts.are_same(name, stem))
  })
}

// Marks all of a mail, web or file address that has a name in it, since the rest says where they
// work.
fn Names.mark_addresses(self, text: Str, all_words: [Word], edit is_name: [Bool]) {
  claim keeps_marks(is_name, old is_name)

  for (start, end) in addresses.stretches(text, all_words) {
    if is_name[start..end].has(true) or all_words[start..end].any(word => @is_embedded_in(word)) {
      for at in start..end { is_name[at] = true }
    }
  }
}

fn Names.is_embedded_in(self, word: Word) -> Bool {
  @sorted.any(known => word.key.contains(known) and stands_out(known, word.key.size - known.size))
    or @varying.any(
      name => umlauts.size_around(word, name) is some(around) and stands_out(name.key, around)
    )
}

fn stands_out(name: Str, size_around: Int) -> Bool {
  name.size >= min_embedded_size or size_around <= 2
}

// Extends each name over the initials beside it, as in "A. M. Ruiz" and "Ruiz AM".
fn Names.mark_initials(self, text: Str, all_words: [Word], edit is_name: [Bool]) {
  claim keeps_marks(is_name, old is_name)

  for at in 1..all_words.size {
    if is_name[at - 1] and @is_initial(text, all_words[at]) { is_name[at] = true }
  }

  for at in reverse 1..all_words.size {
    if is_name[at] and @is_initial(text, all_words[at - 1]) { is_name[at - 1] = true }
  }
}

fn Names.is_initial(self, text: Str, word: Word) -> Bool {
  @known.initials.has(word)
    and word.has_upper_case(text)
    and not text[word.span.start..word.span.end].chars.any(c => unicode.is_lower(c))
}
