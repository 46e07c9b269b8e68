// Compares words as names, in which ä, ö, ø, ü and å may be spelled out as ae, oe, oe, ue and aa.
//
// A word's pattern is its key with a capital for each letter that may be there or not, so that of
// "Müller" is "muEller". One key can't do this, since Müller matches both Muller and Mueller, and
// those don't match each other.
import unicode
import ./words { Word }

// Returns the pattern of a word, or none if that's just its key.
pub fn pattern(typed: Str) -> Text? {
  var found = "", start = 0, previous: Char = ' '
  for (at, c) in unicode.char_indices(typed) {
    if second_letter(previous, c) is some(letter) {
      end = at + c.utf8_size()
      found.add(words.key(typed[start..end]))
      found.push_char(letter)
      start = end
    }

    previous = c
  }

  if start == 0 { none } else { found + words.key(typed[start..]) }
}

// The dots or the ring may be a character of their own.
fn second_letter(previous: Char, c: Char) -> Char? {
  match c {
    'ä' | 'Ä' | 'ö' | 'Ö' | 'ø' | 'Ø' | 'ü' | 'Ü' => 'E'
    'å' | 'Å' => 'A'
    '\u{308}' if previous.lower_ascii() is 'a' | 'o' | 'u' => 'E'
    '\u{30a}' if previous.lower_ascii() == 'a' => 'A'
    else => none
  }
}

pub fn is_optional(letter: u8) -> Bool { letter is 'A' | 'E' }

// Returns each place in `whole` where `part` can end, if both patterns are read from their starts.
fn match_ends(whole: [u8], part: [u8]) -> List<Size> {
  if whole.first() != part.first() { return [] }
  var ends: List<Size> = [0]
  for letter in part {
    var next = if is_optional(letter) { ends } else { List<Size>() }
    for end in ends {
      if whole.get(end)?.lower_ascii() != letter.lower_ascii() { continue }
      next.push_unique(end + 1)
      if whole.get(end + 1) is some(after) and is_optional(after) { next.push_unique(end + 2) }
    }

    if next.is_empty() { return [] }
    ends = next
  }

  ends
}

fn have_umlauts(one: Word, other: Word) -> Bool {
  one.umlauted is not none or other.umlauted is not none
}

pub fn are_same(one: Word, other: Word) -> Bool {
  one.key == other.key
    or (have_umlauts(one, other)
      and match_ends(one.pattern(), other.pattern()).has(one.pattern().size))
}

pub fn starts_with(whole: Word, part: Word) -> Bool {
  whole.key.starts_with(part.key)
    or (have_umlauts(whole, part) and not match_ends(whole.pattern(), part.pattern()).is_empty())
}

pub fn contains(whole: Word, part: Word) -> Bool {
  claim if whole.key.contains(part.key) { result }

  size_around(whole, part) is not none
}

// Returns how few bytes of `whole` may be outside `part`, or none if `part` isn't in it.
pub fn size_around(whole: Word, part: Word) -> Int? {
  claim if whole.key.contains(part.key) { result is not none }

  var sizes = List<Int>()
  if whole.key.contains(part.key) { sizes.push(part.key.size) }
  if have_umlauts(whole, part) {
    letters = whole.pattern().bytes
    for start in 0..letters.size {
      end = match_ends(letters[start..], part.pattern()).max() else continue
      sizes.push(letters[start..start + end].count(letter => not is_optional(letter)))
    }
  }

  whole.key.size - try sizes.max()
}

// Returns those of the names, which are in the order of their keys, that begin with the word's
// first byte. No other can match it from its start.
pub fn near(names: [Word], word: Word) -> [Word] {
  first = word.key.bytes.first_items(1)
  rest = names[names.partition_point(name => name.key.bytes < first)..]
  rest[..rest.partition_point(name => name.key.bytes.starts_with(first))]
}

// A set of names, which can be looked up by any of their spellings.
pub type NameSet {
  pub readonly keys: Set<Text>,
  pub readonly varying: List<Word>,  // those that a word with another key can match, in order
}

pub fn NameSet.new() -> NameSet { NameSet { keys: Set(), varying: [] } }

pub fn NameSet.add(edit self, name: Word) {
  claim every key: Text { @keys.has(key) == (key == name.key or (old @keys).has(key)) }

  @keys.add(name.key)
  if name.umlauted is not none or ["ae", "oe", "ue", "aa"].any(pair => name.key.contains(pair)) {
    @varying.insert(@varying.partition_point(other => other.key < name.key), name)
  }
}

pub fn NameSet.has(self, word: Word) -> Bool {
  claim if @keys.has(word.key) { result }

  @keys.has(word.key) or near(@varying, word).any(name => are_same(name, word))
}

// Returns whether the word begins with one of the names.
pub fn NameSet.has_start_of(self, word: Word) -> Bool {
  @keys.any(key => word.key.starts_with(key))
    or near(@varying, word).any(name => starts_with(word, name))
}
