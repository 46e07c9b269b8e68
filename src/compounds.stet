// Finds a name inside a longer word.
import ./english
import ./spellings { Spellings, initials }
import ./umlauts
import ./words { Word }

// A shorter name than this is inside too many other words, as Thi is in "This". It has no plural or
// login, and in an address it has to be most of a word, as "li" is of "jli".
const min_embedded_size = 4

// What people join to a name, as in "drruiz" and "Ruizlab".
const joined_before: List<Text> = ["dr", "prof", "team"]
const joined_after: List<Text> = ["lab", "labs", "group", "team", "etal"]

// Returns the ways of putting initials before a word of the name. The family name may come first.
pub fn logins(name: [Word]) -> List<Word> {
  [first, .., last] = name else return []
  var pairs = name[1..].map(word => (first.initial(), word))
  pairs.push((last.initial(), first))
  pairs.push((initials(name[..name.size - 1]), last))
  pairs
    .filter(((_, word)) => is_long(word) and not english.is_plain_word(word))
    .map(((letters, word)) => words.join([letters, word]))
}

fn is_long(name: Word) -> Bool { name.key.char_count() >= min_embedded_size }

// Returns whether the word is a usual compound of a name, or a capital inside it sets one off.
pub fn has_name(known: Spellings, text: Str, word: Word) -> Bool {
  is_compound(known, word) or is_plural(known, text, word) or is_set_off(known, text, word)
}

fn is_compound(known: Spellings, word: Word) -> Bool {
  known.has_login(word)
    or joined_before.any(before => word.between(before, "") is some(rest) and known.has(rest))
    or joined_after.any(after => {
      word.between("", after) is some(rest)
        and (known.has(rest) or (rest.between("the", "") is some(name) and known.has(name)))
    })
}

// This covers a possessive with no apostrophe too. In lower case it's more likely a word like
// "chaos".
fn is_plural(known: Spellings, text: Str, word: Word) -> Bool {
  word.has_upper_case(text) and ["s", "es"].any(ending => {
    stem = word.between("", ending) else return false
    (is_long(stem) and known.has(stem))
      or umlauts.near(known.varying, stem)
        .any(name => is_long(name) and umlauts.are_same(name, stem))
  })
}

// This is usual in a citation's key or a file's name.
fn is_set_off(known: Spellings, text: Str, word: Word) -> Bool {
  pieces = words.split_at_capitals(text, word.span)
  for start in 0..pieces.size {
    if known.name_size(text, pieces[start..]) > 0 { return true }
  }

  false
}

// In an address, a name counts wherever it is in a word.
pub fn is_embedded_in(known: Spellings, word: Word) -> Bool {
  known.sorted.any(name => word.key.contains(name) and stands_out(name, word.key.size - name.size))
    or known.varying.any(
      name => umlauts.size_around(word, name) is some(around) and stands_out(name.key, around)
    )
}

fn stands_out(name: Str, size_around: Int) -> Bool {
  name.size >= min_embedded_size or size_around <= 2
}
