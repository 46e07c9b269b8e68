// Tells a reviewer's whole name, which no ruling may free, from a part of it.
import ./spellings
import ./syntax { Person }
import ./umlauts
import ./words { Word, spelled }

// A longer word than this isn't likely to spell a name backward by chance.
const max_chance_size = 4

// With no more words than this between them, a name's first and last words read as the whole name.
const max_words_between = 2

// A name's first and last words, and the ways to spell it that have both.
pub type FullName { first: Word, last: Word, forward: List<Word>, backward: List<Word> }

// The words spell all of a reviewer's name, as it's listed.
pub spec fn is_whole_name(people: [Person], run: [Word]) -> Bool {
  any person in people {
    name = words.split(person.name)
    person.role == :reviewer and name.size > 0 and spelled(run) == spelled(name)
  }
}

pub spec fn FullName.is_spelled_by(self, run: [Word]) -> Bool {
  any whole in @forward { whole.key.bytes == spelled(run) }
}

pub spec fn has_reviewers(found: [FullName], people: [Person]) -> Bool {
  every person in people {
    listed = words.split(person.name)
    if person.role == :reviewer and listed.size > 0 {
      any name in found { name.is_spelled_by(listed) }
    }
  }
}

pub fn of_reviewers(people: [Person]) -> List<FullName> {
  claim has_reviewers(result, people)

  people.filter(person => person.role == :reviewer).filter_map(person => full_name(person.name))
}

fn full_name(name: Str) -> FullName? {
  claim if words.split(name).size > 0 {
    result is some(found) and found.is_spelled_by(words.split(name))
  }

  listed = words.split(name)
  untitled = listed.filter(word => not spellings.is_title(word))
  own = if untitled.is_empty() { listed[..] } else { untitled[..] }
  (first, last) = (try own.first(), try own.last())
  var found = FullName { first, last, forward: [words.join(listed), words.join(own)], backward: [] }

  if own.size > 1 {
    found.forward.push(words.join([first, last]))
    found.backward.push(words.join([last, first]))
  }

  found
}

// Returns whether the name's first and last words are both among these.
pub fn FullName.has_ends_in(self, run: [Word]) -> Bool {
  run.any(word => umlauts.are_same(word, @first)) and run.any(word => umlauts.are_same(word, @last))
}

// Returns whether these words of the text have the whole name, however it's joined or broken.
pub fn FullName.is_in(self, text: Str, run: [Word]) -> Bool {
  claim every start in 0..run.size {
    every end in start + 1..=run.size {
      if @is_spelled_by(run[start..end]) { result }
    }
  }

  joined = words.join(run)
  may_be_chance = run.size == 1 and joined.key.is_ascii() and joined.key.size <= max_chance_size
  @forward.any(whole => umlauts.contains(joined, whole))
    or (not may_be_chance and @backward.any(whole => umlauts.contains(joined, whole)))
    or run.any(word => @has_ends_in(words.split_at_capitals(text, word.span)))
}

// Returns how many words the name takes up, if its first and last words come close together at the
// start of `rest`, in either order. Only the flagged words can be those two.
pub fn FullName.spread_size(self, rest: [Word], is_flagged: [Bool]) -> Size? {
  var size: Size? = none
  for (one, other) in [(@first, @last), (@last, @first)] {
    end = spelling_size(one, rest, is_flagged) else continue
    for start in end..=min(end + max_words_between, rest.size) {
      more = spelling_size(other, rest[start..], is_flagged[start..]) else continue
      size = start + more
    }
  }

  size
}

// Returns how many flagged words at the start of `rest` spell this one, as "Xiao-Ming" may.
fn spelling_size(word: Word, rest: [Word], is_flagged: [Bool]) -> Size? {
  var joined = words.join([])
  for at, piece in rest {
    if not is_flagged[at] { break }
    joined.add(piece)
    if not umlauts.starts_with(word, joined) { break }
    if umlauts.are_same(word, joined) { return at + 1 }
  }

  none
}
