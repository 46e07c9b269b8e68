// Tells a reviewer's whole name, which no ruling may free, from a part of it.
import ./names { spelling }
import ./syntax { Person }
import ./words { Word }

// A longer word than this isn't likely to spell a name backward by chance.
const max_chance_size = 4

// The keys of a name's first and last words, and the ways to spell it that have both.
pub type FullName { first: Text, last: Text, forward: List<Text>, backward: List<Text> }

pub fn of_reviewers(people: [Person]) -> List<FullName> {
  people.filter(person => person.role == :reviewer).filter_map(person => full_name(person.name))
}

fn full_name(name: Str) -> FullName? {
  listed = words.split(name)
  untitled = listed.filter(word => not names.is_title(word))
  own = if untitled.is_empty() { listed[..] } else { untitled[..] }
  (first, last) = (try own.first(), try own.last())
  var found = FullName {
    first: first.key,
    last: last.key,
    forward: [spelling(listed), spelling(own)],
    backward: [],
  }

  if own.size > 1 {
    found.forward.push(first.key + last.key)
    found.backward.push(last.key + first.key)
  }

  found
}

// Returns whether the name's first and last words are both among these.
pub fn FullName.has_ends_in(self, run: [Word]) -> Bool {
  run.any(word => word.key == @first) and run.any(word => word.key == @last)
}

// Returns whether these words of the text have the whole name, however it's joined or broken.
pub fn FullName.is_in(self, text: Str, run: [Word]) -> Bool {
  joined = spelling(run)
  may_be_chance = run.size == 1 and joined.is_ascii() and joined.size <= max_chance_size
  @forward.any(whole => joined.contains(whole))
    or (not may_be_chance and @backward.any(whole => joined.contains(whole)))
    or run.any(word => @has_ends_in(words.split_at_capitals(text, word.span)))
}
