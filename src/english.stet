// Tells ordinary English from a name that's typed in pieces. A gap at every "I'm a" would spell out
// the name that it hides.
import ./names
import ./syntax { Person }
import ./umlauts
import ./words { Span, Word }

const endings: Set<Text> = Set.of(["m", "s", "t", "d", "re", "ve", "ll"])

const common_words: Set<Text> = Set.of(
  """
    a about add after again all also am an and any are art as ask at back bad be been before bell
    best big bill bit black block both brown but by call can case chance come could data day did do
    does down each else end even ever far few field find first fit for frank from get give go good
    got grace grant gray green grey had hall has have he her here high hill him his hope how i if in
    into is it its just king know lane last law less let like line list long look lot love low made
    make man many mark may me mean men more most much must my near need new next no nor not now of
    off old on once one only or other our out over own page park part per power price put read red
    rich rose run same saw say see seem set shall sharp she short should show small so some song
    soon stone strong such sun take tell ten test than that the their them then there these they
    this those thus time to too try two under up us use very ward was way we well wells were west
    what when where which while white who why will with wood work would yes yet you young your
    """.words()
    .map(word => Text(word))
)

// Returns whether these words of the text only spell a name by chance. In lower case, common words
// that spell a whole name of several words are still taken for it.
pub fn is_ordinary(people: [Person], text: Str, run: [Word], is_whole: Bool) -> Bool {
  claim if result { run.size > 1 and not is_as_listed(people, text, run) }

  if run.size < 2 { return false }
  may_be_chance = has_pair(run, (word, next) => ends_contraction(text, word, next))
    or (are_common(text, run) and (not is_whole or not names.has_no_capital(text, run[0])))
  may_be_chance and not is_as_listed(people, text, run)
}

fn has_pair(run: [Word], is_wanted: fn(Word, Word) -> Bool) -> Bool {
  for at in 1..run.size {
    if is_wanted(run[at - 1], run[at]) { return true }
  }

  false
}

fn is_ending(text: Str, word: Word) -> Bool {
  endings.has(word.key) and ["'", "’"].any(apostrophe => {
    text[..word.span.start].strip_suffix(apostrophe) is some(before) and words.ends_in_word(before)
  })
}

// The "Re" of an "O'Reilly" that's hyphenated at a line's end doesn't end anything.
fn ends_contraction(text: Str, word: Word, next: Word) -> Bool {
  gap = text[word.span.end..next.span.start]
  goes_on = gap.is_empty() or (gap.has('\n') and words.is_break_in_word(text, word.span, next.span))
  is_ending(text, word) and not goes_on
}

// Returns whether these are separate common words, with no capital after the first letter.
fn are_common(text: Str, run: [Word]) -> Bool {
  Span { start, end } = words.span_of(run)
  run.all(word => common_words.has(word.key))
    and not text[start..end].char_list()[1..].any(c => words.is_capital(c))
    and not has_pair(run, (word, next) => words.is_break_in_word(text, word.span, next.span))
}

// Returns whether a reviewer's name or alias has these words in a row.
fn is_as_listed(people: [Person], text: Str, run: [Word]) -> Bool {
  people.any(person => {
    person.role == :reviewer
      and (has_words(person.name, text, run)
        or person.aliases.any(alias => has_words(alias, text, run)))
  })
}

// Only the exact letters can tell "van't Hoff" for 't Hoff from "isn't he" for T. He.
fn has_words(name: Str, text: Str, run: [Word]) -> Bool {
  listed = words.split(name)
  Span { start, end } = words.span_of(run)
  umlauts.contains(phrase(name, listed), phrase(text, run))
    and (not is_ending(text, run[0]) or name.contains(text[start..end]))
}

// Returns the words with a space on both sides of each, where "King's" counts as one.
fn phrase(text: Str, run: [Word]) -> Word {
  space = Word { span: Span { start: 0, end: 0 }, key: " " }
  var joined = space
  for at, word in run {
    if at > 0 and not is_ending(text, word) { joined.add(space) }
    joined.add(word)
  }

  joined.add(space)
  joined
}
