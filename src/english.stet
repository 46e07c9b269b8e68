// Tells ordinary English from a name. A gap at every "will" or "I'm a" would spell out the name
// that it hides. The lists here are built in, unlike the everyday words, which a bundle gives.
import ./leaks { keys }
import ./syntax { Person }
import ./umlauts
import ./words { Span, Word }

const contraction_endings: Set<Text> = Set.of(["m", "s", "t", "d", "re", "ve", "ll"])

// A plain word is also a name, or a piece of one. It's left even by itself, but only in lower case.
// So "will" is left for Will Long, while "test", which is only common, is cut for Nora Test.
const plain_words: Set<Text> = word_set("{plain_and_common} {only_plain}")

// Common words are only left two or more in a row, but the first may have a capital. So "As a" is
// left for Asa, while "Le van", whose words are only plain, is cut for Levan.
const common_words: Set<Text> = word_set("{plain_and_common} {only_common}")

const plain_and_common = """
  all an and are art as at be bell best bill black block brown but by can case chance day do else
  field for frank go good grace grant gray green grey hall has he hill hope if in is it king lane
  law long love low man mark may me my new no not of on or page park power price read rich rose
  sharp short small so song stone strong sun the to up us ward was we wells west white will wood
  young
  """

const only_plain = "al da dale de del den der di du et la le max min van von"

const only_common = """
  a about add after again also am any ask back bad been before big bit both call come could data did
  does down each end even ever far few find first fit from get give got had have her here high him
  his how i into its just know last less let like line list look lot made make many mean men more
  most much must near need next nor now off old once one only other our out over own part per put
  red run same saw say see seem set shall she should show some soon such take tell ten test than
  that their them then there these they this those thus time too try two under use very way well
  were what when where which while who why with work would yes yet you your
  """

fn word_set(listed: Str) -> Set<Text> { Set.of(listed.words().map(word => Text(word))) }

pub fn is_plain_word(word: Word) -> Bool { plain_words.has(word.key) }

// Each of these words of the text is a plain one or "a", typed in lower case with no accent.
pub spec fn is_plain_run(text: [u8], run: [Word]) -> Bool {
  every word in run {
    word.span.start <= word.span.end <= text.size
      and text[word.span.start..word.span.end] == word.key
      and (word.key == "a" or plain_words.has(word.key))
  }
}

pub fn are_plain(text: Str, run: [Word]) -> Bool {
  claim result == is_plain_run(text, run)

  run.all(word => {
    is_as_typed = text[word.span.start..word.span.end] == word.key
    is_as_typed and (word.key == "a" or plain_words.has(word.key))
  })
}

spec fn may_be_ending(text: [u8], word: Word) -> Bool {
  contraction_endings.has(word.key)
    and word.span.start <= text.size
    and (text[..word.span.start].ends_with("'") or text[..word.span.start].ends_with("’"))
}

spec fn is_lower_case(text: [u8], word: Word) -> Bool {
  word.span.start <= word.span.end <= text.size and text[word.span.start..word.span.end] == word.key
}

spec fn may_be_common(text: [u8], run: [Word]) -> Bool {
  every at, word in run {
    common_words.has(word.key) and (at == 0 or is_lower_case(text, word))
  }
}

// These are the very words of a reviewer's name or alias.
spec fn is_listed(people: [Person], run: [Word]) -> Bool {
  any person in people {
    person.role == :reviewer
      and (keys(words.split(person.name)) == keys(run)
        or any alias in person.aliases { keys(words.split(alias)) == keys(run) })
  }
}

// No words but these are ever taken for ordinary English.
pub spec fn may_be_ordinary(people: [Person], text: [u8], run: [Word], is_whole: Bool) -> Bool {
  opaque

  if run.size < 2 { return false }
  may_be_chance = (any at in 0..run.size - 1 { may_be_ending(text, run[at]) })
    or (may_be_common(text, run) and not (is_whole and is_lower_case(text, run[0])))
  may_be_ending(text, run[0]) or (may_be_chance and not is_listed(people, run))
}

// Returns whether these words of the text only spell a name by chance. In lower case, common words
// that spell a whole name of several words are still taken for it.
pub fn is_ordinary(people: [Person], text: Str, run: [Word], is_whole: Bool) -> Bool {
  claim if result { may_be_ordinary(people, text, run, is_whole) }

  if run.size < 2 { return false }
  may_be_chance = has_pair(run, (word, next) => ends_contraction(text, word, next))
    or (are_common(text, run) and not (is_whole and run[0].typed(text) == run[0].key))
  may_be_chance and not is_as_listed(people, text, run)
}

fn has_pair(run: [Word], is_wanted: fn(Word, Word) -> Bool) -> Bool {
  for at in 1..run.size {
    if is_wanted(run[at - 1], run[at]) { return true }
  }

  false
}

fn is_contraction_ending(text: Str, word: Word) -> Bool {
  claim if result { may_be_ending(text, word) }

  contraction_endings.has(word.key) and ["'", "’"].any(apostrophe => {
    text[..word.span.start].strip_suffix(apostrophe) is some(before) and words.ends_in_word(before)
  })
}

// The "Re" of an "O'Reilly" that's hyphenated at a line's end doesn't end anything.
fn ends_contraction(text: Str, word: Word, next: Word) -> Bool {
  gap = text[word.span.end..next.span.start]
  goes_on = gap.is_empty() or (gap.has('\n') and words.is_break_in_word(text, word.span, next.span))
  is_contraction_ending(text, word) and not goes_on
}

// Returns whether these are separate common words, with no accent, and no capital after the first
// letter.
fn are_common(text: Str, run: [Word]) -> Bool {
  claim if result { may_be_common(text, run) }

  first = run[0].typed(text)
  run.all(word => common_words.has(word.key))
    and first.equals_no_case_ascii(run[0].key)
    and first[1..] == run[0].key[1..]
    and run[1..].all(word => word.typed(text) == word.key)
    and not has_pair(run, (word, next) => words.is_break_in_word(text, word.span, next.span))
}

// Returns whether a reviewer's name or alias has these words in a row.
fn is_as_listed(people: [Person], text: Str, run: [Word]) -> Bool {
  claim if is_listed(people, run) and run.size > 0 { result or may_be_ending(text, run[0]) }

  people.any(person => {
    person.role == :reviewer
      and (has_words(person.name, text, run)
        or person.aliases.any(alias => has_words(alias, text, run)))
  })
}

// Only the exact letters can tell "van't Hoff" for 't Hoff from "isn't he" for T. He.
fn has_words(name: Str, text: Str, run: [Word]) -> Bool {
  claim if keys(words.split(name)) == keys(run) and run.size > 0 {
    result or may_be_ending(text, run[0])
  }

  Span { start, end } = words.span_of(run)
  if is_contraction_ending(text, run[0]) and not name.contains(text[start..end]) { return false }
  listed = words.split(name)
  listed.map(word => word.key) == run.map(word => word.key)
    or umlauts.contains(phrase(name, listed), phrase(text, run))
}

// Returns the words with a space on both sides of each, where "King's" counts as one.
fn phrase(text: Str, run: [Word]) -> Word {
  space = Word { span: Span { start: 0, end: 0 }, key: " " }
  var joined = space
  for at, word in run {
    if at > 0 and not is_contraction_ending(text, word) { joined.add(space) }
    joined.add(word)
  }

  joined.add(space)
  joined
}
