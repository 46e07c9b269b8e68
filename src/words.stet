// Splits text into words that can be compared whatever their case, accents, spacing or punctuation.
import text_search
import unicode
import ./leaks
import ./umlauts

// The bytes of a text from `start` up to but not including `end`.
pub data Span { start: Size, end: Size }

pub fn Span.covers(self, inner: Span) -> Bool { @start <= inner.start and inner.end <= @end }

// Two words are the same if their keys are. As names, they're compared by ./umlauts.
pub data Word {
  span: Span,
  key: Text,
  // Its pattern, if that isn't its key. Few words have one, and the Box keeps the others small.
  umlauted: Box<Text>? = none,
}

pub fn Word.pattern(self) -> Str {
  if @umlauted is some(letters) { letters.value } else { @key }
}

// Joins the next word on to this one.
pub fn Word.add(edit self, next: Word) {
  claim @key.bytes == (old @key).bytes + next.key.bytes
  claim @span.start == old @span.start and @span.end == next.span.end

  if @umlauted is none and next.umlauted is not none { @umlauted = Box.of(@key) }
  if edit @umlauted is some(letters) { letters.value.add(next.pattern()) }
  @span.end = next.span.end
  @key.add(next.key)
}

// The keys of these words, with nothing between them.
pub spec fn spelled(run: [Word]) -> [u8] { run.flat_map(word => word.key.bytes) }

// Returns these words as one.
pub fn join(run: [Word]) -> Word {
  claim result.key.bytes == spelled(run)

  var joined = Word { span: run.first()?.span else Span { start: 0, end: 0 }, key: "" }
  for at, word in run {
    invariant joined.key.bytes == spelled(run[..at])

    joined.add(word)
  }

  joined
}

// Returns the word as it's spelled in the text that it came from.
pub fn Word.typed(self, text: Str) -> Str { text[@span.start..@span.end] }

pub fn Word.has_upper_case(self, text: Str) -> Bool {
  @typed(text).chars.any(c => unicode.is_upper(c))
}

// A letter in title case, such as ǅ, is a capital too, though it isn't in upper case.
pub fn Word.has_capital(self, text: Str) -> Bool { @typed(text).chars.any(c => is_capital(c)) }

// Returns what's between this beginning and this ending, if the word has both. It keeps its span.
pub fn Word.between(self, before: Str, after: Str) -> Word? {
  inner = try (try @key.strip_prefix(before)).strip_suffix(after)
  letters = @umlauted?.value.strip_prefix(before)?.strip_suffix(after)
  Word { span: @span, key: inner, umlauted: letters.map(rest => Box.of(Text(rest))) }
}

// Returns the first letter of the word's key. It keeps the word's span.
pub fn Word.initial(self) -> Word {
  letter = unicode.first_graphemes(@key, 1)
  is_umlaut = @pattern().get(letter.size) is some(next) and umlauts.is_optional(next)
  umlauted = if is_umlaut { some(Box.of(Text(@pattern()[..letter.size + 1]))) } else { none }
  Word { span: @span, key: letter, umlauted }
}

pub fn Word.script(self) -> unicode.Script? {
  @key.decode_char(0).map(first => unicode.script(first.0))
}

// Returns whether this is one character of a script that doesn't put spaces around its names.
pub fn Word.is_unspaced(self) -> Bool { @script() is some(script) and is_unspaced(script) }

type Class =
  | letter
  | digit     // Digits are a word of their own, so "Ruiz2019" has a name in it.
  | unspaced  // a character of a script that doesn't put spaces around its names
  | joiner    // an accent or an invisible character, which never ends a word
  | separator

fn classify(c: Char) -> Class {
  if c is 'a'..='z' | 'A'..='Z' { return :letter }
  if c is '0'..='9' { return :digit }
  if Int(c) < 128 { return :separator }
  if c is 'ª' | 'º' { return :separator }  // Unicode calls these letters, but they mark footnotes.
  if unicode.is_default_ignorable(c) or is_hangul_vowel_or_final(c) { return :joiner }
  match unicode.category(c) {
    :nonspacing_mark | :spacing_mark | :enclosing_mark => :joiner
    :decimal_number | :letter_number | :other_number => :digit
    :uppercase_letter | :lowercase_letter | :titlecase_letter => :letter
    :other_letter => if is_unspaced(unicode.script(c)) { :unspaced } else { :letter }
    // Modifier letters are here too, since they serve as apostrophes and footnote marks.
    else => :separator
  }
}

// These follow a consonant in a Korean syllable that's been typed as separate characters.
fn is_hangul_vowel_or_final(c: Char) -> Bool { c is '\u{1160}'..='\u{11ff}' }

fn is_unspaced(script: unicode.Script) -> Bool {
  script is :han | :hiragana | :katakana | :hangul | :thai | :lao | :khmer | :myanmar
}

pub fn ends_in_word(text: Str) -> Bool {
  var rest = text
  rest.next_back() is some(last) and classify(last) != :separator
}

pub fn is_capital(c: Char) -> Bool {
  unicode.is_upper(c) or (Int(c) >= 128 and unicode.category(c) == :titlecase_letter)
}

pub spec fn are_in_order(words: [Word]) -> Bool {
  every at, each_word in words {
    each_word.span.start <= each_word.span.end
      and (at == 0 or words[at - 1].span.end <= each_word.span.start)
  }
}

pub fn split(text: Str) -> List<Word> {
  claim are_in_order(result)

  var words = List<Word>(), start = 0, current = Class.separator
  for (at, c) in unicode.char_indices(text) {
    class = classify(c)
    if class == :joiner or (class == current and class != :unspaced) { continue }
    if current != :separator { words.push(word(text, start, at)) }
    start = at
    current = class
  }

  if current != :separator { words.push(word(text, start, text.size)) }
  words
}

// Punctuation with no space in it may be between two words, or inside one. So "well-known" is
// "well known" if it's split `apart`, and "wellknown" if it's `mended`.
pub type Splitting = apart | mended

pub fn split_by(text: Str, splitting: Splitting) -> List<Word> {
  claim are_in_order(result)

  pieces = split(text)
  if splitting == :apart { return pieces }
  var mended = List<Word>()
  for piece in take pieces {
    if mended.last() is some(last) and is_break_in_word(text, last.span, piece.span) {
      mended[mended.size - 1].add(piece)
    } else {
      mended.push(piece)
    }
  }

  mended
}

pub fn split_keys(text: Str, splitting: Splitting) -> List<Text> {
  claim result == leaks.keys(split_by(text, splitting))

  split_by(text, splitting).map(each_word => each_word.key)
}

// Returns whether what's between two pieces is like that in "don't", or in a word that's hyphenated
// at a line's end. A soft hyphen counts as part of the piece before it.
pub fn is_break_in_word(text: Str, before: Span, after: Span) -> Bool {
  gap = text[before.end..after.start]
  if gap.is_empty() { return false }
  not gap.chars.any(c => c.is_space())
    or ["-", "\u{2010}", "\u{2011}"].any(hyphen => gap.starts_with(hyphen))
    or text[..before.end].ends_with("\u{ad}")
}

// Returns the words that are run together in one like "ARuizEtAl": A, Ruiz, Et and Al. It's empty
// if no capital divides the word.
pub fn split_at_capitals(text: Str, span: Span) -> List<Word> {
  require span.start < span.end

  // Nearly every word is this plain, and needn't be decoded.
  if text.bytes[span.start + 1..span.end].all(byte => byte is 'a'..='z') { return [] }

  var pieces = List<Word>(), start = span.start, capital: Size? = none, is_after_lower = false
  for (offset, c) in unicode.char_indices(text[span.start..span.end]) {
    at = span.start + offset
    is_upper = unicode.is_upper(c)
    if not is_upper and not unicode.is_lower(c) { continue }

    // A piece begins at a capital that has a small letter on either side.
    boundary = if not is_upper { capital } else if is_after_lower { at } else { none }
    if boundary is some(next) and next > start {
      pieces.push(word(text, start, next))
      start = next
    }

    capital = if is_upper { at } else { none }
    is_after_lower = not is_upper
  }

  if start > span.start { pieces.push(word(text, start, span.end)) }
  pieces
}

pub fn word(text: Str, start: Size, end: Size) -> Word {
  typed = text[start..end]
  span = Span { start, end }
  if typed.is_ascii() { return Word { span, key: typed.lower_ascii() } }
  Word { span, key: key(typed), umlauted: umlauts.pattern(typed).map(letters => Box.of(letters)) }
}

pub fn key(spelling: Str) -> Text {
  if spelling.is_ascii() { return spelling.lower_ascii() }
  var plain = ""
  for c in unicode.fold_full(unicode.nfkd(spelling)).chars {
    if not unicode.is_default_ignorable(c) and unicode.category(c) != :nonspacing_mark {
      plain.push_char(c)
    }
  }

  text_search.fold(plain)  // This covers letters such as ø and ł, whose accents don't come off.
}

// Returns the text that these words take up, with what's between them.
pub fn span_of(words: [Word]) -> Span {
  require not words.is_empty()

  Span { start: words[0].span.start, end: words[words.size - 1].span.end }
}

pub proof fn span_has_every_word(words: [Word]) {
  require are_in_order(words), words.size > 0
  claim every each_word in words {
    words[0].span.start <= each_word.span.start
      and each_word.span.end <= words[words.size - 1].span.end
  }

  if words.size > 1 { span_has_every_word(words[..words.size - 1]) }
}
