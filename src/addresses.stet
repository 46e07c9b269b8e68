// Recognizes mail and web addresses, paths and files' names.
import unicode
import ./words { Span, Word }

// A file such as "analysis.R" is cut if it has a name, but its words aren't listed just because
// they begin like one.
pub type Purpose = cutting | listing

// Returns where each address begins and ends among the words.
fn find(text: Str, all_words: [Word], purpose: Purpose) -> List<(Size, Size)> {
  var found = List<(Size, Size)>(), start = 0
  for at, word in all_words {
    if all_words.get(at + 1) is some(next) {
      if not text[word.span.end..next.span.start].chars.any(c => c.is_space()) { continue }
    }

    if is_address(text, all_words[start..at + 1], purpose) { found.push((start, at + 1)) }
    start = at + 1
  }

  found
}

// Returns a flag for each word, which is set if it's in an address.
pub fn flag_words(text: Str, all_words: [Word], purpose: Purpose) -> List<Bool> {
  claim result.size == all_words.size

  var in_address = List.filled(all_words.size, false)
  for (start, end) in find(text, all_words, purpose) {
    for at in start..end { in_address[at] = true }
  }

  in_address
}

// Returns where each stretch of each address begins and ends among the words. Most addresses are
// one stretch, but in a script without spaces, an address takes in the sentence around it.
pub fn stretches(text: Str, all_words: [Word]) -> List<(Size, Size)> {
  var found = List<(Size, Size)>()
  for (first, end) in find(text, all_words, :cutting) {
    var start = first
    for at in first..end {
      if at + 1 < end and is_same_stretch(text, all_words[at], all_words[at + 1]) { continue }
      found.push((start, at + 1))
      start = at + 1
    }
  }

  found
}

// A character of such a script is only joined on by an address's own punctuation, as in "王@uni".
fn is_same_stretch(text: Str, word: Word, next: Word) -> Bool {
  gap = text[word.span.end..next.span.start]
  (not gap.is_empty() and gap.is_ascii()) or not (word.is_unspaced() or next.is_unspaced())
}

fn is_address(text: Str, run: [Word], purpose: Purpose) -> Bool {
  if run[0].key == "www" { return true }
  span = words.span_of(run)

  // Nearly every run is just a word between spaces, and needn't be searched.
  is_bare = [span.start - 1, span.end].all(at => text.get(at) is some(byte) and byte.is_space())
  if run.size == 1 and is_bare { return false }

  (before, typed) = (text[..span.start], text[span.start..span.end])
  is_mail_or_handle = typed.has('@') or before.ends_with("@")
  is_web = typed.has('/') and typed.has('.')
  is_path = before.ends_with("/") or typed.has('\\') or has_opening_slash(up_to_spaces(text, span))
  is_site_or_file = run[1..].any(word => is_file_ending(text, word))
    or (purpose == :cutting and has_odd_file_ending(text, span))
  is_mail_or_handle or is_web or is_path or is_site_or_file
}

// Returns this span of the text, with whatever touches it on each side.
fn up_to_spaces(text: Str, span: Span) -> Str {
  (_, before) = unicode.split_suffix_where(text[..span.start], c => not c.is_space())
  (after, _) = unicode.split_prefix_where(text[span.end..], c => not c.is_space())
  text[span.start - before.size..span.end + after.size]
}

// Returns whether a slash comes where a path would begin, as in `setwd("/home` and "C:/Users".
fn has_opening_slash(typed: Str) -> Bool {
  for (at, c) in unicode.char_indices(typed) {
    if typed.get(at + c.utf8_size()) == '/' and may_open_path(c) { return true }
  }

  false
}

// A quotation mark that closes in one language opens in another.
fn may_open_path(c: Char) -> Bool {
  c is '"' | '\'' | '`' | ':' | '：' | '=' | '<'
    or unicode.category(c) is :open_punctuation | :initial_punctuation | :final_punctuation
}

// Returns whether this is like the "org" of a site or the "pdf" of a file. A capital after the dot
// more likely begins a sentence.
fn is_file_ending(text: Str, word: Word) -> Bool {
  text[..word.span.start].ends_with(".") and text[word.span.start] is 'a'..='z'
}

// Returns whether the span ends like "check.R" or "UNI.EDU". These endings only count at the end.
fn has_odd_file_ending(text: Str, span: Span) -> Bool {
  start = if text[..span.start].ends_with(".") { span.start - 1 } else { span.start }
  (_, some(ending)) = text[start..span.end].cut_last('.') else return false
  ending is "R" | "Rmd" | "7z"
    or (2 <= ending.char_count() <= 4 and ending.chars.all(c => unicode.is_upper(c)))
}
