// Finds the reviewers' names in text.
part proofs/names

import ./addresses
import ./compounds
import ./full_names { FullName }
import ./rulings { Places, Ruling }
import ./spellings { Spellings, names_reviewer }
import ./syntax { Person }
import ./words { Span, Word }

pub type Names {
  pub readonly people: List<Person>,
  pub readonly everyday: Set<Text>,  // the keys of the words that "everyday:" gives
  known: Spellings,
  full_names: List<FullName>,
}
  claim identical(@known.people, @people)
  claim full_names.has_reviewers(@full_names, @people)

// The bundle gives this word as an everyday one, and here it has no capital and isn't in an
// address.
spec fn is_everyday_use(everyday: Set<Text>, text: Str, all_words: [Word], at: Size) -> Bool {
  at < all_words.size
    and everyday.has(all_words[at].key)
    and not all_words[at].has_capital(text)
    and addresses.flag_words(text, all_words, :cutting).get(at) == false
}

// Words `start..end` of the text name a reviewer, and aren't just one everyday word.
pub spec fn must_hide(
  people: [Person],
  everyday: Set<Text>,
  text: Str,
  all_words: [Word],
  start: Size,
  end: Size,
) -> Bool {
  opaque

  start < end <= all_words.size
    and names_reviewer(people, text, all_words[start..end])
    and (end > start + 1 or not is_everyday_use(everyday, text, all_words, start))
}

// This word of a run that names a reviewer is in a place of a "keep:", and the run isn't the whole
// of a reviewer's name.
pub spec fn may_keep(people: [Person], ruled: [Ruling], run: [Word], word: Word) -> Bool {
  opaque

  rulings.is_ruled(ruled, :keep, word.span) and not full_names.is_whole_name(people, run)
}

pub fn Names.new(people: [Person], everyday: Set<Text>) -> Names {
  claim identical(result.people, people) and identical(result.everyday, everyday)

  Names { people, everyday, known: Spellings(people), full_names: full_names.of_reviewers(people) }
}

// Returns where `text`, whose words are given, names a reviewer, apart from what its rulings keep.
// Neighboring names share a span.
pub fn Names.find(self, text: Str, all_words: [Word], ruled: [Ruling] = []) -> List<Span> {
  proved require words.are_in_order(all_words)
  claim every start in 0..all_words.size {
    every end in start + 1..=all_words.size {
      if must_hide(@people, @everyday, text, all_words, start, end) {
        every at in start..end {
          (any span in result { span.covers(all_words[at].span) })
            or may_keep(@people, ruled, all_words[start..end], all_words[at])
        }
      }
    }
  }

  was_name = @mark_names(text, all_words)
  var is_name = copy was_name
  @unmark_kept(text, all_words, ruled, edit is_name)
  is_kept = List.filled_by(all_words.size, at => was_name[at] and not is_name[at])
  @mark_spread_names(all_words, is_kept, edit is_name)
  join_marked(all_words, is_name)
}

// Returns a flag for each word, which is set if it would be cut as a name without any rulings.
fn Names.mark_names(self, text: Str, all_words: [Word]) -> List<Bool> {
  claim result.size == all_words.size
  claim every start in 0..all_words.size {
    every end in start + 1..=all_words.size {
      if must_hide(@people, @everyday, text, all_words, start, end) {
        every at in start..end { result[at] }
      }
    }
  }

  is_everyday = @flag_everyday(text, all_words)
  var is_name = @mark_spellings(text, all_words, is_everyday)
  @mark_compounds(text, all_words, is_everyday, edit is_name)
  @mark_addresses(text, all_words, edit is_name)
  @mark_initials(text, all_words, edit is_name)
  is_name
}

// Unmarks each run of marked words that the rulings keep.
fn Names.unmark_kept(self, text: Str, all_words: [Word], ruled: [Ruling], edit is_name: [Bool]) {
  proved require words.are_in_order(all_words) and is_name.size == all_words.size
  claim unmarks_only_kept(@people, ruled, all_words, is_name, old is_name)

  kept = Places(ruled, :keep)
  var start = 0
  while start < all_words.size {
    // Each run begins after a word that wasn't marked, so no name reaches into it from outside.
    invariant start == 0 or start > all_words.size or not (old is_name)[start - 1]
    invariant every at in start..all_words.size { is_name[at] == (old is_name)[at] }

    var end = start
    while end < all_words.size and is_name[end] { end += 1 }
    if end > start and @is_kept(text, all_words[start..end], kept) {
      proof kept_run_has_kept_parts(@people, ruled, kept, all_words, start, end)
      is_name[start..end].fill(false)
    }

    start = end + 1
  }
}

// Marks kept runs again where they'd show a whole name between them, as in "Ana M. Ruiz".
fn Names.mark_spread_names(self, all_words: [Word], is_kept: [Bool], edit is_name: [Bool]) {
  claim keeps_marks(is_name, old is_name)

  for start in 0..all_words.size {
    if not is_kept[start] { continue }
    for name in @full_names {
      size = name.spread_size(all_words[start..], is_kept[start..]) else continue
      for at in start..start + size {
        if is_kept[at] { is_name[at] = true }
      }
    }
  }

  // A cut is lifted whole, or not at all.
  for at in 1..all_words.size {
    if is_name[at - 1] and is_kept[at] { is_name[at] = true }
  }

  for at in reverse 1..all_words.size {
    if is_name[at] and is_kept[at - 1] { is_name[at - 1] = true }
  }
}

// Returns whether the run is all within one of the places, and has no whole name in it.
fn Names.is_kept(self, text: Str, run: [Word], kept: Places) -> Bool {
  proved require words.are_in_order(run) and not run.is_empty()
  claim if result { is_kept_run(@people, kept, run) }

  proof words.span_has_every_word(run)
  kept.cover(words.span_of(run)) and not @full_names.any(name => name.is_in(text, run))
}

// Returns a flag for each word, which is set if the editor has said that it's no name by itself.
fn Names.flag_everyday(self, text: Str, all_words: [Word]) -> List<Bool> {
  claim result.size == all_words.size
  claim every at, flag in result { flag == is_everyday_use(@everyday, text, all_words, at) }

  if @everyday.is_empty() { return List.filled(all_words.size, false) }
  in_address = addresses.flag_words(text, all_words, :cutting)
  List.filled_by(all_words.size, at => {
    @everyday.has(all_words[at].key) and not all_words[at].has_capital(text) and not in_address[at]
  })
}

fn join_marked(all_words: [Word], is_name: [Bool]) -> List<Span> {
  proved require words.are_in_order(all_words) and is_name.size == all_words.size
  claim every at, word in all_words {
    if is_name[at] {
      any span in result { span.covers(word.span) }
    }
  }

  var spans = List<Span>()
  for at, word in all_words {
    invariant if at > 0 and is_name[at - 1] {
      spans.last() is some(span)
        and span.start <= all_words[at - 1].span.start
        and span.end == all_words[at - 1].span.end
    }

    if not is_name[at] { continue }
    if at > 0 and is_name[at - 1] {
      spans[spans.size - 1].end = word.span.end
    } else {
      spans.push(word.span)
    }
  }

  spans
}

// Returns a flag for each word, which is set if it's in a run that spells a name.
fn Names.mark_spellings(self, text: Str, all_words: [Word], is_everyday: [Bool]) -> List<Bool> {
  proved require is_everyday.size == all_words.size
  claim are_names_marked(@people, text, all_words, is_everyday, result)

  var is_name = List.filled(all_words.size, false)
  for start in 0..all_words.size {
    size = @known.name_size(text, all_words[start..])
    if size == 1 and is_everyday[start] { continue }
    for at in start..start + size { is_name[at] = true }
  }

  is_name
}

// Marks each word that a name is run together in, as in "drruiz" and "RuizEtAl".
fn Names.mark_compounds(
  self,
  text: Str,
  all_words: [Word],
  is_everyday: [Bool],
  edit is_name: [Bool],
) {
  claim keeps_marks(is_name, old is_name)

  for at, word in all_words {
    if not is_everyday[at] and compounds.has_name(@known, text, word) { is_name[at] = true }
  }
}

// Marks all of a mail, web or file address that has a name in it, since the rest says where they
// work.
fn Names.mark_addresses(self, text: Str, all_words: [Word], edit is_name: [Bool]) {
  claim keeps_marks(is_name, old is_name)

  for (start, end) in addresses.stretches(text, all_words) {
    if is_name[start..end].has(true)
        or all_words[start..end].any(word => compounds.is_embedded_in(@known, word)) {
      for at in start..end { is_name[at] = true }
    }
  }
}

// Extends each name over the initials beside it, as in "A. M. Ruiz" and "Ruiz AM".
fn Names.mark_initials(self, text: Str, all_words: [Word], edit is_name: [Bool]) {
  claim keeps_marks(is_name, old is_name)

  for at in 1..all_words.size {
    if is_name[at - 1] and @known.is_initial(text, all_words[at]) { is_name[at] = true }
  }

  for at in reverse 1..all_words.size {
    if is_name[at] and @known.is_initial(text, all_words[at - 1]) { is_name[at - 1] = true }
  }
}
