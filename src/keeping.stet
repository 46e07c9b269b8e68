// Applies the editor's "keep:" rulings, which put a part of a name back, but never all of it.
part proofs/keeping

import ./full_names
import ./marks { keeps_marks }
import ./names { Names }
import ./rulings { Places, Ruling }
import ./syntax { Person }
import ./words { Word }

// This word of a run that names a reviewer is in a place of a "keep:", and the run isn't the whole
// of a reviewer's name.
pub spec fn may_keep(people: [Person], ruled: [Ruling], run: [Word], word: Word) -> Bool {
  opaque

  rulings.is_ruled(ruled, :keep, word.span) and not full_names.is_whole_name(people, run)
}

// Of any words in a row that were all marked, each one still is, or may be kept.
pub spec fn unmarks_only_kept(
  people: [Person],
  ruled: [Ruling],
  all_words: [Word],
  after: [Bool],
  before: [Bool],
) -> Bool {
  after.size == all_words.size
    and before.size == all_words.size
    and every start in 0..all_words.size {
      every end in start + 1..=all_words.size {
        if every at in start..end { before[at] } {
          every at in start..end {
            after[at] or may_keep(people, ruled, all_words[start..end], all_words[at])
          }
        }
      }
    }
}

// Returns the marks on a text's words that are left once its rulings have kept what they may.
pub fn apply(
  reviewers: Names,
  text: Str,
  all_words: [Word],
  ruled: [Ruling],
  take was_name: List<Bool>,
) -> List<Bool> {
  proved require words.are_in_order(all_words) and was_name.size == all_words.size
  claim unmarks_only_kept(reviewers.people, ruled, all_words, result, old was_name)

  if ruled.is_empty() { return was_name }
  var is_name = copy was_name
  unmark_runs(reviewers, text, all_words, ruled, edit is_name)
  is_kept = List.filled_by(all_words.size, at => was_name[at] and not is_name[at])
  mark_spread_names(reviewers, all_words, is_kept, edit is_name)
  is_name
}

// Unmarks each run of marked words that the rulings keep.
fn unmark_runs(
  reviewers: Names,
  text: Str,
  all_words: [Word],
  ruled: [Ruling],
  edit is_name: [Bool],
) {
  proved require words.are_in_order(all_words) and is_name.size == all_words.size
  claim unmarks_only_kept(reviewers.people, ruled, all_words, is_name, old is_name)

  kept = Places(ruled, :keep)
  var start = 0
  while start < all_words.size {
    // Each run begins after a word that wasn't marked, so no name reaches into it from outside.
    invariant start == 0 or start > all_words.size or not (old is_name)[start - 1]
    invariant every at in start..all_words.size { is_name[at] == (old is_name)[at] }

    var end = start
    while end < all_words.size and is_name[end] { end += 1 }
    if end > start and can_keep(reviewers, text, all_words[start..end], kept) {
      proof kept_run_has_kept_parts(reviewers.people, ruled, kept, all_words, start, end)
      is_name[start..end].fill(false)
    }

    start = end + 1
  }
}

// Returns whether the run is all within one of the places, and has no whole name in it.
fn can_keep(reviewers: Names, text: Str, run: [Word], kept: Places) -> Bool {
  proved require words.are_in_order(run) and not run.is_empty()
  claim if result { is_kept_run(reviewers.people, kept, run) }

  proof words.span_has_every_word(run)
  kept.cover(words.span_of(run)) and not reviewers.full_names.any(name => name.is_in(text, run))
}

// Marks kept runs again where they'd show a whole name between them, as in "Ana M. Ruiz".
fn mark_spread_names(reviewers: Names, all_words: [Word], is_kept: [Bool], edit is_name: [Bool]) {
  claim keeps_marks(is_name, old is_name)

  for start in 0..all_words.size {
    if not is_kept[start] { continue }
    for name in reviewers.full_names {
      size = name.spread_size(all_words[start..], is_kept[start..]) else continue
      for at in start..start + size {
        if is_kept[at] { is_name[at] = true }
      }
    }
  }

  // A cut is lifted whole, or not at all.
  marks.extend(edit is_name, at => is_kept[at])
}
