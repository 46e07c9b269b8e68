// The terms and lemmas that lead up to the claims on `Names.new` and `Names.find`.
part of names

// Every name has all its words flagged, unless it's one everyday word.
spec fn are_names_marked(
  people: [Person],
  text: Str,
  all_words: [Word],
  is_everyday: [Bool],
  is_name: [Bool],
) -> Bool {
  is_name.size == all_words.size
    and is_everyday.size == all_words.size
    and every start in 0..all_words.size {
      every end in start + 1..=all_words.size {
        if names_reviewer(people, text, all_words[start..end])
            and (end > start + 1 or not is_everyday[start]) {
          every at in start..end { is_name[at] }
        }
      }
    }
}

spec fn keeps_marks(after: [Bool], before: [Bool]) -> Bool {
  after.size == before.size and every at, is_marked in before { after[at] or not is_marked }
}

// Each word of the run is in one of the places, and no stretch of it is a whole name.
spec fn is_kept_run(people: [Person], kept: Places, run: [Word]) -> Bool {
  (every word in run {
    any outer in kept.spans { outer.covers(word.span) }
  })
    and every start in 0..run.size {
      every end in start + 1..=run.size { not full_names.is_whole_name(people, run[start..end]) }
    }
}

proof fn kept_run_has_kept_parts(
  people: [Person],
  ruled: [Ruling],
  kept: Places,
  all_words: [Word],
  from: Int,
  to: Int,
) {
  require 0 <= from <= to <= all_words.size,
    is_kept_run(people, kept, all_words[from..to]),
    every span in kept.spans { rulings.is_ruled(ruled, :keep, span) }
  claim every start in from..to {
    every end in start + 1..=to {
      every at in start..end {
        may_keep(people, ruled, all_words[start..end], all_words[at])
      }
    }
  }
}

// Of any words in a row that were all marked, each one still is, or may be kept.
spec fn unmarks_only_kept(
  people: [Person],
  ruled: [Ruling],
  all_words: [Word],
  after: [Bool],
  before: [Bool],
) -> Bool {
  after.size == all_words.size
    and before.size == all_words.size
    and every start in 0..all_words.size {
      every end in start + 1..=all_words.size {
        if every at in start..end { before[at] } {
          every at in start..end {
            after[at] or may_keep(people, ruled, all_words[start..end], all_words[at])
          }
        }
      }
    }
}
