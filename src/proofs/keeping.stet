// The terms and lemmas that lead up to the claim on `apply`.
part of keeping

// Each word of the run is in one of the places, and no stretch of it is a whole name.
spec fn is_kept_run(people: [Person], kept: Places, run: [Word]) -> Bool {
  (every word in run {
    any outer in kept.spans { outer.covers(word.span) }
  })
    and every start in 0..run.size {
      every end in start + 1..=run.size { not full_names.is_whole_name(people, run[start..end]) }
    }
}

proof fn kept_run_has_kept_parts(
  people: [Person],
  ruled: [Ruling],
  kept: Places,
  all_words: [Word],
  from: Int,
  to: Int,
) {
  require 0 <= from <= to <= all_words.size,
    is_kept_run(people, kept, all_words[from..to]),
    every span in kept.spans { rulings.is_ruled(ruled, :keep, span) }
  claim every start in from..to {
    every end in start + 1..=to {
      every at in start..end {
        may_keep(people, ruled, all_words[start..end], all_words[at])
      }
    }
  }
}
