// The terms and lemmas that lead up to the claims on `Cuts.new`.
part of cuts

spec fn are_for_names(cuts: [Cut]) -> Bool {
  every cut in cuts { cut.reason == :name }
}

// Each of `others` is inside one of `cuts` that has the same reason.
spec fn cuts_as_much(cuts: [Cut], others: [Cut]) -> Bool {
  every other in others {
    any cut in cuts { cut.reason == other.reason and cut.span.covers(other.span) }
  }
}

proof fn more_cuts_keep_names(more: PerText<List<Cut>>, fewer: PerText<List<Cut>>, round: Bundle) {
  require more.has_size(round.entries.size),
    fewer.has_size(round.entries.size),
    every at in 0..round.entries.size { cuts_as_much(more.subjects[at], fewer.subjects[at]) },
    every at in 0..round.entries.size { cuts_as_much(more.bodies[at], fewer.bodies[at]) }
  claim every section: Section {
    every at, entry in round.entries {
      if has_name_cuts(fewer.of(section)[at], round.people, round.everyday, entry.ruled(section)) {
        has_name_cuts(more.of(section)[at], round.people, round.everyday, entry.ruled(section))
      }
    }
  }
}

proof fn more_cuts_keep_pastes(more: PerText<List<Cut>>, fewer: PerText<List<Cut>>, size: Int) {
  require more.has_size(size),
    fewer.has_size(size),
    every at in 0..size { cuts_as_much(more.subjects[at], fewer.subjects[at]) },
    every at in 0..size { cuts_as_much(more.bodies[at], fewer.bodies[at]) }
  claim every repeat: Repeat {
    Repeat { at, section, start, end, .. } = repeat
    every text_words: List<Word> {
      every limit: Audience {
        if at < size and has_paste_cuts(fewer.of(section)[at], text_words, start, end, limit) {
          has_paste_cuts(more.of(section)[at], text_words, start, end, limit)
        }
      }
    }
  }
}
