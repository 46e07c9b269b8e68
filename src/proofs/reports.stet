// What the cuts hide from each reader, with the terms and lemmas that lead up to it.
part of reports

// Every byte of these words is one that a view replaces with a marker.
spec fn are_hidden(text: Str, run: [Word], made: [Cut]) -> Bool {
  every word in run {
    every at, is_cut in view.cut_bytes(text.size, made) {
      if word.span.start <= at < word.span.end { is_cut }
    }
  }
}

// Confidential words that were pasted into an entry are hidden from all who may not read them.
pub proof fn pastes_are_hidden(
  round: Bundle,
  reader: Audience,
  splitting: Splitting,
  repeat: Repeat,
) {
  claim if Cuts(round).for_reader(reader) returns made {
    texts = round.entry_words(splitting)
    if leaks.is_leak(round.entries, texts, words.split_by(round.title_text(), splitting), repeat)
        and not reader.may_read(round.entries[repeat.source].audience) {
      are_hidden(
        round.entries[repeat.at].prose(repeat.section).text,
        texts.of(repeat.section)[repeat.at][repeat.start..repeat.end],
        made.entries.of(repeat.section)[repeat.at],
      )
    }
  } by {
    // Subjects and bodies have separate lists of cuts, and the same reason holds for each.
    cases repeat.section
  }
}

// What the editor withholds is hidden from all but the editors, whatever other rulings say.
pub proof fn withheld_words_are_hidden(
  round: Bundle,
  reader: Audience,
  at: Size,
  section: Section,
  span: Span,
) {
  require reader != :editors, at < round.entries.size
  claim if Cuts(round).for_reader(reader) returns made
      and secrets.must_withhold(round, round.entries[at], section, span) {
    not view.is_left(round.entries[at].prose(section).text, made.entries.of(section)[at], span)
  } by {
    // Subjects and bodies have separate lists of cuts, and the same reason holds for each.
    cases section
  }
}

spec fn hides_names(round: Bundle, ruled: RuledText, made: [Cut]) -> Bool {
  text_words = words.split(ruled.text)
  every start in 0..text_words.size {
    every end in start + 1..=text_words.size {
      if names.must_hide(round.people, round.everyday, ruled.text, text_words, start, end) {
        every at in start..end {
          are_hidden(ruled.text, [text_words[at]], made)
            or keeping.may_keep(round.people, ruled.rulings, text_words[start..end], text_words[at])
        }
      }
    }
  }
}

// A reviewer's name is hidden from all but the editors, in the title and in every subject and body.
// Only a part of it can be kept, and only in a place of a "keep:".
pub proof fn names_are_hidden(round: Bundle, reader: Audience) {
  require reader != :editors
  claim if Cuts(round).for_reader(reader) returns made {
    hides_names(round, round.ruled_title(), made.title) and every section: Section {
      every at, entry in round.entries {
        hides_names(round, entry.ruled(section), made.entries.of(section)[at])
      }
    }
  }

  if Cuts(round) returns all_cuts {
    name_cuts_hide_names(round, reader, round.ruled_title(), all_cuts.title)

    // The same goes for each text as for the title.
    prove every section: Section {
      every at, entry in round.entries {
        hides_names(
          round,
          entry.ruled(section),
          cuts.kept_from(all_cuts.entries.of(section)[at], reader),
        )
      }
    } by {
      found = all_cuts.entries.of(section)[at]

      // A cut that's made for a name is kept from every such reader.
      name_cuts_hide_names(round, reader, entry.ruled(section), found)
    }
  }
}

proof fn name_cuts_hide_names(round: Bundle, reader: Audience, ruled: RuledText, found: [Cut]) {
  require reader != :editors, cuts.has_name_cuts(found, round.people, round.everyday, ruled)
  claim hides_names(round, ruled, cuts.kept_from(found, reader))
}
