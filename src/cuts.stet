// Decides which words to cut from the entries that an audience may otherwise read.
part proofs/cuts

import ./audience { Audience }
import ./blinded { Forms }
import ./bundle { Bundle, Entry }
import ./keeping
import ./leaks { Repeat }
import ./names { Names }
import ./pastes
import ./redaction
import ./retyped { Retyped }
import ./rulings { RuledText }
import ./secrets
import ./sections { PerText, Section, per_text }
import ./syntax { Person }
import ./words { Span, Splitting, Word }

// `source` is the position of the original entry, and `audience` is that entry's. `line` is that of
// the editor's ruling.
pub type Reason = name | pasted(source: Size, audience: Audience) | withheld(line: Int)
pub data Cut { span: Span, reason: Reason }

// The cuts in the title, and those in each entry's subject and body.
pub data Cuts { title: List<Cut>, entries: PerText<List<Cut>> }

// Wherever the text names a reviewer, each word of the name is inside a cut, or is kept.
pub spec fn has_name_cuts(
  cuts: [Cut],
  people: [Person],
  everyday: Set<Text>,
  ruled: RuledText,
) -> Bool {
  opaque

  text_words = words.split(ruled.text)
  every start in 0..text_words.size {
    every end in start + 1..=text_words.size {
      if names.must_hide(people, everyday, ruled.text, text_words, start, end) {
        every at in start..end {
          (any cut in cuts { cut.reason == :name and cut.span.covers(text_words[at].span) })
            or keeping.may_keep(people, ruled.rulings, text_words[start..end], text_words[at])
        }
      }
    }
  }
}

// Each of these words is inside a cut that's made for everyone outside `limit`.
pub spec fn has_paste_cuts(
  cuts: [Cut],
  text_words: [Word],
  start: Size,
  end: Size,
  limit: Audience,
) -> Bool {
  opaque

  end <= text_words.size and every at in start..end {
    any cut in cuts {
      cut.reason is :pasted(_, audience)
        and Int(audience) <= Int(limit)
        and cut.span.covers(text_words[at].span)
    }
  }
}

// All that the rulings withhold from the text is inside a cut that's made for that reason.
pub spec fn has_withheld_cuts(cuts: [Cut], round: Bundle, entry: Entry, section: Section) -> Bool {
  opaque

  every span: Span {
    if secrets.must_withhold(round, entry, section, span) {
      any cut in cuts { cut.reason is :withheld(_) and cut.span.covers(span) }
    }
  }
}

// A paste is only as confidential as the entry that it's traced to.
spec fn go_by_sources(cuts: [Cut], round: Bundle) -> Bool {
  every cut in cuts {
    if cut.reason is :pasted(source, audience) {
      source < round.entries.size and audience == round.entries[source].audience
    }
  }
}

// Returns all that's too sensitive for some audience.
pub fn Cuts.new(round: Bundle) -> Cuts {
  claim result.entries.has_size(round.entries.size)
  claim has_name_cuts(result.title, round.people, round.everyday, round.ruled_title())
  claim every section: Section {
    every at, entry in round.entries {
      cuts = result.entries.of(section)[at]
      has_name_cuts(cuts, round.people, round.everyday, entry.ruled(section))
    }
  }

  claim every section: Section {
    every at, entry in round.entries {
      cuts = result.entries.of(section)[at]
      go_by_sources(cuts, round) and has_withheld_cuts(cuts, round, entry, section)
    }
  }

  claim every splitting: Splitting {
    every repeat: Repeat {
      texts = round.entry_words(splitting)
      title = words.split_by(round.title_text(), splitting)
      if leaks.is_leak(round.entries, texts, title, repeat) {
        has_paste_cuts(
          result.entries.of(repeat.section)[repeat.at],
          texts.of(repeat.section)[repeat.at],
          repeat.start,
          repeat.end,
          round.entries[repeat.source].audience,
        )
      }
    }
  }

  named = name_cuts(round)
  withheld = withheld_cuts(round)
  may_be_copied = blinded.may_be_copied(round)

  // The cuts decide what the reviewers see, and a paste of that needs another cut, so this goes on
  // until a pass finds no new form. It has to end, since no form is dropped or added twice, and
  // there are only so many ways to put markers in the round's texts.
  var forms = Forms()
  loop {
    pasted = paste_cuts(round, forms)
    found = Cuts { title: named.title, entries: combine(pasted, named.entries, withheld) }

    // Putting the cuts together loses none of them.
    proof more_cuts_keep_names(found.entries, named.entries, round)
    proof more_cuts_keep_pastes(found.entries, pasted, round.entries.size)
    if not may_be_copied or not forms.add_all(round, found) { return found }
  }
}

// Puts each text's cuts in one list. The editor's rows for one line come in this order.
fn combine(
  pasted: PerText<List<Cut>>,
  named: PerText<List<Cut>>,
  withheld: PerText<List<Cut>>,
) -> PerText<List<Cut>> {
  claim result.has_size(pasted.bodies.size)
  claim every section: Section {
    every at, cuts in result.of(section) {
      cuts == pasted.of(section)[at] + named.of(section)[at] + withheld.of(section)[at]
    }
  }

  per_text(pasted.bodies.size, (section, at) => {
    pasted.of(section)[at] + named.of(section)[at] + withheld.of(section)[at]
  })
}

fn name_cuts(round: Bundle) -> Cuts {
  claim result.entries.has_size(round.entries.size)
  claim has_name_cuts(result.title, round.people, round.everyday, round.ruled_title())
  claim every section: Section {
    every at, entry in round.entries {
      cuts = result.entries.of(section)[at]
      has_name_cuts(cuts, round.people, round.everyday, entry.ruled(section))
        and are_for_names(cuts)
    }
  }

  reviewers = Names(round.people, round.everyday)
  var found = PerText<List<Cut>> { subjects: [], bodies: [] }
  for at, entry in round.entries {
    invariant found.has_size(at)
    invariant every section: Section {
      every done, earlier in round.entries[..at] {
        cuts = found.of(section)[done]
        has_name_cuts(cuts, round.people, round.everyday, earlier.ruled(section))
          and are_for_names(cuts)
      }
    }

    found.subjects.push(names_in(reviewers, entry.ruled(:subject)))
    found.bodies.push(names_in(reviewers, entry.ruled(:body)))
  }

  Cuts { title: names_in(reviewers, round.ruled_title()), entries: found }
}

fn names_in(reviewers: Names, ruled: RuledText) -> List<Cut> {
  claim has_name_cuts(result, reviewers.people, reviewers.everyday, ruled)
  claim are_for_names(result)

  found = reviewers.find(ruled.text, words.split(ruled.text), ruled.rulings)
  found.map(span => Cut { span, reason: :name })
}

// Returns the pastes in each text, whichever way of splitting its words shows them.
fn paste_cuts(round: Bundle, forms: Forms) -> PerText<List<Cut>> {
  claim result.has_size(round.entries.size)
  claim every section: Section {
    every cuts in result.of(section) { go_by_sources(cuts, round) }
  }

  claim every splitting: Splitting {
    every repeat: Repeat {
      texts = round.entry_words(splitting)
      title = words.split_by(round.title_text(), splitting)
      if leaks.is_leak(round.entries, texts, title, repeat) {
        has_paste_cuts(
          result.of(repeat.section)[repeat.at],
          texts.of(repeat.section)[repeat.at],
          repeat.start,
          repeat.end,
          round.entries[repeat.source].audience,
        )
      }
    }
  } by {
    // Each splitting's pastes come from a search of their own.
    cases splitting
  }

  typed_again = retyped.find(round, forms)
  apart = pastes_split(round, :apart, forms, typed_again)
  mended = pastes_split(round, :mended, forms, typed_again)
  found = per_text(round.entries.size, (section, at) => {
    without_repeats(apart.of(section)[at] + mended.of(section)[at])
  })

  proof more_cuts_keep_pastes(found, apart, round.entries.size)
  proof more_cuts_keep_pastes(found, mended, round.entries.size)
  found
}

// Returns the pastes in each text that show up when they're all split this way.
fn pastes_split(
  round: Bundle,
  splitting: Splitting,
  forms: Forms,
  typed_again: [Retyped?],
) -> PerText<List<Cut>> {
  claim result.has_size(round.entries.size)
  claim every section: Section {
    every cuts in result.of(section) { go_by_sources(cuts, round) }
  }

  claim every repeat: Repeat {
    texts = round.entry_words(splitting)
    title = words.split_by(round.title_text(), splitting)
    if leaks.is_leak(round.entries, texts, title, repeat) {
      has_paste_cuts(
        result.of(repeat.section)[repeat.at],
        texts.of(repeat.section)[repeat.at],
        repeat.start,
        repeat.end,
        round.entries[repeat.source].audience,
      )
    }
  }

  found = pastes.find(round, splitting, forms, typed_again)
  per_text(round.entries.size, (section, at) => found.of(section)[at].map(paste => Cut {
    span: redaction.with_brackets(round.entries[at].prose(section).text, paste.span),
    reason: :pasted(paste.source, round.entries[paste.source].audience),
  }))
}

// Most pastes are found twice, and the editor should be told once.
fn without_repeats(cuts: [Cut]) -> List<Cut> {
  claim cuts_as_much(result, cuts) and every cut in result { cuts.has(cut) }

  in_order = cuts.sorted_by(cut => (cut.span.start, -cut.span.end))
  var kept = List<Cut>()
  for at, cut in in_order {
    invariant cuts_as_much(kept, in_order[..at])

    is_repeat =
      kept.last() is some(last) and last.reason == cut.reason and last.span.covers(cut.span)
    if not is_repeat { kept.push(cut) }
  }

  kept
}

fn withheld_cuts(round: Bundle) -> PerText<List<Cut>> {
  claim result.has_size(round.entries.size)
  claim every section: Section {
    every at, entry in round.entries {
      cuts = result.of(section)[at]
      go_by_sources(cuts, round) and has_withheld_cuts(cuts, round, entry, section)
    }
  }

  found = secrets.find(round)
  per_text(round.entries.size, (section, at) => {
    found.of(section)[at].map(secret => Cut { span: secret.span, reason: :withheld(secret.line) })
  })
}

// Names and withheld words are kept from all but the editors, and a paste from those who may not
// read its original.
pub spec fn is_kept_from(cut: Cut, reader: Audience) -> Bool {
  match reader {
    :editors => false
    :reviewers => cut.reason is :name | :withheld(_) | :pasted(_, :editors)
    :authors => cut.reason is not :pasted(_, :authors)
  }
}

pub spec fn kept_from(cuts: [Cut], reader: Audience) -> [Cut] {
  cuts.filter(cut => is_kept_from(cut, reader))
}

// Returns the cuts that have to be made for this reader.
pub fn Cuts.for_reader(self, reader: Audience) -> Cuts {
  claim result.title == kept_from(@title, reader)
  claim every section: Section {
    result.entries.of(section).size == @entries.of(section).size
      and every at, cuts in @entries.of(section) {
        result.entries.of(section)[at] == kept_from(cuts, reader)
      }
  }

  Cuts {
    title: applying_to(reader, @title),
    entries: PerText {
      subjects: @entries.subjects.map(cuts => applying_to(reader, cuts)),
      bodies: @entries.bodies.map(cuts => applying_to(reader, cuts)),
    },
  }
}

pub fn applying_to(reader: Audience, cuts: [Cut]) -> List<Cut> {
  cuts.filter(cut => cut.applies_to(reader))
}

fn Cut.applies_to(self, reader: Audience) -> Bool {
  match @reason {
    :name | :withheld(_) => reader != :editors
    :pasted(_, audience) => not reader.may_read(audience)
  }
}
