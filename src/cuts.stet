// Decides which words to cut from the entries that an audience may otherwise read.
import ./audience { Audience }
import ./blinded { Forms }
import ./bundle { Bundle, Prose }
import ./keeping
import ./leaks { Repeat }
import ./names { Names }
import ./pastes
import ./redaction
import ./retyped { Retyped }
import ./rulings { Ruling }
import ./secrets
import ./sections { PerText, Section, per_text }
import ./syntax { Person }
import ./words { Span, Splitting, Word }

// `source` is the position of the original entry, and `audience` is that entry's. `line` is that of
// the editor's ruling.
pub type Reason = name | pasted(source: Size, audience: Audience) | withheld(line: Int)
pub data Cut { span: Span, reason: Reason }

// The cuts in the title, and those in each entry's subject and body.
pub data Cuts { title: List<Cut>, entries: PerText<List<Cut>> }

// Wherever the text names a reviewer, each word of the name is inside a cut, or is kept.
pub spec fn has_name_cuts(
  cuts: [Cut],
  people: [Person],
  everyday: Set<Text>,
  text: Str,
  text_words: [Word],
  ruled: [Ruling],
) -> Bool {
  opaque

  every start in 0..text_words.size {
    every end in start + 1..=text_words.size {
      if names.must_hide(people, everyday, text, text_words, start, end) {
        every at in start..end {
          (any cut in cuts { cut.reason == :name and cut.span.covers(text_words[at].span) })
            or keeping.may_keep(people, ruled, text_words[start..end], text_words[at])
        }
      }
    }
  }
}

// Each of these words is inside a cut that's made for everyone outside `limit`.
pub spec fn has_paste_cuts(
  cuts: [Cut],
  text_words: [Word],
  start: Size,
  end: Size,
  limit: Audience,
) -> Bool {
  opaque

  end <= text_words.size and every at in start..end {
    any cut in cuts {
      cut.reason is :pasted(_, audience)
        and Int(audience) <= Int(limit)
        and cut.span.covers(text_words[at].span)
    }
  }
}

// All that the rulings withhold from the text is inside a cut that's made for that reason.
pub spec fn has_withheld_cuts(cuts: [Cut], round: Bundle, prose: Prose) -> Bool {
  opaque

  every span: Span {
    if secrets.must_withhold(round, prose, span) {
      any cut in cuts { cut.reason is :withheld(_) and cut.span.covers(span) }
    }
  }
}

// A paste is only as confidential as the entry that it's traced to.
spec fn go_by_sources(cuts: [Cut], round: Bundle) -> Bool {
  every cut in cuts {
    if cut.reason is :pasted(source, audience) {
      source < round.entries.size and audience == round.entries[source].audience
    }
  }
}

// Returns all that's too sensitive for some audience.
pub fn Cuts.new(round: Bundle) -> Cuts {
  claim result.entries.has_size(round.entries.size)
  claim has_name_cuts(
    result.title,
    round.people,
    round.everyday,
    round.title_text(),
    words.split(round.title_text()),
    round.title_rulings,
  )
  claim every at, entry in round.entries {
    text = entry.subject.text
    has_name_cuts(
      result.entries.subjects[at],
      round.people,
      round.everyday,
      text,
      words.split(text),
      entry.subject.rulings,
    )
  }

  claim every at, entry in round.entries {
    text = entry.body.text
    has_name_cuts(
      result.entries.bodies[at],
      round.people,
      round.everyday,
      text,
      words.split(text),
      entry.body.rulings,
    )
  }

  claim every section: Section {
    every at, entry in round.entries {
      cuts = result.entries.of(section)[at]
      go_by_sources(cuts, round) and has_withheld_cuts(cuts, round, entry.prose(section))
    }
  }

  claim every splitting: Splitting {
    every repeat: Repeat {
      texts = round.entry_words(splitting)
      title = words.split_by(round.title_text(), splitting)
      if leaks.is_leak(round.entries, texts, title, repeat) {
        has_paste_cuts(
          result.entries.of(repeat.section)[repeat.at],
          texts.of(repeat.section)[repeat.at],
          repeat.start,
          repeat.end,
          round.entries[repeat.source].audience,
        )
      }
    }
  }

  reviewers = Names(round.people, round.everyday)
  paper = round.title_text()
  title = name_cuts(reviewers, paper, words.split(paper), round.title_rulings)
  withheld = withheld_cuts(round)

  // The cuts decide what the reviewers see, and a paste of that needs another cut.
  var forms = Forms()
  loop {
    subjects = retyped.find(round, forms)
    apart = paste_cuts(round, forms, subjects, :apart)
    mended = paste_cuts(round, forms, subjects, :mended)
    entries = PerText {
      subjects: section_cuts(reviewers, round, :subject, apart, mended, withheld),
      bodies: section_cuts(reviewers, round, :body, apart, mended, withheld),
    }

    proof more_cuts_keep_pastes(entries, apart, round.entries.size)
    proof more_cuts_keep_pastes(entries, mended, round.entries.size)
    found = Cuts { title, entries }
    if not blinded.may_be_copied(round) or not forms.add_all(round, found) { return found }
  }
}

// Returns all the cuts in each entry's subject, or in each one's body.
fn section_cuts(
  reviewers: Names,
  round: Bundle,
  section: Section,
  apart: PerText<List<Cut>>,
  mended: PerText<List<Cut>>,
  withheld: PerText<List<Cut>>,
) -> List<List<Cut>> {
  claim result.size == round.entries.size
  claim every at, entry in round.entries {
    prose = entry.prose(section)
    has_name_cuts(
      result[at],
      reviewers.people,
      reviewers.everyday,
      prose.text,
      words.split(prose.text),
      prose.rulings,
    )
  }

  claim every at, cuts in result {
    is_made_of(cuts, apart.of(section)[at], mended.of(section)[at], withheld.of(section)[at])
  }

  var found = List<List<Cut>>()
  for at, entry in round.entries {
    invariant found.size == at
    invariant every done, earlier in round.entries[..at] {
      prose = earlier.prose(section)
      has_name_cuts(
        found[done],
        reviewers.people,
        reviewers.everyday,
        prose.text,
        words.split(prose.text),
        prose.rulings,
      )
    }

    found.push(
      text_cuts(
        reviewers,
        entry.prose(section),
        apart.of(section)[at],
        mended.of(section)[at],
        withheld.of(section)[at],
      )
    )
  }

  found
}

spec fn is_made_of(cuts: [Cut], apart: [Cut], mended: [Cut], withheld: [Cut]) -> Bool {
  cuts_as_much(cuts, apart)
    and cuts_as_much(cuts, mended)
    and cuts_as_much(cuts, withheld)
    and every cut in cuts {
      cut.reason == :name or apart.has(cut) or mended.has(cut) or withheld.has(cut)
    }
}

// Puts one text's pastes and withheld words together with the names in it.
fn text_cuts(
  reviewers: Names,
  prose: Prose,
  apart: [Cut],
  mended: [Cut],
  withheld: [Cut],
) -> List<Cut> {
  claim is_made_of(result, apart, mended, withheld)
  claim has_name_cuts(
    result,
    reviewers.people,
    reviewers.everyday,
    prose.text,
    words.split(prose.text),
    prose.rulings,
  )

  once = without_repeats(apart + mended)
  text_words = words.split(prose.text)
  named = name_cuts(reviewers, prose.text, text_words, prose.rulings)
  proof more_cuts_keep_names(
    once, named, withheld, reviewers.people, reviewers.everyday, prose.text, text_words,
    prose.rulings,
  )
  once + named + withheld
}

// Returns the pastes in each text that show up when they're all split this way.
fn paste_cuts(
  round: Bundle,
  forms: Forms,
  subjects: [Retyped?],
  splitting: Splitting,
) -> PerText<List<Cut>> {
  claim result.has_size(round.entries.size)
  claim every section: Section {
    every cuts in result.of(section) { go_by_sources(cuts, round) }
  }

  claim every repeat: Repeat {
    texts = round.entry_words(splitting)
    title = words.split_by(round.title_text(), splitting)
    if leaks.is_leak(round.entries, texts, title, repeat) {
      has_paste_cuts(
        result.of(repeat.section)[repeat.at],
        texts.of(repeat.section)[repeat.at],
        repeat.start,
        repeat.end,
        round.entries[repeat.source].audience,
      )
    }
  }

  found = pastes.find(round, splitting, forms, subjects)
  per_text(round.entries.size, (section, at) => found.of(section)[at].map(paste => Cut {
    span: redaction.with_brackets(round.entries[at].prose(section).text, paste.span),
    reason: :pasted(paste.source, round.entries[paste.source].audience),
  }))
}

fn withheld_cuts(round: Bundle) -> PerText<List<Cut>> {
  claim result.has_size(round.entries.size)
  claim every section: Section {
    every at, entry in round.entries {
      cuts = result.of(section)[at]
      go_by_sources(cuts, round) and has_withheld_cuts(cuts, round, entry.prose(section))
    }
  }

  found = secrets.find(round)
  per_text(round.entries.size, (section, at) => {
    found.of(section)[at].map(secret => Cut { span: secret.span, reason: :withheld(secret.line) })
  })
}

// Each of `others` is inside one of `cuts` that has the same reason.
spec fn cuts_as_much(cuts: [Cut], others: [Cut]) -> Bool {
  every other in others {
    any cut in cuts { cut.reason == other.reason and cut.span.covers(other.span) }
  }
}

// Most pastes are found twice, and the editor should be told once.
fn without_repeats(cuts: [Cut]) -> List<Cut> {
  claim cuts_as_much(result, cuts) and every cut in result { cuts.has(cut) }

  in_order = cuts.sorted_by(cut => (cut.span.start, -cut.span.end))
  var kept = List<Cut>()
  for at, cut in in_order {
    invariant cuts_as_much(kept, in_order[..at])

    is_repeat =
      kept.last() is some(last) and last.reason == cut.reason and last.span.covers(cut.span)
    if not is_repeat { kept.push(cut) }
  }

  kept
}

fn name_cuts(reviewers: Names, text: Str, text_words: [Word], ruled: [Ruling]) -> List<Cut> {
  proved require words.are_in_order(text_words)
  claim has_name_cuts(result, reviewers.people, reviewers.everyday, text, text_words, ruled)

  reviewers.find(text, text_words, ruled).map(span => Cut { span, reason: :name })
}

proof fn more_cuts_keep_pastes(more: PerText<List<Cut>>, fewer: PerText<List<Cut>>, size: Int) {
  require more.has_size(size),
    fewer.has_size(size),
    every at in 0..size { cuts_as_much(more.subjects[at], fewer.subjects[at]) },
    every at in 0..size { cuts_as_much(more.bodies[at], fewer.bodies[at]) }
  claim every repeat: Repeat {
    Repeat { at, section, start, end, .. } = repeat
    every text_words: List<Word> {
      every limit: Audience {
        if at < size and has_paste_cuts(fewer.of(section)[at], text_words, start, end, limit) {
          has_paste_cuts(more.of(section)[at], text_words, start, end, limit)
        }
      }
    }
  }
}

proof fn more_cuts_keep_names(
  before: [Cut],
  cuts: [Cut],
  after: [Cut],
  people: [Person],
  everyday: Set<Text>,
  text: Str,
  text_words: [Word],
  ruled: [Ruling],
) {
  require has_name_cuts(cuts, people, everyday, text, text_words, ruled)
  claim has_name_cuts(before + cuts + after, people, everyday, text, text_words, ruled)
}

// Names and withheld words are kept from all but the editors, and a paste from those who may not
// read its original.
pub spec fn is_kept_from(cut: Cut, reader: Audience) -> Bool {
  match reader {
    :editors => false
    :reviewers => cut.reason is :name | :withheld(_) | :pasted(_, :editors)
    :authors => cut.reason is not :pasted(_, :authors)
  }
}

pub spec fn kept_from(cuts: [Cut], reader: Audience) -> [Cut] {
  cuts.filter(cut => is_kept_from(cut, reader))
}

// Returns the cuts that have to be made for this reader.
pub fn Cuts.for_reader(self, reader: Audience) -> Cuts {
  claim result.title == kept_from(@title, reader)
  claim every section: Section {
    result.entries.of(section).size == @entries.of(section).size
      and every at, cuts in @entries.of(section) {
        result.entries.of(section)[at] == kept_from(cuts, reader)
      }
  }

  Cuts {
    title: applying_to(reader, @title),
    entries: PerText {
      subjects: @entries.subjects.map(cuts => applying_to(reader, cuts)),
      bodies: @entries.bodies.map(cuts => applying_to(reader, cuts)),
    },
  }
}

pub fn applying_to(reader: Audience, cuts: [Cut]) -> List<Cut> {
  cuts.filter(cut => cut.applies_to(reader))
}

fn Cut.applies_to(self, reader: Audience) -> Bool {
  match @reason {
    :name | :withheld(_) => reader != :editors
    :pasted(_, audience) => not reader.may_read(audience)
  }
}
