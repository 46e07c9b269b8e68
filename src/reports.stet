// Everything that an export writes, worked out from a checked bundle.
import ./audience { Audience }
import ./bundle { Bundle, Prose }
import ./cuts { Cut, Cuts }
import ./keeping
import ./leaks { Repeat }
import ./names
import ./notices
import ./report
import ./rulings { Ruling }
import ./secrets
import ./sections { Section }
import ./suspects
import ./view { View }
import ./words { Span, Splitting, Word }

// Only `Reports.new` makes one, and nothing can change it afterward.
pub type Reports {
  pub readonly editors: Text,
  pub readonly reviewers: Text,
  pub readonly authors: Text,
  pub readonly notices: Text,
}

spec fn cuts_for(round: Bundle, reader: Audience) -> Cuts { Cuts(round).for_reader(reader) }

spec fn view_for(round: Bundle, reader: Audience) -> View {
  View(round, reader, cuts_for(round, reader))
}

spec fn notices_for(round: Bundle, reader: Audience) -> Text {
  notices.render(round, view_for(round, reader), cuts_for(round, reader))
}

pub fn Reports.new(round: Bundle) -> Reports {
  // Each report is laid out from its own reader's view, with that reader's cuts.
  claim result.authors == report.render(view_for(round, :authors))
  claim result.reviewers == report.render(view_for(round, :reviewers))

  // The editors get both lists of what was withheld, the words that may name a reviewer, and then
  // the rulings. So does whoever runs the command.
  claim result.editors == "{report.render(view_for(round, :editors))}\n{result.notices}"
  claim result.notices
    == "{notices_for(round, :reviewers)}\n{notices_for(round, :authors)}"
      + suspects.render(round, Cuts(round))
      + notices.render_rulings(round)

  all_cuts = Cuts(round)
  listed = suspects.render(round, all_cuts)
  editors = prepare(round, :editors, all_cuts)
  reviewers = prepare(round, :reviewers, all_cuts)
  authors = prepare(round, :authors, all_cuts)
  lists = "{reviewers.notices}\n{authors.notices}" + listed + notices.render_rulings(round)
  Reports {
    editors: "{editors.report}\n{lists}",
    reviewers: reviewers.report,
    authors: authors.report,
    notices: lists,
  }
}

data Prepared { report: Text, notices: Text }

// The report and its notices come from the same view and cuts, so they can't disagree.
fn prepare(round: Bundle, reader: Audience, all_cuts: Cuts) -> Prepared {
  cuts = all_cuts.for_reader(reader)
  view = View(round, reader, cuts)
  Prepared { report: report.render(view), notices: notices.render(round, view, cuts) }
}

pub fn Reports.text_for(self, reader: Audience) -> Str {
  match reader {
    :editors => @editors
    :reviewers => @reviewers
    :authors => @authors
  }
}

// Every byte of these words is one that a view replaces with a marker.
spec fn are_hidden(text: Str, run: [Word], made: [Cut]) -> Bool {
  every word in run {
    every at, is_cut in view.cut_bytes(text.size, made) {
      if word.span.start <= at < word.span.end { is_cut }
    }
  }
}

// Confidential words that were pasted into an entry are hidden from all who may not read them.
pub proof fn pastes_are_hidden(
  round: Bundle,
  reader: Audience,
  splitting: Splitting,
  repeat: Repeat,
) {
  claim if Cuts(round).for_reader(reader) returns made {
    texts = round.entry_words(splitting)
    if leaks.is_leak(round.entries, texts, words.split_by(round.title_text(), splitting), repeat)
        and not reader.may_read(round.entries[repeat.source].audience) {
      are_hidden(
        round.entries[repeat.at].prose(repeat.section).text,
        texts.of(repeat.section)[repeat.at][repeat.start..repeat.end],
        made.entries.of(repeat.section)[repeat.at],
      )
    }
  } by {
    // Subjects and bodies have separate lists of cuts, and the same reason holds for each.
    cases repeat.section
  }
}

// What the editor withholds is hidden from all but the editors, whatever other rulings say.
pub proof fn withheld_words_are_hidden(
  round: Bundle,
  reader: Audience,
  at: Size,
  section: Section,
  span: Span,
) {
  require reader != :editors, at < round.entries.size
  claim if Cuts(round).for_reader(reader) returns made
      and secrets.must_withhold(round, round.entries[at].prose(section), span) {
    not view.is_left(round.entries[at].prose(section).text, made.entries.of(section)[at], span)
  } by {
    // Subjects and bodies have separate lists of cuts, and the same reason holds for each.
    cases section
  }
}

spec fn hides_names(
  round: Bundle,
  text: Str,
  text_words: [Word],
  ruled: [Ruling],
  made: [Cut],
) -> Bool {
  every start in 0..text_words.size {
    every end in start + 1..=text_words.size {
      if names.must_hide(round.people, round.everyday, text, text_words, start, end) {
        every at in start..end {
          are_hidden(text, [text_words[at]], made)
            or keeping.may_keep(round.people, ruled, text_words[start..end], text_words[at])
        }
      }
    }
  }
}

// A reviewer's name is hidden from all but the editors, in the title and in every subject and body.
// Only a part of it can be kept, and only in a place of a "keep:".
pub proof fn names_are_hidden(round: Bundle, reader: Audience) {
  require reader != :editors
  claim if Cuts(round).for_reader(reader) returns made {
    hides_names(
      round,
      round.title_text(),
      words.split(round.title_text()),
      round.title_rulings,
      made.title,
    )
      and every at, entry in round.entries {
        hides_names(
          round,
          entry.subject.text,
          words.split(entry.subject.text),
          entry.subject.rulings,
          made.entries.subjects[at],
        )
          and hides_names(
            round,
            entry.body.text,
            words.split(entry.body.text),
            entry.body.rulings,
            made.entries.bodies[at],
          )
      }
  }

  if Cuts(round) returns all_cuts {
    title = round.title_text()
    name_cuts_hide_names(
      round,
      reader,
      title,
      words.split(title),
      round.title_rulings,
      all_cuts.title,
    )

    // The same goes for each text as for the title.
    prove every at, entry in round.entries {
      hides_names(
        round,
        entry.subject.text,
        words.split(entry.subject.text),
        entry.subject.rulings,
        cuts.kept_from(all_cuts.entries.subjects[at], reader),
      )
        and hides_names(
          round,
          entry.body.text,
          words.split(entry.body.text),
          entry.body.rulings,
          cuts.kept_from(all_cuts.entries.bodies[at], reader),
        )
    } by {
      // A cut that's made for a name is kept from every such reader.
      (subject, body) = (entry.subject, entry.body)
      name_cuts_hide_names(
        round,
        reader,
        subject.text,
        words.split(subject.text),
        subject.rulings,
        all_cuts.entries.subjects[at],
      )
      name_cuts_hide_names(
        round,
        reader,
        body.text,
        words.split(body.text),
        body.rulings,
        all_cuts.entries.bodies[at],
      )
    }
  }
}

proof fn name_cuts_hide_names(
  round: Bundle,
  reader: Audience,
  text: Str,
  text_words: [Word],
  ruled: [Ruling],
  found: [Cut],
) {
  require reader != :editors,
    cuts.has_name_cuts(found, round.people, round.everyday, text, text_words, ruled)
  claim hides_names(round, text, text_words, ruled, cuts.kept_from(found, reader))
}
