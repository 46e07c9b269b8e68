// Decides which words to cut from the entries that an audience may otherwise read.
import ./audience { Audience }
import ./bundle { Bundle }
import ./names { Names }
import ./pastes
import ./words { Span, Word }

// `source` is the position of the original entry, and `audience` is that entry's.
pub type Reason = name | pasted(source: Size, audience: Audience)
pub data Cut { span: Span, reason: Reason }

// The cuts in the title, and those in each entry's text.
pub data Cuts { title: List<Cut>, entries: List<List<Cut>> }

// Returns all that's too sensitive for some audience.
pub fn Cuts.new(round: Bundle) -> Cuts {
  names = Names(round.people)
  entry_words = round.entries.map(entry => words.split(entry.body.text))
  title = round.title?.value else ""
  title_words = words.split(title)
  var entries = List<List<Cut>>()
  for at, found in pastes.find(round.entries, entry_words, title_words) {
    pasted = found.map(paste => Cut {
      span: paste.span,
      reason: :pasted(paste.source, round.entries[paste.source].audience),
    })

    entries.push(pasted + name_cuts(names, round.entries[at].body.text, entry_words[at]))
  }

  Cuts { title: name_cuts(names, title, title_words), entries }
}

fn name_cuts(names: Names, text: Str, text_words: [Word]) -> List<Cut> {
  names.find(text, text_words).map(span => Cut { span, reason: :name })
}

// Names are kept from all but the editors, and a paste from those who may not read its original.
pub spec fn is_kept_from(cut: Cut, reader: Audience) -> Bool {
  match reader {
    :editors => false
    :reviewers => cut.reason is :name | :pasted(_, :editors)
    :authors => cut.reason is not :pasted(_, :authors)
  }
}

pub spec fn kept_from(cuts: [Cut], reader: Audience) -> [Cut] {
  cuts.filter(cut => is_kept_from(cut, reader))
}

// Returns the cuts that have to be made for this reader.
pub fn Cuts.for_reader(self, reader: Audience) -> Cuts {
  claim result.title == kept_from(@title, reader)
  claim result.entries.size == @entries.size
  claim every at, cuts in @entries { result.entries[at] == kept_from(cuts, reader) }

  Cuts {
    title: @title.filter(cut => cut.applies_to(reader)),
    entries: @entries.map(cuts => cuts.filter(cut => cut.applies_to(reader))),
  }
}

fn Cut.applies_to(self, reader: Audience) -> Bool {
  match @reason {
    :name => reader != :editors
    :pasted(_, audience) => not reader.may_read(audience)
  }
}
