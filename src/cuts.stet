// Decides which words to cut from the entries that an audience may otherwise read.
import ./audience { Audience }
import ./bundle { Bundle }
import ./names { Names }
import ./words { Span }

pub type Reason = name
pub data Cut { span: Span, reason: Reason }

// The cuts in the title, and those in each entry's text.
pub data Cuts { title: List<Cut>, entries: List<List<Cut>> }

// Returns all that's too sensitive for some audience.
pub fn Cuts.new(round: Bundle) -> Cuts {
  names = Names(round.people)
  Cuts {
    title: name_cuts(names, round.title?.value else ""),
    entries: round.entries.map(entry => name_cuts(names, entry.body.text)),
  }
}

fn name_cuts(names: Names, text: Str) -> List<Cut> {
  names.find(text, words.split(text)).map(span => Cut { span, reason: :name })
}

// Returns the cuts that have to be made for this reader.
pub fn Cuts.for_reader(self, reader: Audience) -> Cuts {
  Cuts {
    title: @title.filter(cut => cut.applies_to(reader)),
    entries: @entries.map(cuts => cuts.filter(cut => cut.applies_to(reader))),
  }
}

fn Cut.applies_to(self, reader: Audience) -> Bool {
  match @reason {
    :name => reader != :editors
  }
}
