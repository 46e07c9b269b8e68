// Everything that an export writes, worked out from a checked bundle.
part proofs/reports

import ./audience { Audience }
import ./bundle { Bundle }
import ./cuts { Cut, Cuts }
import ./keeping
import ./leaks { Repeat }
import ./names
import ./notices
import ./report
import ./rulings { RuledText }
import ./secrets
import ./sections { Section }
import ./suspects
import ./view { View }
import ./words { Span, Splitting, Word }

// Only `Reports.new` makes one, and nothing can change it afterward.
pub type Reports {
  pub readonly editors: Text,
  pub readonly reviewers: Text,
  pub readonly authors: Text,
  pub readonly notices: Text,
}

spec fn cuts_for(round: Bundle, reader: Audience) -> Cuts { Cuts(round).for_reader(reader) }

spec fn view_for(round: Bundle, reader: Audience) -> View {
  View(round, reader, cuts_for(round, reader))
}

spec fn notices_for(round: Bundle, reader: Audience) -> Text {
  notices.render(round, view_for(round, reader), cuts_for(round, reader))
}

pub fn Reports.new(round: Bundle) -> Reports {
  // Each report is laid out from its own reader's view, with that reader's cuts.
  claim result.authors == report.render(view_for(round, :authors))
  claim result.reviewers == report.render(view_for(round, :reviewers))

  // The editors get both lists of what was withheld, the words that may name a reviewer, and then
  // the rulings. So does whoever runs the command.
  claim result.editors == "{report.render(view_for(round, :editors))}\n{result.notices}"
  claim result.notices
    == "{notices_for(round, :reviewers)}\n{notices_for(round, :authors)}"
      + suspects.render(round, Cuts(round))
      + notices.render_rulings(round)

  all_cuts = Cuts(round)
  listed = suspects.render(round, all_cuts)
  editors = prepare(round, :editors, all_cuts)
  reviewers = prepare(round, :reviewers, all_cuts)
  authors = prepare(round, :authors, all_cuts)
  lists = "{reviewers.notices}\n{authors.notices}" + listed + notices.render_rulings(round)
  Reports {
    editors: "{editors.report}\n{lists}",
    reviewers: reviewers.report,
    authors: authors.report,
    notices: lists,
  }
}

data Prepared { report: Text, notices: Text }

// The report and its notices come from the same view and cuts, so they can't disagree.
fn prepare(round: Bundle, reader: Audience, all_cuts: Cuts) -> Prepared {
  cuts = all_cuts.for_reader(reader)
  view = View(round, reader, cuts)
  Prepared { report: report.render(view), notices: notices.render(round, view, cuts) }
}

pub fn Reports.text_for(self, reader: Audience) -> Str {
  match reader {
    :editors => @editors
    :reviewers => @reviewers
    :authors => @authors
  }
}
