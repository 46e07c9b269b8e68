// Everything that an export writes, worked out from a checked bundle.
import ./audience { Audience }
import ./bundle { Bundle }
import ./cuts { Cuts }
import ./notices
import ./report
import ./view { View }

pub data Reports { editors: Text, reviewers: Text, authors: Text, notices: Text }

pub fn Reports.new(round: Bundle) -> Reports {
  all_cuts = Cuts(round)
  editors = prepare(round, :editors, all_cuts)
  reviewers = prepare(round, :reviewers, all_cuts)
  authors = prepare(round, :authors, all_cuts)
  withheld = "{reviewers.notices}\n{authors.notices}"
  Reports {
    editors: "{editors.report}\n{withheld}",
    reviewers: reviewers.report,
    authors: authors.report,
    notices: withheld,
  }
}

data Prepared { report: Text, notices: Text }

// The report and its notices come from the same view and cuts, so they can't disagree.
fn prepare(round: Bundle, reader: Audience, all_cuts: Cuts) -> Prepared {
  cuts = all_cuts.for_reader(reader)
  view = View(round, reader, cuts)
  Prepared { report: report.render(view), notices: notices.render(round, view, cuts) }
}

pub fn Reports.text_for(self, reader: Audience) -> Str {
  match reader {
    :editors => @editors
    :reviewers => @reviewers
    :authors => @authors
  }
}
