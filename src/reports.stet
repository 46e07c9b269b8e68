// Everything that an export writes, worked out from a checked bundle.
import ./audience { Audience }
import ./bundle { Bundle }
import ./notices
import ./report
import ./view { View }

pub data Reports { editors: Text, reviewers: Text, authors: Text, notices: Text }

pub fn Reports.new(round: Bundle) -> Reports {
  reviewers = View(round, :reviewers)
  authors = View(round, :authors)
  withheld = "{notices.render(round, reviewers)}\n{notices.render(round, authors)}"
  Reports {
    editors: "{report.render(View(round, :editors))}\n{withheld}",
    reviewers: report.render(reviewers),
    authors: report.render(authors),
    notices: withheld,
  }
}

pub fn Reports.text_for(self, reader: Audience) -> Str {
  match reader {
    :editors => @editors
    :reviewers => @reviewers
    :authors => @authors
  }
}
