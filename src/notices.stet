// Tells the editor what a View leaves out, by the bundle's lines.
import ./bundle { Bundle, Entry }
import ./cuts { Cut, Cuts }
import ./view { View }

data Notice { line: Int, message: Text }

pub fn render(round: Bundle, view: View, cuts: Cuts) -> Text {
  var notices = List<Notice>()
  if round.title is some(title) {
    for cut in cuts.title {
      message =
        describe_cut(round, cut, title.value, "the title") + warning(cut, view, is_by_authors: true)
      notices.push(Notice { line: title.line, message })
    }
  }

  for at, entry in round.entries {
    if view.items[at] is none {
      notices.push(Notice { line: entry.line, message: "all of {describe(entry)}" })
    } else {
      notices.append(withheld_references(round, view, entry))
      notices.append(withheld_words(round, view, entry, cuts.entries[at]))
    }
  }

  if notices.is_empty() { return "Nothing is withheld from the {view.reader.name}.\n" }
  var text = "Withheld from the {view.reader.name}:\n"
  for notice in notices.sorted_by(notice => notice.line) {
    text.add("  line {notice.line}: {notice.message}\n")
  }

  text
}

fn describe(entry: Entry) -> Text {
  "{entry.kind.name} {entry.id}, which is for {entry.audience.name}"
}

fn withheld_references(round: Bundle, view: View, entry: Entry) -> List<Notice> {
  var notices = List<Notice>()
  if entry.answers is some(parent) and view.items[parent.target] is none {
    message = "that {entry.id} answers {describe(round.entries[parent.target])}"
    notices.push(Notice { line: parent.line, message })
  }

  for part in entry.body.parts {
    if part is :quote(quote) and view.items[quote.target] is none {
      message = "{entry.id}'s quote of {describe(round.entries[quote.target])}"
      notices.push(Notice { line: quote.line, message })
    }
  }

  notices
}

fn withheld_words(round: Bundle, view: View, entry: Entry, cuts: [Cut]) -> List<Notice> {
  is_by_authors = round.people[entry.writer].role == :author
  cuts.map(cut => Notice {
    line: entry.body.line_at(cut.span.start),
    message: describe_cut(round, cut, entry.body.text, entry.id)
      + warning(cut, view, is_by_authors),
  })
}

fn describe_cut(round: Bundle, cut: Cut, text: Str, place: Str) -> Text {
  excerpt = text[cut.span.start..cut.span.end].words().list().join(" ")
  match cut.reason {
    :name => "\"{excerpt}\" in {place}, which names a reviewer"
    :pasted(source, _) => "\"{excerpt}\" in {place}, pasted from {describe(round.entries[source])}"
  }
}

// The authors have their own copy of what they wrote, so a gap in it shows them whose name matters.
fn warning(cut: Cut, view: View, is_by_authors: Bool) -> Str {
  if cut.reason != :name or view.reader != :authors or not is_by_authors { return "" }
  ". WARNING: the authors wrote this and can tell what's missing, so reword it before sending"
}
