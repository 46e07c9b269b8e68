// Tells the editor what a View leaves out, by the bundle's lines.
import ./bundle { Bundle, Entry }
import ./view { View }

data Notice { line: Int, message: Text }

pub fn render(round: Bundle, view: View) -> Text {
  var notices = List<Notice>()
  for at, entry in round.entries {
    if view.items[at] is none {
      notices.push(Notice { line: entry.line, message: "all of {describe(entry)}" })
    } else {
      notices.append(withheld_references(round, view, entry))
    }
  }

  if notices.is_empty() { return "Nothing is withheld from the {view.reader.name}.\n" }
  var text = "Withheld from the {view.reader.name}:\n"
  for notice in notices.sorted_by(notice => notice.line) {
    text.add("  line {notice.line}: {notice.message}\n")
  }

  text
}

fn describe(entry: Entry) -> Text {
  "{entry.kind.name} {entry.id}, which is for {entry.audience.name}"
}

fn withheld_references(round: Bundle, view: View, entry: Entry) -> List<Notice> {
  var notices = List<Notice>()
  if entry.answers is some(parent) and view.items[parent.target] is none {
    message = "that {entry.id} answers {describe(round.entries[parent.target])}"
    notices.push(Notice { line: parent.line, message })
  }

  for part in entry.body.parts {
    if part is :quote(quote) and view.items[quote.target] is none {
      message = "{entry.id}'s quote of {describe(round.entries[quote.target])}"
      notices.push(Notice { line: quote.line, message })
    }
  }

  notices
}
