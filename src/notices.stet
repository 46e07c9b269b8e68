// Tells the editor what a View leaves out, and what the rulings are about, by the bundle's lines.
import ./bundle { Bundle, Entry, Prose, Reference }
import ./cuts { Cut, Cuts }
import ./rulings { EntryRuling, Ruling }
import ./sections { Section }
import ./syntax { Verb }
import ./view { View }
import ./words { Span }

// Something that a view leaves out. `at` is the position of the entry that it's in.
type Omission =
  | title_words(Cut)
  | entry(at: Size)
  | answer(at: Size, Reference)
  | quote(at: Size, Reference)
  | words(at: Size, Section, Cut)

spec fn is_missing(view: View, at: Int) -> Bool {
  0 <= at < view.items.size and view.items[at] is none
}

spec fn is_shown(view: View, at: Int) -> Bool {
  0 <= at < view.items.size and view.items[at] is not none
}

// Whether the view really leaves this out. What's inside a missing entry isn't listed again.
spec fn is_omitted(omission: Omission, round: Bundle, view: View, cuts: Cuts) -> Bool {
  match omission {
    :title_words(cut) => cuts.title.has(cut)
    :entry(at) => at < round.entries.size and is_missing(view, at)
    :answer(at, parent) => at < round.entries.size
      and is_shown(view, at)
      and round.entries[at].answers == parent
      and is_missing(view, parent.target)
    :quote(at, quote) => at < round.entries.size
      and is_shown(view, at)
      and round.entries[at].body.parts.has(:quote(quote))
      and is_missing(view, quote.target)
    :words(at, section, cut) => at < round.entries.size
      and at < cuts.entries.of(section).size
      and is_shown(view, at)
      and cuts.entries.of(section)[at].has(cut)
  }
}

fn omissions(round: Bundle, view: View, cuts: Cuts) -> List<Omission> {
  // The list has everything that's left out, and nothing else.
  claim every omission: Omission {
    result.has(omission) == is_omitted(omission, round, view, cuts)
  }

  var found = cuts.title.map(cut => Omission.title_words(cut))
  for at, entry in round.entries {
    invariant every omission: Omission {
      found.has(omission) == (is_omitted(omission, round, view, cuts) and place(omission) < at)
    }

    if view.items[at] is none {
      found.push(:entry(at))
    } else {
      found.append(withheld_references(view, at, entry))
      found.append(cuts.entries.subjects[at].map(cut => Omission.words(at, :subject, cut)))
      found.append(cuts.entries.bodies[at].map(cut => Omission.words(at, :body, cut)))
    }
  }

  found
}

spec fn place(omission: Omission) -> Int {
  match omission {
    :title_words(_) => -1
    :entry(at) | :answer(at, _) | :quote(at, _) | :words(at, _, _) => at
  }
}

fn withheld_references(view: View, at: Size, entry: Entry) -> List<Omission> {
  claim every omission: Omission {
    result.has(omission) == match omission {
      :answer(inside, parent) =>
        inside == at and entry.answers == parent and is_missing(view, parent.target)
      :quote(inside, quote) =>
        inside == at and entry.body.parts.has(:quote(quote)) and is_missing(view, quote.target)
      else => false
    }
  }

  var found = List<Omission>()
  if entry.answers is some(parent) and view.items[parent.target] is none {
    found.push(:answer(at, parent))
  }

  for part in entry.body.parts {
    if part is :quote(quote) and view.items[quote.target] is none { found.push(:quote(at, quote)) }
  }

  found
}

data Notice { line: Int, message: Text }

fn Notice.row(self) -> Text { "  line {@line}: {@message}\n" }

pub fn render(round: Bundle, view: View, cuts: Cuts) -> Text {
  // Everything that's left out has its row.
  claim every omission: Omission {
    if is_omitted(omission, round, view, cuts) {
      result.contains(notice(round, view, omission).row())
    }
  }

  notices = omissions(round, view, cuts).map(omission => notice(round, view, omission))
  if notices.is_empty() { return "Nothing is withheld from the {view.reader.name}.\n" }
  var text = "Withheld from the {view.reader.name}:\n"
  for each_notice in notices.sorted_by(each_notice => each_notice.line) {
    text.add(each_notice.row())
  }

  text
}

fn notice(round: Bundle, view: View, omission: Omission) -> Notice {
  entries = round.entries
  match omission {
    :title_words(cut) => {
      title = round.title else panic("only a title can have cuts in it")
      what = describe_cut(round, cut, title.value, "the title")
      Notice { line: title.line, message: what + warning(cut, view, is_by_authors: true) }
    }
    :entry(at) => Notice { line: entries[at].line, message: "all of {describe(entries[at])}" }
    :answer(at, Reference { line, target }) => Notice {
      line,
      message: "that {entries[at].id} answers {describe(entries[target])}",
    }
    :quote(at, Reference { line, target }) => Notice {
      line,
      message: "{entries[at].id}'s quote of {describe(entries[target])}",
    }
    :words(at, section, cut) => {
      entry = entries[at]
      prose = entry.prose(section)
      what = describe_cut(round, cut, prose.text, entry.id)
      is_by_authors = round.people[entry.writer].role == :author
      Notice {
        line: prose.line_at(cut.span.start),
        message: what + warning(cut, view, is_by_authors),
      }
    }
  }
}

fn describe(entry: Entry) -> Text {
  "{entry.kind.name} {entry.id}, which is for {entry.audience.name}"
}

fn describe_cut(round: Bundle, cut: Cut, text: Str, place: Str) -> Text {
  excerpt = text[cut.span.start..cut.span.end].words().list().join(" ")
  match cut.reason {
    :name => "\"{excerpt}\" in {place}, which names a reviewer"
    :pasted(source, _) => "\"{excerpt}\" in {place}, pasted from {describe(round.entries[source])}"
    :withheld(line) => "\"{excerpt}\" in {place}, withheld by line {line}"
  }
}

// The authors have their own copy of what they wrote, so a gap in it shows them whose name matters.
fn warning(cut: Cut, view: View, is_by_authors: Bool) -> Str {
  if cut.reason != :name or view.reader != :authors or not is_by_authors { return "" }
  ". WARNING: the authors wrote this and can tell what's missing, so reword it before sending"
}

pub fn describe_lines(lines: [Int]) -> Text {
  "{if lines.size == 1 { "line" } else { "lines" }} {lines.map(line => "{line}").join(", ")}"
}

// Returns the record of the rulings after a blank line, or nothing if there are none.
pub fn render_rulings(round: Bundle) -> Text {
  var rows = ""
  if round.title is some(title) {
    for Ruling { line, verb, typed, .. } in round.title_rulings {
      rows.add(ruling_row(line, verb, typed, "the title", [title.line]))
    }
  }

  for entry in round.entries {
    for EntryRuling { line, verb, typed, in_subject, in_body } in entry.rulings {
      lines = place_lines(entry.subject, in_subject) + place_lines(entry.body, in_body)
      rows.add(ruling_row(line, verb, typed, entry.id, lines))
    }
  }

  if rows.is_empty() { "" } else { "\nRulings:\n{rows}" }
}

// Returns each line of the text on which one of the places begins.
fn place_lines(prose: Prose, places: [Span]) -> List<Int> {
  var lines = places.map(span => prose.line_at(span.start))
  lines.dedup()
  lines
}

fn ruling_row(line: Int, verb: Verb, typed: Str, place: Str, lines: [Int]) -> Text {
  Notice { line, message: "{verb.name} \"{typed}\" in {place}, at {describe_lines(lines)}" }.row()
}
