// A View is all that one audience may know of a bundle. Reports are written from a View alone, so
// no depth of quoting can reach an entry that isn't in it.
import ./audience { Audience }
import ./bundle { Bundle, Entry, Part, Prose }
import ./cuts { Cut, Cuts }
import ./redaction
import ./subjects
import ./syntax { Field, Kind, Person, Role }
import ./words { Span }

// A neutral label, such as Reviewer 2.
pub data Label { role: Role, number: Int }

// An id counts as identity too, since it may be something like "ruiz-2".
pub data Identity { name: Text, id: Text }

// A quote, like an item's `answers`, is a position in the view's items.
pub type Piece = text(Text) | quote(Size)

pub data Item {
  kind: Kind,
  audience: Audience,
  label: Label,
  identity: Identity?,
  answers: Size?,
  subject: Text,  // the entry's own, with its newline, or nothing
  // The item whose subject this one goes by. It's only a position, so a reply can't carry a
  // withheld entry's subject into the view.
  subject_source: Size?,
  pieces: List<Piece>,
}

pub type View {
  pub readonly reader: Audience,
  pub readonly title: Text?,
  // one for each of the bundle's entries, or none if it's withheld
  pub readonly items: List<Item?>,
}
  // Only the editors are told who wrote an entry.
  claim every slot in @items {
    if slot is some(item) and @reader != :editors { item.identity is none }
  }

// A flag for each byte of a text, which is set if it's inside one of the cuts.
pub spec fn cut_bytes(size: Int, cuts: [Cut]) -> [Bool] {
  range_list(0, size).map(at => cuts.any(cut => cut.span.start <= at < cut.span.end))
}

// Some byte of this span of the text is outside the cuts.
pub spec fn is_left(text: [u8], cuts: [Cut], span: Span) -> Bool {
  any at, is_cut in cut_bytes(text.size, cuts) { span.start <= at < span.end and not is_cut }
}

// `shown` is this span of the text, with a marker in place of what the cuts cover.
pub spec fn shows_span(shown: [u8], text: [u8], span: Span, cuts: [Cut]) -> Bool {
  span.start <= span.end <= text.size
    and shown == redaction.redacted(
      text[span.start..span.end],
      cut_bytes(text.size, cuts)[span.start..span.end],
    )
}

spec fn shows_all(shown: [u8], text: [u8], cuts: [Cut]) -> Bool {
  shown == redaction.redacted(text, cut_bytes(text.size, cuts))
}

pub spec fn shows_part(piece: Piece, body: Prose, part: Part, cuts: [Cut]) -> Bool {
  match part {
    :text(span) => piece is :text(shown) and shows_span(shown, body.text, span, cuts)
    :quote(quote) => piece is :quote(target) and target == quote.target
  }
}

pub spec fn shows_entry(item: Item, entry: Entry, subject_cuts: [Cut], cuts: [Cut]) -> Bool {
  item.kind == entry.kind
    and item.audience == entry.audience
    and item.answers == entry.answers?.target
    and shows_all(item.subject, entry.subject.text, subject_cuts)
    and item.pieces.size == entry.body.parts.size
    and every at, part in entry.body.parts { shows_part(item.pieces[at], entry.body, part, cuts) }
}

pub fn View.new(round: Bundle, reader: Audience, cuts: Cuts) -> View {
  // An audience gets every entry that it may read, and no other.
  claim result.reader == reader and result.items.size == round.entries.size
  claim every at, entry in round.entries {
    (result.items[at] is not none) == reader.may_read(entry.audience)
  }

  // It gets their subjects, their text and the title with these cuts made, and no other change.
  claim every at, entry in round.entries {
    if result.items[at] is some(item) {
      at < cuts.entries.subjects.size
        and at < cuts.entries.bodies.size
        and shows_entry(item, entry, cuts.entries.subjects[at], cuts.entries.bodies[at])
    }
  }

  claim every at, slot in result.items {
    if slot is some(item) { item.subject_source == subjects.sources(round.entries)[at] }
  }

  claim match round.title {
    some(Field { value, .. }) => result.title is some(shown) and shows_all(shown, value, cuts.title)
    none => result.title is none
  }

  labels = label_people(round.people)
  subject_sources = subjects.sources(round.entries)
  var items = List<Item?>()
  for at, entry in round.entries {
    if not reader.may_read(entry.audience) {
      items.push(none)
      continue
    }

    items.push(Item {
      kind: entry.kind,
      audience: entry.audience,
      label: labels[entry.writer],
      identity: identify(round, entry, reader),
      answers: entry.answers?.target,
      subject: redact_all(entry.subject.text, cuts.entries.subjects[at]),
      subject_source: subject_sources[at],
      pieces: pieces(entry.body, cuts.entries.bodies[at]),
    })
  }

  title = round.title.map(field => redact_all(field.value, cuts.title))
  View { reader, title, items }
}

// Numbers the people of each role in the order that they're listed.
fn label_people(people: [Person]) -> List<Label> {
  var counts = Map<Role, Int>(), labels = List<Label>()
  for person in people {
    edit count = counts.get_or_insert(person.role, 0)
    count += 1
    labels.push(Label { role: person.role, number: count })
  }

  labels
}

fn identify(round: Bundle, entry: Entry, reader: Audience) -> Identity? {
  if reader != :editors { return none }
  Identity { name: round.people[entry.writer].name, id: entry.id }
}

pub fn hidden_bytes(text: Str, cuts: [Cut]) -> List<Bool> {
  claim result == cut_bytes(text.size, cuts)

  redaction.hidden_bytes(text.size, cuts.map(cut => cut.span))
}

fn redact(text: Str, is_hidden: [Bool]) -> Text {
  redaction.redact(text, is_hidden).into_text() else panic("cuts are made of whole characters")
}

pub fn redact_all(text: Str, cuts: [Cut]) -> Text {
  claim shows_all(result, text, cuts)

  redact(text, hidden_bytes(text, cuts))
}

fn pieces(body: Prose, cuts: [Cut]) -> List<Piece> {
  claim result.size == body.parts.size
  claim every at, part in body.parts { shows_part(result[at], body, part, cuts) }

  is_hidden = hidden_bytes(body.text, cuts)
  body.parts.map(part => match part {
    :text(Span { start, end }) => Piece.text(redact(body.text[start..end], is_hidden[start..end]))
    :quote(quote) => Piece.quote(quote.target)
  })
}
