// Lays a View out as plain text.
import ./redaction
import ./subjects
import ./syntax { Kind, Role }
import ./view { Item, View }

// A deeper quote points to its entry, which is in the same report. Otherwise a long chain of quotes
// would be repeated in full by each of its entries.
const max_quote_depth = 10
const margin = "    "

pub fn render(view: View) -> Text {
  var page = Page { view, tags: tags(view), text: "Report for the {view.reader.name}\n" }
  if view.title is some(title) { page.text.add("Paper: {title}\n") }
  for at, slot in view.items {
    item = slot else continue
    page.text.add("\n{page.heading(at, item)}\n")
    if page.subject(at, item) is some(subject) { page.text.add("Subject: {subject}\n") }
    page.quoted = Set()
    page.add_body(item, 0)
  }

  if view.items.all(slot => slot is none) { page.text.add("\nThere is nothing to show.\n") }
  page.text
}

// Returns what the report calls each item. The numbers have no gaps that would give away how many
// entries were left out.
fn tags(view: View) -> Map<Int, Text> {
  var by_position = Map<Int, Text>()
  for at, slot in view.items {
    item = slot else continue
    by_position[at] = item.identity?.id else "#{by_position.size + 1}"
  }

  by_position
}

table kind_title(kind: Kind) -> Str {
  :review  => "Review"
  :comment => "Comment"
  :reply   => "Reply"
}

table role_title(role: Role) -> Str {
  :editor   => "Editor"
  :reviewer => "Reviewer"
  :author   => "Author"
}

type Page {
  view: read View,
  tags: Map<Int, Text>,
  text: Text,
  // The items whose text the current entry has quoted. Each is only shown once, since entries that
  // quote each other twice would double the report at every layer.
  quoted: Set<Int> = Set(),
}

fn Page.attribution(self, at: Size, item: Item) -> Text {
  label = "{role_title(item.label.role)} {item.label.number}"
  writer = if item.identity is some(identity) { "{identity.name} ({label})" } else { label }
  "{kind_title(item.kind)} {@tags[at]} by {writer}"
}

fn Page.heading(self, at: Size, item: Item) -> Text {
  var heading = "{@attribution(at, item)}, for {item.audience.name}"
  if item.answers is some(parent) {
    heading.add(", answering {@tags.get(parent) else redaction.marker}")
  }

  heading
}

fn Page.subject(self, at: Size, item: Item) -> Text? {
  source = try item.subject_source
  shown = if @view.items[source] is some(giver) {
    giver.subject.trim_suffix("\n")
  } else {
    redaction.marker
  }

  if source == at { Text(shown) } else { subjects.for_answer(shown) }
}

fn Page.add_line(edit self, depth: Size, line: Str) {
  indented = "{margin}{"> ".repeat(depth)}{line}"
  @text.add("{indented.trim_end()}\n")
}

fn Page.add_body(edit self, item: Item, depth: Size) {
  for piece in item.pieces {
    match piece {
      :text(text) => for line in text.lines() { @add_line(depth, line) }
      :quote(target) => @add_quote(target, depth + 1)
    }
  }
}

fn Page.add_quote(edit self, at: Size, depth: Size) {
  item = @view.items[at] else {
    @add_line(depth, "[quote withheld]")
    return
  }

  if @quoted.has(at) {
    @add_line(depth, "[{@attribution(at, item)}, as quoted above]")
  } else if depth > max_quote_depth {
    @add_line(depth, "[see {@attribution(at, item)}]")
  } else {
    @quoted.add(at)
    @add_line(depth, "{@attribution(at, item)}:")
    @add_body(item, depth)
  }
}
