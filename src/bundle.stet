// Checks a Draft's people, audiences and references, and turns it into a Bundle.
import graph { Graph }
import unicode
import ./audience { Audience }
import ./full_names { FullName }
import ./problem { Problem }
import ./rulings { EntryRuling, Ruling, RuledText }
import ./sections { PerText, Section, per_text }
import ./syntax { Draft, DraftEntry, Field, Kind, Person, Verb }
import ./words { Span, Splitting, Word }

// `target` is a position in the bundle's entries.
pub data Reference { line: Int, target: Size }
pub type Part = text(Span) | quote(Reference)

// Where a line begins in a text, and its number in the bundle.
pub data TextLine { start: Size, line: Int }

// An entry's subject or its body. The writer's own words are kept in one piece, so that a search
// doesn't stop at a line's end or at a quote.
pub data Prose {
  text: Text = "",  // Each of its lines ends with a newline.
  text_lines: List<TextLine> = [],
  parts: List<Part> = [],
}

pub data Entry {
  line: Int,
  kind: Kind,
  id: Text,
  writer: Size,  // a position in the bundle's people
  audience: Audience,
  answers: Reference?,
  subject: Prose = Prose {},  // empty if the entry has none of its own
  body: Prose,
  rulings: List<EntryRuling> = [],
}

// Only `resolve` makes a Bundle, so no report can come from a draft that has problems.
pub type Bundle {
  pub readonly title: Field?,
  pub readonly title_rulings: List<Ruling>,
  pub readonly people: List<Person>,
  pub readonly everyday: Set<Text>,  // the keys of the words that the editor calls ordinary
  pub readonly entries: List<Entry>,
}

// The problems are in the order of their lines.
pub data Refused { problems: List<Problem> }

spec fn states_audience(entry: DraftEntry, audience: Audience) -> Bool {
  entry.audience is some(field) and field.value == audience.name
}

spec fn has_id(entries: [DraftEntry], id: Str) -> Bool {
  any entry in entries { entry.id == id }
}

// The entry answers or quotes this id.
spec fn refers_to(entry: DraftEntry, id: Str) -> Bool {
  (entry.answers is some(field) and field.value == id)
    or any line in entry.body { line is :quote(field) and field.value == id }
}

pub fn resolve(draft: Draft) -> Bundle {
  // Every entry is kept, with the audience that it states. None is ever assumed.
  claim if succeeds { result.entries.size == draft.entries.size }
  claim if succeeds {
    every at, entry in result.entries { states_audience(draft.entries[at], entry.audience) }
  }

  // A line that couldn't be read stops the export, and so does a broken reference.
  claim if succeeds { draft.problems.is_empty() }
  claim if succeeds {
    every entry in draft.entries {
      every id: Text {
        if refers_to(entry, id) { has_id(draft.entries, id) }
      }
    }
  }

  var resolver = Resolver {
    reviewers: full_names.of_reviewers(draft.people),
    problems: draft.problems,
  }

  resolver.index_people(draft.people)
  resolver.index_entries(draft.entries)
  resolver.report_loops(draft.entries)
  title_rulings = rulings.place(draft.title_rulings, draft.title?.value else "")
  for Ruling { line, verb, typed, places } in title_rulings {
    resolver.check_ruling(line, verb, typed, places.size, none)
  }

  var entries = List<Entry>()
  for done, drafted in draft.entries {
    // The two lists line up until an entry is refused, and this one then stays shorter.
    invariant entries.size <= done
    invariant if entries.size == done {
      every at, entry in entries { states_audience(draft.entries[at], entry.audience) }
    }

    // Any problem so far is still on the list.
    invariant resolver.problems.size >= draft.problems.size
    invariant every id, _ in resolver.entries_by_id { has_id(draft.entries, id) }
    invariant if resolver.problems.is_empty() {
      every entry in draft.entries[..done] {
        every id: Text {
          if refers_to(entry, id) { has_id(draft.entries, id) }
        }
      }
    }

    if resolver.resolve_entry(drafted) is some(entry) { entries.push(entry) }
  }

  if entries.size < draft.entries.size or not resolver.problems.is_empty() {
    fail Refused { problems: resolver.problems.sorted_by(problem => problem.line) }
  }

  Bundle {
    title: draft.title,
    title_rulings,
    people: draft.people,
    everyday: draft.everyday,
    entries,
  }
}

// Carries on after a problem, so that one run reports them all.
type Resolver {
  reviewers: List<FullName>,
  people_by_name: Map<Text, Size> = Map(),
  entries_by_id: Map<Text, Size> = Map(),
  problems: List<Problem>,
}

fn Resolver.report(edit self, line: Int, take message: Text) {
  @problems.push(Problem { line, message })
}

fn Resolver.index_people(edit self, people: [Person]) {
  for at, person in people {
    key = unicode.name_key(person.name)
    if words.split(person.name).is_empty() {
      @report(person.line, "the {person.role.name} has no name")
    } else if @people_by_name.get(key) is some(first) {
      @report(person.line, "\"{person.name}\" is already listed on line {people[first].line}")
    } else {
      @people_by_name[key] = at
    }
  }
}

fn Resolver.index_entries(edit self, entries: [DraftEntry]) {
  for at, entry in entries {
    if entry.id.words().count() != 1 {
      @report(entry.line, "the {entry.kind.name} needs an id of one word")
    } else if @entries_by_id.get(entry.id) is some(first) {
      @report(entry.line, "the id \"{entry.id}\" is already used on line {entries[first].line}")
    } else {
      @entries_by_id[entry.id] = at
    }
  }
}

// An answer or a quote, whose target exists.
data Link { line: Int, verb: Text, target: Size }

fn Resolver.links(self, entry: DraftEntry) -> List<Link> {
  var links = List<Link>()
  if entry.answers is some(field) and @entries_by_id.get(field.value) is some(target) {
    links.push(Link { line: field.line, verb: "answers", target })
  }

  for line in entry.body {
    if line is :quote(field) and @entries_by_id.get(field.value) is some(target) {
      links.push(Link { line: field.line, verb: "quotes", target })
    }
  }

  links
}

// Reports each link that's part of a loop, since any of them may be the wrong one.
fn Resolver.report_loops(edit self, entries: [DraftEntry]) {
  links = entries.map(entry => @links(entry))
  loops = Graph
    .of(links, (edit graph, outgoing) => {
      for link in outgoing { graph.add(link.target) }
    })
    .cycles()
  for at, entry in entries {
    for link in links[at] {
      if loops[at] is none or loops[at] != loops[link.target] { continue }
      target = if link.target == at {
        "itself"
      } else {
        "{entries[link.target].id}, which leads back to {entry.id}"
      }

      @report(link.line, "reply loop: {entry.id} {link.verb} {target}")
    }
  }
}

fn Resolver.resolve_entry(edit self, entry: DraftEntry) -> Entry? {
  claim @problems.size >= old @problems.size and identical(@entries_by_id, old @entries_by_id)
  claim every id: Text {
    if refers_to(entry, id) { @entries_by_id.has(id) or not @problems.is_empty() }
  }

  claim if result is some(resolved) { states_audience(entry, resolved.audience) }

  writer = @resolve_writer(entry)
  audience = @resolve_audience(entry)
  answers = @resolve_answers(entry)
  body = @resolve_body(entry)
  var subject = Prose {}
  if entry.subject is some(field) { subject.add_text(field) }
  placed = rulings.place_in_entry(entry.rulings, subject.text, body.text)
  for EntryRuling { line, verb, typed, in_subject, in_body } in placed {
    @check_ruling(line, verb, typed, in_subject.size + in_body.size, audience)
  }

  Entry {
    line: entry.line,
    kind: entry.kind,
    id: entry.id,
    writer: try writer,
    audience: try audience,
    answers,
    subject,
    body,
    rulings: placed,
  }
}

fn Resolver.resolve_writer(edit self, entry: DraftEntry) -> Size? {
  from = entry.from else {
    @report(entry.line, "{entry.kind.name} {entry.id} has no \"from:\"")
    return none
  }

  if @people_by_name.get(unicode.name_key(from.value)) is some(writer) { return writer }
  @report(from.line, "\"{from.value}\" isn't listed as an editor, a reviewer or an author")
  none
}

fn Resolver.resolve_audience(edit self, entry: DraftEntry) -> Audience? {
  choices = "expected editors, reviewers or authors"
  field = entry.audience else {
    @report(entry.line, "{entry.kind.name} {entry.id} has no \"audience:\" ({choices})")
    return none
  }

  audience = Audience.from_name(field.value)
  if audience is none {
    @report(field.line, "unknown audience \"{field.value}\" ({choices})")
  }

  audience
}

fn Resolver.resolve_answers(edit self, entry: DraftEntry) -> Reference? {
  if entry.answers is some(field) { return @resolve_reference(field) }
  if entry.kind == :reply { @report(entry.line, "reply {entry.id} has no \"answers:\"") }
  none
}

fn Resolver.resolve_body(edit self, entry: DraftEntry) -> Prose {
  claim @problems.size >= old @problems.size and identical(@entries_by_id, old @entries_by_id)
  claim every line in entry.body {
    if line is :quote(field) { @entries_by_id.has(field.value) or not @problems.is_empty() }
  }

  var body = Prose {}
  for line in entry.body {
    match line {
      :text(field) => body.add_text(field)
      :quote(field) => if @resolve_reference(field) is some(quote) {
        body.parts.push(:quote(quote))
      }
    }
  }

  body
}

// `audience` is that of the ruling's entry, if it has one.
fn Resolver.check_ruling(
  edit self,
  line: Int,
  verb: Verb,
  typed: Str,
  place_count: Int,
  audience: Audience?,
) {
  claim @problems.size >= old @problems.size and identical(@entries_by_id, old @entries_by_id)

  if place_count == 0 {
    @report(line, "\"{typed}\" isn't in the text that this line rules on")
  }

  if verb == :public and audience == :authors {
    @report(line, "\"public:\" belongs in the confidential entry, not in one for authors")
  }

  ruled = words.split(typed)
  if verb == :keep and @reviewers.any(name => name.has_ends_in(ruled)) {
    @report(line, "\"keep:\" can't have both the first and the last word of a reviewer's name")
  }
}

fn Resolver.resolve_reference(edit self, field: Field) -> Reference? {
  if @entries_by_id.get(field.value) is some(target) {
    return Reference { line: field.line, target }
  }

  @report(field.line, "broken reference: no entry has the id \"{field.value}\"")
  none
}

fn Prose.add_text(edit self, field: Field) {
  var start = @text.size
  if @parts.last() is some(:text(above)) {
    start = above.start
    @parts.truncate(@parts.size - 1)
  }

  @text_lines.push(TextLine { start: @text.size, line: field.line })
  @text.add("{field.value}\n")
  @parts.push(:text(Span { start, end: @text.size }))
}

// Returns the number of the bundle's line that holds this byte of the text.
pub fn Prose.line_at(self, offset: Size) -> Int {
  @text_lines[@text_lines.partition_point(text_line => text_line.start <= offset) - 1].line
}

pub fn Entry.prose(self, section: Section) -> read Prose {
  match section {
    :subject => @subject
    :body => @body
  }
}

pub fn Entry.ruled(self, section: Section) -> RuledText {
  claim result.text == @prose(section).text and result.rulings.size == @rulings.size
  claim every at, ruling in @rulings { result.rulings[at] == ruling.on(section) }

  var on_text = List<Ruling>()
  for ruling in @rulings { on_text.push(ruling.on(section)) }
  RuledText { text: @prose(section).text, rulings: on_text }
}

pub fn Bundle.title_text(self) -> Str { @title?.value else "" }

pub fn Bundle.ruled_title(self) -> RuledText {
  RuledText { text: @title_text(), rulings: @title_rulings }
}

pub fn Bundle.entry_words(self, splitting: Splitting) -> PerText<List<Word>> {
  claim result.has_size(@entries.size)
  claim every section: Section {
    every at, entry in @entries {
      result.of(section)[at] == words.split_by(entry.prose(section).text, splitting)
    }
  }

  per_text(
    @entries.size,
    (section, at) => words.split_by(@entries[at].prose(section).text, splitting),
  )
}
