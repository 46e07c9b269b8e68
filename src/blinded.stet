// Works out the texts as the reviewers see them, since words may be pasted from their report too.
import ./bundle { Bundle, Entry, Prose }
import ./cuts { Cut, Cuts }
import ./redaction { marker }
import ./rulings { RuledText, Ruling }
import ./sections { Section }
import ./view
import ./words { Span }

// A subject, a body or a paste in one, with markers for its cuts. Its rulings' places have moved
// with their words.
pub data Form { section: Section, text: Text, rulings: List<Ruling> = [] }

pub fn Form.ruled(self) -> RuledText { RuledText { text: @text, rulings: @rulings } }

// The texts that the reviewers see differently, by the position of the entry whose words they are.
pub type Forms {
  pub readonly title: Text = "",
  by_owner: Map<Size, List<Form>> = Map(),
  added: Set<(Size, Section, Text)> = Set(),
}

pub fn Forms.new() -> Forms { Forms {} }

pub fn Forms.is_empty(self) -> Bool { @by_owner.is_empty() }

pub fn Forms.of(self, owner: Size) -> [Form] {
  if @by_owner.get(owner) is some(forms) { forms } else { [] }
}

// A marker's brackets are punctuation, so in a text it's just the word between them.
const marker_key: Text = words.split(marker)[0].key

// Returns whether this key is a marker's, or that of a word like "[withheld]'s".
pub fn has_marker(key: Str) -> Bool { key.contains(marker_key) }

// Returns whether the forms can make a difference. A copy with no marker is one from the bundle
// too.
pub fn may_be_copied(round: Bundle) -> Bool {
  round.entries.any(entry => entry.audience == :reviewers) and round.entries.any(entry => {
    entry.audience == :authors and Section.all.any(section => {
      words.split_by(entry.prose(section).text, :mended).any(word => has_marker(word.key))
    })
  })
}

// Adds the forms that the reviewers' cuts make, and returns whether any of them is new.
pub fn Forms.add_all(edit self, round: Bundle, made: Cuts) -> Bool {
  count = @added.size
  @title = view.redact_all(round.title_text(), made.title)
  for at, entry in round.entries {
    if entry.audience == :editors { continue }
    for section in Section.all { @add_text(at, entry, section, made.entries.of(section)[at]) }
  }

  @added.size > count
}

fn Forms.add_text(edit self, at: Size, entry: Entry, section: Section, all_cuts: [Cut]) {
  made = cuts.applying_to(:reviewers, all_cuts)
  if made.is_empty() { return }
  prose = entry.prose(section)
  shown = ShownText(prose, view.hidden_bytes(prose.text, made))
  moved = entry.ruled(section).rulings
    .map(ruling => Ruling { ..ruling, places: ruling.places.map(span => shown.span_for(span)) })

  @add(at, Form { section, text: shown.text, rulings: moved })

  // A paste that only the reviewers get is still its original's, though it may have other gaps
  // here.
  for cut in all_cuts {
    :pasted(source, :reviewers) = cut.reason else continue
    if not shown.is_hidden[cut.span.start..cut.span.end].has(true) { continue }
    Span { start, end } = shown.span_for(cut.span)
    @add(source, Form { section, text: shown.text[start..end] })
  }
}

fn Forms.add(edit self, owner: Size, take form: Form) {
  if @added.add((owner, form.section, form.text)) { @by_owner.get_or_insert(owner, []).push(form) }
}

// For each byte of the bundle's text, `ends` gives where it, or its marker, ends in `text`.
type ShownText { text: Text, is_hidden: List<Bool>, ends: List<Size> }

// As in a report, a cut that runs across a quote has a marker on each side of it.
fn ShownText.new(prose: Prose, take is_hidden: List<Bool>) -> ShownText {
  var bytes = List<u8>(), ends = List<Size>()
  for part in prose.parts {
    :text(Span { start, end }) = part else continue
    (piece, is_piece_hidden) = (prose.text.bytes[start..end], is_hidden[start..end])
    for at in 0..piece.size {
      redaction.add_shown(edit bytes, piece, is_piece_hidden, at)
      ends.push(bytes.size)
    }
  }

  text = bytes.into_text() else panic("cuts are made of whole characters")
  ShownText { text, is_hidden, ends }
}

// Returns where a span of the bundle's text is shown, with all of each marker that it touches.
fn ShownText.span_for(self, span: Span) -> Span {
  first_size = if @is_hidden[span.start] { marker.size } else { 1 }
  Span { start: @ends[span.start] - first_size, end: @ends[span.end - 1] }
}
