// The editor's rulings, and the places in a text that each one is about.
import ./sections { Section }
import ./syntax { DraftRuling, Verb }
import ./words { Span, Word }

// A ruling as it bears on one text. The places are in the text's order, and may overlap.
pub data Ruling { line: Int, verb: Verb, typed: Text, places: List<Span> }

// The title, a subject or a body, with the rulings on it.
pub data RuledText { text: Str, rulings: List<Ruling> }

// A ruling in an entry, which may have places in both of its texts.
pub data EntryRuling {
  line: Int,
  verb: Verb,
  typed: Text,
  in_subject: List<Span>,
  in_body: List<Span>,
}

pub fn EntryRuling.places(self, section: Section) -> [Span] {
  match section {
    :subject => @in_subject
    :body => @in_body
  }
}

pub fn EntryRuling.on(self, section: Section) -> Ruling {
  Ruling { line: @line, verb: @verb, typed: @typed, places: @places(section) }
}

// The text has the ruling's words in a row, beginning with the word at `start`.
spec fn has_words_at(text: [Word], ruled: [Word], start: Int) -> Bool {
  ruled.size > 0
    and 0 <= start <= text.size - ruled.size
    and every at, word in ruled { text[start + at].key == word.key }
}

spec fn is_place(text: [Word], ruled: [Word], span: Span) -> Bool {
  any start in 0..text.size {
    has_words_at(text, ruled, start)
      and span.start == text[start].span.start
      and span.end == text[start + ruled.size - 1].span.end
  }
}

// The ruling is the drafted one, with just the places where its words come in the text.
spec fn is_placed(ruling: Ruling, drafted: DraftRuling, text: Str) -> Bool {
  ruling.line == drafted.line and ruling.verb == drafted.verb and every span: Span {
    ruling.places.has(span) == is_place(words.split(text), words.split(drafted.typed), span)
  }
}

// Finds the places of these rulings in the text that they rule on.
pub fn place(drafted: [DraftRuling], text: Str) -> List<Ruling> {
  claim result.size == drafted.size
  claim every at, ruling in result { is_placed(ruling, drafted[at], text) }

  if drafted.is_empty() { return [] }
  index = WordIndex(text)
  drafted.map(ruling => Ruling {
    line: ruling.line,
    verb: ruling.verb,
    typed: ruling.typed,
    places: index.places_of(ruling.typed),
  })
}

pub fn place_in_entry(drafted: [DraftRuling], subject: Str, body: Str) -> List<EntryRuling> {
  claim result.size == drafted.size
  claim every at, ruling in result {
    is_placed(ruling.on(:subject), drafted[at], subject)
      and is_placed(ruling.on(:body), drafted[at], body)
  }

  if drafted.is_empty() { return [] }
  (subject_index, body_index) = (WordIndex(subject), WordIndex(body))
  drafted.map(ruling => EntryRuling {
    line: ruling.line,
    verb: ruling.verb,
    typed: ruling.typed,
    in_subject: subject_index.places_of(ruling.typed),
    in_body: body_index.places_of(ruling.typed),
  })
}

// A text's words, and where each key comes, so that a long text isn't read again for every ruling.
type WordIndex { text: List<Word>, positions: Map<Text, List<Size>> }
  claim every at, word in @text { @positions.get(word.key) is some(found) and found.has(at) }

fn WordIndex.new(typed: Str) -> WordIndex {
  claim result.text == words.split(typed)

  text = words.split(typed)
  var positions = Map<Text, List<Size>>()
  for at, word in text { positions.get_or_insert(word.key, []).push(at) }
  WordIndex { text, positions }
}

fn WordIndex.places_of(self, typed: Str) -> List<Span> {
  claim every span: Span {
    result.has(span) == is_place(@text, words.split(typed), span)
  }

  WordIndex { text, positions } = self
  ruled = words.split(typed)

  // Many rulings begin with "the", so the search goes by the word that the text has least often.
  rarest = ruled.find_min_by(word => positions.get(word.key)?.size else 0) else return []
  found = positions.get(ruled[rarest].key) else return []
  var places = List<Span>()
  prove every start in 0..text.size {
    if has_words_at(text, ruled, start) { found.has(start + rarest) }
  }

  for done, at in found {
    // Every span so far is a place, and none has been missed at the positions that are done.
    invariant every span in places { is_place(text, ruled, span) }
    invariant every earlier in found[..done] {
      if has_words_at(text, ruled, earlier - rarest) {
        places.has(words.span_of(text[earlier - rarest..earlier - rarest + ruled.size]))
      }
    }

    start = at - rarest
    if has_words(text, ruled, start) { places.push(words.span_of(text[start..start + ruled.size])) }
  }

  places
}

fn has_words(text: [Word], ruled: [Word], start: Int) -> Bool {
  require not ruled.is_empty()
  claim result == has_words_at(text, ruled, start)

  if start < 0 or start > text.size - ruled.size { return false }
  for at, word in ruled {
    if text[start + at].key != word.key { return false }
  }

  true
}

// One place of a ruling with this verb has all of the span.
pub spec fn is_ruled(all: [Ruling], verb: Verb, span: Span) -> Bool {
  any ruling in all {
    ruling.verb == verb and any outer in ruling.places { outer.covers(span) }
  }
}

// The places of a text's rulings that have one verb. They're in order, and none is inside another.
pub type Places { pub readonly spans: List<Span> }

pub fn Places.new(all: [Ruling], verb: Verb) -> Places {
  claim every span in result.spans { is_ruled(all, verb, span) }

  every_place = all.filter(ruling => ruling.verb == verb).flat_map(ruling => ruling.places)
  var spans = List<Span>()
  for span in every_place.sorted_by(span => (span.start, -span.end)) {
    if not (spans.last() is some(last) and last.covers(span)) { spans.push(span) }
  }

  Places { spans }
}

// Returns whether one of the places has all of the span.
pub fn Places.cover(self, span: Span) -> Bool {
  claim if result {
    any outer in @spans { outer.covers(span) }
  }

  begun = @spans.partition_point(outer => outer.start <= span.start)
  begun > 0 and @spans[begun - 1].covers(span)
}
