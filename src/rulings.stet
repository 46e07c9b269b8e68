// The editor's rulings, and the places in a text that each one is about.
import ./syntax { DraftRuling, Verb }
import ./words { Span, Word }

// The places are in the text's order, and may overlap.
pub data Ruling { line: Int, verb: Verb, typed: Text, places: List<Span> }

// The text has the ruling's words in a row, beginning with the word at `start`.
spec fn has_words_at(text: [Word], ruled: [Word], start: Int) -> Bool {
  ruled.size > 0
    and 0 <= start <= text.size - ruled.size
    and every at, word in ruled { text[start + at].key == word.key }
}

spec fn is_place(text: [Word], ruled: [Word], span: Span) -> Bool {
  any start in 0..text.size {
    has_words_at(text, ruled, start)
      and span.start == text[start].span.start
      and span.end == text[start + ruled.size - 1].span.end
  }
}

// Finds the places of these rulings in the text that they rule on.
pub fn place(drafted: [DraftRuling], text: Str) -> List<Ruling> {
  claim result.size == drafted.size
  claim every at, ruling in result {
    ruling.line == drafted[at].line and ruling.verb == drafted[at].verb and every span: Span {
      ruling.places.has(span) == is_place(words.split(text), words.split(drafted[at].typed), span)
    }
  }

  if drafted.is_empty() { return [] }
  text_words = words.split(text)
  positions = index_words(text_words)
  drafted.map(ruling => Ruling {
    line: ruling.line,
    verb: ruling.verb,
    typed: ruling.typed,
    places: find_places(text_words, positions, words.split(ruling.typed)),
  })
}

// Where each key comes in a text, so that a long one isn't read again for every ruling.
type Positions = Map<Text, List<Size>>

spec fn has_every_word(positions: Positions, text: [Word]) -> Bool {
  every at, word in text { positions.get(word.key) is some(found) and found.has(at) }
}

fn index_words(text: [Word]) -> Positions {
  claim has_every_word(result, text)

  var positions = Positions()
  for at, word in text { positions.get_or_insert(word.key, []).push(at) }
  positions
}

fn find_places(text: [Word], positions: Positions, ruled: [Word]) -> List<Span> {
  proved require has_every_word(positions, text)
  claim every span: Span { result.has(span) == is_place(text, ruled, span) }

  // Many rulings begin with "the", so the search goes by the word that the text has least often.
  rarest = ruled.find_min_by(word => positions.get(word.key)?.size else 0) else return []
  found = positions.get(ruled[rarest].key) else return []
  var places = List<Span>()
  prove every start in 0..text.size {
    if has_words_at(text, ruled, start) { found.has(start + rarest) }
  }

  for done, at in found {
    // Every span so far is a place, and none has been missed at the positions that are done.
    invariant every span in places { is_place(text, ruled, span) }
    invariant every earlier in found[..done] {
      if has_words_at(text, ruled, earlier - rarest) {
        places.has(words.span_of(text[earlier - rarest..earlier - rarest + ruled.size]))
      }
    }

    start = at - rarest
    if has_words(text, ruled, start) { places.push(words.span_of(text[start..start + ruled.size])) }
  }

  places
}

fn has_words(text: [Word], ruled: [Word], start: Int) -> Bool {
  require not ruled.is_empty()
  claim result == has_words_at(text, ruled, start)

  if start < 0 or start > text.size - ruled.size { return false }
  for at, word in ruled {
    if text[start + at].key != word.key { return false }
  }

  true
}

// One place of a ruling with this verb has all of the span.
pub spec fn is_ruled(all: [Ruling], verb: Verb, span: Span) -> Bool {
  any ruling in all {
    ruling.verb == verb and any outer in ruling.places { outer.covers(span) }
  }
}

// The places of a text's rulings that have one verb. They're in order, and none is inside another.
pub type Places { pub readonly spans: List<Span> }

pub fn Places.new(all: [Ruling], verb: Verb) -> Places {
  claim every span in result.spans { is_ruled(all, verb, span) }

  every_place = all.filter(ruling => ruling.verb == verb).flat_map(ruling => ruling.places)
  var spans = List<Span>()
  for span in every_place.sorted_by(span => (span.start, -span.end)) {
    if not (spans.last() is some(last) and last.covers(span)) { spans.push(span) }
  }

  Places { spans }
}

// Returns whether one of the places has all of the span.
pub fn Places.cover(self, span: Span) -> Bool {
  claim if result {
    any outer in @spans { outer.covers(span) }
  }

  begun = @spans.partition_point(outer => outer.start <= span.start)
  begun > 0 and @spans[begun - 1].covers(span)
}
