// Finds the runs of a confidential entry's words that the editor says are no secret.
import ./passages { min_passage_size, passage_size }
import ./redaction
import ./rulings { Places, RuledText, Ruling }
import ./words { Span, Word }

spec fn is_short_withhold(ruling: Ruling) -> Bool {
  ruling.verb == :withhold and words.split(ruling.typed).size < 3
}

// Some of the span is withheld by a ruling that's too short to be looked for in other entries.
spec fn is_held_back(all: [Ruling], span: Span) -> Bool {
  any ruling in all {
    is_short_withhold(ruling) and any place in ruling.places {
      any at in span.start..span.end { place.start <= at < place.end }
    }
  }
}

// Words `start..end` of the text are all in one place of a "public:".
pub spec fn is_public(ruled: RuledText, text: [Word], start: Int, end: Int) -> Bool {
  0 <= start < end <= text.size
    and rulings.is_ruled(ruled.rulings, :public, words.span_of(text[start..end]))
    and not is_held_back(ruled.rulings, words.span_of(text[start..end]))
}

// Returns where each public run of up to six words begins and ends among the words.
pub fn runs(ruled: RuledText, text: [Word], min_size: Size) -> List<(Size, Size)> {
  require min_size > 0
  claim every run in result { is_public(ruled, text, run.0, run.1) }

  places = Places(ruled.rulings, :public)
  if places.spans.is_empty() { return [] }
  is_held = held_bytes(ruled)
  var found = List<(Size, Size)>()
  for start in 0..text.size {
    invariant every run in found { is_public(ruled, text, run.0, run.1) }

    for end in start + min_size..min(start + passage_size, text.size) + 1 {
      span = words.span_of(text[start..end])
      if places.cover(span) and not is_held[span.start..span.end].has(true) {
        found.push((start, end))
      }
    }
  }

  found
}

// A ruling of one or two words only cuts its places, so a paste would carry them out of the entry.
// A longer one is cut from every entry, public or not.
fn held_bytes(ruled: RuledText) -> List<Bool> {
  claim every ruling in ruled.rulings {
    if is_short_withhold(ruling) {
      every place in ruling.places {
        every at in place.start..place.end { at < result.size and result[at] }
      }
    }
  }

  short = ruled.rulings.filter(ruling => {
    ruling.verb == :withhold and words.split(ruling.typed).size < min_passage_size
  })

  redaction.hidden_bytes(ruled.text.size, short.flat_map(ruling => ruling.places))
}
