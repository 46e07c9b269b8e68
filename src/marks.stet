// Works on a flag for each word of a text, which is set if the word is marked to be cut.
import ./words { Span, Word }

pub spec fn keeps_marks(after: [Bool], before: [Bool]) -> Bool {
  after.size == before.size and every at, is_marked in before { after[at] or not is_marked }
}

// Extends each run of marks, in both directions, over the words whose positions may join it.
pub fn extend(edit is_marked: [Bool], may_join: fn(Size) -> Bool) {
  claim keeps_marks(is_marked, old is_marked)

  for at in 1..is_marked.size {
    if is_marked[at - 1] and may_join(at) { is_marked[at] = true }
  }

  for at in reverse 1..is_marked.size {
    if is_marked[at] and may_join(at - 1) { is_marked[at - 1] = true }
  }
}

// Returns the text that each run of marked words takes up.
pub fn to_spans(all_words: [Word], is_marked: [Bool]) -> List<Span> {
  proved require words.are_in_order(all_words) and is_marked.size == all_words.size
  claim every at, word in all_words {
    if is_marked[at] {
      any span in result { span.covers(word.span) }
    }
  }

  var spans = List<Span>()
  for at, word in all_words {
    invariant if at > 0 and is_marked[at - 1] {
      spans.last() is some(span)
        and span.start <= all_words[at - 1].span.start
        and span.end == all_words[at - 1].span.end
    }

    if not is_marked[at] { continue }
    if at > 0 and is_marked[at - 1] {
      spans[spans.size - 1].end = word.span.end
    } else {
      spans.push(word.span)
    }
  }

  spans
}
