// Takes spans out of a text.
import ./words { Span }

// It's the same for every reason, so a reader can't tell a name from any other gap.
pub const marker = "[withheld]"

// Returns a span of words with the brackets of any marker that's typed at either end of it.
pub fn with_brackets(text: [u8], span: Span) -> Span {
  claim result.covers(span)

  var start = span.start, end = span.end
  if start > 0 and is_marker(text[start - 1..].first_items(marker.size)) { start -= 1 }
  if end < text.size and is_marker(text[..end + 1].last_items(marker.size)) { end += 1 }
  Span { start, end }
}

fn is_marker(text: [u8]) -> Bool { text.equals_no_case_ascii(marker) }

// Returns a flag for each byte of a text. The spans may overlap, and be in any order.
pub fn hidden_bytes(size: Size, spans: [Span]) -> List<Bool> {
  require spans.all(span => span.end <= size)
  claim result.size == size
  claim every at in 0..size { result[at] == spans.any(span => span.start <= at < span.end) }

  var is_hidden = List.filled(size, false)
  for span in spans {
    for at in span.start..span.end { is_hidden[at] = true }
  }

  is_hidden
}

// The text with one marker in place of each run of hidden bytes.
pub spec fn redacted(text: [u8], is_hidden: [Bool]) -> [u8] {
  if text.size == 0 or is_hidden.size != text.size { return [] }
  last = text.size - 1
  before = redacted(text[..last], is_hidden[..last])
  if not is_hidden[last] { return before + [text[last]] }
  if last > 0 and is_hidden[last - 1] { before } else { before + marker.bytes }
}

// Returns `text` with one marker in place of each run of hidden bytes.
pub fn redact(text: [u8], is_hidden: [Bool]) -> List<u8> {
  require is_hidden.size == text.size
  claim result == redacted(text, is_hidden)

  var shown = List<u8>()
  for at in 0..text.size {
    // What's shown so far is the redaction of what's been read.
    invariant shown == redacted(text[..at], is_hidden[..at])

    add_shown(edit shown, text, is_hidden, at)
  }

  shown
}

// Adds what's shown for the byte at `at`: itself, or a marker if it begins a run of hidden bytes.
pub fn add_shown(edit shown: List<u8>, text: [u8], is_hidden: [Bool], at: Size) {
  if not is_hidden[at] {
    shown.push(text[at])
  } else if at == 0 or not is_hidden[at - 1] {
    shown.extend(marker)
  }
}

// What's shown is the same whatever the hidden bytes are, so it can't give them away.
pub proof fn hidden_bytes_leave_no_trace(one: [u8], other: [u8], is_hidden: [Bool]) {
  require one.size == is_hidden.size and other.size == is_hidden.size
  require every at in 0..is_hidden.size { is_hidden[at] or one[at] == other[at] }
  claim redacted(one, is_hidden) == redacted(other, is_hidden)

  last = is_hidden.size - 1
  if last >= 0 {
    hidden_bytes_leave_no_trace(one[..last], other[..last], is_hidden[..last])
  }
}

test "spans that overlap share a marker" {
  spans = [Span { start: 8, end: 13 }, Span { start: 0, end: 3 }, Span { start: 10, end: 18 }]
  text = "one two three four five"
  expect redact(text, hidden_bytes(text.size, spans)) == "[withheld] two [withheld] five".bytes
}
