// The terms that lead up to the claim on `find`.
part of secrets

spec fn has_line(passages: Passages, run: [Text]) -> Bool {
  passages.get(run) is some(lines) and lines.size > 0
}

spec fn has_passages(passages: Passages, round: Bundle, splitting: Splitting) -> Bool {
  every run: List<Text> {
    if is_secret(round, splitting, run) { has_line(passages, run) }
  }
}

// Each copy is found if it begins before `start`, or begins there and ends before `end`.
spec fn has_copies(
  found: [Secret],
  text: [Word],
  passages: Passages,
  start: Int,
  end: Int,
) -> Bool {
  every from in 0..text.size {
    every to in from + 3..=min(from + 6, text.size) {
      if (from < start or (from == start and to < end))
          and has_line(passages, keys(text)[from..to]) {
        any secret in found { secret.span == words.span_of(text[from..to]) }
      }
    }
  }
}
