// A passage is the least that counts as a copy of a text: any six of its words in a row, or all of
// a text that has three to five.
import ./leaks { is_passage_of }

pub const passage_size = 6
pub const min_passage_size = 3

pub fn passages_of<T: Key>(text: [T]) -> List<[T]> {
  claim every run: List<T> { result.has(run) == is_passage_of(text, run) }

  if text.size < min_passage_size { return [] }
  size = min(passage_size, text.size)
  List.filled_by(text.size - size + 1, start => text[start..start + size])
}
