// Everyone knows the paper's title, so words that are within it are no secret, whoever repeats
// them.
//
// Each kind of cut has its own function here, since they differ on hyphens:
//
//   The title has   The entries have   As a paste   Withheld   As a subject that's typed again
//   long-term       long-term          within       within     within
//   long-term       long term          not          within     within
//   long-term       longterm           not          within     within
//   long term       long-term          not          not        within
//   longterm        long-term          not          not        within
import ./leaks { holds, keys }
import ./passages { min_passage_size, passage_size }
import ./words { Splitting, split_keys }

// Removes each passage that the title has. Pastes are looked for once for each splitting, with the
// title split like the entries, so a paste is only free if it's within the title both times.
pub fn remove_passages<T: Key, V>(edit passages: Map<List<T>, V>, title: [T]) {
  claim every run: List<T> {
    passages.get(run) == (old passages).get(run) or (holds(title, run) and not passages.has(run))
  }

  for start in 0..title.size {
    for end in start + min_passage_size..=min(start + passage_size, title.size) {
      _ = passages.swap_remove(title[start..end])
    }
  }
}

// Withheld words are looked for once for each splitting too, but each time the title is split both
// ways.
pub fn remove_withheld(edit passages: Map<List<Text>, List<Int>>, title: Str) {
  claim every run: List<Text> {
    holds(keys(words.split_by(title, :apart)), run)
      or holds(keys(words.split_by(title, :mended)), run)
      or passages.get(run) == (old passages).get(run)
  }

  remove_passages(edit passages, split_keys(title, :apart))
  remove_passages(edit passages, split_keys(title, :mended))
}

// A subject is split like the title, and one splitting that puts it within is enough.
pub fn has_subject(title: Str, subject: Str) -> Bool {
  Splitting.all.any(splitting => spaced(title, splitting).contains(spaced(subject, splitting)))
}

// Returns the keys with a space on both sides of each, so that one such text only contains another
// at whole words. Unlike a list of keys, it also shows the words of a ligature such as U+FDFA.
fn spaced(text: Str, splitting: Splitting) -> Text { " {split_keys(text, splitting).join(" ")} " }
