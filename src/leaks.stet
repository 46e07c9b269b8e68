// What it means to paste confidential words, for the claims. None of this is built into the
// program.
import ./bundle { Entry, Prose }
import ./public
import ./threads
import ./words { Word }

// The text has these words in a row.
pub spec fn holds<T: Exact>(text: [T], run: [T]) -> Bool {
  any start in 0..=text.size - run.size { text[start..start + run.size] == run }
}

// The run is six of the text's words in a row, or all of a text that has three to five.
pub spec fn is_passage_of<T: Exact>(text: [T], run: [T]) -> Bool {
  run.size >= 3 and run.size == min(6, text.size) and holds(text, run)
}

// The run is a passage that the entry at `source` may have been the first to say.
pub spec fn is_original<T: Exact>(
  entries: [Entry],
  texts: [[T]],
  title: [T],
  source: Size,
  run: [T],
) -> Bool {
  source < texts.size
    and is_passage_of(texts[source], run)
    and not holds(title, run)
    and not threads.comes_after(entries, source, texts.map(text => holds(text, run)))
}

pub spec fn keys(text: [Word]) -> [Text] { text.map(word => word.key) }

// The editor has ruled that these words of the text are no secret.
pub spec fn is_freed(prose: Prose, text: [Word], run: [Text]) -> Bool {
  any start in 0..=text.size - run.size {
    keys(text)[start..start + run.size] == run
      and public.is_public(prose, text, start, start + run.size)
  }
}

// Words `start..end` of the entry at `at`, as a possible copy from the entry at `source`.
pub spec data Repeat { source: Size, at: Size, start: Size, end: Size }

// The words repeat such a passage, in an entry that has a wider audience, and no ruling frees them.
pub spec fn is_leak(entries: [Entry], texts: [List<Word>], title: [Word], repeat: Repeat) -> Bool {
  Repeat { source, at, start, end } = repeat
  source < entries.size
    and at < entries.size
    and at < texts.size
    and start <= end <= texts[at].size
    and Int(entries[source].audience) < Int(entries[at].audience)
    and is_original(
      entries,
      texts.map(text => keys(text)),
      keys(title),
      source,
      keys(texts[at])[start..end],
    )
    and not is_freed(entries[source].body, texts[source], keys(texts[at])[start..end])
}
