// What it means to paste confidential words, for the claims. None of this is built into the
// program.
import ./bundle { Entry }
import ./public
import ./rulings { RuledText }
import ./sections { PerText, Section }
import ./threads
import ./words { Word }

// The text has these words in a row.
pub spec fn holds<T: Exact>(text: [T], run: [T]) -> Bool {
  any start in 0..=text.size - run.size { text[start..start + run.size] == run }
}

// The run is six of the text's words in a row, or all of a text that has three to five.
pub spec fn is_passage_of<T: Exact>(text: [T], run: [T]) -> Bool {
  run.size >= 3 and run.size == min(6, text.size) and holds(text, run)
}

// A flag for each entry, which is set if its subject or its body has the run.
pub spec fn holding<T: Exact>(subjects: [[T]], bodies: [[T]], run: [T]) -> [Bool] {
  range_list(0, min(subjects.size, bodies.size))
    .map(at => holds(subjects[at], run) or holds(bodies[at], run))
}

// The run is a passage that the entry at `source` may have been the first to say.
pub spec fn is_original<T: Exact>(
  entries: [Entry],
  subjects: [[T]],
  bodies: [[T]],
  title: [T],
  source: Size,
  run: [T],
) -> Bool {
  source < subjects.size
    and source < bodies.size
    and (is_passage_of(subjects[source], run) or is_passage_of(bodies[source], run))
    and not holds(title, run)
    and not threads.comes_after(entries, source, holding(subjects, bodies, run))
}

pub spec fn keys(text: [Word]) -> [Text] { text.map(word => word.key) }

// The editor has ruled that these words of the text are no secret.
pub spec fn is_freed(ruled: RuledText, text: [Word], run: [Text]) -> Bool {
  any start in 0..=text.size - run.size {
    keys(text)[start..start + run.size] == run
      and public.is_public(ruled, text, start, start + run.size)
  }
}

// Words `start..end` of a text in the entry at `at`, as a possible copy from the one at `source`.
pub spec data Repeat { source: Size, at: Size, section: Section, start: Size, end: Size }

// The words repeat such a passage, in an entry that has a wider audience, and no ruling frees them.
pub spec fn is_leak(
  entries: [Entry],
  texts: PerText<List<Word>>,
  title: [Word],
  repeat: Repeat,
) -> Bool {
  opaque

  Repeat { source, at, section, start, end } = repeat
  if not texts.has_size(entries.size) or source >= entries.size or at >= entries.size {
    return false
  }

  if start > end or end > texts.of(section)[at].size { return false }
  run = keys(texts.of(section)[at])[start..end]
  Int(entries[source].audience) < Int(entries[at].audience)
    and is_original(
      entries,
      texts.subjects.map(text => keys(text)),
      texts.bodies.map(text => keys(text)),
      keys(title),
      source,
      run,
    )
    and not is_freed(entries[source].ruled(:subject), texts.subjects[source], run)
    and not is_freed(entries[source].ruled(:body), texts.bodies[source], run)
}
