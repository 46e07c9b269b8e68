// The terms and lemmas that lead up to the claim on `find`.
part of pastes

spec fn is_one_to_one(vocabulary: Vocabulary) -> Bool {
  every key, number in vocabulary {
    number < vocabulary.size
      and every other, its_number in vocabulary { its_number != number or other == key }
  }
}

spec fn spells(vocabulary: Vocabulary, text: [Word], numbers: [Size]) -> Bool {
  numbers.size == text.size and every at, word in text { vocabulary.get(word.key) == numbers[at] }
}

// Numbering the words changes no match.
proof fn same_holding(
  vocabulary: Vocabulary,
  text: [Word],
  numbers: [Size],
  run: [Word],
  run_numbers: [Size],
) {
  require is_one_to_one(vocabulary),
    spells(vocabulary, text, numbers),
    spells(vocabulary, run, run_numbers)
  claim holds(keys(text), keys(run)) == holds(numbers, run_numbers)
}

proof fn numbers_match_keys(
  vocabulary: Vocabulary,
  entries: [Entry],
  entry_words: [List<Word>],
  texts: [Numbers],
  title_words: [Word],
  title: [Size],
  repeat: Repeat,
) {
  require is_one_to_one(vocabulary), spells(vocabulary, title_words, title)
  require texts.size == entry_words.size,
    every place, text in entry_words { spells(vocabulary, text, texts[place]) }
  require is_leak(entries, entry_words, title_words, repeat)
  claim is_original(
    entries,
    texts,
    title,
    repeat.source,
    texts[repeat.at][repeat.start..repeat.end],
  )

  Repeat { at, start, end, .. } = repeat
  run = entry_words[at][start..end]
  numbers = texts[at][start..end]
  same_holding(vocabulary, title_words, title, run, numbers)

  // The same entries hold the run, whether it's compared by keys or by numbers.
  prove every place, text in entry_words {
    holds(keys(text), keys(run)) == holds(texts[place], numbers)
  } by {
    // That's so for one text at a time.
    same_holding(vocabulary, text, texts[place], run, numbers)
  }

  prove entry_words.map(text => keys(text)).map(text => holds(text, keys(run)))
    == texts.map(text => holds(text, numbers))
}

spec fn frees_only_public(prose: Prose, text: [Word], numbers: [Size], freed: Freed) -> Bool {
  every run in freed {
    any start in 0..=numbers.size - run.size {
      numbers[start..start + run.size] == run
        and public.is_public(prose, text, start, start + run.size)
    }
  }
}

// A run that's freed by its numbers is freed by its keys.
proof fn freed_by_keys(
  vocabulary: Vocabulary,
  prose: Prose,
  text: [Word],
  numbers: [Size],
  freed: Freed,
  run: [Word],
  run_numbers: [Size],
) {
  require is_one_to_one(vocabulary),
    spells(vocabulary, text, numbers),
    spells(vocabulary, run, run_numbers),
    frees_only_public(prose, text, numbers, freed)
  claim if freed.has(run_numbers) { leaks.is_freed(prose, text, keys(run)) }

  prove every start in 0..=numbers.size - run.size {
    if numbers[start..start + run.size] == run_numbers {
      keys(text)[start..start + run.size] == keys(run)
    }
  }
}

// The run begins somewhere before `start`, or begins there and ends before `end`.
spec fn is_passed(text: [Size], run: [Size], start: Int, end: Int) -> Bool {
  any from in 0..=text.size - run.size {
    text[from..from + run.size] == run
      and (from < start or (from == start and from + run.size < end))
  }
}

// `after` is `before` with the entry at `at` added to each passage that it's been seen to hold.
spec fn has_added(
  after: Holders,
  before: Holders,
  at: Size,
  text: [Size],
  start: Int,
  end: Int,
) -> Bool {
  every run: Numbers {
    after.has(run) == before.has(run)
      and if 3 <= run.size <= 6 and after.has(run) {
        every other: Size {
          after[run].has(other)
            == (before[run].has(other) or (other == at and is_passed(text, run, start, end)))
        }
      }
  }
}

// `earliest` has each of the holders that doesn't come after another.
spec fn has_earliest(entries: [Entry], found: [Size], earliest: [Size]) -> Bool {
  every holder in found {
    threads.comes_after(entries, holder, threads.flags(entries.size, found)) or earliest.has(holder)
  }
}

// `origin` is as narrow as each such holder that the run is a passage of, and isn't public in.
spec fn is_safe_source(
  entries: [Entry],
  texts: [Numbers],
  freed: [Freed],
  run: [Size],
  found: [Size],
  origin: Size?,
) -> Bool {
  every holder in found {
    threads.comes_after(entries, holder, threads.flags(entries.size, found))
      or (holder < texts.size and min(6, texts[holder].size) != run.size)
      or (holder < freed.size and freed[holder].has(run))
      or (origin is some(chosen) and is_as_narrow(entries, chosen, holder))
  }
}

spec fn has_one_audience(entries: [Entry], found: [Size]) -> Bool {
  every one in found {
    every other in found { is_as_narrow(entries, one, other) }
  }
}

// The word's source, or else its own text, is for an audience that's no wider than `limit`.
spec fn is_within(entries: [Entry], audience: Audience, source: Size?, limit: Audience) -> Bool {
  match source {
    some(at) => at < entries.size and Int(entries[at].audience) <= Int(limit)
    none => Int(audience) <= Int(limit)
  }
}

// If this run of the text has an origin, each of its words is kept within that entry's audience.
spec fn is_run_marked(
  entries: [Entry],
  audience: Audience,
  text: [Size],
  origins: Map<Numbers, Size>,
  sources: [Size?],
  start: Int,
  end: Int,
) -> Bool {
  if 0 <= start
      and start + 3 <= end <= min(start + 6, text.size)
      and origins.get(text[start..end]) is some(origin) {
    origin < entries.size and sources.size == text.size and every at in start..end {
      is_within(entries, audience, sources[at], entries[origin].audience)
    }
  }
}
