// The terms and lemmas that lead up to the claim on `find`.
part of pastes

spec fn is_one_to_one(vocabulary: Vocabulary) -> Bool {
  every key, number in vocabulary {
    number < vocabulary.size
      and every other, its_number in vocabulary { its_number != number or other == key }
  }
}

spec fn spells(vocabulary: Vocabulary, text: [Word], numbers: [Size]) -> Bool {
  numbers.size == text.size and every at, word in text { vocabulary.get(word.key) == numbers[at] }
}

spec fn spells_all(vocabulary: Vocabulary, texts: [List<Word>], numbered: [Numbers]) -> Bool {
  numbered.size == texts.size and every at, text in texts { spells(vocabulary, text, numbered[at]) }
}

spec fn Numbered.stands_for(
  self,
  entries: [Entry],
  entry_words: PerText<List<Word>>,
  title_words: [Word],
) -> Bool {
  is_one_to_one(@vocabulary)
    and spells(@vocabulary, title_words, @title)
    and spells_all(@vocabulary, entry_words.subjects, @texts.subjects)
    and spells_all(@vocabulary, entry_words.bodies, @texts.bodies)
    and entry_words.has_size(entries.size)
    and @freed.size == entries.size
    and every at, entry in entries {
      every run in @freed[at] {
        is_public_run(entry.ruled(:subject), entry_words.subjects[at], @texts.subjects[at], run)
          or is_public_run(entry.ruled(:body), entry_words.bodies[at], @texts.bodies[at], run)
      }
    }
}

spec fn is_holder(texts: PerText<Numbers>, at: Size, run: [Size]) -> Bool {
  (at < texts.subjects.size and holds(texts.subjects[at], run))
    or (at < texts.bodies.size and holds(texts.bodies[at], run))
}

// The list has the subject and the body of each entry before `limit`, and nothing else.
spec fn has_just_texts(own: [OwnText], texts: PerText<Numbers>, limit: Int) -> Bool {
  limit <= min(texts.subjects.size, texts.bodies.size)
    and (every text in own {
      text.owner < limit
        and (text.numbers == texts.subjects[text.owner] or text.numbers == texts.bodies[text.owner])
    })
    and every at in 0..limit {
      (any text in own { text.owner == at and text.numbers == texts.subjects[at] })
        and any text in own { text.owner == at and text.numbers == texts.bodies[at] }
    }
}

// Each passage's holders are just the owners of the texts that have it.
spec fn has_holders(holders: Holders, own: [OwnText]) -> Bool {
  every run: Numbers {
    if 3 <= run.size <= 6 and holders.get(run) is some(found) {
      every at: Size {
        found.has(at) == any text in own { text.owner == at and holds(text.numbers, run) }
      }
    }
  }
}

// A passage that a wider entry holds is traced to one that's as confidential as any original of it.
spec fn has_origins(entries: [Entry], numbered: Numbered, origins: Origins) -> Bool {
  Numbered { title, texts, freed, .. } = numbered
  freed.size == entries.size and every run: Numbers {
    every source in 0..entries.size {
      every at in 0..entries.size {
        if is_original(entries, texts.subjects, texts.bodies, title, source, run)
            and not freed[source].has(run)
            and is_holder(texts, at, run)
            and not is_as_narrow(entries, at, source) {
          origins.get(run) is some(origin) and is_as_narrow(entries, origin, source)
        }
      }
    }
  }
}

// The repeat is in a wider entry than its source, and is traced to one that's as confidential.
spec fn has_origin(entries: [Entry], text: [Size], origins: Origins, repeat: Repeat) -> Bool {
  Repeat { source, at, start, end, .. } = repeat
  start + 3 <= end <= min(start + 6, text.size)
    and not is_as_narrow(entries, at, source)
    and origins.get(text[start..end]) is some(origin)
    and is_as_narrow(entries, origin, source)
}

spec fn traces_leaks(
  entries: [Entry],
  entry_words: PerText<List<Word>>,
  title_words: [Word],
  texts: PerText<Numbers>,
  origins: Origins,
) -> Bool {
  texts.has_size(entries.size) and every repeat: Repeat {
    if is_leak(entries, entry_words, title_words, repeat) {
      has_origin(entries, texts.of(repeat.section)[repeat.at], origins, repeat)
    }
  }
}

proof fn leaks_have_origins(
  entries: [Entry],
  entry_words: PerText<List<Word>>,
  title_words: [Word],
  numbered: Numbered,
  origins: Origins,
) {
  require numbered.stands_for(entries, entry_words, title_words),
    has_origins(entries, numbered, origins)
  claim every repeat: Repeat {
    if is_leak(entries, entry_words, title_words, repeat) {
      has_origin(entries, numbered.texts.of(repeat.section)[repeat.at], origins, repeat)
    }
  } by {
    Numbered { vocabulary, title, texts, freed } = numbered
    numbers_match_keys(vocabulary, entries, entry_words, texts, title_words, title, repeat)
    leak_is_not_freed(vocabulary, entries, entry_words, texts, title_words, freed, repeat)
  }
}

// Numbering the words changes no match.
proof fn same_holding(
  vocabulary: Vocabulary,
  text: [Word],
  numbers: [Size],
  run: [Word],
  run_numbers: [Size],
) {
  require is_one_to_one(vocabulary),
    spells(vocabulary, text, numbers),
    spells(vocabulary, run, run_numbers)
  claim holds(keys(text), keys(run)) == holds(numbers, run_numbers)
}

proof fn same_holders(
  vocabulary: Vocabulary,
  texts: [List<Word>],
  numbered: [Numbers],
  run: [Word],
  run_numbers: [Size],
) {
  require is_one_to_one(vocabulary),
    spells_all(vocabulary, texts, numbered),
    spells(vocabulary, run, run_numbers)
  claim every at, text in texts {
    holds(keys(text), keys(run)) == holds(numbered[at], run_numbers)
  }
}

proof fn numbers_match_keys(
  vocabulary: Vocabulary,
  entries: [Entry],
  entry_words: PerText<List<Word>>,
  texts: PerText<Numbers>,
  title_words: [Word],
  title: [Size],
  repeat: Repeat,
) {
  require is_one_to_one(vocabulary), spells(vocabulary, title_words, title)
  require spells_all(vocabulary, entry_words.subjects, texts.subjects),
    spells_all(vocabulary, entry_words.bodies, texts.bodies)
  require is_leak(entries, entry_words, title_words, repeat)
  claim is_original(
    entries,
    texts.subjects,
    texts.bodies,
    title,
    repeat.source,
    texts.of(repeat.section)[repeat.at][repeat.start..repeat.end],
  )

  Repeat { at, section, start, end, .. } = repeat
  run = entry_words.of(section)[at][start..end]
  numbers = texts.of(section)[at][start..end]
  same_holding(vocabulary, title_words, title, run, numbers)

  // The same entries hold the run, whether it's compared by keys or by numbers.
  same_holders(vocabulary, entry_words.subjects, texts.subjects, run, numbers)
  same_holders(vocabulary, entry_words.bodies, texts.bodies, run, numbers)
  prove holding(
    entry_words.subjects.map(text => keys(text)),
    entry_words.bodies.map(text => keys(text)),
    keys(run),
  ) == holding(texts.subjects, texts.bodies, numbers)
}

spec fn is_public_run(ruled: RuledText, text: [Word], numbers: [Size], run: [Size]) -> Bool {
  opaque

  any start in 0..=numbers.size - run.size {
    numbers[start..start + run.size] == run
      and public.is_public(ruled, text, start, start + run.size)
  }
}

proof fn leak_is_not_freed(
  vocabulary: Vocabulary,
  entries: [Entry],
  entry_words: PerText<List<Word>>,
  texts: PerText<Numbers>,
  title_words: [Word],
  freed: [Freed],
  repeat: Repeat,
) {
  require is_one_to_one(vocabulary),
    spells_all(vocabulary, entry_words.subjects, texts.subjects),
    spells_all(vocabulary, entry_words.bodies, texts.bodies)
  require is_leak(entries, entry_words, title_words, repeat), freed.size == entries.size
  require every run in freed[repeat.source] {
    at = repeat.source
    is_public_run(entries[at].ruled(:subject), entry_words.subjects[at], texts.subjects[at], run)
      or is_public_run(entries[at].ruled(:body), entry_words.bodies[at], texts.bodies[at], run)
  }

  claim not freed[repeat.source].has(texts.of(repeat.section)[repeat.at][repeat.start..repeat.end])

  Repeat { source, at, section, start, end } = repeat
  run = entry_words.of(section)[at][start..end]
  numbers = texts.of(section)[at][start..end]
  subject = entries[source].ruled(:subject)
  body = entries[source].ruled(:body)
  freed_by_keys(
    vocabulary,
    subject,
    entry_words.subjects[source],
    texts.subjects[source],
    run,
    numbers,
  )
  freed_by_keys(vocabulary, body, entry_words.bodies[source], texts.bodies[source], run, numbers)
}

// A run that's freed by its numbers is freed by its keys.
proof fn freed_by_keys(
  vocabulary: Vocabulary,
  ruled: RuledText,
  text: [Word],
  numbers: [Size],
  run: [Word],
  run_numbers: [Size],
) {
  require is_one_to_one(vocabulary),
    spells(vocabulary, text, numbers),
    spells(vocabulary, run, run_numbers)
  claim if is_public_run(ruled, text, numbers, run_numbers) {
    leaks.is_freed(ruled, text, keys(run))
  }
}

// The run begins somewhere before `start`, or begins there and ends before `end`.
spec fn is_passed(text: [Size], run: [Size], start: Int, end: Int) -> Bool {
  any from in 0..=text.size - run.size {
    text[from..from + run.size] == run
      and (from < start or (from == start and from + run.size < end))
  }
}

// `after` is `before` with the entry at `at` added to each passage that it's been seen to hold.
spec fn has_added(
  after: Holders,
  before: Holders,
  at: Size,
  text: [Size],
  start: Int,
  end: Int,
) -> Bool {
  every run: Numbers {
    after.has(run) == before.has(run)
      and if 3 <= run.size <= 6 and after.has(run) {
        every other: Size {
          after[run].has(other)
            == (before[run].has(other) or (other == at and is_passed(text, run, start, end)))
        }
      }
  }
}

// `earliest` has each of the holders that doesn't come after another.
spec fn has_earliest(entries: [Entry], found: [Size], earliest: [Size]) -> Bool {
  every holder in found {
    threads.comes_after(entries, holder, threads.flags(entries.size, found)) or earliest.has(holder)
  }
}

// `origin` is as narrow as each such holder that the run is a passage of, and isn't public in.
spec fn is_safe_source(
  entries: [Entry],
  own: [OwnText],
  freed: [Freed],
  run: [Size],
  found: [Size],
  origin: Size?,
) -> Bool {
  every holder in found {
    threads.comes_after(entries, holder, threads.flags(entries.size, found))
      or (run.size != 6
        and not (3 <= run.size < 6
          and any text in own { text.owner == holder and text.numbers == run }))
      or (holder < freed.size and freed[holder].has(run))
      or (origin is some(chosen) and is_as_narrow(entries, chosen, holder))
  }
}

spec fn has_one_audience(entries: [Entry], found: [Size]) -> Bool {
  every one in found {
    every other in found { is_as_narrow(entries, one, other) }
  }
}

// The word's source, or else its own text, is for an audience that's no wider than `limit`.
spec fn is_within(entries: [Entry], audience: Audience, source: Size?, limit: Audience) -> Bool {
  match source {
    some(at) => at < entries.size and Int(entries[at].audience) <= Int(limit)
    none => Int(audience) <= Int(limit)
  }
}

// If this run of the text has an origin, each of its words is kept within that entry's audience.
spec fn is_run_marked(
  entries: [Entry],
  audience: Audience,
  text: [Size],
  origins: Origins,
  sources: [Size?],
  start: Int,
  end: Int,
) -> Bool {
  if 0 <= start
      and start + 3 <= end <= min(start + 6, text.size)
      and origins.get(text[start..end]) is some(origin) {
    origin < entries.size and sources.size == text.size and every at in start..end {
      is_within(entries, audience, sources[at], entries[origin].audience)
    }
  }
}
