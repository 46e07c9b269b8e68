// Finds passages that an entry shares with an original whose audience is narrower.
part proofs/pastes

import graph { Graph }
import ./audience { Audience }
import ./blinded { Forms }
import ./bundle { Entry, Prose }
import ./leaks { Repeat, holding, holds, is_leak, is_original, is_passage_of, keys }
import ./passages { min_passage_size, passage_size, passages_of }
import ./public
import ./retyped { Retyped }
import ./sections { PerText, Section, per_text }
import ./threads
import ./within_title
import ./words { Span, Splitting, Word }

// `source` is the position of the original entry.
pub data Paste { span: Span, source: Size }

// A text's words, each as a number that stands for its key.
type Numbers = List<Size>

// The entry at `at` is for nobody who's barred from the one at `limit`.
pub spec fn is_as_narrow(entries: [Entry], at: Size, limit: Size) -> Bool {
  at < entries.size
    and limit < entries.size
    and Int(entries[at].audience) <= Int(entries[limit].audience)
}

// Each word of the repeat is inside a paste, whose source is as confidential as the repeat's.
pub spec fn is_found(entries: [Entry], text: [Word], found: [Paste], repeat: Repeat) -> Bool {
  repeat.end <= text.size and every at in repeat.start..repeat.end {
    any paste in found {
      paste.span.covers(text[at].span) and is_as_narrow(entries, paste.source, repeat.source)
    }
  }
}

// Returns the pastes in each text, given the words of each one, and those of the title. `splitting`
// is how they were split, and `subjects` has each one that's typed again.
pub fn find(
  entries: [Entry],
  entry_words: PerText<List<Word>>,
  title_words: [Word],
  forms: Forms,
  splitting: Splitting,
  subjects: [Retyped?],
) -> PerText<List<Paste>> {
  proved require entry_words.has_size(entries.size)
  proved require every section: Section {
    every text in entry_words.of(section) { words.are_in_order(text) }
  }

  claim result.has_size(entries.size)
  claim every repeat: Repeat {
    Repeat { at, section, .. } = repeat
    if is_leak(entries, entry_words, title_words, repeat) {
      is_found(entries, entry_words.of(section)[at], result.of(section)[at], repeat)
    }
  }

  var vocabulary = Vocabulary()
  title = number_words(title_words, edit vocabulary)
  texts = PerText {
    subjects: number_texts(entry_words.subjects, edit vocabulary),
    bodies: number_texts(entry_words.bodies, edit vocabulary),
  }

  freed = List.filled_by(entries.size, at => {
    freed_runs(entries[at].body, entry_words.bodies[at], texts.bodies[at])
      .union(freed_runs(entries[at].subject, entry_words.subjects[at], texts.subjects[at]))
  })

  var origins = index_passages(entries, texts, title, freed)
  prove every repeat: Repeat {
    if is_leak(entries, entry_words, title_words, repeat) {
      has_origin(entries, texts.of(repeat.section)[repeat.at], origins, repeat)
    }
  } by {
    numbers_match_keys(vocabulary, entries, entry_words, texts, title_words, title, repeat)
    leak_is_not_freed(vocabulary, entries, entry_words, texts, title_words, freed, repeat)
    run = texts.of(repeat.section)[repeat.at][repeat.start..repeat.end]
    prove holds(texts.of(repeat.section)[repeat.at], run)
    prove is_holder(texts, repeat.at, run)
    prove origins.get(run) is some(origin) and is_as_narrow(entries, origin, repeat.source)
  }

  if not forms.is_empty() {
    more = index_forms(entries, texts, title, freed, forms, splitting, vocabulary)
    add_origins(entries, edit origins, more)
  }

  prove every repeat: Repeat {
    if is_leak(entries, entry_words, title_words, repeat) {
      has_origin(entries, texts.of(repeat.section)[repeat.at], origins, repeat)
    }
  }

  per_text(entries.size, (section, at) => {
    again = if section == :subject { subjects[at] } else { none }
    find_in(entries, at, entry_words.of(section)[at], texts.of(section)[at], origins, again)
  })
}

// Returns the pastes in one text of the entry at `at`.
fn find_in(
  entries: [Entry],
  at: Size,
  text: [Word],
  numbers: [Size],
  origins: Map<Numbers, Size>,
  again: Retyped?,
) -> List<Paste> {
  proved require words.are_in_order(text) and numbers.size == text.size
  claim every repeat: Repeat {
    if repeat.at == at and has_origin(entries, numbers, origins, repeat) {
      is_found(entries, text, result, repeat)
    }
  }

  audience = entries[at].audience
  var sources = word_sources(entries, audience, numbers, origins)
  if again is some(subject) {
    start = text.partition_point(word => word.span.start < subject.start)
    narrow(entries, audience, edit sources, start, text.size, subject.source)
  }

  prove every repeat: Repeat {
    is_run_marked(entries, audience, numbers, origins, sources, repeat.start, repeat.end)
  }

  join_runs(text, sources)
}

type Vocabulary = Map<Text, Size>

fn number_texts(texts: [List<Word>], edit vocabulary: Vocabulary) -> List<Numbers> {
  proved require is_one_to_one(vocabulary)
  claim is_one_to_one(vocabulary) and spells_all(vocabulary, texts, result)
  claim every key, number in old vocabulary { vocabulary.get(key) == number }

  var numbered = List<Numbers>()
  for text in texts { numbered.push(number_words(text, edit vocabulary)) }

  numbered
}

fn number_words(text: [Word], edit vocabulary: Vocabulary) -> Numbers {
  proved require is_one_to_one(vocabulary)
  claim is_one_to_one(vocabulary) and spells(vocabulary, text, result)
  claim every key, number in old vocabulary { vocabulary.get(key) == number }

  var numbers = Numbers()
  numbers.reserve(text.size)
  for word in text {
    next = vocabulary.size
    numbers.push(vocabulary.get_or_insert(word.key, next))
  }

  numbers
}

// The runs of an entry's words for which it counts as one for the authors.
type Freed = Set<Numbers>

fn freed_runs(prose: Prose, text: [Word], numbers: [Size]) -> Freed {
  claim every run in result { is_public_run(prose, text, numbers, run) }

  var freed = Freed()
  for (start, end) in public.runs(prose, text, min_passage_size) { freed.add(numbers[start..end]) }
  freed
}

// Returns the origin of each passage that some entry may have pasted.
fn index_passages(
  entries: [Entry],
  texts: PerText<Numbers>,
  title: [Size],
  freed: [Freed],
) -> Map<Numbers, Size> {
  proved require texts.has_size(entries.size) and freed.size == entries.size
  claim every run: Numbers {
    every source in 0..entries.size {
      every at in 0..entries.size {
        if is_original(entries, texts.subjects, texts.bodies, title, source, run)
            and not freed[source].has(run)
            and is_holder(texts, at, run)
            and not is_as_narrow(entries, at, source) {
          result.get(run) is some(origin) and is_as_narrow(entries, origin, source)
        }
      }
    }
  }

  holders = find_holders(entries, texts, title)
  prove every run: Numbers {
    if 3 <= run.size <= 6 and holders.get(run) is some(found) {
      threads.flags(entries.size, found) == holding(texts.subjects, texts.bodies, run)
    }
  }

  find_origins(entries, texts, Set(), holders, freed)
}

// Each form that's short enough to be one passage, after the position of its entry.
type ShortForms = Set<(Size, Numbers)>

// Returns the origin of each passage that has a marker, when the forms count as their entries' own.
fn index_forms(
  entries: [Entry],
  texts: PerText<Numbers>,
  title: [Size],
  take freed: List<Freed>,
  forms: Forms,
  splitting: Splitting,
  take vocabulary: Vocabulary,
) -> Map<Numbers, Size> {
  proved require is_one_to_one(vocabulary)

  var holders = Holders(), short_forms = ShortForms()
  var numbered = List.filled(entries.size, List<Numbers>())
  for at, entry in entries {
    for form in forms.of(at) {
      text = words.split_by(form.prose.text, splitting)
      numbers = number_words(text, edit vocabulary)
      freed[at].add_all(freed_runs(form.prose, text, numbers))
      if entry.audience != :authors { add_passages(edit holders, numbers) }
      if numbers.size < passage_size { short_forms.add((at, numbers)) }
      numbered[at].push(numbers)
    }
  }

  is_marker = vocabulary.map((key, _) => blinded.has_marker(key))
  holders.retain((passage, _) => passage.any(number => is_marker[number]))
  within_title.remove_passages(edit holders, title)
  within_title.remove_passages(
    edit holders,
    number_words(words.split_by(forms.title, splitting), edit vocabulary),
  )
  for at in 0..entries.size {
    add_holder(edit holders, at, texts.subjects[at])
    add_holder(edit holders, at, texts.bodies[at])
    for numbers in numbered[at] { add_holder(edit holders, at, numbers) }
  }

  find_origins(entries, texts, short_forms, holders, freed)
}

// A form may show who said a passage first, but never gives it a wider audience than it had.
fn add_origins(entries: [Entry], edit origins: Map<Numbers, Size>, more: Map<Numbers, Size>) {
  claim every passage, before in old origins {
    origins.get(passage) is some(after)
      and (after == before or is_as_narrow(entries, after, before))
  }

  for passage, origin in more {
    before = origins.get(passage) else origin
    if entries[origin].audience.may_read(entries[before].audience) { origins[passage] = origin }
  }
}

type Holders = Map<Numbers, List<Size>>

// Returns each passage of a confidential entry, with all the entries that hold it.
fn find_holders(entries: [Entry], texts: PerText<Numbers>, title: [Size]) -> Holders {
  proved require texts.has_size(entries.size)
  claim every run: Numbers {
    every at, entry in entries {
      if entry.audience != :authors
          and (is_passage_of(texts.subjects[at], run) or is_passage_of(texts.bodies[at], run))
          and not holds(title, run) {
        result.has(run)
      }
    }
  }

  claim every run: Numbers {
    if 3 <= run.size <= 6 and result.get(run) is some(found) {
      every at: Size { found.has(at) == is_holder(texts, at, run) }
    }
  }

  var holders = Holders()
  for at, entry in entries {
    if entry.audience == :authors { continue }
    add_passages(edit holders, texts.subjects[at])
    add_passages(edit holders, texts.bodies[at])
  }

  within_title.remove_passages(edit holders, title)

  for at in 0..entries.size {
    invariant every run: Numbers {
      if 3 <= run.size <= 6 and holders.get(run) is some(found) {
        every done: Size {
          found.has(done) == (done < at and is_holder(texts, done, run))
        }
      }
    }

    add_holder(edit holders, at, texts.subjects[at])
    add_holder(edit holders, at, texts.bodies[at])
  }

  holders
}

fn add_passages(edit holders: Holders, text: [Size]) {
  claim every run: Numbers {
    holders.get(run) == if is_passage_of(text, run) { some([]) } else { (old holders).get(run) }
  }

  for passage in passages_of(text) { holders[passage] = [] }
}

fn add_holder(edit holders: Holders, at: Size, text: [Size]) {
  claim has_added(holders, old holders, at, text, text.size, 0)

  for start in 0..text.size {
    invariant has_added(holders, old holders, at, text, start, 0)

    for end in start + min_passage_size..min(start + passage_size, text.size) + 1 {
      invariant has_added(holders, old holders, at, text, start, end)

      if edit holders.get(text[start..end]) is some(found) and found.last() != at { found.push(at) }
    }
  }
}

// Returns the original entry of each confidential passage that's held by entries for different
// audiences.
fn find_origins(
  entries: [Entry],
  texts: PerText<Numbers>,
  short_forms: ShortForms,
  holders: Holders,
  freed: [Freed],
) -> Map<Numbers, Size> {
  claim every passage, found in holders {
    has_one_audience(entries, found)
      or is_safe_source(entries, texts, freed, passage, found, result.get(passage))
  }

  followers = threads.followers(entries)
  audiences = entries.map(entry => entry.audience)
  var origins = Map<Numbers, Size>()

  // A long paste has many passages with the same holders.
  var by_holders = Map<List<Size>, List<Size>>()
  for passage, found in holders {
    invariant every group, earliest in by_holders { has_earliest(entries, group, earliest) }
    invariant every done, group in holders {
      _rest.has(done)
        or has_one_audience(entries, group)
        or is_safe_source(entries, texts, freed, done, group, origins.get(done))
    }

    if found.all(holder => audiences[holder] == audiences[found[0]]) { continue }
    earliest = by_holders.get_or_insert_by(found, () => earliest_of(entries, followers, found))
    first = narrowest(earliest, audiences, freed, passage) else continue

    // A few words of a long text aren't a passage of it, so they're no more confidential than the
    // short text that made them one.
    owners = found.filter(holder => {
      passage.size == passage_size
        or texts.subjects[holder] == passage
        or texts.bodies[holder] == passage
        or short_forms.has((holder, passage))
    })

    owner = narrowest(owners, audiences, freed, passage) else continue
    origins[passage] = if audiences[owner].may_read(audiences[first]) { first } else { owner }
  }

  origins
}

// Returns the holders that could have been the first to say a passage, whatever their order in the
// bundle. One that answers or quotes another, however indirectly, can't have been.
fn earliest_of(entries: [Entry], followers: Graph, holders: [Size]) -> List<Size> {
  proved require threads.has_only_references(followers, entries)
  claim has_earliest(entries, holders, result)

  is_later = threads.later_than(entries, followers, holders)
  holders.filter(holder => not is_later[holder])
}

// Returns the holder whose audience a passage goes by, or none if it's public in all of them.
fn narrowest(holders: [Size], audiences: [Audience], freed: [Freed], passage: [Size]) -> Size? {
  claim (result is none) == holders.all(holder => freed[holder].has(passage))
  claim if result is some(chosen) { holders.has(chosen) and not freed[chosen].has(passage) }

  // Nobody gets a passage who's barred from an entry that may be its original.
  claim every reader: Audience {
    if result is some(chosen) and reader.may_read(audiences[chosen]) {
      every holder in holders {
        freed[holder].has(passage) or reader.may_read(audiences[holder])
      }
    }
  }

  holders.filter(holder => not freed[holder].has(passage)).min_by(holder => Int(audiences[holder]))
}

// Returns, for each word, the narrowest original that it was pasted from, if that's narrower than
// the text's own audience.
fn word_sources(
  entries: [Entry],
  audience: Audience,
  text: [Size],
  origins: Map<Numbers, Size>,
) -> List<Size?> {
  claim result.size == text.size
  claim every start in 0..text.size {
    every end in 0..=text.size {
      is_run_marked(entries, audience, text, origins, result, start, end)
    }
  }

  var sources = List<Size?>.filled(text.size, none)
  for start in 0..text.size {
    for end in start + min_passage_size..min(start + passage_size, text.size) + 1 {
      invariant every from in 0..=start {
        every to in 0..=text.size {
          if from < start or to < end {
            is_run_marked(entries, audience, text, origins, sources, from, to)
          }
        }
      }

      source = origins.get(text[start..end]) else continue
      narrow(entries, audience, edit sources, start, end, source)
    }
  }

  sources
}

// Makes `source` the source of each word in this range, unless it's as narrowly kept already.
fn narrow(
  entries: [Entry],
  audience: Audience,
  edit sources: [Size?],
  start: Size,
  end: Size,
  source: Size,
) {
  claim every at in start..end {
    source < entries.size and is_within(entries, audience, sources[at], entries[source].audience)
  }

  claim every limit: Audience {
    every at, before in old sources {
      if is_within(entries, audience, before, limit) {
        is_within(entries, audience, sources[at], limit)
      }
    }
  }

  for at in start..end {
    so_far = if sources[at] is some(earlier) { entries[earlier].audience } else { audience }
    if not so_far.may_read(entries[source].audience) { sources[at] = source }
  }
}

fn join_runs(text: [Word], sources: [Size?]) -> List<Paste> {
  proved require words.are_in_order(text)
  claim every at, word in text {
    if sources[at] is some(source) {
      any paste in result { paste.source == source and paste.span.covers(word.span) }
    }
  }

  var pastes = List<Paste>()
  for at, word in text {
    invariant if at > 0 and sources[at - 1] is some(source) {
      pastes.last() is some(paste)
        and paste.source == source
        and paste.span.start <= text[at - 1].span.start
        and paste.span.end == text[at - 1].span.end
    }

    source = sources[at] else continue
    if at > 0 and sources[at - 1] == source {
      pastes[pastes.size - 1].span.end = word.span.end
    } else {
      pastes.push(Paste { span: word.span, source })
    }
  }

  pastes
}
