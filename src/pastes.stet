// Finds passages that an entry shares with an original whose audience is narrower.
part proofs/pastes

import graph { Graph }
import ./audience { Audience }
import ./blinded { Forms }
import ./bundle { Bundle, Entry }
import ./leaks { Repeat, holding, holds, is_leak, is_original, is_passage_of, keys }
import ./passages { min_passage_size, passage_size, passages_of }
import ./public
import ./retyped { Retyped }
import ./rulings { RuledText }
import ./sections { PerText, Section, per_text }
import ./threads
import ./within_title
import ./words { Span, Splitting, Word }

// `source` is the position of the original entry.
pub data Paste { span: Span, source: Size }

// A text's words, each as a number that stands for its key.
type Numbers = List<Size>

// The entry at `at` is for nobody who's barred from the one at `limit`.
pub spec fn is_as_narrow(entries: [Entry], at: Size, limit: Size) -> Bool {
  at < entries.size
    and limit < entries.size
    and Int(entries[at].audience) <= Int(entries[limit].audience)
}

// Each word of the repeat is inside a paste, whose source is as confidential as the repeat's.
pub spec fn is_found(entries: [Entry], text: [Word], found: [Paste], repeat: Repeat) -> Bool {
  repeat.end <= text.size and every at in repeat.start..repeat.end {
    any paste in found {
      paste.span.covers(text[at].span) and is_as_narrow(entries, paste.source, repeat.source)
    }
  }
}

// Returns the pastes that show up in each text when they're all split this way. `typed_again` says,
// for each entry, whether its subject repeats a confidential one.
pub fn find(
  round: Bundle,
  splitting: Splitting,
  forms: Forms,
  typed_again: [Retyped?],
) -> PerText<List<Paste>> {
  claim result.has_size(round.entries.size)
  claim every repeat: Repeat {
    Repeat { at, section, .. } = repeat
    texts = round.entry_words(splitting)
    if is_leak(round.entries, texts, words.split_by(round.title_text(), splitting), repeat) {
      is_found(round.entries, texts.of(section)[at], result.of(section)[at], repeat)
    }
  }

  entries = round.entries
  entry_words = round.entry_words(splitting)
  title_words = words.split_by(round.title_text(), splitting)
  var numbered = Numbered(entries, entry_words, title_words)
  var origins = index_passages(entries, numbered)
  proof leaks_have_origins(entries, entry_words, title_words, numbered, origins)

  if not forms.is_empty() {
    more = index_forms(entries, edit numbered, forms, splitting)
    add_origins(entries, edit origins, more)
  }

  prove traces_leaks(entries, entry_words, title_words, numbered.texts, origins)

  per_text(entries.size, (section, at) => {
    (text, numbers) = (entry_words.of(section)[at][..], numbered.texts.of(section)[at][..])
    again = if section == :subject { typed_again[at] } else { none }
    find_in(entries, at, text, numbers, origins, again)
  })
}

// Returns the pastes in one text of the entry at `at`.
fn find_in(
  entries: [Entry],
  at: Size,
  text: [Word],
  numbers: [Size],
  origins: Origins,
  again: Retyped?,
) -> List<Paste> {
  proved require words.are_in_order(text) and numbers.size == text.size
  claim every repeat: Repeat {
    if repeat.at == at and has_origin(entries, numbers, origins, repeat) {
      is_found(entries, text, result, repeat)
    }
  }

  audience = entries[at].audience
  var sources = word_sources(entries, audience, numbers, origins)
  if again is some(subject) {
    start = text.partition_point(word => word.span.start < subject.start)
    narrow(entries, audience, edit sources, start, text.size, subject.source)
  }

  prove every repeat: Repeat {
    is_run_marked(entries, audience, numbers, origins, sources, repeat.start, repeat.end)
  }

  join_runs(text, sources)
}

type Vocabulary = Map<Text, Size>

// A round's words as numbers, which are quicker to compare than keys.
type Numbered {
  vocabulary: Vocabulary,
  title: Numbers,
  texts: PerText<Numbers>,
  freed: List<Freed>,  // for each entry
}

fn Numbered.new(
  entries: [Entry],
  entry_words: PerText<List<Word>>,
  title_words: [Word],
) -> Numbered {
  proved require entry_words.has_size(entries.size)
  claim result.stands_for(entries, entry_words, title_words)

  var vocabulary = Vocabulary()
  title = number_words(title_words, edit vocabulary)
  texts = PerText {
    subjects: number_texts(entry_words.subjects, edit vocabulary),
    bodies: number_texts(entry_words.bodies, edit vocabulary),
  }

  freed = List.filled_by(entries.size, at => {
    freed_runs(entries[at].ruled(:body), entry_words.bodies[at], texts.bodies[at])
      .union(freed_runs(entries[at].ruled(:subject), entry_words.subjects[at], texts.subjects[at]))
  })

  Numbered { vocabulary, title, texts, freed }
}

fn number_texts(texts: [List<Word>], edit vocabulary: Vocabulary) -> List<Numbers> {
  proved require is_one_to_one(vocabulary)
  claim is_one_to_one(vocabulary) and spells_all(vocabulary, texts, result)
  claim every key, number in old vocabulary { vocabulary.get(key) == number }

  var numbered = List<Numbers>()
  for text in texts { numbered.push(number_words(text, edit vocabulary)) }

  numbered
}

fn number_words(text: [Word], edit vocabulary: Vocabulary) -> Numbers {
  proved require is_one_to_one(vocabulary)
  claim is_one_to_one(vocabulary) and spells(vocabulary, text, result)
  claim every key, number in old vocabulary { vocabulary.get(key) == number }

  var numbers = Numbers()
  numbers.reserve(text.size)
  for word in text {
    next = vocabulary.size
    numbers.push(vocabulary.get_or_insert(word.key, next))
  }

  numbers
}

// The runs of an entry's words for which it counts as one for the authors.
type Freed = Set<Numbers>

fn freed_runs(ruled: RuledText, text: [Word], numbers: [Size]) -> Freed {
  claim every run in result { is_public_run(ruled, text, numbers, run) }

  var freed = Freed()
  for (start, end) in public.runs(ruled, text, min_passage_size) { freed.add(numbers[start..end]) }

  freed
}

// A text that counts as the own words of the entry at `owner`.
data OwnText { owner: Size, numbers: [Size] }

// Returns each entry's subject and body, in the order of the entries.
fn own_texts(texts: PerText<Numbers>) -> List<OwnText> {
  proved require texts.has_size(texts.bodies.size)
  claim has_just_texts(result, texts, texts.bodies.size)

  var own = List<OwnText>()
  for owner in 0..texts.bodies.size {
    own.push(OwnText { owner, numbers: texts.subjects[owner] })
    own.push(OwnText { owner, numbers: texts.bodies[owner] })
  }

  own
}

// The position of each passage's original entry.
type Origins = Map<Numbers, Size>

// Returns the origin of each passage that some entry may have pasted from the bundle.
fn index_passages(entries: [Entry], numbered: Numbered) -> Origins {
  proved require numbered.texts.has_size(entries.size) and numbered.freed.size == entries.size
  claim has_origins(entries, numbered, result)

  Numbered { title, texts, freed, .. } = numbered
  own = own_texts(texts)
  holders = find_holders(confidential_passages(entries, own), [title], own)
  prove every run: Numbers {
    if 3 <= run.size <= 6 and holders.get(run) is some(found) {
      threads.flags(entries.size, found) == holding(texts.subjects, texts.bodies, run)
    }
  }

  find_origins(entries, own, holders, freed)
}

// Returns the origin of each passage that some entry may have pasted from the reviewers' report,
// with a marker in it. The forms' words and public runs are added to `numbered`.
fn index_forms(
  entries: [Entry],
  edit numbered: Numbered,
  forms: Forms,
  splitting: Splitting,
) -> Origins {
  proved require is_one_to_one(numbered.vocabulary) and numbered.texts.has_size(entries.size)
  claim identical(numbered.texts, old numbered.texts)

  var in_report = List<(Size, Numbers)>()
  for owner in 0..entries.size {
    for form in forms.of(owner) {
      text = words.split_by(form.text, splitting)
      numbers = number_words(text, edit numbered.vocabulary)
      numbered.freed[owner].add_all(freed_runs(form.ruled(), text, numbers))
      in_report.push((owner, numbers))
    }
  }

  shown_title = number_words(words.split_by(forms.title, splitting), edit numbered.vocabulary)
  shown = in_report.map(((owner, numbers)) => OwnText { owner, numbers })
  is_marker = numbered.vocabulary.map((key, _) => blinded.has_marker(key))
  var passages = confidential_passages(entries, shown)
  passages.retain((passage, _) => passage.any(number => is_marker[number]))

  own = (own_texts(numbered.texts) + shown).sorted_by(text => text.owner)
  holders = find_holders(passages, [numbered.title, shown_title], own)
  find_origins(entries, own, holders, numbered.freed)
}

// A form may show who said a passage first, but never gives it a wider audience than it had.
fn add_origins(entries: [Entry], edit origins: Origins, more: Origins) {
  claim every passage, before in old origins {
    origins.get(passage) is some(after)
      and (after == before or is_as_narrow(entries, after, before))
  }

  for passage, origin in more {
    before = origins.get(passage) else origin
    if entries[origin].audience.may_read(entries[before].audience) { origins[passage] = origin }
  }
}

// For each passage, the positions of the entries that hold it, in order.
type Holders = Map<Numbers, List<Size>>

// Returns the passages of those texts that are confidential, with no holders yet.
fn confidential_passages(entries: [Entry], own: [OwnText]) -> Holders {
  claim every _, found in result { found.is_empty() }
  claim every run: Numbers {
    every text in own {
      if entries[text.owner].audience != :authors and is_passage_of(text.numbers, run) {
        result.has(run)
      }
    }
  }

  var passages = Holders()
  for text in own {
    if entries[text.owner].audience == :authors { continue }
    for passage in passages_of(text.numbers) { passages[passage] = [] }
  }

  passages
}

// Returns those of the passages that aren't within a title, each with all the entries that hold it.
// The texts have to be in the order of their owners, since the first holder wins a tie.
fn find_holders(take holders: Holders, titles: [Numbers], own: [OwnText]) -> Holders {
  proved require every _, found in holders { found.is_empty() }
  claim every run: Numbers {
    if (old holders).has(run) {
      result.has(run) or any title in titles { holds(title, run) }
    }
  }

  claim has_holders(result, own)

  for title in titles { within_title.remove_passages(edit holders, title) }
  for text in own { add_holder(edit holders, text.owner, text.numbers) }

  holders
}

fn add_holder(edit holders: Holders, at: Size, text: [Size]) {
  claim has_added(holders, old holders, at, text, text.size, 0)

  for start in 0..text.size {
    invariant has_added(holders, old holders, at, text, start, 0)

    for end in start + min_passage_size..min(start + passage_size, text.size) + 1 {
      invariant has_added(holders, old holders, at, text, start, end)

      if edit holders.get(text[start..end]) is some(found) and found.last() != at { found.push(at) }
    }
  }
}

// Returns the original entry of each confidential passage that's held by entries for different
// audiences.
fn find_origins(entries: [Entry], own: [OwnText], holders: Holders, freed: [Freed]) -> Origins {
  claim every passage, found in holders {
    has_one_audience(entries, found)
      or is_safe_source(entries, own, freed, passage, found, result.get(passage))
  }

  followers = threads.followers(entries)
  audiences = entries.map(entry => entry.audience)
  short = short_texts(own)
  var origins = Origins()

  // A long paste has many passages with the same holders.
  var by_holders = Map<List<Size>, List<Size>>()
  for passage, found in holders {
    invariant every group, earliest in by_holders { has_earliest(entries, group, earliest) }
    invariant every done, group in holders {
      _rest.has(done)
        or has_one_audience(entries, group)
        or is_safe_source(entries, own, freed, done, group, origins.get(done))
    }

    if found.all(holder => audiences[holder] == audiences[found[0]]) { continue }
    earliest = by_holders.get_or_insert_by(found, () => earliest_of(entries, followers, found))
    first = narrowest(earliest, audiences, freed, passage) else continue

    // A few words of a long text aren't a passage of it, so they're no more confidential than the
    // short text that made them one.
    owners = found.filter(holder => passage.size == passage_size or short.has((holder, passage)))
    owner = narrowest(owners, audiences, freed, passage) else continue
    origins[passage] = if audiences[owner].may_read(audiences[first]) { first } else { owner }
  }

  origins
}

// Returns each text that's a passage of under six words, after the position of its owner.
fn short_texts(own: [OwnText]) -> Set<(Size, Numbers)> {
  claim every text in own {
    if 3 <= text.numbers.size < 6 { result.has((text.owner, copy text.numbers)) }
  }

  var short = Set<(Size, Numbers)>()
  for OwnText { owner, numbers } in own {
    if min_passage_size <= numbers.size < passage_size { short.add((owner, copy numbers)) }
  }

  short
}

// Returns the holders that could have been the first to say a passage, whatever their order in the
// bundle. One that answers or quotes another, however indirectly, can't have been.
fn earliest_of(entries: [Entry], followers: Graph, holders: [Size]) -> List<Size> {
  proved require threads.has_only_references(followers, entries)
  claim has_earliest(entries, holders, result)

  is_later = threads.later_than(entries, followers, holders)
  holders.filter(holder => not is_later[holder])
}

// Returns the holder whose audience a passage goes by, or none if it's public in all of them.
fn narrowest(holders: [Size], audiences: [Audience], freed: [Freed], passage: [Size]) -> Size? {
  claim (result is none) == holders.all(holder => freed[holder].has(passage))
  claim if result is some(chosen) { holders.has(chosen) and not freed[chosen].has(passage) }

  // Nobody gets a passage who's barred from an entry that may be its original.
  claim every reader: Audience {
    if result is some(chosen) and reader.may_read(audiences[chosen]) {
      every holder in holders {
        freed[holder].has(passage) or reader.may_read(audiences[holder])
      }
    }
  }

  holders.filter(holder => not freed[holder].has(passage)).min_by(holder => Int(audiences[holder]))
}

// Returns, for each word, the narrowest original that it was pasted from, if that's narrower than
// the text's own audience.
fn word_sources(
  entries: [Entry],
  audience: Audience,
  text: [Size],
  origins: Origins,
) -> List<Size?> {
  claim result.size == text.size
  claim every start in 0..text.size {
    every end in 0..=text.size {
      is_run_marked(entries, audience, text, origins, result, start, end)
    }
  }

  var sources = List<Size?>.filled(text.size, none)
  for start in 0..text.size {
    for end in start + min_passage_size..min(start + passage_size, text.size) + 1 {
      invariant every from in 0..=start {
        every to in 0..=text.size {
          if from < start or to < end {
            is_run_marked(entries, audience, text, origins, sources, from, to)
          }
        }
      }

      source = origins.get(text[start..end]) else continue
      narrow(entries, audience, edit sources, start, end, source)
    }
  }

  sources
}

// Makes `source` the source of each word in this range, unless it's as narrowly kept already.
fn narrow(
  entries: [Entry],
  audience: Audience,
  edit sources: [Size?],
  start: Size,
  end: Size,
  source: Size,
) {
  claim every at in start..end {
    source < entries.size and is_within(entries, audience, sources[at], entries[source].audience)
  }

  claim every limit: Audience {
    every at, before in old sources {
      if is_within(entries, audience, before, limit) {
        is_within(entries, audience, sources[at], limit)
      }
    }
  }

  for at in start..end {
    so_far = if sources[at] is some(earlier) { entries[earlier].audience } else { audience }
    if not so_far.may_read(entries[source].audience) { sources[at] = source }
  }
}

fn join_runs(text: [Word], sources: [Size?]) -> List<Paste> {
  proved require words.are_in_order(text)
  claim every at, word in text {
    if sources[at] is some(source) {
      any paste in result { paste.source == source and paste.span.covers(word.span) }
    }
  }

  var pastes = List<Paste>()
  for at, word in text {
    invariant if at > 0 and sources[at - 1] is some(source) {
      pastes.last() is some(paste)
        and paste.source == source
        and paste.span.start <= text[at - 1].span.start
        and paste.span.end == text[at - 1].span.end
    }

    source = sources[at] else continue
    if at > 0 and sources[at - 1] == source {
      pastes[pastes.size - 1].span.end = word.span.end
    } else {
      pastes.push(Paste { span: word.span, source })
    }
  }

  pastes
}
