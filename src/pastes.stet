// Finds passages that an entry shares with an original whose audience is narrower.
import ./audience { Audience }
import ./bundle { Bundle, Entry }
import ./threads
import ./words { Span, Word }

// A passage is any six words in a row, or all of a confidential entry that has three to five.
const passage_size = 6
const min_passage_size = 3

// `source` is the position of the original entry.
pub data Paste { span: Span, source: Size }

// A text's words, each as a number that stands for its key.
type Numbers = List<Size>

// Returns the pastes in each entry. `entry_words` has the words of each entry's text.
pub fn find(round: Bundle, entry_words: [List<Word>]) -> List<List<Paste>> {
  proved require every text in entry_words { words.are_in_order(text) }

  var vocabulary = Map<Text, Size>()
  title = number_words(words.split(round.title?.value else ""), edit vocabulary)
  texts = entry_words.map(text => number_words(text, edit vocabulary))
  origins = find_origins(round.entries, find_holders(round.entries, texts, title))

  var pastes = List<List<Paste>>()
  for at, entry in round.entries {
    sources = word_sources(round.entries, entry.audience, texts[at], origins)
    pastes.push(join_runs(entry_words[at], sources))
  }

  pastes
}

fn number_words(text: [Word], edit vocabulary: Map<Text, Size>) -> Numbers {
  text.map(word => {
    next = vocabulary.size
    vocabulary.get_or_insert(word.key, next)
  })
}

// Calls `visit` with the start and end of each run of words that's the size of some passage.
fn each_run(word_count: Size, visit: fn(Size, Size)) {
  for start in 0..word_count {
    for end in start + min_passage_size..=min(start + passage_size, word_count) {
      visit(start, end)
    }
  }
}

// The text has these words in a row.
pub spec fn holds<T: Exact>(text: [T], run: [T]) -> Bool {
  any start in 0..=text.size - run.size { text[start..start + run.size] == run }
}

// The run is six of the text's words in a row, or all of a text that has three to five.
pub spec fn is_passage_of<T: Exact>(text: [T], run: [T]) -> Bool {
  run.size >= 3 and run.size == min(6, text.size) and holds(text, run)
}

type Holders = Map<Numbers, List<Size>>

// Returns each passage of a confidential entry, with all the entries that hold it.
fn find_holders(entries: [Entry], texts: [Numbers], title: [Size]) -> Holders {
  claim every run: Numbers {
    every at, text in texts {
      if at < entries.size
          and entries[at].audience != :authors
          and is_passage_of(text, run)
          and not holds(title, run) {
        result.has(run)
      }
    }
  }

  claim every run: Numbers {
    if 3 <= run.size <= 6 and result.get(run) is some(found) {
      every at: Size { found.has(at) == (at < texts.size and holds(texts[at], run)) }
    }
  }

  var holders = Holders()
  for at, text in texts {
    if entries[at].audience != :authors { add_passages(edit holders, text) }
  }

  // Everyone knows the paper's title, whoever repeats it.
  remove_runs(edit holders, title)

  for at, text in texts { add_holder(edit holders, at, text) }
  holders
}

fn add_passages(edit holders: Holders, text: [Size]) {
  claim every run: Numbers {
    holders.get(run) == if is_passage_of(text, run) { some([]) } else { (old holders).get(run) }
  }

  if text.size < min_passage_size { return }
  size = min(passage_size, text.size)
  for start in 0..text.size - size + 1 {
    invariant every run: Numbers {
      holders.get(run)
        == if run.size == size
            and any earlier in 0..start { text[earlier..earlier + size] == run } {
              some([])
            } else {
              (old holders).get(run)
            }
    }

    holders[text[start..start + size]] = []
  }
}

fn remove_runs(edit holders: Holders, text: [Size]) {
  claim every run: Numbers {
    holders.get(run) == (old holders).get(run) or (holds(text, run) and not holders.has(run))
  }

  each_run(text.size, (start, end) => { _ = holders.swap_remove(text[start..end]) })
}

// The run begins somewhere before `start`, or begins there and ends before `end`.
spec fn is_passed(text: [Size], run: [Size], start: Int, end: Int) -> Bool {
  any from in 0..=text.size - run.size {
    text[from..from + run.size] == run
      and (from < start or (from == start and from + run.size < end))
  }
}

// `after` is `before` with the entry at `at` added to each passage that it's been seen to hold.
spec fn has_added(
  after: Holders,
  before: Holders,
  at: Size,
  text: [Size],
  start: Int,
  end: Int,
) -> Bool {
  every run: Numbers {
    after.has(run) == before.has(run)
      and if 3 <= run.size <= 6 and after.has(run) {
        every other: Size {
          after[run].has(other)
            == (before[run].has(other) or (other == at and is_passed(text, run, start, end)))
        }
      }
  }
}

fn add_holder(edit holders: Holders, at: Size, text: [Size]) {
  claim has_added(holders, old holders, at, text, text.size, 0)

  for start in 0..text.size {
    invariant has_added(holders, old holders, at, text, start, 0)

    for end in start + min_passage_size..min(start + passage_size, text.size) + 1 {
      invariant has_added(holders, old holders, at, text, start, end)

      if edit holders.get(text[start..end]) is some(found) and found.last() != at { found.push(at) }
    }
  }
}

// The entry at `at` is for nobody who's barred from the one at `limit`.
spec fn is_as_narrow(entries: [Entry], at: Size, limit: Size) -> Bool {
  at < entries.size
    and limit < entries.size
    and Int(entries[at].audience) <= Int(entries[limit].audience)
}

// `chosen` is as narrow as each of the holders that doesn't come after another.
spec fn is_safe_origin(entries: [Entry], found: [Size], chosen: Size) -> Bool {
  every holder in found {
    threads.comes_after(entries, holder, threads.flags(entries.size, found))
      or is_as_narrow(entries, chosen, holder)
  }
}

spec fn has_one_audience(entries: [Entry], found: [Size]) -> Bool {
  every one in found {
    every other in found { is_as_narrow(entries, one, other) }
  }
}

// Returns the original entry of each passage that's held by entries for different audiences.
fn find_origins(entries: [Entry], holders: Holders) -> Map<Numbers, Size> {
  claim every passage, found in holders {
    has_one_audience(entries, found)
      or (result.get(passage) is some(chosen) and is_safe_origin(entries, found, chosen))
  }

  followers = threads.followers(entries)
  audiences = entries.map(entry => entry.audience)
  var origins = Map<Numbers, Size>()
  var by_holders = Map<List<Size>, Size>()  // A long paste has many passages with the same holders.
  for passage, found in holders {
    invariant every group, chosen in by_holders { is_safe_origin(entries, group, chosen) }
    invariant every done, group in holders {
      _rest.has(done)
        or has_one_audience(entries, group)
        or (origins.get(done) is some(chosen) and is_safe_origin(entries, group, chosen))
    }

    if found.all(holder => audiences[holder] == audiences[found[0]]) { continue }
    origins[passage] = by_holders.get_or_insert_by(found, () => {
      is_later = threads.later_than(entries, followers, found)
      original(found, is_later, audiences) else panic("a bundle has no loops")
    })
  }

  origins
}

// Returns the holder whose audience a passage goes by. `is_later` flags the entries that answer or
// quote a holder, however indirectly, and so can't have been the first to say it. Any of the others
// could have been, whatever their order in the bundle, so the narrowest decides.
fn original(holders: [Size], is_later: [Bool], audiences: [Audience]) -> Size? {
  claim (result is none) == holders.all(holder => is_later[holder])
  claim if result is some(chosen) { holders.has(chosen) and not is_later[chosen] }

  // Nobody gets a passage who's barred from an entry that may be its original.
  claim every reader: Audience {
    if result is some(chosen) and reader.may_read(audiences[chosen]) {
      every holder in holders { is_later[holder] or reader.may_read(audiences[holder]) }
    }
  }

  holders.filter(holder => not is_later[holder]).min_by(holder => Int(audiences[holder]))
}

// The word's source, or else its own text, is for an audience that's no wider than `limit`.
spec fn is_within(entries: [Entry], audience: Audience, source: Size?, limit: Audience) -> Bool {
  match source {
    some(at) => at < entries.size and Int(entries[at].audience) <= Int(limit)
    none => Int(audience) <= Int(limit)
  }
}

// If this run of the text has an origin, each of its words is kept within that entry's audience.
spec fn is_run_marked(
  entries: [Entry],
  audience: Audience,
  text: [Size],
  origins: Map<Numbers, Size>,
  sources: [Size?],
  start: Int,
  end: Int,
) -> Bool {
  if 0 <= start
      and start + 3 <= end <= min(start + 6, text.size)
      and origins.get(text[start..end]) is some(origin) {
    origin < entries.size and sources.size == text.size and every at in start..end {
      is_within(entries, audience, sources[at], entries[origin].audience)
    }
  }
}

// Returns, for each word, the narrowest original that it was pasted from, if that's narrower than
// the text's own audience.
fn word_sources(
  entries: [Entry],
  audience: Audience,
  text: [Size],
  origins: Map<Numbers, Size>,
) -> List<Size?> {
  claim result.size == text.size
  claim every start in 0..text.size {
    every end in 0..=text.size {
      is_run_marked(entries, audience, text, origins, result, start, end)
    }
  }

  var sources = List<Size?>.filled(text.size, none)
  for start in 0..text.size {
    invariant sources.size == text.size
    invariant every from in 0..start {
      every to in 0..=text.size {
        is_run_marked(entries, audience, text, origins, sources, from, to)
      }
    }

    for end in start + min_passage_size..min(start + passage_size, text.size) + 1 {
      invariant sources.size == text.size
      invariant every from in 0..=start {
        every to in 0..=text.size {
          if from < start or to < end {
            is_run_marked(entries, audience, text, origins, sources, from, to)
          }
        }
      }

      source = origins.get(text[start..end]) else continue
      narrow(entries, audience, edit sources, start, end, source)
    }
  }

  sources
}

// Makes `source` the source of each word in this range, unless it's as narrowly kept already.
fn narrow(
  entries: [Entry],
  audience: Audience,
  edit sources: [Size?],
  start: Size,
  end: Size,
  source: Size,
) {
  claim every at in start..end {
    source < entries.size and is_within(entries, audience, sources[at], entries[source].audience)
  }

  claim every limit: Audience {
    every at, before in old sources {
      if is_within(entries, audience, before, limit) {
        is_within(entries, audience, sources[at], limit)
      }
    }
  }

  for at in start..end {
    so_far = if sources[at] is some(earlier) { entries[earlier].audience } else { audience }
    if not so_far.may_read(entries[source].audience) { sources[at] = source }
  }
}

fn join_runs(text: [Word], sources: [Size?]) -> List<Paste> {
  proved require words.are_in_order(text)
  claim every at, word in text {
    if sources[at] is some(source) {
      any paste in result { paste.source == source and paste.span.covers(word.span) }
    }
  }

  var pastes = List<Paste>()
  for at, word in text {
    invariant every done in 0..at {
      done < sources.size
        and if sources[done] is some(source) {
          any paste in pastes {
            paste.source == source and paste.span.covers(text[done].span)
          }
        }
    }

    invariant if at > 0 and sources[at - 1] is some(source) {
      pastes.last() is some(paste)
        and paste.source == source
        and paste.span.start <= text[at - 1].span.start
        and paste.span.end == text[at - 1].span.end
    }

    source = sources[at] else continue
    if at > 0 and sources[at - 1] == source {
      pastes[pastes.size - 1].span.end = word.span.end
    } else {
      pastes.push(Paste { span: word.span, source })
    }
  }

  pastes
}
