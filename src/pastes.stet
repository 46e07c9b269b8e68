// Finds passages that an entry shares with an original whose audience is narrower.
import ./audience { Audience }
import ./bundle { Bundle, Entry }
import ./threads
import ./words { Span, Word }

// A passage is any six words in a row, or all of a confidential entry that has three to five.
const passage_size = 6
const min_passage_size = 3

// `source` is the position of the original entry.
pub data Paste { span: Span, source: Size }

// A text's words, each as a number that stands for its key.
type Numbers = List<Size>

// Returns the pastes in each entry. `entry_words` has the words of each entry's text.
pub fn find(round: Bundle, entry_words: [List<Word>]) -> List<List<Paste>> {
  var vocabulary = Map<Text, Size>()
  title = number_words(words.split(round.title?.value else ""), edit vocabulary)
  texts = entry_words.map(text => number_words(text, edit vocabulary))
  origins = find_origins(round.entries, find_holders(round.entries, texts, title))

  var pastes = List<List<Paste>>()
  for at, entry in round.entries {
    sources = word_sources(round.entries, entry.audience, texts[at], origins)
    pastes.push(join_runs(entry_words[at], sources))
  }

  pastes
}

fn number_words(text: [Word], edit vocabulary: Map<Text, Size>) -> Numbers {
  text.map(word => {
    next = vocabulary.size
    vocabulary.get_or_insert(word.key, next)
  })
}

// Calls `visit` with the start and end of each run of words that's the size of some passage.
fn each_run(word_count: Size, visit: fn(Size, Size)) {
  for start in 0..word_count {
    for end in start + min_passage_size..=min(start + passage_size, word_count) {
      visit(start, end)
    }
  }
}

// Returns each passage of a confidential entry, with all the entries that hold it.
fn find_holders(entries: [Entry], texts: [Numbers], title: [Size]) -> Map<Numbers, List<Size>> {
  var holders = Map<Numbers, List<Size>>()
  for at, text in texts {
    if entries[at].audience == :authors { continue }
    each_run(text.size, (start, end) => {
      if end - start == min(passage_size, text.size) { holders[text[start..end]] = [] }
    })
  }

  // Everyone knows the paper's title, whoever repeats it.
  each_run(title.size, (start, end) => { _ = holders.swap_remove(title[start..end]) })

  for at, text in texts {
    each_run(text.size, (start, end) => {
      if edit holders.get(text[start..end]) is some(found) and found.last() != at { found.push(at) }
    })
  }

  holders
}

// Returns the original entry of each passage that's held by entries for different audiences.
fn find_origins(entries: [Entry], holders: Map<Numbers, List<Size>>) -> Map<Numbers, Size> {
  followers = threads.followers(entries)
  audiences = entries.map(entry => entry.audience)
  var origins = Map<Numbers, Size>()
  var by_holders = Map<List<Size>, Size>()  // A long paste has many passages with the same holders.
  for passage, found in holders {
    if found.all(holder => audiences[holder] == audiences[found[0]]) { continue }
    origins[passage] = by_holders.get_or_insert_by(found, () => {
      is_later = threads.later_than(entries, followers, found)
      original(found, is_later, audiences) else panic("a bundle has no loops")
    })
  }

  origins
}

// Returns the holder whose audience a passage goes by. `is_later` flags the entries that answer or
// quote a holder, however indirectly, and so can't have been the first to say it. Any of the others
// could have been, whatever their order in the bundle, so the narrowest decides.
fn original(holders: [Size], is_later: [Bool], audiences: [Audience]) -> Size? {
  claim (result is none) == holders.all(holder => is_later[holder])
  claim if result is some(chosen) { holders.has(chosen) and not is_later[chosen] }

  // Nobody gets a passage who's barred from an entry that may be its original.
  claim every reader: Audience {
    if result is some(chosen) and reader.may_read(audiences[chosen]) {
      every holder in holders { is_later[holder] or reader.may_read(audiences[holder]) }
    }
  }

  holders.filter(holder => not is_later[holder]).min_by(holder => Int(audiences[holder]))
}

// Returns, for each word, the narrowest original that it was pasted from, if that's narrower than
// the text's own audience.
fn word_sources(
  entries: [Entry],
  audience: Audience,
  text: [Size],
  origins: Map<Numbers, Size>,
) -> List<Size?> {
  var sources = List<Size?>.filled(text.size, none)
  each_run(text.size, (start, end) => {
    source = origins.get(text[start..end]) else return
    for at in start..end {
      so_far = if sources[at] is some(earlier) { entries[earlier].audience } else { audience }
      if not so_far.may_read(entries[source].audience) { sources[at] = source }
    }
  })

  sources
}

fn join_runs(text: [Word], sources: [Size?]) -> List<Paste> {
  var pastes = List<Paste>()
  for at, word in text {
    source = sources[at] else continue
    if at > 0 and sources[at - 1] == source {
      pastes[pastes.size - 1].span.end = word.span.end
    } else {
      pastes.push(Paste { span: word.span, source })
    }
  }

  pastes
}
