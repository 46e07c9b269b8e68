// Finds the subjects that are typed again from further up a thread, and are too short to be sure of
// being passages.
import graph { Graph }
import ./audience { Audience }
import ./blinded { Forms }
import ./bundle { Bundle, Entry }
import ./passages { passage_size }
import ./public
import ./rulings { RuledText }
import ./subjects { without_re }
import ./threads
import ./within_title
import ./words { Splitting, split_keys }

// A subject's words from byte `start` on count as pasted from the entry at `source`.
pub data Retyped { start: Size, source: Size }

// Returns a result for each entry.
pub fn find(round: Bundle, forms: Forms) -> List<Retyped?> {
  entries = round.entries
  references = threads.followers(entries).reversed()
  var sources = List<Size?>.filled(entries.size, none)
  var traces = List.filled(entries.size, Trace {})
  for splitting in Splitting.all {
    for _, topic in find_topics(round, forms, references, splitting) {
      // Each entry comes after those that it refers to, so it never reads another topic's traces.
      // allow(slow-guard): it only goes over this topic's answers, as the search does.
      for at in references.postorder(topic.typed_in) {
        traces[at] = topic.follow(entries, references, traces, at)
      }

      for at in topic.typed_in {
        sources[at] = narrower(entries, sources[at], traces[at].source)
      }
    }
  }

  List.filled_by(entries.size, at => {
    subject = entries[at].subject.text
    sources[at].map(source => Retyped { start: subject.size - without_re(subject).size, source })
  })
}

// The entries that have a subject's words.
type Topic {
  subject_of: Set<Size> = Set(),  // the confidential ones whose subject has just those words
  typed_in: List<Int> = [],       // the answers like that, if they're wider than one of those
  // those answers and what they come after, if they have the words anywhere
  holders: Set<Size> = Set(),
  public_in: Set<Size> = Set(),  // the holders in which a ruling frees them
}

type Topics = Map<List<Text>, Topic>

// Returns each confidential subject that a wider answer has too, by its keys.
fn find_topics(round: Bundle, forms: Forms, references: Graph, splitting: Splitting) -> Topics {
  var topics = Topics()

  // The narrowest entries go first, so that each answer finds the topics that it could give away.
  for audience in Audience.all {
    for at, entry in round.entries {
      if entry.audience != audience or entry.answers is none { continue }
      typed = without_re(entry.subject.text)
      edit topic = topics.get(split_keys(typed, splitting)) else continue
      if not within_title.has_subject(round.title_text(), typed)
          and not within_title.has_subject(forms.title, typed) {
        topic.typed_in.push(at)
      }
    }

    for at, entry in round.entries {
      if entry.audience != audience or audience == :authors { continue }
      add_subject(edit topics, at, entry.subject.text, splitting)
      for form in forms.of(at) {
        if form.section == :subject { add_subject(edit topics, at, form.text, splitting) }
      }
    }
  }

  topics.retain((_, topic) => not topic.typed_in.is_empty())

  // allow(slow-guard): it goes over the answers once.
  for at in references.reachable(topics.values().flat_map(topic => topic.typed_in)) {
    add_holder(edit topics, at, round.entries[at].ruled(:subject), splitting)
    add_holder(edit topics, at, round.entries[at].ruled(:body), splitting)
    for form in forms.of(at) { add_holder(edit topics, at, form.ruled(), splitting) }
  }

  topics
}

fn add_subject(edit topics: Topics, at: Size, subject: Str, splitting: Splitting) {
  keys = split_keys(without_re(subject), splitting)
  if 0 < keys.size < passage_size { topics.get_or_insert(keys, Topic {}).subject_of.add(at) }
}

fn add_holder(edit topics: Topics, at: Size, ruled: RuledText, splitting: Splitting) {
  text = words.split_by(ruled.text, splitting)
  keys = text.map(word => word.key)
  for start in 0..keys.size {
    for end in start + 1..min(start + passage_size, keys.size + 1) {
      if edit topics.get(keys[start..end]) is some(topic) { topic.holders.add(at) }
    }
  }

  for (start, end) in public.runs(ruled, text, min_size: 1) {
    if edit topics.get(keys[start..end]) is some(topic) { topic.public_in.add(at) }
  }
}

// What an entry, and those that it comes after, say about where a topic's words came from.
data Trace {
  is_held: Bool = false,  // whether any of them has the words
  // the narrowest that could have said them first, unless they're public there
  first: Size? = none,
  source: Size? = none,  // what they're pasted from, if the entry or an answer types the subject
}

fn Topic.follow(self, entries: [Entry], references: Graph, traces: [Trace], at: Size) -> Trace {
  var found = Trace {}
  for target in references.successors(at) {
    found.is_held = found.is_held or traces[target].is_held
    found.first = narrower(entries, found.first, traces[target].first)
  }

  if not found.is_held and @holders.has(at) {
    found.is_held = true
    if not @public_in.has(at) { found.first = at }
  }

  if entries[at].answers is some(parent) { found.source = traces[parent.target].source }

  // A subject is no more confidential than its entry, or than the first to have its words.
  if @subject_of.has(at) and not @public_in.has(at) and found.first is some(first) {
    original = if entries[first].audience.may_read(entries[at].audience) { at } else { first }
    found.source = narrower(entries, found.source, original)
  }

  found
}

// Returns the entry with the narrower audience, or `one` if there's no difference.
fn narrower(entries: [Entry], one: Size?, other: Size?) -> Size? {
  (some(a), some(b)) = (one, other) else return (one else other)
  if entries[a].audience.may_read(entries[b].audience) { a } else { b }
}
