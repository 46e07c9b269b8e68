// Passes subjects down their threads.
import graph { Graph }
import unicode
import ./bundle { Entry }

// The entry at `at` has its own subject, or else that of the entry that it answers, or else none.
pub spec fn has_right_source(entries: [Entry], found: [Size?], at: Int) -> Bool {
  0 <= at < entries.size
    and found.size == entries.size
    and if not entries[at].subject.text.is_empty() {
      found[at] is some(source) and source == at
    } else if entries[at].answers is some(parent) {
      parent.target < found.size and found[at] == found[parent.target]
    } else {
      found[at] is none
    }
}

// Returns, for each entry, the position of the one whose "subject:" line it goes by.
pub fn sources(entries: [Entry]) -> List<Size?> {
  claim result.size == entries.size
  claim every at in 0..entries.size { has_right_source(entries, result, at) }

  var found = List<Size?>.filled(entries.size, none)
  order = answered_first(entries)
  for done, at in order {
    invariant every earlier in order[..done] { has_right_source(entries, found, earlier) }

    entry = entries[at]
    found[at] = if entry.subject.text.is_empty() {
      if entry.answers is some(parent) { found[parent.target] } else { none }
    } else {
      at
    }
  }

  found
}

// Returns the entries' positions, each after that of the entry that it answers.
fn answered_first(entries: [Entry]) -> List<Size> {
  claim every at in 0..entries.size { result.has(at) }
  claim every done, at in result {
    at < entries.size
      and if entries[at].answers is some(parent) { result[..done].has(parent.target) }
  }

  var edges = List<(Int, Int)>()
  for at, entry in entries {
    invariant every done in 0..at {
      if entries[done].answers is some(parent) {
        any edge in edges { edge.0 == done and edge.1 == parent.target }
      }
    }

    if entry.answers is some(parent) { edges.push((at, parent.target)) }
  }

  answers = Graph.from_edges(entries.size, edges) else panic("an answer is to one of the entries")

  order = answers.reverse_toposort() catch _ { panic("a checked bundle has no loops") }
  order.map(at => Size(at))
}

const re = "Re:"

fn has_re(subject: Str) -> Bool { subject.first_bytes(re.size).equals_no_case_ascii(re) }

// Returns what follows any number of leading "Re:".
pub fn without_re(subject: Str) -> Str {
  var rest = subject
  while has_re(rest) {
    rest = unicode.split_prefix_where(rest[re.size..], c => c.is_space()).1
  }

  rest
}

// Returns the subject of an answer. It's given what the reader sees, so that no "Re: " comes or
// goes with hidden words.
pub fn for_answer(subject: Str) -> Text {
  if has_re(subject) { subject } else { "{re} {subject}" }
}

// However long a thread is, it never gains a second "Re: ". So an answer at any depth can take its
// subject straight from the source.
pub proof fn re_is_added_once(subject: Str) {
  claim for_answer(for_answer(subject)) == for_answer(subject)
}
