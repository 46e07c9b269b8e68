// Finds the words that the editor withholds, in their places and wherever they're repeated.
part proofs/secrets

import ./bundle { Bundle, Entry }
import ./leaks { holds, is_passage_of, keys }
import ./passages { min_passage_size, passage_size, passages_of }
import ./sections { PerText, Section, per_text }
import ./within_title
import ./words { Span, Splitting, Word, split_keys }

// Some text that's withheld by the ruling on this line.
pub data Secret { span: Span, line: Int }

// The run is six words in a row of a "withhold:" in this entry, or all of one that has three to
// five.
spec fn withholds_passage(entry: Entry, splitting: Splitting, run: [Text]) -> Bool {
  any ruling in entry.rulings {
    ruling.verb == :withhold and is_passage_of(keys(words.split_by(ruling.typed, splitting)), run)
  }
}

spec fn is_secret(round: Bundle, splitting: Splitting, run: [Text]) -> Bool {
  (any entry in round.entries { withholds_passage(entry, splitting, run) })
    and not holds(keys(words.split_by(round.title_text(), :apart)), run)
    and not holds(keys(words.split_by(round.title_text(), :mended)), run)
}

// This span of the text goes from the first word to the last of a passage that's secret.
spec fn is_copy(round: Bundle, splitting: Splitting, text: [Word], span: Span) -> Bool {
  any start in 0..text.size {
    any end in start + 1..=text.size {
      is_secret(round, splitting, keys(text)[start..end])
        and span == words.span_of(text[start..end])
    }
  }
}

// This span of the text is a place of a "withhold:", or a copy of withheld words.
pub spec fn must_withhold(round: Bundle, entry: Entry, section: Section, span: Span) -> Bool {
  opaque

  (any ruling in entry.rulings {
    ruling.verb == :withhold and ruling.places(section).has(span)
  })
    or is_copy(round, :apart, words.split_by(entry.prose(section).text, :apart), span)
    or is_copy(round, :mended, words.split_by(entry.prose(section).text, :mended), span)
}

spec fn has_secrets(found: [Secret], round: Bundle, entry: Entry, section: Section) -> Bool {
  every span: Span {
    if must_withhold(round, entry, section, span) {
      any secret in found { secret.span.covers(span) }
    }
  }
}

// Returns each run of words that a ruling cuts from each text, in order.
pub fn find(round: Bundle) -> PerText<List<Secret>> {
  claim result.has_size(round.entries.size)
  claim every section: Section {
    every at, entry in round.entries { has_secrets(result.of(section)[at], round, entry, section) }
  }

  apart = index_passages(round, :apart)
  mended = index_passages(round, :mended)
  per_text(round.entries.size, (section, at) => {
    find_in(round, round.entries[at], section, apart, mended)
  })
}

fn find_in(
  round: Bundle,
  entry: Entry,
  section: Section,
  apart: Passages,
  mended: Passages,
) -> List<Secret> {
  proved require has_passages(apart, round, :apart) and has_passages(mended, round, :mended)
  claim has_secrets(result, round, entry, section)

  text = entry.prose(section).text
  join_runs(
    text,
    places(entry, section) + copies(text, :apart, apart) + copies(text, :mended, mended),
  )
}

fn places(entry: Entry, section: Section) -> List<Secret> {
  claim every ruling in entry.rulings {
    if ruling.verb == :withhold {
      every span in ruling.places(section) {
        any secret in result { secret.span == span }
      }
    }
  }

  var found = List<Secret>()
  for ruling in entry.rulings {
    if ruling.verb != :withhold { continue }
    for span in ruling.places(section) { found.push(Secret { span, line: ruling.line }) }
  }

  found
}

// The keys of each passage that's secret, with the lines of the rulings that make it so.
type Passages = Map<List<Text>, List<Int>>

fn index_passages(round: Bundle, splitting: Splitting) -> Passages {
  claim has_passages(result, round, splitting)

  var passages = Passages()
  for entry in round.entries { add_withheld(edit passages, entry, splitting) }
  within_title.remove_withheld(edit passages, round.title_text())
  passages
}

fn add_withheld(edit passages: Passages, entry: Entry, splitting: Splitting) {
  claim every run: List<Text> {
    if has_line(old passages, run) or withholds_passage(entry, splitting, run) {
      has_line(passages, run)
    }
  }

  for ruling in entry.rulings {
    if ruling.verb != :withhold { continue }
    add_passages(edit passages, split_keys(ruling.typed, splitting), ruling.line)

    // A place may have other punctuation than the ruling, and so mend into other words.
    for section in Section.all {
      for span in ruling.places(section) {
        as_placed = split_keys(entry.prose(section).text[span.start..span.end], splitting)
        add_passages(edit passages, as_placed, ruling.line)
      }
    }
  }
}

fn add_passages(edit passages: Passages, ruled: [Text], line: Int) {
  claim every run: List<Text> {
    if has_line(old passages, run) or is_passage_of(ruled, run) { has_line(passages, run) }
  }

  for passage in passages_of(ruled) {
    edit lines = passages.get_or_insert(passage, [])
    if lines.last() != line { lines.push(line) }
  }
}

// Returns where the text has one of the passages, once for each ruling that it's from.
fn copies(text: Str, splitting: Splitting, passages: Passages) -> List<Secret> {
  claim has_copies(
    result,
    words.split_by(text, splitting),
    passages,
    words.split_by(text, splitting).size,
    0,
  )

  if passages.is_empty() { return [] }
  text_words = words.split_by(text, splitting)
  text_keys = text_words.map(word => word.key)
  var found = List<Secret>()
  for start in 0..text_keys.size {
    invariant has_copies(found, text_words, passages, start, 0)

    for end in start + min_passage_size..min(start + passage_size, text_keys.size) + 1 {
      invariant has_copies(found, text_words, passages, start, end)

      lines = passages.get(text_keys[start..end]) else continue
      span = words.span_of(text_words[start..end])
      found.append(lines.map(line => Secret { span, line }))
    }
  }

  found
}

// Joins what each ruling cuts wherever no word comes between.
fn join_runs(text: Str, found: [Secret]) -> List<Secret> {
  claim every secret in found {
    any run in result { run.span.covers(secret.span) }
  }

  if found.is_empty() { return [] }
  text_words = words.split(text)
  in_order = found.sorted_by(secret => (secret.line, secret.span.start))
  var runs = List<Secret>()
  for at, secret in in_order {
    invariant every earlier in in_order[..at] {
      any run in runs { run.span.covers(earlier.span) }
    }

    invariant if runs.last() is some(last) {
      at > 0
        and last.line == in_order[at - 1].line
        and last.span.start <= in_order[at - 1].span.start
    }

    if runs.last() is some(last)
        and last.line == secret.line
        and not has_word_between(text_words, last.span, secret.span) {
      runs[runs.size - 1].span.end = max(last.span.end, secret.span.end)
    } else {
      runs.push(secret)
    }
  }

  runs.sorted_by(run => run.span.start)
}

fn has_word_between(text: [Word], before: Span, after: Span) -> Bool {
  next = text.get(text.partition_point(word => word.span.start < before.end))
  next is some(word) and word.span.start < after.start
}
