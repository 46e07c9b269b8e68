// Finds the words that the editor withholds, in their places and wherever they're repeated.
import ./bundle { Bundle, Entry }
import ./pastes { min_passage_size, passage_size }
import ./words { Span, Splitting, Word }

// Some text that's withheld by the ruling on this line.
pub data Secret { span: Span, line: Int }

// Returns each run of words that a ruling cuts from each entry, in the text's order.
pub fn find(round: Bundle) -> List<List<Secret>> {
  claim result.size == round.entries.size

  apart = index_passages(round, :apart)
  mended = index_passages(round, :mended)
  round.entries.map(entry => {
    text = entry.body.text
    found = places(entry) + copies(text, :apart, apart) + copies(text, :mended, mended)
    join_runs(text, found)
  })
}

fn places(entry: Entry) -> List<Secret> {
  var found = List<Secret>()
  for ruling in entry.rulings {
    if ruling.verb != :withhold { continue }
    for span in ruling.places { found.push(Secret { span, line: ruling.line }) }
  }

  found
}

// The keys of each passage that's secret, with the lines of the rulings that make it so.
type Passages = Map<List<Text>, List<Int>>

fn index_passages(round: Bundle, splitting: Splitting) -> Passages {
  var passages = Passages()
  for entry in round.entries {
    for ruling in entry.rulings {
      if ruling.verb != :withhold { continue }
      add_passages(edit passages, split_keys(ruling.typed, splitting), ruling.line)

      // A place may have other punctuation than the ruling, and so mend into other words.
      for span in ruling.places {
        as_placed = split_keys(entry.body.text[span.start..span.end], splitting)
        add_passages(edit passages, as_placed, ruling.line)
      }
    }
  }

  // Everyone knows the title, with or without its hyphens.
  remove_runs(edit passages, split_keys(round.title_text(), :apart))
  remove_runs(edit passages, split_keys(round.title_text(), :mended))
  passages
}

fn split_keys(text: Str, splitting: Splitting) -> List<Text> {
  words.split_by(text, splitting).map(word => word.key)
}

fn add_passages(edit passages: Passages, ruled: [Text], line: Int) {
  if ruled.size < min_passage_size { return }
  size = min(passage_size, ruled.size)
  for start in 0..ruled.size - size + 1 {
    edit lines = passages.get_or_insert(ruled[start..start + size], [])
    if lines.last() != line { lines.push(line) }
  }
}

fn remove_runs(edit passages: Passages, title: [Text]) {
  for start in 0..title.size {
    for end in start + min_passage_size..=min(start + passage_size, title.size) {
      _ = passages.swap_remove(title[start..end])
    }
  }
}

// Returns where the text has one of the passages, once for each ruling that it's from.
fn copies(text: Str, splitting: Splitting, passages: Passages) -> List<Secret> {
  if passages.is_empty() { return [] }
  text_words = words.split_by(text, splitting)
  keys = text_words.map(word => word.key)
  var found = List<Secret>()
  for start in 0..keys.size {
    for end in start + min_passage_size..min(start + passage_size, keys.size) + 1 {
      lines = passages.get(keys[start..end]) else continue
      span = words.span_of(text_words[start..end])
      found.append(lines.map(line => Secret { span, line }))
    }
  }

  found
}

// Joins what each ruling cuts wherever no word comes between.
fn join_runs(text: Str, found: [Secret]) -> List<Secret> {
  if found.is_empty() { return [] }
  text_words = words.split(text)
  var runs = List<Secret>()
  for secret in found.sorted_by(secret => (secret.line, secret.span.start)) {
    if runs.last() is some(last)
        and last.line == secret.line
        and not has_word_between(text_words, last.span, secret.span) {
      runs[runs.size - 1].span.end = max(last.span.end, secret.span.end)
    } else {
      runs.push(secret)
    }
  }

  runs.sorted_by(run => run.span.start)
}

fn has_word_between(text: [Word], before: Span, after: Span) -> Bool {
  next = text.get(text.partition_point(word => word.span.start < before.end))
  next is some(word) and word.span.start < after.start
}
