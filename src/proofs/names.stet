// The terms and lemmas that lead up to the claims on `Names.new` and `Names.find`.
part of names

spec fn Spellings.includes(self, other: Spellings) -> Bool {
  (every whole in other.whole { @whole.has(whole) })
    and every part in other.parts { @parts.has(part) }
}

spec fn Spellings.has_listed(self, listed: [Word]) -> Bool {
  (listed.size != 1 or @parts.has(listed[0].key))
    and (listed.size <= 1 or any whole in @whole { whole.bytes == spelled(listed) })
}

spec fn Spellings.has_name(self, name: [Word]) -> Bool {
  @has_listed(name) and every word in name { not is_proper(word) or @parts.has(word.key) }
}

spec fn Spellings.has_parts(self, runs: [List<Word>]) -> Bool {
  every run in runs {
    any part in @parts { part.bytes == spelled(run) }
  }
}

spec fn Spellings.has_person(self, person: Person) -> Bool {
  if person.role == :reviewer {
    @has_name(words.split(person.name))
      and @has_parts(double_names(person.name))
      and every alias in person.aliases { @has_listed(words.split(alias)) }
  }
}

spec fn Spellings.has_run(self, text: [u8], run: [Word]) -> Bool {
  (any whole in @whole { whole.bytes == spelled(run) })
    or ((any part in @parts { part.bytes == spelled(run) }) and not is_plain(text, run))
}

// Every name that starts before `limit` has all its words flagged, unless it's one released word.
spec fn Spellings.is_marked(
  self,
  text: [u8],
  all_words: [Word],
  released: [Bool],
  is_name: [Bool],
  limit: Int,
) -> Bool {
  is_name.size == all_words.size and released.size == all_words.size and every start in 0..limit {
    every end in start + 1..=all_words.size {
      if @has_run(text, all_words[start..end]) and (end > start + 1 or not released[start]) {
        every at in start..end { is_name[at] }
      }
    }
  }
}

spec fn keeps_marks(after: [Bool], before: [Bool]) -> Bool {
  after.size == before.size and every at, is_marked in before { after[at] or not is_marked }
}

proof fn prefix_is_least(prefix: [u8], text: [u8]) {
  claim if text.starts_with(prefix) { not text.less(prefix) }
}
