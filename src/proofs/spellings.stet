// The terms and lemmas that lead up to the claim on `Spellings.name_size`.
part of spellings

spec fn NameSets.includes(self, other: NameSets) -> Bool {
  (every whole in other.whole.keys { @whole.keys.has(whole) })
    and every part in other.parts.keys { @parts.keys.has(part) }
}

spec fn NameSets.has_listed(self, listed: [Word]) -> Bool {
  (listed.size != 1 or @parts.keys.has(listed[0].key))
    and (listed.size <= 1 or any whole in @whole.keys { whole.bytes == spelled(listed) })
}

spec fn NameSets.has_name(self, name: [Word]) -> Bool {
  @has_listed(name) and every word in name { not is_proper(word) or @parts.keys.has(word.key) }
}

spec fn NameSets.has_parts(self, runs: [List<Word>]) -> Bool {
  every run in runs {
    any part in @parts.keys { part.bytes == spelled(run) }
  }
}

spec fn NameSets.has_person(self, person: Person) -> Bool {
  if person.role == :reviewer {
    @has_name(words.split(person.name))
      and @has_parts(double_names(person.name))
      and every alias in person.aliases { @has_listed(words.split(alias)) }
  }
}

spec fn NameSets.has_run(self, people: [Person], text: Str, run: [Word]) -> Bool {
  ((any whole in @whole.keys { whole.bytes == spelled(run) })
      and not may_be_ordinary(people, text, run, is_whole: true))
    or ((any part in @parts.keys { part.bytes == spelled(run) })
      and not is_plain_run(text, run)
      and not may_be_ordinary(people, text, run, is_whole: false))
}

proof fn prefix_is_least(prefix: [u8], text: [u8]) {
  claim if text.starts_with(prefix) { not text.less(prefix) }
}
