// Finds the reviewers' names in text.
import ./addresses
import ./compounds
import ./full_names { FullName }
import ./keeping
import ./marks { keeps_marks }
import ./rulings { Ruling }
import ./spellings { Spellings, names_reviewer }
import ./syntax { Person }
import ./words { Span, Word }

pub type Names {
  pub readonly people: List<Person>,
  pub readonly everyday: Set<Text>,  // the keys of the words that "everyday:" gives
  known: Spellings,
  pub readonly full_names: List<FullName>,
}
  claim identical(@known.people, @people)
  claim full_names.has_reviewers(@full_names, @people)

// The bundle gives this word as an everyday one, and here it has no capital and isn't in an
// address.
spec fn is_everyday_use(everyday: Set<Text>, text: Str, all_words: [Word], at: Size) -> Bool {
  at < all_words.size
    and everyday.has(all_words[at].key)
    and not all_words[at].has_capital(text)
    and addresses.flag_words(text, all_words, :cutting).get(at) == false
}

// Words `start..end` of the text name a reviewer, and aren't just one everyday word.
pub spec fn must_hide(
  people: [Person],
  everyday: Set<Text>,
  text: Str,
  all_words: [Word],
  start: Size,
  end: Size,
) -> Bool {
  opaque

  start < end <= all_words.size
    and names_reviewer(people, text, all_words[start..end])
    and (end > start + 1 or not is_everyday_use(everyday, text, all_words, start))
}

pub fn Names.new(people: [Person], everyday: Set<Text>) -> Names {
  claim identical(result.people, people) and identical(result.everyday, everyday)

  Names { people, everyday, known: Spellings(people), full_names: full_names.of_reviewers(people) }
}

// Returns where `text`, whose words are given, names a reviewer, apart from what its rulings keep.
// Neighboring names share a span.
pub fn Names.find(self, text: Str, all_words: [Word], ruled: [Ruling] = []) -> List<Span> {
  proved require words.are_in_order(all_words)
  claim every start in 0..all_words.size {
    every end in start + 1..=all_words.size {
      if must_hide(@people, @everyday, text, all_words, start, end) {
        every at in start..end {
          (any span in result { span.covers(all_words[at].span) })
            or keeping.may_keep(@people, ruled, all_words[start..end], all_words[at])
        }
      }
    }
  }

  is_name = @mark_names(text, all_words)
  marks.to_spans(all_words, keeping.apply(self, text, all_words, ruled, is_name))
}

// Returns a flag for each word, which is set if it would be cut as a name without any rulings.
fn Names.mark_names(self, text: Str, all_words: [Word]) -> List<Bool> {
  claim result.size == all_words.size
  claim every start in 0..all_words.size {
    every end in start + 1..=all_words.size {
      if must_hide(@people, @everyday, text, all_words, start, end) {
        every at in start..end { result[at] }
      }
    }
  }

  is_everyday = @flag_everyday(text, all_words)
  var is_name = @mark_spellings(text, all_words, is_everyday)
  @mark_compounds(text, all_words, is_everyday, edit is_name)
  @mark_addresses(text, all_words, edit is_name)

  // A name takes in the initials beside it, as in "A. M. Ruiz" and "Ruiz AM".
  marks.extend(edit is_name, at => @known.is_initial(text, all_words[at]))
  is_name
}

// Returns a flag for each word, which is set if the editor has said that it's no name by itself.
fn Names.flag_everyday(self, text: Str, all_words: [Word]) -> List<Bool> {
  claim result.size == all_words.size
  claim every at, flag in result { flag == is_everyday_use(@everyday, text, all_words, at) }

  if @everyday.is_empty() { return List.filled(all_words.size, false) }
  in_address = addresses.flag_words(text, all_words, :cutting)
  List.filled_by(all_words.size, at => {
    @everyday.has(all_words[at].key) and not all_words[at].has_capital(text) and not in_address[at]
  })
}

// Every name has all its words flagged, unless it's one everyday word.
spec fn are_names_marked(
  people: [Person],
  text: Str,
  all_words: [Word],
  is_everyday: [Bool],
  is_name: [Bool],
) -> Bool {
  is_name.size == all_words.size
    and is_everyday.size == all_words.size
    and every start in 0..all_words.size {
      every end in start + 1..=all_words.size {
        if names_reviewer(people, text, all_words[start..end])
            and (end > start + 1 or not is_everyday[start]) {
          every at in start..end { is_name[at] }
        }
      }
    }
}

// Returns a flag for each word, which is set if it's in a run that spells a name.
fn Names.mark_spellings(self, text: Str, all_words: [Word], is_everyday: [Bool]) -> List<Bool> {
  proved require is_everyday.size == all_words.size
  claim are_names_marked(@people, text, all_words, is_everyday, result)

  var is_name = List.filled(all_words.size, false)
  for start in 0..all_words.size {
    size = @known.name_size(text, all_words[start..])
    if size == 1 and is_everyday[start] { continue }
    for at in start..start + size { is_name[at] = true }
  }

  is_name
}

// Marks each word that a name is run together in, as in "drruiz" and "RuizEtAl".
fn Names.mark_compounds(
  self,
  text: Str,
  all_words: [Word],
  is_everyday: [Bool],
  edit is_name: [Bool],
) {
  claim keeps_marks(is_name, old is_name)

  for at, word in all_words {
    if not is_everyday[at] and compounds.has_name(@known, text, word) { is_name[at] = true }
  }
}

// Marks all of a mail, web or file address that has a name in it, since the rest says where they
// work.
fn Names.mark_addresses(self, text: Str, all_words: [Word], edit is_name: [Bool]) {
  claim keeps_marks(is_name, old is_name)

  for (start, end) in addresses.stretches(text, all_words) {
    if is_name[start..end].has(true)
        or all_words[start..end].any(word => compounds.is_embedded_in(@known, word)) {
      for at in start..end { is_name[at] = true }
    }
  }
}
