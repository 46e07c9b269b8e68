// An entry has two texts. Each is searched and cut by itself, by the same rules.
pub type Section = subject | body

// A value for each entry's subject and one for its body, in the order of the entries.
pub data PerText<T> { subjects: List<T>, bodies: List<T> }

pub fn per_text<T>(entry_count: Size, make: fn(Section, Size) -> T) -> PerText<T> {
  PerText {
    subjects: List.filled_by(entry_count, at => make(:subject, at)),
    bodies: List.filled_by(entry_count, at => make(:body, at)),
  }
}

pub fn PerText.of(self, section: Section) -> [T] {
  match section {
    :subject => @subjects
    :body => @bodies
  }
}

pub spec fn PerText.has_size(self, entry_count: Int) -> Bool {
  @subjects.size == entry_count and @bodies.size == entry_count
}
