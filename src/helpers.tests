// What several modules' tests share. Each `text` here is a whole bundle.
import ./audience { Audience }
import ./bundle
import ./reports { Reports }
import ./syntax

// An entry of three lines and then `rest`. Its writer is Edith Moreau, whom the bundle has to list.
pub fn entry(id: Str, audience: Audience, rest: Str) -> Text {
  "comment: {id}\nfrom: Edith Moreau\naudience: {audience.name}\n{rest}\n"
}

pub fn reports_of(text: Str) -> Reports { Reports(bundle.resolve(syntax.parse(text))) }

// Returns each problem that stops the export, after its line.
pub fn problems(text: Str) -> List<Text> {
  _ = reports_of(text) catch refused {
    return refused.problems.map(problem => "{problem.line}: {problem.message}")
  }

  []
}

// Returns the last line of this reader's report, without its margin.
pub fn last_shown(text: Str, reader: Audience = :authors) -> Text {
  (reports_of(text).text_for(reader).lines().last() else panic("a report has a heading")).trim()
}

// Returns the rows of the list of what's withheld from the authors.
pub fn withheld_rows(text: Str) -> List<Text> {
  notices = reports_of(text).notices
  (_, some(rest)) = notices.cut_text("Withheld from the authors:\n") else return []
  rest.cut_text("\n\n").0.lines().map(row => Text(row.trim()))
}

pub type Syllable = ba | ko | mi | ru | zu | ne
pub type Syllables = List<Syllable> where 1 <= it.size <= 3

pub fn made_up_word(drawn: Syllables) -> Text { drawn.map(syllable => syllable.name).join("") }

pub fn capitalized(word: Str) -> Text { word[..1].upper_ascii() + word[1..] }
