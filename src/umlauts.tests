import unicode
import ./helpers { reports_of }

table Vowel   | marked: Str | spelled_out: Str | plain: Str {
  a_umlaut    | "ä"         | "ae"             | "a"
  o_umlaut    | "ö"         | "oe"             | "o"
  o_slash     | "ø"         | "oe"             | "o"
  u_umlaut    | "ü"         | "ue"             | "u"
  a_ring      | "å"         | "aa"             | "a"
  u_in_pieces | "u\u{308}"  | "ue"             | "u"
  a_in_pieces | "a\u{30a}"  | "aa"             | "a"
}

// A first name, a last name and a word of an alias.
data Name { first: Text, last: Text, place: Text }

fn name_with(vowels: [Text]) -> Name {
  Name { first: "{vowels[0]}rvin", last: "k{vowels[1]}sl{vowels[2]}", place: "t{vowels[3]}bing" }
}

fn spelled(vowels: [Vowel], is_marked: [Bool]) -> Name {
  name_with(List.filled_by(vowels.size, at => {
    Text(if is_marked[at] { vowels[at].marked } else { vowels[at].spelled_out })
  }))
}

type Fate = cut | listed | left | refused

// Returns what becomes of these lines of an entry for the authors.
fn fate(name: Name, lines: Str) -> Fate {
  full = "{name.first} {name.last}"
  text = "reviewer: {full}\nalias: {name.place} Zoo\nreview: r\nfrom: {full}\naudience: authors\n"
  reports = reports_of(text + lines) catch _ { return :refused }
  if reports.authors.ends_with("    [withheld]\n") { return :cut }
  if reports.notices.contains("may name a reviewer") { :listed } else { :left }
}

// Returns a use of the name for each rule on names, and what has to become of it.
fn uses_of(name: Name) -> List<(Text, Fate)> {
  Name { first, last, place } = name
  (initial, loud) = (unicode.first_graphemes(first, 1), unicode.upper(last))
  [
    ("| {first}", :cut),
    ("| {loud}", :cut),
    ("| {last.replace("s", "-\n| s")}", :cut),
    ("| {first}{last}", :cut),
    ("| {last}{first}", :cut),
    ("| {loud}S", :cut),
    ("| dr{last}", :cut),
    ("| the{last}lab", :cut),
    ("| by{loud}", :cut),
    ("| {initial}{last}", :cut),
    ("| {unicode.upper(initial)}. {last}", :cut),
    ("| our{last}page@uni.example", :cut),
    ("| {place} zoo", :cut),
    ("| {place}", :listed),
    ("| {loud}NESS", :listed),
    ("keep: {last}\n| {last}", :listed),
    ("keep: {first}{last}\n| {first}{last}", :cut),
    ("keep: {last}{first}\n| {last}{first}", :cut),
    ("keep: {first} and {last}\n| {first} and {last}", :refused),
  ]
}

test "each rule on names holds, however each vowel is listed and however it's typed" (
  vowels: [Vowel; 4],
  as_listed: [Bool; 4],
  as_typed: [Bool; 4],
) {
  for (lines, expected) in uses_of(spelled(vowels, as_typed)) {
    expect (lines, fate(spelled(vowels, as_listed), lines)) == (lines, expected)
  }
}

test "a plain vowel doesn't match two letters, whichever is listed" (vowels: [Vowel; 4]) {
  plain = name_with(vowels.map(vowel => Text(vowel.plain)))
  long = spelled(vowels, [false; 4])
  for (listed, typed) in [(plain, long), (long, plain)] {
    for lines in ["| {typed.first}", "| dr{typed.last}", "| {typed.last}.org", "| {typed.place}"] {
      expect fate(listed, lines) == :left
    }
  }
}

test "a name may have any number of umlauts" {
  name = Name { first: "Ana", last: "kä".repeat(200), place: "Oslo" }
  expect fate(name, "| {"kaekaka".repeat(66)}käkae") == :cut
}

test "an initial may be spelled out too" {
  name = Name { first: "Øystein", last: "Berg", place: "Oslo" }
  expect fate(name, each("| oeberg", "| Berg OE")) == :cut
  expect fate(name, "| OEB") == :listed
}

type Letter = Int where 0 <= it < 4

test "a name is found among other reviewers' names, whatever their order" (letters: [Letter; 5]) {
  stems = letters.map(letter => Text(["b", "k", "ka", "z"][letter]))
  var text = ""
  for at, stem in stems { text.add("reviewer: {stem}üller {"xy".repeat(at + 1)}\n") }
  text.add("editor: Ed\nreview: r\nfrom: Ed\naudience: authors\n")
  for stem in stems {
    for typed in ["{stem}uel-ler", "dr{stem}ueller", "{stem.upper_ascii()}UELLERS"] {
      reports = reports_of("{text}| {typed}")
      expect reports.authors.ends_with("    [withheld]\n")
    }
  }
}
