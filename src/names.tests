import ./english { are_plain }
import ./helpers { Syllables, capitalized, made_up_word }

// Returns `text` with a _ for each name that's found.
fn hidden(name: Str, text: Str, aliases: List<Text> = [], everyday: List<Text> = []) -> Text {
  people: List<Person> = [
    Person { line: 1, role: :editor, name: "Edith Moreau" },
    Person { line: 2, role: :reviewer, name, aliases },
  ]
  names = Names(people, Set.of(everyday.map(word => words.key(word))))
  var shown = "", end = 0
  for span in names.find(text, words.split(text)) {
    shown.add("{text[end..span.start]}_")
    end = span.end
  }

  shown + text[end..]
}

test "a whole name or a part of it, in any case or order" {
  expect hidden("Ana Ruiz", "Ana\nRuiz told Edith Moreau.") == "_ told Edith Moreau."
  expect hidden("Ana Ruiz", "Thanks, ana. See RUIZ's note") == "Thanks, _. See _'s note"
  expect hidden("Ana Ruiz", "Ruiz, Ana; or AnaRuiz or ruizana") == "_; or _ or _"
  expect hidden("Dr. Ana M. Ruíz", "Dr Ruiz2019 and Dr Who, M") == "Dr _2019 and Dr Who, M"
}

test "a name that's hyphenated, or isn't" {
  expect hidden("Xiaoming O'Brien", "Xiao-Ming met OBrien") == "_ met _"
  expect hidden("Ben García-López", "Lopez or Gar-\ncía") == "_ or _"
}

test "a name that's run together with other words, if a capital sets it off" {
  expect hidden("Ana Ruiz", "RuizEtAl2019, DrRuiz or #TeamRuiz and ARuiz_notes")
    == "_2019, _ or #_ and __notes"
  expect hidden("Sean McDonald", "DrMcDonald wrote") == "_ wrote"
  expect hidden("Ana Chen", "KitchenAid and DataAnalysis") == "KitchenAid and DataAnalysis"
}

test "initials beside a name go with it" {
  expect hidden("Ana Maria Ruiz", "A. M. Ruiz and Ruiz, A. in Table A") == "_ and _. in Table A"
}

test "all of an address with a name in it" {
  expect hidden("Ana Ruiz", "Ask aruiz@uni.example, not office@uni.example")
    == "Ask _, not office@uni.example"
  expect hidden("Ana Ruiz", "See https://uni.example/ruizlab or @aruiz") == "See _ or @_"
  expect hidden("Jun Li", "jli@uni.example, publications@uni.example")
    == "_, publications@uni.example"
}

test "a bare site, a file's name and a path are addresses too" {
  expect hidden("Ana Ruiz", "See ruizlab.org or aruiz_notes.pdf, not owls.org")
    == "See _ or _, not owls.org"
  expect hidden("Ana Ruiz", `In /home/aruiz/owls or C:\Users\aruiz`) == "In /_ or _"
  expect hidden("Jun Li", "A life/death line.It lies") == "A life/death line.It lies"
}

test "an alias is matched as a whole" {
  expect hidden("Ana Ruiz", "anita of the Owl Lab has an owl", ["Anita", "Owl Lab", ""])
    == "_ of the _ has an owl"
}

test "ordinary words that only resemble a name are left alone" {
  expect hidden("Ana Chen", "an a priori kitchen analysis") == "an a priori kitchen analysis"
  expect hidden("Will van Long", "Will says it will take long. Yours, will van long")
    == "_ says it will take long. Yours, _"
}

test "names in other scripts" {
  expect hidden("王 小明", "王教授和小明说") == "_教授和_说"
  expect hidden("김민수", "김민수님의 의견") == "_님의 의견"
  expect hidden("Ольга Иванова", "ИВАНОВА пишет") == "_ пишет"
}

test "a listed name is always found, unless it's one plain word" (name: Text) {
  all_words = words.split(name)
  if all_words.size == 1 and are_plain(name, all_words) { return }
  expect words.split(hidden(name, "({name})")).is_empty()
}

test "a part of a name that's listed without spaces, as its script is written" {
  expect hidden("王小明", "王教授和小明说") == "_教授和_说"
  expect hidden("アナ・ルイス", "ルイスさんの意見") == "_さんの意見"
}

// Five different characters of each script, from which names are made.
table Script | characters: Str {
  han        | "王欧小明伟"
  hangul     | "김남민수지"
  katakana   | "アナルイス"
}

data UnspacedName { family: Text, given: Text, listed: Text }

// Returns each name of the usual shapes, in each way that it may be listed.
fn unspaced_names() -> List<UnspacedName> {
  var all = List<UnspacedName>()
  for script in Script.all {
    characters = script.characters.char_list().map(c => "{c}")
    for (family_size, given_size) in [(1, 1), (1, 2), (2, 2)] {
      family = characters[..family_size].join("")
      given = characters[2..2 + given_size].join("")
      for between in ["", " ", "\u{3000}", "・", "·"] {
        if between.is_empty() and script == :katakana { continue }  // It always has a divider.
        for before in ["", "Dr ", "Jun Li "] {
          all.push(UnspacedName { family, given, listed: "{before}{family}{between}{given}" })
        }
      }
    }
  }

  all
}

test "the family and given names in a script without spaces, however they're listed" {
  for name in unspaced_names() {
    expect hidden(name.listed, "{name.family}教授和{name.given}说") == "_教授和_说"
  }
}

test "a syllable of a Korean given name is left in other words" {
  expect hidden("김 민수", "국민은 할 수 있다고 김 교수가") == "국민은 할 수 있다고 _ 교수가"
}

test "the first and last letters of a Thai name aren't a name" {
  expect hidden("สมชาย ใจดี", "ผลแสดงว่า") == "ผลแสดงว่า"
}

// A gap in a familiar word would show which characters the name has.
test "in a script without spaces, no piece of a name is cut that isn't a whole part of it" {
  name = each(
    "王欧 小明伟",
    "남궁 민수",
    "アナ ルイス",
    "がく ぎぐ",
    "สมชาย ใจดี",
    "ໜູ່ນາ ສຸກ",
    "သီတာ မာလာ",
    "ដារា សុខា",
  )
  characters = words.split(name).map(word => Text(name[word.span.start..word.span.end]))
  for one in characters {
    for other in characters + [""] {
      text = one + other
      is_part = name.words()
        .any(part => words.join(words.split(part)).key == words.join(words.split(text)).key)
      expect hidden(name, text) == if is_part { "_" } else { text }
    }
  }
}

test "a name with no capital to set it off, in a plural, a lab's name or a login" {
  expect hidden("Ana Ruiz", "the Ruizs, at RUIZLAB, or ask aruiz") == "the _, at _, or ask _"
  expect hidden("Xiao Ming Wang", "Thanks, Xiaoming") == "Thanks, _"
}

test "all of an address that has a short or a broken name in it" {
  expect hidden("Min Kim", "See https://kimlab.uni.example/people") == "See _"
  expect hidden("Xiaoming Wang", "Ask xiao-ming@uni.example") == "Ask _"
}

// Returns the ways that people work a name into one word.
fn compounds(given: Str, middle: Str, family: Str) -> List<Text> {
  var all: List<Text> = [given + middle, middle + family, given + family, family + given]
  for before in ["dr", "prof", "team"] { all.push(before + family) }
  for after in ["lab", "labs", "group", "team", "etal"] {
    all.append([family + after, given + family + after, "the{family}{after}"])
  }

  if family.size >= 4 {
    all.append([given[..1] + family, given[..1] + middle[..1] + family])
  }

  all
}

test "a name is cut from each usual compound, in any case, and with any address that it's in" (
  drawn: [Syllables; 3],
) {
  [given, middle, family] = drawn.map(part => made_up_word(part)) else panic("there are three")
  name = "{capitalized(given)} {capitalized(middle)} {capitalized(family)}"
  for compound in compounds(given, middle, family) {
    for typed in [compound, capitalized(compound), compound.upper_ascii()] {
      expect hidden(name, "Ask {typed} now") == "Ask _ now"
      expect hidden(name, "Ask {typed}@uni.example, https://uni.example/{typed}/x") == "Ask _"
    }
  }

  if family.size >= 4 {
    expect hidden(name, "The {capitalized(family)}s or {family.upper_ascii()}ES") == "The _ or _"
  }
}

test "ordinary words that begin or end like such a compound are left alone" {
  text =
    "This theta shall change along the haplogroup, as fetal chaos lies available. Thus we cross"
  name =
    each("Thi Ta", "Sam Hall", "Eva Chang", "Ana Long", "Ai Lo", "Chao Li", "Thu Tran", "Ed Ross")
  expect hidden(name, text) == text
}

test "initials go with a name when they're run together too" {
  expect hidden("Ana Maria Ruiz", "See Ruiz AM, Smith J. or AM Ruiz") == "See _, Smith J. or _"
}

test "initials go with a name on either side of it, in any style" {
  given = each("Ana", "Ana Maria", "Jean-Luc Émile", "Dr Ольга М.")
  initials = given.trim_prefix("Dr ").split_in(ascii_set(" -")).map(part => "{part.char_list()[0]}")
  between = each("", " ", ".", ". ", ".-")
  typed = initials.join(between)
  expect hidden(
    "{given} Ruiz",
    "See {typed} Ruiz or Ruiz {typed} or Ruiz ({typed}{between}R), on MRI",
  ) == "See _ or _ or _), on MRI"
}

test "a word that's only spelled like the initials stays" {
  expect hidden("Ana Smith", "Ask Smith. As noted") == "Ask _. As noted"
}

test "a Chinese sentence with a name and a unit in it isn't an address" {
  expect hidden("王 明", "王教授认为剂量0.5mg/kg太高") == "_教授认为剂量0.5mg/kg太高"
}

test "in a script without spaces, an address ends where the sentence goes on" {
  prose = each("请看这里", "こちらをみて", "여기를보세요", "ดูที่นี่")
  comma = each("", "，", "。")
  for (address, shown) in [
    ("owls.org", "owls.org"),
    ("office@uni.example", "office@uni.example"),
    ("aruiz@uni.example", "_"),
    ("王@uni.example", "_"),
    ("https://uni.example/王/paper", "_"),
  ] {
    expect hidden("Ana Ruiz", "Ruiz{prose}{comma}{address}{comma}{prose}", ["王"])
      == "_{prose}{comma}{shown}{comma}{prose}"
  }
}

test "a name is cut from an address that has a Chinese folder in it" {
  expect not hidden("Ana Ruiz", "https://uni.example/论文2019/ruizpc").contains("ruiz")
}

test "\"is a\" and \"et al.\" aren't names" {
  expect hidden("Isa Berg", "This is a good paper") == "This is a good paper"
  expect hidden("Omar Al-Farsi", "Smith et al. and al-Farsi") == "Smith et al. and _"
}

test "no name is spelled out by the commonest short words, alone or in pairs" {
  common = """
    a al all an and are as at be but by can do et for go has he if in is it me my no not of on or so
    the to up us was we
    """.words()
    .list()
  for one in common {
    for other in common + [""] {
      name = capitalized("{one}{other}")
      text = "{one} {other}"
      expect hidden("{name} Ruiz", text) == text
      if name.size > 1 { expect hidden("{name} Ruiz", name) == "_" }
    }
  }
}

test "an everyday word is still cut from a name or an alias of several words" {
  text = "rice, tom or the rice lab or long rice or ri-ce, but tom's rice"
  expect hidden("Tom Long Rice", text, ["Rice Lab"], everyday: ["rice", "tom"])
    == "_ or the _ or _ or _, but tom's rice"
}

test "an initial beside an everyday word only goes if the word does" {
  expect hidden("Ann Rice", "A rice plot by A Rice", everyday: ["rice"]) == "A rice plot by _"
}

test "an everyday word in another script" {
  expect hidden("이 민수", "국민이 말한 이민수", everyday: ["이"]) == "국민이 말한 _"
  expect hidden("Džep Ek", "džep or ǅep", everyday: ["džep"]) == "džep or _"
}

test "plain words are left by themselves, and common words only in a row" {
  expect hidden("Omar Le Test", "le x test") == "le x _"
  expect hidden("Testa Leda", "Test a x Le da") == "Test a x _"
}

// What may come just before a path's first slash.
table Opener | typed: Str {
  quote      | "(\""
  apostrophe | "'"
  curly      | "“"
  low        | "„"
  guillemet  | "»"
  backtick   | "`"
  colon      | ":"
  scheme     | "://"
  equals     | "="
  round      | "("
  square     | "["
  brace      | "\{"
  angle      | "<"
}

table Ending | typed: Str {
  script     | ".R"
  notebook   | ".Rmd"
  archive    | ".7z"
  two        | ".NO"
  three      | ".PDF"
  four       | ".DOCX"
  cyrillic   | ".РФ"
}

test "all of a path or a file's name is cut, just when a name is anywhere in it" (
  drawn: [Syllables; 2],
  opener: Opener,
  ending: Ending,
) {
  [before, after] = drawn.map(part => made_up_word(part)) else panic("there are two")
  for name in ["ruiz", "RUIZ", "owls"] {
    word = if name == "RUIZ" {
      "{before}{name}{after}".upper_ascii()
    } else {
      before + name + after
    }

    for address in ["dir{opener.typed}/{word}/data", "my_{word}_2{ending.typed}"] {
      for closing in ["", ".", "\"),"] {
        shown = if name == "owls" { address } else { "_" }
        expect hidden("Ana Ruiz", "See {address}{closing} now") == "See {shown}{closing} now"
      }
    }
  }
}

test "a path's slash may be outside its words, but not beyond a space" {
  expect hidden("Ana Ruiz", "In \"/.ruiza\" or ruizserver:/ now") == "In \"/._\" or _:/ now"
  expect hidden("Ana Ruiz", "So :/ ruizian :/ no") == "So :/ ruizian :/ no"
}

test "other slashes and dots don't make an address" {
  rest = each("/oats/maize", ")/oats", ".A", ".Run", ".Rmds", ".WHEAT", ".7", ".PDF-like", ". PDF")
  expect hidden("Tom Rice", "wheat-rice{rest}") == "wheat-_{rest}"
}

test "no name is spelled by a contraction's ending and the next word" (drawn: Syllables) {
  next = made_up_word(drawn)
  for ending in ["m", "s", "t", "d", "re", "ve", "ll"] {
    for apostrophe in ["'", "’"] {
      text = "so who{apostrophe}{ending} {next} then"
      for name in ["{ending}{next} Ruiz", "Who{ending}{next} Ruiz"] {
        for typed in [text, text.upper_ascii(), text.replace(" ", "\n")] {
          expect hidden(name, typed) == typed
        }
      }

      // Without the word before it, the ending is just a piece of the name.
      expect hidden("{ending}{next} Ruiz", "so {apostrophe}{ending} {next}") == "so {apostrophe}_"
    }
  }
}

test "no name is spelled by common words in a row, unless they're typed like one" {
  common =
    "a am an as at be do for has her i if in is it nor of on or so the this we".words().list()
  for one in common {
    for other in common {
      name = "{capitalized(one)}{other} Ruiz"
      for text in ["{capitalized(one)} {other}", "{capitalized(one)},\n{other}", "{one} {other}"] {
        expect hidden(name, text) == text
      }

      for rest in [" {capitalized(other)}", "-{other}", "-\n{other}", ".{other}@uni.example"] {
        expect hidden(name, capitalized(one) + rest) == "_"
      }
    }
  }
}

test hidden {
  "S. Park", "it's Park"                            => "it's _"
  "T. He", "isn't he"                               => "isn't he"
  "A. Tan", "At an angle"                           => "At an angle"
  "Jo Adams", "Adam's view"                         => "_ view"
  "Pat O'Reilly", "O'Re-\nilly"                     => "_"
  "Xiaoming Wang", "Xiao ming"                      => "_"
  "Toan Vu", "Tô an"                                => "_"
  "Levan Beridze", "Le van"                         => "_"
  "Dr Will Long", "Will long"                       => "_"
  "Will Long", "long, will"                         => "_"
  "Soyoung Park", "So young Park, or so young park" => "_, or _"
  "Sa'd al Din", "Sa’d al Din"                      => "_"
}

test "an alias that has a contraction's ending is still cut" {
  expect hidden("Ana Ruiz", "At King's College", [
    each("King’s College", "King‘s College", "Kings College"),
  ]) == "At _"
  expect hidden("Ana Ruiz", "van't Hoff", ["'t Hoff"]) == "van'_"
}
