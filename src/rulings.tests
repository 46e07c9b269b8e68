import ./bundle
import ./reports { Reports }
import ./syntax

const people = "editor: Edith Moreau\nreviewer: Ana Ruiz\n"

// An entry whose `rest` is its lines after the audience. The first entry's begins on line 6.
fn entry(id: Str, audience: Str, rest: Str) -> Text {
  "comment: {id}\nfrom: Edith Moreau\naudience: {audience}\n{rest}\n"
}

fn reports_of(text: Str) -> Reports { Reports(bundle.resolve(syntax.parse(text))) }

fn problems(text: Str) -> List<Text> {
  _ = reports_of(text) catch refused {
    return refused.problems.map(problem => "{problem.line}: {problem.message}")
  }

  []
}

fn places(typed: Str, text: Str) -> Text {
  place([DraftRuling { line: 1, verb: :keep, typed }], text)[0].places
    .map(span => Text(text[span.start..span.end]))
    .join("|")
}

test places {
  "my lab", "In MY\nláb, my-lab and my laboratory" => "MY\nláb|my-lab"
  "(my, lab)", "my lab"                            => "my lab"
  "ha ha", "ha ha, ha"                             => "ha ha|ha, ha"
  "reanalysis", "a re-analysis"                    => ""
  "my lab today", "my lab"                         => ""
  "实验室", "我的实验室很小"                       => "实验室"
}

test "a ruling needs words, and a place in its entry's own text" {
  verb = each(Verb.all).name
  quoted = entry("c2", "editors", "| My lab.")
  expect problems(people + entry("c1", "editors", "{verb}: {each("", "...")}\n| My lab."))
    == ["6: \"{verb}:\" needs at least one word"]
  expect problems(people + entry("c1", "editors", "{verb}: my lab\nquote: c2\n| A lab.") + quoted)
    == ["6: \"my lab\" isn't in the text that this line rules on"]
}

test "a ruling goes wherever \"from:\" may" {
  verb = each(Verb.all).name
  other = entry("c2", "editors", "")
  expect problems("{people}comment: c1\n{verb}: lab\nfrom: Ana Ruiz\naudience: editors\n| lab")
    == []
  expect problems(
    people + entry("c1", "editors", "{each("| lab", "quote: c2")}\n{verb}: lab\n| lab") + other
  ) == ["7: \"{verb}:\" comes after the entry's text (is a heading missing?)"]
}

test "only \"keep:\" rules on the title, and only if that has its words" {
  verb = each("withhold", "public")
  expect problems("title: Owls\n{verb}: owls")
    == ["2: \"{verb}:\" has to be inside a review, a comment or a reply"]
  expect problems("keep: owls\ntitle: Owls") == []
  expect problems("keep: owls\n{each("", "title: Bats")}")
    == ["1: \"owls\" isn't in the text that this line rules on"]
}

test "an entry for the authors has nothing to make public" {
  expect problems(people + entry("c1", "authors", "public: fine\n| Fine."))
    == ["6: \"public:\" belongs in the confidential entry, not in one for authors"]
}

test "a ruling's problem is reported along with its entry's" {
  expect problems(people + entry("c1", "panel", "keep: gone\n| Fine.")).size == 2
}

test "the editors alone get the record, with each line where a place begins" {
  reports = reports_of(
    "{people}keep: OWLS\ntitle: Owls, owls\n"
      + entry("c1", "reviewers", "public: Two,  nests\nkeep: one\n| One, one, two\n| nests. One.")
  )
  expect reports.notices.ends_with("""
    which is for reviewers

    Rulings:
      line 3: keep "OWLS" in the title, at line 4
      line 8: public "Two,  nests" in c1, at line 10
      line 9: keep "one" in c1, at lines 10, 11

    """)
  expect reports.editors.ends_with(reports.notices)
  for report in [reports.reviewers, reports.authors] {
    expect not report.contains("Rulings") and not report.contains("OWLS")
  }
}
