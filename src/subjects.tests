import ./audience { Audience }
import ./bundle
import ./reports { Reports }
import ./syntax

// An entry whose `rest` is its lines after the audience. The first entry's begins on line 6.
fn entry(id: Str, audience: Audience, rest: Str) -> Text {
  "comment: {id}\nfrom: Kim Park\naudience: {audience.name}\n{rest}\n"
}

fn reports_of(entries: Str) -> Reports {
  Reports(bundle.resolve(syntax.parse("reviewer: Ana Ruiz\nauthor: Kim Park\n{entries}")))
}

// Returns the rows for the words that are cut for the authors.
fn cut_rows(entries: Str) -> List<Text> {
  notices = reports_of(entries).notices
  (_, some(rest)) = notices.cut_text("Withheld from the authors:\n") else return []
  rest.cut_text("\n\n").0.lines().filter(row => row.has('"')).map(row => Text(row.trim()))
}

test "a name in a subject is cut apart from one in the text, and the editor is warned" {
  reason = "which names a reviewer. WARNING: the authors wrote this and can tell what's missing, "
    + "so reword it before sending"
  expect cut_rows(entry("c1", :authors, "subject: For Ana\n| Ruiz is right."))
    == ["line 6: \"Ana\" in c1, {reason}", "line 7: \"Ruiz\" in c1, {reason}"]
}

test "a part of a name can be kept in a subject, but only in the ruling's own places" {
  expect cut_rows(entry("c1", :authors, "subject: Ruiz owls\nkeep: Ruiz owls\n| Ruiz says so."))
      .map(row => row.cut(':').0)
    == ["line 8"]
  expect cut_rows(entry("c1", :authors, "subject: Ruiz owls\nkeep: Ruiz says\n| Ruiz says so."))
      .map(row => row.cut(':').0)
    == ["line 6"]
}

test "words that are withheld from a subject are cut from every subject and text" {
  ruled = entry("c1", :editors, "subject: Our re-analysis failed\nwithhold: our re analysis failed")
  other = entry("c2", :authors, "subject: So our reanalysis failed\n| Our re analysis failed.")
  expect cut_rows(ruled + other).filter(row => not row.contains("pasted")) == [
    "line 11: \"our reanalysis failed\" in c2, withheld by line 7",
    "line 12: \"Our re analysis failed\" in c2, withheld by line 7",
  ]
}
