import ./audience { Audience }
import ./bundle
import ./cuts { Cuts }
import ./syntax

fn report(text: Str, reader: Audience) -> Text {
  round = bundle.resolve(syntax.parse(text))
  render(View(round, reader, Cuts(round).for_reader(reader)))
}

const nested = """
  title: Sleep in Urban Owls
  editor: Edith Moreau
  reviewer: Ana Ruiz
  reviewer: Ben Okafor

  comment: ruiz-note
  from: Ana Ruiz
  audience: editors
  | Fraud?

  reply: okafor-1
  from: Ben Okafor
  audience: authors
  answers: ruiz-note
  quote: ruiz-note
  | Unlikely.
  |
  | But ask.

  comment: panel
  from: Edith Moreau
  audience: reviewers
  | Agreed?

  reply: decision
  from: Edith Moreau
  audience: authors
  answers: okafor-1
  quote: okafor-1
  quote: panel
  | Send the data.
  """

test "the editors see everything, with names and ids" {
  expect report(nested, :editors) == """
    Report for the editors
    Paper: Sleep in Urban Owls

    Comment ruiz-note by Ana Ruiz (Reviewer 1), for editors
        Fraud?

    Reply okafor-1 by Ben Okafor (Reviewer 2), for authors, answering ruiz-note
        > Comment ruiz-note by Ana Ruiz (Reviewer 1):
        > Fraud?
        Unlikely.

        But ask.

    Comment panel by Edith Moreau (Editor 1), for reviewers
        Agreed?

    Reply decision by Edith Moreau (Editor 1), for authors, answering okafor-1
        > Reply okafor-1 by Ben Okafor (Reviewer 2):
        > > Comment ruiz-note by Ana Ruiz (Reviewer 1):
        > > Fraud?
        > Unlikely.
        >
        > But ask.
        > Comment panel by Edith Moreau (Editor 1):
        > Agreed?
        Send the data.

    """
}

test "the authors get labels, and no confidential quote at any depth" {
  expect report(nested, :authors) == """
    Report for the authors
    Paper: Sleep in Urban Owls

    Reply #1 by Reviewer 2, for authors, answering [withheld]
        > [quote withheld]
        Unlikely.

        But ask.

    Reply #2 by Editor 1, for authors, answering #1
        > Reply #1 by Reviewer 2:
        > > [quote withheld]
        > Unlikely.
        >
        > But ask.
        > [quote withheld]
        Send the data.

    """
}

test "the reviewers get their own comments, but not the editors'" {
  text = report(nested, :reviewers)
  expect text.contains("> Comment #2 by Editor 1:\n    > Agreed?")
  expect not text.contains("Fraud") and not text.contains("Ruiz")
}

test "an empty report says so" {
  expect report("", :authors) == "Report for the authors\n\nThere is nothing to show.\n"
}

test "a long chain in which each entry quotes the last one twice stays small" {
  var text = "editor: Ed\ncomment: c0\nfrom: Ed\naudience: authors\n| Root\n"
  for at in 1..100 {
    text.add("comment: c{at}\nfrom: Ed\naudience: authors\nquote: c{at - 1}\nquote: c{at - 1}\n")
  }

  rendered = report(text, :authors)
  expect rendered.count("Root") == 11 and rendered.lines().size < 2500
  expect rendered.contains("> [Comment #1 by Editor 1, as quoted above]")
  expect rendered.contains("> [see Comment #1 by Editor 1]")
}
