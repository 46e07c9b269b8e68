# Reviews

## 2027-01-06, at 4d243a8
I read all the code and its claims, and ran the built program on:
- subjects, with links, pastes, names and rulings. 2,000 shuffled threads matched a separate model.
- names in 14 styles and scripts, ordinary text that resembles them, and pastes that are wrapped,
  hyphenated or copied out of a report.
- every assigned Unicode character, and 6,000 random bundles of odd text. Nothing panicked.
- a bundle that's empty, doubled, cut at every byte, piped or linked; a report as the bundle; a report's
  file that's a link or the bundle itself; and six exports at once. All were handled well.
- 20,000 entries with the same text, 200 that each quote all the earlier ones, and a line of 3.5 MB.
  Each took under a second.

### Bugs, worst first
Each input was run as `export b.txt out`, and exited with 0.

**1. A confidential comment reaches the authors if it's pasted from the reviewers' report, and has a cut
in it.**

    reviewer: Ana Ruiz
    reviewer: Tom Berg
    comment: c1
    from: Ana Ruiz
    audience: reviewers
    | Between us, I think Tom is right: they faked it.
    reply: r2
    from: Tom Berg
    audience: authors
    answers: c1
    | Between us, I think [withheld] is right: they faked it.

- Right: r2's text is cut for the authors, and the editor is told. It's an exact copy of all ten words of
  c1 as reviewers.txt shows them, and SPEC.md says that text "pasted in word for word" never gets out.
  README.md's six words in a row only miss it because of the program's own marker.
- Got: authors.txt has the whole line, and the editor has no row for a paste. In a longer text, up to five
  words beside each marker can get out. "They faked it, as Tom and I both said at the meeting", copied
  the same way, gives the authors "They faked it, as [withheld] [withheld]."

**2. Contractions are cut as a reviewer's name, and the gaps spell the name out.**

    reviewer: Jun Ma
    reviewer: Wei Tan
    review: r1
    from: Jun Ma
    audience: authors
    | I'm a statistician, and this isn't an easy paper.

- Right: the sentence as it is. It has no name, and no word that's spelled like one, so it should reach its
  audience (NOTES.md, rule 5). Commit c080f92 calls the same thing a bug for "is a" and Isa.
- Got: `I'[withheld] statistician, and this isn'[withheld] easy paper.` The authors can fill in "m a" and
  "t an". The editor's rows say `"m a" in r1, which names a reviewer`. `everyday: ma` doesn't put it back,
  so each entry needs a `keep:`. The same happens to "it's now" for Snow, "5 L in" for Lin, "As a result"
  for Asa and "In a word" for Ina.

**3. A line break inside a word hides a paste, if there's no hyphen.** Text that's wrapped at a fixed
column is like this.

    editor: Ed Moreau
    reviewer: Ana Ruiz
    comment: c1
    from: Ana Ruiz
    audience: editors
    | I suspect the data were fabricated.
    comment: d
    from: Ed Moreau
    audience: authors
    | I suspect the data were fabri
    | cated.

- Right: d's text is cut, as it is with "fabri-". README.md says that "line breaks make no difference, even
  inside a word".
- Got: authors.txt has both lines, and the editor has no row for a paste. A copy of the words of
  `withhold: Oslo sleep laboratory` gets out the same way, when it's broken after "labo".

**4. The paper's title is cut as a paste, if the entries hyphenate it and the `title:` line doesn't.**

    title: Long term effects of street light on urban owls
    editor: Ed Moreau
    reviewer: Ana Ruiz
    comment: c1
    from: Ana Ruiz
    audience: editors
    | On Long-term effects of street light on urban owls: weak.
    comment: d
    from: Ed Moreau
    audience: authors
    | Your paper, Long-term effects of street light on urban owls, is accepted.

- Right: d as it is. Punctuation makes no difference (README.md), and a passage within the title "never
  counts as pasted" (NOTES.md).
- Got: `Your paper, [withheld] urban owls, is accepted.`, with a row that says it was pasted from c1. A
  `withhold:` that has those words cuts them from other entries too. And a public review's "long term"
  sentence is cut from a public answer, if that and a confidential answer to the review both write
  "long-term".

### Known gaps, for the owner to decide
README.md or NOTES.md allows each of these. I saw each happen, and each could hurt someone.

Confidential words that get out, with no row to say so:
1. **A `withhold:` of one or two words doesn't follow a paste.** With `withhold: Oslo`, an answer that
   pastes "In my Oslo lab the owls slept much longer", or types the subject again, gives the authors
   "Oslo". README.md says so, but rule 10 in NOTES.md promises "in place, quoted or pasted". And
   `withhold: Oslo University` misses "Oslo Univer-/sity" across two lines of its own entry.
2. **A confidential subject gets out if it's typed again with or without "Re:".** "Suspected fraud" passes
   as "Re: Suspected fraud", since it's two words. "Re: Possible data fabrication" passes as "Possible data
   fabrication", since the "Re:" counts as a word. A text of two words, "Obvious fraud.", passes too.
3. **Short remarks around a quote pass.** A note has "This is a lie.", a `quote:`, and "They faked the
   tags." If it's copied whole from editors.txt, with the quote's text, the authors get all of it.
4. **A note that answers its writer's own review protects nothing that they share.** If "I suspect the data
   were fabricated" is in both by mistake, the authors get it.
5. **A paste passes if it needs both ways of splitting,** as "Their so-called data were fabricated" does
   when it's copied as "Their so called data were fabri-/cated".

Names that get out:

6. **Usual spellings pass unlisted:** "Mueller" for Müller, "Soeren" for Søren, and a name with a particle
   joined on in a script that has no capitals, such as "शर्माजी" for शर्मा or "والحسن" for الحسن.
7. **Parts pass unlisted.** For Ana Ruiz, "Ana M. Ruiz" leaves the "M.", though README.md says "any initials
   beside them". 佐々木健, listed in one piece, leaves "[withheld]々木さん". An address that wraps leaves
   its first line, "https://uni.example/".
8. **A gap can name its reviewer.** For Ana Park, the authors read "Dear Kim [withheld]", and the editor's
   row has no warning.
9. **`keep: Ana Ruiz` is accepted for Ana Ruiz García,** and shows the name that she may go by. Both words
   are listed.

Other surprises:

10. **A public subject is lost if two answers type it as mail does.** A note to the editors and an author's
    reply both answer "Sample size", each with `subject: Re: Sample size`. The authors get "Subject:
    [withheld]", and "Re: [withheld]" down that thread. The editor is told.
11. **"Subject: Re: [withheld]" has no row of its own** (open question 1 in NOTES.md).
12. **A refused export leaves the last export's reports in the folder,** where they could be sent by mistake.
