# Reviews

## 2027-01-06, at 4d243a8
I read all the code and its claims, and ran the built program on:
- subjects, with links, pastes, names and rulings. 2,000 shuffled threads matched a separate model.
- names in 14 styles and scripts, ordinary text that resembles them, and pastes that are wrapped,
  hyphenated or copied out of a report.
- every assigned Unicode character, and 6,000 random bundles of odd text. Nothing panicked.
- a bundle that's empty, doubled, cut at every byte, piped or linked; a report as the bundle; a report's
  file that's a link or the bundle itself; and six exports at once. All were handled well.
- 20,000 entries with the same text, 200 that each quote all the earlier ones, and a line of 3.5 MB.
  Each took under a second.

### Bugs, worst first
Each input was run as `export b.txt out`, and exited with 0.

**1. A confidential comment reaches the authors if it's pasted from the reviewers' report, and has a cut
in it.**

    reviewer: Ana Ruiz
    reviewer: Tom Berg
    comment: c1
    from: Ana Ruiz
    audience: reviewers
    | Between us, I think Tom is right: they faked it.
    reply: r2
    from: Tom Berg
    audience: authors
    answers: c1
    | Between us, I think [withheld] is right: they faked it.

- Right: r2's text is cut for the authors, and the editor is told. It's an exact copy of all ten words of
  c1 as reviewers.txt shows them, and SPEC.md says that text "pasted in word for word" never gets out.
  README.md's six words in a row only miss it because of the program's own marker.
- Got: authors.txt has the whole line, and the editor has no row for a paste. In a longer text, up to five
  words beside each marker can get out. "They faked it, as Tom and I both said at the meeting", copied
  the same way, gives the authors "They faked it, as [withheld] [withheld]."

**2. Contractions are cut as a reviewer's name, and the gaps spell the name out.**

    reviewer: Jun Ma
    reviewer: Wei Tan
    review: r1
    from: Jun Ma
    audience: authors
    | I'm a statistician, and this isn't an easy paper.

- Right: the sentence as it is. It has no name, and no word that's spelled like one, so it should reach its
  audience (NOTES.md, rule 5). Commit c080f92 calls the same thing a bug for "is a" and Isa.
- Got: `I'[withheld] statistician, and this isn'[withheld] easy paper.` The authors can fill in "m a" and
  "t an". The editor's rows say `"m a" in r1, which names a reviewer`. `everyday: ma` doesn't put it back,
  so each entry needs a `keep:`. The same happens to "it's now" for Snow, "5 L in" for Lin, "As a result"
  for Asa and "In a word" for Ina.

**3. A line break inside a word hides a paste, if there's no hyphen.** Text that's wrapped at a fixed
column is like this.

    editor: Ed Moreau
    reviewer: Ana Ruiz
    comment: c1
    from: Ana Ruiz
    audience: editors
    | I suspect the data were fabricated.
    comment: d
    from: Ed Moreau
    audience: authors
    | I suspect the data were fabri
    | cated.

- Right: d's text is cut, as it is with "fabri-". README.md says that "line breaks make no difference, even
  inside a word".
- Got: authors.txt has both lines, and the editor has no row for a paste. A copy of the words of
  `withhold: Oslo sleep laboratory` gets out the same way, when it's broken after "labo".

**4. The paper's title is cut as a paste, if the entries hyphenate it and the `title:` line doesn't.**

    title: Long term effects of street light on urban owls
    editor: Ed Moreau
    reviewer: Ana Ruiz
    comment: c1
    from: Ana Ruiz
    audience: editors
    | On Long-term effects of street light on urban owls: weak.
    comment: d
    from: Ed Moreau
    audience: authors
    | Your paper, Long-term effects of street light on urban owls, is accepted.

- Right: d as it is. Punctuation makes no difference (README.md), and a passage within the title "never
  counts as pasted" (NOTES.md).
- Got: `Your paper, [withheld] urban owls, is accepted.`, with a row that says it was pasted from c1. A
  `withhold:` that has those words cuts them from other entries too. And a public review's "long term"
  sentence is cut from a public answer, if that and a confidential answer to the review both write
  "long-term".

### Known gaps, for the owner to decide
README.md or NOTES.md allows each of these. I saw each happen, and each could hurt someone.

Confidential words that get out, with no row to say so:
1. **A `withhold:` of one or two words doesn't follow a paste.** With `withhold: Oslo`, an answer that
   pastes "In my Oslo lab the owls slept much longer", or types the subject again, gives the authors
   "Oslo". README.md says so, but rule 10 in NOTES.md promises "in place, quoted or pasted". And
   `withhold: Oslo University` misses "Oslo Univer-/sity" across two lines of its own entry.
2. **A confidential subject gets out if it's typed again with or without "Re:".** "Suspected fraud" passes
   as "Re: Suspected fraud", since it's two words. "Re: Possible data fabrication" passes as "Possible data
   fabrication", since the "Re:" counts as a word. A text of two words, "Obvious fraud.", passes too.
3. **Short remarks around a quote pass.** A note has "This is a lie.", a `quote:`, and "They faked the
   tags." If it's copied whole from editors.txt, with the quote's text, the authors get all of it.
4. **A note that answers its writer's own review protects nothing that they share.** If "I suspect the data
   were fabricated" is in both by mistake, the authors get it.
5. **A paste passes if it needs both ways of splitting,** as "Their so-called data were fabricated" does
   when it's copied as "Their so called data were fabri-/cated".

Names that get out:

6. **Usual spellings pass unlisted:** "Mueller" for Müller, "Soeren" for Søren, and a name with a particle
   joined on in a script that has no capitals, such as "शर्माजी" for शर्मा or "والحسن" for الحسن.
7. **Parts pass unlisted.** For Ana Ruiz, "Ana M. Ruiz" leaves the "M.", though README.md says "any initials
   beside them". 佐々木健, listed in one piece, leaves "[withheld]々木さん". An address that wraps leaves
   its first line, "https://uni.example/".
8. **A gap can name its reviewer.** For Ana Park, the authors read "Dear Kim [withheld]", and the editor's
   row has no warning.
9. **`keep: Ana Ruiz` is accepted for Ana Ruiz García,** and shows the name that she may go by. Both words
   are listed.

Other surprises:

10. **A public subject is lost if two answers type it as mail does.** A note to the editors and an author's
    reply both answer "Sample size", each with `subject: Re: Sample size`. The authors get "Subject:
    [withheld]", and "Re: [withheld]" down that thread. The editor is told.
11. **"Subject: Re: [withheld]" has no row of its own** (open question 1 in NOTES.md).
12. **A refused export leaves the last export's reports in the folder,** where they could be sent by mistake.

## 2027-01-06, a second look, at ac2375e
The code is as it was for the review above, whose findings aren't repeated here. I read the code and its
claims, and ran the built program on:
- names in paths, file names, links and code; initials in ordinary sentences; and names that are listed
  with titles or initials.
- pastes of lists, ratings and forms, and shared text that isn't a paste, such as links and stock phrases.
- 3,000 shuffled rounds with overlapping passages, answers, titles, `public:` and `withhold:`, against a
  separate model. Nothing leaked. It cut too much 14 times, always from the words of a short confidential
  answer, as in bug 3.
- 2,000 bundles with random links and audiences, CR LF and byte order marks. Every loop, broken reference
  and bad audience had the right line, and stopped the export.
- all those 5,000 again, with the program from before subjects (59fcc89). Its answers and reports were the same.
- a folder that's a file, a report's file that's a folder, and a write that fails. Each exited with 2.
- a thread of 300 mails that each paste all the earlier ones (9.6 MB), 1,000 reviewers, a million zeros, and
  a long Chinese paste. Each took under 3 seconds. A thread in which each answer pastes the one before took
  0.4 seconds for 5,000 answers, and 21 seconds for 50,000, which is more than a real round has.

### Bugs, worst first
Each input was run as `export b.txt out`, and exited with 0.

**1. A reviewer's name reaches the authors, unlisted, in common kinds of path and file name.**

    reviewer: Ana Ruiz
    review: r1
    from: Ana Ruiz
    audience: authors
    | Your code fails at setwd("/home/ruiza/oslo"), and in C:/Users/ruiza/owls too.
    | See anaruizcheck.R and Ruiz_Oslo_notes.PDF for more.

- Right: all four are cut whole, as `/home/ruiza/oslo` by itself, `C:\Users\ruiza\owls`, `anaruizcheck.py`
  and `Ruiz_Oslo_notes.pdf` are. README.md says that names are cut "with the rest of an address that they're
  in", and NOTES.md says that "a file's name or a path" is an address.
- Got: authors.txt has the first three as they were typed, and `[withheld]_Oslo_notes.PDF`. The editor has
  one row, for that last "Ruiz", and no listed words. These pass unlisted too: `ruizcheck.Rmd`,
  `anaruizreview.PDF`, `ruiznotes.7z`, `file:///home/ruiza/owls`, `http://ruizserver:8080/owls` and
  `THERUIZPROJECT.ORG`.

**2. A confidential verdict gets out of an exact paste, if it's a symbol at either end.**

    editor: Ed Moreau
    reviewer: Ana Ruiz
    comment: c1
    from: Ana Ruiz
    audience: editors
    | My confidential rating of this paper: ★☆☆☆☆
    comment: d
    from: Ed Moreau
    audience: authors
    | My confidential rating of this paper: ★☆☆☆☆

- Right: the rating is cut with the rest. All of c1 was "pasted in word for word" (SPEC.md), and the stars
  aren't punctuation, but the thing that c1 says.
- Got: `[withheld]: ★☆☆☆☆`, while the editor's row says that the paste was withheld. No ruling mends it:
  `withhold: ★☆☆☆☆` is refused, and `withhold: paper: ★☆☆☆☆` is accepted and recorded, but leaves the stars.
  A closing "👎" or "--", and an opening "❌" or "☒", get out the same way.

**3. A review's own words are cut as a paste from an entry that shares only four words with it.**

    reviewer: Ana Ruiz
    reviewer: Tom Berg
    review: r1
    from: Ana Ruiz
    audience: authors
    | The work is sound, so accept with minor revisions.
    reply: c1
    from: Ana Ruiz
    audience: editors
    answers: r1
    | Accept with minor revisions.
    comment: c2
    from: Tom Berg
    audience: editors
    | We seldom accept with minor revisions in round one.

- Right: r1 as it is. c1 answers r1, which is README.md's way "to release public words", and four of c2's
  nine words aren't a passage of it. With either c1 or c2 taken out, r1 isn't cut.
- Got: `The work is sound, so [withheld].`, with a row that says "pasted from comment c2".

**4. "I", "A" or "P" is cut as an initial, even from the next paragraph.**

    reviewer: Ivan Petrov
    review: r1
    from: Ivan Petrov
    audience: authors
    | Unlike Petrov, I doubt it. See Petrov.
    |
    | P < 0.05 is not enough.

- Right: "Petrov" is cut twice, and the second paragraph is left as it is. Its "P" isn't an initial beside a
  name, so it should reach its audience (NOTES.md, rule 5). The "I" is a pronoun, though an owner could
  fairly want that cut here.
- Got: one line, `Unlike [withheld] doubt it. See [withheld] < 0.05 is not enough.` The authors can fill in
  "I" and "P", which are his initials. `everyday: i` and `keep: I doubt it` don't put the "I" back. The letter
  needn't even belong to the name: "Unlike Ruiz, I doubt it" loses its "I" if another reviewer is Ivo Lund.

### Known gaps, for the owner to decide
README.md or NOTES.md allows each of these, or doesn't rule it out. I saw each happen.

Confidential words that get out, with no row for a paste:
1. **A list of short points passes whole if its numbers are lost in the copy.** "1. Data look faked /
   2. Author is dishonest / 3. Call their dean" reaches the authors when it's pasted with "-" for each number.
   So do short lines that a mail program quotes with "AR> ".
2. **A greeting takes away a short note's protection.** If the note is "Dear Ed, / The data are fabricated. /
   Ana", an answer can paste "The data are fabricated."

Names that get out:

3. **A title that the program doesn't know counts as an end of the name.** `keep: Ana Ruiz` is accepted for
   "Assoc. Prof. Ana Ruiz", "Dra. Ana Ruiz" and "Ana Ruiz, MD", and shows her whole name, with both words
   listed. For the last two, "A.R." passes unlisted, and for "Dra." so does "aruiz". README.md asks for "a
   person's name and nothing else", but nothing warns of it.
4. **A gap in the authors' words has no warning if the editor repeats them.** The authors suggest three
   reviewers, and read "You suggested Berg, [withheld] or Lund."
5. **A family name of one character is cut from inside other words, and the gaps spell it.** For 이민준, the
   authors read "[withheld] 논문은 데[withheld]터가 부족하고 차[withheld]가 없습니다".
6. **An alias with no words, such as `alias: 🦉`, is accepted,** and is neither cut nor listed.

Public words that are lost, with a row:

7. **The start of a link makes a paste.** If a note to the editors has `https://doi.org/10.1016/j.cub.2019.01.002`,
   a review that cites another paper gives "Please cite [withheld].anbehav.2020.05.011".
8. **So does an ordinary Japanese ending.** If any note ends in "ではありません" (is not), a review's "この結果は有意ではありません"
   (this result isn't significant) becomes "この結果は有意[withheld]", which has lost its "not".
9. **A confidential subject that's a common term is cut from unrelated entries, and the gap gives it away.**
   With `subject: Conflict of interest`, the authors read their own "We have no [withheld] to declare".
   `subject: H5N1` counts as four words, so a review loses its "H5N1".
10. **A short name takes unrelated links with it.** For Wei Li, `https://link.springer.com/article/1` is cut
    whole. `everyday: link` doesn't help, so each entry needs a `keep:`.
11. **Some words can't be kept.** For a reviewer who's listed as "T. He", "The" is cut despite `everyday: the`
    and `keep: The data`. For Li Li, `keep: Li ion` is refused.

Other surprises:

12. **An export replaces a reviewers.txt that isn't a report,** such as the editor's own list of reviewers,
    with no warning.
13. **The editor's rows multiply.** If 30 entries each withhold the same signature of three words, there are
    1,800 rows for the 30 cuts. With 1,000 entries, editors.txt is 135 MB.
