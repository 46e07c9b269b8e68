# Notes

## Rules that must always hold
1. Nobody's report holds an entry that wasn't meant for them, even as a quote inside a quote, or as a subject that a reply takes.
2. Confidential words that were pasted into a wider entry, from or into a subject or a text, don't reach the wider audience, unless the editor rules that they're public. That goes for a paste from the reviewers' report too, when enough words remain to make a passage.
3. The authors never see a reviewer's name, in an attribution or anywhere else. Ordinary English that only spells one by chance, as "I'm a" does, doesn't count. Nor does a plain or `everyday:` word in lower case, or a part of a name that the editor keeps, but rule 4 covers those.
4. A word of a reviewer's name or alias, or an `everyday:` word, never reaches the reviewers or the authors in the title, a subject or a text, unless the editor's list gives its line. Only the editors see that list, and it changes nothing in the other reports.
5. If an entry's audience is missing or unknown, nothing is exported.
6. Every broken reference and reply loop is reported with its line.
7. The editor is told of everything that was withheld, and everything else reaches its audience.
8. A `withhold:` keeps its places from the reviewers and the authors, whatever other rulings say. One of three words or more also cuts its passages wherever they're pasted, unless they're within the title. One of one or two words cuts only its places, and quotes and taken subjects that show them.
9. Only an `everyday:`, `keep:` or `public:` line puts a word back. A ruling frees nothing but its own words, and never a reviewer's whole name or a withheld entry. Only the editors see the rulings.
10. However long a thread is, it never gains a second "Re: ".
11. An answer that types its thread's confidential subject again shows no more of it than one that takes it, apart from the exceptions for pastes and a `withhold:` of one or two words. With `withhold: Oslo`, those who may read the first entry get "Oslo" from an answer that types its subject, but not from one that takes it.

## Other rules
These are the rules that neither SPEC.md nor README.md gives.

### Reading a bundle
- A bundle is UTF-8, with LF or CR LF. Any other control character but a tab is a problem.
- Names in `from:` ignore case. Ids, keys and audiences don't.
- A loop may be made of answers, quotes or both, and each of its links is reported.
- A `subject:` that's only punctuation isn't empty.
- An `everyday:` line with no word or several is a problem. Words are counted as in text, so "cross-validation" is two, and so are two Chinese characters. The word needn't occur.
- A run of digits is a word of its own, and so is each character of Chinese, Japanese, Korean, Thai, Lao, Khmer or Burmese.

### Reports
- Labels are numbered in the order that people are listed. Entries keep the bundle's order, and each blind report numbers its own from 1.
- Nobody's report has their own entries to a narrower audience, so an author's note to the editors isn't in the authors' report.
- A withheld quote is withheld whole, even if it quotes something public.
- An entry shows each entry that it quotes once, to ten layers deep. Beyond that it points to the entry, which is in the same report.
- A cut name becomes "[withheld]" and never a label, since "Reviewer 1 et al. (2019)" would unmask its writer.

### Pastes
- The bundle's order doesn't decide which of two matching passages is the original. So a sentence that a reviewer put in both a review and an unrelated note to the editors is withheld from the review, and the editor is told.
- Pastes are looked for twice: with punctuation ending a word, and with words such as "don't", or one that's hyphenated at a line's end, made whole.
- A passage that runs on past the paper's title is cut whole.
- Whether words are within the title depends on the kind of cut. A paste has to be within it both ways, so it needs the title's own hyphens. Withheld words may also have a space or nothing for a hyphen of the title. So may a subject that's typed again, which may also have a hyphen where the title has a space or nothing.
- For a paste from the reviewers' report, the title, linked entries and `public:` places count in the form that the reviewers see too. A place takes in all of a marker that it touches. But that form never frees a passage that a confidential entry typed with "[withheld]" in it.
- If an entry for the authors has a paste that only the reviewers get, the form in which they see it there also counts as its original's own.

### Names
- The editors' and authors' names aren't cut from text, unless a reviewer shares them.
- A Chinese, Japanese or Korean name that's listed in one piece is divided in the middle, with the smaller half as the family name.
- A word is cut whole if a capital inside it sets off a name, as in "RuizEtAl" or "DrRuiz". So "LiCl" is cut if a reviewer is called Li.
- So is a name with "dr", "prof" or "team" before it, or "lab", "labs", "group", "team" or "etal" after it, and two or three words of a name written as one. A name of four letters or more is also cut from a plural that has a capital, and, unless it's a plain word, from a login such as "aruiz".
- Each ä, ö, ø, ü or å of a name may be spelled out or not by itself, so "sorenmueller" is cut for Søren Müller. But pastes, `everyday:` lines and rulings' places gain no match, so `keep: Müller` doesn't keep "Mueller".

### Addresses
- Inside an address, a name of under four letters only counts in one of the compounds above, or with at most two more letters.
- In a script without spaces, only the stretch with the name is cut, but the whole run up to a space counts as the address for `everyday:` and for the list.
- Before a path's slash, any quotation mark counts, even a closing one, an apostrophe or a backtick, and so does "<". A file's ending may be followed by punctuation, but not by another word.

### Ordinary words
- A part of a name that's one of the built-in plain words, such as "will" or "long", is only cut when it isn't in lower case, or is inside the whole name or an address.
- Common words in a row don't spell a part of a name in lower case either ("nor a" for Nora), but there they still spell a whole name of several words. Words with a hyphen or no space between them aren't in a row, so "In-a" is cut for Ina.
- Words are typed as they're listed if a name or an alias has them in a row, whatever their case and punctuation. "King's" is one word for that. Words that begin with a contraction's ending have to match exactly, so "isn't he" is left for T. He.
- A contraction's ending still joins the word before it, so "Adam's" is cut for Adams, and "I'm" for Im.
- An initial or a title beside an `everyday:` word doesn't make it a name of several words. So "A rice plot" and "dr rice" are left for Ann Rice, and listed.

### Subjects
- A taken subject goes by the audience of the entry that has the `subject:` line. So it's shown even if it came down through a withheld entry, and is withheld even if a `public:` has its words.
- A taken subject adds no row or line to the editor's lists. The rulings of the entry that takes it find no place in it.
- Whether a subject begins with "Re:" goes by what the reader sees. If its own "Re:" is cut, an answer gets one, so that nothing depends on what's hidden.
- A "Re:" that's typed in a `subject:` line is left as it is, and counts as one of its words. So a confidential "Re: Sample size" is a passage, and is cut where a wider entry types it too, but not where one takes it.
- When a subject is typed again, any number of leading "Re:" are left out, in any case. It goes by the narrowest entry above that has it, and then by the first. Punctuation around its words stays, as with any paste. One of six words or more is cut a passage at a time, so the title or a `public:` may free a part of it.
- No name, alias or initials run from a subject into the text. What's on each side is cut, kept or listed by itself.

### Rulings
- A ruling's places may overlap, or run across a `quote:` line.
- Withheld words are looked for in other text both ways, as pastes are, and both as the ruling types them and as each place does.
- A `withhold:` cuts its places even if the title has the same words. It never cuts the title.
- A `keep:` doesn't lift a cut that has a reviewer's whole name, however it's joined or broken: "AnaRuiz", "ruizana@uni.example", or "Xiao-Ming Wang" for Xiaoming Wang. So `keep: AnaRuiz` isn't a problem, but lifts nothing, and the cut stays in the editor's lists. An alias can be kept, and so can a word of up to four unaccented letters that only spells the name backward, as "Like" does for Ke Li.
- When a first and a last name stay cut for being close together, so does the rest of each one's cut. Either may be in pieces ("Xiao-Ming"), but not inside a longer word, so "NaCl or LiCl" can be kept for Na Li. If one is shown without a ruling, as "mark" is, the other can be kept.
- A name of one word, apart from titles, is its own first and last word, so it can't be kept.
- A `public:` passage has to be within one place of one ruling. Two rulings side by side don't add up.
- When an entry of three to five words is all `public:`, a longer entry that has those words doesn't protect them, since they aren't a passage of it.

### The editor's lists
- Words that the reader can work out are cut too, and don't stop the export. There's only the usual row, with no warning, for a name in a reviewer's own entry, for the authors' own sentence that a confidential note repeats, and for what a `withhold:` cuts, even in the authors' own entries.
- Words that are cut for several reasons, or by several rulings, have a row for each. But an `everyday:` word that's cut with a paste is only reported as part of the paste.
- Places that touch, as in "my lab, my lab", are one cut with one row. Rulings whose cuts begin at the same word go in the bundle's order.
- A listed word has one row, spelled as at its first listed place, with each line where it qualifies. A quote adds no line. Rows go in the order of their first places, and with no rows there's no heading.
- Initials aren't listed from inside a longer run. "J. A. R." is one word, so it isn't listed for Ana Ruiz, and nor is a signature in "take vitamin D. A. R.".
- Initials that wrap are listed at their first line. A dot may also end a sentence, so "Table B. A.R." has the initials AR, and so does "A. R." after a line that ends with "B.".
