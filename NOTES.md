# Notes

## Open questions
1. **Is "analysis.R" listed for Ana Ruiz?** The ticket makes it an address, and a word in an address is listed
   if it begins with a name word, as in "analysis.py". But the ticket's first case has no row for it. The case
   wins: ".R", ".Rmd", ".7z" and capitals make an address for cutting, but not for the list. So "kimresearch.R"
   passes unlisted for Kim. Every kind of path counts for both.
2. **Does a `withhold:` of one or two words follow a subject that's typed again?** No: such a ruling only cuts
   its places, and the ticket leaves that finding of REVIEWS.md alone. So with `withhold: Oslo`, those who may
   read the first entry get "Oslo" from an answer that types its subject, but not from one that takes it.

## Rules that must always hold
1. Nobody's report holds an entry that wasn't meant for them, even as a quote inside a quote, or as a subject that a reply takes.
2. Confidential words that were pasted into a wider entry, from or into a subject or a text, don't reach the wider audience, unless the editor rules that they're public.
3. The authors never see a reviewer's name, in an attribution or anywhere else. An everyday word in lower case doesn't count as one, and nor does a part of a name that the editor keeps, but rule 7 covers them. Nor does ordinary English that only spells a name by chance, as "I'm a" does.
4. If an entry's audience is missing or unknown, nothing is exported.
5. The editor is told of everything that was withheld, and everything else reaches its audience.
6. Every broken reference and reply loop is reported with its line.
7. A word of a reviewer's name or alias, or an `everyday:` word, never reaches the reviewers or the authors as a word of the title or of an entry's subject or text, unless the editor's list gives its line.
8. Only the editors see that list.
9. The list changes nothing in the reviewers' and the authors' reports. Only an `everyday:`, `keep:` or `public:` line puts a word back.
10. Words that the editor withholds never reach the reviewers or the authors, in place, quoted or pasted, whatever other rulings say.
11. A ruling frees nothing but its own words, and never a reviewer's whole name or a withheld entry.
12. Only the editors see the rulings, and a bundle without any is treated as if rulings didn't exist.
13. However long a thread is, it never gains a second "Re: ".
14. A bundle without subjects is treated as if subjects didn't exist.
15. Words that would be cut if pasted from the bundle are also cut if pasted from the reviewers' report, when enough remain to make a passage.
16. An answer that types its thread's confidential subject again shows no more of it than one that takes it, apart from the exceptions for pastes.

## Other rules
- The audiences are nested, so nothing can be addressed to the authors and kept from the reviewers.
- The bundle's order doesn't decide which of two matching passages is the original. So a sentence that a reviewer put in both a review and an unrelated note to the editors is withheld from the review, and the editor is told.
- The reviewers' report is as blind as the authors'.
- Words that the reader can work out are cut too, and don't stop the export. The editor is warned to reword a name in the authors' own entries or the title. There's only the usual notice for a name that an author shares ("Dear [withheld] Park"), a name in a reviewer's own entry, or the authors' own sentence that a confidential note repeats.
- Every problem stops the export, including a broken reference or a loop.
- A cut name becomes "[withheld]" and never a label, since "Reviewer 1 et al. (2019)" would unmask its writer.
- A part of a name that's an everyday English word, such as "will" or "long", is only cut when it isn't in lower case, or is inside the whole name or an address.
- Common words in a row don't spell a part of a name in lower case either ("nor a" for Nora), but there they still spell a whole name of several words. Words with a hyphen or no space between them aren't in a row, so "In-a" is cut for Ina.
- Words are typed as they're listed if a name or an alias has them in a row, whatever their case and punctuation. "King's" is one word for that. Words that begin with a contraction's ending have to match exactly, so "isn't he" is left for T. He.
- A contraction's ending still joins the word before it, so "Adam's" is cut for Adams, and "I'm" for Im.
- An `everyday:` line with no word or several is a problem. Words are counted as in text, so "cross-validation" is two, and so are two Chinese characters. The word needn't occur.
- An initial or a title beside an `everyday:` word doesn't make it a name of several words. So "A rice plot" and "dr rice" are left for Ann Rice, and listed.
- An `everyday:` word that's cut with a paste is reported as part of the paste, and not as a name too.
- A word is cut whole if a capital inside it sets off a name, as in "RuizEtAl" or "DrRuiz". So "LiCl" is cut if a reviewer is called Li.
- So is a name with "dr", "prof" or "team" before it, or "lab", "labs", "group", "team" or "etal" after it, and two or three words of a name written as one. A name of four letters or more is also cut from a plural that has a capital, and, unless it's an everyday word, from a login such as "aruiz".
- An address is a mail address, a handle, a site such as "ruizlab.org", a file's name or a path, as README.md describes them. Inside one, a name of under four letters only counts in those compounds, or with at most two more letters. In a script without spaces, only the stretch with the name is cut, but the whole run up to a space counts as the address for `everyday:` and for the list.
- Before a path's slash, any quotation mark counts, even a closing one, an apostrophe or a backtick, and so does "<". A file's ending may be followed by punctuation, but not by another word.
- A Chinese, Japanese or Korean name that's listed in one piece is divided in the middle, with the smaller half as the family name. List it with a space where that's wrong.
- Each ä, ö, ø, ü or å of a name may be spelled out or not by itself, so "sorenmueller" is cut for Søren Müller. But pastes, `everyday:` lines and rulings' places gain no match, so `keep: Müller` doesn't keep "Mueller".
- The editors' and authors' names aren't cut from text, unless a reviewer shares them.
- A run of digits is a word of its own, and so is each character of Chinese, Japanese, Korean, Thai, Lao, Khmer or Burmese.
- Pastes are looked for twice: with punctuation ending a word, and with words such as "don't", or one that's hyphenated at a line's end, made whole. Six words that need both at once don't match.
- A passage that's all within the paper's title never counts as pasted. One that runs on past the title does, and is cut whole.
- For a paste from the reviewers' report, the title, linked entries and `public:` places count in the form that the reviewers see too. A place takes in all of a marker that it touches. But that form never frees a passage that a confidential entry typed with "[withheld]" in it.
- If an entry for the authors has a paste that only the reviewers get, the form in which they see it there also counts as its original's own.
- A withheld quote is withheld whole, even if it quotes something public.
- Nobody's report has their own entries to a narrower audience, so an author's note to the editors isn't in the authors' report.
- Labels are numbered in the order that people are listed. Entries keep the bundle's order, and each blind report numbers its own from 1.
- An entry shows each entry that it quotes once, to ten layers deep. Beyond that it points to the entry, which is in the same report.
- A loop may be made of answers, quotes or both, and each of its links is reported.
- A bundle is UTF-8, with LF or CR LF. Any other control character but a tab is a problem.
- Names in `from:` ignore case. Ids, keys and audiences don't.
- The editors' report ends with the lists of what was withheld, then the words that may name a reviewer, and then the rulings.
- A listed word has one row, spelled as at its first listed place, with each line where it qualifies. A quote adds no line. Rows go in the order of their first places, and with no rows there's no heading.
- Initials aren't listed from inside a longer run. "J. A. R." is one word, so it isn't listed for Ana Ruiz, and nor is a signature in "take vitamin D. A. R.".
- Initials that wrap are listed at their first line. A dot may also end a sentence, so "Table B. A.R." has the initials AR, and so does "A. R." after a line that ends with "B.".
- An export removes the folder's three old reports before it saves the new ones, which only their owner can read. A bundle with problems leaves the old ones as they were.
- A ruling's places may overlap, or run across a `quote:` line. A ruling can't follow a `quote:`, just as `from:` can't.
- A place is only found with punctuation ending a word. But withheld words are looked for in other text both ways, as pastes are, and both as the ruling types them and as each place does.
- A `withhold:` cuts its places even if the title has the same words. It never cuts the title, and its rows have no warning, even in the authors' own entries.
- Places that touch, as in "my lab, my lab", are one cut with one row. Words that are cut for several reasons, or by several rulings, have a row for each. Rulings whose cuts begin at the same word go in the bundle's order.
- A `keep:` doesn't lift a cut that has a reviewer's whole name, however it's joined or broken: "AnaRuiz", "ruizana@uni.example", or "Xiao-Ming Wang" for Xiaoming Wang. A plain word of up to four letters that only spells the name backward, as "Like" does for Ke Li, can be kept. So can an alias.
- When a first and a last name stay cut for being close together, so does the rest of each one's cut. Either may be in pieces ("Xiao-Ming"), but not inside a longer word, so "NaCl or LiCl" can be kept for Na Li. If one is shown without a ruling, as "mark" is, the other can be kept.
- A name of one word, apart from titles, is its own first and last word, so it can't be kept.
- A `public:` passage has to be within one place of one ruling. Two rulings side by side don't add up.
- When an entry of three to five words is all `public:`, a longer entry that has those words doesn't protect them, since they aren't a passage of it.
- A `keep:` that has a whole name in one word, such as `keep: AnaRuiz`, isn't a problem. It lifts nothing, and the cut stays in the editor's lists.
- A taken subject goes by the audience of the entry that has the `subject:` line. So it's shown even if it came down through a withheld entry.
- A reader who may not have that entry gets "Subject: Re: [withheld]", even if a `public:` has its words.
- A taken subject has the cuts of its `subject:` line, and adds no row or line to the editor's lists. The rulings of the entry that takes it find no place in it.
- Whether a subject begins with "Re:" goes by what the reader sees. If its own "Re:" is cut, an answer gets one, so that nothing depends on what's hidden.
- A "Re:" that's typed in a `subject:` line is left as it is, and counts as one of its words. So a confidential "Re: Sample size" is a passage, and is cut where a wider entry types it too, but not where one takes it.
- When a subject is typed again, any number of leading "Re:" are left out, in any case. It goes by the narrowest entry above that has it, and then by the first. Punctuation around its words stays, as with any paste. One of six words or more is cut a passage at a time, so the title or a `public:` may free a part of it.
- No name, alias or initials run from a subject into the text. What's on each side is cut, kept or listed by itself.
- A `subject:` can't follow a `quote:`, just as `from:` can't. One that's only punctuation isn't empty.
