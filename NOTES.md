# Notes

## Open questions
1. **Are the audiences nested?** The spec speaks of a "wider" audience, so they are: editors read
   everything, reviewers read what's for reviewers or authors, and authors read what's for authors.
   Nothing can be addressed to the authors and kept from the reviewers.
2. **Which of two matching passages is the original?** A bundle's order proves nothing, so only
   references count: an entry came after whatever it answers or quotes. Where that doesn't settle
   it, the narrower audience wins, and the editor is told. So a sentence that a reviewer put in both
   a review and an unrelated note to the editors is withheld from the review.
3. **May reviewers know each other's names?** The spec doesn't say, so their report is as blind as
   the authors'.
4. **Should a name be cut from words that the authors wrote themselves,** such as a citation? It is,
   as the spec says "never". But the authors can compare the gap with their own copy, so the editor
   gets a warning to reword the entry before sending the report.
5. **Do broken references and loops stop the export?** The spec only says so of a bad audience. Every
   problem stops it, since references decide what's confidential.

## Rules that must always hold
1. Nobody's report holds an entry that wasn't meant for them, even as a quote inside a quote.
2. Confidential words that were pasted into a wider entry don't reach the wider audience.
3. The authors never see a reviewer's name, in an attribution or anywhere else.
4. If an entry's audience is missing or unknown, nothing is exported.
5. The editor is told of everything that was withheld, and everything else reaches its audience.
6. Every broken reference and reply loop is reported with its line.
