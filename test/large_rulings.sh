#!/bin/sh
# Exports a round with far more rulings than a real one: 5,000 notes to the editors, each of which
# frees one sentence and withholds part of another. Then comes one entry of 100,000 lines that
# repeats them all, with a ruling of each kind that has a place on every line, and 5,000 that don't.
set -eu

awk 'function spell(n,  letters) {
  do { letters = letters sprintf("%c", 97 + n % 26); n = int(n / 26) } while (n > 0)
  return letters
}
function phrase(stem, n, size,  text, i) {
  for (i = 0; i < size; i++) text = text " " stem spell(n * 8 + i)
  return text
}
BEGIN {
  print "reviewer: Sarah Field"
  for (n = 0; n < 5000; n++) {
    print "comment: c" n "\nfrom: Sarah Field\naudience: editors"
    print "public:" phrase("open", n, 6) "\nwithhold:" phrase("secret", n, 3)
    print "|" phrase("open", n, 6) "\n| and" phrase("secret", n, 3)
  }
  print "comment: long\nfrom: Sarah Field\naudience: authors\nkeep: Field work\nwithhold: my lab"
  for (n = 0; n < 5000; n++) print "keep: work" phrase("open", n, 1)
  for (n = 0; n < 100000; n++) {
    print "| Field work" phrase("open", n % 5000, 6) " in my lab is" phrase("secret", n % 5000, 3)
  }
}' > in

"$PROGRAM" export in out > notices
if grep -q 'secret\|my lab\|Rulings' out/authors.txt out/reviewers.txt; then
  echo "a blind report has withheld words or a ruling in it"
  exit 1
fi

[ "$(grep -c '^ *Field work open.* in \[withheld\] is \[withheld\]$' out/authors.txt)" = 100000 ]
[ "$(grep -c 'pasted from' notices)" = 0 ]
[ "$(grep -c 'withheld by line' notices)" = 400000 ]
[ "$(grep 'withhold "my lab"' notices | sed 's/.*at lines//' | tr ',' '\n' | wc -l)" -eq 100000 ]
