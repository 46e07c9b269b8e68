#!/bin/sh
# Exports a round far larger than a real one: a thread of 5,000 entries, each of which answers,
# quotes and pastes the one before, and then one entry of 100,000 lines.
set -eu

awk 'function spell(n,  letters) {
  do { letters = letters sprintf("%c", 97 + n % 26); n = int(n / 26) } while (n > 0)
  return letters
}
function sentence(n,  text, i) {
  for (i = 0; i < 8; i++) text = text " " (n % 2 ? "open" : "secret") spell(n * 8 + i)
  return text
}
BEGIN {
  print "reviewer: Ana Ruiz\neveryday: says"
  for (n = 0; n <= 5000; n++) {
    print "comment: c" n "\nfrom: Ana Ruiz\naudience: " (n % 2 ? "authors" : "editors")
    if (n > 0) print "answers: c" (n - 1) "\nquote: c" (n - 1) "\n|" sentence(n - 1)
    print "|" sentence(n)
  }
  print "comment: long\nfrom: Ana Ruiz\naudience: authors"
  for (n = 0; n < 100000; n++) print "| Ruiz says" sentence(n % 5000)
}' > in

"$PROGRAM" export in out > notices
if grep -qi 'secret\|ruiz' out/authors.txt out/reviewers.txt; then
  echo "a blind report has a secret or a name in it"
  exit 1
fi

# Each open sentence is there once in the thread, and 20 times in the long entry.
[ "$(grep -c open out/authors.txt)" = 52500 ]
[ "$(grep -c 'pasted from' notices)" = 105000 ]

# The everyday word has one row, with every line of the long entry.
[ "$(grep ': "says"$' notices | tr ',' '\n' | wc -l)" -eq 100000 ]
