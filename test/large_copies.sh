#!/bin/sh
# Exports a thread of 50,000 answers that each type its confidential subject again. Then come 5,000
# notes to the reviewers, each with an answer that copies its subject and text from their report.
set -eu

awk 'function heading(id, audience) { print "comment: " id "\nfrom: Jo Müller\naudience: " audience }
BEGIN {
  print "reviewer: Jo Müller"
  heading("a0", "editors"); print "subject: Secret"
  for (n = 1; n <= 50000; n++) {
    heading("a" n, n % 2 ? "authors" : "editors"); print "answers: a" (n - 1) "\nsubject: Re: Secret"
  }
  for (n = 0; n < 5000; n++) {
    heading("c" n, "reviewers"); print "answers: a0\nsubject: Mueller " n "\n| Jo has secret " n
    heading("d" n, "authors"); print "answers: c" n "\nsubject: Re: [withheld] " n
    print "| So [withheld] has secret " n "."
  }
}' > in

"$PROGRAM" export in out > notices
if grep -qi 'secret\|ller' out/authors.txt || grep -q 'Secret\|ller' out/reviewers.txt; then
  echo "a blind report has a secret or a name in it"
  exit 1
fi

[ "$(grep -cxF 'Subject: Re: [withheld]' out/authors.txt)" = 30000 ]
[ "$(grep -cxF '    So [withheld].' out/authors.txt)" = 5000 ]
[ "$(grep -c 'has secret' out/reviewers.txt)" = 10000 ]
[ "$(grep -c 'pasted from' notices)" = 60000 ]
