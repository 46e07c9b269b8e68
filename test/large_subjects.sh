#!/bin/sh
# Exports two threads of 50,000 answers, each listed above the entry that it answers. One takes a
# public subject and the other a confidential one. Then come 5,000 subjects, each with a paste.
set -eu

awk 'function heading(id, audience) { print "comment: " id "\nfrom: Ana Ruiz\naudience: " audience }
function thread(stem, audience, subject,  n) {
  for (n = 50000; n > 0; n--) { heading(stem n, "authors"); print "answers: " stem (n - 1) }
  heading(stem 0, audience)
  print "subject: " subject
}
BEGIN {
  print "reviewer: Ana Ruiz"
  thread("a", "authors", "Owls of Ruiz")
  thread("b", "editors", "Secret")
  for (n = 0; n < 5000; n++) {
    heading("c" n, "editors"); print "subject: secret number " n
    heading("d" n, "authors"); print "subject: On secret number " n
  }
}' > in

"$PROGRAM" export in out > notices
if grep -qi 'secret\|ruiz' out/authors.txt out/reviewers.txt; then
  echo "a blind report has a secret or a name in it"
  exit 1
fi

[ "$(grep -cxF 'Subject: Re: Owls of [withheld]' out/authors.txt)" = 50000 ]
[ "$(grep -cxF 'Subject: Re: [withheld]' out/authors.txt)" = 50000 ]
[ "$(grep -cxF 'Subject: Re: Secret' out/editors.txt)" = 50000 ]
[ "$(grep -cxF 'Subject: On [withheld]' out/authors.txt)" = 5000 ]
[ "$(grep -c 'pasted from' notices)" = 10000 ]
