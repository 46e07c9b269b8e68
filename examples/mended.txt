editor: Edith Moreau
reviewer: Sarah Field

comment: c1
from: Sarah Field
audience: editors
public: Accept with minor revisions
| Accept with minor revisions.

review: r1
from: Sarah Field
audience: authors
keep: Field work
withhold: my lab
| Field work in my lab agrees. Signed, S. Field

comment: d
from: Edith Moreau
audience: authors
| My decision: accept with minor revisions.
