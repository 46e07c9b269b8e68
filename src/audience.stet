// Who an entry is for, and who a report is for, from the narrowest to the widest.
pub type Audience = editors | reviewers | authors

// Returns whether the report for `reader` may hold what was written for `audience`.
pub fn Audience.may_read(self, audience: Audience) -> Bool { Int(self) <= Int(audience) }

claim every audience: Audience { Audience.editors.may_read(audience) }

claim every audience: Audience {
  Audience.reviewers.may_read(audience) == (audience != :editors)
}

claim every audience: Audience {
  Audience.authors.may_read(audience) == (audience == :authors)
}
