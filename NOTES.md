# Notes

## What must always hold
A *standing* statement is one that hasn't been withdrawn. A *reading* gives each boundary one date
within its error bar, and each specimen an age. In it every standing statement is true, every period
starts before it ends and lies inside its parent, and siblings don't overlap and keep the order that
`ma` gives them.

1. A match is certain just when the specimen is in the period in every reading, and possible just when
   it's there in some but not all. Following a search's `next` gives every match once, and any `from`
   but a search's cursor gives the first page.
2. Every range, of a specimen or a boundary, has all that the readings allow and nothing more. It's
   never out of date.
3. Nothing rewrites what a researcher recorded, and revising a scale never withdraws it.
4. The catalog always has a reading. A change is refused for its ages only if it would leave none,
   with a chain of statements that really do conflict, and the periods and boundaries that they need.
   The chain never goes the long way round: the conflict can't be shown in fewer statements by using
   only its own "older than"s, and the names and measurements (standing, or just refused) of the
   specimens on it. The exception is a ring of "older than"s, which may be shown whole.
5. Every boundary leads to a date. Going by `ma` alone, every period starts before it ends, lies
   inside its parent, isn't nested in itself and overlaps none of its siblings.
6. Only researchers record ages, and only its own curator or an admin revises a scale.
7. Every accepted revision is kept, and read back in order. Only the disk limits a history's length.
8. Only its own member changes a password. That ends the old password and all their earlier tokens.
9. Only an admin changes a role, and never their own. There's always at least one admin, even if two
   demote each other at the same moment.
10. A renamed period keeps its boundaries, its parent, its children and its specimens. A rename alone
    changes no specimen's age and no boundary's range, and a search by the new name finds just what
    a search by the old name found.
11. Whatever is accepted can be found again. Every scale and specimen is reached by its path, every
    "older than" from both of its specimens, and every standing name leads to the period that it
    counts for.

## Other rules
### Ages and scales
- Ages run from 0 to 13,800 Ma, with at most six decimal places. A specimen that nothing limits has
  that whole range.
- A period or a measured range has its younger edge, and not its older one. So a specimen that measures
  66 to 70 Ma is certainly Cretaceous, and can't also measure 60 to 66 Ma. A measurement's `min_ma` is
  less than its `max_ma`.
- "Older than" is strict, but by any amount, so a succession can lie within one year.
- An error bar includes both its ends, and may overlap its neighbors'. A `plus_minus` gets 400 if it's
  negative, has over six decimal places, reaches outside the range of ages, or comes with `same_as`.
  Otherwise one that's 0 or left out makes the date exact, and isn't shown.
- Statements narrow a boundary's `range`, and never its `ma`, its `plus_minus` or its history. A
  period's `age`, and a search's `searched`, run from its end's `min_ma` to its start's `max_ma`.
- A period's boundaries and parent are in its own scale. Siblings may leave gaps, a child may fill its
  parent, and a tie may lead to the same scale.
- A boundary can't be removed while a period or a tie uses it, nor a period while it has a child or
  a standing statement names it. An admin settles a dispute, by withdrawing the statement or revising
  the scale that's in the way.
- A rename gets `undefined_name` if there's no such period, and otherwise `taken` if the new name is in
  use. A null `rename` gets 400. A name that no period has now gets 404 in a search, and
  `undefined_name` in a new statement.
- Scales, specimens and accounts can't be renamed or removed, a boundary can't be renamed, and a
  description can't be changed.

### Replies
- A refusal shows one chain, which needn't be the shortest in the whole catalog. Its message gives that
  chain's ages, or names a boundary if order alone conflicts. The chain includes the refused statement,
  whose id leads nowhere, and its text adds a renamed period's present name. Where error bars bear on
  it, each period and boundary is listed once, and the way from one sibling to another may list those
  in between.
- Each page is true of the catalog as it is when that page is read, so the pages needn't add up to an
  answer that was true at any one time. A page of specimens, statements or mentions may end before its
  `limit`, once it holds about 1 MiB.
- In other lists too, a `from` that isn't one of that list's cursors gives the first page. All searches
  share their cursors, so one still works after a period is renamed.
- Damage to a history's file is noticed only when that part is read or merged, and not at the start or
  by `/healthz`. The page that has it gets 500 `damaged`.

### Members
- Any researcher may make a statement about any specimen.
- No route lists the members or their roles, even for an admin.
- A member's name has at most 64 characters, and "ANN" is taken once "Ann" is. A name that only looks
  like another, as with a Cyrillic letter, may still join.
- A new role applies from the member's next request. Their statements and scales stay theirs through
  any change of role or password, though they need their role to withdraw or revise them.
- A new password has to be one that joining would accept, or it gets 400, and it may be the same as the
  old one. A wrong old password gets 403. Guesses there are slowed as at login, but counted apart, and
  after ten a member gets one try every 30 s, and 429 in between.
- A member whose password is forgotten, or was changed by a thief, can't get the account back. They
  can join under a new name, but an admin has to withdraw or revise what's under the old one.

### Limits
- Names and catalog numbers have 1 to 100 characters, and are compared exactly, including case, even if
  they look alike. No part of one, between slashes or semicolons, may be `.` or `..`. One may be just
  U+FFFD. Descriptions, sources, notes and reasons have at most 2,000 bytes.
- A request's body may have 64 KiB, or 1 MiB for a scale or a revision.
- The catalog holds 100,000 specimens, 200,000 statements (counting withdrawn ones), and 20,000
  scales, boundaries and periods in all. A change that would pass one of these gets 409. They're
  shared, so that large imports work, and one member can use one up for good.
- The number of members isn't limited, and their accounts are kept in memory. One address may only
  join 600 times an hour.
- A member has at most 20 tokens. Another login ends the one that was least recently used.
- A member may use 100,000 `Idempotency-Key`s a day, and a write with one more gets 429. A key that's
  used again for a different request gets 409 `key_reused`.
- A statement that reaches an error bar reads every specimen that's named by a period with one. That
  takes about 25 ms at 6,000 specimens, and 1.5 s in the largest catalog. Each page of a search or of
  the specimens may cost as much.
