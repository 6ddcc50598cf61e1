# Notes

## Open questions
None.

## What must always hold
A *reading* gives each boundary one date within its error bar, shared by every period and tie that
uses it, and each specimen an age. In it every standing statement is true, every period starts before
it ends and lies inside its parent, and siblings don't overlap and keep the order that `ma` gives them.

1. A match is certain just when the specimen is in the period in every reading, wherever the
   boundaries truly lie, and a search misses no specimen that's in it in some reading.
2. Every range, of a specimen or a boundary, has all that the readings allow and nothing more. It's
   never out of date.
3. Revising a boundary never rewrites or withdraws what a researcher recorded. Nothing else rewrites
   it either, not even the renaming of a period that it names.
4. The catalog always has a reading. A change is refused for its ages only if it would leave none,
   with a chain of statements that really do conflict, and the periods and boundaries that they need.
   A chain of ages never goes the long way round: the conflict can't be shown in fewer statements by
   using only the chain's own "older than"s, and the names and measurements (standing, or just
   refused) of the specimens on it. The exception is a ring of "older than"s, which may be shown whole.
5. Every boundary leads to a date. Going by `ma` alone, every period starts before it ends, lies
   inside its parent, isn't nested in itself and overlaps none of its siblings.
6. Only researchers record ages, and only its own curator or an admin revises a scale.
7. Every accepted revision is kept, and read back in order. Only the disk limits a history's length.
8. Only its own member changes a password. That ends the old password and all their earlier tokens.
9. Only an admin changes a role, and never their own. There's always at least one admin, even if two
   demote each other at the same moment.
10. A renamed period keeps its boundaries, its parent, its children and its specimens. A rename alone
    changes no specimen's age and no boundary's range, and a search by the new name finds just what
    a search by the old name found.
11. A search gives its first page unless `from` is a search's cursor, and following `next` gives every
    match once.
12. Every "older than" can be found from both of its specimens, and every standing name leads to the
    period that it counts for.
13. Every scale and specimen that's accepted can be reached by its path.

## Other rules
- A revision that contradicts a standing statement, or another curator's scale, is refused. An admin
  settles a dispute, by withdrawing the statement or revising that scale.
- An error bar includes both its ends, and lies within 0 to 13,800 Ma. Neighbors' bars may overlap. A
  `plus_minus` of 0 is the same as none, and isn't shown. Beside `same_as`, even 0 gets 400.
- Statements narrow a boundary's `range`, and never its `ma`, its `plus_minus` or its history. A
  scale is listed in order of `ma`, even if that's outside the `range`. Of periods that start
  together, the longer comes first, and a parent always comes before its children.
- A period or a measured range has its younger edge, and not its older one. So ranges that only
  touch don't overlap: a specimen that measures 66 to 70 Ma is certainly Cretaceous and not possibly
  Paleogene, and can't also measure 60 to 66 Ma. A measurement's `min_ma` is less than its `max_ma`.
- Ages run from 0 to 13,800 Ma, the age of the universe, with at most six decimal places. A specimen
  that nothing limits has that whole range, and is a possible match for every shorter period.
- "Older than" is strict, but by any amount, so a succession can lie within one year. Ranges are
  rounded outward to whole years.
- A period's boundaries and parent are in its own scale. Siblings may leave gaps but may not
  overlap, so a rival division goes in a scale of its own. A child may fill its parent. A tie may
  lead to the same scale.
- A boundary can't be removed while a period or a tie uses it, nor a period while it has a child or
  a standing statement names it.
- A revision's `rename` is made before its other entries. The old name is then free, even in that
  revision, and a period that takes it gets none of the renamed one's children or specimens.
- A rename of a period that doesn't exist gets `undefined_name`, even if the new name is taken too. A
  null `rename` gets 400.
- A statement is always shown with the name that was recorded. If its period now has another, a
  chain's text adds that, as `period_now` does elsewhere. A withdrawn statement has no `period_now`.
- A refusal shows one chain, which needn't be the shortest in the whole catalog, and its message
  gives that chain's ages, or names a boundary if order alone conflicts. The chain includes the
  refused change, which isn't saved, so that statement's id leads nowhere. Where error bars bear on
  it, each period and boundary is listed once, and the way from one sibling to another may list those
  in between.
- A page of specimens may end before its `limit`, once it holds about 1 MiB. So may a page of
  statements or mentions.
- Each page is true of the catalog as it is when that page is read. If the catalog changes in between,
  the pages needn't add up to an answer that was true at any one time.
- A `from` that isn't one of that list's cursors gives the first page. No count or catalog number is
  ever a search's cursor. All searches share theirs, so one still works after a period is renamed.
- Anyone may join as a student, and then read the whole catalog. Admins give the other roles.
- No route lists the members or their roles, even for an admin.
- The number of members isn't limited, though one address may only join 600 times an hour. Accounts
  are kept in memory.
- A member whose password is forgotten, or was changed by a thief, can't get the account back. An
  admin can make it a student, and they can join under a new name. Their statements and scales stay
  with the old one, so an admin has to withdraw or revise those.
- Any researcher may make a statement about any specimen.
- Names and catalog numbers have 1 to 100 characters, and are compared exactly, including case,
  even if they look alike. No part of one, between slashes or semicolons, may be `.` or `..`. One may
  be just U+FFFD, which a path reaches as `%EF%BF%BD`. Descriptions, sources, notes and reasons have
  at most 2,000 bytes.
- Members' names have their own rules. They have at most 64 characters, and "ANN" is taken once "Ann"
  is. A name that only looks like another, as with a Cyrillic letter, may still join.
- Scales, specimens and accounts can't be renamed or removed, a boundary can't be renamed, and a
  description can't be changed.
- A new role applies from the member's next request. Their statements and scales stay theirs through
  any change of role or password, though they need their role to withdraw or revise them.
- A new password has to be one that joining would accept, or it gets 400. It may be the same as the
  old one, which just ends the earlier tokens. A wrong old password gets 403. Guesses there are
  slowed as at login, but counted apart, and after ten a member gets one try every 30 s, and 429 in
  between.
- A member has at most 20 tokens. Another login ends the one that was least recently used.
- The catalog holds 100,000 specimens, 200,000 statements (counting withdrawn ones), and 20,000
  scales, boundaries and periods in all. These quotas are shared, with no limit for each member, so
  that large imports work. A change that would pass one gets 409. So one member can use a quota up,
  and that's for good with scales, specimens and statements, which are never removed.
- A member may use 100,000 `Idempotency-Key`s a day. A write with one more gets 429.
- No range is stored, so a statement that reaches an error bar reads every specimen that's named by a
  period with one. That's about 25 ms a statement at 6,000 specimens, and 1.5 s in the largest
  catalog, which is quick enough for large imports. Each page of a search or of the specimens may
  cost as much, and that will do too.
- Damage to a history's file is noticed only when that part is read or merged, and not at the start or
  by `/healthz`. The page that has it gets 500 `damaged`.
- A request's body may have 64 KiB, or 1 MiB for a scale or a revision.
