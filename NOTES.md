# Notes

## Open questions
- **Should a revision win over recorded ages that it contradicts?** Here it's refused with the
  chain, like any other contradiction. It can go ahead once one of those statements is withdrawn.
  So any researcher's statement, or another curator's tie, can hold up a revision until its author or
  an admin gives way.
- **Can a boundary's date have an error bar?** The spec ties boundaries "to dates", so here a date
  is one exact number. Only specimens have ranges.
- **May two periods of one scale overlap, if neither is nested in the other?** Here they may not.
  A rival or informal division goes in a scale of its own, tied to the first.
- **Who are the curators and researchers?** Here anyone may sign up as a student, and an admin
  gives out the other roles.
- **Should one member's entries be limited?** Here the quotas are shared, and nothing is ever removed,
  so one researcher's runaway script can use them up for good in minutes. A limit for each member would
  stop that, but would also stop a large import.
- **Should names that look alike be one name?** Here two catalog numbers differ even if only by a
  zero-width space, or by how an accent is encoded, and neither can be removed afterward.

## What must always hold
1. A specimen is a certain match only if its whole possible range lies inside the period searched,
   and a search misses no specimen that could be from that period.
2. A specimen's range has every age that the facts allow, and none that they rule out.
3. Revising a boundary never rewrites or withdraws what a researcher recorded. Nothing else rewrites
   it either.
4. The catalog never holds ages that contradict each other. Whatever would bring that about is
   refused, with a chain of statements that really do conflict. A chain of ages never goes the long
   way round: the conflict can't be shown in fewer statements by using only the chain's own "older
   than"s, and the names and measurements (standing, or just refused) of the specimens on it.
5. Every boundary leads to a date, and every period starts before it ends, lies inside its parent,
   isn't nested in itself and overlaps none of its siblings.
6. Only researchers record ages, and only its own curator or an admin revises a scale.
7. Every accepted revision is kept, and read back in order. Only the disk limits a history's length.
8. Only its own member changes a password. That ends the old password and all their earlier tokens.
9. Only an admin changes a role, and never their own. There's always at least one admin, even if two
   demote each other at the same moment.

## Other rules
- A period or a measured range has its younger edge, and not its older one. So ranges that only
  touch don't overlap: a specimen that measures 66 to 70 Ma is certainly Cretaceous and not possibly
  Paleogene, and can't also measure 60 to 66 Ma. A measurement's `min_ma` is less than its `max_ma`.
- Ages run from 0 to 13,800 Ma, the age of the universe, with at most six decimal places. A specimen
  that nothing limits has that whole range, and is a possible match for every shorter period.
- "Older than" is strict, but by any amount, so a succession can lie within one year. Ranges are
  rounded outward to whole years.
- A period's boundaries and parent are in its own scale. Siblings may leave gaps, and a child may
  fill its parent. A tie may lead to the same scale.
- A boundary can't be removed while a period or a tie uses it, nor a period while it has a child or
  a standing statement names it.
- A refusal shows one chain, which needn't be the shortest in the whole catalog, and its message
  gives that chain's ages. The chain includes the refused change, which isn't saved, so that
  statement's id leads nowhere.
- A page of specimens may end before its `limit`, once it holds about 1 MiB. A `from` that isn't a
  cursor gives the first page.
- Any researcher may make a statement about any specimen.
- Names and catalog numbers have 1 to 100 characters, and are compared exactly, including case.
  No part of one, between slashes or semicolons, may be `.` or `..`. Descriptions, sources, notes
  and reasons have at most 2,000 bytes.
- Scales, specimens and accounts can't be renamed or removed, and a description can't be changed.
- A new role applies from the member's next request. Their statements and scales stay theirs through
  any change of role or password, though they need their role to withdraw or revise them.
- A new password has to be one that joining would accept, or it gets 400. It may be the same as the
  old one, which just ends the earlier tokens. A wrong old password gets 403. Guesses there are
  slowed as at login, but counted apart, and after ten a member gets one try every 30 s, and 429 in
  between.
- A member has at most 20 tokens. Another login ends the one that was least recently used.
- The catalog holds 100,000 specimens, 200,000 statements (counting withdrawn ones), and 20,000
  scales, boundaries and periods in all. A change that would pass a quota gets 409. A request's body
  may have 64 KiB, or 1 MiB for a scale or a revision.
