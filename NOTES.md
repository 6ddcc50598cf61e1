# Notes

## Open questions
- **Should a revision win over recorded ages that it contradicts?** Here it's refused with the
  chain, like any other contradiction. It can go ahead once one of those statements is withdrawn.
- **Can a boundary's date have an error bar?** The spec ties boundaries "to dates", so here a date
  is one exact number. Only specimens have ranges.
- **May two periods of one scale overlap, if neither is nested in the other?** Here they may not.
  A rival or informal division goes in a scale of its own, tied to the first.
- **Who are the curators and researchers?** Here anyone may sign up as a student, and an admin
  gives out the other roles.

## What must always hold
1. A specimen is a certain match only if its whole possible range lies inside the period searched,
   and a search misses no specimen that could be from that period.
2. A specimen's range has every age that the facts allow, and none that they rule out.
3. Revising a boundary never rewrites what a researcher recorded. Nor does anything else.
4. The catalog never holds ages that contradict each other. Whatever would bring that about is
   refused, with a chain of statements that really do conflict.
5. Every boundary leads to a date, and every period starts before it ends, lies inside its parent
   and overlaps none of its siblings.
6. Only researchers record ages, and only its own curator or an admin revises a scale.
