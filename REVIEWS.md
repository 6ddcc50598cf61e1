# Reviews

## 2027-01-07, at 49400a7
One small bug, and no wrong age, wrong match or lost data.

**Tried,** on the built server:
- About 2,500 random catalogs of 220 changes each, with ties, error bars, renames, reused names,
  withdrawals and restarts, beside a separate solver. Every acceptance, refusal, range, match and
  history agreed. Each chain of ages was enough to show its conflict, and only rings had a shortcut.
- README.md's tour, odd names in paths and searches, odd numbers, repeated and misspelled fields, and
  bad cursors.
- Strangers and lower roles, repeats under one `Idempotency-Key`, racing renames and statements, two
  admins demoting each other, and a second server on the same folder.
- Five kills during writes, which lost none of 17,240 acknowledged revisions. Each data file cut
  short or removed, after which the server refused to start or had the whole history. A linked folder.
- 100,000 specimens and 200,000 statements, with overlapping error bars and periods nested 9,000
  deep. A request took under 0.5 s. The scripts in slow/ weren't run again.

### Bug: a scale or specimen whose whole name is U+FFFD can be made, but no path reaches it
That's "�", which a one-letter name becomes when an import is read in the wrong encoding. Longer
names that have it work, and so did some 13,000 other one-character names.

1. An admin posts `{"name": "ICS", "boundaries": {"K": {"ma": 66}}}` to `/scales`.
2. A curator posts this there. It gets 201, and `GET /scales` lists it.

       {"name": "\ufffd",
        "boundaries": {"a": {"same_as": {"scale": "ICS", "boundary": "K"}}, "b": {"ma": 65.9}},
        "periods": {"P": {"start": "a", "end": "b"}}}

3. The admin posts `{"boundaries": {"K": {"ma": 65.5}}}` to `/scales/ICS/revisions`, and rightly gets
   409, because of P.
4. The admin posts `{"periods": {"P": null}}` to `/scales/%EF%BF%BD/revisions`.

**Right:** step 4 gets 201, since NOTES.md has an admin settle such a dispute by revising that scale.
Or else step 2 gets 400, as other names that can't go in a path do.

**Seen:** step 4 gets 404 `not_found`, and so does `GET /scales/%EF%BF%BD`. Scales can't be removed, so
K can never again be moved to 65.9 Ma or younger. Likewise `POST /specimens` with
`{"number": "\ufffd"}` gets 201, and then showing that specimen or recording its age gets 404.

### For the owner to decide
These look deliberate, but could hurt a user. Each was tried.
- **One member can use up a quota for good.** A curator made 19,998 empty scales in two minutes, and
  then even an admin couldn't add a boundary to ICS. Scales can't be removed. At 200,000 statements,
  withdrawing one makes no room, so a wrong age can be withdrawn but never replaced.
- **A list of statements can seem to name the wrong period** (NOTES.md's open question). A specimen is
  named P, from 30 to 20 Ma. P is renamed Q, and a new P runs from 20 to 10. The specimen's statement
  still reads P, with no hint of the rename, while its age is 20 to 30.
- **A ring of "older than"s is shown whole, even if fewer statements would do.** a measures 1 to 2 and
  d 10 to 11, and b is older than a, c than b, and d than c. Saying that a is older than d is refused
  with all four "older than"s, though it conflicts with just the two measurements. The ticket on chains
  left rings as they were, but rule 4 of NOTES.md doesn't plainly say so.
- **An import that sends an `Idempotency-Key` with each write stops at 100,000 a day.** The next gets
  429 `too_many`, with no reason given. That's the server library's limit for one caller, but a full
  catalog takes 300,000 writes, and NOTES.md says that the quotas have no limit for each member.
- **Anyone who can reach the server can join, and then read the whole catalog,** and no route shows
  an admin who has joined.
