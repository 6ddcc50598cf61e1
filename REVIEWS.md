# Reviews

## 2027-01-07, at 49400a7
One small bug, and no wrong age, wrong match or lost data.

**Tried,** on the built server:
- About 2,500 random catalogs of 220 changes each, with ties, error bars, renames, reused names,
  withdrawals and restarts, beside a separate solver. Every acceptance, refusal, range, match and
  history agreed. Each chain of ages was enough to show its conflict, and only rings had a shortcut.
- README.md's tour, odd names in paths and searches, odd numbers, repeated and misspelled fields, and
  bad cursors.
- Strangers and lower roles, repeats under one `Idempotency-Key`, racing renames and statements, two
  admins demoting each other, and a second server on the same folder.
- Five kills during writes, which lost none of 17,240 acknowledged revisions. Each data file cut
  short or removed, after which the server refused to start or had the whole history. A linked folder.
- 100,000 specimens and 200,000 statements, with overlapping error bars and periods nested 9,000
  deep. A request took under 0.5 s. The scripts in slow/ weren't run again.

### Bug: a scale or specimen whose whole name is U+FFFD can be made, but no path reaches it
That's "�", which a one-letter name becomes when an import is read in the wrong encoding. Longer
names that have it work, and so did some 13,000 other one-character names.

1. An admin posts `{"name": "ICS", "boundaries": {"K": {"ma": 66}}}` to `/scales`.
2. A curator posts this there. It gets 201, and `GET /scales` lists it.

       {"name": "\ufffd",
        "boundaries": {"a": {"same_as": {"scale": "ICS", "boundary": "K"}}, "b": {"ma": 65.9}},
        "periods": {"P": {"start": "a", "end": "b"}}}

3. The admin posts `{"boundaries": {"K": {"ma": 65.5}}}` to `/scales/ICS/revisions`, and rightly gets
   409, because of P.
4. The admin posts `{"periods": {"P": null}}` to `/scales/%EF%BF%BD/revisions`.

**Right:** step 4 gets 201, since NOTES.md has an admin settle such a dispute by revising that scale.
Or else step 2 gets 400, as other names that can't go in a path do.

**Seen:** step 4 gets 404 `not_found`, and so does `GET /scales/%EF%BF%BD`. Scales can't be removed, so
K can never again be moved to 65.9 Ma or younger. Likewise `POST /specimens` with
`{"number": "\ufffd"}` gets 201, and then showing that specimen or recording its age gets 404.

### For the owner to decide
These look deliberate, but could hurt a user. Each was tried.
- **One member can use up a quota for good.** A curator made 19,998 empty scales in two minutes, and
  then even an admin couldn't add a boundary to ICS. Scales can't be removed. At 200,000 statements,
  withdrawing one makes no room, so a wrong age can be withdrawn but never replaced.
- **A list of statements can seem to name the wrong period** (NOTES.md's open question). A specimen is
  named P, from 30 to 20 Ma. P is renamed Q, and a new P runs from 20 to 10. The specimen's statement
  still reads P, with no hint of the rename, while its age is 20 to 30.
- **A ring of "older than"s is shown whole, even if fewer statements would do.** a measures 1 to 2 and
  d 10 to 11, and b is older than a, c than b, and d than c. Saying that a is older than d is refused
  with all four "older than"s, though it conflicts with just the two measurements. The ticket on chains
  left rings as they were, but rule 4 of NOTES.md doesn't plainly say so.
- **An import that sends an `Idempotency-Key` with each write stops at 100,000 a day.** The next gets
  429 `too_many`, with no reason given. That's the server library's limit for one caller, but a full
  catalog takes 300,000 writes, and NOTES.md says that the quotas have no limit for each member.
- **Anyone who can reach the server can join, and then read the whole catalog,** and no route shows
  an admin who has joined.

## 2027-01-07, a second look, at 2f82015
No new bug. The code hasn't changed since the review above, so its bug is still open.

**Tried,** on the built server, where that review didn't look:
- 60,000 random revisions of two scales, beside a separate checker, for conflicts among scales alone:
  loops of ties and of parents, removals, overlaps and renames. Every verdict and message was right,
  and every chain was true and enough to show its conflict.
- 36 random data folders written by three earlier builds, from before renames, error bars and
  histories on disk. Each read the same in this build, and kept its matches when every period was
  renamed. The builds from before renames and error bars refused a folder that had one, and left it whole.
- Writes held open across a change of password, a demotion and a logout, which were all refused.
  Logins that raced a change of password, none of whose tokens outlived it. Odd members' names and
  passwords, and the `ADMIN_` settings with a taken name or a bad password.
- Disk writes that fail and then work again, a folder copied or swapped while in use, and a changed
  byte in each data file. Each gave the right history, an error or a refusal to start.
- 120,000 revisions from eight writers, read back whole and in order, also while they were written.
- Up to 500 searches at once on 100,000 specimens with error bars, and 30 with just 512 MiB. Those
  that didn't fit got 503, 504 or 507, and writes went on.
- Both scripts in slow/, which pass, with no request over 4.2 s. 6,000 boundaries that have to
  coincide, and 200,000 names of periods with error bars, where no request took over 3.3 s.

### For the owner to decide
None of these breaks a written rule, but each could hurt a user. Each was tried.
- **With error bars, every page costs as much as the whole catalog.** 100,000 specimens were named
  by 100 stages. Following a search's 10,000 matches, 100 to a page, took 0.8 s. With an error bar on
  each boundary it took 47 s, or 5 s with `limit=1000`. `GET /specimens` went from 1.3 s for all 1,000
  pages to 0.4 s for each, and 40 students who searched at once waited up to 8 s. README.md warns
  that such a request reads all those specimens, but NOTES.md accepts the cost only for imports.
- **A search's pages can come from different states of the catalog.** a, b, c and d measure 21 to 23,
  and P runs from 30 to 20. With `limit=2`, the first page has a and b as certain. P's end is moved
  to 25, and the second page is empty. The reader has a and b, though the answer was first all four
  and then none. Only the change in `searched` hints at it.
- **A specimen doesn't show the statements that narrow it from elsewhere.** b measures 21 to 23, and
  is said to be older than e. e's age is now 0 to 23, and its list of statements is empty. To find a
  mistyped `older_than`, one has to read other specimens' lists, or provoke a refusal.
- **Removing one period can list another before its own parent.** A scale is given Old, from 20 to
  10, then Series, from 30 to 20, and then its child Stage, which fills it. It lists Series, Stage and
  Old. After Old is removed, it lists Stage and then Series. A client that draws the chart in one
  pass would meet the child first.
- **Damage to a history isn't noticed until it's read or merged.** With one byte changed in a
  `store/*.table` file, the server starts, `/healthz` says ok, and revisions get 201. The history gets
  500 `damaged` at that page, and so gives no cursor to the later ones. README.md doesn't say how to
  take a backup or restore one.
- **Members' names don't follow NOTES.md's rule on names.** They have at most 64 characters, and
  "ANN" is taken once "Ann" is. But a stranger may join as "hеad", with a Cyrillic е, beside the
  admin "head".
