# Rock Ages On Custom Scales

An HTTP specimen catalog. Curators define nested time scales, and tie their boundaries to dates,
which may have error bars, or to other scales. Researchers say that a specimen is of a named period,
within a measured range, or older than another specimen. The service narrows each age from all of
that, and a search by any scale separates the certain matches from those that are only possible.

## Running it

    stet build
    ADMIN_NAME=head ADMIN_PASSWORD='a long password' tmp/main

It listens on `HOST` and `PORT` (127.0.0.1:8080), and keeps its data in the folder `DATA` (data/).
The two `ADMIN_` settings create the first admin, who gives everyone else their roles. Each name
there is used only once, so starting again with the same settings restores no password and no role.

**If the admins' passwords are lost or stolen,** start the server with a new `ADMIN_NAME`, which no
member has, and a new `ADMIN_PASSWORD`. That adds an admin, who can make the others students. A thief
could demote the new admin too, so do this while only you can reach the server.

The scales' histories are read from the disk, and have no quota. The server sets aside up to 350 MB
of the disk for its own use. A folder from a build that kept histories in memory is converted at the
first start, and that build can't open it afterward, so take a backup first. Nor can a build
from before error bars open a folder in which one has been entered, and the same goes for renames.

## A tour
Ages are in Ma, which is millions of years.

    URL=http://127.0.0.1:8080
    TOKEN=$(curl -s $URL/login --json '{"name": "head", "password": "a long password"}' |
      sed 's/.*"token":"\([^"]*\)".*/\1/')
    get() { curl -s -w '\n' -H "Authorization: Bearer $TOKEN" "$URL$1"; }
    post() { curl -s -w '\n' -H "Authorization: Bearer $TOKEN" "$URL$1" --json "$2"; }

    # Two scales, one tied to the other. A period starts at its older boundary.
    post /scales '{"name": "ICS",
      "boundaries": {"J/K": {"ma": 145}, "base Maas": {"ma": 72.1}, "K/Pg": {"ma": 66}},
      "periods": {"Cretaceous": {"start": "J/K", "end": "K/Pg"},
                  "Maastrichtian": {"start": "base Maas", "end": "K/Pg", "parent": "Cretaceous"}}}'
    post /scales '{"name": "NALMA",
      "boundaries": {"base": {"same_as": {"scale": "ICS", "boundary": "K/Pg"}}, "top": {"ma": 65}},
      "periods": {"Puercan": {"start": "base", "end": "top"}}}'

    # Three specimens, and the three kinds of statement.
    for n in ash jaw shell; do post /specimens "{\"number\": \"$n\"}"; done
    post /specimens/jaw/statements '{"age": {"named": {"scale": "NALMA", "period": "Puercan"}}}'
    post /specimens/ash/statements '{"age": {"measured": {"min_ma": 66.01, "max_ma": 66.03}}}'
    post /specimens/shell/statements '{"age": {"older_than": "ash"}, "source": "notebook 4"}'

    # The ash is certainly Cretaceous, and the shell possibly.
    get '/search?scale=ICS&period=Cretaceous'

    # The ash's mentions lead to the statement that was recorded on the shell.
    get /specimens/ash/mentions

    # This is refused, with the chain from the ash's measurement to the date of K/Pg.
    post /specimens/jaw/statements '{"age": {"older_than": "shell"}}'

    # After a revision, the ash is certainly Puercan. No statement has changed.
    post /scales/ICS/revisions '{"boundaries": {"K/Pg": {"ma": 66.043}}, "note": "Renne 2013"}'
    get '/search?scale=NALMA&period=Puercan'

## Error bars
A dated boundary may be `{ma, plus_minus}`. Its one true date, which every period and tie that uses it
shares, is then somewhere from `ma - plus_minus` to `ma + plus_minus`. A *reading* of the catalog picks
such a date for each boundary, and an age for each specimen, so that every standing statement is true
and the periods stay in their order and inside their parents. Every answer follows from all the
readings. To go on with the tour:

    # K/Pg's `range` is now 65.5 to 66.5, and the Cretaceous has the `age` 65.5 to 145.
    post /scales/ICS/revisions '{"boundaries": {"K/Pg": {"ma": 66, "plus_minus": 0.5}}}'

    # The ash, at 66.01 to 66.03, could be on either side, so it's only possibly Cretaceous. The jaw's
    # range is 65 to 66.5, but it's in neither list: it's Puercan wherever K/Pg lies.
    get '/search?scale=ICS&period=Cretaceous'

    # Naming the ash narrows K/Pg's `range` to 65.5 to 66.03, and through that the jaw's age to 65 to
    # 66.03. K/Pg's `ma` and `plus_minus` stay, and withdrawing the name would undo it.
    post /specimens/ash/statements '{"age": {"named": {"scale": "ICS", "period": "Cretaceous"}}}'
    get /scales/ICS
    get /specimens/jaw

    # This is refused, since K/Pg would have to be older than the jaw and no older than the ash.
    post /specimens/jaw/statements '{"age": {"measured": {"min_ma": 66.1, "max_ma": 66.4}}}'

- A boundary's `range` spans its dates in all readings. A period's `age`, and a search's `searched`,
  run from its end's `min_ma` to its start's `max_ma`.
- A match is certain if it's in the period in every reading, and possible if in some but not all. A
  range inside `searched` isn't enough to be certain.
- A change that would leave no reading gets 409 `contradiction`. Where order alone conflicts, the
  message names a boundary in place of ages.
- A scale's own checks, and the order of its listing, go by `ma` alone, so error bars may overlap.
- A revision that leaves `plus_minus` out makes the date exact. A `plus_minus` gets 400 if it's
  negative, has over six decimal places, reaches outside 0 to 13,800 Ma, or comes with `same_as`.

All the specimens that are named by periods with error bars can narrow each other, so a request about
one of them reads them all. For a large import, it's much quicker to add the error bars afterward,
if the statements fit without them.

## Renaming a period
A revision may have a `rename`. The period keeps its boundaries, its parent, its children and its
specimens. To go on with the tour:

    # The Maastrichtian's `parent` is now Chalk, and a search for that finds what the Cretaceous had.
    post /scales/ICS/revisions '{"rename": {"period": "Cretaceous", "to": "Chalk"}}'
    get '/search?scale=ICS&period=Chalk'

    # The old name now gets 404 in a search, and 409 `undefined_name` in a new statement.
    get '/search?scale=ICS&period=Cretaceous'
    post /specimens/shell/statements '{"age": {"named": {"scale": "ICS", "period": "Cretaceous"}}}'

    # The ash's statement still reads Cretaceous, as it was recorded. Its `period_now` is Chalk.
    get /specimens/ash/statements

    # The rename is made first, so the revision's other entries use the new name.
    post /scales/ICS/revisions '{"rename": {"period": "Chalk", "to": "Cretaceous"},
      "periods": {"Lower": {"start": "J/K", "end": "base Maas", "parent": "Cretaceous"}}}'

A `period` that the scale doesn't have gets 409 `undefined_name`, and a `to` that it already has gets
409 `taken`. An old name may go to another period, which gets none of the first one's specimens.

## Routes
The roles are `student`, `researcher`, `curator` and `admin`, and each may do all that the earlier
ones may. A `?` marks what may be left out. In a path, write a name's slash as `%2F`.

| Route | Who | Takes, or gives |
|-|-|-|
| `POST /join`, `POST /login` | anyone | `{name, password}`, and gives a bearer `token` |
| `GET /me`, `POST /logout` | student | |
| `POST /me/password` | student | `{old_password, new_password}`, and gives a new `token`. All of the member's earlier tokens stop working |
| `PUT /members/NAME/role` | admin | `{role}`, for any member but the caller, even another admin |
| `POST /scales` | curator | `{name, boundaries?, periods?, note?}` |
| `POST /scales/NAME/revisions` | its curator, or an admin | `{rename?, boundaries?, periods?, note?}`. `rename` is `{period, to}`, and is made first. Each other entry adds or replaces that name, or removes it if it's `null`. All are made, or none |
| `GET /scales` | student | A list of names |
| `GET /scales/NAME` | student | Its boundaries and periods with their dates and ranges, oldest first, and a parent before its children |
| `GET /scales/NAME/revisions` | student | A list of who changed what |
| `POST /specimens` | researcher | `{number, description?}` |
| `GET /specimens`, `GET /specimens/NUMBER` | student | A list, or one, with the narrowed `age` |
| `POST /specimens/NUMBER/statements` | researcher | `{age, source?}` |
| `GET /specimens/NUMBER/statements` | student | A list of what was recorded. A statement that isn't withdrawn, and whose period now has another name, has that as `period_now` |
| `GET /specimens/NUMBER/mentions` | student | A list of the statements whose `older_than` is this specimen, even withdrawn ones. Each adds `specimen`, the number that it was recorded on. They're in order of that, and then as recorded |
| `POST /specimens/NUMBER/statements/ID/withdrawal` | its author, or an admin | `{reason?}`. The statement stops counting, and stays on record |
| `GET /search?scale=S&period=P` | student | The lists `certain` and `possible`. Add `only=certain` or `only=possible` for just one |
| `GET /healthz` | anyone | |

Lists and searches come in pages of up to `limit` (100, and at most 1,000). While a reply has
`next`, pass it as `from`. A write that repeats an `Idempotency-Key` header isn't made twice.

A failure is `{error, message}`. A change that doesn't fit the other facts gets 409, with the error
`contradiction`, `circular_definition`, `undefined_name` or `taken`. The first two always have a
`chain`:

    {"error": "contradiction",
     "message": "jaw would be at least 66.01 Ma old, and younger than 66 Ma",
     "chain": [
       {"kind": "statement", "text": "ash measures 66.01 to 66.03 Ma, says head", "specimen": "ash", "id": "…"},
       {"kind": "statement", "text": "shell is older than ash, says head", …},
       {"kind": "statement", "text": "jaw is older than shell, says head", …},
       {"kind": "statement", "text": "jaw is Puercan (NALMA), says head", …},
       {"kind": "period", "text": "Puercan (NALMA) runs from base to top", "scale": "NALMA", "period": "Puercan"},
       {"kind": "boundary", "text": "boundary base (NALMA) is tied to boundary K/Pg (ICS)", …},
       {"kind": "boundary", "text": "boundary K/Pg (ICS) is at 66 Ma", "scale": "ICS", "boundary": "K/Pg"}]}

NOTES.md has the finer rules, and the quotas.

## What's proved, and what's tested
A *standing* statement is one that hasn't been withdrawn. A catalog is *sound* if its scales fit
together and it has a reading (see Error bars), so that all its standing statements can be true at once.

**Proved:**
- **Scales** (`Calendar.new`). A boundary's date, or its error bar, is the one that its ties lead to,
  and a period runs between its boundaries' dates. Scales are found to fit together just when every
  boundary leads to a date and, by `ma`, every period starts before it ends, lies inside its parent,
  isn't nested in itself and overlaps no sibling.
- **Ranges** (`Survey.age` and `Survey.range`). A specimen's range has every year that some reading of
  the whole catalog gives it, and no other. A boundary's runs from its youngest date in any reading to
  its oldest, rounded outward to whole years, and stays within its error bar. Withdrawn statements
  don't count.
- **Searches** (`search.run`). A specimen is certain just when it's in the period in every reading,
  and possible just when it's in some but not all. So a specimen that's named by a period is certain
  for it, and no match for its siblings, however wide the error bars. `searched` is the period's
  widest extent, and has each certain match's range inside it. Following `next` to the last page gives
  every match of the kinds asked for, and nothing else. Each comes once, in order, with its own range.
  A `from` that could be a catalog number, such as a count, gives the first page
  (`no_name_is_a_cursor`). That another list's cursor does is only tested.
- **Saved data** (`State.rules`). A new catalog is sound, and every change by any route keeps it so.
- **Refusals** (`add_statement` and `redefine`). The check on a new statement, or on a scale's new
  definition, refuses it only if the catalog wouldn't be sound with it. Neither makes it fit by
  changing another scale or withdrawing a statement.
- **Renames** (`rename_period`, `rename_keeps_ranges` and `rename_keeps_matches`). The check on a rename
  refuses it just when the old name is no period of that scale, or the new one already is. The period
  keeps its boundaries, its parent, its children and its standing statements, and no other period
  gains or loses any. A rename alone changes no specimen's age and no boundary's range, and the new
  name has just the certain and possible matches that the old one had.
- **Names in new statements** (`labels.for_new`). A name is taken to mean the period that has it at
  the time, even if another had it before. That the statement is then saved with that meaning is only
  tested.
- **Short chains** (`narrow`). When a specimen would have to be older than one date and younger than
  another, no shorter chain can be made from the chain's own "older than"s and the same specimens'
  names and measurements. That all of those names and measurements are considered is only tested.
  - If one of the specimens, or any that "older than"s link them to, is named by a period with an
    error bar, the whole rule is only tested.
  - The rule doesn't cover a ring of "older than"s. That may be shown whole, even if names or
    measurements would show a conflict in fewer statements.
- **Records** (`State.rules`). No route changes or removes a recorded statement. A change to a scale
  doesn't make or withdraw one either.

src/calendar_spec.stet, src/timeline.stet, src/evidence.stet, src/facts.stet, src/narrowing.stet,
src/search_spec.stet, src/calendar_renames.stet and src/renames_spec.stet define the claims' terms.

**Where the proofs stop:**
- They trust the store's tables, indexes and walks.
- They're about calls that finish. That none panics or runs for ever is only tested, apart from the
  panic on a catalog that isn't sound, which a sound one is proved never to reach.
- They start from a request's values and end at a reply's. HTTP and JSON are only tested, as is
  that a route hands the right values to the proved function, and replies with its answer.
- A change that passes a proved check can still be refused for another reason, such as a quota.
- Ranges, searches, refusals and renames are proved for a sound catalog. Nothing tests the whole
  catalog as the server starts or saves, so data from before these proofs is taken to be sound.
- A search's claims are about each page, on the catalog as it is then. What happens when the catalog
  changes between pages is only tested.
- They count "older" as by at least a hundred-millionth of a year. It's only tested that this is fine
  enough, so that the longest succession that the quotas allow fits in one year.
- The claims rely on the program's own code for the limits of 0 and 13,800 Ma, and for an error bar's
  middle and ends. So those are only tested.

**Checked as the server runs, and tested:**
- On every change: who may record, withdraw and revise; that a withdrawal and a scale's history are
  final; that only a revision of a scale changes which of its periods a statement is about; and the
  quotas.
- On every change of role: that it's made by an admin, to someone else, and that they're still an
  admin afterward. So there's always one left.
- On every refusal of ages: that each statement picked for the chain leads on to the next. Given that,
  it's proved that each is a standing statement or the refused one, and that they and the scales
  can't all be true.

**Only tested:**
- That a revision makes just the changes that it lists, the dates and ranges in
  `GET /scales/NAME` and `GET /specimens`, and the order of a scale's periods.
- That a reply shows the chain that was picked, that its words and its message are true, that its
  periods and boundaries are enough to show the conflict, and that a ring has no statement to spare.
- That a chain has no shortcut, where Short chains leaves that to tests (also src/chains.tests).
- That a specimen's statements and mentions are listed whole and in order, with the right
  `period_now`.
- Which error bars and renames get 400, and that ties and histories show them.
- That every scale and specimen can be reached by its path, whatever its name (src/routing.tests).
- Which error a refused rename gets, and that a renamed period keeps its place in a listing.
- That writers who race are taken one at a time, and that acknowledged changes survive crashes and
  disk faults.
- That a password is changed only by its own member, who gives the old one, and that this ends their
  earlier tokens. That runs beside a model too (src/accounts_model.tests). package.stet forbids the
  library's calls that set a password without the old one, or disable or remove an account.
- That a history is read back whole and in order, and doesn't fill the memory however long it gets
  (test/endless_writes.py and slow/long_history.py), and that an older build's data opens unchanged
  (test/upgrade.py).
- That a catalog within its quotas can still be read and changed. With every quota reached, every
  text at its longest and all 100,000 specimens in one succession, a request takes up to about 3.5 s
  of the 10 s that it's allowed, or 4.5 s with an error bar on every dated boundary
  (slow/full_catalog.sh). Other writers wait meanwhile. That catalog needs a server with 4 GiB of
  memory.

The first four are tested by running the server beside a model of five specimens (src/model.tests).
Without error bars it tries every age, and with them it asks whether each answer could be otherwise in
some reading. It records and withdraws statements, adds, redefines and removes the boundaries and
periods of two scales, renames periods, follows lists and searches to their last page, and reads every
chain.
