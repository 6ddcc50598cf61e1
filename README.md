# Rock Ages On Custom Scales

This is an HTTP service that keeps a geology department's catalog of specimens. Curators define time
scales, and tie their boundaries to dates or to other scales. Researchers say that a specimen is of a
named period, within a measured range, or older than another specimen. The service works out each
specimen's age from all of that, so students can search by any scale, and see which rocks are
certainly of a period and which are only possibly so.

## Try it
Build the server, and start it with a name and a password for its first admin.

    stet build
    ADMIN_NAME=head ADMIN_PASSWORD='a long password' tmp/main

Then run these commands in another shell. Ages are in Ma, which is millions of years.

    URL=http://127.0.0.1:8080
    TOKEN=$(curl -s $URL/login --json '{"name": "head", "password": "a long password"}' |
      sed 's/.*"token":"\([^"]*\)".*/\1/')
    get() { curl -s -w '\n' -H "Authorization: Bearer $TOKEN" "$URL$1"; }
    post() { curl -s -w '\n' -H "Authorization: Bearer $TOKEN" "$URL$1" --json "$2"; }

    # Define two scales, and tie one to the other. A period starts at its older boundary.
    post /scales '{"name": "ICS",
      "boundaries": {"J/K": {"ma": 145}, "base Maas": {"ma": 72.1}, "K/Pg": {"ma": 66}},
      "periods": {"Cretaceous": {"start": "J/K", "end": "K/Pg"},
                  "Maastrichtian": {"start": "base Maas", "end": "K/Pg", "parent": "Cretaceous"}}}'
    post /scales '{"name": "NALMA",
      "boundaries": {"base": {"same_as": {"scale": "ICS", "boundary": "K/Pg"}}, "top": {"ma": 65}},
      "periods": {"Puercan": {"start": "base", "end": "top"}}}'

    # Add three specimens, and make one statement of each kind.
    for n in ash jaw shell; do post /specimens "{\"number\": \"$n\"}"; done
    post /specimens/jaw/statements '{"age": {"named": {"scale": "NALMA", "period": "Puercan"}}}'
    post /specimens/ash/statements '{"age": {"measured": {"min_ma": 66.01, "max_ma": 66.03}}}'
    post /specimens/shell/statements '{"age": {"older_than": "ash"}, "source": "notebook 4"}'

    # The search lists the ash as certain, and the shell as possible.
    get '/search?scale=ICS&period=Cretaceous'

    # This is refused: "jaw would be at least 66.01 Ma old, and younger than 66 Ma".
    # The reply's chain leads from the ash's measurement to the date of K/Pg.
    post /specimens/jaw/statements '{"age": {"older_than": "shell"}}'

    # After a revision, the ash is certainly Puercan, though no statement has changed.
    post /scales/ICS/revisions '{"boundaries": {"K/Pg": {"ma": 66.043}}, "note": "Renne 2013"}'
    get '/search?scale=NALMA&period=Puercan'

## Error bars
A boundary's date may have an error bar. Its true date is then somewhere from `ma - plus_minus` to
`ma + plus_minus`, and every period and tie that uses the boundary shares that date. A match is
certain only if it's in the period wherever the boundaries lie. These commands continue the example.

    # The ash could now be on either side of K/Pg, so it's only possibly Cretaceous.
    post /scales/ICS/revisions '{"boundaries": {"K/Pg": {"ma": 66, "plus_minus": 0.5}}}'
    get '/search?scale=ICS&period=Cretaceous'

    # Naming the ash narrows K/Pg's range to 65.5 to 66.03, and so the jaw's age to 65 to 66.03.
    post /specimens/ash/statements '{"age": {"named": {"scale": "ICS", "period": "Cretaceous"}}}'
    get /scales/ICS
    get /specimens/jaw

Error bars make requests slower, so add them after a large import if its statements fit without them.

## Renaming a period
A revision may rename a period. A statement keeps the name that was recorded, and unless it's
withdrawn, it also shows the period's present name as `period_now` whenever that's different.

    # The ash's statement still reads Cretaceous, and its period_now is Chalk.
    post /scales/ICS/revisions '{"rename": {"period": "Cretaceous", "to": "Chalk"}}'
    get /specimens/ash/statements

The rename is made first, so the revision's other entries use the new name. The old name is free at
once, and a period that takes it gets none of the renamed one's children or specimens.

## Routes
The roles are `student`, `researcher`, `curator` and `admin`, and each may do all that the earlier
ones may. Anyone may join as a student, and then read the whole catalog. A `?` below marks what may be
left out. In a path, write a name's slash as `%2F`.

| Route | Who | What it takes or gives |
|-|-|-|
| `POST /join`, `POST /login` | anyone | It takes `{name, password}`, and gives a bearer `token`. |
| `GET /me` | student | It gives the caller's name and role. |
| `POST /logout` | student | It ends the token that it's sent with. |
| `POST /me/password` | student | It takes `{old_password, new_password}`, and gives a new `token`. |
| `PUT /members/NAME/role` | admin | It takes `{role}`, for any other member, even an admin. |
| `POST /scales` | curator | It takes `{name, boundaries?, periods?, note?}`. |
| `POST /scales/NAME/revisions` | its curator, or an admin | It takes `{rename?, boundaries?, periods?, note?}`. Each boundary or period is added or replaced, or removed if it's `null`. All the changes are made, or none. |
| `GET /scales` | student | It lists the scales. |
| `GET /scales/NAME` | student | It gives the boundaries and periods, with their dates and ranges. They come oldest first by `ma`. Of periods that start together, the longer comes first, and a parent comes before its children. |
| `GET /scales/NAME/revisions` | student | It lists who changed what. |
| `POST /specimens` | researcher | It takes `{number, description?}`. |
| `GET /specimens`, `GET /specimens/NUMBER` | student | It gives all the specimens, or one, with the narrowed `age`. |
| `POST /specimens/NUMBER/statements` | researcher | It takes `{age, source?}`. |
| `GET /specimens/NUMBER/statements` | student | It lists what was recorded. |
| `GET /specimens/NUMBER/mentions` | student | It lists the statements whose `older_than` is this specimen, even withdrawn ones. They're in order of `specimen`, the number that each was recorded on, and then as recorded. |
| `POST /specimens/NUMBER/statements/ID/withdrawal` | its author, or an admin | It takes `{reason?}`. The statement stops counting, and stays on record. |
| `GET /search?scale=S&period=P` | student | It gives the lists `certain` and `possible`. Add `only=certain` or `only=possible` for just one. |
| `GET /healthz` | anyone | It answers 200 while the server is up. |

A token lasts for 30 days from when it was given, however much it's used.

Lists and searches come in pages of up to `limit` items, which is 100 unless you ask for 1 to 1,000.
While a reply has `next`, pass that as `from`. A write that repeats an `Idempotency-Key` header isn't
made twice.

A failure has an `error` and a `message`. A change that doesn't fit the other facts gets 409, with the
error `contradiction`, `circular_definition`, `undefined_name` or `taken`. The first two always have a
`chain` of the facts that conflict. Each step has a `text` to read, and says which statement, period
or boundary it is. NOTES.md has the finer rules, and the quotas.

## Looking after a server
The server listens on `HOST` and `PORT`, which are 127.0.0.1 and 8080 unless you set them. It keeps
its data in the folder that `DATA` names, or else in data/, and sets aside up to 350 MB of the disk.
A catalog that has reached every quota needs 4 GiB of memory. There a request can take about 5 s of
the 10 s that it's allowed, and other writers wait meanwhile.

**To take a backup,** stop the server, copy its whole data folder, and start it again.

    cp -RLp data backup

**To restore one,** stop the server, put a copy of the backup in the folder's place, and start it
again. Whatever came after the backup is lost, including changes of password and role.

    mv data data.replaced && cp -RLp backup data

**Take a backup before you upgrade,** since an older build may not open the folder afterward. One that
kept histories in memory can't open it after the first start, and one from before error bars or
renames can't once those have been used.

**If the admins' passwords are lost or stolen,** start the server with a new `ADMIN_PASSWORD`, and an
`ADMIN_NAME` that no member has. That adds an admin, who can make the others students. A thief could
demote the new admin too, so do this while only you can reach the server. Each name is used only once,
so starting again with the same settings restores no password and no role.

## What's proved, and what's tested
`stet prove` checks the proofs, and `stet test --scripts` runs the tests. The two scripts in slow/ are
run by hand.

**These things are proved:**
- Scales are accepted as fitting together just when their ties lead to dates and their periods are
  properly nested. Their dates are the ones that the ties lead to.
- A specimen's age and a boundary's range have all that the facts allow and no more, rounded outward
  to whole years.
- A search calls a specimen certain just when it has to be in the period, and possible just when it
  may or may not be. If the catalog doesn't change meanwhile, the pages give each match once. No count
  or catalog number is taken for a search's cursor.
- No route leaves the catalog contradicting itself. The check on a new statement or a revised scale
  refuses it only if it would.
- No route changes or removes a statement, and revising a scale doesn't make or withdraw one.
- A renamed period keeps its boundaries, parent, children and specimens. A rename alone changes no
  age, range or match.
- A refusal's chain from one date to another has no shortcut through its own specimens. That's only
  tested if one of them, or any that "older than"s link them to, is named by a period with an error
  bar. That all their names and measurements are considered is only tested too.

The proofs trust the store's library, and cover only calls that finish. They assume that data from
builds before the proofs has no contradiction. They start from a request's values and end at a
reply's, so HTTP, JSON and the routes' handling of those values are only tested.

**These things are checked as the server runs, and tested.** Every change is checked for who may make
it, for the quotas, for leaving withdrawals and histories as they were, and for leaving an admin. Every
chain of ages is checked for leading from each statement to the next. Given that, it's proved that
those statements and the scales can't all be true.

**Everything else is only tested.** That includes:
- the words of a chain and its message, and the periods and boundaries on it
- that a revision makes just the changes that it lists, and that a new statement is saved with the
  period that has its name at the time
- the dates, order and contents of lists, histories and scales as they're shown, including `period_now`
  and mentions, and that a path reaches every name
- the limits of 0 and 13,800 Ma, the ends of an error bar, and that the longest succession of specimens
  fits within a year
- passwords and tokens, writers who race, crashes, disk faults, backups and older builds' data
- that requests don't panic, and fit in their time and memory

Many of those tests run the server beside a slow model of five specimens, in src/model.tests.
