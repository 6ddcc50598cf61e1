# Rock Ages On Custom Scales

An HTTP specimen catalog. Curators define nested time scales, and tie their boundaries to dates or
to other scales. Researchers say that a specimen is of a named period, within a measured range, or
older than another specimen. The service narrows each age from all of that, and a search by any
scale separates the certain matches from those that are only possible.

## Running it

    stet build
    ADMIN_NAME=head ADMIN_PASSWORD='a long password' tmp/main

It listens on `HOST` and `PORT` (127.0.0.1:8080), and keeps its data in the folder `DATA` (data/).
The two `ADMIN_` settings create the first admin, who gives everyone else their roles.

## A tour
Ages are in Ma, which is millions of years.

    URL=http://127.0.0.1:8080
    TOKEN=$(curl -s $URL/login --json '{"name": "head", "password": "a long password"}' |
      sed 's/.*"token":"\([^"]*\)".*/\1/')
    get() { curl -s -w '\n' -H "Authorization: Bearer $TOKEN" "$URL$1"; }
    post() { curl -s -w '\n' -H "Authorization: Bearer $TOKEN" "$URL$1" --json "$2"; }

    # Two scales, one tied to the other. A period starts at its older boundary.
    post /scales '{"name": "ICS",
      "boundaries": {"J/K": {"ma": 145}, "base Maas": {"ma": 72.1}, "K/Pg": {"ma": 66}},
      "periods": {"Cretaceous": {"start": "J/K", "end": "K/Pg"},
                  "Maastrichtian": {"start": "base Maas", "end": "K/Pg", "parent": "Cretaceous"}}}'
    post /scales '{"name": "NALMA",
      "boundaries": {"base": {"same_as": {"scale": "ICS", "boundary": "K/Pg"}}, "top": {"ma": 65}},
      "periods": {"Puercan": {"start": "base", "end": "top"}}}'

    # Three specimens, and the three kinds of statement.
    for n in ash jaw shell; do post /specimens "{\"number\": \"$n\"}"; done
    post /specimens/jaw/statements '{"age": {"named": {"scale": "NALMA", "period": "Puercan"}}}'
    post /specimens/ash/statements '{"age": {"measured": {"min_ma": 66.01, "max_ma": 66.03}}}'
    post /specimens/shell/statements '{"age": {"older_than": "ash"}, "source": "notebook 4"}'

    # The ash is certainly Cretaceous, and the shell possibly.
    get '/search?scale=ICS&period=Cretaceous'

    # This is refused, with the chain from the ash's measurement to the date of K/Pg.
    post /specimens/jaw/statements '{"age": {"older_than": "shell"}}'

    # After a revision, the ash is certainly Puercan. No statement has changed.
    post /scales/ICS/revisions '{"boundaries": {"K/Pg": {"ma": 66.043}}, "note": "Renne 2013"}'
    get '/search?scale=NALMA&period=Puercan'

## Routes
The roles are `student`, `researcher`, `curator` and `admin`, and each may do all that the earlier
ones may. A `?` marks what may be left out. In a path, write a name's slash as `%2F`.

| Route | Who | Takes, or gives |
|-|-|-|
| `POST /join`, `POST /login` | anyone | `{name, password}`, and gives a bearer `token` |
| `GET /me`, `POST /logout` | student | |
| `PUT /members/NAME/role` | admin | `{role}` |
| `POST /scales` | curator | `{name, boundaries?, periods?, note?}` |
| `POST /scales/NAME/revisions` | its curator, or an admin | `{boundaries?, periods?, note?}`. Each entry adds or replaces that name, or removes it if it's `null`. All are made, or none |
| `GET /scales` | student | A list of names |
| `GET /scales/NAME` | student | Its boundaries and periods with their dates, oldest first |
| `GET /scales/NAME/revisions` | student | A list of who changed what |
| `POST /specimens` | researcher | `{number, description?}` |
| `GET /specimens`, `GET /specimens/NUMBER` | student | A list, or one, with the narrowed `age` |
| `POST /specimens/NUMBER/statements` | researcher | `{age, source?}` |
| `GET /specimens/NUMBER/statements` | student | A list of what was recorded |
| `POST /specimens/NUMBER/statements/ID/withdrawal` | its author, or an admin | `{reason?}`. The statement stops counting, and stays on record |
| `GET /search?scale=S&period=P` | student | The lists `certain` and `possible`. Add `only=certain` or `only=possible` for just one |
| `GET /healthz` | anyone | |

Lists and searches come in pages of up to `limit` (100, and at most 1,000). While a reply has
`next`, pass it as `from`. A write that repeats an `Idempotency-Key` header isn't made twice.

A failure is `{error, message}`. A change that doesn't fit the other facts gets 409, with the error
`contradiction`, `circular_definition` or `undefined_name`. The first two always have a `chain`:

    {"error": "contradiction",
     "message": "jaw would be at least 66.01 Ma old, and younger than 66 Ma",
     "chain": [
       {"kind": "statement", "text": "ash measures 66.01 to 66.03 Ma, says head", "specimen": "ash", "id": "…"},
       {"kind": "statement", "text": "shell is older than ash, says head", …},
       {"kind": "statement", "text": "jaw is older than shell, says head", …},
       {"kind": "statement", "text": "jaw is Puercan (NALMA), says head", …},
       {"kind": "period", "text": "Puercan (NALMA) runs from base to top", "scale": "NALMA", "period": "Puercan"},
       {"kind": "boundary", "text": "boundary base (NALMA) is tied to boundary K/Pg (ICS)", …},
       {"kind": "boundary", "text": "boundary K/Pg (ICS) is at 66 Ma", "scale": "ICS", "boundary": "K/Pg"}]}

NOTES.md has the finer rules, and the quotas.

## What's proved, and what's tested
**Proved:**
- Given the facts about a group of specimens, each range has every age that they allow, and neither
  end could be moved in by a year. Facts that get ranges can all be true, and facts that are refused
  can't. Gathering those facts from the stored statements and scales is only tested.
- The statements picked to explain such a refusal are among those facts, and conflict on their own.
  That rests on a check, made on every refusal, that they join up. Putting them into words, and
  adding the periods and ties behind them, is only tested.
- A range is judged certain just when every age in it is in the period, and no match just when none
  is. A search lists nothing as certain unless the range that it shows lies inside the period's.
  That a search looks at every specimen is only tested.
- No route changes or removes a recorded statement, so no revision does. This trusts the store.

**Checked on every change, and tested:** who may record, withdraw and revise; that a withdrawal and
a scale's history are final; and the quotas.

**Only tested:**
- That ties give the right dates, and that periods nest. Every arrangement of three periods on four
  boundaries is tried.
- That every statement and revision is checked before it's saved. The server is run beside a model
  that tries every age, and with writers that race.
- That a chain has no specimen's statement to spare, and that narrowing ends without a panic.
- That acknowledged changes survive crashes and disk faults.
- Speed. With every quota reached and all 100,000 specimens in one succession, a request takes up to
  about 0.8 s (slow/full_catalog.sh). Other writers wait meanwhile.
