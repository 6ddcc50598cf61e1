// The routes for time scales.
import error
import format { Flat }
import json { Json }
import server/http { Created, Reply, Request, Response, SignedIn }
import server/saved_state { Tx }
import server/verbs { Verbs }
import ./access { Curator }
import ./calendar { Calendar }
import ./definitions { Changes, Definition }
import ./evidence { stays_consistent }
import ./renames { is_renamed, rename_period }
import ./state { StatementKey, database, Revision, Scale, sign, State }
import ./survey { Survey }
import ./terms { BoundaryRef, Ma, Name, Period, PeriodRef, Range, Remark, Span, Tie }
import ./routing { name_in, Paging, Segment, write_or_explain }

pub fn add_routes(edit router: http.Router<Text>) {
  router.read("GET /scales", list)
  router.read("GET /scales/:name*", show)
  router.read("GET /scales/:name*/revisions", history)

  // These take a whole scale.
  router.with(http.Options { max_body: 1 << 20 }, group => {
    group.write("POST /scales", create)
    group.write("POST /scales/:name*/revisions", revise)
  })
}

data Summary is Json { name: Text, curator: Text }
data Summaries is Json { scales: List<Summary>, next: Text? }

fn list(_: SignedIn<Text>, request: Request, paging: Paging) -> Summaries {
  database.read(request, state => {
    page = state.scales.all().page(paging.from, paging.limit, (name, scale) => {
      Summary { name, curator: scale.curator.name }
    })

    Summaries { scales: page.items, next: page.next }
  })
}

data BoundaryView { name: Name, ma: Ma, range: Range, tie: Tie }
data PeriodView { name: Name, start: Name, end: Name, parent: Name?, age: Span }

data ScaleView is Json {
  name: Name,
  curator: Text,
  boundaries: List<BoundaryView>,
  periods: List<PeriodView>,
}

// Lists the oldest first, and a period before the shorter ones that start with it. That goes by
// `ma` alone. Periods that have the same dates are nested in each other, and the outer comes first.
fn view(edit survey: Survey, scale_name: Name, scale: Scale) -> ScaleView {
  boundaries = scale.definition.boundaries.map((name, tie) => {
    date = survey.calendar.date(BoundaryRef { scale: scale_name, boundary: name })
      else panic("the calendar has this scale")
    BoundaryView { name, ma: date.ma(), range: survey.range(date), tie }
  })

  periods = scale.definition.periods.map((name, period) => {
    extent = survey.calendar.dated(PeriodRef { scale: scale_name, period: name })
    age = survey.widest(extent)
    (
      extent.span(),
      PeriodView { name, start: period.start, end: period.end, parent: period.parent, age },
    )
  })

  depths = depths_of(scale.definition.periods)
  ScaleView {
    name: scale_name,
    curator: scale.curator.name,
    boundaries: boundaries.sorted_by(it => -it.ma.units),
    periods: periods
      .sorted_by(((span, it)) => (-span.max_ma.units, span.min_ma.units, depths[it.name]))
      .map(it => it.1),
  }
}

// How many periods each one is nested in. The scale has to fit together. No parent is followed
// twice, since periods may be nested thousands deep.
fn depths_of(periods: Map<Name, Period>) -> Map<Name, Int> {
  var depths = Map<Name, Int>()
  for first, _ in periods {
    var line = List<Name>(), at: Name? = first
    while at is some(name) and not depths.has(name) {
      line.push(name)
      at = periods[name].parent
    }

    top = if at is some(known) { depths[known] + 1 } else { 0 }
    for i, name in line.reversed() { depths[name] = top + i }
  }

  depths
}

fn show(_: SignedIn<Text>, request: Request, name: Segment) -> ScaleView {
  scale_name = name_in(name)
  database.read(request, state => {
    scale = error.found(state.scales.get(scale_name))
    var survey = Survey(state, state.calendar())
    view(edit survey, scale_name, scale)
  })
}

data RevisionView { changes: Changes, note: Text, by: Text, at: Moment }
data History is Json { revisions: List<RevisionView>, next: Text? }

fn history(_: SignedIn<Text>, request: Request, name: Segment, paging: Paging) -> History {
  scale_name = name_in(name)
  database.read(request, state => {
    if not state.scales.has(scale_name) { fail error.not_found() }
    page = state.revisions.all().under(scale_name).page(paging.from, paging.limit, (_, it) => {
      RevisionView {
        changes: it.changes,
        note: it.note,
        by: it.signature.name,
        at: it.signature.at,
      }
    })

    History { revisions: page.items, next: page.next }
  })
}

// A new scale has nothing to rename.
data NewScale is Json {
  name: Name,
  boundaries: Map<Name, Tie?> = Map(),
  periods: Map<Name, Period?> = Map(),
  note: Remark = "",
}

fn create(curator: Curator, request: Request, new: NewScale) -> Response {
  write_or_explain(request, curator.caller, (state, tx) => {
    if state.scales.has(new.name) {
      fail error.conflict("a scale already has that name", code: "taken")
    }

    blank = Scale { definition: Definition {}, curator: sign(tx) }
    changes = Changes { boundaries: new.boundaries, periods: new.periods }
    Created(save(edit state, edit tx, new.name, blank, changes, new.note)).respond()
  })
}

data NewRevision is Json { changes: Flat<Changes>, note: Remark = "" }

fn revise(curator: Curator, request: Request, name: Segment, new: NewRevision) -> Response {
  scale_name = name_in(name)
  write_or_explain(request, curator.caller, (state, tx) => {
    scale = error.found(state.scales.get(scale_name))
    if not access.may_revise(tx, scale.curator.member_id) {
      fail error.forbidden("only its own curator or an admin may revise a scale", code: "not_yours")
    }

    Created(save(edit state, edit tx, scale_name, scale, new.changes.value, new.note)).respond()
  })
}

// The changes are judged together, since a period can't move to another parent unless their
// boundaries move too. If this fails with a Conflict, the caller has to discard the State.
fn save(
  edit state: State,
  edit tx: Tx,
  name: Name,
  take scale: Scale,
  changes: Changes,
  note: Remark,
) -> ScaleView {
  claim if succeeds and (old state).is_sound() { state.is_sound() }

  // A rename alone does nothing more.
  claim if succeeds
      and (old state).is_sound()
      and changes.boundaries.is_empty()
      and changes.periods.is_empty()
      and changes.rename is some(rename) {
    is_renamed((old state).evidence(), state.evidence(), name, rename)
      and identical(state.specimens, old state.specimens)
  }

  if changes.rename is some(rename) { scale = rename_period(edit state, name, rename) }
  scale.definition.apply(changes)
  state.revisions.insert((name, tx.new_id()), Revision { changes, note, signature: sign(tx) })
  redefine(edit state, name, scale)
}

fn redefine(edit state: State, name: Name, scale: Scale) -> ScaleView {
  // A scale is refused only if it has to be.
  claim identical(state.scales.row(name), some(scale))
  claim if (old state).is_sound() { succeeds == state.is_sound() }

  // Nothing else gives way to make it fit.
  claim state.scales.differs_only_at(old state.scales, name)
  claim identical(state.statements, old state.statements)
    and identical(state.withdrawals, old state.withdrawals)
    and identical(state.moved_labels, old state.moved_labels)

  spec earlier = state.evidence()
  before = state.calendar()
  state.scales.put(name, scale)
  var survey = Survey(state, Calendar(state.definitions()))
  survey.check_revision(before)
  prove every key: StatementKey {
    state.evidence().can_mend(:specimen(key.0)) or state.evidence().asks_no_more(earlier, key)
  }

  proof stays_consistent(earlier, state.evidence())
  view(edit survey, name, scale)
}
