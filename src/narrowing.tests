import ./facts { Bound, Kind, Reason }
import ./terms { ErrorBar, Ma, Span }

type Specimen = Int where 0 <= it < 3
type Year = Int where 0 <= it < 3
type Statement = within(Specimen, Year, Year) | older(Specimen, Specimen)

fn years(from: Int, to: Int) -> Span { Span { min_ma: Ma.units(from), max_ma: Ma.units(to) } }

// `within` names the first and the last year, in either order.
fn facts_of(statements: [Statement]) -> Facts {
  var floors = List<Bound>(), ceilings = List<Bound>(), links = List<Link>()
  for i, said in statements {
    reason = Reason.statement(i)
    match said {
      :within(point, a, b) => {
        floors.push(Bound { reason, point, ma: Ma.units(min(a, b)), gap: 0 })
        ceilings.push(Bound { reason, point, ma: Ma.units(max(a, b) + 1), gap: 1 })
      }
      :older(older, younger) => links.push(Link { reason, older, younger, gap: 1 })
    }
  }

  Facts { kinds: List.filled(3, Kind.specimen), floors, ceilings, links }
}

fn spans_of(facts: Facts) -> List<Span> { narrow(facts).map(it => it.whole_years()) }

fn statements_in(contradiction: Contradiction) -> List<Size> {
  reasons = match contradiction {
    :ring(ring) => ring.links.map(link => link.reason)
    :squeeze(it) => [it.floor.reason] + it.links.map(link => link.reason) + [it.ceiling.reason]
  }

  reasons.filter_map(reason => if reason is :statement(i) { some(i) } else { none })
}

// Tries every age for each specimen, in thirds of a year so that all three fit in order in one.
// The fourth year stands for everything older than any statement names.
fn timelines_allowed_by(statements: [Statement]) -> List<[Int; 3]> {
  all = List.filled_by(12 * 12 * 12, n => [n % 12, n / 12 % 12, n / 144])
  all.filter(ages => statements.all(said => match said {
    :within(specimen, a, b) => min(a, b) <= ages[specimen] / 3 <= max(a, b)
    :older(older, younger) => ages[older] > ages[younger]
  }))
}

test "agrees with trying every timeline, and a chain has nothing to spare" (
  statements: List<Statement>,
) {
  timelines = timelines_allowed_by(statements)
  spans = spans_of(facts_of(statements)) catch contradiction {
    chain = statements_in(contradiction).map(i => statements[i])
    expect timelines_allowed_by(chain).is_empty()
    for i in 0..chain.size {
      expect not timelines_allowed_by(chain[..i] + chain[i + 1..]).is_empty()
    }

    return
  }

  for specimen, span in spans {
    possible_years = timelines.map(ages => ages[specimen] / 3)
    expect possible_years.min() == span.min_ma.units
    expect possible_years.max() == min(span.max_ma.units - 1, 3)
  }
}

test "bounds travel both ways along links" {
  expect spans_of(facts_of([:older(0, 1), :older(1, 2), :within(2, 1, 2), :within(0, 0, 1)]))
    == [years(1, 2), years(1, 2), years(1, 2)]
}

test "a specimen that nothing limits could be of any age" {
  expect spans_of(facts_of([:older(0, 1), :within(1, 1, 1)]))
    == [Span { min_ma: 0.000001, max_ma: 13_800 }, years(1, 2), Span { min_ma: 0, max_ma: 13_800 }]
}

test "spans that only touch contradict each other" {
  expect spans_of(facts_of([:within(0, 0, 0), :within(0, 1, 1)])) fails :squeeze(_)
}

test "a long succession fits in the oldest year there is, and can't be closed into a ring" {
  count = 100_000
  reason = Reason.statement(0)
  facts = Facts {
    kinds: List.filled(count, Kind.specimen),
    floors: [Bound { reason, point: count - 1, ma: 13_799.999999, gap: 0 }],
    ceilings: [Bound { reason, point: count - 1, ma: 13_800, gap: 1 }],
    links: List.filled_by(count - 1, i => Link { reason, older: i, younger: i + 1, gap: 1 }),
  }

  expect spans_of(facts).all(span => span == Span { min_ma: 13_799.999999, max_ma: 13_800 })

  closing = Link { reason, older: count - 1, younger: 0, gap: 1 }
  expect narrow(Facts { ..facts, links: facts.links + [closing] }) fails :ring(_)
}

fn boundary(ma: Ma, plus_minus: Ma) -> Kind { :boundary(ErrorBar { ma, plus_minus }) }

test "a specimen narrows a boundary, and through it another specimen" {
  reason = Reason.statement(0)
  facts = Facts {
    kinds: [:specimen, boundary(66, 0.5), :specimen],
    floors: [Bound { reason, point: 0, ma: 66.1, gap: 0 }],
    ceilings: [],
    links: [
      Link { reason, younger: 0, older: 1, gap: 1 },
      Link { reason, younger: 1, older: 2, gap: 0 },
    ],
  }

  expect narrow(facts) == [
    Ticks { first: tick_of(66.1), last: tick_of(66.5) - 1 },
    Ticks { first: tick_of(66.1) + 1, last: tick_of(66.5) },
    Ticks { first: tick_of(66.1) + 1, last: tick_of(13_800) - 1 },
  ]

  closing = Link { reason, younger: 2, older: 0, gap: 1 }
  expect narrow(Facts { ..facts, links: facts.links + [closing] }) fails :ring(_)
  ceiling = Bound { reason, point: 2, ma: 66.1, gap: 1 }
  expect narrow(Facts { ..facts, ceilings: [ceiling] }) fails :squeeze(_)
}

type Place = Int where 0 <= it < 8

fn expect_one_pass_is_enough(pairs: [(Place, Place)], start: Place) {
  links = pairs.map(((younger, older)) => Link { reason: :precedence(0), younger, older, gap: 0 })
  facts = Facts { kinds: List.filled(8, boundary(2, 1)), floors: [], ceilings: [], links }
  ordered = youngest_first(facts, graph_of(8, links).strongly_connected_components())

  var youngest = List.filled(8, 0), oldest = List.filled(8, 1)
  youngest[start] = 1
  oldest[start] = 0
  for it in ordered {
    youngest[it.older] = max(youngest[it.older], youngest[it.younger])
  }

  for it in reverse ordered {
    oldest[it.younger] = min(oldest[it.younger], oldest[it.older])
  }

  expect links_hold(facts, youngest) and links_hold(facts, oldest)
}

test "one pass each way is enough, however boundaries are forced to coincide" (
  pairs: List<(Place, Place)>,
  start: Place,
) {
  expect_one_pass_is_enough(pairs, start)
}

test "one pass each way is enough for a ring that's listed out of order" {
  expect_one_pass_is_enough([(2, 0), (5, 2), (3, 5), (0, 4), (0, 3)], each(0..8))
}
