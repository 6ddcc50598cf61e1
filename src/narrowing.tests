type Specimen = Int where 0 <= it < 3
type Year = Int where 0 <= it < 3
type Statement = within(Specimen, Year, Year) | older(Specimen, Specimen)

fn years(from: Int, to: Int) -> Span { Span { min_ma: Ma.units(from), max_ma: Ma.units(to) } }

// `within` names the first and the last year, in either order.
fn facts_of(statements: [Statement]) -> Facts {
  var bounds = List<Bound>(), links = List<Link>()
  for statement, said in statements {
    match said {
      :within(specimen, a, b) =>
        bounds.push(Bound { statement, specimen, span: years(min(a, b), max(a, b) + 1) })
      :older(older, younger) => links.push(Link { statement, older, younger })
    }
  }

  Facts { count: 3, bounds, links }
}

fn statements_in(contradiction: Contradiction) -> List<Size> {
  match contradiction {
    :ring(ring) => ring.links.map(link => link.statement)
    :squeeze(it) =>
      [it.floor.statement] + it.links.map(link => link.statement) + [it.ceiling.statement]
  }
}

// Tries every age for each specimen, in thirds of a year so that all three fit in order in one.
// The fourth year stands for everything older than any statement names.
fn timelines_allowed_by(statements: [Statement]) -> List<[Int; 3]> {
  all = List.filled_by(12 * 12 * 12, n => [n % 12, n / 12 % 12, n / 144])
  all.filter(ages => statements.all(said => match said {
    :within(specimen, a, b) => min(a, b) <= ages[specimen] / 3 <= max(a, b)
    :older(older, younger) => ages[older] > ages[younger]
  }))
}

test "agrees with trying every timeline, and a chain has nothing to spare" (
  statements: List<Statement>,
) {
  timelines = timelines_allowed_by(statements)
  spans = narrow(facts_of(statements)) catch contradiction {
    chain = statements_in(contradiction).map(i => statements[i])
    expect timelines_allowed_by(chain).is_empty()
    for i in 0..chain.size {
      expect not timelines_allowed_by(chain[..i] + chain[i + 1..]).is_empty()
    }

    return
  }

  for specimen, span in spans {
    possible_years = timelines.map(ages => ages[specimen] / 3)
    expect possible_years.min() == span.min_ma.units
    expect possible_years.max() == min(span.max_ma.units - 1, 3)
  }
}

test "bounds travel both ways along links" {
  expect narrow(facts_of([:older(0, 1), :older(1, 2), :within(2, 1, 2), :within(0, 0, 1)]))
    == [years(1, 2), years(1, 2), years(1, 2)]
}

test "a specimen that nothing limits could be of any age" {
  expect narrow(facts_of([:older(0, 1), :within(1, 1, 1)]))
    == [Span { min_ma: 0.000001, max_ma: 13_800 }, years(1, 2), all_time]
}

test "spans that only touch contradict each other" {
  expect narrow(facts_of([:within(0, 0, 0), :within(0, 1, 1)])) fails :squeeze(_)
}

test "a long succession fits in the oldest year there is, and can't be closed into a ring" {
  count = 100_000
  links = List.filled_by(count - 1, i => Link { statement: i, older: i, younger: i + 1 })
  last_year = Span { min_ma: 13_799.999999, max_ma: 13_800 }
  bounds: List<Bound> = [Bound { statement: count, specimen: count - 1, span: last_year }]
  expect narrow(Facts { count, bounds, links }).all(span => span == last_year)

  closing = Link { statement: count - 1, older: count - 1, younger: 0 }
  expect narrow(Facts { count, bounds, links: links + [closing] }) fails :ring(_)
}
