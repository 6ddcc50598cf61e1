// Picks the chain that explains a contradiction. There are two ways, and only this file chooses
// between them.
//
// - With exact dates (chains_exact.stet), it walks back along the links that `narrow` followed.
//   That's proved to give a short chain. The proof counts one tick for each link, so it doesn't
//   hold for a boundary, which may be level with its neighbor.
// - With error bars (chains_error_bars.stet), it searches a graph for the cycle that has the fewest
//   statements. That its chains are short is only tested.
//
// The search would do for exact dates too. But it has no such proof, and where several chains would
// do, it may pick another.
part chains_exact, chains_error_bars

import graph { Network }
import ./conflict { Source, Step }
import ./facts { Bound, Contradiction, Directed, Facts, graph_of, Link, Ring, Squeeze }

// How `narrow` found out that the facts conflict. `no_age_left` has each point's youngest age.
pub type Symptom = ring_of_links | no_age_left(List<Int>)

pub fn pick(facts: Facts, symptom: Symptom) -> Contradiction {
  proved require if symptom is :no_age_left(youngest) {
    youngest.size == facts.count() and every it in facts.floors { it.is_below(youngest[it.point]) }
  }

  claim result.is_drawn_from(facts)
  claim if result is :squeeze(chain) and not facts.has_boundaries() { is_direct(chain, facts) }

  if facts.has_boundaries() { return find_cheapest(facts) }
  match symptom {
    :ring_of_links => :ring(find_ring(facts))
    :no_age_left(youngest) => :squeeze(find_squeeze(facts, youngest))
  }
}

// Takes the steps that tell the picked chain. With exact dates they run from one date to another,
// and all are shown, even if that's the same boundary at both ends. With error bars a chain can
// pass through a boundary, whose ties are then traced on the way in and again on the way out.
pub fn steps_to_show(facts: Facts, take steps: List<Step>) -> List<Step> {
  if facts.has_boundaries() { without_repeats(steps) } else { steps }
}

fn without_repeats(take steps: List<Step>) -> List<Step> {
  var seen = Set<Source>(), firsts = List<Step>()
  for step in take steps {
    if seen.has(step.source.value) { continue }
    seen.add(step.source.value)
    firsts.push(step)
  }

  firsts
}

// No conflict that's made of this chain's links, and of any bounds on its specimens, is shorter.
pub spec fn is_direct(chain: Squeeze, facts: Facts) -> Bool {
  every other: Squeeze {
    if stays_on(other, chain, facts) { other.links.size >= chain.links.size }
  }
}

spec fn stays_on(other: Squeeze, chain: Squeeze, facts: Facts) -> Bool {
  facts.floors.has(other.floor)
    and facts.ceilings.has(other.ceiling)
    and passes(chain, other.floor.point)
    and passes(chain, other.ceiling.point)
    and every link in other.links { chain.links.has(link) }
}

spec fn passes(chain: Squeeze, point: Size) -> Bool {
  point == chain.floor.point or any link in chain.links { link.older == point }
}
