// Lemmas on how the catalog stays consistent when a change checks only some of its specimens.
part of evidence

// Whenever the old statements were all true, each new one is true too, or can be mended.
pub spec fn Evidence.is_checked_since(self, earlier: Evidence) -> Bool {
  every key: StatementKey { @can_mend(key.0) or @asks_no_more(earlier, key) }
}

// The statement no longer counts, or else it means what it did.
pub spec fn Evidence.asks_no_more(self, earlier: Evidence, key: StatementKey) -> Bool {
  opaque
  said = @standing(key) else return true
  earlier.standing(key) == said and match said {
    :named(period) => every it: Extent {
      if runs_over(earlier.scales, period, it) { runs_over(@scales, period, it) }
    }
    :measured(_) | :older_than(_) => true
  }
}

pub proof fn stays_consistent(earlier: Evidence, later: Evidence) {
  require later.is_checked_since(earlier)
  claim if earlier.is_consistent() { later.is_consistent() }

  prove every timeline: Timeline {
    if earlier.allows(timeline) { later.is_consistent() }
  } by {
    mend_the_rest(later, timeline, 0)
  }
}

// Mends one statement after another. The first `done` are already true.
proof fn mend_the_rest(evidence: Evidence, was: Timeline, done: Int) {
  spec keys = evidence.statements.keys()

  require was.is_within_time(), 0 <= done <= keys.size
  require every key: StatementKey { evidence.holds(key, was) or evidence.can_mend(key.0) }
  require every i in 0..done { evidence.holds(keys[i], was) }
  decreases keys.size - done

  claim evidence.is_consistent()

  if done == keys.size {
    // Every statement is true by now.
    prove evidence.allows(was)
  } else if evidence.holds(keys[done], was) {
    mend_the_rest(evidence, was, done + 1)
  } else {
    key = keys[done]
    prove every now: Timeline {
      if evidence.mends(was, key.0, now) { evidence.is_consistent() }
    } by {
      mend_the_rest(evidence, now, done + 1)
    }
  }
}
