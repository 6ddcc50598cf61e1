// What a rename's claims mean, and what follows from them. This is rule 10 of NOTES.md.
part of renames

// The period has its new name in its scale and in what each standing statement means, and nothing
// else differs.
pub spec fn is_renamed(was: Evidence, now: Evidence, scale: Name, rename: Rename) -> Bool {
  opaque
  differ_by(was.scales, now.scales, scale, rename) and every key: StatementKey {
    now.standing(key)
      == if was.standing(key) is some(:named(period)) {
        some(Age.named(rename.swap_in(scale, period)))
      } else {
        was.standing(key)
      }
  }
}

// A rename changes no specimen's age and no boundary's range.
pub proof fn rename_keeps_ranges(was: Evidence, now: Evidence, scale: Name, rename: Rename) {
  require is_renamed(was, now, scale, rename)
  claim every number: Name {
    every it: Span { now.gives_range(number, it) == was.gives_range(number, it) }
  }

  claim have_same_dates(was.scales, now.scales) and every date: Date {
    every it: Ma {
      now.gives_youngest(date, it) == was.gives_youngest(date, it)
        and now.gives_oldest(date, it) == was.gives_oldest(date, it)
    }
  }

  rename_keeps_dates(was.scales, now.scales, scale, rename)
  rename_keeps_readings(was, now, scale, rename)
}

pub proof fn rename_keeps_readings(was: Evidence, now: Evidence, scale: Name, rename: Rename) {
  require is_renamed(was, now, scale, rename)
  claim every it: Timeline { now.allows(it) == was.allows(it) } by {
    if was.allows(it) { rename_loses_no_reading(was, now, scale, rename, it) }

    // The same swap leads back, so no reading is gained either.
    prove is_renamed(now, was, scale, rename)
    if now.allows(it) { rename_loses_no_reading(now, was, scale, rename, it) }
  }
}

proof fn rename_loses_no_reading(
  was: Evidence,
  now: Evidence,
  scale: Name,
  rename: Rename,
  timeline: Timeline,
) {
  require is_renamed(was, now, scale, rename), was.allows(timeline)
  claim now.allows(timeline)

  rename_keeps_scales_in_shape(was.scales, now.scales, scale, rename, timeline)
  prove every key: StatementKey { now.holds(key, timeline) } by {
    if now.standing(key) is some(:named(period)) {
      rename_keeps_extent(was.scales, now.scales, scale, rename, period)
    }
  }
}

proof fn names_only_periods(evidence: Evidence, name: PeriodRef) {
  require evidence.is_consistent(), not is_defined(evidence.scales, name)
  claim every key: StatementKey { evidence.standing(key) != :named(name) }
}
