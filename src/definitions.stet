// A time scale as its curator writes it, and how a revision edits that. Whether the result fits
// together is for calendar.stet to say.
import json { Json }
import ./conflict { Conflict }
import ./terms { Name, Period, PeriodRef, Tie }

pub data Definition is Json {
  boundaries: Map<Name, Tie> = Map(),
  periods: Map<Name, Period> = Map(),
}

pub fn Definition.size(self) -> Int { @boundaries.size + @periods.size }

pub data Rename is Json { period: Name, to: Name }

// New definitions for some of a scale's names. None removes the name. The rename comes first.
pub data Changes {
  boundaries: Map<Name, Tie?> = Map(),
  periods: Map<Name, Period?> = Map(),
  rename: Rename? = none,
}

pub Changes is Json { null_is_none = false }

pub fn Definition.rename(edit self, rename: Rename) {
  proved require @periods.has(rename.period), not @periods.has(rename.to)
  claim identical(@boundaries, old @boundaries)
  claim if (old @periods).all((_, it) => it.parent != rename.to) {
    every name: Name {
      @periods.get(rename.swap(name)) == rename.swap_parent((old @periods).get(name))
    }
  }

  var periods = Map<Name, Period>()
  for name, period in @periods {
    invariant if @periods.all((_, it) => it.parent != rename.to) {
      every it: Name {
        periods.get(rename.swap(it))
          == if _rest.has(it) { none } else { rename.swap_parent(@periods.get(it)) }
      }
    }

    parent = if period.parent == rename.period { rename.to } else { period.parent }
    periods[if name == rename.period { rename.to } else { name }] = Period { ..period, parent }
  }

  @periods = periods
}

// Makes all the changes but the rename.
pub fn Definition.apply(edit self, changes: Changes) {
  claim if changes.boundaries.is_empty() and changes.periods.is_empty() {
    succeeds and identical(self, old self)
  }

  overwrite(edit @boundaries, changes.boundaries)
  overwrite(edit @periods, changes.periods)
}

fn overwrite<T: Copy + Owned>(edit entries: Map<Name, T>, changes: Map<Name, T?>) {
  for name, change in changes {
    if change is some(entry) {
      entries[name] = entry
    } else if entries.swap_remove(name) is none {
      fail Conflict { error: :undefined_name, message: "there's no {name} to remove", chain: [] }
    }
  }
}

// Nothing has the new name beforehand, so a rename is the same as swapping the two. A swap undoes
// itself, so what's proved of it in one direction holds in the other.
pub spec fn Rename.swap(self, name: Name) -> Name {
  if name == @period { @to } else if name == @to { @period } else { name }
}

pub spec fn Rename.swap_parent(self, period: Period?) -> Period? {
  it = try period
  Period { ..it, parent: if it.parent is some(parent) { @swap(parent) } else { none } }
}

pub spec fn Rename.swap_in(self, scale: Name, name: PeriodRef) -> PeriodRef {
  if name.scale == scale { PeriodRef { scale, period: @swap(name.period) } } else { name }
}
