// Gives a period a new name, and changes nothing else about it.
part renames_spec

import error
import ./calendar {
  differ_by, has_its_parents, have_same_dates, is_defined, rename_keeps_all_fitting,
  rename_keeps_dates, rename_keeps_extent, rename_keeps_scales_in_shape,
}
import ./conflict { Conflict }
import ./definitions { Rename }
import ./evidence { Evidence }
import ./labels
import ./state { has_each_scale, Scale, State, StatementKey }
import ./terms { Age, Date, Ma, Name, PeriodRef, Span }
import ./timeline { Timeline }

// Returns the scale as it then is.
pub fn rename_period(edit state: State, scale_name: Name, rename: Rename) -> Scale {
  spec was = (old state).evidence()

  // Any period may take any name that's free in its scale.
  claim succeeds
    == (is_defined(was.scales, PeriodRef { scale: scale_name, period: rename.period })
      and not is_defined(was.scales, PeriodRef { scale: scale_name, period: rename.to }))
  claim if succeeds { identical(state.scales.row(scale_name), some(result)) }
  claim if succeeds and (old state).is_sound() {
    state.is_sound() and is_renamed(was, state.evidence(), scale_name, rename)
  }

  // Nothing that a researcher recorded is touched.
  claim identical(state.specimens, old state.specimens)
    and identical(state.statements, old state.statements)
    and identical(state.withdrawals, old state.withdrawals)

  spec before = state
  proof has_each_scale(state)
  var scale = error.found(state.scales.get(scale_name))
  if not scale.definition.periods.has(rename.period) {
    message = "there's no {rename.period} to rename"
    fail Conflict { error: :undefined_name, message, chain: [] }
  }

  if scale.definition.periods.has(rename.to) {
    fail error.conflict("a period of this scale already has that name", code: "taken")
  }

  labels.move_all(edit state, PeriodRef { scale: scale_name, period: rename.period }, rename.to)
  scale.definition.rename(rename)
  state.scales.put(scale_name, scale)
  proof has_each_scale(state)
  proof if before.is_sound() {
    has_its_parents(was.scales, scale_name)
    prove differ_by(was.scales, state.evidence().scales, scale_name, rename)
    names_only_periods(was, PeriodRef { scale: scale_name, period: rename.to })
    rename_keeps_all_fitting(was.scales, state.evidence().scales, scale_name, rename)
    rename_keeps_readings(was, state.evidence(), scale_name, rename)
  }

  scale
}
