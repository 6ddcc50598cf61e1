// Gives a period a new name, and changes nothing else about it.
import error
import ./calendar { Rename }
import ./conflict { Conflict }
import ./labels
import ./state { Scale, State }
import ./terms { Name, PeriodRef }

// Returns the scale as it then is.
pub fn rename_period(edit state: State, scale_name: Name, rename: Rename) -> Scale {
  var scale = error.found(state.scales.get(scale_name))
  if not scale.definition.periods.has(rename.period) {
    message = "there's no {rename.period} to rename"
    fail Conflict { error: :undefined_name, message, chain: [] }
  }

  if scale.definition.periods.has(rename.to) {
    fail error.conflict("a period of this scale already has that name", code: "taken")
  }

  labels.move_all(edit state, PeriodRef { scale: scale_name, period: rename.period }, rename.to)
  scale.definition.rename(rename)
  state.scales.put(scale_name, scale)
  scale
}
