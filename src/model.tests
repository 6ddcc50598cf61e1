// Random runs of the real server beside the model in slow_model.tests. model_run.tests takes each
// action, and model_chains.tests and model_answers.tests check the replies.
import random { Rng }
import server/scenarios
import ./department { with_server }
import ./model_answers { Kind }
import ./model_requests { Edit }
import ./model_run { Action, start_run }
import ./slow_model { Extent, Specimen, specimen_count, Statement }

test "the server accepts, refuses and answers as the model does" (actions: List<Action>)
    with scenarios {
  set_time_limit(5m)
  with_server(() => {
    var run = start_run()
    for action in actions { run.act(action) }
  })
}

// Other runs seldom link more than two specimens. These put all five in one succession, in any
// order, and then name and measure them, and move the boundaries.
test "it still does in a succession, where a conflict can be shown in many ways" with scenarios {
  set_time_limit(5m)
  var rng = random.new(each(0..20))
  with_server(() => {
    var run = start_run(), beds: List<Specimen> = [0, 1, 2, 3, 4]
    rng.shuffle(edit beds)
    for i in 1..beds.size {
      run.record(Statement { specimen: beds[i], said: :older_than(beds[i - 1]) })
    }

    for _ in 0..20 {
      (specimen, scale) = (rng.below(specimen_count), rng.below(2))
      match rng.below(4) {
        0 => run.revise(scale, [:boundary(rng.below(4), :at(rng.below(5)))])
        1 => run.record(Statement { specimen, said: :named(scale, rng.below(2 - scale)) })
        else => run.record(Statement { specimen, said: :measured(rng.below(5), rng.below(5)) })
      }
    }
  })
}

// Periods mostly start at a higher boundary than they end at, so that more of them are accepted.
fn random_edit(edit rng: Rng) -> Edit {
  (boundary, period, end) = (rng.below(4), rng.below(3), rng.below(3))
  start = end + 1 + rng.below(3 - end)
  match rng.below(12) {
    0..=1 => :boundary(boundary, :at(boundary + rng.below(2)))
    2 => :boundary(boundary, :at(rng.below(5)))
    3..=5 => :boundary(boundary, :same_as(rng.below(2), rng.below(4)))
    6 => :boundary(boundary, none)
    7..=8 => :period(period, Extent { start, end, parent: none })
    9..=10 => :period(period, Extent { start, end, parent: rng.below(3) })
    else => :period(period, none)
  }
}

fn random_action(edit rng: Rng) -> Action {
  (scale, period, specimen) = (rng.below(2), rng.below(3), rng.below(specimen_count))
  match rng.below(16) {
    0..=2 => :record(Statement { specimen, said: :named(scale, period) })
    3 => :record(Statement { specimen, said: :measured(rng.below(5), rng.below(5)) })
    4..=5 => :record(Statement { specimen, said: :older_than(rng.below(specimen_count)) })
    6..=8 => :withdraw(u8(rng.below(256)))
    9..=13 => :revise(scale, List.filled_by(1 + rng.below(2), _ => random_edit(edit rng)))
    else => :search(scale, period, Kind.all.get(rng.below(3)), 1 + rng.below(3))
  }
}

// Generated lists are short, and seldom get far from the first scales.
test "it still does in a long run, which meets every kind of refusal" with scenarios {
  set_time_limit(5m)
  with_server(() => {
    var run = start_run(), rng = random.new(1)
    for _ in 0..1_000 { run.act(random_action(edit rng)) }
    for words in [
      "to remove",
      "is needed",
      "tied to itself",
      "start before it ends",
      "lie inside",
      "nested in itself",
      "would overlap",
      "older than itself",
      "and younger than",
    ] {
      expect run.refusals.any(message => message.contains(words))
    }
  })
}

// Most of the error bars are wide enough to overlap their neighbors'.
fn random_action_with_bars(edit rng: Rng) -> Action {
  if rng.below(4) > 0 { return random_action(edit rng) }
  boundary = rng.below(4)
  :revise(rng.below(2), [:boundary(boundary, :about(boundary + rng.below(2), 1 + rng.below(2)))])
}

test "it still does in a long run with error bars" with scenarios {
  set_time_limit(5m)
  with_server(() => {
    var run = start_run(), rng = random.new(1)
    for _ in 0..1_500 { run.act(random_action_with_bars(edit rng)) }
    for words in ["and younger than", "at least as old as"] {
      expect run.refusals.any(message => message.contains(words))
    }
  })
}

// Many statements stand, so a revision can bring about several conflicts at once.
test "it still does as error bars move and shrink under a crowded catalog" with scenarios {
  set_time_limit(5m)
  var rng = random.new(each(0..20))
  with_server(() => {
    var run = start_run()
    run.revise(1, [
      :boundary(0, :about(2, 2)),
      :boundary(1, :about(1, 1)),
      :boundary(2, :about(2, 2)),
      :boundary(3, :about(4, 2)),
      :period(1, Extent { start: 2, end: 1, parent: none }),
    ])
    run.revise(0, [:boundary(1, :about(2, 2)), :boundary(2, :about(4, 2))])
    expect run.refusals.is_empty()

    for _ in 0..40 {
      (specimen, scale, date) = (rng.below(specimen_count), rng.below(2), rng.below(5))
      run.act(match rng.below(10) {
        0 => :revise(scale, [:boundary(rng.below(4), :at(date))])
        1 => :revise(scale, [:boundary(rng.below(4), :about(date, 1 + rng.below(2)))])
        2 => :revise(scale, [:boundary(rng.below(4), :same_as(1 - scale, rng.below(4)))])
        3 => :record(Statement { specimen, said: :measured(date, rng.below(5)) })
        4..=5 => :record(Statement { specimen, said: :older_than(rng.below(specimen_count)) })
        else => :record(Statement { specimen, said: :named(scale, rng.below(2)) })
      })
    }
  })
}

// Half of the renames come with another edit, which often gives the old name to a new period.
fn random_action_with_renames(edit rng: Rng) -> Action {
  if rng.below(3) > 0 { return random_action_with_bars(edit rng) }
  var edits: List<Edit> = [:rename(rng.below(3), rng.below(3))]
  if rng.below(2) == 0 { edits.push(random_edit(edit rng)) }
  :revise(rng.below(2), edits)
}

test "it still does as periods are renamed, and their names go to others" with scenarios {
  set_time_limit(5m)
  with_server(() => {
    var run = start_run(), rng = random.new(1), most_renamed = 0
    for _ in 0..1_000 {
      run.act(random_action_with_renames(edit rng))
      var renamed = 0
      for i, it in run.model.statements {
        if it.said != run.recorded(i) { renamed += 1 }
      }

      most_renamed = max(most_renamed, renamed)
    }

    expect most_renamed >= 3
    for words in ["to rename", "already has that name", "is needed", "and younger than"] {
      expect run.refusals.any(message => message.contains(words))
    }
  })
}
