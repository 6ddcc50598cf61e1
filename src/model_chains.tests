// Checks a refusal's chain and message against the model.
import json
import server/scenarios { Reply }
import ./model_requests { digit_in, numbers, scale_names }
import ./model_run { Run }
import ./slow_model { at_most, last_date, less, measured_edges, Model, Said, Thing }

// The chain's facts have to be enough for the refusal, with no statement to spare.
pub fn expect_sound_chain(run: Run, refusal: Reply, refused: Model) {
  var cited = Model {}
  for step in json.parse(refusal.body).at("chain").items() { cite(run, step, refused, edit cited) }
  error = refusal.text_at("error")
  if error == "undefined_name" {
    expect cited.names_what_is_missing_from(refused)
    return
  }

  expect cited.errors().has(error)
  for i in 0..cited.statements.size {
    others = cited.statements[..i] + cited.statements[i + 1..]
    expect not Model { ..cited, statements: others }.errors().has(error)
  }

  if cited.statements.any(it => it.said is not :older_than(_)) {
    expect not refused.has_shortcut_for(cited.statements)
    if cited.is_exact() {
      expect refusal.text_at("message") == message_for(cited)
    } else {
      expect true_messages_for(cited).has(refusal.text_at("message"))
    }
  }
}

// The last statement makes its specimen younger than a date or a boundary, and the others don't let
// it be.
fn true_messages_for(chain: Model) -> List<Text> {
  var others = copy chain
  last = others.statements.pop() else panic("the chain has a statement")
  (alone, own) = (Model { ..chain, statements: [last] }, Thing.specimen(last.specimen))
  number = numbers[last.specimen]
  var messages = List<Text>()
  for at_least in 0..=last_date {
    for under in 0..=at_least {
      if others.allows([less(own, :date(at_least))]) { continue }
      if alone.allows([at_most(:date(under), own)]) { continue }
      messages.push("{number} would be at least {at_least} Ma old, and younger than {under} Ma")
    }
  }

  for (scale, name), _ in chain.ties {
    if others.allows([less(own, :boundary(scale, name))]) { continue }
    if alone.allows([at_most(:boundary(scale, name), own)]) { continue }
    boundary = "boundary b{name} ({scale_names[scale]})"
    messages.push("{number} would be at least as old as {boundary}, and younger than it")
  }

  messages
}

// A chain of ages runs from what makes a specimen too old to what makes it too young.
fn message_for(chain: Model) -> Text {
  (first, last) = (chain.statements[0], chain.statements[chain.statements.size - 1])
  (at_least, under) = (chain.edges_of(first.said).0, chain.edges_of(last.said).1)
  "{numbers[last.specimen]} would be at least {at_least} Ma old, and younger than {under} Ma"
}

// Copies the fact that a step points to from `whole`, and checks that the step's words say the
// same.
fn cite(run: Run, step: json.Node, whole: Model, edit cited: Model) {
  (kind, text) = (step.at("kind").text(), step.at("text").text())
  if kind == "statement" {
    // An id that we were never given is the refused statement's, which comes last.
    place = run.place_of(step.at("id").text())
    statement = whole.statements[place else run.standing.size]
    number = numbers[statement.specimen]
    expect step.at("specimen").text() == number
    recorded = place.map(at => run.recorded(at)) else statement.said
    since = match statement.said {
      :named(_, now) if statement.said != recorded => ", and that period is now called p{now}"
      else => ""
    }

    expect text == "{number} {words_for(recorded)}, says head{since}"
    cited.statements.push(statement)
    return
  }

  (name, scale_name) = (step.at(kind).text(), step.at("scale").text())
  scale = scale_names.find(scale_name) else panic("there's no other scale")
  digit = digit_in(name)
  if kind == "period" {
    it = whole.periods[(scale, digit)]
    within = it.parent.map(parent => ", within p{parent}") else ""
    expect text == "{name} ({scale_name}) runs from b{it.start} to b{it.end}{within}"
    cited.periods[(scale, digit)] = it
  } else {
    tie = whole.ties[(scale, digit)]
    expect text
      == "boundary {name} ({scale_name}) is " + match tie {
        :at(date) => "at {date} Ma"
        :about(date, error) => "at {date} ± {error} Ma"
        :same_as(other_scale, other) => "tied to boundary b{other} ({scale_names[other_scale]})"
      }

    cited.ties[(scale, digit)] = tie
  }
}

fn words_for(said: Said) -> Text {
  match said {
    :named(scale, period) => "is p{period} ({scale_names[scale]})"
    :measured(a, b) => "measures {measured_edges(a, b).0} to {measured_edges(a, b).1} Ma"
    :older_than(other) => "is older than {numbers[other]}"
  }
}
