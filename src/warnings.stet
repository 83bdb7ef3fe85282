// Words the warnings about keys that would do harm, and fits them into lines.
import extra/tui { Run }
import ./flight { Flight }
import ./grid { Direction }
import ./palette
import ./preview { Risk }
import ./sprites

const sentences_per_line = 2

// Returns the warnings on at most this many lines. Left to wrap by itself, a line would end in the
// middle of one.
pub fn in_lines(current: Flight, lines: Size, only_straps: Bool = false) -> List<Run> {
  var runs = List<Run>()
  for index, run in sentences(current, room: lines * sentences_per_line, only_straps: only_straps) {
    if index > 0 and index % sentences_per_line == 0 { runs.push(Run { text: "\n" }) }
    runs.push(run)
  }

  runs
}

// Warns of each key that would do harm, worst first. It's empty if none would. If there's
// not `room` for a sentence about each harm, the last one names the keys for all the rest.
// `only_straps` is for when a direction can't be a step.
fn sentences(current: Flight, room: Size, only_straps: Bool = false) -> List<Run> {
  require room > 0

  risks = preview.risks(current)
    .filter(risk => risk.cause is :strap(_) or not only_straps)
    .sorted_by(risk => (not risk.breaks_it, -risk.damage))
  if risks.size <= room { return risks.map(risk => warning(current, risk)) }
  risks[..room - 1].map(risk => warning(current, risk)) + [summary(risks[room - 1..])]
}

fn warning(current: Flight, risk: Risk) -> Run {
  action = match risk.cause {
    :step(direction) => "Going {sprites.arrow(direction)}"
    :run(direction) => "Running {sprites.arrow(direction)}"
    :strap(direction) => "The strap {sprites.arrow(direction)}"
  }

  victim = sprites.name(current.hold.bodies[risk.index], risk.index)
  sentence("{action} does {risk.damage} damage to {victim}", is_grave: risk.breaks_it)
}

fn summary(risks: [Risk]) -> Run {
  var steps = "", runs = "", straps = ""
  for direction in Direction.all {
    if risks.any(risk => risk.cause == :step(direction)) { steps.add(sprites.arrow(direction)) }
    if risks.any(risk => risk.cause == :run(direction)) { runs.add(sprites.arrow(direction)) }
    if risks.any(risk => risk.cause == :strap(direction)) { straps.add(sprites.arrow(direction)) }
  }

  var keys = List<Text>()
  if not steps.is_empty() { keys.push("going {steps}") }
  if not runs.is_empty() { keys.push("run {runs}") }
  if not straps.is_empty() { keys.push("strap {straps}") }
  sentence("More harm: {keys.join(", ")}", is_grave: risks.any(risk => risk.breaks_it))
}

fn sentence(words: Str, is_grave: Bool) -> Run {
  if is_grave {
    Run { text: "{words}! ", style: palette.bad }
  } else {
    Run { text: "{words}. ", style: palette.caution }
  }
}
