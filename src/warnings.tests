import ./flight { Action }
import ./test_helpers/maps { cruise, drift, random_hold, steps_of_run, waited_until }
import ./test_helpers/solutions { FlightNumber, level_of, solution }

// Returns where each key for this direction leads, with the words for it.
fn model_trials(current: Flight, direction: Direction) -> List<(Text, Flight)> {
  var trials = List<(Text, Flight)>(), strapped = copy current
  steps = steps_of_run(current, direction)
  if steps.size > 0 { trials.push(("Going", steps[0])) }
  if steps.size > 1 { trials.push(("Running", steps[steps.size - 1])) }
  _ = strapped.act(:strap(direction)) catch _ { return trials }
  trials + [("The strap", strapped)]
}

// Tries every key, and writes a warning for each harm that's worse than waiting's.
fn model_warnings(current: Flight) -> List<Run> {
  if current.outcome() is not none { return [] }

  var grave = List<Run>(), mild = List<Run>()
  for (direction, arrow) in [(Direction.up, "↑"), (:down, "↓"), (:left, "←"), (:right, "→")] {
    for (cause, trial) in model_trials(current, direction) {
      idle = waited_until(current, trial.turn).hold
      for index, body in trial.hold.bodies {
        if body.kind is :box | :crate or body.damage <= idle.bodies[index].damage { continue }

        victim = if index == 0 { "you" } else { "eggs {sprites.tag(index)}" }
        damage = body.damage - current.hold.bodies[index].damage
        text = "{cause} {arrow} does {damage} damage to {victim}"
        if body.damage >= (if index == 0 { 10 } else { 3 }) {
          grave.push(Run { text: "{text}! ", style: palette.bad })
        } else {
          mild.push(Run { text: "{text}. ", style: palette.caution })
        }
      }
    }
  }

  grave.sorted_by(run => -harm_in(run).1) + mild.sorted_by(run => -harm_in(run).1)
}

// Reads from a warning whether its harm ends the flight, and how much damage it does.
fn harm_in(run: Run) -> (Bool, Int) {
  damage = run.text.words().list().filter_map(word => word.to_int()).first()
  (run.text.ends_with("! "), damage else panic("a warning has no damage"))
}

fn expect_warnings(current: Flight) {
  // No warning comes after a milder one, so a shortage of room never hides the worst.
  expect sentences(current, room: 1000).map(harm_in).reversed().is_sorted()

  in_full = model_warnings(current)
  of_straps = in_full.filter(run => run.text.starts_with("The strap"))
  expect_in_any_room(current, in_full, only_straps: false)
  expect_in_any_room(current, of_straps, only_straps: true)
}

fn expect_in_any_room(current: Flight, in_full: [Run], only_straps: Bool) {
  expect sentences(current, max(in_full.size, 1), only_straps) == in_full

  for room in 1..in_full.size {
    (kept, rest) = (in_full[..room - 1], in_full[room - 1..])
    keys = [("Going", "going"), ("Running", "run"), ("The strap", "strap")].filter_map(
      ((long, short)) => {
        arrows = ["↑", "↓", "←", "→"].filter(
          arrow => rest.any(run => run.text.starts_with("{long} {arrow}"))
        )
        if arrows.is_empty() { none } else { "{short} {arrows.join("")}" }
      }
    )

    // The worst of the rest comes first, and sets the tone.
    last = Run { ..rest[0], text: "More harm: {keys.join(", ")}{rest[0].text.last_bytes(2)}" }
    expect sentences(current, room, only_straps) == kept + [last]
  }
}

fn expect_warnings_throughout(take current: Flight, actions: [Action]) {
  for action in actions {
    if current.outcome() is not none { break }
    _ = current.act(action) catch _ { continue }
    expect_warnings(current)
  }
}

test "just the harmful keys have warnings, on the eve of a flip" (seed: u64, first: Action) {
  expect_warnings_throughout(Flight.new(drift, random_hold(seed)), [first, :wait, :wait])
}

test "just the harmful keys have warnings, where there's time to run" (
  seed: u64,
  actions: List<Action>,
) {
  expect_warnings_throughout(Flight.new(cruise, random_hold(seed)), actions)
}

test "just the harmful keys have warnings, on and off the way to a win" (
  number: FlightNumber,
  turns: u8,
  detour: List<Action>,
) {
  script = solution(number).char_list().map(solutions.action_of)
  expect_warnings_throughout(level_of(number).launch(), script.first_items(turns) + detour)
}
