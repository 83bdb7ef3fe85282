import ./flight { Action }
import ./grid { Direction }
import ./hold { Hold }
import ./pull { Pull }
import ./test_helpers/maps { cruise, drift, hold_of, hop, random_hold, steps_of_run, waited_until }
import ./test_helpers/solutions { FlightNumber, level_of, solution }

// The panel is as wide here as on the real screen, but tall enough for any hold.
fn panel(current: Flight, forecast: Forecast?) -> List<Text> {
  var session = ui.Session.new((32, 200))
  frame =
    session.render((edit provider) => with ui.View = edit provider { show(current, forecast) })

  frame.text().lines().filter(line => not line.is_blank()).map(line => copy line.trim_end())
}

test "what falls and is then hit has both in its working" {
  start = Flight.new(hop, hold_of([".......Ce..", ".......##..", ".....@....."]))
  expect panel(start, preview.forecasts(start)[0]) == [
    "Preview: flip on turn 1",
    "        falls weight×cells",
    "you     –",
    " total 0, knocked out at 10",
    "crate A →2    5×2 = 10",
    "eggs B  →2    1×2 + hit 5×2 = 12",
    " total 0→12: CRUSHED",
    "If you only wait from here:",
    "eggs crushed on turn 1",
  ]
}

test "the panel foretells a knockout" {
  start = Flight.new(hop, hold_of([".......C..@", ".......#..#", "..........."]))
  rows = panel(start, preview.forecasts(start)[0])
  expect rows[2..4] == ["you     –     hit 5×2 = 10", " total 0→10: KNOCKED OUT"]
  expect rows.last() == "knocked out on turn 1"
}

table model_weight(kind: hold.Kind) -> Int {
  :deckhand or :eggs => 1
  :box               => 2
  :crate             => 5
}

// Returns the arrow for the way that a body went, and the number of cells.
fn model_path(was: Body, now: Body) -> (Str, Int) {
  (dx, dy) = (now.cell.x - was.cell.x, now.cell.y - was.cell.y)
  way = if dx < 0 { "←" } else if dx > 0 { "→" } else if dy < 0 { "↑" } else { "↓" }
  (way, dx.abs() + dy.abs())
}

// Writes a body's rows from the holds before and after a maneuver, without the report of its falls.
fn model_rows(before: Hold, after: Hold, pull: Pull, index: Size) -> List<Text> {
  (was, now) = (before.bodies[index], after.bodies[index])
  (way, cells) = model_path(was, now)
  var terms = List<Text>()
  if cells > 0 { terms.push("{model_weight(now.kind)}×{cells}") }
  for at, other in after.bodies {
    (_, height) = model_path(before.bodies[at], other)
    if height > 0 and pull.below(other.cell) == now.cell {
      terms.push("hit {model_weight(other.kind)}×{height}")
    }
  }

  title = if index == 0 { "you" } else { "{now.kind} {sprites.tag(index)}" }
  path = if cells > 0 { "{way}{cells}" } else { "–" }
  sum = if terms.is_empty() { "" } else { "{terms.join(" + ")} = {now.damage - was.damage}" }
  var rows: List<Text> = ["{title.pad_end(8)}{path.pad_end(6)}{sum}".trim_end()]

  total = if now.damage > was.damage { "{was.damage}→{now.damage}" } else { "{now.damage}" }
  match now.kind {
    :deckhand if now.damage >= 10 => rows.push(" total {total}: KNOCKED OUT")
    :deckhand => rows.push(" total {total}, knocked out at 10")
    :eggs if now.damage >= 3 => rows.push(" total {total}: CRUSHED")
    :eggs => rows.push(" total {total}, crushed at 3")
    :box | :crate => {}
  }

  rows
}

test "the panel says what waiting then does, in any hold" (seed: u64) {
  start = Flight.new(drift, random_hold(seed))
  ended = waited_until(start, start.plan.docking_turn)
  ending = match ended.outcome() else panic("the flight is over") {
    :delivered => "delivered"
    :missed_hatch => "hatch missed"
    :eggs_crushed => "eggs crushed"
    :knocked_out => "knocked out"
  }

  for at, leg in start.plan.legs[1..] {
    if leg.turn > ended.turn { break }

    (before, after) = (waited_until(start, leg.turn - 1).hold, waited_until(start, leg.turn).hold)
    var rows: List<Text> = [
      "Preview: {leg.maneuver} on turn {leg.turn}",
      "        falls weight×cells",
    ]
    for index in 0..after.bodies.size {
      rows += model_rows(before, after, leg.maneuver.pull, index)
    }

    rows += ["If you only wait from here:", "{ending} on turn {ended.turn}"]
    if ending == "delivered" {
      rows.push("with damage {ended.hold.bodies.sum(body => body.damage)}")
    }

    expect panel(start, preview.forecasts(start)[at]) == rows
  }
}

test "the panel has a proviso just when waiting wouldn't get as far as the maneuver" (seed: u64) {
  start = Flight.new(drift, random_hold(seed))
  last_turn = waited_until(start, start.plan.docking_turn).turn
  for forecast in preview.forecasts(start) {
    provisos = panel(start, forecast).filter(row => row.contains("Only if"))
    if forecast.leg.turn > last_turn {
      expect provisos == ["Only if you get past turn {last_turn}"]
    } else {
      expect provisos.is_empty()
    }
  }
}

test "with no maneuver to preview, the panel lists the damage so far" {
  start = Flight.new(hop, hold_of([".e......C..", ".#...@..#._"]))
  so_far: List<Text> = [
    "Damage so far",
    "you     0, knocked out at 10",
    "eggs A  2, crushed at 3",
    "crate B 15",
  ]
  expect panel(waited_until(start, 3), none)
    == so_far + ["If you only wait from here:", "delivered on turn 4", "with damage 17"]
  expect panel(waited_until(start, 4), none) == so_far
}

// Returns where each key for this direction leads, with the words for it.
fn model_trials(current: Flight, direction: Direction) -> List<(Text, Flight)> {
  var trials = List<(Text, Flight)>(), strapped = copy current
  steps = steps_of_run(current, direction)
  if steps.size > 0 { trials.push(("Going", steps[0])) }
  if steps.size > 1 { trials.push(("Running", steps[steps.size - 1])) }
  _ = strapped.act(:strap(direction)) catch _ { return trials }
  trials + [("The strap", strapped)]
}

// Tries every key, and writes a warning for each harm that's worse than waiting's.
fn model_warnings(current: Flight) -> List<Run> {
  if current.outcome() is not none { return [] }

  var grave = List<Run>(), mild = List<Run>()
  for (direction, arrow) in [(Direction.up, "↑"), (:down, "↓"), (:left, "←"), (:right, "→")] {
    for (cause, trial) in model_trials(current, direction) {
      idle = waited_until(current, trial.turn).hold
      for index, body in trial.hold.bodies {
        if body.kind is :box | :crate or body.damage <= idle.bodies[index].damage { continue }

        victim = if index == 0 { "you" } else { "eggs {sprites.tag(index)}" }
        damage = body.damage - current.hold.bodies[index].damage
        text = "{cause} {arrow} does {damage} damage to {victim}"
        if body.damage >= (if index == 0 { 10 } else { 3 }) {
          grave.push(Run { text: "{text}! ", style: palette.bad })
        } else {
          mild.push(Run { text: "{text}. ", style: palette.caution })
        }
      }
    }
  }

  grave.sorted_by(run => -harm_in(run).1) + mild.sorted_by(run => -harm_in(run).1)
}

// Reads from a warning whether its harm ends the flight, and how much damage it does.
fn harm_in(run: Run) -> (Bool, Int) {
  damage = run.text.words().list().filter_map(word => word.to_int()).first()
  (run.text.ends_with("! "), damage else panic("a warning has no damage"))
}

fn expect_warnings(current: Flight) {
  // No warning comes after a milder one, so a shortage of room never hides the worst.
  expect warnings(current, room: 1000).map(harm_in).reversed().is_sorted()

  in_full = model_warnings(current)
  of_straps = in_full.filter(run => run.text.starts_with("The strap"))
  expect_in_any_room(current, in_full, only_straps: false)
  expect_in_any_room(current, of_straps, only_straps: true)
}

fn expect_in_any_room(current: Flight, in_full: [Run], only_straps: Bool) {
  expect warnings(current, max(in_full.size, 1), only_straps) == in_full

  for room in 1..in_full.size {
    (kept, rest) = (in_full[..room - 1], in_full[room - 1..])
    keys = [("Going", "going"), ("Running", "run"), ("The strap", "strap")].filter_map(
      ((long, short)) => {
        arrows = ["↑", "↓", "←", "→"].filter(
          arrow => rest.any(run => run.text.starts_with("{long} {arrow}"))
        )
        if arrows.is_empty() { none } else { "{short} {arrows.join("")}" }
      }
    )

    // The worst of the rest comes first, and sets the tone.
    last = Run { ..rest[0], text: "More harm: {keys.join(", ")}{rest[0].text.last_bytes(2)}" }
    expect warnings(current, room, only_straps) == kept + [last]
  }
}

fn expect_warnings_throughout(take current: Flight, actions: [Action]) {
  for action in actions {
    if current.outcome() is not none { break }
    _ = current.act(action) catch _ { continue }
    expect_warnings(current)
  }
}

test "just the harmful keys have warnings, on the eve of a flip" (seed: u64, first: Action) {
  expect_warnings_throughout(Flight.new(drift, random_hold(seed)), [first, :wait, :wait])
}

test "just the harmful keys have warnings, where there's time to run" (
  seed: u64,
  actions: List<Action>,
) {
  expect_warnings_throughout(Flight.new(cruise, random_hold(seed)), actions)
}

test "just the harmful keys have warnings, on and off the way to a win" (
  number: FlightNumber,
  turns: u8,
  detour: List<Action>,
) {
  script = solution(number).char_list().map(solutions.action_of)
  expect_warnings_throughout(level_of(number).launch(), script.first_items(turns) + detour)
}
