import ./hold { Hold }
import ./pull { Pull }
import ./test_helpers/maps { drift, hold_of, hop, random_hold, waited_until }

// The panel is as wide here as on the real screen, but tall enough for any hold.
fn panel(current: Flight, forecast: Forecast?) -> List<Text> {
  var session = ui.Session.new((32, 200))
  frame =
    session.render((edit provider) => with ui.View = edit provider { show(current, forecast) })

  frame.text().lines().filter(line => not line.is_blank()).map(line => copy line.trim_end())
}

test "what falls and is then hit has both in its working" {
  start = Flight.new(hop, hold_of([".......Ce..", ".......##..", ".....@....."]))
  expect panel(start, preview.forecasts(start)[0]) == [
    "Preview: flip on turn 1",
    "        falls weight×cells",
    "you     –",
    " total 0, knocked out at 10",
    "crate A →2    5×2 = 10",
    "eggs B  →2    1×2 + hit 5×2 = 12",
    " total 0→12: CRUSHED",
    "If you only wait from here:",
    "eggs crushed on turn 1",
  ]
}

test "the panel foretells a knockout" {
  start = Flight.new(hop, hold_of([".......C..@", ".......#..#", "..........."]))
  rows = panel(start, preview.forecasts(start)[0])
  expect rows[2..4] == ["you     –     hit 5×2 = 10", " total 0→10: KNOCKED OUT"]
  expect rows.last() == "knocked out on turn 1"
}

table model_weight(kind: hold.Kind) -> Int {
  :deckhand or :eggs => 1
  :box               => 2
  :crate             => 5
}

// Returns the arrow for the way that a body went, and the number of cells.
fn model_path(was: Body, now: Body) -> (Str, Int) {
  (dx, dy) = (now.cell.x - was.cell.x, now.cell.y - was.cell.y)
  way = if dx < 0 { "←" } else if dx > 0 { "→" } else if dy < 0 { "↑" } else { "↓" }
  (way, dx.abs() + dy.abs())
}

// Writes a body's rows from the holds before and after a maneuver, without the report of its falls.
fn model_rows(before: Hold, after: Hold, pull: Pull, index: Size) -> List<Text> {
  (was, now) = (before.bodies[index], after.bodies[index])
  (way, cells) = model_path(was, now)
  var terms = List<Text>()
  if cells > 0 { terms.push("{model_weight(now.kind)}×{cells}") }
  for at, other in after.bodies {
    (_, height) = model_path(before.bodies[at], other)
    if height > 0 and pull.below(other.cell) == now.cell {
      terms.push("hit {model_weight(other.kind)}×{height}")
    }
  }

  title = if index == 0 { "you" } else { "{now.kind} {sprites.tag(index)}" }
  path = if cells > 0 { "{way}{cells}" } else { "–" }
  sum = if terms.is_empty() { "" } else { "{terms.join(" + ")} = {now.damage - was.damage}" }
  var rows: List<Text> = ["{title.pad_end(8)}{path.pad_end(6)}{sum}".trim_end()]

  total = if now.damage > was.damage { "{was.damage}→{now.damage}" } else { "{now.damage}" }
  match now.kind {
    :deckhand if now.damage >= 10 => rows.push(" total {total}: KNOCKED OUT")
    :deckhand => rows.push(" total {total}, knocked out at 10")
    :eggs if now.damage >= 3 => rows.push(" total {total}: CRUSHED")
    :eggs => rows.push(" total {total}, crushed at 3")
    :box | :crate => {}
  }

  rows
}

test "the panel says what waiting then does, in any hold" (seed: u64) {
  start = Flight.new(drift, random_hold(seed))
  ended = waited_until(start, start.plan.docking_turn)
  ending = match ended.outcome() else panic("the flight is over") {
    :delivered => "delivered"
    :missed_hatch => "hatch missed"
    :eggs_crushed => "eggs crushed"
    :knocked_out => "knocked out"
  }

  for at, leg in start.plan.legs[1..] {
    if leg.turn > ended.turn { break }

    (before, after) = (waited_until(start, leg.turn - 1).hold, waited_until(start, leg.turn).hold)
    var rows: List<Text> = [
      "Preview: {leg.maneuver} on turn {leg.turn}",
      "        falls weight×cells",
    ]
    for index in 0..after.bodies.size {
      rows += model_rows(before, after, leg.maneuver.pull, index)
    }

    rows += ["If you only wait from here:", "{ending} on turn {ended.turn}"]
    if ending == "delivered" {
      rows.push("with damage {ended.hold.bodies.sum(body => body.damage)}")
    }

    expect panel(start, preview.forecasts(start)[at]) == rows
  }
}

test "the panel has a proviso just when waiting wouldn't get as far as the maneuver" (seed: u64) {
  start = Flight.new(drift, random_hold(seed))
  last_turn = waited_until(start, start.plan.docking_turn).turn
  for forecast in preview.forecasts(start) {
    provisos = panel(start, forecast).filter(row => row.contains("Only if"))
    if forecast.leg.turn > last_turn {
      expect provisos == ["Only if you get past turn {last_turn}"]
    } else {
      expect provisos.is_empty()
    }
  }
}

test "with no maneuver to preview, the panel lists the damage so far" {
  start = Flight.new(hop, hold_of([".e......C..", ".#...@..#._"]))
  so_far: List<Text> = [
    "Damage so far",
    "you     0, knocked out at 10",
    "eggs A  2, crushed at 3",
    "crate B 15",
  ]
  expect panel(waited_until(start, 3), none)
    == so_far + ["If you only wait from here:", "delivered on turn 4", "with damage 17"]
  expect panel(waited_until(start, 4), none) == so_far
}
