// Helpers that let tests write a hold as a map, or generate one, and fly it.
import random
import ../flight { Flight }
import ../grid { Cell, Direction }
import ../hold { Hold }
import ../plan { Leg, Plan }

// Makes a hold with one strap, from its bottom rows. The rest are empty.
pub fn hold_of(bottom: [Str]) -> Hold {
  var map = List<Str>.filled(grid.rows - bottom.size, "...........")
  map.extend(bottom)
  Hold.new(map, straps: 1)
}

// Draws a hold, from its first row that isn't empty.
pub fn map_of(drawn: Hold) -> List<Text> {
  var map = List<Text>()
  for y in 0..grid.rows {
    var line = ""
    for x in 0..grid.columns {
      cell = Cell { x, y }
      line.push_char(
        drawn.index_at(cell).map(i => drawn.bodies[i].kind.symbol) else drawn.deck.at(cell).symbol
      )
    }

    if not map.is_empty() or line != "..........." { map.push(line) }
  }

  map
}

// Makes a hold that's crowded enough for things to pile up.
pub fn random_hold(seed: u64) -> Hold {
  var rng = random.new(seed), symbols = List<u8>()
  choices = "..........##||_ebbC"
  for _ in 0..grid.columns * grid.rows { symbols.push(choices[rng.below(choices.size)]) }
  symbols[rng.below(symbols.size)] = '@'
  text = symbols.into_text() else panic("the symbols are ASCII")
  var map = List<Str>()
  for y in 0..grid.rows { map.push(text[y * grid.columns..(y + 1) * grid.columns]) }
  Hold.new(map, straps: 2)
}

pub const hop = Plan {
  legs: [
    Leg { turn: 0, maneuver: :burn },
    Leg { turn: 1, maneuver: :flip },
    Leg { turn: 3, maneuver: :brake },
  ],
  docking_turn: 4,
}

// This begins with a coast, so a generated hold is still scattered and unharmed at the flip.
pub const drift = Plan {
  legs: [
    Leg { turn: 0, maneuver: :coast },
    Leg { turn: 2, maneuver: :flip },
    Leg { turn: 4, maneuver: :brake },
  ],
  docking_turn: 6,
}

// Waits until this turn, unless the flight ends first.
pub fn waited_until(take current: Flight, turn: Int) -> Flight {
  while current.outcome() is none and current.turn < turn { _ = current.act(:wait) }
  current
}

// A slow model of a run, which returns the flight after each of its steps. It tries a step to see
// whether it pushes or clambers, and knows a fall by its damage.
pub fn steps_of_run(take current: Flight, direction: Direction) -> List<Flight> {
  var steps = List<Flight>()
  while current.outcome() is none {
    before = copy current.hold
    var moved = copy before
    moved.walk(direction, current.pull()) catch _ { break }
    is_push = moved.bodies[1..] != before.bodies[1..]
    is_clamber = moved.deckhand().cell != before.deckhand().cell.neighbor(direction)
    if not steps.is_empty() and (is_push or is_clamber) { break }

    _ = current.act(:walk(direction)) catch _ { panic("that step was allowed") }
    steps.push(current)
    if current.hold.damage() > before.damage() { break }
    if current.plan.legs.any(leg => leg.turn == current.turn) { break }
  }

  steps
}

// Each leg has time for a run or two.
pub const cruise = Plan {
  legs: [
    Leg { turn: 0, maneuver: :coast },
    Leg { turn: 6, maneuver: :flip },
    Leg { turn: 12, maneuver: :brake },
    Leg { turn: 18, maneuver: :burn },
  ],
  docking_turn: 24,
}
