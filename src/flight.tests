import ./plan { Leg }
import ./test_helpers/maps { cruise, hold_of, map_of, random_hold, steps_of_run, waited_until }

const short_hop = Plan {
  legs: [
    Leg { turn: 0, maneuver: :burn },
    Leg { turn: 1, maneuver: :coast },
    Leg { turn: 3, maneuver: :flip },
    Leg { turn: 5, maneuver: :brake },
  ],
  docking_turn: 6,
}

fn flown(map: [Str], actions: [Action]) -> Flight {
  var flight = Flight.new(short_hop, hold_of(map))
  for action in actions { _ = flight.act(action) }
  flight
}

fn waited(map: [Str], turns: Size) -> Flight { flown(map, List.filled(turns, Action.wait)) }

const shelf: [Str] = [
  "........C..",
  ".....@..#._",
]

test "the flip and the brake move a crate on their turns, and not before" {
  expect map_of(waited(shelf, 2).hold) == ["........C..", ".....@..#._"]
  expect map_of(waited(shelf, each(3, 4)).hold) == ["..........C", ".....@..#._"]
  expect map_of(waited(shelf, 5).hold) == [".....@..#.C"]
}

test "a delivery counts when the ship docks, and needs every crate" {
  expect waited(shelf, 5).outcome() is none
  expect waited(shelf, 6).outcome() == :delivered
  expect waited(["........C..", "...C.@..#._"], 6).outcome() == :missed_hatch
}

test "the flight ends as soon as something breaks" {
  expect waited(["........C.e", ".....@..#.#"], 3).outcome() == :eggs_crushed
  expect waited([".......C..@", ".......#..#", "..........."], 3).outcome() == :knocked_out
}

test "a refused action takes no time" {
  var flight = waited(shelf, 0)
  expect flight.act(:walk(:up)) fails :no_ladder
  expect flight == waited(shelf, 0)
}

test "she's weightless from the turn of the coast" {
  expect flown(shelf, [:wait, :walk(:up)]).hold.deckhand().cell.y == 5
}

test "cargo that's pushed off a ledge lands before the next turn's coast" {
  flight = flown(["@b.........", "##........."], [:walk(:right)])
  expect map_of(flight.hold) == [".@.........", "##b........"]
}

// Runs on a flight with just one leg. Returns the turns that it took, and the hold that it left.
fn ran(map: [Str], direction: Direction, maneuver: plan.Maneuver = :burn) -> (Size, List<Text>) {
  var flight = Flight.new(Plan { legs: [Leg { turn: 0, maneuver }], docking_turn: 9 }, hold_of(map))
  _ = flight.run(direction)
  (flight.turn, map_of(flight.hold))
}

test "a run stops short of a refusal, a push or a clamber" {
  expect ran(["...@......."], :left) == (3, ["@.........."])
  obstacle = each("e", "b", "C", "#")
  expect ran(["@...{obstacle}......"], :right) == (3, ["...@{obstacle}......"])
}

test "a run's first step can be refused, or push, or clamber" {
  expect ran(["@.........."], :left) fails :blocked
  expect ran(["@b........."], :right) == (1, [".@b........"])
  expect ran(["....#......", "@####......"], :right) == (3, ["...@#......", ".####......"])
}

test "she runs as far as a ladder goes, and floats on past its top" {
  ladder: [Str] = ["|..........", "|..........", "@.........."]
  expect ran(ladder, :up) == (2, ["@..........", "|..........", "..........."])
  expect ran(ladder, :up, :coast).0 == 6
}

test "a run stops after she falls, or anything else does" {
  expect ran(["@..........", "###........"], :right) == (3, ["###@......."])
  expect ran(["b..........", "@.........."], :right) == (1, ["b@........."])
  expect ran(["@b.........", "##........."], :right) == (1, [".@.........", "##b........"])
}

test "a run stops when the ship docks" {
  expect ran(["@.........."], :right) == (9, [".........@."])
}

test "a run stops at a maneuver, even if the pull stays the same" {
  var flight = waited_until(Flight.new(cruise, hold_of(["@.........."])), 15)
  _ = flight.run(:right)
  expect flight.turn == 18
}

test "a run ends where its steps would, in any hold" (seed: u64, runs: List<Direction>) {
  var flight = Flight.new(cruise, random_hold(seed))
  for direction in runs {
    if flight.outcome() is not none { break }

    expected = steps_of_run(flight, direction).last() else flight
    _ = flight.run(direction) catch _ {}
    expect flight == expected
  }
}
