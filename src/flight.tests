import ./maps { hold_of, map_of }
import ./plan { Leg }

const short_hop = Plan {
  legs: [
    Leg { turn: 0, maneuver: :burn },
    Leg { turn: 1, maneuver: :coast },
    Leg { turn: 3, maneuver: :flip },
    Leg { turn: 5, maneuver: :brake },
  ],
  docking_turn: 6,
}

fn flown(map: [Str], actions: [Action]) -> Flight {
  var flight = Flight.new(short_hop, hold_of(map))
  for action in actions { _ = flight.act(action) }
  flight
}

fn waited(map: [Str], turns: Size) -> Flight { flown(map, List.filled(turns, Action.wait)) }

const shelf: [Str] = [
  "........C..",
  ".....@..#._",
]

test "the flip and the brake move a crate on their turns, and not before" {
  expect map_of(waited(shelf, 2).hold) == ["........C..", ".....@..#._"]
  expect map_of(waited(shelf, each(3, 4)).hold) == ["..........C", ".....@..#._"]
  expect map_of(waited(shelf, 5).hold) == [".....@..#.C"]
}

test "a delivery counts when the ship docks, and needs every crate" {
  expect waited(shelf, 5).outcome() is none
  expect waited(shelf, 6).outcome() == :delivered
  expect waited(["........C..", "...C.@..#._"], 6).outcome() == :missed_hatch
}

test "the flight ends as soon as something breaks" {
  expect waited(["........C.e", ".....@..#.#"], 3).outcome() == :eggs_crushed
  expect waited([".......C..@", ".......#..#", "..........."], 3).outcome() == :knocked_out
}

test "a refused action takes no time" {
  var flight = waited(shelf, 0)
  expect flight.act(:walk(:up)) fails :no_ladder
  expect flight == waited(shelf, 0)
}

test "she's weightless from the turn of the coast" {
  expect flown(shelf, [:wait, :walk(:up)]).hold.deckhand().cell.y == 5
}

test "cargo that's pushed off a ledge lands before the next turn's coast" {
  flight = flown(["@b.........", "##........."], [:walk(:right)])
  expect map_of(flight.hold) == [".@.........", "##b........"]
}
