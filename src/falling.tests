import ./maps { hold_of, map_of }

fn settled(map: [Str], pull: Pull) -> List<Text> {
  var hold = hold_of(map)
  _ = hold.settle(pull)
  map_of(hold)
}

const scattered: [Str] = [
  "...........",
  "........e..",
  "...b.C.....",
  ".....@Cb..#",
  "......e....",
  "..C........",
  "...........",
]

test "a burn piles everything on the floor" {
  expect settled(scattered, :downward) == [
    "..........#",
    "...........",
    ".....CC....",
    "..Cb.@ebe..",
  ]
}

test "nothing falls in a coast" {
  expect settled(scattered, :weightless) == map_of(hold_of(scattered))
}

test "in the spin each thing falls its own way, and what's on the pivot stays" {
  expect settled(scattered, :outward) == [
    ".....C.....",
    "..........e",
    "b..........",
    ".....@..Cb#",
    "...........",
    "C..........",
    "......e....",
  ]
}

test "the deckhand catches a ladder, and cargo falls past one" {
  shaft: [Str] = [
    "@b.........",
    "||.........",
    "...........",
  ]
  expect settled(shaft, :downward) == [
    "@|.........",
    ".b.........",
  ]
}

// Lists each body's symbol and damage after a fall, with the deckhand first.
fn damages(map: [Str], pull: Pull) -> Text {
  var hold = hold_of(map)
  _ = hold.settle(pull)
  hold.bodies.map(body => "{body.kind.symbol}{body.damage}").join(" ")
}

test "a fall does weight times cells to what fell" {
  // The second box takes 4 from its own fall, and 10 from the crate behind it.
  expect damages(scattered, :outward) == "@0 e2 b6 C10 C10 b14 e2 C10"
}

test "a fall does the same to what it lands on, and nothing to what's under that" {
  piles: [Str] = [
    "C.C........",
    "....C......",
    "..b.e......",
    "e.e.......@",
  ]
  expect damages(piles, :downward) == "@0 C10 C5 C5 b5 e6 e10 e0"
}

test "damage adds up, and eggs break at three" {
  var hold = hold_of(["@......e...", "...........", "..........."])
  _ = hold.settle(:downward)
  expect hold.bodies[1].damage == 2 and not hold.bodies[1].is_broken()

  hold = hold_of(["@.......e..", "..........."])
  _ = hold.settle(:outward)
  _ = hold.settle(:downward)
  expect hold.bodies[1].damage == 3 and hold.bodies[1].is_broken()
}
