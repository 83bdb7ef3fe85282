import ./maps { hold_of, map_of }

fn settled(map: [Str], pull: Pull) -> List<Text> {
  var hold = hold_of(map)
  hold.settle(pull)
  map_of(hold)
}

const scattered: [Str] = [
  "...........",
  "........e..",
  "...b.C.....",
  ".....@Cb..#",
  "......e....",
  "..C........",
  "...........",
]

test "a burn piles everything on the floor" {
  expect settled(scattered, :downward) == [
    "..........#",
    "...........",
    ".....CC....",
    "..Cb.@ebe..",
  ]
}

test "nothing falls in a coast" {
  expect settled(scattered, :weightless) == map_of(hold_of(scattered))
}

test "in the spin each thing falls its own way, and what's on the pivot stays" {
  expect settled(scattered, :outward) == [
    ".....C.....",
    "..........e",
    "b..........",
    ".....@..Cb#",
    "...........",
    "C..........",
    "......e....",
  ]
}

test "the deckhand catches a ladder, and cargo falls past one" {
  shaft: [Str] = [
    "@b.........",
    "||.........",
    "...........",
  ]
  expect settled(shaft, :downward) == [
    "@|.........",
    ".b.........",
  ]
}
