import ./test_helpers/maps { hold_of, map_of, random_hold }

fn settled(map: [Str], pull: Pull) -> List<Text> {
  var hold = hold_of(map)
  _ = hold.settle(pull)
  map_of(hold)
}

const scattered: [Str] = [
  "...........",
  "........e..",
  "...b.C.....",
  ".....@Cb..#",
  "......e....",
  "..C........",
  "...........",
]

test "a burn piles everything on the floor" {
  expect settled(scattered, :downward) == [
    "..........#",
    "...........",
    ".....CC....",
    "..Cb.@ebe..",
  ]
}

test "nothing falls in a coast" {
  expect settled(scattered, :weightless) == map_of(hold_of(scattered))
}

test "in the spin each thing falls its own way, and what's on the pivot stays" {
  expect settled(scattered, :outward) == [
    ".....C.....",
    "..........e",
    "b..........",
    ".....@..Cb#",
    "...........",
    "C..........",
    "......e....",
  ]
}

test "the deckhand catches a ladder, and cargo falls past one" {
  shaft: [Str] = [
    "@b.........",
    "||.........",
    "...........",
  ]
  expect settled(shaft, :downward) == [
    "@|.........",
    ".b.........",
  ]
}

// Lists each body's symbol and damage after a fall, with the deckhand first.
fn damages(map: [Str], pull: Pull) -> Text {
  var hold = hold_of(map)
  _ = hold.settle(pull)
  hold.bodies.map(body => "{body.kind.symbol}{body.damage}").join(" ")
}

test "a fall does weight times cells to what fell" {
  // The second box takes 4 from its own fall, and 10 from the crate behind it.
  expect damages(scattered, :outward) == "@0 e2 b6 C10 C10 b14 e2 C10"
}

test "a fall does the same to what it lands on, and nothing to what's under that" {
  piles: [Str] = [
    "C.C........",
    "....C......",
    "..b.e......",
    "e.e.......@",
  ]
  expect damages(piles, :downward) == "@0 C10 C5 C5 b5 e6 e10 e0"
}

test "damage adds up, and eggs break at three" {
  var hold = hold_of(["@......e...", "...........", "..........."])
  _ = hold.settle(:downward)
  expect hold.bodies[1].damage == 2 and not hold.bodies[1].is_broken()

  hold = hold_of(["@.......e..", "..........."])
  _ = hold.settle(:outward)
  _ = hold.settle(:downward)
  expect hold.bodies[1].damage == 3 and hold.bodies[1].is_broken()
}

// A plain model of the rules, which shares no code with the game.
fn model_step(pull: Pull, x: Int, y: Int) -> (Int, Int) {
  match pull {
    :downward => (0, 1)
    :weightless => (0, 0)
    :outward if (x - 5).abs() > (y - 3).abs() => ((x - 5).sign(), 0)
    :outward => (0, (y - 3).sign())
  }
}

// A body stops one cell short of wherever the next one in its path ends up.
fn model_landing(start: Hold, pull: Pull, body: Body) -> (Int, Int) {
  var x: Int = body.cell.x, y: Int = body.cell.y
  (dx, dy) = model_step(pull, x, y)
  if body.is_strapped or (dx, dy) == (0, 0) { return (x, y) }

  var stop: (Int, Int)? = none
  loop {
    if body.kind is :deckhand and start.deck.tiles[y][x] is :ladder { return (x, y) }
    if not (0 <= x + dx < 11 and 0 <= y + dy < 7) { return (x, y) }
    if start.deck.tiles[y + dy][x + dx] is :bulkhead { return (x, y) }

    ahead = start.bodies.first_where(other => other.cell.x == x + dx and other.cell.y == y + dy)
    if stop is none and ahead is some(leader) { stop = model_landing(start, pull, leader) }
    if stop == (x + dx, y + dy) { return (x, y) }
    (x, y) = (x + dx, y + dy)
  }
}

test "falls agree with the model" (seed: u64, steps: List<(Direction, Pull)>) {
  var hold = random_hold(seed)
  for (direction, pull) in steps {
    if hold.spare_straps() > 0 and hold.cargo_toward(direction) is not none {
      hold.toggle_strap(direction)
    }

    start = hold
    for index, fall in hold.settle(pull) {
      expect (Int(fall.to.x), Int(fall.to.y)) == model_landing(start, pull, start.bodies[index])
    }
  }
}
