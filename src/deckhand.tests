import ./test_helpers/maps { hold_of, map_of }

fn walked(map: [Str], direction: Direction, pull: Pull = :downward) -> List<Text> {
  var hold = hold_of(map)
  hold.walk(direction, pull)
  map_of(hold)
}

test "she walks as far as the hull" {
  expect walked([".@........."], :left) == ["@.........."]
  expect walked(["@.........."], :left) fails :blocked
}

test "she pushes eggs and boxes" {
  expect walked(["@e........."], :right) == [".@e........"]
  expect walked([".b@........"], :left) == ["b@........."]
}

test "she clambers onto what she can't push" {
  obstacle = each("C.", "#.", "bb", "e#")
  expect walked(["@{obstacle}........"], :right) == [".@.........", ".{obstacle}........"]
}

test "clambering needs headroom" {
  expect walked(["#..........", "@C........."], :right) fails :too_heavy
  expect walked([".#.........", "@#........."], :right) fails :blocked
}

test "eggs or a box that's jammed has no room, and isn't too heavy" {
  jam = each("e#", "b#", "eb", "bC")
  expect walked(["@{jam}........"], :right, :weightless) fails :blocked
}

test "a strapped crate is too heavy, since taking its strap off wouldn't help" {
  var hold = hold_of(["@C........."])
  hold.toggle_strap(:right)
  expect hold.walk(:right, :weightless) fails :too_heavy
}

test "only a ladder leads against the pull" {
  expect walked(["@.........."], :up) fails :no_ladder
  expect walked(["|..........", "@.........."], :up) == ["@..........", "..........."]
}

test "in a coast she goes any way, but still can't shift a crate" {
  expect walked(["b..........", "@.........."], :up, :weightless)
    == ["b..........", "@..........", "..........."]
  expect walked(["@C........."], :right, :weightless) fails :too_heavy
}

test "in the spin the side wall is her floor" {
  expect walked(["@.........."], :up, :outward) == ["@..........", "..........."]
  expect walked(["@.........."], :right, :outward) fails :no_ladder
  expect walked(["#..........", "@.........."], :up, :outward) == ["#@.........", "..........."]
}

test "a strap has to come off before it can be used again" {
  var hold = hold_of(["e@C........"])
  expect hold.toggle_strap(:up) fails :no_cargo
  hold.toggle_strap(:left)
  expect hold.toggle_strap(:right) fails :no_straps
  hold.toggle_strap(:left)
  hold.toggle_strap(:right)
  expect hold.bodies.map(body => body.is_strapped) == [false, false, true]
}

test "strapped cargo can't be pushed, and hangs in midair as a shelf" {
  var hold = hold_of([".C.........", "@b.........", "..........."])
  hold.toggle_strap(:right)
  expect hold.walk(:right, :weightless) fails :strapped
  _ = hold.settle(:downward)
  expect map_of(hold) == [".C.........", ".b.........", "@.........."]
}
