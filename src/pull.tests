// Draws the first letter of each cell's direction.
fn chart(pull: Pull) -> List<Text> {
  List.filled_by(grid.rows, y => {
    var line = ""
    for x in 0..grid.columns {
      line.add(if pull.at(Cell { x, y }) is some(way) { way.name[..1] } else { "." })
    }

    line
  })
}

expect chart(:downward).all(line => line == "ddddddddddd")
expect chart(:weightless).all(line => line == "...........")

test "the spin has four floors, and a diagonal falls up or down" {
  expect chart(:outward) == [
    "lluuuuuuurr",
    "llluuuuurrr",
    "lllluuurrrr",
    "lllll.rrrrr",
    "lllldddrrrr",
    "llldddddrrr",
    "lldddddddrr",
  ]
}

test "nothing is pulled through the hull" {
  expect Pull.downward.below(Cell { x: 2, y: 5 }) == Cell { x: 2, y: 6 }
  expect Pull.downward.below(Cell { x: 2, y: 6 }) is none
  expect Pull.outward.below(Cell { x: 0, y: 3 }) is none
}
