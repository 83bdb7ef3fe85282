// How loose things fall.
part of hold

// Lets everything fall until it lands.
pub fn Hold.settle(edit self, pull: Pull) {
  while @next_to_fall(pull) is some((index, below)) { @bodies[index].cell = below }
}

// Finds a body that can fall, and the cell that it falls into. Falls never cross, so it makes no
// difference which goes first.
fn Hold.next_to_fall(self, pull: Pull) -> (Size, Cell)? {
  for index, body in @bodies {
    if not @is_held(body) and pull.below(body.cell) is some(below) and @is_free(below) {
      return (index, below)
    }
  }

  none
}

fn Hold.is_held(self, body: Body) -> Bool {
  body.kind is :deckhand and @deck.at(body.cell) is :ladder
}
