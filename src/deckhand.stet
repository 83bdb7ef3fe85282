// What the deckhand can do. Nothing falls until the hold is settled afterward.
part of hold

const heaviest_push = 2

pub type Refusal = blocked | no_ladder | too_heavy | strapped | no_cargo | no_straps

// Takes one step. She pushes what's in her way if she can, and otherwise clambers onto it.
pub fn Hold.walk(edit self, direction: Direction, pull: Pull) {
  claim has_same_load(old self, self)
  claim if fails { self == old self }
  claim every i, was in old @bodies {
    @bodies[i] == Body { ..was, cell: @bodies[i].cell }
      and if was.kind is :crate or was.is_strapped { @bodies[i].cell == was.cell }
  }

  here = @deckhand().cell
  ahead = here.neighbor(direction) else fail Refusal.blocked
  if pull.at(here) == direction.opposite() and @deck.at(ahead) is not :ladder {
    fail Refusal.no_ladder
  }

  if @is_free(ahead) {
    @bodies[0].cell = ahead
  } else if @push_from(ahead, direction) is some((index, beyond)) {
    @bodies[index].cell = beyond
    @bodies[0].cell = ahead
  } else {
    @bodies[0].cell = @ledge(direction, pull) else fail @obstacle_at(ahead)
  }
}

// If the cargo in this cell can be pushed, returns its index and where it would go.
fn Hold.push_from(self, cell: Cell, direction: Direction) -> (Size, Cell)? {
  index = try @index_at(cell)
  beyond = try cell.neighbor(direction)
  if @bodies[index].push_refusal() is none and @is_free(beyond) { (index, beyond) } else { none }
}

fn Body.push_refusal(self) -> Refusal? {
  if @kind.weight > heaviest_push { :too_heavy } else if @is_strapped { :strapped } else { none }
}

// Returns the cell on top of what's beside her, if she has room to get there. "On top" goes by the
// pull where she stands.
fn Hold.ledge(self, direction: Direction, pull: Pull) -> Cell? {
  here = @deckhand().cell
  down = try pull.at(here)
  if direction == down or direction == down.opposite() { return none }

  overhead = try here.neighbor(down.opposite())
  top = try overhead.neighbor(direction)
  if @is_free(overhead) and @is_free(top) { top } else { none }
}

fn Hold.obstacle_at(self, cell: Cell) -> Refusal {
  index = @index_at(cell) else return :blocked
  @bodies[index].push_refusal() else :blocked
}

// Straps the cargo next to her to the back wall, or takes its strap back if it has one.
pub fn Hold.toggle_strap(edit self, direction: Direction) {
  claim has_same_load(old self, self)
  claim if fails { self == old self }
  claim every i, was in old @bodies {
    @bodies[i] == Body { ..was, is_strapped: @bodies[i].is_strapped }
  }

  index = @cargo_toward(direction) else fail Refusal.no_cargo
  if not @bodies[index].is_strapped and @spare_straps() == 0 { fail Refusal.no_straps }
  @bodies[index].is_strapped = not @bodies[index].is_strapped
}

pub fn Hold.cargo_toward(self, direction: Direction) -> Size? {
  @index_at(try @deckhand().cell.neighbor(direction))
}
