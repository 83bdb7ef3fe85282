// What the deckhand can do. Nothing falls until the hold is settled afterward.
part of hold

const heaviest_push = 2

pub type Refusal = blocked | no_ladder | too_heavy | strapped | no_cargo | no_straps

// Takes one step. She pushes what's in her way if she can, and otherwise clambers onto it.
pub fn Hold.walk(edit self, direction: Direction, pull: Pull) {
  claim has_same_load(old self, self)
  claim if fails { self == old self }
  claim every i, was in old @bodies {
    @bodies[i] == Body { ..was, cell: @bodies[i].cell }
      and if was.kind is :crate or was.is_strapped { @bodies[i].cell == was.cell }
  }

  // She goes where the rules say, or is refused if that's nowhere.
  claim if destination(old self, direction, pull) is some(cell) {
    succeeds and @deckhand().cell == cell
  } else {
    fails
  }

  // A refusal gives the first reason that applies.
  claim if fails Refusal(reason) { reason == reason_against(old self, direction, pull) }

  // She's never told of a crate or a strap that isn't in her way, whatever that rule says.
  spec target = (old @deckhand()).cell.neighbor(direction)
  claim if fails :too_heavy {
    any was in old @bodies { was.cell == target and was.kind is :crate }
  }

  claim if fails :strapped {
    any was in old @bodies { was.cell == target and was.is_strapped }
  }

  // Cargo moves only if she takes its cell, and then by one cell in her direction.
  claim every i in 1..@bodies.size {
    from = (old @bodies)[i].cell
    @bodies[i].cell == if from == @deckhand().cell { from.neighbor(direction) } else { from }
  }

  // Nothing leaps, whatever those rules say.
  claim every i, was in old @bodies {
    (@bodies[i].cell.x - was.cell.x).abs() <= 1 and (@bodies[i].cell.y - was.cell.y).abs() <= 1
  }

  here = @deckhand().cell
  ahead = here.neighbor(direction) else fail Refusal.blocked
  if @lacks_ladder(ahead, direction, pull) { fail Refusal.no_ladder }

  if @is_free(ahead) {
    @bodies[0].cell = ahead
  } else if @push_from(ahead, direction) is some((index, beyond)) {
    @bodies[index].cell = beyond
    @bodies[0].cell = ahead
  } else {
    @bodies[0].cell = @ledge(direction, pull) else fail @obstacle_at(ahead)
  }
}

// Whether she can take a step with no push and no clamber.
pub fn Hold.is_clear_toward(self, direction: Direction, pull: Pull) -> Bool {
  claim result == is_plain_step(self, direction, pull)

  ahead = @deckhand().cell.neighbor(direction) else return false
  @is_free(ahead) and not @lacks_ladder(ahead, direction, pull)
}

fn Hold.lacks_ladder(self, ahead: Cell, direction: Direction, pull: Pull) -> Bool {
  pull.at(@deckhand().cell) == direction.opposite() and @deck.at(ahead) is not :ladder
}

// If the cargo in this cell can be pushed, returns its index and where it would go.
fn Hold.push_from(self, cell: Cell, direction: Direction) -> (Size, Cell)? {
  index = try @index_at(cell)
  beyond = try cell.neighbor(direction)
  if @bodies[index].push_refusal() is none and @is_free(beyond) { (index, beyond) } else { none }
}

fn Body.push_refusal(self) -> Refusal? {
  if @kind.weight > heaviest_push { :too_heavy } else if @is_strapped { :strapped } else { none }
}

// Returns the cell on top of what's beside her, if she has room to get there. "On top" goes by the
// pull where she stands.
fn Hold.ledge(self, direction: Direction, pull: Pull) -> Cell? {
  here = @deckhand().cell
  down = try pull.at(here)
  if direction == down or direction == down.opposite() { return none }

  overhead = try here.neighbor(down.opposite())
  top = try overhead.neighbor(direction)
  if @is_free(overhead) and @is_free(top) { top } else { none }
}

fn Hold.obstacle_at(self, cell: Cell) -> Refusal {
  index = @index_at(cell) else return :blocked
  @bodies[index].push_refusal() else :blocked
}

// Straps the cargo next to her to the back wall, or takes its strap back if it has one.
pub fn Hold.toggle_strap(edit self, direction: Direction) {
  claim has_same_load(old self, self)
  claim if fails { self == old self }
  claim every i, was in old @bodies {
    @bodies[i] == Body { ..was, is_strapped: @bodies[i].is_strapped }
  }

  // It works on any cargo in that cell, if there's a strap for it, and on nothing else.
  spec target = (old @deckhand()).cell.neighbor(direction)
  claim succeeds == any was in old @bodies {
    was.cell == target
      and (was.is_strapped or (old @bodies).count(body => body.is_strapped) < @straps)
  }

  claim if succeeds {
    every i, was in old @bodies {
      (@bodies[i].is_strapped != was.is_strapped) == (was.cell == target)
    }
  }

  // A refusal blames the straps just when there's cargo there.
  claim if fails Refusal(reason) {
    reason == if (old @bodies).any(was => was.cell == target) { :no_straps } else { :no_cargo }
  }

  index = @cargo_toward(direction) else fail Refusal.no_cargo
  if not @bodies[index].is_strapped and @spare_straps() == 0 { fail Refusal.no_straps }
  @bodies[index].is_strapped = not @bodies[index].is_strapped
}

pub fn Hold.cargo_toward(self, direction: Direction) -> Size? {
  @index_at(try @deckhand().cell.neighbor(direction))
}

// Where a step takes her, or none if it isn't allowed.
spec fn destination(hold: Hold, direction: Direction, pull: Pull) -> Cell? {
  here = hold.bodies[0].cell
  ahead = try here.neighbor(direction)
  gives_way = is_vacant(hold, ahead) or can_push(hold, ahead, direction)
  floor = pull.at(here) else return if gives_way { ahead } else { none }
  is_climbing = direction == floor.opposite()
  if is_climbing and hold.deck.at(ahead) is not :ladder { return none }
  if gives_way { return ahead }
  if is_climbing or direction == floor { return none }

  top = ahead.neighbor(floor.opposite())
  if is_vacant(hold, here.neighbor(floor.opposite())) and is_vacant(hold, top) { top } else { none }
}

// The step is allowed, and takes her into the next cell, where there's nothing to push.
pub spec fn is_plain_step(hold: Hold, direction: Direction, pull: Pull) -> Bool {
  ahead = hold.bodies[0].cell.neighbor(direction)
  is_vacant(hold, ahead) and destination(hold, direction, pull) == ahead
}

// Why a step isn't allowed, supposing that it isn't.
spec fn reason_against(hold: Hold, direction: Direction, pull: Pull) -> Refusal {
  here = hold.bodies[0].cell
  ahead = here.neighbor(direction) else return :blocked
  is_climbing = pull.at(here) is some(floor) and direction == floor.opposite()
  if is_climbing and hold.deck.at(ahead) is not :ladder { return :no_ladder }
  if hold.bodies.any(body => body.cell == ahead and body.kind is :crate) { return :too_heavy }
  if hold.bodies.any(body => body.cell == ahead and body.is_strapped) { return :strapped }
  :blocked
}

spec fn can_push(hold: Hold, cell: Cell, direction: Direction) -> Bool {
  is_vacant(hold, cell.neighbor(direction)) and any body in hold.bodies {
    body.cell == cell and body.kind is not :crate and not body.is_strapped
  }
}

spec fn is_vacant(hold: Hold, place: Cell?) -> Bool {
  place is some(cell)
    and hold.deck.at(cell) is not :bulkhead
    and every body in hold.bodies { body.cell != cell }
}
