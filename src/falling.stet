// How loose things fall.
part of hold

// The damage that one fall does, with its working.
pub data Blow { weight: Weight, cells: grid.Distance }

pub fn Blow.damage(self) -> Size { @weight * @cells }

// What happened to one body as the hold settled. `own` is from its own fall, which may be of no
// cells, and `received` is from whatever ended up directly on top of it.
pub data Fall { from: Cell, to: Cell, own: Blow, received: Blow? }

pub fn Fall.damage(self) -> Size { @own.damage() + (@received?.damage() else 0) }

// Lets everything fall until it lands, and deals the damage. Returns a Fall for each body.
pub fn Hold.settle(edit self, pull: Pull) -> List<Fall> {
  before = @bodies
  @drop_everything(pull)
  falls = List.filled_by(before.size, index => fall_of(before, @bodies, pull, index))
  for index, fall in falls { @bodies[index].damage += fall.damage() }
  falls
}

fn fall_of(before: [Body], after: [Body], pull: Pull, index: Size) -> Fall {
  on_top = after.find_where(other => pull.below(other.cell) == after[index].cell)
  Fall {
    from: before[index].cell,
    to: after[index].cell,
    own: blow_of(before[index], after[index]),
    received: on_top.map(other => blow_of(before[other], after[other])),
  }
}

fn blow_of(before: Body, after: Body) -> Blow {
  Blow { weight: before.kind.weight, cells: before.cell.distance(after.cell) }
}

fn Hold.drop_everything(edit self, pull: Pull) {
  while @next_to_fall(pull) is some((index, below)) { @bodies[index].cell = below }
}

// Finds a body that can fall, and the cell that it falls into. Falls never cross, so it makes no
// difference which goes first.
fn Hold.next_to_fall(self, pull: Pull) -> (Size, Cell)? {
  for index, body in @bodies {
    if not @is_held(body) and pull.below(body.cell) is some(below) and @is_free(below) {
      return (index, below)
    }
  }

  none
}

fn Hold.is_held(self, body: Body) -> Bool {
  body.is_strapped or (body.kind is :deckhand and @deck.at(body.cell) is :ladder)
}
