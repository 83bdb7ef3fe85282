// How loose things fall.
part of hold

// The damage that one fall does, with its working.
pub data Blow { weight: Weight, cells: grid.Distance }

pub fn Blow.damage(self) -> Size { @weight * @cells }

// What happened to one body as the hold settled. `own` is from its own fall, which may be of no
// cells, and `received` is from whatever ended up directly on top of it.
pub data Fall { from: Cell, to: Cell, own: Blow, received: Blow? }

pub fn Fall.damage(self) -> Size { @own.damage() + (@received?.damage() else 0) }

// Lets everything fall until it lands, and deals the damage. Returns a Fall for each body.
pub fn Hold.settle(edit self, pull: Pull) -> List<Fall> {
  claim has_same_load(old self, self) and result.size == @bodies.size
  claim every i in 0..@bodies.size { could_fall_to(pull, (old @bodies)[i], @bodies[i]) }
  claim is_at_rest(self, pull)
  claim if is_at_rest(old self, pull) { self == old self }

  // The damage is that of a body's own fall, plus that of whatever is on top of it.
  claim every i in 0..@bodies.size {
    added = @bodies[i].damage - (old @bodies)[i].damage
    own = impact((old @bodies)[i], @bodies[i])
    (added == own or any other in @bodies { pull.below(other.cell) == @bodies[i].cell })
      and every j in 0..@bodies.size {
        if pull.below(@bodies[j].cell) == @bodies[i].cell {
          added == own + impact((old @bodies)[j], @bodies[j])
        }
      }
  }

  // The report is true.
  claim every i in 0..@bodies.size {
    result[i].from == (old @bodies)[i].cell
      and result[i].to == @bodies[i].cell
      and result[i].damage() == @bodies[i].damage - (old @bodies)[i].damage
  }

  before = @bodies
  @drop_everything(pull)
  falls = List.filled_by(before.size, index => fall_of(before, @bodies, pull, index))
  for index, fall in falls { @bodies[index].damage += fall.damage() }
  falls
}

fn fall_of(before: [Body], after: [Body], pull: Pull, index: Size) -> Fall {
  on_top = after.find_where(other => pull.below(other.cell) == after[index].cell)
  Fall {
    from: before[index].cell,
    to: after[index].cell,
    own: blow_of(before[index], after[index]),
    received: on_top.map(other => blow_of(before[other], after[other])),
  }
}

fn blow_of(before: Body, after: Body) -> Blow {
  Blow { weight: before.kind.weight, cells: before.cell.distance(after.cell) }
}

fn Hold.drop_everything(edit self, pull: Pull) {
  claim has_same_load(old self, self)
  claim every i in 0..@bodies.size {
    could_fall_to(pull, (old @bodies)[i], @bodies[i])
      and @bodies[i].damage == (old @bodies)[i].damage
  }

  claim is_at_rest(self, pull)
  claim if is_at_rest(old self, pull) { self == old self }

  while @next_to_fall(pull) is some((index, below)) { @bodies[index].cell = below }
}

// Finds a body that can fall, and the cell that it falls into. Falls never cross, so it makes no
// difference which goes first.
fn Hold.next_to_fall(self, pull: Pull) -> (Size, Cell)? {
  for index, body in @bodies {
    if not @is_held(body) and pull.below(body.cell) is some(below) and @is_free(below) {
      return (index, below)
    }
  }

  none
}

fn Hold.is_held(self, body: Body) -> Bool {
  body.is_strapped or (body.kind is :deckhand and @deck.at(body.cell) is :ladder)
}

// A body either stays where it was, or is loose and goes straight along the pull in its own cell.
spec fn could_fall_to(pull: Pull, before: Body, after: Body) -> Bool {
  (from, to) = (before.cell, after.cell)
  is_along_pull = match pull.at(from) {
    some(:up) => to.x == from.x and to.y < from.y
    some(:down) => to.x == from.x and to.y > from.y
    some(:left) => to.y == from.y and to.x < from.x
    some(:right) => to.y == from.y and to.x > from.x
    none => false
  }

  after.is_strapped == before.is_strapped
    and (to == from or (is_along_pull and not before.is_strapped))
}

pub spec fn is_at_rest(hold: Hold, pull: Pull) -> Bool {
  every body in hold.bodies { not can_fall(hold, pull, body) }
}

spec fn can_fall(hold: Hold, pull: Pull, body: Body) -> Bool {
  not body.is_strapped
    and not (body.kind is :deckhand and hold.deck.at(body.cell) is :ladder)
    and pull.below(body.cell) is some(below)
    and hold.deck.at(below) is not :bulkhead
    and every other in hold.bodies { other.cell != below }
}

spec fn impact(before: Body, after: Body) -> Int {
  before.kind.weight * ((after.cell.x - before.cell.x).abs() + (after.cell.y - before.cell.y).abs())
}
