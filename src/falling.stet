// How loose things fall.
part of hold

// The damage that one fall does, with its working.
pub data Blow { weight: Weight, cells: grid.Distance }

pub fn Blow.damage(self) -> Size { @weight * @cells }

// What happened to one body as the hold settled. `own` is from its own fall, which may be of no
// cells, and `received` is from whatever ended up directly on top of it.
pub data Fall { from: Cell, to: Cell, own: Blow, received: Blow? }

pub fn Fall.damage(self) -> Size { @own.damage() + (@received?.damage() else 0) }

// Lets everything fall until it lands, and deals the damage. Returns a Fall for each body.
pub fn Hold.settle(edit self, pull: Pull) -> List<Fall> {
  claim terminates
  claim has_same_load(old self, self) and result.size == @bodies.size
  claim every i in 0..@bodies.size { could_fall_to(pull, (old @bodies)[i], @bodies[i]) }
  claim passes_through_nothing(@deck, old @bodies, @bodies)
  claim is_at_rest(self, pull)
  claim if is_at_rest(old self, pull) { self == old self }

  // The damage is that of a body's own fall, plus that of whatever is on top of it.
  claim every i in 0..@bodies.size {
    added = @bodies[i].damage - (old @bodies)[i].damage
    own = impact((old @bodies)[i], @bodies[i])
    (added == own or any other in @bodies { pull.below(other.cell) == @bodies[i].cell })
      and every j in 0..@bodies.size {
        if pull.below(@bodies[j].cell) == @bodies[i].cell {
          added == own + impact((old @bodies)[j], @bodies[j])
        }
      }
  }

  // The report is true.
  claim every i in 0..@bodies.size {
    result[i].from == (old @bodies)[i].cell
      and result[i].to == @bodies[i].cell
      and result[i].damage() == @bodies[i].damage - (old @bodies)[i].damage
  }

  // So is its working.
  claim every i in 0..@bodies.size {
    result[i].own.weight == @bodies[i].kind.weight
      and result[i].own.cells == cells_between((old @bodies)[i].cell, @bodies[i].cell)
      and (result[i].received is none
        or any other in @bodies { pull.below(other.cell) == @bodies[i].cell })
      and every j in 0..@bodies.size {
        if pull.below(@bodies[j].cell) == @bodies[i].cell { result[i].received == result[j].own }
      }
  }

  before = @bodies
  @drop_everything(pull)
  falls = List.filled_by(before.size, index => fall_of(before, @bodies, pull, index))
  spec landed = @bodies
  prove every i in 0..landed.size { falls[i] == fall_of(before, landed, pull, i) }
  prove every i in 0..landed.size {
    falls[i].own == blow_of(before[i], landed[i])
      and falls[i].own.damage() == impact(before[i], landed[i])
  }

  prove every i in 0..landed.size {
    every j in 0..landed.size {
      if pull.below(landed[j].cell) == landed[i].cell { falls[i].received == falls[j].own }
    }
  }

  for index, fall in falls {
    invariant @bodies.size == landed.size and every i in 0..landed.size {
      @bodies[i].cell == landed[i].cell
        and @bodies[i].damage == landed[i].damage + (if i < index { falls[i].damage() } else { 0 })
    }

    total = @bodies[index].damage + fall.damage()
    @bodies[index].damage = Size.of(total) else panic("no flight is long enough to do 2^56 damage")
  }

  falls
}

pub data Settled { hold: Hold, falls: List<Fall> }

// `settle` on a copy, since a claim can't call a function that edits.
pub fn Hold.settled(self, pull: Pull) -> Settled {
  var hold = self
  falls = hold.settle(pull)
  Settled { hold, falls }
}

fn fall_of(before: [Body], after: [Body], pull: Pull, index: Size) -> Fall {
  proved require before.size == after.size and index < after.size
  proved require every i in 0..after.size {
    every j in 0..after.size { i == j or after[i].cell != after[j].cell }
  }

  // Only one body can be on top, so the first that's found is the only one.
  claim every j in 0..after.size {
    if pull.below(after[j].cell) == after[index].cell {
      result.received == blow_of(before[j], after[j])
    }
  }

  on_top = after.find_where(other => pull.below(other.cell) == after[index].cell)
  Fall {
    from: before[index].cell,
    to: after[index].cell,
    own: blow_of(before[index], after[index]),
    received: on_top.map(other => blow_of(before[other], after[other])),
  }
}

fn blow_of(before: Body, after: Body) -> Blow {
  claim result.damage() == impact(before, after)

  Blow { weight: before.kind.weight, cells: before.cell.distance(after.cell) }
}

fn Hold.drop_everything(edit self, pull: Pull) {
  claim has_same_load(old self, self)
  claim every i in 0..@bodies.size {
    could_fall_to(pull, (old @bodies)[i], @bodies[i])
      and @bodies[i].damage == (old @bodies)[i].damage
  }

  claim passes_through_nothing(@deck, old @bodies, @bodies)
  claim is_at_rest(self, pull)
  claim if is_at_rest(old self, pull) { self == old self }

  while @next_to_fall(pull) is some((index, below)) {
    decreases @bodies.sum(body => cells_to_hull(pull, body.cell))

    @bodies[index].cell = below
  }
}

// Finds a body that can fall, and the cell that it falls into. Falls never cross, so it makes no
// difference which goes first.
fn Hold.next_to_fall(self, pull: Pull) -> (Size, Cell)? {
  for index, body in @bodies {
    if not @is_held(body) and pull.below(body.cell) is some(below) and @is_free(below) {
      return (index, below)
    }
  }

  none
}

fn Hold.is_held(self, body: Body) -> Bool {
  body.is_strapped or (body.kind is :deckhand and @deck.at(body.cell) is :ladder)
}

// A body either stays where it was, or is loose and goes straight along the pull in its own cell.
spec fn could_fall_to(pull: Pull, before: Body, after: Body) -> Bool {
  (from, to) = (before.cell, after.cell)
  is_along_pull = match pull.at(from) {
    some(:up) => to.x == from.x and to.y < from.y
    some(:down) => to.x == from.x and to.y > from.y
    some(:left) => to.y == from.y and to.x < from.x
    some(:right) => to.y == from.y and to.x > from.x
    none => false
  }

  after.is_strapped == before.is_strapped
    and (to == from or (is_along_pull and not before.is_strapped))
}

// No fall crosses a bulkhead, and the deckhand's doesn't leave a ladder. If a body was in another's
// path, it has fallen out of the way, so nothing overtakes, or goes through strapped cargo.
spec fn passes_through_nothing(deck: Deck, before: [Body], after: [Body]) -> Bool {
  before.size == after.size and every i in 0..after.size {
    (from, to) = (before[i].cell, after[i].cell)
    is_open_path(deck, before[i].kind, from, to) and every j in 0..after.size {
      if j != i and is_on_path(before[j].cell, from, to) { not is_on_path(after[j].cell, from, to) }
    }
  }
}

spec fn is_open_path(deck: Deck, kind: Kind, from: Cell, to: Cell) -> Bool {
  every cell: Cell {
    if is_on_path(cell, from, to) {
      deck.at(cell) is not :bulkhead
        and if kind is :deckhand and deck.at(cell) is :ladder { cell == to }
    }
  }
}

// A path is straight, and includes both its ends.
spec fn is_on_path(cell: Cell, from: Cell, to: Cell) -> Bool {
  (from.x <= cell.x <= to.x or to.x <= cell.x <= from.x)
    and (from.y <= cell.y <= to.y or to.y <= cell.y <= from.y)
}

spec fn cells_to_hull(pull: Pull, cell: Cell) -> Int {
  match pull.at(cell) {
    some(:up) => cell.y
    some(:down) => grid.rows - 1 - cell.y
    some(:left) => cell.x
    some(:right) => grid.columns - 1 - cell.x
    none => 0
  }
}

pub spec fn is_at_rest(hold: Hold, pull: Pull) -> Bool {
  every body in hold.bodies { not can_fall(hold, pull, body) }
}

spec fn can_fall(hold: Hold, pull: Pull, body: Body) -> Bool {
  not body.is_strapped
    and not (body.kind is :deckhand and hold.deck.at(body.cell) is :ladder)
    and pull.below(body.cell) is some(below)
    and hold.deck.at(below) is not :bulkhead
    and every other in hold.bodies { other.cell != below }
}

spec fn impact(before: Body, after: Body) -> Int {
  before.kind.weight * cells_between(before.cell, after.cell)
}

spec fn cells_between(from: Cell, to: Cell) -> Int { (to.x - from.x).abs() + (to.y - from.y).abs() }
