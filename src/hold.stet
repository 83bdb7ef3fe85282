// The hold and everything in it.
must only panic explicitly

part falling, deckhand

import ./grid { Cell, Direction }
import ./pull { Pull }

// Ladders and the hatch are on the back wall, so only a bulkhead gets in anything's way.
pub table Tile | symbol: Char {
  open         | '.'
  bulkhead     | '#'
  ladder       | '|'
  hatch        | '_'
}

pub type Weight = Int where 1 <= it <= 5

// `limit` is the total damage that breaks it. Boxes and crates only dent.
pub table Kind | symbol: Char | weight: Weight | limit: Int? {
  deckhand     | '@'          | 1              | 10
  eggs         | 'e'          | 1              | 3
  box          | 'b'          | 2              | none
  crate        | 'C'          | 5              | none
}

pub data Deck { tiles: [[Tile; grid.columns]; grid.rows] }

pub fn Deck.at(self, cell: Cell) -> Tile { @tiles[cell.y][cell.x] }

pub data Body { kind: Kind, cell: Cell, damage: Size = 0, is_strapped: Bool = false }

pub fn Body.is_broken(self) -> Bool { @kind.limit is some(limit) and @damage >= limit }

pub type Hold {
  pub readonly deck: Deck,
  // A body keeps its index for the whole flight, and the deckhand's is 0.
  pub readonly bodies: List<Body>,
  // All the straps on board, whether they're in use or not.
  pub readonly straps: Size,
}
  claim is_stowed(@deck, @bodies)
  claim @bodies.count(body => body.is_strapped) <= @straps

// Everything has a cell to itself, and none of those is a bulkhead.
fn is_stowed(deck: Deck, bodies: [Body]) -> Bool {
  has_deckhand = bodies.size > 0 and bodies[0].kind is :deckhand and not bodies[0].is_strapped
  has_deckhand and every i in 0..bodies.size {
    deck.at(bodies[i].cell) is not :bulkhead
      and every j in 0..bodies.size { i == j or bodies[i].cell != bodies[j].cell }
  }
}

// Reads a map, which has the symbol of a Tile or a Kind for each cell. Maps are part of the
// program, so a bad one is a bug.
pub fn Hold.new(map: [Str], straps: Size) -> Hold {
  require map.size == grid.rows and map.all(line => line.size == grid.columns)

  var deck = Deck { tiles: [[Tile.open; grid.columns]; grid.rows] }, bodies = List<Body>()
  for y, line in map {
    for x, symbol in line.char_list() {
      if Kind.all.first_where(each => each.symbol == symbol) is some(kind) {
        bodies.insert(if kind is :deckhand { 0 } else { bodies.size }, Body {
          kind,
          cell: Cell { x, y },
        })
      } else {
        deck.tiles[y][x] = Tile.all.first_where(tile => tile.symbol == symbol)
          else panic("a map has an unknown symbol")
      }
    }
  }

  if not is_stowed(deck, bodies) { panic("a map has no deckhand") }
  Hold { deck, bodies, straps }
}

pub fn Hold.deckhand(self) -> Body { @bodies[0] }

// Nothing limits the number of bodies, so a sum of Ints can't be proved to fit. One of i128s can,
// which leaves only the explicit panic that this file allows.
pub fn Hold.damage(self) -> Int {
  Int.of(@bodies.sum(body => i128(body.damage))) else panic("no flight does 2^63 damage")
}

pub fn Hold.spare_straps(self) -> Int { @straps - @bodies.count(body => body.is_strapped) }

pub fn Hold.index_at(self, cell: Cell) -> Size? { @bodies.find_where(body => body.cell == cell) }

fn Hold.is_free(self, cell: Cell) -> Bool {
  @deck.at(cell) is not :bulkhead and @bodies.all(body => body.cell != cell)
}

// Nothing has been added, lost or swapped for something else.
pub spec fn has_same_load(before: Hold, after: Hold) -> Bool {
  after.deck == before.deck
    and after.straps == before.straps
    and after.bodies.size == before.bodies.size
    and every i in 0..after.bodies.size { after.bodies[i].kind == before.bodies[i].kind }
}
