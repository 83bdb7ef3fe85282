// Helpers that let tests write a hold as a map, or generate one.
import random
import ./grid { Cell }
import ./hold { Hold }

// Makes a hold with one strap, from its bottom rows. The rest are empty.
pub fn hold_of(bottom: [Str]) -> Hold {
  var map = List<Str>.filled(grid.rows - bottom.size, "...........")
  map.extend(bottom)
  Hold.new(map, straps: 1)
}

// Draws a hold, from its first row that isn't empty.
pub fn map_of(drawn: Hold) -> List<Text> {
  var map = List<Text>()
  for y in 0..grid.rows {
    var line = ""
    for x in 0..grid.columns {
      cell = Cell { x, y }
      line.push_char(
        drawn.index_at(cell).map(i => drawn.bodies[i].kind.symbol) else drawn.deck.at(cell).symbol
      )
    }

    if not map.is_empty() or line != "..........." { map.push(line) }
  }

  map
}

// Makes a hold that's crowded enough for things to pile up.
pub fn random_hold(seed: u64) -> Hold {
  var rng = random.new(seed), symbols = List<u8>()
  choices = "..........##||_ebbC"
  for _ in 0..grid.columns * grid.rows { symbols.push(choices[rng.below(choices.size)]) }
  symbols[rng.below(symbols.size)] = '@'
  text = symbols.into_text() else panic("the symbols are ASCII")
  var map = List<Str>()
  for y in 0..grid.rows { map.push(text[y * grid.columns..(y + 1) * grid.columns]) }
  Hold.new(map, straps: 2)
}
