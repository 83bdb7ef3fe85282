// Lets tests read the cells of a hold that has been drawn.
import extra/tui { Frame, Style }
import ../grid { Cell }

// These aren't taken from the game, so that a test fails if it draws the hold anywhere else.
const cell_width = 4
const cell_height = 2
const hull = 1
const left_margin = 1
const rows_above_ship = 3

pub data Glyph { symbol: Char, style: Style }

// The hold's first cell starts at column `left` of row `top`.
pub type Picture { rows: List<List<Glyph>>, left: Size, top: Size }

// Reads a frame that has just the ship in it.
pub fn Picture.of_scene(frame: Frame) -> Picture {
  Picture { rows: glyphs_in(frame), left: hull, top: hull }
}

// Reads a whole screen of 80 by 24.
pub fn Picture.on_screen(frame: Frame) -> Picture {
  Picture { rows: glyphs_in(frame), left: left_margin + hull, top: rows_above_ship + hull }
}

fn glyphs_in(frame: Frame) -> List<List<Glyph>> {
  frame.runs().map(row => {
    row.flat_map(run => run.text.char_list().map(symbol => Glyph { symbol, style: run.style }))
  })
}

pub fn Picture.has(self, symbol: Char) -> Bool {
  @rows.any(line => line.any(glyph => glyph.symbol == symbol))
}

// Returns the text of a cell's two rows.
pub fn Picture.cell(self, x: Int, y: Int) -> List<Text> {
  @sprite_at(x * cell_width, y * cell_height)
}

// Like `cell`, but counts in characters, since what's falling may be between two cells.
pub fn Picture.sprite_at(self, column: Int, row: Int) -> List<Text> {
  @cut(column, row).map(line => line.map(glyph => "{glyph.symbol}").join(""))
}

// Returns a cell's two rows, with their styles.
pub fn Picture.glyphs(self, x: Int, y: Int) -> List<List<Glyph>> {
  @cut(x * cell_width, y * cell_height)
}

// Returns the style of one character, by its column and row within a cell.
pub fn Picture.style(self, cell: Cell, column: Size, row: Size) -> Style {
  @glyphs(cell.x, cell.y)[row][column].style
}

fn Picture.cut(self, column: Int, row: Int) -> List<List<Glyph>> {
  (left, top) = (@left + column, @top + row)
  @rows[top..top + cell_height].map(line => copy line[left..left + cell_width])
}
