// The game's colors. It paints its own dark background, so they don't depend on the terminal's
// theme.
import colors { ColorSupport }
import extra/tui { Color, Style }
import ./hold { Body, Kind, Tile }
import ./plan { Maneuver }

// What the terminal can show. One with fewer than 256 colors shows the nearest that it has.
pub port Colors {
  support() -> ColorSupport
}

pub data Supported { colors: ColorSupport }

pub Supported is Colors {
  fn support(self) -> ColorSupport { @colors }
}

default Colors = Supported { colors: :ansi256 }

pub fn has_shades() -> Bool { Colors.support() is :ansi256 | :true_color }

pub fn has_red() -> Bool { Colors.support() is not :plain | :no_color }

const space: Color = :numbered(16)
pub const darker_wall: Color = :numbered(233)
pub const lighter_wall: Color = :numbered(236)

pub const plain = Style { color: :numbered(252), background: space }
pub const strong = Style { ..plain, color: :numbered(231), bold: true }
pub const faint = Style { ..plain, color: :numbered(244) }
pub const good = Style { ..strong, color: :numbered(78) }
pub const caution = Style { ..plain, color: :numbered(221) }
pub const bad = Style { ..strong, color: :numbered(203) }
pub const strap = Style { color: space, background: :numbered(226), bold: true }

pub fn of_maneuver(maneuver: Maneuver) -> Style {
  color: Color = match maneuver.pull {
    :downward => :numbered(209)
    :weightless => :numbered(75)
    :outward => :numbered(177)
  }

  Style { ..plain, color }
}

pub fn of_kind(kind: Kind) -> Style {
  color: Color = match kind {
    :deckhand => :numbered(123)
    :eggs => :numbered(230)
    :box => tan()
    :crate => :numbered(208)
  }

  Style { ..strong, color }
}

// Of 16 colors, the nearest to tan is the red that means broken, so yellow stands in for it.
fn tan() -> Color {
  if has_shades() { :numbered(180) } else { :yellow }
}

// Takes a body as the previewed maneuver leaves it. Bold shows that it's broken where red can't.
pub fn of_mark(body: Body, background: Color) -> Style {
  color = if body.is_broken() { bad.color } else { of_kind(body.kind).color }
  Style { color, background, bold: body.is_broken() }
}

pub fn of_tile(tile: Tile, background: Color) -> Style {
  color: Color = match tile {
    :open => :numbered(240)
    :bulkhead => :numbered(60)
    :ladder => :numbered(66)
    :hatch => :numbered(78)
  }

  Style { color, background }
}
