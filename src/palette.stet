// The game's colors. It paints its own dark background, so they don't depend on the terminal's
// theme.
import colors { ColorSupport }
import extra/tui { Color, Style }
import ./plan { Maneuver }

// What the terminal can show. One with fewer than 256 colors shows the nearest that it has.
pub port Colors {
  support() -> ColorSupport
}

pub data Supported { colors: ColorSupport }

pub Supported is Colors {
  fn support(self) -> ColorSupport { @colors }
}

default Colors = Supported { colors: :ansi256 }

pub fn has_shades() -> Bool { Colors.support() is :ansi256 | :true_color }

pub fn has_red() -> Bool { Colors.support() is not :plain | :no_color }

pub const space: Color = :numbered(16)

pub const plain = Style { color: :numbered(252), background: space }
pub const strong = Style { ..plain, color: :numbered(231), bold: true }
pub const faint = Style { ..plain, color: :numbered(244) }
pub const good = Style { ..strong, color: :numbered(78) }
pub const caution = Style { ..plain, color: :numbered(221) }
pub const bad = Style { ..strong, color: :numbered(203) }

pub fn of_maneuver(maneuver: Maneuver) -> Style {
  color: Color = match maneuver.pull {
    :downward => :numbered(209)
    :weightless => :numbered(75)
    :outward => :numbered(177)
  }

  Style { ..plain, color }
}
