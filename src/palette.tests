// These tests run the whole game on terminals that have few colors.
import server/scenarios
import ./test_helpers/frames { is_red_style }
import ./test_helpers/machine { Game, on_machine, start_game }
import ./test_helpers/pictures { Picture }

fn on_terminal(settings: [Str], scene: fn(Game)) {
  on_machine(settings + ["HOME=/home/ann"], () => scene(start_game()))
}

fn mark_style(picture: Picture, tag: Char, x: Int, y: Int) -> Style {
  glyph = picture.glyphs(x, y)[0][2]
  expect glyph.symbol == tag
  glyph.style
}

test "with 16 colors, the mark of crushed eggs is red, and those of a crate and a box aren't"
    with scenarios {
  on_terminal([each("TERM=xterm", "TERM=screen", "TERM=linux")], game => {
    picture = Picture.on_screen(game.frame_after("5"))
    expect is_red_style(mark_style(picture, 'B', 0, 2))
    expect not is_red_style(mark_style(picture, 'A', 7, 0))
    expect not is_red_style(mark_style(picture, 'C', 10, 2))
  })
}

test "with any colors or none, cells where the flip pulls sideways look different" with scenarios {
  on_terminal([each("TERM=xterm", "NO_COLOR=1", "TERM=xterm-256color")], game => {
    for keys in ["5", "f"] {
      picture = Picture.on_screen(game.frame_after(keys))
      expect picture.glyphs(0, 0) == picture.glyphs(1, 0)
      expect picture.glyphs(1, 0) != picture.glyphs(2, 0)
    }
  })
}

test "on any terminal, the rules describe the wall and the marks that I see" with scenarios {
  settings: List<Str> = each(
    ["TERM=xterm"],
    ["TERM=dumb"],
    ["TERM=xterm-256color"],
    ["TERM=xterm", "COLORTERM=truecolor"],
    ["TERM=xterm-256color", "NO_COLOR=1"],
  )
  on_terminal(settings, game => {
    picture = Picture.on_screen(game.frame_after("5"))
    rules = game.press("?").words().list().join(" ")
    expect not rules.contains("…")

    is_shaded =
      picture.glyphs(1, 0)[0][0].style.background != picture.glyphs(2, 0)[0][0].style.background
    expect rules.contains("lighter") == is_shaded and rules.contains("darker") == is_shaded
    expect rules.contains("↔") == picture.has('↔')

    (broken, dented) = (mark_style(picture, 'B', 0, 2), mark_style(picture, 'C', 10, 2))
    has_color = broken.color != dented.color
    expect rules.contains("in red if it's broken") == has_color
    expect rules.contains("in bold if it's broken")
      == (not has_color and broken.bold != dented.bold)
  })
}
