// These tests run the whole game on terminals that have few colors.
import extra/tui { Frame }
import server/scenarios { HostProcess, start_command, wait }
import ./main
import ./test_helpers/frames { is_red_style }
import ./test_helpers/pictures { Picture }

fn on_terminal(settings: [Str], scene: fn(HostProcess)) {
  scenarios.run(main.main, autostart: false, settings: settings + ["HOME=/home/ann"], () => {
    scene(start_command("", has_terminal: true))
  })
}

fn press(game: HostProcess, keys: Str) -> Frame {
  game.type_text(keys)
  wait(2s)
  var pane = tui.Pane.new(80, 24, 0)
  _ = pane.push(game.terminal_output().bytes)
  pane.frame(0)
}

fn mark_style(picture: Picture, tag: Char, x: Int, y: Int) -> Style {
  glyph = picture.glyphs(x, y)[0][2]
  expect glyph.symbol == tag
  glyph.style
}

test "with 16 colors, the mark of crushed eggs is red, and those of a crate and a box aren't"
    with scenarios {
  on_terminal([each("TERM=xterm", "TERM=screen", "TERM=linux")], game => {
    picture = Picture.on_screen(press(game, "5"))
    expect is_red_style(mark_style(picture, 'B', 0, 2))
    expect not is_red_style(mark_style(picture, 'A', 7, 0))
    expect not is_red_style(mark_style(picture, 'C', 10, 2))
  })
}

test "with any colors or none, cells where the flip pulls sideways look different" with scenarios {
  on_terminal([each("TERM=xterm", "NO_COLOR=1", "TERM=xterm-256color")], game => {
    for keys in ["5", "f"] {
      picture = Picture.on_screen(press(game, keys))
      expect picture.glyphs(0, 0) == picture.glyphs(1, 0)
      expect picture.glyphs(1, 0) != picture.glyphs(2, 0)
    }
  })
}

test "on any terminal, the rules describe the wall and the marks that I see" with scenarios {
  settings: List<Str> = each(
    ["TERM=xterm"],
    ["TERM=dumb"],
    ["TERM=xterm-256color"],
    ["TERM=xterm", "COLORTERM=truecolor"],
    ["TERM=xterm-256color", "NO_COLOR=1"],
  )
  on_terminal(settings, game => {
    picture = Picture.on_screen(press(game, "5"))
    rules = press(game, "?").text().words().list().join(" ")
    expect not rules.contains("…")

    is_shaded =
      picture.glyphs(1, 0)[0][0].style.background != picture.glyphs(2, 0)[0][0].style.background
    expect rules.contains("lighter") == is_shaded and rules.contains("darker") == is_shaded
    expect rules.contains("↔") == picture.has('↔')

    (broken, dented) = (mark_style(picture, 'B', 0, 2), mark_style(picture, 'C', 10, 2))
    has_color = broken.color != dented.color
    expect rules.contains("in red if it's broken") == has_color
    expect rules.contains("in bold if it's broken")
      == (not has_color and broken.bold != dented.bold)
  })
}
