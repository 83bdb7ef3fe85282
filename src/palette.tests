// These tests run the whole game on terminals that have few colors.
import extra/tui { Frame }
import server/scenarios { HostProcess, start_command, wait }
import ./main
import ./test_helpers/frames { is_red_style }

fn on_terminal(settings: [Str], scene: fn(HostProcess)) {
  scenarios.run(main.main, autostart: false, settings: settings + ["HOME=/home/ann"], () => {
    scene(start_command("", has_terminal: true))
  })
}

fn press(game: HostProcess, keys: Str) -> Frame {
  game.type_text(keys)
  wait(2s)
  var pane = tui.Pane.new(80, 24, 0)
  _ = pane.push(game.terminal_output().bytes)
  pane.frame(0)
}

// Returns the eight characters of one cell of the hold, with their styles.
fn look_of(screen: Frame, x: Int, y: Int) -> List<(Char, Style)> {
  screen.runs()[4 + 2 * y..6 + 2 * y].flat_map(row => {
    symbols = row.flat_map(run => run.text.char_list().map(char => (char, run.style)))
    copy symbols[2 + 4 * x..6 + 4 * x]
  })
}

fn mark_style(screen: Frame, tag: Char, x: Int, y: Int) -> Style {
  (symbol, style) = look_of(screen, x, y)[2]
  expect symbol == tag
  style
}

test "with 16 colors, the mark of crushed eggs is red, and those of a crate and a box aren't"
    with scenarios {
  on_terminal([each("TERM=xterm", "TERM=screen", "TERM=linux")], game => {
    screen = press(game, "5")
    expect is_red_style(mark_style(screen, 'B', 0, 2))
    expect not is_red_style(mark_style(screen, 'A', 7, 0))
    expect not is_red_style(mark_style(screen, 'C', 10, 2))
  })
}

test "with any colors or none, cells where the flip pulls sideways look different" with scenarios {
  on_terminal([each("TERM=xterm", "NO_COLOR=1", "TERM=xterm-256color")], game => {
    for keys in ["5", "f"] {
      screen = press(game, keys)
      expect look_of(screen, 0, 0) == look_of(screen, 1, 0)
      expect look_of(screen, 1, 0) != look_of(screen, 2, 0)
    }
  })
}

test "on any terminal, the rules describe the wall and the marks that I see" with scenarios {
  settings: List<Str> = each(
    ["TERM=xterm"],
    ["TERM=dumb"],
    ["TERM=xterm-256color"],
    ["TERM=xterm", "COLORTERM=truecolor"],
    ["TERM=xterm-256color", "NO_COLOR=1"],
  )
  on_terminal(settings, game => {
    flight = press(game, "5")
    rules = press(game, "?").text().words().list().join(" ")
    expect not rules.contains("…")

    is_shaded = look_of(flight, 1, 0)[0].1.background != look_of(flight, 2, 0)[0].1.background
    expect rules.contains("lighter") == is_shaded and rules.contains("darker") == is_shaded
    expect rules.contains("↔") == flight.text().contains("↔")

    (broken, dented) = (mark_style(flight, 'B', 0, 2), mark_style(flight, 'C', 10, 2))
    has_color = broken.color != dented.color
    expect rules.contains("in red if it's broken") == has_color
    expect rules.contains("in bold if it's broken")
      == (not has_color and broken.bold != dented.bold)
  })
}
