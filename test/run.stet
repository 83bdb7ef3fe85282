// Types into the built program, PROGRAM, on a terminal of its own, and checks what it draws.
// It plays several sittings, to try the logbook on a real disk.
import exec
import file_details
import io
import net
import settings
import tasks
import extra/tui
import ./wins { Win, par_wins }

// `screen` is a terminal emulator.
type Game { child: exec.Child, terminal: net.ConnId, screen: tui.Pane }

// The logbook goes in a folder of this script's, and not the user's own.
fn Game.new(state_home: Setting) -> Game {
  program = settings.program("PROGRAM") else panic("PROGRAM isn't set")
  options = exec.Start {
    input: :terminal,
    output: :terminal,
    error: :terminal,
    rows: 24,
    columns: 80,
    input_permit: exec.any_input(),
    settings: [exec.EnvVar { name: "XDG_STATE_HOME", value: state_home }],
  }

  // To pass arguments, write "{program} ARG" in place of `program`.
  :started(child) = exec.start(program, options) else panic("it didn't start")
  terminal = Exec.stream(child, :input) else panic("it has no terminal")
  var game = Game { terminal, child, screen: tui.Pane.new(80, 24, 0) }
  game.press("", "1. First Flip")
  game
}

// Types the keys, and plays the program's output on the screen until that shows `text`.
fn Game.press(edit self, keys: Str, text: Str) {
  @terminal.add(keys.bytes)
  while not @screen.frame(0).text().contains(text) {
    output = tasks.limit_waits(10s, () => @terminal.next()) catch _ { none }
    _ = @screen.push(output else panic("it didn't show {text}, but {@screen.frame(0).text()}"))
  }
}

fn Game.quit(edit self) {
  @terminal.add("q".bytes)
  @expect_end()
}

fn Game.expect_end(edit self) {
  // Read to the end, since it can't end while the terminal's buffer is full.
  while tasks.limit_waits(10s, () => @terminal.next()) is not none {}
  if not exec.wait_for_end(@child) is :exited(0) { panic("it didn't end cleanly") }
}

fn win_first_flight(edit game: Game) {
  game.press("\r", "Turn 0")
  game.press(Win.best_1.keys.replace(".", " "), "Delivered")
}

// Meeting every par makes the longest logbook.
fn try_full_logbook() {
  var first = Game("state")
  win_first_flight(edit first)
  for index, win in par_wins[1..] {
    first.press("m{win.flight}r{win.keys}m", " {3 + index} of 16 stars")
  }

  first.quit()

  var second = Game("state")
  second.press("", "16 of 16 stars")
  second.press("\r", "Damage 103 (par 96), moves 27 (par 27).")
  second.quit()
}

fn try_long_junk(piece: Str) {
  junk = piece.repeat(1_000_000)
  io.remove("state/shipflip/damaged-1")
  io.save("state/shipflip/logbook", junk)
  var game = Game("state")
  game.press("", "The logbook was damaged.")
  game.quit()
  if io.read_text("state/shipflip/damaged-1") != junk { panic("the junk wasn't set aside") }
}

fn try_plain_file() {
  io.save("plain", "")
  var game = Game("plain")
  win_first_flight(edit game)
  game.press("", "The logbook isn't being saved.")
  game.press("m", "2 of 16 stars")
  game.press("q", "shipflip: the logbook couldn't be saved")
  game.expect_end()
}

// The game's limits have to let it follow a link that led nowhere when it started.
fn try_late_drive() {
  io.make_folders("late/drive")
  file_details.make_symlink("drive", at: "late/shipflip")
  var first = Game("late")
  first.press("5L", "Turn 7,")
  first.quit()

  io.rename("late/drive", "late/away")
  var second = Game("late")
  second.press("5", "Turn 0,")
  io.rename("late/away", "late/drive")
  second.press("", "Turn 7,")
  second.quit()
}

// The second run crosses the whole hold, which is as far as one can go.
fn try_running() {
  var game = Game("runner")
  game.press("5H", "Turn 3,")
  game.press("\x1b[1;2C", "Turn 13,")
  game.press("u", "Turn 3,")
  game.quit()
}

fn main() {
  try_full_logbook()
  for piece in ["junk\n", "junk ", "01234567 \{", "01234567 \{}"] { try_long_junk(piece) }
  try_plain_file()
  try_late_drive()
  try_running()
}
