// Lets tests run whole games, from main to the disk, on a simulated machine.
import file_details
import io
import extra/tui { Frame }
import server/scenarios { HostProcess, becomes_true, main_host, read_file, start_command, wait }
import ../main

pub const logbook_path = "/state/shipflip/logbook"

const usual_settings: [Str] = ["XDG_STATE_HOME=/state", "HOME=/home/ann"]

pub fn on_machine(settings: [Str] = usual_settings, scene: fn()) {
  scenarios.run(main.main, autostart: false, settings: settings, scene)
}

// One copy of the game, on a terminal of its own.
pub data Game { process: HostProcess }

pub fn start_game() -> Game { Game { process: start_command("", has_terminal: true) } }

// Starts a game, and waits for its menu.
pub fn new_game() -> Game {
  game = start_game()
  expect becomes_true(10s, () => game.screen().contains("Enter fly"))
  game
}

pub fn Game.frame(self) -> Frame {
  var pane = tui.Pane.new(80, 24, 0)
  _ = pane.push(@process.terminal_output().bytes)
  pane.frame(0)
}

pub fn Game.screen(self) -> Text { @frame().text() }

// Types the keys, and lets no time pass.
pub fn Game.type_text(self, keys: Str) { @process.type_text(keys) }

// Types the keys, and returns the screen once everything has landed.
pub fn Game.frame_after(self, keys: Str) -> Frame {
  @type_text(keys)
  wait(2s)
  @frame()
}

pub fn Game.press(self, keys: Str) -> Text { @frame_after(keys).text() }

pub fn Game.quit_after(self, keys: Str) {
  @type_text("{keys}q")
  expect @process.wait_for_exit(5s) == 0
}

pub fn saved_logbook() -> Text { read_file(logbook_path) else panic("it wasn't saved") }

pub fn hold_lock() -> io.Lock {
  main_host().run_function(() => io.lock("/state/shipflip/") catch e { panic("{e}") })
}

pub fn set_denied(paths: List<Text>) { main_host().edit_disk(disk => disk.denied = paths) }

// The logbook's folder is a link to a drive, which is there to begin with.
pub fn on_machine_with_drive(scene: fn()) {
  on_machine(() => {
    main_host().run_function(() => {
      io.make_folders("/drive")
      io.make_folders("/state")
      file_details.make_symlink("/drive", at: "/state/shipflip")
    })

    scene()
  })
}

pub fn unplug_drive() { main_host().run_function(() => io.rename("/drive", "/away")) }

pub fn plug_in_drive() { main_host().run_function(() => io.rename("/away", "/drive")) }
