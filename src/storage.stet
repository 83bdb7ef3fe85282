// Where the logbook is kept, and when it's saved.
import io
import settings
import extra/term_ui as ui
import ./app { App }
import ./logbook { Logbook }
import ./logbook_file { Reading }
import ./records { only_improves }

// Places are saved this long after they're played, so that a burst of keys doesn't wait for the
// disk.
const save_period = 250ms

// How long to wait for another game to finish its save.
const patience = 2s

// Starts a sitting from the logbook, or from nothing if that can't be read. It's saved at once, to
// set any damage aside and to find out whether saving works.
pub fn open() -> App {
  reading = read_if_in_reach() catch _ { none }
  var app = if reading is some(stored) { App.new(stored.book) } else { App.awaiting_logbook() }
  if reading?.is_damaged == true { app.note_damage() }
  save(edit app, patience)
  app
}

// Call this after the view in each pass, so that a record is saved before its verdict is painted.
pub fn keep_up(edit app: App) {
  if app.saving.has_new_record { save(edit app, patience) }

  // The timer stops while the game is suspended. The key still goes on to suspend it.
  ui.intercept_keys(event => {
    if event is :key(:char('z'), :ctrl) { flush(edit app) }
    false
  })

  // A retry doesn't wait, or a game that's stuck with the lock would keep this one frozen.
  if app.needs_saving() and ui.every("save", save_period) {
    save(edit app, if app.saving.is_failing { 0s } else { patience })
  }
}

pub fn flush(edit app: App) {
  if app.needs_saving() { save(edit app, patience) }
}

fn save(edit app: App, wait: Duration) {
  merge_and_write(edit app, wait) catch _ { return app.note_failed_save() }
  app.note_save()
}

// The lock keeps other games out from the read to the write, so nothing of theirs is lost.
fn merge_and_write(edit app: App, wait: Duration) {
  claim before read(_) { io.lock returned _ }
  claim before write(_, book) {
    last read returned stored
      and only_improves(stored.book.records, book.records)
      and if stored.is_damaged { set_aside returned _ }
  }

  home = folder()
  io.make_folders(home)
  _lock = io.lock("{home}/", wait)
  stored = read(home)
  app.catch_up(stored.book, Clock.now())
  if stored.is_damaged {
    app.note_damage()
    set_aside(home, io.read("{home}/logbook"))
  }

  write(home, app.book)
}

fn write(home: Path, book: Logbook) { io.save("{home}/logbook", logbook_file.encode(book)) }

type NoHome {}

fn folder() -> Path {
  settings.path("XDG_STATE_HOME/shipflip")
    else settings.path("HOME/.local/state/shipflip")
    else fail NoHome {}
}

// With no folder, there's no telling whether there's a logbook, since it may be a link to a drive
// that isn't there yet.
fn read_if_in_reach() -> Reading? {
  home = folder()
  if io.stat(home) is none { none } else { read(home) }
}

fn read(home: Path) -> Reading {
  contents = io.read("{home}/logbook") catch io.Error { reason: :missing, .. } {
    return Reading { book: Logbook.new() }
  }

  logbook_file.decode(contents)
}

// It's a copy, so that what's sound is still in the logbook if the game is killed before it saves.
fn set_aside(home: Path, contents: [u8]) {
  var number = 1
  loop {
    path: Path = "{home}/damaged-{number}"
    earlier = io.read(path) catch io.Error { reason: :missing, .. } {
      return io.save_new(path, contents)
    }

    if earlier == contents { return }
    number += 1
  }
}
