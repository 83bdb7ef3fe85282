// The screens outside a flight: the list of flights, and the rules.
import extra/term_ui as ui
import extra/tui { Frame, Style }
import ./app { App, RulesPage }
import ./grid
import ./hold { Body, Kind }
import ./levels
import ./menu { Menu }
import ./notices
import ./palette
import ./records
import ./score { Measure }
import ./sprites

const banner = [
  "               ▗▄▄▄▄▄▄▄▄▄▄▄▄▄▄▄▄▄▄▄▄▄▄▄▄▄▄▄▄▄▄▄▄▄▄▄▄▄▄▄▄▄▄▄▄▄▄▄▖        ·",
  "   ·    ░▒▓▙▄▄▟█                                               █▙▄▖",
  "      ░░▒▒▓█████   B E F O R E   T H E   S H I P   F L I P S   ██ ○█▶",
  "        ░▒▓▛▀▀▜█                                               █▛▀▘",
  " ·             ▝▀▀▀▀▀▀▀▀▀▀▀▀▀▀▀▀▀▀▀▀▀▀▀▀▀▀▀▀▀▀▀▀▀▀▀▀▀▀▀▀▀▀▀▀▀▀▀▘     ·",
]

pub fn show_menu(app: App, menu: Menu) {
  ui.column(
    padding: (0, 1),
    () => for line in banner { ui.label(line, style: palette.of_maneuver(:burn)) },
  )
  ui.label("One deckhand, too few straps, and a great many eggs.", align: :center)
  ui.column(padding: (0, 1), () => {
    ui.label(" {in_columns("", [" Least damage", " Fewest moves"])}", style: palette.faint)
    for index in 0..levels.all.size {
      row = flight_row(app, index)
      ui.label("{if index == menu.choice { "▶" } else { " " }}{row}", style: Style {
        reverse: index == menu.choice,
      })
    }
  })

  ui.label(
    "{app.book.records.stars()} of {records.max_stars} stars",
    style: palette.strong,
    align: :center,
  )
  if app.saving.was_damaged {
    notices.show("The logbook was damaged. Whatever was still sound has been kept.")
  }

  notices.show_if_failing(app.saving)
  if menu.missing_record(app.book.records) is some(measure) {
    notices.show("Flight {menu.choice + 1} has no {measure} record yet.")
  }

  ui.spacer()
  ui.label(
    "↑↓ choose   Enter fly   d, v watch the damage, moves record   ? rules   q quit",
    style: palette.faint,
    align: :center,
  )
}

fn flight_row(app: App, index: levels.Index) -> Text {
  level = levels.all[index]
  cells = Measure.all.map(measure => {
    best =
      app.book.records.get(index, measure).map(record => "{record.score().by(measure)}") else "–"
    star = if app.book.records.has_star(index, measure) { "★" } else { "" }
    "{best.pad_start(3)} (par {level.par.by(measure)}) {star}"
  })

  current = app.places[index].flight()
  is_under_way = current.turn > 0 and current.outcome() is none
  in_columns(" {index + 1}. {level.title}", cells)
    + if is_under_way { "under way, turn {current.turn}" } else { "" }
}

fn in_columns(title: Str, cells: [Text]) -> Text {
  title.pad_end(26) + cells.map(cell => cell.pad_end(16)).join("")
}

pub fn show_rules(app: App, page: RulesPage) {
  ui.column(gap: 1, () => match page {
    :first => rules_of_the_ship()
    :second => rules_of_play()
  })

  ui.spacer()
  notices.show_if_failing(app.saving)
  turning = if page is :first {
    "Page 1 of 2   Space next page"
  } else {
    "Page 2 of 2   Space first page"
  }

  ui.label("{turning}   Esc back", style: palette.faint)
}

fn rules_of_the_ship() {
  wall = if palette.has_shades() {
    "is lighter, and up or down where it's darker"
  } else {
    "has a {sprites.sideways_sign}, and up or down in the other empty cells"
  }

  if_broken = if palette.has_red() { "red" } else { "bold" }
  ui.label(
    "Have every crate in front of the hatch when the ship docks. Spare the eggs.",
    style: palette.strong,
  )
  ui.column(() => {
    ui.label("burn, brake  Loose things fall down.", style: palette.of_maneuver(:burn))
    ui.label(
      "coast        Nothing falls, and you can float any way.",
      style: palette.of_maneuver(:coast),
    )
    ui.label(
      "flip         Loose things fall away from the pivot ◖◗: sideways where the back",
      style: palette.of_maneuver(:flip),
    )
    ui.label("             wall {wall}.", style: palette.of_maneuver(:flip))
  })

  ui.canvas(height: :fixed(5), (edit frame) => legend(edit frame))
  ui.text(
    "A fall does weight × cells in damage, to what fell and to what it lands on, and damage adds up. A mark shows where a thing will end up, with its tag and the damage it takes, in {if_broken} if it's broken. It's an outline, or {sprites.label(1, 2, is_on_hatch: false)} above what's there now. A trail, {sprites.trail(:right)}, shows where it falls from and which way."
  )
}

fn rules_of_play() {
  ui.text(
    "A step, a strap or a wait takes one turn. Walk into eggs or a box to push it. You clamber onto whatever won't move, and you can't fall while on a ladder. A strap holds the cargo next to you, even in midair. Press s to take it back."
  )
  ui.text(
    "To run, press Shift with an arrow, or a capital H, J, K or L. The first step is an ordinary one, and you carry on that way, a turn and a move for each step. You stop short of a push, a clamber or a step that you can't take, and after any fall or maneuver. Press u to take back the whole run."
  )
  ui.text(
    "Your score is all the damage, dents too, and your moves: steps, and straps put on or taken back. Waits and what you undo are free. A flight's records are its wins with least damage and fewest moves. Each earns a star at or under par.",
    style: palette.caution,
  )
}

fn legend(edit frame: Frame) {
  for index, kind in Kind.all {
    (column, row) = (index % 2 * 39, index / 2 * 3)
    for offset, line in sprites.of_body(Body { kind, cell: grid.pivot }, index, :down) {
      frame.put(column, row + offset, line, palette.of_kind(kind))
    }

    remark = match kind.limit {
      some(limit) => "can take {limit - 1} damage, and no more"
      none if kind is :crate => "only dents, too heavy to push"
      none => "only dents"
    }

    frame.put(column + 6, row, "{kind}, weight {kind.weight}", palette.plain)
    frame.put(column + 6, row + 1, remark, palette.faint)
  }
}
