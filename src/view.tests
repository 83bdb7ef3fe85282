// A Session runs the view with no terminal.
import ./grid
import ./logbook { Logbook }
import ./test_helpers/frames { menu_row, message_in, message_lines, shows }
import ./test_helpers/maps { waited_until }
import ./test_helpers/sitting {
  draw, keys_from, launched, on_every_turn, part_way, play, press, render, screen_after,
}
import ./test_helpers/solutions { FlightNumber, attempt_of, every_flight, level_of, solution }
import /test/wins { Win, par_wins, two_records, winning }

test "every flight can be won from the keyboard, one after another" {
  var app = launched(1)
  for number in every_flight {
    expect app.level_index == number - 1
    for symbol in solution(number).chars {
      expect not press(edit app, "\t").contains("…")
      match solutions.action_of(symbol) {
        :wait => _ = press(edit app, " ")
        :walk(direction) => _ = press(edit app, arrow_key(direction))
        :strap(direction) => if press(edit app, "s").contains("Which cargo?") {
          _ = press(edit app, arrow_key(direction))
        }
      }
    }

    expect press(edit app, "fffffff").contains("Delivered")
    _ = press(edit app, "\r")
  }

  expect press(edit app, "").contains("Enter fly")
}

table arrow_key(direction: Direction) -> Str {
  :up    => "\x1b[A"
  :down  => "\x1b[B"
  :right => "\x1b[C"
  :left  => "\x1b[D"
}

test "a refusal is explained, and takes no turn" {
  screen = screen_after(1, "k")
  expect screen.contains("You need a ladder") and screen.contains("Turn 0,")
}

test "each refusal has its own words" {
  (number, keys, reason) = each(
    (1, "j", "There's no room to go that way."),
    (1, "k", "You need a ladder to go against the pull."),
    (1, "fkkkkkllj", "That crate is too heavy to push. Only the ship can move it."),
    (2, "hkkkksfl", "That's strapped in place."),
    (1, "s", "There's no cargo there to strap. Stand next to some."),
    (5, "llkkkhlllsj", "There's no cargo there to strap. Stand next to some."),
    (1, "hhs", "You have no strap to spare."),
  )
  expect screen_after(number, keys).lines()[20].trim() == reason
}

test "eggs that are jammed against the hull leave no room" {
  screen = screen_after(1, "lllll")
  expect message_in(screen) == "There's no room to go that way." and screen.contains("Turn 4,")
}

test "with cargo on two sides, s asks which, and Esc takes the question back" {
  between = "llkkkhlll"
  expect screen_after(5, "{between}s").contains("Which cargo?")
  expect screen_after(5, "{between}sl").contains("Spare straps 0/1")
  expect screen_after(5, "{between}s\x1bl").contains("Spare straps 1/1")
}

test "a lost flight stops, and can be undone" {
  lost = screen_after(1, "fff hsf")
  expect lost.contains("The eggs are crushed") and lost.contains("Turn 16,")
  expect screen_after(1, "fff hsfu") == screen_after(1, "ff")
}

test "each loss has its own verdict, and Enter doesn't go past it" {
  (number, keys, news) = each(
    (1, "fff", "The eggs are crushed. It's omelettes for a month."),
    (4, "hhkksffff", "The ship has docked, and a crate isn't at the hatch."),
    (1, "lll kkllkkf", "You've been knocked out."),
  )
  expect message_in(screen_after(number, "{keys}\r")) == "{news} Press u to undo, or r to restart."
}

test "a hint or a refusal takes no turn, and lasts until the next is played" {
  expect message_in(screen_after(1, "i")) == "Hint: {level_of(1).hint}"
  expect message_in(screen_after(1, "s")) == "There's no cargo there to strap. Stand next to some."
  expect message_in(screen_after(1, "hhs")) == "You have no strap to spare."
  expect screen_after(1, each("i.", "s.", "k.")) == screen_after(1, " ")
}

test "a restart can be undone" {
  expect screen_after(1, "llr") == screen_after(1, "")
  expect screen_after(1, "llru") == screen_after(1, "ll")
}

test "a restart brings back the opening screen, whatever came before" (
  number: FlightNumber,
  choices: List<u8>,
) {
  typed = keys_from(choices, "hjklHJKLs.f\tuir").join("")
  expect screen_after(number, "{typed}r") == screen_after(number, "")
}

test "a step that would do harm has a warning" {
  expect screen_after(2, "hkkkkl").contains("Going → does 4 damage to eggs B!")
}

test "a run that would do harm has a warning, though its first step is safe" {
  // She'd clamber onto the crate, cross the box, and fall five cells from its far side.
  var app = launched(5)
  expect message_in(press(edit app, "llkkkllH")) == "Running → does 5 damage to you."
  expect shows(press(edit app, "L"), turn: 11, score: (10, 11))
  expect app.place().flight().hold.deckhand().damage == 5
}

test "taking off a strap that the eggs need has a warning" {
  // She's standing on the eggs, so both would fall three cells.
  (warned, done) = (screen_after(6, "lkkhsf"), screen_after(6, "lkkhsfs"))
  expect message_in(warned)
    == "The strap ← does 6 damage to eggs B! The strap ← does 3 damage to you. Running → does 3 damage to you. Going ↑ does 2 damage to you."
  expect done.contains("eggs B  6: CRUSHED") and done.contains("you     3, knocked out at 10")
}

// In flight 7, these keys leave her beside two pieces of cargo, with four harms to be warned of.
const to_four_warnings = "lhlhlhlklljhhkhsh."

test "each warning is whole on a line" {
  expect message_lines(screen_after(7, to_four_warnings)) == [
    "The strap ← does 4 damage to eggs B! Going ↑ does 3 damage to you.",
    "The strap ← does 2 damage to you. Going → does 1 damage to you.",
  ]
}

test "the warnings stay up under a refusal" {
  expect message_lines(screen_after(2, "hkkkkk"))
    == ["You need a ladder to go against the pull.", "Going ← does 4 damage to you."]
  expect message_lines(screen_after(7, "{to_four_warnings}h")) == [
    "That's strapped in place.",
    "The strap ← does 4 damage to eggs B! More harm: going ↑→, strap ←.",
  ]
}

test "under the question of which cargo, only straps are warned of" {
  expect message_lines(screen_after(7, "{to_four_warnings}s")) == [
    "Which cargo? Press its direction, or Esc.",
    "The strap ← does 4 damage to eggs B! The strap ← does 2 damage to you.",
  ]
  expect screen_after(7, "{to_four_warnings}s\x1b") == screen_after(7, to_four_warnings)
}

// Returns whether the screen has a sentence about this key, or names it after "More harm".
fn warns_of(screen: Str, cause: Str, summed_up: Str, arrow: Str) -> Bool {
  message_lines(screen).any(line => {
    line.contains("{cause} {arrow} does ")
      or line.cut_text("More harm: ").1 is some(keys)
        and keys.split(',').any(part => part.contains(summed_up) and part.contains(arrow))
  })
}

// Compares a command with waiting for as many turns as it takes.
fn does_more_harm(app: App, command: fn(edit Place)) -> Bool {
  var tried = copy app.place()
  tried.prompt = none
  command(edit tried)
  idle = waited_until(app.place().flight(), tried.flight().turn)
  any index, body in tried.flight().hold.bodies {
    body.kind is :eggs | :deckhand and body.damage > idle.hold.bodies[index].damage
  }
}

fn expect_harm_is_on_screen(app: App, screen: Str) {
  can_step = not screen.contains("Which cargo?")
  for direction in Direction.all {
    arrow = scene.arrow(direction)
    step_harms = does_more_harm(app, (edit tried) => tried.play(:walk(direction)))
    run_harms = does_more_harm(app, (edit tried) => tried.run(direction))
    expect warns_of(screen, "Going", "going", arrow) == (can_step and step_harms)
    expect warns_of(screen, "Running", "run", arrow) == (can_step and run_harms and not step_harms)
    expect warns_of(screen, "The strap", "strap", arrow)
      == does_more_harm(app, (edit tried) => tried.play(:strap(direction)))
  }
}

test "just the harmful keys are warned of on the screen, whatever else it has to say" (
  number: FlightNumber,
  turns: u8,
  choices: List<u8>,
) {
  set_time_limit(120s)
  var app = part_way(number, turns)
  for key in keys_from(choices, "hjklhjklHJKLss.fu\x1b") {
    screen = press(edit app, key)
    expect_harm_is_on_screen(app, screen)
    expect not screen.contains("…")
  }
}

fn message_after(number: FlightNumber, script: Str) -> Text {
  var app = launched(number)
  play(edit app, script)
  message_in(press(edit app, ""))
}

test "every harmful key is named, even with more warnings than fit" {
  expect message_after(7, "...^^<<>>>v>>><<^^<D")
    == "The strap ↓ does 4 damage to eggs B! Going ↓ does 2 damage to you. The strap ↓ does 2 damage to you. More harm: going ↑."

  // Each of these has six.
  (number, script) =
    each((4, ".><..>><<<<^^^<<vv^.>>"), (5, ">>^^^<L>><<<<R>>^v^.>"), (6, ">^^<<<L^^^>vv^^vv."))
  crowded = message_after(number, script)
  expect crowded.contains("More harm: ") and not crowded.contains("…")
}

test "in a crowded spot, no key hides a warning or cuts one off" {
  (number, script) = each(
    (4, ".><..>><<<<^^^<<vv^.>>"),
    (5, ">>^^^<L>><<<<R>>^v^.>"),
    (6, ">^^<<<L^^^>vv^^vv."),
    (7, "...^^<<>>>v>>><<^^<D"),
  )
  var app = launched(number)
  play(edit app, script)
  screen = press(edit app, "{each("", "s")}{each("", "h", "j", "k", "l")}")
  expect_harm_is_on_screen(app, screen)
  expect not screen.contains("…")
}

test "the game opens on the menu, where a flight is chosen by arrows or its number" {
  var app = App.new()
  expect press(edit app, "").contains("8. The Long Way Home")
  expect press(edit app, each("8", "k\r")).contains("Turn 0") and app.level_index == 7
}

test "a look at the menu or the rules leaves the flight as it was" {
  expect screen_after(2, "hk{each("m\r", "mj\x1b", "?kf?", "?\x1b")}") == screen_after(2, "hk")
}

test "the rules open on their first page, and Space turns to the other" {
  first = screen_after(1, "?")
  expect first.contains("Page 1 of 2   Space next page")
  expect screen_after(1, "? ").contains("Page 2 of 2   Space first page")
  expect screen_after(1, each("?  ", "? ??")) == first
  expect screen_after(1, "? {each("?", "\r", "\x1b")}") == screen_after(1, "")
}

test "each paragraph of the rules is whole, and has a blank line on either side" {
  (keys, start, end) = each(
    ("?", "A fall does", "and which way."),
    ("? ", "A step, a strap", "take it back."),
    ("? ", "To run, press Shift with an arrow, or a capital H, J, K or L.", "the whole run."),
    ("? ", "Your score is", "under par."),
  )
  paragraphs = screen_after(1, keys).split_text("\n\n").map(each => each.words().list().join(" "))
  expect paragraphs.any(paragraph => paragraph.starts_with(start) and paragraph.ends_with(end))
}

test "the rules explain marks and trails" {
  rules = screen_after(1, "?").words().list().join(" ")
  expect rules.contains("A mark shows where a thing will end up")
    and rules.contains("or ╭A2╮ above")
  expect rules.contains("A trail, ►►, shows where it falls from and which way.")
}

test "the rules explain the score" {
  rules = screen_after(1, "? ").words().list().join(" ")
  expect rules.contains(
    "Your score is all the damage, dents too, and your moves: steps, and straps"
  )
  expect rules.contains("Each earns a star at or under par.")
}

test "the rules give the real weights and limits" {
  rules = screen_after(1, "?").lines().map(line => line.words().list().join(" ")).join("\n")
  for fact in ["deckhand, weight 1", "eggs, weight 1", "box, weight 2", "crate, weight 5"] {
    expect rules.contains(fact)
  }

  expect rules.contains("/\\ can take 9 damage") and rules.contains("═╛ can take 2 damage")
}

test "steps and straps are moves, and waits, refusals and what's undone are free" {
  var app = launched(1)
  expect shows(press(edit app, "lllll"), turn: 4, score: (0, 4))
  expect shows(press(edit app, "u."), turn: 4, score: (0, 3))
  expect shows(press(edit app, "rfff"), turn: 16, score: (46, 0))
  expect shows(press(edit app, "m6lkkhs.....s"), turn: 11, score: (22, 6))
}

test "each flight is as it was left, even if it has ended" {
  keys = each("hkkkks", "hk\t", "ff", "hkr")
  expect screen_after(2, "{keys}m1llllfm2") == screen_after(2, keys)
  expect screen_after(2, "{keys}m{winning(:best_1)}\r") == screen_after(2, keys)
}

test "each flight has its own undo" {
  expect screen_after(2, "hkfm1llm2u") == screen_after(2, "hk")
  expect screen_after(2, "hkm1lluuuum2") == screen_after(2, "hk")
}

test "a win's verdict has its score, the pars and the records that it set" {
  var app = launched(1)
  expect message_lines(press(edit app, Win.slow_1.keys)) == [
    "Delivered, and the eggs made it! Damage 35 (par 35), moves 11 (par 9).",
    "It set both records. Press Enter for the next flight.",
  ]
  expect message_in(press(edit app, "r{Win.best_1.keys}"))
    .contains("moves 9 (par 9). It set both records.")
  expect message_in(press(edit app, "r{Win.slow_1.keys}"))
    .contains("moves 11 (par 9). It set no record.")
}

test "a win can set just one record" {
  expect message_in(screen_after(2, two_records))
    .contains("Damage 39 (par 35), moves 16 (par 16). It set a new moves record.")
}

test "undo comes back to a win with its verdict, but the same win again sets nothing" {
  won = Win.best_1.keys
  expect screen_after(1, "{won}ru") == screen_after(1, won)
  expect screen_after(1, "{won}uf").contains("It set no record.")
}

test "the menu has each flight's records, pars and stars, which undo and restart leave alone" {
  var app = App.new()
  empty = press(edit app, "")
  expect menu_row(empty, 1) == "▶ 1. First Flip – (par 35) – (par 9)"
  expect empty.contains(" 0 of 16 stars") and not empty.contains("★")

  one_star = press(edit app, "{winning(:slow_1)}m")
  expect menu_row(one_star, 1) == "▶ 1. First Flip 35 (par 35) ★ 11 (par 9)"
  expect one_star.contains(" 1 of 16 stars")

  two_stars = press(edit app, "1r{Win.best_1.keys}urm")
  expect menu_row(two_stars, 1) == "▶ 1. First Flip 35 (par 35) ★ 9 (par 9) ★"
  expect two_stars.contains(" 2 of 16 stars")
}

test "the menu gives the turn of a flight that's under way" {
  screen = screen_after(2, "{two_records}rhm1fffm")
  expect menu_row(screen, 1) == "▶ 1. First Flip – (par 35) – (par 9)"
  expect menu_row(screen, 2) == "2. One Strap Short 35 (par 35) ★ 16 (par 16) ★ under way, turn 1"
}

test "every par can be met, and the verdicts and the menu fit" {
  var app = App.new()
  for win in par_wins {
    screen = press(edit app, "{win.flight}r{win.keys}")
    expect screen.contains("Damage {win.damage} (par")
      and screen.contains(", moves {win.moves} (par")
    expect not screen.contains("…") and not screen.contains("no record")
    _ = press(edit app, "rfm")
  }

  menu = press(edit app, "")
  expect menu.contains(" 16 of 16 stars") and menu.count("★") == 16 and not menu.contains("…")

  // Each par is just met.
  for index, level in levels.all {
    for measure in Measure.all {
      expect app.book.records.get(index, measure)?.score().by(measure) == level.par.by(measure)
    }
  }
}

test "a record is watched a turn at a time, and my own flight stays as it was" {
  var app = launched(2)
  own = press(edit app, "{two_records}rh")
  start = press(edit app, "mv")
  expect shows(start, turn: 0, score: (0, 0)) and start.contains("Preview: flip on turn 22")
  expect start.lines()[22..].map(line => line.trim()) == [
    "Replay of your moves record",
    "Space next turn  u back a turn  Tab look ahead  Esc menu  ? rules  q quit",
  ]

  midway = press(edit app, " ".repeat(12))
  expect shows(midway, turn: 12, score: (4, 7))
  expect press(edit app, "hsr") == midway

  end = press(edit app, " ".repeat(15))
  expect shows(end, turn: 27, score: (39, 16)) and end.contains("the end of the replay")
  expect press(edit app, " ") == end
  expect press(edit app, "u".repeat(15)) == midway
  expect press(edit app, "u".repeat(15)) == start

  other = press(edit app, "\x1bd{" ".repeat(12)}")
  expect shows(other, turn: 12, score: (0, 9)) and other.contains("Replay of your damage record")
  expect press(edit app, "\x1b2") == own and shows(own, turn: 1, score: (0, 1))
}

test "in a replay, Tab and ? work as usual, and other keys do nothing" {
  watching = "{two_records}md  "
  expect screen_after(2, "{watching}\t").contains("Preview: brake on turn 25")
  expect screen_after(2, "{watching}?").contains("Esc back")
  expect screen_after(2, "{watching}{each("?\x1b", "??", "jkl.fimdv1\r\x1b[A")}")
    == screen_after(2, watching)
}

test "a replay has no warnings" {
  expect message_in(screen_after(2, "hkkkk")) == "Going ← does 4 damage to you."
  expect message_in(screen_after(2, "{two_records}md     ")) == ""
}

test "the menu says that there's no record to watch, until I move on" {
  expect screen_after(1, "md").contains("Flight 1 has no damage record yet.")
  expect screen_after(2, "{two_records}mjv").contains("Flight 3 has no moves record yet.")
  expect not screen_after(1, each("mdj", "mv1m")).contains("yet")
}

test "watching any record ends with its score, and changes nothing" {
  win = each(par_wins)
  var app = launched(win.flight)
  menu = press(edit app, "{win.keys}m1m{"j".repeat(win.flight - 1)}")
  before = copy app
  docking_turn = level_of(win.flight).plan.docking_turn
  end = press(edit app, "{each("d", "v")}{" ".repeat(docking_turn)}")
  expect shows(end, docking_turn, score: (win.damage, win.moves))
  expect press(edit app, "\x1b") == menu and app == before
}

table shifted_arrow(direction: Direction) -> Str {
  :up    => "\x1b[1;2A"
  :down  => "\x1b[1;2B"
  :right => "\x1b[1;2C"
  :left  => "\x1b[1;2D"
}

const run_keys = "HJKL{Direction.all.map(shifted_arrow).join("")}"

test "a run stops beside cargo, and the next pushes it one cell" {
  var app = App.new()
  key = each("H", shifted_arrow(:left))
  expect shows(press(edit app, "1{key}"), turn: 2, score: (0, 2))
  expect app.place().flight().hold.bodies[2].cell.x == 2
  expect shows(press(edit app, key), turn: 3, score: (0, 3))
  expect app.place().flight().hold.bodies[2].cell.x == 1
}

test "a capital, or Shift with an arrow, runs in each direction" {
  (direction, capital, steps) = each(
    (Direction.up, "K", "kkkk"),
    (:down, "J", "jj"),
    (:left, "H", "hhhhh"),
    (:right, "L", "lllll"),
  )
  expect screen_after(1, "fkk{each(capital, shifted_arrow(direction))}")
    == screen_after(1, "fkk{steps}")
}

test "a run stops at the hull with no refusal, but its first step gets the usual one" {
  var app = App.new()
  arrived = press(edit app, "5L")
  expect shows(arrived, turn: 7, score: (0, 7)) and message_in(arrived) == level_of(5).briefing
  expect app.place().flight().hold.deckhand().cell == grid.Cell { x: 10, y: 6 }

  refused = press(edit app, "L")
  expect shows(refused, turn: 7, score: (0, 7))
  expect message_in(refused) == "There's no room to go that way."

  grounded = press(edit app, "m1K")
  expect shows(grounded, turn: 0, score: (0, 0))
  expect message_in(grounded) == "You need a ladder to go against the pull."
}

test "a run stops at each maneuver" {
  var app = App.new()
  expect shows(press(edit app, "1..L"), turn: 4, score: (0, 2))
  expect shows(press(edit app, "m3llK"), turn: 4, score: (0, 4))
  expect shows(press(edit app, "K"), turn: 6, score: (17, 6))
  expect shows(press(edit app, "K"), turn: 8, score: (17, 8))
}

test "a run stops after a fall" {
  var app = App.new()
  expect shows(press(edit app, "5llkkkll"), turn: 7, score: (0, 7))
  expect shows(press(edit app, "H"), turn: 8, score: (5, 8))
  expect shows(press(edit app, "H"), turn: 10, score: (5, 10))
}

test "undo takes back a whole run, and nothing before it" {
  var app = App.new()
  expect shows(press(edit app, "1L.KL"), turn: 8, score: (0, 7))
  for (turn, moves) in [(6, 5), (4, 3), (3, 3), (0, 0)] {
    expect shows(press(edit app, "u"), turn, score: (0, moves))
  }

  // A run that's refused leaves nothing to undo.
  expect screen_after(1, "lKu") == screen_after(1, "")
}

test "a win with runs sets records, which are replayed a turn at a time" {
  var app = App.new()
  won = press(edit app, winning(:best_1))
  expect shows(won, turn: 18, score: (35, 9)) and won.contains("It set both records.")
  expect press(edit app, run_keys) == won

  watching = press(edit app, "mv  ")
  expect shows(watching, turn: 2, score: (0, 2))
  expect press(edit app, each("L", run_keys)) == watching

  end = press(edit app, " ".repeat(16))
  expect shows(end, turn: 18, score: (35, 9)) and end.contains("the end of the replay")
}

test "a run key only answers the question of which cargo" {
  var app = App.new()
  screen = press(edit app, "5llkkklls{each("L", shifted_arrow(:right))}")
  expect shows(screen, turn: 8, score: (0, 8)) and screen.contains("Spare straps 0/1")
  expect app.place().flight().hold.bodies[3].is_strapped and screen == screen_after(5, "llkkkllsl")
  expect screen_after(5, "llkkkllsH") == screen_after(5, "llkkkllsh")
}

test "a run key does nothing in the menu or on the rules page" {
  var app = App.new()
  before = press(edit app, each("", "1?", "1? "))
  unchanged = copy app
  for key in ["H", "J", "K", "L"] + Direction.all.map(shifted_arrow) {
    expect press(edit app, key) == before and app == unchanged
  }
}

fn without_blank_lines(screen: Str) -> List<Text> {
  screen.lines().filter(line => not line.is_blank()).map(line => copy line.trim_end())
}

// Nothing is given time to land, so this also sees falls.
fn expect_notice_hides_nothing(app: App, size: (Int, Int) = (80, 24)) {
  var saved = copy app, failing = copy app
  failing.note_failed_save()
  var session = ui.Session.new(size)
  (usual, noticed) = (render(edit session, edit saved), render(edit session, edit failing))
  expect not usual.contains(pages.not_saved) and noticed.count(pages.not_saved) == 1
  expect without_blank_lines(noticed.replace(pages.not_saved, "")) == without_blank_lines(usual)
}

test "after any keys, the screen tells of a failed save, and hides nothing to do so" (
  number: FlightNumber,
  turns: u8,
  choices: List<u8>,
) {
  set_time_limit(120s)
  var app = part_way(number, turns)
  for key in keys_from(choices, "hjklHJKLs.ffu\t\tirm?d \x1b") {
    var session = ui.Session.new((80, 24))
    session.send_keys(key, uses_alt: false)
    _ = draw(edit session, edit app)
    expect_notice_hides_nothing(app)
  }
}

test "the notice of a failed save hides nothing in any preview, on any turn of any flight" {
  number = each(every_flight)
  schedule = level_of(number).plan
  on_every_turn(number, (edit app, _) => {
    expect_notice_hides_nothing(app)
    for _ in schedule.legs.filter(leg => leg.maneuver is not :coast) {
      _ = press(edit app, "\t")
      expect_notice_hides_nothing(app)
    }
  })
}

test "the rules, the menu and a replay tell of a failed save, on a terminal of any size" {
  var app = launched(2)
  _ = press(edit app, each("?", "? ", "md", "{two_records}mv"))
  expect_notice_hides_nothing(app, size: each((80, 24), (120, 40), (60, 20)))
}

test "whatever is on the screen when records arrive, it then says nothing false about them" (
  choices: List<u8>,
  has_won: Bool,
) {
  set_time_limit(120s)

  // What arrives is a better win than this one, or a different one with the same score.
  var app = launched(1)
  _ = press(edit app, if has_won { "{Win.as_slow_1.keys}m" } else { "m" })
  app.note_failed_save()
  for key in keys_from(choices, "dvdv\x1bjk ") { _ = press(edit app, key) }

  var stored = Logbook.new()
  _ = stored.records.enter(attempt_of(each(Win.best_1, :slow_1)))
  app.catch_up(stored, Clock.now())
  screen = press(edit app, "")
  expect not screen.contains("Flight 1 has no") and not screen.contains("It set both")

  // The only win that I can have been watching is my own, which is no record now.
  expect not screen.contains("Replay of your")
  expect press(edit app, "\x1bm1md").contains("Replay of your damage record")
}
