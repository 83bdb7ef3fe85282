// The state of a sitting, and what the player can do to it.
import ./animation { Animation }
import ./attempt { Attempt }
import ./flight { Action, Flight }
import ./grid { Direction }
import ./hold { Refusal }
import ./levels { Level }
import ./preview { Forecast }

// What the game has to say, until the next command.
pub type Prompt = refused(Refusal) | which_cargo | hint

pub type App {
  // The level that's highlighted, while the menu is open.
  pub readonly menu_choice: Size? = none,
  pub is_reading_rules: Bool = false,
  pub readonly level_index: Size = 0,
  pub readonly attempt: Attempt,
  // The attempt before each command that can be undone.
  history: List<Frozen<Attempt>> = [],
  pub animation: Animation = Animation.still(),
  pub prompt: Prompt? = none,
  // The preview shows the first maneuver that's still to come after this turn.
  previews_after: Size = 0,
}

pub fn App.new() -> App { App { menu_choice: 0, attempt: Attempt.new(0) } }

pub fn App.flight(self) -> read Flight { @attempt.flight }

pub fn App.level(self) -> Level { levels.all[@level_index] }

// While a fall is replayed, the screen stays on the turn that it happened on.
pub fn App.shown_turn(self) -> Size { @animation.turn() else @flight().turn }

pub fn App.launch(edit self, level_index: Size) {
  self = App { level_index, attempt: Attempt.new(level_index) }
}

pub fn App.open_menu(edit self) { @menu_choice = @level_index }

pub fn App.move_choice(edit self, rows: Int) {
  if @menu_choice is some(choice) { @menu_choice = (choice + rows).floor_mod(levels.all.size) }
}

// Choosing the current flight goes back to it, so a look at the menu loses nothing.
pub fn App.choose(edit self, level_index: Size) {
  if level_index == @level_index { @menu_choice = none } else { @launch(level_index) }
}

pub fn App.is_last_level(self) -> Bool { @level_index == levels.all.size - 1 }

// If this flight is won, goes on to the next, or to the menu after the last.
pub fn App.go_on(edit self) {
  if @flight().outcome() != :delivered { return }
  if @is_last_level() { @open_menu() } else { @launch(@level_index + 1) }
}

// A coast moves nothing, so it has no preview.
pub fn App.forecast(self) -> Forecast? {
  if @flight().outcome() is not none { return none }

  preview.forecasts(@flight())
    .first_where(each => each.leg.maneuver is not :coast and each.leg.turn > @previews_after)
}

// Looks one maneuver further ahead, or back to the next one after the last.
pub fn App.look_ahead(edit self) {
  if @forecast() is some(shown) { @previews_after = shown.leg.turn }
  if @forecast() is none { @previews_after = 0 }
}

// A direction is a step, unless it answers the question of which cargo to strap.
pub fn App.point(edit self, direction: Direction) {
  @play(if @prompt == :which_cargo { :strap(direction) } else { :walk(direction) })
}

// Asks which cargo only if there's a choice.
pub fn App.strap(edit self) {
  if @flight().outcome() is not none { return }

  match Direction.all.filter(direction => @flight().hold.cargo_toward(direction) is not none) {
    [] => @prompt = :refused(:no_cargo)
    [only] => @play(:strap(only))
    else => @prompt = :which_cargo
  }
}

pub fn App.play(edit self, action: Action) {
  if @flight().outcome() is not none { return }

  var next = @attempt
  report = next.act(action) catch refusal {
    @prompt = :refused(refusal)
    return
  }

  @advance_to(next)
  @animation = Animation.of(report)
}

// Waits until the next maneuver has happened, or the ship has docked. That's one step to undo.
pub fn App.fast_forward(edit self) {
  if @flight().outcome() is not none { return }

  leg = @flight().plan.leg_on(@flight().turn)
  var next = @attempt
  loop {
    report = next.act(:wait) catch _ { panic("waiting is never refused") }
    if next.flight.outcome() is not none or next.flight.plan.leg_on(next.flight.turn) != leg {
      @advance_to(next)
      @animation = Animation.of(report)
      return
    }
  }
}

// Only the history is kept, so that a restart can be undone too.
pub fn App.restart(edit self) {
  var history = replace(edit @history, [])
  if @flight().turn > 0 { history.push(Frozen.of(@attempt)) }
  @launch(@level_index)
  @history = history
}

pub fn App.undo(edit self) {
  if @history.pop() is some(earlier) { @show(earlier.value) }
}

fn App.advance_to(edit self, take next: Attempt) {
  @history.push(Frozen.of(@attempt))
  @show(next)
}

fn App.show(edit self, take shown: Attempt) {
  @attempt = shown
  @animation = Animation.still()
  @prompt = none
}
