// Where the player is in one flight, and what the player can do there.
import ./animation { Animation }
import ./attempt { Attempt }
import ./flight { Action, Flight }
import ./grid { Direction }
import ./hold { Refusal }
import ./levels { Level }
import ./preview { Forecast }

// What the game has to say, until the next command.
pub type Prompt = refused(Refusal) | which_cargo | hint

pub type Place {
  pub readonly attempt: Attempt,
  // The attempt before each command that can be undone.
  history: List<Frozen<Attempt>> = [],
  pub animation: Animation = Animation.still(),
  pub prompt: Prompt? = none,
  // The preview shows the first maneuver that's still to come after this turn.
  previews_after: Size = 0,
}

pub fn Place.new(level_index: levels.Index) -> Place { Place { attempt: Attempt.new(level_index) } }

pub fn Place.flight(self) -> read Flight { @attempt.flight }

pub fn Place.level(self) -> Level { levels.all[@attempt.level_index] }

// While a fall is replayed, the screen stays on the turn that it happened on.
pub fn Place.shown_turn(self) -> Size { @animation.turn() else @flight().turn }

// A coast moves nothing, so it has no preview.
pub fn Place.forecast(self) -> Forecast? {
  if @flight().outcome() is not none { return none }

  preview.forecasts(@flight())
    .first_where(each => each.leg.maneuver is not :coast and each.leg.turn > @previews_after)
}

// Looks one maneuver further ahead, or back to the next one after the last.
pub fn Place.look_ahead(edit self) {
  if @forecast() is some(shown) { @previews_after = shown.leg.turn }
  if @forecast() is none { @previews_after = 0 }
}

// A direction is a step, unless it answers the question of which cargo to strap.
pub fn Place.point(edit self, direction: Direction) {
  @play(if @prompt == :which_cargo { :strap(direction) } else { :walk(direction) })
}

// Asks which cargo only if there's a choice.
pub fn Place.strap(edit self) {
  if @flight().outcome() is not none { return }

  match Direction.all.filter(direction => @flight().hold.cargo_toward(direction) is not none) {
    [] => @prompt = :refused(:no_cargo)
    [only] => @play(:strap(only))
    else => @prompt = :which_cargo
  }
}

pub fn Place.play(edit self, action: Action) {
  if @flight().outcome() is not none { return }

  var next = @attempt
  report = next.act(action) catch refusal {
    @prompt = :refused(refusal)
    return
  }

  @advance_to(next)
  @animation = Animation.of(report)
}

// Waits until the next maneuver has happened, or the ship has docked. That's one step to undo.
pub fn Place.fast_forward(edit self) {
  if @flight().outcome() is not none { return }

  leg = @flight().plan.leg_on(@flight().turn)
  var next = @attempt
  loop {
    report = next.act(:wait) catch _ { panic("waiting is never refused") }
    if next.flight.outcome() is not none or next.flight.plan.leg_on(next.flight.turn) != leg {
      @advance_to(next)
      @animation = Animation.of(report)
      return
    }
  }
}

// Only the history is kept, so that a restart can be undone too.
pub fn Place.restart(edit self) {
  var history = replace(edit @history, [])
  if @flight().turn > 0 { history.push(Frozen.of(@attempt)) }
  self = Place { attempt: Attempt.new(@attempt.level_index), history }
}

pub fn Place.undo(edit self) {
  if @history.pop() is some(earlier) { @show(earlier.value) }
}

fn Place.advance_to(edit self, take next: Attempt) {
  @history.push(Frozen.of(@attempt))
  @show(next)
}

fn Place.show(edit self, take shown: Attempt) {
  @attempt = shown
  @animation = Animation.still()
  @prompt = none
}
