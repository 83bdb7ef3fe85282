// Where the player is in one flight, and what the player can do there.
part place_proof

import ./animation { Animation }
import ./attempt { Attempt }
import ./flight { Action, Flight, TurnReport }
import ./grid { Direction }
import ./hold { Refusal }
import ./levels { Level }
import ./preview { Forecast }
import ./records { Records }
import ./score { Measure }

// What the game has to say. It lasts until the next turn, undo or restart, unless Esc clears it or
// another takes its place.
pub type Prompt = refused(Refusal) | which_cargo | hint

// What undo goes back to. A win has the records that it set at the time, for its verdict.
pub data Position { attempt: Attempt, records_set: List<Measure> = [] }

pub type Place {
  pub readonly position: Position,
  // The position before each command that can be undone.
  history: List<Frozen<Position>> = [],
  pub animation: Animation = Animation.still(),
  pub prompt: Prompt? = none,
  // The preview shows the first maneuver that's still to come after this turn.
  previews_after: Size = 0,
}

pub fn Place.new(level_index: levels.Index) -> Place {
  Place { position: Position { attempt: Attempt.new(level_index) } }
}

pub fn Place.at(take position: Position) -> Place { Place { position } }

pub fn Place.flight(self) -> read Flight { @position.attempt.flight }

pub fn Place.level_index(self) -> levels.Index { @position.attempt.level_index }

pub fn Place.level(self) -> Level { levels.all[@level_index()] }

// While a fall is replayed, the screen stays on the turn that it happened on.
pub fn Place.shown_turn(self) -> Size { @animation.turn() else @flight().turn }

// A coast moves nothing, so it has no preview.
pub fn Place.forecast(self) -> Forecast? {
  if @flight().outcome() is not none { return none }

  preview.forecasts(@flight())
    .first_where(each => each.leg.maneuver is not :coast and each.leg.turn > @previews_after)
}

// Looks one maneuver further ahead, or back to the next one after the last.
pub fn Place.look_ahead(edit self) {
  if @forecast() is some(shown) { @previews_after = shown.leg.turn }
  if @forecast() is none { @previews_after = 0 }
}

// A direction is a step, unless it answers the question of which cargo to strap.
pub fn Place.point(edit self, direction: Direction) {
  @play(if @prompt == :which_cargo { :strap(direction) } else { :walk(direction) })
}

// A run is one step to undo. As an answer to the question of which cargo, it's just a direction.
pub fn Place.run(edit self, direction: Direction) {
  if @prompt == :which_cargo { return @point(direction) }
  @carry_out((edit next) => next.run(direction))
}

// Asks which cargo only if there's a choice.
pub fn Place.strap(edit self) {
  if @flight().outcome() is not none { return }

  match Direction.all.filter(direction => @flight().hold.cargo_toward(direction) is not none) {
    [] => @prompt = :refused(:no_cargo)
    [only] => @play(:strap(only))
    else => @prompt = :which_cargo
  }
}

pub fn Place.play(edit self, action: Action) { @carry_out((edit next) => next.act(action)) }

// However many turns it waits, that's one step to undo.
pub fn Place.fast_forward(edit self) { @carry_out((edit next) => next.wait_for_maneuver()) }

// Plays a command's turns as one step to undo, or says why it's refused.
fn Place.carry_out(edit self, command: fn(edit Attempt) -> TurnReport fails Refusal) {
  if @flight().outcome() is not none { return }

  var next = @position.attempt
  report = command(edit next) catch refusal {
    @prompt = :refused(refusal)
    return
  }

  @history.push(Frozen.of(@position))
  @go_to(Position { attempt: next })
  @animation = Animation.of(report)
}

// Only the history is kept, so that a restart can be undone too.
pub fn Place.restart(edit self) {
  var history = replace(edit @history, [])
  if @flight().turn > 0 { history.push(Frozen.of(@position)) }
  self = Place { ..Place.new(@level_index()), history }
}

// The history isn't saved, so what was played in an earlier sitting is undone a turn at a time.
pub fn Place.undo(edit self) {
  if @history.pop() is some(earlier) {
    @go_to(earlier.value)
  } else if @flight().turn > 0 {
    @go_to(Position { attempt: @position.attempt.a_turn_earlier() })
  }
}

// Returns whether this sets a record. A win that undo has come back to was entered before, so it
// keeps its verdict.
pub fn Place.enter_in(edit self, edit best: Records) -> Bool {
  beaten = best.enter(@position.attempt)
  if not beaten.is_empty() { @position.records_set = beaten }
  not beaten.is_empty()
}

// Takes back any record that this win seemed to set, if another game has done as well already. The
// win may be the present position, or one that undo can come back to.
pub fn Place.judge(edit self, win: Attempt, others: Records) {
  if @position.attempt == win { @position.judge_against(others) }
  for edit earlier in @history {
    if earlier.attempt == win { earlier.edit_value(won => won.judge_against(others)) }
  }
}

fn Position.judge_against(edit self, others: Records) {
  @records_set.retain(measure => others.is_beaten_by(@attempt, measure))
}

// Goes to a position, and adds nothing to undo.
pub fn Place.go_to(edit self, take shown: Position) {
  @position = shown
  @animation = Animation.still()
  @prompt = none
}
