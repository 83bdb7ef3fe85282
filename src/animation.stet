// Replays a turn's falls on the screen. The turn is already over, so nothing waits for this.
import ./flight { TurnReport }
import ./hold { Body, Fall }

pub const frame_time = 30ms

// A fall covers frame² / this many cells, so the longest takes under a second.
const slowness = 50

// Falls that happen together, and the turn whose pull causes them.
data Stage { turn: Size, falls: List<Fall> }

pub type Animation {
  // The falls that are still to be shown. The first stage is under way.
  stages: List<Stage> = [],
  frame: Size = 0,
}

pub fn Animation.still() -> Animation { Animation {} }

pub fn Animation.of(report: TurnReport) -> Animation {
  stages = [
    Stage { turn: report.turn, falls: report.after_action },
    Stage { turn: report.turn + 1, falls: report.after_maneuver },
  ]
  Animation { stages: stages.filter(stage => stage.falls.any(fall => fall.own.cells > 0)) }
}

pub fn Animation.is_running(self) -> Bool { not @stages.is_empty() }

// The turn that's being replayed, if any.
pub fn Animation.turn(self) -> Size? { @stages.first()?.turn }

pub fn Animation.advance(edit self) {
  require @is_running()

  @frame += 1
  if @stages[0].falls.all(fall => @frame * @frame >= fall.own.cells * slowness) {
    _ = @stages.remove(0)
    @frame = 0
  }
}

// Returns where a body is now, on a scale that gives each cell this width and height.
pub fn Animation.position(self, index: Size, width: Size, height: Size) -> (Int, Int) {
  require @is_running()

  fall = @stages[0].falls[index]
  (@between(fall.from.x, fall.to.x, width), @between(fall.from.y, fall.to.y, height))
}

fn Animation.between(self, from: Int, to: Int, scale: Size) -> Int {
  covered = min(@frame * @frame * scale / slowness, (to - from).abs() * scale)
  from * scale + (to - from).sign() * covered
}

// Takes a body as the turn left it, and returns it as it was when this fall began.
pub fn Animation.rewound(self, body: Body, index: Size) -> Body {
  require @is_running()

  damage_to_come = @stages.sum(stage => stage.falls[index].damage())
  Body { ..body, cell: @stages[0].falls[index].from, damage: body.damage - damage_to_come }
}
