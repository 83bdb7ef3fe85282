// Replays a turn's falls on the screen. The turn is already over, so nothing waits for this.
import ./flight { TurnReport }
import ./hold { Fall }

pub const frame_time = 30ms

// A fall covers frame² / this many cells, so the longest takes under a second.
const slowness = 50

pub type Animation {
  // The falls that are still to be shown. The first stage is under way.
  stages: List<List<Fall>> = [],
  frame: Size = 0,
}

pub fn Animation.still() -> Animation { Animation {} }

pub fn Animation.of(report: TurnReport) -> Animation {
  Animation {
    stages: [report.after_action, report.after_maneuver].filter(
      falls => falls.any(fall => fall.own.cells > 0)
    ),
  }
}

pub fn Animation.is_running(self) -> Bool { not @stages.is_empty() }

pub fn Animation.advance(edit self) {
  require @is_running()

  @frame += 1
  if @stages[0].all(fall => @frame * @frame >= fall.own.cells * slowness) {
    _ = @stages.remove(0)
    @frame = 0
  }
}

// Returns where a body is now, on a scale that gives each cell this width and height.
pub fn Animation.position(self, index: Size, width: Size, height: Size) -> (Int, Int) {
  require @is_running()

  fall = @stages[0][index]
  (@between(fall.from.x, fall.to.x, width), @between(fall.from.y, fall.to.y, height))
}

fn Animation.between(self, from: Int, to: Int, scale: Size) -> Int {
  covered = min(@frame * @frame * scale / slowness, (to - from).abs() * scale)
  from * scale + (to - from).sign() * covered
}

// The damage from the landings that haven't been shown yet.
pub fn Animation.damage_to_come(self, index: Size) -> Int {
  @stages.sum(falls => falls[index].damage())
}
