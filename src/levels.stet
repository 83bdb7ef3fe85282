// The flights, in the order that they teach their tricks.
import ./flight { Flight }
import ./hold { Hold }
import ./plan { Leg, Maneuver, Plan }
import ./score { Score }

pub type Index = Int where 0 <= it < all.size

pub data Level {
  title: Str,
  briefing: Str,
  hint: Str,
  map: [Str],
  straps: Size,
  par: Score,
  plan: Plan,
}

pub fn Level.launch(self) -> Flight { Flight.new(@plan, Hold.new(@map, @straps)) }

pub fn is_last(index: Index) -> Bool { index == all.size - 1 }

fn schedule(legs: [(Size, Maneuver)], docking_turn: Size) -> Plan {
  Plan { legs: legs.map(((turn, maneuver)) => Leg { turn, maneuver }), docking_turn }
}

pub const all: List<Level> = [
  Level {
    title: "First Flip",
    briefing: "The flip will fling the crate off its shelf, and braking will drop it on the hatch. Don't let the eggs get there first.",
    hint: "Float over the eggs during the coast, and push them back to where the spin pulls down.",
    map: [
      "...........",
      "...........",
      ".......C...",
      "......###..",
      "...........",
      "...........",
      "..b..@...e_",
    ],
    straps: 0,
    par: Score { damage: 35, moves: 9 },
    plan: schedule([(0, :burn), (4, :coast), (13, :flip), (16, :brake)], docking_turn: 18),
  },
  Level {
    title: "One Strap Short",
    briefing: "Two cases of eggs, and one strap. The other case will have to be somewhere safe by the flip.",
    hint: "Climb up and strap the high case. In the coast, get behind the low one and push it toward the middle.",
    map: [
      "...........",
      "...........",
      "...C..|e...",
      "..###.|##..",
      "......|....",
      "......|....",
      "_e....|@...",
    ],
    straps: 1,
    par: Score { damage: 35, moves: 16 },
    plan: schedule([(0, :burn), (12, :coast), (22, :flip), (25, :brake)], docking_turn: 27),
  },
  Level {
    title: "Four Floors",
    briefing: "There's hardly any coast this time, and a long spin. While it lasts, the ceiling and both walls are floors too.",
    hint: "Climb to the ceiling and walk left. Then push the eggs along the wall, until they're beside the ledge.",
    map: [
      ".....|.....",
      "..e..|.....",
      "..#..|.....",
      ".....|.C...",
      ".....|###..",
      "#....|.....",
      "##.@.|...._",
    ],
    straps: 0,
    par: Score { damage: 33, moves: 13 },
    plan: schedule([(0, :burn), (4, :coast), (6, :flip), (22, :brake)], docking_turn: 24),
  },
  Level {
    title: "Doorstop",
    briefing: "The hatch is one cell short of the wall, so the crate will overshoot it. Boxes don't mind being hit.",
    hint: "Strap the eggs on your way up. Float the box into the crate's row, so that it reaches the wall first.",
    map: [
      "...........",
      "...........",
      ".......C...",
      "......###..",
      ".e|....b...",
      ".#|######..",
      "..|.@...._.",
    ],
    straps: 1,
    par: Score { damage: 42, moves: 16 },
    plan: schedule([(0, :burn), (8, :coast), (23, :flip), (27, :brake)], docking_turn: 29),
  },
  Level {
    title: "The Tablecloth Trick",
    briefing: "Up on that box, the crate will only fall to the ceiling and back. One cell lower, it would fall sideways.",
    hint: "Strap the eggs. Push the box out from under the crate before the coast, and then keep it from sliding onto the hatch.",
    map: [
      "...........",
      ".....|.C...",
      "...e.|.b...",
      "..###|###..",
      ".....|.....",
      ".....|.....",
      "...@.|...._",
    ],
    straps: 1,
    par: Score { damage: 48, moves: 15 },
    plan: schedule([(0, :burn), (14, :coast), (22, :flip), (25, :brake)], docking_turn: 27),
  },
  Level {
    title: "Borrowed Time",
    briefing: "One case can't take the flip, and the other can't take the braking. There's a second coast between the two.",
    hint: "Strap the left case for the flip. Then take the strap back, and carry it up to the other.",
    map: [
      "...........",
      ".....|.....",
      ".....|e....",
      "...e.|C....",
      "..###|###..",
      ".....|.....",
      "....@|...._",
    ],
    straps: 1,
    par: Score { damage: 37, moves: 11 },
    plan: schedule(
      [(0, :burn), (5, :coast), (7, :flip), (10, :coast), (19, :brake)],
      docking_turn: 21,
    ),
  },
  Level {
    title: "Skyhook",
    briefing: "A course correction means two flips. The hatch is at the bottom of a shaft, and the only way in is halfway up.",
    hint: "Push the eggs to the wall. Hang the box just below the gap, to catch the crate in the burn. The second flip posts it through.",
    map: [
      ".........#.",
      ".........#.",
      ".......C.#.",
      "......##.#.",
      "..e........",
      "..#..b...#.",
      "..#@##...#_",
    ],
    straps: 1,
    par: Score { damage: 45, moves: 9 },
    plan: schedule(
      [(0, :brake), (3, :coast), (18, :flip), (21, :burn), (23, :coast), (26, :flip), (29, :brake)],
      docking_turn: 31,
    ),
  },
  Level {
    title: "The Long Way Home",
    briefing: "Two crates, two hatches, two flips and two straps. There isn't time to get both crates ready for the first flip.",
    hint: "Strap the right crate, and hang a box to catch the left one. In the second coast, set a doorstop and move a strap to the eggs.",
    map: [
      ".#.........",
      ".#...|.e...",
      ".#.C.|.C...",
      ".#.##|###..",
      ".....|b....",
      ".#.b.|###..",
      "_#.#@|..._.",
    ],
    straps: 2,
    par: Score { damage: 96, moves: 27 },
    plan: schedule(
      [(0, :brake), (7, :coast), (18, :flip), (21, :burn), (24, :coast), (41, :flip), (45, :brake)],
      docking_turn: 47,
    ),
  },
]
