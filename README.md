# Before the Ship Flips

This is a turn-based puzzle game for the terminal, with eight flights to solve. A space freighter has to coast, turn end over end and fire its engine to slow down, and you're its only deckhand. Every crate has to be in front of a hatch when the ship docks. Crates are too heavy to push, so you arrange the hold and let each maneuver drop them there, without crushing the eggs or knocking yourself out.

## Building and starting
You need the Stet toolchain, and a UTF-8 terminal of at least 80 by 24. The game also works with 16 colors, or with NO_COLOR.

    stet build
    tmp/main

## A first flight
The game opens on its menu. Type these keys to win flight 1, and mind the capitals:

    1L.kLJhhfff

`1` chooses the flight, and `L` runs right, up to the eggs. The dot waits a turn, and the engine stops. `kLJ` floats you over the eggs, and `hh` pushes them to where the flip won't throw them. `fff` waits for the flip, the brake and the docking. If that's your first win, the verdict is:

    Delivered, and the eggs made it! Damage 35 (par 35), moves 9 (par 9).
    It set both records. Press Enter for the next flight.

## How to play
| Key | What it does |
|-|-|
| arrows, or `h` `j` `k` `l` | walk, climb, float or push |
| Shift with an arrow, or `H` `J` `K` `L` | run |
| `s` | strap the cargo next to you, or take its strap back |
| Space or `.` | wait a turn |
| `f` | wait for the next maneuver |
| Tab | preview a later maneuver, and after the last, follow whichever is next again |
| `u`, `r` | undo, restart |
| `i`, `?` | a hint, the rules |
| `m`, `q` | the menu, quit |
| `d`, `v` in the menu | watch a flight's damage record, or its moves record |
| Space in the rules | the other page |
| Space, `u`, Esc in a replay | the next turn, back a turn, the menu |

Loose things fall down in a burn or a brake, float in a coast, and fall away from the pivot in a flip. A fall does weight × cells in damage, both to what fell and to what it lands on, and damage adds up. A strap holds cargo where it is, but there are never enough of them. The preview marks where things will end up, draws a trail along each fall, and works out the damage.

| Thing | Weight | Damage |
|-|-|-|
| you | 1 | knocked out at 10 |
| eggs | 1 | crushed at 3 |
| box | 2 | only dents |
| crate | 5 | only dents |

### Running
A run's first step is the one that the plain key would take. It may push, clamber onto something that won't move, or be refused. Then you carry on that way, at a turn and a move for each step. You stop short of a step that would be refused, push or clamber. You also stop after any fall or maneuver, even the start of a coast, or when the flight ends. A run carries on into harm, such as off a ledge, but a warning says so first. Undo takes back the whole run.

### The score
Your score is the damage to everything, dents too, and your moves. A move is a step, or a strap put on or taken back. Waits, refusals and what you undo are free. Each flight has two records, which only a win can set: the least damage and the fewest moves. A tie goes by the other number, and a full tie keeps the old record. Each record earns a star if it's at or under its par.

### The logbook
Your records, and your place in each flight, are saved in `$XDG_STATE_HOME/shipflip/logbook`, or else `~/.local/state/shipflip/logbook`. The game can write nowhere but that folder. The folder may be a link, but the game can neither read nor save a logbook that links out of it. Undo's history isn't saved, so after quitting it goes back a turn at a time, as far as turn 0, and a restart can't be undone.

Two games can run at once. If the logbook is out of reach at the start, its records and places arrive when it does, but a flight that you've played meanwhile keeps that play. If it's damaged, the game keeps what's sound, and puts an unchanged copy beside it, as `damaged-1`, `damaged-2` and so on. The same damage is copied only once.

From a save that fails until one works, the screen says "The logbook isn't being saved." If the save on quitting fails, however you quit, the game prints `shipflip: the logbook couldn't be saved` on standard error, and its exit status is the same as ever.

## What's proved
`stet prove` proves these for any hold and any flight plan.
- Each maneuver happens on its turn. Loose things fall straight along the pull until something stops them, and nothing vanishes, shares a cell or passes through anything.
- A fall does weight × cells in damage, to what fell and to what it lands on.
- A step or a strap does just what the rules allow, or is refused for the true reason. Strapped cargo never moves, a push never moves a crate, and you can't use more straps than there are.
- A run ends where its steps would, and stops just as described above.
- If you only wait, the forecasts behind the preview come true until the flight ends, and it ends as they foretold.
- A flight is won just when the ship docks with every crate at a hatch, no eggs crushed and you conscious.

It proves these for the eight flights.
- The score counts all the damage and every move, and an undo straight after a run takes back just that run.
- Every record is a real win of its flight, and playing its actions again gives the same hold and score.
- A save takes the lock and reads the logbook before it writes, and keeps each record that it read unless it has a better one. If it noticed damage, it writes only after setting that aside has succeeded.

## What's only tested
The proofs stop short of the keys, the screen and the file itself. `stet test --scripts` tries those with examples, generated play and the built game.
- Tests check what each key does, including the rest of undo, and all that the screen shows, such as the preview, the warnings and the verdicts.
- They check the weights, which pull each maneuver has, that every flight can be won and that every par can be met.
- They check that wins and places reach the logbook and come back, and that damage is noticed and copied. On a simulated machine, no saved record is lost to a kill, a power cut, a failing disk or a second game.

## Changing it
AGENTS.md says where things are in the code, and NOTES.md has the finer rules.
