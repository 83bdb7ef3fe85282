# Before the Ship Flips

A turn-based puzzle game for the terminal. A space freighter has to coast, turn end over end and fire its engine to slow down, and you're its only deckhand. Crates are too heavy to push, so use each maneuver to drop them in front of the hatch by the time the ship docks, and don't crush the eggs. There are eight flights.

    stet build
    tmp/main

It needs a UTF-8 terminal of at least 80 by 24. It can be played with 16 colors, or with NO_COLOR.

| Key | |
|-|-|
| arrows, or `h` `j` `k` `l` | walk, climb, float or push |
| Shift with an arrow, or `H` `J` `K` `L` | run |
| `s` | strap the cargo next to you, or take its strap back |
| Space or `.` | wait a turn |
| `f` | wait for the next maneuver |
| Tab | preview a later maneuver, and after the last, follow whichever is next again |
| `u`, `r` | undo, restart |
| `i`, `?` | a hint, the rules |
| `m`, `q` | the menu, quit |
| `d`, `v` in the menu | watch a flight's damage record, or its moves record |
| Space in the rules | the other page |
| Space, `u`, Esc in a replay | the next turn, back a turn, the menu |

Loose things fall down in a burn or a brake, float in a coast, and fall away from the pivot in a flip. A fall does weight × cells in damage, both to what fell and to what it lands on, and damage adds up. The preview marks where things will end up, draws a trail along each fall, and works out the damage.

| | Weight | Damage |
|-|-|-|
| you | 1 | knocked out at 10 |
| eggs | 1 | crushed at 3 |
| box | 2 | only dents |
| crate | 5 | only dents |

## Running
A run's first step is the one that the plain key would take, even a push or a clamber, and it can be refused as usual. Then she carries on that way, a turn and a move for each step. She stops short of a step that would be refused, push or clamber, and she stops after any fall or maneuver, even the start of a coast, or when the flight ends. She carries on into harm, such as off a ledge, but a warning says so first.

Undo takes back the whole run. After quitting, and in a replay, it goes a turn at a time.

## The score and the logbook
Your score is the damage to everything, dents too, and your moves: steps, and straps put on or taken back. Waits, refusals and what you undo are free. Each flight has two records, which only a win can set: the least damage and the fewest moves. A tie goes by the other number, and a full tie keeps the old record. Each record earns a star if it's at or under its par.

Records, and your place in each flight, are saved in `$XDG_STATE_HOME/shipflip/logbook`, or else `~/.local/state/shipflip/logbook`. The game can write nowhere but that folder. The folder may be a link, but the logbook itself may not link out of it: the game can neither read nor save one that does. Undo's history isn't saved, so after quitting it goes back a turn at a time, as far as turn 0, and a restart can't be undone.

If the logbook is out of reach at the start, its records and places arrive when it does, but a flight that you've played meanwhile keeps that play. Two games can run at once. If the logbook is damaged, the game keeps what's sound, and puts an unchanged copy beside it, as `damaged-1`, `damaged-2` and so on. CR LF line ends aren't damage.

From a save that fails until one works, the screen says "The logbook isn't being saved." If the save on quitting fails, however you quit, the game prints `shipflip: the logbook couldn't be saved` on standard error, and its exit status is the same as ever.

## What's proved
All of the proofs stop short of the keys and the screen. That a key does the right thing, and that the screen shows the result, are only tested.

These are about the rules, for any hold and any plan.
- A step, a strap or a wait takes exactly one turn, or is refused and changes nothing. On every turn, everything loose has landed under the pull that the plan gives for that turn, and waiting changes nothing until that pull changes.
- The preview comes true. If you only wait, each maneuver has exactly the falls and the damage that were forecast, on its turn, and nothing changes in between. The flight ends as "If you only wait from here" says, on the turn that it says, and a delivery has the damage that it says. That leaves out the forecasts for after the eggs are crushed or the deckhand is knocked out, since those never happen. Choosing which forecast to show is only tested.
- A loose thing falls only straight along the pull in its own cell. In the spin, that's a direction that leads farthest from the pivot.
- Every fall ends, and only when something stops it. Nothing passes through a bulkhead, strapped cargo or anything else in its way, and the deckhand never falls past a ladder.
- When things fall, each takes damage of its weight times the cells it fell, plus the same for whatever ends up directly on top of it. The weights and cells in a forecast are those same ones. A step or a strap does no damage by itself.
- A step takes the deckhand one cell, or onto what's beside her if that won't move, she has room and she isn't weightless. It's refused just when she can do neither, or would go against the pull with no ladder. She pushes only the loose eggs or box whose cell she takes, by one cell.
- A run is refused just when its first step is, and then changes nothing. Otherwise it leaves the same turn and hold as its steps would, taken one at a time. It stops at the first of these, and no sooner: something has fallen, a maneuver has happened, the flight has ended, or the next step would be refused, push or clamber.
- A strap goes on or comes off only the cargo next to her, in the direction chosen. That's refused just when there's no cargo there, or it needs a strap and none is spare.
- A refused step or strap has the true reason: no room, no ladder, a crate, strapped cargo, no cargo there or no spare strap. The refusal of `s` with no cargo on any side is only tested.
- Strapped cargo never moves, a push never moves a crate, and no more straps are in use than are on board.
- Nothing vanishes, shares a cell or is ever inside a bulkhead.
- A flight is won exactly when the ship has docked with every crate at a hatch, no eggs crushed and the deckhand conscious. It ends before docking exactly when eggs are crushed or she's knocked out.
- Playing a turn, running and making a forecast all come to an end. They can't panic in the game's own code, unless a count of turns or damage passes 2^56, or the flight is already over.

These are about the score and the logbook, for the eight flights.
- The score is the sum of everything's damage, and the number of steps and straps that led there.
- A run is kept as its steps, so it has their score. An undo straight after a run takes it all back, and leaves all that came before it still to be undone. Undoing back to a run after more play or a restart is only tested.
- Every record is a real win of its own flight.
- Playing the actions of a record or a place again from turn 0, as loading does, gives exactly the same turn, hold and score. That's refused just when the rules don't allow those actions. Stepping through a replay is only tested.
- Entering a win sets just the records that it beats, with ties as above, and changes no other. That every win is entered, and that a new record is then kept and saved, are only tested.
- A save writes only after it has taken the lock and read the logbook, and each record that it read stays or gives way to a better one. If it noticed damage, it writes only after setting that aside has succeeded.

The rest of saving and loading is only tested: that records and places reach the file and come back from it, that damage is noticed and copied exactly, that the lock lasts until the write, and that a kill can't tear the file.

## What's only tested
- The screen has the plan, the track, the countdown and the hold right, and previews the right maneuver, on every turn of a win of each flight.
- The marks, the trails and the panel show what waiting then does, in generated holds. Just the previews past an accident say "Only if".
- Every mark and trail is drawn, and hides no thing or strap, in each preview on every turn of a win of each flight, and in generated holds. A hatch shows through a mark, and a ladder, a hatch and the pivot show behind a trail.
- With 16 colors or none, just a broken thing's mark is red or bold, and each empty cell shows whether the flip pulls sideways, in generated holds. The rules page describes what each kind of terminal shows.
- After generated keys, the damage in the panel is marked in the hold, and nothing is cut off at 80 by 24.
- Just the keys that do more harm than waiting, runs included, have warnings, worst first, in generated holds and after generated play. That they're on the screen and fit, also under a refusal or "Which cargo?", is tested after generated keys and in crowded positions.
- Undo, restart, `f`, runs, the count of moves, changing flights and coming back from a saved logbook agree with a model, after generated play. A restart brings back the opening screen, after generated keys.
- A fall is replayed on the turn and along the pull that it fell under, for every key on each turn of a win of each flight.
- The keys for running, also at "Which cargo?" and where they do nothing, and the replay of the fall that stops a run, by examples.
- Reading a map, the weights above, the pull of each maneuver, and that a diagonal falls up or down in the spin.
- Every flight can be won from the keyboard, can't be won by waiting, and has too few straps.
- Every par can be met from the keyboard, and watching each of those wins ends with its score and changes nothing. The stars, and the score on the screen, in the verdict and in the menu, are tested by examples.
- Each win's verdict names just the records that it set, after generated wins by two games among failed saves, also when undo or the next sitting comes back to it.
- A logbook with a changed byte, a lost line, a lost end, junk or an impossible entry counts as damaged, and only its sound entries are used. Every intact entry is kept, whatever has become of its line ends.
- On a simulated machine: when records and places are saved, whose place is kept with two games or a late logbook, and the notices. No saved record is lost or made worse by a kill, a power cut, a failing disk or two games saving at once. The built game is tried with a full logbook, long junk, a drive that arrives late and nowhere to save.
- Every screen tells of a failed save and hides nothing to do so, after generated keys and in each preview of a win of each flight. Each way of quitting prints its line just if the place wasn't saved.
- The other keys, the messages, the menu, the rules page, the rest of the animation and the handling of the terminal, by examples.

## What's checked as it runs
A flight's map is checked for its size, its symbols and a deckhand when it's launched, and the order of a plan when the plan is made. A logbook's entries are checked against their checksums and the rules whenever it's read.
