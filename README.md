# Before the Ship Flips

A turn-based puzzle game for the terminal. A space freighter has to coast, turn end over end and fire its engine to slow down, and you're its only deckhand. Crates are too heavy to push, so use each maneuver to drop them in front of the hatch, and don't crush the eggs. There are eight flights.

    stet build
    tmp/main

It needs a UTF-8 terminal of at least 80 by 24.

| Key | |
|-|-|
| arrows, or `h` `j` `k` `l` | walk, climb, float or push |
| `s` | strap the cargo next to you, or take its strap back |
| Space or `.` | wait a turn |
| `f` | wait for the next maneuver |
| Tab | preview a later maneuver |
| `u`, `r` | undo, restart |
| `i`, `?` | a hint, the rules |
| `m`, `q` | the menu, quit |

Loose things fall down in a burn, float in a coast, and fall away from the pivot in a flip. A fall does weight × cells in damage, both to what fell and to what it lands on, and damage adds up. The preview outlines where everything will land, and works out its damage.

| | Weight | Damage |
|-|-|-|
| you | 1 | knocked out at 10 |
| eggs | 1 | crushed at 3 |
| box | 2 | only dents |
| crate | 5 | only dents |

## What's proved
These are about the rules, for any hold and any plan.
- An action takes exactly one turn, or is refused and changes nothing. On every turn, everything loose has landed under the pull that the plan gives for that turn, and waiting changes nothing until that pull changes.
- A loose thing falls only straight along the pull in its own cell. In the spin, that's a direction that leads farthest from the pivot.
- When things fall, each takes its weight times the cells it fell, plus the same for whatever ends up directly on top of it. A step or a strap does no damage by itself.
- Strapped cargo never moves, a push never moves a crate, and no more straps are in use than are on board.
- Nothing vanishes, shares a cell or is ever inside a bulkhead.
- A flight is won exactly when the ship has docked with every crate at a hatch, no eggs crushed and the deckhand conscious.

## What's only tested
- The preview comes true, in generated holds and after generated play.
- Each fall stops at the first thing in its way, as in a separate model.
- Which steps, pushes and straps are allowed.
- Every flight can be won from the keyboard, can't be won by waiting, and has too few straps.
- The screen, the keys and the handling of the terminal.

The flights' maps and the order of their plans are checked as they're loaded.
