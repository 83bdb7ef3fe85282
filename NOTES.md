# Notes

## Rules that must always hold
1. A maneuver happens on exactly the turn that the flight plan shows, whatever I do.
2. Everything loose falls as far as it can: down in a burn, nowhere in a coast, and away from the pivot in the spin, by its own position. It passes through nothing.
3. A fall does its weight times the cells fallen in damage, to what fell and to what it landed on. Nothing else does damage.
4. What the preview shows is what happens if I leave things alone.
5. Strapped cargo never moves, I can't move a heavy crate by hand, and I can't use more straps than I have.
6. Nothing vanishes, enters a bulkhead or shares a cell.
7. Every flight can be won, none by just waiting, and none has a strap for every piece of cargo.
8. Whatever the panel says will fall or be damaged is marked in the hold, in the cell where it ends up and with the same damage, and I can still see where everything is now.
9. When everything has landed and no hint is up, each key that would do more harm than waiting has a warning on the screen.
10. A refusal gives the true reason.
11. Nothing is cut off at 80 by 24.
12. Every record shown is a real win of that flight, and watching it ends with exactly its score.
13. A saved record is only ever replaced by a better one, even if the game is killed at any moment or another is running.
14. A flight that I come back to has the turn, the hold and the score that I left, and plays on as if I'd never left.
15. A run leaves the same turn, hold and score as its steps would, taken one at a time.
16. One undo takes back a whole run, and nothing before it.
17. An entry that's intact is never lost to its line ends.
18. A failed save is never silent.
19. Once the logbook has been read, the screen says nothing false about my records.

## Other rules

### The ship
- A flight starts on turn 0. The deckhand acts under the current pull and things land. Then the turn advances, and any maneuver for the new turn happens at once.
- The spin pulls straight up, down, left or right, along whichever axis a thing is farther out on. On an exact diagonal it's up or down, and on the pivot there's no pull.
- Things that fall together still hit each other as they land, and a strap doesn't protect cargo from being hit. A blow doesn't pass through to what's under the thing that's hit, and weight at rest does no harm.
- The deckhand catches a ladder that she falls past, and that counts as a landing. Cargo ignores ladders.
- She pushes one thing at a time, by one cell, and can't pull.
- If a step is refused for several reasons, she's told of the first of these: the hull, a missing ladder, a crate's weight, a strap, and any other lack of room.

### The keys
- A run that stops short shows no refusal. At "Which cargo?", a run key only answers. In the menu, in a replay and on the rules page it does nothing.
- Each flight has its own undo. It has no limit, and also takes back a restart, a loss or a whole `f`.
- Choosing a flight, or going on to it by Enter, returns to it as I left it, even if it has ended. The maneuver chosen with Tab and any hint, refusal or question are kept too, but only until I quit.
- A maneuver that's chosen with Tab stays in the preview through moves and undo, while it's still to come. When Tab comes round to the next maneuver, that ends the choice. A restart goes back to the first.

### A flight's screen
- A fall finishes within its turn. Its animation is only a replay, which shows the turn and the pull that it fell under, and a move cuts it short. The score is on the screen whenever things have landed.
- The preview skips a coast, and looks past an accident. If waiting would end the flight on turn N, and the previewed maneuver comes after that, the panel says "Only if you get past turn N". When waiting would deliver, it gives the damage that I'd dock with.
- "Damage so far" gives each thing's damage once, with the limit or the fate for the eggs and the deckhand.
- Each thing that the preview damages, or leaves in another cell than its present one, has a mark with its tag and the damage that it takes in that maneuver. Just a broken thing's mark is red, or bold on a terminal with no color. In an empty cell a mark is an outline, at full brightness. In an occupied one it takes the top row, and the bottom row shows what's there now, with any strap, but not the eggs' cracks or the deckhand's feet. A hatch shows through either, also without color.
- Each fall in the preview has a trail of triangles in the thing's color, which point its way, from the cell that it starts in to its landing. A trail never hides a thing, a mark, a ladder, a hatch or the pivot. Where two share a cell, either may show.
- With 16 colors or none, each empty cell where the flip pulls sideways has a ↔ in its bottom left corner, on every turn, also on a ladder, a hatch or an outline. With more colors the wall is lighter there instead. The rules page describes whichever I see.
- Warnings replace the briefing. A key has one if it would hurt the eggs or the deckhand more than waiting for as many turns would, and a run of one step shares the plain key's. Those that end the flight come first, and then the greatest damage. Each is whole on one line. Four fit in full, or two on the second line when a refusal or "Which cargo?" takes the first. If there are more, the last of those places gives all the rest by their keys. Beside "Which cargo?" only straps are warned of.
- A hint covers the warnings or the verdict. It lasts until the next turn, undo, restart or Esc, as a refusal and "Which cargo?" do.
- A win's verdict gives its score beside the pars, and the records that it set at the time, against those of any other game too. Until the logbook is next read, it goes by the records that this game knows of. From then on it names only those that it really set, even if that save fails, and whether I'm looking at it, come back to it, undo to it or start again. If the eggs are crushed and the deckhand is knocked out on the same turn, the verdict is about the eggs.

### The menu, the rules and replays
- Every flight is open from the start, and every par can be met.
- The menu opens on the flight that I last chose or played. It gives each flight's records, pars and stars, and my total of stars, all readable without color. A flight is under way, and has its turn there, if it's past turn 0 and hasn't ended.
- The rules have two pages, with a blank line between paragraphs, and open on the first.
- A replay starts on turn 0, and has the preview and the score but no warnings. Watching changes no record or place, nor the flight that I last played.
- When another game's record arrives, the menu stops saying that there's none, and a replay of the one that it replaces plays on, as "a win that's no longer your" record.

### The logbook
- Only play replaces a flight's saved place, and just opening the flight doesn't. Play is a turn, an undo or a restart, but an undo or a restart with nothing to take back isn't play.
- A record is saved by the time its verdict shows. A place is saved within a second, and on quitting, also by Ctrl-C or a signal, and before Ctrl-Z suspends the game.
- With two games running, each flight keeps the place that was played last. A saved place that's dated in the future gives way to any new play.
- A game that's open takes up another's records whenever it saves, but not its places. The exception is the first read of a logbook that was out of reach at the start. That brings the place of each flight with no play yet in this sitting, even the one on the screen, and I stay on the same screen and flight.
- A record or place that the rules couldn't have produced is damage to the logbook. So is a line end that's lost or changed to another character, even the last. CR LF on some lines or all isn't, and nor are blank lines at the end.
- If just one of a flight's records is lost, the best of its sound wins stands in. The menu tells of damage until I quit.
- A logbook that can't be read, or whose damage can't be set aside, is never written over.
- While the logbook can't be saved, I can still play, and the notice hides nothing on any screen. In a flight or a replay, it's at the foot of the panel. The game keeps trying, and saves everything once it can.
