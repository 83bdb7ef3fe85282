# Reviews

## 2027-01-08, at 605601a
I found one small bug, in Tab, and none in the rules, in running or in saving. Keys below start at the opening menu with no logbook, and a dot is a wait.

### Bug: undo can drop the maneuver that was chosen with Tab
- **Input:** `7...kkhhllljlllsjff`, which ends on turn 21. Tab shows "Preview: brake on turn 29", and another Tab "Preview: flip on turn 26". Then press `u`, which goes back to turn 18.
- **Right answer:** "Preview: flip on turn 26". NOTES.md says that a maneuver that's chosen with Tab "stays in the preview through moves and undo, while it's still to come".
- **What it did:** it showed "Preview: burn on turn 21". After just one Tab, the brake does stay through the same undo. The harm is slight, since the panel names the maneuver that it shows.

### For the owner to decide
I saw each of these. None breaks a written rule, but each can cost a player something.
1. **Should a flight's screen, or quitting, say when saving has failed?** Start the game, hold the lock on its folder from another process, and type `5Lq`. It exits with 0 and says nothing, and the place is gone. Only the menu and a win's verdict have the notice.
2. **Should damage to a line's end cost whole entries?** Save `1L.kLJhhfffm5L`. With the logbook's first newline changed to a space, both records are lost. With CR LF line ends, everything is. Every entry and checksum is still intact, and the menu says "Whatever was still sound has been kept". The records are then only in `damaged-1`.
3. **Should the logbook work as a link to another folder?** If the file is such a link, the menu has 0 stars and says just "The logbook isn't being saved", though it wasn't read either. The file is unharmed. Quitting prints the runtime's advice to edit package.stet. A link for the whole folder works.
4. **Should a restart still be undoable after quitting?** After `5Lrq`, `5u` stays on turn 0. So one slip onto `r` before quitting loses the place.

### What I tried
All of it was with the built game, on a pseudo-terminal.
- The ticket's eight cases, in whole or in part. Shift as xterm, rxvt and kitty send it, pasted keys, and shrinking the terminal.
- About 8,000 random steps, runs, straps, waits, undos and restarts over the eight flights, against a model of my own. After each, I compared the turn, the score, the straps, where things are drawn, the damage marks, the foretold ending and the warnings.
- The longest and the most crowded warnings among about 800,000 reachable positions, up to eight harms at once, also under a refusal. They all fit.
- Winning twice, restarting and undoing a win, a replay, and 20,000 keys of runs and restarts.
- Ending by `q`, Ctrl-C, five signals and a closed terminal, and the save at Ctrl-Z. Two games at once, and a lock that's held and then released.
- A logbook that's empty, cut short, doubled, padded, behind 10 MB of junk, linked, or removed or replaced during play, and odd values of XDG_STATE_HOME.

### What's called proved
README.md said more than the claims do about the logbook and undo. In a scratch copy, all 94 claims were still proved with these five slips made together. I didn't run the tests on that copy.
- The merge before a save drops this game's new records, from memory too.
- A save writes nothing unless the logbook was damaged.
- A bad line isn't counted as damage, so it's written over with no copy.
- The command to run left takes just one step.
- A restart forgets most of what there is to undo, runs included.
