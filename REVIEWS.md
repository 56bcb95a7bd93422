# Reviews

## 2027-01-08, at 2ec5a3c
One bug was found, in saving. None was found in walking by Enter, the workers or the marks.

### Bug: a running new game overwrites a saved game that it never loaded, without `y`
**Input.** There are two ways to it.
- *A save is put back while the game is open.* Start `tmp/main --save g` with no such file, and press Space. From another terminal, `mv` an older save to `g`. Mine was at Tuesday 07:11, with 2 Mondays missed. In the game, press `a`, wait a second, and quit with `q` and `y`. Start it again.
- *The empty lock file is tidied away.* Start copy A on a new `g`, press Space, and remove `g.lock`. Start copy B on `g`, press Space, and sleep three times (`z`, `1`, Space). Press `a` in A, which then says "Not saved". Quit B, which says "The game is kept." Wait a second, quit A, and start again.

**Right answer.** The game with 2 or 3 Mondays missed still exists. Rule 11 in NOTES.md says that a saved game is "never replaced by a new game without my `y`", and nobody was asked to give one up. In the second case, README.md also says that the program won't start while another running copy is using the file.

**What it did.** Both times, the next start says "It's Sunday 15:01, with 0 Mondays missed". The other game is gone, with all of its Mondays to take back, and nothing warned of that. In the second case B was allowed to start, and once B had quit, A saved over B's game by itself, with no key pressed.

### For the owner to decide
- **Enter goes by her map, and the ticket doesn't say so.** This is the open question in NOTES.md. Pin LEAVE GATE OPEN at (34, 6), sleep, and press Enter on (34, 3) from bed: it says "There's no way there.", though the gate is wedged open. If she last saw the gate of No. 6 propped and Monday has shut it, Enter on (34, 10) walks her 38 minutes to that gate and stops, though the pruned gap is open. A second Enter goes round.
- **Menus, hints and the help are cut off on a small terminal, and Space doesn't show the rest.** At 30 or 36 columns, the four arrows in the `n` menu all read alike, as "THIS W…" or "THIS WAY…". They can be told apart at 39. At 30 by 9 the last hint for the attic loses its ending, and at 60 by 20 the help has no rows for `f`, `j`, `h` or `q`. Rule 7 promises only 80 by 24, but README.md promised all of the text under the map from 30 by 9 up.
- **A hard link to the save isn't the same file,** though NOTES.md says that "a link" is. After `ln g h`, a second copy starts on `h` while `g` is in use, and `h` keeps the old game as `g` goes on. A symbolic link works as described.

### What was tried, and held
All of it was typed into the built program, on a pseudo-terminal.
- **Enter.** The ticket's cases 1 to 6, Enter twice, and `u` after a walk that ended the week. For case 7, ten steps on a watched Monday by Enter and by `d` left save files with the same bytes.
- **Play.** A win in three Mondays. About 400,000 keys of random walks, notes, labels, props, sleeps and `u`, before and after mending, gave no panic or hang. Nor did resizing between 0 by 0 and 1000 by 300.
- **Save files.** Empty, cut short, doubled, and text that begins with the save's heading. A folder, a pipe, a device, symbolic links that work, dangle or loop, an odd name, a bad HOME, and a write that fails partway.
- **Stopping.** Ctrl-C, four signals, a closed terminal, Ctrl-Z and then a closed terminal, and a kill under a held key, which lost one step.
- **Size.** 200 Mondays with 35 changing notes in the street made a save of 6 MB. Starting took about 0.3 s at most, and going back, a long walk and opening the journal each took under 0.1 s.
