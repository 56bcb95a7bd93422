# Reviews

## 2027-01-08, at 2ec5a3c
One bug was found, in saving. None was found in walking by Enter, the workers or the marks.

### Bug: a running new game overwrites a saved game that it never loaded, without `y`
**Input.** There are two ways to it.
- *A save is put back while the game is open.* Start `tmp/main --save g` with no such file, and press Space. From another terminal, `mv` an older save to `g`. Mine was at Tuesday 07:11, with 2 Mondays missed. In the game, press `a`, wait a second, and quit with `q` and `y`. Start it again.
- *The empty lock file is tidied away.* Start copy A on a new `g`, press Space, and remove `g.lock`. Start copy B on `g`, press Space, and sleep three times (`z`, `1`, Space). Press `a` in A, which then says "Not saved". Quit B, which says "The game is kept." Wait a second, quit A, and start again.

**Right answer.** The game with 2 or 3 Mondays missed still exists. Rule 11 in NOTES.md says that a saved game is "never replaced by a new game without my `y`", and nobody was asked to give one up. In the second case, README.md also says that the program won't start while another running copy is using the file.

**What it did.** Both times, the next start says "It's Sunday 15:01, with 0 Mondays missed". The other game is gone, with all of its Mondays to take back, and nothing warned of that. In the second case B was allowed to start, and once B had quit, A saved over B's game by itself, with no key pressed.

### For the owner to decide
- **Enter goes by her map, and the ticket doesn't say so.** This is the open question in NOTES.md. Pin LEAVE GATE OPEN at (34, 6), sleep, and press Enter on (34, 3) from bed: it says "There's no way there.", though the gate is wedged open. If she last saw the gate of No. 6 propped and Monday has shut it, Enter on (34, 10) walks her 38 minutes to that gate and stops, though the pruned gap is open. A second Enter goes round.
- **Menus, hints and the help are cut off on a small terminal, and Space doesn't show the rest.** At 30 or 36 columns, the four arrows in the `n` menu all read alike, as "THIS W…" or "THIS WAY…". They can be told apart at 39. At 30 by 9 the last hint for the attic loses its ending, and at 60 by 20 the help has no rows for `f`, `j`, `h` or `q`. Rule 7 promises only 80 by 24, but README.md promised all of the text under the map from 30 by 9 up.
- **A hard link to the save isn't the same file,** though NOTES.md says that "a link" is. After `ln g h`, a second copy starts on `h` while `g` is in use, and `h` keeps the old game as `g` goes on. A symbolic link works as described.

### What was tried, and held
All of it was typed into the built program, on a pseudo-terminal.
- **Enter.** The ticket's cases 1 to 6, Enter twice, and `u` after a walk that ended the week. For case 7, ten steps on a watched Monday by Enter and by `d` left save files with the same bytes.
- **Play.** A win in three Mondays. About 400,000 keys of random walks, notes, labels, props, sleeps and `u`, before and after mending, gave no panic or hang. Nor did resizing between 0 by 0 and 1000 by 300.
- **Save files.** Empty, cut short, doubled, and text that begins with the save's heading. A folder, a pipe, a device, symbolic links that work, dangle or loop, an odd name, a bad HOME, and a write that fails partway.
- **Stopping.** Ctrl-C, four signals, a closed terminal, Ctrl-Z and then a closed terminal, and a kill under a held key, which lost one step.
- **Size.** 200 Mondays with 35 changing notes in the street made a save of 6 MB. Starting took about 0.3 s at most, and going back, a long walk and opening the journal each took under 0.1 s.

## 2027-01-08, at 59ed1f0
A second review, of what the first left out. One small bug was found, in the marks. The code hasn't changed since the first, so its bug is still open, and is the worse of the two.

### Bug: a slip that's the same as last week's is marked "Reworded", though she never read last week's
**Input.** In a new game:
1. Pin PLEASE PRUNE at (3, 10), in the depot, and sleep.
2. Walk back there, and read the movers' slip of 14:06, "Pruning? That's the gardener's job." Pin LEAVE GATE OPEN on that square, and sleep.
3. Walk only as far as (3, 7). She sees this week's slip of 14:06 without reading it, and the journal doesn't have it. Change nothing, and sleep.
4. Walk to (3, 9), and press Tab.

**Right answer.** (3, 10) isn't marked. The slip that she saw there last week and the one there now both say "No wedges here. Only the trash collector carries those." NOTES.md says that a slip's wording "counts as a change only once she has read both the old slip and the new", and that "an unchanged routine leaves no marks in its second week". If she does read the slip in step 3, there's no mark in step 4.

**What it did.** The square gets the bright mark, the only one that Tab finds, with "Reworded: the slip (movers, 14:06)". So she's told that the movers answered differently, after two Mondays that were alike.

### For the owner to decide
- **The quit prompt can say "The game is kept." when there's no save.** Sleep twice, wait a second, remove the save file from another terminal, and press `q` and `y`. It exits with 0, and writes no file, so the game is lost. Whoever removed the file may have meant that, but README.md says that quitting loses nothing.
- **The to-do line and the hints can send her for a ticket that's already redeemed.** In a new game pin LEAVE GATE OPEN at (34, 6) and THIS WAY ↑ at (34, 7), and sleep. The clerk fetches the ticket himself. Read "Put out the crate for the movers" at (21, 6), and see the ticket in the vault from (27, 2). It still says "Get the claim ticket back from the dump", and the hint says to pin LEAVE GATE OPEN. It moves on once she sees the crate.
- **A change that she watches happen isn't marked if she first saw the place that week.** In a new game sleep, and move the old boot from (20, 15) to (21, 15). Tab says "Footprints aside, you've seen nothing change since Sunday." That follows from comparing with Sunday's map, but NOTES.md also says that her own changes count.
- **The game can be won in two Mondays,** where README.md says three. With the arrow above, the clerk redeems the ticket on the first, while the gardener prunes both the hedge and the stairs.

### What was tried, and held
All but the last was typed into the built program, on a pseudo-terminal.
- **A watched Monday.** One in real time to midnight, with the piano brought to the bandstand, and then taken back. The game waits under the journal, the help, a hint, the look, the menus and the prompts. A kill with no key pressed lost two of its minutes.
- **The journal and keys.** Scrolling and turning pages after ten Mondays, keys typed ahead, menu numbers out of range, a paste, bytes that aren't text, and the keypad's Enter.
- **Saves.** One from the build before the Enter ticket, and `u` in it. A private save stays private. The folder renamed and put back, and Ctrl-C in one burst with three steps. A save without read or write permission is still untried, since this ran as root.
- **Terminals and arguments.** The marks still show in 16 colors, with NO_COLOR and with TERM=dumb. Piped or closed input and output, the program piped into itself, and a `--save` that's empty, `-` or ends in a slash are refused with a reason.
- **Rules 6 and 9.** In a test that isn't committed, 100 games had eight weeks each of up to 29 random notes, labels, moves and props a week, many of them in gateways. Everyone got home with empty hands, no ticket was left half redeemed, and the crate could always still be delivered.
