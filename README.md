# Never on a Monday

This is a puzzle game for the terminal, about getting things done on a day that you never see. Your time machine throws you from Sunday night to Tuesday morning, and the trash collector, the gardener, the bank clerk and the movers work only on Mondays. You need them to deliver a replacement flywheel to your locked attic.

So you walk the town relabeling boxes, leaving notes and propping gates. Then you sleep, follow their footprints, read the slips that they left, and try again. It can be won in two Mondays, and no mistake is final.

## Starting
Build the game and run it from the top of this folder:

    stet build
    tmp/main

It looks best at 80 by 24 or larger, in 256 colors, and can be played from 30 by 9 up. A small terminal may cut the top line, the line of keys and the pages of story.

## A first Monday
Your landlady threw out the claim ticket for the flywheel, and the dump is locked. To ask the collector to open it, start a new game and type these keys:

1. Press Space to close the opening page. You're the `@` in the attic.
2. Press `a` once, `s` 5 times and `d` 31 times. That takes you down the ladder and along the street to the dump gate.
3. Press `n` and then `1` to pin a note that says LEAVE GATE OPEN.
4. Press `z` and then `1` to sleep through Monday, and Space to close the page about waking up.
5. Walk back to the gate, with the keys of step 2.

The top line now says "Tuesday 06:37" and "1 Monday missed". At 80 by 24, the text under the map gives the slips that the workers left:

    collector, 06:07: Wedged it open for you. Mind the rats.
    collector, 06:15: Want something back from the dump? Leave a note by the gate.
    clerk, 10:05: No wedges here. Only the trash collector carries those.
    movers, 14:55: No wedges here. Only the trash collector carries those.
    … Space shows the rest

The gate is open, and the ticket is the `$` behind it. From here the to-do line says what to try next, and `h` gives hints.

## How to play
Each step or other action takes a minute, and one that's refused takes none.

| Key | What it does |
|-|-|
| arrows, or `w` `a` `s` `d` | Walks one square. |
| `e` | Picks something up, or puts it down. Put it in a gateway to prop the gate. |
| `l` | Relabels a box. |
| `n` | Pins a note, or takes one down. |
| `z` | Lets the rest of the week go by. |
| `u` | Takes back the latest Monday. |
| `x` | Lets you look over your map with the arrows. |
| Tab | Goes through what has changed since Sunday. |
| `W` `A` `S` `D` | Moves the look five squares, while you're looking. |
| Enter | Walks to the square that you're looking at. |
| Space | Shows the rest of the text under the map, if it doesn't fit. |
| `f` | Picks out one worker's footprints. |
| `j` | Opens your journal, which sorts the slips that you've read into each worker's day. |
| `h`, `?`, `q` | Gives a hint, shows the help, or quits. |

### Reading the map
Your map has each square as you last saw it. A square that you've seen change since Sunday gets a bright yellow mark, or is underlined if only its footprints have changed. Sunday night clears the marks. A place that you first saw this week isn't marked, even if you then change it.

### Walking to a square
Point at a square by `x` or Tab, and press Enter. You walk there at once by the shortest way, preferring north, then south, west and east. Each step is an ordinary one that takes its minute, and you stop early if a step is refused or the week ends.

The way goes by your map, so it never crosses a square that you haven't seen, or a gate that was locked against you when you last saw it. If your map shows no way, the game says "There's no way there." and no time passes.

### Taking back a Monday
`u` and then `y` returns you to the moment before you ended the week: before you chose to sleep, or before your action in Sunday's last minute. Everything is as it was then, including your map and journal, and there's no redo. Do it again to take back the Monday before, and so on to the first, even after a restart.

### Keeping the game
The game saves itself as you play, in `.never-on-a-monday` in your home folder, or in the file that `--save FILE` names. Quitting, Ctrl-C and closing the terminal lose nothing, and a kill loses at most two seconds. If a save fails, the screen says "Not saved" until one works, and the last good save stays whole.

The next start gives the day, the time and the Mondays missed. Space goes on from there, and `n` and then `y` starts a new game in its place.

The program won't start if the file isn't a whole saved game, if another running copy is using it, or if it can't be read or written. It then says why, exits with 1 and leaves the file as it was. To keep other copies out, it locks an empty FILE.lock, which stays beside the save. A symbolic link to the save is the same save, and a hard link is only a copy.

A running game saves only where there's no file, or where the file holds just what this copy last read or wrote. If something else has changed the file, that's left alone, and the save fails until you move the file away. The file is also looked at when you press `q` and as the program ends, so a save that was removed is written again, and you're warned of one that was replaced.

A file that arrives in the very instant of a save, between the last look and the rename, can still be lost. So it's safest to quit before you restore one.

## What's proved
`stet prove` shows that these hold in every game. The numbers are those of the rules in NOTES.md.

- **Everyone moves by the same rules (1).** A step goes one square, and never through a wall, brambles or a gate that's locked against the walker. An action is refused exactly when the rules forbid it, and then changes nothing.
- **A worker goes only by what has come within his reach (2).** He gives up on a gate exactly when he finds it shut, having last found it propped.
- **Your map shows what you've seen, and no more (3).** You see just what's in reach or in a clear line of sight. A square is marked exactly if you've seen it differ from Sunday's map, and the mark is bright exactly if more than footprints differ. A slip that you see from afar has its wording only if your journal has it under this week's Monday.
- **A marked square always has a difference to tell (8).** What's found to be gone, new or reworded there is exactly that.
- **Your journal gets every slip within your reach,** and no others. It loses none, and each worker's page is in the order of his day.
- **Nothing is lost or duplicated (4),** and nobody changes what's out of reach.
- **Monday is played in full (5),** and comes out the same whether you skip it or stand and watch.
- **Enter does what the arrows would (12),** along a way that your map shows as open. If it finds no way, only the message changes.
- **You can mend the machine** exactly when it's broken and the crate is in the attic and within your reach.
- **A save reads back as the same game (10, 11),** and is refused if any one byte is changed. It's written all or nothing, and only after the checks for another copy and for a changed file have passed.
- **Only `y` takes back a Monday, or gives up a game when you're asked (11).** No other key changes the game on the opening page. A key that changes the game always leaves it due to be saved.

The proofs stop at the game's state. They don't cover the screen, or the keys beyond what's said here of Enter, `y` and saving. They take the street plan as given, and are about calls that finish, so they don't rule out a panic or a hang.

The build also refuses code for the screen, for finding your way or for a worker's mind that calls on the real town, and any use of files outside src/save_file.stet.

One rule is checked as the game runs: if a worker ever chose an action that the town refuses, the game would panic.

## What's only tested
`stet test --scripts` tries the rest on examples and on generated games.

- **The game can be won (6)** after random meddling, and the built program can be played to its end.
- **The workers keep to their routines (9).** Tests cover what each makes of each note and thing, that he avoids a gate that he has given up on and forgets it by next Monday, and that he's home by midnight with empty hands.
- **The screen is true to your map (3, 8).** Tests cover its marks, its words and the to-do line, and that no screen in the attic gives away what Monday did outside. They also cover which slips' wordings you know from week to week, and that the journal lists a slip just once.
- **All of the text can be read from 30 by 9 up (7),** under the map and in each menu, each hint and the help. A Monday that you watch waits while you read or choose.
- **Enter finds the shortest way** whenever your map has one, and stops when it should.
- **Going back or restarting gives exactly the game that you had (10).**
- **Saves are written in time, and survive a kill, a full disk or a power cut (11).** The lock, this copy's record of its own save, and refusing a file that's cut short are only tested too.
- **The warnings about saving are true (13),** though "The game is kept." can be up to half a second out of date.
- **The game stays quick.** After 200 Mondays, starting, going back and a long walk by Enter each take under a second, and walking keeps up with a held key.
