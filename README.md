# Never on a Monday

A puzzle game for the terminal. Your time machine throws you from Sunday night to Tuesday morning, and the trash collector, the gardener, the bank clerk and the movers work only on Mondays. Walk the town relabeling boxes, leaving notes and propping gates. Then sleep, follow their footprints, read the slips that they left, and try again, until the replacement flywheel is delivered to your locked attic.

    stet build
    tmp/main

It looks best at 80 by 24 or larger, in 256 colors, and can be played from 30 by 9 up. It can be won in two Mondays.

| Key | |
|-|-|
| arrows, or `w` `a` `s` `d` | walk |
| `e` | pick something up, or put it down. Put it in a gateway to prop the gate |
| `l` | relabel a box |
| `n` | pin a note, or take one down |
| `z` | let the rest of the week go by |
| `u` | take back the latest Monday |
| `x`, Tab | look over your map, or go through what has changed since Sunday |
| `W` `A` `S` `D` | while you're looking, move the look five squares |
| Enter | while you're looking, walk to that square by the shortest way that your map shows |
| Space | show the rest of the text under the map, if it doesn't fit |
| `f` | pick out one worker's footprints |
| `j` | read your journal, which sorts the slips that you've read into each worker's day |
| `h`, `?`, `q` | hint, help, quit |

## Walking to a square
Point at a square by `x` or Tab, and press Enter. You walk there at once, and each step is an ordinary one that takes its minute. You stop early if a step is refused, or if the week ends.

The way goes by your map, so it never crosses a square that you haven't seen, or a gate that was locked against you when you last saw it. If your map shows no way, it says "There's no way there." and no time passes.

## Keeping the game
The game saves itself as you play, in `.never-on-a-monday` in your home folder, or in the file that `--save FILE` names. Quitting, Ctrl-C and closing the terminal lose nothing, and a kill loses at most two seconds. The next start gives the day, the time and the Mondays missed. Space goes on from there, and `n` and then `y` starts a new game in its place.

The program won't start if the file isn't a whole saved game, if another running copy is using it, or if it can't be read or written. It then says why, exits with 1 and leaves the file as it was. To keep other copies out, it locks an empty FILE.lock, which stays beside the save. A symbolic link to the save is the same save, and a hard link is only a copy. If a save fails while you're playing, the screen says "Not saved" until one works, and the last good save stays whole.

A running game saves only where there's no file, or where the file holds just what this copy last read or wrote. If something else has changed the file, that's left alone, and the save fails. Move the file away, and the game is saved again. The file is also looked at when you press `q` and as the program ends, so a save that was removed is written again, and you're warned of one that was replaced. A file that arrives in the very instant of a save, between the last look and the rename, can still be lost, so it's safest to quit before you restore one.

## Taking back a Monday
`u` and then `y` returns you to the moment before you ended the week: before you chose to sleep, or before your action in Sunday's last minute. Everything is as it was then, including your map and journal, and there's no redo. Do it again to take back the Monday before, and so on to the first, even after a restart.

## What's proved
The numbers are those of the rules in NOTES.md.

- **Moving (1).** Any step, by you or a worker, goes one square, and never through a wall, brambles or a gate that's locked against the walker. Every step that the rule allows is accepted. Each of your actions takes one minute, and one that's refused changes nothing. Each worker who's in town takes one action a minute on Monday, and none on other days.
- **Workers (2).** If two towns are alike within a worker's reach, his turn goes the same in both: he remembers the same, and changes the same things. A minute's work is the four turns in a fixed order, and nothing else.
- **Gates that swing shut.** A worker gives up on a gate exactly when he finds it shut, having last found it propped. He then takes it as locked, unless he has its key or comes from inside. That his routes and arrows go by this, and that he forgets it by next Monday, is only tested.
- **Sight (3).** You see just what you can reach, the squares in range that have a clear straight line to you, and the faces of walls and hedges behind those.
- **The map (3, 8).** After any action or sleep, including Sunday's last minute and a Monday that you watch, the map has each square in sight as you see it, and marks it exactly if it differs from Sunday's map. A slip in sight has its wording on the map if it's within reach, and otherwise just as your journal has it under this week's Monday, or not at all. A wording counts as a change only if Sunday's map and today's both have one. Out of sight the map stays as you last saw it, and so do the marks until Sunday night clears them. A square that you've never seen stays blank, and one that you first saw this week isn't marked, even if you then change it. A change counts as worth the bright mark exactly if it's to more than footprints. The workers who are handed to the screen are exactly those in town and in sight.
- **What changed (8).** Comparing a square with Sunday's gives as gone exactly what was there and isn't, as new exactly what's there and wasn't, and as reworded exactly the slips that both maps have with different words. For a marked square it always finds one of those, or that things lie in another order.
- **The journal.** Reading the slips within your reach adds them all to the journal under this week's Monday, adds no others and loses none. Each worker's page has exactly his, in the order of his day, with the latest Monday first. That a slip is listed just once is only tested.
- **Things (4).** Each thing is always in exactly one place, and keeps its label until someone relabels it. An action is refused exactly when the rules forbid it. Otherwise it does what it says and no more, and changes nothing out of reach. Sunday's rain removes only footprints and slips, and the jump moves only you and what you're carrying.
- **Monday (5).** The workers get every minute from 06:00 to midnight, and the town comes out the same whether you skip the day, sleep through the rest of it or stand and watch, apart from where you are. Acting or sleeping never lands you on a Monday until the machine is mended.
- **Walking by Enter (12).** A way that's found leads to the square that you chose, over squares that you've seen and that were open to you when you last saw them. The steps that Enter takes along it leave the game exactly as the arrows would, including what `u` goes back to. You don't stop short unless a step is refused or the week has ended. If no way is found, only the message changes. Finding the shortest way whenever there is one, and stopping when you should, are only tested.
- **Mending.** You can mend the machine exactly when it's broken and the crate is in the attic and within your reach. It takes a minute.
- **Saves (10, 11).** A save reads back as the same game, including each worker's mind. A good save with any one byte changed is refused. A save is written all or nothing, only after the check for another running copy has passed, and only if the file was just found missing or matched this copy's record of its own save. The check for another copy, and keeping that record, are only tested.
- **Giving up a game (11).** On the opening page, and where you're asked about a new game or about going back, no key but `y` changes the game. On any screen, no key but `y` takes back a Monday, and each Monday that another key begins gives `u` one more moment to go back to. A key that changes the game always leaves it due to be saved.

The proofs stop at the game's state, and don't cover the screen, or the keys beyond what's said above of Enter and `y`. They take the street plan as given, and are about calls that finish, so they don't rule out a panic or a hang.

The build also refuses code for the screen, for finding your way or for a worker's mind that calls on the real town (package.stet), and any use of files outside src/save_file.stet.

## What's checked as it runs
- That a worker never chooses an action that the town refuses. If he did, the game would panic.

## What's only tested
- That the screen draws and describes each square as the map has it, with the right mark, that Tab stops at each bright mark, and that no screen in the attic depends on what Monday did outside it.
- That from week to week, the wordings on both maps are those of just the slips that you read (8).
- That Tab and `x` put what changed on a square into the right words, in the right order, and say that things lie in another order exactly when they do (8).
- That while you're walking or looking, all of the text under the map can be read, with Space if need be, on terminals from 30 by 9 up, and that you then come back to just where you were (7). That all of each menu, each hint and the help can be read there too, the help by scrolling. A small terminal may cut the top line, the line of keys and the pages of story.
- That walking up to a slip shows its words and copies it into the journal, and that the to-do line goes by what you've seen and read, stops sending you for a ticket that you know is redeemed, and goes back if you undo your work.
- What each worker makes of each note and thing. That he comes on time, gets to the end of his round if he's left alone, stops work only once he's home, and is home by midnight with empty hands, whatever you keep doing to hold him up (9).
- That Enter finds a way whenever your map has one, and takes the shortest, preferring north, then south, west and east. That the walk does stop at a refused step, with the reason, and at the week's end, and that the capitals move the look five squares.
- That a Monday that you watch waits while you read or choose.
- That going back gives exactly the game in which you ended that week, that the next start opens your saved game and not a new one, and that it plays on just as it would have (10, 11).
- That a save which is due gets written in time, and at a quit, Ctrl-C, a signal or a closed terminal. That a kill, a full disk or a power cut leaves a whole save (11), that a file which is cut short or is something else is refused, and that the lock keeps a second copy out.
- That whatever else is put in the save's place is left alone (11), except in the instant before a save's rename.
- That "Not saved" and the quit prompt's warning come and go as they should, that the prompt says "The game is kept." only if the file had this game within the last half second (13), and that your `@` stands out on a bright mark.
- That after 200 Mondays, starting and going back take under a second, as does a long walk by Enter, and walking keeps up with a held key.
- That the game can still be won after random meddling (6), that two Mondays are enough, and that the built program can be played to its end.
