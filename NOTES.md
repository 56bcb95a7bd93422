# Notes

## Open questions
- Is it right that a save from before rule 16 keeps its map as it is? That map may give a slip that she saw only from afar the wording of an earlier Monday's, which the save can't tell from one that she did read. So such a square can be wrongly "Reworded" for one more week. Wiping those wordings would lose true marks too, against rules 3 and 10.

## Rules that must always hold
1. Everyone moves by the same rules, on Monday as on any other day: one square a minute, and never through a wall, brambles or a gate that's locked against them.
2. A worker acts only on the notes and objects that he has come within reach of.
3. My map marks exactly the differences that I've seen for myself since Sunday. It never gives away something that I haven't seen.
4. Nothing in town is ever lost or duplicated, and nobody changes anything that's out of reach.
5. Monday is played out in full, and comes out the same whether or not I'm there to watch.
6. No mistake is final: whatever I've done, I can still get the part delivered.
7. At 80 by 24 I can read all of the text under the map, and it never tells me anything that I haven't seen.
8. A marked square always tells me at least one difference. It lists every difference that my map has there, and nothing else as one.
9. Whatever I do on a Monday, every worker is home by midnight with empty hands.
10. A game that I resume, or go back in, is exactly the game that I had at that moment. The same moves from there give the same town, map and journal.
11. A saved game is never left half written, and never replaced by a new game without my `y`.
12. A walk by Enter leaves my game exactly as taking those same steps by the arrows would.
13. When my map shows no way, Enter changes nothing in my game.
14. A running game never saves over anything that it didn't read or write.
15. "The game is kept." is shown only when the file holds this game.
16. A slip is "Reworded" only if I read both it and the very slip that Sunday's map shows.

## Other rules
- Every action takes a minute, and one that's refused takes none. A day runs from 06:00 to midnight. The game starts on a Sunday at 15:00.
- The jump always lands her in the attic, with whatever she's carrying.
- She sees about six squares, through fences, gates and windows, but not walls, hedges or the attic's hatch. She has to be within reach of a slip to read it. From further off she makes out only who left it and when, and its wording counts as a change only once she has read both the old slip and the new. Reading one Monday's slip never counts as reading another Monday's, and one that she has read stays read when she walks away.
- Marks compare her map with her map as it stood on Sunday night, however long ago she saw the place, and her own changes count like anyone else's. A place that she first saw this week isn't marked, even if she then changes it.
- On a marked square, Tab and `x` give what's gone and then what's new. Within each, things come first, then notes, brambles and gates, then slips, then footprints. A relabeled box is gone with its old label and new with its new one, and so is a gate that was locked and is now propped. Next come any reworded slip, and whether the things that were there both times lie in another order. Last, they say whether the square is in sight, and what didn't change.
- Enter goes by her map, and not by the town as it really is, so it can't tell her from her bed which gates Monday opened.
- Enter takes the shortest way on her map, and of those the one that goes north at each step if it can, then south, west and east. The way is settled as she sets out, and what she sees on it doesn't change it. She stops, walking, at a step that's refused, and at the end of the week, even once the machine is mended.
- Capital W, A, S and D move the look five squares, or to the edge of the map. They have no job while she's walking.
- A gate opens for its key holder, for anyone coming from inside, and for everyone while a thing or a wedge is in it.
- She has the key to the attic, and the workers don't.
- A worker encounters what's on his square and the eight around it, so his footprints show exactly where a note would reach him.
- Everyone carries one thing at a time. Only workers can lift the crate, the trunk or the piano, and those won't go up the ladder. People and things never block the way.
- Workers know the street plan, but learn of a locked gate or brambles only by meeting it, and forget by the next Monday.
- Once a worker has found a gate propped, and later that day finds it shut, he takes it as locked until next Monday, even if it's propped again, and even if he took the prop himself. It still opens to his own key and from inside. If he has only found it shut so far, and next finds it propped, he uses it.
- The collector starts at 06:00, and takes loose trash, the ticket and boxes labeled DUMP. The gardener starts at 09:00, and takes the gnome home. The clerk starts at 10:00, and redeems the ticket. The movers start at 14:00, and take any box to its label. What can't be delivered goes to the depot.
- Everyone follows an arrow until something stops him. Only the gardener prunes, and only the collector wedges a gate, and only the dump's. Pruning and wedging last for good.
- A worker deals with each note and each thing once a day. He delivers what he's holding, then sees to notes, the latest first, then things, then his round. From 19:00 he takes on nothing more, except that the clerk still redeems the ticket.
- A worker has to stand on a note's square to answer it, so one that's pinned on a gate that's locked against him gets no slip.
- Notes stay until she takes them down, or pins another on the same square. Footprints and slips wash away on Sunday night, so an unchanged routine leaves no marks in its second week.
- The journal keeps every slip that she has read. One that turns up again with the same square, minute and words is listed once, under the latest Monday.
- Whenever the text under the map doesn't fit, while she's walking or looking, its last row says that Space shows the rest. Space then shows all of it, and takes no time. The arrows scroll it, and any other key but `w`, `a`, `s` and `d`, even Enter, goes back to just where she was. While the text fits, Space is like any key that has no job.
- From 30 by 9 up, she can read all of each menu, each hint and the help. A menu or a hint takes the rows that it needs from the map. Help that doesn't fit says that up and down scroll it, which takes no time, and any other key goes back. The top line and the line of keys may be cut.
- While she's walking, the to-do line is always part of that text. It goes by where she last saw the crate or the piano, and by the crate's label, so it goes back a step if she undoes her work.
- Once she has seen the ticket in the vault, or read the clerk's "A claim ticket!" or any slip that names the crate, the to-do line is "Find out where the crate has gone.", and its hints don't mention the ticket. That lasts until she sees the crate outside the vault.
- Once the machine is mended she lives through Mondays, and on those the clock runs by itself while she's walking, and waits while she reads or chooses. Mending it in Sunday's last minute is in time, and goes straight to the page about Monday.
- On a square with the bright mark, her `@` has a color of its own, and the other half of the square keeps the mark.
- `u` offers the latest Monday that has begun, missed or watched, and names the day and time that she'd return to. She comes back walking, to the moment before she chose to sleep, or before her action in Sunday's last minute, even if that was mending the machine or one step of a walk by Enter. Going back is saved, and there's no redo. It doesn't change whose footprints `f` has picked out.
- The opening page of a kept game takes only Space and `n`. She comes back walking, with everyone's footprints showing, and without the last message under the map.
- Quitting, Ctrl-C and closing the terminal lose nothing, and a kill loses at most two seconds of play.
- The game is written once as the program starts, to find out whether it can be. So a new game is kept from its first minute.
- A running game saves only where there's no file, or where the file has just the bytes that this copy last read or wrote. Anything else there, even one of its own earlier saves or a folder, makes the save fail with "something else changed the file".
- The file is looked at when she presses `q`, twice a second while that prompt is open, and as the program ends, even if she hasn't moved. A missing save is then written again, and a changed one is a failed save.
- A save that fails is tried again twice a second, when she presses `q` and as the program ends. If that last try fails, the program says why on standard error, and quitting exits with 1.
- A symbolic link to the save file is the same save, so a second copy can't use that either. A hard link is only a copy.
- After 200 Mondays, starting and going back each take under a second, and walking keeps up with a held key.
