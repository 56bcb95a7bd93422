# Notes

## Rules that must always hold
1. Everyone moves by the same rules, on Monday as on any other day: one square a minute, and never through a wall, brambles or a gate that's locked against them.
2. A worker acts only on the notes and objects that he has come within reach of.
3. My map marks exactly the differences that I've seen for myself since Sunday. Neither the map nor the text under it ever gives away something that I haven't seen.
4. Nothing in town is ever lost or duplicated, and nobody changes anything that's out of reach.
5. Monday is played out in full, and comes out the same whether or not I'm there to watch.
6. No mistake is final: whatever I've done, I can still get the part delivered.
7. At 80 by 24 I can read all of the text under the map.
8. A marked square always tells me at least one difference. It lists every difference that my map has there, and nothing else as one. A slip is "Reworded" only if I read both it and the very slip that Sunday's map shows.
9. Whatever I do on a Monday, every worker is home by midnight with empty hands.
10. A game that I resume, or go back in, is exactly the game that I had at that moment. The same moves from there give the same town, map and journal.
11. A saved game is never left half written, and never replaced by a new game without my `y`. A running game never saves over anything that it didn't read or write.
12. A walk by Enter leaves my game exactly as taking those same steps by the arrows would. When my map shows no way, Enter changes nothing in my game.
13. "The game is kept." is shown only when the file holds this game.

## Other rules

### Time
- A day runs from 06:00 to midnight. The game starts on a Sunday at 15:00.
- The jump always lands her in the attic, with whatever she's carrying.
- Once the machine is mended she lives through Mondays, and on those the clock runs by itself while she's walking. Mending it in Sunday's last minute is in time, and goes straight to the page about Monday.

### Things, gates and notes
- Everyone carries one thing at a time. Only workers can lift the crate, the trunk or the piano, and those won't go up the ladder. People and things never block the way.
- A gate opens for its key holder, for anyone coming from inside, and for everyone while a thing or a wedge is in it. She has the key to the attic, and the workers don't.
- Notes stay until she takes them down, or pins another on the same square. Footprints and slips wash away on Sunday night, so an unchanged routine leaves no marks in its second week.

### Workers
- A worker encounters what's on his square and the eight around it, so his footprints show exactly where a note would reach him. He has to stand on a note's square to answer it, so one that's pinned on a gate that's locked against him gets no slip.
- Workers know the street plan, but learn of a locked gate or brambles only by meeting it, and forget by the next Monday.
- Once a worker has found a gate propped, and later that day finds it shut, he takes it as locked until next Monday, even if it's propped again, and even if he took the prop himself. It still opens to his own key and from inside. If he has only found it shut so far, and next finds it propped, he uses it.
- The collector starts at 06:00, and takes loose trash, the ticket and boxes labeled DUMP. The gardener starts at 09:00, and takes the gnome home. The clerk starts at 10:00, and redeems the ticket. The movers start at 14:00, and take any box to its label. What can't be delivered goes to the depot.
- Everyone follows an arrow until something stops him. Only the gardener prunes, and only the collector wedges a gate, and only the dump's. Pruning and wedging last for good.
- A worker deals with each note and each thing once a day. He delivers what he's holding, then sees to notes, the latest first, then things, then his round. From 19:00 he takes on nothing more, except that the clerk still redeems the ticket.

### What she knows
- She sees about six squares, through fences, gates and windows, but not walls, hedges or the attic's hatch.
- She has to be within reach of a slip to read it. From further off she makes out only who left it and when, unless she has already read that very slip.
- The journal lists a slip that turns up again with the same square, minute and words just once, under the latest Monday.
- Marks compare her map with her map as it stood on Sunday night, however long ago she saw the place, and her own changes count like anyone else's.
- A save from before rule 8 spoke of reworded slips keeps its map as it is, so a square can be wrongly "Reworded" for one more week.
- On a marked square, Tab and `x` give what's gone and then what's new. Within each, things come first, then notes, brambles and gates, then slips, then footprints. A relabeled box is gone with its old label and new with its new one, and so is a gate that was locked and is now propped. Next come any reworded slip, and whether the things that were there both times lie in another order. Last, they say whether the square is in sight, and what didn't change.
- While she's walking, the to-do line is always part of the text under the map. It goes by where she last saw the crate or the piano, and by the crate's label, so it goes back a step if she undoes her work.
- Once she has seen the ticket in the vault, or read the clerk's "A claim ticket!" or any slip that names the crate, the to-do line is "Find out where the crate has gone.", and its hints don't mention the ticket. That lasts until she sees the crate outside the vault.

### The screen and the keys
- On a square with the bright mark, her `@` has a color of its own, and the other half of the square keeps the mark.
- Whenever the text under the map doesn't fit, while she's walking or looking, its last row says that Space shows the rest, which takes no time. The arrows scroll it, and any other key but `w`, `a`, `s` and `d`, even Enter, goes back to just where she was. While the text fits, Space is like any key that has no job.
- A menu or a hint takes the rows that it needs from the map. Help that doesn't fit says that up and down scroll it, which takes no time, and any other key goes back.
- Capital W, A, S and D stop the look at the edge of the map, and have no job while she's walking.
- The way that Enter takes is settled as she sets out, and what she sees on it doesn't change it. She's walking when it ends, and the end of the week stops her even once the machine is mended.

### Going back and saving
- `u` offers the latest Monday that has begun, missed or watched, and names the day and time that she'd return to. She comes back walking, with the same footprints picked out by `f`, and that's saved. Mending the machine, or one step of a walk by Enter, counts as her action in Sunday's last minute.
- The opening page of a kept game takes only Space and `n`. She comes back walking, with everyone's footprints showing, and without the last message under the map.
- The game is written once as the program starts, to find out whether it can be. So a new game is kept from its first minute.
- Even a folder or one of the game's own earlier saves counts as a changed file, and the reason given is "something else changed the file".
- The file is looked at twice a second while the quit prompt is open. A save that fails is tried again twice a second, when she presses `q` and as the program ends. If that last try fails, the program says why on standard error, and quitting exits with 1.
