# Never on a Monday

A puzzle game for the terminal. Your time machine throws you from Sunday night to Tuesday morning, and the trash collector, the gardener, the bank clerk and the movers work only on Mondays. Walk the town relabeling boxes, leaving notes and propping gates. Then sleep, follow their footprints, read the slips that they left, and try again, until the replacement flywheel is delivered to your locked attic.

    stet build
    tmp/main

It looks best at 80 by 24 or larger, in 256 colors. A game is played in one sitting, and isn't saved. It can be won in three Mondays.

| Key | |
|-|-|
| arrows, or `w` `a` `s` `d` | walk |
| `e` | pick something up, or put it down. Put it in a gateway to prop the gate |
| `l` | relabel a box |
| `n` | pin a note, or take one down |
| `z` | let the rest of the week go by |
| `x`, Tab | look over your map, or go through what has changed since Sunday |
| `f` | pick out one worker's footprints |
| `j` | read your journal, which sorts the slips that you've read into each worker's day |
| `h`, `?`, `q` | hint, help, quit |

## What's proved
- Any step, by you or a worker, goes one square, and never through a wall, brambles or a gate that's locked against the walker. Every step that the rule allows is accepted. No worker moves more than one square in a minute.
- No action changes a square that's out of reach, and each thing is always in exactly one place.
- If two towns are alike within a worker's reach, he chooses and remembers the same in both.
- When you act between Tuesday morning and Sunday's last minute, a square in sight is marked exactly if it differs from Sunday's map, and the marks out of sight stay as they were. After you sleep, the only marks are for differences in sight.
- Acting or sleeping never lands you on a Monday until the machine is mended, and mending it needs the crate in the attic.

## What's only tested
- Which squares are in sight, and that the screen draws the marks that the map has.
- What each worker makes of each note and thing, and that they're all home by midnight.
- That Monday comes out the same whether you skip it or watch it.
- That the game can still be won after random meddling, and that the built program can be played to its end.
