# Notes

## Open questions
- **What is a difference "since Sunday" measured against?** We compare her map as it stood on Sunday night with her map now. So a place that she sees for the first time isn't marked, a place that she last saw weeks ago is compared with how it looked then, and her own changes since Sunday are marked like anyone else's.
- **What does a worker "encounter"?** We take it to be whatever is on his square or the eight around it, so that his footprints show exactly where a note would reach him.
- **Who is locked out of the attic?** We take it that she has the key and the workers don't.

## Rules that must always hold
1. Everyone moves by the same rules, on Monday as on any other day: one square a minute, and never through a wall, brambles or a gate that's locked against them.
2. A worker acts only on the notes and objects that he has come within reach of.
3. My map marks exactly the differences that I've seen for myself since Sunday. It never gives away something that I haven't seen.
4. Nothing in town is ever lost or duplicated, and nobody changes anything that's out of reach.
5. Monday is played out in full, and comes out the same whether or not I'm there to watch.
6. No mistake is final: whatever I've done, I can still get the part delivered.
