# Reviews

## 2027-01-09, at c8053bd

**No bug was found.**

### What was tried

In Chromium, on a software GPU:

- A bear with a delay of 8 seconds, blotted at 7.9, 8.0 and 9.5, three times over and with B pressed
  twice. Its card and the sheet were right each time, through waking, curling and drying out.
- Opening Help, pressing U and losing the GPU while the dropper is held. B with the focus on the
  sheet's switch, a list and the table. Replacing Mine, and coming back to it.
- Pictures in six windows from 360 by 640 to 1280 by 720, windows down to one pixel wide or high, two
  runs of up to 250 random steps, and 64 minutes of the moss's time, over which memory stayed level.

On the world with no page:

- Twelve runs of 4,000 ticks with random tools, shelters, habits and blots. Each sleeper's waking and
  its cost agreed with a separate count of its wet ticks, no blot changed any water off its own
  ground, and no bear that could curl dried out.
- Blots of pools and of rain in each crevice, each shelter under rain, all six soaking for ten minutes,
  and Help's experiment on 20 more cushions, where it always worked.

Not tried: a real GPU or phone, Caps Lock, or a browser's context menu opening during a press.

### For the owner to decide

README.md allows each of these, but a viewer could be misled.

1. **Should rain run in under a shelter?** At 0:00 choose Faithful, and shelter Sunny Nick with both
   timers off. At 5:00 its sheet has 582 wakings and 34 bears dried out, though it says that no wet
   spell has finished at its middle. The other five have 735 to 1,404 wakings. Help only says that
   Shelter "keeps the habit's water off that ground", so a viewer would credit these to the timers.
2. **Should a blot after rain leave the edge wet?** Leave the page alone until 1:36, just after the
   rain, and blot The Well. Half a second later 75 of its 914 wet cells are wet again, and some still
   are 17 seconds on. In the other crevices it's 10 to 15 in a hundred. The ticket says both that the
   ground is dry by then and that water may run in.
3. **Should a blot shorten a spell next door by nearly half?** Under None, hold the dropper in the middle
   of The Scratch for 3 seconds, and blot it. The last wet cell outside its ground then lasts 7.6
   seconds, and 13.7 without the blot. README.md says that such a pool "drains a little faster".
4. **Should Mine say when new watering has been forgotten?** Make a Mine habit, choose None and Hurry,
   drip somewhere else, and choose Mine 13 seconds later. The old habit plays with no message, under
   the note "Choosing Mine after new watering replaces this habit." The advice about the time limit
   is only shown to a viewer who has no habit yet.
5. **Is it fine that a viewer can kill the whole colony?** Under None, shelter all six crevices with Soak
   every 20 seconds, lasting 20. Blot them all 2 seconds into each of six soaks, and then do the same
   at 4, 6, 8 and 10 seconds. No bear is left at 12:57. README.md said that no such watering was known.
