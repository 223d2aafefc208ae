# Reviews

The bug below has been fixed, and the owner has settled all ten questions. README.md has the rules.

## 2027-01-09, at c8053bd

**No bug was found.**

### What was tried

In Chromium, on a software GPU:

- A bear with a delay of 8 seconds, blotted at 7.9, 8.0 and 9.5, three times over and with B pressed
  twice. Its card and the sheet were right each time, through waking, curling and drying out.
- Opening Help, pressing U and losing the GPU while the dropper is held. B with the focus on the
  sheet's switch, a list and the table. Replacing Mine, and coming back to it.
- Pictures in six windows from 360 by 640 to 1280 by 720, windows down to one pixel wide or high, two
  runs of up to 250 random steps, and 64 minutes of the moss's time, over which memory stayed level.

On the world with no page:

- Twelve runs of 4,000 ticks with random tools, shelters, habits and blots. Each sleeper's waking and
  its cost agreed with a separate count of its wet ticks, no blot changed any water off its own
  ground, and no bear that could curl dried out.
- Blots of pools and of rain in each crevice, each shelter under rain, all six soaking for ten minutes,
  and Help's experiment on 20 more cushions, where it always worked.

Not tried: a real GPU or phone, Caps Lock, or a browser's context menu opening during a press.

### For the owner to decide

README.md allows each of these, but a viewer could be misled.

1. **Should rain run in under a shelter?** At 0:00 choose Faithful, and shelter Sunny Nick with both
   timers off. At 5:00 its sheet has 582 wakings and 34 bears dried out, though it says that no wet
   spell has finished at its middle. The other five have 735 to 1,404 wakings. Help only says that
   Shelter "keeps the habit's water off that ground", so a viewer would credit these to the timers.
2. **Should a blot after rain leave the edge wet?** Leave the page alone until 1:36, just after the
   rain, and blot The Well. Half a second later 75 of its 914 wet cells are wet again, and some still
   are 17 seconds on. In the other crevices it's 10 to 15 in a hundred. The ticket says both that the
   ground is dry by then and that water may run in.
3. **Should a blot shorten a spell next door by nearly half?** Under None, hold the dropper in the middle
   of The Scratch for 3 seconds, and blot it. The last wet cell outside its ground then lasts 7.6
   seconds, and 13.7 without the blot. README.md says that such a pool "drains a little faster".
4. **Should Mine say when new watering has been forgotten?** Make a Mine habit, choose None and Hurry,
   drip somewhere else, and choose Mine 13 seconds later. The old habit plays with no message, under
   the note "Choosing Mine after new watering replaces this habit." The advice about the time limit
   is only shown to a viewer who has no habit yet.
5. **Is it fine that a viewer can kill the whole colony?** Under None, shelter all six crevices with Soak
   every 20 seconds, lasting 20. Blot them all 2 seconds into each of six soaks, and then do the same
   at 4, 6, 8 and 10 seconds. No bear is left at 12:57. README.md said that no such watering was known.

## 2027-01-09, again, at 710ded3

**One bug was found.**

### The bug: the dropper goes on pouring after the button is let go in another tab

- **Input.** Choose None, and Sunny Nick's row. Hold the mouse in the middle of the glass for a second,
  switch to another tab, and let go there. Come back, move the mouse a little, and wait until 1:00.
- **The right answer** is a pool that dries, as it does when the button is let go on the page: a wet
  spell of 13.5 seconds, with no bear awake at 1:00 and 8 eggs laid. README.md says that letting go
  stops the dropper, and None promises "No water but what you give."
- **What it did.** It dripped for the whole minute with no button down, and left a trail of water
  wherever the mouse went. At 1:00 the spell hadn't ended, 407 bears were awake and 296 eggs had been
  laid. Choosing Look or None, or pausing and going on, didn't stop it, and Mine took that water for
  the viewer's own. Another click on the picture did stop it. Mist sticks in the same way, and with
  Look the glass follows the mouse.

This was seen in the built site, in headless Chromium with two tabs. In a page test,
`pointer_down(); wait(1s); hide(); wait(1s); show(); wait(1m)` on the same place leaves 407 awake too.
It also sticks if a right click during a press is followed by no release. That imitates a context
menu, but a real one wasn't tried.

### What was tried

The built site in Chromium, on the real clock, with its software GPU drawing only for pictures:

- Letting go over the notebook, outside the window and under Help. Both mouse buttons at once, Back,
  a browser with no WebGPU, and a quick click under Hurry with the CPU slowed 6 and 20 times.
- The keyboard alone, typing and arrows in the timers' lists while time runs, Caps Lock and a held U.
- Emulated taps, holds, pinches and a canceled touch, three small phones, and forced colors.

On the world with no page:

- Each habit for an hour on ten new cushions, and for eight hours on the first. All agreed with
  README.md's table, within its margins.
- One drop at nine places along each of the three sunniest crevices.

Not tried: a real GPU or phone, or any other browser.

### For the owner to decide

The first review's five questions are still open. These are new:

6. **Should Sunny Nick have no outline in view?** Choose its row, and wait three seconds. All of its
   ground is under the glass, so once the dashes have faded there's no outline at all, and switching
   Shelter on shows no blue. Help's experiment starts this way. Middle Seam keeps one small corner.
   The ticket asks for the fade, but also says that "the rest of the outline stays".
7. **Should a held U drip faster than a held dropper?** It drips on each of the keyboard's repeats. With
   30 a second after half a second, U held for one second in Sunny Nick lets 16 drops fall and keeps
   it wet for 17.5 seconds, where the mouse gives 13.5. README.md only gives "every third tick".
8. **Should a pinch pour if its first finger slides?** Pause, with Drip in hand. Land one finger on the
   glass, slide it 12 pixels, and land the second 0.05 seconds after the first. A drop falls, the
   pause ends and 18 bears wake. At 8 pixels nothing falls. README.md only promises the wait to a
   finger that stays still, but also says that "a pinch does nothing but zoom".
9. **Should a phone show the followed bear's card beside a sheet?** At 390 by 750, open a sheet and tap
   Follow. The card appears 540 pixels above the top of the screen. It can't be seen together with
   Blot, so the viewer can't read a sleeper's wait while timing a blot.
10. **Should the letter keys work on a keyboard that isn't Latin?** With a Russian layout's key event,
    the P key doesn't pause.
