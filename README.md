# Waking the Moss

A brown cushion of moss lies under a magnifier, with thousands of dried water bears curled up in it.
Water turns the leaves green in seconds, and each bear then waits out its own inherited delay before
it wakes and crawls after algae. Waking for a splash that passes costs more than it earns, so within
a few minutes of steady habits, orange quick risers take over some crevices and blue patient
sleepers take over others.

    stet run     # serves it at http://127.0.0.1:8080, for a browser that has WebGPU
    stet test    # runs the tests, which need Chromium
    stet prove   # proves the claims

## What you can do

- **Drip** one drop, which soon passes in the sun, or hold the dropper to make a pool that lasts.
  **Mist** leaves a wider film, which soon passes too.
- **Drag the magnifier** by its rim or handle, and scroll or pinch to zoom. Under the glass, a ring
  closes around each sleeper as it soaks. **Look** moves the glass anywhere, and picks out a bear.
- **Follow** one bear, and read its delay, its reserves, what it's doing and what its waking earned.
- **Choose a habit** that waters for you. The page starts with Changeable. **Mine** repeats your own
  watering of the last minute, with the same waits, and **None** leaves it all to you.
- **Hurry** time to five times its pace, and watch in the notebook who inherits each crevice.
- **Open a crevice's sheet** by choosing its row. It says what waking earns there, and lets you
  **shelter** the crevice from the habit and water it by two timers of its own. Its row then has an
  umbrella. On a phone, the moss stays at the top of the screen while a sheet is open, and a followed
  bear's card is one line over it, with its delay and what it's doing. From 360 by 640 up, the tools
  and all of the sheet are in view too.
- **Blot** a crevice from its sheet, or press B while that's open, to end its wet spell when you like.

Mine's minute is the moss's, so under Hurry it's 12 seconds.

Help lists the keys, and the letter keys need a Latin layout. Nothing is saved, so a reload brings
back the first cushion.

## The rules

Time goes in ticks of a tenth of a second. Each cell of the moss is wet, has a thin film, or is dry.

- **One drop from the dropper is a passing drop.** It's as shallow as a puff of mist, and reaches as
  far as a raindrop, though more of its rim is too thin to count as wet. Drops add to the water
  that's there, so a held dropper makes a pool. The drops of Changeable, Teasing and Faithful are
  over three times as deep, and Mine repeats the light ones.
- **A click or a tap of 0.15 seconds or less lets just one drop fall,** and so does one press of U.
  That's by the viewer's clock, even under Hurry. Held for longer, the dropper drips on every third
  tick.
- **A held U holds the tool in the middle of the glass,** from its first repeat until it's let go. So it
  drips on every third tick, however fast the keyboard repeats. Pressing Command or the Windows key
  ends it too, since a Mac wouldn't then say when it was let go.
- **A press ends when it's let go,** when the page is hidden or loses the focus, when a context menu
  opens, or when the mouse that made it is seen with its button up. Coming back doesn't resume it.
  That goes for every tool, for carrying the glass and for a held U. A long press of a finger or a pen
  on the picture opens no menu.
- **A finger uses its tool once it has lifted or been alone for 0.15 seconds,** whether it moves or not.
  It then acts from where it landed, so a quick drag of the rim still carries the glass.
- **A pinch only zooms if its second finger lands within those 0.15 seconds.** A later one ends the press,
  but by then the tool has been used. If one of the two fingers misses the picture, a pinch that's
  begun in time does nothing at all.
- **A bear with 2 to 4 units doesn't curl.** It could pay the 2, but no bear goes to sleep without
  the means to wake.
- **Each bear counts with its nearest crevice,** even on the open moss, so that the notebook's six
  rows cover the whole colony.
- **Choosing Mine after pouring anything new replaces the old habit,** since Mine repeats your latest
  watering. That loses your work, so the note under the habits says so while Mine is chosen.
- **If all that you've poured since you last chose Mine is over a minute old,** Mine plays your earlier
  habit, and a message says so, once. With no earlier habit, it asks you to water by hand first.
- **When no bear is alive,** the notebook says "The last bear is gone.", every crevice reads "empty",
  and New cushion starts again.

### Shelter

- **A crevice's ground is the moss that's nearest to it,** and none of the stone. It's outlined while
  its sheet is open, in white, or it's sheltered, in blue. Where the magnifier hides the outline of an
  open sheet's ground, that's dashed across the glass each time that its row is chosen. The dashes
  fade away within three seconds, by the viewer's clock, even during a pause. So the glass may hide all
  of an outline, as it does Sunny Nick's, until it's moved.
- **No habit's water falls on sheltered ground,** even Mine's. The rest of the same drop or mist still
  lands outside, and the viewer's hand waters it as ever. Until something is sheltered, the moss runs
  just as it would with no sheets.
- **Pools run in under a shelter,** so rain outside wakes bears along its edge, and the sheet counts them.
- **Two timers water all of a sheltered ground, and nothing else,** under any habit. Spritz is off, or
  comes every 5 to 60 seconds and tops the film up to the depth of Teasing's spritz. Soak is off, or
  comes every 20 to 180 seconds, from one start to the next, and keeps the film at the depth of mist
  for 1 to 20. They start with Spritz off and Soak every 30, lasting 5. Mine never records their water.
- **Switching Shelter or changing a setting** neither pours nor removes water. It ends any soak there,
  and both timers begin a full wait. So does New cushion, which keeps the switches and settings.

### Blot

- **Blot takes the water off all of one crevice's ground,** however deep it is, sheltered or not. It
  takes none from anywhere else, and never adds any. Until it's used, the moss runs as it always has.
- **It leaves a thin film for one tick,** and the ground is dry on the second. A film always turns
  thin before it dries, so the bears that are out have their warning, and curl if they can pay.
- **The water is seen to go** as beads that shrink away in half a second, and the rings and clouds
  over that ground go with it. The leaves then brown at their usual pace.
- **The wet spell ends at the press,** for the sheet and for every sleeper on that ground, even if
  more water comes before the next tick. A bear that's out only curls if that tick finds it thin.
- **Later water wets the ground as ever,** whether it's poured or runs in. So a pool that lies across
  the border wets that edge again, and drains faster for it. That can nearly halve its spell next door.
- **It ends a soak that's under way there,** which is whenever the sheet says "Soaking", and both timers
  then begin a full wait. Otherwise they keep their time.
- **Like watering by hand, it ends a pause,** even if the ground is dry, and neither starts the counts
  afresh nor marks the chart. Mine doesn't record it. B does nothing while no sheet is open.

### What waking earns

- **A waking lasts until the bear begins to curl or dies.** Its gain is the algae eaten, less what was
  paid to wake and curl, so an egg isn't a loss. It's counted once, when it ends, with the crevice
  where the bear woke. The followed bear's card shows its current or last one.
- **A sheet has a line each** for quick risers (delays up to 3 seconds), the middling and the patient
  (over 6). It's brought up to date with the colony's numbers, every half second of the moss's time.
  A mean that rounds to 0.0 has no sign.
- **A crevice's counts start afresh when its watering changes:** Shelter is switched, a setting changes
  while it's on, or a habit is chosen while it's off. Its chart then gets a mark, even at 0:00.
  Choosing the same habit again counts, since that starts its round again. A Mine that's refused
  doesn't, and nor does watering by hand. New cushion clears all counts and marks.
- **The last wet spell** at a crevice's middle isn't one of its counts, so only New cushion clears it.

### What's proved and what's tested

These are **proved** of the cushion, however it's watered or blotted. A bear that's awake checks its
film once a tick, so it doesn't notice a blot if more water lands before then.

- A sleeper wakes on the tick when it has been wet for its own delay without a break, and never
  sooner. A thin film, a dry tick or a blot starts its wait again. That goes for eggs too.
- Waking costs 3 whole units of energy, and curling costs 2. Each takes a second. Dormancy costs
  nothing, and no sleeper ever dies, moves or is left with too little to wake.
- A bear has to begin curling while its film is thin, and dies if it's still out when that dries.
  It curls just when it can pay for that and still afford to wake again.
- A wet film always turns thin before it dries, and no bear crawls out of the wet. So the only bears
  that ever dry out are those that were too weak to curl.
- The only other death is of old age, after 70 active seconds. The first bears start with up to half
  of those behind them. No living bear is ever removed.
- A bear whose film turns thin less than 4.5 seconds after it wakes curls up poorer than it was,
  counting any egg. However quick it is, a wet spell of 5.6 seconds or less leaves it no richer. Both
  rules leave out a bear that's too weak to curl, or has died of old age.
- The only bears that are ever added are eggs. Each lies where its parent is, asleep, with all of its
  delay still to wait, and that delay is within 0.8 seconds of the parent's. Its 10 units come out of
  the parent's reserves, and the parent can still afford to curl. An egg hatches only once.
- A bear's energy only rises by eating, a unit at a time, while it's active and wet. Algae grow only
  in wet cells, by a bead a tick at most, and any other cell keeps what it has.
- No energy goes missing. It's all in the bears and the algae, unless it was spent on waking and
  curling or lost with the dead. That new energy comes only from the algae's growth is only tested.
- There are never more than 6,000 bears. Each stays inside the cushion's edge, is counted in the cell
  that's under it, and has an id that no other is ever given.
- Watering changes nothing but the water. Every tick dries some, until there's none.

These are proved of wakings:

- In any weather, a waking's gain is the bear's change in energy, plus 10 for each egg that it laid.
  It has paid 5 if it ends in curling, and otherwise 3.
- Each waking is counted once, when it ends, with its gain and whether the bear dried out. It goes on
  the line for that bear's delay, in the crevice nearest to where it woke. Nothing else is counted.
- Starting a crevice's counts afresh empties its three lines, and changes nothing else on the cushion.

These are proved of the shelters. It's only tested that the page applies them to all of a habit's
water, and runs their timers once a tick:

- None of a habit's water lands on sheltered ground. That doesn't keep the ground dry, since rain that
  lands outside runs in at the edge, and wakes bears there.
- A crevice's timers pour only while it's sheltered, and only on its own ground, all of which they top
  up. They pour at just the times that their settings give, beginning with a full wait.
- Setting a shelter starts its timers again, and changes no water and no other shelter.

These are proved of the moment when Blot is pressed. Afterward a pool may run in from outside, and the
bears that are awake there curl, or dry out if they're too weak. That the button and B blot the open
sheet's crevice is only tested:

- It leaves none of its own ground wet, takes no water from anywhere else, and never adds any.
- It starts the wait of each sleeper on that ground again, and changes no other bear, no algae and
  none of the counts.
- It makes its crevice's timers begin a full wait just when a soak is under way there, and changes no
  setting and no other crevice's timers.

These are proved of single steps. That the page takes each step when it should is only tested:

- Ground that's blotted is dry in two ticks, if nothing is poured and there's no pool anywhere else.
  One raindrop makes a pool, so this doesn't cover a blot during rain or just after it.
- No water is lost as it runs. That it runs only between cells that touch is only tested.
- Foraging feeds a hungry bear in the wet unless its cell is bare. That each mouthful uses up one of
  that cell's beads is only tested.
- Breeding gives every full bear in the wet an egg, for as long as there's room.
- The census has the right numbers asleep and awake, and the right sum of their delays, in the whole
  colony and among the bears that are nearest to each crevice.
- The dropper lets one light drop fall when it's pressed, and no more until the press counts as a hold.
  Then it drips on every third tick. The 0.15 seconds are only tested.
- Once the hand has been told to let go, it pours nothing and doesn't carry the glass until its next
  press. When it's told is only tested.

**Where the proofs stop.** They're about hand.stet and the files in rules/, and about calls that
return. They say nothing of the clock, the other tools, the habits, the page or the picture, or of
how random numbers fall. They take the figures above, the depths that count as wet and thin, and the
map of the cushion from the code, so only tests check those. Indexes and sums that the compiler can't
show to be safe are **checked as the page runs**, and so are the ranges of the types.

These are **only tested**:

- Eggs do differ from their parents: each step from 0.8 seconds quicker to 0.8 slower is about as
  likely, and delays stay between half a second and ten.
- What the viewer's tools earn a bear, on three fresh cushions. A puff of mist in the three sunniest
  crevices pays no bear and costs nearly all that wake, while the patient sleep through it. In the two
  deep ones it pays quick risers and costs the patient, on average. One drop leaves no bear richer
  in those three, while in The Well it pays some quick risers and costs the patient. Two seconds of
  the dropper pay quick risers even in Sunny Nick. Eight pay the patient too, and quick risers best.
- One drop on dry moss in the middle of one of the three sunniest crevices, give or take two cells,
  keeps nothing wet for over 5.6 seconds. So by the rule above, on any cushion, no bear gains by it
  and lives.
- If the viewer neither pours nor blots, each habit's first five minutes on the first cushion end with
  exactly the figures that they had before the dropper's drop was made lighter.
- The rest of a habit's water lands outside a shelter as it would without one, and the timers' depths
  are those of a spritz and of mist. Mine doesn't record them.
- Which changes start the counts afresh and mark the chart, and what New cushion keeps.
- What a spritz and a soak earn each kind of bear, on three fresh cushions, and that two shelters can
  make the usual winners change places. Help's experiment is run too.
- The sheet: its figures at five minutes, its countdowns, its last wet spell, its keys, and that it's
  in view with the moss in three shapes of window. In the picture, tests look for the outlines and
  the timers' water, and see that a habit's mist stops at a shelter.
- That a blot ends the sheet's wet spell and a pause, marks no chart and isn't recorded by Mine. That a
  pool beside blotted ground runs in, and that mist beside it lasts just as it would have. In the
  picture, that the water goes before the leaves brown, and that the dashes across the glass fade.
- Who inherits each crevice, which the next section describes.
- Algae do grow, and not on the stone. Bears turn toward them and steer around each other, though in
  a crowded crevice about a third still overlap another bear or an egg.
- Where drops and mist land, how long they last, and that the leaves green within seconds.
- Each habit's button waters as it says, and New cushion keeps that habit. Mine repeats just what the
  viewer poured, even on an earlier cushion. Hurry, Pause, the letter keys, the arrows and the wheel
  work. Under Hurry, a click, a tap or U lets one drop fall. Mine says when watering was too long ago.
- The hand pours only during a press of the mouse, a finger or U, and a pinch that's begun within 0.15
  seconds uses no tool. A held U wets the moss as a click and a held mouse do, at any rate of repeats.
  Losing the focus while still in view, and a long press's menu, were only tried by hand, in imitation.
- In five narrow windows from 360 by 640 up, each sheet is in view with the moss, and then with the
  followed bear's card.
- The picture and the page. Tests draw it on a software GPU and look for the moss, the stone, the
  capsules, water, mist, sleepers, their rings, woken bears, eggs, the dead, algae and the magnifier.
  They also read the notebook, with its charts and its counts of eggs and deaths, and the followed
  bear's card, which keeps clear of its bear. A bear stretches and curls with no jump between ticks.

Nothing keeps the colony from dying out, and the viewer can kill every bear by well-timed soaks and
blots. To see the page after the last bear is gone, a test opens it with three weak founders, through
the port `Opening` in page/session.stet. The frame rate on a real GPU hasn't been measured, and
pinching and tapping haven't been tried on a real phone.

## Who inherits each crevice

The founders' mean delay is about 5.25 seconds everywhere. Under a steady habit, it settles within
half an hour. These are its averages in seconds over the half hour after that:

| Habit      | Sunny Nick | The Scratch | Dry Furrow | Middle Seam | Shady Fold | The Well |
|------------|-----------:|------------:|-----------:|------------:|-----------:|---------:|
| Changeable |        6.9 |         6.4 |        5.9 |         6.3 |        2.3 |      2.8 |
| Teasing    |        5.0 |         5.4 |        5.6 |         5.8 |        7.2 |      7.2 |
| Faithful   |        1.3 |         2.0 |        2.5 |         2.7 |        5.3 |      4.7 |

- **Changeable** gives the two deep crevices to quick risers and the rest to patient sleepers, within
  ten minutes, and they keep them.
- **Teasing** favors patience everywhere for the first five minutes, but that only lasts in the two
  deep crevices. The others fall back to about where they began, and Sunny Nick to just below.
- **Faithful** gives the four shallow crevices to quick risers, most of all where it dries soonest.
  The two deep ones favor neither kind, and drift by about a second either way.

All of this is only tested. Each habit is run for an hour from two seeds, and each average has to be
within 0.4 seconds of the table, or 0.8 for the two that drift.

## The code

It's all in site/src.

- **rules/** has the world with no page in it. Start with life.stet, which is one bear's life, and
  cushion.stet, which takes one tick of everything.
- **world.stet** runs the rules in real time, with the viewer's hand and the magnifier. It decides
  when a crevice's counts start afresh.
- **draw/** has the shaders, starting from scene.stet. There are no images: each shape is cut out of
  a quad. The cushion is drawn twice, once whole and once for the magnifier.
- **page/** has the controls, the notebook and the sheet, which use Stet's look, icons, dialog,
  toasts, shortcuts, extra/data_table and extra/gestures.

Some of Stet's parts were left. dialog's Sheet is modal, where a crevice's sheet has to leave the
moss, the tools and the habits within reach. extra/zoomable pans a whole picture by dragging, where
here a drag waters it and only the glass zooms. extra/data_table draws a sheet's lines, but would
give sorting and search to the six crevices, which are a fixed row of buttons with a chart in each.
Tooltips would only repeat the buttons' own labels.
