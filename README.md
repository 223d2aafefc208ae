# Waking the Moss

This is a small world to water and watch in a browser. A brown cushion of moss lies under a
magnifier, with thousands of dried water bears curled up in it. Water turns the leaves green in
seconds, and each bear then waits out its own inherited delay before it wakes and crawls after algae.
Waking for a splash that passes costs more than it earns. So within a few minutes of steady watering,
orange quick risers take over some crevices, and blue patient sleepers take over others.

## Running it

    stet run     # serves it at http://127.0.0.1:8080, for a browser that has WebGPU
    stet test    # runs the tests, which need Chromium
    stet prove   # proves the claims

To see why one drop is worth more in the shade than in the sun, open the page and take these steps.

1. Choose **None**, and then **New cushion**. The moss is dry, and 2,600 bears are asleep.
2. Choose the row for **Sunny Nick**, and tap the key U once. A drop falls under the glass. Five
   seconds later, the sheet says "The last wet spell at its middle lasted 4.5 s."
3. Choose the row for **The Well**, and tap U once more. Eleven seconds later, its sheet says that the
   same drop lasted 10.1 s there.

## The rules

Time goes in ticks of a tenth of a second. Times are the moss's, which Hurry and Pause change, unless
they're said to be the viewer's. Each cell of the moss is wet, has a thin film, or is dry.

### A bear's life

- **Waking.** A sleeper wakes on the tick when it has been wet for its own delay without a break, and
  never sooner. A thin film or a dry tick starts its wait again. Waking costs 3 whole units of energy,
  and takes a second. Sleep costs nothing, and no sleeper ever dies or moves.
- **Eating.** A bear only gains energy by eating algae, a bead of one unit at a time, while it's
  active and wet. A hungry one eats unless its cell is bare. It turns toward food and steers around
  other bears, and never crawls out of the wet or off the moss.
- **Curling.** A bear that's out checks its film once a tick, and begins to curl if that's thin.
  Curling costs 2 units, and takes a second. No bear goes to sleep without the means to wake, so one
  with under 5 units is too weak to curl.
- **Dying.** A bear that's still out when its film dries is dead, which only befalls those that are
  too weak to curl. The only other death is of old age, after 70 active seconds. The first bears start
  with up to half of those behind them. No living bear is ever removed.
- **Eggs.** A bear in the wet that's full, with 22 units, lays an egg where it is and gives it 10. It
  can then still afford to curl. No bear is added in any other way, and no egg is laid while there are
  6,000. An egg is a sleeper with all of its delay to wait, and it hatches only once.
- **Inheriting.** An egg's delay is within 0.8 seconds of its parent's. Each step from 0.8 quicker to
  0.8 slower is about as likely, but delays stay between half a second and ten.
- **A short spell doesn't pay.** A bear whose film turns thin less than 4.5 seconds after it wakes
  curls up poorer than it was, counting any egg. However quick it is, a wet spell of 5.6 seconds or
  less leaves it no richer. Both leave out a bear that's too weak to curl, or has died of old age.

Nothing keeps the colony from dying out, and well-timed soaks and blots can kill every bear.

### Water and algae

- **Drying.** Watering changes nothing but the water. Every tick dries some, until there's none, and a
  wet film always turns thin before it dries. A pool runs between cells that touch, and loses nothing
  by running.
- **Drops add to the water that's there,** so a held dropper makes a pool that lasts. One drop from it
  is as shallow as a puff of mist, and soon passes in the sun. It reaches as far as a raindrop, though
  more of its rim is too thin to count as wet. The drops of Changeable, Teasing and Faithful are over
  three times as deep, and one of those makes a pool.
- **Mist** leaves a wider film, which soon passes too.
- **Algae** grow only in wet cells of the moss, by a bead a tick at most. Any other cell keeps what it
  has.
- **Energy** comes only from the algae's growth. It stays in the algae and the bears, until it's spent
  on waking and curling or lost with the dead.

### The tools

**Drip** and **Mist** water the moss. **Look** moves the magnifier anywhere, and picks out a bear. Any
tool can drag the glass by its rim or handle, and scrolling or pinching zooms it. Under the glass, a
ring closes around each sleeper as it waits. **Follow** keeps up with one bear, whose card gives its
delay, its reserves, what it's doing, and what its current or last waking earned.

**Hurry** runs time at five times its pace. **Pause** stops it. A new press that pours ends a pause,
and so does a blot, even of dry ground. Help lists the keys, of which the letters need a Latin layout.
Nothing is saved, so a reload brings back the first cushion.

The hand pours only during a press of the mouse, a pen, a finger or the key U. The 0.15 seconds in
these rules are the viewer's, even under Hurry.

- **A click or a tap of 0.15 seconds or less lets just one drop fall,** and so does one press of U.
  Held for longer, the dropper drips on every third tick.
- **U uses the tool in the middle of the glass.** It holds it there from its first repeat, however
  fast the keyboard repeats.
- **A press ends when it's let go,** when the page is hidden or loses the focus, when a context menu
  opens, or when the mouse that made it is seen with its button up. Coming back doesn't resume it.
  That goes for every tool, for carrying the glass and for a held U. Command or the Windows key also
  ends a held U, since a Mac wouldn't then say when it was let go.
- **A finger uses its tool once it has lifted or been alone for 0.15 seconds,** whether it moves or
  not. It then acts from where it landed, so a quick drag of the rim still carries the glass. A long
  press of a finger or a pen on the picture opens no menu.
- **A pinch uses no tool if its second finger lands within those 0.15 seconds.** It just zooms, or
  does nothing at all if one of the two misses the picture. A later finger on the picture ends the
  press, but by then the tool has been used.

### Habits

- **A habit waters the moss for you.** The page starts with Changeable, and None leaves it all to you.
  Choosing a habit starts its round again, even if it was chosen already.
- **Mine repeats what you poured by hand in the last minute,** with the same light drops and the same
  waits, even if that was on an earlier cushion. Under Hurry, that minute is 12 of your seconds. It
  records no timer's water and no blot.
- **Choosing Mine after pouring anything new replaces your old habit.** That loses your work, so the
  note under the habits says so while Mine is chosen. Choosing any other habit loses nothing.
- **If all that you've poured since you last chose Mine is over a minute old,** Mine plays your earlier
  habit, and a message says so, once. With nothing to repeat, Mine is refused and asks you to water by
  hand first, and the habit stays as it was.

### The notebook and the sheets

- **Each bear counts with its nearest crevice,** even on the open moss, so the notebook's six rows
  cover the whole colony. When no bear is alive, it says "The last bear is gone.", and every crevice
  reads "empty".
- **Choosing a crevice's row opens its sheet,** which has a line each for quick risers (delays up to 3
  seconds), the middling and the patient (over 6). It's brought up to date with the colony's numbers,
  every half second. A mean that rounds to 0.0 has no sign.
- **A waking lasts until the bear begins to curl or dies.** Its gain is the algae eaten, less what was
  paid to wake and curl, so an egg isn't a loss. It's counted once, when it ends, with whether the bear
  dried out. It goes on the line for that bear's delay, in the crevice nearest to where it woke.
- **A crevice's counts start afresh when its watering changes,** and its chart then gets a mark, even
  at 0:00. That's when Shelter is switched, a setting changes while it's on, or any habit is chosen
  while it's off. A Mine that's refused doesn't count, and nor does watering by hand or blotting. The
  last wet spell at the crevice's middle isn't one of its counts, and stays.
- **New cushion starts again with new bears,** and clears all counts, marks and last wet spells. It
  keeps the habit, and the shelters' switches and settings.
- **A crevice's ground is the moss that's nearest to it,** and none of the stone. It's outlined in
  white while its sheet is open, or in blue while it's sheltered. Where the magnifier hides an open
  sheet's outline, that's dashed across the glass each time that its row is chosen. The dashes fade
  within three of the viewer's seconds, even during a pause. So the glass may hide all of an outline,
  as it does Sunny Nick's, until it's moved.
- **On a phone, the moss stays at the top of the screen while a sheet is open.** A followed bear's card
  is then one line over it, with its delay and what it's doing. From 360 by 640 up, the tools and all
  of the sheet are in view too.

### Shelter

- **A sheet's Shelter switch keeps every habit's water off its ground,** even Mine's, and gives its row
  an umbrella. The rest of the same drop or mist still lands outside, and the viewer's hand still
  waters that ground.
- **Pools run in under a shelter,** so rain outside wakes bears along its edge, and the sheet counts
  them.
- **Two timers water all of a sheltered ground, and nothing else,** under any habit. Spritz is off, or
  comes every 5 to 60 seconds and tops the film up to the depth of Teasing's spritz. Soak is off, or
  comes every 20 to 180 seconds, from one start to the next, and keeps the film at the depth of mist
  for 1 to 20. They start with Spritz off and Soak every 30, lasting 5.
- **Switching Shelter or changing a setting** neither pours nor removes water. It ends any soak there,
  and both timers begin a full wait, as they do on a new cushion.

### Blot

- **A sheet's Blot button takes the water off all of its ground,** however deep it is, sheltered or
  not. It takes none from anywhere else, and never adds any. The key B does the same, and does nothing
  while no sheet is open.
- **It leaves a thin film for one tick,** and the ground is dry on the second. So the bears that are
  out have their warning, though they don't notice it if more water lands before that tick.
- **The wet spell ends at the press,** for the sheet and for every sleeper on that ground, even if more
  water comes before the next tick.
- **The water is seen to go** as beads that shrink away in half a second, and the rings and clouds over
  that ground go with it. The leaves then brown at their usual pace.
- **Later water wets the ground again,** whether it's poured or runs in. So a pool that lies across the
  border wets that edge, and drains faster for it, which can nearly halve its spell next door.
- **It ends a soak that's under way there,** which is whenever the sheet says "Soaking", and both timers
  then begin a full wait. Otherwise they keep their time.

## Who inherits each crevice

The founders' mean delay is about 5.25 seconds everywhere. Under a steady habit, it settles within
half an hour. These are its averages in seconds over the half hour after that:

| Habit      | Sunny Nick | The Scratch | Dry Furrow | Middle Seam | Shady Fold | The Well |
|------------|-----------:|------------:|-----------:|------------:|-----------:|---------:|
| Changeable |        6.9 |         6.4 |        5.9 |         6.3 |        2.3 |      2.8 |
| Teasing    |        5.0 |         5.4 |        5.6 |         5.8 |        7.2 |      7.2 |
| Faithful   |        1.3 |         2.0 |        2.5 |         2.7 |        5.3 |      4.7 |

Changeable gives the two deep crevices to quick risers and the rest to patient sleepers, within ten
minutes. Teasing favors patience everywhere for the first five minutes, but that only lasts in the two
deep ones. Faithful gives the four shallow crevices to quick risers, most of all where it dries
soonest, while the deep ones drift by about a second either way.

## What's proved

These are proved of the cushion, however it's watered or blotted:

- Every bear keeps to the rules of a bear's life, apart from what the next list says of feeding and
  breeding. Only tests check how bears steer, how old the first ones are, and where an egg's delay
  falls within its 0.8 seconds.
- Watering changes only the water, some dries in every tick, and a wet film turns thin first.
- Algae grow only in the wet and keep elsewhere, and no energy goes missing. It's only tested that they
  do grow, that they keep off the stone, and that new energy has no other source.
- Each bear is counted in the cell that's under it, and has an id that no other is ever given.
- Each waking is counted as the rules say, and nothing else is. Its gain is the bear's change in
  energy, plus 10 for each egg, and it has paid 5 if it ends in curling, and otherwise 3.

These are proved of single steps. That the page takes each step when it should is only tested:

- Foraging feeds a hungry bear in the wet unless its cell is bare, and breeding gives every full one
  an egg while there's room. That each mouthful uses up a bead of that cell is only tested.
- No water is lost as it runs. That it runs only between cells that touch is only tested.
- The census has the right numbers asleep and awake, and the right sum of their delays, in the whole
  colony and in each crevice. Starting a crevice's counts afresh empties its three lines, and changes
  nothing else on the cushion.
- None of a habit's water lands on sheltered ground. The timers pour only while it's sheltered, top up
  just that ground, and come at just the times that their settings give. Setting a shelter starts its
  timers again, and changes no water and no other shelter.
- At the press, a blot leaves none of its own ground wet, starts its sleepers' waits again, and restarts
  its timers just when a soak is under way. It adds no water, and changes nothing else. The ground is
  dry in two ticks if nothing is poured and there's no pool anywhere else, so that doesn't cover a blot
  during rain or just after it.
- Mine is refused just when the viewer is left with no habit of their own, and the old one then plays
  on. Choosing another habit loses none of the viewer's watering. What Mine repeats is only tested.
- The dropper lets one light drop fall when it's pressed, and no more until the press counts as a hold.
  Then it drips on every third tick. Once the hand has been told to let go, it pours nothing and
  doesn't carry the glass until its next press.

The proofs are about hand.stet and the files in rules/, and about calls that return. They say nothing
of the clock, the other tools, what the habits pour, the page or the picture, or of how random numbers
fall. They take the rules' figures, the depths that count as wet and thin, and the map of the cushion
from the code, so only tests check those. Indexes and sums that the compiler can't show to be safe are
checked as the page runs, and so are the ranges of the types.

## What's only tested

Every other rule is only tested. The tests run the page in Chromium, press it with a mouse, fingers
and keys, and read back the notebook, the sheets and the card. They draw the picture on a software GPU
and look for the moss, the water, the bears and the outlines, and they try the layout in five narrow
windows and several wide ones. They also take the steps of the example above, and find the following.

- Each habit is run for an hour from two seeds, and each average is within 0.4 seconds of the table,
  or 0.8 for the two that drift. Its first five minutes end with exactly the recorded figures.
- On three fresh cushions, a puff of mist in the three sunniest crevices pays no bear and costs nearly
  all that wake, while the patient sleep through it. In the two deep ones it pays quick risers and
  costs the patient, on average. One drop in The Well pays some quick risers and costs the patient.
  Two seconds of the dropper pay quick risers even in Sunny Nick, and eight pay the patient too, but
  quick risers best.
- One drop on dry moss in the middle of one of the three sunniest crevices, give or take two cells,
  keeps nothing wet for over 5.6 seconds. That's a short spell, so no bear gains by it and lives.
- On three fresh cushions, a spritz costs quick risers and a soak pays them. Two shelters can make the
  usual winners change places, and Help's experiment works.
- In a crowded crevice, about a third of the bears that are out still overlap another bear or an egg.
- The followed bear's card keeps clear of its bear, and a bear stretches and curls with no jump
  between ticks.

Losing the focus while still in view, and a long press's menu, were only tried by hand, in imitation.
Pinching and tapping haven't been tried on a real phone, and the frame rate on a real GPU hasn't been
measured.

## The code

It's all in site/src.

- **rules/** has the world with no page in it. Start with life.stet, which is one bear's life, and
  cushion.stet, which takes one tick of everything.
- **world.stet** runs the rules in real time, with the viewer's hand and the magnifier.
- **draw/** has the shaders, starting from scene.stet. There are no images, since each shape is cut out
  of a quad. The cushion is drawn twice, once whole and once for the magnifier.
- **page/** has the presses, the controls, the notebook and the sheet. They use Stet's look, icons,
  dialog, toasts, shortcuts, extra/data_table and extra/gestures.
- **helpers/** has what the tests share, and looking.tests there says why so many ask for twelve
  minutes. Each subject's tests are in the file that's named for it, and the picture's are in app.tests.

Some of Stet's parts were left. dialog's Sheet is modal, where a crevice's sheet has to leave the
moss, the tools and the habits within reach. extra/zoomable pans a whole picture by dragging, where
here a drag waters it and only the glass zooms. extra/data_table draws a sheet's lines, but would
give sorting and search to the six crevices, which are a fixed row of buttons with a chart in each.
Tooltips would only repeat the buttons' own labels.
