# Waking the Moss

A brown cushion of moss lies under a magnifier, with thousands of dried water bears curled up in it.
Water turns the leaves green in seconds, and each bear then waits out its own inherited delay before
it wakes and crawls after algae. Waking for a splash that passes costs more than it earns, so within
a few minutes of steady habits, orange quick risers take over some crevices and blue patient
sleepers take over others.

    stet run     # serves it at http://127.0.0.1:8080, for a browser that has WebGPU
    stet test    # runs the tests, which need Chromium
    stet prove   # proves the claims

## What you can do

- **Drip** to make a pool that lasts, or **mist** for a wide film that soon dries in the sun.
- **Drag the magnifier** by its rim or handle, and scroll or pinch to zoom. Under the glass, a ring
  closes around each sleeper as it soaks. **Look** moves the glass anywhere, and picks out a bear.
- **Follow** one bear, and read its delay, its reserves and what it's doing.
- **Choose a habit** that waters for you. The page starts with Changeable. **Mine** repeats your own
  watering of the last minute, with the same waits, and **None** leaves it all to you.
- **Hurry** time to five times its pace, and watch in the notebook who inherits each crevice.

Help lists the keys. Nothing is saved, so a reload brings back the first cushion.

## The rules

Time goes in ticks of a tenth of a second. Each cell of the moss is wet, has a thin film, or is dry.

These are **proved**, however the moss is watered:

- A sleeper wakes on the tick when it has been wet for its own delay without a break, and never
  sooner. A thin film or a dry tick starts its wait again.
- Waking costs 3 whole units of energy, and curling costs 2. Dormancy costs nothing, and no sleeper
  ever dies, moves or is left with too little to wake.
- A bear has to begin curling while its film is thin, and dies if it's still out when that dries.
  It curls just when it can pay for that and still afford to wake again.
- A wet film always turns thin before it dries, and no bear crawls out of the wet. So the only bears
  that ever dry out are those that were too weak to curl.
- An egg's 10 units come out of its parent's reserves, and the parent can still afford to curl. The
  egg's delay is within 0.8 seconds of the parent's, and it starts as a sleeper.
- The energy in the bears and the algae, with what has been spent on waking and curling and lost
  with the dead, always equals what there was at the start plus what the algae have grown.
- There are never more than 6,000 bears. Water that runs between cells is conserved, and a tick
  never adds any.

These are **only tested**:

- A passing splash costs a quick riser more than it earns, and a long soak pays it best.
- Who inherits each crevice, which the next section describes.
- Algae grow only on wet moss. Bears turn toward them, steer around each other, stay on the moss,
  and die of old age after 70 active seconds. The proofs go by the cell that a bear is counted in,
  and it's only tested that this is the cell under it.
- Where drops and mist land, how long they last, and that the leaves green within seconds.
- The picture and the page. Tests draw it on a software GPU and look for the moss, the stone, the
  capsules, water, mist, sleepers, their rings, woken bears, eggs, the dead, algae and the magnifier.
  They also read the notebook and the followed bear's card.

Nothing keeps the colony from dying out, and **New cushion** starts again. The frame rate on a real
GPU hasn't been measured.

## Who inherits each crevice

The founders' mean delay is about 5.25 seconds everywhere. Under a steady habit, it settles within
half an hour. These are its averages in seconds over the half hour after that:

| Habit      | Sunny Nick | The Scratch | Dry Furrow | Middle Seam | Shady Fold | The Well |
|------------|-----------:|------------:|-----------:|------------:|-----------:|---------:|
| Changeable |        6.9 |         6.4 |        5.9 |         6.3 |        2.3 |      2.8 |
| Teasing    |        5.0 |         5.4 |        5.6 |         5.8 |        7.2 |      7.2 |
| Faithful   |        1.3 |         2.0 |        2.5 |         2.7 |        5.3 |      4.7 |

- **Changeable** gives the two deep crevices to quick risers and the rest to patient sleepers, within
  ten minutes, and they keep them.
- **Teasing** favors patience everywhere for the first five minutes, but that only lasts in the two
  deep crevices. The others fall back to about where they began, and Sunny Nick to just below.
- **Faithful** gives the four shallow crevices to quick risers, most of all where it dries soonest.
  The two deep ones favor neither kind, and drift by up to a second either way.

All of this is only tested. Each habit is run for an hour from two seeds, and each average has to be
within 0.4 seconds of the table, or 0.8 for the two that drift.

## The code

It's all in site/src.

- **rules/** has the world with no page in it. Start with life.stet, which is one bear's life, and
  cushion.stet, which takes one tick of everything.
- **world.stet** runs the rules in real time, with the viewer's hand and the magnifier.
- **draw/** has the shaders, starting from scene.stet. There are no images: each shape is cut out of
  a quad. The cushion is drawn twice, once whole and once for the magnifier.
- **page/** has the controls and the notebook, which use Stet's look, icons, dialog, toasts,
  shortcuts and extra/gestures.

Three of Stet's parts were left. extra/zoomable pans a whole picture by dragging, where here a drag
waters it and only the glass zooms. extra/data_table would give sorting and search to the six
crevices, which are a fixed row of buttons with a chart in each. Tooltips would only repeat the
buttons' own labels.
