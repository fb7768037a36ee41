# A Nursery in Every Leaf

In this small browser game, bromeliads on a rainforest branch hold spoonfuls of rain, and poison
frogs raise one tadpole in each. You move and tilt the plants, so that water trickles from pool to
pool and each mother has pools that she likes, close enough together to feed them all in time. Her
froglets come back to raise their own. Ten goals lead from the first trickle to frogs of four
colors, and a dry season in which none is lost.

## Start it, and meet the first goal

You need Stet, and Node 22.15 or later. Run this from the project's top folder, and open
http://127.0.0.1:8080.

    stet run --watch

The first goal is "Link three pools". Pool A already spills into pool B, and B is selected.

1. Press E three times. The side panel now says that B leans "15° right", and spills to "pool C".
2. The page says "Done: Link three pools", and the next goal is "House three tadpoles".

You can also drag a plant's round handle to tilt it, and drag the plant itself to move it. The side
panel can do both, and `?` lists the keys. The game is saved in the browser.

## What is proved, and what is only tested

The proofs cover the game's rules: one tick of the clock, and each change that a player can make, on
any branch. They include where every drop goes, how a mother chooses pools and orders her rounds,
and what her froglets inherit.

The page is only tested. That covers what it draws and says, how fast it plays, that it never stops
with an error, and that each button, key or drag asks for the right change and does nothing else.
The goals, the journal, saving and most of the game's figures, such as a frog's pace, an egg's worth
or how much a plant holds, are only tested too. Stet's pages are experimental, and this one has been
tried only in Chromium, with emulated touch. The sound is tested to play without errors and to stop
when time does, but nobody has listened to it.

## The rules

The owner's decisions are marked in **bold**.

### Water and weather

These are proved.
- The rain that has fallen always equals what's held, on its way down, spilled and evaporated. A
  player can't make or destroy water, and no pool holds more than it can.
- Water falls straight down, into the first pool in its way. The pool keeps what fits, and the rest
  leaves by its spout, below its rim. Water is spilled only when it falls out of the picture.

These are only tested, as are how fast pools dry and where a plant's mouth and spout are.
- The rain matches the forecast, and overflow ends up where the dashed line says.
- Outside the dry season the weather repeats every six days. Nothing in the rules is random.
- "Passing down" counts all the water in the air, including rain that hasn't landed yet. The faint
  rain in the distance is scenery, and isn't counted.
- Time stops while the help or the notebook is open, or the tab is hidden.

### Plants

These are proved.
- Plants are never crowded, taken away, or swapped for another kind with a tadpole in them.
- Moving a plant changes only where it stands, and it lands just where it's put if there's room.
  Tilting or swapping one changes only that, and pours what no longer fits into the air.
- Nothing that's done to a plant, including planting it, directly changes another plant, a frog or a
  tadpole.
- There are three pups to begin with, and every froglet earns one more, until the plants and pups
  come to sixteen. Each new plant uses up a pup, and nothing else does.

It's only tested that a place is found for each pup, where a plant lands if its place is taken, and
that the up and down arrows take a plant past any limb that has no room for it.

### Choosing a pool

These are proved.
- A mother likes any pool within 8 mm of her ideal depth and 2.2 m of her ideal height. She can
  judge both from afar.
- She learns who's in a pool only by going there and looking, and no tadpole in any other pool
  changes what she does. She always notes what she finds. She remembers her own tadpole until she
  next looks, and another's for a minute.
- She sets out with a new tadpole whenever she's ready and there's a pool that she likes and doesn't
  remember as occupied. Of those, she picks the closest to her taste.
- She leaves the tadpole if the pool is vacant and she still likes it, and otherwise keeps it. So
  she never puts one in an occupied pool, even unknowingly, or displaces another.
- **Each tadpole gets a first egg.** If she has a pool for it, she carries it there before she feeds
  the rest, however hungry they were. She lays an ordinary egg as she leaves it, in the same stop,
  which takes its hunger from 30% to 0%, and she notes the 30%. A tadpole that she can't leave gets
  no egg, and nor does another's that she finds there. Either way, she goes on to feed the rest.

It's only tested how depth is weighed against height in "closest", and how high a plant is.

### Rounds and tadpoles

These are proved.
- Every tadpole's mother is on the branch and remembers it. A new round has each tadpole that she
  remembers, once. She takes its stops in turn, feeds each tadpole of hers that she finds, and never
  breaks the round off.
- Her round is sorted by the hunger that she last found on arriving, before she laid the egg. The
  hungriest comes first, and in a tie, the one that has waited longer.
- On each tick she pauses, acts where she has arrived, or makes one hop of at most her pace, which
  brings her closer. She keeps to the limbs, the trunk and the liana, and stops for a set time at
  each pool and at home.
- A tadpole's hunger rises on every tick, and only its mother's visit lowers it. Hunger and shallow
  water slow its growth. It stays in its pool until it's grown, starves or dries out.

These are only tested.
- Her way is the shortest, and her panel estimates how long her round takes.
- **A scattered nursery grows more slowly, and can starve,** in spite of the first egg. She doesn't
  always come in time, even if the player moves nothing.
- Her panel warns while her round is longer than an egg lasts, or a tadpole of hers would starve in
  the next 15 seconds if the pools stayed as they are.

### Froglets and homes

These are proved.
- Each froglet is recorded once, as her own mother's daughter, with exactly her mother's taste in
  depth and height. That record never changes, and it's the taste that she chooses pools by.
- **Every froglet keeps her turn,** and none is sent away. Frogs come to the branch in order, as
  soon as the next is ready and one of the four homes is free.
- **A mother with no pool doesn't make way.** She retires only when she has a daughter, and no
  tadpoles left to house or to feed. So if all four are stuck, nobody else comes, and finding her a
  pool is the player's puzzle.

These are only tested.
- When a frog is waiting, a home does come free in the end, if a mother can finish a brood.
- Three strangers with tastes of their own join the queue after the first, fourth and eighth
  froglets.

**The wait keeps growing** on a thriving branch, where frogs are born faster than homes come free.
That's a limit of the game.

### The dry season

These are proved.
- The dry season is days 19 to 24, and comes again every 18 days. Mist is forecast for those days
  and no others, and a pool's rate of drying in mist is twice its rate in rain.
- A season's tally starts from nothing on its first tick, and counts once each froglet that leaves
  her pool and each tadpole that starves or dries out. It's listed once, as the season ends, and
  never changes after that. Nothing is counted between seasons, or in a season that had begun in a
  save from before there were seasons.
- The best season has the most froglets, then the fewest lost, and then is the earliest.

These are only tested.
- Mist is one drop a tick for a day's first 120 ticks, with the usual strays.
- A season has begun once its first tick is played, so an old save made at tick 16,200 is counted.
- The goals of eight and twelve are judged as a season ends, if it was counted.
- A tally outlasts a reload. The page shows the current one, and the notebook lists each finished
  season. The journal dates a season's end to its last day, and says so if it wasn't counted.

### Wicks

A moss wick shares out scarce water. It's free, and is hung or taken off from the pool's panel or
with W. Mothers know nothing of wicks.

These are proved.
- When it's time to draw, each wick that isn't resting takes exactly one drop, in letter order. The
  drop leaves by the spout, like any overflow.
- A wick rests while a tadpole lives in its pool, that pool is dry, the dashed line ends on the
  ground, or the pool where it ends is less than 2 mm short of full. Water that's still on its way
  there doesn't count. So a pool with a tadpole, like one with no wick, loses no more in a tick than
  evaporates.
- Hanging a wick or taking it off changes nothing else about any plant, and it stays on a plant
  that's moved, tilted or swapped.

It's only tested that wicks draw on every tenth tick, after evaporation, and that the panel gives
the first of the reasons to rest.

### Undo

The button by the picture names your latest change. A click on it, Z or Ctrl+Z (⌘Z on a Mac) takes
that back, and always selects its plant. A change is a move, a tilt, a swap of kind, or a wick hung
or taken off. There's no redo.

These are proved.
- Undo takes the latest change from a list of the last twenty, and leaves the rest in order. It
  never alters the clock, a frog, a tadpole, the goals that have been met, the seasons' record or
  any other plant.
- The plant gets its old place if there's room, its old kind if it has no tadpole, and its old tilt
  or wick in any case. Nothing else about it changes, but for water that no longer fits.

These are only tested, as is that the list has each change with the right old setting.
- **Undo doesn't swap a plant that has a tadpole,** and puts a plant whose old place is taken as
  close as there's room on that limb, or leaves it if there's none. Either way it says why, and that
  change is used up, so that those before it can still be reached.
- **Poured water stays poured.** Neither Undo nor calling off a drag gives it back.
- One drag of a plant, its handle or the slider is one change, and so is one press of a key or a
  button, however long it's held. Keys that are pressed during a drag are counted with it. Each
  place, tilt, kind or wick that's different at the end is one change, in the order that they were
  first touched, and the others don't count.
- On an upright phone, the button is under the picture and stays in view with it.
- Planting a pup isn't undone, and what came before it still can be.
- Undo works in play or paused, but not during a drag or while a dialog is open. Holding Z, or Enter
  on the button, undoes only one change.
- Changes don't expire, but they aren't saved. Reloading, Start over and following another window
  forget them. To another window, an undo is a change to a plant.

### Saves and windows

These are proved.
- Start over goes ahead only after a yes, and a save that goes missing isn't taken for a new branch.
- Play never leads to a branch that makes no sense, such as one whose water doesn't add up or whose
  tadpole is orphaned.

These are only tested.
- A save reads back the same, and nothing but Start over wipes your branch.
- **A save that can't be read isn't offered back,** nor is one that's found to make no sense as it's
  read. The page says so, and starts a new branch. The text is kept in storage as "branch.unread".
- Saves from older releases still load. One from before there were seasons keeps its goals, and has
  no wicks and an empty record. **A tadpole in an old save keeps the hunger that it was saved
  with.**
- If a save fails, or the site's storage is cleared, the game plays on and is saved again.
- If two windows are open, pressing play, choosing a speed or changing a plant in one makes the
  other pause and follow. That can set the clock back by up to two seconds of play, but never undoes
  or saves over what the player did.
- A tab that was asleep takes up the newer save when it wakes, though it drops any change to a plant
  that's made in the second before it notices.

**A new tab may pause for one that's hidden.** Pressing play is enough.

### Touch, the keys and the screen

These are only tested.
- Where a handle and a cup overlap, a press inside the handle's drawn circle takes the handle.
  Outside that circle, a press on another plant's cup takes that plant. Anywhere else, the handle
  can be grabbed from a little way off, and from further on a small screen.
- A drag changes only the plant that you took hold of. If another is selected during a drag of the
  slider, that drag does nothing while it is.
- Scrolling never changes a plant. A finger on the slider tilts once it has gone 16 pixels along it,
  or when it's lifted from a tap. One that stops the page from coasting isn't a tap. A plant that's
  held while the page scrolls stays put until the pointer next moves.
- The help's letters and `?` work whichever control you used last, unless a dialog or the list of
  kinds is open. While that list is closed, the arrows pick from it and letters don't.
- **While the slider or the list of kinds has the focus, Page Down, Home and End work that control
  and don't scroll.**
- The whole picture comes back by itself after the browser's graphics restart, in play or paused.
- No part of the header covers another, and the title shrinks to fit a narrow window. On the
  narrowest phones, the forecast has no icons.

## Known limits

- On a small phone held sideways, such as 568 by 320, Undo can cover a handle on the top limb.
- Holding P flips between pause and play.
- In a narrow window, Shift+Tab can reach controls that are hidden under the picture.
- On a touch tablet about 900 to 1,100 pixels wide, a toast can overlap Undo.

## The code

    stet test           # runs the tests, which need Chromium. --scripts adds the one in test/
    stet prove          # proves the claims
    stet release        # writes the site to site/dist

The code is in site/src.
- rules/ is the game and its claims, with no vars or views. Its conduct.stet, colony_rules.stet and
  garden_rules.stet say what a tick may do, and only the proofs use them. Keep them apart from the
  code that they check. A new claim on a saved type has to be true of the games that people already
  have, or those won't load.
- game.stet holds the state, and each move, tilt, swap or wick goes through its `set`. The player's
  input comes by dragging.stet, slider.stet and keys.stet, and hand.stet knows when any of those is
  held.
- draw/ paints the game, and views/ has the panels. Paint any new canvas by views/painting.stet, so
  that it outlasts a graphics restart.
- Tests are beside the code that they're about. What they share is in helpers.tests,
  rules/playing.tests and rules/gardener.tests, and three old saves are in rules/saves.tests.

The page uses Stet's look, icons, dialog, toasts, tabs, tooltips, shortcuts and data_table. It
leaves extra/zoomable and extra/gestures, since a drag here moves a plant and not the picture, and
the side panel has a close-up in place of zooming. It leaves extra/undo, which swaps in whole
earlier copies of a value and can't show its next step, since here time goes on and the button names
that.
