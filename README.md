# A Nursery in Every Leaf

A small game on a canvas. Bromeliads on a rainforest branch hold spoonfuls of rain, and poison frogs
raise one tadpole in each. You arrange the plants, and the frogs do the rest.

- **Drag a plant** to move it, and **drag its round handle** to tilt it, so that its overflow
  trickles into the next. The side panel and the keyboard can do the same, and `?` lists the keys.
- **Give each mother pools that she likes,** at the right depth and height, and close enough
  together that she can feed them all in time.
- **Each froglet** earns you a plant, and comes back to raise her own. Ten goals lead you from the
  first trickle to frogs of four colors, and a dry season in which none is lost.
- **Hang moss wicks** to share out the water in the dry season, and try to beat your best tally.
- **Undo a slip** with the button by the picture, or with Z or Ctrl+Z (⌘Z on a Mac).

The game is saved in the browser. It's written in Stet, whose pages are experimental, and has been
tried only in Chromium.

    stet run --watch    # serves it at http://127.0.0.1:8080, and needs Node 22.15 or later
    stet test           # runs the tests, which need Chromium. --scripts adds the one in test/
    stet prove          # proves the claims
    stet release        # writes the site to site/dist

## Touch, the keys and the screen

These rules are only tested, in Chromium, with its emulated touch.

- **Where a handle and a cup overlap,** a press inside the handle's drawn circle takes the handle.
  Outside that circle, a press on another plant's cup takes that plant. Anywhere else, the handle can
  be grabbed from a little way off, and from further on a small screen.
- **Scrolling never changes a plant.** A finger on the slider tilts once it has gone 16 pixels along
  it, or when it's lifted from a tap. One that stops the page from coasting isn't a tap. A plant
  that's held while the page scrolls stays put until the pointer next moves.
- **A drag changes only the plant that you took hold of.** If another is selected during a drag of
  the slider, that drag does nothing while it is.
- **The help's letters and `?` work whichever control you used last,** unless a dialog or the list of
  kinds is open. While that list is closed, the arrows pick from it and letters don't.
- **Page Down, Home and End** work the slider or the list of kinds while it has the focus, and don't
  scroll.
- **The whole picture comes back by itself** after the browser's graphics restart, in play or paused.
- **No part of the header covers another.** The title shrinks to fit a narrow window.

## Seasons and wicks

- **The dry season** is days 19 to 24, and comes again every 18 days. Its weather is mist: one drop a
  tick for a day's first 120 ticks, with the usual strays. Pools dry twice as fast as on a rainy day.
- **A wick** is free, and is hung or taken off from the pool's panel or with W. It stays on a plant
  that's moved, tilted or swapped. On every tenth tick, after evaporation and in letter order, each
  draws one drop, which leaves by the spout like any overflow. Mothers know nothing of wicks.
- **A wick rests** while a tadpole lives in its pool, that pool is dry, the dashed line ends on the
  ground, or the pool where it ends is less than 2 mm short of full. The panel gives the first reason.
- **A season's tally** is the froglets that leave their pools in its days, and the tadpoles that starve
  or dry out then. The notebook lists each finished season. The best has the most froglets, then the
  fewest lost, and then is the earliest. The goals of eight and twelve are judged as a season ends.
- **A save from before there were seasons** keeps its goals, and has no wicks and an empty record. If
  its season had begun, that one isn't counted and meets no goal.

## Undo

- **A change** is a move, a tilt, a swap of kind, or a wick hung or taken off. Undo takes back the
  latest and selects its plant, as far as the last twenty. The button names it. There's no redo.
- **One drag** of a plant, its handle or the slider is one change, and so is one press of a key or a
  button, however long it's held. One that leaves place, tilt, kind and wick as they were doesn't
  count. Planting a pup isn't undone, and what came before it still can be.
- **It works in play or paused,** but not during a drag or while a dialog is open. Changes don't
  expire, but they aren't saved: reloading, Start over and following another window forget them. To
  another window, an undo is a change to a plant.

Undo can't always put a plant back just as it was. "What the owner has decided" says when.

## The rules that it keeps

The proofs cover the game's rules: one tick of the clock, and each change that a player can make, on
any branch. These things are only tested, for all of the rules below:

- That each button, key or drag, including Undo, asks for the right change and does nothing else.
- What the page draws and says, how fast it plays, and that it never stops with an error.
- Most of the game's figures, such as a frog's pace, an egg's worth or how much a plant can hold.

**Every drop is counted once** (rules/garden.stet, rules/garden_rules.stet).
- Proved: the rain that has fallen always equals what's held, on its way down, spilled and
  evaporated, whatever the player or the weather does. No pool holds more than it can.
- Proved: water falls straight down, into the first pool in its way. The pool keeps what fits, and the
  rest leaves by its spout, below its rim. Water is spilled only when it falls out of the picture.
- Proved: a player can't make or destroy water. What's poured out of a pool goes into the air.
- Only tested: that the rain matches the forecast, how fast pools dry, where a plant's mouth and
  spout are, and that overflow ends up where the dashed line says.

**A wick never takes a drop from a pool with a tadpole in it** (rules/wicks.stet, rules/weather.stet).
- Proved: in a tick, a pool that has a tadpole, or has no wick, loses no more than evaporates.
- Proved: when it's time to draw, each wick takes exactly one drop, in letter order, unless it has one
  of the four reasons to rest. What's drawn leaves by the spout.
- Proved: hanging a wick or taking it off changes nothing else about any plant.
- Only tested: that wicks draw on every tenth tick, after evaporation, and which reason the panel
  gives.

**A season counts each froglet and each loss once** (rules/record.stet).
- Proved: mist is forecast for days 19 to 24, again every 18 days, and on no other day. A pool's rate
  of drying in mist is twice its rate in rain.
- Proved: a tally starts from nothing on a season's first tick, and each tick adds exactly the froglets
  and losses of that tick. It's listed once, as the season ends, and never changes after that.
  Nothing is counted between seasons, or in a season that an old save had already begun.
- Proved: no season on record beats the one that's picked as best.
- Only tested: that a tally is the same after a reload, and that the page shows the right one.

**A mother never knowingly puts a second tadpole in a pool** (rules/mother.stet, rules/conduct.stet).
- Proved: she never sets out to leave a tadpole in a pool that she remembers as occupied. Nor does
  she put one in an occupied pool unknowingly, or displace another. If she can't leave one, she keeps
  it and goes on to feed the rest.
- Proved: she learns who's in a pool only by going there and looking, and no tadpole in any other
  pool changes what she does. She always notes what she finds. She remembers her own tadpole until
  she next looks, and another's for a minute.
- Proved: when she's ready to set out, she takes a tadpole whenever there's a pool that she likes and
  doesn't remember as occupied, and she picks the closest to her taste. She leaves it if the pool
  is vacant and she still likes it, and not otherwise. She likes any pool within 8 mm of her ideal
  depth and 2.2 m of her ideal height.
- Only tested: how depth is weighed against height in "closest", and how high a plant is.

**She orders her rounds by the hunger that she last observed** (rules/memory.stet, rules/colony.stet).
- Proved: her round is always sorted by that hunger, hungriest first, and then by who has waited
  longest. She remembers exactly the hunger that she found.
- Proved: every tadpole's mother is on the branch and remembers it. A new round has each tadpole that
  she remembers, once. She takes its stops in turn, feeds each tadpole of hers that she finds, and
  never breaks the round off.
- She doesn't always come in time, even if the player moves nothing. Her panel has a warning while
  her round is longer than an egg lasts, or a tadpole of hers would starve in the next 15 seconds if
  the pools stayed as they are. That's only tested.

**Scattered nurseries cost her time** (rules/tree.stet, rules/nursery.stet).
- Proved: on each tick she pauses, acts where she has arrived, or makes one hop of at most her pace,
  which brings her closer. She keeps to the limbs, the trunk and the liana, and stops for a set time
  at each pool and at home.
- Proved: she leaves each tadpole with a first egg and no hunger, and notes that it was 30% hungry.
- Proved: a tadpole's hunger rises on every tick, and only its mother's visit lowers it. Hunger and
  shallow water slow its growth. It stays in its pool until it's grown, starves or dries out.
- Only tested: that her way is the shortest, and the estimate of a round's length.

**Froglets inherit their mother's preferences, and come back** (rules/family.stet,
rules/colony_rules.stet).
- Proved: each froglet is recorded once, as her own mother's daughter, with exactly her mother's
  taste in depth and height. That record never changes, and it's the taste that she chooses pools by.
- Proved: frogs come to the branch in order, with none skipped, as soon as the next is ready and one
  of the four homes is free. A mother retires only when she has a daughter and no tadpoles left.
- Only tested: that a home does come free in the end, which takes a mother who can finish a brood,
  and when the three strangers come and what they like.

**Undo changes only the plant that it names** (rules/history.stet).
- Proved: taking back a change never alters the clock, a frog, a tadpole, the goals that have been
  met, the record or any other plant.
- Proved: Undo takes the latest change from a list of the last twenty, and leaves the rest in order.
  The plant gets its old place if there's room, its old kind if it has no tadpole, and its old tilt
  or wick in any case. Nothing else about it changes, but for water that no longer fits.
- Only tested: that the list has each of your changes, with the plant's right old setting, and one
  for each drag or press; when the list is forgotten; and that Undo does nothing during a drag or a
  dialog.

**A branch isn't lost or spoiled** (rules/world.stet, app.stet).
- Proved: plants are never crowded, taken away, planted unearned, or swapped with a tadpole in them.
  Nothing that a player does to a plant directly changes a frog or a tadpole.
- Proved: moving a plant changes only where it stands, and it lands just where it's put if there's
  room. Tilting or swapping one changes only that, and pours out what no longer fits. None of these,
  nor planting, changes any other plant.
- Proved: there are three pups to begin with, and every froglet earns one more, until the plants and
  pups come to sixteen. A pup is used up only by being planted.
- Proved: Start over goes ahead only after a yes, and a save that goes missing isn't taken for a new
  branch. It's only tested that nothing else wipes your branch.
- Checked as a save is read: that it makes sense, as in that the water adds up and no tadpole is
  orphaned. A save that fails is set aside. It's proved that play never leads to such a branch.
- Only tested: that a save reads back the same, including three from older releases, that one
  which failed or was erased is made again, that the window in which play was last pressed is the one
  that plays, and that no window saves over what the player did in another.
- Only tested: that a place is found for each pup, and where a plant lands if it's moved, or put back
  by Undo, to a place that's taken.

The goals and what the journal says are only tested. Page tests cover dragging, the keys, the figures
in the panels, parts of the picture, saving and two tabs. The script in test/ restarts Chromium's
graphics under the built page. The sound is only tested to play without errors and to stop when time
does, and nobody has listened to it.

## What the owner has decided

- **Each tadpole gets a first egg.** A mother with a pool for a new tadpole carries it there before
  she feeds the rest, however hungry they were. She lays an ordinary egg for it as she leaves it, in
  the same stop, which takes its hunger from 30% to 0%. She notes the 30%. A tadpole that she can't
  leave gets no egg, and nor does another's that she finds there. One in an old save keeps the hunger
  that it was saved with. A scattered nursery still grows more slowly, and can still starve.
- **Every froglet keeps her turn,** and none is sent away. That's a limit of the game: there are
  four homes, and on a thriving branch frogs are born faster than homes come free, so the wait keeps
  growing.
- **A mother with no pool doesn't make way.** She keeps her home until she has housed her whole
  clutch, so if all four are stuck, nobody else comes. Finding her a pool is the player's puzzle.
- **A save that can't be read isn't offered back.** The page says so, and starts a new branch. The
  text is kept in storage as "branch.unread".
- **Poured water stays poured.** Neither Undo nor calling off a drag gives it back. A plant keeps what
  it holds now, and pours out what no longer fits.
- **Undo doesn't swap a plant that has a tadpole,** and puts a plant whose old place is taken as close
  as there's room on that limb, or leaves it if there's none. Either way it selects the plant and says
  why, and that change is used up, so that those before it can still be reached.
- **A new tab may pause for one that's hidden.** Pressing play is enough.

## Where the brief was silent

- A mother can judge a pool's depth and height from afar, but has to go and look to learn whether
  another's tadpole is in it. She remembers that for a minute, and may then look again.
- The hunger that she observes is what she finds on arriving, before she lays the egg. In a tie,
  the tadpole that has waited longer goes first.
- There's room for four mothers. When a frog is waiting, a mother who has finished a brood and has
  a daughter retires.
- A daughter's tastes are exactly her mother's. Variety comes from three strangers, who join the
  queue after the first, fourth and eighth froglets.
- "Passing down" counts all the water in the air, including rain that hasn't landed yet. The faint
  rain in the distance is scenery, and isn't counted.
- Outside the dry season the weather repeats every six days. Nothing in the rules is random.
- A season has begun once its first tick is played, so an old save made at tick 16,200 is counted.
  The journal dates a season's end to its last day, and says so if it wasn't counted.
- A wick goes by the water that's in the pool below, and not by what's on its way there.
- Time stops while the help or the notebook is open, or the tab is hidden.
- If two windows are open, pressing play, choosing a speed or changing a plant in one makes the other
  pause and follow. That can set the clock back by up to two seconds of play, but undoes nothing that
  the player did. A tab that was asleep takes up the newer save when it wakes, and drops any change
  to a plant that's made in the second before it notices.
- If the site's storage is cleared while the game is open, it plays on and is saved again.
- Holding Z, or Enter on the Undo button, undoes only one change, since there's no redo.
- Keys that are pressed during a drag are counted with it. Each place, tilt, kind or wick that's
  different at its end is one change, in the order that they were first touched.
- On an upright phone, Undo is under the picture and stays in view with it. On the narrowest, the
  forecast has no icons.
- The up and down arrows take a plant past any limb that has no room for it.

## Known limits

- On a small phone held sideways, such as 568 by 320, Undo can cover a handle on the top limb.
- Holding P flips between pause and play.
- In a narrow window, Shift+Tab can reach controls that are hidden under the picture.
- On a touch tablet about 900 to 1,100 pixels wide, a toast can overlap Undo.

## The code

It's all in site/src. rules/ is the game, with no vars or views. draw/ paints it, and views/ has the
panels. game.stet holds the state, and the other files beside it work on that.

In rules/, conduct.stet, colony_rules.stet and garden_rules.stet say what a tick may do, and only the
proofs use them. Keep them apart from the code that they check. A new claim on a saved type has to be
true of the games that people already have, or those won't load.

The page uses Stet's look, icons, dialog, toasts, tabs, tooltips, shortcuts and data_table. It
leaves extra/zoomable and extra/gestures, since a drag here moves a plant and not the picture, and
the side panel has a close-up in place of zooming. It leaves extra/undo, which swaps in whole earlier
copies of a value and can't show its next step, since here time goes on and the button names that.
