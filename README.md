# A Nursery in Every Leaf

A small game on a canvas. Bromeliads on a rainforest branch hold spoonfuls of rain, and poison frogs
raise one tadpole in each. You arrange the plants, and the frogs do the rest.

- **Drag a plant** to move it, and **drag its round handle** to tilt it, so that its overflow
  trickles into the next. The side panel and the keyboard can do the same, and `?` lists the keys.
- **Give each mother pools that she likes,** at the right depth and height, and close enough
  together that she can feed them all in time.
- **Each froglet** earns you a plant, and comes back to raise her own. Seven goals lead you from the
  first trickle to a branch with frogs of four colors.

The game is saved in the browser. It's written in Stet, whose pages are experimental, and has been
tried only in Chromium.

    stet run --watch    # serves it at http://127.0.0.1:8080, and needs Node 22.15 or later
    stet test           # runs the tests, which need Chromium
    stet prove          # proves the claims
    stet release        # writes the site to site/dist

## The rules that it keeps

The proofs are about calls that return. None of them covers what's drawn.

**Every drop is counted once** (rules/garden.stet).
- Proved: the rain that has fallen always equals what's held, on its way down, spilled and
  evaporated, whatever the player or the weather does. No pool holds more than it can.
- Proved: a pool keeps what fits, and its overflow starts below its rim. The pool that's picked to
  catch falling water is the first one in its way.
- Only tested: that overflow then lands where the dashed line says, how much it rains, and how fast
  pools dry.

**A mother never knowingly puts a second tadpole in a pool** (rules/mother.stet, rules/nursery.stet).
- Proved: she's never on her way with a tadpole to a pool that she remembers as occupied. Nor does
  she put one in an occupied pool unknowingly, or displace another.
- Proved: she leaves a tadpole only in a pool that she likes and has gone to. When she chooses, she
  finds a pool whenever there's one that she likes and doesn't remember as occupied.
- Only tested: that she prefers the one that's closest to her taste, and what counts as liking.

**She orders her rounds by the hunger that she last observed** (rules/memory.stet).
- Proved: her round is always sorted by that hunger, hungriest first, and a new round has every
  tadpole that she remembers, once each. She can feed only the first of the round, at its pool, and
  she remembers exactly the hunger that she found there.
- Only tested: that she remembers all of her tadpoles, and that she finishes her rounds.

**Scattered nurseries cost her time** (rules/tree.stet).
- Proved: each step brings her closer to her goal, by no more than her pace.
- Only tested: that she keeps to the wood, the estimate of a round's length, and how hunger slows a
  tadpole's growth.

**Froglets inherit their mother's preferences, and come back** (rules/family.stet).
- Proved: every daughter in the family has exactly her mother's taste in depth and height, and
  frogs are called to the branch in order, with none skipped.
- Only tested: that a froglet is recorded under the right mother, and that a place comes free.

It's also proved that Start over only goes ahead after a yes. Page tests cover dragging, the keys,
the figures in the panels, parts of the picture, saving and two tabs. The sound is only tested to
play without errors, and nobody has listened to it.

## Where the brief was silent

- A mother can judge a pool's depth and height from afar, but has to go and look to learn whether
  another's tadpole is in it. She remembers that for a minute, and may then look again.
- The hunger that she observes is what she finds on arriving, before she lays the egg. In a tie,
  the tadpole that has waited longer goes first.
- There's room for four mothers. When a frog is waiting, a mother who has finished a brood and has
  a daughter retires. Frogs wait their turn for as long as it takes, so the queue grows in a long game.
- A daughter's tastes are exactly her mother's. Variety comes from three strangers, who join the
  queue after the first, fourth and eighth froglets.
- "Passing down" counts all the water in the air, including rain that hasn't landed yet. The faint
  rain in the distance is scenery, and isn't counted.
- The weather repeats every six days, and nothing in the rules is random.
- Time stops while the help or the notebook is open, or the tab is hidden. If two tabs are open,
  one pauses and follows the other.

## The code

It's all in site/src. rules/ is the game, with no vars or views. draw/ paints it, and views/ has the
panels. game.stet holds the state, and hand.stet, keys.stet, saving.stet and sound.stet work on that.

The page uses Stet's look, icons, dialog, toasts, tabs, tooltips, shortcuts and data_table. It
leaves extra/zoomable and extra/gestures, since a drag here moves a plant and not the picture, and
the side panel has a close-up in place of zooming.
