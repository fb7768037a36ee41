# Reviews

## 2027-01-09, of commit 333074c

I found four bugs: one with the keys, and three in the layout. None breaks a rule of SPEC.md or a
"must hold" rule of the ticket, and none loses a save.

### What I tried
I played the built page in Chromium, with mouse, keyboard and emulated touch.
- 1,200 random drags, slides, held keys and undos in play, against a plain list of earlier layouts.
  Every undo matched. In each save the water added up, no pool was overfull or crowded, rounds were
  in order of hunger, and daughters had their mothers' tastes.
- Two windows handing play back and forth 70 times at 4×, with a drag and an undo in the follower
  each time; a frozen tab; and a save that was cut short.
- Letting go outside the picture, Caps Lock, a Russian keyboard, keys under each dialog, and the
  celebration opening in a drag or over Start over's question.
- A ten-hour branch of 1,694 frogs, which still plays at 4× and 59 frames a second.
- 24 window sizes on four branches, with and without touch. Pixel figures below are with Liberation
  fonts, and will differ a little on other devices.

### Bugs, worst first
1. **After a swap, N swaps the plant again and pours out its water.**
   - Input: on a new branch, pause and select D, which has 32 mm. Choose Aechmea from the list of
     kinds with the mouse, and then press N.
   - Right: pool A is selected, and D is unchanged. The help says that N selects the next pool, and
     that only the arrows depend on the focus.
   - Seen: D stays selected, becomes a Neoregelia and drops to 20 mm. Undo makes it an Aechmea again,
     but with 20 mm. Straight after a swap, W, Q, E, B, P and ? do nothing, so P doesn't pause or play.
2. **At 320 pixels wide, the page scrolls sideways once the branch is well planted.**
   - Input: load site/src/rules/saves/twentieth_day.json at 320 by 640, with touch. Or load the tests'
     gardener at tick 14,400.
   - Right: the page doesn't scroll sideways, as the ticket's case 8 says of this size on day 20.
   - Seen: it's 332 pixels wide, and "Evaporated" runs off the screen. On the gardener's branch the
     width changes between 320, 323 and 332 in play on days 11 to 19, and is over 320 when Held is
     1,000 or more. Its day 20, which the test uses, fits. So did an untouched branch, up to day 22.
3. **On a touch screen, the speed buttons cover the end of tomorrow's forecast.**
   - Input: a new branch at 320 by 640, with touch. Or day 4 at 390 wide.
   - Right: all of the header can be read. The ticket asks that it fit at 320.
   - Seen: "Showers" reads "Shower" on day 1 at 320, with 9 pixels under the Pause button. On day 4,
     21 pixels are covered at 320, 18 at 381 and 9 at 390. With a mouse, day 1 fits.
4. **The title runs into the season's line on a tablet or in a narrow window.**
   - Input: a new branch at 1,024 by 768 with touch, or at 932 by 700 with a mouse.
   - Right: the two don't overlap.
   - Seen: "Leaf" is printed across the top of "Next dry season:". They overlap by 40 pixels on the
     tablet, and 56 in the window.

### For the owner to decide
README.md names the first two, and I saw each happen.
- **Should Undo give back the water that a slip poured out?** Hold E on a full pool D and undo. It's
  upright again, but has 19 of its 32 mm, which matters most in the dry season. Calling off a drag of
  the handle with Esc loses the same water, and README.md doesn't say so.
- **Should an undo that can't be done be used up?** Swap D for a Neoregelia, play until Pumi leaves a
  tadpole there, and press "Undo the swap of pool D". The page says why it can't, and forgets the
  swap, so it can't be undone once the froglet has left. A move whose old place a pup has taken is
  used up too, with the plant beside that place.
