# Reviews

## 2027-01-09, of commit 333074c

I found four bugs: one with the keys, and three in the layout. None breaks a rule of SPEC.md or a
"must hold" rule of the ticket, and none loses a save.

### What I tried
I played the built page in Chromium, with mouse, keyboard and emulated touch.
- 1,200 random drags, slides, held keys and undos in play, against a plain list of earlier layouts.
  Every undo matched. In each save the water added up, no pool was overfull or crowded, rounds were
  in order of hunger, and daughters had their mothers' tastes.
- Two windows handing play back and forth 70 times at 4×, with a drag and an undo in the follower
  each time; a frozen tab; and a save that was cut short.
- Letting go outside the picture, Caps Lock, a Russian keyboard, keys under each dialog, and the
  celebration opening in a drag or over Start over's question.
- A ten-hour branch of 1,694 frogs, which still plays at 4× and 59 frames a second.
- 24 window sizes on four branches, with and without touch. Pixel figures below are with Liberation
  fonts, and will differ a little on other devices.

### Bugs, worst first
1. **After a swap, N swaps the plant again and pours out its water.**
   - Input: on a new branch, pause and select D, which has 32 mm. Choose Aechmea from the list of
     kinds with the mouse, and then press N.
   - Right: pool A is selected, and D is unchanged. The help says that N selects the next pool, and
     that only the arrows depend on the focus.
   - Seen: D stays selected, becomes a Neoregelia and drops to 20 mm. Undo makes it an Aechmea again,
     but with 20 mm. Straight after a swap, W, Q, E, B, P and ? do nothing, so P doesn't pause or play.
2. **At 320 pixels wide, the page scrolls sideways once the branch is well planted.**
   - Input: load site/src/rules/saves/twentieth_day.json at 320 by 640, with touch. Or load the tests'
     gardener at tick 14,400.
   - Right: the page doesn't scroll sideways, as the ticket's case 8 says of this size on day 20.
   - Seen: it's 332 pixels wide, and "Evaporated" runs off the screen. On the gardener's branch the
     width changes between 320, 323 and 332 in play on days 11 to 19, and is over 320 when Held is
     1,000 or more. Its day 20, which the test uses, fits. So did an untouched branch, up to day 22.
3. **On a touch screen, the speed buttons cover the end of tomorrow's forecast.**
   - Input: a new branch at 320 by 640, with touch. Or day 4 at 390 wide.
   - Right: all of the header can be read. The ticket asks that it fit at 320.
   - Seen: "Showers" reads "Shower" on day 1 at 320, with 9 pixels under the Pause button. On day 4,
     21 pixels are covered at 320, 18 at 381 and 9 at 390. With a mouse, day 1 fits.
4. **The title runs into the season's line on a tablet or in a narrow window.**
   - Input: a new branch at 1,024 by 768 with touch, or at 932 by 700 with a mouse.
   - Right: the two don't overlap.
   - Seen: "Leaf" is printed across the top of "Next dry season:". They overlap by 40 pixels on the
     tablet, and 56 in the window.

### For the owner to decide
README.md names the first two, and I saw each happen.
- **Should Undo give back the water that a slip poured out?** Hold E on a full pool D and undo. It's
  upright again, but has 19 of its 32 mm, which matters most in the dry season. Calling off a drag of
  the handle with Esc loses the same water, and README.md doesn't say so.
- **Should an undo that can't be done be used up?** Swap D for a Neoregelia, play until Pumi leaves a
  tadpole there, and press "Undo the swap of pool D". The page says why it can't, and forgets the
  swap, so it can't be undone once the froglet has left. A move whose old place a pup has taken is
  used up too, with the plant beside that place.

## 2027-01-09, of commit 6048777

A second review of the same code, which looked where the first didn't. I found six more bugs, in
touch, drawing and the keys. None breaks a rule of SPEC.md or a "must hold" rule of the ticket, and
none loses a save. The four above haven't been fixed, since the code hasn't changed.

### What I tried
I played the built page in Chromium, with mouse, keyboard and emulated touch. These held up:
- The page played from tick 16,201 to 40,000, through two dry seasons, and its save was the same as
  that of the rules compiled natively.
- Branches of 40 and 97 hours (16,067 frogs, and a save of 1.7 MB) load in a second, and play at 4×
  and 52 frames a second. Their notebooks open and sort in under half a second.
- The notebook's sorting and pages, on a phone too, and with Start over pressed in another window.
- 60 handovers among three windows, Back after play in another window, storage that's refused, and a
  tadpole arriving while the list of kinds is open.
- Some of what README.md calls only tested, on the rules compiled natively. On 3,000 random layouts,
  a drop from each spout landed where the dashed line says, and there was room for another pup. In
  40 random games, all 21 tadpoles that starved were warned of, and 3,200 saves read back the same.

### Bugs, worst first
1. **On a phone, dragging a plant tilts the selected one below it, and pours out its water.**
   - Input: load site/src/rules/saves/twentieth_day.json at 390 by 844 with touch, and pause. Tap E.
     Then drag C, which is just above it, 40 pixels to the right from the middle of its cup.
   - Right: C is selected and moves, as it does with a mouse at 1,280 by 800. The finger is on C, and
     outside the circle that's drawn for E's handle. The goals ask for plants to be stacked like this.
   - Seen: C stays put. E tilts to 30° and drops from 46 mm to 27, and Undo doesn't bring that back.
     Taps on the lower two thirds of C's cup don't select it, and at 320 wide only its rim does. It
     also happens at 360 and 430, and on a new branch with an Aechmea pup put under C.
2. **On a phone, scrolling the page from the tilt slider tilts the plant, and pours out its water.**
   - Input: on a new branch at 390 by 844 with touch, pause and select D, which has 32 mm. Swipe
     straight up to reach the panels below, starting near either end of the slider. That's about 50
     pixels from the bottom of the screen, where a thumb would start.
   - Right: the page scrolls, and D is unchanged.
   - Seen: the page scrolls, and D tilts to 25° and drops to 21 mm. Undo stands it up, still with
     21 mm. Any plain slider in Chromium jumps like this, but here the loss lasts until it rains.
3. **After the browser's graphics restart, the tree and the forest are gone.**
   - Input: start Chromium with `--use-angle=swiftshader --enable-unsafe-swiftshader
     --ignore-gpu-blocklist --enable-gpu --enable-gpu-rasterization`, open a new branch, and send the
     DevTools command `Browser.crashGpuProcess`. That stands in for a reset of the graphics driver.
   - Right: the whole picture comes back, since the browser restores all three canvases.
   - Seen: the plants, frogs and rain come back, and float on a dark ground with no limbs, trunk, liana
     or heights. It was the same 30 seconds later, and after a small resize. A reload mends it.
4. **On a small phone held sideways, Undo covers the handle of a plant on the top limb.**
   - Input: on a new branch at 568 by 320 with touch, pause, select A and swap it for an Aechmea. Then
     drag or tap the middle of its handle.
   - Right: the drag tilts A, and the tap changes nothing.
   - Seen: the top half of the handle is under the button. The drag does nothing, and the tap undoes
     the swap. It's the same at 640 or 740 by 280, but not at 640 by 360 or 844 by 390.
5. **Holding P flips between pause and play.**
   - Input: in play, hold P until it has repeated 15 times.
   - Right: the game pauses once, as a held W or Z acts once.
   - Seen: it flips 16 times and is still playing. Whether it ends up paused depends on when you let go.
6. **In a narrow window, Shift+Tab puts the focus on controls that are hidden under the picture.**
   - Input: on a new branch at 390 by 664, click Pumi's button, scroll to the bottom, and press
     Shift+Tab six times.
   - Right: each control is scrolled into view as it gets the focus.
   - Seen: "Hang a wick", the four Move buttons and the slider each get it while out of sight.

### For the owner to decide
- **Should a new tab pause for one that's hidden?** With the game playing, open it in a second tab of
  the same window. In 4 of 7 tries the new tab paused itself, and said that the branch "is being
  tended in another tab". That tab was hidden, so neither was playing. Pressing play is all it takes.
- Bugs 1 and 2 add weight to the question above of whether Undo should give back poured water.
