# Reviews

The owner has answered questions 1 to 11. Numbers 1 to 4 and 9 were faults, and are mended. The rest stay as they are, and README.md gives them.

## 2027-01-08, at 3457ec8

**No bug found.**

**Tried,** on the built page in headless Chromium, with a mouse, fingers and keys, in windows from 320 to 1,920 wide:
- Carrying a moth to the trunk's edges, onto the notebook, through dusk, under Help, and with a second finger or mouse button down.
- Trials that were finished, repeated, stopped and disturbed. The ticket's case 7 gives its figures and shows her guess.
- Double taps and a held Enter on Start over and the bucket, which lose nothing. Full storage, which the page reports. Nine days in fast forward on soot, and 200 random steps.
- The proved rules about sums, perches, taps and carrying, in tests: eight days of random taps, paint and carrying, and moths let go far out in the forest.

Pictures came from a software GPU. A real phone, a real GPU and other browsers weren't tried.

**For the owner to decide.** Each of these was seen. None breaks a stated rule.
1. **The second click of a double click can tap the tree,** when the first removes a button that lay over it. In a trial, double-click Help's "Back to the tree" after dawn: 21 moths flew, and the result was "Disturbed". With the colony paused, double-click a trial's Stop or "Back to the colony": about 100 moths flew, and the pause ended. A right or middle click is a tap too. Should these be ignored?
2. **On a short screen, Help opens scrolled to its end.** At 844 by 390, the title and the first four paragraphs start out of sight, including how to rescue a moth. At 360 by 640, the title and the first paragraph do. She can scroll up. Should it open at the top?
3. **A reload just after a drag loses the whole drag,** since saving waits until the brush has been still for 0.3 seconds. A two-second drag was lost that way, without a warning.
4. **A rescued moth's sign doesn't follow the paint.** In a pause, put a chalk moth on the chalk, and paint soot under it. It's now glaring, and keeps its green tick.
5. **Through a bird's eyes, a rescued moth keeps its ring though the bird can't see it,** under the words "The robin can only make out the ringed moths". Its ring is bolder than the others, and empty.
6. **A moth that's let go on the trunk's dark rim flies off,** as at (1100, 950), though that looks like bark.
7. **If dusk takes a moth from the cross and she presses C after nightfall, she picks up another.** The ticket's case 5 has letting go do nothing. With the keys, that holds only during the dusk, which is under three seconds in fast forward.
8. **If the page misses the mouse button's release, the brush goes on painting** with no button down, or the moth stays in her hand. This was seen only by withholding that event. A context menu that opens during a drag might do the same, so try that on a real desktop.

## 2027-01-08, a second review, at 42cf7ef

**No bug found.** This one looked where the first didn't.

**Tried,** on the built page in headless Chromium:
- 150 random drags, keyed strokes, coats, Undos, reloads and stopped trials, against a plain model. Undo brought back the saved painting exactly, and the bucket asked when it should.
- A colony put aside at dusk for a disturbed trial and a stopped one. On day 4 its notebook matched one that had no trial. Every sum held on the way, and nothing was eaten in the dark.
- Blocked storage, a copied tab, leaving and coming Back, a lost GPU, and no WebGPU. A striped coat with six results, which takes 1.2 MB, came back after a reload.
- Windows from 60 by 60 to 3,000 by 200, a phone turned while carrying a moth, two fingers on one point, Caps Lock, and Help opened during a drag.
- The trial's form by typing. In a trial, closing a dialog by a tap outside it, and pressing zoom buttons past their limits. Neither disturbs it.

**And in tests that weren't committed:**
- 120 trials: each coat against each other pattern, with 50 or 1,200 of each. The matching moths all survived every time, and at most 64% of the others did.
- Twelve nights on each coat, by when its pattern was at least two thirds of the colony.
- 300 nights of one colony, and the largest trial with all 99 luck numbers. Every moth had settled by dawn.

The GPU was again a software one, and no real phone or other browser was tried.

**For the owner to decide,** beside the eight above. Each was seen, and none breaks a stated rule.

9. **On a phone held sideways, a result's buttons start out of sight.** At 844 by 390, the card is cut off at the second pattern's name, above Try again and "Back to the colony", and the paints are still locked. At 667 by 320, both percents are cut off too. She can scroll the card. Should its buttons always show?
10. **With storage blocked, the warning covers the tools, and isn't repeated.** At 1280 by 720, "Your changes couldn't be saved" lies over Move, Undo, the brushes, Pause and Start over until it's dismissed. After that, the next drag goes unsaved with no warning.
11. **The letter keys do nothing on a Russian keyboard layout.** The keys in the places of W, T and C didn't aim, tap or pick up, though Ctrl+Z worked. Should they go by their places?
