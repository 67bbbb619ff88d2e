# Moths on Painted Bark

2,400 moths hide on a broad trunk, and six birds hunt them. At dusk each moth lands on five spots, goes back to the one that hides it best, and turns to lie along the grain. At dawn the birds set out, each thinking of the pattern that it caught last. The survivors' young replace the eaten, so the colony slowly comes to match whatever you paint. A day lasts 72 seconds.

- **Tap** to startle the moths, and learn how many were there. One is ringed, and so is each spot that it tries: green for a good match, and red for a bad one. Each of those rings has a tick below a contrast of 14, a cross from 48, and a dash between. While it rests, its own spot goes by the paint that's there now. Its other spots, and all of a flying moth's, stay as it saw them.
- **Drag** to paint stripes, lichen, soot, chalk or clay, or to wash them off. Stripes follow your hand, and the bucket coats the whole trunk.
- **Press and hold** on a moth, with Move chosen, to pick it up and put it somewhere else.
- **Undo,** or Ctrl+Z or Cmd+Z, takes back the last thing that you painted.
- **Scroll or pinch** to look closely. The trunk fills the window's height at first, and Zoom out and Show all reach the whole of it, in a window of any shape.
- **With only a keyboard,** aim with W, A, S and D, hold Shift to paint, and press T to tap. C picks up a moth, and puts it down. While the tree has the focus, + and - zoom, and the arrows move the view.
- **Choose a bird** in the notebook to see only the moths that it would notice.
- **Fast forward** through a week on a sooty trunk, and watch the chart.
- **Set up a field trial** in the notebook, to test a guess about which of two moths is safer on your painting.

It's written in Stet, and needs a browser with WebGPU.

    stet run      # serves it at http://127.0.0.1:8080
    stet prove    # proves the claims
    stet test     # runs the tests, some of which need Chromium

## The owner's answers

1. **Birds see the whole moth.** Its contrast is the average, rounded down, of its contrast against each patch in its *block*: the 5 by 5 patches centered on it, less any that are off the trunk. Moths, birds, the rings on sampled spots and the view through a bird's eyes all use this one measure. Knots, furrows, shadows and other moths don't count.
2. **Moths may rest on top of each other,** and a bird may take either one.
3. **A painting ends with its tab, and has an Undo.** That takes back one whole drag, one coat, or all that the keys painted during one hold of Shift. It goes back through the last 20, newest first, and there's no redo. It works during a pause, and ends any stroke in progress. Once a drag or a hold of Shift has ended, or a coat has appeared, a reload keeps it, even if the tab was hidden in between. A reload shows the painting as Undo left it, and the bucket asks before covering brushwork that Undo brought back. After a reload or Start over, there's nothing to take back.
4. **A double click on something else doesn't tap the tree.** A press on the tree isn't a tap if it comes within half a second, and within 20 pixels, of a click or a finger's tap on anything else, such as a button or a dialog's shade. Only a mouse's main button taps. Such presses show no count and end no pause, but they can still drag or hold.

## Carrying a moth

- **Picking up.** With Move chosen, a press that holds still for half a second picks up the nearest resting moth within 20. That press isn't a tap, and doesn't move the view. With no moth in reach, it's still a tap or a drag. With any tool, C picks up the nearest within 20 of the cross, W, A, S and D carry it, and C puts it down.
- **In her hand,** it follows the pointer or the cross, and no bird can eat it. It's the ringed moth then, and for a few seconds afterward.
- **Letting go.** It lands on the spot under her hand, which gets its tick, dash or cross. It turns to the grain, and rests until dusk, a tap or a peck beside it. If she lets go off the trunk, or dusk falls first, it flies off and searches as usual.
- It works during a pause, and doesn't end the pause. Undo doesn't take it back.

## Field trials

- **Setting up.** Choose two different patterns, 50 to 1,200 of each in steps of 50, a luck number from 1 to 99, and a guess. It opens on 300 soot, 300 chalk and luck 1, and later on the last choices, but always needs a fresh guess.
- **The trial.** The colony is put aside. Only the chosen moths fly up at a dusk, six new birds hunt from dawn, no young hatch, and it ends at the next dusk. It starts at normal speed. The painting is locked, and a drag moves the view. A tap that startles any moth disturbs it. Stop or a reload ends it, and records nothing.
- **The result** gives each pattern's released, eaten and surviving moths, and the percent that survived, to the nearest, with halves going up. Percents that differ by 10 or more name the safer pattern, and any others are too close to call. It shows her guess, and whether that was right. A disturbed trial has no verdict, and shows no guess. Try again takes the next luck number, and 1 after 99. The colony comes back as it was, at the speed that it had. On a short screen, the headline, both percents and both buttons show at once, and the rest may scroll.
- **The notebook** keeps the last six results, newest first, each with a picture of its painting. They outlast a reload in that tab. Start over ends any trial, and clears them.
- **Two kinds of browser may give different figures** for the same painting, moths and luck number, since they may round sines differently. The owner accepts that.

## Its rules

The proofs begin where a tap, a stroke or a move of her hand reaches the world. That the page passes each one on, in order, and keeps the world's clock running, is only tested. Stet's proofs about pages are still experimental.

The trunk is a grid of small *patches*, and a *spot* is the middle of one. A moth's *block* is the 5 by 5 patches around it.

**Resting, flying and eaten moths add up to the number released** (colony.stet, world.stet).
- Proved: the sum always holds, and no two moths share a number. Startling, waking, carrying or moving the moths neither adds nor loses one, nor changes its pattern. Eating removes just the moth that's named, if it's still resting, and counts it under its own pattern. The birds' catches add up to the number eaten. Hatching tops the colony up to 2,400 and leaves the survivors alone.
- Only tested: the figures on the page, the nightly census, what the young inherit, and that a lost pattern comes back.

**The paint in a moth's block counts, and no paint beyond it** (bark.stet, camouflage.stet).
- Proved: a block has every patch of the trunk that's within two columns and two rows of its middle, and no other paint changes it. A moth that's just like all of those patches is a perfect match, and no moth hides better.
- Proved patch by patch, and not of a whole block, which can mix patterns and grains: lining up with a patch's grain never makes a moth easier to see against it. A lined-up moth hides better against a patch of its own pattern than against one of any other. A striped moth that lies 23 degrees or more off a patch's grain has a contrast of at least 14 against it.
- Only tested: that the contrast is the block's average, rounded down, and that the view through a bird's eyes, which keeps its glimpses between frames, agrees with the bird.

**A moth settles on the best match among the spots that it sampled** (moth.stet, search.stet).
- Proved: a moth samples a spot only by landing on it, and sees the whole block as it's painted then. A flying moth settles only after five different spots, unless she puts it down. Taking off forgets them.
- Proved: it rests on the one that hid it best, by the measure that birds use. It judges that spot as it is on landing, and the others as it last saw them. The wings that birds judge are turned to the grain under its middle.
- Proved: every dusk gives each resting moth a countdown of at most five seconds, and a moth takes off when its countdown ends. One that's already flying keeps no sample from before dusk.
- Proved: a moth whose own timer says that it has searched for 18 to 1,000 seconds flies at three times the pace.
- Only tested: that the timer runs, that a moth flies the whole way and ever arrives, how widely it ranges, and that the body which is drawn turns to the grain. So it's only tested that every moth that she leaves alone searches at each dusk and, unless it's startled or its spots are repainted, has settled by dawn.

**Birds judge only the visible contrast and their own catches** (bird.stet, memory.stet). The function that judges is given nothing but one bird's last four catches, and each moth's pattern and contrast.
- Proved: moths and birds go by one clock, and no moth is eaten between dusk and dawn.
- Proved: at a glance, a bird gets one glimpse for each moth that's resting in sight, up to ten. A glimpse shows one of those moths against its block as that's painted now, and is judged by that bird's own memory.
- Proved: a bird picks the most striking glimpse that it notices, and passes only if it notices none. The pattern that it caught last is the one that it knows best. At a contrast from 14 to 47, it notices that pattern, and misses any that it doesn't remember catching. A perfect match is never noticed, and less contrast never hurts.
- Proved: it pounces on a moth in sight that looks just like the glimpse that it picked. If that moth is resting on the same spot when the pounce ends, and it's still light, that's the one that's eaten, counted and remembered. Otherwise none is. Nothing else that a bird does, roosting included, changes its memory.
- Only tested: that the ten are chosen fairly, that birds cover the whole trunk, that they set out each dawn with the last day's memories, where the beak lands and which moths it puts up, that each pattern is drawn in about the color that's judged, that a pattern is safer when it's rare, and that soot moths multiply on soot.

**A tap startles the hidden moths, and says how many there were** (world.stet, stage.stet).
- Proved: the count is the number of moths resting in the tap's reach. All of those fly, and no other moth changes. Every tap gets its count, unless a trial's result is showing.
- Only tested: that only a tap on the tree itself, or T, gives a count or disturbs a trial. Also that the reach is 130, that a pointer's pixel becomes the right place on the trunk, that a flurry of taps counts as one, and the words that are shown.

**The moth that she puts down is the one that she picked up, and nothing else changes** (moth.stet, colony.stet, world.stet, stage.stet).
- Proved: an empty hand picks up the nearest moth that's resting within 20, or nothing if there's none. She holds one at most, and it's the ringed one. It moves only with her hand, keeps its pattern and its shade, and can't be eaten. It stays in her hand until she lets go or dusk falls.
- Proved: if she lets go on the part of the trunk that can be painted, it rests on the spot under her hand, and the wings that birds judge are turned to the grain. Anywhere else, it's left in the air, with a whole search ahead of it.
- Proved: picking up, carrying and letting go change no other moth, no paint, no bird and nothing about Undo. They don't move the clock, use up a random number or end a pause. In a trial they do nothing.
- Only tested: that a moth which she holds at dusk flies off from her hand, and that one which she puts down stays there until something puts it up. Also the half second, which presses are taps and drags, the keys, that the hand is under the pointer or the cross, that the view stays still, that the ring lingers, and that the body which is drawn turns to the grain.

**The sign on a resting moth's own spot agrees with the contrast that birds see at that moment** (marks.stet).
- Proved: each spot that the ringed moth has sampled is given one sign. The one that it rests on goes by a bird's glimpse of it, against the paint that's there now, and the others by what it saw there.
- Only tested: the colors, where each sign is put, and that it's drawn.

**A painting isn't lost by accident** (app.stet, stage.stet).
- Proved: starting over takes a yes, and so does the bucket once the page has noted any brushwork.
- Only tested: that brushwork is noted, and that paint which she has finished comes back after a reload, so long as the tab can save. It's saved 0.3 seconds after the brush stops, and at once after an Undo, or when the tab is hidden or the page is left.

**Undo puts the paint back exactly, and changes nothing else** (painter.stet, stage.stet).
- Proved: the trunk is kept as it was before each coat and each new gesture that touches it, and the newest 20 are never dropped. Undo brings back every patch of the newest, and whether that had brushwork. Neither painting nor undoing changes a moth, a bird, a count or the hour, or ends a pause.
- Only tested: that a drag or a hold of Shift is one gesture, which strokes touch the trunk, the button and its keys, that a drag in progress ends, and that the picture, the saved painting and the bucket all follow an Undo.

**A trial leaves the colony exactly as it was** (stage.stet).
- Proved: from a trial's beginning to its end, no command and no step changes a moth, a bird, a memory, a count, the hour, the chart, the random numbers to come, the painting or what Undo can take back. Nor does a tap, Pause or Fast forward change the colony's speed.
- Only tested: that the trial is what's shown, that the tools are disabled, and that a drag moves the view.

**In one kind of browser, the same painting, moths and luck number give the same figures** (trial.stet).
- Proved: a trial is made from the trunk and her choices alone, and is never given her guess. It begins the same whichever pattern is listed first. Its steps are all one length at any speed, and its trunk never changes. A tap disturbs it if it startles a moth, and not otherwise. Until one does, taps change only the ripple and which moth is followed. Once it's over, nothing changes it.
- Only tested: that which moth is followed changes no figure, and that a painting gives the same figures after a reload. Whether two kinds of browser do disagree hasn't been tried.

**In a trial, each pattern's moths add up to the number released** (trial.stet, outcome.stet, journal.stet). A trial has a World of its own, so what's proved above of moths and birds holds there too.
- Proved: each pattern's resting, flying and eaten moths always add up to the number that she chose, so no young hatch. It begins at dusk, with every moth in the air and six birds who have caught nothing.
- Proved: the result has the trial's own counts, and only a trial that's over is recorded. Percents are rounded to the nearest, halves up. A pattern is named as safer if the trial is undisturbed and its percent leads by 10 or more, and not otherwise. It then did keep the larger share of its moths. A new result goes in front of the five that were newest.
- Only tested: that a trial ends at the next dusk, the form, the figures and words on the page, showing and judging her guess, the small pictures, and that results outlast a reload but not Start over.

The claims share a few helpers with the code, so a slip in one wouldn't break a proof. These are tested instead: which patch is under a place (for all 43,200 spots), the exact sum that makes a contrast, and the hours of the day. It isn't proved that the page never panics: a few indexes and sums are checked at run time.

Apart from the choice of signs, nothing about the picture is proved. site/src/tests/picture.tests looks in it for the paints, the moths, the birds, their thoughts, the rings and their signs. Those tests use a software GPU, and it hasn't been tried on a real one. That a result and the dialogs fit a short screen is only tested, in Chromium, from 320 by 480 and 568 by 320 up.

## Where the brief was silent

- A moth looks at the whole block again when it gets back to its best spot. If paint has spoiled that, it goes on to the next best. Once it has settled, it stays put until dusk, a tap or a peck right beside it, or until she picks it up.
- A moth counts as flying until it has settled, even while it stands on a sample or is carried. Birds take only resting moths.
- A moth hurries once its search has taken 14 seconds, so that it's down by dawn. One that's already searching at dusk begins again, from its last perch.
- Its spots are chosen by chance. If it lands on one twice, that counts once, and it tries another.
- The first moths are put straight on the bark, with that spot as their one sample. So is a moth that she puts down.
- The young count as released. One in 16 has a pattern at random, so a lost pattern can come back.
- Contrast comes from color, markings and grain.
- The keys paint level and upright strokes, so slanting stripes take a pointer or the bucket.
- The chart ends at "Last dusk", so it leaves out today's catches. That end has no label until there has been a dusk.
- Taps on about one place, less than half a second apart, are one tap. A tap also ends a pause.
- For a double click, the half second runs from the first release to the second press, however long that's held. Any release over another part of the page counts as a click, unless its press was on the tree, or it's on the warning about saving, which Stet draws outside the page. A press that's ignored starts no half second of its own.
- A drag that never touches the trunk leaves nothing to take back. Any other counts, even soot on soot.
- If a coat, an Undo or another gesture comes in the middle of a hold of Shift, what the keys paint afterward is taken back separately. Holding Ctrl+Z down undoes once, since there's no redo.
- A tab keeps its painting until it's closed. A reload brings that back, on day 1, with new moths and birds. The bucket and Start over ask before they wipe out brushwork.
- A resting moth doesn't turn to new paint, so stripes that are painted across a striped moth can cost it its tick.
- Help opens at its top, every time. Where it has to scroll, "Back to the tree" stays in sight at its foot, and has the focus.
- A ring's sign is on a small badge at its edge, so that it doesn't hide the moth.
- A trial's moths fly up from the foot of the tree as the young do, each toward a spot at random. They vary in shade as much as the young of one parent do.
- "Her last choices" are those of the last trial that she started, including the luck number that Try again moved on to. They outlast a reload and Start over. Cancel forgets what was on the form, and changing a pattern clears the guess.
- The chart is the colony's, so it's put away during a trial. The zoom and the choice of a bird's eyes carry over, both ways.
- Move is locked with the paints, so that she gets back the one that she had. A tap does nothing once the result is showing, and a new trial can be set up only from the colony.
- No moth can be picked up in a trial, where Move is locked and the figures must depend on her choices alone. C does nothing there, and a long press is still a tap. Starting a trial first lets go of a moth that she's carrying.
- A peck misses a moth that she has moved to another spot since the pounce began, as she can during a pause. Only a peck that catches something puts up the moths beside it.
- For letting go, the trunk is the part that can be painted. The dark rim that's drawn around that has no spots, so a moth flies off from there.
- A carried moth keeps its ring through a tap. Once it's down, the ring stays for four seconds of the world's time, so a pause keeps it, and a tap that startles other moths takes it.
- A moth that she picks up after dusk has fallen, before its turn to fly, and puts down on the trunk, rests until the next dusk.
- If dusk takes a moth from the cross, the next C during that dusk is her letting go, and does nothing. From nightfall, C picks up again.
- While a finger carries a moth, other fingers and C are ignored. The wheel, the zoom buttons and the arrows still move the view, and the moth stays under her hand. A press on the tree lets go of a moth that the keys were carrying. A touch that the browser cancels lets go too.
- The notebook's pictures show one patch in 16, in flat colors, so they don't show which way stripes run.

## Limits

- Through a bird's eyes, the followed moth keeps its bold ring, even if the bird can't see it.
- If the browser never reports a button's release, the drag or the carry goes on.
- The warning that changes couldn't be saved may cover the tools, and isn't repeated.
- The letter keys go by their letters, so they need a Latin layout.

## The code

In site/src, rules/ is the world, with no page or GPU in it, and begins at world.stet, or for field trials at trial.stet. picture/ has the shaders, and begins at scene.stet. ui/ is the page, and begins at stage.stet. There are no images, since every shape is cut out of a quad.

The page uses Stet's look, icons, data table, dialogs, tooltips, shortcuts and gestures, which has no long press, so ui/easel.stet times that. It takes the rules and buttons of extra/zoomable, but not its frame, which pans on a drag where this paints. It leaves out toasts, since a tap's count belongs at the place that was tapped. A trial's form has the browser's own selects and not those of widgets/menus, since its options are plain words and numbers. Its result is a card and not a dialog, so that the notebook can be read beside it. Results are bars and a list of pictures, with no columns for a data table.
