# Moths on Painted Bark

This is a web page for a child who is learning about camouflage. 2,400 moths hide on a broad trunk, and six birds hunt them. She paints the bark, and sees which moths are caught. The survivors' young replace the eaten, so the colony slowly comes to match her painting. She can also startle the moths, carry one to safety, or run a field trial to learn which of two kinds is safer.

It's written in Stet, and needs a browser with WebGPU. Run these commands in this folder.

    stet run      # serves it at http://127.0.0.1:8080
    stet prove    # proves the claims
    stet test     # runs the tests, which takes some minutes and needs Chromium

## An example

1. Open the page. Soot is already chosen, so press the bucket, "Coat the whole trunk".
2. Press "Set up a field trial" in the notebook beside the tree. In a narrow window, press Notebook first.
3. Leave the form on 300 soot, 300 chalk and luck 1. Choose any guess, and press "Start the trial".
4. Wait 72 seconds, or 15 with Fast forward, and don't tap the tree.

The result is "Soot moths are safer". In Chromium, 100% of the soot moths survive, against 15% of the chalk.

For a slower experiment, go back to the colony, fast forward through a week, and watch the notebook's chart.

## Words used here

- The *trunk* is the part of the tree that can be painted. Distances on it are in *units*. It's 1,080 wide and 1,000 high, and a moth spans about 20.
- A *patch* is one of the trunk's 43,200 small squares, and a *spot* is the middle of one.
- A *pattern* is bark, stripes, lichen, soot, chalk or clay. Each patch and each moth has a pattern, a lighter or darker *shade* of it, and a *grain*, which is the way that its lines run.
- A moth's *block* is the 5 by 5 patches centered on it, less any that are off the trunk.
- A moth's *contrast* is a number that says how much it stands out from its block.
- A moth *samples* a spot by landing on it and looking at its block.
- A *glimpse* is all that a bird sees of a moth, which is its pattern and its contrast.
- The *cross* marks where the keys are aiming, for someone who has no mouse.

## The rules

The rules that are marked **Proved** are true for every input. All the others rest on tests alone. The proofs begin where a tap, a stroke or a move of her hand reaches the world. So it's only tested that the page passes each one on in order, keeps the clock running, and shows the right figures, words and picture.

### The colony

A day lasts 72 seconds. Young moths hatch at dusk, and count as released. They take after their parents, but one in 16 has a pattern at random, so a lost pattern can come back. A moth counts as flying until it has settled, even while it stands on a sample or is carried. Moths may rest on top of each other, and a bird may take either one.

**Proved:**
- Resting, flying and eaten moths always add up to the number released, and the birds' catches to the number eaten. No two moths share a number.
- Startling, waking, carrying or moving moths neither adds nor loses one, nor changes its pattern.
- Eating removes just the moth that's named, if it's still resting, and counts it under its own pattern.
- Hatching tops the colony up to 2,400, and leaves the survivors alone.

### Contrast

Moths, birds, the rings and the view through a bird's eyes all use one measure. It's the average, rounded down, of a moth's contrast against each patch in its block. That comes from color, markings and grain, and each pattern is drawn in about the color that's judged. Knots, furrows, shadows and other moths don't count.

**Proved:**
- A block has every patch within two columns and two rows of its middle, and no other paint changes it. A moth that's just like all of those patches is a perfect match, and no moth hides better.
- Against one patch, lining up with the grain never makes a moth easier to see, and a lined-up moth hides best on its own pattern. A striped moth that lies 23 degrees or more off the grain has a contrast of at least 14. These aren't proved of a whole block, which can mix patterns and grains.

### How a moth finds its perch

At dusk, each moth samples spots that are chosen by chance, far and wide. If paint has spoiled its best one by the time it gets back there, it goes on to the next best. It starts to hurry after 14 seconds, so it has settled by dawn unless it's startled or its spots are repainted. One that's already searching at dusk begins again, from its last perch.

A settled moth stays put until dusk, a tap or a catch right beside it, or until she picks it up. It doesn't turn to new paint. The first moths are put straight on the bark, with that spot as their one sample.

**Proved:**
- Every dusk gives each resting moth a countdown of at most five seconds, at whose end it takes off. A flying moth keeps no sample from before dusk, or from before it took off.
- It samples a spot only by landing on it, and sees the whole block as it's painted then. It settles only after five different spots, unless she puts it down.
- It rests on the one that hid it best, judging that spot as it is on landing and the others as it last saw them. The wings that birds judge are turned to the grain under its middle.
- It flies at three times the pace when its timer says that it has searched for 18 to 1,000 seconds.

It's only tested that the timer runs, that a moth flies the whole way and ever arrives, and that the body which is drawn turns to the grain.

### How a bird hunts

At dawn the birds set out with the last day's memories, and cover the whole trunk. The function that judges for a bird is given only its last four catches and some glimpses. A pattern is safer when it's rare, and soot moths multiply on soot. Only a peck that catches something puts up the moths beside it. She can choose a bird in the notebook, to see just the resting moths that it would notice.

**Proved:**
- Moths and birds go by one clock, and no moth is eaten between dusk and dawn.
- At a glance, a bird gets one glimpse for each moth that's resting in sight, up to ten, against the paint that's there now. By its own memory, it picks the most striking that it notices, and passes only if it notices none.
- It knows best the pattern that it caught last. At a contrast from 14 to 47, it notices that pattern, and misses any that it doesn't remember catching. It never notices a perfect match, and less contrast never hurts a moth.
- It pounces on a moth in sight that looks just like the glimpse that it picked. If that moth is resting on the same spot when the pounce ends, and it's still light, it's eaten, counted and remembered. Otherwise none is, so a peck misses a moth that she has moved. Nothing else changes a bird's memory.

It's only tested that the ten are chosen fairly, and where the beak lands.

### Tapping

A tap on the tree reaches 130 units, and ends a pause. Taps on about one place that come less than half a second apart are one tap. Only a mouse's main button taps.

A press isn't a tap if it begins within half a second and 20 pixels of a release elsewhere, since it may be half of a double click on a button or a dialog's shade. It makes no difference how long the press lasts. Any release of a mouse or a finger over another part of the page counts, unless its press was on the tree, or it's on the warning about saving, which Stet draws outside the page. A press that isn't a tap shows no count, ends no pause and starts no half second of its own, but it can still drag or pick up a moth.

**Proved:** A tap counts the moths that are resting in its reach. All of those fly, and no other moth changes. Every tap gets its count, unless a trial's result is showing, when it does nothing.

### The ringed moth

After a tap or at dusk, one flying moth is ringed, and so is each spot that it samples. A spot's ring is green for a good match and red for a bad one. It has a sign too, on a small badge at its edge, where that won't hide the moth.

**Proved:**
- Each sampled spot is given one sign, which is a tick below a contrast of 14, an X-shaped cross from 48, and a dash between. From 48, any bird notices any pattern.
- The spot that the moth rests on goes by a bird's glimpse of it, against the paint that's there now. Its other spots, and all of a flying moth's, stay as it saw them.

So stripes that are painted across a striped moth can cost it its tick. The colors, which go by the same contrasts, are only tested.

### Painting and saving

A drag paints stripes, lichen, soot, chalk or clay, or washes them off, and stripes follow her hand. The bucket coats the whole trunk. With Move chosen, a drag moves the view.

Each tab keeps its own painting until it's closed. A reload brings that back on day 1, with new moths and birds. It's saved 0.3 seconds after the brush stops, and at once when the tab is hidden or the page is left. So a reload keeps all the paint that she has finished, so long as the tab can save. Start over brings back the first painting, with a new colony.

**Proved:** Start over takes a yes, and so does the bucket once the page has noted any brushwork. Noting it is only tested.

### Undo

Undo takes back one coat or one *gesture*, which is a whole drag, or all that the keys painted while Shift stayed down. A drag that never touches the trunk leaves nothing to take back, but any other counts, even soot on soot. If a coat, an Undo or another gesture comes while Shift is down, what the keys paint afterward is taken back separately.

Undo works during a pause, and ends any stroke in progress. What it brings back is saved at once, and the bucket asks before covering that brushwork. There's no redo, so Ctrl+Z undoes once however long it's down. After a reload or Start over, there's nothing to take back.

**Proved:**
- The trunk is kept as it was before each coat and each new gesture that touches it, and the newest 20 are never dropped. Undo brings back every patch of the newest, and whether that had brushwork.
- Neither painting nor undoing changes a moth, a bird, a count or the hour, or ends a pause.

It's only tested what makes one gesture, and which strokes touch the trunk.

### Carrying a moth

With Move chosen, a press that stays still for half a second picks up a moth. That press isn't a tap, and doesn't move the view. With no moth in reach, it's still a tap or a drag. With any tool, C picks one up at the cross, and puts it down again. Both work during a pause.

The moth follows the pointer or the cross, and stays under it when the wheel, the zoom buttons or the arrows move the view. While a finger carries it, other fingers and C are ignored. A touch that the browser cancels lets go, and a press on the tree lets go of a moth that the keys were carrying.

A moth that she puts down has that spot as its one sample, with its sign. Even if that's during a dusk, before its turn to fly, it rests until the next dusk or until something puts it up. It keeps its ring for four seconds of the world's time, so a pause keeps the ring, and a tap that startles other moths takes it.

A moth that she holds when dusk falls flies off from her hand, and searches as usual. If it was at the cross, the next C during that dusk is her letting go, and does nothing. From nightfall, C picks up again.

**Proved:**
- An empty hand picks up the nearest resting moth within 20 units, or nothing if there's none. She holds one at most, and it's the ringed one, even through a tap.
- It moves only with her hand, keeps its pattern and its shade, can't be eaten, and stays in her hand until she lets go or dusk falls.
- If she lets go on the trunk, it rests on the spot under her hand, with the wings that birds judge turned to the grain. Anywhere else, even on the dark rim that's drawn around the trunk, it's left in the air with a whole search ahead of it.
- None of this changes another moth, the paint, a bird or what Undo can take back. Nor does it move the clock, use up a random number or end a pause.

### Field trials

She sets up a trial from the colony. She chooses two different patterns, 50 to 1,200 moths of each in steps of 50, a guess, and a *luck number* from 1 to 99, which stands for all of the trial's chance. The form opens on 300 soot, 300 chalk and luck 1, and later on the choices of the last trial that she started, even by Try again. Those outlast a reload and Start over. The form always needs a fresh guess, changing a pattern clears the guess, and Cancel forgets what was on it.

A trial starts at normal speed, and ends at the next dusk. Her moths fly up from the foot of the tree, each toward a spot at random, and vary in shade as much as the young of one parent do. Stop, Start over or a reload ends it early.

Meanwhile the colony and its chart are put away, and any moth that she's carrying is first let go. The paints are locked, and a drag moves the view. Move is locked too, so that she gets back the tool that she had. The figures must depend on her choices alone, so C does nothing, and a long press is still a tap. The zoom and the choice of a bird's eyes carry over, both ways.

The result gives each pattern's released, eaten and surviving moths, and the percent that survived. Unless the trial was disturbed, it also gives a verdict, her guess, and whether that was right. Try again takes the next luck number, or 1 after 99. The notebook's results outlast a reload in that tab, and Start over clears them. Each has a picture of its painting, which shows one patch in 16 in flat colors, and so doesn't show which way stripes run.

**Proved:**
- A trial has a world of its own, so what's proved above of moths and birds is true there too. It begins at dusk, with every moth in the air and six birds who have caught nothing. Each pattern's resting, flying and eaten moths always add up to the number that she chose, so no young hatch.
- The colony comes back as it was. No command or step in a trial changes its moths, birds, memories, counts, hour, chart or random numbers to come, or the painting, or what Undo can take back. Nor does a tap, Pause or Fast forward change its speed. Her hand does nothing.
- A trial is made from the trunk and her choices alone, is never given her guess, and begins the same whichever pattern is listed first. Its steps are all one length at any speed, and its trunk never changes. Once it's over, nothing changes it.
- A tap *disturbs* a trial if it startles a moth, and not otherwise. Until one does, taps change only their ripple and which moth is ringed.
- Only a trial that's over is recorded, with its own counts. The notebook keeps the last six, newest first.
- Percents are rounded to the nearest, with halves going up. In an undisturbed trial, a pattern is named as safer just if its percent leads by 10 or more, and it then did keep the larger share of its moths. Otherwise it's too close to call.

So in one kind of browser, the same painting, moths and luck number give the same figures. It's only tested that they do so after a reload, and whichever moth is ringed.

### The view, the keys and the page

Scrolling or pinching zooms. The trunk fills the window's height at first, and Zoom out and Show all reach the whole of it, in a window of any shape.

| Keys | What they do |
|-|-|
| W, A, S and D | They move the cross, and paint while Shift is down. Their strokes are level or upright, so slanting stripes take a pointer or the bucket. |
| T and C | T taps at the cross, and C picks up or puts down a moth there. |
| 1 to 6, and M | They choose a paint, or Move. |
| Ctrl+Z or Cmd+Z | They undo. |
| P, F and ? | They pause, fast forward and open Help. |
| +, - and the arrows | They zoom and move the view, while the tree has the focus. |

The chart ends at "Last dusk", so it leaves out today's catches, and that end has no label until there has been a dusk. Help opens at its top every time. Where it has to scroll, "Back to the tree" stays in sight at its foot, and has the focus. On a short screen, a result's headline, both percents and both buttons show at once, and the rest may scroll. The result and the dialogs are tested in Chromium, in windows from 320 by 480 and 568 by 320 up.

## Limits

- Two kinds of browser may give a trial different figures, since they may round sines differently. That's accepted, and whether any do hasn't been tried.
- Through a bird's eyes, the ringed moth keeps its bold ring, even if the bird can't see it.
- If the browser never reports a button's release, the drag or the carry goes on.
- The warning that changes couldn't be saved may cover the tools, and isn't repeated.
- The letter keys go by their letters, so they need a Latin layout.
- Apart from the choice of signs, nothing about the picture is proved. Its tests use a software GPU, and it hasn't been tried on a real one.
- The claims share a few helpers with the code, so a slip in one wouldn't break a proof. Those are tested instead. They say which patch is under a place, what sum makes a contrast, and when each part of the day begins.
- It isn't proved that the page never panics, since a few indexes and sums are checked as it runs. Stet's proofs about pages are still experimental.

## The code

Everything is in site/src, where app.stet lays out the page.

| Folder | What's there |
|-|-|
| rules/ | This is the world, with no page or GPU in it, and most of the claims. Begin at world.stet, or for field trials at trial.stet. |
| picture/ | These are the shaders, which begin at scene.stet. There are no images, since every shape is cut out of a quad. trail.stet works out the ringed moth's rings and badges. |
| ui/ | This is the page. Begin at stage.stet, which owns the world and obeys the commands that the rest sends it. |
| tests/ | These tests open the page, and each file is named for its subject. |
| helpers/ | This has all that tests share, so no file of tests imports another. |

In each frame, the stage calls on frames.stet to keep time, autosave.stet to save, report.stet to count and display.stet to draw. Input arrives at easel.stet, which is the canvas, and at controls.stet, which has the keys. From there, pointer.stet follows what a press is doing, taps.stet decides which presses are taps, cross.stet has the keys' cross, hand.stet carries a moth, and camera.stet moves the view.

A module's own tests lie beside it, as bark.tests does beside bark.stet. In helpers/, opening.tests opens the page, steps.tests and canvas.tests work it, and readings.tests reads it back. walls.tests and worlds.tests make trunks, worlds and trials, and the first has a slow model of contrast. To run one file, name it, as in `stet test site/src/tests/undo.tests`.

The page uses Stet's look, icons, data table, dialogs, tooltips, shortcuts and gestures. Gestures has no long press, so pointer.stet times that. The page takes the rules and buttons of extra/zoomable, but not its frame, which pans on a drag where this paints. It leaves out toasts, since a tap's count belongs at the place that was tapped. A trial's form has the browser's own selects and not those of widgets/menus, since its options are plain words and numbers. Its result is a card and not a dialog, so that the notebook can be read beside it. Results are bars and a list of pictures, with no columns for a data table.
