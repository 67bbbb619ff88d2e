# Moths on Painted Bark

2,400 moths hide on a broad trunk, and six birds hunt them. At dusk each moth lands on five spots, goes back to the one that hides it best, and turns to lie along the grain. At dawn the birds set out, each thinking of the pattern that it caught last. The survivors' young replace the eaten, so the colony slowly comes to match whatever you paint. A day lasts 72 seconds.

- **Tap** to startle the moths, and learn how many were there. One is ringed, and so is each spot that it tries: green for a good match, and red for a bad one.
- **Drag** to paint stripes, lichen, soot, chalk or clay, or to wash them off. Stripes follow your hand, and the bucket coats the whole trunk.
- **Scroll or pinch** to look closely.
- **Choose a bird** in the notebook to see only the moths that it would notice.
- **Fast forward** through a week on a sooty trunk, and watch the chart.

It's written in Stet, and needs a browser with WebGPU.

    stet run      # serves it at http://127.0.0.1:8080
    stet prove    # proves the claims
    stet test     # runs the tests, some of which need Chromium

## Its rules

**Resting, flying and eaten moths add up to the number released** (colony.stet).
- Proved: the sum always holds. Startling the moths or moving them neither adds nor loses one. Eating removes one moth if the one that's named is still resting, and none otherwise. Hatching tops the colony up to 2,400.
- Only tested: that the moth which goes is the one that was pecked, a tap's count, and the figures on the page.

**A moth settles on the best match among the spots that it sampled** (search.stet, camouflage.stet).
- Proved: a resting moth's perch is one of its samples, no other sample hid it better, and it's turned to the grain that it found there. Taking off forgets the old samples. Lining up with the grain never makes a moth plainer, and its own pattern always hides it better than any other.
- Only tested: that its body lands on each of the five spots and ends on the chosen one, and that on the first night all have settled by dawn.

**Birds judge only the visible contrast and their own catches** (memory.stet). The function that judges is given nothing but one bird's last four catches, and each moth's pattern and contrast.
- Proved: a bird picks the most striking moth that it notices, and passes only if it notices none. The pattern that it caught last is the one that it knows best. At a contrast from 14 to 47, it notices that pattern, and misses any that it doesn't remember catching. A perfect match is never noticed, and less contrast never hurts.
- Only tested: that a bird remembers the moth that it really ate, that the contrast it's given is with the bark that's under the moth now, that each pattern is drawn in about the color that's judged, that a pattern is safer when it's rare, and that soot moths multiply on soot.

Nothing about the picture is proved. site/src/app.tests looks in it for the paints, the moths, the birds, their thoughts and the rings. Those tests use a software GPU, and it hasn't been tried on a real one.

## Where the brief was silent

- A moth judges a spot as it was when it stood there, so paint can catch it out. It stays put until dusk, a tap, or a peck right beside it.
- A moth counts as flying until it has settled, even while it stands on a sample. Birds take only resting moths.
- The first moths are put straight on the bark, with that spot as their one sample.
- The young count as released. One in 16 has a pattern at random, so a lost pattern can come back.
- Contrast is taken under the middle of a moth, from color, markings and grain. It leaves out furrows, shadows and overlapping moths.
- Nothing is saved, so a reload brings back the first painting.

## The code

In site/src, rules/ is the world, with no page or GPU in it, and begins at world.stet. picture/ has the shaders, and begins at scene.stet. ui/ is the page, and begins at stage.stet. There are no images, since every shape is cut out of a quad.

The page uses Stet's look, icons, data table, dialogs, tooltips, shortcuts and gestures. It takes the rules and buttons of extra/zoomable, but not its frame, which pans on a drag where this paints. It leaves out toasts, since a tap's count belongs at the place that was tapped.
