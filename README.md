# Draw a Bicycle From Memory

You're given two wheels. Add tubes, a saddle, pedals, handlebars and a chain, and send in the test
rider. The frame may fold up, a snail may overtake, or the ride may end in a haystack. A report then
names the parts to blame, and your drawing can morph into a sound design. A folding bike and a
tandem follow.

    stet run --watch    # serves the page, and prints its address
    stet prove --thorough
    stet test --thorough --scripts

It's HTML and SVG, written in Stet. Stet's pages are experimental, and this one has only been tried
in Chromium.

## Using it

- Pick a part. Drag to draw a tube or a chain, or click its two ends. Click to fit anything else. A
  gold ring shows where it will join. Tubes that only cross aren't joined.
- On the sheet, the arrow keys move the pen (faster with Shift) and Enter clicks. Escape drops a
  stroke, and Ctrl+Z and Ctrl+Shift+Z undo and redo.
- The box has 24 tubes, one chain more than there are riders, and four hinges for the folding bike.
  Each rider has a saddle, pedals and handlebars. One fitting too many moves the nearest like it.
- Each challenge's drawing is saved in your browser. "Copy link" shares a ride, and opening a link
  leaves your own drawings alone.

## The checks

The page gives each one's exact rule. They're listed here from the worst failure down.

1. **A braced frame.** Everything is attached. Joints pivot, so triangles have to lock together the
   rear hub, the pedals, the saddle or its post, and the head. A head tube counts as one corner.
2. **A driven wheel.** Each pair of pedals is on a hub, or is chained to one.
3. **A free steering fork.** The fork meets the frame in one place. One pair of handlebars turns
   with it, no saddle does, and no chain ties it to the frame.
4. **A clean fold,** for the folding bike. Hinges cut every run of tubes between the rear wheel and
   the fork, and no chain crosses the cut.

This is a toy's physics. A tube is stiff however long it is, and a weld has no strength, so some
real bicycles would fail and some silly ones pass. A collapse is simulated from the drawn joints,
and the other stunts are scripted.

## Its rules, and what holds it to them

**The verdict depends only on which parts are connected.** The checks are given a `Bike`, which is a
type with no coordinates in it, and they never see the sound designs.

- Proved: the search that the checks use finds just the joints that are connected.
- Proved: no bike passes if it's short of a saddle, pedals or handlebars, if a fitting or a chain's
  end is on neither a tube nor a hub, if a tube or a chain is drawn from one hub to the other, or if
  it has pedals on neither a hub nor a chain.
- Only tested: that good and unusual designs do pass, the rest of each check, which joints lie along
  a tube, and that the order of the strokes doesn't change which faults are found. The triangle
  rule is compared with Laman's theorem on every frame of up to five joints.

**Every failure names the parts responsible.**

- Proved: each fault names at least one thing, and each of those is a wheel, a part that was drawn,
  or a kind of part to add.
- Only tested: that they're the right ones, and that the report and the picture show them.

**The test ride uses exactly the parts that were drawn.**

- Proved: at every moment, the ride's bike has one part for each that was drawn, of the same kind,
  and no others. Unless it fails the frame check or reaches the station to be folded, each part's
  ends stay where they were drawn on the bike.
- Proved: the ride is a collapse just when the frame check fails, and a finish just when nothing but
  the fold fails. A bike that fails on its frame or its drive never moves along the road, and one
  that fails on its steering never swerves.
- Proved: adding or erasing a part changes no other, apart from the fitting that one too many moves.
- Only tested: how parts move in a collapse or a fold, and that the SVG shows the ride's parts.

The gestures, undo, saving, links, the rider and the morph are only tested.

## The code

In site/src, `rules/` has the drawing and the checks, and `motion/` has the geometry of aiming, the
ride and the morph. Neither has vars or views. `state/` has the vars, and `views/` draws them. To
read the checks, start at `rules/verdict.stet`.

The page uses Stet's look, icons, tabs, toasts, tooltips, shortcuts and undo. It leaves out
extra/zoomable, since a drag on the sheet has to draw, and there it would pan.
