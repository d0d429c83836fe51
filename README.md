# Draw a Bicycle From Memory

You're given two wheels. Add tubes, a saddle, pedals, handlebars and a chain, and send in the test
rider. The frame may fold up, a snail may overtake, or the ride may end in a haystack. A report then
names the parts to blame. A mechanic can mend your drawing, or it can morph into a sound design. A
folding bike and a tandem follow.

    stet run --watch    # serves the page, and prints its address
    stet prove --thorough
    stet test --thorough --scripts

It's HTML and SVG, written in Stet. The mechanic runs as Wasm, in a worker. Stet's pages are
experimental, and this one has only been tried in Chromium.

## Using it

- Pick a part. Drag to draw a tube or a chain, or click its two ends. Click to fit anything else. A
  gold ring shows where it will join. Tubes that only cross aren't joined.
- On the sheet, the arrow keys move the pen (faster with Shift) and Enter clicks. Escape drops a
  stroke, and Ctrl+Z and Ctrl+Shift+Z undo and redo.
- The box has 24 tubes, one chain more than there are riders, and four hinges for the folding bike.
  Each rider has a saddle, pedals and handlebars. One fitting too many moves the nearest like it.
- Each challenge's drawing is saved in your browser. Each has its own Undo, which lasts until you
  reload, or draw in another of the browser's tabs.
- A tandem's only saddle, pedals or handlebars belongs to the rider whose own is nearer to it in the
  sound design, measured along the road. A tie goes to the front rider.
- The front rider does the talking, in a bubble that follows their head. But if the ride is about a
  missing part that only the rear rider lacks, they do.
- On a phone that's on its side, the tools stand beside the sheet, and a swipe in either margin
  scrolls. That's in any window under 1,024 by 480 that's wider than it's high.
- "Copy link" shares a ride, and opening a link leaves your own drawings alone. A link that loses
  its last digit opens as another bike, with no warning.

## The checks

The page gives each one's exact rule. They're listed here from the worst failure down.

1. **A braced frame.** Everything is attached. Joints pivot, so triangles have to lock together the
   rear hub, the pedals, the saddle or its post, and the head. A head tube counts as one corner.
2. **A driven wheel.** Each pair of pedals is on a hub, or is chained to one.
3. **A free steering fork.** The fork meets the frame in one place. One pair of handlebars turns
   with it, no saddle does, and no chain ties it to the frame. A single joint that holds pedals, a
   saddle or its post is the head only if handlebars are on it, or on a stem from it. A basket turns
   with the fork and doesn't lock it. That's any tubes that join the stem, or the handlebars on it,
   to the fork below the head or to its hub, and touch nothing else. But a stem has no basket if it
   stands on a single joint that holds pedals, a saddle or its post, or if it meets a head tube in
   two places. The number of tubes and bends makes no difference.
4. **A clean fold,** for the folding bike. Some of the hinges, with the rest left latched, cut every
   run of tubes between the rear wheel and the fork, and no chain crosses the cut. If several cuts
   work, the bike folds at the one nearest its rear wheel.

The brief leaves these open, so they're our choices. The page states each of them.

- Handlebars on a bend end the fork, or a top tube with no down tube would pass for a piece of it.
- Every saddle has to be on the rear wheel's side of a head tube, or a top tube under a seat post
  could count as one corner.
- A locked fork has to be braced like the rest of the frame. But the frame keeps any head that it'd
  have with one tube fewer at the front hub, so that such a lock doesn't collapse a sound bike.
- A stem is beyond the head, so handlebars on the frame are never on one. The fork's own tube is a
  stem where it runs on above the head.
- Tubes that also touch the frame or the head tube aren't a basket, and count as any others do. So
  does one that ends on a bend in the fork, where it's a third tube and ends the fork.
- Where the fork's own tube runs on above or below the head, it isn't a second place for a stem to
  meet the head tube. On a separate head tube, every joint counts.
- If a stem meets a head tube twice, one of its own tubes can be the head tube, with a basket beyond
  it, only if the frame is braced that way.
- A hinge joins nothing, but it has to be attached. So one in mid-air fails the frame check.

## Which way it faces

Either wheel may be the front. A drawing faces the way that passes every check, or else the way that
fails only the fold. If that doesn't settle it:

1. The rear wheel is the one with more tubes and chains on its hub.
2. If that's level, the front wheel is the one with fewer tubes on its shortest run to any
   handlebars. No run counts as the longest.
3. If that's level too, it faces right.

**This may misread an odd bike that fails.** [This one][heavy] has more on its front hub, and faces
right because it passes that way. With a stray tube it fails both ways, so it's taken to face left.
**Common slips together can turn a failing bike round, too.** [This one][backward] is the sound
bicycle with a tube from its pedals to its front hub, and its chain on that wheel. It's taken to
face left, so the report names neither slip.

A bike that faces left gets the verdict, blame, ride, repair and sound design that its mirror image
would, mirrored. It stays the way round that it was drawn on every screen, and no words or numbers
are mirrored. "Front" and "rear" mean its own. Saddles and handlebars point the way that it faces,
on the sheet too, so a stroke can turn them round. Saved drawings and links don't record the facing.

The sheet works this out after each change. On our test machine that took about 20 ms on a scribble
of 24 tubes, and a third of a second with all 24 laid along one line.

[heavy]: /?bike=bicycle_tube-220-350-520-160_tube-580-350-505-112_saddle-420-223_pedals-580-350_handlebars-505-112_tube-580-350-660-260
[backward]: /?bike=bicycle_tube-220-350-368-372_tube-220-350-311-182_tube-368-372-296-132_saddle-296-132_pedals-368-372_handlebars-514-130_tube-311-182-526-170_tube-368-372-538-210_tube-580-350-514-130_tube-368-372-580-350_chain-368-372-580-350

## Pedals that hit the road

A pair of pedals is too low when its axle is 40 units or less above the ground, which is two squares
of the graph paper. That goes by where it was drawn, attached or not, in every challenge and either
way round. No other kind of part counts.

- The report says "The pedals hit the road." once, below its other findings, and names each pair
  that's too low. Picking that shows the drawing with those pedals marked and labeled.
- While the bike moves along the road, sparks fly back from under each such pair. One that stands
  still, stalls or collapses makes none.
- It isn't one of the checks, so it changes no verdict, stamp, stunt or facing. A sound bike with
  low pedals gets "It rides!".
- The mechanic doesn't set out to raise low pedals. The ride of a repair gets the finding and the
  sparks by where the repair has them.

## The mechanic

After a failed ride, "Ask the mechanic" looks for a repair: one to four steps that make the bike
pass every check the way round that it faces, within what the box holds. A step is one of these.

1. **Close a gap.** A joint other than a hub moves at most 40 units, with everything on it, to a
   joint that shares no tube with it, or to the nearest point of a tube that it isn't on.
2. **Erase** a part.
3. **Add** a tube or chain between two joints, or a fitting on a joint. A hinge may also go midway
   between two neighboring joints of a tube.
4. **Move** a fitting, or one end of a tube or chain, to a place where it could be added.

The mechanic takes the first of these that works, and never misses one.

- One gap, or else two. The least distance in all wins.
- One erasure. The part drawn last wins.
- One addition, or else one move. The part that ends up nearest to one of its kind in the sound
  design wins.

Otherwise it looks for a longer repair with no needless step, favoring fewer steps and then the same
things. **Here it may give up, though a repair exists,** but never on the sound bicycle or tandem
with two parts erased. It then says that it found no small repair, and offers the sound design. A
drawing gets the same answer every time, on any machine.

"Ride the repair" sends the rider out on the mechanic's version, and "Copy link" there shares that.
Your drawing only changes if you "Keep the repair", which one Undo takes back. That's offered only
while the bike that failed is your saved drawing.

You can leave while the mechanic looks. On our test machine, a bike with a few slips took under half
a second, a scribble of a dozen tubes about one, and the worst knot of a dozen about three. The
worst knot of all 24 took sixteen.

The ticket left these open, so they're our choices.

- Each step is taken on the bike that the one before left, so one joint may close two gaps in turn.
  No step may leave a part drawn twice. A hinge counts as a joint.
- A tube's nearest point is rounded to the nearest whole unit, and a midway point is rounded down.
  For a bike that faces left, that's done on its mirror image.
- If either of two joints could move to the other, the one with fewer tubes does.
- Of longer repairs with as many steps, the fewest moves wins, then the fewest additions, and then
  the fewest erasures. A shorter repair still beats them all, however odd it looks.
- Parts keep the report's names throughout, even after one of their kind is erased.
- A link holds only a bike, so whoever opens one to a repair isn't told that it was mended.
- A repair is shown and ridden the way that its drawing faces. Once it's kept or shared, it's a
  drawing like any other, so one that passes both ways round may then face the other way.

## The limits of its physics

This is a toy's physics. A tube is stiff however long it is, a head tube can be any length, and a
weld has no strength, so some real bicycles would fail and some silly ones pass. A collapse is
simulated from the drawn joints, and the other stunts are scripted. To see a bike below, add its
link to the page's address.

**A tube may look shorter as it swings in a fold, but never longer.** Every joint keeps its height,
and the front half swings round its hinges. If one is ahead of another, the front half swings round
the foremost, and the stretch between them turns half as far, which brings them nearly into line.
The rear half's joints never move, so that stretch starts ahead of them. A tube may look kinked at a
joint or a latched hinge in that stretch.

**The checks don't look at shape.** No length or angle counts, and the player doesn't place the
head. Each of these is connected just as a sensible bike could be, so it gets "It rides!".

- [A tube from the pedals to just above the front hub][girder]. The fork counts as a head tube.
- [No seat tube, and pedals on the rear hub][square]. The down tube counts as a head tube.
- [No down tube, a low top tube, and handlebars on the fork][low]. That counts as a bent fork, whose
  head is a joint that holds neither the saddle nor the pedals.

**A real basket locks the fork if its stem stands on a single joint that holds pedals, a saddle or
its post, or meets a head tube in two places.** Connections can't tell it from a frame with a tube
to its front hub, and catching that slip matters more. [This bike][shopper] steers at its pedals,
and rides without its basket. With it, it only goes straight.

**A part isn't blamed for moving the head.** With [a saddle on a separate head tube][seated], the
fork swivels lower down. The report names the tubes and handlebars that this leaves at fault, and
not the saddle. A tube from the frame to the middle of such a fork does the same. **So a spare
tube at a fork's bend can collapse a bike without being named.** [This lamp bracket][bracket] ends
the fork there, and the report names the upper fork, the front wheel and the handlebars.

[girder]: /?bike=bicycle_tube-220-350-380-370_tube-220-350-320-180_tube-380-370-320-180_tube-320-180-520-160_tube-380-370-520-160_tube-520-160-580-350_tube-380-370-573-328_saddle-320-180_pedals-380-370_handlebars-520-160_chain-380-370-220-350
[square]: /?bike=bicycle_tube-220-350-380-370_tube-220-350-320-180_tube-380-370-520-160_tube-320-180-520-160_tube-520-160-580-350_saddle-320-180_pedals-220-350_handlebars-520-160
[low]: /?bike=bicycle_tube-220-350-370-370_tube-220-350-320-180_tube-370-370-320-180_saddle-320-180_pedals-370-370_chain-370-370-220-350_tube-345-275-520-160_tube-520-160-580-350_handlebars-532-198
[shopper]: /?bike=bicycle_tube-220-350-368-372_tube-220-350-311-182_tube-368-372-296-132_chain-368-372-220-350_saddle-296-132_pedals-368-372_handlebars-514-130_tube-368-372-580-350_tube-368-372-514-130_tube-514-130-640-200_tube-640-200-580-350
[seated]: /?bike=bicycle_tube-220-350-380-370_tube-220-350-320-180_tube-380-370-320-180_tube-320-180-520-160_tube-380-370-535-207_tube-520-160-535-207_tube-535-207-580-350_saddle-520-160_pedals-380-370_handlebars-520-160_chain-380-370-220-350
[bracket]: /?bike=bicycle_tube-220-350-370-370_tube-220-350-320-190_tube-370-370-320-190_saddle-320-190_pedals-370-370_chain-370-370-220-350_tube-320-190-520-160_tube-370-370-520-160_handlebars-520-160_tube-520-160-540-290_tube-540-290-580-350_tube-540-290-610-260

## Its rules, and what holds it to them

The proofs are about what the page works out. Three gaps apply to all of them.

- That the screen shows what was worked out is only tested. That goes for the report and its stamps,
  the pictures, the repair's sentences, and showing a bike that faces left the way it was drawn.
- Whether a point is close enough to a tube to lie on it is only tested, and so is the order of the
  points along it. The proofs take both as given.
- That the checks always finish, and never panic, is only tested.

**The verdict depends only on which parts are connected, and a design that meets the stated checks
passes.** The checks and the rule for facing are told what's joined to what, each way round. They
see no coordinates, and never see the sound designs. The rulebook, `rules/rulebook.stet`, restates
the checks' exact rules for the prover.

- Proved: a drawing passes if it or its mirror image meets the rulebook, and only then. So one that
  passes has a braced frame, pedals that drive a hub, one pair of handlebars that turns the fork,
  and if it's a folding bike, some hinges that cut its frame.
- Proved: a part is joined at its ends, and a tube also to any hub, fitting or end that lies along
  it. Nothing else is joined, and a hinge doesn't join one tube to another.
- Proved: a drawing and its mirror image pass or fail together, and they never both face left. If
  just one way round gets through the first three checks, it faces that way. The three tie-breaks
  are only tested, and they decide the facing of any bike that fails those checks both ways round.
- Proved: if the wheels are joined and nothing is loose, each check fails just when its rule is
  broken. The frame, the steering and the fold go by the head that was chosen. If there's no head to
  choose, the steering fails.
- Proved: a check is stamped as failed just when it found a fault. If the wheels aren't joined, the
  steering and the fold fail only for a missing part, and are never stamped as passed.
- Proved without the rulebook, as a check on it: no bike passes if it's short of a saddle, pedals or
  handlebars, if a fitting or a chain's end is in mid-air, if a tube or a chain is drawn from one
  hub to the other, or if it has pedals on neither a hub nor a chain.
- Proved: adding, moving or erasing hinges doesn't change whether a bike gets through the first
  three checks, and one more hinge never fails a bike that passed. Both need every hinge attached,
  whichever way round the bike is read.
- Only tested: that the rulebook says what the page's words do. There are examples for its
  conditions, and the triangle rule is compared with Laman's theorem on every frame of up to five
  joints. Whoever changes the words or the rulebook has to read one against the other.
- Only tested: that a stem on a loaded joint, or one that meets a head tube twice, has no basket
  however its tubes are bent or divided. So is that a basket from the handlebars on any other stem
  changes none of the checks that a bike fails.
- Only tested: what else fails on a bike that's in pieces, and the frame and fold checks on one with
  no head.
- Only tested: the order and direction of the strokes don't change which faults are found. Unless it
  turns the bike round, a stray tube changes no other finding, and an attached hinge changes nothing
  that the first three checks find or blame.

**Every failure names the parts responsible.** `rules/fairness.stet` says which those are. The blame
goes by the way that the bike is taken to face and by the head that was chosen, so if either isn't
what the player meant, it can fall on other parts.

- Proved: each fault names at least one thing. Unless it's one of the four that follow, it names all
  of its causes and nothing else, such as every loose part, every chain that ties the fork, or the
  kind of part that's missing.
- Proved: a locked fork names its wheel, the tubes at that hub, and the saddles or pedals that keep
  a joint from being the head. If none do, it names any that weigh on what would be its head tube.
  With a basket, that has to be the fork's own tube.
- Proved: an undriven wheel names each attached pair of pedals that reaches no hub. Anything else
  that it names is a chain or a missing chain, and never an attached chain with pedals at each end.
- Proved: a blocked fold names every hinge. Anything else that it names is a tube.
- Proved: an unbraced frame names nothing but wheels and the frame's attached tubes, pedals and
  saddles.
- Only tested: which other chains an undriven wheel names, and that it names a missing one just when
  it names none. So is which tubes a blocked fold names, and that the parts named for an unbraced
  frame are the weak ones.
- Only tested: that a check with several faults lists them all, and which head a failing bike is
  judged by when several could serve.

**The test ride uses exactly the parts that were drawn.**

- Proved: at every moment, the ride's bike has one part for each that was drawn, of the same kind,
  and no others.
- Proved: each part's ends stay where they were drawn on the bike, except in two kinds of ride. One
  is a collapse, and the other is a folding bike's trip to the station. In those, where the parts
  are is only tested, from start to end.
- Proved: the ride is a collapse just when the frame check fails, and a finish just when the first
  three checks pass. A bike that fails on its frame or its drive never moves along the road, and one
  that fails on its steering never swerves. That a sound bike does move and swerve is only tested.
- Proved: when a bike that passes is folded, no chain crosses the fold. That it folds at the clean
  cut nearest the rear wheel, and nothing behind that moves, is only tested.
- Only tested: no tube is ever longer in a fold than it was drawn, measured through its hinges, and
  no joint changes its height. That's tried on generated bikes that fold, or try to.
- Proved: adding or erasing a part changes no other, except that one fitting too many replaces one
  of its kind. That it's the nearest is only tested.

**No rider asks for a part that they're using.**

- Proved: if the ride is about a missing saddle, pedals or handlebars, and the bike has fewer of
  them than riders, then the rider who speaks has been given none. In any other ride it's the front
  rider who speaks.
- Only tested: which rider is given a tandem's only one, that the riders are posed on what they're
  given, and that the bubble points at the speaker.

**The finding names all the pedals that are too low and no others, and only those make sparks.**

- Proved: the list of low pedals has each pair that was drawn 40 units or less above the ground,
  once, and nothing else. It's the same for the mirror image, and never has pedals on a hub.
- Proved: sparks start from under those pairs and nowhere else, so a bike with no low pedals has
  none. Whenever one pair makes sparks, they all do.
- Proved: there are no sparks before the bike sets off, after it reaches the finish, or if it fails
  on its frame or its drive.
- Only tested: that there are sparks all the while it moves, and none once it's in the haystack.
  Also how they fly, and their size on a phone.

**Every repair that's offered passes, and differs from the drawing by just the steps listed.** The
search only proposes steps. `Repair.of` takes them and runs the real checks, so this rule is checked
on every call, and the proofs are that nothing else gets past it. `rules/manual.stet` restates the
steps for the prover.

- Proved: a repair has one to four steps, and its bike passes with parts from the box, the way round
  that the drawing faces. It's the drawing with those steps taken and no other change, so any part
  that no step touches is still where it was drawn. Its ride passes.
- Proved: closing a gap moves a joint other than a hub at most 40 units, to a joint that shares no
  tube with it or to a tube that it isn't on. Parts other than hinges are only added or moved to
  joints. Where a hinge may go, and which point of a tube is nearest, are only tested.
- Only tested: that a repair is found, which one, and that no step is needless. The search goes by
  `rules/gauge.stet`, a quick copy of the rulebook that's compared with the real checks on generated
  bikes. Its short repairs are compared with those of a slow mechanic who tries every step. It's
  also run on the sound bicycle and tandem with each pair of parts erased.

**Your drawings don't change, and your ride isn't mended, until you ask.** The compiler checks that
asking for a repair and starting its ride never touch the browser's storage. The rest is only
tested, such as when a repair can be kept, and that its ride is marked as the mechanic's.

The gestures, the layout, undo, saving, links, the rest of the riders' moves and the morph are only
tested.

## The code

In site/src, `rules/` has the drawing, the checks and the mechanic, and `motion/` has the geometry
of aiming, the ride, its speech bubble and the morphs. Neither has vars or views. `state/` has the
vars, and `views/` draws them. To read the checks, start at `rules/verdict.stet`, and for the
mechanic, at `rules/mechanic.stet`. Beside them, `rulebook`, `fairness`, `unridable`, `hinges` and
`manual` are only for the prover. A change to a check needs the same change in `gauge`. Baskets are
found by `rules/basket.stet`, and low pedals by `rules/clearance.stet`, which the checks and the
mechanic never call.

The checks, the mechanic and the ride only know bikes that face right. `rules/facing.stet` turns a
drawing that way, and the `Faced` view mirrors its picture back.

The page uses Stet's look, icons, tabs, toasts, tooltips, shortcuts and undo. It leaves out
extra/zoomable, since a drag on the sheet has to draw, and there it would pan.
