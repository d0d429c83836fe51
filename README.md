# Draw a Bicycle From Memory

Almost everyone recognizes a bicycle, yet many people can't draw one that works. This page gives you
two wheels. You add tubes, a saddle, pedals, handlebars and a chain, and send in a test rider. The
frame may fold up, a snail may overtake, or the ride may end in a haystack. A report then names the
parts to blame. A mechanic can mend your drawing, or it can morph into a sound design. A folding
bike and a tandem follow.

## How to start it and play

Run `stet run --watch` in this folder, and open http://127.0.0.1:8080. If it prints another address,
use that one here and in the links below.

### An example

1. Open [this bicycle][example]. It's sound, but for one more tube from its pedals to its front hub.
2. Watch it ride into the haystack, or press "Skip to the verdict". The report says **"It only goes
   straight."** The frame and the drive pass, and the steering fails. The report names **tube 6**,
   which is the fork, **tube 7**, which is the extra one, and the **front wheel**.
3. Press "Ask the mechanic". The repair has one step, **"Erase tube 7."**
4. Press "Ride the repair". This ride ends with **"It rides!"**

### Drawing your own

- Pick a part. Drag to draw a tube or a chain, or click its two ends. Click to fit anything else. A
  gold ring shows where it will join. When you're done, press "Send in the test rider".
- On the sheet, the arrow keys move the pen, faster with Shift, and Enter or Space clicks. Escape
  drops a stroke, Ctrl+Z undoes and Ctrl+Shift+Z redoes.
- Each challenge's drawing is saved in your browser. Each has its own Undo, which lasts until you
  reload, or draw in another of the browser's tabs.
- "Copy link" shares the ride that you're watching. Opening a link leaves your own drawings alone.
- On a phone that's on its side, the tools stand beside the sheet, and a swipe in either margin
  scrolls. That goes for any window under 1,024 by 480 that's wider than it's high.

## Its rules

The box has 24 tubes, one chain more than there are riders, and four hinges for the folding bike.
Each rider has a saddle, pedals and handlebars, and one fitting too many moves the nearest like it.

Only the connections decide whether a bike passes. Parts join at their ends, and a tube also joins
any hub, fitting or end that lies along it. Tubes that only cross aren't joined, and a hinge joins
nothing. The test ride uses exactly the parts that were drawn, and acts out their worst fault.

### The checks

These are listed from the worst failure down. The page gives the exact words of each. The *head* is
where the fork meets the frame, and it's either a single joint or a head tube.

1. **The frame has to be braced.** Every part is attached, even a hinge. Joints pivot, so triangles
   have to lock together the rear hub, the pedals, the saddle or its post, and the head. A head tube
   counts as one corner. A locked fork has to be braced too, but the frame keeps any head that it
   would have with one tube fewer at the front hub, so such a lock doesn't collapse a sound bike.
2. **A wheel has to be driven.** Each pair of pedals is on a hub, or is chained to one.
3. **The fork has to steer freely.** It meets the frame in one place, at the head. One pair of
   handlebars turns with it, no saddle does, and no chain ties it to the frame.
   - The fork carries on round a bend where just two tubes end, unless handlebars are there.
     Otherwise a top tube with no down tube would pass for a piece of it.
   - A *stem* is beyond the head, so handlebars on the frame are never on one. The fork's own tube
     is a stem where it runs on above the head.
   - A *loaded joint* is one that holds pedals, a saddle or its post. It's the head only if
     handlebars are on it, or on a stem from it.
   - Every saddle has to be on the rear wheel's side of a head tube. Otherwise a top tube under a
     seat post could count as one corner.
4. **A folding bike has to fold cleanly.** Some of the hinges, with the rest left latched, cut every
   run of tubes between the rear wheel and the fork, and no chain crosses the cut. If several cuts
   work, the bike folds at the one nearest its rear wheel.

### Baskets

A basket is any tubes that join the stem, or the handlebars on it, to the fork below the head or to
its hub, and touch nothing else. It turns with the fork and doesn't lock it. Tubes that also touch
the frame or the head tube count as any others do, and so does one that ends on a bend in the fork.

A stem has no basket if it stands on a loaded joint, or if it meets a head tube in two places,
however many tubes and bends it has. Connections can't tell such a basket from a frame with a tube
to its front hub, and catching that slip matters more. So [this bike][shopper], which steers at its
pedals, rides without its basket and only goes straight with it.

- Every joint of a separate head tube counts as a place. Where the fork's own tube runs on above or
  below the head, it doesn't.
- If a stem meets a head tube twice, one of its own tubes can be the head tube, with a basket beyond
  it, only if the frame is braced that way.
- On a bike with a basket, a saddle or pedals are blamed for weighing on the head tube only if
  that's the fork's own tube.

### Which way a bike faces

Either wheel may be the front. A drawing faces the way that passes every check, or else the way that
fails only the fold. If that doesn't settle it, the first of these that differs does.

1. The rear wheel is the one with more tubes and chains on its hub.
2. The front wheel is the one with fewer tubes on its shortest run to any handlebars. No run counts
   as the longest.

If both are level, it faces right. A bike that faces left gets the verdict, blame, ride, repair and
sound design that its mirror image would, mirrored. It stays the way round that it was drawn on
every screen, and no words or numbers are mirrored. "Front" and "rear" mean its own. Saddles and
handlebars point the way that it faces, on the sheet too, so a stroke can turn them round.

### Pedals that hit the road

A pair of pedals is too low when its axle is 40 units or less above the ground, which is two squares
of the graph paper. That goes by where it was drawn, attached or not, in every challenge and either
way round. No other kind of part counts. It isn't one of the checks, so it changes no verdict,
stamp, stunt or facing, and a sound bike with low pedals gets "It rides!".

- The report says "The pedals hit the road." once, below its other findings, and names each pair
  that's too low. Picking that shows the drawing with those pedals marked and labeled.
- While the bike moves along the road, sparks fly back from under each such pair. One that stands
  still, stalls or collapses makes none.
- The mechanic doesn't set out to raise low pedals. The ride of a repair gets the finding and the
  sparks by where the repair has them.

### The riders

A tandem's only saddle, pedals or handlebars belongs to the rider whose own is nearer to it in the
sound design, measured along the road. A tie goes to the front rider. The front rider also does the
talking, in a bubble that follows their head, unless the ride is about a missing part that only the
rear rider lacks.

### The mechanic

After a failed ride, "Ask the mechanic" looks for a repair, and you can leave while it looks. A
repair is one to four steps that make the bike pass every check the way round that it faces, within
what the box holds. A drawing gets the same answer every time, on any machine. There are four kinds
of step.

1. **Close a gap.** A joint other than a hub moves at most 40 units, with everything on it, to a
   joint that shares no tube with it, or to the nearest point of a tube that it isn't on. If either
   of two joints could move to the other, the one with fewer tubes does.
2. **Erase** a part.
3. **Add** a tube or a chain between two joints, or a fitting on a joint. A hinge may also go midway
   between two neighboring joints of a tube.
4. **Move** a fitting, or one end of a tube or a chain, to a place where it could be added.

Each step is taken on the bike that the one before left, so one joint may close two gaps in turn.
No step may leave a part drawn twice, and a hinge counts as a joint. A tube's nearest point is
rounded to the nearest whole unit, and a midway point is rounded down. Parts keep the report's names
throughout, even after one of their kind is erased.

The mechanic takes the first of these that works, and never misses one.

- It closes one gap, or else two. The least distance in all wins.
- It erases one part. The part that was drawn last wins.
- It adds one part, or else moves one. The part that ends up nearest to one of its kind in the sound
  design wins.

Otherwise it looks for a longer repair with no needless step. The fewest steps wins, however odd the
bike looks, then the fewest moves, additions and erasures in that order, and then the same things as
above. Here it may give up though a repair exists, but never on the sound bicycle or tandem with two
parts erased. It then says that it found no small repair, and offers the sound design.

"Ride the repair" sends the rider out on the mechanic's version, the way round that your drawing
faces. Your drawing only changes if you "Keep the repair", which one Undo takes back. That's offered
only while the bike that failed is your saved drawing.

## Its limits

**The physics is a toy's.** A tube is stiff however long it is, a head tube can be any length, and a
weld has no strength, so some real bicycles would fail. A collapse is simulated from the drawn
joints, and the other stunts are scripted.

**Some silly bikes pass,** since no length or angle counts, and the player doesn't place the head.
Each of these is connected just as a sensible bike could be.

- [This one][girder] has a tube from its pedals to just above its front hub. The fork counts as a
  head tube.
- [This one][square] has no seat tube, and its pedals are on the rear hub. The down tube counts as a
  head tube.
- [This one][low] has no down tube, a low top tube, and handlebars on its fork. That counts as a
  bent fork, whose head isn't a loaded joint.

**A part isn't blamed for moving the head.** With [a saddle on a separate head tube][seated], the
fork swivels lower down. The report names the tubes and handlebars that this leaves at fault, and
not the saddle. A tube from the frame to the middle of such a fork does the same. [This lamp
bracket][bracket] ends the fork at a bend, so the bike collapses, and the report names only the
upper fork, the front wheel and the handlebars.

**A bike that fails may be taken to face the wrong way,** and then the blame falls on other parts.
[This one][heavy] has more on its front hub, and faces right because it passes that way. With a
stray tube it fails both ways, so it's taken to face left. So is [the sound bicycle with two common
slips][backward], a tube from its pedals to its front hub and its chain on that wheel. The report
names neither slip.

**A tube may look shorter as it swings in a fold, but never longer.** Every joint keeps its height,
and the front half swings round the foremost of its hinges. If another is further back, the stretch
between them turns half as far, which brings them nearly into line. The rear half's joints never
move, so that stretch starts ahead of them. A tube may look kinked at a joint or a latched hinge
there.

**A link or a saved drawing holds only the parts.** Whoever opens a link to a repair isn't told that
it was mended, and a repair that passes both ways round may face the other way once it's kept or
shared. A link that loses its last digit opens as another bike, with no warning.

**A tangle takes longer.** The sheet works out the facing after each change. On our test machine
that took about 20 ms on a scribble of 24 tubes, and a third of a second with all 24 laid along one
line. The mechanic took under half a second on a bike with a few slips, about one on a scribble of
a dozen tubes, about three on the worst knot of a dozen, and sixteen on the worst knot of all 24.

**It has only been tried in Chromium,** and Stet's pages are experimental.

## What is proved, and what is only tested

| Subject | This is proved | This is only tested |
|-|-|-|
| The verdict | A drawing passes just when it or its mirror image meets the rulebook. | The rulebook says what the page's words do. |
| The blame | Every fault names something, and most name just their causes. | The parts named for an unbraced frame are the weak ones. |
| The ride | It has one part for each that was drawn, of the same kind, and no others. | The parts move as they should in a collapse or a fold. |
| The riders | If the bike is short of the part that's asked for, the rider who asks has none. | A tandem's only fitting goes to the nearer rider. |
| Low pedals | The list of them has each pair that's too low, once, and nothing else. | Sparks fly all the while the bike moves. |
| Repairs | Each one that's offered passes, and differs from the drawing by just its steps. This is checked on every call. | A repair is found, it's the right one, and it has no needless step. |

The proofs are about what the page works out. **That the screen shows it is only tested,** and so
are the gestures, the layout, undo, saving, links, the riders' moves and the morph. It's also only
tested that the checks always finish and never panic. So is whether a point is close enough to a
tube to lie on it, and the order of the points along it, which the proofs take as given. The rest of
this section has the finer points.

**The verdict.** The rulebook, `rules/rulebook.stet`, restates the checks for the prover. The checks
and the rule for facing see no coordinates, and never see the sound designs. These are proved.

- Parts are joined just as the rules above say.
- A drawing and its mirror image never both face left. If just one way round gets through the first
  three checks, it faces that way.
- If the wheels are joined and nothing is loose, each check fails just when its rule is broken,
  going by the head that was chosen. If there's no head to choose, the steering fails.
- A check is stamped as failed just when it found a fault. If the wheels aren't joined, the steering
  and the fold fail only for a missing part, and are never stamped as passed.
- No bike passes if it's short of a saddle, pedals or handlebars, if a fitting or a chain's end is
  in mid-air, if a tube or a chain is drawn from one hub to the other, or if it has pedals on
  neither a hub nor a chain. This is stated without the rulebook, as a check on it.
- Adding, moving or erasing hinges doesn't change whether a bike gets through the first three
  checks, and one more hinge never fails a bike that passed. Both need every hinge to be attached,
  whichever way round the bike is read.

The rest is only tested. There are examples of the rulebook's conditions, and its triangles are
compared with Laman's theorem on every frame of up to five joints. Tests also cover these.

- The rule for baskets holds however a stem's tubes are bent or divided. On a stem that may have
  one, a basket from the handlebars changes none of the checks that a bike fails.
- The tie-breaks decide the facing of any bike that fails the first three checks both ways round.
- The right faults are found on a bike that's in pieces, and on the frame and the fold of one that
  has no head.
- The order and direction of the strokes don't change which faults are found. Unless it turns the
  bike round, a stray tube changes no other finding, and an attached hinge changes nothing that the
  first three checks find or blame.

**The blame.** It goes by the facing and the head that were chosen, and `rules/fairness.stet` says
what's fair. It's proved that each fault names all of its causes and nothing else, but for these
four, of which this much is proved.

- A locked fork names its wheel, the tubes at that hub, and the saddles or pedals that keep a joint
  from being the head. If none do, it names any that weigh on what would be its head tube, as
  far as the rule for baskets allows.
- An undriven wheel names each attached pair of pedals that reaches no hub. Anything else that it
  names is a chain or a missing chain, and never an attached chain with pedals at each end.
- A blocked fold names every hinge, and anything else that it names is a tube.
- An unbraced frame names nothing but wheels and the frame's attached tubes, pedals and saddles.

Only tests cover which chains and tubes those last three pick, that a missing chain is named just
when no other is, that a check lists all of its faults, and which of several heads is chosen for a
bike that fails.

**The ride.** These are proved.

- Each part's ends stay where they were drawn, except in a collapse or a folding bike's trip to the
  station. When a bike that passes is folded, no chain crosses the fold.
- The ride is a collapse just when the frame check fails, and a finish just when the first three
  checks pass. A bike that fails on its frame or its drive never moves along the road, and one that
  fails on its steering never swerves.
- The front rider speaks, unless the ride is about a missing saddle, pedals or handlebars.
- Sparks start from under the low pedals and nowhere else, and from all of them at once. There are
  none before the bike sets off, after it reaches the finish, or if it fails on its frame or its
  drive. The mirror image has the same low pedals, and pedals on a hub are never low.

Only tests show that a sound bike does move and swerve, that it folds at the nearest clean cut, that
a fold keeps to its limits above, and that the sparks stop in the haystack.

**Repairs.** The search only proposes steps. `Repair.of` takes them and runs the real checks, and
the proofs are that nothing else gets past it. `rules/manual.stet` restates the steps for the
prover. It's proved that a repair has one to four steps of the four kinds, that its parts come from
the box, and that its ride passes. Where a hinge may go, and which point of a tube is nearest, are
only tested. The search goes by `rules/gauge.stet`, a quick copy of the rulebook that tests compare
with the real checks. They also compare its short repairs with those of a slow mechanic who tries
every step.

**Your drawings.** It's proved that adding or erasing a part changes no other, except that one
fitting too many replaces one of its kind. That it's the nearest is only tested. The compiler checks
that asking for a repair and starting its ride never touch the browser's storage. Only tests cover
when a repair can be kept, and that its ride is marked as the mechanic's.

## Where things are in the code

The page is HTML and SVG, written in Stet, and the mechanic runs as Wasm in a worker. A change has
to pass `stet prove --thorough`, and then `stet test --thorough --scripts`.

Everything below is in site/src. `rules/` has the drawing, the checks and the mechanic, and
`motion/` has the geometry of aiming, the ride and the morphs. Neither has vars or views. `state/`
has the vars, and `views/` draws them.

| To learn | Start at |
|-|-|
| how parts join | `rules/assembly.stet`, and then `geometry.stet` |
| how a bike is judged | `rules/verdict.stet`, which calls `frame`, `drive`, `steering` and `fold` |
| where the head is, and what a basket is | `rules/head.stet`, whose first lines are a map of the rest |
| which pedals are too low | `rules/clearance.stet`, which the checks and the mechanic never call |
| how a repair is found | `rules/mechanic.stet` |
| what happens in a ride, and when | `motion/ride.stet` and `timeline.stet` |
| what's on show | `state/trial.stet`, with the playback in `clock.stet` and the mechanic's answer in `search.stet` |
| what the tests share | `rules/bikes.tests`, `sketch.tests`, `variations.tests` and `judging.tests`, and `player.tests` for the page |

A check is written four times, and they have to change together: in its own file, in
`rules/rulebook.stet`, in `rules/gauge.stet`, and in the page's words in `views/brief.stet`. The
files `rulebook`, `fairness`, `unridable`, `manual`, `numbering` and `hinges` are only for the
prover. The checks, the mechanic and the ride only know bikes that face right, so
`rules/facing.stet` turns a drawing that way, and the `Faced` view mirrors its picture back.

The page uses Stet's look, icons, tabs, toasts, tooltips, shortcuts and undo. It leaves out
extra/zoomable, since a drag on the sheet has to draw, and there it would pan.

[example]: http://127.0.0.1:8080/?bike=bicycle_tube-220-350-368-372_tube-220-350-311-182_chain-368-372-220-350_tube-368-372-296-132_saddle-296-132_pedals-368-372_handlebars-514-130_tube-311-182-526-170_tube-368-372-538-210_tube-580-350-514-130_tube-368-372-580-350
[shopper]: http://127.0.0.1:8080/?bike=bicycle_tube-220-350-368-372_tube-220-350-311-182_tube-368-372-296-132_chain-368-372-220-350_saddle-296-132_pedals-368-372_handlebars-514-130_tube-368-372-580-350_tube-368-372-514-130_tube-514-130-640-200_tube-640-200-580-350
[girder]: http://127.0.0.1:8080/?bike=bicycle_tube-220-350-380-370_tube-220-350-320-180_tube-380-370-320-180_tube-320-180-520-160_tube-380-370-520-160_tube-520-160-580-350_tube-380-370-573-328_saddle-320-180_pedals-380-370_handlebars-520-160_chain-380-370-220-350
[square]: http://127.0.0.1:8080/?bike=bicycle_tube-220-350-380-370_tube-220-350-320-180_tube-380-370-520-160_tube-320-180-520-160_tube-520-160-580-350_saddle-320-180_pedals-220-350_handlebars-520-160
[low]: http://127.0.0.1:8080/?bike=bicycle_tube-220-350-370-370_tube-220-350-320-180_tube-370-370-320-180_saddle-320-180_pedals-370-370_chain-370-370-220-350_tube-345-275-520-160_tube-520-160-580-350_handlebars-532-198
[seated]: http://127.0.0.1:8080/?bike=bicycle_tube-220-350-380-370_tube-220-350-320-180_tube-380-370-320-180_tube-320-180-520-160_tube-380-370-535-207_tube-520-160-535-207_tube-535-207-580-350_saddle-520-160_pedals-380-370_handlebars-520-160_chain-380-370-220-350
[bracket]: http://127.0.0.1:8080/?bike=bicycle_tube-220-350-370-370_tube-220-350-320-190_tube-370-370-320-190_saddle-320-190_pedals-370-370_chain-370-370-220-350_tube-320-190-520-160_tube-370-370-520-160_handlebars-520-160_tube-520-160-540-290_tube-540-290-580-350_tube-540-290-610-260
[heavy]: http://127.0.0.1:8080/?bike=bicycle_tube-220-350-520-160_tube-580-350-505-112_saddle-420-223_pedals-580-350_handlebars-505-112_tube-580-350-660-260
[backward]: http://127.0.0.1:8080/?bike=bicycle_tube-220-350-368-372_tube-220-350-311-182_tube-368-372-296-132_saddle-296-132_pedals-368-372_handlebars-514-130_tube-311-182-526-170_tube-368-372-538-210_tube-580-350-514-130_tube-368-372-580-350_chain-368-372-580-350
