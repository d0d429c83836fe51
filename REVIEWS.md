# Reviews

## 2027-01-08, issue 23: no bug found

**Tried,** on the built page in Chromium at desktop and phone widths:

- Drawing by mouse and by touch, double clicks, and 1,400 random clicks and strokes. Undo after
  Clear and after keeping a repair. Two tabs, the Back button, and full or damaged storage.
- Thirty odd bikes of all three kinds, each with its mirror image. Pedals at 419, 420 and 460.
  Damaged links, and knots and stacks of 24 tubes, each of which took a few seconds at most.
- The mechanic with its download blocked and then restored, and on 150 sound designs with three or
  four parts erased. It mended them all.

In tests that weren't committed, 40,000 generated bikes were ridden, shuffled and put through a
link, and 1,082 went to the mechanic. Nothing panicked, the order of the strokes changed no fault,
the gauge agreed with the checks, and a sample of the short repairs matched the slow mechanic's.

**For the owner to decide.** README.md's rules allow each of these, but a player could be misled.

1. **Two common slips together turn a bike round.** [This one][backward] is the sound bicycle with a
   tube from the pedals to the front hub, and its chain on the front wheel. Its handlebars are on
   the right, but it rides off to the left, with the rider reaching behind for them. The report
   blames the two rear stays and calls their wheel the front one. It names neither slip. The
   mechanic then takes the fork off its wheel and erases the seat stay, which leaves a bike with no
   triangle that passes. README.md says that only "an odd bike" may be misread. Should the
   handlebars count before the tubes and chains on each hub?
2. **A locked fork passes if the tube just misses the hub.** On the sound bicycle, drag a tube from
   the pedals to the fork, 22 units above the front hub. [It gets "It rides!"][near], though the
   same tube drawn to the hub locks the fork. Should a head tube have a greatest length?
3. **One extra part can collapse a sound frame, and not be named.** With README.md's saddle on a
   separate head tube, the report names three tubes, the front wheel and the handlebars. The
   mechanic's whole repair is to move the saddle. SPEC.md says that every failure names the parts
   responsible. Should the report name the saddle?
4. **A sound bike with its pedals' axle on the ground gets "It rides!",** with the sparks and the
   finding. This is README.md's open question.

[backward]: /?bike=bicycle_tube-220-350-368-372_tube-220-350-311-182_tube-368-372-296-132_saddle-296-132_pedals-368-372_handlebars-514-130_tube-311-182-526-170_tube-368-372-538-210_tube-580-350-514-130_tube-368-372-580-350_chain-368-372-580-350
[near]: /?bike=bicycle_tube-220-350-368-372_tube-220-350-311-182_chain-368-372-220-350_tube-368-372-296-132_saddle-296-132_pedals-368-372_handlebars-514-130_tube-311-182-526-170_tube-368-372-538-210_tube-580-350-514-130_tube-368-372-574-329

Two smaller things, which no rule covers:

- A link that has lost its last digit opens as a different bike, under "This is exactly what was
  drawn". One that has lost its whole last number is refused.
- If one saved drawing can't be read, the other challenges' sheets open blank too, with no notice.
  I only got there by editing the browser's storage.

## 2027-01-08, issue 26: no bug found

**Tried,** on the built page in Chromium, where the last review didn't look:

- A whole game by keyboard alone with reduced motion, from the first tube to keeping a repair and
  undoing it. Undo with Caps Lock and on a Russian keyboard. The time slider, and "Copy link".
- Windows from 320 to 2,560 wide, a phone on its side, dark mode and high contrast. Drawing each
  sound design by mouse and by touch, and then erasing each of its parts.
- Asking the mechanic again while an abandoned search runs, with the browser reporting one core and
  two. Going Back to a cached page after another tab has drawn.
- About fifty bikes made up by hand, with their reports and repairs: racks, baskets, bent forks,
  step-through frames, tandems that lack one part, and hinges in odd places.

In tests that weren't committed, 6,000 generated rides were sampled at 21 moments each, and no part
left the picture. For 1,314 repairs, the steps were put into words and the mended bike passed when
it was ridden afresh. Drawing over part of a sound bike's tube changed the verdict in 16 of 6,284
tries. The seven that I read were all at a bend in the fork, as in case 4.

**For the owner to decide.** README.md's rules allow each of these, but a player could be misled.

1. **A tandem with no drive chain is blamed for the chain that's right.** [This one][undriven] is
   the sound tandem less the chain to its rear hub. The report names "pedals 1", "pedals 2" and
   "chain", and marks the chain between the pedals in red. It doesn't say "missing chain", as it
   does if that other chain is left out, or a bicycle's. The mechanic keeps the blamed chain and
   adds the missing one. SPEC.md says that every failure names the parts responsible. Should the
   report name the missing chain here?
2. **A basket locks the fork without touching the frame.** On the sound bicycle, draw two struts
   from the handlebars forward and then down to the front hub. [It gets "It only goes
   straight."][basket] and "The front wheel is fixed to the frame", though both ends of the basket
   turn with the fork. Should tubes that join only parts of the steering count as a lock?
3. **Tubes stretch in a fold if its hinges aren't one above the other.** [This one][staggered] gets
   "It rides, and it folds!". As it folds, its top tube grows from 210 units to 311, and its down
   tube shrinks from 210 to 131. README.md calls a tube stiff, and SPEC.md says that the ride uses
   exactly the parts that were drawn. Should the picture keep their lengths?
4. **A lamp bracket collapses a sound bike, and isn't named.** A bike with a bent fork passes, until
   [a short tube is added at the bend][bracket]. The report then names the upper fork, the front
   wheel and the handlebars. This is the last review's third case, by a tube that holds nothing.
5. **On a tandem, the wrong rider shows what's missing.** With [no front saddle][unseated], the
   front rider takes the rear one, and asks "Where do I sit?" while sitting on it. The rear rider
   falls. Missing front pedals or handlebars go the same way. Should each rider keep to their own?
6. **The sheet doesn't fit a phone on its side.** At 844 by 390 it's 504 high, so the first screen
   shows no wheels. Further down it fills the screen, and a swipe draws a tube. Only a margin of 19
   pixels at each side then scrolls the page.

[undriven]: /?bike=tandem_tube-125-355-268-375_tube-125-355-211-185_tube-268-375-196-135_saddle-196-135_pedals-268-375_handlebars-325-148_tube-211-185-421-185_tube-268-375-421-185_tube-268-375-478-375_tube-336-185-325-148_chain-478-375-268-375_tube-478-375-406-135_saddle-406-135_pedals-478-375_handlebars-609-135_tube-421-185-624-185_tube-478-375-636-225_tube-675-355-609-135
[basket]: /?bike=bicycle_tube-220-350-368-372_tube-220-350-311-182_chain-368-372-220-350_tube-368-372-296-132_saddle-296-132_pedals-368-372_handlebars-514-130_tube-311-182-526-170_tube-368-372-538-210_tube-580-350-514-130_tube-514-130-640-200_tube-640-200-580-350
[staggered]: /?bike=folding_tube-225-388-365-385_tube-225-388-329-265_chain-365-385-225-388_tube-365-385-290-135_saddle-290-135_pedals-365-385_handlebars-512-136_tube-329-265-538-240_tube-365-385-549-284_tube-575-388-512-136_hinge-505-244_hinge-400-366
[bracket]: /?bike=bicycle_tube-220-350-370-370_tube-220-350-320-190_tube-370-370-320-190_saddle-320-190_pedals-370-370_chain-370-370-220-350_tube-320-190-520-160_tube-370-370-520-160_handlebars-520-160_tube-520-160-540-290_tube-540-290-580-350_tube-540-290-610-260
[unseated]: /?bike=tandem_tube-125-355-268-375_tube-125-355-211-185_chain-268-375-125-355_tube-268-375-196-135_saddle-196-135_pedals-268-375_handlebars-325-148_tube-211-185-421-185_tube-268-375-421-185_tube-268-375-478-375_tube-336-185-325-148_chain-478-375-268-375_tube-478-375-406-135_pedals-478-375_handlebars-609-135_tube-421-185-624-185_tube-478-375-636-225_tube-675-355-609-135

One smaller thing, which no rule covers: in a dark high-contrast theme the sheet turns black, and a
chain on it can hardly be seen.
