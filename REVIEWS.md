# Reviews

## 2027-01-08, issue 23: no bug found

**Tried,** on the built page in Chromium at desktop and phone widths:

- Drawing by mouse and by touch, double clicks, and 1,400 random clicks and strokes. Undo after
  Clear and after keeping a repair. Two tabs, the Back button, and full or damaged storage.
- Thirty odd bikes of all three kinds, each with its mirror image. Pedals at 419, 420 and 460.
  Damaged links, and knots and stacks of 24 tubes, each of which took a few seconds at most.
- The mechanic with its download blocked and then restored, and on 150 sound designs with three or
  four parts erased. It mended them all.

In tests that weren't committed, 40,000 generated bikes were ridden, shuffled and put through a
link, and 1,082 went to the mechanic. Nothing panicked, the order of the strokes changed no fault,
the gauge agreed with the checks, and a sample of the short repairs matched the slow mechanic's.

**For the owner to decide.** README.md's rules allow each of these, but a player could be misled.

1. **Two common slips together turn a bike round.** [This one][backward] is the sound bicycle with a
   tube from the pedals to the front hub, and its chain on the front wheel. Its handlebars are on
   the right, but it rides off to the left, with the rider reaching behind for them. The report
   blames the two rear stays and calls their wheel the front one. It names neither slip. The
   mechanic then takes the fork off its wheel and erases the seat stay, which leaves a bike with no
   triangle that passes. README.md says that only "an odd bike" may be misread. Should the
   handlebars count before the tubes and chains on each hub?
2. **A locked fork passes if the tube just misses the hub.** On the sound bicycle, drag a tube from
   the pedals to the fork, 22 units above the front hub. [It gets "It rides!"][near], though the
   same tube drawn to the hub locks the fork. Should a head tube have a greatest length?
3. **One extra part can collapse a sound frame, and not be named.** With README.md's saddle on a
   separate head tube, the report names three tubes, the front wheel and the handlebars. The
   mechanic's whole repair is to move the saddle. SPEC.md says that every failure names the parts
   responsible. Should the report name the saddle?
4. **A sound bike with its pedals' axle on the ground gets "It rides!",** with the sparks and the
   finding. This is README.md's open question.

[backward]: /?bike=bicycle_tube-220-350-368-372_tube-220-350-311-182_tube-368-372-296-132_saddle-296-132_pedals-368-372_handlebars-514-130_tube-311-182-526-170_tube-368-372-538-210_tube-580-350-514-130_tube-368-372-580-350_chain-368-372-580-350
[near]: /?bike=bicycle_tube-220-350-368-372_tube-220-350-311-182_chain-368-372-220-350_tube-368-372-296-132_saddle-296-132_pedals-368-372_handlebars-514-130_tube-311-182-526-170_tube-368-372-538-210_tube-580-350-514-130_tube-368-372-574-329

Two smaller things, which no rule covers:

- A link that has lost its last digit opens as a different bike, under "This is exactly what was
  drawn". One that has lost its whole last number is refused.
- If one saved drawing can't be read, the other challenges' sheets open blank too, with no notice.
  I only got there by editing the browser's storage.
