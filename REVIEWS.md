# Reviews

## 2027-01-09, at 8a98f2e

**Tried in Chromium:** choosing the knot by mouse, keys and touch, in a pause and round a replay; Watch
again twice; Carry on from either end; resizing; a struggle of over 30 s; the layout in 31 window sizes;
and the close-up in 11.

**Tried on the simulation alone:** 4,000 rough handlings, all free within 23 s; 480 random visits, in
which all 24,000 replayed moments that I compared were right and no unchosen knot started; and 8,500
two-handed holds low beside the rocks, which found bugs 1 and 2. I saw no panic, and no proved rule broken.

### Bugs

Bugs 1 and 2 are rare, and these inputs need the exact frames that are given.

**1. A knot can jam both ways, and then the hagfish never gets free.**

- *Input:* in a window of 800 by 1000, on Either, press Pause, Start over and Pause. Let 278 frames of
  50 ms pass. Then, before the next frame, press Head, Left once, Down 10 times, Tail, Left 8 times and
  Down 7 times. Leave it alone.
- *Right answer:* it gets free, as SPEC.md says. README.md says that a jammed knot is backed off the
  tail, "so it gets out in the end even if every knot jams".
- *What it did:* after 10 minutes in Chromium, both hands still held it and the score was 0. The placard
  had said "The knot has jammed" 158 times, and the knot never left the body. After Let go, it was still
  going to and fro 2 minutes later.
- *A second input,* which was still held after an hour: take `Aquarium(Tank.shaped(1.0))` and
  `advance(13.442844304929581)`. Grab bead 74 with hand 0 and aim it at (-101.66167616428626, 68). Grab
  bead 10 with hand 1 and aim it at (-318.21115116229555, -32). Go on in steps of 1/30 s. Of 240 runs
  near this one, on Either or Overhand, 4 were still held after 10 minutes.

**2. A tangle can stay for good, and then the slime is never wiped off.**

- *Input:* take `Aquarium(Tank.shaped(1.0))`, and call `advance(time_to_haul)`, `choose_knot(:overhand)`
  and `haul_over_the_rocks` (see `helpers.tests`). Go on in steps of 1/30 s. I ran this on the simulation,
  and not on the page.
- *Right answer:* the tangle slips out, and a knot wipes the skin. README.md says of tangles that "most
  slip out in a few seconds, but one can last a minute". The same haul on Either is clear in 80 s.
- *What it did:* it got out of the hands in 32 s, but was still tangled after 20 minutes. Every 12 s it
  tied a knot to wipe itself, which jammed, and the placard went back to "In a tangle". After 10 minutes
  it was still slimy, and neither holding its head nor choosing Either cleared it in the next minute.
  Of 120 runs near this one, 3 on Overhand were still tangled after 10 minutes, and 1 on Either took over 5.

**3. During a pause, the placard can say that there's no room when there is.** This one is small.

- *Input:* choose Figure-eight, press Tail, pause 4.2 s later, and choose Overhand.
- *Right answer:* words that agree with the ruler, which shows 28 cm of free tail. An overhand knot
  needs 26.
- *What it did:* until the pause ended, it said "No room for a knot. A knot takes 26 cm of free tail, so
  it backs through your fingers until it has that much." It says the same after Carry on from here with
  another choice (30 cm), and after sliding the hand with Shift and Right in a pause (37 cm).

### For the owner to decide

- **Should the buttons work while a finger is dragging?** On a touch screen, a second finger's tap did
  nothing on Pause, Slow motion, Let go, Tail or Watch again. It does nothing on Knot either, once the
  hagfish has escaped from a finger that's still down. README.md doesn't mention this.
- **Is a small phone to have a close-up?** Limits allows for none. On a touch screen of 375 by 553, it
  was missing for the whole replay of a figure-eight, and a third of an overhand's, with its toggle on.
- **Is a narrow phone to fit?** In a replay on a touch screen, the page is up to 365 pixels wide. At 320
  or 344, the ends of About and Back to the tank are cut off.
- **May Carry on leave an empty replay?** After an escape, press Watch again, Previous, Carry on from
  here and Let go. The escape is gone, and Watch again plays "0.0 of 0.0 s". No glove is drawn at that
  first moment either, though a hand holds.
- **Should a pause turn Slow motion off?** It does, and so do Previous, Next and the slider. A visitor who
  steps to the knot in a slow replay then plays on at full speed.

## 2027-01-09, at 5e1bc17

A second look at the same program, in places that the review above left out.

**Tried in Chromium:** pressing on a resting hagfish, by touch and by mouse; screens of 120 and 144 Hz; a
restart of the graphics process; larger fonts and high contrast; keys while About is open, and on the
slider; letting go outside the tank; holding it against the glass; and memory over nine escapes and replays.

**Tried on the simulation alone:** half an hour untouched in each of six tanks, with no tangle; 1,200
holds by the buttons, 40 to a visit, all over within 30 s; 1,990 drags with one pointer or two, all over
within 18 s and never more than 1 mm into a rock; and 300 gradual resizes, each followed by an escape.
I saw no panic, and no proved rule broken.

### Bugs

**1. On a sideways phone, the hagfish rests under the buttons, and that part of it can't be grabbed.**

- *Input:* open the page on a touch screen of 800 by 390, and wait 14 s for it to lie down. Tap its body
  at (660, 287), or drag from (645, 287).
- *Right answer:* a hand takes hold. SPEC.md says "Grab a hagfish anywhere", and the placard is saying
  "Drag it anywhere". On an upright touch screen, the buttons are kept off it.
- *What it did:* the tap pressed Pause, and so did one at (640, 273), which is on the body and above the
  buttons. A tap at (688, 288) turned on Slow motion. The drag did nothing, nor did a tap on the body at
  (590, 285), under the disabled Watch again.
- *How often:* 28% of the body was under the controls then, and 23% to 42% when it had settled after each
  of four escapes. At 844 by 340 it was 61%, with the head. With a mouse at 800 by 390 it was 10%.

**2. If the browser's graphics process restarts, the water, sand and rocks vanish.**

- *Input:* open the page at 900 by 600, in a Chromium that draws canvases on the GPU, and restart that
  process, as a driver's reset does. I used the flags `--enable-gpu --enable-gpu-rasterization
  --ignore-gpu-blocklist --use-angle=swiftshader --enable-unsafe-swiftshader`, and DevTools'
  `Browser.crashGpuProcess`.
- *Right answer:* the whole picture comes back, since the browser restores both canvases.
- *What it did:* the hagfish came back, on a plain dark ground with no rocks to drape it over. The scenery
  was still missing 40 s later, and after Start over. Resizing the window brought it back, which a visitor
  at a full-screen exhibit can't do.

**3. In slow motion on a fast screen, a grab sometimes skips "Slime first".** This one is small.

- *Input:* at 640 by 500, let 320 frames of 50 ms pass, so that it's resting. Press Slow motion and Head,
  and go on at 120 frames a second.
- *Right answer:* it slimes you and then ties a knot, as README.md says, whatever the screen. With Head
  pressed one frame later, "Slime first" lasts 7 s.
- *What it did:* it was "Tying an overhand knot" two frames after the grab. Pressing on each of eight
  frames in turn, that happened twice at 120 Hz, three times at 144 Hz, and never at 60 Hz.

### For the owner to decide

- **Should tapping a hand away end a pause?** It does, though README.md gives only taking hold as ending
  one. So a visitor who carries on from a replay and taps a hand away, to try another grip, loses the moment.
- **Should the numbers stay inside the picture?** At 1280 by 800, drag its neck to the right-hand glass.
  As it levers, number 3 is off the edge of the tank, and shows only in the close-up.
- **Is a slipknot to be listed as a knot?** Limits allows it. In 4 of the 1,990 drags, a whole knot's
  crossings were listed for 2 to 3 s while the page's own check found the body untied.
- **Is "about 13 cm" meant closely?** That's how far README.md says it backs after a jam, and it usually
  does. With both hands still, near the tests' haul over the rocks, it backed as far as 25 cm.
