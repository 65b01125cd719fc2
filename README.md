# A Hagfish in the Hand

This is an aquarium exhibit that shows how a hagfish escapes by knotting itself. Grab it anywhere, and it
slimes you, ties a knot in its tail, slides the knot up to your fingers and levers itself free. The animal
is a soft body in three dimensions, drawn on a web page's 2D canvas. Its knots are real ones, and the list
of crossings under the tank is read from the body at every frame.

## Running it

The exhibit is written in Stet, whose pages are experimental, and it has only been tried in Chromium. Run
this command in the project's folder, and open http://127.0.0.1:8080.

    stet run

Press the **Head** button under the tank, and a gloved hand takes hold. The placard says "Slime first",
then "Tying an overhand knot", and then "Sliding the knot along". The crossings beside it now read:

    over 1, under 2, over 3, under 1, over 2, under 3

They stay the same through "Levering itself free", and come undone during "Slipping the knot off". About
ten seconds after you pressed, the placard says "It got away", and the score is "Hagfish 1, visitor 0".

## What's proved, in brief

It's proved that the line down the middle of the body never passes through itself, that a whole knot keeps
its crossings as it slides, and that a knot starts only on a free stretch that's long enough. It's also
proved that only the knot wipes off slime, that the hagfish starts only the kind of knot that's chosen, and
that a resize or watching a replay never changes the live knot, the grips or the score.

It's only tested that the hagfish gets anywhere: that it ties a knot, slides it along, wipes itself and
gets free, within the two minutes that it has for that. The page itself is only tested too. That's the
buttons, keys and gestures, the placard's words, what's painted, and whether each of those is connected to
the proved code. [Where each proof stops](#where-each-proof-stops) has the detail.

    stet prove             # proves the rules
    stet test --scripts    # needs Chromium for the page's tests, and Python for the script

## The visitor's rules

SPEC.md is a short brief, so most of what follows is a choice that it left open. Here a "knot" is one that
the hagfish tied, and not a tangle. A knot is *half tied* until all of it is on the body, and then *whole*
until it starts to slip off an end. "Free" means that no hand is on it.

### Taking hold

- **Drag** the hagfish to carry it, and let go to drape it over the rocks.
- **Tap** it, and a hand keeps hold. Drag that hand about, or tap it to let go.
- Take a **second grip**, with another drag or another finger, to stretch it.
- With a **keyboard**, the buttons take hold, and the arrow keys move the latest hand. Shift with Left or
  Right slides it along the body, and Shift with Up switches hands. Backspace lets go with that hand, and
  Escape with both.
- A grab on the knot itself skids to one side of it.
- Where the gloves overlap, a press goes to the one whose pinch or palm is nearer. Where the body lies
  across a glove, a press takes hold of the body, except at the pinch.

### The buttons

- **Pause** and **Slow motion** let you follow the knot, and **Numbers** labels its crossings. A pause
  turns Slow motion off.
- If the device asks for less motion, the page starts paused. Taking hold ends a pause, and so does a press
  on a hand, even to tap it away.
- Every button takes a tap, once, wherever another finger is. A finger that's dragging keeps its hold,
  unless the button ends or changes that. A second finger that stays on a button for over a second, or
  slides 20 pixels, doesn't press it.
- No control covers a hagfish that's lying on the sand or the rocks. The buttons are below the picture,
  except in a large window with no touch screen, where they lie on the strip of sand beneath it.

### How it gets free

- The knot always starts at the tail. An overhand knot needs 26 cm of the 60 cm body, and a figure-eight
  needs 35 cm. Held too near the tail, the hagfish first backs through your fingers until it has room.
- It counts as an escape only when both hands are empty.
- If it's put down slimy, it soon ties a knot just to wipe itself.

**A half-tied knot** is given up if a hand takes hold of the stretch of tail that it needs, or of the loop
itself. The loop runs back off the tip of the tail, the hand stays where it is, and the placard says that
the hand took the knot's room. Then the hagfish ties a knot that fits, or backs through the fingers until
one does. A knot that's given up stays so, even if the hand lets go. The hagfish then tries again at once,
unless it has only just been picked up. A grab that leaves just enough room doesn't disturb the tying.

**A taut body** is pulled through both hands. When the hagfish backs through the hand that's nearer its
tail, whether by squirming or by levering, the body between the hands gets shorter. Once that's too short,
unstretched, to reach between the places that the hands are pulling to, it's taut. Each bead that goes
through the rear hand then pulls one through the front hand too, so the head can leave that hand with no
knot. While there's slack, the front hand stays where it is. To see it, press **Head**, and **Tail** two
seconds later.

### Choosing the knot

- **Knot** chooses which knot it ties, and the page starts on **Either**. Then the hagfish ties an overhand
  knot, except that after an overhand knot it ties a figure-eight if it has room for one. That goes by its
  last knot, even one that was chosen or that it gave up.
- With **Overhand** or **Figure-eight** chosen, every knot that it starts is of that kind, including one
  that's just to wipe itself or that follows one it gave up. A knot that it has already started goes on as
  it is.
- With too little free tail for a chosen figure-eight, it never makes do with an overhand knot. It backs
  through the fingers until it has 35 cm, and the placard gives that figure.
- Choosing doesn't take hold, move a hand, let go or end a pause. Start over, a resize and Carry on from
  here leave the choice as it is.
- By keyboard, Enter, Space or Down opens its list, the arrows move in that, and Enter picks. While Knot
  has the focus, the only key that reaches the hands is Escape, and not even that while the list is open.
- A replay hides the control, and shows the knots that were tied then, whatever is chosen now.

### A knot that jams

Left alone, the hagfish is out of any hands within two minutes, and rid of any knot, tangle and slime
within two more, whichever knot is chosen.

- A knot that's stuck for 1.5 s is backed off the tail, and counts as half tied again once it hangs off
  the tip.
- If it's held, the hagfish then backs through the rear hand for 1.5 s before it tries again. That's
  usually about 13 cm, but it has been seen to back as far as 25 cm before its next knot.
- If no hand is on it as a knot that had jammed leaves its tail, it slithers for 4 s even if it isn't
  tangled. The headline is then "Straightening out".
- A knot that sticks on the way back too has **jammed both ways**. The hagfish then leaves it where it is
  and squirms out of the hands, "Wriggling out, knot and all". It leaves a hand that's ahead of the knot by
  the head, and one that's behind it by the tail. That counts as an escape.
- With no hand on it, it's "Working the knot loose". It tries each way in turn until the knot is off an
  end, and the knot keeps its crossings until then. Grabbed meanwhile, it wriggles out again at once.

No heap has been seen to outlast its two minutes, but nothing rules one out. Of 4,450 simulated holds,
mostly near ones that jam, 316 jammed both ways and 887 tangled. The slowest took 51 s to get free, and the
slowest to get clean took 45 s after that.

### Tangles

Swinging it, or hauling it over the rocks, can throw a stray knot into the body. That's shown and not
prevented. While it's held, the hagfish takes no notice.

- It's **tangled** when it has no knot of its own and the body is really tied: it stays knotted whether
  both ends are pulled toward the visitor or away. A loop, a coil or a loose end is no tangle.
- Once it has been tangled for half a second, the headline is "In a tangle", whether or not it's held.
  The words below say that the knot is an accident, and the list says that a tangle's crossings aren't
  listed.
- The usual words come back after half a second with no tangle, and at once if it starts a knot of its
  own. These times are the tank's, so they stretch in slow motion and stop during a pause.
- Once no hand is on it, it slithers head first through the loops until the tangle has gone, and the
  placard says so. It doesn't rest or wipe itself meanwhile.
- A tangle isn't a knot of its own, so it doesn't keep the tank's shape. If no hand holds the hagfish, a
  resize that starts it afresh ends the tangle too.

### Watching again

- A **struggle** runs from a grab until the hagfish is next free with no knot of its own. The page
  remembers the latest one that has had a knot, finished or not, and of a longer one the last 30 s of the
  tank's time. Start over forgets it, and a resize never does.
- **Watch again** plays it from its start and stops at its end. The body, gloves, slime and placard are as
  they were then, in the tank that they had, and the score is the live one. The button stays just where
  it was, so a second press on that spot starts the replay over.
- A replay starts playing even if the live tank is paused, and in slow motion if that's on.
- The **slider** and the arrow keys wind it and pause it: Left and Right by a tenth of a second, and Down
  and Up by a second. The slider has a mark at each change of headline. **Previous** and **Next** go to
  the nearest mark that way, or else to that end, and pause. Like any pause, these turn Slow motion off.
- Pause, Slow motion and Numbers work in a replay too.
- Meanwhile the live tank stands still, and no press, key or resize reaches it. A hand that was being
  dragged is left holding, as if by a tap. **Back to the tank**, or Escape, returns to it as it was left,
  at the pace that it had.
- **Carry on from here** makes the moment shown the live one, paused, with the hands that held then and
  the score as it is now. The remembered struggle goes on from there, and what had followed is forgotten.
  Carrying on from before its first knot leaves the struggle remembered, even if it then ends with none.

### The close-up

- **Close-up** magnifies the knot. While the hagfish has a knot of its own, live or in a replay, an inset
  follows that knot, with the slime, any fingers that it presses on, and the numbers if they're on.
- It's drawn at twice the tank's scale or more. A whole knot fits inside it, and is at least 100 pixels
  across.
- It keeps clear of the knot, the pinches and the buttons. It stays put for as long as it can, then edges
  aside or shrinks a little, and jumps to another spot only when it's cornered. A press on it goes to the
  tank beneath.
- Where there's no other room, it covers the title, or shows just the knot's loops.

### When the window changes

- While the hagfish is held, or has a knot of its own (whole or not), no change of the window's size
  alters its shape, its knot, its slime, the grips or the score. That goes for a pause too.
- Meanwhile the tank keeps its old shape. It's shown whole, centered, undistorted and as large as fits,
  in a frame on a dark wall, and a press lands on what's under the pointer.
- As soon as it's free with no knot of its own, the tank fills the window again. If the new glass or
  rocks would crush it, it then starts afresh, and keeps just the score and the choice of knot.
- A replay is framed in the same way, and the live tank hears of the change only when the replay ends.
- **Start over** always gives a tank that fills the window.

### The picture

- Where two strands are exactly level in the picture, as on the sand, the one nearer the head counts as
  a hair lower.
- A strand's shadow falls only on other strands.
- If the browser's graphics process restarts, the whole picture comes back as soon as the browser has
  recovered, with the visit as it was. That goes for a pause and a replay too.

## Known faults

- During a pause, the placard can go on saying "No room for a knot" after another choice of knot, or
  sliding a hand, has made room.
- In slow motion at 120 frames a second or more, a grab on a resting hagfish sometimes skips "Slime first"
  and starts the knot at once.
- If a tall window is made wide and large during a struggle, the tank that it keeps has thinner sand. The
  buttons can then overlap a held or knotted hagfish that's lying there, until the struggle ends.
- When a figure-eight is tied right up against the fingers, their tips can be half out of the close-up
  for a frame.
- A replay on a touch screen can need a window 365 pixels wide. In a narrower one, the ends of About and
  Back to the tank are cut off.
- A crossing's number can be off the edge of the tank when the knot is against the glass. It still shows
  in the close-up.
- Carrying on from a replay's very start and letting go leaves a replay of 0.0 s, in place of the escape.
  No glove is drawn at that first moment, though a hand holds.
- The hagfish can tie a knot of its own round another strand, so that the whole is a slipknot. The page
  lists that as an ordinary knot. That was seen in 4 of 1,990 drags, for 2 to 3 s.

## Limits of the design

- The crossings of a knot that hangs off an end are listed, but no rule checks them.
- Two crossings at exactly the same spot are listed in the order of their links.
- In a picture more than about 13 times as wide as it's tall, or 6 times as tall as it's wide, the body
  meets an unseen wall.
- There's no close-up while the picture has no clear square for even the knot's loops, which takes about
  160 pixels on a phone. On a touch screen of 375 by 553, a figure-eight's whole replay can go without.
- If a phone interrupts a touch as it turns, a finger that's dragging lets go, as it does after any
  interrupted touch. The knot goes on, and a hand that a tap or a button left there keeps hold.

## Where each proof stops

The body is a string of 81 beads. The physics and the animal's instincts only propose changes.
`body.stet` and `hagfish.stet` check each one as the page runs, and refuse any that would break a rule.
The proofs show that nothing gets past those checks.

No proof says that the hagfish gets anywhere, or covers the page itself. A fresh start and Carry on from
here also replace the whole animal, so they can move the body, or add or remove a knot or slime, all at
once. Those gaps apply throughout, and the tables give the others.

### The body and its knot

| Rule | What's proved | Where the proof stops |
|-|-|-|
| The body never passes through itself. | The line down its middle never touches itself, even partway through a move (`passing.stet`). | The flesh is soft, so two strands may squash into each other a little under a hard pull. |
| The page shows that body. | The painter is given the body's own shape, and the slime that's on its skin. | The threads in the water are only tested. |
| A sliding knot keeps its crossings until it slips off an end. | A whole knot always reads as the overs and unders of its kind. It keeps its kind, moves a bead at a time and leaves only by an end. Taking hold, moving a hand and letting go never move it. The reading finds every place where the knot's strands cut across each other, and none where they miss. | Which strand is on top, the list's order and numbers, and strands that only just touch are only tested. Nothing checks a knot that hangs off an end, or the rest of the body, which may lie across the knot or go through it. |
| Each knot is a true knot. | Each kind's crossings pass Fox's coloring test, which is knot theory's way to show that a knot can't be pulled straight. Its shape has just those crossings, anywhere on a straight body (`true_knots.stet`). | That the moving body is really tied, and untied afterward, is only tested, and has rare exceptions (see Tangles and Known faults). |
| A knot starts only on a free stretch that's long enough. | A knot appears only at the tip of the tail. An attempt succeeds exactly when there's no other knot, and no hand on the stretch that it needs. | When it makes an attempt is only tested. |
| A half-tied knot is given up if a hand takes its room. | Such a grab always makes it give up, and no other grab does. The knot can then always slide back off the tail, and never toward the head. | |
| The knot presses on a hand, and only a whole knot levers. | No hand is ever inside the knot, or stops a whole one from sliding. A whole knot pushes the hand that it reaches a bead at a time, and leaves the other alone. It empties a hand only at an end of the body. A knot that isn't whole never pushes a hand or counts as levering. | That the knot lies against the fingers in the picture is only tested. |
| Only the knot wipes off slime. | The skin inside the knot is clean, and slime never comes off anywhere else. A pore adds slime only to its own spot. | When the pores fire is only tested. |
| A taut body is pulled through the other hand. | Each bead that backs through the rear hand pulls one through the front hand if the body is taut, and otherwise doesn't. | When it counts as taut, and two hands on one bead, are only tested. |
| Only a knot that has jammed both ways is wriggled out with. | While it has a knot, the hagfish's instinct moves only a hand that the knot reaches, unless it's wriggling out. Then it moves only the rear hand, by a bead, and away from the knot (`instinct.stet`). | When a knot counts as jammed both ways, and that the hands do end up empty, are only tested. |
| Left alone, it doesn't lie in a tangle. | If it's told that it's tangled, with no hand on it and no knot of its own, what it's doing is untangling. | That it's told, and that slithering undoes the tangle, are only tested. |
| The placard owns up to a tangle. | The check behind the placard catches up once it has had the same answer, tied or not, for half a second (`lookout.stet`). It never reports a tangle while the hagfish has a knot. | That it gets the right answer, and doesn't speak too soon, are only tested. |

### Choosing and resizing

| Rule | What's proved | Where the proof stops |
|-|-|-|
| While a knot is chosen, the hagfish never starts the other kind. | It never even tries the other kind. An attempt at the chosen one succeeds if it has room and no other knot. | A knot of the other kind that had already started goes on, and Carry on from here can bring one back. |
| On Either, the two knots take turns. | An attempt with nothing chosen starts a figure-eight if the knot that it remembers is an overhand and there's room, and otherwise an overhand if that fits. It then remembers the new knot (`instinct.stet`). | That it still remembers that knot the next time, and that Either does leave the pick to it, are only tested. |
| The choice of knot is a setting. | Choosing in the live tank sets it, and leaves the hagfish, the hands and any pause as they were. Time, a hand, a resize, a replay, Start over and Carry on from here never change it. | |
| Resizing never changes a knot or empties a hand. | A resize never changes the knot, the grips or the score. While the hagfish is held or has a knot, it changes nothing in the tank. | That the tank fills the window afterward is only tested. |

### The replay and the close-up

| Rule | What's proved | Where the proof stops |
|-|-|-|
| A replay shows what really happened, in order. | Only a little of this. The record's snapshots are in order, and winding adds no grab, release or fresh start of its own. A replayed body and its knot keep the rules above. | That each moment is the one that really happened is only tested, against a plain copy of them all. So are the slider's marks. |
| Watching and winding never change the live tank. | From the start of a replay, only Carry on from here or Start over changes the live hagfish, its grips, the score, the pace or what's remembered. Going back shows the tank as it was left (`visit.stet`). | That a hand that was being dragged keeps hold is only tested. |
| Carrying on keeps the score. | The live hagfish and its grips become those of the replay's moment, paused, with the score unchanged. The record then ends at that moment. | That the struggle goes on properly from there is only tested. |
| Only Start over leaves nothing to watch. | Once a struggle is remembered, one always is until Start over, and a resize doesn't change it. As time passes, the record drops just what's over 30 s old. | What's remembered can be 0 s long, if you carry on from its very start and let go. Which struggle is remembered, and that memory stops growing, are only tested. |
| The close-up shows the same overs and unders as the tank. | Each of the two is painted from the body of the moment that it's handed. | That the page hands both the same moment isn't proved. |
| The close-up magnifies the knot, and keeps clear. | There's none without a knot. Any spot that's picked for it is inside the picture, has twice the tank's scale or more, and is clear of the boxes round the buttons, the knot and the pinches (`inset.stet`). | That it finds a spot at all, that those boxes are right, that the knot fits and is 100 pixels across, and how seldom it jumps are only tested. |

## How the rest is tested

The tests have the hagfish get free from one hand or two, at several places, after rough handling at
random, when every knot jams and is backed off the tail, and when a whole knot seizes up at any bead.
They have it get free and clean from holds that leave a heap, on each choice of knot. They also check
that the body lies on the rocks and not in them, and that its skin, shadow and slime look round wherever
it bends.

The reading of crossings is compared with a plain reader on generated tangles. Whether the body is
really tied is tested apart from that reading, by trying to pull its line straight in three dimensions.
In the escapes that the tests play out, other than one with a stray knot, it stays tied while the knot is
whole, and comes straight as soon as the knot has slipped off the head, been given up or been backed off
the tail.

The page tells whether the body is tied in another way, by the determinant of its crossings
(`tangle.stet`), which would miss only a few knots of ten crossings or more. The tests compare the two
ways on zigzags, and at every frame of runs that tangle or nearly do. Pulling the line straight can get
stuck on a heap that isn't tied, and there the page is right to say nothing.

On the page, the controls are checked to be clear of a resting hagfish in windows of random sizes, and
each button is tapped with another finger down. `test/graphics_restart.py` restarts Chromium's graphics
process, on a GPU that's drawn in software. Touch is emulated, and no real phone has been tried.

## The code

All of it is in `site/src`.

| Part | Files |
|-|-|
| The rules | `point`, `body`, `passing`, `crossings`, `knots`, `true_knots`, `hagfish` |
| The simulation | `vector`, `tank`, `physics`, `muscles`, `instinct`, `jam`, `hands`, `slime`, `tangle`, `lookout`, `aquarium` |
| The replay and the close-up | `struggle`, `visit`, `inset` |
| The visitor | `gestures`, `taps`, `commentary`, and `exhibit`, which has the page's state |
| The page | `app`, `stage`, `controls`, `knot_choice`, `replay_controls`, `keys`, `placard`, `ruler`, `about`, and `draw/` for the canvas |

The tests are in three places, and only those in `tests/browser` open a browser.

| Where | What's tested |
|-|-|
| `tests/browser/` | The page, with a file for each subject, such as `layout`, `resizing` and `jams`. They share `page_helpers`. |
| `tests/simulation/` | The whole simulation with no page, with a file for each subject, such as `half_tied_knot`, `taut_body` and `jams`. They share `playing`. |
| `NAME.tests`, beside `NAME.stet` | That module, with the use of its private parts. `helpers.tests` has what these and the simulation's tests share. |

### What a record keeps

The same aquarium always moves on in the same way. So a record keeps a whole one five times a second, and
whenever a grip or the choice of knot changes, and for each frame only its length and where the hands
were pulling. It gets to any tick by playing those frames again, which keeps slow motion smooth. A full
30 s takes about 15 MB. Anything new that affects the aquarium has to be inside it, or in the
record's frames.

### Stet's own parts

The page uses Stet's look, icons, dialog, menus and shortcuts. It leaves out extra/gestures, which merges
all fingers into one pan or pinch where each needs a grip of its own here. Every button has its words
beside it on a wide screen, so there are no tooltips. The replay's slider is the browser's own, since
widgets/range_slider has two thumbs. extra/undo would keep every moment whole, and extra/zoomable enlarges
a picture that the visitor pans, where the close-up is painted afresh and follows the knot by itself.

A browser sends no click for a tap while another finger is down, so `taps.stet` sends it. That's the page's
only use of Stet's Navigation port, and is how such a tap reaches the menu's and the dialog's own parts too.
