# The Traveling Slit

An interactive essay, in a camera repairer's voice, about faults that appear only at fast shutter
speeds. It slows down a shutter in which one curtain uncovers the film and a second chases it.

Drag the graph or the slider under it to scrub through time, and watch a picture build up strip by
strip. The arrow keys move that slider by 100 µs. Change the springs and the delay, fire a flash in
mid-travel, and photograph a rolling wheel. Then guess which curtain spoiled each of four mystery
frames, and mend the cameras that took them.

It's a web page with no server, written in Stet. Stet's pages are experimental, and this one has
been tried only in Chromium.

    stet run --watch    # serves it at http://127.0.0.1:8080
    stet test           # needs Node 22.15 or later, and Chromium
    stet prove
    stet release        # writes site/dist, to be served at the top of a site

## The rules that it keeps

**A strip's exposure is exactly the whole microseconds between its uncovering and its covering, and
is never negative.** It's proved, for every setting and strip, that the exposure equals a count of
the microseconds in which the first curtain has reached the strip and the second hasn't. So is the
part of it that a strip has had at any moment. Where the second curtain gets there first, it's 0.

**A curtain's travel depends on its own spring and its own release, and never on the other spring.**
That's proved of the moment at which each curtain gets to each strip.

**The drawing of the camera, the graph and the sentences agree on where each curtain is.** That's
only tested, by comparing them on the page with generated settings.

**A flash is called safe only when the entire frame is open at that instant.** It's proved that the
verdict is "Safe" exactly when all 96 strips are open, that the safe window holds exactly those
moments, and that the count of lit strips is 96 exactly then.

**Mystery pictures come from the same curtain model as the lessons.** A mystery holds no picture. It
gives a `Shot`, as a lesson does, and one view paints them all. It's proved that this shot differs
from a healthy camera's in the culprit's spring and nothing else. That its picture matches the one on
the lessons' bench is tested, by comparing a sample of pixels.

These are proved as well:
- Matched springs expose every strip equally. If the first is the weaker, no strip gets more than
  the delay, and if the second is, none gets less.
- The flash's counts are exactly the strips that are lit, those that each curtain is over, and those
  that both are over. Putting them into sentences is only tested.
- A slit that has closed never opens again further up the film.
- A frame's caption gives the wheel's blur exactly when every strip of the wheel gets some light.
- As long as a strip gets some light, its error in microseconds is the same at every delay.
- In a daylight mystery, the top strip gets under a quarter of its light if the first curtain is to
  blame, and over seven quarters if the second is.
- A mystery frame can't be skipped, and only its first guess is kept.

These are only tested:
- The formula for a curtain's travel, against times worked out by hand. The proofs above use it, and
  show only that a curtain never turns back, that a tighter spring is never slower, and that a lead
  of a millisecond or more is never lost.
- That a flash mystery can be solved from its picture. The test tries all 36 of them.
- The size of the wheel's lean and blur, the score, and whether a fault is slight enough to be called
  unnoticeable.
- Everything else that's drawn or put into sentences, and all the controls. Page tests read back the
  figures, the graphs and the pictures' pixels, and play the game from the pictures alone.

## When one curtain overtakes the other

If the first spring is weak enough beside the second, the second curtain catches up and the slit
closes. The curtains don't collide. They overlap, and each goes on at its own pace. This holds on
every bench, the mystery camera's too.

- A strip gets no light if the second curtain gets there before the first, or in the same
  microsecond. Its stopwatch says that it's never uncovered, and when each curtain gets there.
- The graph's two lines cross, unless the second curtain leads all the way. Only the strips that get
  light are shaded, and only they have a white stopwatch line.
- In the drawing of the camera the second curtain is in front, so it hides the first one's edge.
- A flash counts all the strips that each curtain is over, so a strip may be in both counts. It then
  says how many they overlapped on.
- Where the top of the wheel gets no light, its frame is captioned "slit closes" in place of a blur.
- The timeline runs until both curtains have crossed the film. In the picture, a strip that gets no
  light stays striped until the first curtain has passed it, and is black from then on.

## Where the brief was silent

- The film is 96 level strips, and the curtains climb it. A shutter that ran sideways would stretch a
  rolling wheel, and not lean it.
- Each spring accelerates its curtain steadily from rest. Nothing sticks or bounces, and a flash
  takes no time. A strip is open in the microsecond when it's uncovered, and not in the one when
  it's covered.
- The aperture follows the delay, so a healthy picture is equally bright at every speed. How dark or
  pale a wrong exposure looks was chosen by eye.
- In daylight, an overwound spring looks like the other one being tired. So daylight mysteries have
  only tired springs, and say so. Flash mysteries can have either fault.
- The drawing of the camera has the room lit only in the flash's own microsecond. A played shot
  waits there for a tenth of a second, so that it's seen. Scrubbing doesn't.
- A flash that's fired by hand keeps its moment when the shutter is adjusted, and is judged again.
- Nothing is saved. A reload resets the benches and deals a new roll.

## The code

| In site/src | What's there |
|-|-|
| model/ | The curtains, the flash, the wheel and the mysteries, with their claims. It has no vars or views. |
| words.stet | The sentences that report on a shot |
| darkroom/ | Painting a shot on a canvas, from the drawings in site/public |
| bench/ | The instrument that every lesson shares |
| essay/ | A file for each chapter |
| game/ | The mystery frames |

The page uses Stet's look and icons. It leaves out widgets/tabs, since the chapters are read in order
and the rows of buttons set values without switching panels. It leaves out widgets/range_slider,
since each slider has one thumb, and extra/zoomable, since a click on a picture chooses a strip.
