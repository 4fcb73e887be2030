# The Traveling Slit

This is an interactive essay about the faults that an old camera shows only at fast shutter speeds.
It slows down a shutter in which one curtain uncovers the film and a second chases it. It's a web
page with no server, written in Stet.

A camera repairer's customers read it to understand their spoiled pictures. They scrub through time
while a picture builds up strip by strip, change the springs and the delay, fire a flash in
mid-travel, and photograph a rolling wheel. Then they guess which curtain spoiled each of four
mystery frames, and mend the cameras that took them.

The repairer uses the last chapter, "On the tester", to turn two readings from a customer's camera
into advice on which speeds she can trust, and to send her a link to it.

## Running it

    stet run --watch    # serves it at http://127.0.0.1:8080
    stet test           # needs Node 22.15 or later, and Chromium
    stet test --scripts # also runs the scripts in test/, and needs Python 3.10
    stet prove          # proves the claims
    stet release        # writes site/dist, to be served at the top of a site

### From two readings to a link

Suppose that a customer's Zorki has a first curtain that crosses the film in 10 ms, and a second
that takes 10.42 ms.

1. Run `stet run --watch`, and open http://127.0.0.1:8080/#tester.
2. Type `10` in "First curtain, in ms", and press Enter.
3. Type `10.42` in "Second curtain, in ms", and press Enter.
4. Type `Zorki` in "Name (optional)". The report now begins:

       Zorki
       The first spring is tired, at 87%.
       The second spring is tired, at 80%.
       In daylight, use 1/250 or slower. With flash, use X or slower.

5. Press "Copy link". The page says "Copied.", and shows the link that opens the same report:

       http://127.0.0.1:8080/?first=87&second=80&name=Zorki#tester

A link begins with the address that the page is served from, so copy a customer's from the released
site.

### Its limits

- It models one make of shutter, and other makes' readings don't apply.
- The flash advice has no margin. It's for a flash that the camera times, and for springs rounded to
  a whole percent, so a real camera that's slightly off those could leave a sliver dark.
- Stet's pages are experimental, and this one has been tried only in Chromium.
- Touch has only been emulated, and so has a pen. No real phone has been tried.

## What is proved, and what is only tested

The proofs cover the shutter's arithmetic, the game's rules, the tester's advice and links, a few
sentences, and what the code that paints a picture is asked to do. They hold for every setting.
Those about painting and copying rely on Stet's model of a page, which is experimental.

**That the page shows those answers, for the right camera and moment, is only tested.** So are the
other figures, sentences and controls, at chosen settings. The limits on a tension, a delay, a strip
and the wheel's speed are checked at run time, where a slider sets them. [The rules](#the-rules)
below say just which part of each is proved.

The scripts in test/ drive the built site, for what a page test can't see or bring about.

| Script | What it checks |
|-|-|
| colors.py | The colors that mean something are right: each curtain's, the verdicts', the chosen row's and the dark room's. No test reads the style sheets' other colors, but for a missing picture's gray. |
| focus.py | Every control shows when it has the focus. |
| gliding.py | A finger that only stops a gliding page isn't taken for a tap. |
| link.py | A link opens its own camera again in a tab where that was changed. It's still shown if the browser refuses to copy it, and goes if the camera changes while the browser decides. |
| lost_graphics.py | The pictures come back after the browser restarts its graphics, accelerated or not, and nothing else is lost. One that has no canvas asks for a reload. |
| missing_drawings.py | The pictures say that they're loading while a drawing is held up, and ask for a reload if one is refused. |
| pen.py | A pen's tap sets a slider, and a pen that strays off one leaves the keys working. |

They share chromium.py, which works the browser, and pictures.py, which reads the pictures.

## The rules

The rules in bold must always hold. A rule is proved only as far as a line here says so.

### The curtains

**A strip's exposure is exactly the whole microseconds between its uncovering and its covering, and
is never negative.**
- Proved: the exposure, in all or so far, is the number of microseconds in which the first curtain
  has reached the strip and the second hasn't. Where the second gets there first, or in the same
  microsecond, it's 0.
- Proved: in daylight, a strip's light is that time as a share of the delay, and no other amount of
  light is used to shade it.
- Only tested: that every strip does get its shade, and how dark or pale an amount of light looks. A
  test reads the pixels of all 96.

**A curtain's travel depends on its own spring and its own release, and never on the other spring.**
- Proved: this holds for the moment at which each curtain gets to each strip, and those moments
  follow a steady acceleration from rest.

**The drawing of the camera, the graph and the sentences agree on where each curtain is.**
- Proved: the opening bench's commentary says that the whole frame is open exactly when it is.
- Only tested: the rest, by comparing them on the page at 65 settings. The formula for the drawn edge
  is tested at every tension and strip.

The shutter is a simplified one:
- The film is 96 level strips, and the curtains climb it. A shutter that ran sideways would stretch a
  rolling wheel, and not lean it. Nothing sticks or bounces.
- A curtain gets to the bottom strip as its edge enters the film, to the top strip as it clears the
  film, and to the rest at even steps between. So no cloth is drawn over a frame that's called open.
- A strip is open in the microsecond when it's uncovered, and not in the one when it's covered.
- The aperture follows the delay, so a healthy picture is equally bright at every speed. How dark or
  pale a wrong exposure looks was chosen by eye.

These are proved of springs that disagree, though the wording of a finding is only tested:
- Matched springs expose every strip equally. If the first is the weaker, no strip gets more than
  the delay, and if the second is, none gets less.
- As long as a strip gets some light, its error in microseconds is the same at every delay.
- A dark top or a closed slit is diagnosed only if the first spring is the weaker, and a pale top only
  if the second is. The count of strips with no light is exact. Where there are none, a picture is
  accepted exactly when the top strip is out by under a fifth.
- A slit that has closed never opens again further up the film.

If the first spring is weak enough beside the second, the second curtain catches up and the slit
closes. The curtains don't collide, but overlap, on every bench and the mystery camera's too.
- The stopwatch of a strip that gets no light says that it's never uncovered, and when each curtain
  gets there.
- The graph's two lines cross, unless the second curtain leads all the way. Only the strips that get
  light are shaded, and only they have a white stopwatch line.
- In the drawing of the camera the second curtain is in front, so it hides the first one's edge.
- The timeline runs until both curtains have crossed the film. In the picture, a strip that gets no
  light stays striped until the first curtain has passed it, and is black from then on.

### The flash

**A flash is called safe only when the entire frame is open at that instant.**
- Proved: the verdict is "Safe" exactly when all 96 strips are open. Those are just the moments in
  the safe window, and just the ones at which 96 strips are counted as lit.
- Only tested: the verdict's color, the graph's green block, the sentence that gives the window, and
  that no cloth is then drawn over the film.

**A safe picture has no dark strip, and one that isn't safe has at least one.**
- Proved: from the flash on, all the strips have full light exactly when the flash is safe. A strip
  that it missed has at most a tenth, and one that it lit gets no shade or stripe.
- Only tested: the pixels, in all 96 strips on the bench and on the contact sheet.

**A flash takes no time.**
- Proved: the room is lit in the flash's own microsecond and no other. So a flash that isn't safe
  never shines through a wholly open frame.
- Only tested: that a played shot doesn't skip the flash. It waits there for a tenth of a second, so
  that the flash is seen. Scrubbing doesn't wait.

A flash has these rules as well:
- Its finding counts the strips that are lit, and all those that each curtain is over. So a strip may
  be in both curtains' counts, and the finding then says how many they overlapped on. The counts are
  proved, and putting them into sentences is only tested.
- One that's fired by hand keeps its moment when the shutter is adjusted, and is judged again.
- The parlor's own light stops adding up once a strip has been open for the delay. On real film, a
  slit that gaped would let the dark room show through the flash's black bars.

### The red X

This make's dial has a red X between 1/125 and 1/60. It's the maker's flash speed, a delay of
10,000 µs. It isn't one of the six marked speeds, so it has no row in the report and no frame on a
contact sheet, and is never advised for daylight. In "Half a cat", "Set the dial to X" sets that
delay and lets the camera time the flash. It changes no spring.

**X is called the safe speed only where it is, and is withheld everywhere else.** The frame is never
wholly open at X for 2,378 of the 6,561 pairs of springs, such as a first spring of 89% or less with
a factory second.
- Proved: the flash's finding has a sentence about X exactly when the delay is 10,000 µs, however it
  got there. It's "This is X, the safe speed for flash." exactly when the camera's own flash would
  then find all 96 strips open. That judges the speed, and not the moment of a flash that's fired by
  hand, which has its own verdict.
- Proved: the tester advises X for flash in place of 1/60 just where X is safe. Advice of 1/125 stays.
- Only tested: that the finding otherwise ends "This is X, too fast for these springs.", and that the
  button gives the same picture as sliding to X and letting the camera time it.

### The wheel

Where the top of the wheel gets no light, its frame is captioned "slit closes" in place of a blur.
It's proved that a caption has a blur just when all of the wheel gets some light. The size of the
lean and of the blur is only tested.

### The mysteries

**Mystery pictures come from the same curtain model as the lessons.** A mystery holds only a camera's
settings, and is painted by the same code as a lesson.
- Proved: it differs from a healthy camera in one spring and nothing else. That spring is weaker if
  it's tired, and stronger if it's overwound.
- Proved: a picture, with its wheel, is painted from no settings but those that it's given.
- Only tested: that the game gives it the mystery's settings. One mystery of each of the eight kinds,
  and each healthy picture, is compared with a lesson's picture at 288 points.

**A guess scores exactly when it names the curtain whose spring spoiled the picture.**
- Proved: this holds for each frame's mark and for the score. A frame can't be skipped, only its first
  guess is kept, and a guessed frame winds on to the next.
- Only tested: which four mysteries a roll is dealt, that the picture on show is the frame that's
  being marked, and the explanation that follows a guess. The tests play from the pictures alone,
  both rightly and wrongly.

Each mystery can be solved from its picture:
- In daylight, an overwound spring looks like the other one being tired. So daylight mysteries have
  only tired springs, and say so. It's proved that the top strip gets under a quarter of its light if
  the first curtain is to blame, and over seven quarters if the second is.
- A flash mystery can have either fault, and a test tries all 36 of them. Once it's mended it still
  has bars, since its flash fires in mid-travel, and it says so.
- Tests also solve mysteries from the descriptions that a screen reader gives.

### The tester

**The advice never allows a marked speed that fails in daylight, or a flash speed at which the frame
isn't wholly open, and never rules out a good one.** It names the fastest speed that passes, or is
safe, along with every slower one.
- Proved: this holds for the daylight speed and the flash speed that are chosen, with X counted for
  flash. Every delay longer than the one advised for flash is safe too, and 1/30 is always good.
- Only tested: naming those speeds in the sentence. For flash, all 6,561 pairs of springs are tried.

**Every figure and verdict in the report is what the lessons give for the same springs and speed.**
- Proved: the exposures and "Safe", as above, since the report uses the lessons' own code for them.
  A speed gets "Pass" exactly when all 96 strips differ from the delay by less than a fifth of it.
- Only tested: that the lessons, which judge by the top strip, accept those same speeds, for all 6,561
  pairs of springs. The stops are tested for every exposure that a marked speed can give, and the
  rows by hand-worked cases and by comparing three cameras with the lessons' benches.

**The camera on the tester is the one that was last set on purpose, and "Copied." means that the
link is for it.**
- Proved: "Copy link" writes nothing to the clipboard when it has been told of a refused entry.
- Only tested: telling it, and all the rest. 300 drawn steps of typing, sliding and copying are
  compared with a plain account of what was meant.

**A copied link opens exactly the camera and name that it was copied from.**
- Proved: any springs and name that are written into a link read back the same.
- Only tested: that the link is made from the camera on show, the rest of the address, copying it,
  opening it and refusing a damaged one.

The fields take two readings and a name:
- A reading is a curtain's travel time, from reaching the bottom strip to reaching the top one. It's
  in milliseconds, from 7.87 to 12.03, in plain digits with no sign and up to two decimals. A comma
  counts as the point. Any other entry is refused with a message, and leaves the camera as it was.
- A reading counts on Enter, or on leaving its field, so that 12.04 isn't taken for 12 on the way.
  It stays in the field as it was typed.
- It sets that spring alone, to the whole percent whose travel time is nearest, and to the weaker on
  a tie. Choosing that percent is proved, and reading what was typed is only tested.
- Moving a spring's slider replaces whatever its field holds, entered or not, and clears its refusal.
  The other fields keep what was typed. The field gets that spring's time to the nearest hundredth,
  with halves rounded up. That figure is proved, and putting it in the field is only tested.
- The name is optional, and has up to 40 characters, each a Unicode code point. A longer one is
  refused with a message, and the camera keeps the last one that fitted.

The report follows the camera, and nothing in it depends on the bench's delay or moment:
- It's headed by the camera's name, or by "The report" if that's blank.
- It has a row for each marked speed. That gives the exposures of strips 1, 48 and 96, in
  microseconds and in stops, whether the speed passes in daylight, and whether a flash that the
  camera times is safe.
- The strips' columns are headed "Bottom", "Middle" and "Top", and a line above the rows gives their
  numbers.

A link ends as in `?first=87&second=100&name=Zorki#tester`, and opens that camera at 1/1000:
- Other parameters are ignored, and if one is repeated, the first counts.
- While either reading or the name is refused, "Copy link" copies nothing, and says "Not copied.
  Correct the entry above first." That goes once nothing is refused.
- Changing a spring or the name takes away the link that's shown, until it's copied again. So does
  a refused entry.
- A link is damaged if it has any of its three parameters, and either lacks a spring, or has one that
  isn't a whole number from 60 to 140, or has too long a name. It opens the unnamed factory camera,
  under a notice that stays until a spring is changed.
- A link that has lost its `#tester` still scrolls to the chapter, even if it's damaged.
- Changing a link's camera or its speed adds `changed=yes` to the address. Otherwise a browser
  wouldn't load the page again for the same link, and would go on showing the changed camera.

### The pictures

**A picture is black only where the shutter made it so.** One that can't be painted is gray, with
words. This is only tested, by two of the scripts.
- It says "Loading…" until all of the drawings have come, and while the browser restarts its graphics.
- After a restart it comes back by itself, with no need of the network. Nothing else is lost.
- It asks for a reload if a drawing fails to load, or if the browser hasn't given its canvas back
  within five seconds. It still comes back if the browser does so later.

A frame on a contact sheet always has the caption of the picture that it shows. The wheel's frames
are slow to paint, so there both wait for a slider to rest. The other sheets follow at once.

### The controls and the screen

**A swipe that scrolls the page changes nothing else, on any bench.** This is only tested, by a
finger that swipes over every control of every bench.
- A finger does nothing to a slider or the graph as it lands. A tap counts when it lifts.
- A slanting swipe goes by how it starts. If its first 16 px are more sideways than up or down, it
  drags the control and doesn't scroll. Otherwise it only scrolls. On an exact diagonal the browser
  chooses, and it's never both.
- A touch that only stops the page from gliding isn't a tap.
- The upright slider beside a picture is dragged up and down, so a finger on it never scrolls.

**From 320 px up, the page fits the screen, and every control is on its bench with its label whole.**
This is only tested, at 18 widths, with a mouse and with a touch screen.

Dragging the graph, or the slider under it, scrubs through time. The arrow keys move that slider by
100 µs, or by 1 µs with Shift.

Nothing is saved. A reload resets the benches and deals a new roll. The tester goes back to the
camera in the address, if there is one.

## The code

| In site/src | What's there |
|-|-|
| model/ | The curtains, the flash, the wheel, the mysteries and the tester's rules, with their claims. It has no vars or views. |
| words.stet | The verdicts, and the sentences that report on a shot |
| darkroom/ | Painting a shot on a canvas, from the drawings in site/public |
| bench/ | The instrument that every lesson shares |
| essay/ | A file for each chapter |
| game/ | The mystery frames |
| tester/ | The tester's fields and its report, the link that it opens with, and the one that it copies |
| helpers/ | What the page tests share, in a file for each subject |

Some checks repeat the code on purpose, so that one slip can't change both. Keep these apart from
what they check: the spec functions, the figures that are written out in claims, the plain shutter
in darkroom/photograph.tests, and `Intent` in tester/session.tests.

The page uses Stet's look and icons. It leaves out extra/data_table, which brings 23 KB of download
and markup.attribute_text, an opt-out from the check against injected markup. So the report is a
plain table, whose rows become cards on a phone, and package.stet forbids that opt-out.

It leaves out widgets/tabs, since the chapters are read in order and the rows of buttons set values
without switching panels. It leaves out widgets/range_slider, since each slider has one thumb, and
extra/zoomable, since a click on a picture chooses a strip. It leaves out widgets/toasts, since
"Copied." has to stay beside its link, and go when that does.
