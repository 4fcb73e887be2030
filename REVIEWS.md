# Reviews

## 2027-01-08, of ce1150d

I drove the built page in Chromium, with mouse, keys and emulated touch, and found one bug. No real
phone or other browser was tried.

### Bug: a reading that was typed earlier overrides the spring's slider

**Input.** On a fresh page, on a touch screen 390 px wide:
1. Tap "First curtain, in ms" and replace its text with `10`. Don't press Enter.
2. Drag the tester's "First spring" slider to 70%.
3. Tap "Copy link".

**The right answer.** After step 2 the field reads 11.14, since README.md says "A spring's slider
puts its time in the field". Step 3 leaves the spring at 70% and copies `?first=70&second=100#tester`,
since "A copied link opens exactly the camera and name that it was copied from". The same drag with a
mouse gives just that.

**What it did.** After step 2 the spring is at 70% and the advice is "In daylight, use 1/60 or
slower", but the field still reads 10. At step 3 the spring jumps to 87%, and the page says "Copied."
for `?first=87&second=100#tester`, with no warning. That link advises 1/125 in daylight, which fails
at 70%. With `8,25` in step 1, the link is for 128%, and also advises flash at 1/125.

**With a mouse,** it shows if step 2 is one click on the slider's track at 70%. The click is lost, and
the spring ends at 87%. With `13` in step 1, the spring does go to 70%, but the field keeps 13 and
shows the refusal, in place of 11.14.

### For the owner to decide

- **X isn't offered on every camera,** though the ticket offers it in place of 1/60. The 87% Zorki is
  still sent to 1/60, and those springs' finding ends "This is X, too fast for these springs." X
  lights only 95 strips there, so this follows SPEC.md, and I'd keep it.
- **A finding can begin "Not safe." and end "This is X, the safe speed for flash."** Set the dial to
  X, and fire by hand at 12,683 µs. That follows the ticket, but could confuse a customer.
- **Flash advice has no margin.** `?first=91&second=108` is told to use X, where its frame is wholly
  open for 2 µs. Rounding a reading to a whole percent can move a curtain by over ten times that, so
  the real camera could leave a sliver dark.
- **"Copy link" works while an entry is refused.** With 13 in a reading's field, or a name of 41
  characters, it says "Copied." for the last spring or name that was accepted.
- **A link whose ending is mangled opens at the top of the essay,** as with `#test` or `#tester.` in
  place of `#tester`. The camera is right, but its report is some 6,600 px further down.
- **The address bar isn't a link to a changed camera.** It keeps the old springs, with `changed=yes`.
  If that address is itself opened, changed and opened again in one tab, the changed camera stays.

### What else was tried, and was right

- 500 random steps in "Half a cat", and the report and advice for 158 pairs of springs, against a
  separate model of the shutter. These included the extreme springs and both ends of the safe window.
- 450 random gestures with a mouse, and again with touch drags, checking sliders against figures.
- The lit strips in the picture at X, for eight pairs of springs. Pressing X twice, pressing it during
  play, and changing a spring during play.
- 22 odd readings, ten odd names copied and reopened, and 14 damaged or odd links. Opening a link
  again after changing its camera, Back, and reloading.
- Three rolls of mysteries, with every button double-clicked, and each picture compared with its
  bench's. The wheel at its extremes.
- The report's fit, from 320 to 1,200 px wide.
