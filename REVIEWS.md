# Reviews

## 2027-01-08, of ce1150d

I drove the built page in Chromium, with mouse, keys and emulated touch, and found one bug. No real
phone or other browser was tried.

### Bug: a reading that was typed earlier overrides the spring's slider

**Input.** On a fresh page, on a touch screen 390 px wide:
1. Tap "First curtain, in ms" and replace its text with `10`. Don't press Enter.
2. Drag the tester's "First spring" slider to 70%.
3. Tap "Copy link".

**The right answer.** After step 2 the field reads 11.14, since README.md says "A spring's slider
puts its time in the field". Step 3 leaves the spring at 70% and copies `?first=70&second=100#tester`,
since "A copied link opens exactly the camera and name that it was copied from". The same drag with a
mouse gives just that.

**What it did.** After step 2 the spring is at 70% and the advice is "In daylight, use 1/60 or
slower", but the field still reads 10. At step 3 the spring jumps to 87%, and the page says "Copied."
for `?first=87&second=100#tester`, with no warning. That link advises 1/125 in daylight, which fails
at 70%. With `8,25` in step 1, the link is for 128%, and also advises flash at 1/125.

**With a mouse,** it shows if step 2 is one click on the slider's track at 70%. The click is lost, and
the spring ends at 87%. With `13` in step 1, the spring does go to 70%, but the field keeps 13 and
shows the refusal, in place of 11.14.

### For the owner to decide

- **X isn't offered on every camera,** though the ticket offers it in place of 1/60. The 87% Zorki is
  still sent to 1/60, and those springs' finding ends "This is X, too fast for these springs." X
  lights only 95 strips there, so this follows SPEC.md, and I'd keep it.
- **A finding can begin "Not safe." and end "This is X, the safe speed for flash."** Set the dial to
  X, and fire by hand at 12,683 µs. That follows the ticket, but could confuse a customer.
- **Flash advice has no margin.** `?first=91&second=108` is told to use X, where its frame is wholly
  open for 2 µs. Rounding a reading to a whole percent can move a curtain by over ten times that, so
  the real camera could leave a sliver dark.
- **"Copy link" works while an entry is refused.** With 13 in a reading's field, or a name of 41
  characters, it says "Copied." for the last spring or name that was accepted.
- **A link whose ending is mangled opens at the top of the essay,** as with `#test` or `#tester.` in
  place of `#tester`. The camera is right, but its report is some 6,600 px further down.
- **The address bar isn't a link to a changed camera.** It keeps the old springs, with `changed=yes`.
  If that address is itself opened, changed and opened again in one tab, the changed camera stays.

### What else was tried, and was right

- 500 random steps in "Half a cat", and the report and advice for 158 pairs of springs, against a
  separate model of the shutter. These included the extreme springs and both ends of the safe window.
- 450 random gestures with a mouse, and again with touch drags, checking sliders against figures.
- The lit strips in the picture at X, for eight pairs of springs. Pressing X twice, pressing it during
  play, and changing a spring during play.
- 22 odd readings, ten odd names copied and reopened, and 14 damaged or odd links. Opening a link
  again after changing its camera, Back, and reloading.
- Three rolls of mysteries, with every button double-clicked, and each picture compared with its
  bench's. The wheel at its extremes.
- The report's fit, from 320 to 1,200 px wide.

## 2027-01-09, of ecc0d58

I drove the built page in Chromium, looking where the review above didn't, and found three bugs. The
code hasn't changed since that review, so its bug is still open too. Touch was emulated, and no real
phone or other browser was tried.

### Bug 1: scrolling on a phone can change the customer's camera, and its advice

**Input.** On a touch screen 390 px wide:
1. Open `?first=87&second=100&name=Zorki#tester`. It advises "In daylight, use 1/125 or slower. With
   flash, use 1/60 or slower."
2. Scroll down to the bench under the report. Swipe straight up by about 190 px to scroll on, with a
   finger that happens to land on the middle of the "First spring" slider's track.
3. Scroll back to the report.

**The right answer.** The page scrolls, and the report is as it was. The finger never moved along the
slider, and the link is there to tell her which speeds her own camera can be trusted at.

**What it did.** The page scrolled, and the spring jumped to 100%. The report is still headed "Zorki",
but calls both springs "as new", and advises "In daylight, use 1/1000 or slower. With flash, use X or
slower." Her camera fails at both: its top strip gets 135 µs of 1,000, and X isn't safe. The advice is
some 1,600 px off the screen when it changes, and nothing there says that this is no longer the link's
camera. "Copy link" then gives `?first=100&second=100&name=Zorki#tester`.

A swipe that starts on the second spring or the delay moves that too, and one on the graph moves the
clock. A bare slider in Chromium does the same, so this isn't peculiar to the page's sliders. I count
it because it gives a customer wrong advice under her camera's name.

### Bug 2: after the browser restarts its graphics, every picture is black, with no message

**Input.** On a fresh page, press "Set the dial to X". Then restart Chromium's graphics process, as a
driver's reset does. I forced that with `Browser.crashGpuProcess`, in the DevTools protocol. The page
stays open, and the browser reports its canvases lost and then restored.

**The right answer.** The cat is wholly lit, since README.md says "A safe picture has no dark strip".
Failing that, the page asks for a reload, as it does when a picture doesn't load.

**What it did.** All 31 pictures were still black ten seconds later, and pressing X again didn't help.
The finding beside the black frame reads "Safe. At 12,000 µs the flash lit 96 of 96 strips." On this
page, black means that the film got no light.
- With Chromium's default headless drawing, a picture comes back only when its own settings or moment
  change.
- With accelerated drawing (`--enable-gpu --enable-gpu-rasterization --ignore-gpu-blocklist
  --use-angle=swiftshader --enable-unsafe-swiftshader`), that doesn't help either. The next mystery and
  its healthy picture are both black, so there's nothing to guess from. A reload mends it, and loses
  the roll and any readings.

### Bug 3, a small one: "Both tired" runs off a narrow phone

**Input.** Open "Dark edges" on a touch screen 320 px wide.

**The right answer.** The four example buttons stay on the bench, and the page fits the screen, as
the report has to at that width.

**What it did.** "Both tired" sticks out of the bench and 12 px off the screen, with "tired" half on
the pale paper. That makes the whole page 332 px wide, for a customer who comes for the report too.
The page fits at 344 px and up. Another font may shift those widths.

### For the owner to decide

- **A slow download also shows black pictures.** With one drawing held up for four seconds, every
  bench's picture and the mystery were blank until it came, with no word that they were loading.
- **A printed report is faint.** Its figures come out pale gray, on the eighth of ten pages. They can
  be read, and nothing promises printing.

### What else was tried, and was right

- 400 random settings of "Dark edges", the wheel and the tester's bench, some made during play,
  against a separate model. I compared the stopwatch, the bars, the count of open strips, the finding
  and the wheel's lean, mostly within a microsecond of a curtain reaching the chosen strip.
- 48 mysteries, of all eight kinds: the mark, the explanation's figures, a flash frame's description,
  mending each camera, and winding on during play. A roll by keyboard alone, and with Enter held down.
- Leaving the page and coming Back, with and without the browser's page cache, and Back across a
  chapter's link. Ten odd links, each reloaded once it had `changed=yes`.
- Typing a reading and going straight to "Copy link", at five widths. Copying on plain HTTP.
- A drawing that fails to load, all five benches playing at once, a drag that ends outside the graph,
  and the flash lesson in forced colors.
