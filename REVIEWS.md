# Reviews

## 2027-01-09, of 6ea3adb

I drove the built page in Chromium, with a pen's events, the mouse, keys and opened files.

These held:
- 107 random removals from sheets of up to six takes, against a model of the times, the names, Compare's
  picked sides and the saved file, with reloads between them. Also a removal with the tab's storage full.
- Delete, Backspace and Escape in dialogs, in a menu, on the slider and in the middle of a drag.
- Breaks of 80 ms and 80.001 ms. Smooth circles, spirals and loops at 60 to 240 reports a second, and circles
  with repeated or missed reports. One stroke of 120,000 samples with 2,999 dropouts, which opens in 5 s.
- A file that's empty, cut short, opened twice or at the limits of time and place. The toolbar at 360 px.

### Bugs, worst first

Each take below is three lines from a pen, at y = 100, 200 and 300. A line starts at x = 100 and goes right at
100 px/s, with a sample every 5 ms and pressure that rises from 40% to 60%. The formula is added to y, in px,
with t in seconds. I saw each bug both by drawing it on the sheet and by opening it as a file.

**1. A shake that gets three times as large is cleared, and Compare calls it Better.**
- Input: lines of 4 s. Take 1 has `2 sin(2π·5t)`, and Take 2 has `6 sin(2π·5t)`.
- Right: Take 2 has a tremor, and it's Worse. It's 12 px from side to side and comes five times a second, so
  README.md doesn't count it as meant. If it's too violent to measure, the page has to say that, and Can't tell,
  since "what wasn't measured is never called either".
- Seen: Take 2's card says "Nothing found. No hooks, and no tremor to speak of." The advice is "No smoothing is
  needed. These lines are already steady." Compare has Tremor going from 0.66 px to 0.02 px, **Better**.
- Also: `5 sin(2π·6t)` at 200 px/s and `8 sin(2π·4t)` at 300 px/s are "already steady", and Better than a shake
  of 1 px and of 2 px. Add one straight line to the take, and most shakes of 8 or 10 px that I tried, at 4 to 10
  a second and 100 to 300 px/s, are "already steady" too.

**2. A line that's ragged for under half of its length is called steady.**
- Input: lines of 5 s. Take 1 has `0.5 sin(2π·8t)` throughout. Take 2 has `3 sin(2π·8t)` from 1.5 s to 3.5 s,
  and is straight elsewhere.
- Right: Take 2 has a tremor that needs smoothing, and isn't Better. Each line has 200 px of plain zigzag, which
  shows in the wobble trace. README.md says that a shake of 1 px each way is found at this speed, and none of
  its limits covers this. Lines that shake for their last 2 s get no tremor either, yet the very same ink gets
  "Tremor of 1.56 px" and 130 ms of smoothing if the pen lifts where the shake begins.
- Seen: "No hooks, and no tremor to speak of", and "No smoothing is needed. These lines are already steady."
  Compare has Tremor going from 0.40 px to 0.00 px, **Better**.
- Also: with normal noise of 2 px in place of that shake, the pen gets "No jitter to speak of".

**3. A pen that throws single samples off the line is cleared, and the hand is blamed.**
- Input: straight lines of 5 s, in which every 20th sample is 5 px too low.
- Right: it's the pen. No hand goes 5 px aside and back in 10 ms, and Help says that noise from one sample to
  the next is the device's. README.md says that a steady hand isn't blamed for a jittery pen.
- Seen: "Your hand: Likely cause. Tremor of 0.32 px. Draw faster, from the elbow, or add smoothing", and "Your
  pen: Nothing found. No jitter to speak of".
- Also: the hand is blamed if a random tenth of the samples are 3 or 5 px to either side. If a random twentieth
  are 8 px off, nothing is found, and the lines are "already steady".

**4. A shake of 1 px that comes four times a second isn't found.**
- Input: lines of 5 s, with `sin(2π·4t)`. A circle of 100 px in radius does the same.
- Right: a tremor. README.md says that a shake of 1 px each way "is found on any curve of 30 px or more in radius
  at up to 200 px/s", and a narrow wiggle is only meant at up to twice a second.
- Seen: "No hooks, and no tremor to speak of", and "These lines are already steady." It's found at 4.3 a second.
  `3 sin(2π·3t)` is cleared too.

### For the owner to decide

These follow README.md's rules, or are gaps that it names. I saw each, and each could mislead her.

- **Should a shaky hand hide a skipping pen?** Take 20 lines at 50 px/s, each with one break of 40 ms. If they're
  straight, all 20 dropouts are found. With `sin(2π·8t)`, 11 are, and Compare has Dropouts going from 20 of 20
  to 11 of 29, Better, with no word of doubt. Noise of 1.5 px in x and y also hides 9 of 20.
- **Should a line that's all specks have dropouts?** A pen that touches for 5 ms in every 40, at 200 px/s, draws
  a dotted line with 49 breaks. It gets no finding, and the pen's card says "Nothing found".
- **Is the end of a shake a hook?** Lines of 2 s with `3 sin(2π·8t)` and no flick get a hook each, and the advice
  to "Lift the tip before you move on". With 2 px, 6 lines in 20 do.
- **May two removals make a dropout that never happened?** Draw a line from (100, 100) to (300, 100). After 20 ms,
  draw a stray downward elsewhere for 1 s. After 0.5 s make a dot for 10 ms, and 20 ms later draw on from
  (400, 100). There are no findings. Remove the stray and then the dot, and there's a dropout, "100 px gap in
  20 ms", between lines that were drawn 1.55 s apart. SPEC.md says that a dropout is brief.
- **May a pen without pressure get a ceiling?** One that always reports 100% does, if a pen with pressure drew
  in the same take. SPEC.md rules that out, but a browser can't tell the two apart.
- **Should a pen that's stuck at 100% be told that it has no pressure?** If every sample in a take is at 100%,
  there's no ceiling, and the card says "No pressure was reported", and to check the driver.
- **Should a break that resumes far away be a dropout?** One of 400 px in 50 ms, from a pen that was going at
  200 px/s, is a "Likely cause".

## 2027-01-09, a second look, of 4a5ee76

The code is the same, so the bugs above still stand. I drove the built page in Chromium, and looked at hooks,
pressure, short strokes, other rates of reporting, a pen's buttons and the layout. All pen input was simulated.

These held:
- About 24,000 random presses, moves, lifts, touches, keys and clicks, with files opened among them, raised no error.
- The paper and the traces hold still through drawing and selecting, in 14 windows from 360 to 1920 px wide.
- J and T behind a dialog, T with Ctrl, Alt or Meta, and a stroke that ends off the paper.
- Odd names through Save and Open, and a file that's been indented or given a byte order mark.
- 707 of 708 ovals, meant wiggles and mouse lines weren't called a tremor. The other was a wiggle of just 25 px.
- A sheet of 4,000 strokes reloads in 5 s, and takes 1 to 2 s over a new stroke or a removal.

### Bugs, worst first

Lines are a pen's, and go right from x = 100, each at a height of its own. Unless it says otherwise, there's a sample
every 5 ms, and pressure rises from 40% to 60%. A formula is added to y, in px, with t in seconds. I saw the main
input of bugs 5 to 7 both on the sheet and from a file.

**5. Short strokes hide a shake, so a pen that starts to skip makes the hand Better.**
- Input: three lines of 3 s at 200 px/s in each take. Take 1 has `sin(2π·8t)`. Take 2 has `1.5 sin(2π·8t)`, and its
  pen lifts for the last 20 ms of every 200 ms.
- Right: Take 2 has a tremor, which is larger and plain on the paper. If its strokes are too short to measure, the
  page has to say that, and Can't tell. README.md says that a shake of 1 px is found at this speed, and only leaves
  out marks of 10 px or less. These are 36 px.
- Seen: its 42 dropouts are found, but the hand has "no tremor to speak of", and "These lines are already steady."
  Compare has Tremor going from 0.82 px to 0.09 px, **Better**.
- Also: it needs no skipping. Twenty strokes of 50 px in 0.25 s with `sin(2π·8t)` are "already steady", and so are
  twenty of 80 px in 0.4 s with `sin(2π·6t)`. Anyone who sketches in short strokes can be cleared like this.

**6. The same hooks vanish when the line before them is drawn faster, and Compare calls it Better.**
- Input: ten level lines in each take, at 60 reports a second, with no noise. Each eases in and out over 400 px, as
  `x = 100 + 400(10s³ − 15s⁴ + 6s⁵)` for s from 0 to 1, and then flicks 12 px straight down in 50 ms. The 400 px take
  0.3 s in Take 1, and 0.15 s in Take 2.
- Right: ten hooks in each, and No clear change. Each is a straight line that turns by 90° for 12 px in its last
  50 ms, which is Help's hook, and there's no jitter or step to hide it. The empty paper asks for "quick flicks".
- Seen: Take 2 says "No hooks". Compare has Hooks going from 10 of 10 to 0 of 10, **Better**.
- Also: take a pen that finds its place every 5 ms and reports the latest every 8 ms, on lines of 600 px that flick
  10 px down in 40 ms. It has ten hooks at 400 px/s and none at 800 px/s, Better, with Jitter at 0.00 px on both
  sides. And at 60 reports a second, an even line at 400 px/s has a hook if it flicks 10 px in 50 ms, but none if
  it flicks 20 px.

**7. A steady hand is blamed for a pen's hum, or for noise that its driver has smoothed.**
- Input: three lines of 5 s at 100 px/s, at 240 reports a second, with `sin(2π·50t)`, as mains hum might give.
- Right: it's the pen. No hand shakes 50 times a second. Help calls only "slow waves" a tremor, and README.md says
  that a steady hand isn't blamed for a jittery pen. Unlike bug 3, every sample has this noise.
- Seen: "Your hand: Likely cause. Tremor of 0.67 px. Draw faster, from the elbow", and "Your pen: Nothing found. No
  jitter to speak of". So she never gets the advice about chargers. It's the same for 20 or 30 a second at 200
  reports, and for 60 a second at 1,000.
- Also: give those lines normal noise of 1 px, at 200 reports a second, and the hand isn't named. Average each value
  of that noise with the next, and the hand is a "Likely cause", with a tremor of 0.39 px beside jitter of 0.21 px.

**8. A pen that's lifted with its barrel button held is recorded in the air, and the hand is judged by that.**
- Input, on the sheet: draw straight for 1 s at 200 px/s. Press the barrel button and lift the tip, so that `buttons`
  is 2 and pressure is 0. Move on for 2 s with `2 sin(2π·8t)`, and let the button go.
- Right: a stroke of 1 s, and no tremor. README.md says that samples run "from touching the paper to leaving it",
  and that "Hovering isn't recorded". All of the ink is straight.
- Seen: a stroke of 3 s and 604 samples. "Your hand: Likely cause. Tremor of 0.88 px", and 130 ms of smoothing is
  advised.
- Also: a mouse goes on recording once its left button is up, if its right one is down.

### For the owner to decide

These follow the rules in README.md or Help. I saw each, and each could mislead her.

- **Should one sample undo every low ceiling?** Ten lines that each stay at 80% for 1 s have ten ceilings. Raise one
  sample of one line to 80.1%, and there are none: "Pressure never sticks at its ceiling", and Compare says Better.
  So it does if every seventh sample is 0.1% lower.
- **Should a lower cap be Better?** If those lines stay at 55% in place of 80%, she has lost more of her range. But
  Compare has Ceilings going from 10 of 10 to 0 of 10, Better.
- **Should a longer loss of pressure be Better?** Ten lines that each lose it for 40 ms have ten dropouts. If they lose
  it for 120 ms, with the pen still down, the gaps are three times as long. The card says that the pen "keeps
  contact", and Compare says Better. SPEC.md says that a dropout is brief, but nothing else names such a break.
- **Is a hook still one if the pen rests on it?** Ten lines that flick 10 px in 40 ms have ten hooks. If the tip then
  stays put for 120 ms before it lifts, the ink is the same, but there are "No hooks", and Compare says Better.
- **Is it "a light touch" if one sample on each side is light?** A line at 65% that goes 10%, then 0 for 40 ms, then
  10% and back to 65% clears the pen, and she's told to "Lower the driver's click threshold".
- **Should a line that's too slow be told to be slow?** Lines of 10 s at 15 px/s with `2 sin(2π·8t)` aren't measured,
  and the card says "Draw a long, slow line to test for tremor". At 20 px/s the tremor is found.
