# Reviews

## 2027-01-09, of 6ea3adb

I drove the built page in Chromium, with a pen's events, the mouse, keys and opened files.

These held:
- 107 random removals from sheets of up to six takes, against a model of the times, the names, Compare's
  picked sides and the saved file, with reloads between them. Also a removal with the tab's storage full.
- Delete, Backspace and Escape in dialogs, in a menu, on the slider and in the middle of a drag.
- Breaks of 80 ms and 80.001 ms. Smooth circles, spirals and loops at 60 to 240 reports a second, and circles
  with repeated or missed reports. One stroke of 120,000 samples with 2,999 dropouts, which opens in 5 s.
- A file that's empty, cut short, opened twice or at the limits of time and place. The toolbar at 360 px.

### Bugs, worst first

Each take below is three lines from a pen, at y = 100, 200 and 300. A line starts at x = 100 and goes right at
100 px/s, with a sample every 5 ms and pressure that rises from 40% to 60%. The formula is added to y, in px,
with t in seconds. I saw each bug both by drawing it on the sheet and by opening it as a file.

**1. A shake that gets three times as large is cleared, and Compare calls it Better.**
- Input: lines of 4 s. Take 1 has `2 sin(2π·5t)`, and Take 2 has `6 sin(2π·5t)`.
- Right: Take 2 has a tremor, and it's Worse. It's 12 px from side to side and comes five times a second, so
  README.md doesn't count it as meant. If it's too violent to measure, the page has to say that, and Can't tell,
  since "what wasn't measured is never called either".
- Seen: Take 2's card says "Nothing found. No hooks, and no tremor to speak of." The advice is "No smoothing is
  needed. These lines are already steady." Compare has Tremor going from 0.66 px to 0.02 px, **Better**.
- Also: `5 sin(2π·6t)` at 200 px/s and `8 sin(2π·4t)` at 300 px/s are "already steady", and Better than a shake
  of 1 px and of 2 px. Add one straight line to the take, and most shakes of 8 or 10 px that I tried, at 4 to 10
  a second and 100 to 300 px/s, are "already steady" too.

**2. A line that's ragged for under half of its length is called steady.**
- Input: lines of 5 s. Take 1 has `0.5 sin(2π·8t)` throughout. Take 2 has `3 sin(2π·8t)` from 1.5 s to 3.5 s,
  and is straight elsewhere.
- Right: Take 2 has a tremor that needs smoothing, and isn't Better. Each line has 200 px of plain zigzag, which
  shows in the wobble trace. README.md says that a shake of 1 px each way is found at this speed, and none of
  its limits covers this. Lines that shake for their last 2 s get no tremor either, yet the very same ink gets
  "Tremor of 1.56 px" and 130 ms of smoothing if the pen lifts where the shake begins.
- Seen: "No hooks, and no tremor to speak of", and "No smoothing is needed. These lines are already steady."
  Compare has Tremor going from 0.40 px to 0.00 px, **Better**.
- Also: with normal noise of 2 px in place of that shake, the pen gets "No jitter to speak of".

**3. A pen that throws single samples off the line is cleared, and the hand is blamed.**
- Input: straight lines of 5 s, in which every 20th sample is 5 px too low.
- Right: it's the pen. No hand goes 5 px aside and back in 10 ms, and Help says that noise from one sample to
  the next is the device's. README.md says that a steady hand isn't blamed for a jittery pen.
- Seen: "Your hand: Likely cause. Tremor of 0.32 px. Draw faster, from the elbow, or add smoothing", and "Your
  pen: Nothing found. No jitter to speak of".
- Also: the hand is blamed if a random tenth of the samples are 3 or 5 px to either side. If a random twentieth
  are 8 px off, nothing is found, and the lines are "already steady".

**4. A shake of 1 px that comes four times a second isn't found.**
- Input: lines of 5 s, with `sin(2π·4t)`. A circle of 100 px in radius does the same.
- Right: a tremor. README.md says that a shake of 1 px each way "is found on any curve of 30 px or more in radius
  at up to 200 px/s", and a narrow wiggle is only meant at up to twice a second.
- Seen: "No hooks, and no tremor to speak of", and "These lines are already steady." It's found at 4.3 a second.
  `3 sin(2π·3t)` is cleared too.

### For the owner to decide

These follow README.md's rules, or are gaps that it names. I saw each, and each could mislead her.

- **Should a shaky hand hide a skipping pen?** Take 20 lines at 50 px/s, each with one break of 40 ms. If they're
  straight, all 20 dropouts are found. With `sin(2π·8t)`, 11 are, and Compare has Dropouts going from 20 of 20
  to 11 of 29, Better, with no word of doubt. Noise of 1.5 px in x and y also hides 9 of 20.
- **Should a line that's all specks have dropouts?** A pen that touches for 5 ms in every 40, at 200 px/s, draws
  a dotted line with 49 breaks. It gets no finding, and the pen's card says "Nothing found".
- **Is the end of a shake a hook?** Lines of 2 s with `3 sin(2π·8t)` and no flick get a hook each, and the advice
  to "Lift the tip before you move on". With 2 px, 6 lines in 20 do.
- **May two removals make a dropout that never happened?** Draw a line from (100, 100) to (300, 100). After 20 ms,
  draw a stray downward elsewhere for 1 s. After 0.5 s make a dot for 10 ms, and 20 ms later draw on from
  (400, 100). There are no findings. Remove the stray and then the dot, and there's a dropout, "100 px gap in
  20 ms", between lines that were drawn 1.55 s apart. SPEC.md says that a dropout is brief.
- **May a pen without pressure get a ceiling?** One that always reports 100% does, if a pen with pressure drew
  in the same take. SPEC.md rules that out, but a browser can't tell the two apart.
- **Should a pen that's stuck at 100% be told that it has no pressure?** If every sample in a take is at 100%,
  there's no ceiling, and the card says "No pressure was reported", and to check the driver.
- **Should a break that resumes far away be a dropout?** One of 400 px in 50 ms, from a pen that was going at
  200 px/s, is a "Likely cause".
