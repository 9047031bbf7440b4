# Pen Stroke Recording Viewer

This page tells an illustrator whether her ragged lines come from her hand, her pen or her settings. You draw on
it for a while, or open a sample. It puts your pressure, speed and wobble on one timeline that's linked to the ink,
finds hooks, blobs and broken lines, and says what most likely caused them. You can then change something and draw
again, and it says whether that helped. Nothing leaves the browser.

It's written in Stet, whose pages are experimental. It has been tried only in Chromium, and with simulated pens.
The seven sample sessions are simulated too, and the diagnosis is a rule of thumb.

## Try it

Run this in the project's folder, and open http://127.0.0.1:8080.

    stet run --watch

1. **Read the diagnosis.** The page opens on the sample "A bit of everything", which is a wren on a branch. The
   hand's card says "Tremor of 0.50 px." and "3 hooked endings." The pen's says "3 dropouts.", and the settings'
   says "Pressure hit its ceiling 3 times."
2. **Find the ink.** Choose **Findings (9)**, and click the first **Dropout**, which is a "19 px gap in 40 ms". The
   break in the wren's back lights up, the timeline zooms to it, and the close-up shows the sample on each side.
3. **See what smoothing it needs.** Choose **Smoothing**, which says "100 ms of smoothing steadies these lines, and
   adds 44 ms of lag." Click **Preview** to see the smoothed ink. The wobble left falls from 0.50 px to 0.14 px.
4. **Compare two takes.** Choose **Sample: Before and after** from the menu at the top, and then **Compare**. From
   "Worn nib" to "New nib", Jitter goes from 0.36 px to 0.02 px, and Dropouts from 7 of 31 lines to 0 of 31. Both
   are Better, and the other rows have no clear change.

To test your own pen, choose **Draw your own**, and draw a few long, slow lines. Then change one thing, such as the
nib, choose **New take** (**T**), draw again, and look at **Compare**.

- Drag along a trace to light up its ink. Scroll or pinch to zoom, down to single samples. With the keys, step to a
  sample, and press **I** or **O** to start or end the selection there.
- Click a line, or drag a box round some ink, to find its trace. On your sheet, choose **Select** first.
- Draw with the preview on to feel its lag, or choose **Replay** to watch the ink trail the pen.
- Choose a take from the menu above the paper, by its name on the timeline, or with **J** and **K**. The button
  beside that menu renames it.
- **Remove** (**Delete** or **Backspace**) takes the strokes that you've selected off your sheet, in any take.
- Your sheet outlasts a reload, but not the tab. **Save** and **Open** keep a session as a file, and the browser asks
  before you leave strokes, their names or a removal unsaved.
- **Help** has the thresholds and the keys.

A *session* is all that's open, and has one or more *takes*. A *stroke* is the samples from one touch of the paper to
the lift. *Wobble* is how far a line strays from its smooth course. The hand's part of that is *tremor*, and the
device's is *jitter*.

## What's proved, and what's only tested

The proofs are about the functions in site/src/rules, and about calls that return, so they don't rule out a panic.
That the page passes those functions the right values, and draws what they give, is only tested.

**Measuring is only tested.** That goes for speed, wobble, tremor and jitter, for how much of each of the last two
the other could have made, and for finding hooks and whole steps. The proofs about the cards, the advice and Compare
start from those readings, so a wrong reading gives a wrong verdict. The rules below give the cases that are known.

- **Every point of ink maps back to its own recorded samples.** It's proved that pointing, a box, a period of the
  timeline, a stroke and a finding each select the right samples of a take. It's also proved that a time within a
  stroke leads to that stroke's take, unless a later one starts at that very time. Turning the screen's positions into
  points and times is only tested. So are how near is near enough, times in a rest, and stepping by keys.
- **Previews never alter the samples.** It's proved that each report of the pointer that's drawing adds one sample,
  with its place and pressure, and that no other pointer's adds any. It's proved that drawing loses no earlier sample
  but a palm's, and that a stroke's measurements are those of its own samples. The preview's average and its lag are
  proved too, and the compiler lets it only read the samples. Reading the browser's events, the trail, that a smooth
  curve stays smooth, and saving after a preview are only tested.
- **A break is a dropout only if it's brief and the line resumes in the same direction.** That's proved, and so is how
  the directions are taken, that hatching is never one, and that each break which the rule below names is reported,
  once. It's proved that a removal makes no dropout of a longer break, and that the clock's shortened rests don't
  either, until it runs out after 11 days of drawing. Timing a rest from the browser's events, and several removals in
  a row, are only tested.
- **Devices without pressure get no pressure findings.** It's proved which kinds of device have pressure in a take,
  and that nothing which another kind draws is blamed on the settings. It's proved that the ceilings are just the runs
  that the rule names. That none is listed twice, and that the timeline and the close-up show no pressure for such a
  device, are only tested.
- **A palm never changes what a pen selects.** It's proved when a finger is ignored, and for how long. Noticing what
  the pen does, and keeping a palm's events from the page, are only tested.
- **One take never changes what's found or advised for another.** It's proved that a stroke goes into the newest take,
  and that drawing, starting a take or renaming one leaves the others' samples and measurements as they were. The
  limit of twelve is proved, and so is that only the newest can be empty. Keeping takes apart in files and through a
  reload is only tested.
- **A stroke with no selected sample is never removed.** It's proved which strokes stay and where they move to, that
  they keep their samples and their previews' lag, and when the take goes too. It's proved that other takes change
  only in their times, each as a whole, and that a side which stays picked has ink. How far later takes move, that
  findings and cards don't depend on when a take was drawn, that a picked side follows its own take, asking first, and
  reloading are only tested.
- **A rare finding is never hidden.** It's proved that the findings are in order, and that they leave out no hook that
  was detected, unless a dropout cut its stroke short. It's proved that each is put down to a suspect that could have
  caused it, and when a card says "Nothing found" or "Likely cause". Joining strokes into lines, leaving out dots,
  sharing findings out among devices, the counts and the rest of the diagnosis are only tested.
- **Tremor and jitter never clear each other.** In ink that wobbles by over 0.2 px, it's proved that either one is
  named or said to be hidden if it reads over 0.2 px. It's named if the other can't have made it, and not if the other
  could have made all of it, in each reading. That a sound pen isn't blamed for a shaky hand, nor a steady hand for a
  jittery pen or a smooth curve, is only tested, on generated lines.
- **Ink that's too short to measure is never called steady.** It's proved that the advice only calls lines steady if
  some were measured, and that it and Compare follow the rule on short strokes, by that device's own strokes in that
  take. It's proved that where the longer strokes are read apart, short ones can't lower their tremor, clear the hand
  or get a setting that doesn't steady them. Which strokes are short or long and slow, that the longer ones' reading
  is what they'd give alone, the hand's card and the chart are only tested.
- **One device's strokes never change the smoothing that's advised for another.** It's proved that the wobble which
  each setting leaves, and its lag, come from just that device's strokes, and that the advice is the lightest setting
  that steadies them. Finding the roughest device is only tested.
- **Compare never calls what wasn't measured Better or Worse.** It's proved that each row follows the rules under
  Comparing, that Better always means less, and that swapping the sides only swaps Better and Worse. It's proved that
  a row has a reason just when it's in doubt, which names the side that seems to have less. It's proved that one shake
  behind both sides is never a change, given that jitter can hide as much tremor as its own size. It's also proved that
  a take is offered for just the devices that drew in it, and that a side shows what was picked, and differs from the
  other unless both were. That a real shake reads that way, a side's lines and readings, which takes are shown at first,
  the sentences, and that the whole-number rule for chance is the formula below are only tested.

Four things are checked as the page runs: that a finished stroke comes after the sheet's last, that a removal moves no
stroke past another, that a preview under a box has as many marks as the recorded ink, and that a side that was picked
is still on offer.

Files are only tested. The tests also follow the example above, and have to find each fault that's planted in a sample
session, and no others. The scripts in test/ give the built page what a page test can't, such as a pen, a palm, lifts
that never come, 100,000 samples and files of 200 MB.

## The rules and their limits

### Recording

- A sample is anything that the pointer reports from touching the paper to leaving it, including those that the
  browser merges into one event. Hovering isn't recorded, unless a button is still held. So a pen that's lifted with
  its barrel button held is still recorded, and the hand is judged by what it does in the air. So is a mouse whose
  right button is down.
- The clock stops after 0.6 s with the pen up, so that a long rest doesn't fill the timeline.
- The paper is 1000 by 500 px at whatever size it shows, so a small screen magnifies wobble.
- One pointer draws at a time. If a pen lands while a finger is still down, the finger was a palm, and its stroke is
  dropped.
- If a lift is never reported, the stroke ends at its last sample, as soon as that pointer hovers over the paper or
  lands again. Any pen ends a pen's, and a finger that lands alone ends a finger's. Another kind of pointer ends it
  once it has been quiet for 0.6 s, but a finger waits 5 s for a pen, as it may be a palm. **Select**, **Save** and a
  reload end it too, and keep it.

### Selecting

- The recorded ink and a preview are both made of *marks*. A mark is a short line from one sample to the next in its
  stroke. It shows unless the device has pressure and neither sample pressed.
- Pointing at ink, or near it, finds the nearest mark that shows, to 0.01 px, and picks the nearer of its two samples.
  Ink under the point comes before ink that's only near it. Otherwise the preview comes before the recorded ink.
- A box selects the two samples of each mark whose middle line passes through it. That goes for the recorded ink, and
  for a stroke's preview if some of that shows in the box.
- A period of the timeline selects the samples that were taken in it. A time leads to the nearest one, unless it's in a
  rest. A stroke or a finding selects its own samples, and each selected run gets the period from its first to its last.
- A drag that selects ends when its pointer hovers, and any pointer but a palm that lands alone starts a new one.
- While a pen drags to select, or on the strip below the traces, a finger is a palm anywhere on the page, even if it was
  already down. On a sheet of several takes, that also goes while a pen draws, as the finger could choose an older one.
  A finger that lands is ignored if such a pen has been heard from in the last 5 s, and stays so until it lands again.
  Any other counts until it lifts, another lands alone, or a pen starts a drag.

### Takes

- A session has up to twelve takes on one clock, and a file with more is refused. Only the sheet gets new takes, and
  only the newest can be empty, or be drawn on. An older version of this page opens a file of several takes as one.
- Each take is judged as if it were alone, so no dropout joins two, and each has its own pressure and its own ceiling.
- The paper and the first three tabs are about the chosen take, and so are Replay, the keys that step, and pointing at
  a trace. The figures beside the session's name are for all of its takes.
- On the timeline, a take begins halfway through the rest before it. A drag or a click that starts there chooses it,
  and so does one of its findings' flags. A drag that's interrupted, or a pinch, chooses nothing.
- A name loses the spaces at its ends, and an emoji or an accented letter is one of its 40 characters. A sample's or a
  file's takes can be renamed too, but only Save keeps that.

### Removing strokes

- Remove is only on your sheet. It takes out every stroke that has a selected sample, whole. It asks first, and can't
  be undone. Afterward nothing is selected. If other strokes are selected by the time you say yes, as when a file has
  finished opening, nothing goes.
- Like the other keys, Delete and Backspace are left to a name's box or one of Compare's lists while it has the focus.
- The timeline closes up. The stroke after removed ones starts when the first of them did, and all that follows moves
  up with it, in later takes too. But within a take, no break is shortened to under 81 ms, and one that's already
  shorter keeps its length. So no number of removals makes a dropout out of a rest.
- An older take that loses all of its strokes goes too, and the newest is then chosen. A take without a name goes by
  its new number. The newest stays, and if that leaves the paper empty, the tool turns to Draw.
- A side that was picked in Compare stays picked while that device has ink in that take. Otherwise it goes back to its
  usual choice.
- A removal outlasts a reload, and is in what's saved. It's an unsaved change, so long as any ink is left.

### Dropouts

- A dropout is a break between one sample of ink and the very next, from the same kind of device, that lasts at most
  80 ms. There has to be 2 px of line on each side, with directions that are within 35° of each other. The line has to
  resume within 35° of straight ahead, however far away, or else under 2 px away. So hatching isn't one.
- Each direction is taken over the 10 px of ink next to the break, or less if the line ends sooner or takes over 500
  samples to go that far. A shake or jitter can turn it by over 35° and so hide a dropout, and Compare then says Better.
- A *speck* is a bit of ink that goes under 2 px, and a direction reaches across it. Breaks beside specks count only if
  there's a line before and after them all, from one kind of device, and none of those breaks is long or turns aside.
  So a line that's all specks has no dropouts.
- A loss of pressure is a break too. If it lasts over 80 ms it isn't any finding, so Compare calls it Better than a
  brief one.
- A dropout is put down to the device, or to the settings if it's "at a light touch". That goes by just the one sample
  on each side of it.

### Pressure and ceilings

- A mouse never has pressure. A pen or a finger has it in a take once a single stroke has two different pressures, not
  counting zero or exactly half. So one that's stuck at 100% for a whole take is told that it has none.
- Only a device with pressure gets a ceiling, a dropout in which pressure fell to nothing, or any blame on its
  settings. A browser can't tell one pen from another, though, so all the pens in a take count as one. A pen without
  pressure can get these findings if it shares a take with one that has it.
- A ceiling is a run of samples that stays at 99% or more for at least 60 ms, and it's put down to the settings. For a
  pen the level can be as low as 60%, if two strokes flatten at the same top. One sample just above such a level undoes
  it in every line, and a cap of under 60% is never one. Compare calls either Better.

### Hooks

- A hook is put down to the hand, and Help gives its shape. In a stroke that moves in whole steps, it has to be three
  steps long. After other jitter, which may be a hum, it has to be 20 times as long as that jitter. So noise of 0.7 px
  hides one of under about 10 px, and noise of 2 px hides them all.
- An ending that lands within 3 px of its stroke's earlier pass closes a loop, and isn't a hook. Any other goes by its
  shape alone. So an oval that's left open just past its tip can have one, and so can the last swing of a shake of 2 px
  or more, or now and then a small loop that's drawn in large steps.
- A hook can be missed after a very quick line, or if the pen rests on it for 120 ms before it lifts. Compare may then
  say Better.

### The cards

- Each kind of device is diagnosed by its own strokes, and has its own card and its own advice on smoothing. Devices
  share the cards for the hand and the settings.
- A *line* is a stroke, or several that dropouts join. One that stays within 10 px of its start counts only if it has a
  finding. A card counts the lines that have its own findings, so dropouts at a light touch are counted apart from the
  others there, and together with them in Compare.
- A card says "Nothing found" if it names nothing. It says "Likely cause" if it names tremor, jitter, or a kind of
  finding that's in over a twelfth of that device's lines. Otherwise it says "Now and then".

### What counts as wobble

- A smooth circle, arc or oval is steady at any size and speed. Corners, loops of under about 20 px in radius, and
  marks of 10 px or less aren't judged at all. Nor is a stroke if that leaves under ten of its samples, and no more than
  a tenth. A line of under about 16 px/s isn't measured either, though its card asks for a long, slow one.
- A meant wiggle can't be told from a shake, so one rule decides. A wiggle that's at least 25 px from side to side, or
  that comes at most twice a second, was meant. One that's both narrower and quicker can read as tremor, though a shake
  that comes four times a second or slower can read as steady.
- A violent shake looks like a row of corners. So a line *swings* wherever it goes 1.5 px or more to each side, to and
  fro twice within 0.47 s, and is no more than 22 px wide. Jitter swings at any width. Corners and bends are then looked
  for down its middle, and the swings are measured however fast the pen goes. So a shake of 2 to 10 px, 5 to 12 times a
  second, is named. A zigzag or handwriting that's as narrow and as quick is tremor too. A shake that goes round in
  loops, or nearly, is taken for small loops, and may not be judged.
- A stroke is read in parts of about half a second, with its swinging ones kept apart. The parts are averaged as a root
  mean square, by their samples or by their length, whichever is rougher. So a shake or noise of 2 px is named if it
  lasts a second and covers a fifth of the ink, and the advice on smoothing counts it. The margin is thin for a shake of
  just 2 px that comes under six times a second. That can be missed on a curve at over 300 px/s, or if the pen's reports
  are badly timed.
- The faster the pen goes, and the tighter it turns, the less of a shake shows. One of 1 px each way, 7 to 12 times a
  second, is found on any curve of 30 px or more in radius at up to 200 px/s. But on a curve of under 50 px at over
  200 px/s, even a shake of several pixels can read as steady.

### Telling tremor from jitter

In ink that wobbles by over 0.2 px, each of the two is named if it's over 0.2 px or 60% of the wobble, unless the
other could have made that reading. Then its card says that it may be hidden, and gives no all-clear. Chance can still
blame the wrong one in about one short line in 2,000, and for averaged noise at 60 reports a second, in about one take
in 100.

- Wobble that comes 20 or more times a second is jitter, if the pen reports three or more times in each. So is noise
  that a driver has averaged over two reports. Heavier averaging may pass for a tremor. Between 12 and 20 a second,
  wobble can go to either.
- A hum that's under a quarter of the wobble may be missed, and under about half on a quick or tightly bent line.
  Beside a shake, a hum or noise reads as large as it would be if it had been averaged. That's a fifth more at 200
  reports a second, and twice as much at 60, where a shake of up to about three times its size may then be hidden.
- A single sample that's thrown 1.5 px or more off a smooth line is put back before the rest is measured, and counts
  as jitter. One in twenty that's thrown 3 px names the pen, and rarer ones count for less. Throws aren't picked out
  at under 54 reports a second, or in a stroke's first or last three samples, where a rare one can pass for a hook.
  Two in a row can pass for a corner, which hides them on a line of under about 50 px/s. A large shake can hide small
  ones. The smoothing that's advised goes by the typical sample, so it can leave bumps where they were.
- A mouse, or a tablet in mouse mode, moves in *whole steps*, whose size is worked out from each stroke's own samples.
  If most of such a stroke is scattered round its course by at most half a step (as a root mean square), all of its
  wobble is jitter. So a shake of under about one step each way goes to the device, and one of two steps is tremor. A
  shake that crosses steps can read as jitter of 0.3 of a step. Steps of under 0.2 px don't count, and a stroke shows
  none if all of its moves are the same, or all on each side of one corner.
- A shake can read as jitter of a fifteenth of its tremor, or about a quarter at 60 reports a second. At that rate it
  can be more on a line of over 500 px/s, and at under 48 a second the two can't be told apart.
- Jitter can read as a tremor of three quarters of its size. It can be more in under 700 samples, such as twice its
  size in 100. Jitter that could read as 0.3 px of tremor can also mask one. So beside jitter of over 0.4 px, or less in
  short lines, the hand is never cleared. Slighter jitter can still mask a tremor of up to about 0.3 px.

### Short strokes

A stroke is *too short* to measure for tremor if it lasts under 0.75 s and under 150 px of it could be judged, unless
it's a loop, is too smooth to have a shake of 1 px, or has room to show one. Room takes about a third of a second, or
less at high speed, and more among corners and tight bends. Ink isn't judged where five reports span 80 px, so a flick
of 200 px can be too short, as one of 0.15 s is at 60 reports a second. A shake can also be missed between corners that
come as close together in a long stroke.

A *long, slow line* is a stroke that lasts a second or more, at an average of up to 300 px/s. Its speed is taken along
its course, to the nearest px/s, and a shake or noise can add about 3%. A device has *enough* in a take once 3 s of such
lines, in all, could be measured. Time at corners and rests isn't measured, nor where the pen is too slow or too fast
to judge, but a line's very ends count with the ink beside them.

Each device in each take then comes under one of three cases.

1. **Its short strokes come to no more than a tenth of the length that's judged.** They're averaged in, so they can
   lower a tremor a little, and a shake in them can be missed.
2. **They come to more, and it hasn't enough.** The hand's card says that they're too short, the advice doesn't call
   the lines steady, the chart marks no setting as steady, and Compare can't tell the tremor.
3. **They come to more, and it has enough.** The page then answers for "your longer lines", however many strokes are
   short, and the hand's all-clear says so if that's so for any device. The ink is read twice: all of it, and just the
   strokes that aren't too short.
   - The tremor is the larger of the two, and so is the wobble that each setting leaves. So short strokes can raise
     the tremor and the advised setting, even to "No setting here steadies your longer lines", but can't lower them. A
     larger tremor that jitter could have made doesn't replace one that the other strokes name.
   - If neither reading names a tremor and either may hide one, the card says that it may be hidden. In Compare's rule
     about hidden tremor, a side's jitter is the larger of the two.
   - Jitter, findings and lag go by all of the ink, so clean flicks can lower the jitter that's shown.

### Smoothing

- A preview covers all of a take's ink, and has one point for each sample, with the same time and pressure. It's the
  average of that stroke's samples up to there, over as long as the setting says, or since the stroke began. Each counts
  for the time since the one before, from 1 µs up to the whole setting. A drawing program's own stabilizer may differ,
  and so will its numbers.
- The average starts empty, so a quick curve's preview has one slight bend, where it first covers the whole setting.
- A point's lag is the average age of those samples, which is from 0 up to the setting. A setting's lag is the mean of
  that.
- A device's advice is the lightest setting that leaves at most 0.2 px of wobble in its strokes. Below the advice, the
  wobble that a setting leaves is that of whichever device is then roughest, and its lag and trail are the whole take's.
- If a setting leaves under half as much of a stroke to judge, as when it shrinks a short mark, that stroke keeps its
  wobble from the setting before.

### Comparing

A *side* is one device's strokes in one take. Until it's picked, a side follows the last two takes with ink, and takes
a device that drew in both if there is one. If only one take has ink, its devices are compared. If that would show the
same as a picked side, it takes the other of those two. You can still pick the same for both. Choosing what a list
already shows picks it too, though a browser other than Chromium may not report that.

- Tremor or jitter has changed if the larger is named on its card, and the smaller is at most three quarters of it.
  It's Can't tell if a side has nothing to measure, or says that this one may be hidden. One measured sample is enough,
  so a side whose ink was nearly all left out can still be called Better.
- A share of lines has changed if the worse side has at least three such lines, and the gap is over
  2√(p(1−p)(1/m+1/n)), for sides of m and n lines whose joint share is p. It's Can't tell if a side has under three
  lines. So are ceilings if a side has no pressure, and hooks if it has over 0.5 px of jitter.
- In place of a figure that it lacks, a side says "Not measured", "Too short", "May be hidden" or "No pressure".

Three rules then turn a Better or a Worse into Can't tell, where a change in the pen could pass for one in the hand, or
the other way round. The row keeps both figures, and a sentence under the table says why. No other Can't tell gets a
sentence. The rules go by the figures before they're rounded.

1. **Tremor** is in doubt if the smaller tremor plus that side's jitter is over three quarters of the larger tremor.
2. **Hooks** are in doubt if they would go the opposite way to the jitter row, as that's shown.
3. **Jitter** is in doubt if both sides move in whole steps, and neither has over half a step of jitter. A side moves
   in whole steps if over half of its measured samples are in strokes that do. Each side has its own step, which is the
   root mean square over those samples if its strokes' steps differ.

The samples can't always tell a hand from a pen, so these rules also hold back real changes: a small fall in tremor
beside jitter, hooks that did get worse as the pen got better, and a move from coarse steps to finer ones. They let
some false ones through too. Hooks that a pen hides can still be Better or Worse when jitter is neither, since large
steps hide short hooks, and on level lines they make no jitter. And once in a while, a shake in whole steps reads as
over half a step of jitter, which then gets a verdict.

## The code

    stet test --scripts    # runs the tests, many of which need Chromium
    stet prove             # proves the claims
    stet release           # writes the site to site/dist

In site/src, rules/ has the types, the detectors and their claims, with no vars or views, and rules/proofs/ has their
longer lemmas. samples/ simulates the sample sessions, state/ has the vars, and views/ draws them.

Ragged ink is measured from small to large, in rules/. Each sample has a `Wobble`, and each half second is a `Part`.
The parts make a stroke's `Roughness`, which its `Study` has for each setting. A take's `Analysis` keeps the studies,
and a `Tally` adds up one device's into a `Reading`. The diagnosis, the advice and Compare all go by that.

Each file's tests are beside it. Two files in views/ test a rule across the whole page, and are named for it. The
tests share these helpers:

- rules/helpers.tests builds samples, strokes and takes.
- rules/cases.tests has ready-made ink, and rules/generators.tests draws ink at random.
- rules/judging.tests gives the rules' verdict on some strokes.
- page_helpers.tests drives the page and reads it, and test/support does that for the scripts.

The page uses Stet's look, data_table, gestures, uploads, icons, dialog, menus, tabs, toasts, tooltips and shortcuts.
It leaves three parts that might have fitted:

- It leaves extra/zoomable, since a drag on the paper draws or selects, and the timeline zooms in time alone.
- It leaves extra/panes, since the paper keeps its shape, and the four areas have to become one column on a phone.
- It leaves widgets/range_slider, since the overview moves both ends of the view at once, and its thumbs can't come as
  close together as a view of 40 ms needs.
