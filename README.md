# Pen Stroke Recording Viewer

Are your ragged lines from your hand, your pen or your settings? Draw on this page for a while, or
open a sample. It puts your pressure, speed and wobble on one timeline that's linked to the ink, finds
hooks, blobs and broken lines, and says what most likely caused them. Change something, draw another
take, and it says whether that helped. Nothing leaves the browser.

It's written in Stet, whose pages are experimental. It has been tried only in Chromium, and with
simulated pens. The seven sample sessions are simulated too, and the diagnosis is a rule of thumb.

    stet run --watch       # serves it at http://127.0.0.1:8080
    stet prove             # proves the claims
    stet test --scripts    # runs the tests, many of which need Chromium
    stet release           # writes the site to site/dist

## Using it

- **Draw your own** opens your sheet, which outlasts a reload but not the tab. **Save** and **Open**
  keep a session as a file. The browser asks before you leave strokes, their names or a removal unsaved.
- **Drag along a trace** to light up its ink. Scroll or pinch to zoom, down to single samples.
  By keys, step to a sample, and press **I** or **O** to start or end the selection there.
- **Click a line, or drag a box round ink,** to find its trace. On your sheet, choose **Select** first.
- **Remove** (**Delete** or **Backspace**) takes the strokes that you've selected off your sheet, in any take.
- **Findings** lists each hook, ceiling and dropout, and the close-up magnifies the one you choose.
- **Smoothing** shows the wobble that each setting leaves and the lag that it adds. Draw with the
  preview on to feel the lag, or **Replay** to watch the ink trail the pen.
- **New take** (**T**) starts a fresh try on your sheet. Choose a take from the menu above the paper, by its
  name on the timeline, or with **J** and **K**, and rename it with the button beside the menu.
- **Compare** sets two takes side by side. The sample "Before and after" shows it.
- **Help** has the thresholds and the keys.

## The rules that it keeps

The proofs are about the functions in site/src/rules, and about calls that return: they don't rule out
a panic. That the page passes those functions the right values, and draws what they give, is only tested.

Measuring wobble, tremor and jitter is only tested. The proofs about the cards, the advice and Compare
start from those readings, so a wrong reading gives a wrong verdict. Those that are known are under Known limits, and
in the two sections on wobble.

**Every point of ink maps back to its own recorded samples, in its own take.**
- Proved: a time within a stroke leads to that stroke's take, unless a later take starts at that very time.
  The proofs below are about one take. That the paper and a selection get just the chosen one is only tested.
- Proved: the recorded ink and a preview are both made of marks. A mark is a short line from one sample to the
  next in its stroke. It shows unless the device has pressure and neither sample pressed. Its distance
  from a point is right to 0.01 px.
- Proved: pointing at ink, or near it, finds the nearest mark that shows, and picks the nearer of its two samples.
  Ink under the point comes before ink that's only near it. Otherwise the preview comes before the recorded ink.
- Proved: a box selects the two samples of each mark whose middle line passes through it, and no others.
  That goes for the recorded ink, and for a stroke's preview if some of that shows in the box.
- Proved: a period of the timeline selects exactly the samples that were taken in it, and a time leads
  to the nearest one. A stroke or a finding selects just its own samples, and each selected run of
  samples gets the period from its first to its last.
- Only tested: turning the screen's positions into points and times, how near is near enough, that a time
  in a rest leads to no sample, and stepping by keys.

**Previews never alter the samples.**
- Proved: each report that's passed on from the pointer that's drawing adds one sample, with its place
  and pressure, and no other pointer's adds any. Adding a sample or a stroke keeps all the earlier ones,
  and a press loses no stroke, except a finger's that's still down when a pen lands. Adding a stroke to a take
  records it as it was, and the measurements that are kept for a stroke are those of its own samples.
- Proved: a preview has one point for each sample, with the same time and pressure. It's the average of
  that stroke's samples up to there, over as long as the setting says, or since the stroke began. Each
  counts for the time since the one before, from 1 µs up to the whole setting.
- Proved: a point's lag is the average age of those samples, which is from 0 up to the setting. A
  setting's lag is the mean of that over the take.
- The compiler lets no other file write to a stroke's samples, and the preview only reads them.
- Only tested: reading the browser's events and their times, the trail, that a smooth curve stays
  smooth, and that the page saves the same samples after any preview.

**A break is a dropout only if it's brief and the line resumes in the same direction.**
- Proved: a dropout runs from one recorded sample of ink to the very next, from the same kind of device.
  They're at most 80 ms apart on the timeline, and the line's directions before and after it are within 35°. A break
  is never one if the line turns back, or resumes 2 px or more away at a point that isn't ahead, as in hatching.
- Proved: each direction is taken over the 10 px of ink next to the break. It's taken over less if the line ends
  sooner, or after 500 samples. It reaches across specks, which are bits of ink that go under 2 px.
- Proved: every such break is reported, and only once, if there's 2 px of line on each side, and the
  line resumes within 35° of straight ahead or under 2 px away. But breaks beside specks count only if
  there's a line before and after them all, from one kind of device, and none of those breaks is long or
  turns aside.
- That isn't every time that a pen skips. A shake or jitter can turn a line by over 35° at the break, and a line
  that's all specks has no dropouts.
- Proved: a rest that the clock has shortened is too long to be a dropout, until the clock runs out after
  11 days of drawing. Timing the rest from the browser's events is only tested.
- Proved: a removal leaves any two strokes of its take as far apart as they were, or else at least 81 ms apart,
  and it turns no break of over 80 ms into a dropout. It follows that no number of removals can join lines that were
  drawn farther apart than that, though a run of them is only tested.

**Devices without pressure get no pressure findings.**
- Proved: a ceiling, or a dropout in which pressure fell to nothing, is only reported for a kind of device that
  has shown pressure in that take. Nothing that's drawn by a kind that hasn't is blamed on the settings. All
  pens are one kind, so a pen without pressure can get these findings if it shares a take with one that has it.
- Proved: a mouse never shows pressure. A pen or a finger shows it once a single stroke has two different
  pressures, not counting zero or exactly half. So one that's always at 100% shows none.
- Proved: for a device with pressure, the ceilings are just the runs of samples that stay at
  its ceiling for 60 ms or more. That none is listed twice is only tested.
- Only tested: that the timeline and the close-up show no pressure for a device that has none.

**A palm never changes what a pen selects.** While a pen drags to select, or on the strip below the traces,
a finger is a palm anywhere on the page, and stays one until it lifts. That includes one that was already down.
- Proved: a finger that lands is ignored just when a dragging pen has been heard from in the last 5 s. It stays
  ignored until it lands again. Any other finger counts until it lifts, another lands alone, or a pen starts a drag.
- Only tested: noticing that a pen has started a drag, lifted or hovered, and keeping a palm's events from the page.

**Nothing that's drawn in one take changes what's found or advised for another.**
- Proved: a stroke goes into the newest take, and every other keeps its samples and measurements. Starting
  or renaming a take changes no take's samples or measurements. There are twelve at most, and only the newest is empty.
- The detectors, the diagnosis and the advice are each given one take, and nothing else. That the page gives
  them the right one is only tested, and so is keeping takes apart in files and through a reload.

**A stroke with no selected sample is never removed, and a removal changes no other take but for its times.**
- Proved: a take keeps just its strokes that have no selected sample, in order. Each keeps its device and all of
  its samples, with their places, their pressures and the times between them. The take goes just when none is
  left and it isn't the newest.
- Proved: every other take keeps its name, its samples and the very same measurements. An earlier one stays
  where it is, and a later one moves as a whole. A stroke's preview lags as much wherever it's moved to.
- Proved: within its take, the stroke after removed ones starts when the first of them did, and the other rests
  keep their lengths, except that no break is shortened to under 81 ms. A side that stays picked has ink.
- Only tested: how far later takes move; that a take's findings and
  cards don't depend on when it was drawn; that a picked side follows its own take; asking first, with the right
  count; and keeping a removal through a reload.

**Swapping before and after only swaps Better and Worse, and what wasn't measured is never called either.**
- Proved: swapping, for any two sides. Each row follows the rules under Comparing, below, and Better
  always means a smaller reading or a smaller share. A take is offered for just the devices that drew in it.
- Proved: a side shows what was picked for it, and the two sides differ unless both were picked.
- Proved: tremor and jitter are Can't tell if none of a side's samples could be measured. One measured sample is
  enough for a verdict, so a side whose ink was nearly all left out can still be called Better.
- Only tested: working out a side's lines and readings, which takes a side that isn't picked shows, and that the rule for
  chance, which is worked in whole numbers, is the formula below.

**The three rules for telling hand from pen only ever turn a Better or a Worse into Can't tell.**
- Proved: that, for any two sides. The rules are under Comparing. A row has a reason just when one of them turned
  it, and a reason about hidden tremor or hooks points to the side that seems to have less.
- Proved: hooks never go the opposite way to jitter. Tremor is never Better or Worse if the same shake could be
  behind both sides, given that each side's jitter can hide as much tremor as its own size.
- Only tested: that a real shake does read that way through noise or steps, finding whether a side moves in
  whole steps and how large they are, and the sentences that the page makes of the reasons.

**Ink that's too short to measure is never called steady.**
- Proved: the advice only calls lines steady if some were measured, and either no more than a tenth of the ink is
  too short or the device has enough long, slow lines. Tremor is Can't tell if a side has more, without enough.
- Only tested: deciding which strokes are too short, that the hand's card and the chart of settings follow the same
  rule, and that the words then speak for just "your longer lines".

**Once a device has enough in a take, no number of short strokes makes the page say too short for it.**
- Proved: neither the advice nor Compare's tremor is too short for a device with 3 s of measured long, slow lines.
  That time is added up over just its own strokes in that take.
- Proved: where short strokes are then over a tenth of the ink, the tremor is no less than the reading for the other
  strokes. It's named if they'd name it, the hand isn't cleared if they may hide one, and the advised setting
  steadies them too.
- Only tested: which lines are long and slow, how much of each was measured, that the reading for the other strokes
  is what they'd give alone, and the hand's card.

**A rare finding is never hidden.**
- Proved: a card says "Nothing found" just when it names nothing. It says "Likely cause" just when it names
  tremor, jitter, or something that's in over a twelfth of that device's lines.
- Only tested: joining strokes into lines, leaving out dots, and which of a line's findings a card counts.

**One device's strokes never change the smoothing that's advised for another.**
- Proved: the wobble that each setting leaves in a device's ink, and its lag, are worked out from just that
  device's strokes. The advice is the lightest setting whose measured wobble is at most 0.2 px, both in all of
  them and in the longer ones where those are read apart.
- Only tested: that the page gives each device its own advice, and finding the roughest device.

It's also proved that the findings are in order, and that they leave out no hook that was detected, unless a
dropout cut its stroke short. A diagnosis with a hook in it names the hand, one with a ceiling names the settings,
and one with a dropout names the device or the settings. The counts on the cards, sharing findings out among
devices, the rest of the diagnosis, measuring speed, detecting hooks, and files are only tested. Each fault
that's planted in a sample session has to be found, with no others. The
scripts in test/ give the built page a pen's events, a palm beside a pen, lifts that never come, 100,000
samples in one take and in twelve, a removal that moves them all, files of up to 200 MB, a file that opens
behind Remove's question, and a pick of what one of Compare's lists already shows. They also see when it would ask
before leaving.

Four things are checked as the page runs: that a finished stroke comes after the sheet's last, that a removal
moves no stroke past another, that a preview under a box has as many marks as the recorded ink, and that a side
that was picked is still on offer.

## What counts as wobble

A smooth line from a steady hand shouldn't be blamed on the hand. That's only tested, on generated
circles, ovals, waves and stepped lines, and it has these limits.

- A smooth circle, arc or oval is steady at any size and speed. Corners, loops of under about 20 px
  in radius, and marks of 10 px or less aren't judged at all. Nor is a stroke if that leaves under ten of its
  samples, and no more than a tenth.
- A meant wiggle can't be told from a shake, so one rule decides. A wiggle that's at least 25 px from
  side to side, or that comes at most twice a second, was meant. One that's both narrower and quicker
  can read as tremor.
- A violent shake looks like a row of corners. So a line *swings* wherever it goes 1.5 px or more to each side, to
  and fro twice within 0.47 s, and is no more than 22 px wide. Jitter swings at any width. Corners and bends are then
  looked for down its middle, and the swings are measured however fast the pen goes. So a shake of 2 to 10 px, 5 to
  12 times a second, is named. A zigzag or handwriting that's as narrow and as quick is tremor too. A shake that
  goes round in loops, or nearly, is taken for small loops, and may not be judged.
- A stroke is read in parts of about half a second, with its swinging ones kept apart. The parts are averaged as a
  root mean square, by their samples or by their length, whichever is rougher. So a shake or noise of 2 px is
  named if it lasts a second and covers a fifth of the ink, and the advice on smoothing counts it. The margin is
  thin for a shake of just 2 px that comes under six times a second. That can be missed on a curve at over
  300 px/s, or if the pen's reports are badly timed.
- A stroke is *too short* to measure for tremor if it lasts under 0.75 s and under 150 px of it could be judged, unless
  it's a loop, is too smooth to have a shake of 1 px, or has room to show one. Room takes about a third of a second,
  or less at high speed, and more among corners and tight bends. What counts is the length that's judged, and not how
  far the pen went. Ink isn't judged where five reports span 80 px, so a flick of 200 px can be too short, as one of
  0.15 s is at 60 reports a second.
- If such strokes come to over a tenth of the length that's judged, the hand's card says so, the advice
  doesn't call the lines steady, and Compare can't tell, unless the device has enough long, slow lines. A shake in
  fewer than a tenth can be missed, and so can one between corners that come as close together in a long stroke.
- The faster the pen goes, and the tighter it turns, the less of a shake shows. One of 1 px each way, 7 to 12 times
  a second, is found on any curve of 30 px or more in radius at up to 200 px/s. But on a curve of under 50 px at
  over 200 px/s, even a shake of several pixels can read as steady.
- A mouse, or a tablet in mouse mode, moves in whole steps, whose size is worked out from each stroke's
  own samples. If most of such a stroke is scattered round its course by at most half a step (as a root
  mean square), all of its wobble is the device's jitter. So a shake of under about one step each way
  goes to the device, and one of two steps is tremor. A hook in such a stroke has to be three steps long.
- After jitter that isn't from steps, a hook has to be 20 times as long as that jitter, which may be a hum. So
  noise of 0.7 px hides one of under about 10 px, and noise of 2 px hides them all.
- An ending that lands within 3 px of its stroke's earlier pass closes a loop, and isn't a hook. Any other
  goes by its shape alone, so an oval that's left open just past its tip can have one, and so, now and then,
  can a small loop that's drawn in large steps.

## Long, slow lines beside short strokes

A *long, slow line* is a stroke that lasts a second or more, at an average of up to 300 px/s. A device has *enough* in
a take once 3 s of such lines, in all, could be measured. If it has, then where its strokes would be called too short:

- The hand's all-clear and the advice are given for "your longer lines", the chart marks the steady settings, and
  Compare gives the tremor, its verdict and the advised smoothing. Devices share the hand's card, so its all-clear is
  for the longer lines if that's so for any of them.
- The ink is read twice: all of it, and just the strokes that aren't too short. The tremor is the larger of the two,
  and so is the wobble that each setting leaves. So short strokes can raise the tremor and the advised setting, even to
  "No setting here steadies your longer lines", but can't lower them. A larger tremor that jitter could have made
  doesn't replace one that the other strokes name.
- If neither reading names a tremor and either may hide one, the card says that it may be hidden. In Compare's first
  rule, a side's jitter is the larger of the two.
- Jitter, findings and lag still go by all of the ink, so clean flicks can lower the jitter that's shown.

Speed is taken along the line's course, to the nearest px/s. A shake or noise can add about 3% to it. Time at corners
and rests isn't measured, nor where the pen is too slow or too fast to judge, but a line's very ends count with the ink
beside them. Short strokes that are no more than a tenth of the ink are averaged in, and can lower a tremor a little.

## Telling tremor from jitter

In ink that wobbles by over 0.2 px, each of the two is named if it's over 0.2 px or 60% of the wobble,
unless the other could have made that reading. Then its card says that it may be hidden, and gives no all-clear.

- Wobble that comes 20 or more times a second is jitter, if the pen reports three or more times in each. So is noise
  that a driver has averaged over two reports. Heavier averaging may pass for a tremor. Between 12 and 20 a second,
  wobble can go to either.
- A single sample that's thrown 1.5 px or more off a smooth line is put back before the rest is measured, and counts
  as jitter. One in twenty that's thrown 3 px names the pen, and rarer ones count for less. Throws aren't picked out
  at under 54 reports a second, or in a stroke's first or last three samples, where a rare one can pass for a hook.
  Two in a row can pass for a corner, which hides them on a line of under about 50 px/s. A large shake can hide small
  ones. The smoothing that's advised goes by the typical sample, so it can leave bumps where they were.
- A hum that's under a quarter of the wobble may be missed, and under about half on a quick or tightly bent line.
  Beside a shake, a hum or noise reads as large as it would be if it had been averaged. That's a fifth more at 200
  reports a second, and twice as much at 60, where a shake of up to about three times its size may then be hidden.
- A shake can read as jitter of a fifteenth of its tremor, or about a quarter at 60 reports a second. At that
  rate it can be more on a line of over 500 px/s, and at under 48 a second the two can't be told apart.
- In whole steps, a shake that crosses them can read as jitter of 0.3 of a step.
- Jitter can read as a tremor of three quarters of its size. It can be more in under 700 samples, such as
  twice its size in 100.
- Jitter that could read as 0.3 px of tremor can also mask one. So beside jitter of over 0.4 px, or less in
  short lines, the hand is never cleared. Slighter jitter can still mask a tremor of up to about 0.3 px.

Proved: in ink whose wobble reads over 0.2 px, a tremor or a jitter that also reads over 0.2 px is never cleared.
It's named if the other can't have made it, and not if the other could have made all of it, in each reading. How much of each the
other could have made is only tested, on generated lines. So it's only tested that a sound pen isn't blamed for
a shaky hand, nor a steady hand for a jittery pen. Chance can still do either, in about one short line in 2,000,
and for averaged noise at 60 reports a second, in about one take in 100.

## Takes, and how often

- A session has up to twelve takes on one clock. Only the newest can be empty, or be drawn on. Each is
  judged as if it were alone, so no dropout joins two, and each has its own pressure and its own ceiling.
- The paper and the first three tabs are about the chosen take, and so are Replay, the keys that step,
  and pointing at a trace. The figures beside the session's name are for all of its takes.
- On the timeline, a take begins halfway through the rest before it. A drag or a click that starts there
  chooses it, and so does one of its marks. A drag that's interrupted, or a pinch, chooses nothing.
- On a sheet of several takes, a finger is also a palm while a pen draws, as it could choose an older one.
- A name loses the spaces at its ends, and an emoji or an accented letter is one of its 40 characters. A
  sample's or a file's takes can be renamed too, but only Save keeps that.
- Only the sheet gets new takes, and a file with over twelve is refused. An older version of this page opens a
  file of several takes as one.
- A line is a stroke, or several that dropouts join. One that stays within 10 px of its start counts only
  if it has a finding. A card counts the lines that have its own findings, so dropouts at a light touch
  are counted apart from the others there, and together with them in Compare.
- A card says "Now and then" if it names no tremor or jitter, and each of its kinds of finding is in at
  most one in twelve of that device's lines.

## Removing strokes

- Remove is only on your sheet. It takes out every stroke that has a selected sample, whole, and no other. It
  asks first, and can't be undone. Afterward nothing is selected. If other strokes are selected by the time you
  say yes, as when a file has finished opening, nothing goes.
- Like the other keys, Delete and Backspace are left to a name's box or one of Compare's lists while it has the focus.
- The timeline closes up. The stroke after a removed one starts when the removed one did, or the first of several
  in a row, and all that follows moves up with it, in later takes too. A stroke that moves keeps its samples'
  places and pressures, and the times between them, so no other take's findings or advice change.
- Within a take, closing up never shortens a break to under 81 ms, and one that's already shorter keeps its
  length. A break is a dropout only if it's brief, so removals never make one out of a rest.
- An older take that loses all of its strokes goes too, and the newest is then chosen. A take without a name goes
  by its new number. The newest stays, and if that leaves the paper empty, the tool turns to Draw.
- A side that was picked in Compare stays picked while that device has ink in that take. Otherwise it goes back to
  its usual choice.
- A removal outlasts a reload, and is in what's saved. It's an unsaved change, so long as any ink is left.

## Comparing

A side is one device's strokes in one take. Until it's picked, a side follows the last two takes with ink,
and takes a device that drew in both if there is one. If only one take has ink, its devices are compared. If that would
show the same as a picked side, it takes the other of those two. You can still pick the same for both.
Choosing what a list already shows picks it too, though a browser other than Chromium may not report that.

- Tremor or jitter has changed if the larger is named on its card, and the smaller is at most three
  quarters of it. It's Can't tell if a side has nothing to measure, or says that this one may be hidden. So is tremor
  if a side's strokes are too short, and it hasn't enough long, slow lines.
- A share of lines has changed if the worse side has at least three such lines, and the gap is over
  2√(p(1−p)(1/m+1/n)), for sides of m and n lines whose joint share is p. It's Can't tell if a side has
  under three lines. So are ceilings if a side has no pressure, and hooks if it has over 0.5 px of jitter.
- In place of a figure that it lacks, a side says "Not measured", "Too short", "May be hidden" or "No pressure".

Three rules then turn a Better or a Worse into Can't tell, where a change in the pen could pass for one in the
hand, or the other way round. The row keeps both figures, and a sentence under the table says why. No other
Can't tell gets a sentence. The rules go by the figures before they're rounded.

1. **Tremor,** if the smaller tremor plus that side's jitter is over three quarters of the larger tremor.
2. **Hooks,** if they would go the opposite way to the jitter row, as that's shown.
3. **Jitter,** if both sides move in whole steps, and neither has over half a step of jitter. A side moves in
   whole steps if over half of its measured samples are in strokes that do. Each side has its own step, which is
   the root mean square over those samples if its strokes' steps differ.

The samples can't always tell a hand from a pen, so the rules have these limits.

- They also hold back real changes: a small fall in tremor beside jitter, hooks that did get worse as the pen
  got better, and a move from coarse steps to finer ones.
- Hooks that a pen hides can still be Better or Worse when jitter is neither. Large steps hide short hooks,
  and on level lines they make no jitter.
- Steps of under 0.2 px don't count, and a stroke shows none if all of its moves are the same, or all on each
  side of one corner.
- Once in a while, a shake in whole steps reads as over half a step of jitter, which then gets a verdict.

## Known limits

The reviews found these, and they stand until the owner decides otherwise. REVIEWS.md has their inputs.

- A shake that comes four times a second or slower can read as steady.
- A hook can be missed after a very quick line, or if the pen rests on it for 120 ms before it lifts. Compare may
  then say Better. The last swing of a shake of 2 px or more can count as a hook.
- A pen that's lifted with its barrel button held is still recorded, and the hand is judged by what it does in the
  air. So is a mouse whose right button is down.
- A line of under about 16 px/s isn't measured, though its card asks for a long, slow one.
- A shake or jitter can hide dropouts, and Compare then says Better. A line that's all specks has none.
- A loss of pressure for over 80 ms isn't a dropout or any other finding, so Compare calls it Better than a brief one.
- A brief break is a dropout however far ahead it resumes. It's "at a light touch" if just the one sample on each
  side of it is light.
- A pen without pressure can get a ceiling if it shares a take with one that has it. A pen that's stuck at 100% for a
  whole take is told that it has no pressure.
- One sample just above a ceiling of under 99% undoes it in every line, and a cap of under 60% is never one. Compare
  calls either Better.

## Where the brief was silent

- A sample is anything that the pointer reports from touching the paper to leaving it, including those
  that the browser merges into one event. Hovering isn't recorded, unless a button is still held.
- The clock stops after 0.6 s with the pen up, so that a long rest doesn't fill the timeline.
- A brief break that goes on the same way is a dropout, however far ahead it resumes.
- The paper is 1000 by 500 px at whatever size it shows, so a small screen magnifies wobble.
- One pointer draws at a time. If a pen lands while a finger is still down, the finger was a palm, and its
  stroke is dropped.
- If a lift is never reported, the stroke ends at its last sample, as soon as that pointer hovers over the
  paper or lands again. Any pen ends a pen's, and a finger that lands alone ends a finger's. Another kind
  of pointer ends it once it has been quiet for 0.6 s, but a finger waits 5 s for a pen, as it may be a palm.
  **Select**, **Save** and a reload end it too, and keep it.
  A drag that selects ends when its pointer hovers, and any pointer but a palm that lands alone starts a new one.
- Each kind of device is diagnosed by its own strokes, and has its own card and its own advice on
  smoothing. A preview covers all of a take's ink. In **Smoothing**, the wobble that a setting leaves is that of
  whichever device is then roughest, and its lag and trail are the whole take's.
- A browser tells pens, mice and fingers apart, but not one pen from another. So all the pens in a take
  count as one, and if one of them has pressure, all are taken to.
- A ceiling is 99% or more. For a pen it can be as low as 60%, if two strokes flatten at the same top.
- The stabilizer is a moving average over time, in which each sample counts for the time since the one
  before. A drawing program's own may differ, and so will its numbers. Its window starts empty, so a
  quick curve's preview has one slight bend, where the window first fills.
- If a setting leaves under half as much of a stroke to judge, as when it shrinks a short mark, that stroke keeps
  its wobble from the setting before.

## The code

In site/src, rules/ has the types, the detectors and their claims, with no vars or views, and
rules/proofs/ has their longer lemmas. samples/ simulates the sample sessions, state/ has the vars, and
views/ draws them. Each file's tests are beside it.

It uses Stet's look, data_table, gestures, uploads, icons, dialog, menus, tabs, toasts, tooltips and
shortcuts. It leaves three parts that might have fitted:
- extra/zoomable, since a drag on the paper draws or selects, and the timeline zooms in time alone.
- extra/panes, since the paper keeps its shape, and the four areas have to become one column on a phone.
- widgets/range_slider, since the overview moves both ends of the view at once, and its thumbs can't
  come as close together as a view of 40 ms needs.
