# Reviews

## 2027-01-09, at cb0a848

One bug was found. Each case starts from the example, and a point is (across, back) in meters.

### What was tried

The released page, in Chromium, by mouse and keyboard:

- 60 random designs, from 1 to 120 columns, with typed seams and tangled drawn chains. All six CSV files agreed with a separate model of the slices, chains, ports, feeds, pixels and joints' marks, and with each other.
- Odd text in the seams, angles and number fields, and leaving a field unfinished for a drag or another tab. Seams under a dragged **+** and a curve's handles. Drawing up to a seam from behind, on a scrolled drawing.
- Files that were cut short, doubled or edited by hand, two tabs at once, and full storage.
- The largest wall's printouts, which had every mark and chain, and the sizes of its test cards.
- Sketches that close or double back. Outside the page, 9,000 random strokes and handle moves gave no panic.

### Bug: a circle sketched round the camera can be built inside out

**Input.** Choose **Draw a curve**. In one drag, draw a circle of radius 4.5 m about (0, 6), from (0, 1.5) all the way round to (0, 1.5), in either direction. The camera and the actor are inside it.

**Right answer.** A concave ring of about 56 columns, with joints of +5° and +7.5°. README.md says that a drawn curve's wall faces the camera and bends only the way it was drawn, and excepts only loops under 1.5 m across. The same stroke, stopped 16 cm short, gives that ring, within 3 cm.

**What it did.** It built 57 columns with every joint at −5°, so the tiles face outward and the supports stand round the actor. The hint says "These brackets can't make that curve. The wall strays by 240 cm." All four checks pass, and only the viewfinder says that the shot sees the wall's back.

It also happened when the stroke ran 8, 16 or 39 cm past its start, though not 24 or 63 cm. Of 100 shaky circles from 8 to 16 m across that ran 30 cm past, 36 were reversed. On a stage 20 m deep, a reversed circle 13 m across was called a close fit: "Every joint is within 3 cm of the curve."

### For the owner to decide

These follow from gaps or choices that README.md names.

1. **Should a seam keep its place when a curve's inner handle moves?** Sketch a U through (−6, 3), (−6, 10), (6, 10) and (6, 3), and type the seams "20, 28", which stand at −1.75 and 2.25 m across. Drag the back left corner's handle 2 m left. The back wall grows at its left, but the field still shows "20, 28", so both seams slide 1.09 m toward the left, and nothing says so. Drawn chains follow the same rule. The ticket says that a seam stays between the same two columns.
2. **Should going back along an arc shorten it, as it does a straight?** Sketch an arc of radius 6 m about (0, 4), from 160° to 20°, which is followed within 2 cm. Go back 50 cm along it before letting go. The wall gains a column, its last nine joints are flat, and the three before them are +10°. So a small slip spoils a third of the wall. The hint does say that it strays by 61 cm.
3. **A wall's own handles still bend its long straights, beyond the limits that you accepted.** Take 1 m tiles on fixed plates, with joints of 0 0 0 0 5 15 15 15 10 10 0 0 0 15 0 0 0 0 0 10 5 15 15 15 15 5 5 0. Drag the left end's handle away and back to where it was. Joints 13 to 20 go from 0 15 0 0 0 0 0 10 to 5 5 5 0 0 0 5 5, so the 6 m straight is now 4 m. The hint says "Every joint is within 8 cm of the curve."
4. **An added seam can fall right behind the actor.** Type "34", and the wall is also cut after column 17, since 34 columns don't fit one input. The warning is only on the Data tab, so it isn't seen when a change on the plan brings such a seam.
5. **A decimal comma in a list with no spaces gives angles that the brackets lack.** In "Angles they offer", "2,5" is read as 2° and 5°, and the wall is rebuilt with joints of 2°. "0,2,5,5" is read as 0, 2 and 5. The field does show what was read.
6. **The rental list has no splitter for a slice that has two processors.** Type "20", and draw a data chain from 17A to 20A. V1 then goes to Processors 1 and 2, which need the same signal.

## 2027-01-09, at e3f316b

Two more bugs were found. This review looked where the one above didn't, and its bug is still there to mend, since no code has changed. Each case starts from the example.

### What was tried

The released page, in Chromium:

- Touch, at a phone's size and a tablet's: taps, drags, pinches and drawing a chain.
- About 11,000 random clicks, drags, keys and entries on all six tabs, with a reload after every hundred. They gave one panic, which is bug 2, and the wall's figures were the same after each reload.
- Ctrl+Z in fields and after a button has gone, the New menu's list, odd names, decimal commas in the number fields, and files with a setting left out.
- The checks at their edges, to the centimeter, closed rings, and the handles of 19 walls that weren't sketched.
- Which tile a click lands on, for six shapes of wall and tile in four sizes of window. It was always the right one.
- A wall of 2,400 slices and 4,800 chains among 40 obstacles. No tab took over 0.6 s.

### Bug 1: with Draw a curve on, a pinch replaces the wall

**Input.** On a touch screen, type the seams "10, 25", and choose **Draw a curve** on the plan. Put two fingers on empty floor, at (−2, 4) and (2, 4), and spread them to (−5, 4) and (5, 4).

**Right answer.** The plan zooms, and the design stays as it was. README.md says "pinch or Ctrl+scroll to zoom", and with **Arrange** the same pinch zooms in 2.5 times.

**What it did.** It didn't zoom. The 35 columns were replaced by a flat wall of 6 along the first finger's path, both seams were dropped, and that was saved. The hint says "Every joint is within 1 cm of the curve." Pinching inward does the same, at 390 and at 1,024 px wide. Undo brings the wall back, but it isn't on the New menu, so a reload would lose it.

With **Arrange**, a pinch whose first finger lands on the service space doesn't zoom either. It moved the wall by 2.7 m.

### Bug 2: a drag straight after typing Columns bends the wrong joint, or panics

**Input.** Type 21 in **Columns**, and don't press Enter. The plan still shows 35 columns. Then do one of these:

- Drag the dot of joint 17, in the wall's middle, 20 px toward the back.
- Drag the dot of joint 30.
- Having chosen **Draw a curve** beforehand, drag the handle at the right end.

**Right answer.** The wall gets 21 columns, and the drag bends the joint that's under the pointer, or does nothing. In the first case that's now joint 10, which hasn't moved. In the other two, what was pressed has gone, so nothing more should happen.

**What it did.** In the first case it bent the new joint 17 to +7.5°, which is 3.4 m from the pointer, and left joint 10 alone. It also happens as the wall grows: after 41, the new joint 17 is bent in place of joint 20. In the other two cases it panicked with "index out of range" as the pointer moved, and the page said "Something went wrong." The page still worked afterward, and nothing was lost.

### For the owner to decide

1. **Should Ctrl+Z undo an entry that's already been made?** With the seams "5, 25" and a data chain drawn from 1A to 3A, type 21 in **Columns**, press Enter, and press Ctrl+Z. The field shows 35 again, so it looks undone, but on leaving it the wall is grown afresh. Every joint is then +5°, the bend is 170° where it was 145°, and the chain and the seam after 5 are gone. Two real Undos get them back. Ctrl+Z in one field also reaches into another: set **Rows** to 5, bend a joint, click in the name and press Ctrl+Z, and Rows goes back to 8. README.md says that in a field it undoes "just the typing".
2. **Should the CSV files and the cabling tabs warn of a wall that doesn't fit?** Set **Middle back** to 12, which puts four supports off the stage. The Floor marks and Rental list tabs warn, but their CSV files don't, nor do the Data, Power and Pixel map tabs. README.md says that such a wall is marked out and listed "under a warning".
3. **Trying the New menu's shapes pushes your own design off its list.** Change the example, choose each of the menu's five starters in turn, and then one more. Your design is dropped, and the list has five starters that you never touched, four of them under your design's name. After that only Undo has it, until a reload.
4. **Touching a handle makes the example lopsided.** This is the third point of the review above, on the first wall that anyone sees. With **Draw a curve**, drag an end's handle 8 px and back. Eight joints change, with 5 5 5 2.5 2.5 2.5 at the left and a lone +7.5° at joint 26, so the rental list gains a kind of bracket.
5. **Choosing a bracket kit by the arrow keys refits the wall to each kit on the way.** Take a square corner of nine +10° joints, and press Down twice to reach the fixed plates. They offer +10°, but the fine locks came between, so the corner is now 55°. Two messages do give the totals.
6. **A closed ring passes every check, with no way in.** On an empty stage 18 m deep, set 72 columns at +5° with the middle 15 m back. The opening is 0.00 m, and no brackets are counted for the joint where the ends meet.
7. **The viewfinder says "The wall fills the background." when the actor is behind the wall,** as at (0, 12).
