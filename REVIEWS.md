# Reviews

## 2027-01-09, at cb0a848

One bug was found. Each case starts from the example, and a point is (across, back) in meters.

### What was tried

The released page, in Chromium, by mouse and keyboard:

- 60 random designs, from 1 to 120 columns, with typed seams and tangled drawn chains. All six CSV files agreed with a separate model of the slices, chains, ports, feeds, pixels and joints' marks, and with each other.
- Odd text in the seams, angles and number fields, and leaving a field unfinished for a drag or another tab. Seams under a dragged **+** and a curve's handles. Drawing up to a seam from behind, on a scrolled drawing.
- Files that were cut short, doubled or edited by hand, two tabs at once, and full storage.
- The largest wall's printouts, which had every mark and chain, and the sizes of its test cards.
- Sketches that close or double back. Outside the page, 9,000 random strokes and handle moves gave no panic.

### Bug: a circle sketched round the camera can be built inside out

**Input.** Choose **Draw a curve**. In one drag, draw a circle of radius 4.5 m about (0, 6), from (0, 1.5) all the way round to (0, 1.5), in either direction. The camera and the actor are inside it.

**Right answer.** A concave ring of about 56 columns, with joints of +5° and +7.5°. README.md says that a drawn curve's wall faces the camera and bends only the way it was drawn, and excepts only loops under 1.5 m across. The same stroke, stopped 16 cm short, gives that ring, within 3 cm.

**What it did.** It built 57 columns with every joint at −5°, so the tiles face outward and the supports stand round the actor. The hint says "These brackets can't make that curve. The wall strays by 240 cm." All four checks pass, and only the viewfinder says that the shot sees the wall's back.

It also happened when the stroke ran 8, 16 or 39 cm past its start, though not 24 or 63 cm. Of 100 shaky circles from 8 to 16 m across that ran 30 cm past, 36 were reversed. On a stage 20 m deep, a reversed circle 13 m across was called a close fit: "Every joint is within 3 cm of the curve."

### For the owner to decide

These follow from gaps or choices that README.md names.

1. **Should a seam keep its place when a curve's inner handle moves?** Sketch a U through (−6, 3), (−6, 10), (6, 10) and (6, 3), and type the seams "20, 28", which stand at −1.75 and 2.25 m across. Drag the back left corner's handle 2 m left. The back wall grows at its left, but the field still shows "20, 28", so both seams slide 1.09 m toward the left, and nothing says so. Drawn chains follow the same rule. The ticket says that a seam stays between the same two columns.
2. **Should going back along an arc shorten it, as it does a straight?** Sketch an arc of radius 6 m about (0, 4), from 160° to 20°, which is followed within 2 cm. Go back 50 cm along it before letting go. The wall gains a column, its last nine joints are flat, and the three before them are +10°. So a small slip spoils a third of the wall. The hint does say that it strays by 61 cm.
3. **A wall's own handles still bend its long straights, beyond the limits that you accepted.** Take 1 m tiles on fixed plates, with joints of 0 0 0 0 5 15 15 15 10 10 0 0 0 15 0 0 0 0 0 10 5 15 15 15 15 5 5 0. Drag the left end's handle away and back to where it was. Joints 13 to 20 go from 0 15 0 0 0 0 0 10 to 5 5 5 0 0 0 5 5, so the 6 m straight is now 4 m. The hint says "Every joint is within 8 cm of the curve."
4. **An added seam can fall right behind the actor.** Type "34", and the wall is also cut after column 17, since 34 columns don't fit one input. The warning is only on the Data tab, so it isn't seen when a change on the plan brings such a seam.
5. **A decimal comma in a list with no spaces gives angles that the brackets lack.** In "Angles they offer", "2,5" is read as 2° and 5°, and the wall is rebuilt with joints of 2°. "0,2,5,5" is read as 0, 2 and 5. The field does show what was read.
6. **The rental list has no splitter for a slice that has two processors.** Type "20", and draw a data chain from 17A to 20A. V1 then goes to Processors 1 and 2, which need the same signal.
