# Curved Video Wall Builder

This is a web page for planning a curved wall of display tiles on a film stage. A virtual production crew films actors in front of such a wall, which shows the scenery. The technician who has to build it shapes it here, and the page checks that it fits, cables it, and gives the floor marks, the pixel map and the rental list. There's no server, and the design is kept in the browser.

## Running it

    stet run --watch    # serves it at http://127.0.0.1:8080
    stet test           # needs Node 22.15 or later, and Chromium
    stet release        # writes the site to site/dist

It's written in Stet, whose pages are experimental. It has only been tried in Chromium.

## Planning a wall

A first visit shows an example wall, on a stage that's 22 m wide and has two pillars. These steps plan a half circle in its place. If you've used the page before, first choose **New**, and then **The example, on its own stage**.

1. **Set the wall down.** Choose **New**, and then **A flat wall**. Enter 37 in **Columns** and 6 in **Rows**. The figures at the top show a wall of 18.50 × 3.00 m, with 222 tiles. Two checks fail, and the wall's ends turn red. The first check says "Pillar 1 is in the way at columns 1–3."
2. **Bend it.** Under the plan, press **+5°**, and then **Use on every joint**. The bend is now 180.0°, the opening is 11.45 m, and all four checks pass. The viewfinder warns that the shot sees over the top of so low a wall, but that isn't one of the checks.
3. **Cable the data.** A chain is a run of tiles on one cable. The **Data** tab says that a port can drive at most 20 of these tiles, and lays 13 chains on 2 processors. D1 comes in at tile 1A, which is at the bottom left, and goes through 18 tiles to 3F. It uses 86% of its port, and needs a 15 m feed.
4. **Cable the power.** The **Power** tab lays 19 chains on 2 distros. P1 has 12 tiles, and draws 2,160 W.
5. **Mark the floor.** The **Floor marks** tab goes from M0 at the wall's left end to M37 at its right, and gives each joint's angle. To find M0, pull 6.916 m of tape from A and 17.314 m from B, which are the stage's front corners.
6. **Map the pixels.** The **Pixel map** tab shows a picture of 6,512 × 1,056 pixels. That's too wide for one video input, so it's cut into two slices. V1 has columns 1 to 19, and V2 has the rest. Search for "20C", and you'll see that this tile starts at X 3344 and Y 528, and is on the chains D8 and P10.
7. **Order it.** With 5% spares, the **Rental list** has 234 tiles and 227 brackets at +5°. It also has 19 rear supports, 2 processors, 2 distros, and the base bars, ballast and cables.

Each of those tables saves as a CSV file. The chains, the marks and the list print, and the pixel map saves as a full-size test card. **Save** keeps the design in a file, and Ctrl+Z undoes a change.

For a real wall, enter your own stage, tiles and brackets beside the plan, and your own limits on the Data and Power tabs. You can also drag the wall into shape, sketch it with **Draw a curve**, or lead a cable yourself with **Draw a chain**. The page checks for room, and not for strength or electrical safety.

## What's proved, and what's only tested

A proof covers every wall, and a test covers only the walls that it tries. The proofs are about the answers that the page works out. They don't show that it always reaches one without an error. The files that are named here are in site/src/rules.

### Proved

These are the brief's rules.

- **Every joint uses an angle that the brackets offer,** however it was set. Bending a joint to an offered angle always works, and adding or removing a column leaves the other joints as they were (wall.stet, reshaping.stet).
- **Each tile is in exactly one data chain and one power chain,** whatever is drawn by hand, and each jumper goes to a neighboring tile (wiring.stet).
- **No chain is over its limit.** A data chain's pixels fit its port, and a power chain's watts fit the chosen share of its breaker (design_wiring.stet).
- **The pixel map has no gaps or overlaps.** Each pixel belongs to exactly one tile, each tile has one patch of its own size, and the picture isn't mirrored or shuffled (pixel_map.stet).

These are about the slices, and the seams between them.

- **Every tile is in exactly one slice, and every slice fits the input,** whatever seams are typed (slicing.stet). The arithmetic of an even division is proved too (division.stet).
- **No slice or data chain crosses a typed seam.** Once any are typed, another upright seam is added only in a part that's too wide for the input (slicing.stet, design_wiring.stet).
- **Seams that are typed or opened end up in order, listed once and inside the wall** (seams.stet, reading.stet).
- **Each data chain lies within one slice,** whatever is drawn by hand, so one input's picture reaches all of its tiles. Chains are numbered slice by slice, and power is wired as if the wall were one slice (wiring.stet, design_wiring.stet).
- **Each data chain has its own port, on a processor that takes its slice,** and each power chain has its own circuit. Each slice has just enough processors, and the wall has just enough distros (rack.stet, equipment.stet).

These hold when the design changes.

- **A typed seam stays between the same two columns, until it has no column on one side,** when you add or remove a column, type a number of columns or rows, or change the brackets. Dragging a **+** never moves a seam or adds one (seams.stet, reshaping.stet).
- **A tile that you cabled by hand stays so, until it leaves the wall,** when you add or remove a column, or change the rows or the brackets. Dragging a **+**, typing a number of columns and opening a design leave no such tile outside the wall (reshaping.stet, reading.stet).
- **When the wall follows a curve, typed seams and hand-cabled tiles keep their count of columns from one end** (reshaping.stet).
- **New brackets that offer 0° never bend a flat joint or reverse a bent one,** and brackets that offer every joint's angle move none (wall.stet, reshaping.stet).
- **A design that's put on the New menu's list goes to its top unchanged, and is listed once.** The others keep their order, and the oldest is dropped only when there would be six (shelf.stet).

These are about the paperwork and the supports.

- **Each joint's floor mark gives that joint's own angle,** counting from the left (marks.stet).
- **Each row of the pixel table has its tile's pixels, chains and slice,** with its place in that slice, its data chain's port and its place in that chain (tile_list.stet).
- **The parts that a large test card is saved in cover the whole map, and split no tile** (pixel_map.stet).
- **Each row of the table of slices has that slice's size, and a rectangle that holds its tiles' pixels** (slice_list.stet).
- **Each line of a cable schedule has its chain's slice, ends, size and load, and the shortest stock feed that reaches with 3 m to spare** (schedule.stet), from racks that stand as described under [Chains](#chains).
- **Spares are rounded up** (rental.stet).
- **Both end columns have a support,** and neighboring supports are no more columns apart than you asked. The checks for room are given a patch of floor for every column's tiles, and one for its service space (clearance.stet).

### Only tested

It's only tested that the screen, the printouts and the files show what the rules worked out, and the same goes for everything in this list. One test follows the worked example above.

- **The wall's place and its marks.** On generated walls, a crew that sets each bracket as its mark says lands on the next mark, and the tapes agree with squaring off. Tests also cover how a typed list of angles is read, how an angle is spelled, and that new brackets make up their rounding at later joints.
- **The checks for room.** The patches' shapes, and what they run into, are compared with a plain model that builds its own, on generated walls that double back and cross.
- **Curves.** Tests check how closely a curve is followed, with tiles of any width.
  - Where the brackets offer 0°, what's sketched straight is built flat, and the wall bends only the way it was drawn. Generated sketches go from the stroke to the joints, steady or up to 3 cm shaky, and again after a handle is moved. They allow the misreadings under [Curves](#curves), but a refitted wall may have a bent joint at each end of a straight of only up to six columns. A long search still finds rare misreadings beyond what they allow.
  - On generated shapes with room for their corners, and angles that the brackets can make, each flat stretch is within a quarter of a column of its dashed line.
  - A ring round the camera faces inward, on generated circles, ovals and rounded boxes that end from a quarter of a turn short to a whole turn past, and again after an end is pulled.
- **Slices and seams.** Tests cover how many slices there are, how even they are, their order, where an extra seam goes and the warning that names it. They also check that the seams are the numbers that you typed, and which text is refused.
- **Chains.** Tests check that chains follow their pattern or your drawing and are as long as they could be, that "Fewest chains" uses the fewest in each slice when none is drawn by hand, and that the ports are filled in turn. They also check that a chain you're drawing stops at a seam, and that one you drew is whole again when the seam goes.
- **Reshaping.** Tests cover which seams and hand-cabled tiles a dragged **+** keeps, and which of those tiles are kept when you type a number of columns or open a design. They also check that the tiles stay in the same chains and the same order, and which end they're counted from when the wall follows a curve.
- **The paperwork.** Apart from its spares, the rental list is only compared with lists that were worked out by hand, and with the marks and the schedules. That includes its counts of processors, distros and video cables. Tests also cover how a schedule names tiles, chains and outlets, and the columns, rows and processors in the table of slices. The printed strips are tested in a window of A4's size, but where the pages break isn't tested.
- **The test card.** A test decodes each saved part, and checks every tile's border and color. It doesn't read the lettering, but checks that it's centered, and gets wider just where a 9 becomes a 10. A slice's card is compared with the whole card, pixel by pixel.
- **The views.** Tests cover the camera's view, and the warning that the wall hides the actor, on generated walls and shots. They check that **Show all** leaves the wall and its handles in view, in windows from 320 to 2,560 px wide.
- **Dragging.** Tests check that a pinch leaves the design alone, whatever it starts on, and that a drag after typing does what it would after Enter, or nothing if what was pressed has moved. The fingers are Chromium's emulated ones.
- **Typing and undo.** Every field of the design is left with refused typing, by Tab and by a press, and has to show the design's value and the message that Tab gives. The name is left by each kind of press, with a mouse and with a finger. Ctrl+Z is tried in every box on every tab, and with random keys in the search and each kind of field.
- **Saving.** Tests check that a design is saved, that every New and Open puts the old one on the New menu's list, and that the list outlasts a reload and other tabs.

## The rules and limits in detail

The brief is loose, so many of these were decided here.

### The wall and its brackets

- The wall stands on the floor, and its columns are all the same height. It has up to 120 columns and 20 rows. Tile 1A is at the bottom left as the camera sees it.
- A joint hinges at the tiles' face, and needs a bracket for each row. Tiles are 10 cm deep. The tiles and brackets on offer are typical ones, and not any maker's.
- Bracket angles are typed with a decimal point. A list such as "0 2,5 5" is refused, though "0,5,10" is three angles. So a decimal comma in a list with no spaces is misread, and "2,5" gives 2° and 5°. The field shows what was read.
- New brackets move each joint to an angle that they offer, and make up the difference at the next joints. If they offer 0°, that's only done at bent joints, so the total bend may change, and the page then gives the old total and the new. Choosing a kit by the arrow keys refits the wall to each kit on the way, so it can lose bend that the last kit could have kept.

### The checks and the shot

- Anything that fails a check turns red. A wall that fails one can still be marked out and listed. The Floor marks and Rental list tabs then warn of it, but the CSV files don't, and nor do the Data, Power and Pixel map tabs.
- The supports' spacing, foot depth and ballast should come from the maker's chart. The one rule of thumb is that feet are at least a quarter as deep as the wall is tall.
- The service space runs from the backs of the tiles to a walkway behind the supports. It has to be on the stage, and clear of obstacles and of other parts of the wall, including any support that's more than two columns along. A stage has up to 40 obstacles, and they all reach the ceiling.
- Nothing checks that there's a way in to the service space, or into the wall. So a closed ring can pass every check, and no brackets are counted where its ends meet.
- Drag the camera and the actor, or enter where they stand, to see the shot. The viewfinder warns if any tile stands on the line between them, however low the wall is. Only its warning about the back of the wall comes before that. Its scenery is only a view, and isn't saved.

### Curves

With **Draw a curve**, you sketch on the floor or drag the handles, and the wall follows as nearly as its brackets allow. It isn't always the nearest wall that there could be.

- The wall faces the camera, so a ring round the camera faces inward, wherever the stroke ends. It stands on the dashed straights, and rounds each corner that's too sharp for the brackets on its inside, as tightly as they allow. With the click locks, a square corner takes 2.87 m of each straight. The page gives the distance from the dashed curve to the wall's furthest joint or end, which is about 80 cm at such a corner. A corner that falls between two of the brackets' stops leaves its straights a little off their directions.
- Where a straight is too short for its corners and a column, they take all of it, and the wall bends as tightly as it can in its place. So a short leg ends at its handle, having turned less than was drawn, and a short straight between two corners pushes its neighbors off their lines, as when a narrow U is built wider. A hairpin of more than 150° isn't cut at all, since that would take most of the wall with it.
- A stretch of a sketch is straight if it keeps within 10 cm of a line, or 2 cm for each meter if it's shorter than 5 m. For a long arc, that's a bow of 15 cm. The sketch is first cut into a few lines and arcs, so a gentle arc is judged whole, and a straight of about 3 m or less can be taken as part of the curve beside it, even from a steady hand. A straight of under 4 m may be read up to 20 cm off, which shows most in the corner at its end, or get a bent joint. An arc that strays more than 12.5 cm from its circle is cut finer, so a very wobbly one may get straights.
- A sketch that otherwise turns one way has any dents of up to 10 cm taken out. A loop that's under 1.5 m across may turn the wrong way. Going back along a straight shortens it, but going back along an arc doesn't, and can spoil a long stretch at that end. A curve that stays within two columns of its start is ignored as a slip.
- A straight has a handle at each end, and stays straight when they're moved. A wall that's one straight has a third in its middle, and its handles bend it into an arc. A sketched arc has three, or more if it goes round by over 292°. Escape and Undo bring a wall's curve back with it.
- After a reload or any other change, the handles are found from the wall itself, with a limit of 3 cm. When the wall is refitted to those, a straight of up to eight columns may get a bent joint at each end, and that may add a stop to the corner beside it. Any drag of a handle refits the whole wall, even if it's put back. That changes eight of the example's joints, leaves it lopsided, and adds a kind of bracket to its rental list.
- When the wall follows a curve, drawn chains and typed seams keep their count of columns from its left end, or from its right if it's the left end's handle that moves. Since the wall is rebuilt, moving an inner handle can slide them along the stage, and nothing says so.

### Slices

A processor shows only what its video input carries, so the wall is cut into slices, which are rectangles of whole tiles. The Data tab has the input's width and height, and the least number of slices across. They start at 3,840, 2,160 and 1, in older designs too.

- The columns are divided into the fewest groups that fit the input's width, or as many as you ask for if that's more, but never more groups than columns. The rows are divided into the fewest that fit its height. Groups differ by one at most, with the larger ones at the left and the bottom. The slices are V1, V2 and so on from the bottom left, up and then across.
- **Seams after columns** places the upright seams yourself, as in "10, 25". They replace the even division of the columns, and the least number of slices across is then ignored. The field takes whole numbers from 1 to one less than the wall's columns, in any order, with commas or spaces between them, and refuses anything else. It starts empty, in older designs too.
- Where your seams leave a part that's too wide for the input, they stay, and that part alone is divided evenly into the fewest slices that fit. The Data tab names those extra seams under the field. They aren't saved, and go when they're no longer needed. One can fall right behind the actor, and no other tab warns of it, even when a change on the plan brings it.
- Typed seams move with their tiles, as drawn chains do, and one is dropped when no column is left on one side of it.
- Each processor takes one slice, and is limited only by that input and its ports. Processors are numbered slice by slice, as chains are, and a slice's chains fill the ports from left to right.

### Chains

- The Data and Power tabs each have their own limits and their own pattern. For data, a pattern runs in each slice as if that were the whole wall. Power chains ignore the seams, and aren't balanced across phases.
- With **Draw a chain**, you lead a cable through the tiles, and the others make way. The arrow keys lead one too, with Enter at each end. A data chain that you're drawing stops at a seam.
- A chain that you drew is cut wherever a lower limit or a newer chain requires it. A data chain is also cut wherever a seam crosses it, and is whole again if the seam moves away.
- Equipment whose port or circuit couldn't feed even one tile, or whose input couldn't hold one, is refused, whether it's typed or opened.
- The racks stand behind the wall's middle, at the back of the walkway. A feed runs across the walkway and the foot depth, along the wall's face, and up to the center of its chain's first tile, with 3 m to spare on top. The stock lengths go from 5 to 125 m.

### The paperwork

- The drawing of the chains prints in strips of at most 36 columns. They differ by one column at most, so 120 columns make four of 30. A cable that goes on to another strip runs off the edge, and is named only where its feed comes in.
- The Pixel map tab gives each tile's place in its slice, its port and its place in its chain. Its table of slices gives processors by their numbers, so "3 to 4" is Processors 3 and 4.
- Each slice has its own test card, of the input's size, with the slice's part of the whole card at the top left and black elsewhere.
- Each processor has a video cable on the rental list. That has no length, and nothing is rented to split a signal between two processors that take one slice.
- A CSV file has its whole table in the usual order, however you've sorted or searched it.

### Dragging and the view

- On the plan, drag a **+** to set columns down, a dot to bend that joint, or the wall to move it. The chart under the plan bends many joints in one stroke, and the arrow keys choose and bend one. Escape abandons a drag.
- Drag the floor or press Shift and an arrow to pan, and pinch or Ctrl+scroll to zoom in by up to 8 times. The view doesn't follow the wall by itself. **Show all** brings in the stage and the whole wall, even one that runs off the stage, and gives the usual view if the wall, its supports and its service space are all on it.
- A second finger on the plan abandons whatever the first was dragging or sketching, and no drag on the plan or the chart changes the design until both are lifted. On the chart or a chain, a second finger is ignored.
- Pressing on anything that can be dragged enters any typing first, even if that press goes on to be a pinch. If that changes what's under the pointer on the plan, the drag does nothing.

### Typing and undo

- However you leave a field, it then shows the value that the design has. If its typing is refused, the page says so once, and a press that left it goes on as usual. A field that you emptied and that needs a value goes back with no message.
- Ctrl+Z undoes a change and Ctrl+Shift+Z redoes it, even with the cursor in a field. But if that field has typing that hasn't been entered, Ctrl+Z takes back all of that typing and nothing else, and Ctrl+Shift+Z does nothing. The Undo in the browser's own menus is still the browser's.
- In the pixel map's search, the typing is whatever you've typed since you came to it or last pressed Enter. Emptying it by Escape or its × counts too.

### Saving, opening and starting again

- **Save** and **Open** keep a design in a file. Each design is checked as it's read, from a file or from the browser, and is refused if a joint has an angle that its brackets lack, or a number is out of range. A file is also refused if it's over 2,000,000 bytes, or has a setting that the page doesn't know, which the message names.
- A missing setting gets its default. Hand-drawn chains lose any tiles that are outside the wall, and wiring skips or cuts whatever else is wrong in them. Typed seams are put in order, without any that are beyond the wall.
- If the browser's saved design can't be read, a warning offers its text as a file, until you make a change.
- A shape from the **New** menu keeps the design's name, rows, stage and equipment. Its tiles are new, so it has no typed seams or drawn chains.
- The **New** menu also offers the last five different designs that New or Open replaced, even after a reload. One that's brought back stays there, unless it was the oldest of five. A shape that you only tried takes a place too, under your design's name, so choosing six in a row pushes your own design off the list. Opening just what's already open replaces nothing. If the browser has no room to keep a replaced design, it's saved as a file instead.

## The code

The code is in site/src, and its styles are in site/styles.

- **rules/** has the design and what follows from it, with no vars or views. Start at design.stet, which is the saved data. It has two parts: reshaping.stet changes the wall, and design_wiring.stet cables it. slicing.stet cuts the wall into slices, and division.stet divides its columns and rows for that.
- **project.stet** holds the open design and its history.
- **drag.stet** has what every drag shares. The plan (plan/dragging.stet), the chart (plan/chart.stet) and the chain's pen (cabling/pen.stet) each keep a `Drag`, and package.stet lets nothing else begin one. typing.stet and presses.stet look after typing that hasn't been entered.
- **plan/, camera/, cabling/ and outputs/** have the views. downloads.stet writes a table's CSV file from its list of columns.
- **The tests** are beside the code. Their shared helpers are in pages.tests for the page, and rules/helpers.tests for the rules. For sketches, rules/backdrops.tests generates them, and rules/misreadings.tests says what's allowed. A spec function or a slow model, such as rules/clearance_model.tests, is kept apart from the code that it checks, so that one slip can't change both.

The page uses Stet's look, tabs, menus, toasts, tooltips, shortcuts, icons, file button, data table, undo and zoomable. It leaves out three parts that might have fitted:

- **extra/zoomable isn't used on the plan,** where a drag usually moves something, and handles keep their size as you zoom. The plan uses extra/gestures and zoomable's buttons.
- **extra/panes isn't used,** since the side panel has one useful width, and goes under the drawing on a phone.
- **widgets/dialog isn't used,** since whatever New or Open replaces is kept, and so they need no question.
