# Curved Video Wall Builder

A web page for planning a curved wall of display tiles on a film stage. You shape the wall, and it checks that the wall fits, cables it, and gives you floor marks, a pixel map and a rental list. It has no server, and keeps your design in the browser.

    stet run --watch    # serves it at http://127.0.0.1:8080
    stet test           # needs Node 22.15 or later, and Chromium
    stet release        # writes the site to site/dist

It's written in Stet, whose pages are experimental. It has only been tried in Chromium.

## Using it

- **Plan.** Drag a **+** to set columns down, a dot to bend that joint, or the wall to move it. The chart under the plan bends many joints in one stroke, and the arrow keys choose and bend one. With **Draw a curve**, sketch on the floor or drag the handles, and the wall follows as nearly as its brackets allow. Anything that fails a check turns red. Drag the camera and the actor, or enter where they stand, to see the shot. The viewfinder warns if any tile stands on the line between them, however low the wall is. Only its warning about the back of the wall comes before that.
- **Data** and **Power.** Enter your limits and choose a pattern. With **Draw a chain**, lead a cable through the tiles yourself, and the others make way. The arrow keys lead one too, with Enter at each end. The drawing prints in strips of at most 36 columns.
- **Floor marks, Pixel map** and **Rental list** are what you take to the stage. Each saves as CSV, the marks and the list print, and the pixel map saves as a full-size test card.

Ctrl+Z undoes a change and Ctrl+Shift+Z redoes it, even with the cursor in a field. But if that field has typing that hasn't been entered, Ctrl+Z takes back all of that typing and nothing else, and Ctrl+Shift+Z does nothing. In the pixel map's search, that's whatever you've typed since you came to it or last pressed Enter, and emptying it by Escape or its × counts as typing. Pressing on anything that can be dragged enters the typing first, even if that press goes on to be a pinch. If that changes what's under the pointer on the plan, the drag does nothing.

However you leave a field, it then shows the value that the design has. If its typing is refused, the page says so once, and a press that left it goes on as usual. A field that you emptied and that needs a value goes back with no message.

Escape abandons a drag. Drag the floor or press Shift and an arrow to pan, and pinch or Ctrl+scroll to zoom. A second finger on the plan abandons whatever the first was dragging or sketching, and no drag on the plan or the chart changes the design until both are lifted. **Show all** brings the stage and the whole wall into view, even a wall that runs off the stage.

**Save** and **Open** keep a design in a file. The **New** menu also offers the last five different designs that New or Open replaced, even after a reload. If the browser's saved design can't be read, a warning offers its text as a file, until you make a change.

## Slices

A processor shows only what its video input carries, so the wall is cut into slices, which are rectangles of whole tiles. The Data tab has the input's width and height, and the least number of slices across. They start at 3,840, 2,160 and 1, in older designs too.

- The columns are divided into the fewest groups that fit the input's width, or as many as you ask for if that's more, but never more groups than columns. The rows are divided into the fewest that fit its height. Groups differ by one at most, with the larger ones at the left and the bottom. The slices are V1, V2 and so on from the bottom left, up and then across.
- **Seams after columns** places the upright seams yourself, as in "10, 25". They replace the even division of the columns, and the least number of slices across is then ignored. The field takes whole numbers from 1 to one less than the wall's columns, in any order, with commas or spaces between them, and refuses anything else. It starts empty, in older designs too.
- **A slice has to fit the input even so.** Where your seams leave a part that's too wide, they stay, and that part alone is divided evenly into the fewest slices that fit. The Data tab names those extra seams under the field. They aren't saved, and go when they're no longer needed. One can fall right behind the actor, and no other tab warns of it, even when a change on the plan brings it.
- Typed seams move with their tiles, as drawn chains do, and one is dropped when no column is left on one side of it. A shape from the **New** menu has new tiles, and so has no typed seams.
- No data chain crosses a seam between slices, and a pattern runs in each slice as if that were the whole wall. A chain that you're drawing stops at a seam. One that you drew earlier is cut wherever a seam crosses it, and is whole again if the seam moves away. Power chains ignore seams.
- Each processor takes one slice, and a slice has just enough of them for its chains. Chains and processors are numbered slice by slice, and a slice's chains fill the ports from left to right. Each processor has a video cable on the rental list.
- The **Pixel map** tab lists the slices, and gives each tile's place in its slice, its port and its place in its chain. Each slice has its own test card, of the input's size, with the slice's part of the whole card at the top left and black elsewhere.

## The rules that it keeps

The proofs are in site/src/rules, and cover every wall. They're about the answers that the page works out. They don't show that it always reaches one without an error, or that the screen, the printouts and the files show it rightly. Those are only tested.

### Proved

The brief's rules:

- **Every joint uses an angle that the brackets offer,** however it was set. Bending a joint to an offered angle always works, and adding or removing a column leaves the other joints as they were (wall.stet, design.stet). Reading the typed list of angles is only tested.
- **Each tile is in exactly one data chain and one power chain,** whatever is drawn by hand, and each jumper goes to a neighboring tile (wiring.stet). That chains are as long as they could be is only tested.
- **No chain is over its limit.** A data chain's pixels fit its port, and a power chain's watts fit the chosen share of its breaker (design.stet).
- **The pixel map has no gaps or overlaps.** Each pixel belongs to exactly one tile, each tile has one patch of its own size, and the picture isn't mirrored or shuffled (pixel_map.stet).

The slices' rules:

- **Every tile is in exactly one slice, and every slice fits the input,** whatever seams are typed (slicing.stet). How many slices there are, how even they are and their order are only tested, though the arithmetic of an even division is proved.
- **No slice or data chain crosses a typed seam.** Once any are typed, another upright seam is added only in a part that's too wide for the input (slicing.stet, design.stet). Where it goes, and the warning that names it, are only tested.
- **Seams that are typed or opened end up in order, listed once and inside the wall** (seams.stet, reading.stet). That they're the numbers that you gave, and which text is refused, are only tested.
- **Each data chain lies within one slice,** whatever is drawn by hand, so one input's picture reaches all of its tiles. Chains are numbered slice by slice, and power is wired as if the wall were one slice (wiring.stet, design.stet).
- **Each data chain has its own port, on a processor that takes its slice,** and each power chain has its own circuit. Each slice has just enough processors, and the wall has just enough distros (rack.stet, equipment.stet). That the ports are filled in turn is only tested.

When the design changes:

- **A typed seam stays between the same two columns, until it has no column on one side** (seams.stet, design.stet). That's proved for adding or removing a column, typing a number of columns or rows, and changing the brackets. Dragging a **+** never moves a seam or adds one, but which it keeps is only tested.
- **A tile that you cabled by hand stays so, until it leaves the wall** (design.stet). That's proved for adding or removing a column, and for changing the rows or the brackets. Dragging a **+**, typing a number of columns and opening a design (reading.stet) are proved only to leave no such tile outside the wall. That a reshaped wall keeps those tiles in the same chains, in the same order, is only tested.
- **When the wall follows a curve, typed seams and hand-cabled tiles keep their count of columns from one end** (design.stet). They may not keep their place on the stage, since the wall is rebuilt. Which end they count from is only tested.
- **New brackets that offer 0° never bend a flat joint or reverse a bent one,** and brackets that offer every joint's angle move none (wall.stet, design.stet). That rounding is made up at later joints is only tested.
- **A replaced design goes to the top of the New menu's list unchanged, and is listed once.** The others keep their order, and the oldest is dropped only when there would be six (shelf.stet). That every New and Open puts it there, and that it outlasts a reload and other tabs, are only tested.

The paperwork and the supports:

- **Each joint's floor mark gives that joint's own angle,** counting from the left (marks.stet). Where the mark goes, and how an angle is spelled, are only tested.
- **Each row of the pixel table has its tile's pixels, chains and slice,** with its place in that slice, its data chain's port and its place in that chain (tile_list.stet).
- **A test card that's saved in parts has the whole map, and splits no tile** (pixel_map.stet). What's painted on it is only tested.
- **Each row of the table of slices has that slice's size, and a rectangle that holds its tiles' pixels** (slice_list.stet). The columns, rows and processors that it lists are only tested.
- **Each line of a cable schedule has its chain's slice, ends, size and load, and the shortest stock feed that reaches with 3 m to spare** (schedule.stet), from racks that stand as assumed below. How tiles, chains and outlets are named there is only tested.
- **Spares are rounded up** (rental.stet). The rest of the rental list is only tested, including its counts of processors, distros and video cables.
- **Both end columns have a support,** and neighboring supports are no more columns apart than you asked. The checks for room are given a patch of floor for every column's tiles, and one for its service space (clearance.stet). Those patches' shapes, and what they run into, are only tested.

### Checked as it runs

- A file or a saved design is refused if a joint has an angle that its brackets lack, or a number is out of range. Its hand-drawn chains lose any tiles that are outside the wall, and wiring skips or cuts whatever else is wrong in them. Its typed seams are put in order, without any that are beyond the wall. A file is also refused if it has a setting that the page doesn't know, and the message names that. A missing setting gets its default.
- Equipment whose port or circuit couldn't feed even one tile, or whose input couldn't hold one, is refused, whether it's typed or opened.

### Only tested

- **Where the wall stands, and its marks.** On generated walls, a crew that sets each bracket as its mark says lands on the next mark, and the tapes agree with squaring off.
- **The checks for room,** against a plain model that builds its own shapes, on generated walls that double back and cross.
- **How closely a curve is followed,** with tiles of any width. It isn't always the nearest wall that there could be.
- **That what's sketched straight is built flat, and that the wall bends only the way it was drawn,** where the brackets offer 0°. Generated sketches go from the stroke to the joints, steady or up to 3 cm shaky, and again after a handle is moved. They allow the misreadings of short straights and small loops that are given below. For a wall that's refitted to its own handles they allow less than is given there, which is a bent joint at each end of a straight of up to six columns. A long search still finds rare misreadings beyond what they allow.
- **That the wall stands on the dashed straights.** On generated shapes with room for their corners, and angles that the brackets can make, each flat stretch is within a quarter of a column of its line.
- **That chains follow their pattern or your drawing,** and that "Fewest chains" uses the fewest in each slice when none is drawn by hand. Also that a chain you're drawing stops at a seam, and that one you drew is whole again when the seam goes.
- **The rental list,** against lists that were worked out by hand, and against the marks and the schedules.
- **That a ring round the camera faces inward,** on generated circles, ovals and rounded boxes that end from a quarter of a turn short to a whole turn past, and again after an end is pulled.
- **That a pinch leaves the design alone,** whatever it starts on, and **that a drag after typing does what it would after Enter,** or nothing if what was pressed has moved. The fingers are Chromium's emulated ones.
- **That a field whose typing is refused shows the design's value once it's left,** with the message that Tab gives. Every field of the design is left by Tab and by a press. The name is left by each kind of press, with a mouse and with a finger.
- **That Ctrl+Z takes back only the typing or the last change,** in every box on every tab, and with random keys in the search and each kind of field. The Undo in the browser's own menus is still the browser's.
- **The warning that the wall hides the actor,** on generated walls and shots.
- **The camera's view, undo and saving,** and that the fields, drawings, tables and files show what the rules worked out.
- **The saved test card.** A test decodes each part, and checks every tile's border and color. It doesn't read the lettering, but checks that it's centered, and gets wider just where a 9 becomes a 10. A slice's card is compared with the whole card, pixel by pixel.
- **The printed strips,** in a window of A4's size, and that **Show all** leaves the wall and its handles in view, in windows from 320 to 2,560 px wide. Where the pages break isn't tested.

## What it assumes

The brief is loose, so these were decided here.

- **It checks for room, and not for strength or electrical safety.** The tiles and brackets on offer are typical ones, so enter your own. Spacing, foot depth and ballast should come from the maker's chart. The one rule of thumb is that feet are at least a quarter as deep as the wall is tall.
- The wall stands on the floor, and its columns are all the same height. It has up to 120 columns and 20 rows. Tile 1A is at the bottom left as the camera sees it.
- A joint hinges at the tiles' face, and needs a bracket for each row. Tiles are 10 cm deep.
- The service space runs from the backs of the tiles to a walkway behind the supports. It has to be on the stage, and clear of obstacles and of other parts of the wall, including any support that's more than two columns along. Obstacles reach the ceiling. Nothing checks that there's a way in to that space, or into the wall. So a closed ring can pass every check, and no brackets are counted where its ends meet.
- A wall that fails a check can still be marked out and listed. The Floor marks and Rental list tabs then warn of it, but the CSV files don't, and nor do the Data, Power and Pixel map tabs.
- The racks stand behind the wall's middle, at the back of the walkway. A feed runs across the walkway and the foot depth, along the wall's face, and up to the center of its chain's first tile, with 3 m to spare on top. The stock lengths go from 5 to 125 m.
- Bracket angles are typed with a decimal point. A list such as "0 2,5 5" is refused, though "0,5,10" is three angles. So a decimal comma in a list with no spaces is misread, and "2,5" gives 2° and 5°. The field shows what was read.
- New brackets move each joint to an angle that they offer, and make up the difference at the next joints. If they offer 0°, that's only done at bent joints, so the total bend may change, and the page then gives the old total and the new. Choosing a kit by the arrow keys refits the wall to each kit on the way, so it can lose bend that the last kit could have kept.
- A drawn curve's wall faces the camera, so a ring round the camera faces inward, wherever the stroke ends. It stands on the dashed straights, and rounds each corner that's too sharp for the brackets on its inside, as tightly as they allow. With the click locks, a square corner takes 2.87 m of each straight. The page gives the distance from the dashed curve to the wall's furthest joint or end, which is about 80 cm at such a corner. A corner that falls between two of the brackets' stops leaves its straights a little off their directions.
- **Where a straight is too short for its corners and a column, they take all of it, and the wall bends as tightly as it can in its place.** So a short leg ends at its handle, having turned less than was drawn, and a short straight between two corners pushes its neighbors off their lines, as when a narrow U is built wider. A hairpin of more than 150° isn't cut at all, since that would take most of the wall with it.
- **A stretch of a sketch is straight if it keeps within 10 cm of a line,** or 2 cm for each meter if it's shorter than 5 m. For a long arc, that's a bow of 15 cm. The sketch is first cut into a few lines and arcs, so a gentle arc is judged whole, and a straight of about 3 m or less can be taken as part of the curve beside it, even from a steady hand. A straight of under 4 m may be read up to 20 cm off, which shows most in the corner at its end, or get a bent joint. An arc that strays more than 12.5 cm from its circle is cut finer, so a very wobbly one may get straights.
- A sketch that otherwise turns one way has any dents of up to 10 cm taken out. A loop that's under 1.5 m across may turn the wrong way. Going back along a straight shortens it, but going back along an arc doesn't, and can spoil a long stretch at that end. A curve that stays within two columns of its start is ignored as a slip.
- A straight has a handle at each end, and stays straight when they're moved. A wall that's one straight has a third in its middle, and its handles bend it into an arc. A sketched arc has three, or more if it goes round by over 292°. After a reload or any other change, the handles are found from the wall itself, with a limit of 3 cm. When the wall is refitted to those, a straight of up to eight columns may get a bent joint at each end, and that may add a stop to the corner beside it. Any drag of a handle refits the whole wall, even if it's put back, which changes eight of the example's joints and leaves it lopsided. Escape and Undo bring a wall's curve back with it.
- A chain that's drawn by hand is cut wherever a lower limit or a newer chain requires it. When the wall follows a curve, drawn chains and typed seams keep their distance from its left end, or from its right if it's the left end's handle that moves. So moving an inner handle can slide them along the stage, and nothing says so.
- A design that's brought back stays on the New menu, unless it was the oldest of five. A shape that you only tried takes a place there too, so choosing six in a row pushes your own design off the list. Opening just what's already open replaces nothing. If the browser has no room to keep a replaced design, it's saved as a file instead.
- The table of slices gives processors by their numbers, so "3 to 4" is Processors 3 and 4. A video cable has no length, and nothing is rented to split a signal between processors.
- Printed strips differ by one column at most, so 120 columns make four of 30. A cable that goes on to another strip runs off the edge, and is named only where its feed comes in.
- **Show all** gives the usual view of the stage if the wall, its supports and its service space are all on it. The view doesn't follow the wall by itself.
- A processor is limited only by its ports and its video input. Power isn't balanced across phases.

## The code

In site/src, rules/ has the design and what follows from it, with no vars or views. project.stet holds the open design and its history, and typing.stet and presses.stet look after typing that hasn't been entered. plan/, camera/, cabling/ and outputs/ have the views, and site/styles has their styles.

The page uses Stet's look, tabs, menus, toasts, tooltips, shortcuts, icons, file button, data table, undo and zoomable. It leaves out three parts that might have fitted:

- **extra/zoomable on the plan,** where a drag usually moves something, and handles keep their size as you zoom. The plan uses extra/gestures and zoomable's buttons.
- **extra/panes,** since the side panel has one useful width, and goes under the drawing on a phone.
- **widgets/dialog,** since whatever New or Open replaces is kept, and so they need no question.
