# Curved Video Wall Builder

A web page for planning a curved wall of display tiles on a film stage. You shape the wall, and it checks that the wall fits, cables it, and gives you floor marks, a pixel map and a rental list. It has no server, and keeps your design in the browser.

    stet run --watch    # serves it at http://127.0.0.1:8080
    stet test           # needs Node 22.15 or later, and Chromium
    stet release        # writes the site to site/dist

It's written in Stet, whose pages are experimental. It has only been tried in Chromium.

## Using it

- **Plan.** Drag a **+** to set columns down, a dot to bend that joint, or the wall to move it. The chart under the plan bends many joints in one stroke, and the arrow keys choose and bend one. With **Draw a curve**, sketch on the floor or drag the handles, and the wall follows as nearly as its brackets allow. Anything that fails a check turns red. Move the camera and the actor to see the shot.
- **Data** and **Power.** Enter your limits and choose a pattern. With **Draw a chain**, lead a cable through the tiles yourself, and the others make way.
- **Floor marks, Pixel map** and **Rental list** are what you take to the stage. Each saves as CSV, the marks and the list print, and the pixel map saves as a full-size test card.

Ctrl+Z undoes a change, and Escape abandons a drag. Drag the floor to pan, and pinch or Ctrl+scroll to zoom. **Save** and **Open** keep a design in a file.

## The rules that it keeps

These are proved for every wall, in site/src/rules:

- **Every joint uses an angle that the brackets offer,** however it was set (wall.stet). A file or a saved design that breaks this is checked as it's read, and refused.
- **Each tile is in exactly one data chain and one power chain,** whatever is drawn by hand, and each jumper goes to a neighboring tile (wiring.stet).
- **No chain is over its limit.** A data chain's pixels fit its port, and a power chain's watts fit the chosen share of its breaker (design.stet).
- **The pixel map has no gaps or overlaps.** Each pixel belongs to exactly one tile, each tile has one patch of its own size, and the picture isn't mirrored or shuffled (pixel_map.stet).
- **Both end columns have a support,** and no two supports in a row are further apart than the spacing (supports.stet).

The rest is only tested:

- All the geometry: where the wall stands, the checks for room, the floor marks, the camera's view, and how closely a curve is followed.
- That chains follow their pattern or your drawing, and that "Fewest chains" uses the fewest when none is drawn by hand.
- The feed lengths and the rental list.
- That the drawings, tables and files show what the rules worked out. Of the saved test card, only the size is tested, and that it isn't blank.

## What it assumes

The brief is loose, so these were decided here.

- **It checks for room, and not for strength or electrical safety.** The tiles and brackets on offer are typical ones, so enter your own. Spacing, foot depth and ballast should come from the maker's chart. The one rule of thumb is that feet are at least a quarter as deep as the wall is tall.
- The wall stands on the floor, and its columns are all the same height. It has up to 120 columns and 20 rows. Tile 1A is at the bottom left as the camera sees it.
- A joint hinges at the tiles' face, and needs a bracket for each row. Tiles are 10 cm deep.
- The service space runs from the backs of the tiles to a walkway behind the supports. It has to be on the stage, and clear of obstacles and of other parts of the wall. Obstacles reach the ceiling.
- A wall that fails a check can still be marked out and listed, under a warning.
- Equipment whose port or circuit couldn't feed even one tile is refused.
- New brackets move each joint to an angle that they offer, and make up the difference at the next joint.
- A drawn curve's wall faces the camera. A corner that's too sharp for the brackets is rounded off, and the straights beside it stay straight.
- A chain that's drawn by hand is cut wherever a lower limit or a newer chain requires it.
- A processor is limited only by its ports. Power isn't balanced across phases.

## The code

In site/src, rules/ has the design and what follows from it, with no vars or views. project.stet holds the open design and its history. plan/, camera/, cabling/ and outputs/ have the views, and site/styles has their styles.

The page uses Stet's look, tabs, menus, toasts, tooltips, shortcuts, icons, file button, data table, undo and zoomable. It leaves out three parts that might have fitted:

- **extra/zoomable on the plan,** where a drag usually moves something, and handles keep their size as you zoom. The plan uses extra/gestures and zoomable's buttons.
- **extra/panes,** since the side panel has one useful width, and goes under the drawing on a phone.
- **widgets/dialog,** since a new or opened design can be undone, and so needs no question.
