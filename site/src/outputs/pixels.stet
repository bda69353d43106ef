// The tab that shows which pixels each tile gets.
import browser
import icons { Icon }
import extra/data_table { column }
import extra/zoomable { Zoomable }
import widgets/toasts
import ../downloads
import ../panel { Group }
import ../project
import ../rules/equipment { Service }
import ../rules/pixel_map { Part }
import ../rules/slice_list { SliceRow }
import ../rules/tile_list
import ./seams
import ./test_card

// The picture on the page is at most this many pixels each way.
const largest_preview = 4096.0

const slice_columns = [
  column("slice", "Slice", sortable: false, width: 65),
  column("columns", "Columns", sortable: false, width: 90),
  column("rows", "Rows", sortable: false, width: 70),
  column("x", "X", sortable: false, width: 65),
  column("y", "Y", sortable: false, width: 65),
  column("width", "Width", sortable: false, width: 65),
  column("height", "Height", sortable: false, width: 65),
  column("processors", "Processors", sortable: false),
]

const card_column = data_table.actions_column("Test card", width: 115)

const columns = [
  column("tile", "Tile", sortable: false, width: 65),
  column("x", "X", width: 70, searchable: false),
  column("y", "Y", width: 70, searchable: false),
  column("width", "Width", sortable: false, width: 60, searchable: false),
  column("height", "Height", sortable: false, width: 65, searchable: false),
  column("data", "Data chain", sortable: false, width: 110),
  column("power", "Power chain", sortable: false, width: 90),
  column("slice", "Slice", sortable: false, width: 55),
  column("slice_x", "Slice X", sortable: false, width: 65, searchable: false),
  column("slice_y", "Slice Y", sortable: false, width: 65, searchable: false),
  column("processor", "Processor", sortable: false, width: 80, searchable: false),
  column("port", "Port", sortable: false, width: 50, searchable: false),
  column("place", "Place in chain", sortable: false, width: 105, searchable: false),
]

live map = project.current.pixel_map()
live parts = pixel_map.parts(project.current.grid(), project.current.equipment.tile)
live wired = project.current.wiring(:data)
live rack = Service.data.rack(project.current.equipment, @wired)
live rows = tile_list.rows(@map, @wired, project.current.wiring(:power), @rack)
live slices = slice_list.rows(@wired.slicing, project.current.equipment.tile, @rack)

action save_pictures() {
  skip if running

  // The design may change while the pictures are being made.
  (whole, tiles, pieces) = (copy @map, copy @rows, copy @parts)
  for part in pieces {
    ending = if pieces.size == 1 { "pixel map.png" } else { "pixel map from x {part.left}.png" }
    if not await save_picture(test_card.paint(whole, tiles, part, 1.0), ending) { return }
  }
}

fn save_slice_card(slice: SliceRow) {
  card = test_card.paint_slice(@map, @rows, @parts, slice, project.current.equipment)
  _ = await save_picture(card, "test card {slice.slice}.png")
}

// Returns false, and says why, if it couldn't be saved.
fn save_picture(canvas: OffscreenCanvas, ending: Str) -> Bool {
  picture = await canvas.convert_to_blob() catch _ {
    toasts.show("This browser couldn't make a picture that large.", kind: :error)
    return false
  }

  Files.download(File([picture], downloads.file_name(ending)))
  true
}

pub view PixelsTab() {
  live table = data_table.table(@rows, row => row.tile, columns, is_paged: false)
  live slice_table =
    data_table.table(@slices, row => row.slice, slice_columns + [card_column], is_paged: false)

  <section class="board">
    <Preview/>
    <data_table.Table table={@slice_table} label="Slices" class="listing slices">
      view cell(row, field) {
        if field == card_column.field {
          <button
            class="small"
            aria-label="Test card for {row.slice}"
            on.click={await save_slice_card(row)}
          >
            <Icon name={icons.image_down}/>"Test card"
          </button>
        } else {
          "{@slice_table.cell_text(row, field)}"
        }
      }
    </data_table.Table>
    <data_table.Table table={@table} label="Tiles" class="listing tiles"/>
  </section>
  <aside class="panel">
    <Group title="{@map.width.with_commas()} × {@map.height.with_commas()} pixels">
      <p>
        "Each tile has its own patch of the picture. X and Y are that patch's top left pixel, counted from 0. "
        "Slice X and Y are the same pixel, counted from its slice's top left."
      </p>
      <data_table.Search table={@table} label="Find a tile or a chain"/>
    </Group>
    <Group title="Take it with you">
      <button class="primary" disabled={save_pictures.running} on.click={save_pictures()}>
        <Icon name={icons.image_down}/>"Test card (PNG)"
      </button>
      <small>
        "Send it to the wall at full size. Every tile should show its own name and data chain."
        if @parts.size > 1 {
          " This wall is too large for one picture, so it comes as {@parts.size}."
        }
        " To test through a video input, use that slice's own card, from the table of slices."
      </small>
      <button on.click={downloads.save_csv("pixel map", columns, @rows)}>
        <Icon name={icons.download}/>"Table (CSV)"
      </button>
      <button on.click={downloads.save_csv("slices", slice_columns, @slices)}>
        <Icon name={icons.download}/>"Slices (CSV)"
      </button>
    </Group>
  </aside>
}

view Preview() {
  task repaint {
    restart on @map, @rows, @slices

    await next_draw()
    canvas = document.element("canvas#pixel-map")
    scale = min(largest_preview / F64(max(@map.width, @map.height)), 1.0)
    picture = test_card.paint(@map, @rows, Part { left: 0, width: @map.width }, scale)
    canvas.width = picture.width
    canvas.height = picture.height
    pen = canvas.get_context("2d") else return
    pen.draw_image(picture, 0, 0)
    pen.scale(scale, scale)
    seams.paint(pen, @map, @slices)
  }

  <div class="picture draggable">
    <Zoomable label="Pixel map" most={16.0} fills={true}>
      <canvas
        id="pixel-map"
        role="img"
        aria-label="Each tile's patch of the picture, colored by its data chain, and the slices with their seams"
      ></canvas>
    </Zoomable>
  </div>
}
