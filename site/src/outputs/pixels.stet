// The tab that shows which pixels each tile gets.
import icons { Icon }
import extra/data_table { column }
import ../downloads
import ../panel { Group }
import ../project
import ../rules/equipment { Service }
import ../rules/pixel_map
import ../rules/slice_list
import ../rules/tile_list
import ./card_files
import ./preview { Preview }

const slice_columns = [
  column("slice", "Slice", sortable: false, width: 65),
  column("columns", "Columns", sortable: false, width: 90),
  column("rows", "Rows", sortable: false, width: 70),
  column("x", "X", sortable: false, width: 65),
  column("y", "Y", sortable: false, width: 65),
  column("width", "Width", sortable: false, width: 65),
  column("height", "Height", sortable: false, width: 65),
  column("processors", "Processors", sortable: false),
]

const card_column = data_table.actions_column("Test card", width: 115)

const columns = [
  column("tile", "Tile", sortable: false, width: 65),
  column("x", "X", width: 70, searchable: false),
  column("y", "Y", width: 70, searchable: false),
  column("width", "Width", sortable: false, width: 60, searchable: false),
  column("height", "Height", sortable: false, width: 65, searchable: false),
  column("data", "Data chain", sortable: false, width: 110),
  column("power", "Power chain", sortable: false, width: 90),
  column("slice", "Slice", sortable: false, width: 55),
  column("slice_x", "Slice X", sortable: false, width: 65, searchable: false),
  column("slice_y", "Slice Y", sortable: false, width: 65, searchable: false),
  column("processor", "Processor", sortable: false, width: 80, searchable: false),
  column("port", "Port", sortable: false, width: 50, searchable: false),
  column("place", "Place in chain", sortable: false, width: 105, searchable: false),
]

live map = project.current.pixel_map()
live parts = pixel_map.parts(project.current.grid(), project.current.equipment.tile)
live wired = project.current.wiring(:data)
live rack = Service.data.rack(project.current.equipment, @wired)
live rows = tile_list.rows(@map, @wired, project.current.wiring(:power), @rack)
live slices = slice_list.rows(@wired.slicing, project.current.equipment.tile, @rack)

pub view PixelsTab() {
  live table = data_table.table(@rows, row => row.tile, columns, is_paged: false)
  live slice_table =
    data_table.table(@slices, row => row.slice, slice_columns + [card_column], is_paged: false)

  <section class="board">
    <Preview map={@map} tiles={@rows} slices={@slices}/>
    <data_table.Table table={@slice_table} label="Slices" class="listing slices">
      view cell(row, field) {
        if field == card_column.field {
          <button
            class="small"
            aria-label="Test card for {row.slice}"
            on.click={await card_files.save_slice(@map, @rows, @parts, row)}
          >
            <Icon name={icons.image_down}/>"Test card"
          </button>
        } else {
          "{@slice_table.cell_text(row, field)}"
        }
      }
    </data_table.Table>
    <data_table.Table table={@table} label="Tiles" class="listing tiles"/>
  </section>
  <aside class="panel">
    <Group title="{@map.width.with_commas()} × {@map.height.with_commas()} pixels">
      <p>
        "Each tile has its own patch of the picture. X and Y are that patch's top left pixel, counted from 0. "
        "Slice X and Y are the same pixel, counted from its slice's top left."
      </p>
      <data_table.Search table={@table} label="Find a tile or a chain"/>
    </Group>
    <Group title="Take it with you">
      <button
        class="primary"
        disabled={card_files.save_whole.running}
        on.click={card_files.save_whole(@map, @rows, @parts)}
      >
        <Icon name={icons.image_down}/>"Test card (PNG)"
      </button>
      <small>
        "Send it to the wall at full size. Every tile should show its own name and data chain."
        if @parts.size > 1 {
          " This wall is too large for one picture, so it comes as {@parts.size}."
        }
        " To test through a video input, use that slice's own card, from the table of slices."
      </small>
      <button on.click={downloads.save_csv("pixel map", columns, @rows)}>
        <Icon name={icons.download}/>"Table (CSV)"
      </button>
      <button on.click={downloads.save_csv("slices", slice_columns, @slices)}>
        <Icon name={icons.download}/>"Slices (CSV)"
      </button>
    </Group>
  </aside>
}
