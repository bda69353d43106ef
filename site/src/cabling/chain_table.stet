// The cable schedule, on the screen and as a file.
import fields
import extra/data_table { Column, column }
import ../colors { chain_hue }
import ../downloads
import ../rules/equipment { Service }
import ../rules/schedule { Line }
import ../rules/wiring { Wiring }

const all_columns = [
  column("name", "Chain", sortable: false, width: 100),
  column("outlet", "Plugs into", sortable: false),
  column("slice", "Slice", sortable: false, width: 55),
  column("first", "In at", sortable: false, width: 55),
  column("last", "Ends at", sortable: false, width: 65),
  column("tiles", "Tiles", sortable: false, width: 50, numeric: true),
  column("load", "Load", width: 195, numeric: true),
  column("feed_meters", "Feed", sortable: false, width: 60, numeric: true),
]

// Power ignores the slices.
fn for_service(columns: [Column], service: Service) -> List<Column> {
  columns.filter(it => service == :data or it.field != "slice")
}

// The file has room for every tile of a chain, in place of its ends and its size.
data FileLine { name: Text, outlet: Text, load: Int, feed_meters: Int, route: Text, slice: Text }
FileLine is fields.Fields

pub fn save_schedule(service: Service, wired: Wiring, lines: [Line]) {
  columns = [
    column("name", "Chain"),
    column("outlet", "Plugs into"),
    column("load", "Load ({service.unit})"),
    column("feed_meters", "Feed (m)"),
    column("route", "Tiles in order"),
    column("slice", "Slice"),
  ]

  rows = lines.map(line => FileLine {
    name: line.name,
    outlet: line.outlet,
    load: line.load,
    feed_meters: line.feed_meters,
    route: wired.chains[line.position].map(cell => cell.label()).join(" "),
    slice: line.slice,
  })

  downloads.save_csv("{service.name} chains", for_service(columns, service), rows)
}

pub view ChainTable(
  service: Service,
  lines: List<Line>,
  limit: Int,
  chosen: Int?,
  on.choose: Int,
  on.release: Int,
) {
  live columns = for_service(all_columns, service)
  live table = data_table.table(lines, line => "{line.position}", @columns, is_paged: false)

  <data_table.Table table={@table} label="{service.label} chains" class="listing">
    view cell(line, field) {
      match field {
        "name" => <span class="row">
          <button
            class="plain chain-name"
            aria-pressed={chosen == line.position}
            style.color="hsl({chain_hue(line.position)} 75% 68%)"
            on.click={on.choose(line.position)}
          >
            <span>{line.name}</span>
          </button> if line.is_drawn {
            " "
            <button
              class="link small"
              aria-label="Release {line.name}"
              data-tip="Hand its tiles back to the pattern"
              on.click={on.release(line.position)}
            >
              "Release"
            </button>
          }
        </span>
        "load" => <span class="load">
          <span>"{line.load.with_commas()} {service.unit} "</span>
          <meter max={limit} value={line.load}></meter>
          <small>" {(line.load * 100).ceil_div(limit)}%"</small>
        </span>
        "feed_meters" => "{line.feed_meters} m"
        else => "{@table.cell_text(line, field)}"
      }
    }
  </data_table.Table>
}
