import ./equipment { Specs }
import ./snake { Pattern }

fn needed(list: [Item], start: Str) -> Int {
  list.filter(it => it.name.starts_with(start)).sum(it => it.needed)
}

type Few = Int where 1 <= it <= 12

test "every tile gets one cable of each kind, and every joint gets its brackets" (
  columns: Few,
  rows: Few,
  per_port: Few,
  pattern: Pattern,
) {
  var design = Design.example()
  design.set_columns(columns)
  design.set_rows(rows)
  design.equipment = Specs { port_pixels: per_port * 176 * 176 }
  design.data_routing.pattern = pattern
  list = items(design)
  expect needed(list, "Data ") == columns * rows and needed(list, "Power ") == columns * rows
  expect needed(list, "Processor") * 10 >= needed(list, "Data feed")
  expect needed(list, "Bracket") == (columns - 1) * rows
}
