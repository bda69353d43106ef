// Offers files that are named after the design.
import browser
import csv
import fields
import extra/data_table { Column }
import ./project

// Such as "Desert drive - rental list.csv".
pub fn file_name(ending: Str) -> Text { "{project.current.name} - {ending}" }

// Saves all of a table's rows as they're given, however the screen has sorted or searched them.
// Each column names the field that it holds.
pub fn save_csv<T: fields.Fields>(what: Str, columns: [Column], rows: [T]) {
  var writer = csv.Writer.for_people(',')
  writer.write_row(columns.map(column => column.label))

  // Every row has the same fields, so each column's place among them is looked up just once.
  if rows.first() is some(first) {
    names = fields.values(first).map(value => value.name)
    places = columns.map(column => names.find(column.field) else panic("a column names a field"))
    for row in rows {
      values = fields.values(row)
      writer.write_row(places.map(place => values[place].text))
    }
  }

  // Without the byte-order mark, Excel garbles signs such as °.
  Files.download(File(["\u{feff}", writer.take_text()], file_name("{what}.csv")))
}
