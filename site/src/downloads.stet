// Offers files that are named after the design.
import browser
import csv
import ./project

// Such as "Desert drive - rental list.csv".
pub fn file_name(ending: Str) -> Text { "{project.current.name} - {ending}" }

pub fn save_csv(what: Str, header: [Text], rows: [List<Text>]) {
  var writer = csv.Writer.for_people(',')
  writer.write_row(header)
  for row in rows { writer.write_row(row) }

  // Without the byte-order mark, Excel garbles signs such as °.
  Files.download(File(["\u{feff}", writer.take_text()], file_name("{what}.csv")))
}
