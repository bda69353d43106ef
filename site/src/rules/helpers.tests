import ./geometry { Point }
import ./grid { Cell }
import ./wiring { Chain }

// Reads tiles by their labels, as in "1A 1B 2B".
pub fn route(labels: Str) -> Chain {
  var cells = List<Cell>()
  for label in labels.words() {
    column = label[..label.size - 1].to_int() else panic("a label starts with its column")
    cells.push(Cell { column: i32(column - 1), row: i32(label[label.size - 1]) - 65 })
  }

  cells
}

pub fn labels(chains: [Chain]) -> List<Text> {
  chains.map(chain => chain.map(cell => cell.label()).join(" "))
}

pub fn at(x: F64, y: F64) -> Point { Point { x, y } }

// Points to the nearest millimeter, as in "0.500,8.000 1.000,8.000".
pub fn places(points: [Point]) -> Text {
  points
    .map(point => "{point.x.to_fixed(3)},{point.y.to_fixed(3)}")
    .join(" ")
    .replace("-0.000", "0.000")
}
