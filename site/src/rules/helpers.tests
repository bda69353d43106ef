import ./grid { Cell }
import ./wiring { Chain }

// Reads tiles by their labels, as in "1A 1B 2B".
pub fn route(labels: Str) -> Chain {
  var cells = List<Cell>()
  for label in labels.words() {
    column = label[..label.size - 1].to_int() else panic("a label starts with its column")
    cells.push(Cell { column: i32(column - 1), row: i32(label[label.size - 1]) - 65 })
  }

  cells
}

pub fn labels(chains: [Chain]) -> List<Text> {
  chains.map(chain => chain.map(cell => cell.label()).join(" "))
}
