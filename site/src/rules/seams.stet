// The upright seams that someone has typed. Each is known by how many columns are on its left.
import ./wall { Columns, max_columns }

pub type Seam = Int where 1 <= it < max_columns

// Keeps the seams between the same columns when the wall comes to have `columns`, having gained
// `added_at_left` at that end. Each is given once, from the lowest.
pub fn shifted(seams: [Seam], columns: Columns, added_at_left: i32) -> List<Seam> {
  var kept = List<Seam>()
  for seam in 1..columns {
    if seams.any(before => before + added_at_left == seam) { kept.push(seam) }
  }

  kept
}
