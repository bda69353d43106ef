// The upright seams that someone has typed. Each is known by how many columns are on its left.
import ./wall { Columns, max_columns }

pub type Seam = Int where 1 <= it < max_columns

// The seams are just those of `before` that still have a column on each side, under their new
// numbers.
pub spec fn have_followed(seams: [Seam], before: [Seam], columns: Int, added_at_left: Int) -> Bool {
  every place: Int {
    has_seam_at(seams, place)
      == (1 <= place < columns and has_seam_at(before, place - added_at_left))
  }
}

pub spec fn has_seam_at(seams: [Seam], place: Int) -> Bool {
  any seam in seams { seam == place }
}

// Each is listed once, from the lowest, and has a column on each side.
pub spec fn are_tidy(seams: [Seam], columns: Int) -> Bool {
  (every seam in seams { seam < columns }) and every i in 1..seams.size { seams[i - 1] < seams[i] }
}

// Keeps the seams between the same columns when the wall comes to have `columns`, having gained
// `added_at_left` at that end.
pub fn shifted(seams: [Seam], columns: Columns, added_at_left: i32) -> List<Seam> {
  claim have_followed(result, seams, columns, added_at_left) and are_tidy(result, columns)

  var kept = List<Seam>()
  for seam in 1..columns {
    if seams.any(before => before + added_at_left == seam) { kept.push(seam) }
  }

  kept
}

// The same seams from the lowest, each once, and without any that lack a column on each side.
pub fn tidied(seams: [Seam], columns: Columns) -> List<Seam> {
  claim have_followed(result, seams, columns, 0) and are_tidy(result, columns)

  // `shifted` goes through the wall's joints in order, so it tidies even when it moves nothing.
  shifted(seams, columns, 0)
}

// Reads a list such as "25, 10 25". Returns none if it has anything but whole numbers that leave a
// column on each side.
pub fn from_text(text: Str, columns: Columns) -> List<Seam>? {
  claim if result is some(seams) { are_tidy(seams, columns) }

  var typed = List<Seam>()
  for word in text.replace(",", " ").words() {
    seam = try word.parse_digits(10)
    if not (1 <= seam < columns) { return none }
    typed.push(seam)
  }

  tidied(typed, columns)
}

pub fn to_text(seams: [Seam]) -> Text { seams.map(seam => "{seam}").join(", ") }

// Says why `from_text` turned something down.
pub fn refusal(columns: Columns) -> Text {
  if columns == 1 { return "A wall of one column has no place for a seam." }
  "Use whole numbers from 1 to {columns - 1}, with commas or spaces between them."
}
