// Reads a design from text, which may have been edited by hand.
import json
import ./design { Design }
import ./equipment { Specs }
import ./seams { are_tidy }

// A setting is named by its place in the file, as in "equipment.amp".
pub type Refusal = not_a_wall | unknown_setting(Text) | small_input(Specs)

// A misspelled setting would otherwise be taken for a missing one, and get its default.
pub fn from_file(text: Str) -> Design {
  claim if succeeds { result.has_no_stray_tiles() }
  claim if succeeds { are_tidy(result.seams, result.wall.columns()) }

  var design = json.decode_saved<Design>(text) catch e {
    // An unknown name has no cause of its own, so only the reason tells it from a bad value.
    if "{e.reason}".starts_with("isn't known") { fail Refusal.unknown_setting(e.path) }
    if specs_in(text) is some(specs) and not specs.input_holds_tile() {
      fail Refusal.small_input(specs)
    }

    fail Refusal.not_a_wall
  }

  design.drop_strays()
  design
}

// A file's equipment, whether or not that could run a wall.
fn specs_in(text: Str) -> Specs? {
  json.parse(text).at("equipment").decode<Specs>() catch _ { none }
}

// The browser's own copy may be from another version of the page, so unknown settings are skipped.
pub fn from_browser(text: Str) -> Design? {
  claim if result is some(design) { design.has_no_stray_tiles() }
  claim if result is some(design) { are_tidy(design.seams, design.wall.columns()) }

  var design = try json.try_decode<Design>(text)
  design.drop_strays()
  design
}
