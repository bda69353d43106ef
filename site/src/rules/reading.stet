// Reads a design from text, which may have been edited by hand.
import json
import ./design { Design }

// A setting is named by its place in the file, as in "equipment.amp".
pub type Refusal = not_a_wall | unknown_setting(Text)

// A misspelled setting would otherwise be taken for a missing one, and get its default.
pub fn from_file(text: Str) -> Design {
  claim if succeeds { result.has_no_stray_tiles() }

  var design = json.decode_saved<Design>(text) catch e {
    // An unknown name has no cause of its own, so only the reason tells it from a bad value.
    if "{e.reason}".starts_with("isn't known") { fail Refusal.unknown_setting(e.path) }
    fail Refusal.not_a_wall
  }

  design.drop_stray_tiles()
  design
}

// The browser's own copy may be from another version of the page, so unknown settings are skipped.
pub fn from_browser(text: Str) -> Design? {
  claim if result is some(design) { design.has_no_stray_tiles() }

  var design = try json.try_decode<Design>(text)
  design.drop_stray_tiles()
  design
}
