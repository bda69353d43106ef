import ./equipment { Service }
import ./footprint { Pose }
import ./helpers { route }

// This has something in each of its lists.
fn full_file() -> Text {
  var design = Design.example()
  design.data_routing.draw(route("1A 2A"))
  design.power_routing.draw(route("3B"))
  json.encode(design)
}

fn unknown_in(text: Str) -> Text? {
  _ = from_file(text) catch e {
    if e is :unknown_setting(name) { return name }
  }

  none
}

test "whichever setting is misspelled, and wherever one is added, the refusal names it" {
  text = full_file()
  for at in 0..text.size {
    (before, after) = (text[..at], text[at..])
    if after.starts_with(`":`) {
      name = "{before.cut_last('"').1 else ""}z"
      expect unknown_in("{before}z{after}")?.ends_with(name) == true
    }

    if after.starts_with("}") {
      expect unknown_in("{before},\"extra\":1{after}")?.ends_with("extra") == true
    }
  }
}

test "a file with only a name, a wall and a pose gets the defaults" {
  wall = `"wall": {"brackets": {"angles": [0]}, "joints": [0], "rows": 2}`
  design = from_file("\{\"name\": \"Bare\", {wall}, \"pose\": \{}}")
  expect design == Design { name: "Bare", wall: design.wall, pose: Pose {} }
}

test "a bad value isn't called an unknown setting" {
  edited = each(`"amps":100`, `"amps":"ten"`, `"amps":null`, `"amps":16,"amps":10`, `"amps"`)
  expect from_file(full_file().replace(`"amps":16`, edited)) fails Refusal.not_a_wall
}

// A plain model of what opening does, which is to drop whatever is outside the wall, and list each
// seam once and in order.
fn without_strays(design: Design) -> Design {
  var kept = design
  for service in Service.all {
    edit drawn = kept.routing(service).drawn
    for edit chain in drawn { chain.retain(cell => design.grid().has(cell)) }
    drawn.retain(chain => not chain.is_empty())
  }

  kept.seams = design.seams.filter(seam => seam < design.wall.columns()).sorted()
  kept.seams.dedup()
  kept
}

test "whatever the page saves opens as it was, but for stray drawn tiles and untidy seams" (
  design: Design,
) {
  expected = without_strays(design)
  expect from_file(json.encode(design)) == expected
    and from_browser(json.encode(design)) == expected
}
