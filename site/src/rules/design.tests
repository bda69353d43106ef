import ./marks
import ./rental

test "the example passes its checks" { expect Design.example().problems() == [] }

test "a design reads back as it was saved, unless a port couldn't drive one tile" {
  saved = json.encode(Design.example())
  expect json.try_decode<Design>(saved) == Design.example()
  expect json.try_decode<Design>(saved.replace("650000", "2000")) is none
}

test "a saved design whose circuit couldn't feed one tile isn't loaded" {
  saved = json.encode(Design.example()).replace(`"load_percent":80`, `"load_percent":10`)
  expect json.try_decode<Design>(saved.replace(`"watts":180`, `"watts":368`)) is not none
  expect json.try_decode<Design>(saved.replace(`"watts":180`, `"watts":369`)) is none
}

test "any design can be saved, checked, marked out and listed" (design: Design) {
  expect json.try_decode<Design>(json.encode(design)) == design
  _ = design.problems()
  _ = design.shot.framing(design.footprint(), design.height(), design.stage)
  expect marks.for_corners(design).size == design.wall.columns() + 1
  expect rental.items(design)[0].needed == design.wall.columns() * design.wall.rows
}
