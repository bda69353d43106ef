import ./helpers { labels }

test "data and power each have their own routing" {
  design = Design { ..Design.example(), data_routing: Routing { pattern: :packed } }
  expect design.wiring(:data).chains.size == 15 and design.wiring(:power).chains[17].size == 8
}

test "each pattern starts afresh at the example's seam, but not for power" {
  var design = Design.example()
  design.data_routing.pattern = :packed
  design.power_routing.pattern = :packed
  expect design.wiring(:data).chains.map(chain => chain.size)
    == List.filled(8, 18) + [20, 19, 20, 19, 20, 19, 19]
  expect design.wiring(:power).chains.size == 18

  design = Design.example()
  design.set_rows(5)
  data = labels(design.wiring(:data).chains)
  expect data.size == 10 and data[4] == "17A 17B 17C 17D 17E 18E 18D 18C 18B 18A"
  expect data[5].starts_with("19A ")
}

test "the input and the seams never change the power chains" (design: Design) {
  var wide = Design { ..design, seams: [] }
  wide.equipment = Specs {
    ..design.equipment,
    input_width: 8192,
    input_height: 8192,
    least_slices_across: 1,
  }

  expect design.wiring(:power) == wide.wiring(:power)
}
