import ./design { Design }
import ./equipment { Service, SlicesAcross, Specs }
import ./helpers { wall_of }
import ./snake { Pattern }
import ./wall { Columns, Rows }

fn rack_of(design: Design, service: Service = :data) -> Rack {
  service.rack(design.equipment, design.wiring(service))
}

fn outlet(design: Design, service: Service, position: Size) -> Text {
  service.outlet_name(rack_of(design, service: service).plugs[position])
}

test "chains fill one box's outlets before the next" {
  expect outlet(wall_of(11, 12), :data, 9) == "Processor 1, port 10"
  expect outlet(wall_of(11, 12), :data, 10) == "Processor 2, port 1"
  expect outlet(wall_of(11, 12), :power, 10) == "Distro 1, circuit 11"
  expect rack_of(wall_of(10, 12)).boxes() == 1 and rack_of(wall_of(11, 12)).boxes() == 2
}

test "each slice starts on a new processor, but not on a new distro" {
  expect outlet(Design.example(), :data, 9) == "Processor 2, port 1"
  expect outlet(Design.example(), :power, 9) == "Distro 1, circuit 10"
  expect rack_of(wall_of(35, 12)).slices == [0, 0, 1, 1]
  expect outlet(wall_of(35, 12), :data, 17) == "Processor 2, port 8"
  expect outlet(wall_of(35, 12), :data, 18) == "Processor 3, port 1"
}

test "no two chains share an outlet, and each slice has just enough boxes, in turn" (
  service: Service,
  size: (Columns, Rows),
  pattern: Pattern,
  outlets: (Outlets, Outlets),
  least_slices_across: SlicesAcross?,
) {
  var design = wall_of(size.0, size.1)
  design.routing(service).pattern = pattern
  design.equipment = Specs {
    ports_per_processor: outlets.0,
    circuits_per_distro: outlets.1,
    least_slices_across: least_slices_across else 1,
  }

  (wiring, per_box) = (design.wiring(service), if service == :data { outlets.0 } else { outlets.1 })
  var slices = List<Size>(), plugs = List<Plug>()
  for position, slice in wiring.slicing.slices {
    chains = wiring.chains.count(chain => chain.all(cell => slice.has(cell)))
    for i in 0..chains {
      plugs.push(Plug { box: slices.size + i / per_box + 1, outlet: i % per_box + 1 })
    }

    slices.grow_by(chains.ceil_div(per_box), position)
  }

  rack = rack_of(design, service: service)
  expect rack.slices == slices and rack.plugs == plugs
  expect Set.of(rack.plugs.map(plug => service.outlet_name(plug))).size == wiring.chains.size
}
