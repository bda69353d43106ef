test "a port takes 20 studio tiles, and a 16 A circuit at 80% takes 16" {
  expect Service.data.budget(Specs {}).most_tiles() == 20
  expect Specs {}.circuit_watts() == 2944
  expect Service.power.budget(Specs {}).most_tiles() == 16
}

test "equipment that can't feed even one tile is refused, with the reason" {
  expect Equipment.of(Specs { port_pixels: 30_976 }) is not none
  small_port = Specs { port_pixels: 30_975 }
  expect Equipment.of(small_port) is none
  expect small_port.shortfall() == "One tile has 30,976 pixels, and a port would drive only 30,975."
  weak_circuit = Specs { tile: Model.scenic.tile(), volts: 120, amps: 5 }
  expect Equipment.of(weak_circuit) is none
  expect weak_circuit.shortfall() == "One tile draws 650 W, and a circuit would give only 480 W."
}

test "an input has to hold a tile each way" {
  tile = Model.tall.tile()
  expect Equipment.of(Specs { tile, input_width: 192, input_height: 384 }) is not none
  expect Equipment.of(Specs { tile, input_height: 383 }) is none
  narrow = Specs { tile, input_width: 191 }
  expect Equipment.of(narrow) is none
  expect narrow.shortfall()
    == "One tile is 192 × 384 px, and a video input would hold only 191 × 2,160."
}
