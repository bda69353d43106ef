// The tiles, and the processors and power that feed them.
import json { Json }
import ./rack { Plug, Rack, are_just_enough }
import ./wiring { Budget, Wiring }

pub type TileSize = Int where 200 <= it <= 1200, "A tile is from 200 to 1,200 mm each way."
pub type TilePixels = Int where 16 <= it <= 1024, "A tile has from 16 to 1,024 pixels each way."
pub type TileWeight = Decimal(1) where 1 <= it <= 100, "A tile weighs from 1 to 100 kg."
pub type TileWatts = Int where 10 <= it <= 2000, "A tile draws from 10 to 2,000 W."

pub data Tile {
  width_mm: TileSize,
  height_mm: TileSize,
  pixels_wide: TilePixels,
  pixels_high: TilePixels,
  kilograms: TileWeight,
  watts: TileWatts,
}

pub Tile is Json

pub fn Tile.pixels(self) -> Int { @pixels_wide * @pixels_high }
pub fn Tile.width(self) -> F64 { F64(@width_mm) / 1000.0 }
pub fn Tile.height(self) -> F64 { F64(@height_mm) / 1000.0 }

// Typical tiles to start from. They aren't any maker's.
pub table Model | label: Str | mm: (TileSize, TileSize) | pixels: (TilePixels, TilePixels)
    | kilograms: TileWeight | watts: TileWatts {
  studio   | "Studio 2.8 mm"   | (500, 500)  | (176, 176) | 9.4  | 180
  close_up | "Close-up 1.6 mm" | (500, 500)  | (320, 320) | 8.2  | 200
  tall     | "Tall 2.6 mm"     | (500, 1000) | (192, 384) | 14   | 340
  scenic   | "Scenic 5.8 mm"   | (600, 1200) | (104, 208) | 13.9 | 650
}

pub fn Model.tile(self) -> Tile {
  Tile {
    width_mm: @mm.0,
    height_mm: @mm.1,
    pixels_wide: @pixels.0,
    pixels_high: @pixels.1,
    kilograms: @kilograms,
    watts: @watts,
  }
}

pub type PortPixels = Int
  where 1000 <= it <= 10_000_000, "A port drives from 1,000 to 10,000,000 pixels."

pub type InputPixels = Int where 16 <= it <= 8192, "Use from 16 to 8,192 px."
pub type SlicesAcross = Int where 1 <= it <= 120, "Use from 1 to 120."
pub type Outlets = Int where 1 <= it <= 96, "Use from 1 to 96."
pub type Volts = Int where 100 <= it <= 277, "Use from 100 to 277 V."
pub type Amps = Int where 5 <= it <= 63, "Use from 5 to 63 A."
pub type LoadPercent = Int where 10 <= it <= 100, "Use from 10 to 100%."

pub data Specs {
  tile: Tile = Model.studio.tile(),
  port_pixels: PortPixels = 650_000,
  ports_per_processor: Outlets = 10,
  input_width: InputPixels = 3840,  // The picture that a processor's video input carries.
  input_height: InputPixels = 2160,
  least_slices_across: SlicesAcross = 1,
  volts: Volts = 230,
  amps: Amps = 16,
  load_percent: LoadPercent = 80,  // How much of a breaker's rating may be drawn all day.
  circuits_per_distro: Outlets = 12,
}

pub Specs is Json

pub fn Specs.circuit_watts(self) -> Int {
  // The limit is rounded down, so that rounding never overloads a breaker.
  claim result * 100 <= @volts * @amps * @load_percent < (result + 1) * 100

  @volts * @amps * @load_percent / 100
}

pub fn Specs.input_holds_tile(self) -> Bool {
  @tile.pixels_wide <= @input_width and @tile.pixels_high <= @input_height
}

// A port, a circuit and an input can each take at least one tile. Otherwise no wiring could keep
// the rules.
pub type Equipment = Specs
  where it.tile.pixels() <= it.port_pixels
    and it.tile.watts <= it.circuit_watts()
    and it.input_holds_tile()

// Says why these specs aren't Equipment.
pub fn Specs.shortfall(self) -> Text {
  if not @input_holds_tile() {
    tile = "{@tile.pixels_wide.with_commas()} × {@tile.pixels_high.with_commas()}"
    input = "{@input_width.with_commas()} × {@input_height.with_commas()}"
    "One tile is {tile} px, and a video input would hold only {input}."
  } else if @tile.pixels() > @port_pixels {
    "One tile has {@tile.pixels().with_commas()} pixels, and a port would drive only {@port_pixels.with_commas()}."
  } else {
    "One tile draws {@tile.watts.with_commas()} W, and a circuit would give only {@circuit_watts().with_commas()} W."
  }
}

pub table Service | label: Str | prefix: Str | unit: Str {
  data            | "Data"     | "D"         | "px"
  power           | "Power"    | "P"         | "W"
}

pub fn Service.budget(self, equipment: Equipment) -> Budget {
  match self {
    :data => Budget { per_tile: equipment.tile.pixels(), per_chain: equipment.port_pixels }
    :power => Budget { per_tile: equipment.tile.watts, per_chain: equipment.circuit_watts() }
  }
}

pub fn Service.chain_name(self, position: Int) -> Text { "{@prefix}{position + 1}" }

pub fn Service.rack(self, specs: Specs, wiring: Wiring) -> Rack {
  spec outlets = match self {
    :data => specs.ports_per_processor
    :power => specs.circuits_per_distro
  }

  claim result.feeds(wiring, outlets)
  claim are_just_enough(result.slices, wiring.chain_slices(), outlets)

  Rack(wiring, if self == :data { specs.ports_per_processor } else { specs.circuits_per_distro })
}

pub fn Service.outlet_name(self, plug: Plug) -> Text {
  match self {
    :data => "Processor {plug.box}, port {plug.outlet}"
    :power => "Distro {plug.box}, circuit {plug.outlet}"
  }
}
