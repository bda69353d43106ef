// Everything that has to be on the truck.
import fields
import ./brackets
import ./design { Design }
import ./equipment { Service }
import ./schedule

const ballast_block_kg = 25

pub data Item { department: Text, name: Text, needed: Int, spare: Int, total: Int }
pub Item is fields.Fields

pub fn items(design: Design) -> List<Item> {
  all = wall_items(design)
    + support_items(design)
    + cable_items(design, :data)
    + cable_items(design, :power)
  all.filter(item => item.needed > 0)
}

// Spares are rounded up, so there's at least one of anything that has them.
fn item(department: Str, name: Str, needed: Int, spare_percent: Int = 0) -> Item {
  claim result.needed == needed and result.total == needed + result.spare
  claim (result.spare - 1) * 100 < needed * spare_percent <= result.spare * 100

  spare = (needed * spare_percent).ceil_div(100)
  Item { department, name, needed, spare, total: needed + spare }
}

fn wall_items(design: Design) -> List<Item> {
  (tile, wall) = (design.equipment.tile, design.wall)
  name = "Tile, {tile.width_mm} × {tile.height_mm} mm, {tile.pixels_wide} × {tile.pixels_high} px"

  // A joint has a bracket for each row.
  hinges = wall.brackets.angles.map(angle => {
    needed = wall.joints.count(joint => joint == angle) * wall.rows
    item("Wall", "Bracket at {brackets.label(angle)}", needed, design.spare_percent)
  })

  [item("Wall", name, design.grid().size(), design.spare_percent)] + hinges
}

fn support_items(design: Design) -> List<Item> {
  towers = design.areas().feet.size
  [
    item("Support", "Base bar, {design.equipment.tile.width_mm} mm", design.wall.columns()),
    item(
      "Support",
      "Rear support, {design.height().to_fixed(2)} m tall, {design.rigging.foot_depth} m foot",
      towers,
    ),
    item(
      "Support",
      "Ballast, {ballast_block_kg} kg",
      towers * design.rigging.ballast_kg.ceil_div(ballast_block_kg),
    ),
  ]
}

fn cable_items(design: Design, service: Service) -> List<Item> {
  (specs, wiring) = (design.equipment, design.wiring(service))
  box = match service {
    :data => "Processor, {specs.ports_per_processor.with_noun("port", "ports")}"
    :power => "Distro, {specs.circuits_per_distro} × {specs.amps} A at {specs.volts} V"
  }

  rack = service.rack(specs, wiring)
  var found: List<Item> = [item(service.label, box, rack.boxes())]
  if service == :data {
    found.push(item(service.label, "Video cable", rack.boxes(), design.spare_percent))
  }

  lines = schedule.lines(design, service, wiring, rack)
  for meters in schedule.stock_lengths {
    needed = lines.count(line => line.feed_meters == meters)
    found.push(
      item(service.label, "{service.label} feed, {meters} m", needed, design.spare_percent)
    )
  }

  found.push(
    item(
      service.label,
      "{service.label} jumper, tile to tile",
      wiring.jumpers(),
      design.spare_percent,
    )
  )
  found
}
