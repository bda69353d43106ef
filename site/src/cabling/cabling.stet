// The tab for one kind of cable, which is data or power.
import icons { Icon }
import ../outputs/paperwork { TakeAway }
import ../panel { Group }
import ../project
import ../rules/equipment { Service }
import ../rules/grid { Cell }
import ../rules/schedule
import ../rules/wiring { Wiring }
import ./chain_table { ChainTable, save_schedule }
import ./elevation { Elevation }
import ./limits { CircuitLimits, InputLimits, PatternChoice, PortLimits }
import ./pen
import ./sheet { Sheet }

var is_from_behind = false

pub view CablingTab(service: Service) {
  // A chain is known by one of its tiles, since its number changes whenever the wall is rewired.
  var chosen_tile: Cell? = none

  live wired = project.current.wiring(service)
  live rack = service.rack(project.current.equipment, @wired)
  live lines = schedule.lines(project.current, service, @wired, @rack)
  live layout = Sheet(@wired.grid(), project.current.equipment.tile, @is_from_behind)
  live marked_tile: Cell? = if pen.is_on { pen.cells?.first() } else { @chosen_tile }
  live chosen = if @marked_tile is some(cell) { @wired.chain_of(cell) } else { none }

  fn choose(cell: Cell) {
    pen.turn(false)
    @chosen_tile = if @wired.chain_of(cell) == @chosen { none } else { cell }
  }

  fn release(position: Int) {
    cells = copy @wired.chains[position]
    project.change(it => it.routing(service).release(cells))
  }

  <section class="board">
    <Tools service={service} most_tiles={@wired.budget.most_tiles()}/>
    <Elevation
      service={service}
      wiring={@wired}
      layout={@layout}
      chosen={@chosen}
      on.choose={choose(value)}
    />
    <ChainTable
      service={service}
      lines={@lines}
      limit={@wired.budget.per_chain}
      chosen={@chosen}
      on.choose={choose(@wired.chains[value][0])}
      on.release={release(value)}
    />
  </section>
  <aside class="panel">
    <Totals service={service} wired={@wired} boxes={@rack.boxes()}/>
    <PatternChoice service={service}/>
    if service == :data { <PortLimits/><InputLimits/> } else { <CircuitLimits/> }
    <TakeAway on.download={save_schedule(service, @wired, @lines)}/>
  </aside>
}

view Tools(service: Service, most_tiles: Int) {
  <div class="tools">
    <div class="segmented" role="group" aria-label="Tool">
      <button aria-pressed={not pen.is_on} on.click={pen.turn(false)}>
        <Icon name={icons.mouse_pointer_2}/>"Inspect"
      </button>
      <button aria-pressed={pen.is_on} on.click={pen.turn(true)}>
        <Icon name={icons.cable}/>"Draw a chain"
      </button>
    </div>
    <p id="hint" class="muted" role="status">
      {hint(pen.is_on, service == :data and pen.is_at_seam, pen.cells?.size, most_tiles)}
    </p>
    <label>
      <input type="checkbox" role="switch" checked={edit @is_from_behind}/>"Seen from behind"
    </label>
  </div>
}

fn hint(is_drawing: Bool, is_at_seam: Bool, drawn: Int?, most_tiles: Int) -> Text {
  if not is_drawing { return "Click a chain to pick it out." }
  if is_at_seam { return "A data chain can't cross a seam between slices." }

  tiles = drawn else return "Drag through the tiles, or use the arrows, with Enter at each end."
  limit = most_tiles.with_noun("tile", "tiles")
  if tiles == most_tiles {
    "That's all that one chain can carry: {limit}."
  } else {
    "{tiles} of at most {limit}."
  }
}

view Totals(service: Service, wired: Wiring, boxes: Int) {
  live budget = wired.budget
  live (outlet, box) = if service == :data { ("port", "processor") } else { ("circuit", "distro") }

  <Group title="{wired.chains.size.with_noun("chain", "chains")} on {boxes.with_noun(@box, "{@box}s")}">
    <p id="budget">
      "A {@outlet} carries {@budget.per_chain.with_commas()} {service.unit}, and a tile takes {@budget.per_tile.with_commas()} {service.unit}. "
      "So a chain has at most {@budget.most_tiles().with_noun("tile", "tiles")}."
    </p>
  </Group>
}
