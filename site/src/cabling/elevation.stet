// The wall laid flat, with each chain's cable snaking through its tiles.
import ../colors { chain_hue }
import ../rules/equipment { Service }
import ../rules/geometry { Point }
import ../rules/grid { Cell, row_letter }
import ../rules/slicing { Slice, slice_name }
import ../rules/wiring { Wiring }
import ./pen
import ./sheet { Sheet, margin, tile_width }

pub view Elevation(service: Service, wiring: Wiring, layout: Sheet, chosen: Int?, on.choose: Cell) {
  var last_keyed = Cell { column: 0, row: 0 }

  // The keyboard's place, which stays in the wall if that shrinks.
  live cursor = layout.beside(@last_keyed, 0.0, 0.0)
  live title =
    "{service.label} chains, seen from {if layout.is_from_behind { "behind" } else { "the front" }}"

  live strips = layout.strips()
  live widest = @strips.map(strip => strip.width()).max() else layout.width()

  fn cell_under(event: PointerEvent) -> Cell {
    layout.cell_at(Point { x: event.x, y: event.y } * (layout.width() / event.width))
  }

  fn step(across: F64, up: F64) {
    @last_keyed = layout.beside(@cursor, across, up)
    pen.move(@last_keyed, :keys)
    Window.scroll_into_view("tile-cursor")
  }

  fn press_key(event: KeyEvent) {
    if event.ctrl or event.meta or event.alt { return }
    match event.key {
      "ArrowLeft" => step(-1.0, 0.0)
      "ArrowRight" => step(1.0, 0.0)
      "ArrowUp" => step(0.0, 1.0)
      "ArrowDown" => step(0.0, -1.0)
      "Enter" => if pen.is_on { pen.press_enter(service, @cursor) } else { on.choose(@cursor) }
      else => return
    }

    event.prevent_default()
  }

  // A long wall scrolls before its tiles get too small to read, and a tall one is kept in view.
  <div class="elevation">
    <svg
      viewBox="0 0 {layout.width()} {layout.height()}"
      tabindex="0"
      role="application"
      aria-label={@title}
      style.min-width="{layout.width() * 0.45}px"
      style.max-width="{layout.width() * min(1.4, 380.0 / layout.height())}px"
      class.drawing={pen.is_on}
      class.draggable={pen.is_on}
      on.keydown={press_key(event)}
      on.blur={pen.finish(:keys, :keep)}
      on.pointerdown={pen.press(service, cell_under(event), event)}
      on.pointermove={pen.move(cell_under(event), :pointer(event.id))}
      on.pointerup={
        if pen.is_on { pen.finish(:pointer(event.id), :keep) } else { on.choose(cell_under(event)) }
      }
      on.pointercancel={pen.finish(:pointer(event.id), :abandon)}
    >
      <Rulers layout={layout}/>
      <Cables service={service} wiring={wiring} layout={layout} chosen={chosen}/>
      if service == :data { <Slices slices={wiring.slicing.slices} layout={layout}/> }
      <rect
        id="tile-cursor"
        x={layout.center(@cursor).x - tile_width / 2.0}
        y={layout.center(@cursor).y - layout.tile_height / 2.0}
        width={tile_width}
        height={layout.tile_height}
      />
    </svg>
    <p class="paper-only">{@title}</p>
  </div>
  if @strips.size > 1 {
    <div class="strips">
      for position, strip in @strips key position {
        <figure style.width="{100.0 * strip.width() / @widest}%">
          <Strip service={service} wiring={wiring} layout={strip} chosen={chosen}/>
          <figcaption>"{@title}, strip {position + 1} of {@strips.size}"</figcaption>
        </figure>
      }
    </div>
  }
}

// Some of a wide wall's columns, for paper. A cable that goes on to another strip runs off the
// edge.
view Strip(service: Service, wiring: Wiring, layout: Sheet, chosen: Int?) {
  live (width, height) = (layout.width() - margin, layout.height())

  <svg viewBox="0 0 {layout.width()} {@height}">
    <Rulers layout={layout}/>
    <svg
      x={margin}
      y={-margin}
      width={@width}
      height={@height + margin}
      viewBox="{margin} {-margin} {@width} {@height + margin}"
    >
      <Cables service={service} wiring={wiring} layout={layout} chosen={chosen}/>
    </svg>
    if service == :data { <Slices slices={wiring.slicing.slices} layout={layout}/> }
  </svg>
}

view Cables(service: Service, wiring: Wiring, layout: Sheet, chosen: Int?) {
  for position, chain in wiring.chains
      if chain.any(cell => layout.shown.has(cell.column))
      key position {
    <Cable
      name={service.chain_name(position)}
      cells={chain}
      layout={layout}
      class.dimmed={chosen is some(other) and other != position}
      style.color="hsl({chain_hue(position)} 75% 68%)"
    />
  }
}

view Rulers(layout: Sheet) {
  <g class="rulers">
    for column in layout.shown.start..layout.shown.end {
      <text x={layout.column_x(column)} y={layout.height() - margin / 2.0}>"{column + 1}"</text>
    }
    for row in 0..layout.grid.rows {
      <text x={margin / 2.0} y={layout.row_y(row)}>{row_letter(row)}</text>
    }
  </g>
}

// Each slice draws the seams at its left and its top.
view Slices(slices: [Slice], layout: Sheet) {
  <g class="seams">
    for position, slice in slices key position {
      (from, to) = layout.corners(layout.part_of(slice) else continue)
      left = if layout.is_from_behind { slice.columns.end } else { slice.columns.start }
      if layout.has_edge(left) {
        <line x1={from.x} y1={from.y} x2={from.x} y2={to.y}/>
      }
      if slice.rows.end < layout.grid.rows {
        <line x1={from.x} y1={from.y} x2={to.x} y2={from.y}/>
      }
    }
  </g>
  for position, slice in slices key position {
    (at, name) = (layout.name_spot(layout.part_of(slice) else continue), slice_name(position))
    <g class="slice-name">
      <rect x={at.x - 17.0} y={at.y - 9.0} width="34" height="18" rx="3"/>
      <text x={at.x} y={at.y} style.font-size="{min(17, 54 / name.size)}px">{name}</text>
    </g>
  }
}

// The badge is where the feed comes in, and the dot is where the chain ends.
view Cable(name: Str, cells: [Cell], layout: Sheet, ...g) {
  first = layout.center(cells.first() else return)
  last = layout.center(cells[cells.size - 1])
  <g ... class="chain" data-name={name}>
    <path d={layout.tiles(cells)}/>
    <polyline points={layout.cable(cells)}/>
    <circle cx={last.x} cy={last.y} r="6"/>
    <rect x={first.x - 19.0} y={first.y - 12.0} width="38" height="24" rx="6"/>
    <text x={first.x} y={first.y} class.long={name.size > 3}>{name}</text>
  </g>
}
