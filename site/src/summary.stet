// The design's name and its main figures, which show above every tab.
import ./project

pub view Summary() {
  live design = project.current
  live tile = @design.equipment.tile
  live grid = @design.grid()

  <div class="summary">
    <input
      aria-label="Name"
      value={@design.name}
      on.change={project.change(it => it.name = copy value)}
    />
    <dl>
      <Figure label="Wall">
        "{@design.length().to_fixed(2)} × {@design.height().to_fixed(2)} m"
      </Figure>
      <Figure label="Tiles">"{@grid.columns} × {@grid.rows} = {@grid.size().with_commas()}"</Figure>
      <Figure label="Bend">"{@design.wall.total_bend().to_fixed(1)}°"</Figure>
      <Figure label="Opening">"{project.footprint.opening().to_fixed(2)} m"</Figure>
      <Figure label="Pixels">
        "{(@grid.columns * @tile.pixels_wide).with_commas()} × {(@grid.rows * @tile.pixels_high).with_commas()}"
      </Figure>
      <Figure label="Tile weight">
        "{(@tile.kilograms.units * @grid.size()).ceil_div(10).with_commas()} kg"
      </Figure>
      <Figure label="Peak power">
        "{(F64((@tile.watts * @grid.size()).ceil_div(100)) / 10.0).to_fixed(1)} kW"
      </Figure>
    </dl>
  </div>
}

view Figure(label: Str, children: view()) {
  <div><dt>{label}</dt><dd>children()</dd></div>
}
