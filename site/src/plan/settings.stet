// The plan's settings: the wall's size, its tiles and brackets, its supports, and the shot.
import widgets/toasts
import ../panel { Field, Folded, Group }
import ../project { change, change_equipment }
import ../rules/brackets { Brackets, Kit, max_stops }
import ../rules/equipment { Model }
import ../rules/footprint { Pose }
import ../rules/geometry { Point }
import ../rules/stage { meters, to_offset }

type FineDegrees = Decimal(2)
type Turn = FineDegrees where -360 <= it <= 360, "Use from −360 to 360°."

pub view WallSettings() {
  live design = project.current
  live pose = @design.pose
  live turn: Turn =
    FineDegrees.units((@pose.heading * 100.0).round().to_int_clamped(-18_000, 18_000))

  fn place(point: Point, degrees: F64) { change(it => it.pose = Pose.at(point, degrees)) }

  <Group title="Wall">
    <div class="fields">
      <Field label="Columns">
        <input value={@design.wall.columns()} on.change={change(it => it.set_columns(value))}/>
      </Field>
      <Field label="Rows">
        <input value={@design.wall.rows} on.change={change(it => it.set_rows(value))}/>
      </Field>
    </div>
    <div class="fields three">
      <Field label="Middle across" unit="m">
        <input
          value={to_offset(@pose.x)}
          on.change={place(Point { x: meters(value), y: @pose.y }, @pose.heading)}
        />
      </Field>
      <Field label="Middle back" unit="m">
        <input
          value={to_offset(@pose.y)}
          on.change={place(Point { x: @pose.x, y: meters(value) }, @pose.heading)}
        />
      </Field>
      <Field label="Turned" unit="°">
        <input value={@turn} on.change={place(@pose.point(), F64(value.units) / 100.0)}/>
      </Field>
    </div>
  </Group>
}

pub view TileSettings() {
  live tile = project.current.equipment.tile
  live model = Model.all.first_where(model => model.tile() == @tile)

  fn choose(chosen: Model?) {
    if chosen is some(model) { change_equipment(it => it.tile = model.tile()) }
  }

  <Folded title="Tiles" gist={@model?.label else "Custom"}>
    <select aria-label="Tile model" value={@model} on.change={choose(value)}>
      if @model is none { <option value="">"Custom"</option> }
      for model in Model.all { <option value={model.name}>{model.label}</option> }
    </select>
    <div class="fields">
      <Field label="Tile width" unit="mm">
        <input value={@tile.width_mm} on.change={change_equipment(it => it.tile.width_mm = value)}/>
      </Field>
      <Field label="Tile height" unit="mm">
        <input
          value={@tile.height_mm}
          on.change={change_equipment(it => it.tile.height_mm = value)}
        />
      </Field>
      <Field label="Pixels across">
        <input
          value={@tile.pixels_wide}
          on.change={change_equipment(it => it.tile.pixels_wide = value)}
        />
      </Field>
      <Field label="Pixels down">
        <input
          value={@tile.pixels_high}
          on.change={change_equipment(it => it.tile.pixels_high = value)}
        />
      </Field>
      <Field label="Weight" unit="kg">
        <input
          value={@tile.kilograms}
          on.change={change_equipment(it => it.tile.kilograms = value)}
        />
      </Field>
      <Field label="Peak draw" unit="W">
        <input value={@tile.watts} on.change={change_equipment(it => it.tile.watts = value)}/>
      </Field>
    </div>
  </Folded>
}

pub view BracketSettings() {
  live offered = project.current.wall.brackets
  live kit = Kit.all.first_where(kit => kit.brackets() == @offered)

  fn choose(chosen: Kit?) {
    if chosen is some(kit) { use_brackets(kit.brackets()) }
  }

  <Folded title="Brackets" gist={@kit?.label else "Custom"}>
    <select aria-label="Bracket kit" value={@kit} on.change={choose(value)}>
      if @kit is none { <option value="">"Custom"</option> }
      for kit in Kit.all { <option value={kit.name}>{kit.label}</option> }
    </select>
    <label>
      "Angles they offer"
      <input
        aria-label="Angles they offer"
        value={@offered.list()}
        on.change={use_typed_angles(value)}
      />
      <small>"In degrees. Positive is concave, and wraps round the actors."</small>
    </label>
  </Folded>
}

fn use_typed_angles(text: Str) {
  if Brackets.read(text) is some(typed) { return use_brackets(typed) }
  toasts.show("List up to {max_stops} angles from −45 to 45, such as 0, 2.5, 5.", kind: :error)
}

fn use_brackets(chosen: Brackets) {
  before = copy project.current.wall
  change(it => it.set_brackets(chosen))
  var moved = 0
  for joint, angle in project.current.wall.joints {
    if angle != before.joints[joint] { moved += 1 }
  }

  if moved == 0 { return }
  var message = "{moved.with_noun("joint", "joints")} moved to suit these brackets."
  (old_total, total) = (before.total_bend(), project.current.wall.total_bend())
  if total != old_total {
    message.add(" The total bend was {old_total}°, and is now {total}°.")
  }

  toasts.show(message)
}

pub view SupportSettings() {
  live rigging = project.current.rigging

  <Folded title="Supports" gist="{project.areas.feet.size} with {@rigging.foot_depth} m feet">
    <div class="fields">
      <Field label="At least every" unit="columns">
        <input value={@rigging.spacing} on.change={change(it => it.rigging.spacing = value)}/>
      </Field>
      <Field label="Foot depth" unit="m">
        <input value={@rigging.foot_depth} on.change={change(it => it.rigging.foot_depth = value)}/>
      </Field>
      <Field label="Walkway behind" unit="m">
        <input value={@rigging.walkway} on.change={change(it => it.rigging.walkway = value)}/>
      </Field>
      <Field label="Ballast on each" unit="kg">
        <input value={@rigging.ballast_kg} on.change={change(it => it.rigging.ballast_kg = value)}/>
      </Field>
    </div>
    <small>
      "Take these from the maker's chart. This page checks for room, and not for strength."
    </small>
  </Folded>
}

pub view ShotSettings() {
  live shot = project.current.shot

  <Folded title="Camera and actor" gist="{@shot.actor_depth().to_fixed(2)} m apart">
    <div class="fields">
      <Field label="Camera across" unit="m">
        <input value={@shot.camera.x} on.change={change(it => it.shot.camera.x = value)}/>
      </Field>
      <Field label="Camera back" unit="m">
        <input value={@shot.camera.y} on.change={change(it => it.shot.camera.y = value)}/>
      </Field>
      <Field label="Actor across" unit="m">
        <input value={@shot.actor.x} on.change={change(it => it.shot.actor.x = value)}/>
      </Field>
      <Field label="Actor back" unit="m">
        <input value={@shot.actor.y} on.change={change(it => it.shot.actor.y = value)}/>
      </Field>
    </div>
  </Folded>
}
