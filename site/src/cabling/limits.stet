// The settings that decide how the chains are cut.
import widgets/toasts
import ../panel { Field, Group }
import ../project { change, change_equipment }
import ../rules/equipment { Service }
import ../rules/seams
import ../rules/snake { Pattern }

table hint(pattern: Pattern, service: Service) -> Str {
  :columns | _      => "Snakes up and down, and only starts a column that it can finish."
  :rows    | _      => "Snakes from side to side, and only starts a row that it can finish."
  :packed  | :data  => "Runs one snake through each slice, and cuts it into even lengths."
  :packed  | :power => "Runs one snake through the wall, and cuts it into even lengths."
}

pub view PatternChoice(service: Service) {
  <Group title="Pattern">
    for pattern in Pattern.all {
      <label class="choice">
        <input
          type="radio"
          name="pattern"
          aria-label={pattern.label}
          checked={project.current.routing(service).pattern == pattern}
          on.change={change(it => it.routing(service).pattern = pattern)}
        />
        <span>{pattern.label}<small>{hint(pattern, service)}</small></span>
      </label>
    }
    if not project.current.routing(service).drawn.is_empty() {
      <div class="row">
        <small>"Chains that you drew stay put."</small>
        <button class="small end" on.click={change(it => it.routing(service).drawn.clear())}>
          "Release all"
        </button>
      </div>
    }
  </Group>
}

pub view PortLimits() {
  live specs = project.current.equipment

  <Group title="Processors">
    <div class="fields">
      <Field label="Pixels per port">
        <input
          value={@specs.port_pixels}
          on.change={change_equipment(it => it.port_pixels = value)}
        />
      </Field>
      <Field label="Ports on each">
        <input
          value={@specs.ports_per_processor}
          on.change={change_equipment(it => it.ports_per_processor = value)}
        />
      </Field>
    </div>
    <small>
      "A gigabit port drives about 650,000 pixels at 8 bits and 60 Hz, and fewer at a higher depth or rate."
    </small>
  </Group>
}

pub view InputLimits() {
  live specs = project.current.equipment
  live extra = project.current.slicing(:data).extra_seams(project.current.seams)

  <Group title="Video inputs">
    <div class="fields">
      <Field label="Input width" unit="px">
        <input
          value={@specs.input_width}
          on.change={change_equipment(it => it.input_width = value)}
        />
      </Field>
      <Field label="Input height" unit="px">
        <input
          value={@specs.input_height}
          on.change={change_equipment(it => it.input_height = value)}
        />
      </Field>
      <Field label="Slices across, at least">
        <input
          value={@specs.least_slices_across}
          on.change={change_equipment(it => it.least_slices_across = value)}
        />
      </Field>
      <Field label="Seams after columns">
        <input value={seams.to_text(project.current.seams)} on.change={use_typed_seams(value)}/>
      </Field>
    </div>
    if not @extra.is_empty() {
      <p id="extra-seams" class="alert warning" role="status">
        "Your seams leave a part that's too wide for an input, so the wall is also cut after "
        "{if @extra.size == 1 { "column" } else { "columns" }} {seams.to_text(@extra)}."
      </p>
    }
    <small>
      "The wall is cut into slices that fit an input, and each processor takes one. "
      "Seams that you type, such as 10, 25, take the place of “Slices across”."
    </small>
  </Group>
}

fn use_typed_seams(text: Str) {
  columns = project.current.wall.columns()
  typed =
    seams.from_text(text, columns) else return toasts.show(seams.refusal(columns), kind: :error)
  change(it => it.seams = copy typed)
}

pub view CircuitLimits() {
  live specs = project.current.equipment

  <Group title="Circuits">
    <div class="fields">
      <Field label="Supply" unit="V">
        <input value={@specs.volts} on.change={change_equipment(it => it.volts = value)}/>
      </Field>
      <Field label="Breaker" unit="A">
        <input value={@specs.amps} on.change={change_equipment(it => it.amps = value)}/>
      </Field>
      <Field label="Load up to" unit="%">
        <input
          value={@specs.load_percent}
          on.change={change_equipment(it => it.load_percent = value)}
        />
      </Field>
      <Field label="Circuits per distro">
        <input
          value={@specs.circuits_per_distro}
          on.change={change_equipment(it => it.circuits_per_distro = value)}
        />
      </Field>
    </div>
    <small>
      "Loads use each tile's peak draw. Lower the share to allow for inrush or the connectors' rating."
    </small>
  </Group>
}
