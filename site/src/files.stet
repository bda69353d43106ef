// Starting a new design, and keeping one in a file. Whatever that replaces is kept, so nothing asks
// first.
import browser
import icons { Icon }
import json
import storage
import uploads
import widgets/menus
import widgets/toasts
import ./downloads
import ./project
import ./rules/design { Design }
import ./rules/reading
import ./rules/shapes { Shape }
import ./rules/shelf { Shelf }

// The largest design, with every chain drawn by hand, is far smaller than this.
const largest_file = 2_000_000

live replaced = storage.slot("shelf", Shelf(), shows_notice: false)

fn save_file() {
  Files.download(File([json.encode(project.current)], downloads.file_name("wall.json")))
}

// Every Open and New comes through here.
fn replace_design(make_change: fn(edit Design)) {
  project.catch_up()
  before = copy project.current
  var next = copy before
  make_change(edit next)
  if next == before { return }
  @replaced.change(it => it.keep(before))
  if @replaced.has_failed {
    save_file()
    toasts.show(
      "This browser couldn't keep “{before.name}”, so it's been saved as a file.",
      kind: :warning,
    )
  }

  project.replace_with(next)
}

fn open(design: Design) {
  replace_design(it => it = copy design)
  toasts.show("Opened “{design.name}”.", kind: :success)
}

action open_file(file: File) {
  queue if running

  text = if Files.size(file) <= largest_file { await Files.read_text(file) } else { none }
  opened = reading.from_file(text else "") catch refusal {
    why = match refusal {
      :not_a_wall => "isn't a wall that this page can build."
      :unknown_setting(name) => "has a setting that this page doesn't know: “{name}”."
      :small_input(specs) => "isn't a wall that this page can build. {specs.shortfall()}"
    }

    return toasts.show("{Files.name(file)} {why}", kind: :error)
  }

  open(opened)
}

pub view FileButtons() {
  <menus.Menu class="ghost" aria-label="New">
    view label() {
      <Icon name={icons.file_plus}/><span class="wide-only">"New"</span>
    }
    for shape in Shape.all {
      <menus.MenuItem on.click={replace_design(it => shape.apply(edit it))}>
        {shape.label}
      </menus.MenuItem>
    }
    <menus.MenuItem on.click={replace_design(it => it = Design.example())}>
      "The example, on its own stage"
    </menus.MenuItem>
    <ReplacedDesigns/>
  </menus.Menu>
  <uploads.FileButton
    class="ghost"
    aria-label="Open"
    accept=".json"
    multiple={false}
    on.files={for file in value { open_file(file) }}
  >
    <Icon name={icons.folder_open}/><span class="wide-only">"Open"</span>
  </uploads.FileButton>
  <button class="ghost" aria-label="Save" on.click={save_file()}>
    <Icon name={icons.save}/><span class="wide-only">"Save"</span>
  </button>
}

view ReplacedDesigns() {
  if not @replaced.value.designs.is_empty() {
    <div class="replaced" role="group" aria-labelledby="replaced-title">
      <small id="replaced-title">"Bring back"</small>
      for position, design in @replaced.value.designs key position {
        <menus.MenuItem on.click={open(design)}>
          <span>{design.name}</span>
          <small>" {design.wall.columns()} × {design.wall.rows}"</small>
        </menus.MenuItem>
      }
    </div>
  }
}

pub view UnreadableWarning() {
  fn save_text() {
    if project.saved_text() is some(text) { Files.download(File([text], "unreadable wall.json")) }
  }

  <div class="alert warning row" role="alert">
    <span>"The wall that was saved in this browser can't be read, so this is the example."</span>
    <button class="small" on.click={save_text()}>"Save its text as a file"</button>
  </div>
}
