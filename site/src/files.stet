// Starting a new design, and keeping one in a file. Each can be undone, so none asks first.
import browser
import icons { Icon }
import json
import uploads
import widgets/menus
import widgets/toasts
import ./downloads
import ./project
import ./rules/design { Design }
import ./rules/shapes { Shape }

// The largest design, with every chain drawn by hand, is far smaller than this.
const largest_file = 2_000_000

fn save_file() {
  Files.download(File([json.encode(project.current)], downloads.file_name("wall.json")))
}

action open_file(file: File) {
  queue if running

  text = if Files.size(file) <= largest_file { await Files.read_text(file) } else { none }
  if json.try_decode<Design>(text else "") is some(opened) {
    project.replace_with(opened)
    toasts.show("Opened “{opened.name}”.", kind: :success)
  } else {
    toasts.show("{Files.name(file)} isn't a wall that this page can build.", kind: :error)
  }
}

pub view FileButtons() {
  <menus.Menu class="ghost" aria-label="New">
    view label() {
      <Icon name={icons.file_plus}/><span class="wide-only">"New"</span>
    }
    for shape in Shape.all {
      <menus.MenuItem on.click={project.change(it => shape.apply(edit it))}>
        {shape.label}
      </menus.MenuItem>
    }
    <menus.MenuItem on.click={project.replace_with(Design.example())}>
      "The example, on its own stage"
    </menus.MenuItem>
  </menus.Menu>
  <uploads.FileButton
    class="ghost"
    aria-label="Open"
    accept=".json"
    multiple={false}
    on.files={for file in value { open_file(file) }}
  >
    <Icon name={icons.folder_open}/><span class="wide-only">"Open"</span>
  </uploads.FileButton>
  <button class="ghost" aria-label="Save" on.click={save_file()}>
    <Icon name={icons.save}/><span class="wide-only">"Save"</span>
  </button>
}
