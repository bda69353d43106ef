// Plans a curved wall of display tiles, from its shape on the stage to its rental list.
import icons { Icon }
import site
import widgets/shortcuts { Command }
import widgets/tabs
import widgets/toasts
import widgets/tooltips
import ./cabling/cabling { CablingTab }
import ./files { FileButtons, UnreadableWarning }
import ./outputs/floor_marks { MarksTab }
import ./outputs/pixels { PixelsTab }
import ./outputs/rental_list { RentalTab }
import ./plan/plan { PlanTab }
import ./project
import ./summary { Summary }
import ./typing

// The built page works from any folder.
const config = site.Config { base: "./" }

table Tab | label: Str {
  plan    | "Plan"
  data    | "Data"
  power   | "Power"
  marks   | "Floor marks"
  pixels  | "Pixel map"
  rental  | "Rental list"
}

var shown = Tab.plan

fn switch_to(next: Tab) {
  // A drag's own element is about to go, and would never hear the drag end.
  project.abandon_gesture()
  @shown = next
}

type Shortcut = undo | redo | abandon_drag

const history_commands: List<Command<Shortcut>> = [
  Command { id: Shortcut.undo, label: "Undo", keys: "mod+z" },
  Command { id: Shortcut.redo, label: "Redo", keys: "mod+shift+z" },
]

live commands = if project.is_mid_gesture {
  history_commands
    + [Command { id: Shortcut.abandon_drag, label: "Abandon the drag", keys: "escape" }]
} else {
  history_commands
}

fn run(shortcut: Shortcut) {
  match shortcut {
    :undo => if typing.is_under_way() { typing.take_back() } else { project.undo_step() }
    :redo => if not typing.is_under_way() { project.redo_step() }
    :abandon_drag => project.abandon_gesture()
  }
}

view Page() {
  var listener = shortcuts.Listener()

  // The listener would leave Ctrl+Z to the browser in a field.
  fn press_key(event: KeyEvent) {
    if @listener.press(KeyEvent { ..event, in_text_field: false }, @commands) is some(id) {
      run(id)
    }
  }

  <div class="app dark" on.keydown={press_key(event)}>
    <header class="top">
      <h1><Icon name={icons.clapperboard}/>"Curved Video Wall Builder"</h1>
      <tabs.Tabs
        id="views"
        aria-label="Views"
        items={Tab.all}
        selected={@shown}
        on.select={switch_to(value)}
      >
        view label(item) { {item.label} }
      </tabs.Tabs>
      <div class="actions"><FileButtons/><HistoryButtons/></div>
    </header>
    if project.is_unreadable { <UnreadableWarning/> }
    <Summary/>
    <main>
      <tabs.Panel id="views" class="workspace">
        match @shown {
          :plan => <PlanTab/>
          :data => <CablingTab service={:data}/>
          :power => <CablingTab service={:power}/>
          :marks => <MarksTab/>
          :pixels => <PixelsTab/>
          :rental => <RentalTab/>
        }
      </tabs.Panel>
    </main>
    <toasts.ToastList/>
    <tooltips.Tooltips/>
  </div>
}

view HistoryButtons() {
  <button
    class="ghost icon"
    aria-label="Undo"
    data-tip="Undo"
    disabled={not project.can_undo}
    on.click={project.undo_step()}
  >
    <Icon name={icons.undo_2}/>
  </button>
  <button
    class="ghost icon"
    aria-label="Redo"
    data-tip="Redo"
    disabled={not project.can_redo}
    on.click={project.redo_step()}
  >
    <Icon name={icons.redo_2}/>
  </button>
}
