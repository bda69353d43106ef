// Plans a curved wall of display tiles, from its shape on the stage to its rental list.
import icons { Icon }
import ./plan/board { Board }
import ./summary { Summary }

view Page() {
  <div class="app dark">
    <header class="top">
      <h1><Icon name={icons.clapperboard}/>"Curved Video Wall Builder"</h1>
    </header>
    <Summary/>
    <main class="workspace"><section class="board"><Board/></section></main>
  </div>
}
