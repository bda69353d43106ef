// The tab where the wall is shaped and placed.
import ./board { Board }
import ./checks { Checks }
import ./settings { BracketSettings, SupportSettings, TileSettings, WallSettings }

pub view PlanTab() {
  <section class="board"><Board/></section>
  <aside class="panel">
    <Checks/>
    <WallSettings/>
    <TileSettings/>
    <BracketSettings/>
    <SupportSettings/>
  </aside>
}
