// The tab where the wall is shaped and placed.
import ../camera/viewfinder { Viewfinder }
import ./board { Board }
import ./checks { Checks }
import ./joints { Joints }
import ./room { StageSettings }
import ./settings { BracketSettings, SupportSettings, TileSettings, WallSettings }

pub view PlanTab() {
  <section class="board"><Board/><Joints/></section>
  <aside class="panel">
    <Viewfinder/>
    <Checks/>
    <WallSettings/>
    <TileSettings/>
    <BracketSettings/>
    <SupportSettings/>
    <StageSettings/>
  </aside>
}
