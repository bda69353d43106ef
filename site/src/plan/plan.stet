// The tab where the wall is shaped and placed.
import ../camera/viewfinder { Viewfinder }
import ./board { Board }
import ./checks { Checks }
import ./joints { Joints }
import ./room { StageSettings }
import ./settings { BracketSettings, ShotSettings, SupportSettings, TileSettings, WallSettings }
import ./tools { Tools }

pub view PlanTab() {
  <section class="board"><Tools/><Board/><Joints/></section>
  <aside class="panel">
    <Viewfinder/>
    <Checks/>
    <WallSettings/>
    <TileSettings/>
    <BracketSettings/>
    <SupportSettings/>
    <StageSettings/>
    <ShotSettings/>
  </aside>
}
