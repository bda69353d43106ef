// The design that's open, which is saved in the browser.
import storage
import ./rules/clearance
import ./rules/design { Design }

live store = storage.slot("design", Design.example())

pub live current = @store.value
pub live footprint = @current.footprint()
pub live areas = clearance.areas(@footprint, @current.rigging)
pub live problems = clearance.problems(@areas, @current.height(), @current.rigging, @current.stage)
