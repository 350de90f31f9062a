// The workshop's leaflet.
import /site/src/session
import ./leaflet { HoldControls, Holding, Sheet }

pub view Bench() {
  <Sheet>
    view body() { <Holding/> }
    view controls() {
      if session.verdict is none { <HoldControls/> }
    }
  </Sheet>
}
