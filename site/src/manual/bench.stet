// The workshop's leaflet.
import /site/src/session
import ./choices { Choices, Restarts }
import ./leaflet { HoldControls, Holding, Sheet }

pub view Bench() {
  <Choices/>
  <Sheet>
    view body() { <Holding/> }
    view controls() {
      if session.verdict is none { <HoldControls/> }
      <div class="actions"><Restarts/></div>
    }
  </Sheet>
}
