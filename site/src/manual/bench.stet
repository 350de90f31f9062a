// The workshop's leaflet.
import /site/src/session
import ./calls { CallButtons, Calling, NextBarButton }
import ./choices { Choices, Restarts }
import ./leaflet { HoldControls, Holding, Sheet }

pub view Bench() {
  <Choices/>
  <Sheet>
    view body() {
      if session.way == :bar_by_bar { <Calling/> } else { <Holding/> }
    }
    view controls() {
      if session.way == :bar_by_bar {
        <CallButtons/>
      } else if session.verdict is none {
        <HoldControls/>
      }
      <div class="actions">
        <Restarts/>
        if session.way == :bar_by_bar { <NextBarButton/> }
      </div>
    }
  </Sheet>
}
