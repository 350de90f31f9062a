// The workshop's leaflet.
import /site/src/session
import ./calls { CallButtons, Calling, NextBarButton }
import ./choices { Choices, Restarts }
import ./leaflet { HoldControls, Holding, Sheet }

pub view Bench() {
  <Choices/>
  <Sheet>
    view body() {
      if session.way == :bar_by_bar { <Calling/> } else { <Holding/> }
    }
    view controls() {
      if session.way == :bar_by_bar {
        <CallButtons/>
      } else if session.verdict is none {
        <HoldControls/>
      }
      <div class="actions">
        <Restarts/>
        if session.way == :bar_by_bar {
          if session.is_round_over { <Gap/> } else { <NextBarButton/> }
        }
      </div>
    }
  </Sheet>
}

// It keeps Next bar's place, since a player who didn't expect the round to end will tap there
// again. It can take the focus, or a phone would give a tap near its edge to the button beside it.
view Gap() { <span tabindex="-1"></span> }
