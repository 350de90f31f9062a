// You Can Let Go Now: hold a wobbly frame while bars are added, and let go as soon as it's rigid.
import widgets/dialog
import widgets/toasts
import ./keeping/best_score
import ./keeping/keepsakes
import ./keeping/kept_evening
import ./manual/bench { Bench }
import ./manual/calls { call_by_key }
import ./manual/doors { BackButton, PracticeButton }
import ./manual/hold_button { let_go_by_key, take_hold_by_key }
import ./manual/leaflet { Leaflet }
import ./manual/masthead { Masthead }
import ./manual/progress { Progress }
import ./manual/receipt { Receipt }
import ./manual/start_over { StartOver }
import ./scene/epilogue { Epilogue }
import ./scene/stage { Stage }
import ./session

// Nothing here calls these. Their tasks start with the page.
import ./visit/counting
import ./visit/falling_behind
import ./visit/opening

// The evening is kept only as the page opens and by play, which keeps nothing in the workshop.
claim never uses kept_evening.store except [
  session.keep_or_catch_up,
  opening.opening_game,
  kept_evening.settle_with_backup,
]

// The best score follows the evening alone, and its own backup.
claim never uses best_score.count except [counting.count_if_complete]
claim never uses keepsakes.raise_best_score except [best_score.count, best_score.settle_with_backup]

view Page() {
  <main
    class="game light"
    class.workshop={session.is_practicing}
    on.keydown={hear_key(event)}
    on.keyup={let_go_by_key(event)}
  >
    <Masthead/>
    if session.is_open {
      <Rooms/>
      <dialog.ConfirmDialog/>
    }
    <toasts.ToastList/>
  </main>
}

view Rooms() {
  if session.is_practicing {
    <Stage/>
    <div class="paper"><Bench/></div>
    <div class="on-wall"><strong class="sign">"Workshop"</strong><BackButton/></div>
  } else if session.is_over {
    <Epilogue evening={session.evening}/>
    <div class="paper"><Receipt evening={session.evening}/></div>
  } else {
    <Stage/>
    <div class="paper"><Progress/><Leaflet/></div>
    <div class="on-wall by-lamp"><StartOver/><PracticeButton/></div>
  }
}

fn hear_key(event: KeyEvent) {
  if session.way == :bar_by_bar {
    call_by_key(event)
  } else if event.key == " " {
    hear_space(event)
  }

  // An Enter that's still down from "Back to the evening" mustn't go on to press "Next piece".
  if event.key == "Enter" and event.repeat { event.prevent_default() }
}

// After the verdict, Space presses buttons as it usually does. One that's still down from grabbing
// at the frame mustn't, or its repeats would press "Next piece" as soon as that appeared.
fn hear_space(event: KeyEvent) {
  if session.verdict is none {
    take_hold_by_key(event)
  } else if event.repeat {
    event.prevent_default()
  }
}
