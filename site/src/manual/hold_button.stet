// The one control that the game is played with.
import browser
import icons { Icon }
import /site/src/game/turn { Phase }
import /site/src/session

table label(phase: Phase) -> Str {
  :ready      => "Press and hold"
  :holding(_) => "Let go when it's rigid"
  :paused     => "Hold to carry on"
  :released   => "Hands off"
}

// Having a pointermove handler also makes the button follow a pointer that slides off it.
pub view HoldButton() {
  <button
    id="hold"
    class="hold"
    class.held={session.phase is :holding(_)}
    autofocus={session.piece > 0 or session.is_practicing}
    aria-disabled={session.phase == :released}
    on.pointerdown={if event.button == 0 { session.take_hold(:pointer(event.id)) }}
    on.pointermove={let_go_if_lifted(event)}
    on.pointerup={session.let_go(:pointer(event.id))}
    on.pointercancel={if session.phase == :holding(:pointer(event.id)) { session.interrupt() }}
    on.contextmenu.prevent={}
    on.keydown.enter={take_hold_by_key(event)}
  >
    <Icon name={if session.phase is :holding(_) { icons.hand_grab } else { icons.hand }}/>
    {label(session.phase)}
  </button>
}

// A mouse sends pointerup only for its last button. If another is still down, it sends a move.
fn let_go_if_lifted(event: PointerEvent) {
  if event.touch or event.button != 0 or session.phase != :holding(:pointer(event.id)) { return }
  mouse = browser.event_of(event.handle)?.as<MouseEvent>() else return
  if mouse.buttons & 1 == 0 { session.let_go(:pointer(event.id)) }
}

// A key that's still down from pressing another button only repeats, and doesn't take hold.
pub fn take_hold_by_key(event: KeyEvent) {
  event.prevent_default()
  if not event.repeat { session.take_hold(:key(event.code)) }
}

// Some browsers click whichever button has the focus when Space comes up, unless that's prevented.
pub fn let_go_by_key(event: KeyEvent) {
  if session.phase != :holding(:key(event.code)) { return }
  event.prevent_default()
  session.let_go(:key(event.code))
}
