// A way to give up on an evening midway.
import icons { Icon }
import widgets/dialog
import /site/src/session
import /site/src/visit/opening

// It's only marked as disabled, since it may have the focus when Space takes hold, and some
// browsers lose the keys of a button that really is.
pub view StartOver() {
  <button
    class="small start-over"
    aria-disabled={session.is_holding}
    on.click={ask_to_start_over()}
  >
    <Icon name={icons.rotate_ccw}/>
    "Start over"
  </button>
}

action ask_to_start_over() {
  skip if running

  if session.is_holding { return }
  is_sure = await dialog.confirm(
    "Give up on this evening?",
    detail: "Its pieces and points will go, and new furniture will come. Your best score stays.",
    accept: "Yes, start over",
    decline: "Keep playing",
    is_destructive: true,
  )

  if is_sure { opening.start_again() }
}
