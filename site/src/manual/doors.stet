// The ways into the workshop and out of it. Like Start over, they're only marked as disabled during
// a hold, and it's the rules that refuse them.
import icons { Icon }
import /site/src/session

pub view PracticeButton() {
  <button class="small" aria-disabled={session.is_holding} on.click={session.practice()}>
    <Icon name={icons.hammer}/>
    "Practice"
  </button>
}

pub view TryAgainButton(piece: Size, ...button) {
  <button on.click={session.try_again(piece)} ...>"Try it again"</button>
}

pub view BackButton() {
  <button class="small" aria-disabled={session.is_holding} on.click={session.leave_workshop()}>
    <Icon name={icons.sofa}/>
    "Back to the evening"
  </button>
}
