// The title, and the two settings.
import icons { Icon }
import /site/src/keeping/keepsakes
import /site/src/sounds

pub view Masthead() {
  <header class="masthead">
    <h1>"You Can Let Go Now"</h1>
    <button class="ghost small" aria-pressed={keepsakes.is_slow} on.click={keepsakes.toggle_slow()}>
      <Icon name={icons.snail}/>
      "Slower"
    </button>
    <button
      class="ghost small icon"
      aria-label="Mute"
      aria-pressed={keepsakes.is_muted}
      on.click={
        keepsakes.toggle_muted()
        sounds.wake()
      }
    >
      <Icon name={if keepsakes.is_muted { icons.volume_x } else { icons.volume_2 }}/>
    </button>
  </header>
}
