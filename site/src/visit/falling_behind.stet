// What the page does about play that happened elsewhere: in another tab, or before Back or Forward.
import browser
import /site/src/keeping/keepsakes
import /site/src/keeping/kept_evening
import /site/src/session

// A hidden tab waits until it's shown, since dealing its pieces again could stall the one in use.
task follow_other_tabs {
  loop {
    await Window.wait_for(["storage", "visibilitychange", "focus"])
    if session.is_open and Window.is_visible() and session.catch_up() { keepsakes.read_again() }
  }
}

// Back and Forward can bring the page back just as it was left, however much has been played since.
task reload_if_left_behind {
  loop {
    await Window.wait_for(["pagehide"])
    left_with = kept_evening.load()
    await Window.wait_for(["pageshow"])
    if kept_evening.load() != left_with { session.mark_out_of_date() }
    if not session.is_open { window.location.reload() }
  }
}
