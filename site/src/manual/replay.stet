// A button for each bar, to see afterward what it did.
import /site/src/rules/assembly { Role }
import /site/src/session
import ./words

pub view Replay() {
  // After a collapse, the row goes on to the bar that the player should have waited for.
  live roles = List.filled_by(
    max(session.added, session.round.decisive),
    at => session.round.assembly.role_of(at + 1),
  )

  <div class="replay">
    <div class="chips" role="group" aria-label="The bars, in order">
      for at, role in @roles key at {
        number = Size(at + 1)
        <button
          class="chip role-{role.name}"
          class.unused={number > session.added}
          aria-label="Bar {number}, {words.role_name(role)}"
          aria-pressed={session.replayed == number}
          on.click={session.replay(number)}
        >
          {number}
        </button>
      }
    </div>
    <p class="story" aria-live="polite">
      if session.replayed is some(number) {
        {words.story_of_bar(session.round, number, session.added)}
        if session.holders is some(holders) {
          " {words.held_by(session.round, holders, number <= session.added)}"
        }
      } else {
        "Pick a bar to see the frame just after it."
      }
    </p>
    <ul class="key">
      for role in Role.all if @roles.has(role) {
        <li class="role-{role.name}">{words.role_name(role)}</li>
      }
    </ul>
    if session.replayed is not none or session.verdict == :folded { <ShadingKey/> }
  </div>
}

pub view ShadingKey() {
  <ul class="key areas">
    <li class="grounded">"firm to the floor"</li>
    <li class="loose">"firm, but swings as one"</li>
  </ul>
}
