// The instruction leaflet beside the room, which names the piece and says what to do next.
import icons { Icon }
import /site/src/rules/assembly { Outcome, points }
import /site/src/session
import ./doors { TryAgainButton }
import ./hold_button { HoldButton }
import ./replay { Replay, ShadingKey }
import ./tips { Tips }
import ./words

live was_clicked = session.turn?.was_clicked else false

pub view Leaflet() {
  <Sheet>
    view body() { <Holding/> }
    view controls() {
      if session.verdict is none {
        <HoldControls/>
      } else {
        <div class="ways-on">
          <TryAgainButton piece={session.piece} class="again"/>
          <button class="primary onward" autofocus on.click={session.move_on()}>
            if session.evening.is_complete() { "Call it a night" } else { "Next piece" }
            <Icon name={icons.arrow_right}/>
          </button>
        </div>
      }
    }
  </Sheet>
}

// The workshop's leaflet has the same shape.
pub view Sheet(body: view(), controls: view()) {
  <section class="leaflet" class.is-practice={session.is_practicing} aria-label="Instructions">
    <hgroup>
      <h2 lang="sv">{session.design.name}</h2>
      <p>"“{session.design.meaning}” · {session.design.kind}"</p>
    </hgroup>
    <div class="body">body()</div>
    <div class="controls">controls()</div>
  </section>
}

pub view Holding() {
  if session.verdict is some(outcome) {
    <Verdict outcome={outcome}/>
    <Replay/>
  } else {
    <Instructions/>
  }
}

pub view HoldControls() {
  <HoldButton/>
  <p class="hint" class.urgent={@was_clicked} role="status">
    <Hint/>
  </p>
}

view Instructions() {
  <Counts/>
  <p class="advice">{words.advice(session.aids)}</p>
  if session.aids.shades_firm_parts { <ShadingKey/> }
  if not session.is_practicing { <Tips/> }
}

pub view Counts() {
  live at_start = session.round.assembly.stages[0].hinges.size

  <dl class="counts">
    <div><dt>"Bars added"</dt><dd id="added">{session.added}</dd></div>
    <div>
      if session.aids.shades_firm_parts {
        <dt>"Wobbles left"</dt><dd id="wobbles">{session.frame.hinges.size}</dd>
      } else {
        <dt>"Wobbles at the start"</dt>
        <dd id="wobbles">
          if session.aids.tells_count { "{@at_start}" } else { "?" }
        </dd>
      }
    </div>
  </dl>
}

view Hint() {
  match session.phase {
    :ready if @was_clicked => "Keep it pressed down. This takes a while."
    :paused if @was_clicked => "Still paused. Keep it pressed down."
    :paused => "Paused. Nothing has fallen."
    else => <span class="keyboard">"Or hold " <kbd>"Space"</kbd></span>
  }
}

view Verdict(outcome: Outcome) {
  <div class="verdict tone-{words.tone(outcome)}" role="alert">
    <h3>{words.headline(outcome)}</h3>
    if not session.is_practicing { <strong class="points">"+{points(outcome)}"</strong> }
    <p>{words.explanation(session.round, session.added)}</p>
  </div>
}
