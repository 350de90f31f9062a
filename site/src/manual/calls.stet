// Playing bar by bar: the question, the buttons that answer it, and how it went.
import widgets/shortcuts { Command, KeyCaps, Keys }
import /site/src/game/quiz { Call }
import /site/src/session
import ./leaflet { Counts }
import ./replay { Replay, ShadingKey }
import ./words

type Step = call(Call) | ask_next

table keys_for(step: Step) -> Keys {
  :call(:helps)       => "h"
  :call(:doubles_up)  => "d"
  :call(:makes_rigid) => "r"
  :ask_next           => "n"
}

table label(step: Step) -> Str {
  :call(:helps)       => "Helps"
  :call(:doubles_up)  => "Doubles up"
  :call(:makes_rigid) => "Makes it rigid"
  :ask_next           => "Next bar"
}

live commands = (Call.all.map(call => Step.call(call)) + [Step.ask_next]).map(step => Command {
  id: step,
  label: label(step),
  keys: keys_for(step),
})

var listener = shortcuts.Listener()

pub fn call_by_key(event: KeyEvent) {
  if @listener.press(event, @commands) is some(step) { take_step(step) }
}

fn take_step(step: Step) {
  match step {
    :call(call) => session.call(call)
    :ask_next => session.ask_next()
  }
}

pub view Calling() {
  if not session.is_round_over { <Counts/> }
  <div class="said" aria-live="polite">
    if session.asked is some(number) {
      <p class="question">"What will bar {number}, the dashed one, do?"</p>
    } else if session.marks.last() is some(is_right) {
      <Answer number={session.marks.size} is_right={is_right}/>
    }
    if session.is_round_over { <p class="tally">{words.tally(session.marks)}</p> }
  </div>
  if session.is_round_over {
    <Replay/>
  } else if session.aids.shades_firm_parts {
    <ShadingKey/>
  }
}

view Answer(number: Size, is_right: Bool) {
  <p class="answer tone-{if is_right { "exact" } else { "folded" }}">
    <strong>
      if is_right { "Right." } else { "Wrong." }
    </strong>
    " {words.answer(number, session.round.assembly.role_of(number))}"
    if not session.is_round_over and session.holders is some(holders) {
      " {words.held_by(session.round, holders, true)}"
    }
  </p>
}

// They keep their places and the focus after a call, so that a second press does nothing else.
pub view CallButtons() {
  <div class="calls" role="group" aria-label="Your call">
    for call in Call.all {
      <StepButton
        step={:call(call)}
        aria-disabled={session.asked is none}
        aria-pressed={session.asked is none and session.calls.last() == call}
      />
    }
  </div>
}

pub view NextBarButton() {
  <StepButton step={:ask_next} class="primary" aria-disabled={session.asked is not none}/>
}

view StepButton(step: Step, ...button) {
  <button
    aria-label={label(step)}
    aria-keyshortcuts={keys_for(step)}
    on.click={take_step(step)}
    ...
  >
    {label(step)}
    <span class="key-hint"><KeyCaps keys={keys_for(step)}/></span>
  </button>
}
