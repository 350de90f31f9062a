// What to practice on, and how. During a hold these are only marked as disabled, as Start over is.
import /site/src/game/catalogue { designs }
import /site/src/game/furniture { Aids }
import /site/src/game/workshop { Choice, Way }
import /site/src/session
import ./sharing { CopyLinkButton }
import ./words

pub view Choices() {
  <div class="choices">
    <div class="segmented pieces" role="group" aria-label="Piece">
      for at, design in designs key at {
        <Option choice={:piece(at)} is_chosen={at == session.piece} lang="sv" title={design.kind}>
          {design.name}
        </Option>
      }
    </div>
    <div class="segmented" role="group" aria-label="Aids">
      for aids in Aids.all {
        <Option choice={:aids(aids)} is_chosen={aids == session.aids}>
          {words.aids_name(aids)}
        </Option>
      }
    </div>
    <div class="last-row">
      <div class="segmented" role="group" aria-label="Way to play">
        for way in Way.all {
          <Option choice={:way(way)} is_chosen={way == session.way}>{words.way_name(way)}</Option>
        }
      </div>
      <CopyLinkButton/>
    </div>
  </div>
}

// Pressing the one that's already chosen changes nothing.
view Option(choice: Choice, is_chosen: Bool, children: view(), ...button) {
  <button
    aria-pressed={is_chosen}
    aria-disabled={session.is_holding}
    on.click={if not is_chosen { session.choose(choice) }}
    ...
  >
    children()
  </button>
}

pub view Restarts() {
  <button
    class.primary={session.is_round_over}
    autofocus={session.verdict is not none}
    aria-disabled={session.is_holding}
    on.click={session.choose(:same_again)}
  >
    "Same again"
  </button>
  <button aria-disabled={session.is_holding} on.click={session.choose(:another)}>"Another"</button>
}
