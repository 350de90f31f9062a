// The evening's receipt, with a way to share it and to play again.
import icons { Icon }
import /site/src/game/catalogue { designs }
import /site/src/game/ending { ending_for }
import /site/src/game/evening { Evening, perfect_score }
import /site/src/keeping/keepsakes
import /site/src/rules/assembly { points }
import /site/src/visit/opening
import ./doors { PracticeButton, TryAgainButton }
import ./sharing { copy_or_show, link_to }
import ./words

pub view Receipt(evening: Evening) {
  <section class="receipt" aria-label="Receipt">
    <div class="heading">
      <hgroup>
        <h2 tabindex="-1" autofocus>{ending_for(evening.score()).title}</h2>
        <p>"Order no. {evening.order}"</p>
      </hgroup>
      <PracticeButton/>
    </div>
    <p class="total">
      <span>"Total"</span><strong id="total">"{evening.score()} of {perfect_score}"</strong>
    </p>
    <ol>
      for at, piece in evening.finished key at {
        <li class="tone-{words.tone(piece.outcome)}">
          <strong id="line-{at}" lang="sv">{designs[at].name}</strong>
          <span class="outcome">{words.headline(piece.outcome)}</span>
          <span class="amount">{points(piece.outcome)}</span>
          <TryAgainButton piece={at} class="link again" aria-describedby="line-{at}"/>
        </li>
      }
    </ol>
    <p id="best" class="muted">"Your best evening so far: {keepsakes.best_score}"</p>
    <div class="buttons">
      <button on.click={share(evening)}>
        <Icon name={icons.copy_icon}/>"Copy a challenge for a friend"
      </button>
      <button class="primary onward" on.click={opening.start_again()}>
        "Order more furniture"
      </button>
    </div>
  </section>
}

action share(evening: Evening) {
  skip if running

  link = link_to("order={evening.order}")
  await copy_or_show("{words.boast(evening)}\n{link}", link, "the same furniture")
}
