// What the page says about a turn.
import /site/src/game/round { Round }
import /site/src/rules/assembly { Outcome }

pub fn bars(count: Int) -> Text { count.with_noun("bar", "bars") }

pub fn wobbles(count: Int) -> Text { count.with_noun("wobble", "wobbles") }

pub fn headline(outcome: Outcome) -> Text {
  match outcome {
    :folded => "Too soon"
    :stood(0) => "Right on time"
    :stood(late) => "{bars(late)} late"
  }
}

pub fn explanation(round: Round, added: Size) -> Text {
  match round.assembly.let_go(added) {
    :folded => {
      left = round.assembly.stages[added].hinges.size
      "You let go after {bars(added)}, with {wobbles(left)} left. Bar {round.decisive} would have made it rigid."
    }
    :stood(0) => "Bar {round.decisive} made it rigid, and you let go before the next."
    :stood(_) => "Bar {round.decisive} made it rigid. You were still holding it after bar {added}."
  }
}
