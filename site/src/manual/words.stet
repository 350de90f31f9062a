// What the page says about a turn, an evening or a link.
import /site/src/game/catalogue { designs }
import /site/src/game/ending { ending_for }
import /site/src/game/evening { Evening, perfect_score }
import /site/src/game/furniture { Aids }
import /site/src/game/link { Link }
import /site/src/game/round { Round }
import /site/src/game/workshop { Way }
import /site/src/rules/assembly { Outcome, Role }

pub fn bars(count: Int) -> Text { count.with_noun("bar", "bars") }

pub fn wobbles(count: Int) -> Text { count.with_noun("wobble", "wobbles") }

pub table advice(aids: Aids) -> Str {
  :everything => "You two aren't speaking, so nobody will say when. Hold on while the bars go in. Each useful one takes out a wobble. Let go as soon as none are left."
  :wobble     => "No shading this time. Count the bars that help, and watch for the wobbling to stop."
  :count      => "Your grip is too steady to give anything away. Count the bars that help, and ignore those that double up."
  :unaided    => "The cat has eaten this page. You'll have to see for yourself when nothing can move."
}

pub table aids_name(aids: Aids) -> Str {
  :everything => "Every aid"
  :wobble     => "No shading"
  :count      => "Count only"
  :unaided    => "No aids"
}

pub table way_name(way: Way) -> Str {
  :hold       => "Hold"
  :bar_by_bar => "Bar by bar"
}

pub fn headline(outcome: Outcome) -> Text {
  match outcome {
    :folded => "Too soon"
    :stood(0) => "Right on time"
    :stood(late) => "{bars(late)} late"
  }
}

pub fn explanation(round: Round, added: Size) -> Text {
  match round.assembly.let_go(added) {
    :folded => {
      left = round.assembly.stages[added].hinges.size
      "You let go after {bars(added)}, with {wobbles(left)} left. Bar {round.decisive} would have made it rigid."
    }
    :stood(0) => "Bar {round.decisive} made it rigid, and you let go before the next."
    :stood(_) => "Bar {round.decisive} made it rigid. You were still holding it after bar {added}."
  }
}

pub table role_name(role: Role) -> Str {
  :helped   => "helped"
  :doubled  => "doubled up"
  :decisive => "decisive"
  :spare    => "too many"
}

table deed(role: Role, went_in: Bool) -> Str {
  :helped   | true  => "took out a wobble"
  :helped   | false => "would have taken out a wobble"
  :doubled  | true  => "doubled up on a firm part"
  :doubled  | false => "would have doubled up on a firm part"
  :decisive | true  => "took out the last wobble"
  :decisive | false => "would have taken out the last wobble"
  :spare    | _     => "went into a frame that was already rigid"
}

pub fn story_of_bar(round: Round, number: Size, added: Size) -> Text {
  left = round.assembly.stages[number].hinges.size
  remainder = if left > 0 { ", leaving {wobbles(left)}" } else { "" }
  "Bar {number} {deed(round.assembly.role_of(number), number <= added)}{remainder}."
}

pub fn held_by(round: Round, holders: [Size], went_in: Bool) -> Text {
  first_brace = round.assembly.stages[0].bars.size
  numbers = holders.filter(at => at >= first_brace).map(at => at - first_brace + 1)
  own = "{holders.size - numbers.size} of the frame's own bars"
  all = match numbers.size {
    0 => own
    1 => "brace {listed(numbers)}, plus {own}"
    else => "braces {listed(numbers)}, plus {own}"
  }

  "Its ends {if went_in { "were already" } else { "would have been" }} held by {all}."
}

// It's in the words of the calls, and leaves it to the aids to tell how many wobbles are left.
pub fn answer(number: Size, role: Role) -> Text {
  match role {
    :helped => "Bar {number} helps, but the frame can still move."
    :doubled | :spare => "Bar {number} doubles up."
    :decisive => "Bar {number} makes it rigid."
  }
}

pub fn tally(marks: [Bool]) -> Text {
  wrong = List.filled_by(marks.size, at => at + 1).filter(number => not marks[number - 1])
  score = "{marks.size - wrong.size} of {marks.size} calls right."
  match wrong.size {
    0 => score
    1 => "{score} Bar {listed(wrong)} was wrong."
    else => "{score} Bars {listed(wrong)} were wrong."
  }
}

fn listed(numbers: [Int]) -> Text {
  words = numbers.map(number => "{number}")
  if words.size < 2 { return words.join("") }
  "{words[..words.size - 1].join(", ")} and {words[words.size - 1]}"
}

// The end of a class that colors whatever tells of an outcome.
pub table tone(outcome: Outcome) -> Literal {
  :folded   => "folded"
  :stood(0) => "exact"
  :stood(_) => "late"
}

table emoji(outcome: Outcome) -> Str {
  :folded   => "💥"
  :stood(0) => "🟩"
  :stood(_) => "🟧"
}

pub fn boast(evening: Evening) -> Text {
  marks = evening.finished.map(piece => emoji(piece.outcome)).join("")
  "You Can Let Go Now: {ending_for(evening.score()).title}\n{marks} {evening.score()} of {perfect_score}"
}

// `link` is none if it was damaged.
pub fn why_not_opened(link: Link?) -> Text {
  refused = link else return "That link was damaged, so here's the evening instead."
  "That link's frame is still to come in this evening. Open it again once you've let go of {designs[refused.piece].name}."
}
