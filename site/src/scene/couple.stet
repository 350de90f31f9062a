// The player and the partner, as the turn finds them.
import /site/src/physics/point { Point }
import /site/src/session
import ./person { Hands, Mood, Person, Reach, at_sides, cheering, folded_arms, on_head }
import ./piece { Plank }
import ./shapes { segment, spot }
import ./staging { Flight, flight, handhold, their_place, your_place }

live start = session.round.assembly.stages[0]
live your_x = your_place(@start)
live their_x = their_place(@start)

live next_bar = if session.phase is :holding(_) | :paused {
  session.round.assembly.braces.get(session.added)
} else {
  none
}

live in_flight: Flight? = if @next_bar is some(bar) and session.turn is some(turn) {
  flight(bar, session.pose, @their_x, turn.progress)
} else {
  none
}

fn your_manner() -> (Mood, Hands) {
  if session.phase != :released or session.replayed is not none {
    // The hands are a little to the left of the bar, where they show.
    feet = Point { x: @your_x + 5.5 }
    near = Reach { hand: handhold(@start, session.pose, 84.0) - feet }
    far = Reach { hand: handhold(@start, session.pose, 100.0) - feet }
    return (if session.phase is :holding(_) { :straining } else { :wary }, Hands { near, far })
  }

  match session.reaction {
    some(:folded) => (:aghast, on_head)
    some(:stood(0)) => (:glad, cheering)
    else => (:wary, at_sides)
  }
}

fn their_manner() -> (Mood, Hands) {
  if @in_flight is some(bar) {
    // The partner is drawn mirrored, so their own x runs the other way.
    hand = Point { x: @their_x - bar.hand.x, y: bar.hand.y }
    return (:stony, Hands { ..at_sides, far: Reach { hand } })
  }

  match session.reaction {
    some(:folded) => (:stony, folded_arms)
    some(:stood(0)) => (:glad, at_sides)
    some(:stood(_)) => (:sighing, at_sides)
    none => (:stony, folded_arms)
  }
}

pub view You() {
  (mood, hands) = your_manner()

  <Person who={:you} x={@your_x} mood={mood} hands={hands}/>
}

pub view Partner() {
  (mood, hands) = their_manner()

  <Person who={:them} x={@their_x} mood={mood} hands={hands}/>
}

// It's drawn pale until it lands, since until then it doesn't count.
pub view NextBar() {
  bar = @next_bar else return
  carried = @in_flight else return

  <g class="next-bar">
    for joint in [bar.from, bar.to] {
      <circle
        class="target"
        r={14.0 - 8.0 * carried.travelled}
        opacity={min(4.0 * carried.travelled, 1.0)}
        transform="translate({spot(session.pose[joint])})"
      />
    }
    <Plank path={segment(carried.from, carried.to)} kind={:carried}/>
  </g>
}

// Bar by bar, the next one waits in its place, dashed and with its ends ringed, until it's called.
pub view AskedBar() {
  number = session.asked else return
  bar = session.round.assembly.braces[number - 1]
  path = segment(session.pose[bar.from], session.pose[bar.to])

  <g class="asked-bar">
    <path class="outline" d={path}/>
    <path class="dashes" d={path}/>
    for joint in [bar.from, bar.to] {
      <circle class="target" r="8" transform="translate({spot(session.pose[joint])})"/>
    }
  </g>
}

// The later the player was, the longer the sigh.
live remark: Text? = match session.reaction {
  some(:folded) => "…"
  some(:stood(0)) => none
  some(:stood(late)) => "*s{"i".repeat(2 * late - 1)}gh*"
  none => if session.phase != :released and session.turn?.has_outstayed() == true {
    "You can let go now."
  } else {
    none
  }
}

pub view Remark() {
  words = @remark else return

  <Bubble x={@their_x} words={words} key={words}/>
}

// The bubble's tail points down at a speaker who stands at `x`, and it spreads toward the room's
// middle.
pub view Bubble(x: F64, words: Str) {
  width = 20.0 + 6.0 * F64(words.char_count())
  left = if x > 0.0 { 14.0 - width } else { -14.0 }

  <g transform="translate({x} -176)">
    <g class="bubble">
      <rect x={left} y="-32" width={width} height="24" rx="10"/>
      <path d="M -6 -8.8 L 0 0 L 4 -8.8"/>
      <text x={left + width / 2.0} y="-16">{words}</text>
    </g>
  </g>
}
