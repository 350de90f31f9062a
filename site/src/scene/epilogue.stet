// The room at midnight, with a picture on the wall of each piece as it was left.
import /site/src/game/catalogue { designs }
import /site/src/game/ending { Ending, ending_for }
import /site/src/game/evening { Evening, Finished }
import /site/src/game/furniture { Design }
import ./cat { Cat }
import ./couple { Bubble }
import ./framing { portrait_bounds, usual_room }
import ./person { Hands, Mood, Person, at_sides, folded_arms, reach }
import ./piece { Piece }
import ./room { Room }

pub view Epilogue(evening: Evening) {
  ending = ending_for(evening.score())
  x = ending.gap / 2.0
  (yours, theirs) = moods(ending)
  hands = if ending.is_holding_hands() {
    Hands { ..at_sides, far: reach(x - 2.0, 74.0, -1.0) }
  } else {
    at_sides
  }

  <svg
    class="stage"
    viewBox={usual_room.view_box()}
    preserveAspectRatio="xMidYMax meet"
    role="img"
    aria-label="The couple at midnight. The partner says: {ending.last_word}"
  >
    <Room darkness={1.0}/>
    for at, piece in evening.finished key at {
      <g transform="translate({51 * (at - 3)} -238)">
        <Portrait design={designs[at]} piece={piece}/>
      </g>
    }
    <Person who={:you} x={-x} mood={yours} hands={hands}/>
    <Person
      who={:them}
      x={x}
      mood={theirs}
      hands={if theirs == :stony { folded_arms } else { hands }}
    />
    <g transform="translate(0 2) scale(1.2)"><Cat/></g>
    <Bubble x={x} words={ending.last_word}/>
  </svg>
}

table moods(ending: Ending) -> (Mood, Mood) {
  :frosty                 => (:sighing, :stony)
  :civil                  => (:wary, :stony)
  :thawing                => (:glad, :wary)
  :reconciled or :devoted => (:glad, :glad)
}

view Portrait(design: Design, piece: Finished) {
  <g class="portrait" class.crooked={piece.outcome == :folded}>
    <rect x="-22" y="-25" width="44" height="50" rx="1"/>
    <svg
      x="-21"
      y="-24"
      width="42"
      height="48"
      viewBox={portrait_bounds(piece.pose).view_box()}
      preserveAspectRatio="xMidYMax meet"
    >
      <Piece
        design={design}
        frame={piece.frame}
        pose={piece.pose}
        first_brace={piece.frame.bars.size - piece.added}
      />
    </svg>
  </g>
}
