// One of the couple. Each is drawn standing at the origin and facing right, and the partner is then
// mirrored.
import /site/src/physics/point { Point }
import ./shapes { spot }

pub type Who = you | them

pub table Mood | eyes: Str                                | brows: Str                                     | mouth: Str {
  wary         | "M 1 -1 v 1 M 10 -1 v 1"                 | "M -2 -6 l 5 -1.5 M 13 -6 l -5 -1.5"           | "M 3 9 h 6"
  straining    | "M 1 -1 v 1 M 10 -1 v 1"                 | "M -2 -7 l 5 2 M 13 -7 l -5 2"                 | "M 1 9 l 2.5 -1.5 l 2.5 1.5 l 2.5 -1.5 l 2 1.5"
  stony        | "M 0 0 h 2.5 M 9 0 h 2.5"                | "M -2 -3.5 h 6 M 7.5 -3.5 h 6"                 | "M 3 9.5 q 3 -1.5 6 0"
  aghast       | "M 1 -2 v 2.5 M 10 -2 v 2.5"             | "M -2 -7.5 l 5 -2 M 13 -7.5 l -5 -2"           | "M 6 6 a 2.3 3 0 1 0 0.1 0"
  sighing      | "M -1 0 q 2 1.5 4 0 M 8 0 q 2 1.5 4 0"   | "M -2 -5 l 5 -2 M 13 -5 l -5 -2"               | "M 8 7.5 a 1.6 1.6 0 1 0 0.1 0"
  glad         | "M -1 0.5 q 2 -3 4 0 M 8 0.5 q 2 -3 4 0" | "M -1 -6.5 q 2 -1.5 4 0 M 8 -6.5 q 2 -1.5 4 0" | "M 1 7 q 5 5 9.5 0"
}

// Where a hand is, measured from between the feet, and which way its elbow bends.
pub data Reach { hand: Point, bend: F64 = -1.0 }
pub data Hands { near: Reach, far: Reach }

pub const at_sides = Hands { near: reach(-17.0, 65.0, -1.0), far: reach(18.0, 65.0, 1.0) }
pub const folded_arms = Hands { near: reach(13.0, 103.0, -1.0), far: reach(-11.0, 99.0, 1.0) }
pub const on_head = Hands { near: reach(-13.0, 154.0, 1.0), far: reach(17.0, 158.0, -1.0) }
pub const cheering = Hands { near: reach(-30.0, 172.0, 1.0), far: reach(32.0, 172.0, -1.0) }

pub fn reach(x: F64, y: F64, bend: F64) -> Reach { Reach { hand: Point { x, y }, bend } }

const near_shoulder = Point { x: -12.0, y: 121.0 }
const far_shoulder = Point { x: 12.0, y: 121.0 }
const arm_length = 58.0

pub view Person(who: Who, x: F64, mood: Mood, hands: Hands) {
  <g
    class="person {who.name} {mood.name}"
    transform="translate({x} 0) scale({if who == :you { 1 } else { -1 }} 1)"
  >
    <ellipse class="shadow" cy="3" rx="22" ry="3.5"/>
    <path class="legs" d="M -7 -74 L -9 -5 M 7 -74 L 8 -5"/>
    <path class="socks" d="M -11 -1 h 9 M 6 -1 h 9"/>
    <g class="upper">
      <path
        class="top"
        d="M -17 -70 q -3 -30 0 -48 q 2 -13 17 -13 t 17 13 q 3 18 0 48 q -17 5 -34 0 Z"
      />
      <path class="knit" d="M -16 -88 l 5.3 4 l 5.3 -4 l 5.4 4 l 5.3 -4 l 5.3 4 l 5.4 -4"/>
      <Head who={who} mood={mood}/>
      <Arm shoulder={far_shoulder} to={hands.far} is_far={true}/>
      <Arm shoulder={near_shoulder} to={hands.near} is_far={false}/>
    </g>
  </g>
}

// The nearer the hand is, the more the elbow sticks out.
view Arm(shoulder: Point, to: Reach, is_far: Bool) {
  (hand, span) = (to.hand, to.hand - shoulder)
  slack = max(arm_length * arm_length - span.dot(span), 100.0).sqrt()
  sideways = Point { x: -span.y, y: span.x } / span.length()
  elbow = shoulder.toward(hand, 0.5) + sideways * (0.6 * slack * to.bend)

  <path class="sleeve" class.far={is_far} d="M {spot(shoulder)} Q {spot(elbow)} {spot(hand)}"/>
  <circle class="hand" cx={hand.x} cy={-hand.y} r="5"/>
}

view Head(who: Who, mood: Mood) {
  <g transform="translate(2 -146)">
    <g class="head">
      if who == :you {
        <circle class="hair" cx="-11" cy="-17" r="8"/>
      } else {
        <path
          class="hair"
          d="M -14 8 a 7 7 0 0 1 -4 -13 a 8 8 0 0 1 6 -13 a 9 9 0 0 1 15 -3 a 8 8 0 0 1 12 9 Z"
        />
      }
      <circle class="face" r="16"/>
      <circle class="face" cx="15.5" cy="3" r="3"/>
      <path class="hair" d="M -16 4 a 16.5 16.5 0 0 1 29 -15 q -12 -2 -18 2 q -1 9 -6 11 Z"/>
      <circle class="blush" cx="-3" cy="6" r="3.2"/>
      <path class="eyes" d={mood.eyes}/>
      <path class="line" d="{mood.brows} {mood.mouth}"/>
      if mood == :straining { <path class="sweat" d="M -21 -10 q -4 6 0 7 q 4 -1 0 -7"/> }
    </g>
  </g>
}
