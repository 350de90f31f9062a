// The design of a piece of furniture, and the wobbly frame that comes out of its box.
import random { Rng }
import /site/src/rules/frame { Frame }
import /site/src/rules/rigidity { Bar, Joint }

// What's drawn inside a panel. It's only decoration, and holds nothing up.
pub type Look =
  | bare
  | drawer
  | left_door
  | right_door
  | hatbox
  | books
  | plant
  | dial
  | pendulum
  | mirror
  | bottles
  | eye
  | flower
  | letter

// A panel's corners are joints. They go counterclockwise, starting along its bottom edge.
pub data Panel { look: Look, corners: List<Size> }

// How much the player is shown. Each level drops one more aid.
pub table Aids | shades_firm_parts: Bool | wobbles_in_hand: Bool | tells_count: Bool {
  everything   | true                    | true                  | true
  wobble       | false                   | true                  | true
  count        | false                   | false                 | true
  unaided      | false                   | false                 | false
}

// `paint` should be neither green nor lilac, which are the colors of firm parts.
// `places` are in centimeters, and those on the floor are feet. The partner takes `beat` over a
// bar.
pub data Design {
  name: Text,
  meaning: Text,
  kind: Text,
  paint: Literal,
  aids: Aids,
  beat: Duration,
  places: List<(Int, Int)>,
  panels: List<Panel>,
}

// No two boxes are drilled quite alike.
const most_wonk = 4

// Every edge of a panel is a bar, except where it lies along the floor.
pub fn Design.unpack(self, edit rng: Rng) -> Frame {
  var frame = Frame(@wonky_joints(edit rng))
  for panel in @panels {
    for edge in panel.edges() {
      is_on_floor = frame.joints[edge.from].is_foot and frame.joints[edge.to].is_foot
      if not is_on_floor and not frame.bars.has(edge) { frame = frame.with_bar(edge) }
    }
  }

  frame
}

fn Panel.edges(self) -> List<Bar> {
  List.filled_by(@corners.size, at => {
    (here, next) = (@corners[at], @corners[(at + 1) % @corners.size])
    Bar { from: min(here, next), to: max(here, next) }
  })
}

// Three joints in a line can seem firm to the arithmetic when they aren't, so that's never dealt.
fn Design.wonky_joints(self, edit rng: Rng) -> List<Joint> {
  loop {
    joints = @places.map(((x, y)) => nudged(x, y, edit rng))
    if not has_three_in_line(joints) { return joints }
  }
}

fn nudged(x: Int, y: Int, edit rng: Rng) -> Joint {
  Joint {
    x: x + rng.between(-most_wonk, most_wonk),
    y: if y == 0 { 0 } else { y + rng.between(-most_wonk, most_wonk) },
    is_foot: y == 0,
  }
}

fn has_three_in_line(joints: [Joint]) -> Bool {
  for i, a in joints {
    for j, b in joints[..i] {
      if joints[..j].any(c => are_in_line(a, b, c)) { return true }
    }
  }

  false
}

// The feet are all in a line, but that does no harm, since they never move.
fn are_in_line(a: Joint, b: Joint, c: Joint) -> Bool {
  are_feet = a.is_foot and b.is_foot and c.is_foot
  not are_feet and (b.x - a.x) * (c.y - a.y) == (b.y - a.y) * (c.x - a.x)
}
