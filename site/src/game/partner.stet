// How the partner picks bars. This only proposes them: the rules say what each one does.
import random { Rng }
import /site/src/physics/film { place_of }
import /site/src/physics/point { Point }
import /site/src/physics/slack { Slack }
import /site/src/rules/assembly { Assembly }
import /site/src/rules/firm { firm_parts }
import /site/src/rules/frame { Frame }
import /site/src/rules/rigidity { Bar, Joint }

// In centimeters. A bar that brushed past a joint would look as if it were pinned there.
const longest_bar = 165.0
const joint_clearance = 13.0

// A bar that only just helps would make a frame that's rigid on paper, but not to the eye.
const least_grip = 0.16

const most_decoys = 5

// Braces the frame until it stands, with decoys along the way, and then adds a few bars too many.
// This is none if the bars that fit run out.
pub fn plan_braces(take start: Frame, edit rng: Rng) -> Assembly? {
  var assembly = Assembly(start), decoys = 0
  while not assembly.latest().stands() {
    frame = assembly.latest()
    wants_decoy =
      decoys < most_decoys and rng.chance(if frame.hinges.size == 1 { 0.55 } else { 0.35 })
    if wants_decoy and tidiest(frame, doubling_bars(frame), edit rng) is some(decoy) {
      assembly.add(decoy)
      decoys += 1
    } else {
      assembly.add(try tidiest(frame, helpful_bars(frame), edit rng))
    }
  }

  // With no decoy, a player could win by counting bars without looking at them.
  if decoys == 0 { return none }
  for _ in 0..rng.between(3, 4) {
    assembly.add(try tidiest(assembly.latest(), open_bars(assembly.latest()), edit rng))
  }

  assembly
}

fn helpful_bars(frame: Frame) -> List<Bar> {
  slack = Slack(frame)
  open_bars(frame).filter(bar => slack.grip(bar) >= least_grip)
}

fn doubling_bars(frame: Frame) -> List<Bar> {
  parts = firm_parts(frame)
  open_bars(frame).filter(bar => parts.any(part => part.holds(bar)))
}

// Every bar that isn't there yet, and that could be seen clearly if it were.
fn open_bars(frame: Frame) -> List<Bar> {
  var bars = List<Bar>()
  for to in 0..frame.joints.size {
    for from in 0..to {
      bar = Bar { from, to }
      if not frame.bars.has(bar) and is_clear(frame.joints, bar) { bars.push(bar) }
    }
  }

  bars
}

fn is_clear(joints: [Joint], bar: Bar) -> Bool {
  if joints[bar.from].is_foot and joints[bar.to].is_foot { return false }
  line = Line(joints, bar)
  line.length() <= longest_bar and every at, joint in joints {
    at == bar.from or at == bar.to or line.distance_to(place_of(joint)) >= joint_clearance
  }
}

// Short bars that cross few others are the easiest to read, and chance does the rest.
fn tidiest(frame: Frame, choices: [Bar], edit rng: Rng) -> Bar? {
  laid = frame.bars.map(bar => Line(frame.joints, bar))
  scored = choices.map(bar => {
    line = Line(frame.joints, bar)
    crossings = laid.count(other => line.crosses(other))
    (line.length() + 45.0 * F64(crossings) + 110.0 * rng.float(), bar)
  })

  (try scored.min_by(choice => choice.0)).1
}

type Line { from: Point, to: Point }

fn Line.new(joints: [Joint], bar: Bar) -> Line {
  Line { from: place_of(joints[bar.from]), to: place_of(joints[bar.to]) }
}

fn Line.length(self) -> F64 { @from.distance_to(@to) }

fn Line.distance_to(self, place: Point) -> F64 {
  span = @to - @from
  nearest = ((place - @from).dot(span) / span.dot(span)).clamp(0.0, 1.0)
  @from.toward(@to, nearest).distance_to(place)
}

fn Line.crosses(self, other: Line) -> Bool { @separates(other) and other.separates(self) }

fn Line.separates(self, other: Line) -> Bool {
  span = @to - @from
  span.cross(other.from - @from) * span.cross(other.to - @from) < 0.0
}
