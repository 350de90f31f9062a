// One way in which a frame can move, in exact whole numbers of any size. Nothing is rounded, so a
// speed that should be zero is zero.
import big { Integer, Nat }
import ./rigidity { Bar, Joint, Motion, stretch }

// `speeds` is laid out as a Motion's is. `lead` is the position of a speed that isn't zero in this
// hinge, but is in all of the frame's others, which keeps any hinge from being a blend of the rest.
pub data Hinge { lead: Size, speeds: List<Integer> }

pub spec fn Hinge.motion(self) -> Motion { Motion { speeds: @speeds.map(speed => speed.value()) } }

// One joint slides across or up, by itself.
pub fn Hinge.slide(lead: Size, size: Size) -> Hinge {
  claim result.lead == lead and result.speeds.size == size
  claim every at in 0..size {
    result.motion().speed(at) == if at == lead { 1 } else { 0 }
  }

  Hinge {
    lead,
    speeds: List.filled_by(size, at => Integer.from_int(if at == lead { 1 } else { 0 })),
  }
}

pub fn Hinge.stretch_of(self, joints: [Joint], bar: Bar) -> Integer {
  require bar.fits(joints) and @speeds.size == 2 * joints.size
  claim result.value() == stretch(joints, bar, @motion())

  (from, to) = (joints[bar.from], joints[bar.to])
  across = @speeds[2 * bar.to].sub(@speeds[2 * bar.from])
  up = @speeds[2 * bar.to + 1].sub(@speeds[2 * bar.from + 1])
  across.mul_int(to.x - from.x).add(up.mul_int(to.y - from.y))
}

// `a` times one motion, less `b` times another.
pub spec data Mix { a: Int, first: Motion, b: Int, second: Motion }

pub spec fn Mix.speed(self, at: Int) -> Int { @a * @first.speed(at) - @b * @second.speed(at) }

pub spec fn Mix.is_multiple_of(self, blend: Motion, scale: Int) -> Bool {
  blend.speeds.size == @first.speeds.size
    and blend.speeds.size == @second.speeds.size
    and every at in 0..blend.speeds.size { scale * blend.speed(at) == @speed(at) }
}

// Returns `a` times this hinge less `b` times the other, in lowest terms, and the factor that was
// divided out. Without that division, the numbers would double in length at each bar.
pub fn Hinge.blend(self, a: Integer, other: Hinge, b: Integer) -> (Hinge, Integer) {
  require other.speeds.size == @speeds.size
  claim result.0.lead == @lead and result.1.value() != 0
  spec mix = Mix { a: a.value(), first: @motion(), b: b.value(), second: other.motion() }
  claim mix.is_multiple_of(result.0.motion(), result.1.value())

  var speeds = List<Integer>()
  for at, speed in @speeds {
    invariant speeds.size == at
    invariant every i in 0..at {
      speeds[i].value() == a.value() * @speeds[i].value() - b.value() * other.speeds[i].value()
    }

    speeds.push(a.mul(speed).sub(b.mul(other.speeds[at])))
  }

  factor = common_factor(speeds)
  if divided(speeds, factor) is some(smaller) {
    return (Hinge { lead: @lead, speeds: smaller }, factor)
  }

  (Hinge { lead: @lead, speeds }, Integer.from_int(1))
}

fn common_factor(numbers: [Integer]) -> Integer {
  var factor = Nat.zero()
  for number in numbers { factor = factor.gcd(number.magnitude) }
  factor.to_integer()
}

// This is none unless the factor divides every number exactly.
fn divided(numbers: [Integer], factor: Integer) -> List<Integer>? {
  claim if result is some(quotients) {
    factor.value() != 0 and quotients.size == numbers.size and every at in 0..numbers.size {
      factor.value() * quotients[at].value() == numbers[at].value()
    }
  }

  if factor.is_zero() { return none }
  var quotients = List<Integer>()
  for number in numbers {
    division = try number.div_rem_truncated(factor)
    if not division.remainder.is_zero() { return none }
    quotients.push(division.quotient)
  }

  quotients
}
