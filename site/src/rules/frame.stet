// A frame of pinned bars, which knows every way that it can still move.
//
// With no bars, each joint that isn't a foot can slide across and up. A new bar either stretches
// under none of the hinges that are left, and changes nothing, or else it takes exactly one away.
import ./hinge { Hinge, Mix }
import ./rigidity { Bar, Joint, Motion, allows, is_rigid, stretch }

part proofs/frame

pub type Frame {
  pub readonly joints: List<Joint>,
  pub readonly bars: List<Bar>,
  pub readonly hinges: List<Hinge>,
}
  claim every bar in @bars { bar.fits(@joints) }
  // Each hinge is a motion that the frame allows.
  claim every hinge in @hinges { allows(@joints, @bars, hinge.motion()) }
  claim are_distinct(@hinges)
  claim are_complete(@joints, @bars, @hinges)

// Each hinge moves its own lead, and no other hinge's.
spec fn are_distinct(hinges: [Hinge]) -> Bool {
  every i in 0..hinges.size {
    every j in 0..hinges.size { (hinges[i].motion().speed(hinges[j].lead) != 0) == (i == j) }
  }
}

// No way of moving has been missed: with every lead held still, nothing else can move.
spec fn are_complete(joints: [Joint], bars: [Bar], hinges: [Hinge]) -> Bool {
  every motion: Motion {
    if allows(joints, bars, motion) and holds_leads(motion, hinges) { motion.is_still() }
  }
}

spec fn holds_leads(motion: Motion, hinges: [Hinge]) -> Bool {
  every hinge in hinges { motion.speed(hinge.lead) == 0 }
}

pub fn Frame.new(take joints: List<Joint>) -> Frame {
  claim result.joints == joints and result.bars.is_empty()

  size = 2 * joints.size
  var hinges = List<Hinge>()
  for at in 0..size {
    invariant every hinge in hinges {
      hinge.lead < at and hinge.speeds.size == size and not joints[hinge.lead / 2].is_foot
    }

    invariant every hinge in hinges {
      every i in 0..size {
        hinge.motion().speed(i) == if i == hinge.lead { 1 } else { 0 }
      }
    }

    invariant every i in 0..at {
      joints[i / 2].is_foot or any hinge in hinges { hinge.lead == i }
    }

    if not joints[at / 2].is_foot { hinges.push(Hinge.slide(at, size)) }
  }

  Frame { joints, bars: [], hinges }
}

pub fn Frame.stands(self) -> Bool {
  claim result == is_rigid(@joints, @bars)

  // Any hinge that's left is itself a motion that shows the frame isn't rigid.
  prove if @hinges.size > 0 {
    allows(@joints, @bars, @hinges[0].motion()) and not @hinges[0].motion().is_still()
  }

  @hinges.is_empty()
}

// A bar is redundant if it would stop none of the motions that the frame allows.
pub spec fn Frame.is_redundant(self, bar: Bar) -> Bool {
  every motion: Motion {
    if allows(@joints, @bars, motion) { stretch(@joints, bar, motion) == 0 }
  }
}

pub fn Frame.is_stiffened_by(self, bar: Bar) -> Bool {
  require bar.fits(@joints)
  claim result == not @is_redundant(bar)

  @first_hinge_stopped_by(bar) is not none
}

fn Frame.first_hinge_stopped_by(self, bar: Bar) -> Size? {
  require bar.fits(@joints)
  claim (result is none) == @is_redundant(bar)
  claim if result is some(at) {
    at < @hinges.size and stretch(@joints, bar, @hinges[at].motion()) != 0
  }

  for at, hinge in @hinges {
    if not hinge.stretch_of(@joints, bar).is_zero() { return at }
  }

  prove every motion: Motion {
    if allows(@joints, @bars, motion) { stretch(@joints, bar, motion) == 0 }
  } by {
    follows_the_hinges(self, bar, motion, @hinges.size)
  }

  none
}

pub fn Frame.with_bar(self, bar: Bar) -> Frame {
  require bar.fits(@joints)
  claim result.joints == @joints and result.bars == @bars + [bar]

  // A redundant bar never helps, and any other takes away just one hinge.
  claim if @is_redundant(bar) {
    result.hinges == @hinges
  } else {
    result.hinges.size == @hinges.size - 1
  }

  (joints, bars) = (copy @joints, copy @bars + [bar])
  stopped = @first_hinge_stopped_by(bar) else return Frame { joints, bars, hinges: copy @hinges }

  var hinges = List<Hinge>()
  for at in 0..@hinges.size - 1 {
    invariant hinges.size == at

    // Every other hinge survives, changed just enough to suit the new bar.
    invariant every i in 0..at {
      is_adjusted(self, bar, stopped, skipping(stopped, i), hinges[i])
    }

    hinges.push(@adjusted(bar, stopped, skipping(stopped, at)))
  }

  prove every motion: Motion {
    if allows(@joints, bars, motion) and holds_leads(motion, hinges) { motion.is_still() }
  } by {
    stays_complete(self, bar, stopped, hinges, motion)
  }

  Frame { joints, bars, hinges }
}

// The position of the item that comes `at` places in, when the one at `gap` is left out.
fn skipping(gap: Size, at: Size) -> Int {
  if at < gap { at } else { Int(at) + 1 }
}

// Mixes just enough of the stopped hinge into another one that the new bar keeps its length.
fn Frame.adjusted(self, bar: Bar, stopped: Size, kept: Int) -> Hinge {
  require bar.fits(@joints)
    and stopped < @hinges.size
    and 0 <= kept < @hinges.size
    and kept != stopped
  proved require stretch(@joints, bar, @hinges[stopped].motion()) != 0
  claim is_adjusted(self, bar, stopped, kept, result)

  (hinge, pivot) = (@hinges[kept], @hinges[stopped])
  (a, b) = (pivot.stretch_of(@joints, bar), hinge.stretch_of(@joints, bar))
  if b.is_zero() { return hinge }

  (blend, scale) = hinge.blend(a, pivot, b)
  spec mix = Mix { a: a.value(), first: hinge.motion(), b: b.value(), second: pivot.motion() }
  proof blend_is_allowed(self, mix, scale.value(), blend.motion())
  proof stretch_is_linear(@joints, bar, mix, scale.value(), blend.motion())
  blend
}
