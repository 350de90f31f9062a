// What it means for a frame of pinned bars to be rigid. This file only defines the words, and
// frame.stet works the answer out.

// A pin, at a whole number of centimeters across the room and above the floor. A foot is pinned to
// the floor, so bars can turn about it but it never moves.
pub data Joint { x: Int, y: Int, is_foot: Bool = false }

// A bar that joins two joints, which are given by their positions in the frame's list.
pub data Bar { from: Size, to: Size }

pub fn Bar.fits(self, joints: [Joint]) -> Bool { @from < joints.size and @to < joints.size }

// A way to set the joints moving. Joint j has its speed across at 2j, and its speed up at 2j + 1.
// Whole numbers are enough, since any fractions could be scaled up together.
pub spec data Motion { speeds: List<Int> }

pub spec fn Motion.speed(self, at: Int) -> Int { @speeds.get(at) else 0 }

pub spec fn Motion.is_still(self) -> Bool {
  every at in 0..@speeds.size { @speed(at) == 0 }
}

// How fast a motion would lengthen a bar, times that bar's length.
pub spec fn stretch(joints: [Joint], bar: Bar, motion: Motion) -> Int {
  if not bar.fits(joints) { return 0 }
  (from, to) = (joints[bar.from], joints[bar.to])
  (to.x - from.x) * (motion.speed(2 * bar.to) - motion.speed(2 * bar.from))
    + (to.y - from.y) * (motion.speed(2 * bar.to + 1) - motion.speed(2 * bar.from + 1))
}

// A frame allows a motion that moves no foot, and that neither stretches nor squeezes any bar.
pub spec fn allows(joints: [Joint], bars: [Bar], motion: Motion) -> Bool {
  motion.speeds.size == 2 * joints.size
    and (every at in 0..2 * joints.size {
      if joints[at / 2].is_foot { motion.speed(at) == 0 }
    })
    and (every bar in bars { stretch(joints, bar, motion) == 0 })
}

// A frame is rigid if all that it allows is to keep still.
pub spec fn is_rigid(joints: [Joint], bars: [Bar]) -> Bool {
  every motion: Motion {
    if allows(joints, bars, motion) { motion.is_still() }
  }
}
