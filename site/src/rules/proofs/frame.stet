// The linear algebra behind frame.stet's claims.
part of frame

// `hinge` can stand in for the frame's hinge at `kept`, once `bar` has stopped the one at
// `stopped`.
spec fn is_adjusted(frame: Frame, bar: Bar, stopped: Int, kept: Int, hinge: Hinge) -> Bool {
  0 <= kept < frame.hinges.size
    and hinge.lead == frame.hinges[kept].lead
    and allows(frame.joints, frame.bars, hinge.motion())
    and stretch(frame.joints, bar, hinge.motion()) == 0
    and every other in 0..frame.hinges.size {
      if other != stopped {
        (hinge.motion().speed(frame.hinges[other].lead) != 0) == (other == kept)
      }
    }
}

proof fn stretch_is_linear(joints: [Joint], bar: Bar, mix: Mix, scale: Int, blend: Motion) {
  require mix.is_multiple_of(blend, scale)
  claim scale * stretch(joints, bar, blend)
    == mix.a * stretch(joints, bar, mix.first) - mix.b * stretch(joints, bar, mix.second)
}

proof fn blend_is_allowed(frame: Frame, mix: Mix, scale: Int, blend: Motion) {
  require mix.is_multiple_of(blend, scale) and scale != 0
  require allows(frame.joints, frame.bars, mix.first)
    and allows(frame.joints, frame.bars, mix.second)
  claim allows(frame.joints, frame.bars, blend)

  prove every bar in frame.bars { stretch(frame.joints, bar, blend) == 0 } by {
    stretch_is_linear(frame.joints, bar, mix, scale, blend)
  }
}

spec fn taking_out(motion: Motion, hinge: Hinge) -> Mix {
  Mix {
    a: hinge.motion().speed(hinge.lead),
    first: motion,
    b: motion.speed(hinge.lead),
    second: hinge.motion(),
  }
}

// What's left of a motion when a hinge is taken out of it, so that the hinge's lead keeps still.
spec fn without(motion: Motion, hinge: Hinge) -> Motion {
  Motion {
    speeds: range_list(0, motion.speeds.size).map(at => taking_out(motion, hinge).speed(at)),
  }
}

proof fn take_out(frame: Frame, bar: Bar, motion: Motion, at: Int) {
  require 0 <= at < frame.hinges.size and allows(frame.joints, frame.bars, motion)

  spec hinge = frame.hinges[at]
  spec rest = without(motion, hinge)
  claim allows(frame.joints, frame.bars, rest)
  claim every other in 0..frame.hinges.size {
    if other == at or motion.speed(frame.hinges[other].lead) == 0 {
      rest.speed(frame.hinges[other].lead) == 0
    }
  }

  claim stretch(frame.joints, bar, rest)
    == hinge.motion().speed(hinge.lead) * stretch(frame.joints, bar, motion)
      - motion.speed(hinge.lead) * stretch(frame.joints, bar, hinge.motion())

  blend_is_allowed(frame, taking_out(motion, hinge), 1, rest)
}

// A bar that no hinge stretches isn't stretched by any motion. This takes the hinges out of the
// motion one at a time, until nothing moves.
proof fn follows_the_hinges(frame: Frame, bar: Bar, motion: Motion, left: Int) {
  require 0 <= left <= frame.hinges.size and allows(frame.joints, frame.bars, motion)
  require every hinge in frame.hinges { stretch(frame.joints, bar, hinge.motion()) == 0 }
  require every at in left..frame.hinges.size { motion.speed(frame.hinges[at].lead) == 0 }
  decreases left
  claim stretch(frame.joints, bar, motion) == 0

  if left > 0 {
    take_out(frame, bar, motion, left - 1)
    follows_the_hinges(frame, bar, without(motion, frame.hinges[left - 1]), left - 1)
  }
}

spec fn are_adjusted(frame: Frame, bar: Bar, stopped: Size, hinges: [Hinge]) -> Bool {
  stopped < frame.hinges.size
    and hinges.size == frame.hinges.size - 1
    and every i in 0..hinges.size {
      is_adjusted(frame, bar, stopped, skipping(stopped, i), hinges[i])
    }
}

// A motion that holds the remaining leads still can only be a multiple of the stopped hinge. That
// hinge stretches the new bar, so the multiple is zero.
proof fn stays_complete(frame: Frame, bar: Bar, stopped: Size, hinges: [Hinge], motion: Motion) {
  require are_adjusted(frame, bar, stopped, hinges)
  require stretch(frame.joints, bar, frame.hinges[stopped].motion()) != 0
  require allows(frame.joints, frame.bars + [bar], motion) and holds_leads(motion, hinges)
  claim motion.is_still()

  prove stretch(frame.joints, bar, motion) == 0
  prove every at in 0..frame.hinges.size {
    if at != stopped { motion.speed(frame.hinges[at].lead) == 0 }
  } by {
    prove hinges[if at < stopped { at } else { at - 1 }].lead == frame.hinges[at].lead
  }

  take_out(frame, bar, motion, stopped)
  rest = without(motion, frame.hinges[stopped])
  prove rest.is_still()
  prove stretch(frame.joints, bar, rest) == 0
  prove motion.speed(frame.hinges[stopped].lead) == 0
}
