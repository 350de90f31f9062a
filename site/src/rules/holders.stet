// Why a brace was redundant: the bars that already held its ends.
import ./assembly { Assembly }
import ./frame { Frame }
import ./rigidity { Bar, Joint, Motion, allows, stretch }

// With the feet pinned, the frame's bars at these positions are enough to make `bar` redundant.
pub spec fn are_enough(frame: Frame, positions: [Size], bar: Bar) -> Bool {
  every motion: Motion {
    if is_allowed_by(frame, positions, motion) { stretch(frame.joints, bar, motion) == 0 }
  }
}

spec fn is_allowed_by(frame: Frame, positions: [Size], motion: Motion) -> Bool {
  allows(frame.joints, [], motion) and every at in positions {
    at < frame.bars.size and stretch(frame.joints, frame.bars[at], motion) == 0
  }
}

// Without the one at `spared`, they aren't.
spec fn is_needed(frame: Frame, positions: [Size], spared: Size, bar: Bar) -> Bool {
  not are_enough(frame, positions.filter(at => at != spared), bar)
}

// It's one of the frame's own bars, or one of the first `added` braces and took out a wobble.
spec fn is_working(assembly: Assembly, added: Int, at: Int) -> Bool {
  brace = at - assembly.stages[0].bars.size
  brace < 0
    or (brace < added <= assembly.braces.size
      and not assembly.stages[brace].is_redundant(assembly.braces[brace]))
}

// The bars that held the ends of a brace before it went in, by their positions in the frame's list,
// where its own come first. Braces are numbered from 1, and one that helped has no holders.
pub fn holders_of(assembly: Assembly, number: Int) -> List<Size>? {
  require 1 <= number <= assembly.braces.size
  spec before = assembly.stages[number - 1]
  spec brace = assembly.braces[number - 1]
  claim (result is not none) == before.is_redundant(brace)
  claim if result is some(holders) {
    are_enough(before, holders, brace) and every at in holders {
      is_working(assembly, number - 1, at) and is_needed(before, holders, at, brace)
    }
  }

  (frame, bar) = (assembly.stages[number - 1], assembly.braces[number - 1])
  if frame.is_stiffened_by(bar) { return none }
  working = working_bars(assembly, number - 1)
  prove every motion: Motion {
    if is_allowed_by(frame, working, motion) { stretch(frame.joints, bar, motion) == 0 }
  } by {
    others_add_nothing(assembly, number - 1, working, motion, number - 1)
  }

  pared_down(frame, working, bar)
}

// The frame's own bars, and those of the first `added` braces that took out a wobble.
fn working_bars(assembly: Assembly, added: Size) -> List<Size> {
  require added <= assembly.braces.size
  claim every at in result { is_working(assembly, added, at) }
  claim every at in 0..assembly.stages[added].bars.size {
    if is_working(assembly, added, at) { result.has(at) }
  }

  own = assembly.stages[0].bars.size
  var positions = List.filled_by(own, at => Size(at))
  for done in 0..added {
    if assembly.stages[done].is_stiffened_by(assembly.braces[done]) { positions.push(own + done) }
  }

  positions
}

// A motion that the working bars allow is one that the whole frame does, since each brace that's
// left out was redundant.
proof fn others_add_nothing(
  assembly: Assembly,
  added: Size,
  working: [Size],
  motion: Motion,
  upto: Size,
) {
  require upto <= added <= assembly.braces.size
  require every at in 0..assembly.stages[added].bars.size {
    if is_working(assembly, added, at) { working.has(at) }
  }

  require is_allowed_by(assembly.stages[added], working, motion)
  decreases upto
  claim allows(assembly.stages[upto].joints, assembly.stages[upto].bars, motion)

  if upto > 0 {
    others_add_nothing(assembly, added, working, motion, upto - 1)
  }
}

// Leaves out each bar in turn, unless the others wouldn't be enough without it.
fn pared_down(frame: Frame, candidates: [Size], bar: Bar) -> List<Size> {
  require bar.fits(frame.joints) and every at in candidates { at < frame.bars.size }
  proved require are_enough(frame, candidates, bar)
  claim are_enough(frame, result, bar)
  claim every at in result { candidates.has(at) and is_needed(frame, result, at, bar) }

  var kept: List<Size> = candidates
  for tried, spared in candidates {
    invariant are_enough(frame, kept, bar)
    invariant every at in candidates[..tried] {
      if kept.has(at) { is_needed(frame, kept, at, bar) }
    }

    others = kept.filter(at => at != spared)
    if not can_hold(frame, others, bar) { continue }
    prove every at in others {
      if is_needed(frame, kept, at, bar) { is_needed(frame, others, at, bar) }
    } by {
      more_are_enough(frame, others.filter(it => it != at), kept.filter(it => it != at), bar)
    }

    kept = others
  }

  kept
}

// So a bar that was needed is still needed once others have been left out.
proof fn more_are_enough(frame: Frame, fewer: [Size], more: [Size], bar: Bar) {
  require every at in fewer { more.has(at) }
  claim if are_enough(frame, fewer, bar) { are_enough(frame, more, bar) }
}

fn can_hold(frame: Frame, positions: [Size], bar: Bar) -> Bool {
  require bar.fits(frame.joints) and every at in positions { at < frame.bars.size }
  claim result == are_enough(frame, positions, bar)

  var alone = Frame(frame.joints)
  for done, at in positions {
    invariant alone.joints == frame.joints and alone.bars.size == done
    invariant every i in 0..done { alone.bars[i] == frame.bars[positions[i]] }

    alone = alone.with_bar(frame.bars[at])
  }

  not alone.is_stiffened_by(bar)
}
