// The player's hold on one piece of furniture, from taking it to letting it go. Time is counted in
// beats, and the partner adds a bar at the end of each.

// What's holding the button down. Only that key or finger can let go. A key goes by its code, since
// its name can change while it's down, and two keys can share one.
pub type Hand = key(Text) | pointer(Int)

pub type Phase = ready | holding(Hand) | paused | released

// A press that's over this soon was a click, by someone who didn't know to hold.
const click_beats = 0.15

// `progress` is how far the partner has got with the next bar, from 0 to 1. `press_length`
// is how long the latest press has lasted, and `was_clicked` says that it was only a click.
pub type Turn {
  pub readonly bar_count: Size,
  pub readonly phase: Phase = :ready,
  pub readonly added: Size = 0,
  pub readonly progress: F64 = 0.0,
  pub readonly press_length: F64 = 0.0,
  pub readonly was_clicked: Bool = false,
}
  claim @added <= @bar_count
  claim if @phase == :ready { @added == 0 }
  claim every method { @bar_count == old @bar_count }
  // Letting go is final, so no bar can slip in afterward and change the verdict.
  claim every method {
    if (old @phase) == :released { identical(self, old self) }
  }

  // Nothing but letting go ends a turn, and nothing but time adds a bar.
  claim every method except [let_go] { (@phase == :released) == ((old @phase) == :released) }
  claim every method except [advance] { @added == old @added }

pub fn Turn.new(bar_count: Size) -> Turn {
  claim result.is_fresh() and result.bar_count == bar_count

  Turn { bar_count }
}

// A turn that's come back to. Nobody has hold, and no bar is on its way.
pub fn Turn.resumed(bar_count: Size, added: Size, is_let_go: Bool) -> Turn {
  require added <= bar_count

  phase: Phase = if is_let_go { :released } else if added > 0 { :paused } else { :ready }
  Turn { bar_count, phase, added }
}

// Nobody has hold, and the partner hasn't begun.
pub spec fn Turn.is_fresh(self) -> Bool { @phase == :ready and @added == 0 and @progress == 0.0 }

pub fn Turn.take_hold(edit self, take hand: Hand) {
  claim if (old @phase) is :ready | :paused {
    identical(self, Turn {
      ..old self,
      phase: :holding(hand),
      press_length: 0.0,
      was_clicked: false,
    })
  } else {
    identical(self, old self)
  }

  if @phase is not :ready | :paused { return }
  @phase = :holding(hand)
  @press_length = 0.0
  @was_clicked = false
}

// Returns true if a bar went in.
pub fn Turn.advance(edit self, beats: F64) -> Bool {
  // However long the page stalls, the player sees each bar before the next.
  claim @added == old @added + if result { 1 } else { 0 }
  claim @phase == old @phase
  claim if @phase is not :holding(_) { not result and identical(self, old self) }

  // During a hold, a bar goes in just when its beat is over, and the next has a whole beat too.
  claim if @phase is :holding(_) and old @added < @bar_count {
    result == (old @progress + beats >= 1.0)
      and identical(@progress, if result { 0.0 } else { old @progress + beats })
  }

  claim if @phase is :holding(_) { identical(@press_length, old @press_length + beats) }

  if @phase is not :holding(_) { return false }
  @press_length += beats
  @progress = min(@progress + beats, 1.0)
  is_due = @progress >= 1.0 and @added < @bar_count
  if not is_due { return false }
  @added += 1
  @progress = 0.0
  true
}

// Whether letting go now would make the press a quick click.
pub spec fn Turn.is_mere_click(self) -> Bool { @press_length < 0.15 }

// Returns true if that ended the turn.
pub fn Turn.let_go(edit self, hand: Hand) -> Bool {
  claim result == (@phase == :released and (old @phase) == :holding(hand))
  claim if (old @phase) != :holding(hand) { identical(self, old self) }

  // The hand that has hold is always heard. After a click the partner goes back to waiting, and
  // any other press is judged.
  claim if (old @phase) == :holding(hand) {
    if (old self).is_mere_click() {
      @was_clicked
        and if @added == 0 { @is_fresh() } else { @phase == :paused and @progress == 0.0 }
    } else {
      @phase == :released
    }
  }

  if @phase != :holding(hand) { return false }
  if @press_length < click_beats {
    @phase = if @added == 0 { :ready } else { :paused }
    @progress = 0.0
    @was_clicked = true
    return false
  }

  @phase = :released
  true
}

// For when the browser takes the press away. That's no choice of the player's, so it isn't judged.
// The partner puts down the bar that was on its way, so that it can't land the moment they're back.
pub fn Turn.interrupt(edit self) {
  claim if (old @phase) is :holding(_) {
    identical(self, Turn { ..old self, phase: :paused, progress: 0.0 })
  } else {
    identical(self, old self)
  }

  if @phase is not :holding(_) { return }
  @phase = :paused
  @progress = 0.0
}

// The bars have run out, and the partner has waited a whole beat since.
pub fn Turn.has_outstayed(self) -> Bool { @added == @bar_count and @progress >= 1.0 }

// The page never calls this. It plays out a hold, for the sake of its claim.
// A player can stop at whichever bar they choose, even if they're interrupted before every one.
pub fn can_stop_at(bar: Size, bar_count: Size, hand: Hand) -> Bool {
  require 1 <= bar <= bar_count
  claim result

  var turn = Turn(bar_count)
  turn.take_hold(hand)
  for at in 0..bar {
    invariant turn.bar_count == bar_count and turn.phase == :holding(hand)
    invariant turn.added == at and if at > 0 { not turn.is_mere_click() }

    turn.interrupt()
    turn.take_hold(hand)
    _ = turn.advance(1.0)
  }

  turn.let_go(hand) and turn.added == bar
}

// The page never calls this. It plays out a pause, for the sake of its claim.
// Wherever in a beat an interruption comes, it costs the player nothing. On coming back, a click
// isn't taken for letting go, and there's a whole beat in which to let go with the same bars in.
pub fn loses_nothing_to_a_pause(take turn: Turn, hand: Hand, beats_held: F64) -> Bool {
  require turn.phase is :holding(_) and 0.0 <= beats_held < 1.0
  claim result

  added = turn.added
  turn.interrupt()
  turn.take_hold(hand)
  _ = turn.advance(beats_held)
  is_judged = turn.let_go(hand)
  turn.added == added and is_judged == (beats_held >= 0.15)
}
