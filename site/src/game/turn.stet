// The player's hold on one piece of furniture, from taking it to letting it go. Time is counted in
// beats, and the partner adds a bar at the end of each.

// What's holding the button down. Only that key or finger can let go.
pub type Hand = key(Text) | pointer(Int)

pub type Phase = ready | holding(Hand) | paused | released

// A press that's over this soon was a click, by someone who didn't know to hold.
const click_beats = 0.15

// `progress` is how far the partner has got with the next bar, from 0 to 1. `press_length`
// is how long the latest press has lasted.
pub type Turn {
  bar_count: Size,
  pub readonly phase: Phase = :ready,
  pub readonly added: Size = 0,
  pub readonly progress: F64 = 0.0,
  press_length: F64 = 0.0,
  pub readonly was_clicked: Bool = false,
}
  claim @added <= @bar_count
  // Letting go is final, so no bar can slip in afterward and change the verdict.
  claim every method {
    if (old @phase) == :released { identical(self, old self) }
  }

  // Nothing but letting go ends a turn.
  claim every method except [let_go] { (@phase == :released) == ((old @phase) == :released) }

pub fn Turn.new(bar_count: Size) -> Turn { Turn { bar_count } }

pub fn Turn.take_hold(edit self, take hand: Hand) {
  claim @added == old @added
  claim if (old @phase) is :holding(_) { identical(self, old self) }

  if @phase is not :ready | :paused { return }
  @phase = :holding(hand)
  @press_length = 0.0
}

// Returns true if a bar went in.
pub fn Turn.advance(edit self, beats: F64) -> Bool {
  // However long the page stalls, the player sees each bar before the next.
  claim @added == old @added + if result { 1 } else { 0 }
  claim if result { @phase is :holding(_) }

  if @phase is not :holding(_) { return false }
  @press_length += beats
  @progress = min(@progress + beats, 1.0)
  if @progress < 1.0 or @added == @bar_count { return false }
  @added += 1
  @progress = 0.0
  true
}

// Returns true if that ended the turn.
pub fn Turn.let_go(edit self, hand: Hand) -> Bool {
  claim @added == old @added
  claim result == (@phase == :released and (old @phase) == :holding(hand))
  claim if (old @phase) != :holding(hand) { identical(self, old self) }

  if @phase != :holding(hand) { return false }
  if @added == 0 and @press_length < click_beats {
    self = Turn { bar_count: @bar_count, was_clicked: true }
    return false
  }

  @phase = :released
  true
}

// For when the browser takes the press away. That's no choice of the player's, so it isn't judged.
pub fn Turn.interrupt(edit self) {
  claim @added == old @added

  if @phase is :holding(_) { @phase = :paused }
}

// The bars have run out, and the partner has waited a whole beat since.
pub fn Turn.has_outstayed(self) -> Bool { @added == @bar_count and @progress >= 1.0 }
