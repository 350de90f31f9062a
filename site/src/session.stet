// The game in progress, and the clock that moves it.
import math { pi }
import router
import ./game/catalogue { designs }
import ./game/evening { Evening, Order, last_order }
import ./game/round { Round, deal }
import ./game/turn { Hand, Turn }
import ./keepsakes
import ./physics/fold { Sway, poses_a_second }
import ./physics/film { Pose }
import ./rules/assembly { Outcome }
import ./sounds

// Seconds after letting go. A frame hangs for a moment, then the couple react, then it's scored.
const suspense = 0.3
const reaction_delay = 0.6
const verdict_delay = 1.0

pub var evening = Evening(order_in_address() else random_order())
pub var piece: Size = 0
pub var is_over = false

// Dealing takes a moment, so it follows the order number alone, and not the whole evening.
live order = @evening.order
pub live round: Round = deal(@order, @piece)
pub live design = designs[@piece]
live beat_seconds = F64(@design.beat.ms()) / 1000.0 * if keepsakes.is_slow { 2.0 } else { 1.0 }

pub var turn = Turn(@round.assembly.braces.size)
pub live added = @turn.added
pub live phase = @turn.phase

// After the verdict, the player can look at the frame as it was after any bar.
pub var replayed: Size? = none
pub live bars_shown = @replayed else @added
pub live frame = @round.assembly.stages[@bars_shown]

// Seconds since the page opened, and since the player let go.
var seconds = 0.0
var seconds_alone = 0.0

// These are all the same outcome, as the frame, the couple and the leaflet each come to show it.
live outcome: Outcome? = if @phase == :released { @round.assembly.let_go(@added) } else { none }

pub live reaction: Outcome? = if @seconds_alone >= reaction_delay and @replayed is none {
  @outcome
} else {
  none
}

pub live verdict: Outcome? = @evening.finished.get(@piece)?.outcome

// How far the frame is leaning along its hinges, from -1 to 1.
var swing = 0.0
live sway = Sway(@frame)

live is_falling = @outcome == :folded and @seconds_alone >= suspense and @replayed is none

pub live pose: Pose = if @is_falling {
  steps = (@seconds_alone - suspense) * F64(poses_a_second)
  @round.collapses[@added].pose_at(steps.to_int_clamped())
} else {
  @sway.pose_at(@swing)
}

// In hand, a wobble dies down as each bar lands, so that the bar meets its joints.
fn wanted_swing() -> F64 {
  match @phase {
    _ if @phase == :ready or @replayed is not none => (2.4 * @seconds).sin()
    :holding(_) if @design.help.wobbles_in_hand =>
      0.7 * (pi * @turn.progress).sin() * (4.0 * pi * @turn.progress).sin()
    else => 0.0
  }
}

task keep_time {
  var last_frame = await Window.next_frame()
  loop {
    now = await Window.next_frame()

    // If the page stalls, the partner stalls with it.
    tick(min(now - last_frame, 100.0) / 1000.0)
    last_frame = now
  }
}

fn tick(elapsed: F64) {
  @seconds += elapsed
  if @phase == :released { leave_alone(elapsed) }
  if @turn.advance(elapsed / @beat_seconds) { sounds.knock() }
  @swing += (wanted_swing() - @swing) * min(16.0 * elapsed, 1.0)
}

fn leave_alone(elapsed: F64) {
  @seconds_alone += elapsed
  if @verdict is not none or @seconds_alone < verdict_delay { return }
  @evening.finish(@round, @added)
  if @evening.is_complete() { keepsakes.note_score(@evening.score()) }
}

// A key that's let go in another window is never reported.
task pause_when_away {
  loop {
    await Window.wait_for(["blur", "visibilitychange"])
    interrupt()
  }
}

pub fn take_hold(hand: Hand) {
  sounds.wake()
  @turn.take_hold(hand)
}

pub fn interrupt() { @turn.interrupt() }

pub fn let_go(hand: Hand) {
  sounds.wake()
  if @turn.let_go(hand) and @outcome is some(outcome) { sounds.react_to(outcome) }
}

// Choosing the same bar again goes back to how the frame was left.
pub fn replay(number: Size) {
  @replayed = if @replayed == number { none } else { number }
}

// Goes on from a verdict, to the next piece or to the end.
pub fn move_on() {
  if @verdict is none { return }
  if @evening.is_complete() { @is_over = true } else { unpack(@piece + 1) }
}

// The old order leaves the address, so that a reload doesn't bring it back.
pub fn start_again() {
  if router.query("order") is not none { router.replace("?") }
  @evening = Evening(random_order())
  @is_over = false
  unpack(0)
}

fn unpack(piece: Size) {
  @piece = piece
  @turn = Turn(@round.assembly.braces.size)
  @replayed = none
  @seconds_alone = 0.0
}

fn order_in_address() -> Order? { Order.of(try router.query("order")?.to_int()) }

fn random_order() -> Order { 1 + Random.below(last_order) }
