// The whole picture of the game in progress.
import /site/src/game/catalogue { designs }
import /site/src/session
import ./cat { Cat }
import ./couple { AskedBar, NextBar, Partner, Remark, You }
import ./framing { room_bounds, widening_for }
import ./piece { Piece }
import ./room { Lamp, NightWindow, Photograph, Room }
import ./shed { Shed }
import ./tags { Tags }

pub view Stage() {
  live darkness = F64(session.piece) / F64(designs.size)
  live frame = session.frame
  live description =
    "A {session.design.kind} of {@frame.joints.size} joints and {@frame.bars.size} bars"

  // A bar's role is told only after the verdict, or after its call.
  live roles = List.filled_by(
    if session.is_round_over or session.way == :bar_by_bar { session.bars_shown } else { 0 },
    at => session.round.assembly.role_of(at + 1),
  )
  live is_shaded = if session.is_round_over {
    session.replayed is not none or session.verdict == :folded
  } else {
    session.aids.shades_firm_parts
  }

  // The view stays wide through a replay, since the heap can come back at any moment.
  live widening = if session.phase == :released {
    session.round.collapses.get(session.added).map(widening_for) else 0.0
  } else {
    0.0
  }

  live bounds = room_bounds(session.pose, @widening, session.steps_fallen)

  <svg
    class="stage"
    viewBox={@bounds.view_box()}
    preserveAspectRatio="xMidYMax meet"
    role="img"
    aria-label={@description}
  >
    if session.is_practicing {
      <Shed/>
    } else {
      <Room darkness={@darkness}/>
      <Lamp/>
      <NightWindow darkness={@darkness}/>
      <Photograph warmth={session.evening.warmth()}/>
    }
    <g transform="translate(164 -212)">
      <Cat is_startled={session.reaction == :folded} has_page={session.aids == :unaided}/>
    </g>
    // The couple stand behind the frame, so that no hand hides a joint.
    <You/>
    <Partner/>
    // So does what the partner says of a fall, which may pass that way.
    if session.reaction == :folded { <Remark/> }
    <Piece
      design={session.design}
      frame={@frame}
      pose={session.pose}
      first_brace={@frame.bars.size - session.bars_shown}
      roles={@roles}
      is_shaded={@is_shaded}
      holders={session.holders}
    />
    <NextBar/>
    <AskedBar/>
    if not @roles.is_empty() {
      <Tags
        frame={@frame}
        pose={session.pose}
        roles={@roles}
        holders={session.holders}
        bounds={@bounds}
      />
    }
    if session.reaction != :folded { <Remark/> }
  </svg>
}
