// The whole picture of the game in progress.
import /site/src/session
import ./couple { NextBar, Partner, Remark, You }
import ./piece { Piece }
import ./room { Room }

pub view Stage() {
  live frame = session.frame
  live description =
    "A {session.design.kind} of {@frame.joints.size} joints and {@frame.bars.size} bars"

  <svg
    class="stage"
    viewBox="-190 -292 380 324"
    preserveAspectRatio="xMidYMax meet"
    role="img"
    aria-label={@description}
  >
    <Room lateness={0.0} tilt={12.0}/>
    <Partner/>
    <Piece
      design={session.design}
      frame={@frame}
      pose={session.pose}
      first_brace={@frame.bars.size - session.added}
    />
    <You/>
    <NextBar/>
    <Remark/>
  </svg>
}
