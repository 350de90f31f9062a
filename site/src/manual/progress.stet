// The evening so far: a silhouette of each piece with its points, and the score.
import /site/src/game/catalogue { designs }
import /site/src/game/furniture { Design }
import /site/src/physics/film { Pose }
import /site/src/physics/point { Point }
import /site/src/rules/assembly { points }
import /site/src/scene/framing { silhouette_bounds }
import /site/src/scene/shapes { polygon }
import /site/src/session
import ./words

pub view Progress() {
  <div class="progress">
    <ol aria-label="Tonight's furniture">
      for at, design in designs key at {
        if session.evening.finished.get(at) is some(piece) {
          <li class="done tone-{words.tone(piece.outcome)}" aria-current={at == session.piece}>
            <Silhouette design={design} pose={piece.pose}/>
            <span>{points(piece.outcome)}</span>
          </li>
        } else {
          <li aria-current={at == session.piece}>
            <Silhouette design={design} pose={as_designed(design)}/>
            <span aria-hidden="true">"·"</span>
          </li>
        }
      }
    </ol>
    <p class="score"><strong id="score">{session.evening.score()}</strong><span>"points"</span></p>
  </div>
}

fn as_designed(design: Design) -> Pose {
  design.places.map(((x, y)) => Point { x: F64(x), y: F64(y) })
}

view Silhouette(design: Design, pose: Pose) {
  <svg
    viewBox={silhouette_bounds(pose).view_box()}
    preserveAspectRatio="xMidYMax meet"
    role="img"
    aria-label={design.kind}
  >
    for at, panel in design.panels key at {
      <path d={polygon(panel.corners.map(joint => pose[joint]))}/>
    }
  </svg>
}
