// A piece of furniture in some pose: its panels, its bars and its pins.
import /site/src/game/furniture { Design }
import /site/src/physics/film { Pose }
import /site/src/rules/frame { Frame }
import ./decor { Decor }
import ./shapes { polygon, segment, spot }

// The bars from `first_brace` on are those that the partner has added.
pub view Piece(design: Design, frame: Frame, pose: Pose, first_brace: Int) {
  <g class="piece" style.--paint={design.paint}>
    for at, panel in design.panels key at {
      corners = panel.corners.map(joint => pose[joint])
      <path class="panel" d={polygon(corners)}/>
      <Decor look={panel.look} corners={corners}/>
    }
    <g class="bars">
      for at, bar in frame.bars key at {
        <Plank
          path={segment(pose[bar.from], pose[bar.to])}
          kind={if at >= first_brace { :brace } else { :outline }}
        />
      }
    </g>
    for at, joint in frame.joints key at {
      <g class="joint" class.foot={joint.is_foot} transform="translate({spot(pose[at])})">
        if joint.is_foot {
          <path class="bracket" d="M -10 6 L -5 -3 a 5.5 5.5 0 0 1 10 0 L 10 6 Z"/>
        }
        <circle class="pin" r="3.3"/>
        <circle class="socket" r="1.1"/>
      </g>
    }
  </g>
}

pub type BarKind = outline | brace | carried

pub view Plank(path: Str, kind: BarKind) {
  <g class="bar {kind.name}">
    <path class="edge" d={path}/>
    <path class="wood" d={path}/>
  </g>
}
