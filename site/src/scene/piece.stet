// A piece of furniture in some pose: its panels, its bars and its pins.
import /site/src/game/furniture { Design }
import /site/src/physics/film { Pose }
import /site/src/rules/assembly { Role }
import /site/src/rules/frame { Frame }
import ./decor { Decor }
import ./shading { Shading }
import ./shapes { polygon, segment, spot }

// The bars from `first_brace` on are the partner's. Given their `roles`, they're colored. Given the
// `holders` of the last bar, those are lit, and the ones before it are dimmed.
pub view Piece(
  design: Design,
  frame: Frame,
  pose: Pose,
  first_brace: Int,
  roles: [Role] = [],
  is_shaded: Bool = false,
  holders: List<Size>? = none,
) {
  <g class="piece" class.shaded={is_shaded} style.--paint={design.paint}>
    for at, panel in design.panels key at {
      <path class="panel" d={polygon(panel.corners.map(joint => pose[joint]))}/>
    }
    if is_shaded {
      <Shading panels={design.panels} frame={frame} pose={pose}/>
    }
    for at, panel in design.panels key at {
      <Decor look={panel.look} corners={panel.corners.map(joint => pose[joint])}/>
    }
    <g class="bars">
      for at, bar in frame.bars key at {
        <Plank
          path={segment(pose[bar.from], pose[bar.to])}
          kind={if at >= first_brace { :brace } else { :outline }}
          role={roles.get(at - first_brace)}
          light={light_on(at, frame, holders)}
        />
      }
    </g>
    for at, joint in frame.joints key at { <Pin place={spot(pose[at])} is_foot={joint.is_foot}/> }
  </g>
}

pub type Light = unlit | lit | dim | picked

pub fn light_on(bar: Size, frame: Frame, holders: List<Size>?) -> Light {
  lit = holders else return :unlit
  if lit.has(bar) { :lit } else if bar + 1 == frame.bars.size { :picked } else { :dim }
}

pub type BarKind = outline | brace | carried

pub view Plank(path: Str, kind: BarKind, role: Role? = none, light: Light = :unlit) {
  <g class="bar {kind.name} role-{role?.name else "untold"} {light.name}">
    if light == :lit { <path class="glow" d={path}/> }
    <path class="edge" d={path}/>
    <path class="wood" d={path}/>
  </g>
}

view Pin(place: Str, is_foot: Bool) {
  <g class="joint" class.foot={is_foot} transform="translate({place})">
    if is_foot {
      <path class="bracket" d="M -10 6 L -5 -3 a 5.5 5.5 0 0 1 10 0 L 10 6 Z"/>
    }
    <circle class="pin" r="3.3"/>
    <circle class="socket" r="1.1"/>
  </g>
}
