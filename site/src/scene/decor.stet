// What's drawn inside a panel. Each drawing is about 100 units square, around the origin.
import math { pi, tau }
import /site/src/game/furniture { Look }
import /site/src/physics/point { Point }
import ./shapes { spot }

// Stretches a drawing to fit these corners, so that it shears and flattens as its panel folds. This
// is the linear map that takes a regular polygon closest to them.
fn fitted_to(corners: [Point]) -> Text {
  count = F64(corners.size)
  var middle = Point {}, across = Point {}, up = Point {}
  for at, corner in corners {
    angle = tau * (F64(at) - 0.5) / count - pi / 2.0
    middle += corner / count
    across += corner * angle.cos()
    up += corner * angle.sin()
  }

  scale = 2.0 * (pi / count).cos() / (count * 50.0)
  (right, down) = (across * scale, up * -scale)
  "matrix({right.x} {-right.y} {down.x} {-down.y} {spot(middle)})"
}

pub view Decor(look: Look, corners: [Point]) {
  <g class="decor" transform={fitted_to(corners)}>
    match look {
      :bare => {}
      :drawer => <Drawer/>
      :left_door => <Door knob={24.0}/>
      :right_door => <Door knob={-24.0}/>
      :hatbox => <Hatbox/>
      :books => <Books/>
      :plant => <Plant/>
      :dial => <Dial/>
      :pendulum => <Pendulum/>
      :mirror => <Mirror/>
      :bottles => <Bottles/>
      :eye => <Eye/>
      :flower => <Flower/>
      :letter => <Letter/>
    }
  </g>
}

view Drawer() {
  <rect class="pale" x="-34" y="-28" width="68" height="56" rx="6"/>
  <rect class="deep" x="-14" y="-4" width="28" height="8" rx="4"/>
}

view Door(knob: F64) {
  <rect class="pale" x="-34" y="-39" width="68" height="78" rx="5"/>
  <rect class="deep" x={knob - 3.0} y="-9" width="6" height="18" rx="3"/>
}

view Hatbox() {
  <rect class="pale" x="-24" y="-8" width="48" height="48" rx="3"/>
  <rect class="deep" x="-28" y="-18" width="56" height="13" rx="3"/>
  <rect class="deep" x="-4" y="-8" width="8" height="48"/>
}

view Books() {
  <path class="pale" d="M -38 44 v -62 h 13 v 62 Z M -8 44 v -68 h 11 v 68 Z"/>
  <path class="deep" d="M -23 44 v -52 h 13 v 52 Z M 24 44 l -19 -54 l 11 -4 l 19 54 Z"/>
}

view Plant() {
  <path class="pale" d="M -13 44 l -5 -28 h 36 l -5 28 Z"/>
  <path
    class="deep"
    d="M 0 16 q -32 -6 -28 -36 q 22 6 28 36 q -14 -32 2 -52 q 12 24 -2 52 q 8 -30 30 -32 q -2 28 -30 32"
  />
}

view Dial() {
  <ellipse class="pale" rx="25" ry="38"/>
  <path class="deep" d="M -2 2 v -30 h 4 v 26 l 13 14 l -3 4 Z"/>
}

view Pendulum() {
  <rect class="pale" x="-1.5" y="-44" width="3" height="56"/>
  <ellipse class="pale" cy="16" rx="11" ry="20"/>
}

view Mirror() {
  <circle class="pale" r="40"/>
  <path class="glint" d="M -22 -2 l 20 -22 M -18 12 l 32 -35"/>
}

view Bottles() {
  for (x, y) in [(0, -20), (-18, 11), (18, 11)] key x {
    <circle class="pale" cx={x} cy={y} r="16"/>
    <circle class="deep" cx={x} cy={y} r="6"/>
  }
}

view Eye() {
  <circle class="pale" cx="-8" cy="-4" r="17"/>
  <circle class="pupil" cx="-4" cy="-4" r="7"/>
}

view Flower() {
  for turn in 0..6 {
    <ellipse class="pale" cy="-19" rx="8" ry="14" transform="rotate({60 * turn})"/>
  }
  <circle class="deep" r="8"/>
}

view Letter() {
  <g transform="rotate(45)">
    <rect class="pale" x="-30" y="-21" width="60" height="42" rx="3"/>
    <path class="deep" d="M 0 12 c -22 -14 -8 -28 0 -16 c 8 -12 22 2 0 16"/>
  </g>
}
