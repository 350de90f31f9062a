// The cat, who takes no side. It sits at the origin.

pub view Cat(is_startled: Bool = false, has_page: Bool = false) {
  <g class="cat" class.startled={is_startled}>
    <path class="tail" d="M 6 -2 q 9 1 7 9 q -2 7 2 10"/>
    <path class="fur" d="M -8 0 q -3 -12 3 -18 h 8 q 8 6 6 18 Z"/>
    <path class="fur" d="M -9 -21 l 0.5 -10 l 5.5 4 h 4 l 5.5 -4 l 0.5 10 a 8 6.5 0 0 1 -16 0"/>
    <ellipse class="bib" cx="-1" cy="-7" rx="3.4" ry="6"/>
    if is_startled {
      for x in [-5, 3] { <circle class="wide-eye" cx={x} cy="-22" r="2"/> }
    } else {
      <path class="eyes" d="M -6.5 -22 h 3 M 1.5 -22 h 3"/>
    }
    if has_page {
      <path class="page" d="M -3 -18.5 l -11 4 l 2 3 l -1 3 l 3 1 l 0 3 l 11 -5 Z"/>
    }
    <circle class="nose" cx="-1" cy="-19.3" r="0.9"/>
  </g>
}
