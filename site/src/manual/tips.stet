// The leaflet's three diagrams, which are all the theory that the game needs.

pub view Tips() {
  <ul class="tips">
    <li>
      <svg viewBox="0 0 84 52" aria-hidden="true">
        <path class="ghost" d="M 22 46 L 36 11 H 74 L 60 46"/>
        <path class="outline" d="M 22 46 V 8 H 60 V 46"/>
        <path class="helped" d="M 22 46 L 60 8"/>
        <Pins places="M 22 46 h 0 M 22 8 h 0 M 60 8 h 0 M 60 46 h 0"/>
      </svg>
      <strong>"Helps"</strong>
      "It crosses a part that could move."
    </li>
    <li>
      <svg viewBox="0 0 84 52" aria-hidden="true">
        <path class="outline filled" d="M 23 46 V 8 H 61 V 46"/>
        <path class="outline" d="M 23 46 L 61 8"/>
        <path class="doubled" d="M 23 8 L 61 46"/>
        <Pins places="M 23 46 h 0 M 23 8 h 0 M 61 8 h 0 M 61 46 h 0"/>
      </svg>
      <strong>"Doubles up"</strong>
      "That part was firm already."
    </li>
    <li>
      <svg viewBox="0 0 84 52" aria-hidden="true">
        <path class="outline filled" d="M 6 46 V 8 H 78 V 46"/>
        <path class="outline" d="M 6 46 L 42 8 V 46"/>
        <path class="doubled" d="M 42 8 L 78 46"/>
        <Pins places="M 6 46 h 0 M 6 8 h 0 M 42 8 h 0 M 42 46 h 0 M 78 8 h 0 M 78 46 h 0"/>
      </svg>
      <strong>"So does this"</strong>
      "An empty panel can be held by its neighbors."
    </li>
  </ul>
}

view Pins(places: Str) {
  <path class="ground" d="M 1 49 H 83"/>
  <path class="pins" d={places}/>
  <path class="pin-heads" d={places}/>
}
