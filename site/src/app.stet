import ./game/catalogue { designs }
import ./game/round { deal }
import ./physics/film { rest_pose }
import ./scene/piece { Piece }
import ./scene/room { Room }

live round = deal(1, 0)

view Page() {
  live frame = @round.assembly.stages[0]

  <main>
    <svg
      class="stage"
      viewBox="-190 -272 380 304"
      preserveAspectRatio="xMidYMax meet"
      role="img"
      aria-label="A wardrobe"
    >
      <Room lateness={0.0} tilt={12.0}/>
      <Piece design={designs[0]} frame={@frame} pose={rest_pose(@frame.joints)}/>
    </svg>
  </main>
}
