// The braces' numbers.
import page
import viewport
import /site/src/physics/film { Pose, rest_pose }
import /site/src/rules/assembly { Role }
import /site/src/rules/frame { Frame }
import ./framing { Bounds }
import ./piece { light_on }
import ./shapes { segment, spot }
import ./spacing { enlargement, places_for, shares_along, tag_radius, tag_type_size }

// The braces are the frame's last bars, and there's a role for each.
pub view Tags(frame: Frame, pose: Pose, roles: [Role], holders: List<Size>?, bounds: Bounds) {
  // In a small window, the picture's size says how much to enlarge them. A large one doesn't need
  // measuring, which also lets its page tests run without a real browser.
  var box: page.Rect? = none
  task measure {
    run while viewport.width < 1280 or viewport.height < 800
    on_exit(() => @box = none)

    await page.watch_rect(".stage", measured => @box = measured)
  }

  live scale = if @box is some(box) and box.width > 0.0 and box.height > 0.0 {
    enlargement(bounds.scale_in(box.width, box.height))
  } else {
    1.0
  }

  live first_brace = frame.bars.size - roles.size
  live shares = shares_along(frame.bars[@first_brace..], rest_pose(frame.joints), @scale)
  live anchors = List.filled_by(roles.size, at => {
    bar = frame.bars[@first_brace + at]
    pose[bar.from].toward(pose[bar.to], @shares[at])
  })

  live places = places_for(@anchors, @scale, bounds)

  for at, place in @places key at {
    if place != @anchors[at] { <path class="string" d={segment(@anchors[at], place)}/> }
  }
  for at, role in roles key at {
    <g
      class="tag role-{role.name} {light_on(@first_brace + at, frame, holders).name}"
      transform="translate({spot(@places[at])})"
    >
      <circle r={tag_radius * @scale}/>
      <text y={2.7 * @scale} font-size={tag_type_size * @scale}>{at + 1}</text>
    </g>
  }
}
