// Where the braces' numbers go, so that each can be read and none covers another.
import /site/src/physics/point { Point }
import /site/src/rules/rigidity { Bar }
import ./framing { Bounds }

// A tag's figures in centimeters, before it's enlarged.
pub const tag_radius = 6.2
pub const tag_type_size = 7.5

// In pixels, with a little to spare for rounding.
const least_type_size = 11.5

// How many times larger a tag has to be drawn, in a picture of this many pixels to the centimeter.
pub fn enlargement(pixels_a_centimeter: F64) -> F64 {
  max(least_type_size / (tag_type_size * pixels_a_centimeter), 1.0)
}

// From one tag's middle to the next, across or up, which allows for their outlines.
fn spacing_for(scale: F64) -> F64 { (2.0 * tag_radius + 1.0) * scale }

// How far along its bar a tag may go, best first. Two diagonals cross in the middle.
const shares = [0.3, 0.7, 0.5, 0.4, 0.6, 0.2, 0.8]

// In centimeters. A sway brings two tags no more than about this much closer.
const sway_room = 4.0

// How far along each brace its tag goes. It's chosen once, at rest, so that tags ride their bars.
pub fn shares_along(braces: [Bar], rest: [Point], scale: F64) -> List<F64> {
  var chosen = List<F64>(), taken = List<Point>()
  for brace in braces {
    (from, to) = (rest[brace.from], rest[brace.to])
    share = shares.min_by(
      share => crowding(from.toward(to, share), taken, spacing_for(scale) + sway_room)
    ) else panic("there are shares to choose from")
    chosen.push(share)
    taken.push(from.toward(to, share))
  }

  chosen
}

// How much nearer than `room` the nearest of the others is.
fn crowding(place: Point, others: [Point], room: F64) -> F64 {
  var most = 0.0
  for other in others {
    most = max(most, room - max((place.x - other.x).abs(), (place.y - other.y).abs()))
  }

  most
}

// Each tag is on its anchor, unless it would stick out of the picture there, or cover another.
pub fn places_for(anchors: [Point], scale: F64, view: Bounds) -> List<Point> {
  spacing = spacing_for(scale)
  (left, right) = (view.left + spacing / 2.0, view.right - spacing / 2.0)
  kept_apart(anchors.map(anchor => Point { ..anchor, x: max(left, min(anchor.x, right)) }), spacing)
}

// A tag that has no room where it's wanted is lifted, as in a heap whose bars lie on each other.
fn kept_apart(wanted: [Point], spacing: F64) -> List<Point> {
  claim result.size == wanted.size
  claim every later in 0..result.size {
    every earlier in 0..later {
      not ((result[later].x - result[earlier].x).abs() < spacing
        and (result[later].y - result[earlier].y).abs() < spacing)
    }
  }

  var placed = List<Point>()
  for start in wanted {
    var place = start
    while placed.any(other => are_too_near(place, other, spacing)) { place.y += 0.5 }
    placed.push(place)
  }

  placed
}

fn are_too_near(a: Point, b: Point, spacing: F64) -> Bool {
  (a.x - b.x).abs() < spacing and (a.y - b.y).abs() < spacing
}
