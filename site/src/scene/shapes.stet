// The room's y points up from the floor, and SVG's points down, so these turn it over.
import /site/src/physics/point { Point }

pub fn spot(place: Point) -> Text { "{place.x.to_fixed(2)} {(0.0 - place.y).to_fixed(2)}" }

pub fn segment(from: Point, to: Point) -> Text { "M {spot(from)} L {spot(to)}" }

pub fn polygon(corners: [Point]) -> Text { "M {corners.map(spot).join(" L ")} Z" }
