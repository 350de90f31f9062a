import /site/src/rules/samples { bar, square }

// The square, with its uprights leaning this many degrees.
fn leaning(degrees: F64) -> Pose {
  top = Point { x: degrees.to_radians().sin(), y: degrees.to_radians().cos() } * 100.0
  right = Point { x: 100.0 }
  [Point {}, right, right + top, top]
}

test "a film records a lean that the square allows, and stays at its end" {
  var film = Film(square())
  expect film.record(leaning(4.0)) and film.record(leaning(8.0))
  expect film.pose_at(0) == rest_pose(square().joints)
  expect film.pose_at(1) == leaning(4.0) and film.pose_at(99) == leaning(8.0)
  expect film.travel().is_near(13.95, 0.01)
}

test "a film refuses the same lean once the square is braced" {
  var film = Film(square().with_bar(bar(0, 2)))
  expect not film.record(leaning(1.0)) and film.poses.is_empty()
}

test "a film refuses a jump, a foot that slides, and a number that isn't one" {
  var film = Film(square())
  expect not film.record(leaning(30.0))
  expect not film.record(leaning(0.0).map(place => place + Point { x: 1.0 }))
  expect not film.record(leaning(F64.nan()))
}

test "a film stops at the floor" {
  var film = Film(square())
  for degrees in 1..=89 { expect film.record(leaning(F64(degrees))) }
  expect not film.record(leaning(91.0))
}

test "a fall counts from 40 centimeters" {
  // The top corners have gone 39.9 cm at 23 degrees, and 41.6 cm at 24.
  var film = Film(square())
  for degrees in 1..=23 {
    expect film.record(leaning(F64(degrees))) and not film.falls_far()
  }

  expect film.record(leaning(24.0)) and film.falls_far()
}
