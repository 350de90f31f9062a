import ./samples { bar, built, foot, pin, square, tower }

test "a square sways until it has a diagonal" {
  expect square().hinges.size == 1 and not square().stands()
  expect square().with_bar(bar(0, 2)).stands()
}

test "a second diagonal in one storey does nothing for the storey above" {
  braced = tower().with_bar(bar(0, 2))
  expect not braced.is_stiffened_by(bar(1, 3))

  // That's eight bars for eight ways to move, so counting alone would call it rigid.
  expect not braced.with_bar(bar(1, 3)).stands()
  expect braced.with_bar(bar(3, 4)).stands()
}

test "a bar between two feet, or from a joint to itself, or laid twice, is redundant" {
  for useless in [bar(0, 1), bar(2, 2), bar(3, 2)] { expect not square().is_stiffened_by(useless) }
}

test "where the joints are matters: a shelf on three equal, upright legs still sways" {
  bars = [(0, 3), (1, 4), (2, 5), (3, 4), (4, 5), (3, 5)]
  feet: List<Joint> = [foot(0), foot(50), foot(100)]
  expect not built(feet + [pin(0, 80), pin(50, 90), pin(100, 80)], bars).stands()
  expect built(feet + [pin(0, 80), pin(60, 90), pin(100, 80)], bars).stands()
}

type Small = Int where 0 <= it <= 5

// The grid is tiny, so joints often line up or coincide.
test "the hinges are as many as plain elimination finds" (
  places: [(Small, Small, Bool); 6],
  pairs: List<(Small, Small)>,
) {
  joints = places.map(((x, y, is_foot)) => Joint { x, y, is_foot })
  frame = built(joints, pairs.map(((from, to)) => (Int(from), Int(to))))
  expect frame.hinges.size == 2 * joints.size - rank(equations(frame))
}

fn equations(frame: Frame) -> List<List<Int>> {
  size = 2 * frame.joints.size
  var rows = List<List<Int>>()
  for at in 0..size {
    if frame.joints[at / 2].is_foot {
      rows.push(List.filled_by(size, i => if i == at { 1 } else { 0 }))
    }
  }

  for link in frame.bars {
    var row = List.filled(size, 0)
    for (here, there) in [(link.from, link.to), (link.to, link.from)] {
      row[2 * here] = frame.joints[here].x - frame.joints[there].x
      row[2 * here + 1] = frame.joints[here].y - frame.joints[there].y
    }

    rows.push(row)
  }

  rows
}

// This works modulo a prime, so it shares no arithmetic with the code that it checks.
fn rank(take rows: List<List<Int>>) -> Int {
  prime = 2_147_483_647
  var found = 0
  while rows.pop() is some(pivot) {
    column = pivot.find_where(entry => entry != 0) else continue
    found += 1
    for edit row in rows {
      factor = row[column]
      for at in 0..row.size {
        row[at] = (row[at] * pivot[column] - pivot[at] * factor).floor_mod(prime)
      }
    }
  }

  found
}
