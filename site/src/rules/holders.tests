import /site/src/game/evening { Order }
import /site/src/game/round { deal }
import ./samples { bar, built, foot, pin, square, tower }

fn held_by(assembly: Assembly, number: Int) -> List<Bar>? {
  (try holders_of(assembly, number)).map(at => assembly.latest().bars[at])
}

test "a brace is held by just the bars that it needs, and never by one that doubled up" {
  var assembly = Assembly(tower())
  for brace in [bar(0, 2), bar(1, 3), bar(3, 4), bar(2, 5), bar(1, 3)] { assembly.add(brace) }
  expect held_by(assembly, 1) is none and held_by(assembly, 3) is none

  // The floor is the downstairs panel's fourth edge, and the upstairs one holds itself.
  downstairs: List<Bar> = [bar(0, 3), bar(1, 2), bar(2, 3), bar(0, 2)]
  expect held_by(assembly, 2) == downstairs and held_by(assembly, 5) == downstairs
  expect held_by(assembly, 4) == [bar(2, 3), bar(2, 4), bar(3, 5), bar(4, 5), bar(3, 4)]
}

test "the floor alone holds a bar between two feet, and a bar that's laid twice holds its twin" {
  var assembly = Assembly(square())
  for brace in [bar(0, 1), bar(2, 3)] { assembly.add(brace) }
  expect held_by(assembly, 1) == [] and held_by(assembly, 2) == [bar(2, 3)]
}

test "if the frame's own bars double up, only enough of them are taken" {
  joints = [foot(0), foot(50), foot(100), foot(150), pin(70, 80)]
  var assembly = Assembly(built(joints, [(0, 4), (1, 4), (2, 4)]))
  assembly.add(bar(3, 4))
  expect holders_of(assembly, 1)?.size == 2
}

test "the last bar of any piece is held by some of the frame's own and some braces" (order: Order) {
  set_time_limit(120s)
  assembly = deal(order, order % 7).assembly
  own = assembly.stages[0].bars.size
  holders = holders_of(assembly, assembly.braces.size) else panic("it's spare")
  expect holders.any(at => at < own)
    and holders.any(at => at >= own)
    and holders == holders.sorted()
}
