import ./samples { bar, built, foot, pin, tower }

test "with no braces, only the feet are firm" {
  expect firm_parts(tower()) == [Part { joints: [0, 1], is_grounded: true }]
}

test "a brace downstairs fixes that storey to the floor" {
  expect firm_parts(tower().with_bar(bar(0, 2)))
    == [Part { joints: [0, 1, 2, 3], is_grounded: true }]
}

test "a brace upstairs makes a firm box that can still sway on its legs" {
  parts = firm_parts(tower().with_bar(bar(3, 4)))
  expect parts == [
    Part { joints: [0, 1], is_grounded: true },
    Part { joints: [2, 3, 4, 5], is_grounded: false },
  ]
  expect parts[1].holds(bar(2, 5)) and not parts[1].holds(bar(0, 2))
}

test "a frame that stands is all one part" {
  standing = tower().with_bar(bar(3, 4)).with_bar(bar(1, 3))
  expect firm_parts(standing) == [Part { joints: [0, 1, 2, 3, 4, 5], is_grounded: true }]
}

test "a part that's firm by its own bars is no fluke, whether or not it's grounded" {
  expect has_no_flukes(tower().with_bar(each(bar(0, 2), bar(3, 4))))
}

test "a bent top on three upright legs passes for firm, but only by a fluke" {
  frame = built(
    [foot(0), foot(50), foot(100), pin(0, 60), pin(50, 90), pin(100, 70)],
    [(0, 3), (1, 4), (2, 5), (3, 4), (4, 5)],
  )
  expect firm_parts(frame)[1].joints == [3, 4, 5] and not has_no_flukes(frame)
}

test "a joint that's at the end of its travel passes for grounded, but only by a fluke" {
  // Joint 4 can't start to move while the two bars that lead to it from the left are in line.
  frame = built(
    [foot(0), foot(200), pin(30, 40), pin(190, 150), pin(90, 120)],
    [(0, 2), (2, 4), (1, 4), (1, 3), (3, 4)],
  )
  expect firm_parts(frame)[0].joints == [0, 1, 3, 4] and not has_no_flukes(frame)
}
