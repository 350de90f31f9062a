import ./samples { bar, tower }

test "with no braces, only the feet are firm" {
  expect firm_parts(tower()) == [Part { joints: [0, 1], is_grounded: true }]
}

test "a brace downstairs fixes that storey to the floor" {
  expect firm_parts(tower().with_bar(bar(0, 2)))
    == [Part { joints: [0, 1, 2, 3], is_grounded: true }]
}

test "a brace upstairs makes a firm box that can still sway on its legs" {
  parts = firm_parts(tower().with_bar(bar(3, 4)))
  expect parts == [
    Part { joints: [0, 1], is_grounded: true },
    Part { joints: [2, 3, 4, 5], is_grounded: false },
  ]
  expect parts[1].holds(bar(2, 5)) and not parts[1].holds(bar(0, 2))
}

test "a frame that stands is all one part" {
  standing = tower().with_bar(bar(3, 4)).with_bar(bar(1, 3))
  expect firm_parts(standing) == [Part { joints: [0, 1, 2, 3, 4, 5], is_grounded: true }]
}
