import ./samples { bar, tower }

// The second brace doubles up downstairs, the third is decisive, and the last two are spare.
fn braced_tower() -> Assembly {
  var assembly = Assembly(tower())
  for brace in [bar(0, 2), bar(1, 3), bar(3, 4), bar(2, 5), bar(0, 4)] { assembly.add(brace) }
  assembly
}

test "letting go folds the frame until the decisive bar, and is then late by each bar after it" {
  assembly = braced_tower()
  expect assembly.decisive() == 3
  expect List.filled_by(6, added => assembly.let_go(added))
    == [:folded, :folded, :folded, :stood(0), :stood(1), :stood(2)]
}

test "each brace has its role" {
  assembly = braced_tower()
  expect List.filled_by(5, at => assembly.role_of(at + 1))
    == [:helped, :doubled, :decisive, :spare, :spare]
}

test "a frame that's never braced enough has no decisive bar" {
  var assembly = Assembly(tower())
  assembly.add(bar(0, 2))
  expect assembly.decisive() is none and assembly.let_go(1) == :folded
}

expect List.filled_by(6, late => points(:stood(late))) == [100, 60, 35, 20, 10, 10]
