import ./round { deal }

// In order 1's clock, bars 3 and 5 double up, and bar 6 is decisive.
fn called(calls: [Call]) -> Quiz {
  var quiz = Quiz(Kit(1, :wobble, deal(1, 1)))
  for call in calls {
    quiz.ask_next()
    expect quiz.call(call)
  }

  quiz
}

test "each bar has just one right call, and Helps isn't the decisive bar's" {
  expect called([Call.helps; 6]).marks() == [true, true, false, true, false, false]
  expect called([Call.doubles_up; 6]).marks() == [false, false, true, false, true, false]
  expect called([Call.makes_rigid; 6]).marks() == [false, false, false, false, false, true]
}

test "a bar takes one call, and none is asked for after the decisive bar" {
  var quiz = called([:helps])
  expect not quiz.call(:doubles_up) and quiz.calls == [:helps] and not quiz.is_over()

  quiz = called([Call.helps; 6])
  quiz.ask_next()
  expect not quiz.call(:helps) and quiz.calls.size == 6 and quiz.is_over()
}
