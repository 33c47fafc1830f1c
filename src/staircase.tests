test "steps halve at each reversal, down to 2%" {
  var staircase = Staircase(-200), shown = List<Int>()
  for _ in 0..9 {
    shown.push(staircase.difference)
    expect staircase.estimate() is none
    staircase.record(if staircase.difference > 205 { :arrowheads } else { :tails })
  }

  expect shown == [-200, -40, 120, 280, 200, 240, 220, 200, 220]
  expect staircase.reversals == [280, 200, 240, 200, 220]

  staircase.record(:tails)
  expect staircase.estimate() == (240 + 200 + 220 + 200) / 4
}

test "an answer that never changes stops at the end of the range, with no estimate" {
  answer = each(Figure.all)
  var staircase = Staircase(0)
  for _ in 0..30 { staircase.record(answer) }

  expect staircase.difference == if answer is :tails { 800 } else { -400 }
  expect staircase.estimate() is none
}
