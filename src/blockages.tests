import ./samples { blocking, train }

test "of two blockages of a section, the earlier catches the train, whichever was marked first" {
  (late, early) = (blocking("ina", "ASD-BKL", hour: 15), blocking("ivo", "ASD-BKL", hour: 9))
  run = train(10, "ASD BKL UT")
  expect Blockages([late, early]).cause(run, "UT") == 1
  expect Blockages([early, late]).cause(run, "UT") == 0
  expect Blockages([early, late]).cause(run, "ASD") is none
  expect Blockages([late]).cause(run, "UT") is none
}

test "a blockage that's over hides neither an earlier nor a later one that isn't" {
  over = blocking("ina", "ASD-BKL", hour: 7, until: 8)
  open = blocking("ivo", "ASD-BKL", hour: each(6, 7, 9), until: 12)
  expect Blockages([over, open]).cause(train(10, "ASD BKL UT"), "UT") == 1
}
