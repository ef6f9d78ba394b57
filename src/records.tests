import ./helpers/made_up { records_of, trail_of }
import ./steps

expect step_count == steps.all.size

test "only a strictly lower time replaces a step's record" {
  var records = Records.new()
  records.offer_step(2, trail_of(10, x: 1))
  records.offer_step(2, trail_of(each(10, 11), x: 2))
  expect records.steps[2] == trail_of(10, x: 1)

  records.offer_step(2, trail_of(9, x: 3))
  expect records.steps[2] == trail_of(9, x: 3) and records.steps.count(step => step is none) == 5
}

test "only a strictly lower total replaces the best run, however it began" {
  best = Run { doors: [10, 20, 30, 40, 50, 60] }
  var records = Records.new()
  records.offer_run(best)
  records.offer_run(Run { doors: [1, 2, 3, 4, 5, each(60, 61)] })
  expect records.run == best

  records.offer_run(Run { doors: [54, 55, 56, 57, 58, 59] })
  expect records.run_ticks() == 59
}

test "there's a sum only once all six steps have a record" {
  var records = Records.new()
  for step in [5, 0, 1, 2, 4, 3] {
    expect records.sum_of_steps() is none
    records.offer_step(step, trail_of(step + 1))
  }

  expect records.sum_of_steps() == 21
}

test "a merge takes the better of each record, and keeps its own in a tie" {
  var ours = records_of([(0, 5), (1, 5), (2, 5), (3, 5)], x: 1)
  var theirs = records_of([(0, 4), (1, 5), (2, 6), (4, 7)], x: 2)
  theirs.offer_run(Run { doors: [10, 20, 30, 40, 50, 60] })
  ours.merge(theirs)
  expect ours.run == theirs.run
  expect ours.steps.filter_map(step => step) == [
    trail_of(4, x: 2),
    trail_of(5, x: 1),
    trail_of(5, x: 1),
    trail_of(5, x: 1),
    trail_of(7, x: 2),
  ]
}
