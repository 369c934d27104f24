import ./usage { PositiveMsu, msu_ceiling }

// Places all of a job that uses 4 in each of the intervals 1 and 2, and returns the room that's
// left and its finish.
fn place(take room: List<Size>, fastest: PositiveMsu = msu_ceiling) -> (List<Size>, Size?) {
  var job = Progress(Run {
    entry: "post",
    partition: "prod",
    recorded_start: 0,
    planned_start: 1,
    intervals: 2,
    msu: 4,
    max_msu: fastest,
  })

  var left = room
  while job.next_due() is not none { job.place_next(edit left) }

  (left, job.finish())
}

test "work doesn't run before it's due, however much room there is" {
  expect place([9, 9, 9, 9]) == ([9, 5, 5, 9], 3)
}

test "a delayed job catches up as fast as the room and its max_msu allow" {
  expect place([9, 0, 1, 9, 9]) == ([9, 0, 0, 2, 9], 4)
  expect place([9, 0, 1, 9, 9], fastest: 5) == ([9, 0, 0, 4, 7], 5)
}

test "a job that runs out of room never finishes" {
  expect place([9, 1, 1, 5]) == ([9, 0, 0, 0], none)
}
