test "work over the limit runs later, and never earlier" {
  carried = carry_forward([0, 9, 5, 0, 1, 0], [4, 4, 4, 4, 4, 4])
  expect carried == Carried { ran: [0, 4, 4, 4, 3, 0], waiting: [0, 5, 6, 2, 0, 0] }
  expect carried.longest_wait() == 2
}

test "work that never gets room is still waiting at the end" {
  carried = carry_forward([5, 5, 0], [4, 0, 4])
  expect carried.waiting == [1, 6, 2]
  expect carried.longest_wait() is none
}
