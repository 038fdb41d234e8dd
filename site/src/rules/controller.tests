fn backlog(size: Int, seconds: Int) -> Backlog {
  Backlog { size, waited: seconds * ticks.per_second }
}

test "a blower with nothing waiting stays idle" { expect choose([]) is none }

test "the fullest path is served, though another has waited longer" {
  expect choose([backlog(2, 24), backlog(7, 1), backlog(3, 5)]) == 1
}

test "one overdue capsule goes before a crowd" {
  expect choose([backlog(40, 24), backlog(1, 25)]) == 1
}

test "of two overdue paths, the one that has waited longer goes first" {
  expect choose([backlog(9, 30), backlog(1, 900_000), backlog(20, 2)]) == 1
}

test "a tie is settled by the other measure" {
  expect choose([backlog(4, 3), backlog(4, 8)]) == 1
  expect choose([backlog(4, 30), backlog(5, 30)]) == 1
}
