fn at(hour: Int) -> Moment { Moment.epoch() + 1h * hour }

fn load(rate: Rate, from: Int, until: Int) -> Load {
  Load { rate, starts_at: at(from), ends_at: at(until) }
}

test "the total has to be less than the ceiling" {
  expect headroom(1000, [], at(0), at(1)) == 999
  expect fits(1000, [load(600, 0, 2)], load(399, 1, 3))
  expect not fits(1000, [load(600, 0, 2)], load(400, 1, 3))
  expect not fits(1, [], load(1, 0, 1))
}

test "loads that touch don't overlap, in whatever order they come" {
  expect peak([load(600, 1, 2), load(700, 0, 1)], at(0), at(2)) == Peak { rate: 700, at: at(0) }
  expect fits(1000, [load(999, 2, 3), load(999, 0, 1)], load(999, 1, 2))
}

test "a long load has to fit beside the highest total, and not the sum of all that it meets" {
  loads = [load(500, 0, 2), load(500, 4, 6), load(100, 5, 7)]
  expect peak(loads, at(0), at(9)) == Peak { rate: 600, at: at(5) }
  expect headroom(1000, loads, at(0), at(9)) == 399
}

test "an empty load takes nothing" {
  expect peak([load(500, 1, 1)], at(0), at(2)) == Peak { rate: 0, at: at(0) }
}

test "a new ceiling has to be above every total that's still to come" {
  loads = [load(900, 0, 1), load(300, 5, 6), load(200, 5, 9)]
  expect not allows_ceiling(900, loads, at(1) - 1us)
  expect allows_ceiling(501, loads, at(1))
  expect not allows_ceiling(500, loads, at(1))
  expect allows_ceiling(1, [], at(0))
}
