const hourly = Terms { period: 1h, price: 0.526, cap: 2 }

fn periods_in(time: Duration) -> Int { hourly.periods(Moment.epoch(), Moment.epoch() + time) }

test "a period that's begun is billed in full" {
  expect periods_in(0s) == 1
  expect periods_in(1h) == 1
  expect periods_in(1h + 1us) == 2
  expect periods_in(49h) == 49
  expect hourly.cost(3) == 1.578
}

test "a clock that was set back still bills the first period" { expect periods_in(-5h) == 1 }

test "a machine is paid for until the end of its period" {
  rented_at = Moment.epoch() + 10m
  expect hourly.paid_until(rented_at, rented_at + 61m) == rented_at + 2h
}

test "the cap only pays for whole periods" {
  expect hourly.max_periods(each(Group.all)) == 3
  expect Terms { ..hourly, cap: 0.5259 }.max_periods(each(Group.all)) == 0
}

test "the reserve is the last part of the cap" {
  terms = Terms { period: 1h, price: 2, cap: 10, reserve: 3 }
  expect terms.max_periods(:ordinary) == 3 and terms.max_periods(:urgent) == 5

  // It isn't rounded to whole periods by itself.
  expect Terms { ..terms, cap: 11, reserve: 1 }.max_periods(:ordinary) == 5
  expect Terms { ..terms, reserve: 10 }.max_periods(:ordinary) == 0
}
