// These tests drive a pool by hand, with the helpers in pool.tests.
import ./helpers { at, dollars, kind_of }

// Builds and idle machines

test "a cap below what's spent lets a build finish and paid time be used, and then refuses" {
  var pool = building()
  for id in ["b", "c", "d"] { pool.ask(id, 3m, project: id) }
  expect pool.change_cap(0, none) and pool.orders(3m) == ""
  for (id, begins) in [("b", 18m), ("c", 33m)] {
    pool.build_ended("m-1", :exited(0), at(begins))
    expect pool.orders(begins) == "build {id} on m-1"
  }

  expect not pool.answers().contains("over_cap")
  pool.build_ended("m-1", :exited(0), at(48m))
  expect pool.orders(48m) == "" and pool.answers().ends_with("c succeeded, d over_cap")
  expect pool.orders(59m) == "release m-1"
}

// Machine m-1 began build b at 55 minutes, and budgeted its second hour to do so. Request c waits.
fn building_past_the_hour() -> Pool {
  var pool = building(one_machine)
  pool.build_ended("m-1", :exited(0), at(18m))
  for id in ["b", "c"] { pool.ask(id, 55m) }
  expect pool.orders(55m) == "build b on m-1" and pool.fleet.periods_committed(at(55m)) == 2
  pool
}

test "a period that was budgeted for a release is only built in if the new terms cover it" {
  (cap, reserve, group, expected) = each(
    (4, 0, Group.ordinary, "build c on m-1"),
    (3, 0, Group.ordinary, "release m-1"),
    (3, 0, Group.urgent, "release m-1"),
    (100, 97, Group.ordinary, "release m-1"),
    (100, 97, Group.urgent, "build c on m-1"),
  )
  var pool = building_past_the_hour()
  if group is :urgent { expect pool.rush("c", at(56m)) }
  expect pool.change_cap(dollars(cap), dollars(reserve)) and pool.orders(56m) == ""
  pool.build_ended("m-1", :exited(0), at(59m + 30s))
  expect pool.orders(59m + 30s) == expected
}

test "a lower cap lets a build run into a period that it doesn't cover, and then uses that" {
  var pool = building_past_the_hour()
  expect pool.change_cap(0, none)
  for time in [56m, 59m, 61m] { expect pool.orders(time) == "" }
  pool.build_ended("m-1", :exited(0), at(62m))
  expect pool.orders(62m) == "build c on m-1"
}

test "a machine only waits out a pause in a period that the new cap covers" {
  var pool = building_past_the_hour()
  pool.build_backoff = Backoff { pause: 5m }
  pool.build_ended("m-1", :not_run, at(55m))
  if each(true, false) {
    expect pool.change_cap(4, each(0, 4)) and pool.orders(59m + 30s) == ""
    expect pool.orders(60m + 1s) == "build b on m-1"
  } else {
    expect pool.change_cap(3, none)
    expect pool.orders(56m) == "" and pool.next_decision(at(56m)) == at(59m)
    expect pool.orders(59m) == "release m-1"
    pool.release_ended("m-1", true, at(59m + 10s))
    expect pool.orders(60m) == "" and pool.answers() == "a succeeded, b over_cap, c over_cap"
  }
}

test "a build isn't begun just because its machine was rented for it under a higher cap" {
  var pool = Pool.new("m", Settings { ..usual, terms: Terms { ..usual.terms, period: 10m } })
  pool.ask("a", 0s)
  expect pool.orders(0s) == "start m-1"
  (cap, reserve) = each((2, 0), (100, 98))
  expect pool.change_cap(dollars(cap), dollars(reserve))
  expect pool.orders(1m) == "" and pool.answers() == ""
  pool.start_ended("m-1", :ready, at(3m))
  expect pool.orders(3m) == "" and pool.answers() == "a over_cap"
  expect pool.orders(9m) == "release m-1"
}

// Which starts are stopped

const short_periods = Settings { ..usual, terms: Terms { period: 2m, price: 2, cap: 100 } }

test "a lower cap stops the newest starts until the rest fit, and releases them once they end" {
  // Each start needs two periods, with its release.
  var pool = Pool.new("m", short_periods)
  for id in ["a", "b", "c"] { pool.ask(id, 0s, project: id, group: :urgent) }
  expect pool.orders(0s) == "start m-1, start m-2, start m-3"
  expect pool.change_cap(12, none) and pool.orders(50s) == ""
  expect pool.change_cap(8, none) and pool.orders(50s) == "stop_start m-3, stop_start m-2"
  expect pool.orders(51s) == ""

  pool.start_ended("m-2", :no_machine, at(52s))
  pool.start_ended("m-3", each(:failed, :ready), at(52s))
  expect pool.orders(52s) == "release m-3"

  // They weren't the provider's failures, so there's no pause.
  expect pool.change_cap(100, none) and pool.orders(52s) == "start m-4, start m-5"
}

test "a start that will end in paid time is left by a cap of 0, and its time is used" {
  var pool = Pool.new("m", usual)
  pool.ask("a", 0s)
  expect pool.orders(0s) == "start m-1" and pool.change_cap(0, none)
  expect pool.orders(1m) == ""
  pool.start_ended("m-1", :ready, at(3m))
  expect pool.orders(3m) == "build a on m-1"
}

test "a start that runs past the cap is only stopped once the cap has been lowered" {
  (cap, expected) = each((3, ""), (4, ""), (2, "stop_start m-1"))
  var pool = Pool.new("m", Settings { ..usual, terms: Terms { ..usual.terms, cap: 3 } })
  pool.ask("a", 0s)
  expect pool.orders(0s) == "start m-1" and pool.change_cap(dollars(cap), none)
  expect pool.orders(3h) == expected
}

test "a start that the new cap covers isn't replaced by another for a quicker build" {
  var pool = Pool.new("m", short_periods)
  pool.estimates.add_build(kind_of("dice"), false, 2m)
  pool.ask("a", 0s)
  expect pool.orders(0s) == "start m-1"
  pool.ask("b", 10s, project: "dice")
  expect pool.change_cap(10, none) and pool.orders(10s) == ""
  pool.start_ended("m-1", :ready, at(3m))
  expect pool.orders(3m) == "build b on m-1"
}

test "of two starts that the cap doesn't both cover, the newer is stopped, though its call is later" {
  var pool = Pool.new("m", short_periods)
  for (id, time, order) in [("a", 0s, "start m-1"), ("b", 20s, "start m-2")] {
    pool.ask(id, time, project: id, group: :urgent)
    expect pool.orders(time) == order
  }

  expect pool.change_cap(6, none) and pool.orders(50s) == ""
  expect pool.orders(70s) == "stop_start m-2"
}

// The last call

// Machine m-1 was rented at 0 for a quick build, and the cap is then lowered to so many periods.
fn starting_under(periods: Int, period: Duration, startup: Duration) -> Pool {
  var pool = Pool.new("m", Settings {
    ..usual,
    terms: Terms { ..usual.terms, period, cap: 1000 },
    guesses: Guesses { startup, warm: 1s, cold: 1s },
    policy: Policy { patience: 0s, release_time: 3s },
  })

  pool.ask("a", 0s)
  expect pool.orders(0s) == "start m-1" and pool.change_cap(dollars(2 * periods), none)
  pool
}

test "a start is stopped with a release and 10 seconds left, or a sixth of a shorter period" {
  (period, due) = each((1h, 59m + 47s), (1m, 47s), (30s, 22s))

  // It's expected to be ready long before that, just after it or in a later period.
  var pool = starting_under(1, period, startup: each(1s, due + 1ms, period * 2))
  expect pool.orders(0s) == "" and pool.next_decision(at(0s)) == at(due)
  expect pool.orders(due - 1ms) == "" and pool.orders(due) == "stop_start m-1"
}

test "a start goes on into a period that the cap covers, and is stopped before the next" {
  var pool = starting_under(2, 1m, startup: 50s)
  var time = at(0s)
  while pool.decide(time).is_empty() {
    time = pool.next_decision(time) else panic("it has to wake for the stop")
  }

  expect time == at(107s) and pool.fleet.machines["m-1"].state is :stopping
}

test "a rental doesn't take the money for the next period of a start that wasn't stopped" {
  var pool = starting_under(2, 1m, startup: 1s)
  pool.estimates.add_startup(50s)
  expect pool.orders(47s) == ""
  for number in 1..=80 { pool.ask("r{number}", 48s) }
  expect pool.orders(48s) == "" and pool.orders(49s) == ""
}

test "a release time of nearly a period leaves no start alone, and the worker still sleeps" {
  terms = Terms { period: 65s, price: 2, cap: 1000 }
  var pool = Pool.new("m", Settings { ..usual, terms })
  pool.ask("a", 0s)
  expect pool.orders(0s) == "start m-1" and pool.change_cap(900, none)
  expect pool.orders(64s) == "" and pool.next_decision(at(64s)) == at(65s + 1ms)
  expect pool.change_cap(4, none) and pool.orders(65s + 1ms) == "stop_start m-1"
}
