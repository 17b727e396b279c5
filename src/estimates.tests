const moon = Kind { project: "moon", target: "pc" }

fn guessing() -> Estimates { Estimates.new(Guesses { startup: 3m, warm: 5m, cold: 20m }) }

test "the guesses are used until something has finished" {
  var estimates = guessing()
  estimates.add_build(Kind { ..moon, target: "console" }, true, 1h)
  expect estimates.build(moon) == BuildTimes { warm: 5m, cold: 20m }
  expect estimates.startup() == 3m

  estimates.add_startup(70s)
  expect estimates.startup() == 70s
}

test "a cold build says something about warm ones, and the other way round" {
  var after_cold = guessing(), after_warm = guessing()
  after_cold.add_build(moon, false, 8m)
  after_warm.add_build(moon, true, 1m)
  expect after_cold.build(moon) == BuildTimes { warm: 2m, cold: 8m }
  expect after_warm.build(moon) == BuildTimes { warm: 1m, cold: 16m }
}

test "one odd build is ignored, and a lasting change is followed" {
  var estimates = guessing()
  for time in [4m, 4m, 4m, 4m, 4m, 9m] { estimates.add_build(moon, true, time) }
  expect estimates.build(moon).warm == 4m

  for time in [9m, 9m] { estimates.add_build(moon, true, time) }
  expect estimates.build(moon).warm == 9m
}

test "an estimate is the median of the last five, or the longer of two in the middle" {
  var estimates = guessing()
  medians = [9m, 1m, 2m, 8m, 7m, 3m, 10m].map(time => {
    estimates.add_startup(time)
    estimates.startup()
  })

  expect medians == [9m, 9m, 2m, 8m, 7m, 3m, 7m]
}

test "assets are never expected to slow a build down" (builds: List<(Bool, u32)>) {
  var estimates = guessing()
  for (is_warm, ms) in builds { estimates.add_build(moon, is_warm, Duration.from_ms(ms)) }
  times = estimates.build(moon)
  expect 0s <= times.warm <= times.cold
}

test "the later something is, the longer it's expected to go on" {
  due = Moment.epoch() + 10m
  expect expected_end(due, due - 4m) == due
  expect expected_end(due, due + 4m) == due + 8m
}
