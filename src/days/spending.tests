// Whatever a day brings, each request is answered and the bill is right.
import random
import ../billing { Terms }
import ../cloud { Arrival, Cloud, Fate }
import ../estimates
import ../events
import ../helpers { at, kind_of }
import ../pool { Settings, usual }
import ./setup {
  Day, FewMachines, Room, SmallCap, change_cap_in_surge, draw_settings, finish_day, run_day,
  small_pool, with_reserve,
}

test "whatever happens, each request is answered once, the bill is right and nothing is left" (
  day: Day,
  fates: List<Fate>,
  cap: SmallCap,
  max_machines: FewMachines,
  room: Room,
  is_hourly: Bool,
  ends_by_drain: Bool,
) {
  _ = run_day(small_pool(cap, max_machines, room, is_hourly), day, fates, ends_by_drain)
}

test "with money to spare, no request is refused" (day: Day, fates: List<Fate>) {
  settings = Settings { ..usual, terms: Terms { ..usual.terms, cap: 1_000_000 } }
  world = run_day(settings, day, fates, false)
  expect world.answers.all((_, outcome) => outcome is :succeeded | :failed | :lost)
}

// The model checks that, and that a request is only answered `lost` after three tries.
test "however many machines vanish together, it costs a request one try at most" (
  seed: u32,
  fates: List<Fate>,
) {
  var rng = random.new(seed)
  var world = Cloud.unpredictable(draw_settings(edit rng), fates)
  for _ in 0..=rng.below(4) {
    change_cap_in_surge(edit world, edit rng)
    world.have_outage()
  }

  world.run_until(world.now + 1m * rng.below(30))
  _ = finish_day(world, [], rng.below(4) == 0)
}

// The cap

test "if nothing overruns, the bill stays within the cap" (
  day: Day,
  cap: SmallCap,
  max_machines: FewMachines,
  room: Room,
  is_hourly: Bool,
  ends_by_drain: Bool,
) {
  expect run_day(small_pool(cap, max_machines, room, is_hourly), day, [], ends_by_drain)
    .is_within_cap()
}

test "a build that ends with its period keeps the money that its release will need" {
  day = [
    Arrival { gap: 0, project: :moon, count: 7 },
    Arrival { gap: 34, project: :moon, count: 1 },
    Arrival { gap: 0, project: :moon, count: 2 },
    Arrival { gap: 0, project: :farm, count: 5 },
  ]
  expect run_day(small_pool(46, 3, 3, false), day, [], false).is_within_cap()
}

// The model also checks that no machine overruns twice once the spending is past the cap.
test "however long the queue, builds that overrun only pass the cap by one try on each machine" (
  seed: u32,
) {
  var rng = random.new(seed)
  settings = with_reserve(draw_settings(edit rng), rng.below(10))
  var world = Cloud.unpredictable(settings)
  if rng.below(2) == 0 { world.leave_over(1m * (1 + rng.below(600))) }

  // Each has its own target, so no estimate learns from the one before.
  longest = 1m * (20 + rng.below(100))
  for number in 0..40 {
    kind = kind_of("moon/t{number}")
    time = longest - 1m * rng.below(20)
    world.build_times[kind] = estimates.BuildTimes { warm: time, cold: time }
    world.submit("r{number}", kind, if rng.below(4) == 0 { :urgent } else { :ordinary })
  }

  // A machine may need the periods that were budgeted for it, and then one more build's.
  time_left = 19m + longest + settings.policy.release_time * 2
  allowance =
    settings.limits.max_machines * (time_left.ms().ceil_div(settings.terms.period.ms()) + 1)
  spent = finish_day(world, [], false).periods_in_run()
  expect settings.terms.price * (spent - allowance) <= settings.terms.cap
}

type AgeInSeconds = Int where 1 <= it <= 30_000
type Leftovers = List<AgeInSeconds> where it.size <= 3

test "leftovers only take from the cap the periods that they begin during the run" (
  ages: Leftovers,
  day: Day,
  cap: SmallCap,
  is_hourly: Bool,
) {
  var crashed = Cloud.new(small_pool(cap, 3, 2, is_hourly))
  for age in ages { crashed.leave_over(1s * age) }
  crashed.run_until(at(1m))
  expect crashed.machines_held() == 0

  // The day goes as it would with no leftovers, and that much less to spend.
  left = max(cap - 2 * crashed.periods_in_run(), 0)
  var fresh = Cloud.new(small_pool(left, 3, 2, is_hourly))
  fresh.run_until(at(1m))
  expect finish_day(crashed, day, false).answers == finish_day(fresh, day, false).answers
}

// What the money buys

test "a machine that has lost a project's assets builds it cold, for any target" {
  (room, warm) = each((1, 1), (2, 2), (3, 4))
  day = [
    Arrival { gap: 0, project: :moon, count: 1 },
    Arrival { gap: 0, project: :moon, count: 1, target: :server },
    Arrival { gap: 0, project: :kart, count: 1 },
    Arrival { gap: 0, project: :moon, count: 1 },
    Arrival { gap: 0, project: :farm, count: 1 },
    Arrival { gap: 0, project: :kart, count: 1, target: :server },
    Arrival { gap: 0, project: :moon, count: 1 },
  ]
  world = run_day(small_pool(60, 1, room, true), day, [], false)
  expect world.pool.report(world.now).builds == events.Builds { warm, cold: 7 - warm }
}

test "a milestone's surge is built sooner than on one machine, for less than a machine each" {
  surge = cloud.Project.all.map(project => Arrival { gap: 1, project, count: 8 })
  report = run_day(usual, surge + surge + surge, [], false).pool.report(at(24h))
  expect report.outcomes.succeeded == 72

  // One machine would take over 6 hours, and a machine for each request would cost 144.
  expect report.waits is some(waits) and waits.longest < 50m
  expect report.cost == 20 and report.builds.warm == 60
}
