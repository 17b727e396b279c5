// The cap may be raised or lowered at any point in a day.
import random
import ../billing { Terms }
import ../cloud { Arrival, Cloud, Fate }
import ../helpers { at, dollars, kind_of }
import ../planner { Policy }
import ../pool { Settings, usual }
import ./setup {
  Day, SmallCap, change_cap_in_surge, draw_settings, finish_day, run_day, small_pool, with_reserve,
}

// The model also checks each rental and build against the cap and the reserve of its time.
test "after a change, the bill only passes the cap by what couldn't be stopped" (seed: u32) {
  var rng = random.new(seed)
  for _ in 0..5 {
    var world = Cloud.new(draw_settings(edit rng))
    for _ in 0..=rng.below(3) { change_cap_in_surge(edit world, edit rng) }
    unavoidable = world.unavoidable_periods()
    world.arrive(Arrival { gap: 0, project: :moon, count: 8 })
    ended = finish_day(world, [], rng.below(4) == 0)
    expect ended.is_within_cap() or ended.periods_in_run() <= unavoidable
  }
}

test "however the cap changes and whatever happens, each request is answered and nothing is left" (
  seed: u32,
  fates: List<Fate>,
  ends_by_drain: Bool,
) {
  var rng = random.new(seed)
  var world = Cloud.new(draw_settings(edit rng), fates)
  for _ in 0..=rng.below(4) { change_cap_in_surge(edit world, edit rng) }
  _ = finish_day(world, [], ends_by_drain)
}

test "a day that begins with a higher cap line goes as it would under that cap" (
  day: Day,
  fates: List<Fate>,
  cap: SmallCap,
  reserve: SmallCap,
  is_hourly: Bool,
) {
  settings = with_reserve(small_pool(cap, 4, 2, is_hourly), reserve)
  var raised = Cloud.new(small_pool(0, 4, 2, is_hourly), fates)
  raised.change_cap(settings.terms.cap, settings.terms.reserve)
  expect finish_day(raised, day, false).orders == run_day(settings, day, fates, false).orders
}

test "a cap line that repeats the cap, or leaves plenty, changes no decision" (
  morning: Day,
  afternoon: Day,
  is_hourly: Bool,
) {
  (cap, new_cap) = each((30, 30), (1_000_000, 900_000))
  small = small_pool(0, 4, 2, is_hourly)
  var world = Cloud.new(Settings { ..small, terms: Terms { ..small.terms, cap: dollars(cap) } })
  for arrival in morning { world.arrive(arrival) }
  world.run_until(world.now + 1m)
  var changed = copy world
  changed.change_cap(dollars(new_cap), none)
  expect finish_day(changed, afternoon, false).orders == finish_day(world, afternoon, false).orders
}

// Starts that run late

// A cloud with money to spare, whose starts take these times in turn.
fn starting_late(period: Duration, policy: Policy, start_times: [Duration]) -> Cloud {
  terms = Terms { period, price: 2, cap: 10_000 }
  var world = Cloud.unpredictable(Settings { ..usual, terms, policy })
  world.start_times = start_times.reversed()
  world
}

// Lowers the cap to so many periods, and finishes the day. The model also checks that no start is
// stopped before it has to be.
fn finish_under(take world: Cloud, covered: Int, ends_by_drain: Bool = false) -> Cloud {
  world.change_cap(dollars(2 * covered), none)

  // The newest go until the rest fit, though one that the change comes too late for may still begin
  // a period as it stops.
  most = max(covered + world.starts_too_late_to_stop(), world.unavoidable_periods())
  ended = finish_day(world, [], ends_by_drain)
  expect ended.periods_in_run() <= most
  ended
}

test "however late the starts are, a lower cap is only passed by what couldn't be stopped" (
  seed: u32,
) {
  var rng = random.new(seed)
  for _ in 0..5 {
    period = [30s, 1m, 2m, 7m, 1h][rng.below(5)]
    policy = Policy { patience: 1m * rng.below(12), release_time: period / 20 * rng.below(4) }
    start_times = List.filled_by(8, _ => 3m + period / 30 * rng.below(100))
    var world = starting_late(period, policy, start_times)
    for number in 0..=rng.below(6) {
      world.submit("r{number}", kind_of(cloud.Project.all[rng.below(3)].name))
      world.run_until(world.now + 1s * rng.below(2) * rng.below(100))
    }

    covered = world.periods_in_run() + rng.below(2) * rng.below(30)
    _ = finish_under(world, covered, rng.below(4) == 0)
  }
}

// Sends a request for each project at its time.
fn send_at(edit world: Cloud, requests: [(Str, Duration)]) {
  for (project, time) in requests {
    world.run_until(at(time))
    world.submit("r{world.requests}", kind_of(project))
  }

  world.run_until(world.now)
}

// When each start was stopped.
fn stops(world: Cloud) -> Text {
  world.stopped_at.map((machine, time) => "{machine} at {time - at(0s)}").join(", ")
}

test "no start goes on with the money of one that was stopped after it had been let past its call" {
  var world = starting_late(1m, Policy { patience: 0s, release_time: 0s }, [318s, 220s, 190s, 376s])
  send_at(edit world, [("moon", 0s), ("farm", 58s), ("farm", 58s), ("farm", 102s)])

  // The cap covers the third periods of m-2 and m-3 at their last call, at 168 s. At m-1's, 2 s
  // later, they're stopped as the newer ones, but it's too late to save those periods for m-1.
  ended = finish_under(world, covered: 10)
  expect stops(ended) == "m-4 at 152s, m-3 at 170s, m-2 at 170s, m-1 at 170s"
  expect ended.periods_in_run() == 10
}

test "a cap that's lowered after a start's last call is only passed by that start's period" {
  var world = starting_late(1m, Policy { patience: 5m, release_time: 3s }, [298s, 206s])
  send_at(edit world, [("moon", 0s), ("kart", 0s), ("moon", 2s), ("farm", 50s), ("kart", 129s)])

  // The change comes 3 s after m-2's last call, so its release runs into a third period.
  world.run_until(at(160s))
  ended = finish_under(world, covered: 6)
  expect stops(ended) == "m-2 at 160s, m-1 at 170s" and ended.periods_in_run() == 7
}
