// Urgent requests go first, and only they may spend the reserve.
import random
import ../billing { Terms }
import ../cloud { Arrival, Cloud, Fate }
import ../helpers { dollars, kind_of }
import ../planner { Policy }
import ../pool { Settings, cancel_ordinary }
import ../requests { Group }
import ./setup {
  Day, FewMachines, SmallCap, being_built, draw_ample_cloud, draw_batches, draw_project, draw_times,
  farms_then_karts, finish_day, knowing, later_rentals, learned, planned, run_day, run_surge,
  small_pool, submit_batches, with_reserve,
}

// The reserve

fn all_in(group: Group, day: [Arrival]) -> List<Arrival> {
  day.map(arrival => Arrival { ..arrival, group, rushes: none })
}

// The model checks each order against its own books.
test "no ordinary request spends the reserve, and whatever happens each request is answered" (
  day: Day,
  fates: List<Fate>,
  cap: SmallCap,
  reserve: SmallCap,
  max_machines: FewMachines,
  is_hourly: Bool,
) {
  settings = with_reserve(small_pool(cap, max_machines, 2, is_hourly), reserve)
  expect run_day(settings, day, [], false).is_within_cap()
  _ = run_day(settings, day, fates, false)
}

test "a day with no urgent request goes as it would under the cap less the reserve" (
  day: Day,
  fates: List<Fate>,
  cap: SmallCap,
  reserve: SmallCap,
  max_machines: FewMachines,
  is_hourly: Bool,
) {
  settings = small_pool(cap, max_machines, 2, is_hourly)
  ordinary = all_in(:ordinary, day)
  reserving = run_day(with_reserve(settings, reserve), ordinary, fates, false)
  plain = run_day(settings, ordinary, fates, false)

  // They part if a build overruns the smaller cap, since the reserve plays no part in that rule.
  if plain.orders_by_overrun is some(count) {
    expect reserving.orders.first_items(count) == plain.orders[..count]
  } else {
    expect reserving.orders == plain.orders
  }
}

test "a day of urgent requests goes as ordinary ones would with no patience and no reserve" (
  day: Day,
  fates: List<Fate>,
  cap: SmallCap,
  reserve: SmallCap,
  max_machines: FewMachines,
  is_hourly: Bool,
) {
  settings = with_reserve(small_pool(cap, max_machines, 2, is_hourly), reserve)
  impatient = Settings {
    ..settings,
    terms: Terms { ..settings.terms, reserve: 0 },
    policy: Policy { ..settings.policy, patience: 0s },
  }

  expect run_day(settings, all_in(:urgent, day), fates, false).orders
    == run_day(impatient, all_in(:ordinary, day), fates, false).orders
}

// Ordinary requests don't delay urgent ones

fn without_ordinary(take world: Cloud) -> Cloud {
  for request in cancel_ordinary(edit world.pool) { world.expect_canceled(request.id) }
  world
}

// Some urgent requests come, or are rushed, at any point in a surge. Returns those that end later
// than they would if the ordinary ones were then taken out of the queue.
fn delayed_by_ordinary(edit rng: random.Rng) -> List<Text> {
  cap = 2 * (1 + rng.below(30))
  terms = Terms {
    period: 5m * (1 + rng.below(12)),
    price: 2,
    cap: dollars(cap),
    reserve: dollars(rng.below(cap)),
  }

  // A release that takes any time ends sooner than the latest plan expects, and frees money that
  // the estimates couldn't tell of.
  times = draw_times(edit rng)
  var world = knowing(times, 1m * rng.below(20), terms, 1 + rng.below(10), release_time: 0s)
  for number in 0..rng.below(30) { world.submit("r{number}", kind_of(draw_project(edit rng))) }
  span = if rng.below(2) == 0 { 20 } else { 300 }  // Half come while the first machines start.
  world.run_until(world.now + 10s * rng.below(span))
  for number in 0..=rng.below(6) {
    if rng.below(3) == 0 and rng.choice(world.pool.waiting.ordinary) is some(request) {
      world.rush(copy request.id)
    } else {
      world.submit("h{number}", kind_of(draw_project(edit rng)), :urgent)
    }
  }

  alone = finish_day(without_ordinary(world), [], false)
  crowded = finish_day(world, [], false)
  world.pool.waiting.urgent.map(request => copy request.id).filter(id => {
    alone.answers[id] is :succeeded
      and (crowded.answers[id] is not :succeeded or crowded.finished_at[id] > alone.finished_at[id])
  })
}

// A plan is only a forecast, so near the cap a later one can do worse. README.md says how rarely.
// That's why these surges are always the same ones.
test "an urgent build finishes as soon as it would if no ordinary request were waiting" {
  set_time_limit(120s)

  // In the last, a start gave back the money for an urgent build after ordinary ones had the rest.
  for seed in List.filled_by(2000, seed => seed) + [154_447] {
    var rng = random.new(seed)
    expect (seed, delayed_by_ordinary(edit rng)) == (seed, [])
  }
}

// Kept places

test "a surge with urgent requests that goes as planned rents no more than its first plan did" (
  seed: u32,
) {
  var rng = random.new(seed)
  for _ in 0..5 {
    var world = draw_ample_cloud(edit rng)
    for number in 0..=rng.below(5) {
      world.submit("h{number}", kind_of(draw_project(edit rng)), :urgent)
    }

    expect later_rentals(planned(world, draw_batches(edit rng))) == 0
  }
}

test "rushing a request that would have gone first anyway rents nothing" (seed: u32) {
  var rng = random.new(seed)
  for _ in 0..5 {
    empty = draw_ample_cloud(edit rng)
    var world = planned(empty, draw_batches(edit rng, most: 7, largest: 8))

    // The oldest request of a kind that has rented would have been a new machine's first build.
    owners = world.pool.fleet.machines.filter_map((_, machine) => machine.rented_for)
    owner = owners[rng.below(owners.size)]
    first = world.pool.waiting.ordinary.first_where(request => request.kind == owner)
      else panic("it's waiting")
    world.rush(copy first.id)
    expect later_rentals(world) == 0
  }
}

test "a rushed request keeps its own machine on a tie, and the others keep their places" {
  var world = learned()
  submit_batches(edit world, [("farm", 6), ("kart", 3), ("dice", 3)])
  world.run_until(world.now + 1m)
  world.rush("k1")
  world.run_until(world.now + 2m)
  expect being_built(world) == "f1 f2 f3 k1"
  expect run_surge(world, []) == "0 starts, cold: k1 f1 f2 f3 d1"
}

test "an urgent request takes a kept place, and the rest of that machine's builds keep theirs" {
  var world = farms_then_karts()
  world.submit("h", kind_of("dice"), :urgent)
  for (time, building) in [(3m, "h"), (3m, "k2"), (1m, "f4")] {
    world.run_until(world.now + time)
    expect being_built(world) == "f1 f2 f3 {building}"
  }
}
