// The tests in this folder run a pool through whole days, against the model provider in
// cloud.tests, which checks every order and event. This file has what they share.
import random
import ../billing { Terms }
import ../cloud { Arrival, Cloud, Fate }
import ../estimates
import ../events
import ../fleet { Limits }
import ../helpers { at, dollars, kind_of }
import ../planner { Policy }
import ../pool { Settings, teach, usual }

pub type Day = List<Arrival> where it.size <= 12
pub type SmallCap = Int where 0 <= it <= 60
pub type FewMachines = Int where 1 <= it <= 6

// The model has three projects, so with less room a machine loses assets.
pub type Room = Int where 1 <= it <= 3

pub fn small_pool(
  cap: SmallCap,
  max_machines: FewMachines,
  room: Room,
  is_hourly: Bool,
) -> Settings {
  Settings {
    ..usual,
    terms: Terms { period: if is_hourly { 1h } else { 7m }, price: 2, cap: dollars(cap) },
    limits: Limits { max_machines, projects_per_machine: room },
  }
}

// Makes the cap larger by a reserve.
pub fn with_reserve(settings: Settings, reserve: SmallCap) -> Settings {
  amount = dollars(reserve)
  terms = Terms { ..settings.terms, cap: settings.terms.cap + amount, reserve: amount }
  Settings { ..settings, terms }
}

pub fn draw_settings(edit rng: random.Rng) -> Settings {
  period = [2m, 3m, 7m, 20m, 1h][rng.below(5)]
  Settings {
    ..usual,
    terms: Terms { period, price: 2, cap: dollars(rng.below(200)) },
    limits: Limits { max_machines: 1 + rng.below(8), projects_per_machine: 1 + rng.below(3) },
    policy: Policy { patience: 1m * rng.below(12), release_time: 30s * rng.below(4) },
  }
}

pub fn run_day(settings: Settings, day: [Arrival], fates: [Fate], ends_by_drain: Bool) -> Cloud {
  finish_day(Cloud.new(settings, fates), day, ends_by_drain)
}

pub fn finish_day(take world: Cloud, day: [Arrival], ends_by_drain: Bool) -> Cloud {
  for arrival in day { world.arrive(arrival) }
  world.run_until(world.now + 1m)
  if ends_by_drain { world.drain() } else { world.pool.close() }
  world.run_until(world.now + 1000h)
  expect world.pool.is_drained() and world.machines_held() == 0
  expect world.answers.size == world.requests
  expect world.pool.report(world.now).outcomes == events.Outcomes {
    succeeded: world.answers.count((_, outcome) => outcome is :succeeded),
    failed: world.answers.count((_, outcome) => outcome is :failed),
    lost: world.answers.count((_, outcome) => outcome is :lost),
    over_cap: world.answers.count((_, outcome) => outcome is :over_cap),
    canceled: world.answers.count((_, outcome) => outcome is :canceled),
  }

  world
}

// Some requests come, and the cap changes a while later, often during their machines' starts.
pub fn change_cap_in_surge(edit world: Cloud, edit rng: random.Rng) {
  for _ in 0..=rng.below(3) {
    world.arrive(Arrival {
      gap: if rng.below(2) == 0 { 0 } else { rng.below(60) },
      project: cloud.Project.all[rng.below(3)],
      count: 1 + rng.below(8),
      target: cloud.Target.all[rng.below(2)],
      group: if rng.below(4) == 0 { :urgent } else { :ordinary },
      rushes: if rng.below(4) == 0 { u8(rng.below(256)) } else { none },
    })
  }

  world.run_until(world.now + 10s * rng.below(if rng.below(2) == 0 { 20 } else { 400 }))
  cap = max(2 * world.periods_in_run() - 4 + rng.below(if rng.below(2) == 0 { 12 } else { 120 }), 0)
  reserve = if rng.below(2) == 0 { dollars(rng.below(12)) } else { none }
  world.change_cap(dollars(cap), reserve)
}

// Submits so many requests of each kind, with a gap after each. With no gap, the pool sees them all
// at once. Those for moon are m1, m2 and so on.
pub fn submit_batches(edit world: Cloud, batches: [(Str, Int)], gap: Duration = 0s) {
  var numbers = Map<Text, Int>()
  for (name, count) in batches {
    letter = name.first_bytes(1)
    for _ in 0..count {
      numbers.increment(letter)
      world.submit("{letter}{numbers[letter]}", kind_of(name))
      if gap > 0s { world.run_until(world.now + gap) }
    }
  }
}

// Builds the batches, and says how many more machines were started and which builds were cold.
pub fn run_surge(take world: Cloud, batches: [(Str, Int)], gap: Duration = 0s) -> Text {
  earlier = world.machines_started()
  submit_batches(edit world, batches, gap)
  ended = finish_day(world, [], false)
  expect ended.answers.all((_, outcome) => outcome is :succeeded)
  "{ended.machines_started() - earlier} starts, cold: {ended.cold_builds.join(" ")}"
}

// A pool that holds no machine, and has learned that farm takes 24 minutes cold and 8 warm, and
// that kart and dice take 3 and 1. Its policy is the default.
pub fn learned(max_machines: fleet.Count = 20) -> Cloud {
  var world = Cloud.new(Settings {
    ..usual,
    limits: Limits { ..usual.limits, max_machines },
    policy: Policy { patience: 10m, release_time: 3m },
  })

  for (project, cold) in [("farm", 24m), ("kart", 3m), ("dice", 3m)] {
    world.build_times[kind_of(project)] = estimates.BuildTimes { warm: cold / 3, cold }
    for number in 1..=2 {
      world.submit("{project}{number}", kind_of(project))
      world.run_until(world.now + 30m)
    }
  }

  world.run_until(at(5h))
  expect world.machines_held() == 0
  world.cold_builds.clear()
  world
}

// The ids of the requests that are building, in the order of their machines.
pub fn being_built(world: Cloud) -> Text {
  world.pool.fleet.machines
    .filter_map((_, machine) => if machine.state is :busy(build) {
      copy build.request.id
    } else {
      none
    })
    .join(" ")
}

// Six farms and two karts have rented four machines, whose first builds have just begun.
pub fn farms_then_karts() -> Cloud {
  var world = learned(max_machines: 4)
  submit_batches(edit world, [("farm", 6), ("kart", 2)])
  world.run_until(world.now + 3m)
  expect being_built(world) == "f1 f2 f3 k1"
  world
}

// A pool that knows how many minutes each kind takes, warm and cold.
pub fn knowing(
  times: [(Str, Int, Int)],
  patience: Duration,
  terms: Terms,
  max_machines: fleet.Count = 30,
  release_time: Duration = usual.policy.release_time,
) -> Cloud {
  var world = Cloud.new(Settings {
    ..usual,
    terms,
    limits: Limits { ..usual.limits, max_machines },
    policy: Policy { patience, release_time },
  })

  for (name, warm, cold) in times {
    kind = kind_of(name)
    world.build_times[kind] = estimates.BuildTimes { warm: 1m * warm, cold: 1m * cold }
    teach(edit world.pool, kind, world.build_times[kind])
  }

  world
}

// No build here reaches a second period, or the cap.
pub const ample = Terms { period: 24h, price: 2, cap: 1000 }

pub const four_projects: List<Text> = ["moon", "kart", "farm", "dice"]

pub fn draw_project(edit rng: random.Rng) -> Str { four_projects[rng.below(four_projects.size)] }

pub fn draw_times(edit rng: random.Rng) -> List<(Str, Int, Int)> {
  var times = List<(Str, Int, Int)>()
  for project in four_projects {
    warm = 1 + rng.below(10)
    times.push((project, warm, warm * (1 + rng.below(4))))
  }

  times
}

pub fn draw_ample_cloud(edit rng: random.Rng) -> Cloud {
  knowing(draw_times(edit rng), 1m * rng.below(20), ample)
}

pub fn draw_batches(edit rng: random.Rng, most: Int = 6, largest: Int = 7) -> List<(Str, Int)> {
  var batches = List<(Str, Int)>()
  for _ in 0..=rng.below(most) {
    batches.push((draw_project(edit rng), 1 + rng.below(largest)))
  }

  batches
}

// The pool has been sent the batches, and has made its first plan.
pub fn planned(take world: Cloud, batches: [(Str, Int)]) -> Cloud {
  submit_batches(edit world, batches)
  world.run_until(world.now)
  world
}

// If everything takes as long as expected, the first plan has a place for every request. So a later
// rental means that one has lost its place.
pub fn later_rentals(take world: Cloud) -> Int {
  earlier = world.machines_started()

  // The worker plans again at each check.
  for _ in 0..6 { world.run_until(world.now + 30s) }
  finish_day(world, [], false).machines_started() - earlier
}
