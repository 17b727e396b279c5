// A new machine is kept for the builds that were planned on it.
import random
import ../billing { Terms }
import ../cloud { Arrival, Cloud, Fate }
import ../estimates { Guesses }
import ../events
import ../fleet { Limits }
import ../helpers { at, kind_of }
import ../planner { Policy }
import ../pool { Settings, usual }
import ./setup {
  ample, being_built, draw_ample_cloud, draw_batches, farms_then_karts, finish_day, knowing,
  later_rentals, learned, planned, run_day, run_surge, small_pool, submit_batches,
}

// Its first build

fn quick(patience: Duration = 2400ms, max_machines: fleet.Count = 20, fates: [Fate] = []) -> Cloud {
  settings = Settings {
    terms: Terms { period: 1m, price: 2, cap: 100 },
    limits: Limits { max_machines, projects_per_machine: 2 },
    guesses: Guesses { startup: 600ms, warm: 1s, cold: 3s },
    policy: Policy { patience, release_time: 3s },
  }

  Cloud.new(settings, fates)
}

test "one build of another project rents one machine, whether it comes first or last" {
  world = quick(max_machines: each(20, 5))
  expect run_surge(world, [("moon", 12), ("kart", 1)]) == "5 starts, cold: m1 m2 m3 m4 k1"
  expect run_surge(world, [("kart", 1), ("moon", 12)]) == "5 starts, cold: k1 m1 m2 m3 m4"
  expect run_surge(world, [("moon", 2), ("kart", 1)]) == "2 starts, cold: m1 k1"
}

test "builds that come project by project rent a machine for each project" {
  expect run_surge(quick(), [("moon", 3), ("kart", 3), ("farm", 3), ("dice", 3)])
    == "4 starts, cold: m1 k1 f1 d1"
}

test "a request whose machine fails to start rents one more" {
  expect run_surge(quick(fates: [:on_time, :fails_after(0)]), [("moon", 3), ("kart", 1)])
    == "3 starts, cold: m1 k1"
}

test "with no patience, each request still rents its own machine" {
  expect run_surge(quick(patience: 0s), [("moon", 2), ("kart", 1)]) == "3 starts, cold: m1 m2 k1"
}

type Surge = List<cloud.Project> where it.size <= 30

// With these times, a machine is worth renting for every three builds of a project.
test "the order of a surge doesn't change how many machines it rents" (surge: Surge) {
  day = surge.map(project => Arrival { gap: 0, project, count: 1 })
  settings = Settings { ..usual, limits: Limits { ..usual.limits, max_machines: 30 } }
  report = run_day(settings, day, [], false).pool.report(at(24h))
  needed = cloud.Project.all.sum(project => surge.count(each => each == project).ceil_div(3))
  expect report.machines.starts == needed and report.builds.cold == needed
}

// The builds that follow it

test "six farms and six karts rent four machines, whichever come first" {
  expect run_surge(learned(), [("farm", 6), ("kart", 6)], gap: each(0s, 1s))
    == "4 starts, cold: f1 f2 f3 k1"

  // With gaps, f4 ends a few seconds sooner behind the karts than on a warm machine.
  (gap, cold) = each((0s, "k1 f1 f2 f3"), (1s, "k1 f1 f2 f3 f4"))
  expect run_surge(learned(), [("kart", 6), ("farm", 6)], gap) == "4 starts, cold: {cold}"
}

test "a machine is kept for the builds that were planned on it, though no more can be rented" {
  expect run_surge(learned(max_machines: 4), [("farm", 6), ("kart", 6)], gap: each(0s, 1s))
    == "4 starts, cold: f1 f2 f3 k1"
}

test "a machine is kept for a build that was planned on it, though it was rented for another" {
  expect run_surge(learned(), [("farm", 6), ("kart", 3), ("dice", 3)], gap: each(0s, 1s))
    == "4 starts, cold: f1 f2 f3 k1 d1"
}

test "a request that comes after a machine's first build has begun has no claim on it" {
  var world = farms_then_karts()
  world.run_until(world.now + 1s)
  world.submit("k3", kind_of("kart"))
  world.run_until(world.now + 3m)
  expect being_built(world) == "f1 f2 f3 k2"
  world.run_until(world.now + 1m)
  expect being_built(world) == "f1 f2 f3 f4"
}

test "a surge that goes as planned rents no more than its first plan did" (seed: u32) {
  var rng = random.new(seed)
  for _ in 0..10 {
    world = draw_ample_cloud(edit rng)
    expect later_rentals(planned(world, draw_batches(edit rng))) == 0
  }
}

test "a request that moves in behind a machine's planned builds keeps that place" {
  world = knowing([("kart/server", 2, 6), ("dice", 2, 2), ("kart", 6, 24)], 14m, ample)
  expect later_rentals(planned(world, [("kart/server", 6), ("dice", 4), ("kart", 2)])) == 0
}

test "a request that passed over its own machine doesn't take it back from another target" {
  world = knowing([("kart/server", 8, 24), ("kart", 8, 8)], 14m, ample)
  expect later_rentals(planned(world, [("kart/server", 2), ("kart", 6)])) == 0
}

// Near the cap

test "keeping a machine doesn't use up the time that a later request needed" {
  // The cap pays for two machines. Taken in turn, these builds just fit in their hour.
  projects: List<cloud.Project> = [
    :moon,
    :moon,
    :kart,
    :moon,
    :moon,
    :moon,
    :farm,
    :farm,
    :moon,
    :kart,
  ]
  day = projects.map(project => Arrival { gap: 0, project, count: 1 })
  report = run_day(small_pool(4, 6, 2, true), day, [], false).pool.report(at(24h))
  expect report.outcomes == events.Outcomes { succeeded: 10 } and report.cost == 4
}

test "a first build isn't kept on the strength of later ones that the cap will make it give up" {
  times = [("moon", 4, 8), ("farm", 7, 21), ("dice", 1, 3)]
  var world = knowing(times, 10m, Terms { ..usual.terms, cap: 6 })
  submit_batches(edit world, [("moon", 4), ("farm", 15), ("dice", 4)])

  // These are the three that are refused if no machine is kept.
  refused = finish_day(world, [], false).answers.filter((_, outcome) => outcome is :over_cap)
  expect refused.keys() == ["f13", "f14", "f15"]
}
