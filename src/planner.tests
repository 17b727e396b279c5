// In these tests a start takes 3 minutes, a warm build 5 and a cold one 15. A period is an hour,
// and saving one is worth 10 minutes. Only moon/quick differs: its cold build takes 2.
import random
import ./billing { Terms }
import ./estimates { Guesses }
import ./fleet { Limits }
import ./helpers { at, dollars, kind_of, request_for }
import ./requests { Kind }

fn queue_of(names: [Str]) -> List<Request> { names.map(name => request_for(name)) }

fn empty_fleet(
  cap: billing.Cap = 100,
  max_machines: fleet.Count = 10,
  reserve: billing.Cap = 0,
) -> Fleet {
  Fleet.new(
    Terms { period: 1h, price: 1, cap, reserve },
    Limits { max_machines, projects_per_machine: 2 },
  )
}

fn add_idle(edit machines: Fleet, name: Str, holding: Str? = none) {
  expect machines.rent(name, at(0s), at(0s))
  machines.mark_ready(name, at(0s), 0s)
  if holding is some(project) {
    begin(edit machines, name, project, 0s)
    _ = machines.end_build(name, :succeeded, at(0s), at(0s))
  }
}

fn begin(edit machines: Fleet, name: Str, project: Str, time: Duration) {
  expect machines.assign(name, request_for(project), at(time), at(time)) is not none
}

fn no_lineups() -> ByGroup<Lineups> { ByGroup { urgent: Lineups.new(), ordinary: Lineups.new() } }

fn all_ordinary(take waiting: List<Request>) -> Queues { Queues { urgent: [], ordinary: waiting } }

// A plan for ordinary requests that has no earlier one to go by.
fn first_plan(
  waiting: [Request],
  machines: Fleet,
  times: Estimates,
  policy: Policy,
  max_rentals: Int,
  now: Moment,
) -> List<Step> {
  var lineups = no_lineups()
  plan(all_ordinary(waiting), machines, times, policy, max_rentals, now, edit lineups).ordinary
}

const usual_policy = Policy { patience: 10m, release_time: 1m }

fn usual_times() -> Estimates {
  var times = Estimates.new(Guesses { startup: 3m, warm: 5m, cold: 15m })
  times.add_build(kind_of("moon/quick"), false, 2m)
  times
}

fn plan_for(machines: Fleet, projects: [Str], time: Duration, max_rentals: Int = 99) -> List<Step> {
  first_plan(queue_of(projects), machines, usual_times(), usual_policy, max_rentals, at(time))
}

fn steps(machines: Fleet, projects: [Str], time: Duration, max_rentals: Int = 99) -> Text {
  describe(plan_for(machines, projects, time, max_rentals))
}

fn describe(planned: [Step]) -> Text {
  planned
    .map(step => match step {
      :assign(position, machine, _) => "{position} on {machine}"
      :rent(_, _) => "rent"
      :refuse(position) => "refuse {position}"
    })
    .join(", ")
}

test "a request takes the idle machine that holds its assets" {
  var machines = empty_fleet()
  add_idle(edit machines, "a", holding: "kart")
  add_idle(edit machines, "b", holding: "moon")
  add_idle(edit machines, "c")
  expect steps(machines, ["moon", "farm", "kart"], 10m) == "0 on b, 1 on c, 2 on a"
}

test "a request waits for a prepared machine, unless a cold one would finish first" {
  var machines = empty_fleet()
  add_idle(edit machines, "warm", holding: "moon")
  add_idle(edit machines, "cold")
  begin(edit machines, "warm", "moon", 10m)
  expect steps(machines, ["moon"], 10m) == ""
  expect steps(machines, ["moon", "moon", "moon"], 10m) == "2 on cold"

  // Another project can use the machine that it passed over.
  expect steps(machines, ["moon", "kart"], 10m) == "1 on cold"
}

test "a request stops waiting for a build that's long overdue" {
  var machines = empty_fleet()
  add_idle(edit machines, "warm", holding: "moon")
  add_idle(edit machines, "cold")
  begin(edit machines, "warm", "moon", 10m)
  expect steps(machines, ["moon"], 25m) == ""
  expect steps(machines, ["moon"], 26m) == "0 on cold"
}

test "another machine is rented once it would save more time than a period is worth" {
  // The fourth would end at 33 minutes on the first machine, or at 18 on its own.
  expect steps(empty_fleet(), ["moon", "moon", "moon"], 0s) == "rent"
  expect steps(empty_fleet(), ["moon", "moon", "moon", "moon"], 0s) == "rent, rent"
}

test "a machine that's starting counts as coming capacity, until it's very late" {
  var machines = empty_fleet()
  expect machines.rent("a", at(0s), at(19m))
  expect steps(machines, ["moon", "moon", "moon"], 1m) == ""
  expect steps(machines, ["moon"], 16m) == ""
  expect steps(machines, ["moon"], 17m) == "rent"
}

test "a machine with paid time left is chosen over one that would begin a period" {
  var machines = empty_fleet()
  add_idle(edit machines, "old")
  expect machines.rent("new", at(50m), at(50m))
  expect steps(machines, ["moon"], 51m) == ""
  expect steps(machines, ["moon"], 51m, max_rentals: 0) == ""
  expect steps(machines, ["moon", "kart"], 51m, max_rentals: 0) == "1 on old"
}

test "a surge is held to the cap, the limit on machines and the rentals allowed" {
  surge = List.filled(100, "moon"[..])
  expect steps(empty_fleet(cap: 3), surge, 0s) == "rent, rent, rent"
  expect steps(empty_fleet(max_machines: 2), surge, 0s) == "rent, rent"
  expect steps(empty_fleet(), surge, 0s, max_rentals: 1) == "rent"
}

test "a machine is budgeted until its work is expected to end, and then for its release" {
  var machines = empty_fleet()
  add_idle(edit machines, "a", holding: "moon")
  add_idle(edit machines, "b")
  expect plan_for(machines, ["moon", "kart"], 10m)
    == [:assign(0, "a", at(16m)), :assign(1, "b", at(26m))]
  expect plan_for(empty_fleet(), ["moon"], 10m) == [:rent(kind_of("moon"), at(29m))]
}

test "the period that an overdue build will need isn't spent on anything else" {
  // It was due at 15 minutes. At 37 it's expected to end at 59, in time for its release.
  (cap, time, expected) = each((2, 37m, "rent"), (2, 38m, ""), (3, 38m, "rent"))
  var machines = empty_fleet(cap: dollars(cap))
  add_idle(edit machines, "a")
  begin(edit machines, "a", "moon", 0s)
  expect steps(machines, ["kart"], time) == expected
}

test "the period that a late starter will need isn't spent on anything else" {
  // It was due at 3 minutes. At 31 it's expected to end at 59, in time for its release.
  (cap, time, expected) = each((2, 31m, "rent"), (2, 32m, ""), (3, 32m, "rent"))
  var machines = empty_fleet(cap: dollars(cap))
  expect machines.rent("a", at(0s), at(19m))
  expect steps(machines, ["kart"], time) == expected
}

test "the period that a late release will need isn't spent on anything else" {
  (cap, time, expected) = each((2, 59m, "rent"), (2, 59m + 1s, ""), (3, 59m + 1s, "rent"))
  var machines = empty_fleet(cap: dollars(cap))
  add_idle(edit machines, "a")
  machines.retire("a", at(time))
  if each(true, false) { machines.mark_releasing("a") }
  expect steps(machines, ["kart"], time) == expected
}

test "the period that an idle machine's release would need can only go to a build on that machine" {
  var machines = empty_fleet(cap: 3)
  add_idle(edit machines, "a", holding: "moon")
  add_idle(edit machines, "b", holding: "kart")
  expect steps(machines, ["moon"], 59m) == "0 on a"
  expect steps(machines, ["moon"], 59m + 1s) == ""

  var alone = empty_fleet(cap: 2)
  add_idle(edit alone, "a", holding: "moon")
  expect steps(alone, ["moon", "kart"], 59m + 1s) == "0 on a"
}

test "the period that an overdue build will need is free to wait for" {
  // It's expected to end at 61 minutes, so a warm build would end at 66. A rental would end at 56,
  // and cost a period.
  var machines = empty_fleet()
  add_idle(edit machines, "a")
  begin(edit machines, "a", "moon", 0s)
  expect steps(machines, ["moon"], 38m) == ""
}

test "what's set aside for an idle machine isn't taken again for a build on it" {
  var machines = empty_fleet(cap: 3)
  add_idle(edit machines, "a", holding: "moon")
  time = 59m + 1s
  expect steps(machines, ["kart", "farm"], time) == "0 on a, rent"
}

test "a request doesn't wait for assets that the builds before it will push out" {
  var machines = empty_fleet(max_machines: 2)
  add_idle(edit machines, "a", holding: "moon")
  expect steps(machines, ["kart", "moon"], 0s) == "0 on a"

  var small = Fleet.new(machines.terms, Limits { max_machines: 2, projects_per_machine: 1 })
  add_idle(edit small, "a", holding: "moon")
  expect steps(small, ["kart", "moon"], 0s) == "0 on a, rent"
}

test "a request is refused when the cap leaves no way to build it" {
  var machines = empty_fleet(cap: 1)
  add_idle(edit machines, "a", holding: "moon")
  expect steps(machines, ["kart"], 50m) == "refuse 0"
  expect steps(machines, ["kart", "moon"], 50m) == "1 on a"

  begin(edit machines, "a", "moon", 50m)
  expect steps(machines, ["kart"], 51m) == ""
}

test "a request isn't refused just because renting has paused" {
  expect steps(empty_fleet(), ["moon"], 0s, max_rentals: 0) == ""
}

fn add_starting(edit machines: Fleet, name: Str, rented_for: Str, time: Duration = 0s) {
  expect machines.rent(name, at(time), at(time), kind_of(rented_for))
}

fn add_new(edit machines: Fleet, name: Str, rented_for: Str) {
  add_starting(edit machines, name, rented_for)
  machines.mark_ready(name, at(3m), 0s)
}

test "a new machine is kept from an older request for another project or target" {
  var machines = empty_fleet()
  add_starting(edit machines, "new", rented_for: "moon")
  expect plan_for(machines, ["kart", "moon"], 1m) == [:rent(kind_of("kart"), at(20m))]

  machines.mark_ready("new", at(3m), 0s)
  other = each("kart", "moon/server")
  expect steps(machines, [other, "moon", "moon"], 3m, max_rentals: 0) == "1 on new"
}

test "a machine is kept for its request however far back that is" {
  var machines = empty_fleet(max_machines: 1)
  add_new(edit machines, "new", rented_for: "kart")
  expect steps(machines, List.filled(1000, "moon"[..]) + ["kart"[..]], 3m) == "1000 on new"
}

test "an older request can wait behind a kept machine's first build, rather than rent" {
  var machines = empty_fleet()
  add_starting(edit machines, "new", rented_for: "moon/quick")
  expect steps(machines, ["kart", "moon/quick"], 1m) == ""

  machines.mark_ready("new", at(3m), 0s)
  expect steps(machines, ["kart", "moon/quick"], 3m) == "1 on new"
}

test "a kept machine gives its request no right to go first on any other" {
  var machines = empty_fleet()
  add_idle(edit machines, "old", holding: "kart")
  add_starting(edit machines, "new", rented_for: "kart")
  expect steps(machines, ["moon", "kart"], 1m) == "0 on old"
}

test "a machine is only kept for its first build, even if that failed" {
  var machines = empty_fleet()
  add_new(edit machines, "a", rented_for: "kart")
  begin(edit machines, "a", each("kart", "farm"), 3m)
  _ = machines.end_build("a", each(:succeeded, :partial), at(4m), at(4m))
  expect steps(machines, ["moon", "kart"], 4m, max_rentals: 0) == "0 on a"
}

test "a machine with no waiting request of its own is anyone's" {
  var machines = empty_fleet()
  add_starting(edit machines, "new", rented_for: "kart")
  expect steps(machines, ["moon"], 1m) == ""

  machines.mark_ready("new", at(3m), 0s)
  expect steps(machines, ["moon"], 3m) == "0 on new"
}

test "of two machines for one request, only the sooner is kept" {
  var machines = empty_fleet()
  add_starting(edit machines, "a", rented_for: "kart")
  add_starting(edit machines, "b", rented_for: "kart")
  expect steps(machines, ["moon", "kart"], 1m) == ""
  expect steps(machines, ["moon", "kart", "kart"], 1m) == "rent"

  machines.mark_ready("b", at(2m), 0s)
  expect steps(machines, ["moon", "kart"], 2m) == "1 on b"
}

test "a ready machine that its own request passes over is anyone's" {
  var machines = empty_fleet()
  add_idle(edit machines, "warm", holding: "kart")
  begin(edit machines, "warm", "kart", 0s)
  add_new(edit machines, "new", rented_for: "kart")
  expect steps(machines, ["moon", "kart"], 3m) == "0 on new"
  expect steps(machines, ["kart", "moon"], 3m) == "1 on new"
}

test "the oldest of a machine's own requests has first choice" {
  // Two karts would wait for the warm machine, but moon takes that once it can't have the new one.
  var machines = empty_fleet()
  add_idle(edit machines, "warm", holding: "kart")
  begin(edit machines, "warm", "kart", 4m)
  add_new(edit machines, "new", rented_for: "kart")
  expect steps(machines, ["moon", "kart", "kart", "kart"], 4m, max_rentals: 0) == "1 on new"
}

test "the oldest request takes its ready machine over one that's only due" {
  var machines = empty_fleet()
  add_starting(edit machines, "due", rented_for: "kart")
  add_new(edit machines, "ready", rented_for: "kart")
  expect steps(machines, ["kart", "kart"], 3m) == "0 on ready"
  expect steps(machines, ["kart", "moon"], 3m) == "0 on ready"
}

test "a request may rent again once its machine is late, which is still kept if it comes" {
  var machines = empty_fleet()
  add_starting(edit machines, "late", rented_for: "kart")
  expect steps(machines, ["kart"], 16m) == "" and steps(machines, ["kart"], 17m) == "rent"

  // The older request is left with the late machine, and not with its replacement.
  add_starting(edit machines, "next", rented_for: "kart", time: 17m)
  expect plan_for(machines, ["moon", "kart"], 17m) == [:rent(kind_of("moon"), at(36m))]

  machines.mark_ready("late", at(18m), 0s)
  expect steps(machines, ["moon", "kart"], 18m) == "1 on late"
}

test "a request doesn't wait for its own machine while a better one stands idle" {
  // Only the quick build fits in the old machine's period, so the others would rather wait.
  var machines = empty_fleet()
  add_idle(edit machines, "old")
  add_starting(edit machines, "new", rented_for: "moon/quick", time: 49m)
  expect steps(machines, ["moon", "kart", "moon/quick"], 50m) == "2 on old"

  // Nothing is rented until the machine that this leaves spare has been planned for.
  expect steps(machines, ["moon", "kart", "moon/quick", "farm"], 50m) == "2 on old"
}

test "a machine isn't kept if that leaves an older request no way to be built" {
  // The cap pays for this machine's first hour. Until 29 minutes, there's time for both builds.
  var machines = empty_fleet(cap: 1)
  add_new(edit machines, "new", rented_for: "kart")
  expect steps(machines, ["moon", "kart"], 29m) == "1 on new"
  expect steps(machines, ["moon", "kart"], 30m) == "0 on new"
}

test "a machine is still kept if an older request couldn't be built anyway" {
  var machines = empty_fleet(cap: 1)
  add_new(edit machines, "new", rented_for: "moon/quick")
  expect steps(machines, ["kart", "moon/quick"], 50m) == "1 on new"
}

test "a machine isn't kept for a request that the cap won't let it build" {
  var machines = empty_fleet(cap: 1)
  add_new(edit machines, "new", rented_for: "kart")
  expect steps(machines, ["moon/quick", "kart"], 50m) == "0 on new"
  expect steps(machines, ["kart", "moon/quick"], 50m) == "1 on new"
}

test "two first builds aren't both promised the cap's last period" {
  var machines = empty_fleet(cap: 3)
  add_new(edit machines, "a", rented_for: "kart")
  add_new(edit machines, "b", rented_for: "moon")
  expect steps(machines, ["moon", "kart"], 50m) == "0 on b"
}

// A fleet at 100 minutes with up to five machines, each of which is starting, new, busy or idle.
fn random_fleet(edit rng: random.Rng, kinds: [Kind], terms: Terms) -> Fleet {
  var machines = Fleet.new(terms, Limits { max_machines: 20, projects_per_machine: 2 })
  now = at(100m)
  for number in 0..=rng.below(5) {
    name = "m{number}"
    kind = kinds[rng.below(kinds.size)]
    stage = rng.below(4)
    age = 1m * if stage == 0 { rng.below(9) } else { 3 + rng.below(15 * stage) }
    if not machines.rent(name, now - age, now, kind) or stage == 0 { continue }
    machines.mark_ready(name, now, 1m)
    if stage == 1 { continue }
    _ = machines.assign(name, Request { id: name, kind, queued_at: now }, now - age + 3m, now)
    if stage == 3 { _ = machines.end_build(name, :succeeded, now, now + 1m) }
  }

  machines
}

test "whatever the fleet and the queue, keeping a machine does no harm" (seed: u32) {
  var rng = random.new(seed)
  kinds = ["moon", "moon/server", "kart", "farm"].map(name => kind_of(name))
  for _ in 0..100 {
    var times = Estimates.new(Guesses { startup: 3m, warm: 5m, cold: 15m })
    for kind in kinds { times.add_build(kind, false, 1m * rng.below(40)) }
    policy = Policy { patience: 1m * rng.below(20), release_time: 1m }
    is_tight = rng.below(2) == 0
    cap = dollars(if is_tight { rng.below(12) } else { 1000 })
    machines =
      random_fleet(edit rng, kinds, Terms { period: 20m * (1 + rng.below(3)), price: 1, cap })
    var waiting = List<Request>()
    for _ in 0..=rng.below(7) {
      waiting.push(Request { id: "r", kind: kinds[rng.below(kinds.size)], queued_at: at(0s) })
    }

    planned = first_plan(waiting, machines, times, policy, 99, at(100m))
    rented = planned.filter_map(step => if step is :rent(kind, _) { copy kind } else { none })
    var idle = machines.machines.filter((_, machine) => machine.state is :idle(_))
    for step in planned {
      :assign(position, name, _) = step else continue
      machine = idle.swap_remove(name) else panic("{name} isn't idle")

      // Nobody rents because another kind of request took their machine.
      if machine.rented_for is some(owner) and owner != waiting[position].kind and not is_tight {
        expect not rented.has(owner)
      }
    }

    // Nobody rents while a machine stands idle, or is refused a build that one could do.
    expect rented.is_empty() or idle.is_empty()
    for step in planned {
      :refuse(position) = step else continue
      expect first_plan([waiting[position]], machines, times, policy, 99, at(100m)) == [:refuse(0)]
    }
  }
}

// Ends the builds that are due, and releases each idle machine whose period is over.
fn pass_time(edit machines: Fleet, times: Estimates, now: Moment) {
  for name, machine in copy machines.machines {
    match machine.state {
      :busy(build) if now >= build.began_at + times.build(build.request.kind).of(build.is_warm) => {
        _ = machines.end_build(name, :succeeded, now, now + 1m)
      }
      :idle(since) if now >= machines.terms.paid_until(machine.rented_at, since) => {
        machines.retire(name, now)
        machines.mark_releasing(name)
        _ = machines.mark_released(name, now)
      }
      else => {}
    }
  }
}

// Follows the plans until the queue is empty, with every build on time, and returns the ids that
// are refused.
fn refusals(take machines: Fleet, take waiting: List<Request>, times: Estimates) -> Set<Text> {
  var refused = Set<Text>(), now = at(1h), lineups = no_lineups()
  while not waiting.is_empty() {
    planned = plan(all_ordinary(waiting), machines, times, usual_policy, 99, now, edit lineups)
    for step in reverse planned.ordinary {
      match step {
        :assign(position, name, until) => {
          expect machines.assign(name, waiting.remove(position), now, until) is not none
        }
        :refuse(position) => refused.add(waiting.remove(position).id)
        :rent(_, _) => panic("the cap is spent")
      }
    }

    now += 1m
    pass_time(edit machines, times, now)
  }

  refused
}

// A plan can't foresee all that follows from a later rental, or from a later target that warms a
// machine for an earlier one. So the cap is spent here, and each project has one target.
test "whoever would be built if no machine were kept is still built" (seed: u32) {
  var rng = random.new(seed)
  kinds = ["moon", "kart", "farm", "dice"].map(name => kind_of(name))
  for _ in 0..10 {
    var times = Estimates.new(Guesses { startup: 3m, warm: 5m, cold: 15m })
    for kind in kinds { times.add_build(kind, false, 3m * (1 + rng.below(10))) }

    // The same machines, with and without the kinds that they were rented for.
    count = 1 + rng.below(4)
    var keeping = empty_fleet(dollars(count))
    var plain = copy keeping
    for number in 0..count {
      name = "m{number}"
      rented_at = at(57m - 1m * rng.below(30))
      expect keeping.rent(name, rented_at, rented_at, kinds[rng.below(kinds.size)])
      expect plain.rent(name, rented_at, rented_at)
      keeping.mark_ready(name, at(1h), 1m)
      plain.mark_ready(name, at(1h), 1m)
    }

    waiting = List.filled_by(2 + rng.below(14), number => {
      Request { id: "r{number}", kind: kinds[rng.below(kinds.size)], queued_at: at(0s) }
    })

    expect refusals(plain, waiting, times).has_all(refusals(keeping, waiting, times))
  }
}

// Plans for requests that came at the start, with machine "a" idle and kept for these builds. It
// holds kart's assets, and its first build began at the start too.
fn steps_with_lineup(
  take machines: Fleet,
  kinds: [Str],
  take waiting: List<Request>,
) -> List<Step> {
  add_idle(edit machines, "a", holding: "kart")
  var lineups = no_lineups()
  lineups.ordinary.by_machine["a"] = Lineup {
    kinds: kinds.map(name => kind_of(name)),
    closed_at: at(0s),
  }

  times = Estimates.new(Guesses { startup: 3m, warm: 5m, cold: 15m })
  plan(all_ordinary(waiting), machines, times, usual_policy, 0, at(10m), edit lineups).ordinary
}

test "a planned build's turn goes to the oldest request of its kind, however far back that is" {
  waiting = queue_of(List.filled(100, "moon"[..]) + ["kart"[..], "kart"[..]])
  expect steps_with_lineup(empty_fleet(), ["kart"], waiting) == [:assign(100, "a", at(16m))]
}

test "a turn isn't passed on to a request that came after the machine's first build began" {
  waiting = [request_for("moon"), Request { ..request_for("kart"), queued_at: at(1s) }]
  expect steps_with_lineup(empty_fleet(), ["kart"], waiting) == [:assign(0, "a", at(26m))]
}

test "a request that was put back has first choice of its kind's turns" {
  put_back = Request { ..request_for("kart"), queued_at: at(9m), is_requeued: true }
  waiting = [put_back] + queue_of(["moon", "kart"])
  expect steps_with_lineup(empty_fleet(), ["kart"], waiting) == [:assign(0, "a", at(16m))]
}

test "a machine isn't kept for a planned build that has a better place" {
  var machines = empty_fleet()
  add_idle(edit machines, "warm", holding: "farm")
  begin(edit machines, "warm", "farm", 10m)
  expect steps_with_lineup(machines, ["farm"], queue_of(["moon", "farm"]))
    == [:assign(0, "a", at(26m))]
}

test "a machine isn't kept for its planned builds if that leaves a request no way to be built" {
  // The cap pays for its hour. After seven karts, there'd be no time for moon.
  (karts, first) = each((6, 1), (7, 0))
  kinds = List.filled(karts, "kart"[..])
  planned = steps_with_lineup(empty_fleet(cap: 1), kinds, queue_of(["moon"[..]] + kinds))
  expect planned is [:assign(position, "a", _)] and position == first
}

test "a cap that's said to pay for the whole queue leaves no request stranded" (seed: u32) {
  var rng = random.new(seed)
  kinds = ["moon", "moon/server", "kart", "farm"].map(name => kind_of(name))
  for _ in 0..50 {
    var times = Estimates.new(Guesses { startup: 3m, warm: 5m, cold: 15m })
    for kind in kinds { times.add_build(kind, rng.below(2) == 0, 1m * rng.below(40)) }
    terms = Terms { period: 5m * (1 + rng.below(12)), price: 1, cap: 1000 }
    machines = random_fleet(edit rng, kinds, terms)
    waiting = List.filled_by(rng.below(30), _ => {
      Request { id: "r", kind: kinds[rng.below(kinds.size)], queued_at: at(0s) }
    })

    var planner = Planner {
      fleet: machines,
      estimates: times,
      policy: Policy { patience: 1m * rng.below(20), release_time: 30s },
      now: at(100m),
      spare_periods: 0,
      rentals_left: rng.below(10),
    }

    for name, machine in machines.machines { planner.add_machine(name, machine) }
    while not planner.has_money_for_all(waiting) { planner.spare_periods += 1 }
    expect planner.draft(waiting, [], plays_all: true).stranded.is_empty()
  }
}

// The steps for the urgent requests, and then those for the ordinary ones.
fn both(
  machines: Fleet,
  urgent: [Str],
  ordinary: [Str],
  time: Duration,
  max_rentals: Int = 99,
) -> Text {
  var lineups = no_lineups()
  waiting = Queues { urgent: queue_of(urgent), ordinary: queue_of(ordinary) }
  planned =
    plan(waiting, machines, usual_times(), usual_policy, max_rentals, at(time), edit lineups)
  "urgent: {describe(planned.urgent)}; ordinary: {describe(planned.ordinary)}"
}

test "an urgent request rents for any gain, but not for a tie" {
  // Its warm build would end at 20 minutes, and a rental's 18 minutes from now.
  var machines = empty_fleet()
  add_idle(edit machines, "a")
  begin(edit machines, "a", "moon", 0s)
  expect both(machines, ["moon"], [], 2m - 1s) == "urgent: rent; ordinary: "
  expect both(machines, ["moon"], [], 2m) == "urgent: ; ordinary: "
  expect both(machines, [], ["moon"], 0s) == "urgent: ; ordinary: "
}

test "an urgent request waits for a warm machine, and leaves a cold one to the others" {
  var machines = empty_fleet()
  add_idle(edit machines, "warm", holding: "moon")
  add_idle(edit machines, "cold")
  begin(edit machines, "warm", "moon", 10m)
  expect both(machines, ["moon"], ["kart"], 10m) == "urgent: ; ordinary: 0 on cold"
}

test "an urgent request begins a period rather than wait for paid time" {
  var machines = empty_fleet()
  add_idle(edit machines, "old")
  expect machines.rent("new", at(50m), at(50m))
  expect both(machines, ["moon"], [], 51m) == "urgent: 0 on old; ordinary: "
}

test "an urgent request takes a machine that was rented for an ordinary one, which rents again" {
  var machines = empty_fleet()
  add_starting(edit machines, "new", rented_for: "kart")
  expect both(machines, ["moon"], ["kart"], 1m) == "urgent: ; ordinary: rent"

  machines.mark_ready("new", at(3m), 0s)
  expect both(machines, ["moon"], ["kart"], 3m) == "urgent: 0 on new; ordinary: rent"
}

test "a machine is only kept for an urgent request's kind if an urgent request rented it" {
  (group, first) = each((Group.urgent, 1), (Group.ordinary, 0))
  var machines = empty_fleet()
  expect machines.rent("new", at(0s), at(0s), kind_of("kart"), group)
  machines.mark_ready("new", at(3m), 0s)
  expect both(machines, ["moon", "kart"], ["kart"], 3m, max_rentals: 0)
    == "urgent: {first} on new; ordinary: "
}

test "a machine that no urgent request wants any more is taken oldest first" {
  var machines = empty_fleet()
  expect machines.rent("new", at(0s), at(0s), kind_of("kart"), :urgent)
  machines.mark_ready("new", at(3m), 0s)
  expect both(machines, [], ["moon", "kart"], 3m, max_rentals: 0) == "urgent: ; ordinary: 0 on new"
}

test "urgent requests get the last rental, and are held to the cap and the limits" {
  surge = List.filled(100, "moon"[..])
  for machines in [empty_fleet(cap: 2), empty_fleet(max_machines: 2)] {
    expect both(machines, surge, surge, 0s) == "urgent: rent, rent; ordinary: "
  }

  expect both(empty_fleet(), surge, surge, 0s, max_rentals: 1) == "urgent: rent; ordinary: "
  expect both(empty_fleet(cap: 0), ["moon"], ["kart"], 0s) == "urgent: refuse 0; ordinary: refuse 0"
}

test "an ordinary request doesn't spend the period that a waiting urgent one will need" {
  // The urgent builds would run from 56 to 66 minutes on the warm machine.
  (room, expected) = each((3, ""), (4, "0 on cold"))
  reserve = dollars(each(0, 5))
  var machines = empty_fleet(dollars(room) + reserve, 2, reserve)
  add_idle(edit machines, "warm", holding: "moon")
  add_idle(edit machines, "cold")
  begin(edit machines, "warm", "moon", 51m)
  expect both(machines, ["moon", "moon"], ["kart"], 52m) == "urgent: ; ordinary: {expected}"
}

test "a turn isn't passed on to a request that was rushed after the machine's first build began" {
  (rushed_at, first) = each((0s, 1), (1s, 0))
  var machines = empty_fleet(), lineups = no_lineups()
  add_idle(edit machines, "a", holding: "kart")
  lineups.urgent.by_machine["a"] = Lineup { kinds: [kind_of("kart")], closed_at: at(0s) }
  urgent =
    queue_of(["moon", "kart"]).map(request => Request { ..request, urgent_since: at(rushed_at) })
  waiting = Queues { urgent, ordinary: [] }
  planned = plan(waiting, machines, usual_times(), usual_policy, 0, at(10m), edit lineups)
  expect describe(planned.urgent) == "{first} on a"
}

test "ordinary requests rent up to the reserve, counting what urgent ones rent" {
  machines = empty_fleet(cap: 5, reserve: 1.5)
  surge = List.filled(100, "moon"[..])
  expect both(machines, [], surge, 0s) == "urgent: ; ordinary: rent, rent, rent"
  expect both(machines, ["kart"], surge, 0s) == "urgent: rent; ordinary: rent, rent"
  expect both(machines, surge, surge, 0s) == "urgent: rent, rent, rent, rent, rent; ordinary: "
}

test "an ordinary request isn't refused while an urgent one is only waiting to rent" {
  machines = empty_fleet(cap: 1, reserve: 1)
  expect both(machines, [], ["kart"], 0s, max_rentals: 0) == "urgent: ; ordinary: refuse 0"
  expect both(machines, ["moon"], ["kart"], 0s, max_rentals: 0) == "urgent: ; ordinary: "
}

test "an ordinary request leaves the money that an urgent one can use once a start has ended" {
  // Two starting machines give back 3 periods each, and the urgent build will then need 7. The
  // ordinary one needs 1 now. The bill so far is 9.
  (cap, expected) = each((10, ""), (11, "0 on idle"))
  terms = Terms { period: 5m, price: 1, cap: dollars(cap) }
  var machines = Fleet.new(terms, empty_fleet().limits)
  var times = usual_times()
  var lineups = no_lineups()
  for name in ["a", "b"] { expect machines.rent(name, at(0s), at(19m), kind_of("kart")) }
  add_idle(edit machines, "idle")
  times.add_build(kind_of("farm"), false, 35m)
  waiting = Queues { urgent: queue_of(["farm"]), ordinary: queue_of(["moon/quick"]) }
  policy = Policy { ..usual_policy, patience: 0s }
  planned = plan(waiting, machines, times, policy, 99, at(150s), edit lineups)
  expect planned.urgent == [] and describe(planned.ordinary) == expected
}

test "a rush only takes a request from the newcomers if it's one of them" {
  (behind, left) = each((0, 1), (1, 1), (2, 2))
  var lineups = Lineups { newcomers: :at_back(2) }
  lineups.leave("r", behind)
  expect lineups.newcomers == :at_back(left) and lineups.rushed.has("r") == (left == 2)
}
