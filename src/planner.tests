// In these tests a start takes 3 minutes, a warm build 5 and a cold one 15. A period is an hour,
// and saving one is worth 10 minutes.
import ./billing { Terms }
import ./estimates { Guesses }
import ./fleet { Limits }
import ./requests { Kind }

fn at(time: Duration) -> Moment { Moment.epoch() + time }

fn request_for(project: Str) -> Request {
  Request { id: "r", kind: Kind { project, target: "pc" }, queued_at: at(0s) }
}

fn empty_fleet(cap: billing.Cap = 100, max_machines: fleet.Count = 10) -> Fleet {
  Fleet.new(Terms { period: 1h, price: 1, cap }, Limits { max_machines, projects_per_machine: 2 })
}

fn add_idle(edit machines: Fleet, name: Str, holding: Str? = none) {
  expect machines.rent(name, at(0s), at(0s))
  machines.mark_ready(name, at(0s), 0s)
  if holding is some(project) {
    begin(edit machines, name, project, 0s)
    _ = machines.end_build(name, true, at(0s), 0s)
  }
}

fn begin(edit machines: Fleet, name: Str, project: Str, time: Duration) {
  expect machines.assign(name, request_for(project), at(time), at(time)) is not none
}

fn plan_for(machines: Fleet, projects: [Str], time: Duration, max_rentals: Int = 99) -> List<Step> {
  times = Estimates.new(Guesses { startup: 3m, warm: 5m, cold: 15m })
  policy = Policy { patience: 10m, release_time: 1m }
  plan(projects.map(p => request_for(p)), machines, times, policy, max_rentals, at(time))
}

fn steps(machines: Fleet, projects: [Str], time: Duration, max_rentals: Int = 99) -> Text {
  plan_for(machines, projects, time, max_rentals)
    .map(step => match step {
      :assign(position, machine, _) => "{position} on {machine}"
      :rent(_, _) => "rent"
      :refuse(position) => "refuse {position}"
    })
    .join(", ")
}

test "a request takes the idle machine that holds its assets" {
  var machines = empty_fleet()
  add_idle(edit machines, "a", holding: "kart")
  add_idle(edit machines, "b", holding: "moon")
  add_idle(edit machines, "c")
  expect steps(machines, ["moon", "farm", "kart"], 10m) == "0 on b, 1 on c, 2 on a"
}

test "a request waits for a prepared machine, unless a cold one would finish first" {
  var machines = empty_fleet()
  add_idle(edit machines, "warm", holding: "moon")
  add_idle(edit machines, "cold")
  begin(edit machines, "warm", "moon", 10m)
  expect steps(machines, ["moon"], 10m) == ""
  expect steps(machines, ["moon", "moon", "moon"], 10m) == "2 on cold"

  // Another project can use the machine that it passed over.
  expect steps(machines, ["moon", "kart"], 10m) == "1 on cold"
}

test "a request stops waiting for a build that's long overdue" {
  var machines = empty_fleet()
  add_idle(edit machines, "warm", holding: "moon")
  add_idle(edit machines, "cold")
  begin(edit machines, "warm", "moon", 10m)
  expect steps(machines, ["moon"], 25m) == ""
  expect steps(machines, ["moon"], 26m) == "0 on cold"
}

test "another machine is rented once it would save more time than a period is worth" {
  // The fourth would end at 33 minutes on the first machine, or at 18 on its own.
  expect steps(empty_fleet(), ["moon", "moon", "moon"], 0s) == "rent"
  expect steps(empty_fleet(), ["moon", "moon", "moon", "moon"], 0s) == "rent, rent"
}

test "a machine that's starting counts as coming capacity, until it's very late" {
  var machines = empty_fleet()
  expect machines.rent("a", at(0s), at(19m))
  expect steps(machines, ["moon", "moon", "moon"], 1m) == ""
  expect steps(machines, ["moon"], 16m) == ""
  expect steps(machines, ["moon"], 17m) == "rent"
}

test "a machine with paid time left is chosen over one that would begin a period" {
  var machines = empty_fleet()
  add_idle(edit machines, "old")
  expect machines.rent("new", at(50m), at(50m))
  expect steps(machines, ["moon"], 51m) == ""
  expect steps(machines, ["moon"], 51m, max_rentals: 0) == ""
  expect steps(machines, ["moon", "kart"], 51m, max_rentals: 0) == "1 on old"
}

test "a surge is held to the cap, the limit on machines and the rentals allowed" {
  surge = List.filled(100, "moon"[..])
  expect steps(empty_fleet(cap: 3), surge, 0s) == "rent, rent, rent"
  expect steps(empty_fleet(max_machines: 2), surge, 0s) == "rent, rent"
  expect steps(empty_fleet(), surge, 0s, max_rentals: 1) == "rent"
}

test "a machine is reserved until its work is expected to end, and then for its release" {
  var machines = empty_fleet()
  add_idle(edit machines, "a", holding: "moon")
  add_idle(edit machines, "b")
  expect plan_for(machines, ["moon", "kart"], 10m)
    == [:assign(0, "a", at(16m)), :assign(1, "b", at(26m))]
  expect plan_for(empty_fleet(), ["moon"], 10m) == [:rent(request_for("moon").kind, at(29m))]
}

test "the period that an overdue build will need isn't spent on anything else" {
  // It was due at 15 minutes. At 37 it's expected to end at 59, in time for its release.
  (cap, time, expected) = each((2, 37m, "rent"), (2, 38m, ""), (3, 38m, "rent"))
  var machines = empty_fleet(cap: billing.Money.units(cap * 10_000))
  add_idle(edit machines, "a")
  begin(edit machines, "a", "moon", 0s)
  expect steps(machines, ["kart"], time) == expected
}

test "the period that a late starter will need isn't spent on anything else" {
  // It was due at 3 minutes. At 31 it's expected to end at 59, in time for its release.
  (cap, time, expected) = each((2, 31m, "rent"), (2, 32m, ""), (3, 32m, "rent"))
  var machines = empty_fleet(cap: billing.Money.units(cap * 10_000))
  expect machines.rent("a", at(0s), at(19m))
  expect steps(machines, ["kart"], time) == expected
}

test "the period that a late release will need isn't spent on anything else" {
  (cap, time, expected) = each((2, 59m, "rent"), (2, 59m + 1s, ""), (3, 59m + 1s, "rent"))
  var machines = empty_fleet(cap: billing.Money.units(cap * 10_000))
  add_idle(edit machines, "a")
  machines.retire("a", at(time))
  if each(true, false) { machines.mark_releasing("a") }
  expect steps(machines, ["kart"], time) == expected
}

test "the period that an idle machine's release would need can only go to a build on that machine" {
  var machines = empty_fleet(cap: 3)
  add_idle(edit machines, "a", holding: "moon")
  add_idle(edit machines, "b", holding: "kart")
  expect steps(machines, ["moon"], 59m) == "0 on a"
  expect steps(machines, ["moon"], 59m + 1s) == ""

  var alone = empty_fleet(cap: 2)
  add_idle(edit alone, "a", holding: "moon")
  expect steps(alone, ["moon", "kart"], 59m + 1s) == "0 on a"
}

test "the period that an overdue build will need is free to wait for" {
  // It's expected to end at 61 minutes, so a warm build would end at 66. A rental would end at 56,
  // and cost a period.
  var machines = empty_fleet()
  add_idle(edit machines, "a")
  begin(edit machines, "a", "moon", 0s)
  expect steps(machines, ["moon"], 38m) == ""
}

test "what's set aside for an idle machine isn't taken again for a build on it" {
  var machines = empty_fleet(cap: 3)
  add_idle(edit machines, "a", holding: "moon")
  time = 59m + 1s
  expect steps(machines, ["kart", "farm"], time) == "0 on a, rent"
}

test "a request doesn't wait for assets that the builds before it will push out" {
  var machines = empty_fleet(max_machines: 2)
  add_idle(edit machines, "a", holding: "moon")
  expect steps(machines, ["kart", "moon"], 0s) == "0 on a"

  var small = Fleet.new(machines.terms, Limits { max_machines: 2, projects_per_machine: 1 })
  add_idle(edit small, "a", holding: "moon")
  expect steps(small, ["kart", "moon"], 0s) == "0 on a, rent"
}

test "a request is refused when the cap leaves no way to build it" {
  var machines = empty_fleet(cap: 1)
  add_idle(edit machines, "a", holding: "moon")
  expect steps(machines, ["kart"], 50m) == "refuse 0"
  expect steps(machines, ["kart", "moon"], 50m) == "1 on a"

  begin(edit machines, "a", "moon", 50m)
  expect steps(machines, ["kart"], 51m) == ""
}

test "a request isn't refused just because renting has paused" {
  expect steps(empty_fleet(), ["moon"], 0s, max_rentals: 0) == ""
}
