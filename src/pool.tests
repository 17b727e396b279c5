// These tests drive a pool by hand, a step at a time. Those of a lower cap are in lower_cap.tests,
// and those that run whole days are in days/.
import json
import ./days/setup { learned }
import ./helpers { at, dollars, kind_of }

pub const usual = Settings {
  terms: Terms { period: 1h, price: 2, cap: 100 },
  limits: Limits { max_machines: 10, projects_per_machine: 2 },
  guesses: Guesses { startup: 3m, warm: 5m, cold: 15m },
  policy: Policy { patience: 10m, release_time: 1m },
}

const one_machine = Settings { ..usual, limits: Limits { ..usual.limits, max_machines: 1 } }

fn Pool.ask(edit self, id: Str, time: Duration, project: Str = "moon", group: Group = :ordinary) {
  expect @submit(id, kind_of(project), at(time), group)
}

fn Pool.orders(edit self, time: Duration) -> Text {
  orders = @decide(at(time))
  orders
    .map(order => match order.action {
      :build(request) => "build {request.id} on {order.machine}"
      else => "{order.action} {order.machine}"
    })
    .join(", ")
}

fn Pool.answers(self) -> Text {
  @journal.events
    .filter_map(event => {
      :finished(answer) = event else return none
      "{answer.request} {answer.outcome}"
    })
    .join(", ")
}

// Ends the build on m-1 and each that follows it, a minute apart, and returns their order.
fn Pool.build_all(edit self, from: Duration) -> Text {
  var ids = List<Text>()
  while @fleet.machines["m-1"].state is :busy(build) {
    ids.push(build.request.id)
    time = from + 1m * ids.size
    @build_ended("m-1", :exited(0), at(time))
    _ = @decide(at(time))
  }

  ids.join(" ")
}

fn Pool.rushed(self) -> Text {
  @journal.events
    .filter_map(event => if event is :rushed(about) { copy about.request } else { none })
    .join(" ")
}

// This and `cancel_ordinary` are for the tests in days/, which can't reach into a pool.
pub fn teach(edit pool: Pool, kind: Kind, times: estimates.BuildTimes) {
  pool.estimates.add_build(kind, true, times.warm)
  pool.estimates.add_build(kind, false, times.cold)
}

pub fn cancel_ordinary(edit pool: Pool) -> List<Request> {
  canceled = replace(edit pool.waiting.ordinary, [])
  for request in canceled {
    pool.journal.answer(Finished { request: request.id, outcome: :canceled })
  }

  canceled
}

// A pool whose machine m-1 was rented at 0, and began to build request a at 3 minutes.
fn building(settings: Settings = usual) -> Pool {
  var pool = Pool.new("m", settings)
  pool.ask("a", 0s)
  expect pool.orders(0s) == "start m-1"
  pool.start_ended("m-1", :ready, at(3m))
  expect pool.orders(3m) == "build a on m-1"
  pool
}

// Requests and rentals

test "an id can only be used again once it has been answered" {
  var pool = building()
  expect not pool.submit("a", kind_of("kart"), at(4m))
  pool.build_ended("m-1", :exited(0), at(5m))
  pool.ask("a", 6m)
}

test "a request isn't rented for again while its machine is on its way" {
  var pool = Pool.new("m", usual)
  for id in ["a", "b"] { pool.ask(id, 0s, project: id) }
  expect pool.orders(0s) == "start m-1, start m-2"
  for time in [0s, 30s, 3m, 6m] { expect pool.orders(time) == "" }
}

test "an older request doesn't take the machine that was rented for another project" {
  var pool = Pool.new("m", usual)
  for id in ["a", "b"] { pool.ask(id, 0s) }
  pool.ask("c", 0s, project: "kart")
  expect pool.orders(0s) == "start m-1, start m-2"
  expect pool.orders(30s) == "" and pool.orders(1m) == ""
  pool.start_ended("m-2", :ready, at(3m))
  expect pool.orders(3m) == "build c on m-2"
}

// Estimates

test "what was learned from a build changes the next decision" {
  var quick = building(), slow = building(), failed = building()
  quick.build_ended("m-1", :exited(0), at(6m))
  slow.build_ended("m-1", :exited(0), at(48m))
  failed.build_ended("m-1", :exited(1), at(4m))
  for id in ["b", "c", "d", "e", "f", "g"] {
    quick.ask(id, 6m)
    slow.ask(id, 48m)
    failed.ask(id, 6m)
  }

  expect quick.orders(6m) == "build b on m-1"

  // Each of the last three would end at 108 minutes on m-1, or at 96 on a machine of its own.
  expect slow.orders(48m) == "build b on m-1, start m-2, start m-3, start m-4"
  expect failed.orders(6m) == "build b on m-1, start m-2"
  expect failed.answers() == "a failed"
}

test "what was learned from a start changes the next decision" {
  // Request b would end at 50 minutes on m-1. A rental costs 10 minutes of patience and a cold
  // build, so it's only better if a start takes under 5.
  (startup, expected) = each((4m, "build a on m-1, start m-2"), (6m, "build a on m-1"))
  var pool = Pool.new("m", usual)
  pool.ask("a", 20m - startup)
  expect pool.orders(20m - startup) == "start m-1"
  pool.start_ended("m-1", :ready, at(20m))
  expect pool.take_events().last() == :ready(Ready { machine: "m-1", took: startup })

  pool.ask("b", 20m, project: "kart")
  expect pool.orders(20m) == expected
}

test "a start that failed says nothing about how long the next will take" {
  var pool = Pool.new("m", usual)
  pool.ask("a", 0s)
  expect pool.orders(0s) == "start m-1"
  pool.start_ended("m-1", each(:failed, :no_machine), at(30m))
  expect pool.estimates.startup() == 3m
}

// Idle machines and releases

test "an idle machine is kept until its period is nearly over" {
  var pool = building()
  pool.build_ended("m-1", :exited(0), at(18m))
  expect pool.answers() == "a succeeded"
  expect pool.orders(18m) == "" and pool.next_decision(at(18m)) == at(59m)
  expect pool.orders(59m) == "release m-1"

  pool.release_ended("m-1", true, at(59m + 10s))
  expect pool.take_events().last() == :released(Released { machine: "m-1", periods: 1, cost: 2 })
}

test "an idle machine is released even if the worker wakes after its period has ended" {
  var pool = building(Settings { ..usual, policy: Policy { ..usual.policy, release_time: 0s } })
  pool.build_ended("m-1", :exited(0), at(18m))
  expect pool.orders(1h + 1ms) == "release m-1"
}

test "a release that fails is tried again, and the machine is billed meanwhile" {
  var pool = building()
  pool.build_ended("m-1", :exited(0), at(18m))
  pool.machine_lost("m-1", at(20m))
  expect pool.orders(20m) == "release m-1"
  pool.release_ended("m-1", false, at(61m))
  expect pool.orders(61m) == "" and pool.next_decision(at(61m)) == at(61m + 5s)
  expect pool.orders(61m + 5s) == "release m-1"
  expect pool.fleet.periods_begun(at(62m)) == 2
}

// The cap and overruns

test "the cap keeps money for a machine's work and release, and gets back what isn't needed" {
  var pool = Pool.new("m", Settings { ..usual, terms: Terms { ..usual.terms, period: 90s } })
  pool.ask("a", 0s)

  // It's needed until 19 minutes, and then only for a release until the build begins.
  expect pool.orders(0s) == "start m-1" and pool.fleet.periods_committed(at(0s)) == 13
  pool.start_ended("m-1", :ready, at(3m))
  expect pool.fleet.periods_committed(at(3m)) == 3
  expect pool.orders(3m) == "build a on m-1" and pool.fleet.periods_committed(at(3m)) == 13

  // A build that overruns gets no more budgeted for its release.
  (end, periods) = each((6m, 5), (21m, 14))
  pool.build_ended("m-1", each(:exited(0), :exited(1), :interrupted, :stopped), at(end))
  expect pool.fleet.periods_committed(at(end)) == periods
}

test "a busy machine is kept past its period, and past the cap" {
  var pool = building(Settings { ..usual, terms: Terms { ..usual.terms, cap: 2 } })
  for time in [59m, 60m, 5h] { expect pool.orders(time) == "" }

  pool.ask("b", 5h + 57m)
  pool.build_ended("m-1", :exited(0), at(5h + 59m))
  expect pool.orders(5h + 59m) == "release m-1"
  expect pool.answers() == "a succeeded, b over_cap"
}

test "a build that overruns only loses its machine if this run's spending is past the whole cap" {
  (cap, reserve, expected) =
    each((4, 0, "build b on m-1"), (4, 2, "build b on m-1"), (3, 0, "release m-1"))
  terms = Terms { ..usual.terms, cap: dollars(cap), reserve: dollars(reserve) }
  var pool = building(Settings { ..one_machine, terms })
  pool.adopt("old", at(-270m), at(4m))
  expect pool.orders(4m) == "release old"
  pool.release_ended("old", true, at(5m))
  pool.ask("b", 5m, project: "moon/server")
  pool.build_ended("m-1", :exited(each(0, 1)), at(61m))
  expect pool.orders(61m) == expected
}

// Failed starts

test "a failed start is released and billed, and replaced after a pause" {
  var pool = Pool.new("m", usual)
  pool.ask("a", 0s)
  expect pool.orders(0s) == "start m-1"
  pool.start_ended("m-1", :failed, at(1m))
  expect pool.orders(1m) == "release m-1" and pool.next_decision(at(1m)) == at(61s)
  expect pool.orders(61s) == "start m-2"
  expect pool.fleet.periods_begun(at(61s)) == 2

  // The provider made no machine this time, so there's nothing to release or pay for.
  pool.start_ended("m-2", :no_machine, at(62s))
  expect pool.orders(62s) == "" and pool.fleet.periods_begun(at(62s)) == 1
}

test "a failed start doesn't hold on to the money for its build while it's released" {
  // A rental budgets 19 of the 30 periods that this cap pays for.
  var pool = Pool.new("m", Settings { ..usual, terms: Terms { period: 1m, price: 2, cap: 60 } })
  pool.ask("a", 0s)
  expect pool.orders(0s) == "start m-1"
  pool.start_ended("m-1", :failed, at(30s))
  expect pool.orders(30s) == "release m-1"
  expect pool.orders(31s) == "start m-2"
}

test "after two failed starts machines are rented one at a time, until one comes up" {
  var pool = Pool.new("m", usual)
  pool.ask("a", 0s)
  for number in 1..=2 {
    expect pool.orders(1m * (number - 1)) == "start m-{number}"
    pool.start_ended("m-{number}", :no_machine, at(1m * number - 30s))
  }

  for id in ["b", "c"] { pool.ask(id, 2m, project: id) }
  expect pool.orders(2m) == "start m-3" and pool.orders(4m) == ""
  pool.start_ended("m-3", :ready, at(5m))
  expect pool.orders(5m) == "build a on m-3, start m-4, start m-5"

  // The next failure is a first one again.
  pool.start_ended("m-4", :no_machine, at(6m))
  expect pool.next_decision(at(6m)) == at(6m + 1s)
}

test "a machine that's building doesn't hold up the one that's tried after two failed starts" {
  var pool = building()
  pool.ask("b", 3m, project: "kart")
  for number in 2..=3 {
    expect pool.orders(3m + 2s * (number - 2)) == "start m-{number}"
    pool.start_ended("m-{number}", :no_machine, at(3m + 2s * (number - 2)))
  }

  expect pool.orders(3m + 6s) == "start m-4"
}

// Lost machines

test "a request that lost its machine waits from when it was queued again" {
  var pool = building()
  pool.build_ended("m-1", :interrupted, at(10m))
  expect pool.orders(10m) == "start m-2, release m-1"
  pool.start_ended("m-2", :ready, at(15m))
  expect pool.orders(15m) == "build a on m-2"
  expect pool.report(at(15m)).waits == events.Waits { mean: 4m, median: 3m, p95: 5m, longest: 5m }
}

test "a request whose machine is lost goes first, until it has lost three" {
  var pool = building(one_machine)
  pool.ask("b", 4m)
  for number in 1..=3 {
    time = 5m * number
    pool.build_ended("m-{number}", :interrupted, at(time))
    expect pool.orders(time) == "release m-{number}"
    pool.release_ended("m-{number}", true, at(time))
    next = "m-{number + 1}"
    expect pool.orders(time) == "start {next}"
    pool.start_ended(next, :ready, at(time + 3m))
    expect pool.orders(time + 3m) == "build {if number < 3 { "a" } else { "b" }} on {next}"
  }

  expect pool.answers() == "a lost"
}

// Builds that can't be run

test "builds that can't be run together keep their order, pause everything and count once" {
  var pool = Pool.new("m", usual)
  for id in ["a", "b"] { pool.ask(id, 0s, project: id) }
  expect pool.orders(0s) == "start m-1, start m-2"
  for machine in ["m-1", "m-2"] { pool.start_ended(machine, :ready, at(3m)) }
  var time = 3m
  for pause in [1s, 4s, 16s, 64s, 256s, 5m, 5m] {
    expect pool.orders(time) == "build a on m-1, build b on m-2"
    for machine in ["m-1", "m-2"] { pool.build_ended(machine, :not_run, at(time)) }
    expect pool.orders(time) == "" and pool.next_decision(at(time)) == at(time + pause)
    time += pause
  }

  pool.ask("c", time - 1s, project: "c")
  expect pool.orders(time - 1s) == ""
  expect pool.orders(time) == "build a on m-1, build b on m-2, start m-3"

  // None of those tries counted as a lost machine.
  pool.build_ended("m-1", :interrupted, at(time))
  expect pool.answers() == "" and pool.waiting.ordinary[0].machines_lost == 1
}

test "a machine that's due for release stays for a build that couldn't be run on it" {
  var pool = building()
  pool.ask("b", 59m + 30s)
  pool.build_ended("m-1", :exited(0), at(59m + 30s))
  expect pool.orders(59m + 30s) == "build b on m-1"
  pool.build_ended("m-1", :not_run, at(59m + 30s))
  expect pool.orders(59m + 30s) == "" and pool.orders(59m + 31s) == "build b on m-1"
}

test "a build that can't be run in a drain is canceled, and its machine isn't called lost" {
  var pool = building()
  pool.drain()
  pool.build_ended("m-1", :not_run, at(3m))
  expect pool.orders(3m) == "release m-1" and pool.answers() == "a canceled"
  expect pool.report(at(3m)).machines.lost == 0
}

test "a build that couldn't be run gets its turn back, and takes nobody else's" {
  var pool = learned().pool
  for number in 1..=6 { pool.ask("f{number}", 5h, project: "farm") }
  for number in 1..=2 { pool.ask("k{number}", 5h, project: "kart") }
  machines = pool.decide(at(5h)).map(order => copy order.machine)
  for machine in machines { pool.start_ended(machine, :ready, at(5h + 3m)) }
  last = machines[3]
  expect pool.orders(5h + 3m).ends_with("build k1 on {last}")
  pool.build_ended(last, :not_run, at(5h + 3m))

  // The machine is still new, so this one has a claim too.
  pool.ask("k3", 5h + 3m + 500ms, project: "kart")
  for (id, begins, ends) in [("k1", 3m + 1s, 6m), ("k2", 6m, 7m), ("k3", 7m, 8m)] {
    expect pool.orders(5h + begins) == "build {id} on {last}"
    pool.build_ended(last, :exited(0), at(5h + ends))
  }
}

// Urgent requests and rushes

test "urgent requests go first, in the order that they came, and stop no build" {
  var pool = building(one_machine)
  pool.ask("b", 4m)
  pool.ask("h", 4m, project: "kart", group: :urgent)
  pool.ask("c", 4m)
  pool.ask("i", 4m, group: :urgent)
  expect pool.orders(4m) == "" and pool.report(at(4m)).waiting == 4
  expect pool.build_all(4m) == "a h i b c"
}

test "a requeued request goes to the front of its own group" {
  ending: BuildResult = each(:interrupted, :not_run)
  (group, urgent, ordinary) = each((Group.urgent, "a h", "b"), (Group.ordinary, "h", "a b"))
  var pool = Pool.new("m", one_machine)
  pool.ask("a", 0s, group: group)
  expect pool.orders(0s) == "start m-1"
  pool.start_ended("m-1", :ready, at(3m))
  expect pool.orders(3m) == "build a on m-1"
  pool.ask("b", 4m)
  pool.ask("h", 4m, group: :urgent)
  pool.build_ended("m-1", ending, at(5m))
  expect pool.waiting.urgent.map(request => copy request.id).join(" ") == urgent
  expect pool.waiting.ordinary.map(request => copy request.id).join(" ") == ordinary
}

test "an urgent request waits out both pauses, and is canceled by a drain" {
  var pool = building()
  pool.build_ended("m-1", :not_run, at(3m))
  pool.ask("h", 3m, group: :urgent)
  expect pool.orders(3m) == "" and pool.orders(3m + 1s) == "build h on m-1"

  pool.ask("i", 4m, project: "kart", group: :urgent)
  expect pool.orders(4m) == "start m-2"
  pool.start_ended("m-2", :no_machine, at(5m))
  expect pool.orders(5m) == ""

  pool.drain()
  pool.ask("j", 5m, group: :urgent)
  expect pool.answers() == "i canceled, a canceled, j canceled"
}

test "a rush puts a request behind the other urgent ones, once, and doesn't restart its wait" {
  var pool = building(one_machine)
  for id in ["b", "c", "d"] { pool.ask(id, 3m) }
  expect pool.rush("d", at(10m))
  pool.ask("h", 10m, group: :urgent)
  for id in ["c", "d", "h"] { expect pool.rush(id, at(10m)) }
  expect pool.build_all(10m) == "a d h c b" and pool.rushed() == "d c"
  expect pool.journal.events.has(:building(Building {
    request: "d",
    machine: "m-1",
    warm: true,
    waited: 8m,
    group: :urgent,
  }))

  expect not pool.rush(each("a", "d", "nobody"), at(20m))
}

test "a request that's rushed during its build is urgent if it's requeued" {
  var pool = building(one_machine)
  pool.ask("h", 4m, group: :urgent)
  expect pool.rush("a", at(5m)) and pool.rush("a", at(5m)) and pool.rushed() == "a"
  expect pool.orders(5m) == ""
  pool.build_ended("m-1", each(:interrupted, :not_run), at(6m))
  expect pool.waiting.urgent.map(request => copy request.id) == ["a", "h"]
}

test "a request that was requeued and then rushed is behind one that's requeued later" {
  var pool = Pool.new("m", usual)
  pool.ask("h", 0s, group: :urgent)
  pool.ask("a", 0s, project: "kart")
  expect pool.orders(0s) == "start m-1, start m-2"
  for machine in ["m-1", "m-2"] { pool.start_ended(machine, :ready, at(3m)) }
  expect pool.orders(3m) == "build h on m-1, build a on m-2"
  pool.build_ended("m-2", :not_run, at(3m))
  expect pool.rush("a", at(3m))
  pool.build_ended("m-1", :not_run, at(3m))
  expect pool.waiting.urgent.map(request => copy request.id) == ["h", "a"]
}

test "a rushed request doesn't rent again while its machine is on its way" {
  var pool = Pool.new("m", usual)
  pool.ask("a", 0s)
  expect pool.orders(0s) == "start m-1" and pool.rush("a", at(1m))
  for time in [1m, 3m, 6m] { expect pool.orders(time) == "" }
}

test "an ordinary request uses an urgent one's paid time, and can be rushed until it's refused" {
  var pool = Pool.new("m", Settings { ..usual, terms: Terms { ..usual.terms, cap: 4, reserve: 4 } })
  pool.ask("h", 0s, group: :urgent)
  for id in ["a", "b", "c", "d"] { pool.ask(id, 0s, project: id) }
  expect pool.orders(0s) == "start m-1"
  pool.start_ended("m-1", :ready, at(3m))
  for (id, begins) in [("h", 3m), ("a", 18m), ("b", 33m)] {
    expect pool.orders(begins) == "build {id} on m-1"
    pool.build_ended("m-1", :exited(0), at(begins + 15m))
  }

  // Another build would end at 63 minutes.
  if each(true, false) {
    expect pool.orders(48m) == ""
      and pool.answers().ends_with("b succeeded, c over_cap, d over_cap")
    expect not pool.rush("d", at(48m))
  } else {
    expect pool.rush("d", at(48m)) and pool.orders(48m) == "build d on m-1"
    pool.build_ended("m-1", :exited(0), at(63m))
    expect pool.orders(63m) == "build c on m-1"
  }
}

// Draining

test "a drain lets builds finish, and releases every machine, including a late starter" {
  var pool = building()
  for id in ["b", "c"] { pool.ask(id, 3m, project: id) }
  expect pool.orders(3m) == "start m-2, start m-3"
  pool.start_ended("m-2", :ready, at(6m))

  pool.drain()
  pool.ask("d", 6m)
  expect pool.answers() == "b canceled, c canceled, d canceled"
  expect pool.orders(6m) == "release m-2"
  pool.release_ended("m-2", true, at(7m))

  pool.build_ended("m-1", :exited(0), at(18m))
  expect pool.orders(18m) == "release m-1"
  pool.release_ended("m-1", true, at(19m))
  expect pool.orders(19m) == "" and not pool.is_drained()

  pool.start_ended("m-3", :ready, at(70m))
  expect pool.orders(70m) == "release m-3" and not pool.is_drained()
  pool.release_ended("m-3", true, at(71m))
  expect pool.is_drained() and pool.fleet.periods_begun(at(71m)) == 4
}

test "a build that's interrupted in a drain isn't tried again" {
  var pool = building()
  pool.drain()
  pool.build_ended("m-1", :interrupted, at(5m))
  expect pool.orders(5m) == "release m-1" and pool.answers() == "a canceled"
}

test "a closed pool serves every request before it drains" {
  var pool = building()
  pool.ask("b", 17m)
  pool.close()
  expect pool.orders(17m) == ""
  pool.build_ended("m-1", :exited(0), at(18m))
  expect pool.orders(18m) == "build b on m-1"
  pool.build_ended("m-1", :exited(0), at(23m))
  expect pool.orders(23m) == "release m-1" and pool.answers() == "a succeeded, b succeeded"
}

test "a machine whose build was stopped is given no other" {
  var pool = building()
  pool.ask("b", 4m)
  pool.build_ended("m-1", :stopped, at(4m))
  expect pool.orders(4m) == "start m-2, release m-1" and pool.answers() == "a canceled"
}

// Events and reports

test "each thing that happens is announced, and counted in the report" {
  var pool = building()
  pool.adopt("old", at(0s), at(4m))
  pool.build_ended("m-1", :interrupted, at(4m))
  expect pool.orders(4m) == "start m-2, release m-1, release old"
  pool.release_ended("old", true, at(5m))
  pool.release_ended("m-1", false, at(5m))
  pool.start_ended("m-2", :failed, at(5m))
  expect pool.orders(6m) == "start m-3, release m-1, release m-2"
  pool.start_ended("m-3", :ready, at(9m))
  pool.machine_lost("m-3", at(9m))
  pool.drain()
  pool.close()
  expect pool.stage is :draining

  names = pool.take_events().map(event => "{json.parse(event.line(at(0s))).at("event").text()}")
  expect names.join(" ")
    == "queued renting ready building left_over machine_lost requeued renting releasing releasing"
      + " released release_failed start_failed renting releasing releasing ready machine_lost"
      + " draining finished"
  expect pool.take_events().is_empty()
  expect pool.report(at(9m)).machines
    == events.Machines { starts: 3, failed_starts: 1, lost: 2, left_over: 1, released: 1 }
}

test "a report has the waits so far, and the cost of machines that are still held" {
  var pool = building()
  pool.ask("b", 17m)
  pool.build_ended("m-1", :exited(0), at(18m))
  expect pool.orders(18m) == "build b on m-1"
  pool.ask("c", 61m)
  expect pool.orders(61m) == "start m-2"
  expect pool.report(at(62m)) == Report {
    waiting: 1,
    building: 1,
    outcomes: events.Outcomes { succeeded: 1 },
    builds: events.Builds { warm: 1, cold: 1 },
    waits: events.Waits { mean: 2m, median: 1m, p95: 3m, longest: 3m },
    urgent_waits: none,
    machines_held: 2,
    machines: events.Machines { starts: 2 },
    periods: 3,
    cost: 6,
    cap: 100,
    reserve: 0,
  }
}

test "a report's urgent waits are for the builds that were urgent when they began" {
  var pool = building(one_machine)
  for id in ["b", "c"] { pool.ask(id, 3m) }
  pool.ask("h", 9m, group: :urgent)
  for id in ["a", "c"] { expect pool.rush(id, at(10m)) }
  expect pool.report(at(10m)).urgent_waits is none

  // They wait for 3, 2, 9 and 10 minutes.
  expect pool.build_all(10m) == "a h c b"
  report = pool.report(at(20m))
  expect report.urgent_waits == events.Waits { mean: 5m + 30s, median: 2m, p95: 9m, longest: 9m }
  expect report.waits == events.Waits { mean: 6m, median: 3m, p95: 10m, longest: 10m }
}
