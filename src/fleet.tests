import ./helpers { at, request_for }

fn fleet_with_cap(cap: billing.Cap) -> Fleet {
  Fleet.new(
    Terms { period: 1h, price: 2, cap },
    Limits { max_machines: 3, projects_per_machine: 2 },
  )
}

fn one_idle_machine(cap: billing.Cap) -> Fleet {
  var fleet = fleet_with_cap(cap)
  expect fleet.rent("a", at(0s), at(10m))
  fleet.mark_ready("a", at(3m), 0s)
  fleet
}

// Runs a whole build on machine a, and returns whether it was warm.
fn Fleet.run(edit self, project: Str, progress: Progress = :succeeded) -> Bool {
  expect @assign("a", request_for(project), at(5m), at(6m)) is not none
  @end_build("a", progress, at(6m), at(6m)).is_warm
}

test "machines that are still starting count toward the cap" {
  var fleet = fleet_with_cap(5)
  expect fleet.rent("a", at(0s), at(10m)) and fleet.rent("b", at(0s), at(10m))
  expect not fleet.rent("c", at(0s), at(10m))
  expect fleet.machines.keys() == ["a", "b"]
}

test "the periods that a machine will need are kept aside for it" {
  var fleet = fleet_with_cap(6)
  expect fleet.rent("a", at(0s), at(150m))
  expect fleet.periods_begun(at(0s)) == 1 and fleet.periods_committed(at(0s)) == 3
  expect not fleet.rent("b", at(0s), at(10m))
}

test "no more machines are held than the limit" {
  var fleet = fleet_with_cap(100)
  expect ["a", "b", "c", "d"].map(name => fleet.rent(name, at(0s), at(1m)))
    == [true, true, true, false]
}

test "a build can use time that's paid for, but can't begin a period beyond the cap" {
  var fleet = one_idle_machine(2)
  expect fleet.assign("a", request_for("moon"), at(50m), at(61m)) is none
  expect fleet.assign("a", request_for("moon"), at(50m), at(60m)) is not none

  // The build overruns. Its second period is billed, and what's left of that can be used.
  _ = fleet.end_build("a", :succeeded, at(70m), at(70m))
  expect fleet.periods_begun(at(70m)) == 2
  expect fleet.assign("a", request_for("moon"), at(70m), at(80m)) is not none
}

test "a machine is billed until its release is confirmed" {
  var fleet = one_idle_machine(10)
  fleet.retire("a", at(59m))
  fleet.mark_releasing("a")
  expect fleet.mark_released("a", at(61m)) == 2
  expect fleet.periods_begun(at(9h)) == 2 and fleet.machines.is_empty()
}

test "a machine keeps the assets of the projects that it built last" {
  var fleet = one_idle_machine(10)
  warm = ["moon", "kart", "moon", "farm", "moon", "kart"].map(project => fleet.run(project))
  expect warm == [false, false, true, false, true, false]
}

test "a failed build doesn't make a machine warm" {
  var fleet = one_idle_machine(10)
  expect not fleet.run("moon", :partial)
  expect not fleet.run("moon")
}

test "only an urgent request rents or builds in the reserve, but paid time is anyone's" {
  var fleet =
    Fleet.new(Terms { period: 1h, price: 2, cap: 6, reserve: 3 }, fleet_with_cap(0).limits)
  expect fleet.rent("a", at(0s), at(10m)) and not fleet.rent("b", at(0s), at(10m))
  expect fleet.rent("b", at(0s), at(10m), group: :urgent)
  for name in ["a", "b"] { fleet.mark_ready(name, at(3m), 0s) }

  expect fleet.assign("b", request_for("moon"), at(50m), at(61m)) is none
  expect fleet.assign("b", request_for("moon"), at(50m), at(60m)) is not none
  urgent = Request { ..request_for("moon"), urgent_since: at(0s) }
  expect fleet.assign("a", urgent, at(50m), at(121m)) is none
  expect fleet.assign("a", urgent, at(50m), at(120m)) is not none
}
