// Machines vanish, alone or in an outage.
import exec { Script }
import server/scenarios { HostProcess, start_command, wait }
import ./setup { asking, calls, fields, machines_given, run_quickly, taking, usual, with_cloud }

with scenarios

// Routine checks

test "a check finds a lost machine, whose build is stopped and tried on another" {
  with_cloud(() => {
    Exec.register_once("cloud", taking(99h), ["build"])
    process = start_command(usual)
    process.type_text("build a moon\n")
    wait(5m)
    Exec.register_once("cloud", taking(1s, code: 75), ["check"])
    process.close_input()
    expect process.wait_for_exit(15m) == 0
    expect calls()
      == "start 1, build 1 a moon default, start 2, release 1, build 2 a moon default, release 2"
    expect fields(process.stdout(), "finished", "outcome") == "succeeded"
  })
}

test "an idle machine is given up when it's lost, but not when a check fails" {
  with_cloud(() => {
    process = start_command(usual)
    process.type_text("build a moon\n")
    Exec.register_once("cloud", taking(0s), ["build"])
    wait(4m)
    Exec.register("cloud", each(taking(1s, code: 1), taking(99h)), ["check"])
    wait(10m)
    expect machines_given("release").is_empty()

    Exec.register("cloud", taking(1s, code: 75), ["check"])
    wait(3m)
    expect calls() == "start 1, build 1 a moon default, release 1"
  })
}

test "a machine is checked at each --check-every, once it has started" {
  with_cloud(() => {
    _ = start_command("{usual} --check-every 2m", piped_input: "build a moon\n")
    wait(9m)

    // At 4, 6 and 8 minutes.
    expect Exec.calls.count(call => call[1] == "check" and call[2].ends_with("-1")) == 3
  })
}

// Prechecks

// Runs for 11 minutes. Machines 2 and 3 are then idle, and a will lose machine 1 in 2 more.
fn start_three_machines(check_every: Str = "9h") -> HostProcess {
  Exec.register_once("cloud", taking(10m, code: 75), ["build", "a"])
  for id in ["b", "c"] { Exec.register("cloud", taking(5m), ["build", id]) }
  process = start_command("{usual} --patience 0s --warm-build 15m --check-every {check_every}")
  process.type_text(asking("build", "abc"))
  wait(11m)
  expect calls().ends_with("build 1 a moon default, build 2 b moon default, build 3 c moon default")
  process
}

test "a request isn't answered lost because its machine vanished along with two idle ones" {
  with_cloud(() => {
    process = start_three_machines()
    for machine in machines_given("start") {
      for verb in ["check", "build"] {
        Exec.register("cloud", taking(1s, code: 75), [verb, machine])
      }
    }

    process.close_input()
    expect process.wait_for_exit(20m) == 0
    output = process.stdout()
    expect fields(output, "finished", "outcome") == "succeeded succeeded succeeded"
    expect fields(output, "building", "request") == "a b c a a a"
    expect fields(output, "requeued", "request") == "a a a"
    expect fields(output, "report", "machines")
      == "\{starts:4,failed_starts:0,lost:3,left_over:0,released:4}"
    expect calls().count(" a moon") == 2 and calls().contains("build 4 a moon")
  })
}

test "a request that kills each machine is still run three times, and only older ones are checked" {
  with_cloud(() => {
    process = start_three_machines()
    Exec.register("cloud", taking(1m, code: 75), ["build", "a"])
    Exec.register("cloud", taking(1s, code: 75), ["check", machines_given("start").keys()[1]])
    process.close_input()
    expect process.wait_for_exit(20m) == 0
    expect fields(process.stdout(), "finished", "outcome") == "succeeded succeeded lost"
    expect calls().count(" a moon") == 3 and calls().contains("build 4 a moon")
    expect machines_given("check").keys()[1..] == machines_given("start").keys()[1..3]
  })
}

test "any answer to a precheck but 75 lets the build run, even in a drain, and isn't in its time" {
  check = each(taking(1m), taking(1m, code: 1), taking(99h), Script { runnable: false })
  line = each("", "drain\n")
  with_cloud(() => {
    process = start_three_machines()
    Exec.register("cloud", check, ["check"])
    wait(150s)
    process.type_text(line)
    process.close_input()
    expect process.wait_for_exit(20m) == 0 and calls().contains("build 2 a moon")
    expect fields(process.stdout(), "finished", "outcome") == "succeeded succeeded succeeded"
    expect fields(process.stdout(), "finished", "took").cut_last(' ').1?.starts_with("60") == true
  })
}

test "a second signal during a precheck cancels the request, and its build isn't run" {
  with_cloud(() => {
    process = start_three_machines()
    Exec.register("cloud", taking(99h), ["check"])
    wait(150s)
    for _ in 0..2 {
      process.signal(:int)
      wait(1s)
    }

    expect process.wait_for_exit(20s) == 0 and calls().count(" a moon") == 1
    expect fields(process.stdout(), "finished", "outcome") == "succeeded succeeded canceled"
    expect fields(process.stdout(), "report", "machines").contains("lost:1,")
  })
}

test "a routine check that began before the loss is no precheck, but can find a machine gone" {
  // The routine checks begin at 12.5 minutes and end at 13.5, and the build is lost at 13.
  (routine, fresh) = each((taking(1m), taking(1m, code: 75)), (taking(1m, code: 75), taking(99h)))
  with_cloud(() => {
    process = start_three_machines(check_every: "750s")
    second = machines_given("start").keys()[1]
    Exec.register_once("cloud", routine, ["check", second])
    wait(105s)
    Exec.register("cloud", fresh, ["check", second])
    process.close_input()
    expect process.wait_for_exit(12m) == 0
    expect not calls().contains("build 2 a") and calls().contains("build 3 a")
    expect fields(process.stdout(), "report", "machines").contains("lost:2,")
  })
}

test "with the cap spent, a request that lost its machine builds on one whose precheck can't tell" {
  with_cloud(() => {
    Exec.register("cloud", taking(0s, code: 1), ["check"])
    Exec.register_once("cloud", taking(1s, code: 75), ["build", "a"])
    options = "--cap 4 --warm-build 1s --cold-build 1s --patience 0s --check-every 1h"
    output = run_quickly("{options} --max-machines 2", 200ms, asking("build", "ab"))
    expect fields(output, "building", "request") == "a b a" and machines_given("start").size == 2
    expect fields(output, "finished", "outcome") == "succeeded succeeded"
    expect machines_given("check").has(machines_given("start").keys()[1])
  })
}
