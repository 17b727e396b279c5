// The provider's commands fail, take too long or can't be run.
import exec { Script }
import server/scenarios { read_file, run_command, start_command, wait }
import ./setup {
  asking, calls, ending_after, fields, machines_given, on_one_machine, run_quickly, taking, usual,
  with_cloud,
}

with scenarios

test "each exit code of the provider's has its meaning" {
  with_cloud(() => {
    Exec.register_once("cloud", taking(1s, code: 75), ["start"])
    Exec.register_once("cloud", taking(1m, code: 75), ["build"])
    Exec.register("cloud", taking(1m, code: 3), ["build"])
    Exec.register_once("cloud", taking(1s, code: 1), ["release"])
    Exec.register("cloud", taking(1s, code: 75), ["release"])
    result = run_command(usual, input: "build a moon\n")
    expect calls()
      == "start 1, start 2, build 2 a moon default, start 3, release 2, release 2, build 3 a moon default, release 3"
    expect fields(result.stdout, "finished", "exit_code") == "3"
    expect fields(result.stdout, "report", "periods") == "2"
  })
}

test "a build that fails isn't tried again, and its machine goes on to the next" {
  with_cloud(() => {
    Exec.register_once("cloud", taking(200ms, code: 3), ["build"])
    output = run_quickly(on_one_machine, 200ms, asking("build", "ab"))
    expect fields(output, "finished", "outcome") == "failed succeeded"
    expect calls() == "start 1, build 1 a moon default, build 1 b moon default, release 1"
  })
}

test "the worker doesn't exit until a release that failed has been tried again" {
  with_cloud(() => {
    Exec.register_once("cloud", taking(1s, code: 1), ["release"])
    expect run_command(usual, input: "build a moon\n").exit_code == 0
    expect calls() == "start 1, build 1 a moon default, release 1, release 1"
  })
}

// Starts that fail or are stopped

test "failed starts that use up the cap are released, and leave their request refused" {
  with_cloud(() => {
    for _ in 0..2 { Exec.register_once("cloud", taking(1s, code: 1), ["start"]) }
    output = run_quickly("--cap 4", 200ms, "build a moon\n")
    expect fields(output, "finished", "outcome") == "over_cap"
    expect machines_given("start").size == 2 and machines_given("build").is_empty()
    expect machines_given("release") == machines_given("start")
  })
}

test "a start that never ends is stopped, released and replaced" {
  with_cloud(() => {
    Exec.register_once("cloud", taking(99h), ["start"])
    result = run_command("{usual} --start-timeout 5m", input: "build a moon\n")
    expect calls() == "start 1, release 1, start 2, build 2 a moon default, release 2"
    expect fields(result.stdout, "warning", "message").ends_with("-1 took too long")
    expect fields(result.stdout, "report", "cost") == "4.0000"
  })
}

test "starts that time out and then exit with 75 aren't billed, so another builds the request" {
  with_cloud(() => {
    for _ in 0..2 {
      Exec.register_once("cloud", ending_after(5m + 5s, 75), ["start"])
    }

    options = "--provider cloud --state state --price 1 --cap 2 --start-timeout 5m"
    result = run_command(options, input: "build a moon\n")
    expect fields(result.stdout, "finished", "outcome") == "succeeded"
    expect calls() == "start 1, start 2, start 3, build 3 a moon default, release 3"
    expect fields(result.stdout, "report", "cost") == "1.0000"
  })
}

test "under a cap of one period, a start that times out only leaves room if it exits with 75" {
  (code, expected) =
    each((75, "start 1, start 2, build 2 a moon default, release 2"), (0, "start 1, release 1"))
  with_cloud(() => {
    Exec.register_once("cloud", ending_after(5m + 5s, code), ["start"])
    options = "--provider cloud --state state --price 2 --cap 2 --start-timeout 5m"
    result = run_command(options, input: "build a moon\n")
    expect result.exit_code == 0 and calls() == expected
    expect fields(result.stdout, "report", "cost") == "2.0000"
  })
}

test "whatever stops a start, it's billed and released unless it exits with 75" {
  (code, is_killed) = each((75, false), (0, false), (1, false), (75, true))
  reason = each("timeout", "cap", "signals")
  with_cloud(() => {
    // Each reason stops it at 57 seconds, and it's killed 10 seconds later.
    Exec.register("cloud", ending_after(if is_killed { 1h } else { 62s }, code), ["start"])
    timeout = if reason == "timeout" { "57s" } else { "1h" }
    process = start_command("{usual} --period 90s --release-time 23s --start-timeout {timeout}")
    process.type_text("build a moon\n")
    wait(56s)
    process.signal(:term)
    wait(1s)
    if reason == "cap" { process.type_text("cap 0\n") }
    if reason == "signals" { process.signal(:term) }
    expect process.wait_for_exit(30s) == 0 and Exec.signals.has(:term)

    is_billed = code != 75 or is_killed
    expect calls() == if is_billed { "start 1, release 1" } else { "start 1" }
    expect fields(process.stdout(), "report", "periods") == if is_billed { "1" } else { "0" }
    expect fields(process.stdout(), "ready", "machine") == ""
    expect read_file("state/{machines_given("start").keys()[0]}.machine") is none
  })
}

// A provider that's missing

test "a provider that's missing for a moment costs neither a machine nor a request" {
  with_cloud(() => {
    process = start_command(usual)
    process.type_text("build a moon\nbuild b kart\nbuild c farm\n")
    wait(20m)
    Exec.register("cloud", Script { runnable: false }, ["build"])
    process.type_text("build d moon\n")
    wait(300ms)
    Exec.register("cloud", taking(10m), ["build"])
    process.close_input()
    expect process.wait_for_exit(11m) == 0

    output = process.stdout()
    expect fields(output, "finished", "outcome") == "succeeded succeeded succeeded succeeded"
    expect fields(output, "machine_lost", "machine") == "" and machines_given("start").size == 3
    expect fields(output, "warning", "message").contains("-1 couldn't be run")
    expect fields(output, "requeued", "request") == "d"
    expect fields(output, "building", "warm") == "false false false true true"
  })
}

test "the pause after a build that can't be run grows, until one does run" {
  with_cloud(() => {
    process = start_command(usual)
    process.type_text("build a moon\n")
    Exec.register("cloud", Script { runnable: false }, ["build"])

    // It's tried after 0, 1, 5, 21, 85, 341 and 641 seconds.
    wait(3m + 640s)
    expect fields(process.stdout(), "requeued", "request") == "a a a a a a"
    Exec.register("cloud", taking(10m), ["build"])
    wait(10s)  // A simulated sleep of minutes ends a second or two late.

    // The first build is still running when the next fails.
    Exec.register("cloud", Script { runnable: false }, ["build"])
    process.type_text("build b kart\n")
    wait(3m + 2s)
    expect fields(process.stdout(), "requeued", "request") == "a a a a a a b b"

    process.type_text("drain\n")
    expect process.wait_for_exit(10m) == 0 and machines_given("start").size == 2
    expect fields(process.stdout(), "finished", "outcome") == "canceled succeeded"
  })
}

type AbsenceSeconds = Int where 0 <= it <= 400
type Gap = Int where 0 <= it <= 15
type Requests = List<Bool> where it.size <= 3

// After a gap in minutes, the provider is missing for a while. Requests for moon or kart come then.
data Absence { gap: Gap, seconds: AbsenceSeconds, are_moon: Requests }
type Absences = List<Absence> where it.size <= 3

test "whenever the provider is missing, no machine is lost and every request is built" (
  absences: Absences,
) {
  with_cloud(() => {
    process = start_command("{usual} --check-every 9m")
    process.type_text("build r0 moon\n")
    wait(1s)
    var requests = 1
    for absence in absences {
      wait(1m * absence.gap)
      for verb in ["start", "build"] { Exec.register("cloud", Script { runnable: false }, [verb]) }
      for is_moon in absence.are_moon {
        process.type_text("build r{requests} {if is_moon { "moon" } else { "kart" }}\n")
        requests += 1
      }

      wait(1s * absence.seconds)
      Exec.register("cloud", taking(3m), ["start"])
      Exec.register("cloud", taking(10m), ["build"])
    }

    process.close_input()
    expect process.wait_for_exit(3h) == 0
    expect fields(process.stdout(), "machine_lost", "machine") == ""
    expect fields(process.stdout(), "finished", "outcome")
      == List.filled(requests, "succeeded"[..]).join(" ")
  })
}
