// These tests run the real main, to try its main job and its options. The rest are in scenes/.
import exec { Script }
import server/scenarios { move_clock, run_command, start_command, wait }
import ./scenes/setup { asking, calls, fields, machines_given, taking, usual, with_cloud }

with scenarios

test "every request is built, and then the machines are released" {
  with_cloud(() => {
    result = run_command(usual, input: "build a moon ps5\nbuild b moon")
    expect result.exit_code == 0 and result.stderr == ""
    expect calls() == "start 1, build 1 a moon ps5, build 1 b moon default, release 1"
    expect fields(result.stdout, "finished", "outcome") == "succeeded succeeded"
    expect fields(result.stdout, "building", "warm") == "false true"
    expect fields(result.stdout, "report", "cost") == "2.0000"
  })
}

test "machines start and build at the same time, while requests and reports keep coming" {
  with_cloud(() => {
    process = start_command(usual)
    process.type_text("build a moon\nbuild b kart\n")
    wait(1m)
    process.type_text("build c farm\n")
    wait(5m)
    process.type_text("report\n")
    wait(1s)
    expect fields(process.stdout(), "report", "building") == "3"

    // The machines are kept for the rest of their hour.
    wait(50m)
    expect machines_given("release").is_empty()
    wait(4m)
    expect fields(process.stdout(), "released", "periods") == "1 1 1"
    process.close_input()
    expect process.wait_for_exit(1s) == 0
  })
}

test "a build of another project at the end of a surge gets the machine that it rented" {
  with_cloud(() => {
    result = run_command(usual, input: asking("build", "abc") + "build d kart\n")
    expect machines_given("start").size == 2 and calls().contains("build 2 d kart")
    expect fields(result.stdout, "building", "warm") == "false false true true"
  })
}

test "setting the computer's date doesn't change the bill" {
  with_cloud(() => {
    process = start_command(usual, piped_input: "build a moon\n")
    wait(5m)
    move_clock(each(3h, -3h))
    expect process.wait_for_exit(9m) == 0
    expect fields(process.stdout(), "report", "periods") == "1"
    expect fields(process.stdout(), "finished", "took").starts_with("600")
  })
}

// Options

test "nothing is rented through a provider that doesn't work" {
  scenarios.run(main, autostart: false, () => {
    Exec.register(
      "cloud",
      each(Script { runnable: false }, taking(1s), taking(1s, code: 1), taking(1h)),
    )
    result = run_command(usual, input: "build a moon\n")
    expect result.exit_code == 2 and result.stderr.starts_with("buildpool: the provider's check ")
    expect calls() == ""
  })
}

test "--patience sets how much sooner a build has to end to be worth a rental" {
  // On a machine of its own, b would end 15 minutes sooner. The default is a sixth of a period.
  (options, starts) =
    each(("--patience 14m", 2), ("--patience 15m", 1), ("--period 89m", 2), ("--period 90m", 1))
  with_cloud(() => {
    _ = start_command("{usual} {options}", piped_input: "build a moon\nbuild b kart\n")
    wait(1m)
    expect machines_given("start").size == starts
  })
}

test "--release-time sets how long before its period ends an idle machine is released" {
  // The default is a twentieth of a period.
  (options, due) = each(("--release-time 20m", 40m), ("--period 40m", 38m))
  with_cloud(() => {
    process = start_command("{usual} {options} --check-every 9m")
    process.type_text("build a moon\n")
    wait(due)
    expect machines_given("release").is_empty()
    wait(1s)
    expect calls().ends_with("release 1")
  })
}

test "a rental needs room in the cap for its start, its build and its release" {
  // By default those take 3, 15 and 3 minutes, and this cap pays for an hour.
  (option, longest) = each(("--startup", 42), ("--cold-build", 54), ("--release-time", 42))
  (extra, outcome) = each((0, "succeeded"), (1, "over_cap"))
  with_cloud(() => {
    // A start that ran even a moment late would leave no room for the build.
    Exec.register("cloud", taking(2m), ["start"])
    options = "--provider cloud --state state --price 2 --cap 2 {option} {longest + extra}m"
    result = run_command(options, input: "build a moon\n")
    expect fields(result.stdout, "finished", "outcome") == outcome
  })
}

test "the limits and --warm-build decide which builds are warm" {
  (options, warm) = each(
    ("", "false false true"),
    ("--warm-build 11m", "false false false"),
    ("--warm-build 11m --max-machines 1", "false false true"),
    ("--max-machines 1 --projects-per-machine 1", "false false false"),
  )
  with_cloud(() => {
    result = run_command("{usual} {options}", input: "build a moon\nbuild b kart\nbuild c moon\n")
    expect fields(result.stdout, "building", "warm") == warm
  })
}

test "options that make no sense are refused" {
  with_cloud(() => {
    options = each(
      "--provider cloud --state state --price 2",
      "--provider cloud --state state --price 0 --cap 1",
      "{usual} --reserve 100.0001",
      "{usual} --reserve -1",
      "{usual} --period 0s",
      "{usual} --max-machines 0",
      "{usual} --release-time 1h",
      "{usual} --warm-build 16m",
    )
    expect run_command(options, input: "build a moon\n").exit_code == 2 and calls() == ""
  })
}

test "a reserve that's larger than the cap is refused by name" {
  with_cloud(() => {
    result = run_command("{usual} --reserve 100.0001", input: "build a moon\n")
    expect result.exit_code == 2 and result.stderr.contains("--reserve")
  })
}
