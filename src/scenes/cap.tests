// The cap, and the lines that change it.
import server/scenarios { run_command, start_command, wait }
import ./setup {
  asking, calls, ending_after, fields, leave_machine, machines_given, pass_first_check, run_quickly,
  start_busy_worker, taking, usual, with_cloud,
}

with scenarios

const eager = "--warm-build 1s --cold-build 1s --patience 0s"

// Overruns

test "a build that runs past the cap and every timeout is left to finish, and billed" {
  with_cloud(() => {
    Exec.register("cloud", taking(5h), ["build"])
    options = "--provider cloud --state state --price 2 --cap 2 --check-every 9m"
    process = start_command(options, piped_input: "build a moon\n")
    expect process.wait_for_exit(6h) == 0
    expect calls() == "start 1, build 1 a moon default, release 1"
    expect fields(process.stdout(), "finished", "outcome") == "succeeded"
    expect fields(process.stdout(), "report", "cost") == "12.0000"
  })
}

test "builds that each fail after a whole period don't take the bill on past the cap" {
  (cap, line) = each((1, ""), (100, "cap 0\n"))
  with_cloud(() => {
    Exec.register("cloud", taking(1h, code: 1), ["build"])
    process = start_command("--provider cloud --state state --price 1 --cap {cap} --max-machines 1")
    process.type_text(asking("build", "abcdefghij"))
    wait(20m)
    process.type_text(line)
    process.close_input()
    expect process.wait_for_exit(11h) == 0
    expect fields(process.stdout(), "report", "cost") == "2.0000"
    expect fields(process.stdout(), "finished", "outcome") == "failed{" over_cap".repeat(9)}"
  })
}

test "builds that overrun keep their machine until the spending is past the cap" {
  (cap, code, built) = each((2, 1, "a"), (6, 0, "a b c"))
  with_cloud(() => {
    Exec.register("cloud", taking(0s), ["start"])
    Exec.register("cloud", taking(2100ms, code: code), ["build"])
    Exec.register("cloud", taking(0s), ["release"])
    options = "--provider cloud --state state --price 2 --cap {cap} --period 2s --startup 100ms"
      + " --warm-build 200ms --cold-build 500ms --max-machines 1"
    input = "build a moon ta\nbuild b moon tb\nbuild c moon tc\nbuild d moon td\n"
    result = run_command(options, input: input)
    expect result.exit_code == 0 and machines_given("start").size == 1
    expect fields(result.stdout, "building", "request") == built
  })
}

// A cap line

test "rentals go by the last cap line, and by the reserve that it gives or leaves" {
  (options, input, starts) = each(
    ("--cap 0", "cap 6\n" + asking("build", "abcde"), 3),
    ("--cap 2", asking("build", "abcd") + "cap 6\n", 3),
    ("--cap 100", "cap 0\ncap 5.9999\n" + asking("build", "abcd"), 2),
    ("--cap 4 --reserve 3", "cap 10\n" + asking("build", "abcde"), 3),
    ("--cap 10 --reserve 10", "cap 8 2\n" + asking("build", "abcde"), 3),
    ("--cap 2", "cap 8 8\n" + asking("urgent", "hijkl") + "build a moon\n", 4),
  )
  with_cloud(() => {
    output = run_quickly("{options} {eager}", 1s, input)
    expect fields(output, "report", "outcomes").contains("succeeded:{input.count("moon")},")
    expect machines_given("start").size == starts
  })
}

test "a cap of 0 refuses every request, and still releases a leftover" {
  with_cloud(() => {
    leave_machine(1, 72h + 30m)
    output = run_quickly("--cap 100 {eager}", 1s, "cap 0\nbuild a moon\nurgent h moon\n")
    expect fields(output, "finished", "outcome") == "over_cap over_cap" and calls() == "release 1"
  })
}

test "a bad cap line is invalid, and changes nothing" {
  with_cloud(() => {
    input = "cap 7\ncap\ncap lots\ncap -2\ncap 20.00001\ncap 1000000001\ncap 2\ncap 20 21\n"
      + "cap 20 none\ncap 20 0 0\n"
    output = run_quickly("--cap 100 --reserve 3 {eager}", 1s, input + asking("build", "abcd"))
    expect fields(output, "invalid_line", "line") == "2 3 4 5 6 7 8 9 10"
    expect fields(output, "cap_changed", "cap") == "7.0000"
    expect fields(output, "report", "cap") == "7.0000"
    expect fields(output, "report", "reserve") == "3.0000"
    expect fields(output, "report", "outcomes").contains("succeeded:4,")
    expect machines_given("start").size == 2
  })
}

test "a cap line reads an amount just as --cap does" {
  word = each("+5", ".5", "5.", "1.5e3", "1e9", "1e10", "-0", "2.00000", "1_000", "0x10", "nan")
  with_cloud(() => {
    by_line = run_command(usual, input: "cap {word}\n")
    pass_first_check()
    by_option = run_command("--provider cloud --state state --price 2 --cap {word}")
    expect fields(by_line.stdout, "cap_changed", "cap") == fields(by_option.stdout, "report", "cap")
  })
}

test "each cap line has its event, even with no change or in a drain, and lasts for this run" {
  with_cloud(() => {
    process = start_busy_worker()
    process.type_text("report\ncap 100\ncap 50 2.5\nreport\ndrain\n")
    wait(1m)
    process.type_text("cap 40\n")
    expect process.wait_for_exit(1h) == 0

    output = process.stdout()
    expect fields(output, "cap_changed", "cap") == "100.0000 50.0000 40.0000"
    expect fields(output, "cap_changed", "reserve") == "0.0000 2.5000 2.5000"
    expect fields(output, "report", "cap") == "100.0000 50.0000 40.0000"
    expect fields(output, "report", "reserve") == "0.0000 2.5000 2.5000"

    pass_first_check()
    expect fields(run_command(usual).stdout, "report", "cap") == "100.0000"
  })
}

test "a higher cap rents at once, counts what was spent and leaves a refused request answered" {
  with_cloud(() => {
    process = start_command("--provider cloud --state state --price 2 --cap 0 --check-every 1h")
    process.type_text("build a moon\n")
    wait(1m)
    process.type_text("cap 2\nbuild b moon\nbuild c kart\nbuild d farm\n")
    wait(1m)
    expect calls() == "start 1"

    process.type_text("cap 4\n")
    wait(1s)
    expect calls() == "start 1, start 2"
    process.close_input()
    expect process.wait_for_exit(1h) == 0 and machines_given("start").size == 2
    expect fields(process.stdout(), "finished", "request") == "a b c d"
    expect fields(process.stdout(), "finished", "outcome")
      == "over_cap succeeded succeeded succeeded"
  })
}

// A lower cap

test "a lower cap stops no build, and then releases its machine within that period" {
  with_cloud(() => {
    process = start_command("{usual} --period 10m --max-machines 1 --warm-build 15m")
    process.type_text(asking("build", "abc"))
    wait(5m)
    process.type_text("cap 0\n")
    wait(15m)
    expect calls() == "start 1, build 1 a moon default, release 1"
    expect fields(process.stdout(), "finished", "outcome") == "succeeded over_cap over_cap"
    expect fields(process.stdout(), "released", "periods") == "2"
  })
}

test "a lower cap stops a start before its next period, even if it's late or in a drain" {
  // The first is expected to need three periods. The second is due at 8 minutes of its 10.
  options = each("--period 2m --startup 5m", "--period 10m --startup 8m --release-time 1m")
  (line, outcome) = each(("", "over_cap"), ("drain\n", "canceled"))
  with_cloud(() => {
    Exec.register("cloud", taking(20m), ["start"])
    process = start_command("{usual} {options} --check-every 1h")
    process.type_text("build a moon\n")
    wait(1m)
    process.type_text("{line}cap 2\n")
    process.close_input()
    expect process.wait_for_exit(10m) == 0 and calls() == "start 1, release 1"
    expect fields(process.stdout(), "finished", "outcome") == outcome
    expect fields(process.stdout(), "report", "cost") == "2.0000"
  })
}

test "a lower cap leaves a late start that will be ready, and build, in its first period" {
  (options, start_time, lowered_at) = each(
    ("--period 1h --start-timeout 1h", 35m, 5m),
    (
      "--period 6s --startup 300ms --warm-build 200ms --cold-build 200ms --check-every 50ms",
      3800ms,
      0s,
    ),
  )
  with_cloud(() => {
    Exec.register("cloud", taking(start_time), ["start"])
    for verb in ["build", "release"] { Exec.register("cloud", taking(0s), [verb]) }
    process = start_command("{usual} {options}")
    process.type_text("build a moon\n")
    wait(lowered_at)
    process.type_text("cap 2\n")
    process.close_input()
    expect process.wait_for_exit(1h) == 0
    expect fields(process.stdout(), "finished", "outcome") == "succeeded"
    expect fields(process.stdout(), "report", "cost") == "2.0000"
  })
}

test "a lower cap stops a start early enough for it to take all of its 10 seconds" {
  with_cloud(() => {
    Exec.register("cloud", ending_after(1h, 1), ["start"])
    Exec.register("cloud", taking(2s), ["release"])
    process = start_command("{usual} --period 1m --startup {each("40s", "55s")}")
    process.type_text("build a moon\n")
    wait(1s)
    process.type_text("cap 2\n")
    process.close_input()
    expect process.wait_for_exit(2m) == 0 and calls() == "start 1, release 1"
    expect fields(process.stdout(), "report", "cost") == "2.0000"
  })
}
