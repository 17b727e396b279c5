// Urgent requests, rushes and the reserve.
import server/scenarios
import ./setup {
  asking, calls, fields, leave_machine, machines_given, on_one_machine, run_quickly, taking,
  with_cloud,
}

with scenarios

// Who goes first

test "urgent requests are built first, and only their queued events say so" {
  with_cloud(() => {
    input = asking("build", "ab") + "urgent h kart ps5\nbuild c moon\nurgent i moon\n"
    output = run_quickly(on_one_machine, 200ms, input)
    expect fields(output, "building", "request") == "h i a b c"
      and machines_given("start").size == 1
    expect calls().contains("build 1 h kart ps5")
    expect output.contains(`"request":"h","urgent":true}`) and output.count(`"urgent":`) == 2
  })
}

test "each urgent request rents a machine that ordinary ones would do without" {
  with_cloud(() => {
    input = asking("build", "ab") + asking("urgent", "hij")
    output = run_quickly("--cap 100 --warm-build 1s --cold-build 1s", 1s, input)
    expect fields(output, "report", "outcomes").contains("succeeded:5")
    expect machines_given("start").size == 3
  })
}

test "an urgent request that loses its machine waits for a warm one, which is sooner than a rental" {
  with_cloud(() => {
    Exec.register_once("cloud", taking(1s, code: 75), ["build"])
    options = "--cap 100 --warm-build 100ms --cold-build 3s"
    output = run_quickly(options, 2s, asking("urgent", "hi"))
    expect fields(output, "building", "request") == "h i h" and machines_given("start").size == 2
    expect fields(output, "building", "warm") == "false false true"
  })
}

test "urgent requests that lose their machines stay ahead of an ordinary one" {
  with_cloud(() => {
    for code in [75, 0, 75] {
      Exec.register_once("cloud", taking(200ms, code: code), ["build"])
    }

    output = run_quickly(on_one_machine, 200ms, "build a moon\nurgent h moon\nurgent i moon\n")
    expect fields(output, "building", "request") == "h h i i a"
      and machines_given("start").size == 3
    expect output.count(`"urgent":`) == 2
  })
}

test "a rush makes a request urgent once, and an unknown id is invalid" {
  with_cloud(() => {
    input = asking("build", "abcd")
      + "rush d\nurgent h moon\nrush b\n"
      + "rush d\nrush nobody\nurgent a moon\n"
    output = run_quickly(on_one_machine, 200ms, input)
    expect fields(output, "building", "request") == "d h b a c"
      and machines_given("start").size == 1
    expect fields(output, "rushed", "request") == "d b"
    expect fields(output, "invalid_line", "line") == "9 10"
  })
}

// The reserve

test "ordinary requests stop renting at the reserve, and urgent ones don't" {
  (ordinary, urgent, starts) = each(("abc", "hijk", 4), ("abcde", "h", 3))
  with_cloud(() => {
    input = asking("build", ordinary) + asking("urgent", urgent)
    options = "--cap 10 --reserve 3 --warm-build 1s --cold-build 1s --patience 0s"
    output = run_quickly(options, 1s, input)
    expect fields(output, "report", "outcomes").contains("succeeded:{input.lines().size},")
    expect machines_given("start").size == starts
  })
}

test "a reserve of the whole cap leaves an ordinary request nothing, even beside a leftover" {
  with_cloud(() => {
    leave_machine(7, 72h + 30m)
    output = run_quickly("--cap 4 --reserve 4", 1s, "build a moon\n")
    expect fields(output, "finished", "outcome") == "over_cap" and calls() == "release 7"
  })
}

test "a report has the reserve, and urgent waits once there are any" {
  with_cloud(() => {
    output = run_quickly("--cap 10 --reserve 2.5", 1s, "report\nurgent h moon\n")
    expect fields(output, "report", "reserve") == "2.5000 2.5000"
    reports = output.lines().filter(line => line.starts_with(`{"event":"report"`))
    expect not reports[0].contains("urgent_waits") and not output.contains("group")
    expect fields(reports[1], "report", "urgent_waits") == fields(reports[1], "report", "waits")
    expect reports[1].contains(`"urgent_waits":{"mean":0.5`)
  })
}
