// The records in --state, and the machines that an earlier run left.
import server/scenarios {
  main_host, move_clock, power_loss, read_file, run_command, set_disk_fault, start_command, wait,
  write_file,
}
import ./setup {
  asking, calls, fields, leave_machine, machines_given, pass_first_check, start_busy_worker, taking,
  usual, with_cloud,
}

with scenarios

// After a crash

test "the machines of a run that was killed are released and billed by the next" {
  with_cloud(() => {
    process = start_busy_worker()
    if each(true, false) { process.signal(:kill) } else { power_loss() }
    wait(2h)
    pass_first_check()
    result = run_command(usual)
    expect result.exit_code == 0 and calls().ends_with("start 2, release 1, release 2")
    expect fields(result.stdout, "report", "periods") == "6"

    pass_first_check()
    expect fields(run_command(usual).stdout, "report", "periods") == "0"
  })
}

test "the next run bills a machine from when it was rented, and doesn't reuse its name" {
  with_cloud(() => {
    process = start_command("{usual} --check-every 9m")
    wait(2h)
    process.type_text("build a moon\n")
    wait(1m)
    process.signal(:kill)
    wait(1h)

    pass_first_check()
    result = run_command(usual, input: "build a moon\n")
    expect fields(result.stdout, "released", "periods") == "2 1"
    expect machines_given("start").size == 2
  })
}

test "a date that was set before a machine was rented doesn't change the next run's bill" {
  with_cloud(() => {
    process = start_command(usual)
    wait(1m)
    move_clock(each(3h, -3h))
    process.type_text("build a moon\n")
    wait(1m)
    process.signal(:kill)
    wait(1h)

    pass_first_check()
    expect fields(run_command(usual).stdout, "report", "periods") == "2"
  })
}

test "a machine whose release has failed is still released after a crash" {
  with_cloud(() => {
    Exec.register("cloud", each(taking(1h, code: 1), taking(99h)), ["release"])
    process = start_command("{usual} --call-timeout 61m", piped_input: "build a moon\n")
    wait(90m)
    expect calls() == "start 1, build 1 a moon default, release 1, release 1"
    process.signal(:kill)
    wait(1s)

    Exec.register("cloud", taking(10s), ["release"])
    pass_first_check()
    result = run_command(usual)
    expect result.exit_code == 0 and calls().ends_with("release 1, release 1, release 1")
    expect fields(result.stdout, "released", "periods") == "2"
  })
}

test "after a crash, a failed start is still released, and one that made no machine isn't billed" {
  with_cloud(() => {
    (code, periods) = each((1, "1"), (75, "0"))
    Exec.register("cloud", taking(1m, code: code), ["start"])
    process = start_command(usual, piped_input: "build a moon\n")
    wait(60.5s)
    expect fields(process.stdout(), "start_failed", "machine").ends_with("-1")
    process.signal(:kill)
    wait(1s)

    pass_first_check()
    expect fields(run_command(usual).stdout, "report", "periods") == periods
  })
}

test "whatever fails, each machine that was started is released, by this run or the next" {
  with_cloud(() => {
    options = "{usual} --check-every 9m"
    simulate(() => {
      process = start_command(options, piped_input: "build a moon\nbuild b kart\n")

      // While its disk is full, the worker keeps waiting for room, so it has to be told to stop.
      if process.wait_for_exit(2h) is none { process.signal(:term) }
      expect process.wait_for_exit(2h) is not none
    })

    Exec.register("cloud", taking(0s, code: 75), ["check"])
    expect run_command(options).exit_code == 0
    expect machines_given("release").has_all(machines_given("start"))
  })
}

// Leftovers and the cap

test "what a machine cost before this run is reported, but doesn't use up the cap" {
  cap = each(2, 100)
  with_cloud(() => {
    leave_machine(7, 72h + 30m)
    options = "--provider cloud --state state --price 2 --cap {cap}"
    Exec.register("cloud", taking(1m), ["build"])
    result = run_command(options, input: asking("build", "abc"))
    expect fields(result.stdout, "finished", "outcome") == "succeeded succeeded succeeded"
    expect fields(result.stdout, "building", "warm") == "false true true"
    expect fields(result.stdout, "report", "periods") == "74"
    expect fields(result.stdout, "report", "cost") == "148.0000"
  })
}

test "the periods that a leftover begins during this run count toward the cap" {
  // Its release takes long enough to begin one more, and the request has to wait for that.
  (cap, outcome) = each((2, "over_cap"), (4, "succeeded"))
  with_cloud(() => {
    leave_machine(7, 72h + 59m)
    Exec.register_once("cloud", taking(90s), ["release"])
    options = "--provider cloud --state state --price 2 --cap {cap} --max-machines 1"
    result = run_command(options, input: "build a moon\n")
    expect fields(result.stdout, "finished", "outcome") == outcome
    expect fields(result.stdout, "released", "periods").starts_with("74")
  })
}

// Damaged records

test "a machine whose record is damaged is still released" {
  with_cloud(() => {
    write_file("state/old-7.machine", "soon")
    write_file("state/notes.txt", "not a machine")
    write_file("state/--all.machine", "not a name")
    result = run_command(usual)
    expect calls() == "release 7" and read_file("state/old-7.machine") is none
    expect fields(result.stdout, "warning", "message").contains("damaged")
    expect fields(result.stdout, "report", "periods") == "1"
  })
}

test "a folder in place of a record is a damaged record" {
  with_cloud(() => {
    write_file("state/old-7.machine/stray", "x\n")
    leave_machine(8, 90m)
    result = run_command(usual, input: "build a moon\n")
    expect result.exit_code == 0
    expect calls() == "release 7, release 8, start 1, build 1 a moon default, release 1"
    expect fields(result.stdout, "warning", "message").contains("old-7 is damaged")
    expect fields(result.stdout, "released", "periods") == "1 2 1"
  })
}

test "a record whose cost is too large to report is a damaged record" {
  with_cloud(() => {
    write_file("state/old-7.machine", "0001-01-01T00:00:00.000Z\n")
    Exec.register("cloud", taking(500ms), ["release"])
    Exec.register("cloud", taking(1s), ["build"])
    options = "--provider cloud --state state --price 1000000 --cap 1000000000 --period 1s"
    result = run_command("{options} --cold-build 5m", input: "build a moon\n")
    expect result.exit_code == 0 and read_file("state/old-7.machine") is none
    expect fields(result.stdout, "warning", "message").contains("old-7 is damaged")
    expect fields(result.stdout, "released", "periods").starts_with("1 ")
    expect fields(result.stdout, "finished", "outcome") == "succeeded"
  })
}

type Year = Int where 0 <= it <= 9999
type YearsAgo = Int where 0 <= it <= 40
type Record = dated(Year) | aged(YearsAgo) | garbled(List<u8>) | folder | denied
type SomeRecords = List<Record> where it.size <= 4

test "whatever the records hold, every leftover is released and the request is built" (
  found: SomeRecords,
  is_dear: Bool,
) {
  with_cloud(() => {
    for number, record in found {
      path = "state/old-{number}.machine"
      match record {
        :dated(year) => write_file(path, "{year.zero_pad(4)}-01-01T00:00:00.000Z\n")
        :aged(years) => leave_machine(number, 8766h * years)
        :garbled(bytes) => write_file(path, bytes)
        :folder => write_file("{path}/stray", "")
        :denied => {
          leave_machine(number, 1h)
          main_host().edit_disk(disk => disk.denied.push(path))
        }
      }
    }

    // At the top price, 29 years of 1 s periods are more than a report can hold.
    terms = if is_dear { "--price 1000000 --period 1s" } else { "--price 2" }
    options = "--provider cloud --state state --cap 1000000000 --cold-build 10m {terms}"
    result = run_command("{options} --check-every 9m", input: "report\nbuild a moon\n")
    expect result.exit_code == 0 and machines_given("release").size == found.size + 1
    expect fields(result.stdout, "finished", "outcome") == "succeeded"
  })
}

// The lock, and a disk that fails

test "a second worker leaves the first one's machines alone" {
  with_cloud(() => {
    _ = start_busy_worker()
    expect run_command(usual).exit_code == 2 and machines_given("release").is_empty()
  })
}

test "nothing is rented while the disk is full" {
  with_cloud(() => {
    process = start_command(usual)
    wait(1s)
    set_disk_fault(:full)
    process.type_text("build a moon\n")
    process.close_input()
    wait(1h)
    expect calls() == ""

    set_disk_fault(:ok)
    expect process.wait_for_exit(1h) == 0
    expect fields(process.stdout(), "report", "periods") == "1"
  })
}

test "a record that was half saved doesn't leave a machine for the next run to bill" {
  with_cloud(() => {
    process = start_command(usual)
    wait(1s)

    // The file is synced and renamed, and then its folder can't be synced.
    set_disk_fault(:error_after(1))
    process.type_text("build a moon\n")
    wait(500ms)
    set_disk_fault(:ok)
    process.type_text("drain\n")
    expect process.wait_for_exit(1s) == 0 and calls() == ""

    pass_first_check()
    expect fields(run_command(usual).stdout, "report", "periods") == "0"
  })
}

test "the operator is told of a record that can't be removed" {
  with_cloud(() => {
    process = start_command(usual, piped_input: "build a moon\n")
    wait(5m)
    set_disk_fault(:error)
    expect process.wait_for_exit(10m) == 0
    expect fields(process.stdout(), "warning", "message").contains("couldn't be removed")
  })
}
