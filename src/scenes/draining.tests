// A line or a signal drains the pool.
import unix
import server/scenarios { start_command, wait }
import ./setup { calls, fields, start_busy_worker, taking, usual, with_cloud }

with scenarios

test "a signal or a line drains the pool, which waits for a build and a late starter" {
  with_cloud(() => {
    process = start_busy_worker()
    match each(0..4) {
      0 => process.type_text("drain\n")
      1 => process.signal(:term)
      2 => process.signal(:int)
      else => for _ in 0..2 {
        process.signal(:hup)
        wait(1s)
      }
    }

    wait(19m)
    expect calls() == "start 1, build 1 a moon default, start 2, release 1"
    expect process.wait_for_exit(2m) == 0 and calls().ends_with("release 1, release 2")
    expect fields(process.stdout(), "finished", "outcome") == "canceled canceled succeeded"
    expect fields(process.stdout(), "report", "machines_held") == "0"
  })
}

test "a machine that's lost after one signal is still reported as lost" {
  with_cloud(() => {
    Exec.register("cloud", taking(10m, code: 75), ["build"])
    process = start_command(usual, piped_input: "build a moon\n")
    wait(5m)
    process.signal(:term)
    expect process.wait_for_exit(10m) == 0
    expect fields(process.stdout(), "machine_lost", "machine").ends_with("-1")
    expect fields(process.stdout(), "finished", "outcome") == "canceled"
  })
}

test "a drain isn't over while a release keeps timing out, and the machine is billed meanwhile" {
  with_cloud(() => {
    Exec.register("cloud", taking(99h), ["release"])
    process = start_command("{usual} --call-timeout 20m", piped_input: "build a moon\n")
    expect process.wait_for_exit(70m) is none
    expect calls() == "start 1, build 1 a moon default, release 1, release 1, release 1"

    Exec.register("cloud", taking(10s), ["release"])
    expect process.wait_for_exit(5m) == 0
    expect fields(process.stdout(), "report", "periods") == "2"
  })
}

test "a second signal stops the work, and still releases every machine" {
  with_cloud(() => {
    process = start_busy_worker()
    kind: unix.SignalKind = each(:int, :term)
    for _ in 0..3 {
      process.signal(kind)
      wait(1s)
    }

    expect process.wait_for_exit(1m) == 0
    expect fields(process.stdout(), "release_failed", "machine") == ""
    expect fields(process.stdout(), "released", "periods") == "1 1"
    expect fields(process.stdout(), "finished", "outcome") == "canceled canceled canceled"
    expect fields(process.stdout(), "machine_lost", "machine") == ""
  })
}
