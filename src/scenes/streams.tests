// The worker's standard input, output and error.
import exec { Script }
import server/scenarios { run_command, start_command, wait }
import ./setup { asking, calls, fields, usual, with_cloud }

with scenarios

// Input

test "a bad line is reported, and the rest are served" {
  with_cloud(() => {
    input = "make a\nbuild a moon\n{"x".repeat(5000)}\nbuild a kart\nbuild b moon\n"
    result = run_command(usual, input: input)
    expect fields(result.stdout, "invalid_line", "line") == "1 3 4"
    expect fields(result.stdout, "finished", "request") == "a b"
  })
}

test "only the valid lines of an untidy input are built" {
  with_cloud(() => {
    lines = "build a moon\r\n\n# build x moon\nbuild a kart\nbuild -b moon\n"
      + "build c moon ps5 extra\nbuild d\nbuild {"e".repeat(256)} moon\nbuild f kart ps5\n"
    result = run_command("{usual} --max-machines 1", input: concat([[0xef, 0xbb, 0xbf], lines]))
    expect result.exit_code == 0 and fields(result.stdout, "invalid_line", "line") == "4 5 6 7 8"
    expect calls() == "start 1, build 1 a moon default, build 1 f kart ps5, release 1"
  })
}

test "a byte-order mark, a comment in Latin-1 and a line of 4,096 bytes aren't invalid" {
  with_cloud(() => {
    input = each(
      concat([[0xef, 0xbb, 0xbf], "build a moon\r\n"]),
      concat(["# caf", [0xe9], "\nbuild a moon\n"]),
      concat(["build a moon".pad_end(4096), "\n"]),
    )

    result = run_command(usual, input: input)
    expect fields(result.stdout, "invalid_line", "line") == ""
    expect fields(result.stdout, "finished", "outcome") == "succeeded"
  })
}

type NearLimit = Int where 4090 <= it <= 4102
type Written = short_request | padded_request(NearLimit) | comment(List<u8>)

// Files that were saved in different ways may be joined, so each line has its own mark and ending.
data Saved { written: Written, has_mark: Bool, has_cr: Bool }
type SavedLines = List<Saved> where it.size <= 4

test "however the input was saved, only a line over 4,096 bytes is invalid" (lines: SavedLines) {
  var input = List<u8>(), requests = List<Text>(), too_long = List<Text>()
  for index, line in lines {
    request = "build r{index} moon"
    text: List<u8> = match line.written {
      :short_request => copy request.bytes
      :padded_request(size) => request.pad_end(size).into_bytes()
      :comment(rest) => concat(["#", rest.filter(byte => byte is not '\n' | '\r')])
    }

    if text.size > 4096 {
      too_long.push("{index + 1}")
    } else if line.written is not :comment(_) {
      requests.push("r{index}")
    }

    if line.has_mark { input.extend([0xef, 0xbb, 0xbf]) }
    input.extend(concat([text, if line.has_cr { "\r\n" } else { "\n" }]))
  }

  with_cloud(() => {
    result = run_command("--provider cloud --state state --price 2 --cap 0", input: input)
    expect fields(result.stdout, "invalid_line", "line") == too_long.join(" ")
    expect fields(result.stdout, "queued", "request") == requests.join(" ")
  })
}

test "if the input breaks, the whole lines are served, and the exit code says so" {
  with_cloud(() => {
    Stdin.read.answer_next(:ok(copy "build a moon\nbuild b mo".bytes))
    Stdin.read.answer_next(:failed(:other))
    result = run_command(usual)
    expect result.exit_code == 1 and calls() == "start 1, build 1 a moon default, release 1"
  })
}

// Output

test "if the reader goes away, the pool drains" {
  with_cloud(() => {
    process = start_command(usual)
    process.close_output()
    process.type_text(asking("build", "ab"))
    expect process.wait_for_exit(1h) == 1
    expect calls() == "start 1, release 1"
  })
}

test "a reader that has gone is noticed at once, and not at the next check" {
  with_cloud(() => {
    process = start_command("{usual} --check-every 1h")
    process.type_text("build a moon\n")
    wait(20m)
    process.close_output()
    process.type_text("report\n")
    expect process.wait_for_exit(1m) == 1 and calls().ends_with("release 1")
  })
}

// What the provider's commands log

test "what the provider's commands log is passed on, ahead of the worker's own last message" {
  with_cloud(() => {
    for verb in ["start", "release"] {
      Exec.register("cloud", Script { steps: [:stderr("{verb}\n"), :sleep(1s)] }, [verb])
    }

    process = start_command(usual)
    process.close_output()
    process.type_text("build a moon\n")
    expect process.wait_for_exit(1m) == 1
    expect process.stderr().starts_with("start\nrelease\nbuildpool: output was lost")
  })
}

test "what a check logs while it's being stopped at the end is still passed on" {
  with_cloud(() => {
    process = start_command(usual, piped_input: "build a moon\n")
    wait(12m + 45s)

    // It begins at 13 minutes, and the machine has been released 10 seconds later.
    late = Script {
      steps: [:sleep(15s), :stderr("last words\n"), :sleep(1h)],
      ignores_signals: true,
    }

    Exec.register("cloud", late, ["check"])
    expect process.wait_for_exit(40s) == 0 and process.stderr() == "last words\n"
  })
}
