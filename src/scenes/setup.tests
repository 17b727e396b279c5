// The tests in this folder run the real main on a simulated machine, where the provider is a
// script. Unless a test says otherwise, a start takes 3 minutes, a build 10 and a release 10
// seconds.
import exec { Script }
import json
import server/scenarios { HostProcess, run_command, start_command, wait, write_file }
import ../main

with scenarios

pub const usual = "--provider cloud --state state --price 2 --cap 100"

pub const on_one_machine = "--cap 100 --warm-build 200ms --cold-build 200ms --max-machines 1"

pub fn taking(time: Duration, code: Int = 0) -> Script { Script { steps: [:sleep(time)], code } }

// A start that doesn't end at SIGTERM, but by itself after this long.
pub fn ending_after(time: Duration, code: Int) -> Script {
  Script { ..taking(time, code: code), ignores_signals: true }
}

// Each run begins by checking a machine that was never started.
pub fn pass_first_check() { Exec.register_once("cloud", taking(0s, code: 75), ["check"]) }

pub fn with_cloud(scene: fn()) {
  scenarios.run(main.main, autostart: false, () => {
    Exec.register("cloud", taking(3m), ["start"])
    Exec.register("cloud", taking(10m), ["build"])
    Exec.register("cloud", taking(10s), ["release"])
    Exec.register("cloud", taking(1s), ["check"])

    // for the one that was never started
    pass_first_check()
    scene()
  })
}

// The provider's commands so far, apart from checks, with each machine's name shortened to its
// number.
pub fn calls() -> Text {
  Exec.calls
    .filter(call => call[1] != "check")
    .map(call => {
      (_, number) = call[2].cut_last('-')
      ([call[1], "{number else "?"}"] + copy call[3..]).join(" ")
    })
    .join(", ")
}

pub fn machines_given(verb: Str) -> Set<Text> {
  Set.of(Exec.calls.filter(call => call[1] == verb).map(call => call[2]))
}

// The JSON of one field from each event of a kind.
pub fn fields(output: Str, event: Str, field: Str) -> Text {
  var found = List<Text>()
  for line in output.lines() {
    parsed = json.parse(line)
    if parsed.at("event").text() == event { found.push(parsed.at(field).json().replace("\"", "")) }
  }

  found.join(" ")
}

// A request for a build of moon for each letter, which is its id.
pub fn asking(verb: Str, ids: Str) -> Text {
  ids.char_list().map(id => "{verb} {id} moon\n").join("")
}

// Runs the worker with a start of half a second, and builds that take this long.
pub fn run_quickly(options: Str, build_time: Duration, input: Str) -> Text {
  Exec.register("cloud", taking(500ms), ["start"])
  Exec.register("cloud", taking(build_time), ["build"])
  result =
    run_command("--provider cloud --state state --price 2 --startup 500ms {options}", input: input)
  expect result.exit_code == 0
  result.stdout
}

// Machine 1 is building a, machine 2 is starting until 26 minutes, and b and c are waiting.
pub fn start_busy_worker() -> HostProcess {
  process = start_command(usual)
  process.type_text("build a moon\n")
  wait(6m)
  Exec.register("cloud", taking(20m), ["start"])
  process.type_text("build b kart\nbuild c farm\n")
  wait(1s)
  process
}

// The record of machine old-NUMBER, which an earlier run rented this long ago.
pub fn leave_machine(number: Int, age: Duration) {
  write_file("state/old-{number}.machine", "{Clock.now() - age}\n")
}
