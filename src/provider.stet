// Runs the operator's provider program, which is the only way that the worker reaches a machine.
import children
import cli
import exec { any_argument }
import system
import tasks
import unix { FileInfo }
import ./pool { BuildResult, Order, StartResult, grace }
import ./relay { Relay }

// The exit code by which any command says that its machine doesn't exist.
const no_such_machine = 75

pub data Settings { program: cli.Setting, start_timeout: Duration, call_timeout: Duration }

// A precheck is a call of its own, since a check that's running may have asked before the loss.
table Verb | word: Str {
  start    | "start"
  precheck | "check"
  build    | "build"
  check    | "check"
  release  | "release"
}

data Call { machine: Text, verb: Verb }

// How a command for a machine ended.
pub type Answer =
  | started(StartResult)
  | precheck_passed  // The build that was waiting for it may run.
  | built(BuildResult)
  | checked(is_gone: Bool)
  | released(Bool)

// `trouble` says what went wrong with a command that gave no exit code.
pub data Reply { machine: Text, answer: Answer, trouble: Text? }

pub type Provider {
  settings: Settings,
  calls: children.Children<Call>,
  running: Set<Call> = Set(),
  // The calls that are known not to have run, though their status won't say so.
  refused: Set<Call> = Set(),
  // The calls that have ended, until `next` returns their answers.
  ended: Deque<(Call, exec.RunResult)> = Deque(),
}

pub fn Provider.new(settings: Settings) -> Provider {
  // The commands aren't sent any input, so they need no room to queue it.
  Provider { settings, calls: children.Children<Call>.new(0) }
}

// Begins to carry out an order, and returns whether that has launched a command. Either way, its
// answer comes from `next`.
pub fn Provider.begin(edit self, order: Order) -> Bool {
  // A build has no time limit.
  claim before Provider.call(_, call, _, timeout) { call.verb is not :build or timeout == forever }

  machine = order.machine
  match order.action {
    :start => @call(Call { machine, verb: :start }, [], @settings.start_timeout)
    :stop_start => {
      @stop_start(machine)
      false
    }
    :precheck => @call(Call { machine, verb: :precheck }, [], @settings.call_timeout)
    :build(request) => {
      details = [request.id, request.kind.project, request.kind.target]
      @call(Call { machine, verb: :build }, details, forever)
    }
    :release => @call(Call { machine, verb: :release }, [], @settings.call_timeout)
  }
}

// Asks whether a machine still exists, unless the last such question hasn't been answered.
pub fn Provider.check(edit self, machine: Str) {
  call = Call { machine, verb: :check }
  if not @calls.has(call) { _ = @call(call, [], @settings.call_timeout) }
}

// Stops a machine's start or build, if it has one. Its answer still comes from `next`.
pub fn Provider.interrupt(edit self, machine: Str) {
  @calls.stop(Call { machine, verb: :start })
  @calls.stop(Call { machine, verb: :precheck })
  @calls.stop(Call { machine, verb: :build })
}

// The same, but it leaves a build alone.
fn Provider.stop_start(edit self, machine: Str) {
  claim before children.Children<Call>.stop(_, call) { call.verb is :start }

  @calls.stop(Call { machine, verb: :start })
}

// Stops the checks that are left when every machine has been released, and passes on the last of
// what they log.
pub fn Provider.finish(edit self) {
  for call in @running { @calls.stop(call) }
  while not @running.is_empty() {
    @wait()
    @ended.clear()
  }
}

// Checks a machine that was never started, and returns what was wrong with the answer. A provider
// that can't get this right would have its failed starts billed, and never confirm their release.
pub fn try_out(settings: Settings, unused_name: Str) -> Text? {
  var provider = Provider.new(settings)
  provider.check(unused_name)
  provider.wait()
  (_, result) = provider.ended.pop_front() else panic("nothing cancels this wait")
  match result.status {
    :exited(code) if code == no_such_machine => none
    :exited(code) =>
      "exited with {code}, and not {no_such_machine}, for a machine that doesn't exist"
    else => trouble(result.status)
  }
}

fn Provider.call(edit self, call: Call, details: [Text], timeout: Duration) -> Bool {
  FileInfo.forget_causes()
  started = exec.start(@settings.command(call, details), start_options())
  is_running = started is :started(_)
  if started is :failed(reason) and was_refused(reason) { @refused.add(call) }

  // A process that's out of reach, such as a shared ssh connection, may keep its pipe open.
  if not @calls.add(call, started, timeout, exec.StopOptions { grace, read_after: 0s }) {
    panic("a machine never has two calls of one kind")
  }

  @running.add(call)
  is_running
}

// The system runs nothing while the provider is being written over, or while it's short of
// processes or memory. Only the cause tells that from a launch that timed out or broke, and may
// have run.
fn was_refused(reason: system.FsError) -> Bool {
  FileInfo.take_cause(reason)?.name() is some("ETXTBSY" | "EAGAIN" | "ENOMEM")
}

fn Settings.command(self, call: Call, details: [Text]) -> Command {
  program = @program.setting()
  var arguments: List<Text> = [call.verb.word, call.machine]
  arguments.extend(details)
  "{program} {any_argument(arguments)}"
}

fn start_options() -> exec.Start {
  exec.Start {
    // Standard output is kept for the events.
    output: :discard,
    error: :pipe,
    // A command doesn't get the terminal's Ctrl-C, and nothing that it starts outlives it.
    group: :tree(0s),
    // The operator chose the program, and it may find its credentials in any variable.
    overrides: exec.any_environment(),
  }
}

// Waits until `next` has an answer, and meanwhile passes on what the commands log. Canceling it
// loses nothing.
pub fn Provider.wait(edit self) {
  loop {
    relay.wait_for_room()
    @calls.wait()
    while @calls.next() is some(news) {
      match news {
        :error(_, bytes) => Relay.add(bytes)
        :exited(call, result) => {
          @running.swap_remove(call)
          @ended.push_back((call, result))
        }
        :output(_, _) | :writable(_) => {}
      }
    }

    if not @ended.is_empty() or not tasks.yield_now() { return }
  }
}

pub fn Provider.next(edit self) -> Reply? {
  // A start that exits with 75 made no machine, even if it had been told to stop. One that was
  // stopped and ended in any other way may have made one.
  claim if (old @ended).first() is some((call, ran)) and call.verb is :start {
    if ran.status is :exited(75) or ran.stop_result is some(:exited(75)) {
      result?.answer == :started(:no_machine)
    } else {
      ran.status is not :timed_out | :canceled or result?.answer == :started(:failed)
    }
  }

  (call, run) = try @ended.pop_front()

  // A stopped command's exit code doesn't show that it did its work, but a start's 75 says that it
  // did none.
  has_made_none = call.verb is :start and run.stop_result == :exited(no_such_machine)
  status: exec.ExitStatus = if has_made_none { :exited(no_such_machine) } else { run.status }
  Reply {
    machine: call.machine,
    answer: answer(call.verb, status, @refused.swap_remove(call)),
    trouble: trouble(run.status).map(what => "{call.verb.word} {call.machine} {what}"),
  }
}

fn trouble(status: exec.ExitStatus) -> Text? {
  match status {
    :exited(_) => none
    :killed(signal) => "was killed by signal {signal}"
    :timed_out => "took too long"
    :needs_terminal => "needed the terminal"
    :too_large | :canceled => "was stopped"
    :not_runnable => "couldn't be run: it isn't a program"
    :failed(reason) => "couldn't be run: {reason}"
  }
}

fn answer(verb: Verb, status: exec.ExitStatus, is_refused: Bool = false) -> Answer {
  // Only the provider's own word ends a machine's billing, or takes a machine from its build.
  claim (result == :released(true)) == (verb is :release and status is :exited(0 | 75))
  claim (result == :checked(is_gone: true)) == (verb is :check and status is :exited(75))

  // A start that may have run, and didn't say that it made no machine, may have made one.
  spec is_unrun = status is :not_runnable
    or (status is :failed(reason) and (is_refused or reason is not :busy | :canceled | :other))
  claim (result == :started(:no_machine))
    == (verb is :start and (status is :exited(75) or is_unrun))
  claim (result == :started(:ready)) == (verb is :start and status is :exited(0))

  // A build's exit code is passed on as it is, unless it says that the machine is lost. A build
  // that never ran says nothing about its machine.
  claim if verb is :build {
    if status is :exited(code) and code != 75 {
      result == :built(:exited(code))
    } else {
      result == :built(if is_unrun { :not_run } else { :interrupted })
    }
  }

  // A build that's waiting for a precheck runs, unless its machine is gone or it was interrupted.
  claim if verb is :precheck {
    result
      == if status is :exited(75) | :canceled { :built(:precheck_failed) } else { :precheck_passed }
  }

  is_gone = status == :exited(no_such_machine)
  match verb {
    :start if status is :exited(0) => :started(:ready)
    :start => :started(if is_gone or never_ran(status, is_refused) { :no_machine } else { :failed })
    :precheck if is_gone or status is :canceled => :built(:precheck_failed)
    :precheck => :precheck_passed
    :build if status is :exited(code) and not is_gone => :built(:exited(code))
    :build => :built(if never_ran(status, is_refused) { :not_run } else { :interrupted })
    :check => :checked(is_gone: is_gone)
    :release => :released(status is :exited(0) or is_gone)
  }
}

fn never_ran(status: exec.ExitStatus, is_refused: Bool) -> Bool {
  match status {
    :not_runnable => true
    :failed(reason) => is_refused or reason is not :busy | :canceled | :other
    :exited(_) | :killed(_) | :timed_out | :needs_terminal | :too_large | :canceled => false
  }
}
