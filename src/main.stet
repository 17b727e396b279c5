// buildpool --provider PROGRAM --state FOLDER --price PRICE --cap AMOUNT [OPTIONS]
//
// Reads build requests from standard input, runs them on machines that it rents through PROGRAM,
// and writes what happens to standard output.
import cli
import codec
import exec
import io
import sockets
import system
import tasks
import ./billing { Terms }
import ./estimates { Guess, Guesses }
import ./fleet { Count, Limits }
import ./output { Output }
import ./planner { Policy }
import ./pool { Pool }
import ./provider
import ./records { Records }
import ./relay { Relay }
import ./worker

// The rules about records are stated on these two functions, so nothing may go around them.
claim never uses provider.Provider.begin except [worker.Worker.carry_out]
claim never uses Records.remove except [worker.Worker.forget]

// A machine's billing only ends on the provider's reply, or if its start was never ordered.
claim never uses Pool.release_ended except [worker.Worker.handle_reply]
claim never uses Pool.start_ended except [worker.Worker.handle_reply, worker.Worker.carry_out]

// A build's command is only stopped by the operator, or because its machine is gone.
claim never uses provider.Provider.interrupt except [
  worker.Worker.handle_signal,
  worker.Worker.handle_loss,
]

// No command shares a stream with the worker, so losing one can't harm it or hold it up.
claim never uses exec.Exec.spawn except [exec.start]

claim before exec.start(_, options) {
  options.input is :default and options.output is :discard and options.error is :pipe
}

// Once the options have been read, nothing blocks on standard error until the end. A lock only
// logs if it waits.
claim never uses Log except [cli.report, io.lock, relay.write_at_end]

// Rents and retires build machines for the requests on standard input, which has a line such as
// "build ID PROJECT [TARGET]" for each, or "urgent" in place of "build" for one that goes first.
// The lines "rush ID", "report" and "drain" do what they say, and "cap AMOUNT [RESERVE]" replaces
// --cap and --reserve for the rest of this run.
data Options {
  provider: cli.Setting,  // the program that starts, uses and releases a machine
  state: cli.File,  // where to keep a record of the machines that are held
  price: billing.Price,  // what a machine costs for each period that it begins
  cap: billing.Cap,  // the most to spend in this run
  reserve: billing.Cap = 0,  // the last part of the cap, which only urgent requests may spend
  period: billing.Period = 1h,  // the length of a billing period
  max_machines: Count = 20,  // the most machines to hold at once
  projects_per_machine: Count = 2,  // how many projects' assets a machine has room for
  // how much later an ordinary build may finish to save a period (default: 1/6 period)
  patience: Time?,
  // how long before its period ends to release an idle machine (default: 1/20 period)
  release_time: Time?,
  startup: Guess = 3m,           // how long a start takes, until one has finished
  warm_build: Guess = 5m,        // the same for a build on a machine that holds its assets
  cold_build: Guess = 15m,       // the same on a machine that doesn't
  check_every: Timeout = 30s,    // how often to ask whether each machine still exists
  start_timeout: Timeout = 30m,  // when to give up on a start
  call_timeout: Timeout = 2m,    // when to give up on one try at a release or a check
}
  where reserve <= cap, "--reserve is larger than --cap",
    warm_build <= cold_build, "--warm-build is longer than --cold-build",
    (release_time else 0s) < period, "--release-time has to be shorter than --period"

Options is cli.Cli {
  provider as "--provider PROGRAM",
  state as "--state FOLDER",
  price as "--price AMOUNT",
  cap as "--cap AMOUNT",
  reserve as "--reserve AMOUNT"
}

type Time = Duration where 0s <= it <= 8784h
type Timeout = Duration where it > 0s

fn Options.pool_settings(self) -> pool.Settings {
  pool.Settings {
    terms: Terms { period: @period, price: @price, cap: @cap, reserve: @reserve },
    limits: Limits { max_machines: @max_machines, projects_per_machine: @projects_per_machine },
    guesses: Guesses { startup: @startup, warm: @warm_build, cold: @cold_build },
    policy: Policy {
      patience: @patience else (@period / 6),
      release_time: @release_time else (@period / 20),
    },
  }
}

fn Options.worker_settings(self) -> worker.Settings {
  worker.Settings {
    provider: provider.Settings {
      program: @provider,
      start_timeout: @start_timeout,
      call_timeout: @call_timeout,
    },
    records: Records { folder: @state.path() },
    check_every: @check_every,
  }
}

fn serve(options: Options) -> u8 {
  // A second worker would take this one's machines for leftovers. The system frees the lock however
  // this process ends.
  folder = options.state.path()
  io.make_folders(folder)
  _lock = io.lock("{folder}/lock", 0s) catch io.Error { reason: :busy, .. } {
    return relay.report(2, "buildpool: another worker is using {folder.display()}")
  }

  // No run uses another's names, so a provider can't mistake a new machine for an old one.
  name = "pool-{codec.hex(Random.bytes(5))}"
  settings = options.worker_settings()
  if provider.try_out(settings.provider, "{name}-0") is some(trouble) {
    return relay.report(2, "buildpool: the provider's check {system.unquoted_line(trouble)}")
  }

  leftovers = settings.records.list()
  machines = Pool.new(name, options.pool_settings())
  (has_read_all, output_error) = with Output = output.Outbox {} {
    // Signals are only caught until the pool has drained, so one can end a wait for a stalled
    // reader.
    tasks.all(
      () => sockets.receive_signals([:int, :term, :hup], signals => {
        worker.run(machines, leftovers, settings, signals)
      }),
      () => output.write_all(),
    )
  }

  if output_error is some(e) { return relay.report(1, "buildpool: output was lost: {e}") }
  if not has_read_all {
    return relay.report(1, "buildpool: the input couldn't be read to its end")
  }

  0
}

fn main() -> u8 {
  options = cli.read<Options>("buildpool") catch e { return cli.report(e) }
  (code, _) = with Relay = relay.Backlog {} {
    tasks.all(
      () => {
        served = serve(options) catch e { relay.report(2, "buildpool: {e}") }
        Relay.close()
        served
      },
      () => relay.write_all(),
    )
  }

  code
}
