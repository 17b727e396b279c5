// The event loop. It waits for input, signals, the provider's commands and the pool's deadlines at
// the same time.
import sockets { SignalQueue }
import streams
import tasks
import unix
import ./events { Event, InvalidLine, Warning }
import ./input { Problem }
import ./output { Output }
import ./pool { Order, Pool }
import ./provider { Provider }
import ./records { Leftover, Records }

pub data Settings { provider: provider.Settings, records: Records, check_every: Duration }

type Worker {
  pool: Pool,
  provider: Provider,
  records: Records,
  // The time is counted from here by the monotonic clock, so that setting the date doesn't change
  // a bill or an estimate.
  began_at: Moment,
  began_ticks: MonotonicTime,
  check_every: Duration,
  next_check: Moment,
  lines: streams.LineReader,
  is_reading: Bool = true,
  has_input_failed: Bool = false,
  // How many times the operator has asked it to stop.
  stop_requests: Int = 0,
}

// Works until the pool has drained, and then closes the output. Returns false if the input couldn't
// be read to its end.
pub fn run(
  take machines: Pool,
  leftovers: [Leftover],
  settings: Settings,
  signals: SignalQueue,
) -> Bool {
  // It only ends once the pool holds no machine and owes no answer.
  claim last Pool.is_drained returned true

  // The commands that are left aren't stopped until then, when none is a build or a start.
  claim before Provider.finish(_) { last Pool.is_drained returned true }

  began_at = Moment.from_ms(Clock.now().ms())
  var worker = Worker {
    pool: machines,
    provider: Provider.new(settings.provider),
    records: settings.records,
    began_at,
    began_ticks: Clock.monotonic(),
    check_every: settings.check_every,
    next_check: began_at + settings.check_every,
    lines: streams.LineReader.new(input.max_raw_line_bytes),
  }

  for leftover in leftovers { worker.adopt(leftover) }

  loop {
    now = worker.now()
    for order in worker.pool.decide(now) { worker.carry_out(order, now) }
    worker.print_events(now)
    if worker.pool.is_drained() { break }
    if now >= worker.next_check { worker.check_machines(now) }

    // Waking for the checks also lets the plan take account of work that's running late.
    worker.wait(
      signals,
      until: min(worker.next_check, worker.pool.next_decision(now) else worker.next_check),
    )
  }

  worker.provider.finish()
  now = worker.now()
  Output.add(Event.report(worker.pool.report(now)).line(now))
  Output.close()
  not worker.has_input_failed
}

fn Worker.adopt(edit self, leftover: Leftover) {
  if leftover.rented_at is some(rented_at) and @pool.fleet.can_bill(rented_at, @began_at) {
    return @pool.adopt(leftover.machine, rented_at, @began_at)
  }

  @warn("the record of {leftover.machine} is damaged, so it's only billed from now")
  @pool.adopt(leftover.machine, none, @began_at)
}

fn Worker.carry_out(edit self, order: Order, now: Moment) {
  // No machine is started until its record has been saved.
  claim before Provider.begin(_, begun) {
    begun.action is not :start or Records.add(machine: begun.machine) returned _
  }

  // A machine is only dropped here if the provider was never asked for it.
  claim Pool.start_ended never called or Provider.begin never called
  claim before Pool.start_ended(_, dropped, _, _) { dropped == order.machine }

  if order.action is :start {
    @records.add(order.machine) catch e {
      @warn("{order.machine} wasn't started, because it couldn't be recorded: {e}")
      @pool.start_ended(order.machine, :no_machine, now)

      // A save that fails may still have left its file.
      return @forget(order.machine)
    }
  }

  is_running = @provider.begin(order)
  if is_running and order.action is :build(_) { @pool.build_launched() }
}

// If this fails, the next run takes the machine for a leftover, so the operator has to be told.
fn Worker.forget(edit self, machine: Str) {
  // After a crash, the record is all that could get a machine released.
  proved require not @pool.fleet.machines.has(machine)
  claim before Records.remove(_, removed) { removed == machine }

  @records.remove(machine) catch e { @warn("the record of {machine} couldn't be removed: {e}") }
}

fn Worker.warn(edit self, message: Str) { @pool.announce(:warning(Warning { message })) }

fn Worker.print_events(edit self, now: Moment) {
  Output.add(@pool.take_events().map(event => event.line(now)).join(""))
}

fn Worker.now(self) -> Moment {
  @began_at + Duration.from_ms((Clock.monotonic() - @began_ticks).ms())
}

fn Worker.check_machines(edit self, now: Moment) {
  for name, machine in @pool.fleet.machines {
    if machine.state is :idle(_) | :busy(_) { @provider.check(name) }
  }

  @next_check = now + @check_every
}

// Waits for something to happen, and tells the pool.
fn Worker.wait(edit self, signals: SignalQueue, until: Moment) {
  time_left = until - @now()
  is_reading = @is_reading
  is_draining = @pool.stage is :draining
  (_, received, signal, _, _) = tasks.race(
    () => @provider.wait(),
    () => read_input(is_reading),
    () => signals.next(),
    () => tasks.sleep(time_left),
    () => if is_draining { _ = tasks.sleep(forever) } else { output.wait_until_lost() },
  )

  // Nobody would hear of any more builds, so stop paying for them.
  if Output.is_lost() { @pool.drain() }
  if signal is some(kind) { @handle_signal(kind) }

  while @provider.next() is some(reply) { @handle_reply(reply) }
  match received {
    :ok(bytes) => @handle_input(bytes, is_last: false)
    :timed_out | :canceled => {}
    :closed => @handle_input([], is_last: true)
    :failed(_) | :malformed => {
      // An unfinished line may have been cut short, so it's left unread.
      @has_input_failed = true
      @stop_reading()
    }
  }
}

fn read_input(is_reading: Bool) -> Stdin.read {
  if is_reading { return Stdin.read(65536) }
  _ = tasks.sleep(forever)
  :canceled
}

// Any signal drains the pool, and a second request to stop also ends the starts and builds. A
// terminal that closes may send several hangups, so those don't count.
fn Worker.handle_signal(edit self, kind: unix.SignalKind) {
  claim before Provider.interrupt(_, _) { old @stop_requests + Int(kind is not :hup) >= 2 }

  @pool.drain()
  if kind is not :hup { @stop_requests += 1 }
  if @is_stopping_work() {
    for name, _ in @pool.fleet.machines { @provider.interrupt(name) }
  }
}

fn Worker.is_stopping_work(self) -> Bool { @stop_requests >= 2 }

fn Worker.handle_reply(edit self, reply: provider.Reply) {
  // A machine is only let go on the news that it was released, or was never made.
  claim every name, _ in old @pool.fleet.machines {
    @pool.fleet.machines.has(name)
      or (name == reply.machine and reply.answer is :started(:no_machine) | :released(true))
  }

  claim before Provider.interrupt(_, stopped) {
    stopped == reply.machine and reply.answer == :checked(is_gone: true)
  }

  if reply.trouble is some(message) { @warn(message) }
  machine = reply.machine
  now = @now()
  match reply.answer {
    :started(result) => @pool.start_ended(machine, result, now)
    :precheck_passed | :built(:interrupted | :precheck_failed) if @is_stopping_work() => {
      @pool.build_ended(machine, :stopped, now)
    }
    :precheck_passed => @carry_out(@pool.precheck_passed(machine, now), now)
    :built(result) => @pool.build_ended(machine, result, now)
    :checked(is_gone) => if is_gone { @handle_loss(machine, now) }
    :released(is_released) => @pool.release_ended(machine, is_released, now)
  }

  if reply.answer is :started(:no_machine) | :released(true) { @forget(machine) }
}

fn Worker.handle_loss(edit self, machine: Str, now: Moment) {
  match @pool.fleet.machines.get(machine)?.state {
    some(:idle(_)) => @pool.machine_lost(machine, now)
    // The request is only tried again once this command has ended, so it never runs twice at once.
    some(:busy(_)) => @provider.interrupt(machine)
    // It was retired while the check ran.
    some(:starting | :stopping | :retired(_) | :releasing) | none => {}
  }
}

fn Worker.handle_input(edit self, take bytes: List<u8>, is_last: Bool) {
  loop {
    has_line = @lines.next_from_buffer(edit bytes, is_last) catch _ {
      @refuse_line(:too_long)
      continue
    }

    if not has_line { break }
    @handle_line(input.parse(@lines.line())) catch problem { @refuse_line(problem) }
  }

  if is_last { @stop_reading() }
}

fn Worker.stop_reading(edit self) {
  @is_reading = false
  @pool.close()
}

fn Worker.handle_line(edit self, line: input.Line) {
  match line {
    :blank => {}
    :build(id, kind, group) => if not @pool.submit(id, kind, @now(), group) {
      fail Problem.id_in_use
    }
    :rush(id) => if not @pool.rush(id, @now()) { fail Problem.no_such_request }
    :cap(cap, reserve) => if not @pool.change_cap(cap, reserve) { fail Problem.large_reserve }
    :report => @pool.announce(:report(@pool.report(@now())))
    :drain => @pool.drain()
  }
}

fn Worker.refuse_line(edit self, problem: Problem) {
  @pool.announce(:invalid_line(InvalidLine { line: @lines.number, reason: problem.message }))
}
