// The event loop. It waits for input, for the provider's commands and for the pool's deadlines at
// the same time.
import streams
import tasks
import ./events { Event, InvalidLine, Warning }
import ./input { Problem }
import ./output { Output }
import ./pool { Pool }
import ./provider { Provider }

pub data Settings { provider: provider.Settings, check_every: Duration }

type Worker {
  pool: Pool,
  provider: Provider,
  // The time is counted from here by the monotonic clock, so that setting the date doesn't change
  // a bill or an estimate.
  began_at: Moment,
  began_ticks: MonotonicTime,
  check_every: Duration,
  next_check: Moment,
  lines: streams.LineReader,
  is_reading: Bool = true,
  has_input_failed: Bool = false,
}

// Works until the pool has drained, and then closes the output. Returns false if the input couldn't
// be read to its end.
pub fn run(take machines: Pool, settings: Settings) -> Bool {
  began_at = Moment.from_ms(Clock.now().ms())
  var worker = Worker {
    pool: machines,
    provider: Provider.new(settings.provider),
    began_at,
    began_ticks: Clock.monotonic(),
    check_every: settings.check_every,
    next_check: began_at + settings.check_every,
    lines: streams.LineReader.new(input.max_line_bytes),
  }

  loop {
    now = worker.now()
    for order in worker.pool.decide(now) { worker.provider.begin(order) }
    worker.print_events(now)
    if worker.pool.is_drained() { break }
    if now >= worker.next_check { worker.check_machines(now) }

    // Waking for the checks also lets the plan take account of work that's running late.
    worker.wait(
      until: min(worker.next_check, worker.pool.next_decision(now) else worker.next_check)
    )
  }

  worker.provider.finish()
  now = worker.now()
  Output.add(Event.report(worker.pool.report(now)).line(now))
  Output.close()
  not worker.has_input_failed
}

fn Worker.print_events(edit self, now: Moment) {
  Output.add(@pool.take_events().map(event => event.line(now)).join(""))
}

fn Worker.now(self) -> Moment {
  @began_at + Duration.from_ms((Clock.monotonic() - @began_ticks).ms())
}

fn Worker.check_machines(edit self, now: Moment) {
  for name, machine in @pool.fleet.machines {
    if machine.state is :idle | :busy(_) { @provider.check(name) }
  }

  @next_check = now + @check_every
}

// Waits for something to happen, and tells the pool.
fn Worker.wait(edit self, until: Moment) {
  time_left = until - @now()
  is_reading = @is_reading
  is_draining = @pool.stage is :draining
  (_, received, _, _) = tasks.race(
    () => @provider.wait(),
    () => read_input(is_reading),
    () => tasks.sleep(time_left),
    () => if is_draining { _ = tasks.sleep(forever) } else { output.wait_until_lost() },
  )

  // Nobody would hear of any more builds, so stop paying for them.
  if Output.is_lost() { @pool.drain() }

  while @provider.next() is some(reply) { @handle_reply(reply) }
  match received {
    :ok(bytes) => @handle_input(bytes, is_last: false)
    :timed_out | :canceled => {}
    :closed => @handle_input([], is_last: true)
    :failed(_) | :malformed => {
      // An unfinished line may have been cut short, so it's left unread.
      @has_input_failed = true
      @stop_reading()
    }
  }
}

fn read_input(is_reading: Bool) -> Stdin.read {
  if is_reading { return Stdin.read(65536) }
  _ = tasks.sleep(forever)
  :canceled
}

fn Worker.handle_reply(edit self, reply: provider.Reply) {
  if reply.trouble is some(message) { @pool.announce(:warning(Warning { message })) }
  machine = reply.machine
  now = @now()
  match reply.answer {
    :started(result) => @pool.start_ended(machine, result, now)
    :built(result) => @pool.build_ended(machine, result, now)
    :checked(is_gone) => if is_gone { @handle_loss(machine, now) }
    :released(is_released) => @pool.release_ended(machine, is_released, now)
  }
}

fn Worker.handle_loss(edit self, machine: Str, now: Moment) {
  match @pool.fleet.machines.get(machine)?.state {
    some(:idle) => @pool.machine_lost(machine, now)
    // The request is only tried again once this command has ended, so it never runs twice at once.
    some(:busy(_)) => @provider.interrupt(machine)
    // It was retired while the check ran.
    some(:starting | :retired(_) | :releasing) | none => {}
  }
}

fn Worker.handle_input(edit self, take bytes: List<u8>, is_last: Bool) {
  loop {
    has_line = @lines.next_from_buffer(edit bytes, is_last) catch _ {
      @refuse_line(:too_long)
      continue
    }

    if not has_line { break }
    @handle_line(input.parse(@lines.line())) catch problem { @refuse_line(problem) }
  }

  if is_last { @stop_reading() }
}

fn Worker.stop_reading(edit self) {
  @is_reading = false
  @pool.close()
}

fn Worker.handle_line(edit self, line: input.Line) {
  match line {
    :blank => {}
    :build(id, kind) => if not @pool.submit(id, kind, @now()) { fail Problem.id_in_use }
    :report => @pool.announce(:report(@pool.report(@now())))
    :drain => @pool.drain()
  }
}

fn Worker.refuse_line(edit self, problem: Problem) {
  @pool.announce(:invalid_line(InvalidLine { line: @lines.number, reason: problem.message }))
}
