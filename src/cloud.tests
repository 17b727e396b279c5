// A model of a provider, which runs a pool through a whole day. It keeps its own books from the
// orders that it's given, calls none of the program's billing, and checks each event against them.
import ./billing { Cap, Terms }
import ./estimates { BuildTimes }
import ./events { Event, Outcome }
import ./pool { Order, Pool, Settings }
import ./requests { Group, Kind, Request }

pub type Project = moon | kart | farm
pub type Minutes = Int where 0 <= it <= 90

// How many times quicker a target's builds are than the pool first guessed.
pub table Target | speed: Int {
  pc             | 1
  server         | 5
}

pub data Arrival {
  gap: Minutes,
  project: Project,
  count: Burst,
  target: Target = :pc,
  group: Group = :ordinary,
  loses_idle_machine: Bool = false,  // just before these requests come
  rushes: u8? = none,                // which of the unanswered requests is rushed just after
}

pub type Burst = Int where 1 <= it <= 8

// How one order turns out. With `on_time`, it takes what the pool first guessed, or less for a
// quick target.
pub type Fate = on_time | takes(Minutes) | fails_after(Minutes) | vanishes_after(Minutes) | not_run

// A build is running from when its machine's precheck begins.
data Running { order: Order, ends_at: Moment, fate: Fate, is_in_precheck: Bool = false }

data Rental {
  from: Moment,
  to: Moment? = none,
  built: List<Text> = [],      // the project of each build that succeeded, oldest first
  idle_since: Moment? = none,  // none unless it could take a build
  late_overruns: Int = 0,      // its builds that ended in an unbudgeted period, past the cap
  ready_at: Moment? = none,
  outage: Int? = none,  // the one in which it vanished
}

// `due` is the answer that its builds have earned, if any.
data Job {
  queued_at: Moment,
  group: Group,
  losses: Int = 0,
  lost_at: Moment? = none,
  outages: Set<Int> = Set(),  // those that have cost it a try
  due: Outcome? = none,
}

pub type Cloud {
  settings: Settings,
  fates: List<Fate>,  // one for each order, after which all are on time
  // Whether all the work goes as the pool estimates. Some checks only hold if it does.
  is_predictable: Bool,
  pub pool: Pool,
  pub now: Moment = Moment.epoch(),
  pub requests: Int = 0,
  pub answers: Map<Text, Outcome> = Map(),
  pub cold_builds: List<Text> = [],  // the id of each request that began cold
  // How long some kinds really take, whatever the guesses and the target.
  pub build_times: Map<Kind, BuildTimes> = Map(),
  pub start_times: List<Duration> = [],  // how long the next starts really take
  pub orders: List<Text> = [],           // each with its time
  // How many orders had been given when a build first overran with the spending past the cap.
  pub orders_by_overrun: Int? = none,
  pub finished_at: Map<Text, Moment> = Map(),
  pub stopped_at: Map<Text, Moment> = Map(),  // for each machine whose start was stopped
  running: List<Running> = [],
  rentals: Map<Text, Rental> = Map(),
  unanswered: Map<Text, Job> = Map(),
  outages: Int = 0,
  is_draining: Bool = false,
  is_cap_lowered: Bool = false,
  // The pause after a build that wasn't run.
  next_pause: Duration = 1s,
  paused_until: Moment = Moment.epoch(),
}

pub fn Cloud.new(settings: Settings, fates: [Fate] = []) -> Cloud {
  Cloud { settings, fates, is_predictable: fates.is_empty(), pool: Pool.new("m", settings) }
}

// For a test that upsets the estimates itself, by slow starts, slow builds or an outage.
pub fn Cloud.unpredictable(settings: Settings, fates: [Fate] = []) -> Cloud {
  Cloud { ..Cloud.new(settings, fates), is_predictable: false }
}

// Counts the periods one by one.
fn Cloud.periods_until(self, rental: Rental, end: Moment) -> Int {
  var periods = 0, next_begins = rental.from
  while next_begins == rental.from or next_begins < end {
    periods += 1
    next_begins += @settings.terms.period
  }

  periods
}

pub fn Cloud.periods_billed(self) -> Int {
  var periods = 0
  for _, rental in @rentals { periods += @periods_until(rental, rental.to else @now) }
  periods
}

// The run began at the epoch, and only the periods since then count toward its cap.
pub fn Cloud.periods_in_run(self) -> Int {
  earlier = @rentals.values().filter(rental => rental.from < Moment.epoch())
  @periods_billed() - earlier.sum(rental => @periods_until(rental, Moment.epoch()))
}

pub fn Cloud.is_within_cap(self) -> Bool {
  @periods_in_run() * @settings.terms.price.units <= @settings.terms.cap.units
}

// The run's periods if each machine were released once its work is done.
fn Cloud.periods_after(self, work: [Running]) -> Int {
  var periods = @periods_in_run()
  for task in work {
    rental = @rentals[task.order.machine]
    release_time = if task.order.action is :release { 0s } else { @settings.policy.release_time }
    periods += @periods_until(rental, task.ends_at + release_time) - @periods_until(rental, @now)
  }

  periods
}

fn Cloud.leaves_reserve(self) -> Bool {
  @settings.terms.price * @periods_after(@running) + @settings.terms.reserve <= @settings.terms.cap
}

// The run's periods if the builds were left to finish, and every other machine were stopped and
// released now.
pub fn Cloud.unavoidable_periods(self) -> Int {
  var periods = @periods_after(@running.filter(task => task.order.action is not :start))
  for machine, rental in @rentals {
    task = @running.first_where(each => each.order.machine == machine)
    if rental.to is not none or task?.order.action is some(:build(_) | :release) { continue }
    stop_time = if task is none { 0s } else { @stop_time() }
    released_at = @now + stop_time + @settings.policy.release_time
    periods += @periods_until(rental, released_at) - @periods_until(rental, @now)
  }

  periods
}

// The starts that could be released in their period from now, but not stopped first.
pub fn Cloud.starts_too_late_to_stop(self) -> Int {
  released_at = @now + @settings.policy.release_time
  @running.count(task => {
    rental = @rentals[task.order.machine]
    task.order.action is :start
      and @periods_until(rental, released_at + @stop_time()) > @periods_until(rental, released_at)
  })
}

// Whether an order that takes this long buys a period, and not for an urgent request.
fn Cloud.is_ordinary_purchase(self, order: Order, time: Duration) -> Bool {
  rental = @rentals[order.machine]
  released_at = @now + @settings.policy.release_time
  match order.action {
    :start => @pool.fleet.machines[order.machine].rented_by is :ordinary
    :build(request) => {
      @unanswered[request.id].group is :ordinary
        and @periods_until(rental, released_at + time) > @periods_until(rental, released_at)
    }
    :stop_start | :precheck | :release => false
  }
}

pub fn Cloud.machines_held(self) -> Int { @rentals.count((_, rental) => rental.to is none) }

pub fn Cloud.machines_started(self) -> Int { @pool.report(@now).machines.starts }

// A machine holds a project's assets until it has filled its room with others.
fn Cloud.is_warm(self, machine: Str, project: Str) -> Bool {
  built = @rentals[machine].built
  last = built.find_last_where(each => each == project) else return false
  Set.of(built[last..]).size <= @settings.limits.projects_per_machine
}

fn Cloud.is_building(self, id: Str) -> Bool {
  @running.any(task => task.order.action is :build(request) and request.id == id)
}

fn Cloud.builds_running(self) -> Int { @running.count(task => task.order.action is :build(_)) }

// Adds a machine that an earlier run rented this long ago.
pub fn Cloud.leave_over(edit self, age: Duration) {
  machine = "old-{@rentals.size}"
  @rentals[machine] = Rental { from: @now - age }
  @pool.adopt(machine, @now - age, @now)
}

pub fn Cloud.arrive(edit self, arrival: Arrival) {
  @run_until(@now + 1m * arrival.gap)
  if arrival.loses_idle_machine { @lose_idle_machine() }
  kind = Kind { project: arrival.project.name, target: arrival.target.name }
  for _ in 0..arrival.count { @submit("r{@requests + 1}", kind, arrival.group) }
  if arrival.rushes is some(which) { @rush(@unanswered.keys()[which % @unanswered.size]) }
}

pub fn Cloud.rush(edit self, id: Str) {
  expect @pool.rush(id, @now)
  @unanswered[id].group = :urgent
}

pub fn Cloud.submit(edit self, id: Str, kind: Kind, group: Group = :ordinary) {
  @requests += 1
  @unanswered[id] = Job { queued_at: @now, group }
  expect @pool.submit(id, kind, @now, group)
}

fn Cloud.lose_idle_machine(edit self) {
  names = @rentals.keys()
  machine = names.first_where(name => @rentals[name].idle_since is not none) else return
  @rentals[machine].idle_since = none
  @pool.machine_lost(machine, @now)
}

// Every machine that's ready vanishes. The pool only hears of it as their builds end.
pub fn Cloud.have_outage(edit self) {
  @outages += 1
  for _, edit rental in @rentals {
    if rental.ready_at is not none and rental.outage is none { rental.outage = @outages }
  }

  for edit task in @running {
    if task.order.action is :build(_) { task.fate = :vanishes_after(0) }
  }
}

// For a request that a test has taken out of the pool's queue.
pub fn Cloud.expect_canceled(edit self, id: Str) { @unanswered[id].due = :canceled }

pub fn Cloud.change_cap(edit self, cap: Cap, new_reserve: Cap?) {
  terms = copy @settings.terms
  reserve = new_reserve else terms.reserve
  expect @pool.change_cap(cap, new_reserve) == (reserve <= cap)
  if reserve > cap { return }
  if cap < terms.cap or cap + terms.reserve < terms.cap + reserve { @is_cap_lowered = true }
  @settings.terms = Terms { ..terms, cap, reserve }
}

pub fn Cloud.drain(edit self) {
  @is_draining = true
  @pool.drain()
}

// Runs until the time, or until the pool has drained.
pub fn Cloud.run_until(edit self, end: Moment) {
  loop {
    orders = @pool.decide(@now)
    for order in orders { @begin(order) }

    // No start is stopped only to rent another machine, unless it was running late.
    if @is_predictable and orders.any(order => order.action is :stop_start) {
      expect orders.all(order => order.action is not :start)
    }

    for event in @pool.take_events() { @hear(event) }
    @check_report()
    if @now >= end or @pool.is_drained() { return }

    @now = min(end, @pool.next_decision(@now) else end)
    for task in @running { @now = min(@now, task.ends_at) }
    while @running.find_where(task => task.ends_at <= @now) is some(index) {
      @finish(@running.remove(index))
    }
  }
}

// Each start takes all the time that it's allowed to stop.
fn Cloud.stop_time(self) -> Duration {
  if @settings.terms.period < 1m { @settings.terms.period / 6 } else { 10s }
}

fn Cloud.stop_start(edit self, machine: Str) {
  // It isn't stopped while it could be left for longer at no cost.
  rental = @rentals[machine]
  released_at = @now + @stop_time() + @settings.policy.release_time
  expect @periods_until(rental, released_at + 1ms) > @periods_until(rental, @now)

  ends_at = @now + @stop_time()
  edit task = @running.first_where(each => each.order.machine == machine) else panic("it's idle")
  expect task.order.action is :start and @is_cap_lowered
  task.ends_at = ends_at
  task.fate = :fails_after(0)
  @orders.push("{@now} {machine} stop")
  @stopped_at[machine] = @now
}

fn Cloud.check_report(self) {
  report = @pool.report(@now)
  expect report.cap == @settings.terms.cap and report.reserve == @settings.terms.reserve
  expect report.cost.units == @periods_billed() * @settings.terms.price.units
  expect report.machines_held == @machines_held() and report.building == @builds_running()
  expect report.waiting == @unanswered.size - @builds_running()
}

fn Cloud.hear(edit self, event: Event) {
  match event {
    :building(build) => {
      task =
        @running.first_where(each => each.order.machine == build.machine) else panic("no order")
      :build(request) = task.order.action else panic("the order isn't a build")
      expect build.request == request.id
      expect build.warm == @is_warm(build.machine, request.kind.project)
      expect build.group == @unanswered[request.id].group
      expect build.waited == @now - @unanswered[request.id].queued_at
      if not build.warm { @cold_builds.push(request.id) }
    }
    :finished(answer) => {
      job = @unanswered.swap_remove(answer.request) else panic("it was answered before")
      expect not @is_building(answer.request)
      expect answer.outcome == (job.due else if @is_draining { :canceled } else { :over_cap })
      @answers[answer.request] = answer.outcome
      @finished_at[answer.request] = @now
    }
    :released(release) => {
      expect release.periods == @periods_until(@rentals[release.machine], @now)
      expect release.cost.units == release.periods * @settings.terms.price.units
    }
    else => {}
  }
}

fn Cloud.begin(edit self, order: Order) {
  // So a machine is never released during its start or a build, or given two builds.
  is_running = @running.any(task => task.order.machine == order.machine)
  expect is_running == (order.action is :stop_start)
  expect order.action is :stop_start | :release or @now >= @paused_until
  machine = order.machine
  match order.action {
    :start => @launch(order, @begin_start(machine))
    :stop_start => @stop_start(machine)
    :precheck => {
      :busy(build) = copy @pool.fleet.machines[machine].state else panic("it has no build")
      @begin_build(machine, build.request, has_precheck: true)
      @launch(Order { machine, action: :build(build.request) }, 0s, is_in_precheck: true)
    }
    :build(request) => {
      @begin_build(machine, request, has_precheck: false)
      @launch(order, @build_time(machine, request))
    }
    :release => @launch(order, @begin_release(machine))
  }
}

fn Cloud.launch(edit self, order: Order, usual_time: Duration, is_in_precheck: Bool = false) {
  is_gone = @rentals[order.machine].outage is not none and order.action is not :release
  fate = if is_gone { Fate.vanishes_after(0) } else { @fates.get(@orders.size) else Fate.on_time }
  what = if order.action is :build(request) { copy request.id } else { "{order.action}" }
  @orders.push("{@now} {order.machine} {what}")
  time = match fate {
    :on_time => usual_time
    :not_run => 0s
    :takes(minutes) | :fails_after(minutes) | :vanishes_after(minutes) => 1m * minutes
  }

  if order.action is :build(_) and fate is not :not_run and not is_in_precheck {
    @next_pause = 1s
    @paused_until = @now
    @pool.build_launched()
  }

  @running.push(Running { order, ends_at: @now + time, fate, is_in_precheck })
  if @is_predictable and @is_ordinary_purchase(order, time) { expect @leaves_reserve() }

  // However the cap has changed, a build only goes past it in time that's paid for.
  rental = @rentals[order.machine]
  is_paid = @periods_until(rental, @now + time) == @periods_until(rental, @now)
  if @is_predictable and order.action is :build(_) and not is_paid {
    expect @settings.terms.price * @periods_after(@running) <= @settings.terms.cap
  }
}

// This and `begin_release` check an order, and return how long it usually takes.
fn Cloud.begin_start(edit self, machine: Str) -> Duration {
  expect not @rentals.has(machine) and not @is_draining
  @rentals[machine] = Rental { from: @now }
  expect @is_within_cap() and @machines_held() <= @settings.limits.max_machines

  // If every start is on time, no more machines are on their way than requests are waiting.
  if @is_predictable {
    starting = @running.count(task => task.order.action is :start and task.fate is :on_time)
    expect starting < @unanswered.size - @builds_running()
  }

  @start_times.pop() else @settings.guesses.startup
}

fn Cloud.begin_build(edit self, machine: Str, request: Request, has_precheck: Bool) {
  expect @rentals[machine].idle_since.take() is not none and not @is_draining
  expect @unanswered[request.id].due is none and not @is_building(request.id)
  expect request.group() == @unanswered[request.id].group

  ready_at = @rentals[machine].ready_at else panic("it hasn't started")
  expect has_precheck == (@unanswered[request.id].lost_at is some(lost_at) and ready_at <= lost_at)
}

fn Cloud.build_time(self, machine: Str, request: Request) -> Duration {
  is_warm = @is_warm(machine, request.kind.project)
  if @build_times.get(request.kind) is some(times) {
    return if is_warm { times.warm } else { times.cold }
  }

  guesses = @settings.guesses
  target = Target.from_name(request.kind.target) else panic("nobody asked for this target")
  time = if is_warm { guesses.warm } else { guesses.cold }
  time / target.speed
}

fn Cloud.begin_release(edit self, machine: Str) -> Duration {
  since = @rentals[machine].idle_since.take()
  rental = @rentals[machine]
  expect rental.to is none

  // No machine sits idle into another period, unless it's waiting to try a build again.
  expect @periods_until(rental, since else @now) >= @periods_until(rental, @now)
  @settings.policy.release_time
}

fn Cloud.finish(edit self, task: Running) {
  machine = task.order.machine
  match (task.order.action, task.fate) {
    (:start, :on_time | :takes(_)) => {
      @rentals[machine].idle_since = @now
      @rentals[machine].ready_at = @now
      @pool.start_ended(machine, :ready, @now)
    }
    (:start, :fails_after(_)) => @pool.start_ended(machine, :failed, @now)
    (:start, :vanishes_after(_) | :not_run) => {
      _ = @rentals.swap_remove(machine)
      @pool.start_ended(machine, :no_machine, @now)
    }
    (:stop_start, _) => panic("a stop only changes how its start ends")
    (:precheck, _) => panic("a precheck runs as part of its build")
    (:build(request), :vanishes_after(_)) if task.is_in_precheck => {
      @unanswered[request.id].queued_at = @now
      @pool.build_ended(machine, :precheck_failed, @now)
    }
    (:build(request), _) if task.is_in_precheck => {
      order = @pool.precheck_passed(machine, @now)
      expect order.machine == machine and order.action is :build(same) and same.id == request.id
      @launch(order, @build_time(machine, request))
    }
    (:build(request), :on_time | :takes(_)) => {
      @rentals[machine].built.push(request.kind.project)
      @end_build(machine, request, 0)
    }
    (:build(request), :fails_after(_)) => @end_build(machine, request, 1)
    (:build(request), :vanishes_after(_)) => {
      edit job = @unanswered[request.id]
      job.queued_at = @now
      job.losses += 1
      job.lost_at = @now

      // One outage never costs a request two tries.
      if @rentals[machine].outage is some(outage) { expect job.outages.add(outage) }
      if job.losses == 3 and not @is_draining { job.due = :lost }
      @pool.build_ended(machine, :interrupted, @now)
    }
    (:build(request), :not_run) => {
      if @now >= @paused_until {
        @paused_until = @now + @next_pause
        @next_pause = min(@next_pause * 4, 5m)
      }

      @rentals[machine].idle_since = @paused_until
      @unanswered[request.id].queued_at = @now
      @pool.build_ended(machine, :not_run, @now)
    }
    (:release, :fails_after(_) | :not_run) => @pool.release_ended(machine, false, @now)
    (:release, _) => {
      @rentals[machine].to = @now
      @pool.release_ended(machine, true, @now)
    }
  }
}

fn Cloud.end_build(edit self, machine: Str, request: Request, exit_code: Int) {
  rental = @rentals[machine]
  budgeted = @periods_until(rental, @pool.fleet.machines[machine].budgeted_until)
  if @periods_until(rental, @now) > budgeted and not @is_within_cap() {
    @rentals[machine].late_overruns += 1
    expect @rentals[machine].late_overruns == 1
    @orders_by_overrun = @orders_by_overrun else @orders.size
  }

  @rentals[machine].idle_since = @now
  @unanswered[request.id].due = if exit_code == 0 { :succeeded } else { :failed }
  @pool.build_ended(machine, :exited(exit_code), @now)
}
