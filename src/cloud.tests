// A model of a provider, which runs a pool through a whole day. It keeps its own books from the
// orders that it's given, and calls none of the program's billing.
import ./events { Event, Outcome }
import ./pool { Order, Pool, Settings }
import ./requests { Kind }

pub type Project = moon | kart | farm
pub type Minutes = Int where 0 <= it <= 90
pub data Arrival { gap: Minutes, project: Project, count: Burst }
pub type Burst = Int where 1 <= it <= 8

// How one order turns out. With `on_time`, it takes exactly what the pool first guessed.
pub type Fate = on_time | takes(Minutes) | fails_after(Minutes) | vanishes_after(Minutes)

data Running { order: Order, ends_at: Moment, fate: Fate }
data Rental { from: Moment, to: Moment? = none, holds: Set<Text> = Set() }

pub type Cloud {
  settings: Settings,
  fates: List<Fate>,  // one for each order, after which all are on time
  pub pool: Pool,
  pub now: Moment = Moment.epoch(),
  pub requests: Int = 0,
  pub answers: Map<Text, Outcome> = Map(),
  orders_given: Int = 0,
  running: List<Running> = [],
  rentals: Map<Text, Rental> = Map(),
}

pub fn Cloud.new(settings: Settings, fates: [Fate]) -> Cloud {
  Cloud { settings, fates, pool: Pool.new("m", settings) }
}

// Counts the periods one by one.
pub fn Cloud.periods_billed(self) -> Int {
  var periods = 0
  for _, rental in @rentals {
    var next_begins = rental.from
    while next_begins == rental.from or next_begins < (rental.to else @now) {
      periods += 1
      next_begins += @settings.terms.period
    }
  }

  periods
}

pub fn Cloud.is_within_cap(self) -> Bool {
  @periods_billed() * @settings.terms.price.units <= @settings.terms.cap.units
}

pub fn Cloud.machines_held(self) -> Int { @rentals.count((_, rental) => rental.to is none) }

pub fn Cloud.arrive(edit self, arrival: Arrival) {
  @run_until(@now + 1m * arrival.gap)
  for _ in 0..arrival.count {
    @requests += 1
    expect @pool.submit("r{@requests}", Kind { project: arrival.project.name, target: "pc" }, @now)
  }
}

// Runs until the time, or until the pool has drained.
pub fn Cloud.run_until(edit self, end: Moment) {
  loop {
    for order in @pool.decide(@now) { @begin(order) }
    for event in @pool.take_events() { @hear(event) }
    expect @pool.report(@now).cost.units == @periods_billed() * @settings.terms.price.units
    if @now >= end or @pool.is_drained() { return }

    @now = min(end, @pool.next_decision(@now) else end)
    for task in @running { @now = min(@now, task.ends_at) }
    while @running.find_where(task => task.ends_at <= @now) is some(index) {
      @finish(@running.remove(index))
    }
  }
}

fn Cloud.hear(edit self, event: Event) {
  :finished(answer) = event else return
  expect not @answers.has(answer.request)
  @answers[answer.request] = answer.outcome
}

fn Cloud.begin(edit self, order: Order) {
  // So a machine is never released during its start or a build, or given two builds.
  expect not @running.any(task => task.order.machine == order.machine)
  if order.action is :start {
    expect not @rentals.has(order.machine)
    @rentals[order.machine] = Rental { from: @now }
    expect @is_within_cap() and @machines_held() <= @settings.limits.max_machines
  }

  rental = @rentals[order.machine]
  expect rental.to is none
  guesses = @settings.guesses
  usual_time = match order.action {
    :start => guesses.startup
    :build(request) => if rental.holds.has(request.kind.project) {
      guesses.warm
    } else {
      guesses.cold
    }
    :release => @settings.policy.release_time
  }

  fate = @fates.get(@orders_given) else Fate.on_time
  @orders_given += 1
  time = match fate {
    :on_time => usual_time
    :takes(minutes) | :fails_after(minutes) | :vanishes_after(minutes) => 1m * minutes
  }

  @running.push(Running { order, ends_at: @now + time, fate })
}

fn Cloud.finish(edit self, task: Running) {
  machine = task.order.machine
  match (task.order.action, task.fate) {
    (:start, :on_time | :takes(_)) => @pool.start_ended(machine, :ready, @now)
    (:start, :fails_after(_)) => @pool.start_ended(machine, :failed, @now)
    (:start, :vanishes_after(_)) => {
      _ = @rentals.swap_remove(machine)
      @pool.start_ended(machine, :no_machine, @now)
    }
    (:build(request), :on_time | :takes(_)) => {
      @rentals[machine].holds.add(request.kind.project)
      @pool.build_ended(machine, :exited(0), @now)
    }
    (:build(_), :fails_after(_)) => @pool.build_ended(machine, :exited(1), @now)
    (:build(_), :vanishes_after(_)) => @pool.build_ended(machine, :interrupted, @now)
    (:release, :fails_after(_)) => @pool.release_ended(machine, false, @now)
    (:release, _) => {
      @rentals[machine].to = @now
      @pool.release_ended(machine, true, @now)
    }
  }
}
