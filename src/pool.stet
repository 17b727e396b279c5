// The worker's whole state, with no input or output. It's told what has happened, and `decide`
// says what to do next. lower_cap.stet has what it does once the cap has been lowered.
part lower_cap

import ./backoff { Backoff }
import ./billing { Cap, Terms }
import ./estimates { Estimates, Guesses }
import ./events {
  About, AboutRequest, Building, CapChanged, Event, Finished, Queued, Ready, Released, Report,
}
import ./fleet { Fleet, Limits, Progress }
import ./journal { Journal, answers_to }
import ./plan_rules { Outlook, is_in_order, on_their_way, position_of, rentals_in }
import ./planner { Lineups, Policy, Step }
import ./requests { ByGroup, Group, Kind, Queues, Request, count_waiting }

// A request that has lost this many machines may be what's killing them.
const max_machines_lost = 3

const release_retry_delay = 5s

// How long a command that's told to stop has to clean up, between SIGTERM and SIGKILL.
pub const grace = 10s

pub data Settings { terms: Terms, limits: Limits, guesses: Guesses, policy: Policy }

// Something for the provider to do to a machine. `precheck` checks one that has been given a build,
// which waits for the answer. After `stop_start`, the start's own result is still to come.
pub data Order { machine: Text, action: Action }
pub type Action = start | stop_start | precheck | build(Request) | release

// After `failed`, the machine may exist. After `no_machine`, it doesn't and isn't billed.
pub type StartResult = ready | failed | no_machine

pub type BuildResult =
  | exited(Int)
  | interrupted      // The machine was lost, or the link to it.
  | stopped          // by the operator
  | not_run          // The command couldn't be run, so it never reached the machine.
  | precheck_failed  // It found the machine gone, or was stopped, so the command wasn't tried.

pub type Stage =
  | open
  | closed  // No more requests are coming, so it drains once all have been answered.
  | draining

pub type Pool {
  // Machines are named by this and a number.
  name: Text,
  policy: Policy,
  pub readonly stage: Stage = :open,
  pub readonly fleet: Fleet,
  estimates: Estimates,
  pub readonly waiting: Queues = Queues { urgent: [], ordinary: [] },
  pub readonly journal: Journal = Journal.new(),
  lineups: ByGroup<Lineups> = ByGroup { urgent: Lineups.new(), ordinary: Lineups.new() },
  rentals: Int = 0,
  start_backoff: Backoff = Backoff {},
  build_backoff: Backoff = Backoff {},
  // From then on, a period isn't within the cap just because it was budgeted.
  is_cap_lowered: Bool = false,
  // When the starts were last judged, unless the cap has been lowered since.
  starts_judged_at: Moment? = none,
}
  claim if @stage is :draining { count_waiting(@waiting) == 0 }
  claim every method {
    if old @stage is :draining { @stage is :draining }
  }

  // Nothing but news of its build's end takes a machine from that build.
  claim every pub method except [build_ended, rush, precheck_passed] {
    fleet.keeps_busy(old @fleet, @fleet)
  }

  // The pool never lets go of a machine by itself.
  claim every method except [start_ended, release_ended] { holds_all(old @fleet, @fleet) }

  // A request that's owed an answer is in just one place: in a queue or on a machine. One that
  // has been answered is in neither.
  claim every id: Text {
    times_waiting(@waiting, id) + @fleet.builds_of(id) == Int(@journal.unanswered.has(id))
  }

  // Each request waits with its own group, whose part of the cap it's planned with.
  claim are_all(@waiting.urgent, :urgent) and are_all(@waiting.ordinary, :ordinary)

  // Only a cap line changes the terms, or turns on what a lower cap does.
  claim every method except [change_cap] {
    @fleet.terms == old @fleet.terms and @is_cap_lowered == old @is_cap_lowered
  }

  claim every method except [submit] { @journal.accepted == old @journal.accepted }
  claim every method except [take_events] { @journal.taken == old @journal.taken }

spec fn holds_all(before: Fleet, after: Fleet) -> Bool {
  every name, _ in before.machines { after.machines.has(name) }
}

spec fn are_all(queue: [Request], group: Group) -> Bool {
  every request in queue { (request.urgent_since is none) == (group is :ordinary) }
}

spec fn times_in(queue: [Request], id: Str) -> Int { queue.count(request => request.id == id) }

spec fn times_waiting(waiting: Queues, id: Str) -> Int {
  times_in(waiting.urgent, id) + times_in(waiting.ordinary, id)
}

pub fn Pool.new(name: Str, settings: Settings) -> Pool {
  Pool {
    name,
    policy: settings.policy,
    fleet: Fleet.new(settings.terms, settings.limits),
    estimates: Estimates.new(settings.guesses),
  }
}

pub fn Pool.announce(edit self, take event: Event) {
  proved require event is not :finished(_)

  @journal.announce(event)
}

pub fn Pool.report(self, now: Moment) -> Report {
  claim result.periods == @fleet.periods_begun(now)
  claim result.cost.units == result.periods * @fleet.terms.price.units
  claim result.cap == @fleet.terms.cap and result.reserve == @fleet.terms.reserve

  periods = @fleet.periods_begun(now)
  Report {
    waiting: count_waiting(@waiting),
    building: @fleet.machines.count((_, machine) => machine.state is :busy(_)),
    outcomes: @journal.tally.outcomes,
    builds: @journal.tally.builds,
    waits: @journal.tally.wait_times(),
    urgent_waits: @journal.tally.urgent_wait_times(),
    machines_held: @fleet.machines.size,
    machines: @journal.tally.machines,
    periods,
    cost: @fleet.terms.cost(periods),
    cap: @fleet.terms.cap,
    reserve: @fleet.terms.reserve,
  }
}

// Returns the events since the last call.
pub fn Pool.take_events(edit self) -> List<Event> {
  claim @journal.taken == old @journal.taken + result and @journal.events.is_empty()

  @journal.take_events()
}

// Returns false if a request with this id is still unanswered, since their answers would be
// confused.
pub fn Pool.submit(edit self, id: Str, kind: Kind, now: Moment, group: Group = :ordinary) -> Bool {
  claim result == (times_waiting(old @waiting, id) == 0 and (old @fleet).builds_of(id) == 0)
  claim @journal.accepted == old @journal.accepted + if result { [id] } else { [] }

  if not @journal.accept(id) { return false }
  if @stage is :draining {
    @journal.answer(Finished { request: id, outcome: :canceled })
  } else {
    urgent_since = if group is :urgent { now } else { none }
    @waiting.of(group).push(Request { id, kind, queued_at: now, urgent_since })
    @lineups.of(group).add_newcomer()
    @journal.announce(:queued(Queued { request: id, urgent: urgent_since.map(_ => true) }))
  }

  true
}

// Makes a request urgent, if it isn't already. Returns false if no unfinished request has this id.
pub fn Pool.rush(edit self, id: Str, now: Moment) -> Bool {
  claim result == (times_waiting(old @waiting, id) + (old @fleet).builds_of(id) > 0)
  claim fleet.keeps_builds(old @fleet, @fleet) and @journal.unanswered == old @journal.unanswered

  if not @journal.unanswered.has(id) { return false }
  if @waiting.ordinary.find_where(request => request.id == id) is some(position) {
    request = @waiting.ordinary.remove(position)
    @lineups.ordinary.leave(id, behind: @waiting.ordinary.size - position)
    @waiting.urgent.push(Request { ..request, urgent_since: now, is_requeued: false })
    @lineups.urgent.add_newcomer()
  } else if not @fleet.rush(id, now) {
    return true
  }

  @journal.announce(:rushed(AboutRequest { request: id }))
  true
}

// Replaces the cap, and the reserve if one is given. Returns false if the reserve would be larger.
pub fn Pool.change_cap(edit self, cap: Cap, new_reserve: Cap?) -> Bool {
  spec was = old @fleet.terms
  spec kept = new_reserve else was.reserve
  claim result == (kept <= cap)
  claim if result {
    @fleet.terms == Terms { ..was, cap, reserve: kept }
      and @journal.events == old @journal.events + [:cap_changed(CapChanged { cap, reserve: kept })]
      and @is_cap_lowered == (old @is_cap_lowered or @fleet.terms.is_lower_than(was))
  } else {
    identical(self, old self)
  }

  reserve = new_reserve else @fleet.terms.reserve
  if reserve > cap { return false }
  earlier = @fleet.terms
  @fleet.change_cap(cap, reserve)
  if @fleet.terms.is_lower_than(earlier) {
    @is_cap_lowered = true
    @starts_judged_at = none
  }

  @journal.announce(:cap_changed(CapChanged { cap, reserve }))
  true
}

pub fn Pool.close(edit self) {
  if @stage is :open { @stage = :closed }
}

// Cancels the requests that are waiting. From now on nothing is rented, and each machine is
// released as soon as it's idle: a busy one after its build, and a starting one after its start.
pub fn Pool.drain(edit self) {
  if @stage is :draining { return }
  @journal.announce(:draining)
  canceled = replace(edit @waiting.urgent, []) + replace(edit @waiting.ordinary, [])
  for at, request in canceled {
    invariant @journal.accepted == old @journal.accepted and @journal.taken == old @journal.taken
    invariant every id: Text {
      times_in(canceled[at..], id) + @fleet.builds_of(id) == Int(@journal.unanswered.has(id))
    }

    @journal.answer(Finished { request: request.id, outcome: :canceled })
  }

  @stage = :draining
}

pub fn Pool.is_drained(self) -> Bool {
  claim if result { @fleet.machines.is_empty() and count_waiting(@waiting) == 0 }

  // By then, each request has had exactly one answer.
  claim if result {
    every id: Text {
      answers_to(id, @journal.taken + @journal.events) == @journal.accepted.count_of(id)
    }
  }

  @stage is :draining and @fleet.machines.is_empty()
}

// Takes over a machine that an earlier run left behind. Nothing is known of its state, so it's
// released. That run never reported its cost, so this one does.
pub fn Pool.adopt(edit self, machine: Str, rented_at: Moment?, now: Moment) {
  @fleet.adopt(machine, rented_at, now)
  @journal.announce(:left_over(About { machine }))
}

// However a machine's work ends, the cap keeps no money aside for it but what its release needs.
spec fn Pool.only_budgets_release(self, machine: Str, now: Moment) -> Bool {
  held = @fleet.machines.get(machine) else return true
  held.budgeted_until <= now + @policy.release_time
}

pub fn Pool.start_ended(edit self, machine: Str, ending: StartResult, now: Moment) {
  require @fleet.machines.get(machine)?.state is some(:starting | :stopping)
  claim @only_budgets_release(machine, now)

  // A machine that was never made leaves the bill, whether or not its start was stopped.
  claim @fleet.machines.has(machine) == (ending is not :no_machine)
  claim @fleet.leases == old @fleet.leases

  // A start that was stopped may be half done even if it's ready, and says nothing of the next one.
  is_stopped = @fleet.machines[machine].state is :stopping
  took = now - @fleet.machines[machine].rented_at
  match ending {
    :ready if not is_stopped => @fleet.mark_ready(machine, now, @policy.release_time)
    :ready | :failed => @fleet.mark_failed(machine, now, @policy.release_time)
    :no_machine => @fleet.cancel_rental(machine)
  }

  if ending is :ready and not is_stopped {
    @estimates.add_startup(took)
    @start_backoff = Backoff {}
    @journal.announce(:ready(Ready { machine, took }))
  } else {
    if not is_stopped { @start_backoff.add_failure(now) }
    @journal.announce(:start_failed(About { machine }))
  }
}

// Returns the order for a build that was waiting for its precheck, which isn't part of its time.
pub fn Pool.precheck_passed(edit self, machine: Str, now: Moment) -> Order {
  require @fleet.machines.get(machine)?.state is some(:busy(_))
  claim fleet.only_retimes(machine, old @fleet, @fleet) and result.action is :build(_)

  Order { machine, action: :build(@fleet.time_build_from(machine, now)) }
}

// A build's command is running, so the provider is there again.
pub fn Pool.build_launched(edit self) { @build_backoff = Backoff {} }

pub fn Pool.build_ended(edit self, machine: Str, ending: BuildResult, now: Moment) {
  require @fleet.machines.get(machine)?.state is some(:busy(_))
  claim @only_budgets_release(machine, if ending is :not_run { @resumes_at(now) } else { now })

  // A command that never ran costs neither its machine, with its assets, nor its request.
  claim if ending is :not_run {
    @fleet.machines.get(machine)?.state == :idle(now)
      and @fleet.machines.get(machine)?.projects == (old @fleet).machines.get(machine)?.projects
      and (@stage is :draining or @journal.unanswered == old @journal.unanswered)
  }

  // A machine whose build ran into a period that wasn't budgeted is due for release at once, if
  // this run's spending is past the cap. After any other build that exited, its time is still used.
  claim if ending is not :not_run {
    is_kept = ending is :exited(_) and not (old @fleet).has_overrun_cap(machine, now)
    @fleet.machines.get(machine)?.state == if is_kept { :idle(now) } else { :retired(now) }
  }

  match ending {
    :exited(exit_code) => @finish(machine, exit_code, now)
    :interrupted => @give_up_lost_machine(machine, :partial, now)
    :precheck_failed => @give_up_lost_machine(machine, :not_run, now)
    :not_run => @postpone_unrun_build(machine, now)
    :stopped => {
      build = @fleet.end_build(machine, :partial, now, now + @policy.release_time)
      @fleet.retire(machine, now)
      @journal.answer(Finished { request: build.request.id, outcome: :canceled })
    }
  }
}

fn Pool.finish(edit self, machine: Str, exit_code: Int, now: Moment) {
  // Past the cap, the period that one build ran into mustn't be paid time for the next to overrun.
  is_spent = @fleet.has_overrun_cap(machine, now)
  progress: Progress = if exit_code == 0 { :succeeded } else { :partial }
  build = @fleet.end_build(machine, progress, now, now + @policy.release_time)
  if is_spent { @fleet.retire(machine, now) }

  // A build that fails usually stops early, so it says little about the next one.
  took = now - build.began_at
  if exit_code == 0 {
    @estimates.add_build(build.request.kind, build.is_warm, took)
  }

  outcome: events.Outcome = if exit_code == 0 { :succeeded } else { :failed }
  @journal.answer(Finished { request: build.request.id, outcome, exit_code, took })
}

// A lost machine is still released, in case the provider is billing for it.
pub fn Pool.machine_lost(edit self, machine: Str, now: Moment) {
  require @fleet.machines.get(machine)?.state is some(:idle(_))

  @fleet.retire(machine, now)
  @journal.announce(:machine_lost(About { machine }))
}

// Gives up a machine that was lost during a build. Its request has had its turn already, so it goes
// to the front of its group.
fn Pool.give_up_lost_machine(edit self, machine: Str, progress: Progress, now: Moment) {
  var request = @fleet.end_build(machine, progress, now, now + @policy.release_time).request
  @fleet.retire(machine, now)
  @journal.announce(:machine_lost(About { machine }))
  if @stage is :draining {
    return @journal.answer(Finished { request: request.id, outcome: :canceled })
  }

  // A request can't have killed a machine that it never ran on.
  if progress is not :not_run {
    request.machines_lost += 1
    request.lost_at = now
    if request.machines_lost >= max_machines_lost {
      return @journal.answer(Finished { request: request.id, outcome: :lost })
    }
  }

  @waiting.of(request.group()).insert(0, Request { ..request, queued_at: now, is_requeued: true })
  @journal.announce(:requeued(AboutRequest { request: request.id }))
}

// Takes back a build that couldn't be run. Its machine stays through the pause, as far as the time
// that was budgeted for the build allows.
fn Pool.postpone_unrun_build(edit self, machine: Str, now: Moment) {
  @build_backoff.add_failure(now)
  build = @fleet.end_build(machine, :not_run, now, @resumes_at(now) + @policy.release_time)
  request = build.request
  if @stage is :draining {
    return @journal.answer(Finished { request: request.id, outcome: :canceled })
  }

  @lineups.of(request.group()).put_back(machine, request.kind)

  // Builds that fail together keep their order.
  edit queue = @waiting.of(request.group())
  front = queue.find_where(other => not other.is_requeued or other.queued_at < build.began_at)
  queue.insert(front else queue.size, Request { ..request, queued_at: now, is_requeued: true })

  @journal.announce(:requeued(AboutRequest { request: request.id }))
}

// When builds may begin, and machines be rented.
fn Pool.resumes_at(self, now: Moment) -> Moment { @build_backoff.pause_end(now) else now }

pub fn Pool.release_ended(edit self, machine: Str, is_released: Bool, now: Moment) {
  require @fleet.machines.get(machine)?.state is some(:releasing)

  if is_released {
    periods = @fleet.mark_released(machine, now)
    @journal.announce(:released(Released { machine, periods, cost: @fleet.terms.cost(periods) }))
  } else {
    @fleet.retry_release(machine, now + release_retry_delay)
    @journal.announce(:release_failed(About { machine }))
  }
}

// Returns what to do now. Call it after anything has happened, and again by `next_decision`.
pub fn Pool.decide(edit self, now: Moment) -> List<Order> {
  // No machine is released during a build or a start, even one that's told to stop.
  claim keeps_at_work(old @fleet, @fleet) and releases_match(result, @fleet)

  // A drain rents nothing, begins no build and leaves no machine idle.
  claim if old @stage is :draining { result.all(order => order.action is :stop_start | :release) }
  claim if @stage is :draining {
    every _, machine in @fleet.machines { machine.state is not :idle(_) }
  }

  // The plan is made with the money that the stops leave.
  claim before Pool.serve_and_release(_, time) { Pool.stop_starts(_, time) returned _ }

  stops = @stop_starts(now).map(machine => Order { machine, action: :stop_start })
  stops + @serve_and_release(now)
}

fn Pool.serve_and_release(edit self, now: Moment) -> List<Order> {
  claim result.all(order => order.action is not :stop_start)
  claim keeps_work(old @fleet, @fleet) and releases_match(result, @fleet)

  // A machine that's on its way stands for one waiting request, and only the rest can rent one.
  claim result.count(order => order.action is :start)
    <= max(count_waiting(old @waiting) - on_their_way(old @fleet, old @estimates, now), 0)

  @give_back_uncovered(now)
  orders = @serve_waiting(now)
  if @stage is :closed and @journal.unanswered.is_empty() { @drain() }
  orders + @release_all_due(now)
}

// Each machine that was in a start or a build still is.
spec fn keeps_at_work(before: Fleet, after: Fleet) -> Bool {
  every name, machine in before.machines {
    if machine.state is :starting | :stopping | :busy(_) {
      after.machines.get(name)?.state is some(:starting | :stopping | :busy(_))
    }
  }
}

// Each machine whose start or build hadn't ended is as it was.
spec fn keeps_work(before: Fleet, after: Fleet) -> Bool {
  every name, machine in before.machines {
    if machine.state is :starting | :stopping | :busy(_) { after.machines.get(name) == machine }
  }
}

spec fn releases_match(orders: [Order], machines: Fleet) -> Bool {
  every order in orders {
    if order.action is :release { machines.machines.get(order.machine)?.state == :releasing }
  }
}

spec fn Pool.outlook(self, now: Moment) -> Outlook {
  Outlook { fleet: @fleet, estimates: @estimates, policy: @policy, now }
}

fn Pool.release_all_due(edit self, now: Moment) -> List<Order> {
  claim keeps_work(old @fleet, @fleet) and releases_match(result, @fleet) and @stage == old @stage
  claim result.all(order => order.action is :release)
  claim if @stage is :draining {
    every _, machine in @fleet.machines { machine.state is not :idle(_) }
  }

  var orders = List<Order>()
  names = @fleet.machines.keys()
  for at, machine in names {
    invariant if @stage is :draining {
      every name, held in @fleet.machines { held.state is not :idle(_) or names[at..].has(name) }
    }

    if @release_due(@fleet.machines[machine], now) is some(due) and due <= now {
      orders.push(@release(machine, now))
    }
  }

  orders
}

// When `decide` may have more to do, even if nothing happens.
pub fn Pool.next_decision(self, now: Moment) -> Moment? {
  var times = @fleet.machines.filter_map((_, machine) => @release_due(machine, now))
  if @start_backoff.pause_end(now) is some(end) { times.push(end) }
  if @build_backoff.pause_end(now) is some(end) { times.push(end) }
  if @next_look_at_starts(now) is some(time) { times.push(time) }
  times.min()
}

fn Pool.release_due(self, machine: fleet.Machine, now: Moment) -> Moment? {
  match machine.state {
    :idle(_) if @stage is :draining => now
    // An idle machine costs nothing more until its period ends, so it's kept for the next surge.
    // That's the period in which it fell idle, or a worker that woke late would keep it for
    // another. It's only budgeted for longer while a build waits to be tried on it again.
    :idle(since) => {
      paid_until = @fleet.terms.paid_until(machine.rented_at, since)
      max(paid_until, machine.budgeted_until) - @policy.release_time
    }
    :retired(release_at) => release_at
    :starting | :stopping | :busy(_) | :releasing => none
  }
}

fn Pool.release(edit self, machine: Str, now: Moment) -> Order {
  if @fleet.machines[machine].state is :idle(_) { @fleet.retire(machine, now) }
  @fleet.mark_releasing(machine)
  @journal.announce(:releasing(About { machine }))
  Order { machine, action: :release }
}

fn Pool.serve_waiting(edit self, now: Moment) -> List<Order> {
  // A plan takes budgeted periods to be paid for, so it's never shown one that a lower cap leaves
  // out.
  proved require not @is_cap_lowered
    or now < @resumes_at(now)
    or @covers_idle_machines(:ordinary, now)
  claim keeps_work(old @fleet, @fleet)
    and result.all(order => order.action is not :stop_start | :release)
  claim result.count(order => order.action is :start)
    <= max(count_waiting(old @waiting) - on_their_way(old @fleet, old @estimates, now), 0)

  // Nothing is rented or built but by the steps that the plan has for each group.
  claim never uses Fleet.rent except [Pool.take_steps]
  claim never uses Fleet.assign except [Pool.take_steps]
  claim before Pool.take_steps(_, group, steps, _) {
    any planner.plan returned planned { steps == planned.of(group) }
  }

  // Nothing begins during the pause after a build that couldn't be run.
  claim if now < (old self).resumes_at(now) { result.is_empty() }

  // With nobody waiting, as in a drain, nothing is rented or built.
  claim if count_waiting(old @waiting) == 0 { result.is_empty() and count_waiting(@waiting) == 0 }

  if count_waiting(@waiting) == 0 or now < @resumes_at(now) { return [] }
  starting = @fleet.machines.count((_, machine) => machine.state is :starting)
  max_rentals = @start_backoff.max_rentals(starting, now) else @fleet.limits.max_machines
  steps = planner.plan(@waiting, @fleet, @estimates, @policy, max_rentals, now, edit @lineups)
  orders = @take_steps(:urgent, steps.urgent, now)
  orders + @take_steps(:ordinary, steps.ordinary, now)
}

fn Pool.take_steps(edit self, group: Group, steps: [Step], now: Moment) -> List<Order> {
  proved require is_in_order(steps, @waiting.of(group).size)
  claim keeps_work(old @fleet, @fleet)
    and result.all(order => order.action is not :stop_start | :release)
  claim result.count(order => order.action is :start) == rentals_in(steps)
  claim if group is :urgent { @waiting.ordinary == old @waiting.ordinary }

  // Each machine is rented for the kind of request, and budgeted for the time, that the plan says.
  claim before Fleet.rent(_, _, _, until, rented_for, rented_by) {
    rented_by == group and rented_for is some(kind) and steps.has(:rent(kind, until))
  }

  claim before Fleet.assign(_, machine, request, _, until) {
    any position, queued in (old @waiting).of(group) {
      queued == request and steps.has(:assign(position, machine, until))
    }
  }

  var orders = List<Order>(), served = List<Int>()
  spec queue = @waiting.of(group)
  spec var next = 0  // The queue from here on hasn't been served.
  for at, step in steps {
    invariant keeps_work(old @fleet, @fleet)
      and orders.all(order => order.action is not :stop_start | :release)
    invariant @journal.accepted == old @journal.accepted and @journal.taken == old @journal.taken
    invariant orders.count(order => order.action is :start) == rentals_in(steps[..at])
    invariant 0 <= next <= queue.size and are_rising(served, next)
    invariant every later in at..steps.size { (position_of(steps[later]) else next) >= next }
    invariant every id: Text {
      times_waiting(@waiting, id) - times_at(queue, served, id) + @fleet.builds_of(id)
        == Int(@journal.unanswered.has(id))
    }

    match step {
      :rent(kind, until) => {
        @rentals += 1
        machine: Text = "{@name}-{@rentals}"
        for each in Group.all { @lineups.of(each).name_rental(machine) }
        orders.push(rent(edit @fleet, edit @journal, machine, kind, group, now, until))
      }
      :assign(position, machine, until) => {
        request = @waiting.of(group)[position]
        orders.push(begin_build(edit @fleet, edit @journal, machine, request, now, until))
        served.push(position)
      }
      :refuse(position) => {
        proof is_still_waiting(queue, served, position)
        @journal.answer(Finished { request: @waiting.of(group)[position].id, outcome: :over_cap })
        served.push(position)
      }
    }

    spec next = (position_of(step) else (next - 1)) + 1
  }

  remove_served(edit @waiting.of(group), served)
  orders
}

spec fn are_rising(positions: [Int], end: Int) -> Bool {
  every at, position in positions {
    0 <= position < end and every earlier in 0..at { positions[earlier] < position }
  }
}

spec fn times_at(queue: [Request], positions: [Int], id: Str) -> Int {
  positions.count(position => queue.get(position)?.id == id)
}

proof fn served_before(queue: [Request], served: [Int], end: Int, id: Str) {
  require 0 <= end <= queue.size and are_rising(served, end)
  decreases served.size
  claim times_at(queue, served, id) <= times_in(queue[..end], id)

  if served.last() is some(last) { served_before(queue, served[..served.size - 1], last, id) }
}

proof fn is_still_waiting(queue: [Request], served: [Int], position: Int) {
  require 0 <= position < queue.size and are_rising(served, position)
  claim times_at(queue, served, queue[position].id) < times_in(queue, queue[position].id)

  served_before(queue, served, position, queue[position].id)
}

fn remove_served(edit queue: List<Request>, served: [Int]) {
  proved require are_rising(served, queue.size)
  claim every group: Group {
    if are_all(old queue, group) { are_all(queue, group) }
  }

  claim every id: Text {
    times_in(queue, id) == times_in(old queue, id) - times_at(old queue, served, id)
  }

  // Going backward leaves the other positions as they were.
  for at, position in reverse served {
    invariant every earlier in 0..at { queue.get(served[earlier]) == (old queue)[served[earlier]] }
    invariant every id: Text {
      times_in(queue, id) == times_in(old queue, id) - times_at(old queue, served[at..], id)
    }

    _ = queue.remove(position)
  }
}

// This and begin_build take parts of the pool, since its queue is out of date until the plan's end.
fn rent(
  edit machines: Fleet,
  edit log: Journal,
  machine: Str,
  kind: Kind,
  group: Group,
  now: Moment,
  until: Moment,
) -> Order {
  claim identical(log.unanswered, old log.unanswered)
  claim every id: Text { machines.builds_of(id) == (old machines).builds_of(id) }

  if not machines.rent(machine, now, until, kind, group) {
    panic("the plan keeps to the cap and the limits")
  }

  log.announce(:renting(About { machine }))
  Order { machine, action: :start }
}

fn begin_build(
  edit machines: Fleet,
  edit log: Journal,
  machine: Str,
  request: Request,
  now: Moment,
  until: Moment,
) -> Order {
  claim identical(log.unanswered, old log.unanswered)
  claim every id: Text {
    machines.builds_of(id) == (old machines).builds_of(id) + Int(id == request.id)
  }

  build = machines.assign(machine, request, now, until) else panic("the plan keeps to the cap")
  waited = now - request.queued_at
  log.announce(:building(Building {
    request: request.id,
    machine,
    warm: build.is_warm,
    waited,
    group: request.group(),
  }))

  needs_precheck = machines.machines[machine].needs_precheck(request)
  Order { machine, action: if needs_precheck { :precheck } else { :build(request) } }
}
