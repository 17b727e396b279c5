// The worker's whole state, with no input or output. It's told what has happened, and `decide`
// says what to do next.
import ./billing { Terms }
import ./estimates { Estimates, Guesses }
import ./events { About, Building, Event, Finished, Queued, Ready, Released }
import ./fleet { Fleet, Limits }
import ./planner { Policy }
import ./requests { Kind, Request }

pub data Settings { terms: Terms, limits: Limits, guesses: Guesses, policy: Policy }

// Something for the provider to do to a machine.
pub data Order { machine: Text, action: Action }
pub type Action = start | build(Request) | release

pub type Pool {
  // Machines are named by this and a number.
  name: Text,
  policy: Policy,
  pub readonly fleet: Fleet,
  estimates: Estimates,
  pub readonly waiting: List<Request> = [],
  // The ids of the requests that are waiting or building.
  unanswered: Set<Text> = Set(),
  rentals: Int = 0,
  events: List<Event> = [],
}

pub fn Pool.new(name: Str, settings: Settings) -> Pool {
  Pool {
    name,
    policy: settings.policy,
    fleet: Fleet.new(settings.terms, settings.limits),
    estimates: Estimates.new(settings.guesses),
  }
}

// Returns the events since the last call.
pub fn Pool.take_events(edit self) -> List<Event> { replace(edit @events, []) }

// Returns false if a request with this id is still unanswered, since their answers would be
// confused.
pub fn Pool.submit(edit self, id: Str, kind: Kind, now: Moment) -> Bool {
  if not @unanswered.add(id) { return false }
  @waiting.push(Request { id, kind, queued_at: now })
  @events.push(:queued(Queued { request: id }))
  true
}

fn Pool.answer(edit self, take answer: Finished) {
  @unanswered.swap_remove(answer.request)
  @events.push(:finished(answer))
}

pub fn Pool.start_ended(edit self, machine: Str, now: Moment) {
  took = now - @fleet.machines[machine].rented_at
  @fleet.mark_ready(machine, now)
  @estimates.add_startup(took)
  @events.push(:ready(Ready { machine, took }))
}

pub fn Pool.build_ended(edit self, machine: Str, exit_code: Int, now: Moment) {
  build = @fleet.end_build(machine, exit_code == 0, now)
  took = now - build.began_at

  // A build that fails usually stops early, so it says little about the next one.
  if exit_code == 0 {
    @estimates.add_build(build.request.kind, build.is_warm, took)
  }

  outcome: events.Outcome = if exit_code == 0 { :succeeded } else { :failed }
  @answer(Finished { request: build.request.id, outcome, exit_code, took })
}

pub fn Pool.release_ended(edit self, machine: Str, now: Moment) {
  periods = @fleet.mark_released(machine, now)
  @events.push(:released(Released { machine, periods, cost: @fleet.terms.cost(periods) }))
}

// Returns what to do now. Call it after anything has happened, and again by `next_decision`.
pub fn Pool.decide(edit self, now: Moment) -> List<Order> {
  var orders = @serve_waiting(now)
  for machine in @fleet.machines.keys() {
    if @release_due(@fleet.machines[machine], now) is some(due) and due <= now {
      @fleet.retire(machine, now)
      @events.push(:releasing(About { machine }))
      orders.push(Order { machine, action: :release })
    }
  }

  orders
}

// When `decide` may have more to do, even if nothing happens.
pub fn Pool.next_decision(self, now: Moment) -> Moment? {
  @fleet.machines.filter_map((_, machine) => @release_due(machine, now)).min()
}

// An idle machine costs nothing more until its period ends, so it's kept for the next surge.
fn Pool.release_due(self, machine: fleet.Machine, now: Moment) -> Moment? {
  if machine.state is not :idle { return none }
  @fleet.terms.paid_until(machine.rented_at, now) - @policy.release_time
}

fn Pool.serve_waiting(edit self, now: Moment) -> List<Order> {
  var orders = List<Order>(), served = List<Int>()
  max_rentals = @fleet.limits.max_machines
  for step in planner.plan(@waiting, @fleet, @estimates, @policy, max_rentals, now) {
    match step {
      :rent(until) => orders.push(@rent(now, until))
      :assign(position, machine, until) => {
        orders.push(@begin_build(machine, @waiting[position], now, until))
        served.push(position)
      }
      :refuse(position) => {
        @answer(Finished { request: @waiting[position].id, outcome: :over_cap })
        served.push(position)
      }
    }
  }

  // The plan is in the queue's order, so going backward leaves the other positions as they were.
  for position in reverse served { _ = @waiting.remove(position) }
  orders
}

fn Pool.rent(edit self, now: Moment, until: Moment) -> Order {
  @rentals += 1
  machine = "{@name}-{@rentals}"
  if not @fleet.rent(machine, now, until) { panic("the plan keeps to the cap and the limits") }
  @events.push(:renting(About { machine }))
  Order { machine, action: :start }
}

fn Pool.begin_build(
  edit self,
  machine: Str,
  request: Request,
  now: Moment,
  until: Moment,
) -> Order {
  build = @fleet.assign(machine, request, now, until) else panic("the plan keeps to the cap")
  waited = now - request.queued_at
  @events.push(:building(Building { request: request.id, machine, warm: build.is_warm, waited }))
  Order { machine, action: :build(request) }
}
