// The terms that the planner's claims use. They're worked out from the fleet and the estimates, and
// share none of the planner's code.
import ./estimates { Estimates, expected_end }
import ./fleet { Fleet, Machine }
import ./planner { Policy, Step }
import ./requests { Group, Kind, Request }

// What's known when a plan is made.
pub spec data Outlook { fleet: Fleet, estimates: Estimates, policy: Policy, now: Moment }

// The request that a step takes out of the queue, if any.
pub spec fn position_of(step: Step) -> Int? {
  match step {
    :assign(position, _, _) | :refuse(position) => position
    :rent(_, _) => none
  }
}

// The steps take requests from before `end`, in the queue's order, so none is taken twice.
pub spec fn is_in_order(steps: [Step], end: Int) -> Bool {
  every at, step in steps {
    if position_of(step) is some(position) {
      0 <= position < end
        and every earlier in 0..at { (position_of(steps[earlier]) else -1) < position }
    }
  }
}

// When a machine's start or build is expected to end.
pub spec fn Outlook.free_at(self, machine: Machine) -> Moment {
  match machine.state {
    :starting => expected_end(machine.rented_at + @estimates.startup(), @now)
    :busy(build) => {
      expected_end(build.began_at + @estimates.build(build.request.kind).of(build.is_warm), @now)
    }
    :idle(_) | :stopping | :retired(_) | :releasing => @now
  }
}

// What a machine will cost if it's given no more work: what it has begun or budgeted, or else what
// it needs to end its work and be released.
pub spec fn Outlook.expected_periods(self, machine: Machine) -> Int {
  needed = @fleet.terms.periods(machine.rented_at, @free_at(machine) + @policy.release_time)
  max(machine.periods_committed(@fleet.terms, @now), needed)
}

// The bill, in periods, if nothing more is rented or built.
pub spec fn Outlook.expected_bill(self) -> Int {
  @fleet.settled + @fleet.machines.values().sum(machine => @expected_periods(machine))
}

// Whether it's starting, with no more of its period left than a stop and a release may need.
pub spec fn Outlook.is_at_last_call(self, machine: Machine) -> Bool {
  period = @fleet.terms.period
  left = @fleet.terms.paid_until(machine.rented_at, @now) - @now
  machine.state is :starting
    and left <= @policy.release_time + if period < 1m { period / 6 } else { 10s }
}

// The bill if each start that's at its last call begins its next period, and the others don't.
pub spec fn Outlook.bill_if_starts_go_on(self) -> Int {
  @fleet.settled + @fleet.machines.values().sum(machine => @periods_if_starts_go_on(machine))
}

pub spec fn Outlook.periods_if_starts_go_on(self, machine: Machine) -> Int {
  terms = @fleet.terms
  if machine.state is not :starting { return @expected_periods(machine) }
  if not @is_at_last_call(machine) { return terms.periods(machine.rented_at, @now) }
  next_period = terms.paid_until(machine.rented_at, @now) + 1ms
  max(@expected_periods(machine), terms.periods(machine.rented_at, next_period))
}

// What a step adds to the expected bill.
pub spec fn Outlook.added_periods(self, step: Step) -> Int {
  match step {
    :rent(_, until) => @fleet.terms.periods(@now, until)
    :assign(_, name, until) => {
      machine = @fleet.machines.get(name) else return 0
      max(@fleet.terms.periods(machine.rented_at, until) - @expected_periods(machine), 0)
    }
    :refuse(_) => 0
  }
}

pub spec fn Outlook.added_by(self, steps: [Step]) -> Int { steps.sum(step => @added_periods(step)) }

// How long a machine that's rented now is needed, to start, build a request cold and be released.
pub spec fn Outlook.rental_end(self, kind: Kind) -> Moment {
  @now + @estimates.startup() + @estimates.build(kind).cold + @policy.release_time
}

// Whether a step budgets for all that a request needs.
pub spec fn Outlook.budgets_for(self, step: Step, request: Request) -> Bool {
  match step {
    :rent(kind, until) => kind == request.kind and until == @rental_end(kind)
    :assign(_, name, until) => {
      machine = @fleet.machines.get(name) else return false
      build_time = @estimates.build(request.kind).of(machine.projects.has(request.kind.project))
      machine.state is :idle(_) and until == @now + build_time + @policy.release_time
    }
    :refuse(_) => true
  }
}

// A rental only says which kind of request it's for.
pub spec fn Outlook.budgets_enough(self, step: Step, waiting: [Request]) -> Bool {
  any at, request in waiting {
    (position_of(step) else at) == at and @budgets_for(step, request)
  }
}

// A refusal is fair if its group's part of the cap has no room to rent a machine for its request.
pub spec fn Outlook.is_fair(self, step: Step, waiting: [Request], group: Group) -> Bool {
  :refuse(position) = step else return true
  request = waiting.get(position) else return false
  @expected_bill() + @fleet.terms.periods(@now, @rental_end(request.kind))
    > @fleet.max_periods(group)
}

// Whether the cap lets an idle machine build a request now: in time that's committed already, or
// else within its group's part of the cap.
pub spec fn Outlook.could_build(self, machine: Machine, request: Request, group: Group) -> Bool {
  build_time = @estimates.build(request.kind).of(machine.projects.has(request.kind.project))
  periods = @fleet.terms.periods(machine.rented_at, @now + build_time + @policy.release_time)
  periods <= machine.periods_committed(@fleet.terms, @now)
    or @expected_bill() - @expected_periods(machine) + periods <= @fleet.max_periods(group)
}

// A machine is on its way until its start has taken twice as long as expected. After that, a new
// one is expected sooner.
pub spec fn is_on_its_way(machine: Machine, times: Estimates, now: Moment) -> Bool {
  machine.state is :starting and 0s <= now - machine.rented_at <= times.startup() * 2
}

pub spec fn on_their_way(machines: Fleet, times: Estimates, now: Moment) -> Int {
  machines.machines.values().count(machine => is_on_its_way(machine, times, now))
}

pub spec fn Outlook.is_on_its_way_for(self, kind: Kind, group: Group, machine: Machine) -> Bool {
  machine.rented_for == kind
    and machine.rented_by == group
    and is_on_its_way(machine, @estimates, @now)
}

pub spec fn Outlook.on_their_way_for(self, kind: Kind, group: Group) -> Int {
  @fleet.machines.values().count(machine => @is_on_its_way_for(kind, group, machine))
}

pub spec fn requests_for(kind: Kind, waiting: [Request]) -> Int {
  waiting.count(request => request.kind == kind)
}

pub spec fn has_refusal(steps: [Step]) -> Bool { steps.any(step => step is :refuse(_)) }

pub spec fn rentals_in(steps: [Step]) -> Int { steps.count(step => step is :rent(_, _)) }

pub spec fn rentals_for(kind: Kind, steps: [Step]) -> Int {
  steps.count(step => step is :rent(rented_for, _) and rented_for == kind)
}
