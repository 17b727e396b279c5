// Keeps the bill within a cap that has been lowered. Machines were rented and budgeted under the
// old cap, so the new one may not cover them. Nothing here acts until a `cap` line has lowered the
// cap, or the cap less the reserve, and nothing here touches a build.
//
// A start's period is paid for and it may yet be ready in time, so it's left alone until its *last
// call*: the latest moment at which it could be stopped and released within that period. Before
// each plan:
//
// 1. A start that's at its last call has its next period budgeted. If it goes on, it's too late to
//    avoid that period, so nothing else may have the money.
// 2. While the expected bill is past the cap, starts give back the money for their first builds.
// 3. If it's still past the cap, the starts that are at their last call are stopped, newest first,
//    until the rest fit.
// 4. Idle machines give back the periods that they haven't begun, as far as the cap doesn't cover
//    them. They're then released like any other, before their paid time ends.
part of pool

// Returns the machines whose starts have to be stopped, since they'd begin a period that a lower
// cap doesn't cover.
fn Pool.stop_starts(edit self, now: Moment) -> List<Text> {
  claim if not old @is_cap_lowered { result.is_empty() and identical(self, old self) }
  claim keeps_at_work(old @fleet, @fleet) and fleet.keeps_busy(old @fleet, @fleet)

  // A start is left alone until its last call. From then on, it only goes on if the cap covers
  // its next period and all else that's expected, short of the starts that can be stopped later.
  claim every name in result {
    (old @fleet).machines.get(name) is some(machine) and @outlook(now).is_at_last_call(machine)
  }

  claim not @is_cap_lowered
    or @outlook(now).bill_if_starts_go_on() <= @fleet.max_periods(:urgent)
    or every _, machine in @fleet.machines { not @outlook(now).is_at_last_call(machine) }

  if not @is_cap_lowered { return [] }
  @budget_for_starts(now)
  var stopped = List<Text>()
  while @uncovered_start(now) is some(name) {
    invariant @budgets_next_periods(now) and keeps_starts(old @fleet, @fleet)

    // One that was let past its last call may not stop in time, so it keeps its next period.
    promised = @starts_judged_at.map(then => @held_until(@fleet.machines[name], then))
    @fleet.mark_stopping(name, max(promised else now, now))
    stopped.push(name)
  }

  @starts_judged_at = now
  stopped
}

// Each machine that's starting was starting before.
spec fn keeps_starts(before: Fleet, after: Fleet) -> Bool {
  every name, machine in after.machines {
    if machine.state is :starting {
      before.machines.get(name) is some(was)
        and was.state is :starting
        and was.rented_at == machine.rented_at
    }
  }
}

spec fn Pool.budgets_next_periods(self, now: Moment) -> Bool {
  every _, machine in @fleet.machines { @budgets_next_period(machine, now) }
}

spec fn Pool.budgets_next_period(self, machine: fleet.Machine, now: Moment) -> Bool {
  not @outlook(now).is_at_last_call(machine)
    or machine.budgeted_until >= @fleet.terms.paid_until(machine.rented_at, now) + 1ms
}

// Settles what the starts have budgeted under a lower cap.
fn Pool.budget_for_starts(edit self, now: Moment) {
  claim @budgets_next_periods(now) and keeps_starts(old @fleet, @fleet)
  claim keeps_at_work(old @fleet, @fleet) and fleet.keeps_busy(old @fleet, @fleet)

  // One that goes on past its last call may begin another period, so that money is kept for it.
  names = @fleet.machines.keys()
  for at, name in names {
    invariant every other, held in @fleet.machines {
      @budgets_next_period(held, now) or names[at..].has(other)
    }

    machine = @fleet.machines[name]
    if @is_at_last_call(machine, now) { @fleet.budget_until(name, @next_period(machine, now)) }
  }

  // The money for their first builds goes before any start, since the cap may still cover quicker
  // builds.
  while @is_past_lowered_cap(:urgent, now) {
    newest = @fleet.machines.entry_list().last_where(entry => {
      entry.value.state is :starting
        and entry.value.budgets_ahead(@fleet.terms, @held_until(entry.value, now))
    }) else break

    @fleet.give_back(newest.key, @held_until(newest.value, now))
  }
}

// The newest start that's at its last call, if the cap doesn't cover it. Any newer ones go first,
// when their own calls come, so only the periods that they've begun count against it.
fn Pool.uncovered_start(self, now: Moment) -> Text? {
  spec outlook = @outlook(now)
  claim if result is some(name) {
    @fleet.machines.get(name) is some(machine) and outlook.is_at_last_call(machine)
  }

  claim if result is none and @budgets_next_periods(now) {
    outlook.bill_if_starts_go_on() <= @fleet.max_periods(:urgent)
      or every _, machine in @fleet.machines { not outlook.is_at_last_call(machine) }
  }

  entries = @fleet.machines.entry_list()
  newest = try entries.find_last_where(entry => @is_at_last_call(entry.value, now))
  newer = entries[newest + 1..]
  var spared = 0
  for at, entry in newer {
    invariant spared == newer[..at].sum(each => slack(outlook, each.value))

    spared += @periods_ahead(entry.value, now)
  }

  bill = planner.expected_bill(@fleet, @estimates, @policy, now) - spared
  proof if @budgets_next_periods(now) { spares_enough(outlook, entries, newest + 1) }
  if bill > @fleet.max_periods(:urgent) { entries[newest].key } else { none }
}

// What the expected bill has for a machine, beyond what it costs if only the starts that are at
// their last call go on.
spec fn slack(outlook: Outlook, machine: fleet.Machine) -> Int {
  outlook.expected_periods(machine) - outlook.periods_if_starts_go_on(machine)
}

proof fn spares_enough(outlook: Outlook, entries: [MapEntry<Text, fleet.Machine>], from: Int) {
  require 0 <= from <= entries.size and every entry in entries { slack(outlook, entry.value) >= 0 }
  decreases entries.size
  claim entries.sum(entry => outlook.periods_if_starts_go_on(entry.value))
      + entries[from..].sum(entry => slack(outlook, entry.value))
    <= entries.sum(entry => outlook.expected_periods(entry.value))

  if entries.is_empty() { return }
  spec rest = entries[..entries.size - 1]
  spares_enough(outlook, rest, min(from, rest.size))
  prove if from < entries.size { entries[from..] == rest[from..] + [entries[rest.size]] }
}

// The periods that a start is expected to need, and hasn't begun.
fn Pool.periods_ahead(self, machine: fleet.Machine, now: Moment) -> Int {
  claim @outlook(now).is_at_last_call(machine) or result == slack(@outlook(now), machine)

  if machine.state is not :starting { return 0 }
  expected = planner.forecast(machine, @fleet, @estimates, @policy, now)
  expected.committed + expected.overrun - @fleet.terms.periods(machine.rented_at, now)
}

// The time to leave for a start to stop. It may take all of its grace, but in a period of a few
// seconds that would put the last call at the very beginning, and no start would be left alone. So
// it gets a sixth of the period at most, which is the whole grace for a period of a minute.
fn time_to_stop(period: Duration) -> Duration { min(grace, period / 6) }

// How long until a start has to be stopped, for its release to end in the period that it's in.
fn Pool.time_to_last_call(self, machine: fleet.Machine, now: Moment) -> Duration {
  time_left = @fleet.terms.paid_until(machine.rented_at, now) - now
  time_needed = @policy.release_time + time_to_stop(@fleet.terms.period)
  if time_left > time_needed { time_left - time_needed } else { 0s }
}

fn Pool.is_at_last_call(self, machine: fleet.Machine, now: Moment) -> Bool {
  claim result == @outlook(now).is_at_last_call(machine)

  machine.state is :starting and @time_to_last_call(machine, now) == 0s
}

// How long the cap has to cover a start that isn't stopped now.
fn Pool.held_until(self, machine: fleet.Machine, now: Moment) -> Moment {
  if @is_at_last_call(machine, now) { @next_period(machine, now) } else { now }
}

// The first moment at which a machine has begun another period.
fn Pool.next_period(self, machine: fleet.Machine, now: Moment) -> Moment {
  @fleet.terms.paid_until(machine.rented_at, now) + 1ms
}

// When a start next comes to its last call, or begins a period and so has another to come.
fn Pool.next_look_at_starts(self, now: Moment) -> Moment? {
  if not @is_cap_lowered { return none }
  times = @fleet.machines.filter_map((_, machine) => {
    if machine.state is not :starting { return none }
    wait = @time_to_last_call(machine, now)
    if wait > 0s { now + wait } else { @next_period(machine, now) }
  })

  times.min()
}

// No idle machine has budgeted a period that it hasn't begun, unless a group's part of the cap
// covers the whole expected bill.
spec fn Pool.covers_idle_machines(self, group: Group, now: Moment) -> Bool {
  @outlook(now).expected_bill() <= @fleet.max_periods(group)
    or every _, machine in @fleet.machines {
      machine.state is not :idle(_)
        or @fleet.terms.periods(machine.rented_at, machine.budgeted_until)
          <= @fleet.terms.periods(machine.rented_at, now)
    }
}

fn Pool.is_past_lowered_cap(self, group: Group, now: Moment) -> Bool {
  @is_cap_lowered
    and planner.expected_bill(@fleet, @estimates, @policy, now) > @fleet.max_periods(group)
}

// Any request may use a period that's budgeted on an idle machine, so that's taken back if a lower
// cap doesn't cover it for them all. During a pause nothing can use it, and it only keeps a
// machine.
fn Pool.give_back_uncovered(edit self, now: Moment) {
  claim keeps_work(old @fleet, @fleet)
  claim if not old @is_cap_lowered { identical(self, old self) }
  claim if @is_cap_lowered {
    @covers_idle_machines(if now < @resumes_at(now) { :urgent } else { :ordinary }, now)
  }

  group: Group = if now < @resumes_at(now) { :urgent } else { :ordinary }
  while @is_past_lowered_cap(group, now) {
    newest = @fleet.machines.entry_list().last_where(entry => {
      entry.value.state is :idle(_) and entry.value.budgets_ahead(@fleet.terms, now)
    }) else return

    @fleet.give_back(newest.key, now)
  }
}
