// The machines that are rented, and the bill for them. The rules about money and about busy
// machines are kept here, so they hold whatever the planner proposes.
import ./billing { Cap, Terms }
import ./requests { Build, Group, Kind, Request }

pub data Limits { max_machines: Count, projects_per_machine: Count }
pub type Count = Int where it >= 1

pub type State =
  | starting
  | stopping  // Its start has been told to stop, and hasn't ended yet.
  | idle(since: Moment)
  | busy(Build)
  | retired(release_at: Moment)
  | releasing  // It's billed until the provider confirms the release.

pub data Machine {
  state: State,
  rented_at: Moment,
  // The cap keeps money aside to hold the machine until then, for the work that it was given.
  budgeted_until: Moment,
  // The projects whose assets it holds, with the one that it built last at the end.
  projects: List<Text> = [],
  // The kind of request that justified it, until a build has run on it.
  rented_for: Kind? = none,
  rented_by: Group = :ordinary,  // that request's group
  ready_at: Moment? = none,
}

// A precheck asks whether a machine still exists, just before a build. It's needed if the machine
// was ready when the request last lost one, since it may have vanished with that one.
pub fn Machine.needs_precheck(self, request: Request) -> Bool {
  @ready_at is some(ready_at) and request.lost_at is some(lost_at) and ready_at <= lost_at
}

// The time that a released machine was held.
pub data Lease { from: Moment, to: Moment }

pub type Fleet {
  pub readonly terms: Terms,
  pub readonly limits: Limits,
  // In the order that they came. That breaks a plan's ties, so the next plan has to see it too.
  pub readonly machines: Map<Text, Machine> = Map(),
  pub readonly leases: List<Lease> = [],
  // The periods of those leases.
  pub readonly settled: Int = 0,
  // The periods that leftovers began before this run. They're billed, but aren't taken from the
  // cap.
  pub readonly earlier_periods: Size = 0,
}
  claim @settled == @leases.sum(lease => @terms.periods(lease.from, lease.to))
  claim every method { @limits == old @limits }
  claim every method except [change_cap] { @terms == old @terms }
  claim every method except [adopt] { @earlier_periods == old @earlier_periods }
  claim every _, machine in @machines {
    machine.state is not :starting or machine.projects.is_empty()
  }

  // Nothing but the end of its build takes a busy machine from that build.
  claim every method except [end_build, rush, time_build_from] { keeps_busy(old self, self) }

  claim every method except [assign, end_build] {
    every id: Text { @builds_of(id) == (old self).builds_of(id) }
  }

  // A machine that has been retired is never put back to work.
  claim every method {
    every name, machine in old @machines {
      machine.state is not :retired(_) | :releasing
        or @machines.get(name)?.state is none | some(:retired(_) | :releasing)
    }
  }

  // A machine stays on the bill from the time that it was rented, unless it was never made.
  claim every method except [mark_released, cancel_rental] {
    @leases == old @leases and every name, machine in old @machines {
      @machines.get(name)?.rented_at == machine.rented_at
    }
  }

pub spec fn keeps_busy(before: Fleet, after: Fleet) -> Bool {
  every name, machine in before.machines {
    if machine.state is :busy(_) { after.machines.get(name) == machine }
  }
}

// Each busy machine is as it was, apart from whether its request is urgent.
pub spec fn keeps_builds(before: Fleet, after: Fleet) -> Bool {
  every name, machine in before.machines {
    if machine.state is :busy(build) {
      after.machines.get(name) is some(held)
        and held.state is :busy(kept)
        and held == Machine { ..machine, state: held.state }
        and kept == Build {
          ..build,
          request: Request { ..build.request, urgent_since: kept.request.urgent_since },
        }
    }
  }
}

// Only the machine with this name has changed.
pub spec fn only_changes(name: Str, before: Fleet, after: Fleet) -> Bool {
  every other: Text {
    other == name or after.machines.get(other) == before.machines.get(other)
  }
}

// Nothing has changed but when this machine's build began.
pub spec fn only_retimes(name: Str, before: Fleet, after: Fleet) -> Bool {
  was = before.machines.get(name) else return false
  held = after.machines.get(name) else return false
  only_changes(name, before, after)
    and held == Machine { ..was, state: held.state }
    and was.state is :busy(build)
    and held.state is :busy(kept)
    and kept == Build { ..build, began_at: kept.began_at }
}

// How many machines are building a request with this id.
pub spec fn Fleet.builds_of(self, id: Str) -> Int {
  @machines.values().count(machine => machine.state is :busy(build) and build.request.id == id)
}

pub fn Fleet.new(terms: Terms, limits: Limits) -> Fleet { Fleet { terms, limits } }

pub fn Fleet.change_cap(edit self, cap: Cap, reserve: Cap) {
  require reserve <= cap

  // Nothing else changes, so what has been spent counts toward the new cap.
  claim identical(self, Fleet { ..old self, terms: Terms { ..old @terms, cap, reserve } })

  @terms = Terms { ..@terms, cap, reserve }
}

// The periods that have been begun so far, by every machine that was ever rented.
pub fn Fleet.periods_begun(self, now: Moment) -> Int {
  claim result
    == @leases.sum(lease => @terms.periods(lease.from, lease.to))
      + @machines.values().sum(machine => @terms.periods(machine.rented_at, now))

  @settled + @machines.values().sum(machine => @terms.periods(machine.rented_at, now))
}

// The periods that a machine has begun, or will begin for the work that it was given.
pub fn Machine.periods_committed(self, terms: Terms, now: Moment) -> Int {
  claim result >= terms.periods(@rented_at, now)
  claim result >= terms.periods(@rented_at, @budgeted_until)

  terms.periods(@rented_at, if @budgeted_until > now { @budgeted_until } else { now })
}

// Whether it has budgeted a period that it hasn't begun.
pub fn Machine.budgets_ahead(self, terms: Terms, now: Moment) -> Bool {
  @periods_committed(terms, now) > terms.periods(@rented_at, now)
}

pub fn Fleet.periods_committed(self, now: Moment) -> Int {
  claim result >= @periods_begun(now)

  @settled + @machines.values().sum(machine => machine.periods_committed(@terms, now))
}

// The most periods that a group's requests may take the bill to.
pub fn Fleet.max_periods(self, group: Group) -> Int { @terms.max_periods(group) + @earlier_periods }

// Whether a bill is within the cap, and for an ordinary request also leaves the reserve.
spec fn Fleet.is_within_cap(self, periods: Int, group: Group) -> Bool {
  cost = (periods - @earlier_periods) * @terms.price.units
  cost <= @terms.cap.units and (group is :urgent or cost + @terms.reserve.units <= @terms.cap.units)
}

proof fn fits_the_cap(terms: Terms, periods: Int, group: Group) {
  claim if periods <= terms.max_periods(group) { periods * terms.price.units <= terms.limit(group) }
}

// Whether the cap has room for more periods. Time that's already committed is free to use, even
// after an overrun has taken the bill past the cap.
pub fn Fleet.can_afford(self, more_periods: Int, group: Group, now: Moment) -> Bool {
  more_periods <= 0 or @periods_committed(now) + more_periods <= @max_periods(group)
}

// Whether a machine is in a period that wasn't budgeted for it, with this run's spending past the
// whole cap.
pub fn Fleet.has_overrun_cap(self, name: Str, now: Moment) -> Bool {
  require @machines.has(name)
  spec held = @machines[name]
  claim result
    == (@terms.periods(held.rented_at, now) > @terms.periods(held.rented_at, held.budgeted_until)
      and not @is_within_cap(@periods_begun(now), :urgent))

  machine = @machines[name]
  budgeted = @terms.periods(machine.rented_at, machine.budgeted_until)
  @terms.periods(machine.rented_at, now) > budgeted and @periods_begun(now) > @max_periods(:urgent)
}

// Adds a machine that's starting, and that's needed until `until`. Returns false if the cap or the
// limit on machines has no room for it.
pub fn Fleet.rent(
  edit self,
  name: Str,
  now: Moment,
  until: Moment,
  kind: Kind? = none,
  group: Group = :ordinary,
) -> Bool {
  require not @machines.has(name)
  claim result
    == (old @machines.size < @limits.max_machines
      and (old self).periods_committed(now) + @terms.periods(now, until) <= @max_periods(group))
  claim if result {
    @machines.get(name) == Machine {
      state: :starting,
      rented_at: now,
      budgeted_until: until,
      rented_for: kind,
      rented_by: group,
    }
  } else {
    identical(self, old self)
  }

  // The bill is within the cap, with this machine and all the others that are starting.
  claim if result { @is_within_cap(@periods_committed(now), group) }
  claim if result { @is_within_cap(@periods_begun(now), group) }

  if @machines.size >= @limits.max_machines { return false }
  machine = Machine {
    state: :starting,
    rented_at: now,
    budgeted_until: until,
    rented_for: kind,
    rented_by: group,
  }

  if not @can_afford(machine.periods_committed(@terms, now), group, now) { return false }
  @machines[name] = machine
  true
}

// Whether a leftover's cost can be reported, with that of the others.
pub fn Fleet.can_bill(self, rented_at: Moment, now: Moment) -> Bool {
  @terms.can_report(@earlier_periods + @terms.periods(rented_at, now))
}

// Adds a machine that an earlier run left behind, to be released. If it isn't known when that was
// rented, its first period begins now.
pub fn Fleet.adopt(edit self, name: Str, rented_at: Moment?, now: Moment) {
  require not @machines.has(name)

  // What it has cost so far leaves the cap with the room that it had.
  claim every group: Group {
    @max_periods(group) - @periods_committed(now)
      == (old self).max_periods(group) - (old self).periods_committed(now) - Int(rented_at is none)
  }

  if rented_at is some(from) { @earlier_periods += @terms.periods(from, now) }
  @machines[name] = Machine {
    state: :retired(now),
    rented_at: rented_at else now,
    budgeted_until: now,
  }
}

// A machine that has run out of work gives back the time that was budgeted after `needed_until`.
fn Machine.become_idle(edit self, now: Moment, needed_until: Moment) {
  @state = :idle(now)
  @budgeted_until = min(@budgeted_until, needed_until)
}

pub fn Fleet.mark_ready(edit self, name: Str, now: Moment, release_time: Duration) {
  require @machines.get(name)?.state is some(:starting)

  @machines[name].become_idle(now, now + release_time)
  @machines[name].ready_at = now
}

// It keeps only the periods that it has begun by this time.
pub fn Fleet.mark_stopping(edit self, name: Str, time: Moment) {
  require @machines.get(name)?.state is some(:starting)
  claim only_changes(name, old self, self) and @machines[name].state is :stopping

  @give_back(name, time)
  @machines[name].state = :stopping
}

// A start that failed may still have made a machine, which has to be released.
pub fn Fleet.mark_failed(edit self, name: Str, now: Moment, release_time: Duration) {
  require @machines.get(name)?.state is some(:starting | :stopping)

  @machines[name].become_idle(now, now + release_time)
  @retire(name, now)
}

// Keeps money aside to hold a starting machine at least until then, even if that passes the cap.
pub fn Fleet.budget_until(edit self, name: Str, until: Moment) {
  require @machines.get(name)?.state is some(:starting)

  edit machine = @machines[name]
  machine.budgeted_until = max(machine.budgeted_until, until)
}

// Leaves a machine only the periods that it has begun by this time.
pub fn Fleet.give_back(edit self, name: Str, time: Moment) {
  require @machines.get(name)?.state is some(:starting | :idle(_))

  edit machine = @machines[name]
  machine.budgeted_until = min(machine.budgeted_until, @terms.paid_until(machine.rented_at, time))
}

// Begins a build that needs the machine until `until`. Returns none if the cap has no room for the
// periods that this would begin.
pub fn Fleet.assign(edit self, name: Str, request: Request, now: Moment, until: Moment) -> Build? {
  require @machines.get(name)?.state is some(:idle(_))
  claim if result is some(build) {
    @machines[name].state == :busy(build) and @machines[name].budgeted_until == until
  } else {
    identical(self, old self)
  }

  claim every id: Text {
    @builds_of(id) == (old self).builds_of(id) + Int(result is not none and id == request.id)
  }

  // It's only refused if it would budget another period, and the cap has no room for that.
  spec held = (old @machines)[name]
  spec terms = old @terms
  spec more = terms.periods(held.rented_at, until) - held.periods_committed(terms, now)
  claim (result is none)
    == (more > 0 and (old self).periods_committed(now) + more > @max_periods(request.group()))

  // A build either adds nothing to what will be spent, or keeps it within the cap.
  claim @periods_committed(now) <= (old self).periods_committed(now)
    or @is_within_cap(@periods_committed(now), request.group())

  idle = @machines[name]
  build = Build { request, began_at: now, is_warm: idle.projects.has(request.kind.project) }
  busy = Machine { ..copy idle, state: :busy(build), budgeted_until: until }
  more_periods = busy.periods_committed(@terms, now) - idle.periods_committed(@terms, now)
  if not @can_afford(more_periods, request.group(), now) { return none }
  @machines[name] = busy
  prove more_periods <= 0
    or @periods_committed(now) - @earlier_periods <= @terms.max_periods(request.group())
  proof fits_the_cap(@terms, @periods_committed(now) - @earlier_periods, request.group())
  build
}

// Makes a request that's building urgent. Returns false if no ordinary one with this id is.
pub fn Fleet.rush(edit self, id: Str, now: Moment) -> Bool {
  claim keeps_builds(old self, self)

  for name, machine in @machines {
    :busy(build) = machine.state else continue
    if build.request.id != id or build.request.group() is :urgent { continue }
    rushed = Build { ..build, request: Request { ..build.request, urgent_since: now } }
    @machines[name].state = :busy(rushed)
    return true
  }

  false
}

// Leaves the time so far out of a machine's build, and returns its request.
pub fn Fleet.time_build_from(edit self, name: Str, now: Moment) -> Request {
  require @machines.get(name)?.state is some(:busy(_))
  claim only_retimes(name, old self, self)

  :busy(build) = copy @machines[name].state else panic("only a busy machine has a build")
  @machines[name].state = :busy(Build { ..build, began_at: now })
  build.request
}

// How far a build got on its machine.
pub type Progress =
  | not_run    // If the machine was new, it still is.
  | partial    // It failed or was cut short, so it may not have fetched its assets.
  | succeeded  // The machine now holds its assets.

// Makes a busy machine idle. It keeps the time that was budgeted for it up to `needed_until`.
pub fn Fleet.end_build(
  edit self,
  name: Str,
  progress: Progress,
  now: Moment,
  needed_until: Moment,
) -> Build {
  require @machines.get(name)?.state is some(:busy(_))
  claim only_changes(name, old self, self)
  claim (old @machines)[name].state == :busy(result) and @machines[name].state == :idle(now)
  claim every id: Text {
    @builds_of(id) == (old self).builds_of(id) - Int(id == result.request.id)
  }

  edit machine = @machines[name]
  :busy(build) = copy machine.state else panic("only a busy machine ends a build")
  machine.become_idle(now, needed_until)
  if progress is not :not_run { machine.rented_for = none }
  if progress is :succeeded {
    load(edit machine.projects, build.request.kind.project, @limits.projects_per_machine)
  }

  build
}

// Adds a project to those that a machine holds. If it's full, the one unused for longest goes.
pub fn load(edit projects: List<Text>, project: Str, room: Count) {
  projects.retain(held => held != project)
  projects.push(project)
  if projects.size > room { projects.remove_range(0, projects.size - room) }
}

// Takes a machine out of service. One that's starting can only be retired once its start has ended,
// or it might come up after its release.
pub fn Fleet.retire(edit self, name: Str, now: Moment) {
  require @machines.get(name)?.state is some(:idle(_))

  @machines[name].state = :retired(now)
}

// Drops a machine that the provider never made, and so doesn't bill.
pub fn Fleet.cancel_rental(edit self, name: Str) {
  require @machines.get(name)?.state is some(:starting | :stopping)
  claim only_changes(name, old self, self) and @leases == old @leases

  @machines.retain((held, _) => held != name)
}

pub fn Fleet.mark_releasing(edit self, name: Str) {
  require @machines.get(name)?.state is some(:retired(_))

  @machines[name].state = :releasing
}

pub fn Fleet.retry_release(edit self, name: Str, release_at: Moment) {
  require @machines.get(name)?.state is some(:releasing)

  @machines[name].state = :retired(release_at)
}

// Ends a machine's billing, and returns the periods that it began.
pub fn Fleet.mark_released(edit self, name: Str, now: Moment) -> Int {
  require @machines.get(name)?.state is some(:releasing)
  claim only_changes(name, old self, self) and not @machines.has(name)
  claim @leases == old @leases + [Lease { from: (old @machines)[name].rented_at, to: now }]

  // A release neither adds to the bill nor takes from it.
  claim @periods_begun(now) == (old self).periods_begun(now)

  machine = copy @machines[name]
  @machines.retain((held, _) => held != name)
  periods = @terms.periods(machine.rented_at, now)
  @leases.push(Lease { from: machine.rented_at, to: now })
  @settled += periods

  // The machines that are left have begun all the other periods.
  spec terms = @terms
  spec before = (old @machines).entry_list()
  proof leaves_one_out(terms, before, name, now)
  prove identical(@machines.entry_list(), before.filter(entry => entry.key != name))
  prove has_distinct_names(before)
  prove periods_named(terms, before, name, now) == periods
  prove periods_of(terms, @machines.entry_list(), now) + periods == periods_of(terms, before, now)
  prove @machines.values().sum(each => terms.periods(each.rented_at, now)) + periods
    == (old @machines).values().sum(each => terms.periods(each.rented_at, now))
  periods
}

type Entry = MapEntry<Text, Machine>

spec fn has_distinct_names(entries: [Entry]) -> Bool {
  every at, entry in entries {
    every earlier in 0..at { entries[earlier].key != entry.key }
  }
}

spec fn periods_of(terms: Terms, entries: [Entry], now: Moment) -> Int {
  entries.sum(entry => terms.periods(entry.value.rented_at, now))
}

spec fn periods_named(terms: Terms, entries: [Entry], name: Text, now: Moment) -> Int {
  found = entries.first_where(entry => entry.key == name) else return 0
  terms.periods(found.value.rented_at, now)
}

proof fn leaves_one_out(terms: Terms, entries: [Entry], name: Text, now: Moment) {
  decreases entries.size
  claim if has_distinct_names(entries) {
    periods_of(terms, entries.filter(entry => entry.key != name), now)
      == periods_of(terms, entries, now) - periods_named(terms, entries, name, now)
  }

  if not entries.is_empty() { proof leaves_one_out(terms, entries[1..], name, now) }
}
