// Decides whether each waiting request takes a machine now, waits for one or justifies a rental.
//
// It plays the queue forward, oldest request first, and gives each one the place where it would
// finish soonest, with a penalty for each period that this would add to the bill. Only what has to
// happen now is returned. The rest is planned again when more is known. drafts.stet plays it again
// if a machine has to be kept for a build, and lineups.stet remembers those from plan to plan.
//
// The urgent requests are played first, as if they were alone. The ordinary ones then get the
// machines and the money as that leaves them.
part drafts, draft_rules, lineups

import ./estimates { BuildTimes, Estimates, expected_end }
import ./fleet { Fleet, Machine }
import ./plan_rules {
  Outlook, has_refusal, is_in_order, is_on_its_way, on_their_way, position_of, rentals_for,
  rentals_in, requests_for,
}
import ./requests { ByGroup, Group, Kind, Queues, Request, count_waiting }

pub data Policy {
  // How much later an ordinary build may finish to save the price of one period.
  patience: Duration,
  // The time to leave for a machine's release at the end of a period.
  release_time: Duration,
} where patience >= 0s

// A position is a request's place in its group's queue. `until` is how long the machine is needed.
pub type Step =
  | assign(position: Int, machine: Text, until: Moment)
  | rent(kind: Kind, until: Moment)
  | refuse(position: Int)

// A machine, as it will be after the work that's been planned for it so far.
type Slot {
  machine: Text? = none,  // none for a rental
  idle_machine: Text?,    // Its name, if it can begin a build now.
  rented_at: Moment,
  free_at: Moment,
  periods: Int,
  // Further periods that are kept for an idle machine's release, unless a build on it uses them.
  set_aside: Size = 0,
  projects: List<Text>,
  rented_for: Kind? = none,
  rented_by: Group = :ordinary,
  builds: Int = 0,  // planned so far
}

// Whether no build had begun on it before this plan.
fn Slot.is_new(self) -> Bool { @machine is none or @rented_for is not none }

// The kind of request in a group that its first build may be kept for, unless that place is taken.
fn Slot.owner(self, group: Group) -> read Kind? {
  if @rented_by == group and @builds == 0 and @rented_for is some(kind) { kind } else { none }
}

// What would come of putting a request in a slot.
type Offer {
  build_time: Duration,
  ends_at: Moment,
  until: Moment,
  more_periods: Int,
  set_aside: Int,
}

// Where a request was put, and what has to be done about that now.
type Place {
  slot: Int?,  // none for a rental
  order: Int,  // how many builds are planned on the slot before it
  offer: Offer,
  step: Step?,
}

type Planner {
  fleet: read Fleet,
  estimates: read Estimates,
  policy: Policy,
  now: Moment,
  group: Group = :ordinary,  // whose requests are being played
  slots: List<Slot> = [],
  // What the cap has left for that group after the plan so far. It's negative after an overrun, or
  // for ordinary requests once the reserve is in use.
  spare_periods: Int,
  rentals_left: Int,
}

pub type Plan = ByGroup<List<Step>>

// The urgent steps have to be taken first.
pub fn plan(
  waiting: Queues,
  machines: Fleet,
  times: Estimates,
  policy: Policy,
  max_rentals: Int,
  now: Moment,
  edit lineups: ByGroup<Lineups>,
) -> Plan {
  spec outlook = Outlook { fleet: machines, estimates: times, policy, now }
  claim every group: Group { is_in_order(result.of(group), waiting.of(group).size) }

  // The plan adds nothing to the expected bill, or else leaves it within the cap.
  claim every group: Group {
    every step in result.of(group) { outlook.budgets_enough(step, waiting.of(group)) }
  }

  claim outlook.added_by(result.urgent) + outlook.added_by(result.ordinary) == 0
    or outlook.expected_bill() + outlook.added_by(result.urgent) + outlook.added_by(result.ordinary)
      <= machines.max_periods(:urgent)

  // The ordinary steps add nothing, or else the whole plan leaves the reserve.
  claim outlook.added_by(result.ordinary) == 0
    or outlook.expected_bill() + outlook.added_by(result.urgent) + outlook.added_by(result.ordinary)
      <= machines.max_periods(:ordinary)

  // Nothing is rented unless there are more requests than machines on their way, and then at most
  // one machine for each of the rest.
  claim rentals_in(result.urgent) + rentals_in(result.ordinary)
    <= max(count_waiting(waiting) - on_their_way(machines, times, now), 0)

  // The same goes for each project and target in a group, with the machines that were rented for
  // it. But each urgent request may take one of those from the ordinary ones.
  claim every kind: Kind {
    rentals_for(kind, result.urgent)
      <= max(requests_for(kind, waiting.urgent) - outlook.on_their_way_for(kind, :urgent), 0)
  }

  claim every kind: Kind {
    rentals_for(kind, result.ordinary) <= max(
      requests_for(kind, waiting.ordinary)
        + waiting.urgent.size
        - outlook.on_their_way_for(kind, :ordinary),
      0,
    )
  }

  // What's rented and begun for urgent requests doesn't depend on the ordinary queue.
  spec alone =
    urgent_steps_alone(waiting.urgent, machines, times, policy, max_rentals, now, old lineups)
  claim result.urgent == alone
    or (alone.is_empty() and result.urgent.all(step => step is :refuse(_)))

  // A request is only refused if the cap has no room to rent a machine for it.
  claim every group: Group {
    every step in result.of(group) { outlook.is_fair(step, waiting.of(group), group) }
  }

  // Nor is any refused while an idle machine could build one, whatever that was rented for.
  claim if has_refusal(result.urgent) or has_refusal(result.ordinary) {
    every group: Group {
      every request in waiting.of(group) {
        every _, machine in machines.machines {
          machine.state is not :idle(_) or not outlook.could_build(machine, request, group)
        }
      }
    }
  }

  var planner = Planner.new(machines, times, policy, max_rentals, now)
  spec start = planner
  has_work_in_hand = planner.has_work_in_hand()
  urgent = planner.choose_urgent_steps(waiting.urgent, edit lineups)
  planner.turn_to(:ordinary)
  spec rest = planner
  ordinary = planner.choose_steps(waiting.ordinary, edit lineups)

  // Work in hand, even a release, may end early and leave room, so nothing is refused until there's
  // none.
  if has_work_in_hand or not (urgent.is_empty() and ordinary.is_empty()) {
    return Plan { urgent, ordinary }
  }

  proof idle_machines_cannot_build(start, waiting.urgent)
  proof idle_machines_cannot_build(rest, waiting.ordinary)
  refused = planner.refusals(waiting.ordinary)
  planner.turn_to(:urgent)
  refused_urgent = planner.refusals(waiting.urgent)

  // An urgent request that's left is only waiting to rent, and may pay for more time than it needs.
  is_renting = refused_urgent.size < waiting.urgent.size
  Plan { urgent: refused_urgent, ordinary: if is_renting { [] } else { refused } }
}

// What's expected of a machine if it's given no more work.
pub data Forecast {
  free_at: Moment,  // when its start or build will end
  committed: Int,   // the periods that it has begun, or that are budgeted for it
  overrun: Size,    // any more that it will need, to end that work and be released
}

pub fn forecast(
  machine: Machine,
  machines: Fleet,
  times: Estimates,
  policy: Policy,
  now: Moment,
) -> Forecast {
  spec outlook = Outlook { fleet: machines, estimates: times, policy, now }
  claim result.free_at == outlook.free_at(machine)
  claim result.committed + result.overrun == outlook.expected_periods(machine)

  free_at = match machine.state {
    :starting => expected_end(machine.rented_at + times.startup(), now)
    :busy(build) => {
      expected_end(build.began_at + times.build(build.request.kind).of(build.is_warm), now)
    }
    :idle(_) | :stopping | :retired(_) | :releasing => now
  }

  committed = machine.periods_committed(machines.terms, now)
  needed = machines.terms.periods(machine.rented_at, free_at + policy.release_time)
  Forecast { free_at, committed, overrun: max(needed - committed, 0) }
}

// The bill, in periods, if nothing more is rented or built.
pub fn expected_bill(machines: Fleet, times: Estimates, policy: Policy, now: Moment) -> Int {
  claim result == Outlook { fleet: machines, estimates: times, policy, now }.expected_bill()

  machines.max_periods(:urgent) - Planner.new(machines, times, policy, 0, now).spare_periods
}

// Only the claim on `plan` calls this, to compare a plan with one that can't see the ordinary
// queue.
fn urgent_steps_alone(
  urgent: [Request],
  machines: Fleet,
  times: Estimates,
  policy: Policy,
  max_rentals: Int,
  now: Moment,
  take lineups: ByGroup<Lineups>,
) -> List<Step> {
  var planner = Planner.new(machines, times, policy, max_rentals, now)
  planner.choose_urgent_steps(urgent, edit lineups)
}

// Returns a planner that has a slot for each machine, and is ready for the urgent requests.
fn Planner.new(
  machines: read Fleet,
  times: read Estimates,
  policy: Policy,
  max_rentals: Int,
  now: Moment,
) -> Planner {
  spec outlook = Outlook { fleet: machines, estimates: times, policy, now }
  claim identical(result.outlook(), outlook) and result.group is :urgent
  claim result.has_true_slots() and result.has_idle_machines() and result.has_true_spare()
  claim result.fresh_slots() >= on_their_way(machines, times, now)
  claim every kind: Kind {
    every group: Group {
      result.slots_coming_for(kind, group) >= outlook.on_their_way_for(kind, group)
    }
  }

  var planner = Planner {
    fleet: machines,
    estimates: times,
    policy,
    now,
    group: :urgent,
    spare_periods: machines.max_periods(:urgent) - machines.periods_committed(now),
    rentals_left: min(max_rentals, machines.limits.max_machines - machines.machines.size),
  }

  spec room = machines.max_periods(:urgent) - outlook.expected_bill()
  for name, machine in machines.machines {
    invariant identical(planner.outlook(), outlook) and planner.has_true_slots()
    invariant planner.spare_periods - room
      == _rest.entry_list().sum(entry => outlook.expected_periods(entry.value))
        - _rest.entry_list().sum(entry => entry.value.periods_committed(machines.terms, now))
    invariant planner.fresh_slots()
        + _rest.entry_list().count(entry => is_on_its_way(entry.value, times, now))
      >= on_their_way(machines, times, now)

    invariant every kind: Kind {
      every group: Group {
        planner.slots_coming_for(kind, group)
            + _rest.entry_list().count(entry => outlook.is_on_its_way_for(kind, group, entry.value))
          >= outlook.on_their_way_for(kind, group)
      }
    }

    invariant every other, held in machines.machines {
      _rest.has(other)
        or held.state is not :idle(_)
        or planner.slots.any(slot => slot.idle_machine == other)
    }

    planner.add_machine(name, machine)
  }

  prove planner.spare_periods == room
  planner
}

fn Planner.has_work_in_hand(self) -> Bool {
  @slots.any(slot => slot.idle_machine is none)
    or @spare_periods < @fleet.max_periods(@group) - @fleet.periods_begun(@now)
}

fn Planner.choose_urgent_steps(
  edit self,
  urgent: [Request],
  edit lineups: ByGroup<Lineups>,
) -> List<Step> {
  proved require @has_true_slots()
  claim (old self).is_sound(result, urgent) and (old self).leads_to(self, result, urgent.size)

  if urgent.is_empty() { return [] }
  before = copy self
  steps = @choose_steps(urgent, edit lineups)
  if @can_act_now() and before.spare_after_starts(urgent) is some(spare) {
    @spare_periods = min(@spare_periods, spare)
  }

  steps
}

fn Planner.turn_to(edit self, group: Group) {
  @spare_periods += @fleet.max_periods(group) - @fleet.max_periods(@group)
  @group = group
}

// A machine gives back what it budgeted for a build when its start ends. Urgent requests may then
// afford more than they can now, so ordinary ones have to leave them the rest of that money.
// Returns none if nothing will be given back.
fn Planner.spare_after_starts(self, urgent: [Request]) -> Int? {
  proved require @has_true_slots()
  claim if @is_all_idle() { result is none }

  var later = copy self
  for index, slot in @slots {
    if slot.rented_for is none or slot.idle_machine is not none { continue }
    needed = @fleet.terms.periods(slot.rented_at, slot.free_at + @policy.release_time)
    later.spare_periods += slot.periods - needed
    later.slots[index].periods = needed
  }

  if later.spare_periods == @spare_periods { return none }
  later.draft(urgent, [], plays_all: true).spare_periods
}

fn Planner.refusals(self, waiting: [Request]) -> List<Step> {
  proved require @has_true_spare()
  claim is_in_order(result, waiting.size) and @are_fair_refusals(result, waiting)

  var steps = List<Step>()
  for position, request in waiting {
    invariant is_in_order(steps, position) and @are_fair_refusals(steps, waiting)

    if not @could_rent_for(request) { steps.push(:refuse(position)) }
  }

  steps
}

spec fn Planner.are_fair_refusals(self, steps: [Step], waiting: [Request]) -> Bool {
  @outlook().added_by(steps) == 0 and rentals_in(steps) == 0 and every step in steps {
    step is :refuse(_)
      and @outlook().budgets_enough(step, waiting)
      and @outlook().is_fair(step, waiting, @group)
  }
}

proof fn idle_machines_cannot_build(planner: Planner, waiting: [Request]) {
  require planner.has_true_slots() and planner.has_idle_machines() and planner.has_true_spare()
  require every request in waiting { planner.has_no_slot_for(request) }
  claim every request in waiting {
    every _, machine in planner.fleet.machines {
      machine.state is not :idle(_)
        or not planner.outlook().could_build(machine, request, planner.group)
    }
  }
}

spec fn Planner.outlook(self) -> Outlook {
  Outlook { fleet: @fleet, estimates: @estimates, policy: @policy, now: @now }
}

// A slot that can begin a build now is just as its machine is.
spec fn Planner.has_true_slots(self) -> Bool {
  every slot in @slots {
    if slot.idle_machine is some(name) {
      @fleet.machines.get(name) is some(machine)
        and machine.state is :idle(_)
        and slot.rented_at == machine.rented_at
        and slot.free_at == @now
        and slot.projects == machine.projects
        and slot.periods == machine.periods_committed(@fleet.terms, @now)
        and slot.periods + slot.set_aside == @outlook().expected_periods(machine)
    }
  }
}

spec fn Planner.has_idle_machines(self) -> Bool {
  every name, machine in @fleet.machines {
    machine.state is not :idle(_) or @slots.any(slot => slot.idle_machine == name)
  }
}

// Nothing has been planned yet.
spec fn Planner.has_true_spare(self) -> Bool {
  @spare_periods == @fleet.max_periods(@group) - @outlook().expected_bill()
}

// A fresh slot is as good as a rental: it's ready as soon, and its time so far is paid for.
spec fn is_fresh(outlook: Outlook, slot: Slot) -> Bool {
  slot.projects.is_empty()
    and slot.free_at <= outlook.now + outlook.estimates.startup()
    and slot.periods >= outlook.fleet.terms.periods(slot.rented_at, outlook.now)
}

spec fn Planner.fresh_slots(self) -> Int { @slots.count(slot => is_fresh(@outlook(), slot)) }

spec fn is_coming(outlook: Outlook, kind: Kind, group: Group, slot: Slot) -> Bool {
  slot.rented_for == kind
    and slot.rented_by == group
    and slot.builds == 0
    and slot.idle_machine is none
    and is_fresh(outlook, slot)
}

spec fn Planner.slots_coming_for(self, kind: Kind, group: Group) -> Int {
  @slots.count(slot => is_coming(@outlook(), kind, group, slot))
}

fn Planner.add_machine(edit self, name: Str, machine: Machine) {
  proved require @has_true_slots() and @fleet.machines.get(name) == machine
  claim @has_true_slots() and identical(@outlook(), (old self).outlook())
  claim old @spare_periods - @spare_periods
    == @outlook().expected_periods(machine) - machine.periods_committed(@fleet.terms, @now)
  claim @fresh_slots() >= (old self).fresh_slots() + Int(is_on_its_way(machine, @estimates, @now))
  claim every kind: Kind {
    every group: Group {
      @slots_coming_for(kind, group)
        >= (old self).slots_coming_for(kind, group)
          + Int(@outlook().is_on_its_way_for(kind, group, machine))
    }
  }

  claim (old @slots).is_prefix_of(@slots)
  claim if machine.state is :idle(_) { @slots.last()?.idle_machine == name }

  expected = forecast(machine, @fleet, @estimates, @policy, @now)
  var slot = Slot {
    machine: name,
    idle_machine: none,
    rented_at: machine.rented_at,
    free_at: expected.free_at,
    periods: expected.committed,
    projects: machine.projects,
    rented_for: machine.rented_for,
    rented_by: machine.rented_by,
  }

  // A start, a build or a release that's running late will get its periods whatever else is
  // planned.
  @spare_periods -= expected.overrun
  match machine.state {
    :idle(_) => {
      slot.idle_machine = name
      slot.set_aside = expected.overrun
    }
    :starting => slot.periods += expected.overrun
    :busy(build) => {
      slot.periods += expected.overrun
      slot.rented_for = none
      fleet.load(edit slot.projects, build.request.kind.project, @fleet.limits.projects_per_machine)
    }
    :stopping | :retired(_) | :releasing => return
  }

  @slots.push(slot)
}

// Once this is false, the rest of the queue can only wait, and needn't be looked at.
fn Planner.can_act_now(self) -> Bool {
  (@rentals_left > 0 and @spare_periods > 0) or @slots.any(slot => slot.idle_machine is not none)
}

fn Planner.new_rental(self) -> Slot {
  free_at = @now + @estimates.startup()
  Slot { idle_machine: none, rented_at: @now, free_at, periods: 0, projects: [] }
}

fn Planner.offer(self, slot: Slot, project: Text, times: BuildTimes) -> Offer {
  build_time = times.of(slot.projects.has(project))
  ends_at = slot.free_at + build_time
  until = ends_at + @policy.release_time
  more_periods = max(@fleet.terms.periods(slot.rented_at, until) - slot.periods, 0)
  Offer { build_time, ends_at, until, more_periods, set_aside: slot.set_aside }
}

fn Offer.fits(self, spare_periods: Int) -> Bool {
  @more_periods == 0 or @more_periods <= spare_periods + @set_aside
}

// What it takes from the spare periods.
fn Offer.cost(self) -> Int { max(@more_periods - @set_aside, 0) }

fn Planner.can_afford(self, offer: Offer) -> Bool { offer.fits(@spare_periods) }

fn Planner.patience(self) -> Duration {
  if @group is :urgent { 0s } else { @policy.patience }
}

fn Planner.score(self, offer: Offer) -> Moment { offer.ends_at + @patience() * offer.more_periods }

fn Planner.could_rent_for(self, request: Request) -> Bool {
  @can_afford(@offer(@new_rental(), request.kind.project, @estimates.build(request.kind)))
}

spec fn Planner.is_offered(
  self,
  index: Int,
  offer: Offer,
  project: Text,
  times: BuildTimes,
) -> Bool {
  slot = @slots.get(index) else return false
  offer.until == slot.free_at + times.of(slot.projects.has(project)) + @policy.release_time
    and offer.more_periods
      == max(@fleet.terms.periods(slot.rented_at, offer.until) - slot.periods, 0)
    and offer.set_aside == slot.set_aside
    and (offer.more_periods == 0 or offer.more_periods <= @spare_periods + slot.set_aside)
}

// If the cap has room for a rental, this is no worse.
spec fn Planner.beats_rental(self, best: (Int, Offer)?, times: BuildTimes) -> Bool {
  ends_at = @now + @estimates.startup() + times.cold
  periods = @fleet.terms.periods(@now, ends_at + @policy.release_time)
  periods > @spare_periods
    or (best is some((_, offer)) and @score(offer) <= ends_at + @patience() * periods)
}

// A cold build in a fresh slot begins no more periods than it would on a rental.
proof fn fresh_is_no_dearer(outlook: Outlook, slot: Slot, cold: Duration) {
  spec terms = outlook.fleet.terms
  spec until = slot.free_at + cold + outlook.policy.release_time
  spec rental_until = outlook.now + outlook.estimates.startup() + cold + outlook.policy.release_time
  spec more = max(terms.periods(slot.rented_at, until) - slot.periods, 0)
  spec rental_periods = terms.periods(outlook.now, rental_until)
  claim if is_fresh(outlook, slot) {
    more <= rental_periods
      and outlook.policy.patience * more <= outlook.policy.patience * rental_periods
  }
}

// Whether an urgent request would take a first build from an ordinary one of another kind.
fn Planner.displaces(self, slot: Slot, kind: Kind) -> Bool {
  @group is :urgent and slot.owner(:ordinary) is some(other) and other != kind
}

// Returns the best slot that the cap allows. A tie goes to the shorter build, then to the machine
// with the fewest assets to lose, and then to one where it displaces nobody.
fn Planner.best_slot(self, kind: Kind, times: BuildTimes) -> (Int, Offer)? {
  claim if result is some((index, offer)) { @is_offered(index, offer, kind.project, times) }
  claim if @slots.any(slot => is_fresh(@outlook(), slot)) { @beats_rental(result, times) }
  claim if result is none {
    every slot in @slots { not @can_afford(@offer(slot, kind.project, times)) }
  }

  quickest = min(times.warm, times.cold)
  var best: (Int, Offer)? = none, best_rank: (Moment, Duration, Int, Bool)? = none
  for index, slot in @slots {
    invariant best_rank.map(rank => rank.0) == best.map(((_, chosen)) => @score(chosen))
    invariant if @slots[..index].any(each => is_fresh(@outlook(), each)) {
      @beats_rental(best, times)
    }

    proof fresh_is_no_dearer(@outlook(), slot, times.cold)
    if best_rank is some((score, _, _, _)) and score < slot.free_at + quickest { continue }
    offer = @offer(slot, kind.project, times)
    rank = (@score(offer), offer.build_time, slot.projects.size, @displaces(slot, kind))
    if not @can_afford(offer) or (best_rank is some(to_beat) and to_beat <= rank) { continue }
    best = (index, offer)
    best_rank = rank
  }

  best
}

// Gives a request its place in the plan, or returns none if there's none to be had.
fn Planner.place(edit self, position: Int, request: Request) -> Place? {
  spec done = result?.step
  proved require @has_true_slots()
  claim (old self).loses_at_most(1, self)
  claim @rentals_left == old @rentals_left - Int(done is some(:rent(_, _)))
  claim if done is some(:rent(_, _)) { @rentals_left >= 0 }
  claim @has_true_slots() and identical(@outlook(), (old self).outlook())
  claim @spare_periods == old @spare_periods or 0 <= @spare_periods < old @spare_periods
  claim @fresh_slots() >= (old self).fresh_slots() - 1
  claim if done is some(:rent(_, _)) { (old self).fresh_slots() == 0 }
  claim if done is some(:rent(_, _)) { @is_rental(result, request.kind, old @spare_periods) }
  claim done is not some(:refuse(_))
  claim if done is none and (old @slots).all(slot => slot.idle_machine is not none) {
    identical(self, old self) and @has_no_slot_for(request)
  }

  claim if done is some(step) {
    (position_of(step) else position) == position
      and @outlook().budgets_for(step, request)
      and @outlook().added_periods(step) == old @spare_periods - @spare_periods
  }

  project = request.kind.project
  times = @estimates.build(request.kind)
  best = @best_slot(request.kind, times)
  rental = @offer(@new_rental(), project, times)
  is_rental_better = best is not some((_, offer)) or @score(rental) < @score(offer)
  if is_rental_better and @rentals_left > 0 and @can_afford(rental) {
    @rentals_left -= 1
    @slots.push(@new_rental())
    @book(@slots.size - 1, project, rental)
    return Place { slot: none, order: 0, offer: rental, step: :rent(request.kind, rental.until) }
  }

  (index, chosen) = try best
  @put(position, request, index, chosen)
}

fn Planner.put(edit self, position: Int, request: Request, index: Int, offer: Offer) -> Place {
  proved require @has_true_slots()
  proved require @is_offered(index, offer, request.kind.project, @estimates.build(request.kind))
  claim @has_true_slots() and identical(@outlook(), (old self).outlook())
  claim @spare_periods == old @spare_periods or 0 <= @spare_periods < old @spare_periods
  claim @fresh_slots() >= (old self).fresh_slots() - 1
  claim (old self).loses_at_most(Int(result.step is none), self)
  claim (result.step is none) == ((old @slots)[index].idle_machine is none)
  claim if result.step is some(step) {
    step is :assign(at, _, _)
      and at == position
      and @outlook().budgets_for(step, request)
      and @outlook().added_periods(step) == old @spare_periods - @spare_periods
  }

  idle_machine = @slots[index].idle_machine.take()
  order = @slots[index].builds
  @book(index, request.kind.project, offer)
  Place {
    slot: index,
    order,
    offer,
    step: idle_machine.map(name => Step.assign(position, name, offer.until)),
  }
}

fn Planner.book(edit self, index: Int, project: Str, offer: Offer) {
  @slots[index].add_build(project, offer, @fleet.limits.projects_per_machine)
  @spare_periods -= offer.cost()
}

fn Slot.add_build(edit self, project: Str, offer: Offer, room: fleet.Count) {
  @free_at = offer.ends_at
  @periods += offer.more_periods
  @set_aside = 0
  @builds += 1
  fleet.load(edit @projects, project, room)
}
