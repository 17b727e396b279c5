// Keeps a new machine's first build for the kind of request that it was rented for.
//
// The first draft of a plan keeps nothing. If one of a machine's own requests would rather have its
// first build than the place that it got, that's booked ahead of the queue in the next draft. So a
// machine is only kept for a request that takes it, and never stands idle for one.
part of planner

// A machine that hasn't begun a build. Requests are named by their positions in the queue.
type NewMachine {
  slot: Int,
  kind: Kind,
  is_ready: Bool,
  first_build: Offer,
  last_request: Int?,  // the youngest of its kind
  kept_for: Int? = none,
  is_spoken_for: Bool = false,  // by a request of its kind that this draft has reached
}

// A first build that's booked ahead of the queue. `machine` is an index in the new machines.
type Booking { machine: Int, step: Step? }

type Draft {
  new_machines: List<NewMachine>,
  bookings: Map<Int, Booking> = Map(),  // for the requests that haven't been reached
  // What the cap has left for more first builds, which get their money before the queue does.
  spare_periods: Int = 0,
  steps: List<Step> = [],
  // The requests that the cap leaves no way to build.
  stranded: Set<Int> = Set(),
  is_final: Bool = true,
}

fn Planner.settle(self, waiting: [Request]) -> List<Step> {
  if not @can_act_now() { return [] }
  var draft = @draft(waiting, @new_machines(waiting))
  stranded_anyway = draft.stranded

  // Each round keeps another machine, moves one to an older request or gives one up for good.
  loop {
    if draft.is_final {
      index = draft.costs_a_build(stranded_anyway) else return draft.steps
      _ = draft.new_machines.remove(index)
    }

    draft = @draft(waiting, draft.new_machines)
  }
}

fn Planner.new_machines(self, waiting: [Request]) -> List<NewMachine> {
  var found = List<NewMachine>()
  for index, slot in @slots {
    kind = slot.rented_for else continue
    found.push(NewMachine {
      slot: index,
      kind,
      is_ready: slot.idle_machine is not none,
      first_build: @offer(slot, kind.project, @estimates.build(kind)),
      last_request: waiting.find_last_where(request => request.kind == kind),
    })
  }

  found
}

fn Planner.draft(self, waiting: [Request], take new_machines: List<NewMachine>) -> Draft {
  var trial = copy self, draft = Draft { new_machines }
  for index, edit machine in draft.new_machines {
    machine.is_spoken_for = false
    position = machine.kept_for else continue
    place = trial.put(position, machine.kind.project, machine.slot, machine.first_build)
    draft.bookings[position] = Booking { machine: index, step: place.step }
  }

  draft.spare_periods = trial.spare_periods
  for position, request in waiting {
    if not trial.can_act_now() and not draft.may_be_contested(trial.slots, position) { break }
    if draft.bookings.swap_remove(position) is some(booking) {
      draft.new_machines[booking.machine].is_spoken_for = true
      first_build = draft.new_machines[booking.machine].first_build
      step =
        booking.step else trial.take_idle_instead(position, request.kind, first_build) else continue
      draft.steps.push(step)
      continue
    }

    place = trial.place(position, request)
    if place?.step is some(step) { draft.steps.push(step) }
    if place is none and not trial.could_rent_for(request) { draft.stranded.add(position) }
    draft.offer_own_machine(trial, position, request.kind, place)
  }

  draft
}

// An idle machine that was taken in an earlier draft may be free in this one, and be better than
// the starting one that's kept for a request. That leaves the starting one spare, so any rentals
// are left to the next plan.
fn Planner.take_idle_instead(edit self, position: Int, kind: Kind, kept: Offer) -> Step? {
  (index, offer) = try @best_slot(kind.project, @estimates.build(kind))
  if @slots[index].idle_machine is none or not @is_better(offer, kept) { return none }
  @rentals_left = 0
  @put(position, kind.project, index, offer).step
}

// Whether a request from here on may still want a new machine that has been given out.
fn Draft.may_be_contested(self, slots: [Slot], position: Int) -> Bool {
  not @bookings.is_empty() or @new_machines.any(machine => {
    not machine.is_spoken_for
      and not slots[machine.slot].projects.is_empty()
      and machine.last_request is some(last)
      and last >= position
  })
}

// Keeps a new machine for a request of its kind, unless the request has a better place.
fn Draft.offer_own_machine(edit self, planner: Planner, position: Int, kind: Kind, place: Place?) {
  index = @best_machine(planner, kind, place?.slot) else return
  edit machine = @new_machines[index]
  if place is some(given) and given.slot != machine.slot {
    if planner.is_better(given.offer, machine.first_build) { return }
  }

  machine.is_spoken_for = true
  if place is some(given) and given.slot == machine.slot and given.was_empty { return }
  if machine.kept_for is none { @spare_periods -= machine.first_build.cost() }
  machine.kept_for = position
  @is_final = false
}

// Of the machines that are still open to a kind, returns the best that the cap allows. A tie goes
// to the one in the slot that the request was given, which saves a draft.
fn Draft.best_machine(self, planner: Planner, kind: Kind, given: Int?) -> Int? {
  var best: Int? = none, best_rank: (Moment, Bool)? = none
  for index, machine in @new_machines {
    if machine.is_spoken_for or machine.kind != kind { continue }
    if machine.kept_for is none and not machine.first_build.fits(@spare_periods) { continue }
    rank = (planner.score(machine.first_build), given != machine.slot)
    if best_rank is some(to_beat) and to_beat <= rank { continue }
    best = index
    best_rank = rank
  }

  best
}

fn Planner.is_better(self, offer: Offer, other: Offer) -> Bool {
  (@score(offer), offer.build_time) < (@score(other), other.build_time)
}

// Returns a ready machine that's kept ahead of an older request, which the cap now leaves no way to
// build. One that's starting can stay kept, since nothing is refused until it's ready.
fn Draft.costs_a_build(self, stranded_anyway: Set<Int>) -> Int? {
  oldest = try @stranded.difference(stranded_anyway).keys().min()
  @new_machines.find_where(machine => {
    machine.is_ready and machine.kept_for is some(position) and position > oldest
  })
}
