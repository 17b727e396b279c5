// Keeps a new machine's first build for the kind of request that it was rented for.
//
// The first draft of a plan keeps nothing. If one of a machine's own requests would rather have its
// first build than the place that it got, that's booked ahead of the queue in the next draft. So a
// machine is only kept for a request that takes it, and never stands idle for one.
part of planner

// A machine that hasn't begun a build. Requests are named by their positions in the queue.
type NewMachine {
  slot: Int,
  kind: Kind,
  is_ready: Bool,
  first_build: Offer,
  kept_for: Int? = none,
  is_spoken_for: Bool = false,  // by a request of its kind that this draft has reached
}

// A first build that's booked ahead of the queue. It has no step if its machine is still starting.
type Booking { step: Step? }

type Draft {
  new_machines: List<NewMachine>,
  // What the cap has left for more first builds, which get their money before the queue does.
  spare_periods: Int = 0,
  steps: List<Step> = [],
  // The requests that the cap leaves no way to build, as far as the queue was played.
  stranded: Set<Int> = Set(),
  is_final: Bool = true,
}

// Returns the assignments and rentals of the last draft.
fn Planner.settle(self, waiting: [Request]) -> List<Step> {
  proved require @has_true_slots()
  claim @allows(result, waiting) and @misses_no_build(result, waiting)
  claim every kind: Kind {
    rentals_for(kind, result) <= max(requests_for(kind, waiting) - @slots_coming_for(kind), 0)
  }

  if not @can_act_now() { return [] }
  var draft = @draft(waiting, @new_machines())

  // Each round keeps another machine, moves one to an older request or gives up the ready ones.
  loop {
    invariant @allows(draft.steps, waiting) and @misses_no_build(draft.steps, waiting)
    invariant every kind: Kind {
      @machines_coming_for(kind, draft.new_machines) >= @slots_coming_for(kind)
    }

    invariant if draft.is_final {
      every kind: Kind {
        rentals_for(kind, draft.steps)
          <= max(requests_for(kind, waiting) - @slots_coming_for(kind), 0)
      }
    }

    if draft.is_final {
      if not @costs_a_build(waiting, draft.new_machines) { return draft.steps }

      // One that's starting stays kept, or its request could rent another while it's on its way.
      draft.new_machines.retain(machine => not machine.is_ready)
    }

    draft = @draft(waiting, draft.new_machines)
  }
}

fn Planner.new_machines(self) -> List<NewMachine> {
  claim every kind: Kind {
    @machines_coming_for(kind, result) >= @slots_coming_for(kind)
  }

  var found = List<NewMachine>()
  for index, slot in @slots {
    invariant every kind: Kind {
      @machines_coming_for(kind, found)
        >= @slots[..index].count(each => is_coming(@outlook(), kind, each))
    }

    kind = slot.rented_for else continue
    times = @estimates.build(kind)
    proof fresh_is_no_dearer(@outlook(), slot, times.cold)
    found.push(NewMachine {
      slot: index,
      kind,
      is_ready: slot.idle_machine is not none,
      first_build: @offer(slot, kind.project, times),
    })
  }

  found
}

// Books the first build of each machine that's kept, and returns the bookings by position.
fn Planner.book_kept(
  edit self,
  waiting: [Request],
  new_machines: [NewMachine],
) -> Map<Int, Booking> {
  proved require @has_true_slots()
  claim @has_true_slots() and identical(@outlook(), (old self).outlook())
  claim are_sound(@outlook(), result, waiting, 0)
  claim booked_periods(@outlook(), result) <= old @spare_periods - @spare_periods
  claim @spare_periods == old @spare_periods or 0 <= @spare_periods < old @spare_periods
  claim @fresh_slots() + result.size >= (old self).fresh_slots()
  claim if (old self).is_all_idle() and not has_step(result) {
    result.is_empty() and identical(self, old self)
  }

  var bookings = Map<Int, Booking>()
  for machine in new_machines {
    invariant booked_periods(@outlook(), bookings) <= old @spare_periods - @spare_periods

    position = machine.kept_for else continue
    request = waiting[position]
    offer = @offer(@slots[machine.slot], request.kind.project, @estimates.build(request.kind))
    if bookings.has(position) { panic("only one machine is kept for a request") }
    if not @can_afford(offer) {
      panic("a machine is only kept if the cap allows its first build")
    }

    step = @put(position, request, machine.slot, offer).step
    bookings[position] = Booking { step }
  }

  bookings
}

fn Planner.draft(
  self,
  waiting: [Request],
  take new_machines: List<NewMachine>,
  plays_all: Bool = false,
) -> Draft {
  proved require @has_true_slots()
  claim @allows(result.steps, waiting) and @misses_no_build(result.steps, waiting)
  claim every kind: Kind {
    @machines_coming_for(kind, result.new_machines) == @machines_coming_for(kind, old new_machines)
  }

  claim if result.is_final {
    every kind: Kind {
      rentals_for(kind, result.steps)
        <= max(requests_for(kind, waiting) - @machines_coming_for(kind, old new_machines), 0)
    }
  }

  for edit machine in new_machines { machine.is_spoken_for = false }
  prove every kind: Kind {
    @still_open_to(kind, new_machines) == @machines_coming_for(kind, old new_machines)
  }

  var trial = copy self
  var bookings = trial.book_kept(waiting, new_machines)
  var draft = Draft { new_machines, spare_periods: trial.spare_periods }
  var steps = List<Step>(), contender = -1
  for position, request in waiting {
    invariant trial.has_true_slots() and identical(trial.outlook(), @outlook())
    invariant is_in_order(steps, position) and are_sound(@outlook(), bookings, waiting, position)
    invariant every step in steps { step is not :refuse(_) }
    invariant every step in steps { @outlook().reserves_enough(step, waiting) }
    invariant 0
      <= steps.sum(step => @outlook().added_periods(step))
      <= @spare_periods - trial.spare_periods - booked_periods(@outlook(), bookings)
    invariant trial.spare_periods == @spare_periods or trial.spare_periods >= 0
    invariant trial.rentals_left <= 0
      or @fresh_slots()
        <= position + bookings.size + trial.fresh_slots() - steps.count(step => step is :rent(_, _))
    invariant steps.count(step => step is :rent(_, _))
      <= max(position + bookings.size - @fresh_slots(), 0)

    invariant every kind: Kind {
      @machines_coming_for(kind, draft.new_machines) == @machines_coming_for(kind, old new_machines)
    }

    invariant if @is_all_idle() and steps.is_empty() and not has_step(bookings) {
      bookings.is_empty()
        and identical(trial, self)
        and every earlier in waiting[..position] { @has_no_slot_for(earlier) }
    }

    invariant if draft.is_final { trial.spare_periods <= draft.spare_periods }
    invariant every kind: Kind {
      rentals_for(kind, steps) + @machines_coming_for(kind, old new_machines)
          <= requests_for(kind, waiting[..position]) + @still_open_to(kind, draft.new_machines)
        or not draft.is_final
    }

    invariant every kind: Kind {
      rentals_for(kind, steps) <= max(
        requests_for(kind, waiting[..position]) - @machines_coming_for(kind, old new_machines),
        0,
      ) or not draft.is_final
    }

    // With nothing more to do now, the queue is only played on for those who may want their
    // machine.
    if not plays_all and position > contender and bookings.is_empty() and not trial.can_act_now() {
      contender = position + (draft.find_contender(trial.slots, waiting[position..]) else break)
    }

    if bookings.swap_remove(position) is some(booking) {
      spec before = draft.new_machines
      kept = draft.reach_booking(position, request.kind)
      prove @speaks_for_one(request.kind, before, draft.new_machines)
      if booking.step is some(step) {
        steps.push(step)
      } else if kept is some(offer)
          and trial.take_idle_instead(position, request, offer) is some(step) {
        steps.push(step)
      }

      continue
    }

    place = trial.place(position, request)
    if place?.step is some(step) { steps.push(step) }
    if place is none and not trial.could_rent_for(request) { draft.stranded.add(position) }
    draft.offer_own_machine(self, position, request.kind, place)
  }

  draft.steps = steps
  draft
}

// An idle machine that was taken in an earlier draft may be free in this one, and be better than
// the starting one that's kept for a request. That leaves the starting one spare, so any rentals
// are left to the next plan.
fn Planner.take_idle_instead(edit self, position: Int, request: Request, kept: Offer) -> Step? {
  proved require @has_true_slots()

  (index, offer) = try @best_slot(request.kind.project, @estimates.build(request.kind))
  if @slots[index].idle_machine is none or not @is_better(offer, kept) { return none }
  @rentals_left = 0
  @put(position, request, index, offer).step
}

// Finds the first request of a kind whose new machine has been given to another.
fn Draft.find_contender(self, slots: [Slot], rest: [Request]) -> Int? {
  var kinds = Set<Kind>()
  for machine in @new_machines {
    is_taken = not slots[machine.slot].projects.is_empty()
    if is_taken and not machine.is_spoken_for { kinds.add(machine.kind) }
  }

  if kinds.is_empty() { none } else { rest.find_where(request => kinds.has(request.kind)) }
}

// Keeps a new machine for a request of its kind, unless the request has a better place.
fn Draft.offer_own_machine(edit self, planner: Planner, position: Int, kind: Kind, place: Place?) {
  claim planner.speaks_for_one(kind, old @new_machines, @new_machines)
  claim if @is_final { old @is_final and @spare_periods == old @spare_periods }
  claim if @is_final and planner.is_rental(place, kind, old @spare_periods) {
    planner.still_open_to(kind, old @new_machines) == 0
  }

  index = @best_machine(planner, kind, place) else return
  edit machine = @new_machines[index]
  machine.is_spoken_for = true
  if place is some(given) and given.slot == machine.slot and given.was_empty { return }
  if machine.kept_for is none { @spare_periods -= machine.first_build.cost() }
  machine.kept_for = position
  @is_final = false
}

// Of the machines that are still open to a kind, returns the best that the cap allows, if it's as
// good as the request's place. A tie goes to one that's ready, and then to the one that it was
// given, which saves a draft.
fn Draft.best_machine(self, planner: Planner, kind: Kind, place: Place?) -> Int? {
  claim if result is some(index) { @new_machines.get(index)?.kind == kind }
  claim if result is none and planner.is_rental(place, kind, @spare_periods) {
    planner.still_open_to(kind, @new_machines) == 0
  }

  var best: Int? = none, best_rank: (Moment, Bool, Bool)? = none
  for index, machine in @new_machines {
    invariant (best is none) == (best_rank is none)
    invariant if best is none and planner.is_rental(place, kind, @spare_periods) {
      planner.still_open_to(kind, @new_machines[..index]) == 0
    }

    if machine.is_spoken_for or machine.kind != kind { continue }
    offer = machine.first_build
    if machine.kept_for is none and not offer.fits(@spare_periods) { continue }
    is_elsewhere = place?.slot != machine.slot
    if is_elsewhere and place is some(given) and planner.is_better(given.offer, offer) { continue }
    rank = (planner.score(offer), not machine.is_ready, is_elsewhere)
    if best_rank is some(to_beat) and to_beat <= rank { continue }
    best = index
    best_rank = rank
  }

  best
}

// Marks the machine that's booked for a request, and returns its first build. That's none if an
// older request has taken the booking over, which makes another draft necessary.
fn Draft.reach_booking(edit self, position: Int, kind: Kind) -> Offer? {
  edit machine =
    try @new_machines.first_where(each => each.kind == kind and each.kept_for == position)
  machine.is_spoken_for = true
  machine.first_build
}

fn Planner.is_better(self, offer: Offer, other: Offer) -> Bool {
  (@score(offer), offer.build_time) < (@score(other), other.build_time)
}

// Whether a ready machine is kept, and the cap leaves no way to build a request that would be built
// if none were.
fn Planner.costs_a_build(self, waiting: [Request], new_machines: [NewMachine]) -> Bool {
  proved require @has_true_slots()

  if not new_machines.any(each => each.is_ready and each.kept_for is not none) { return false }
  stranded = @draft(waiting, new_machines, plays_all: true).stranded
  not (stranded.is_empty() or @draft(waiting, [], plays_all: true).stranded.has_all(stranded))
}
