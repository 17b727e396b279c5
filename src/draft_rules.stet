// The terms that the claims in drafts.stet use.
part of planner

// What `plan` claims of its assignments and rentals, in terms of the slots.
spec fn Planner.allows(self, steps: [Step], waiting: [Request]) -> Bool {
  added = steps.sum(step => @outlook().added_periods(step))
  is_in_order(steps, waiting.size)
    and (every step in steps {
      step is not :refuse(_) and @outlook().budgets_enough(step, waiting)
    })
    and (added == 0 or added <= @spare_periods)
    and steps.count(step => step is :rent(_, _)) <= max(waiting.size - @fresh_slots(), 0)
    and rentals_in(steps) <= max(@rentals_left, 0)
}

// How many of the machines that are coming for each ordinary kind may have been taken.
spec fn Planner.loses_at_most(self, count: Int, later: Planner) -> Bool {
  every kind: Kind {
    later.slots_coming_for(kind, :ordinary) >= @slots_coming_for(kind, :ordinary) - count
  }
}

// What the steps for so many requests leave for the next group.
spec fn Planner.leads_to(self, later: Planner, steps: [Step], requests: Int) -> Bool {
  later.has_true_slots()
    and identical(later.outlook(), @outlook())
    and later.group == @group
    and 0 <= @outlook().added_by(steps) <= @spare_periods - later.spare_periods
    and (later.rentals_left <= 0
      or @fresh_slots() <= requests + later.fresh_slots() - rentals_in(steps))
    and @loses_at_most(requests, later)
    and if @is_all_idle() and steps.is_empty() { identical(later, self) }
}

spec fn Planner.ends_well(self, draft: Draft, requests: Int) -> Bool {
  later = Planner {
    ..self,
    slots: draft.slots,
    spare_periods: draft.spare_periods,
    rentals_left: draft.rentals_left,
  }

  @leads_to(later, draft.steps, requests)
}

// Whether a machine is starting for a kind of request, and is as good for it as a rental.
spec fn Planner.is_coming_for(self, kind: Kind, line: Line) -> Bool {
  rental = @outlook().rental_end(kind)
  periods = @fleet.terms.periods(@now, rental)
  first_build = line.turns.first()?.offer else return false
  line.kind == kind
    and not line.is_ready
    and line.closed_at is none
    and first_build.build_time == @estimates.build(kind).cold
    and first_build.set_aside >= 0
    and first_build.more_periods <= periods
    and @score(first_build)
      <= @now + @estimates.startup() + @estimates.build(kind).cold + @patience() * periods
}

spec fn Planner.has_coming_machines(self, lines: [Line]) -> Bool {
  every kind: Kind {
    @machines_coming_for(kind, lines) >= @slots_coming_for(kind, @group)
  }
}

// All that `plan` needs of the last draft.
spec fn Planner.is_sound(self, steps: [Step], waiting: [Request]) -> Bool {
  @allows(steps, waiting) and @misses_no_build(steps, waiting) and every kind: Kind {
    rentals_for(kind, steps)
      <= max(requests_for(kind, waiting) - @slots_coming_for(kind, @group), 0)
  }
}

// What holds once a draft has played the requests before `end`.
spec fn Planner.has_drafted(self, drafter: Drafter, waiting: [Request], end: Int) -> Bool {
  drafter.trial.has_true_slots()
    and identical(drafter.trial.outlook(), @outlook())
    and drafter.trial.group == @group
    and @has_sound_steps(drafter, waiting, end)
    and @pays_for_steps(drafter)
    and @uses_coming_machines(drafter, end + drafter.bookings.size)
    and @uses_own_machines(drafter, waiting[..end])
    and @has_missed_no_build(drafter, waiting[..end])
}

// The steps are for requests before `end`, and the bookings for the rest.
spec fn Planner.has_sound_steps(self, drafter: Drafter, waiting: [Request], end: Int) -> Bool {
  is_in_order(drafter.steps, end)
    and are_sound(@outlook(), drafter.bookings, waiting, end)
    and every step in drafter.steps {
      step is not :refuse(_) and @outlook().budgets_enough(step, waiting)
    }
}

// The spare periods had room for the steps and the bookings, and have been charged for them.
spec fn Planner.pays_for_steps(self, drafter: Drafter) -> Bool {
  left = drafter.trial.spare_periods
  added = drafter.steps.sum(step => @outlook().added_periods(step))
  0 <= added <= @spare_periods - left - booked_periods(@outlook(), drafter.bookings)
    and (left == @spare_periods or left >= 0)
}

// So many requests have been played or booked. They've kept to the rentals that were allowed, and
// have only rented once the fresh slots were taken.
spec fn Planner.uses_coming_machines(self, drafter: Drafter, requests: Int) -> Bool {
  trial = drafter.trial
  rentals = rentals_in(drafter.steps)
  @loses_at_most(requests, trial)
    and rentals + max(trial.rentals_left, 0) <= max(@rentals_left, 0)
    and (trial.rentals_left <= 0 or @fresh_slots() <= requests + trial.fresh_slots() - rentals)
    and rentals <= max(requests - @fresh_slots(), 0)
}

// Unless there has to be another draft, each kind has only rented once the machines that are coming
// for it were taken.
spec fn Planner.uses_own_machines(self, drafter: Drafter, played: [Request]) -> Bool {
  handout = drafter.handout
  if handout.is_final {
    drafter.trial.spare_periods <= handout.periods_for_turns and every kind: Kind {
      rentals = rentals_for(kind, drafter.steps)
      coming = @machines_coming_for(kind, handout.lines)
      rentals + coming <= requests_for(kind, played) + @still_open_to(kind, handout.lines)
        and rentals <= max(requests_for(kind, played) - coming, 0)
    }
  }
}

// If every machine is idle, and nothing has been done so far, none could build those requests.
spec fn Planner.has_missed_no_build(self, drafter: Drafter, played: [Request]) -> Bool {
  if @is_all_idle() and drafter.steps.is_empty() and not has_step(drafter.bookings) {
    drafter.bookings.is_empty()
      and identical(drafter.trial, self)
      and every request in played { @has_no_slot_for(request) }
  }
}

// Each booking is for a request from `start` on, and budgets what that needs.
spec fn are_sound(
  outlook: Outlook,
  bookings: Map<Int, Booking>,
  waiting: [Request],
  start: Int,
) -> Bool {
  every position, booking in bookings {
    start <= position
      and waiting.get(position) is some(request)
      and if booking.step is some(step) {
        step is :assign(at, _, _) and at == position and outlook.budgets_for(step, request)
      }
  }
}

spec fn has_step(bookings: Map<Int, Booking>) -> Bool {
  any _, booking in bookings { booking.step is not none }
}

spec fn booked_periods(outlook: Outlook, bookings: Map<Int, Booking>) -> Int {
  bookings.values().sum(booking => if booking.step is some(step) {
    max(outlook.added_periods(step), 0)
  } else {
    0
  })
}

spec fn Planner.machines_coming_for(self, kind: Kind, lines: [Line]) -> Int {
  lines.count(line => @is_coming_for(kind, line))
}

spec fn Planner.has_same_machines_coming(self, lines: [Line], others: [Line]) -> Bool {
  every kind: Kind {
    @machines_coming_for(kind, lines) == @machines_coming_for(kind, others)
  }
}

spec fn Planner.still_open_to(self, kind: Kind, lines: [Line]) -> Int {
  lines.count(line => @is_coming_for(kind, line) and line.takers.is_empty())
}

// At most one more machine is spoken for, and it's of this kind.
spec fn Planner.speaks_for_one(self, kind: Kind, before: [Line], after: [Line]) -> Bool {
  every each: Kind {
    @machines_coming_for(each, after) == @machines_coming_for(each, before)
      and @still_open_to(each, after) >= @still_open_to(each, before) - Int(each == kind)
  }
}

// Whether a place is a rental that the spare periods pay for.
spec fn Planner.is_rental(self, place: Place?, kind: Kind, spare_periods: Int) -> Bool {
  cold = @estimates.build(kind).cold
  place is some(given)
    and given.slot is none
    and given.offer.build_time == cold
    and given.offer.ends_at == @now + @estimates.startup() + cold
    and given.offer.more_periods == @fleet.terms.periods(@now, @outlook().rental_end(kind))
    and given.offer.more_periods <= spare_periods
}

spec fn Planner.is_all_idle(self) -> Bool { @slots.all(slot => slot.idle_machine is not none) }

spec fn Planner.has_no_slot_for(self, request: Request) -> Bool {
  every slot in @slots {
    not @can_afford(@offer(slot, request.kind.project, @estimates.build(request.kind)))
  }
}

// If every machine is idle, doing nothing means that the cap lets none of them build any request.
spec fn Planner.misses_no_build(self, steps: [Step], waiting: [Request]) -> Bool {
  if @is_all_idle() and steps.is_empty() {
    every request in waiting { @has_no_slot_for(request) }
  }
}
