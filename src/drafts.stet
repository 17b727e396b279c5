// Keeps a machine for the builds in its lineup, and a new one's first build for the kind of request
// that it was rented for.
//
// The first draft of a plan keeps nothing. If a request would rather have such a turn than the
// place that it got, that's booked ahead of the queue in the next draft. So a machine is only kept
// for a request that takes it, and never stands idle for one.
part of planner

// A build that a machine may be kept for. Its offer supposes that the earlier turns are taken.
type Turn { order: Int, offer: Offer }

// The turns that one kind of request has on one machine, which go to the oldest that want them.
// Requests are named by their positions in the queue.
type Line {
  slot: Int,
  kind: Kind,
  is_ready: Bool,
  closed_at: Moment? = none,  // none while the machine is new
  // It's for a first build that has since been planned for another kind, and only saves a rental.
  is_last_resort: Bool = false,
  turns: List<Turn>,
  kept_for: List<Int> = [],  // Their turns are booked ahead of the queue.
  takers: List<Int> = [],    // as far as this draft has got
}

fn Line.next_turn(self) -> read Turn? { @turns.get(@takers.size) }

fn Line.is_next_kept(self) -> Bool { @takers.size < @kept_for.size }

// Whether a place that came without a booking is its next turn, or that turn moved up.
fn Line.is_next(self, place: Place) -> Bool {
  turn = @next_turn() else return false
  place.slot == @slot
    and not @is_next_kept()
    and place.order <= turn.order
    and place.offer.ends_at <= turn.offer.ends_at
}

// A request that was put back is at the front of the queue, so it has first choice.
fn Line.is_open_to(self, request: Request) -> Bool {
  came_at = request.urgent_since else request.queued_at
  @kind == request.kind and (@closed_at is not some(time) or came_at <= time or request.is_requeued)
}

// Whether another build has been planned in the place of its next turn.
fn Line.is_overtaken(self, slots: [Slot]) -> Bool {
  if @is_last_resort { return false }  // That build was planned there first.
  turn = @next_turn() else return false
  slot = slots[@slot]
  slot.builds > turn.order or slot.free_at + turn.offer.build_time > turn.offer.ends_at
}

// A build that's booked ahead of the queue. It has no step unless it begins now.
type Booking { step: Step? }

// The slot that was given to the request at a position in the queue.
type Placement { slot: Int, position: Int }

// A turn that's kept for the request at a position in the queue.
type KeptTurn { order: Int, slot: Int, position: Int }

// The turns, while a draft hands them out.
type Handout {
  lines: List<Line>,
  // What the cap has left for more turns, which get their money before the queue does.
  periods_for_turns: Int,
  is_final: Bool = true,  // until a request wants a turn that wasn't kept for it
}

// The scratch work of a draft, part of the way through the queue.
type Drafter {
  trial: Planner,               // a copy that has the builds so far
  bookings: Map<Int, Booking>,  // for the positions that haven't been reached
  handout: Handout,
  steps: List<Step> = [],
  placed: List<Placement> = [],
  stranded: Set<Int> = Set(),
}

// What came of playing the queue once.
type Draft {
  steps: List<Step>,
  // Unless it's final, the next draft has to keep what these lines now say.
  lines: List<Line>,
  is_final: Bool,
  played: Int,              // how far the queue was played
  placed: List<Placement>,  // the requests that weren't booked, and got a place
  stranded: Set<Int>,       // those that the cap leaves no way to build
  // What the planner is left with.
  slots: List<Slot>,
  spare_periods: Int,
  rentals_left: Int,
}

// Returns one group's assignments and rentals, and leaves the planner and the lineups as the plan
// has them. If it doesn't play the whole queue, nothing more can be done now for any group.
fn Planner.choose_steps(
  edit self,
  waiting: [Request],
  edit by_group: ByGroup<Lineups>,
) -> List<Step> {
  proved require @has_true_slots()
  claim (old self).is_sound(result, waiting) and (old self).leads_to(self, result, waiting.size)

  if not @can_act_now() { return [] }
  edit lineups = by_group.of(@group)
  has_seen_all = @line_up_newcomers(waiting, edit lineups)
  draft = @settle(waiting, lineups)
  lineups.update(draft, waiting, @now)

  // The requests that a plan didn't reach may still have room on its rentals.
  unseen = waiting.size - draft.played
  lineups.newcomers = if unseen == 0 or not lineups.unnamed.is_empty() {
    :at_back(unseen)
  } else if has_seen_all {
    :at_back(0)
  } else {
    :behind_backlog
  }

  if @group is :urgent { by_group.ordinary.drop_rushed_turns(draft, waiting) }
  @slots = draft.slots
  @spare_periods = draft.spare_periods
  @rentals_left = draft.rentals_left
  draft.steps
}

// Returns the draft that keeps the most without getting a request refused.
fn Planner.settle(self, waiting: [Request], lineups: Lineups) -> Draft {
  proved require @has_true_slots()
  claim @is_sound(result.steps, waiting) and @ends_well(result, waiting.size)

  full = @redraft(waiting, @with_lineups(@first_builds(), lineups))
  if full is some(draft) and (not @could_give_way(draft.lines) or @has_money_for_all(waiting)) {
    return draft
  }

  // A later plan may give the lineups up, so the first builds have to be harmless without them.
  plain = @redraft(waiting, @first_builds()) else panic("the cap allows each first build")
  if @costs_a_build(waiting, plain.lines) {
    // One that's starting stays kept, or its request could rent another while it's on its way.
    starting = plain.lines.filter(line => not line.is_ready)
    return @redraft(waiting, starting) else panic("the cap allows each first build")
  }

  if full is some(draft) and not @costs_a_build(waiting, draft.lines) { draft } else { plain }
}

// Drafts until no request wants a turn that it didn't get. Returns none if the cap doesn't allow
// the turns that would have to be kept.
fn Planner.redraft(self, waiting: [Request], take lines: List<Line>) -> Draft? {
  proved require @has_true_slots() and @has_coming_machines(lines)
  claim if result is some(draft) {
    @is_sound(draft.steps, waiting)
      and @ends_well(draft, waiting.size)
      and @has_coming_machines(draft.lines)
  }

  // Each round keeps another turn, or moves one to an older request.
  while @can_book(waiting, lines) {
    draft = @draft(waiting, lines)
    if draft.is_final { return draft }
    lines = draft.lines
  }

  none
}

// Returns a line for each new machine, with just its first build.
fn Planner.first_builds(self) -> List<Line> {
  claim @has_coming_machines(result)

  var found = List<Line>()
  for index, slot in @slots {
    invariant every kind: Kind {
      @machines_coming_for(kind, found)
        >= @slots[..index].count(each => is_coming(@outlook(), kind, @group, each))
    }

    kind = slot.owner(@group) else continue
    times = @estimates.build(kind)
    proof fresh_is_no_dearer(@outlook(), slot, times.cold)
    found.push(Line {
      slot: index,
      kind,
      is_ready: slot.idle_machine is not none,
      turns: [Turn { order: 0, offer: @offer(slot, kind.project, times) }],
    })
  }

  found
}

// Returns the turns that are kept, with the first builds first.
fn kept_turns(lines: [Line]) -> List<KeptTurn> {
  var kept = List<KeptTurn>()
  for line in lines {
    for index, position in line.kept_for {
      kept.push(KeptTurn { order: line.turns[index].order, slot: line.slot, position })
    }
  }

  kept.sort_by(turn => turn.order)
  kept
}

// A turn may cost more than its offer said, if an earlier one that would have paid for its period
// or fetched its assets isn't kept.
fn Planner.can_book(self, waiting: [Request], lines: [Line]) -> Bool {
  var trial = copy self
  for KeptTurn { slot, position, .. } in kept_turns(lines) {
    kind = waiting[position].kind
    offer = trial.offer(trial.slots[slot], kind.project, @estimates.build(kind))
    if not trial.can_afford(offer) { return false }
    trial.book(slot, kind.project, offer)
  }

  true
}

// Books each turn that's kept, and returns the bookings by position.
fn Planner.book_kept(edit self, waiting: [Request], lines: [Line]) -> Map<Int, Booking> {
  proved require @has_true_slots()
  claim @has_true_slots() and identical(@outlook(), (old self).outlook())
  claim are_sound(@outlook(), result, waiting, 0)
  claim booked_periods(@outlook(), result) <= old @spare_periods - @spare_periods
  claim @spare_periods == old @spare_periods or 0 <= @spare_periods < old @spare_periods
  claim @fresh_slots() + result.size >= (old self).fresh_slots()
  claim (old self).loses_at_most(result.size, self)
  claim if (old self).is_all_idle() and not has_step(result) {
    result.is_empty() and identical(self, old self)
  }

  var bookings = Map<Int, Booking>()
  for KeptTurn { slot, position, .. } in kept_turns(lines) {
    request = waiting[position]
    offer = @offer(@slots[slot], request.kind.project, @estimates.build(request.kind))
    if bookings.has(position) { panic("only one machine is kept for a request") }
    if not @can_afford(offer) { panic("a machine is only kept if the cap allows the build") }

    step = @put(position, request, slot, offer).step
    bookings[position] = Booking { step }
  }

  bookings
}

// Plays the queue once, after booking the turns that the lines keep.
fn Planner.draft(
  self,
  waiting: [Request],
  take lines: List<Line>,
  plays_all: Bool = false,
) -> Draft {
  proved require @has_true_slots()
  claim @allows(result.steps, waiting) and @misses_no_build(result.steps, waiting)
  claim @ends_well(result, waiting.size)
  claim @has_same_machines_coming(result.lines, old lines)
  claim if result.is_final {
    every kind: Kind {
      rentals_for(kind, result.steps)
        <= max(requests_for(kind, waiting) - @machines_coming_for(kind, old lines), 0)
    }
  }

  var drafter = @begin_draft(waiting, lines)
  var contender = -1, played = 0
  for position in 0..waiting.size {
    invariant @has_drafted(drafter, waiting, position)
    invariant @has_same_machines_coming(drafter.handout.lines, old lines)

    // With nothing more to do now, the queue is only played on for those who may want their
    // machine.
    if not plays_all and position > contender and not drafter.has_more_to_do() {
      rest = waiting[position..]
      contender = position + (drafter.handout.find_contender(drafter.trial.slots, rest) else break)
    }

    if drafter.bookings.has(position) {
      drafter.play_booked(self, waiting, position)
    } else {
      drafter.play_unbooked(self, waiting, position)
    }

    played = position + 1
  }

  // This saves the prover a long search.
  prove drafter.bookings.is_empty() and @leads_to(drafter.trial, drafter.steps, waiting.size)
  drafter.finish(played)
}

fn Planner.begin_draft(self, waiting: [Request], take lines: List<Line>) -> Drafter {
  proved require @has_true_slots()
  claim @has_drafted(result, waiting, 0)
  claim @has_same_machines_coming(result.handout.lines, old lines)

  for edit line in lines { line.takers.clear() }
  prove every kind: Kind {
    @still_open_to(kind, lines) == @machines_coming_for(kind, old lines)
  }

  var trial = copy self
  bookings = trial.book_kept(waiting, lines)
  handout = Handout { lines, periods_for_turns: trial.spare_periods }
  Drafter { trial, bookings, handout }
}

fn Drafter.has_more_to_do(self) -> Bool { not @bookings.is_empty() or @trial.can_act_now() }

// This and `play_unbooked` play the next request. `start` is the planner as it was before the
// draft.
fn Drafter.play_booked(edit self, start: Planner, waiting: [Request], position: Int) {
  proved require @bookings.has(position) and start.has_drafted(self, waiting, position)
  claim start.has_drafted(self, waiting, position + 1)
  claim start.has_same_machines_coming(@handout.lines, old @handout.lines)

  request = waiting[position]
  booking = @bookings.swap_remove(position) else panic("it has a booking")
  kept = @handout.reach_booking(position, request.kind)
  prove start.speaks_for_one(request.kind, old @handout.lines, @handout.lines)
  if booking.step is some(step) {
    @steps.push(step)
  } else if kept is some(offer)
      and @trial.take_idle_instead(position, request, offer) is some(step) {
    @steps.push(step)
  }

  // Offering it another turn now saves a draft for each request that it displaces in turn.
  if kept is none and not @handout.is_final {
    @handout.offer_turn(start, position, request, @trial.fallback_for(request))
  }
}

fn Drafter.play_unbooked(edit self, start: Planner, waiting: [Request], position: Int) {
  proved require 0 <= position < waiting.size and not @bookings.has(position)
  proved require start.has_drafted(self, waiting, position)
  claim start.has_drafted(self, waiting, position + 1)
  claim start.has_same_machines_coming(@handout.lines, old @handout.lines)

  request = waiting[position]
  place = @trial.place(position, request)
  if place is some(given) {
    if given.step is some(step) { @steps.push(step) }
    @placed.push(Placement { slot: given.slot else (@trial.slots.size - 1), position })
  } else if not @trial.could_rent_for(request) {
    @stranded.add(position)
  }

  @handout.offer_turn(start, position, request, place)
}

fn Drafter.finish(take self, played: Int) -> Draft {
  Draft {
    steps: @steps,
    lines: @handout.lines,
    is_final: @handout.is_final,
    played,
    placed: @placed,
    stranded: @stranded,
    slots: @trial.slots,
    spare_periods: @trial.spare_periods,
    rentals_left: @trial.rentals_left,
  }
}

// An idle machine that was taken in an earlier draft may be free in this one, and be better than
// the turn that's kept for a request. That leaves the turn spare, so any rentals
// are left to the next plan.
fn Planner.take_idle_instead(edit self, position: Int, request: Request, kept: Offer) -> Step? {
  proved require @has_true_slots()

  (index, offer) = try @best_slot(request.kind, @estimates.build(request.kind))
  if @slots[index].idle_machine is none or not @is_better(offer, kept) { return none }
  @rentals_left = 0
  @put(position, request, index, offer).step
}

// The place that a request would get on the machines so far, without putting it there.
fn Planner.fallback_for(self, request: Request) -> Place? {
  (index, offer) = try @best_slot(request.kind, @estimates.build(request.kind))
  Place { slot: index, order: @slots[index].builds, offer, step: none }
}

// Finds the first request that could claim a turn that has been given to another.
fn Handout.find_contender(self, slots: [Slot], rest: [Request]) -> Int? {
  var kinds = Set<Kind>()
  for line in @lines {
    if line.is_overtaken(slots) { kinds.add(line.kind) }
  }

  if kinds.is_empty() { return none }
  rest.find_where(request => {
    kinds.has(request.kind)
      and @lines.any(line => line.is_open_to(request) and line.is_overtaken(slots))
  })
}

// Gives a request a turn of its kind, unless it has a better place.
fn Handout.offer_turn(edit self, planner: Planner, position: Int, request: Request, place: Place?) {
  claim planner.speaks_for_one(request.kind, old @lines, @lines)
  claim if @is_final {
    old @is_final and @periods_for_turns == old @periods_for_turns
  }

  claim if @is_final and planner.is_rental(place, request.kind, old @periods_for_turns) {
    planner.still_open_to(request.kind, old @lines) == 0
  }

  index = @best_line(planner, request, place) else return
  edit line = @lines[index]
  is_given = place is some(given) and line.is_next(given)
  cost = if line.is_next_kept() { 0 } else { line.turns[line.takers.size].offer.cost() }
  line.takers.push(position)
  if is_given { return }

  // The line's earlier turns are kept too, and its later ones are offered again.
  @periods_for_turns -= cost
  line.kept_for.truncate(line.takers.size - 1)
  line.kept_for.extend(line.takers[line.kept_for.size..])
  @is_final = false
}

// Of the lines that are open to a request, returns the one whose next turn is the best that the cap
// allows, if that's as good as the request's place. A tie goes to a machine that's ready, and then
// to the one that it was given, which saves a draft.
fn Handout.best_line(self, planner: Planner, request: Request, place: Place?) -> Int? {
  claim if result is some(index) { @lines.get(index)?.kind == request.kind }
  claim if result is none and planner.is_rental(place, request.kind, @periods_for_turns) {
    planner.still_open_to(request.kind, @lines) == 0
  }

  var best: Int? = none, best_rank: (Moment, Bool, Bool)? = none
  for index, line in @lines {
    invariant (best is none) == (best_rank is none)
    invariant if best is none and planner.is_rental(place, request.kind, @periods_for_turns) {
      planner.still_open_to(request.kind, @lines[..index]) == 0
    }

    turn = line.next_turn() else continue
    if not line.is_open_to(request) { continue }
    if line.is_last_resort and place?.slot is not none { continue }
    offer = turn.offer
    if not line.is_next_kept() and not offer.fits(@periods_for_turns) { continue }
    is_elsewhere = place?.slot != line.slot
    if is_elsewhere and place is some(given) and planner.is_better(given.offer, offer) { continue }
    rank = (planner.score(offer), not line.is_ready, is_elsewhere)
    if best_rank is some(to_beat) and to_beat <= rank { continue }
    best = index
    best_rank = rank
  }

  best
}

// Gives a request the turn that's booked for it, and returns its offer. That's none if an older
// request has moved into the line, which makes another draft necessary.
fn Handout.reach_booking(edit self, position: Int, kind: Kind) -> Offer? {
  edit line = try @lines.first_where(each => {
    each.kept_for.get(each.takers.size) == position and each.kind == kind
  })

  line.takers.push(position)
  line.turns[line.takers.size - 1].offer
}

fn Planner.is_better(self, offer: Offer, other: Offer) -> Bool {
  (@score(offer), offer.build_time) < (@score(other), other.build_time)
}

// Whether a turn is kept that could be given up, and the cap leaves no way to build a request that
// would be built if none were.
fn Planner.costs_a_build(self, waiting: [Request], lines: [Line]) -> Bool {
  proved require @has_true_slots()

  if not @could_give_way(lines) { return false }
  stranded = @draft(waiting, lines, plays_all: true).stranded
  not (stranded.is_empty() or @draft(waiting, [], plays_all: true).stranded.has_all(stranded))
}

// Whether the cap would pay for the whole queue even if every build were the longest that's
// expected. That saves playing a long queue to its end.
fn Planner.has_money_for_all(self, waiting: [Request]) -> Bool {
  terms = @fleet.terms
  longest = @estimates.longest_build()

  // Each machine may also start, be released and leave a period part used, and one more rental
  // fits.
  machines = @slots.size + min(max(@rentals_left, 0), waiting.size) + 1
  per_machine = terms.periods(@now, @now + @estimates.startup() + @policy.release_time) + 1
  building = (longest.seconds() + 1) * (waiting.size + 1)
  building.ceil_div(terms.period.seconds()) + machines * per_machine <= @spare_periods
}

// Whether any turn is kept, apart from the first builds of the machines that are starting.
fn Planner.could_give_way(self, lines: [Line]) -> Bool {
  lines.any(line => {
    has_first_build = @slots[line.slot].owner(@group) == line.kind
    line.kept_for.size > if has_first_build and not line.is_ready { 1 } else { 0 }
  })
}
