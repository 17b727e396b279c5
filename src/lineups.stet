// Remembers the builds that were planned on each new machine, so that later plans keep it for them.
// Each group has its own lineups, and a machine's ordinary builds follow its urgent ones.
part of planner

// A machine's planned builds that haven't begun, in order. They go by kind and not by request,
// since the oldest request of a kind has first choice.
type Lineup {
  kinds: List<Kind> = [],
  // How many at the end are for requests that had chosen to wait elsewhere, and moved in behind a
  // later one. A newcomer goes ahead of them.
  moved_in: Size = 0,
  // The last plan in which the machine was new. A request that came later has no claim on it.
  closed_at: Moment,
}

fn Lineup.add(edit self, kind: Kind) { @kinds.insert(@kinds.size - @moved_in, kind) }

fn Lineup.remove_first(edit self, kind: Kind) {
  index = @kinds.find(kind) else return
  if index >= @kinds.size - @moved_in { @moved_in -= 1 }
  _ = @kinds.remove(index)
}

// The requests that no plan has reached yet.
type Newcomers =
  | at_back(count: Int)  // They're so many at the back of the queue.
  // Some that a plan had no room for are ahead of them, so they aren't counted or lined up.
  | behind_backlog

pub type Lineups {
  by_machine: Map<Text, Lineup> = Map(),
  // Those of the last plan's rentals, until the machines have names.
  unnamed: List<Lineup> = [],
  newcomers: Newcomers = :at_back(0),
  // The ids of the requests that have been rushed out of the queue, and may still have turns here.
  rushed: Set<Text> = Set(),
}

pub fn Lineups.new() -> Lineups { Lineups {} }

pub fn Lineups.add_newcomer(edit self) {
  if @newcomers is :at_back(count) { @newcomers = :at_back(count + 1) }
}

// Call this when a request with so many behind it is rushed out of the ordinary queue.
pub fn Lineups.leave(edit self, id: Str, behind: Int) {
  if @newcomers is :at_back(count) and behind < count {
    @newcomers = :at_back(count - 1)
  } else {
    @rushed.add(id)
  }
}

// A rushed request that's planned on a machine uses up its kind's first turn there. Otherwise its
// build would be counted twice, and the turns after it would look worse than they are.
fn Lineups.drop_rushed_turns(edit self, draft: Draft, urgent: [Request]) {
  for placed in draft.placements() {
    request = urgent[placed.position]
    if not @rushed.swap_remove(request.id) { continue }
    machine = draft.slots[placed.slot].machine else continue
    if edit @by_machine.get(machine) is some(lineup) { lineup.remove_first(request.kind) }
  }
}

// Call this for each of a plan's rentals, in order. A group has no lineup on one that it never saw.
pub fn Lineups.name_rental(edit self, machine: Str) {
  if not @unnamed.is_empty() { @by_machine[machine] = @unnamed.remove(0) }
}

// Gives a build that couldn't be run its turn back.
pub fn Lineups.put_back(edit self, machine: Str, kind: Kind) {
  if edit @by_machine.get(machine) is some(lineup) { lineup.kinds.insert(0, kind) }
}

// Adds a turn for each newcomer on the new machine that suits it best, if that's as good as a
// rental. Otherwise an older request that had chosen to wait elsewhere would move into that place
// first. Returns false if it stopped at one that has to wait for want of a rental.
fn Planner.line_up_newcomers(self, waiting: [Request], edit lineups: Lineups) -> Bool {
  :at_back(count) = lineups.newcomers else return false
  var ends = List<Slot>()
  for slot in @slots {
    if slot.rented_for is none { continue }
    var end = copy slot
    machine = slot.machine else continue
    edit lineup = lineups.by_machine.get_or_insert(machine, Lineup { closed_at: @now })
    for kind in lineup.kinds[..lineup.kinds.size - lineup.moved_in] {
      _ = @add_turn(edit end, kind)
    }

    ends.push(end)
  }

  var rentals_left = if @spare_periods > 0 { @rentals_left } else { 0 }
  for request in waiting.last_items(count) {
    project = request.kind.project
    times = @estimates.build(request.kind)
    rental = @offer(@new_rental(), project, times)
    found = ends.find_min_by(end => {
      (@score(@offer(end, project, times)), @displaces(end, request.kind))
    })

    if found is some(best) and not @is_better(rental, @offer(ends[best], project, times)) {
      _ = @add_turn(edit ends[best], request.kind)
      edit lineup = lineups.by_machine[ends[best].machine else panic("it has a name")]
      lineup.add(request.kind)
    } else {
      if rentals_left <= 0 { return false }
      rentals_left -= 1
    }
  }

  true
}

// Plays a slot forward by one build.
fn Planner.add_turn(self, edit slot: Slot, kind: Kind) -> Turn {
  turn = Turn { order: slot.builds, offer: @offer(slot, kind.project, @estimates.build(kind)) }
  slot.add_build(kind.project, turn.offer, @fleet.limits.projects_per_machine)
  turn
}

// Adds the turns in each machine's lineup to the first builds.
fn Planner.with_lineups(self, take lines: List<Line>, lineups: Lineups) -> List<Line> {
  claim every kind: Kind {
    @machines_coming_for(kind, result) >= @machines_coming_for(kind, old lines)
  }

  for index, slot in @slots {
    machine = slot.machine else continue
    lineup = lineups.by_machine.get(machine) else continue
    first = lineup.kinds.first() else continue
    if edit lines.first_where(each => each.slot == index) is some(own) {
      own.is_last_resort = own.kind != first
    }

    var ahead = copy slot
    for kind in lineup.kinds {
      turn = @add_turn(edit ahead, kind)
      if edit lines.last_where(
        each => each.slot == index and each.kind == kind and not each.is_last_resort
      ) is some(line) {
        // A new machine's own line has its first build already.
        if turn.order > 0 { line.turns.push(turn) }
      } else {
        lines.push(Line {
          slot: index,
          kind,
          is_ready: slot.idle_machine is not none,
          closed_at: if slot.rented_for is none { lineup.closed_at } else { none },
          turns: [turn],
        })
      }
    }
  }

  lines
}

// Replaces the lineups with what the last draft of a plan leaves waiting on each machine.
fn Lineups.update(edit self, draft: Draft, waiting: [Request], now: Moment) {
  var lineups = draft.waiting_claims().map(positions => {
    newest = positions.find_max_by(position => position) else -1
    Lineup {
      kinds: positions.map(position => copy waiting[position].kind),
      moved_in: positions.size - 1 - newest,
      closed_at: now,
    }
  })

  if draft.played < waiting.size {
    for turn in draft.unreached_turns() { lineups[turn.slot].add(turn.kind) }
  }

  earlier = replace(edit @by_machine, Map())
  @unnamed.clear()
  @rushed.clear()
  for index, lineup in take lineups {
    slot = draft.slots[index]
    if slot.machine is some(machine) {
      closed_at = if slot.is_new() { now } else { earlier.get(machine)?.closed_at else continue }
      @by_machine[machine] = Lineup { ..lineup, closed_at }
    } else {
      @unnamed.push(lineup)
    }
  }
}

// Where each request that has a place was put, whether or not that was kept for it.
fn Draft.placements(self) -> List<Placement> {
  kept_turns(@lines).map(turn => Placement { slot: turn.slot, position: turn.position }) + @placed
}

// For each slot, the requests that wait for a turn on it, or for any place if it's new, in order.
fn Draft.waiting_claims(self) -> List<List<Int>> {
  var begun = Set<Int>(), takers = Set<Int>()
  for step in @steps {
    if step is :assign(position, _, _) { begun.add(position) }
  }

  for line in @lines { takers.extend(line.takers) }
  var claims = @slots.map(_ => List<Int>())
  for Placement { slot, position } in @placements() {
    has_claim = takers.has(position) or @slots[slot].is_new()
    if has_claim and not begun.has(position) { claims[slot].push(position) }
  }

  claims
}

// A turn that no request has taken yet.
type OpenTurn { order: Int, slot: Int, kind: Kind }

// The turns that a request may want in the part of the queue that wasn't played. That part was only
// searched for the turns that had been given away.
fn Draft.unreached_turns(self) -> List<OpenTurn> {
  var turns = List<OpenTurn>()
  for line in @lines {
    if line.is_last_resort or line.is_overtaken(@slots) { continue }
    for turn in line.turns[line.takers.size..] {
      turns.push(OpenTurn { order: turn.order, slot: line.slot, kind: line.kind })
    }
  }

  turns.sort_by(turn => turn.order)
  turns
}
