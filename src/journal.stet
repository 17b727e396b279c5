// The events that the pool has for its user, and the requests that are still owed an answer.
import ./events { Event, Finished }
import ./tally { Tally }

pub type Journal {
  // The ids of the requests that are waiting or building.
  pub readonly unanswered: Set<Text> = Set(),
  pub readonly events: List<Event> = [],
  pub readonly tally: Tally = Tally.new(),
  // The id of each request that was ever accepted, and the events that have been handed out.
  pub readonly accepted: ProofOnly<List<Text>> = proof_only([]),
  pub readonly taken: ProofOnly<List<Event>> = proof_only([]),
}
  // Each request has had one answer, or is still owed it. An id may be used again once it's
  // answered.
  claim every id: Text {
    @accepted.count_of(id) == answers_to(id, @taken + @events) + Int(@unanswered.has(id))
  }

  // No event is taken back.
  claim every method { (old @taken + old @events).is_prefix_of(@taken + @events) }
  claim every method except [take_events] { @taken == old @taken }
  claim every method except [accept] { @accepted == old @accepted }

pub spec fn answers_to(id: Str, told: [Event]) -> Int {
  told.count(event => event is :finished(answer) and answer.request == id)
}

pub fn Journal.new() -> Journal { Journal {} }

// Returns false if a request with this id is still unanswered, since their answers would be
// confused.
pub fn Journal.accept(edit self, id: Str) -> Bool {
  claim result == not (old @unanswered).has(id)
  claim @accepted == if result { old @accepted + [id] } else { old @accepted }

  if not @unanswered.add(id) { return false }
  @accepted = proof_only(@accepted + [id])
  true
}

pub fn Journal.answer(edit self, take answer: Finished) {
  proved require @unanswered.has(answer.request)
  claim every id: Text {
    Int(@unanswered.has(id)) == Int((old @unanswered).has(id)) - Int(id == answer.request)
  }

  @unanswered.swap_remove(answer.request)
  event = Event.finished(answer)
  @tally.add(event)
  @events.push(event)
}

pub fn Journal.announce(edit self, take event: Event) {
  proved require event is not :finished(_)
  claim identical(@unanswered, old @unanswered)

  @tally.add(event)
  @events.push(event)
}

// Returns the events since the last call.
pub fn Journal.take_events(edit self) -> List<Event> {
  claim @taken == old @taken + result and @events.is_empty()

  @taken = proof_only(@taken + @events)
  replace(edit @events, [])
}
