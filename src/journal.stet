// The events that the pool has for its user, and the requests that are still owed an answer.
import ./events { Event, Finished }
import ./tally { Tally }

pub type Journal {
  // The ids of the requests that are waiting or building.
  pub readonly unanswered: Set<Text> = Set(),
  pub readonly events: List<Event> = [],
  pub readonly tally: Tally = Tally.new(),
}

pub fn Journal.new() -> Journal { Journal {} }

// Returns false if a request with this id is still unanswered, since their answers would be
// confused.
pub fn Journal.accept(edit self, id: Str) -> Bool { @unanswered.add(id) }

pub fn Journal.answer(edit self, take answer: Finished) {
  @unanswered.swap_remove(answer.request)
  event = Event.finished(answer)
  @tally.add(event)
  @events.push(event)
}

// Adds any event but an answer.
pub fn Journal.announce(edit self, take event: Event) {
  @tally.add(event)
  @events.push(event)
}

// Returns the events since the last call.
pub fn Journal.take_events(edit self) -> List<Event> { replace(edit @events, []) }
