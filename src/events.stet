// What the worker tells its user. Each event is written as a line of JSON.
import format
import json { Json }
import time { Seconds }
import ./billing { Money }

pub type Event =
  | queued(Queued)
  | building(Building)
  | requeued(Queued)
  | finished(Finished)
  | renting(About)
  | ready(Ready)
  | start_failed(About)
  | machine_lost(About)
  | releasing(About)
  | release_failed(About)
  | released(Released)
  | draining

pub Event is Json { tag = :member("event") }

pub data Queued { request: Text }
pub data Building { request: Text, machine: Text, warm: Bool, waited: Seconds }

// The one answer that a request gets. `took` is there if its build ran to the end.
pub data Finished { request: Text, outcome: Outcome, exit_code: Int? = none, took: Seconds? = none }
pub type Outcome = succeeded | failed | lost | over_cap | canceled

pub data About { machine: Text }
pub data Ready { machine: Text, took: Seconds }
pub data Released { machine: Text, periods: Int, cost: Money }

data Line is Json { at: Moment, event: format.Flat<Event> }

pub fn Event.line(self, at: Moment) -> Text {
  json.encode(Line { at, event: format.Flat { value: self } }) + "\n"
}

test "an event is one line, with times in seconds" {
  event = Event.building(Building { request: "r1", machine: "m", warm: true, waited: 1500ms })
  expect event.line(Moment.epoch())
    == `{"event":"building","at":"1970-01-01T00:00:00.000Z","request":"r1","machine":"m","warm":true,"waited":1.5}`
      + "\n"
}
