// What the worker tells its user. Each event is written as a line of JSON.
import format
import json { Json }
import time { Seconds }
import ./billing { Money }
import ./requests { Group }

pub type Event =
  | queued(Queued)
  | rushed(AboutRequest)
  | building(Building)
  | requeued(AboutRequest)
  | finished(Finished)
  | renting(About)
  | ready(Ready)
  | start_failed(About)
  | machine_lost(About)
  | left_over(About)
  | releasing(About)
  | release_failed(About)
  | released(Released)
  | cap_changed(CapChanged)
  | invalid_line(InvalidLine)
  | warning(Warning)
  | draining
  | report(Report)

pub Event is Json { tag = :member("event") }

// `urgent` is true, or else left out.
pub data Queued { request: Text, urgent: Bool? = none }
pub data AboutRequest { request: Text }

// The group is only for the report's waits.
pub data Building {
  request: Text,
  machine: Text,
  warm: Bool,
  waited: Seconds,
  group: Group = :ordinary,
}

pub Building is Json { skip group }

// The one answer that a request gets. `took` is there if its build ran to the end.
pub data Finished { request: Text, outcome: Outcome, exit_code: Int? = none, took: Seconds? = none }
pub type Outcome = succeeded | failed | lost | over_cap | canceled

pub data About { machine: Text }
pub data Ready { machine: Text, took: Seconds }
pub data Released { machine: Text, periods: Int, cost: Money }

pub data CapChanged { cap: Money, reserve: Money }
pub data InvalidLine { line: Int, reason: Text }
pub data Warning { message: Text }

pub data Report {
  waiting: Int,
  building: Int,
  outcomes: Outcomes,
  builds: Builds,
  waits: Waits?,
  urgent_waits: Waits?,
  machines_held: Int,
  machines: Machines,
  periods: Int,
  cost: Money,
  cap: Money,
  reserve: Money,
}

pub data Outcomes {
  succeeded: Int = 0,
  failed: Int = 0,
  lost: Int = 0,
  over_cap: Int = 0,
  canceled: Int = 0,
}

pub data Builds { warm: Int = 0, cold: Int = 0 }
pub data Waits { mean: Seconds, median: Seconds, p95: Seconds, longest: Seconds }

pub data Machines {
  starts: Int = 0,
  failed_starts: Int = 0,
  lost: Int = 0,
  left_over: Int = 0,
  released: Int = 0,
}

data Line is Json { at: Moment, event: format.Flat<Event> }

pub fn Event.line(self, at: Moment) -> Text {
  json.encode(Line { at, event: format.Flat { value: self } }) + "\n"
}

test "an event is one line, with times in seconds" {
  event = Event.building(Building { request: "r1", machine: "m", warm: true, waited: 1500ms })
  expect event.line(Moment.epoch())
    == `{"event":"building","at":"1970-01-01T00:00:00.000Z","request":"r1","machine":"m","warm":true,"waited":1.5}`
      + "\n"
}
