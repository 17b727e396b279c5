// Small values that the tests of several modules need.
import ./billing { Cap, Money }
import ./requests { Kind, Request }

pub fn at(time: Duration) -> Moment { Moment.epoch() + time }

pub fn dollars(amount: Int) -> Cap { Money.units(amount * 10_000) }

// A name is a project, or a project and a target, as in moon/server.
pub fn kind_of(name: Str) -> Kind {
  (project, target) = name.cut('/')
  Kind { project, target: target else "pc" }
}

pub fn request_for(name: Str) -> Request {
  Request { id: "r", kind: kind_of(name), queued_at: at(0s) }
}
