// A request for a build, and a try at it on a machine.

// Requests with the same project and target are expected to take about as long as each other.
pub data Kind { project: Text, target: Text }

// Urgent requests are planned before all ordinary ones.
pub type Group = urgent | ordinary

pub data ByGroup<T> { urgent: T, ordinary: T }

pub fn ByGroup.of(self, group: Group) -> edit T {
  if group is :urgent { @urgent } else { @ordinary }
}

pub data Request {
  id: Text,
  kind: Kind,
  queued_at: Moment,
  machines_lost: u8 = 0,  // Each build moves a whole queue of these up, so they're kept small.
  is_requeued: Bool = false,
  urgent_since: Moment? = none,
  lost_at: Moment? = none,  // when it last lost a machine that counted
}

pub fn Request.group(self) -> Group {
  if @urgent_since is none { :ordinary } else { :urgent }
}

// The requests that are waiting, in the order that they're planned.
pub type Queues = ByGroup<List<Request>>

pub fn count_waiting(waiting: Queues) -> Int { waiting.urgent.size + waiting.ordinary.size }

// A build is warm if its machine held the project's assets when it began.
pub data Build { request: Request, began_at: Moment, is_warm: Bool }
