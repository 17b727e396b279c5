// A request for a build, and a try at it on a machine.

// Requests with the same project and target are expected to take about as long as each other.
pub data Kind { project: Text, target: Text }

pub data Request {
  id: Text,
  kind: Kind,
  queued_at: Moment,
  machines_lost: Int = 0,
  is_requeued: Bool = false,
}

// A build is warm if its machine held the project's assets when it began.
pub data Build { request: Request, began_at: Moment, is_warm: Bool }
