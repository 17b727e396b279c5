// A pause that grows while starts are failing, since each may be billed for a period, or while
// builds can't be run.

const first_pause = 1s
const longest_pause = 5m

// A start that succeeds, or a build that runs, replaces this with a new one.
pub data Backoff { pause: Duration = 0s, paused_until: Moment? = none }

pub fn Backoff.pause_end(self, now: Moment) -> Moment? {
  if @paused_until is some(end) and end > now { end } else { none }
}

// Failures that come together count once.
pub fn Backoff.add_failure(edit self, now: Moment) {
  if @pause_end(now) is not none { return }
  @pause = min(max(@pause * 4, first_pause), longest_pause)
  @paused_until = now + @pause
}

// How many machines may be rented now, or none if there's no limit. One failure may be bad luck,
// but after a second, machines are tried one at a time.
pub fn Backoff.max_rentals(self, starting: Int, now: Moment) -> Int? {
  if @pause_end(now) is not none { return 0 }
  if @pause <= first_pause { return none }
  if starting == 0 { 1 } else { 0 }
}

test "pauses grow up to a limit" {
  var backoff = Backoff {}, now = Moment.epoch()
  for pause in [1s, 4s, 16s, 64s, 256s, 5m, 5m] {
    backoff.add_failure(now)
    backoff.add_failure(now)
    expect backoff.max_rentals(0, now) == 0 and backoff.pause_end(now) == now + pause
    now += pause
  }
}

test "after two failures, machines are tried one at a time" {
  var backoff = Backoff {}
  start = Moment.epoch()
  backoff.add_failure(start)
  expect backoff.max_rentals(3, start + 1s) is none

  backoff.add_failure(start + 1m)
  expect backoff.max_rentals(0, start + 2m) == 1 and backoff.max_rentals(1, start + 2m) == 0
}
