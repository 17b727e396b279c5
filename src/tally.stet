// Adds up the events for a report.
import ./events { Builds, Event, Machines, Outcomes, Waits }

pub type Tally {
  pub readonly outcomes: Outcomes = Outcomes {},
  pub readonly builds: Builds = Builds {},
  pub readonly machines: Machines = Machines {},
  waits: List<Duration> = [],
  urgent_waits: List<Duration> = [],
}

pub fn Tally.new() -> Tally { Tally {} }

pub fn Tally.add(edit self, event: Event) {
  match event {
    :building(build) => {
      @waits.push(build.waited)
      if build.group is :urgent { @urgent_waits.push(build.waited) }
      if build.warm { @builds.warm += 1 } else { @builds.cold += 1 }
    }
    :finished(answer) => match answer.outcome {
      :succeeded => @outcomes.succeeded += 1
      :failed => @outcomes.failed += 1
      :lost => @outcomes.lost += 1
      :over_cap => @outcomes.over_cap += 1
      :canceled => @outcomes.canceled += 1
    }
    :renting(_) => @machines.starts += 1
    :start_failed(_) => @machines.failed_starts += 1
    :machine_lost(_) => @machines.lost += 1
    :left_over(_) => @machines.left_over += 1
    :released(_) => @machines.released += 1
    :queued(_) | :rushed(_) | :requeued(_) | :ready(_) | :releasing(_) | :release_failed(_) => {}
    :cap_changed(_) | :invalid_line(_) | :warning(_) | :draining | :report(_) => {}
  }
}

pub fn Tally.wait_times(self) -> Waits? { summary(@waits) }

pub fn Tally.urgent_wait_times(self) -> Waits? { summary(@urgent_waits) }

// Returns none if no such build has begun.
fn summary(waits: [Duration]) -> Waits? {
  sorted = waits.sorted()
  longest = try sorted.last()
  Waits {
    mean: Duration.from_ms(sorted.sum(wait => wait.ms()) / sorted.size),
    median: percentile(sorted, 50),
    p95: percentile(sorted, 95),
    longest,
  }
}

// The shortest time that at least this share of the waits were within.
fn percentile(sorted: [Duration], percent: Int) -> Duration {
  sorted[(sorted.size * percent).ceil_div(100) - 1]
}
