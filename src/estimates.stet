// How long starts and builds are expected to take, going by the latest that succeeded.
import ./requests { Kind }

// Few enough to follow a project as it grows, and enough that one odd build doesn't move the
// median.
const samples_kept = 5

pub type Guess = Duration where 1ms <= it <= 168h

// What to expect until there's something to go by.
pub data Guesses { startup: Guess, warm: Guess, cold: Guess } where warm <= cold

pub data BuildTimes { warm: Duration, cold: Duration }

type Samples { latest: List<Duration> = [] }
type History { warm: Samples = Samples {}, cold: Samples = Samples {} }

pub type Estimates {
  guesses: Guesses,
  startups: Samples = Samples {},
  builds: Map<Kind, History> = Map(),
}

fn Samples.add(edit self, time: Duration) {
  @latest.push(time)
  if @latest.size > samples_kept { _ = @latest.remove(0) }
}

// Of two in the middle, this is the longer.
fn Samples.median(self) -> Duration? { @latest.sorted().get(@latest.size / 2) }

pub fn Estimates.new(guesses: Guesses) -> Estimates { Estimates { guesses } }

pub fn Estimates.add_startup(edit self, time: Duration) { @startups.add(time) }

pub fn Estimates.add_build(edit self, kind: Kind, is_warm: Bool, time: Duration) {
  edit history = @builds.get_or_insert(kind, History {})
  if is_warm { history.warm.add(time) } else { history.cold.add(time) }
}

pub fn Estimates.startup(self) -> Duration { @startups.median() else @guesses.startup }

// Until a kind has been built both ways, the guesses say how the two ways compare.
pub fn Estimates.build(self, kind: Kind) -> BuildTimes {
  history = @builds.get(kind)
  match (history?.warm.median(), history?.cold.median()) {
    // Cold builds are rarer, so their samples may be from when the project was smaller.
    (some(warm), some(cold)) => BuildTimes { warm, cold: max(cold, warm) }
    (some(warm), none) => BuildTimes { warm, cold: warm + (@guesses.cold - @guesses.warm) }
    (none, some(cold)) => BuildTimes { warm: @guesses.warm_time_for(cold), cold }
    (none, none) => BuildTimes { warm: @guesses.warm, cold: @guesses.cold }
  }
}

// No build of any kind is expected to take longer.
pub fn Estimates.longest_build(self) -> Duration {
  max(@builds.map((kind, _) => @build(kind).cold).max() else 0s, @guesses.cold)
}

fn Guesses.warm_time_for(self, cold: Duration) -> Duration {
  ms = cold.ms().mul_div(@warm.ms(), @cold.ms(), :down) else panic("warm is no more than cold")
  Duration.from_ms(ms)
}

pub fn BuildTimes.of(self, is_warm: Bool) -> Duration {
  if is_warm { @warm } else { @cold }
}

// When to expect something that was due at `due` and hasn't ended. Once it's overdue, it's expected
// to take as long again as it's late, so that nobody waits forever for a machine that's stuck.
pub fn expected_end(due: Moment, now: Moment) -> Moment {
  if due >= now { due } else { now + (now - due) }
}
