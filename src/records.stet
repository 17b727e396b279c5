// A file for each machine that may exist, so that if the worker is killed, its next run can release
// them. The file is named after the machine, and holds the time that it was rented.
import io
import system
import time
import ./input

const suffix = ".machine"

// Far more than a date needs. A file that's too large for memory mustn't stop the worker.
const max_record_bytes = 65536

pub program_only data Records { folder: Path }

// `rented_at` is none if the file can't be read, or holds no date.
pub data Leftover { machine: Text, rented_at: Moment? }

// The next run goes by the computer's date, so the record does too, and not by this run's count.
pub fn Records.add(self, machine: Str) { io.save(@file(machine), "{time.format(Clock.now())}\n") }

pub fn Records.remove(self, machine: Str) { io.remove(@file(machine)) }

pub fn Records.list(self) -> List<Leftover> {
  var leftovers = List<Leftover>()
  for name in io.list_names(@folder) {
    machine = name.strip_suffix(suffix) else continue
    if not input.is_name(machine) { continue }
    leftovers.push(Leftover { machine, rented_at: @rented_at(machine) })
  }

  leftovers
}

fn Records.rented_at(self, machine: Str) -> Moment? {
  contents = io.read(@file(machine), max_record_bytes) catch _ { return none }
  time.parse(contents.trim())
}

fn Records.file(self, machine: Str) -> Path {
  name: Text = "{machine}{suffix}"
  "{@folder}/{name}"
}
