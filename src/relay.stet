// Standard error is written by a task of its own, which passes on what the provider's commands
// write there. If they shared the stream, losing it would kill them or hold them up.
import exec { Exec }
import net { ConnId, Net }
import tasks
import unix { Stderr }

const max_backlog_bytes = 16 << 20

// A reader that takes longer than this over one chunk is too slow to wait for.
const chunk_bytes = 64 << 10
const chunk_time = 1s

// At the end, the backlog is dropped once the reader has taken nothing for this long.
const last_wait = 3s

// A pipe never mixes a write of this size with another, such as an event's after 2>&1.
const whole_write_bytes = 4096

const changed = tasks.Notify.new()

pub shared port Relay = Backlog { add, close, is_closed, is_ready, mark_stalled, next }

pub data Backlog {
  chunks: Deque<List<u8>> = Deque(),
  size: Int = 0,
  is_stalled: Bool = false,
  has_ended: Bool = false,
}

fn Backlog.add(edit self, bytes: [u8]) {
  if @is_stalled and @size >= max_backlog_bytes { return }
  if @chunks.last() is some(last) and last.size < chunk_bytes {
    @chunks[@chunks.size - 1].extend(bytes)
  } else {
    @chunks.push_back(copy bytes)
  }

  @size += bytes.size
  changed.wake_all()
}

fn Backlog.close(edit self) {
  @has_ended = true
  changed.wake_all()
}

fn Backlog.is_closed(self) -> Bool { @has_ended }

fn Backlog.is_ready(self) -> Bool { @is_stalled or @size < max_backlog_bytes }

fn Backlog.mark_stalled(edit self, is_stalled: Bool) {
  @is_stalled = is_stalled
  changed.wake_all()
}

fn Backlog.next(edit self) -> List<u8>? {
  chunk = try @chunks.pop_front()
  @size -= chunk.size
  changed.wake_all()
  chunk
}

// Call this before reading more from the commands. It only waits for a reader that's keeping up.
pub fn wait_for_room() { _ = changed.wait_until(forever, () => Relay.is_ready()) }

// The same as `io.report`, but it doesn't wait for the reader.
pub fn report(code: u8, message: LogLine) -> u8 {
  Relay.add("{message}\n")
  code
}

// Writes until the relay is closed.
pub fn write_all() {
  :ok(stream) = Exec.standard_stream(:error) else return write_at_end()
  while next_chunk() is some(chunk) {
    var rest = write(stream, chunk, chunk_time)
    Relay.mark_stalled(not rest.is_empty())
    while not rest.is_empty() {
      left = write(stream, rest, last_wait)
      if left.size == rest.size and Relay.is_closed() { return }
      rest = left
    }
  }
}

// If the stream can't be opened again, any write may block, so none is made while machines are
// held.
fn write_at_end() {
  Relay.mark_stalled(true)
  _ = changed.wait_until(forever, () => Relay.is_closed())
  while Relay.next() is some(chunk) { _ = Stderr.write(chunk) }
}

fn next_chunk() -> List<u8>? {
  var chunk: List<u8>? = none
  _ = changed.wait_until(forever, () => {
    chunk = Relay.next()
    chunk is not none or Relay.is_closed()
  })

  chunk
}

// Returns what there was no room for in this time. What the stream refuses is dropped, and it's
// tried again with the next chunk, since a full disk may have room by then.
fn write(stream: ConnId, bytes: [u8], time: Duration) -> [u8] {
  var at = 0
  tasks.limit_waits(time, () => {
    while at < bytes.size {
      match Net.write_some(stream, next_piece(bytes[at..])) {
        :sent(0) => if Net.wait_for_any([], [stream]) is not :ready(_) { break }
        :sent(count) => at += count
        :closed | :secured => at = bytes.size
      }
    }
  })

  bytes[at..]
}

// As many whole lines as fit in one write.
fn next_piece(bytes: [u8]) -> [u8] {
  piece = bytes.first_items(whole_write_bytes)
  end = piece.find_last('\n') else return piece
  piece[..end + 1]
}
