// Standard output is written by a task of its own, so that a slow reader can't keep a machine from
// its release. What hasn't been read yet waits in memory.
import io
import tasks

const changed = tasks.Notify.new()

pub shared port Output = Outbox { add, close, is_lost, next, mark_lost }

pub data Outbox { unwritten: Text = "", is_closed: Bool = false, has_failed: Bool = false }

fn Outbox.add(edit self, text: Str) {
  if @has_failed { return }
  @unwritten.add(text)
  changed.wake_all()
}

fn Outbox.close(edit self) {
  @is_closed = true
  changed.wake_all()
}

fn Outbox.is_lost(self) -> Bool { @has_failed }

fn Outbox.mark_lost(edit self) {
  @has_failed = true
  changed.wake_all()
}

fn Outbox.next(edit self) -> tasks.Next<Text> {
  if not @unwritten.is_empty() { return :ok(replace(edit @unwritten, "")) }
  if @is_closed { :done } else { :not_yet }
}

// Writes until the output is closed. Returns why the output was lost, if it was.
pub fn write_all() -> io.Error? {
  loop {
    var next: tasks.Next<Text> = :not_yet
    _ = changed.wait_until(forever, () => {
      next = Output.next()
      next is not :not_yet
    })

    :ok(text) = next else return none
    io.write_stdout(text) catch e {
      Output.mark_lost()
      return e
    }
  }
}

pub fn wait_until_lost() { _ = changed.wait_until(forever, () => Output.is_lost()) }
