// Keeps what the server prints until it can be written. An ordinary print blocks every task while a
// paused terminal or a pager holds it up, and readers that came meanwhile would share a pipe.
import exec
import io
import net
import system { LogLevel, LogRecord }
import tasks

const outbox_changed = tasks.Notify.new()

data Line { text: Text, is_log: Bool }

type OutboxState { lines: List<Line> = [], is_closed: Bool = false }
type Collected = lines(List<Line>) | nothing_yet | done

shared port Outbox = OutboxState { add, collect, close }
default Outbox = OutboxState {}

// Closes the outbox when it's dropped.
unique type Closer {} cleanup Outbox.close()

fn OutboxState.add(edit self, take line: Line) {
  @lines.push(line)
  outbox_changed.wake_all()
}

fn OutboxState.collect(edit self) -> Collected {
  if not @lines.is_empty() { return :lines(replace(edit @lines, [])) }
  if @is_closed { :done } else { :nothing_yet }
}

fn OutboxState.close(edit self) {
  @is_closed = true
  outbox_changed.wake_all()
}

// These print into the outbox, which never waits.
pub data Reports {}
pub data Messages {}

pub Reports is Console {
  fn print(self, text: Str) { Outbox.add(Line { text, is_log: false }) }
  fn line(self, line: LogLine) { Outbox.add(Line { text: Str(line), is_log: false }) }
}

pub Messages is Log {
  fn line(self, line: LogLine) { Outbox.add(Line { text: Str(line), is_log: true }) }
  fn record(self, record: LogRecord) { Outbox.add(Line { text: "{record}", is_log: true }) }
  fn is_enabled(self, _level: LogLevel) -> Bool { true }
}

// Runs `work` while another task writes out what it puts in the outbox. However `work` ends, this
// waits until all of that has been written.
pub fn deliver_during<E>(work: concurrent fn() -> u8 fails E) -> u8 {
  (exit_code, _) = tasks.all(() => {
    _closer = Closer {}
    work()
  }, deliver)

  exit_code
}

// Writes the outbox's lines in order, until it's closed and empty. A signal doesn't end that.
fn deliver() {
  stderr: net.ConnId? = if Exec.standard_stream(:error) is :ok(conn) { conn } else { none }
  tasks.uncanceled(forever, () => {
    loop {
      match Outbox.collect() {
        :lines(lines) => for batch in lines.chunks_by(line => line.is_log) { write(batch, stderr) }
        :nothing_yet => _ = outbox_changed.wait()
        :done => return
      }
    }
  })
}

// If a write fails, the text is printed again the ordinary way, which a broken stream can't hold
// up. On standard output that's expected to fail too, and it's how the runtime learns of the loss.
// The run then ends as `status` would: by SIGPIPE if the pipe was closed, and otherwise with 101
// when it exits. On standard error it's a last try, and the only one if `stderr` is none.
fn write(batch: [Line], stderr: net.ConnId?) {
  text = batch.map(line => "{line.text}\n").join("")
  if not batch[0].is_log {
    io.write_stdout(text) catch e {
      if e.reason != :closed {
        Outbox.add(Line { text: "a report was lost: {e}", is_log: true })
      }

      Stdout.write(text)
    }
  } else if not (stderr is some(conn) and Net.write(conn, text) is :sent) {
    _ = Stderr.write(text)
  }
}
