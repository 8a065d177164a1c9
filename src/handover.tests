import io
import sim
import system { FakeDisk, FakeLog }
import ./fake_pipes { FakePipes, Inode }
import ./progress { Mark }

with Pipes = FakePipes.new(), Log = FakeLog.new(), Fs, Disk, FileInfo, FileControl = FakeDisk.new()

const text = "Dear Ann, please renew."

// Offers the letter while `reader` acts on the other end of the pipe.
fn offer_to(reader: concurrent fn(Inode)) -> Outcome { offer_within(none, reader) }

fn offer_within(time_limit: Duration?, reader: concurrent fn(Inode)) -> Outcome {
  var lobby = Lobby.open(), progress = Progress.new()
  var file = ProgressFile.open("progress")
  inode = Pipes.arrive()
  pipe = lobby.next_turn() else panic("nobody is waiting")
  (outcome, _) = tasks.all(
    () => offer(Letter { id: "ann", text }, pipe, edit lobby, edit progress, edit file, time_limit),
    () => reader(inode),
  )
  outcome
}

fn saved_mark() -> Mark? { ProgressFile.open("progress").load().marks.get("ann") }

fn read_exactly(inode: Inode, count: Int) -> List<u8> {
  var received = List<u8>()
  while received.size < count {
    _ = tasks.uncanceled(forever, () => tasks.sleep(1ms))
    received.extend(Pipes.read(inode, count - received.size) else panic("the file ended"))
  }

  received
}

test "a reader that quits before the last byte hasn't had the letter" {
  count = each(0..=text.size)
  outcome = offer_to(inode => {
    expect read_exactly(inode, count) == text.bytes[..count]
    Pipes.leave(inode)
  })

  if count == text.size {
    expect outcome == :drained and saved_mark() == :handed_over
  } else {
    expect outcome == :abandoned and saved_mark() is none
  }
}

test "a reader that stalls keeps its turn, and the clerk is told once" {
  outcome = offer_to(inode => {
    _ = read_exactly(inode, text.size - 1)
    _ = tasks.sleep(1m)
    expect read_exactly(inode, 1) == ".".bytes
  })

  expect outcome == :drained
  expect Log.lines == ["waiting for the reader of ann to finish or quit"]
}

test "after a signal, a reader has a little while to finish" {
  outcome = tasks.cancel_when(
    () => offer_to(inode => {
      _ = tasks.uncanceled(forever, () => tasks.sleep(3s))
      _ = read_exactly(inode, text.size)
    }),
    () => { _ = tasks.sleep(1s) },
  )
  expect outcome == :drained and saved_mark() == :handed_over
}

test "a letter that's still with its reader after that is uncertain" {
  began = Clock.monotonic()
  outcome = tasks.cancel_when(() => offer_to(_ => {}), () => { _ = tasks.sleep(1s) })
  expect 4s <= Clock.monotonic() - began < 4.1s
  expect outcome == :interrupted and saved_mark() == :uncertain
}

test "a reader that hangs loses its turn at the limit, and can read no more" {
  sim.set_max_delay(0ms)
  count = each(0..text.size)
  began = Clock.monotonic()
  outcome = offer_within(2s, inode => {
    _ = tasks.sleep(1.5s)
    _ = read_exactly(inode, count)
  })

  expect 2s <= Clock.monotonic() - began <= 2.02s
  expect outcome == :out_of_time and saved_mark() is none
  expect Pipes.read(0, text.size) == "".bytes
}

test "a reader that drains its letter just within the limit has had it" {
  limit = each(1s, 1m)
  outcome = offer_within(limit, inode => {
    _ = read_exactly(inode, text.size - 1)
    _ = tasks.sleep(limit - 10ms)
    _ = read_exactly(inode, 1)
  })

  expect outcome == :drained and saved_mark() == :handed_over
}

test "a reader that drains its letter just before it's taken back has had it" {
  outcome = offer_within(1s, inode => {
    _ = read_exactly(inode, text.size - 1)
    Pipes.reads_before_take_back = true
  })

  expect Pipes.take_back called
  expect outcome == :drained and saved_mark() == :handed_over
}

test "with a limit too, the clerk is told of a reader that stalls" {
  expect offer_within(15s, _ => {}) == :out_of_time
  expect Log.lines == ["waiting for the reader of ann to finish or quit"]
}

test "after a signal, the limit decides only if it runs out first" {
  (limit, ends_at, expected, mark): (Duration, Duration, Outcome, Mark?) = each(
    (2s, 2s, :out_of_time, none),
    (3.999s, 3.999s, :out_of_time, none),
    (4.03s, 4s, :interrupted, :uncertain),
    (1m, 4s, :interrupted, :uncertain),
  )
  began = Clock.monotonic()
  outcome = tasks.cancel_when(() => offer_within(limit, _ => {}), () => { _ = tasks.sleep(1s) })
  expect ends_at <= Clock.monotonic() - began < ends_at + 100ms
  expect outcome == expected and saved_mark() == mark
}

test "nothing is written if the offer can't be saved" {
  _ = ProgressFile.open("progress")
  Fs.free_bytes = 0
  expect offer_to(_ => {}) fails io.Error { reason: :full, .. }
  expect Pipes.write never called
}
