import io
import system { FakeDisk, FakeLog }
import ./fake_pipes { FakePipes, Inode }
import ./progress { Mark }

with Pipes = FakePipes.new(), Log = FakeLog.new(), Fs, Disk, FileInfo, FileControl = FakeDisk.new()

const text = "Dear Ann, please renew."

// Offers the letter while `reader` acts on the other end of the pipe.
fn offer_to(reader: concurrent fn(Inode)) -> Outcome {
  var lobby = Lobby.open(), progress = Progress.new()
  file = ProgressFile.open("progress")
  inode = Pipes.open() else panic("there's no pipe at the path")
  pipe = lobby.next_turn() else panic("nobody is waiting")
  (outcome, _) = tasks.all(
    () => offer(Letter { id: "ann", text }, pipe, edit lobby, edit progress, file),
    () => reader(inode),
  )
  outcome
}

fn saved_mark() -> Mark? { ProgressFile.open("progress").load().marks.get("ann") }

fn read_exactly(inode: Inode, count: Int) -> List<u8> {
  var received = List<u8>()
  while received.size < count {
    _ = tasks.uncanceled(forever, () => tasks.sleep(1ms))
    received.extend(Pipes.read(inode, count - received.size) else panic("the file ended"))
  }

  received
}

test "a reader that quits before the last byte hasn't had the letter" {
  count = each(0..=text.size)
  outcome = offer_to(inode => {
    expect read_exactly(inode, count) == text.bytes[..count]
    Pipes.leave(inode)
  })

  if count == text.size {
    expect outcome == :drained and saved_mark() == :handed_over
  } else {
    expect outcome == :abandoned and saved_mark() is none
  }
}

test "a reader that stalls keeps its turn, and the clerk is told once" {
  outcome = offer_to(inode => {
    _ = read_exactly(inode, text.size - 1)
    _ = tasks.sleep(1m)
    expect read_exactly(inode, 1) == ".".bytes
  })

  expect outcome == :drained
  expect Log.lines == ["waiting for the reader of ann to finish or quit"]
}

test "after a signal, a reader has a little while to finish" {
  outcome = tasks.cancel_when(
    () => offer_to(inode => {
      _ = tasks.uncanceled(forever, () => tasks.sleep(3s))
      _ = read_exactly(inode, text.size)
    }),
    () => { _ = tasks.sleep(1s) },
  )
  expect outcome == :drained and saved_mark() == :handed_over
}

test "a letter that's still with its reader after that is uncertain" {
  began = Clock.monotonic()
  outcome = tasks.cancel_when(() => offer_to(_ => {}), () => { _ = tasks.sleep(1s) })
  expect 4s <= Clock.monotonic() - began < 4.1s
  expect outcome == :interrupted and saved_mark() == :uncertain
}

test "nothing is written if the offer can't be saved" {
  _ = ProgressFile.open("progress")
  Fs.free_bytes = 0
  expect offer_to(_ => {}) fails io.Error { reason: :full, .. }
  expect Pipes.write never called
}
