import sim
import system { FakeDisk, FakeLog }
import tasks
import ./fake_pipes { FakePipes }
import ./pipes { UnsafePipe }
import ./recipients { Table }
import ./template { Template }

with Pipes = FakePipes.new(), Log = FakeLog.new(), Fs, Disk, FileInfo, FileControl = FakeDisk.new()

// No letter begins like another, or ends like any, so a scrap can't pass for a beginning.
const letters: List<(Text, Text)> = [
  ("1", "Ann owes 5."),
  ("3", "Cy owes 70."),
  ("4", "Di owes 8."),
]

fn run_server(time_limit: Duration?) {
  table = Table.parse("id,name,fee\n1,Ann,5\n2,Bo,\n3,Cy,70\n4,Di,8\n")
  template = Template.parse(`{{name}} owes {{fee}}.`, table.columns)
  var file = ProgressFile.open("progress")
  var progress = file.load()
  offer_letters(Mailing { template, table }, edit progress, edit file, time_limit)
}

// One reader's turn. It may stall first, and it quits after `quits_after` bytes.
data Visit { stalls: Bool = false, quits_after: ByteCount? = none }
type ByteCount = Int where 0 <= it <= 12

// Returns what the reader got, or none if there's no pipe.
fn visit(plan: Visit) -> Text? {
  inode = try Pipes.open()
  if plan.stalls { _ = tasks.sleep(200ms) }

  var received = List<u8>(), delay = 1ms
  limit = plan.quits_after else 99
  while received.size < limit {
    bytes = Pipes.read(inode, limit - received.size) else break
    received.extend(bytes)
    delay = if bytes.is_empty() { min(delay * 2, 1s) } else { 1ms }
    if bytes.is_empty() and tasks.sleep(delay) != :woke { break }
  }

  Pipes.leave(inode)
  received.utf8_lossy()
}

// Makes these visits one straight after another, and then reads whole letters until none is left.
// It backs off while the server is down, since a simulated outage can last for minutes.
fn read_all(visits: [Visit]) -> List<Text> {
  var delay = 1ms
  while Pipes.at_path is none and tasks.sleep(delay) == :woke { delay = min(delay * 2, 10s) }

  var readings = visits.filter_map(plan => visit(plan))
  while not tasks.is_canceled() and visit(Visit {}) is some(text) {
    readings.push(text)
    delay = if text.is_empty() { min(delay * 2, 10s) } else { 1ms }
    if text.is_empty() { _ = tasks.sleep(delay) }
  }

  readings
}

// The server's process, which closes its pipes however it ends.
fn run_process() { run_process_within(none) }

fn run_process_within(time_limit: Duration?) {
  run_server(time_limit) catch _ {}
  Pipes.close_all()
}

test "each reader gets the next letter, and then the path is gone" {
  (_, readings) = tasks.all(run_process, () => read_all([]))
  expect readings == ["Ann owes 5.", "Cy owes 70.", "Di owes 8."]
}

test "a letter is offered from the top until a reader takes all of it" (
  visits: List<Visit>,
  cuts_off_stalls: Bool,
) {
  time_limit: Duration? = if cuts_off_stalls { 150ms } else { none }
  (_, readings) = tasks.all(() => run_process_within(time_limit), () => read_all(visits))

  var next = 0
  for reading in readings.filter(text => text != "") {
    expect letters[next].1.starts_with(reading)
    if reading == letters[next].1 { next += 1 }
  }

  expect next == letters.size
}

// Opens the pipe, takes `count` bytes, and hangs until the server has gone. Returns all that it
// got.
fn hang_after(count: Int) -> Text {
  inode = Pipes.arrive()
  var received = List<u8>()
  while received.size < count {
    received.extend(Pipes.read(inode, count - received.size) else break)
    _ = tasks.sleep(10ms)
  }

  _ = tasks.sleep(1m)
  while Pipes.read(inode, 99) is some(bytes) { received.extend(bytes) }
  received.utf8_lossy()
}

test "each hung reader holds up the next for the limit, and waiting doesn't count" {
  count = each(0, 3, 10)
  (_, first, second, third) = tasks.all(
    () => run_process_within(2s),
    () => {
      _ = tasks.sleep(1m)
      hang_after(count)
    },
    () => {
      _ = tasks.sleep(1m + 100ms)
      hang_after(count)
    },
    () => {
      _ = tasks.sleep(1m + 200ms)
      began = Clock.monotonic()
      inode = Pipes.arrive()
      while Pipes.read(inode, 1) == "".bytes { _ = tasks.sleep(1ms) }
      expect 3.8s <= Clock.monotonic() - began < 3.9s
      Pipes.leave(inode)
      read_all([])
    },
  )
  expect first == letters[0].1[..count] and second == first
  expect third == ["Ann owes 5.", "Cy owes 70.", "Di owes 8."]
  expect Log.lines.count(line => line.contains("the reader of 1 ran out of time")) == 2
}

test "a run that's stopped leaves its place for the next" {
  first = tasks.cancel_when(
    () => {
      run_process()
      tasks.is_canceled()
    },
    () => {
      _ = tasks.sleep(1s)
      expect visit(Visit {}) == "Ann owes 5." and visit(Visit { quits_after: 4 }) == "Cy o"
    },
  )
  expect first
  (_, readings) = tasks.all(run_process, () => read_all([]))
  expect readings == ["Cy owes 70.", "Di owes 8."]
}

test "a pipe that gains a name gets no letter, but one that's being read is finished" {
  has_reader = each(false, true)
  _ = tasks.all(
    () => {
      expect run_server(none) fails UnsafePipe.has_other_name
      Pipes.close_all()
    },
    () => {
      _ = tasks.sleep(1s)
      expect visit(Visit { stalls: true }) == "Ann owes 5."
    },
    () => {
      _ = tasks.sleep(1.1s)
      Pipes.link(Pipes.at_path else panic("there's no pipe at the path"))
      if has_reader { expect visit(Visit {}) == "" }
    },
  )

  marks = ProgressFile.open("progress").load().marks
  expect marks.size == 1 and marks["1"] == :handed_over
}

fn save_reprints(ids: [Text]) {
  var progress = Progress.new()
  for id in ids {
    progress.offer(id)
    progress.settle(id, :drained)
  }

  _ = progress.reprint(ids)
  ProgressFile.open("progress").save(progress)
}

// `marks[id]` also checks that no letter is still in line at the end.
test "through crashes and a failing disk, a letter is read once or else is uncertain" {
  // Some letters may have gone out already, and be back in line.
  reprints: List<Text> = each([], ["4", "3"])
  if not reprints.is_empty() { save_reprints(reprints) }

  // With a limit, one reader runs out of time, and then wakes.
  time_limit: Duration? = each(none, 150ms)
  var visits: List<Visit> = [Visit {}, Visit { quits_after: 9 }]
  if time_limit is not none { visits.push(Visit { stalls: true }) }

  var readings = simulate(
    () => tasks.cancel_when(
      () => read_all(visits),
      () => sim.with_crashes(() => {
        Pipes.close_all()
        run_process_within(time_limit)
        _ = tasks.sleep(5s)  // The last reader finishes in this time.
      }),
    )
  )

  // The power fails, and then a run with no faults serves what's left.
  Disk.restart(Sim.below(9))
  Pipes.close_all()
  Pipes.at_path = none
  readings.append(
    tasks.cancel_when(
      () => read_all([]),
      () => {
        run_process()
        _ = tasks.sleep(5s)
      },
    )
  )

  saved = ProgressFile.open("progress").load()
  marks = saved.marks
  entries = saved.history.map(entry => entry.id)
  expect entries[..reprints.size] == reprints
  for reading in readings { expect letters.any(((_, text)) => text.starts_with(reading)) }
  for (id, text) in letters {
    copies = readings.count(reading => reading == text)
    expect if marks[id] == :handed_over { copies == 1 } else { copies <= 1 }
    added = entries[reprints.size..].count(entry => entry == id)
    expect added == if marks[id] == :handed_over { 1 } else { 0 }
  }
}
