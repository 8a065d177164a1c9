import system { FakeDisk }
import tasks

with Fs, Disk, FileInfo, FileControl = FakeDisk.new()

fn as_saved(path: Path) -> Progress { decode(read_if_there(path), :may_be_running) }

test "an older file's handed-over letters become entries once, in its order" {
  marks = `{"u":"uncertain","c":"handed_over","o":"offered","a":"handed_over"}`
  Fs.files["progress"] = copy "\{\"id_column\":\"account\",\"marks\":{marks}}".bytes
  var file = ProgressFile.open("progress")
  var progress = file.load()
  expect progress.id_column == "account"
  expect progress.history == [Entry { id: "c" }, Entry { id: "a" }]

  // This reorders the marks.
  expect progress.decide("u", :resend)
  file.save(progress)
  expect file.load().history == [Entry { id: "c" }, Entry { id: "a" }]
}

test "a missing file is a fresh start, and a damaged one isn't" {
  var file = ProgressFile.open("progress")
  expect file.load() == Progress.new()
  Fs.files["progress"] = copy each("", `{}`, `{"marks":{"1":"sent"}}`, `{"marks":{"1":`).bytes
  expect file.load() fails FileError.damaged(_)
}

test "a file that's removed during a run is put back, and one that's changed is left alone" {
  var file = ProgressFile.open("progress"), progress = Progress.new()
  progress.offer("ann")
  file.save(progress)
  io.remove("progress")
  file.save(progress)
  expect as_saved("progress") == progress

  io.save("progress", "mine")
  expect file.save(progress) fails FileError.changed("progress")
  expect io.read_text("progress") == "mine"
}

test "a switch to a mailing that hasn't begun gives it no records" {
  for month in Month.all { io.make_folders(month.folder()) }
  repoint("current", "jan")
  var file = ProgressFile.open("current/progress")
  repoint("current", "feb")
  expect file.save(Progress.new()) fails FileError.lock_lost("current/progress")
  expect io.list_names("feb").is_empty()
}

test "only one process at a time can change the file" {
  _first = ProgressFile.open("progress")
  expect ProgressFile.open("progress") fails FileError.in_use
}

test "a link to the file is no way around its lock" {
  file_details.make_symlink("progress", "link")
  (held, other): (Path, Path) = each(("progress", "link"), ("link", "progress"))
  var file = ProgressFile.open(held)
  expect ProgressFile.open(other) fails FileError.in_use

  var progress = Progress.new()
  progress.offer("ann")
  file.save(progress)
  expect look_at(other).marks["ann"] == :offered
  _ = take file
  expect look_at(other).marks["ann"] == :uncertain
}

type Month = jan | feb

// What can happen around two mailings. Runs reach them by the links `current` and `link` too.
type Event =
  | start(Route)
  | record(RunIndex)
  | end(RunIndex)
  | repoint_folder(Month)
  | repoint_file(Month)
  | swap_folders
  | swap_files
  | remove_lock(Month)

type RunIndex = Int where 0 <= it < 3
type Route = direct | linked_folder | linked_file
type Run { file: ProgressFile, progress: Progress, is_disturbed: Bool = false }

fn Route.path(self) -> Path {
  match self {
    :direct => "jan/progress"
    :linked_folder => "current/progress"
    :linked_file => "link"
  }
}

fn Month.folder(self) -> Path {
  if self == :jan { "jan" } else { "feb" }
}

fn repoint(link: Path, target: Path) {
  io.remove(link)
  file_details.make_symlink(target, link)
}

fn swap_names(first: Path, second: Path) {
  io.rename(first, "aside")
  io.rename(second, first)
  io.rename("aside", second)
}

test "whatever is moved or unlocked, each mailing has just what its runs recorded" (
  first: Route,
  events: List<Event>,
) {
  // A mailing is known by its id column, wherever its file goes.
  var recorded = Map<Text, List<Entry>>(), runs = List<Run>()
  for month in Month.all {
    io.make_folders(month.folder())
    var fresh = Progress.new()
    fresh.id_column = month.name
    io.save("{month.folder()}/progress", json.encode(fresh))
    recorded[month.name] = []
  }

  repoint("current", "jan")
  repoint("link", "jan/progress")
  for at, event in [Event.start(first)] + events + [Event.record(1), Event.record(0)] {
    match event {
      :start(route) => {
        // A refused run would otherwise try the lock a thousand times.
        var file = tasks.limit_waits(
          10ms,
          () => ProgressFile.open(route.path()),
        ) catch FileError.in_use {
          continue
        }

        progress = file.load()
        runs.push(Run { file, progress })
      }
      :record(who) => if who < runs.size {
        edit run = runs[who]
        run.progress.offer("{at}")
        run.progress.settle("{at}", :drained)
        mailing = run.progress.id_column else panic("the mailing has lost its id column")
        {
          run.file.save(run.progress)
          recorded[mailing].push(Entry { id: "{at}" })
        } catch _ {
          expect runs.remove(who).is_disturbed
        }
      }
      :end(who) => if who < runs.size { _ = runs.remove(who) }
      :repoint_folder(month) => repoint("current", month.folder())
      :repoint_file(month) => repoint("link", "{month.folder()}/progress")
      :swap_folders => swap_names("jan", "feb")
      :swap_files => swap_names("jan/progress", "feb/progress")
      :remove_lock(month) => io.remove("{month.folder()}/progress.lock")
    }

    if event is not :start(_) | :record(_) | :end(_) {
      for edit run in runs { run.is_disturbed = true }
    }

    found = Month.all.map(month => as_saved("{month.folder()}/progress"))
    for mailing, entries in recorded {
      expect found.any(saved => saved.id_column == mailing and saved.history == entries)
    }
  }
}
