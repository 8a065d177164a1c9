import system { FakeDisk }
import tasks

with Fs, Disk, FileInfo, FileControl = FakeDisk.new()

test "the next run finds each outcome, and an offer with none is uncertain" {
  var progress = Progress { id_column: "account", marks: Map() }
  for outcome in Outcome.all {
    progress.offer(outcome.name)
    progress.settle(outcome.name, outcome)
  }

  progress.offer("crashed")
  ProgressFile.open("progress").save(progress)

  loaded = ProgressFile.open("progress").load()
  expect loaded.id_column == "account" and loaded.marks.size == 3
  expect loaded.marks["drained"] == :handed_over and not loaded.marks.has("abandoned")
  expect not loaded.marks.has("out_of_time")
  expect loaded.marks["interrupted"] == :uncertain and loaded.marks["crashed"] == :uncertain
}

test "only a letter that's drained or confirmed gets an entry" {
  var progress = Progress.new()
  for decision in Decision.all { progress.offer(decision.name) }
  progress.recover()
  for outcome in Outcome.all {
    progress.offer(outcome.name)
    progress.settle(outcome.name, outcome)
  }

  for decision in Decision.all { expect progress.decide(decision.name, decision) }
  expect not progress.decide("confirm", :confirm)
  ProgressFile.open("progress").save(progress)

  expect ProgressFile.open("progress").load().history
    == [Entry { id: "drained" }, Entry { id: "confirm", confirmed: true }]
}

test "an older file's handed-over letters become entries once, in its order" {
  marks = `{"u":"uncertain","c":"handed_over","o":"offered","a":"handed_over"}`
  Fs.files["progress"] = copy "\{\"id_column\":\"account\",\"marks\":{marks}}".bytes
  var file = ProgressFile.open("progress")
  var progress = file.load()
  expect progress.id_column == "account"
  expect progress.history == [Entry { id: "c" }, Entry { id: "a" }]

  // This reorders the marks.
  expect progress.decide("u", :resend)
  file.save(progress)
  expect file.load().history == [Entry { id: "c" }, Entry { id: "a" }]
}

test "a missing file is a fresh start, and a damaged one isn't" {
  var file = ProgressFile.open("progress")
  expect file.load() == Progress.new()
  Fs.files["progress"] = copy each("", `{}`, `{"marks":{"1":"sent"}}`, `{"marks":{"1":`).bytes
  expect file.load() fails FileError.damaged(_)
}

test "a file that's removed during a run is put back, and one that's changed is left alone" {
  var file = ProgressFile.open("progress"), progress = Progress.new()
  progress.offer("ann")
  file.save(progress)
  io.remove("progress")
  file.save(progress)
  expect read_progress("progress") == progress

  io.save("progress", "mine")
  expect file.save(progress) fails FileError.changed("progress")
  expect io.read_text("progress") == "mine"
}

test "a switch to a mailing that hasn't begun gives it no records" {
  for month in Month.all { io.make_folders(month.folder()) }
  repoint("current", "jan")
  var file = ProgressFile.open("current/progress")
  repoint("current", "feb")
  expect file.save(Progress.new()) fails FileError.lock_lost("current/progress")
  expect io.list_names("feb").is_empty()
}

test "only one process at a time can change the file" {
  _first = ProgressFile.open("progress")
  expect ProgressFile.open("progress") fails FileError.in_use
}

test "a link to the file is no way around its lock" {
  file_details.make_symlink("progress", "link")
  (held, other): (Path, Path) = each(("progress", "link"), ("link", "progress"))
  var file = ProgressFile.open(held)
  expect ProgressFile.open(other) fails FileError.in_use

  var progress = Progress.new()
  progress.offer("ann")
  file.save(progress)
  expect look_at(other).marks["ann"] == :offered
  _ = take file
  expect look_at(other).marks["ann"] == :uncertain
}

// A plain model of one letter, which doesn't go by its marks or the history.
type Stage = new | awaiting | unsure(was_awaiting: Bool) | done
type Who = Int where 0 <= it < 3

type Step =
  | serve(Who, Outcome)
  | crash_during(Who)
  | decide(Who, Decision)
  | reprint(Who, Who)
  | cancel

test "through any steps and restarts, reprints and entries match a model" (steps: List<Step>) {
  var file = ProgressFile.open("progress")
  var stages = List.filled(3, Stage.new), entries = List<Entry>()
  for step in [Step.serve(0, :drained), Step.serve(1, :drained)] + steps {
    var progress = file.load()
    match step {
      :serve(who, outcome) => if stages[who] is :new | :awaiting {
        progress.offer("{who}")
        progress.settle("{who}", outcome)
        if outcome == :interrupted { stages[who] = :unsure(stages[who] == :awaiting) }
        if outcome == :drained {
          stages[who] = :done
          entries.push(Entry { id: "{who}" })
        }
      }
      :crash_during(who) => if stages[who] is :new | :awaiting {
        progress.offer("{who}")
        stages[who] = :unsure(stages[who] == :awaiting)
      }
      :decide(who, decision) => {
        expect progress.decide("{who}", decision) == (stages[who] is :unsure(_))
        :unsure(was_awaiting) = stages[who] else continue
        stages[who] = if was_awaiting { :awaiting } else { :new }
        if decision == :confirm {
          stages[who] = :done
          entries.push(Entry { id: "{who}", confirmed: true })
        }
      }
      :reprint(a, b) => if [a, b].all(who => stages[who] is :done | :awaiting) {
        expect progress.reprint(["{a}", "{b}"]) == Set.of([a, b]).count(who => stages[who] == :done)
        for who in [a, b] { stages[who] = :awaiting }
      } else {
        expect progress.reprint(["{a}", "{b}"]) fails _
      }
      :cancel => {
        expect progress.cancel_reprints() == stages.count(stage => stage == :awaiting)
        stages = stages.map(stage => if stage == :awaiting { Stage.done } else { stage })
      }
    }

    expect progress.history == entries
    for who, stage in stages {
      expect progress.ids_to_reprint().has("{who}") == (stage == :awaiting)
      expect (progress.marks.get("{who}") == :handed_over) == (stage == :done)
    }

    file.save(progress)
  }
}

type Month = jan | feb

// What can happen around two mailings. Runs reach them by the links `current` and `link` too.
type Event =
  | start(Route)
  | record(Who)
  | end(Who)
  | repoint_folder(Month)
  | repoint_file(Month)
  | swap_folders
  | swap_files
  | remove_lock(Month)

type Route = direct | linked_folder | linked_file
type Run { file: ProgressFile, progress: Progress, is_disturbed: Bool = false }

fn Route.path(self) -> Path {
  match self {
    :direct => "jan/progress"
    :linked_folder => "current/progress"
    :linked_file => "link"
  }
}

fn Month.folder(self) -> Path {
  if self == :jan { "jan" } else { "feb" }
}

fn repoint(link: Path, target: Path) {
  io.remove(link)
  file_details.make_symlink(target, link)
}

fn swap_names(first: Path, second: Path) {
  io.rename(first, "aside")
  io.rename(second, first)
  io.rename("aside", second)
}

test "whatever is moved or unlocked, each mailing has just what its runs recorded" (
  first: Route,
  events: List<Event>,
) {
  // A mailing is known by its id column, wherever its file goes.
  var recorded = Map<Text, List<Entry>>(), runs = List<Run>()
  for month in Month.all {
    io.make_folders(month.folder())
    fresh = Progress { id_column: month.name, marks: Map() }
    io.save("{month.folder()}/progress", json.encode(fresh))
    recorded[month.name] = []
  }

  repoint("current", "jan")
  repoint("link", "jan/progress")
  for at, event in [Event.start(first)] + events + [Event.record(1), Event.record(0)] {
    match event {
      :start(route) => {
        // A refused run would otherwise try the lock a thousand times.
        var file = tasks.limit_waits(
          10ms,
          () => ProgressFile.open(route.path()),
        ) catch FileError.in_use {
          continue
        }

        progress = file.load()
        runs.push(Run { file, progress })
      }
      :record(who) => if who < runs.size {
        edit run = runs[who]
        run.progress.offer("{at}")
        run.progress.settle("{at}", :drained)
        mailing = run.progress.id_column else panic("the mailing has lost its id column")
        {
          run.file.save(run.progress)
          recorded[mailing].push(Entry { id: "{at}" })
        } catch _ {
          expect runs.remove(who).is_disturbed
        }
      }
      :end(who) => if who < runs.size { _ = runs.remove(who) }
      :repoint_folder(month) => repoint("current", month.folder())
      :repoint_file(month) => repoint("link", "{month.folder()}/progress")
      :swap_folders => swap_names("jan", "feb")
      :swap_files => swap_names("jan/progress", "feb/progress")
      :remove_lock(month) => io.remove("{month.folder()}/progress.lock")
    }

    if event is not :start(_) | :record(_) | :end(_) {
      for edit run in runs { run.is_disturbed = true }
    }

    found = Month.all.map(month => read_progress("{month.folder()}/progress"))
    for mailing, entries in recorded {
      expect found.any(saved => saved.id_column == mailing and saved.history == entries)
    }
  }
}
