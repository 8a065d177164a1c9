import system { FakeDisk }
import ./progress_file { ProgressFile }

with Fs, Disk, FileInfo, FileControl = FakeDisk.new()

test "the next run finds each outcome, and an offer with none is uncertain" {
  var progress = Progress { id_column: "account", marks: Map() }
  for outcome in Outcome.all {
    progress.offer(outcome.name)
    progress.settle(outcome.name, outcome)
  }

  progress.offer("crashed")
  ProgressFile.open("progress").save(progress)

  loaded = ProgressFile.open("progress").load()
  expect loaded.id_column == "account" and loaded.marks.size == 3
  expect loaded.marks["drained"] == :handed_over and not loaded.marks.has("abandoned")
  expect not loaded.marks.has("out_of_time")
  expect loaded.marks["interrupted"] == :uncertain and loaded.marks["crashed"] == :uncertain
}

test "only a letter that's drained or confirmed gets an entry" {
  var progress = Progress.new()
  for decision in Decision.all { progress.offer(decision.name) }
  progress.recover()
  for outcome in Outcome.all {
    progress.offer(outcome.name)
    progress.settle(outcome.name, outcome)
  }

  for decision in Decision.all { expect progress.decide(decision.name, decision) }
  expect not progress.decide("confirm", :confirm)
  ProgressFile.open("progress").save(progress)

  expect ProgressFile.open("progress").load().history
    == [Entry { id: "drained" }, Entry { id: "confirm", confirmed: true }]
}

// A plain model of one letter, which doesn't go by its marks or the history.
type Stage = new | awaiting | unsure(was_awaiting: Bool) | done
type Who = Int where 0 <= it < 3

type Step =
  | serve(Who, Outcome)
  | crash_during(Who)
  | decide(Who, Decision)
  | reprint(Who, Who)
  | cancel

test "through any steps and restarts, reprints and entries match a model" (steps: List<Step>) {
  var file = ProgressFile.open("progress")
  var stages = List.filled(3, Stage.new), entries = List<Entry>()
  for step in [Step.serve(0, :drained), Step.serve(1, :drained)] + steps {
    var progress = file.load()
    match step {
      :serve(who, outcome) => if stages[who] is :new | :awaiting {
        progress.offer("{who}")
        progress.settle("{who}", outcome)
        if outcome == :interrupted { stages[who] = :unsure(stages[who] == :awaiting) }
        if outcome == :drained {
          stages[who] = :done
          entries.push(Entry { id: "{who}" })
        }
      }
      :crash_during(who) => if stages[who] is :new | :awaiting {
        progress.offer("{who}")
        stages[who] = :unsure(stages[who] == :awaiting)
      }
      :decide(who, decision) => {
        expect progress.decide("{who}", decision) == (stages[who] is :unsure(_))
        :unsure(was_awaiting) = stages[who] else continue
        stages[who] = if was_awaiting { :awaiting } else { :new }
        if decision == :confirm {
          stages[who] = :done
          entries.push(Entry { id: "{who}", confirmed: true })
        }
      }
      :reprint(a, b) => if [a, b].all(who => stages[who] is :done | :awaiting) {
        expect progress.reprint(["{a}", "{b}"]) == Set.of([a, b]).count(who => stages[who] == :done)
        for who in [a, b] { stages[who] = :awaiting }
      } else {
        expect progress.reprint(["{a}", "{b}"]) fails _
      }
      :cancel => {
        expect progress.cancel_reprints() == stages.count(stage => stage == :awaiting)
        stages = stages.map(stage => if stage == :awaiting { Stage.done } else { stage })
      }
    }

    expect progress.history == entries
    for who, stage in stages {
      expect progress.ids_to_reprint().has("{who}") == (stage == :awaiting)
      expect (progress.marks.get("{who}") == :handed_over) == (stage == :done)
    }

    file.save(progress)
  }
}
