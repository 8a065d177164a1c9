// The commands by which the clerk changes where letters stand, while no server is running.
import cli
import /src/command_line { Options, Selection }
import /src/inputs { Mistake, check_progress_exists }
import /src/progress { Decision, Entry, only_cancels, only_puts_back, only_sets }
import /src/progress_file { ProgressFile }

// `confirm` and `resend`.
pub fn decide(options: Options, table: cli.File, id: Str, decision: Decision) -> u8 {
  // It succeeds only once this decision, on this letter, has been saved, with no other change.
  claim if succeeds {
    last ProgressFile.load returned loaded
      and loaded.marks.get(id) == :uncertain
      and last ProgressFile.save(_, written) returned _
      and only_sets(loaded.marks, written.marks, id, decision.mark)
      and written.id_column == loaded.id_column
      and written.history == match decision {
        :confirm => loaded.history + [Entry { id, confirmed: true }]
        :resend => loaded.history
      }
  }

  var file = open_existing(options.progress_path(table))
  var saved = file.load()
  if not saved.decide(id, decision) {
    fail Mistake { message: "no letter with the id \"{id}\" is uncertain" }
  }

  file.save(saved)
  0
}

pub fn reprint(options: Options, table: cli.File, selection: Selection) -> u8 {
  // It saves just the letters that were asked for, and only if all of them can be reprinted.
  claim before ProgressFile.save(_, written) {
    last ProgressFile.load returned loaded
      and last selected_ids(asked, entries) returned ids
      and asked == selection
      and entries == loaded.history
      and only_puts_back(loaded, written, ids)
      and every id in ids { loaded.can_reprint(id) }
  }

  claim if succeeds { ProgressFile.save returned _ }

  var file = open_existing(options.progress_path(table))
  var saved = file.load()
  ids = selected_ids(selection, saved.history)
  count = saved.reprint(ids) catch refusal {
    message = match refusal {
      :uncertain(id) => "the letter with the id \"{id}\" is uncertain, so confirm or resend it"
      :never_handed_over(id) => "no letter with the id \"{id}\" has been handed over"
    }

    fail Mistake { message }
  }

  file.save(saved)
  Console.line("{count} put back in line")
  0
}

fn selected_ids(selection: Selection, entries: [Entry]) -> List<Text> {
  claim match selection.from {
    none => succeeds and result == selection.ids
    some(first) => {
      last = selection.to else entries.size
      succeeds == (1 <= first <= last <= entries.size)
        and if succeeds {
          result.size == last - first + 1
            and every at, id in result { id == entries[first + at - 1].id }
        }
    }
  }

  first = selection.from else return selection.ids
  last = selection.to else entries.size
  for number in [first, last] {
    if number < 1 or number > entries.size {
      fail Mistake { message: "the history has no entry {number}" }
    }
  }

  if first > last {
    fail Mistake { message: "--from {first} is above --to {last}" }
  }

  entries[first - 1..last].map(entry => entry.id)
}

pub fn cancel(options: Options, table: cli.File) -> u8 {
  claim before ProgressFile.save(_, written) {
    last ProgressFile.load returned loaded and only_cancels(loaded, written)
  }

  claim if succeeds { ProgressFile.save returned _ }

  var file = open_existing(options.progress_path(table))
  var saved = file.load()
  count = saved.cancel_reprints()
  file.save(saved)
  Console.line("{count} taken out of line")
  0
}

// The check comes first, since opening the progress file leaves a lock file beside it.
fn open_existing(path: Path) -> ProgressFile {
  check_progress_exists(path)
  ProgressFile.open(path)
}
