// The `serve` command: all that has to be set up around `server.offer_letters`.
import cli
import error
import io
import /src/command_line { Options }
import /src/inputs { Inputs, check_pipe_folder, check_recorded_ids, has_recorded_ids }
import /src/mailing { Mailing }
import /src/named_pipes { NamedPipes }
import /src/output
import /src/pipes { Pipes }
import /src/progress { Progress }
import /src/progress_file { ProgressFile }
import /src/report
import /src/server

// It prints by way of the outbox, so that letters go on while its output is held up.
pub fn run(options: Options, template: cli.File, table: cli.File, pipe: cli.File) -> u8 {
  output.deliver_during(() => {
    with Console = output.Reports {}, Log = output.Messages {} {
      resume_mailing(options, template, table, pipe)
    }
  })
}

// Picks the mailing up from its saved place, and reports on it before and after its letters.
fn resume_mailing(options: Options, template: cli.File, table: cli.File, pipe: cli.File) -> u8 {
  // Serving starts from the marks and the history that were loaded.
  claim before server.offer_letters(_, start, _, _) {
    last ProgressFile.load returned loaded
      and identical(start.marks, loaded.marks)
      and start.history == loaded.history
  }

  // The id column is saved before any letter, and a mailing that has begun keeps the saved one.
  claim before server.offer_letters(mailing, start, _, _) {
    start.id_column == mailing.table.id_column
      and last ProgressFile.save(_, written) returned _
      and identical(written, start)
  }

  claim before server.offer_letters(mailing, _, _, _) {
    last ProgressFile.load returned loaded
      and ((loaded.marks.is_empty() and loaded.history.is_empty())
        or loaded.id_column is none
        or loaded.id_column == mailing.table.id_column)
  }

  // A recorded id that has no row may be someone's who is back in line under another. So no letter
  // goes out then, and nothing is saved, unless the clerk says that the row was removed.
  claim before server.offer_letters(mailing, start, _, _) {
    options.rows_removed or has_recorded_ids(mailing.table, start)
  }

  claim before ProgressFile.save(_, _) {
    options.rows_removed
      or (last ProgressFile.load returned loaded
        and last Inputs.parse returned mailing
        and has_recorded_ids(mailing.table, loaded))
  }

  // Readers have the time that the clerk gave, and otherwise no limit.
  claim before server.offer_letters(_, _, _, limit) {
    match options.time_limit {
      some(seconds) => limit == 1s * seconds
      none => limit is none
    }
  }

  // The report of what needs the clerk is on its way before any letter goes out.
  claim before server.offer_letters(mailing, start, _, _) {
    last report.print(listed, shown) returned _
      and identical(listed, mailing)
      and identical(shown, start)
  }

  // It exits with 0 only if the serving left nothing uncertain or set aside.
  claim if succeeds {
    any server.offer_letters(mailing, ended, _, _) returned _ {
      result == if mailing.needs_clerk(ended) { 3 } else { 0 }
    }
  }

  // Nothing prints by a way that goes around the outbox.
  claim never uses Stdout except [Console]
  claim never uses Stderr except [Log]

  // These come first, since opening the progress file leaves a lock file beside it.
  inputs = Inputs.read(template, table)
  check_pipe_folder(pipe)

  var file = ProgressFile.open(options.progress_path(table))
  var saved = file.load()
  mailing = inputs.parse(options.id, saved)
  if not options.rows_removed { check_recorded_ids(table, mailing, saved) }
  saved.id_column = mailing.table.id_column

  // From here on, `status` takes an offer in the file for one of this run's.
  file.save(saved)
  _ = report.print(mailing, saved)
  time_limit = options.time_limit.map(seconds => Duration.from_seconds(seconds))
  offer_through_named_pipes(pipe.path(), mailing, edit saved, edit file, time_limit)

  needs_clerk = report.print(mailing, saved)
  if needs_clerk { 3 } else { 0 }
}

// However it ends, no pipe is left for a reader to wait on.
fn offer_through_named_pipes(
  path: Path,
  mailing: Mailing,
  edit progress: Progress,
  edit file: ProgressFile,
  time_limit: Duration?,
) {
  var provider = NamedPipes.open(path) catch io.Error { reason: :busy, .. } {
    fail error.other("another server is using {path}")
  }

  {
    with Pipes = edit provider {
      server.offer_letters(mailing, edit progress, edit file, time_limit)
    }
  } catch e {
    provider.shut_down()
    fail e
  }

  provider.shut_down()
}
