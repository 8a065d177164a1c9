// next-letter COMMAND ...
//
// Exits with 1 if something failed, with 2 for a mistake in the command line or an input, and with
// 3 if it has served all that it can, but some letters are uncertain or set aside.
import cli
import error
import io
import sockets
import system
import tasks
import ./command_line { Options, Selection }
import ./commands/amend
import ./commands/inspect
import ./handover
import ./inputs {
  Inputs, Mistake, check_pipe_folder, check_progress_exists, check_recorded_ids, has_recorded_ids,
}
import ./lobby { Lobby }
import ./mailing { Mailing }
import ./named_pipes { NamedPipes }
import ./output { Backlog, Outbox }
import ./pipes { Pipes }
import ./progress {
  Decision, Entry, Progress, ProgressFile, keeps_entries, only_cancels, only_puts_back, only_sets,
}
import ./report
import ./server

// There's no way around the claims of `server.serve` and `handover.offer`.
claim never uses Pipes.write except [handover.offer]
claim never uses Pipes.take_back except [handover.offer]
claim never uses Pipes.close except [server.serve]
claim never uses Pipes.publish except [Lobby.open, Lobby.admit]
claim never uses handover.offer except [server.serve]
claim never uses Progress.settle except [handover.offer]

// Nor around those of `serve`.
claim never uses server.serve except [serve]

// Only the clerk settles an uncertain letter.
claim never uses Progress.decide except [amend.decide]

// Or puts a handed-over one back in line, or takes it out again.
claim never uses Progress.reprint except [amend.reprint]
claim never uses Progress.cancel_reprints except [amend.cancel]

// No command changes, renumbers or loses an entry of the history.
claim before ProgressFile.save(_, written) {
  last ProgressFile.load returned loaded and keeps_entries(loaded.history, written.history)
}

fn serve(options: Options, template: cli.File, table: cli.File, pipe: cli.File) -> u8 {
  // Serving starts from the marks and the history that were loaded.
  claim before server.serve(_, start, _, _) {
    last ProgressFile.load returned loaded
      and identical(start.marks, loaded.marks)
      and start.history == loaded.history
  }

  // The id column is saved before any letter, and a mailing that has begun keeps the saved one.
  claim before server.serve(mailing, start, _, _) {
    start.id_column == mailing.table.id_column
      and last ProgressFile.save(_, written) returned _
      and identical(written, start)
  }

  claim before server.serve(mailing, _, _, _) {
    last ProgressFile.load returned loaded
      and ((loaded.marks.is_empty() and loaded.history.is_empty())
        or loaded.id_column is none
        or loaded.id_column == mailing.table.id_column)
  }

  // A recorded id that has no row may be someone's who is back in line under another. So no letter
  // goes out then, and nothing is saved, unless the clerk says that the row was removed.
  claim before server.serve(mailing, start, _, _) {
    options.rows_removed or has_recorded_ids(mailing.table, start)
  }

  claim before ProgressFile.save(_, _) {
    options.rows_removed
      or (last ProgressFile.load returned loaded
        and last Inputs.parse returned mailing
        and has_recorded_ids(mailing.table, loaded))
  }

  // Readers have the time that the clerk gave, and otherwise no limit.
  claim before server.serve(_, _, _, limit) {
    match options.time_limit {
      some(seconds) => limit == 1s * seconds
      none => limit is none
    }
  }

  // The report of what needs the clerk is on its way before any letter goes out.
  claim before server.serve(mailing, start, _, _) {
    last report.print(listed, shown) returned _
      and identical(listed, mailing)
      and identical(shown, start)
  }

  // It exits with 0 only if the serving left nothing uncertain or set aside.
  claim if succeeds {
    any server.serve(mailing, ended, _, _) returned _ {
      result == if mailing.needs_clerk(ended) { 3 } else { 0 }
    }
  }

  // Nothing prints by a way that goes around the outbox.
  claim never uses Stdout except [Console]
  claim never uses Stderr except [Log]

  // These come first, since opening the progress file leaves a lock file beside it.
  inputs = Inputs.read(template, table)
  check_pipe_folder(pipe)

  var file = ProgressFile.open(options.progress_path(table))
  var saved = file.load()
  mailing = inputs.parse(options.id, saved)
  if not options.rows_removed { check_recorded_ids(table, mailing, saved) }
  saved.id_column = mailing.table.id_column

  // From here on, `status` takes an offer in the file for one of this run's.
  file.save(saved)
  _ = report.print(mailing, saved)
  time_limit = options.time_limit.map(seconds => Duration.from_seconds(seconds))
  serve_at(pipe.path(), mailing, edit saved, edit file, time_limit)

  needs_clerk = report.print(mailing, saved)
  if needs_clerk { 3 } else { 0 }
}

// Letters go on while the output is held up, and the run ends once that has all been written.
fn serve_and_print(options: Options, template: cli.File, table: cli.File, pipe: cli.File) -> u8 {
  with Outbox = Backlog.new() {
    (exit_code, _) = tasks.all(() => {
      _closer = output.Closer.new()
      with Console = output.Reports {}, Log = output.Messages {} {
        serve(options, template, table, pipe)
      }
    }, output.deliver)

    exit_code
  }
}

// However it ends, no pipe is left for a reader to wait on.
fn serve_at(
  path: Path,
  mailing: Mailing,
  edit progress: Progress,
  edit file: ProgressFile,
  time_limit: Duration?,
) {
  var provider = NamedPipes.open(path) catch io.Error { reason: :busy, .. } {
    fail error.other("another server is using {path}")
  }

  {
    with Pipes = edit provider { server.serve(mailing, edit progress, edit file, time_limit) }
  } catch e {
    provider.shut_down()
    fail e
  }

  provider.shut_down()
}

fn run(options: Options) -> u8 {
  // No letter is confirmed or resent unless that's what the clerk asked for.
  claim before amend.decide(_, _, id, decision) {
    match options.command {
      :confirm(_, asked) => id == asked and decision == :confirm
      :resend(_, asked) => id == asked and decision == :resend
      else => false
    }
  }

  // Nor is one reprinted, or a reprint taken back.
  claim before amend.cancel(_, _) { options.command is :cancel(_) }
  claim before amend.reprint(_, _, selection) {
    options.command is :reprint(_, asked) and selection == asked
  }

  match options.command {
    :serve(template, table, pipe) => serve_and_print(options, template, table, pipe)
    :status(template, table) => inspect.status(options, template, table)
    :show(template, table, id) => inspect.show(options, template, table, id)
    :confirm(table, id) => amend.decide(options, table, id, :confirm)
    :resend(table, id) => amend.decide(options, table, id, :resend)
    :history(table) => inspect.history(options, table)
    :reprint(table, selection) => amend.reprint(options, table, selection)
    :cancel(table) => amend.cancel(options, table)
  }
}

fn main() -> u8 {
  options = command_line.read_options() catch e { return cli.report(e) }

  // The margin beyond the reader's grace is for the last save.
  (exit_code, received) = sockets.until_signal([:int, :term, :hup], handover.grace + 10s, () => {
    run(options) catch e {
      match e {
        Mistake(mistake) => io.report(2, "next-letter: {system.unquoted_line(mistake.message)}")
        else => io.report(1, "next-letter: {e}")
      }
    }
  })

  if received is some(signal) { Signals.exit_with_signal(signal) }
  exit_code
}
