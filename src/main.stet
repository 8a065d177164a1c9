// next-letter COMMAND ...
//
// Exits with 1 if something failed, with 2 for a mistake in the command line or an input, and with
// 3 if it has served all that it can, but some letters are uncertain or set aside. The runtime
// exits with 101 if a print is lost.
import cli
import io
import sockets
import system
import ./command_line { Options }
import ./commands/amend
import ./commands/inspect
import ./commands/serve
import ./handover
import ./inputs { Mistake }
import ./lobby { Lobby }
import ./pipes { Pipes }
import ./progress { Progress, keeps_entries }
import ./progress_file { ProgressFile }
import ./server
import ./timing

// There's no way around the claims of `server.offer_letters` and `handover.offer`.
claim never uses Pipes.write except [handover.offer]
claim never uses Pipes.take_back except [handover.offer]
claim never uses Pipes.close except [server.offer_letters]
claim never uses Pipes.publish except [Lobby.open, Lobby.admit]
claim never uses handover.offer except [server.offer_letters]
claim never uses Progress.settle except [handover.offer]

// Nor around those of `serve.resume_mailing`.
claim never uses server.offer_letters except [serve.resume_mailing]

// Only as a file is read does an unfinished offer become uncertain, or an older file gain entries.
claim never uses Progress.recover except [progress_file.decode]
claim never uses Progress.upgrade except [progress_file.decode]

// Only the clerk settles an uncertain letter.
claim never uses Progress.decide except [amend.decide]

// Or puts a handed-over one back in line, or takes it out again.
claim never uses Progress.reprint except [amend.reprint]
claim never uses Progress.cancel_reprints except [amend.cancel]

// No command changes, renumbers or loses an entry of the history.
claim before ProgressFile.save(_, written) {
  last ProgressFile.load returned loaded and keeps_entries(loaded.history, written.history)
}

fn run(options: Options) -> u8 {
  // No letter is confirmed or resent unless that's what the clerk asked for.
  claim before amend.decide(_, _, id, decision) {
    match options.command {
      :confirm(_, asked) => id == asked and decision == :confirm
      :resend(_, asked) => id == asked and decision == :resend
      else => false
    }
  }

  // Nor is one reprinted, or a reprint taken back.
  claim before amend.cancel(_, _) { options.command is :cancel(_) }
  claim before amend.reprint(_, _, selection) {
    options.command is :reprint(_, asked) and selection == asked
  }

  match options.command {
    :serve(template, table, pipe) => serve.run(options, template, table, pipe)
    :status(template, table) => inspect.status(options, template, table)
    :show(template, table, id) => inspect.show(options, template, table, id)
    :confirm(table, id) => amend.decide(options, table, id, :confirm)
    :resend(table, id) => amend.decide(options, table, id, :resend)
    :history(table) => inspect.history(options, table)
    :reprint(table, selection) => amend.reprint(options, table, selection)
    :cancel(table) => amend.cancel(options, table)
  }
}

fn main() -> u8 {
  options = command_line.read_options() catch e { return cli.report(e) }

  // The margin beyond the reader's grace is for the last save.
  (exit_code, received) = sockets.until_signal([:int, :term, :hup], timing.grace + 10s, () => {
    run(options) catch e {
      match e {
        Mistake(mistake) => io.report(2, "next-letter: {system.unquoted_line(mistake.message)}")
        else => io.report(1, "next-letter: {e}")
      }
    }
  })

  if received is some(signal) { Signals.exit_with_signal(signal) }
  exit_code
}
