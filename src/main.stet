// next-letter COMMAND ...
//
// Exits with 1 if something failed, and with 2 for a mistake in the command line or an input.
import cli
import error
import io
import sockets
import system
import ./handover
import ./mailing { Mailing }
import ./named_pipes { NamedPipes }
import ./pipes { Pipes }
import ./progress { Progress, ProgressFile }
import ./recipients { Table }
import ./server
import ./template { Template }

// Serves the next personalized letter each time someone reads a named pipe.
data Options {
  id: Text?,            // the column that tells recipients apart, if it isn't the first
  progress: cli.File?,  // where the place is saved, if it isn't in TABLE.progress
  command: Command,
}

type Command =
  // serve the letters that are in line
  | serve(template: cli.File, table: cli.File, pipe: cli.File)

Options is cli.Cli {
  id as "--id COLUMN", progress as "--progress FILE", command as "COMMAND"
}

// A mistake that the clerk can mend.
data Mistake { message: Text }

fn Options.progress_path(self, table: cli.File) -> Path {
  if @progress is some(file) { file.path() } else { "{table.path()}.progress" }
}

// Marks only make sense with the ids that they were saved under.
fn id_column(chosen: Text?, progress: Progress) -> Text? {
  if progress.marks.is_empty() { return chosen }
  saved = progress.id_column else return chosen
  if chosen is some(name) and name != saved {
    fail Mistake {
      message: "this mailing began with the ids in \"{saved}\", so it has to keep them",
    }
  }

  saved
}

fn read_input(file: cli.File) -> Text {
  io.read_text(file.path()) catch e { fail Mistake { message: e.unquoted() } }
}

fn read_mailing(template_file: cli.File, table_file: cli.File, ids: Text?) -> Mailing {
  table_text = read_input(table_file)
  table = Table.parse(table_text, ids) catch e { fail Mistake { message: "{table_file}: {e}" } }

  template_text = read_input(template_file)
  template = Template.parse(template_text, table.columns) catch e {
    fail Mistake { message: "{template_file}: {e}" }
  }

  Mailing { template, table }
}

fn serve(options: Options, template: cli.File, table: cli.File, pipe: cli.File) -> u8 {
  file = ProgressFile.open(options.progress_path(table))
  var progress = file.load()
  mailing = read_mailing(template, table, id_column(options.id, progress))
  progress.id_column = mailing.table.id_column

  serve_at(pipe.path(), mailing, edit progress, file)
  0
}

// However it ends, no pipe is left for a reader to wait on.
fn serve_at(path: Path, mailing: Mailing, edit progress: Progress, file: ProgressFile) {
  var provider = NamedPipes.open(path) catch io.Error { reason: :busy, .. } {
    fail error.other("another server is using {path}")
  }

  {
    with Pipes = edit provider { server.serve(mailing, edit progress, file) }
  } catch e {
    provider.shut_down()
    fail e
  }

  provider.shut_down()
}

fn run(options: Options) -> u8 {
  match options.command {
    :serve(template, table, pipe) => serve(options, template, table, pipe)
  }
}

fn main() -> u8 {
  options = cli.read<Options>("next-letter") catch e { return cli.report(e) }

  // The margin beyond the reader's grace is for the last save.
  (exit_code, received) = sockets.until_signal([:int, :term, :hup], handover.grace + 10s, () => {
    run(options) catch e {
      match e {
        Mistake(mistake) => io.report(2, "next-letter: {system.unquoted_line(mistake.message)}")
        else => io.report(1, "next-letter: {e}")
      }
    }
  })

  if received is some(signal) { Signals.exit_with_signal(signal) }
  exit_code
}
