// The commands and their options. The comments on these types are also the text of --help.
import cli

// Serves the next personalized letter each time someone reads a named pipe.
pub data Options {
  id: Text?,             // for serve, status and show: the column of ids, if not the first
  progress: cli.File?,   // where the place is saved, if it isn't in TABLE.progress
  rows_removed: Bool,    // serve even if some recorded ids are no longer in the table
  time_limit: Seconds?,  // how long each reader has to drain its letter
  command: Command,
}

pub type Seconds = Int where 1 <= it <= 86400

pub type Command =
  | serve(template: cli.File, table: cli.File, pipe: cli.File)  // serve the letters in line
  | status(template: cli.File, table: cli.File)  // list the letters that need you
  | show(template: cli.File, table: cli.File, id: Text)  // print a letter, without counting it
  | confirm(table: cli.File, id: Text)  // count an uncertain letter as handed over
  | resend(table: cli.File, id: Text)  // put an uncertain letter back in line
  | history(table: cli.File)  // list the handovers, oldest first
  | reprint(table: cli.File, Selection)  // put handed-over letters back in line
  | cancel(table: cli.File)  // take back every awaited reprint

pub data Selection {
  ids: List<Text>,
  from: Int?,  // in place of ids, the first entry of the history to reprint
  to: Int?,    // the last entry to reprint, if it isn't the latest
}
  where to is none or from is not none, "--to needs --from",
    ids.is_empty() != (from is none), "give either ids or --from, but not both"

Options is cli.Cli {
  id as "--id COLUMN",
  progress as "--progress FILE",
  time_limit as "--time-limit SECONDS",
  command as "COMMAND"
}

Selection is cli.Cli { ids as "ID", from as "--from N", to as "--to M" }

pub fn Options.progress_path(self, table: cli.File) -> Path {
  if @progress is some(file) { file.path() } else { "{table.path()}.progress" }
}

pub fn read_options() -> Options {
  options = cli.read<Options>("next-letter") catch e {
    // `confirm TABLE --id 102` also lacks an operand, but the option is the mistake to point out.
    if e.command != "" { check_id_option(e.command) }
    fail e
  }

  check_id_option(options.command.name)
  options
}

// This goes by the words that were typed, since a line with a mistake in it gives no Options.
fn check_id_option(command: Str) {
  if command is "serve" | "status" | "show" { return }

  message: LogLine = "--id names a column and not a letter, so it's only for serve, status and show"
  for word in Env.args() {
    if word == "--" { return }
    if word.cut('=').0 == "--id" { fail cli.invalid("next-letter", message) }
  }
}
