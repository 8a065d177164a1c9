// The commands that only look at a mailing, and so work while a server runs.
import cli
import io
import /src/command_line { Options }
import /src/inputs { Inputs, Mistake, check_progress_exists }
import /src/progress_file { ProgressFile }
import /src/report

pub fn status(options: Options, template: cli.File, table: cli.File) -> u8 {
  claim never uses ProgressFile.save
  claim if succeeds {
    last progress_file.look_at returned found
      and last report.print(_, shown) returned _
      and identical(shown, found)
  }

  saved = progress_file.look_at(options.progress_path(table))
  _ = report.print(Inputs.read(template, table).parse(options.id, saved), saved)
  0
}

pub fn show(options: Options, template: cli.File, table: cli.File, id: Str) -> u8 {
  claim never uses ProgressFile.save

  saved = progress_file.look_at(options.progress_path(table))
  mailing = Inputs.read(template, table).parse(options.id, saved)
  recipient = mailing.table.find(id) else fail Mistake { message: "{table} has no id \"{id}\"" }
  if mailing.table.problem_with(recipient, mailing.template) is some(problem) {
    fail Mistake { message: "{table}: line {recipient.line} has {problem}" }
  }

  io.write_stdout(mailing.template.fill(recipient.cells))
  0
}

pub fn history(options: Options, table: cli.File) -> u8 {
  claim never uses files except [io.stat, io.read]

  path = options.progress_path(table)
  check_progress_exists(path)
  report.print_history(progress_file.read_history(path))
  0
}
