// Reads and checks the files that the clerk names, and puts what's wrong with them in words.
import cli
import io
import system
import ./mailing { Mailing }
import ./progress { Progress }
import ./progress_file
import ./recipients { Table }
import ./template { Template }

// A mistake that the clerk can mend.
pub data Mistake { message: Text }

data Input { file: cli.File, text: Text }

// These are read before they're parsed, since parsing needs the saved progress for its id column.
pub type Inputs { table: Input, template: Input }

pub fn Inputs.read(template: cli.File, table: cli.File) -> Inputs {
  Inputs { table: read_input(table), template: read_input(template) }
}

fn read_input(file: cli.File) -> Input {
  text = io.read_text(file.path()) catch e { fail Mistake { message: e.unquoted() } }
  Input { file, text }
}

pub fn Inputs.parse(self, chosen_column: Text?, saved: Progress) -> Mailing {
  table = parse_table(@table, id_column(chosen_column, saved))
  Mailing { template: parse_template(@template, table.columns), table }
}

// Records only make sense with the ids that they were saved under.
fn id_column(chosen: Text?, progress: Progress) -> Text? {
  if progress.marks.is_empty() and progress.history.is_empty() { return chosen }
  saved = progress.id_column else return chosen
  if chosen is some(name) and name != saved {
    fail Mistake {
      message: "this mailing began with the ids in \"{saved}\", so it has to keep them",
    }
  }

  saved
}

fn parse_table(input: Input, ids: Text?) -> Table {
  Table.parse(input.text, ids) catch e { fail Mistake { message: "{input.file}: {e}" } }
}

fn parse_template(input: Input, columns: [Text]) -> Template {
  Template.parse(input.text, columns) catch e { fail Mistake { message: "{input.file}: {e}" } }
}

pub spec fn has_recorded_ids(table: Table, saved: Progress) -> Bool {
  (every id, _ in saved.marks { table.has_id(id) })
    and every entry in saved.history { table.has_id(entry.id) }
}

// A changed id looks just like a removed row, and its letter would go out again.
pub fn check_recorded_ids(table: cli.File, mailing: Mailing, saved: Progress) {
  lost = mailing.lost_ids(saved)
  example = lost.first() else return
  count = lost.size.with_noun("recorded id")
  advice = "Restore the ids, or give --rows-removed"
  fail Mistake { message: "{table} has no row for {count}, such as \"{example}\". {advice}" }
}

// Serving would make a missing folder, and wait there for a reader who never comes.
pub fn check_pipe_folder(pipe: cli.File) {
  // This isn't the pipe's own parent if its path ends in a slash.
  pipes: system.Setting = "{pipe.setting()}.pipes"
  folder = pipes.parent_folder()
  if io.stat("{folder}")?.kind != :folder {
    fail Mistake { message: "there's no folder {folder} to put the pipe in" }
  }
}

pub fn check_progress_exists(path: Path) {
  if not progress_file.exists(path) {
    fail Mistake { message: "the progress file {path} doesn't exist" }
  }
}
