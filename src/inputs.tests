import server/scenarios { CommandResult, main_host, read_file, run_command, write_file }
import ./main {
  after_a_crash, crashed, four_members, members, mistake, reminder, renewal, with_mailing,
}

// Mistyped paths

test "a mistyped table is given as the reason, and leaves no lock file" with scenarios {
  (command, message) = each(
    ("confirm typo.csv 1", "the progress file typo.csv.progress doesn't exist"),
    ("resend typo.csv 1", "the progress file typo.csv.progress doesn't exist"),
    ("history typo.csv", "the progress file typo.csv.progress doesn't exist"),
    ("reprint typo.csv 1", "the progress file typo.csv.progress doesn't exist"),
    ("cancel typo.csv", "the progress file typo.csv.progress doesn't exist"),
    ("serve t typo.csv p", "typo.csv: no such file or folder"),
  )
  with_mailing(() => {
    expect run_command(command) == mistake(message)
    expect read_file("typo.csv.progress.lock") is none
  })
}

test "a mistyped folder for the pipe is named, and isn't made" with scenarios {
  with_mailing(() => {
    expect run_command("serve t m no/such/letters")
      == mistake("there's no folder no/such to put the pipe in")
    expect not main_host().edit_disk(disk => disk.is_folder("no"))
  })
}

// Files that can't be used

test "a mistake in an input stops the server before it serves anything" with scenarios {
  after_a_crash(() => {
    expect run_command("serve x m p") == mistake("x: no such file or folder")
    expect run_command("serve t m p --id name")
      == mistake(`this mailing began with the ids in "account", so it has to keep them`)

    write_file("t", "Hi\n\{\{nmae}}")
    expect run_command("serve t m p") == mistake("t: line 2: the table has no column named nmae")

    write_file("m", members + "4,Flo,May\n")
    expect run_command("serve t m p")
      == mistake("m: lines 5 and 7 have the same id, 4. Mend one, or choose a column with --id")
  })
}

test "each kind of mistake in an input is put in words" with scenarios {
  (name, contents, message) = each(
    ("t", "", "the template is empty"),
    ("t", `Hi {{name`, `line 1: {{ has no }} after it on that line`),
    ("m", "", "the table has no header row"),
    ("m", "account,due,due\n", "two columns are named due"),
    ("m", "number,name,due\n", "there's no column named account to take the ids from"),
  )
  template = if name == "t" { contents } else { reminder }
  table = if name == "m" { contents } else { members }
  with_mailing(template, table, crashed, () => {
    expect run_command("serve t m p") == mistake("{name}: {message}")
    expect read_file("m.progress") == crashed
  })
}

test "two ids that differ only by spaces are the same id" with scenarios {
  with_mailing(renewal, four_members + " 102,Ed,5 May\n", () => {
    expect run_command("serve t m letters")
      == mistake("m: lines 3 and 6 have the same id, 102. Mend one, or choose a column with --id")
  })
}

test "a damaged progress file isn't taken for a fresh start" with scenarios {
  with_mailing(saved: crashed[..40], () => {
    ended = run_command("serve t m p")
    expect ended.exit_code == 1 and ended.stderr.contains("the progress file is damaged")
  })
}

test "a progress file that's cut off inside a mark gets no report" with scenarios {
  with_mailing(renewal, four_members, `{"id_column": "account", "marks": {"101": "hand`, () => {
    ended = run_command("serve t m letters")
    expect ended.exit_code == 1 and ended.stdout == "" and ended.stderr.contains("damaged")
  })
}

// The column of ids

test "the id column can be changed until a letter has been recorded" with scenarios {
  saved = `{"id_column":"account","marks":{}}`
  table = "account,name,due\n1,Ann,May\n1,Lee, Bo,May\n"
  with_mailing(table: table, saved: saved, () => {
    expected = """
      set aside: "" (line 3) has more cells than the header has (put quotes around a value with a comma)
      0 handed over, 1 in line, 0 uncertain, 1 set aside

      """
    expect run_command("status t m --id name") == CommandResult { stdout: expected }
  })
}

test "with every letter back in line, the mailing keeps its ids and their column" with scenarios {
  saved = `{"id_column":"account","marks":{},"history":[{"id":"007"},{"id":"007"}]}`
  with_mailing(saved: saved, () => {
    expect run_command("serve t m p --id name --rows-removed")
      == mistake(`this mailing began with the ids in "account", so it has to keep them`)
    expect run_command("serve t m p") == mistake(
      `m has no row for 1 recorded id, such as "007". Restore the ids, or give --rows-removed`
    )
    expect read_file("m.progress") == saved
  })
}

test "ids aren't guessed from one of two columns with no name" with scenarios {
  saved = `{"id_column":"","marks":{"1":"handed_over"}}`
  table = "name,due,,\nAnn,May,x,1\n"
  with_mailing(table: table, saved: saved, () => {
    expect run_command("serve t m p") == mistake(
      "m: the column of ids has no name, so every other column needs one to be told from it"
    )
  })
}

// Recorded ids that have no row

test "ids that a spreadsheet has changed don't get their letters again" with scenarios {
  saved = `{"id_column": "account", "marks": {"007": "handed_over", "009": "handed_over"}}`
  table = "account,name,due\n7,Ann,1 May\n8,Bo,2 May\n9,Cy,3 May\n"
  with_mailing(table: table, saved: saved, () => {
    expect run_command("serve t m p") == mistake(
      `m has no row for 2 recorded ids, such as "007". Restore the ids, or give --rows-removed`
    )
    expect read_file("m.progress") == saved
  })
}

test "only the server needs --rows-removed, and the other commands accept it" with scenarios {
  option = each("", " --rows-removed")
  decision = each("confirm", "resend")
  table = "account,name,due\n1,Ann,May\n"
  with_mailing(table: table, saved: crashed, () => {
    expect run_command("serve t m p") == mistake(
      `m has no row for 1 recorded id, such as "2". Restore the ids, or give --rows-removed`
    )
    expect read_file("m.progress") == crashed

    expect run_command("status t m{option}").stdout.starts_with("uncertain: 2 (no longer in the")
    expect run_command("show t m 1{option}") == CommandResult { stdout: "Ann, renew by May." }
    expect run_command("{decision} m 2{option}") == CommandResult {}
  })
}

type Edit = kept | blank_value | changed_id | blank_id | stray_comma | dropped_cell | removed

// A recipient of the last run: its letter's mark, and what has become of its row since.
data PastRecipient { mark: progress.Mark?, edit_since: Edit }

fn Edit.row(self, id: Str) -> Text {
  match self {
    :kept => "{id},Ann,May\n"
    :blank_value => "{id},,May\n"
    :changed_id => "{id.trim_prefix("00")},Ann,May\n"
    :blank_id => ",Ann,May\n"
    :stray_comma => "{id},Lee, Ann,May\n"
    :dropped_cell => "{id},May\n"
    :removed => ""
  }
}

test "the server starts only if each recorded id has a row, or the clerk says that it's removed" (
  recipients: List<PastRecipient>,
  rows_removed: Bool,
) with scenarios {
  var rows = "account,name,due\n", marks = List<Text>(), lost = List<Text>()
  for at, recipient in recipients {
    id = "00{at}"
    rows.add(recipient.edit_since.row(id))
    mark = recipient.mark else continue
    marks.push("\"{id}\":\"{mark.name}\"")
    if recipient.edit_since is not :kept | :blank_value { lost.push(id) }
  }

  saved = "\{\"id_column\":\"account\",\"marks\":\{{marks.join(",")}}}"
  with_mailing(table: rows, saved: saved, () => {
    ended = run_command(if rows_removed { "serve t m p --rows-removed" } else { "serve t m p" })
    if rows_removed or lost.is_empty() {
      // It gets as far as its report, after which it needs real pipes.
      expect ended.stdout == run_command("status t m").stdout
    } else {
      expect ended.exit_code == 2 and ended.stdout == "" and read_file("m.progress") == saved
      expect ended.stderr.contains(" {lost.size} recorded id")
      expect lost.any(id => ended.stderr.contains(id))
    }
  })
}
