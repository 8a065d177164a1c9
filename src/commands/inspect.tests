import server/scenarios { CommandResult, read_file, run_command, write_file }
import /src/main { after_a_crash, crashed, members, mistake, prints, with_mailing }

// status: where the letters stand

test "status shows what's uncertain, and why a recipient is set aside" with scenarios {
  after_a_crash(() => {
    expected = """
      uncertain: 2 (line 3) may or may not have reached its reader
        See it with `show`, and then `confirm` it if it was printed, or `resend` it.
      set aside: 3 (line 4) has no value for name, due
      set aside: "" (line 6) has no value for account
      1 handed over, 1 in line, 1 uncertain, 2 set aside

      """
    expect run_command("status t m") == CommandResult { stdout: expected }
    expect run_command("status t m --progress other").stdout.contains("0 handed over, 3 in line")
  })
}

test "reprints are listed by latest entry, and count as in line or set aside" with scenarios {
  entries = `{"id":"1"},{"id":"4"},{"id":"9"},{"id":"2"},{"id":"3"},{"id":"1"}`
  saved = `{"marks":{"2":"offered"},"history":[` + entries + "]}"
  with_mailing(saved: saved, () => {
    expected = """
      uncertain: 2 (line 3) may or may not have reached its reader
        See it with `show`, and then `confirm` it if it was printed, or `resend` it.
      to reprint: 4 (line 5)
      to reprint: 9 (no longer in the table)
      to reprint: 3 (line 4)
      to reprint: 1 (line 2)
      set aside: 3 (line 4) has no value for name, due
      set aside: "" (line 6) has no value for account
      0 handed over, 2 in line, 1 uncertain, 2 set aside

      """
    expect run_command("status t m") == CommandResult { stdout: expected }
  })
}

test "the place is kept when rows and columns are mended, moved and removed" with scenarios {
  table = "name,due,account\nDi,June,4\nCy,May,3\n,May,1\n"
  with_mailing(table: table, saved: crashed, () => {
    expected = """
      uncertain: 2 (no longer in the table) may or may not have reached its reader
        See it with `show`, and then `confirm` it if it was printed, or `resend` it.
      1 handed over, 2 in line, 1 uncertain, 0 set aside

      """
    expect run_command("status t m") == CommandResult { stdout: expected }
  })
}

test "a table under another name is a new mailing, unless it's given the old place" with scenarios {
  after_a_crash(() => {
    write_file("copy", members)
    expect run_command("status t copy").stdout.contains("0 handed over, 3 in line, 0 uncertain")
    expect run_command("status t copy --progress m.progress") == run_command("status t m")
  })
}

test "looking at a mailing that hasn't begun leaves nothing behind" with scenarios {
  with_mailing(() => {
    expect run_command("status t typo") == mistake("typo: no such file or folder")
    expect read_file("typo.progress.lock") is none
  })
}

// status: rows that are set aside

test "a row with a stray comma isn't taken for someone else's" with scenarios {
  // Flo's fee lands in the column of ids, where 1 has been handed over and 4 is Di's.
  fee = each(1, 4)
  table = "name,due,fee,account\nLee, Flo,May,{fee},7\nDi,June,9,4\n"
  with_mailing(table: table, saved: crashed, () => {
    ended = run_command("status t m")
    expect ended.stdout.contains("(line 2) has more cells than the header has")
    expect ended.stdout.ends_with("1 handed over, 1 in line, 1 uncertain, 1 set aside\n")
  })
}

const short_row = `set aside: "" (line 3) has fewer cells than the header has`
  + " (give every column a cell, even a blank one)\n"

test "a row that has lost a cell gets no letter with the wrong values" with scenarios {
  table = "account,name,due,note\n101,Ann,1 May,\n102,May,urgent\n,\n103,Cy,3 May,post\n"
  with_mailing(table: table, () => {
    expect run_command("status t m") == CommandResult {
      stdout: short_row + "0 handed over, 2 in line, 0 uncertain, 1 set aside\n",
    }

    expect run_command("show t m 102") == mistake(`m has no id "102"`)
  })
}

test "a row that has lost a cell isn't taken for someone else's" with scenarios {
  saved = `{"id_column": "account", "marks": {"1": "handed_over"}}`
  table = "name,due,account,fee\nAnn,May,1,9\nFlo,7,1\nDi,June,4,9\n"
  with_mailing(table: table, saved: saved, () => {
    expect run_command("status t m --id account") == CommandResult {
      stdout: short_row + "1 handed over, 1 in line, 0 uncertain, 1 set aside\n",
    }
  })
}

test "a missing id is given as the reason, even if its column has no name" with scenarios {
  table = ",name,due\n,Ann,May\n,Bo,\n"
  with_mailing(table: table, () => {
    expected = """
      set aside: "" (line 2) has no value for the id
      set aside: "" (line 3) has no value for due, the id
      0 handed over, 0 in line, 0 uncertain, 2 set aside

      """
    expect run_command("status t m") == CommandResult { stdout: expected }
  })
}

// show

test "the clerk can see a letter, but not one with a value missing" with scenarios {
  after_a_crash(() => {
    expect run_command("show t m 2") == CommandResult { stdout: "Bo, renew by May." }
    expect run_command("show t m 3") == mistake("m: line 4 has no value for name, due")
    expect run_command("show t m 9") == mistake(`m has no id "9"`)
  })
}

test "a letter has its values as they are, with their quotes, lines and braces" with scenarios {
  lines = [`To \textbf{{{name}}}`, `{{ address }}`, `Note: {{note}}. Write {{}}due}} for a date.`]
  table = """
    account,name,address,note
     101 ,"Lee, ""Ann""\","1 High St
    York",\{\{name}}
    102,Bo,  ,none

    """
  with_mailing(lines.join("\n") + "\n", table, () => {
    expected = """
      To \\textbf\{Lee, "Ann"}
      1 High St
      York
      Note: \{\{name}}. Write \{\{due}} for a date.
      """
    expect run_command("show t m 101") == prints(expected)
    expect run_command("show t m 102") == mistake("m: line 4 has no value for address")
  })
}

// history

test "the history numbers the entries and each letter's copies, and needs no table" with scenarios {
  with_mailing(() => {
    entries = `{"id":"103"},{"id":"102","confirmed":true},{"id":"103"},`
      + `{"id":"102","confirmed":true},{"id":"103"},{"id":"Lee, Zoë"},{"id":"a\nb"}`
    write_file("other", `{"marks":{},"history":[` + entries + "]}")
    expected = """
      1: 103
      2: 102, confirmed
      3: 103, copy 2
      4: 102, copy 2, confirmed
      5: 103, copy 3
      6: "Lee, Zoë"
      7: "a\\x0ab"

      """
    expect run_command("history gone --progress other") == CommandResult { stdout: expected }
  })
}

test "the history of an older file is shown, and the file is left as it was" with scenarios {
  after_a_crash(() => {
    expect run_command("history m") == CommandResult { stdout: "1: 1\n" }
    expect read_file("m.progress") == crashed and read_file("m.progress.lock") is none

    expect run_command("confirm m 2") == CommandResult {}
    expect run_command("history m") == CommandResult { stdout: "1: 1\n2: 2, confirmed\n" }
  })
}
