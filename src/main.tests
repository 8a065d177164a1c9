// These run the real main on a simulated machine, which has no named pipes. The scripts in test/
// cover the serving.
import server/scenarios {
  CommandResult, check_all_or_nothing, check_concurrent, read_file, run_command, write_file,
}

pub const reminder = `{{name}}, renew by {{due}}.`
pub const renewal = "Dear \{\{name}}, renew by \{\{due}}.\n"

// Of these, the third lacks its values and the last lacks an id.
pub const members = "account,name,due\n1,Ann,May\n2,Bo,May\n3,,\n4,Di,June\n,Ed,June\n"

pub const three_members = "account,name,due\n101,Ann,1 May\n102,Bo,2 May\n103,Cy,3 May\n"
pub const four_members = three_members + "104,Di,4 May\n"

// What a server leaves if it crashes during Bo's letter.
pub const crashed = `{"id_column":"account","marks":{"1":"handed_over","2":"offered"}}`

// Three letters went to a printer that jammed, and the server was killed during a fourth. The
// program saved this before it kept a history.
pub const jammed = `{"id_column": "account", "marks": `
  + `{"103": "handed_over", "101": "handed_over", "102": "offered", "104": "handed_over"}}`

// Runs `scene` on a machine that has the template t, the table m and, if it's given, m.progress.
pub fn with_mailing(
  template: Str = reminder,
  table: Str = members,
  saved: Str? = none,
  scene: fn(),
) {
  var files: List<(Str, [u8])> = [("t", template), ("m", table)]
  if saved is some(contents) { files.push(("m.progress", contents)) }
  scenarios.run(main, autostart: false, files: files, scene)
}

pub fn after_a_crash(scene: fn()) { with_mailing(saved: crashed, scene) }

pub fn after_a_jam(scene: fn()) {
  with_mailing(renewal, three_members + "104,Di,\n105,Ed,5 May\n", jammed, scene)
}

pub fn prints(text: Str) -> CommandResult { CommandResult { stdout: "{text}\n" } }

pub fn mistake(message: Str) -> CommandResult {
  CommandResult { exit_code: 2, stderr: "next-letter: {message}\n" }
}

test "status shows what's uncertain, and why a recipient is set aside" with scenarios {
  after_a_crash(() => {
    expected = """
      uncertain: 2 (line 3) may or may not have reached its reader
        See it with `show`, and then `confirm` it if it was printed, or `resend` it.
      set aside: 3 (line 4) has no value for name, due
      set aside: "" (line 6) has no value for account
      1 handed over, 1 in line, 1 uncertain, 2 set aside

      """
    expect run_command("status t m") == CommandResult { stdout: expected }
    expect run_command("status t m --progress other").stdout.contains("0 handed over, 3 in line")
  })
}

test "the place is kept when rows and columns are mended, moved and removed" with scenarios {
  table = "name,due,account\nDi,June,4\nCy,May,3\n,May,1\n"
  with_mailing(table: table, saved: crashed, () => {
    expected = """
      uncertain: 2 (no longer in the table) may or may not have reached its reader
        See it with `show`, and then `confirm` it if it was printed, or `resend` it.
      1 handed over, 2 in line, 1 uncertain, 0 set aside

      """
    expect run_command("status t m") == CommandResult { stdout: expected }
  })
}

test "a table under another name is a new mailing, unless it's given the old place" with scenarios {
  after_a_crash(() => {
    write_file("copy", members)
    expect run_command("status t copy").stdout.contains("0 handed over, 3 in line, 0 uncertain")
    expect run_command("status t copy --progress m.progress") == run_command("status t m")
  })
}

test "a row with a stray comma isn't taken for someone else's" with scenarios {
  // Flo's fee lands in the column of ids, where 1 has been handed over and 4 is Di's.
  fee = each(1, 4)
  table = "name,due,fee,account\nLee, Flo,May,{fee},7\nDi,June,9,4\n"
  with_mailing(table: table, saved: crashed, () => {
    ended = run_command("status t m")
    expect ended.stdout.contains("(line 2) has more cells than the header has")
    expect ended.stdout.ends_with("1 handed over, 1 in line, 1 uncertain, 1 set aside\n")
  })
}

const short_row = `set aside: "" (line 3) has fewer cells than the header has`
  + " (give every column a cell, even a blank one)\n"

test "a row that has lost a cell gets no letter with the wrong values" with scenarios {
  table = "account,name,due,note\n101,Ann,1 May,\n102,May,urgent\n,\n103,Cy,3 May,post\n"
  with_mailing(table: table, () => {
    expect run_command("status t m") == CommandResult {
      stdout: short_row + "0 handed over, 2 in line, 0 uncertain, 1 set aside\n",
    }

    expect run_command("show t m 102") == mistake(`m has no id "102"`)
  })
}

test "a row that has lost a cell isn't taken for someone else's" with scenarios {
  saved = `{"id_column": "account", "marks": {"1": "handed_over"}}`
  table = "name,due,account,fee\nAnn,May,1,9\nFlo,7,1\nDi,June,4,9\n"
  with_mailing(table: table, saved: saved, () => {
    expect run_command("status t m --id account") == CommandResult {
      stdout: short_row + "1 handed over, 1 in line, 0 uncertain, 1 set aside\n",
    }
  })
}

test "a missing id is given as the reason, even if its column has no name" with scenarios {
  table = ",name,due\n,Ann,May\n,Bo,\n"
  with_mailing(table: table, () => {
    expected = """
      set aside: "" (line 2) has no value for the id
      set aside: "" (line 3) has no value for due, the id
      0 handed over, 0 in line, 0 uncertain, 2 set aside

      """
    expect run_command("status t m") == CommandResult { stdout: expected }
  })
}

test "every uncertain letter is named, and can be settled, whatever its id" with scenarios {
  saved = `{"id_column":"account","marks":{"-x":"uncertain","Zoë":"offered"}}`
  table = "account,name,due\nZoë,,May\n-x,Ann,May\n"
  with_mailing(table: table, saved: saved, () => {
    expected = """
      uncertain: -x (line 3) may or may not have reached its reader
      uncertain: "Zoë" (line 2) may or may not have reached its reader
        See it with `show`, and then `confirm` it if it was printed, or `resend` it.
      0 handed over, 0 in line, 2 uncertain, 0 set aside

      """
    expect run_command("status t m") == CommandResult { stdout: expected }
    expect run_command("resend m -- -x") == CommandResult {}
    expect run_command("confirm m Zoë") == CommandResult {}
    expect run_command("status t m").stdout
      == "1 handed over, 1 in line, 0 uncertain, 0 set aside\n"
  })
}

test "looking at a mailing that hasn't begun leaves nothing behind" with scenarios {
  with_mailing(() => {
    expect run_command("status t typo") == mistake("typo: no such file or folder")
    expect read_file("typo.progress.lock") is none
  })
}

test "the clerk can see a letter, but not one with a value missing" with scenarios {
  after_a_crash(() => {
    expect run_command("show t m 2") == CommandResult { stdout: "Bo, renew by May." }
    expect run_command("show t m 3") == mistake("m: line 4 has no value for name, due")
    expect run_command("show t m 9") == mistake(`m has no id "9"`)
  })
}

test "the clerk settles an uncertain letter, and no other" with scenarios {
  (command, counts) = each(
    ("confirm", "2 handed over, 1 in line, 0 uncertain"),
    ("resend", "1 handed over, 2 in line, 0 uncertain"),
  )
  after_a_crash(() => {
    expect run_command("{command} m 2") == CommandResult {}
    for id in ["1", "2", "4"] {
      expect run_command("{command} m {id}")
        == mistake("no letter with the id \"{id}\" is uncertain")
    }

    expect run_command("status t m").stdout.contains(counts)
  })
}

test "whatever fails, a decision is saved whole or not at all" with scenarios {
  after_a_crash(() => check_all_or_nothing("resend m 2", reads: ["status t m"]))
}

test "of two decisions at once, only one is taken" with scenarios {
  after_a_crash(() => check_concurrent("confirm m 2", "resend m 2", busy: ["is using"]))
}

test "the history numbers the entries and each letter's copies, and needs no table" with scenarios {
  with_mailing(() => {
    entries = `{"id":"103"},{"id":"102","confirmed":true},{"id":"103"},`
      + `{"id":"102","confirmed":true},{"id":"103"},{"id":"Lee, Zoë"},{"id":"a\nb"}`
    write_file("other", `{"marks":{},"history":[` + entries + "]}")
    expected = """
      1: 103
      2: 102, confirmed
      3: 103, copy 2
      4: 102, copy 2, confirmed
      5: 103, copy 3
      6: "Lee, Zoë"
      7: "a\\x0ab"

      """
    expect run_command("history gone --progress other") == CommandResult { stdout: expected }
  })
}

test "the history of an older file is shown, and the file is left as it was" with scenarios {
  after_a_crash(() => {
    expect run_command("history m") == CommandResult { stdout: "1: 1\n" }
    expect read_file("m.progress") == crashed and read_file("m.progress.lock") is none

    expect run_command("confirm m 2") == CommandResult {}
    expect run_command("history m") == CommandResult { stdout: "1: 1\n2: 2, confirmed\n" }
  })
}

test "whatever fails, a letter is confirmed along with its entry, or not at all" with scenarios {
  after_a_crash(() => check_all_or_nothing("confirm m 2", reads: ["status t m", "history m"]))
}

test "reprints are listed by latest entry, and count as in line or set aside" with scenarios {
  entries = `{"id":"1"},{"id":"4"},{"id":"9"},{"id":"2"},{"id":"3"},{"id":"1"}`
  saved = `{"marks":{"2":"offered"},"history":[` + entries + "]}"
  with_mailing(saved: saved, () => {
    expected = """
      uncertain: 2 (line 3) may or may not have reached its reader
        See it with `show`, and then `confirm` it if it was printed, or `resend` it.
      to reprint: 4 (line 5)
      to reprint: 9 (no longer in the table)
      to reprint: 3 (line 4)
      to reprint: 1 (line 2)
      set aside: 3 (line 4) has no value for name, due
      set aside: "" (line 6) has no value for account
      0 handed over, 2 in line, 1 uncertain, 2 set aside

      """
    expect run_command("status t m") == CommandResult { stdout: expected }
  })
}

test "a letter that's named twice, or awaits a reprint already, is counted once" with scenarios {
  after_a_jam(() => {
    expect run_command("reprint m 103 103") == prints("1 put back in line")
    expect run_command("reprint gone 101 103 --progress m.progress") == prints("1 put back in line")
    expect run_command("reprint m 101") == prints("0 put back in line")
    expect run_command("status t m").stdout.contains("1 handed over, 3 in line, 1 uncertain")
    expect run_command("history m") == prints("1: 103\n2: 101\n3: 104")
  })
}

test "a reprint that's refused says why, and changes nothing" with scenarios {
  (letters, message) = each(
    ("101 102", `the letter with the id "102" is uncertain, so confirm or resend it`),
    ("101 105", `no letter with the id "105" has been handed over`),
    ("-- -x 101", `no letter with the id "-x" has been handed over`),
    ("--from 0", "the history has no entry 0"),
    ("--from -1 --to 2", "the history has no entry -1"),
    ("--from 4", "the history has no entry 4"),
    ("--from 1 --to 4", "the history has no entry 4"),
    ("--from 3 --to 2", "--from 3 is above --to 2"),
  )
  after_a_jam(() => {
    expect run_command("reprint m {letters}") == mistake(message)
    expect read_file("m.progress") == jammed
  })
}

test "a range includes both of its ends, or runs to the last entry" with scenarios {
  (range, count, listing) = each(
    ("--from 2 --to 2", 1, "to reprint: 101 (line 2)\n"),
    ("--from 1 --to 2", 2, "to reprint: 103 (line 4)\nto reprint: 101 (line 2)\n"),
    ("--from 2", 2, "to reprint: 101 (line 2)\nto reprint: 104 (line 5)\n"),
  )
  after_a_jam(() => {
    expect run_command("reprint m {range}") == prints("{count} put back in line")
    expect run_command("status t m").stdout.contains("it.\n{listing}")
  })
}

test "whatever fails, all of the letters are put back in line or none is" with scenarios {
  after_a_jam(() => check_all_or_nothing("reprint m 101 103", reads: ["status t m", "history m"]))
}

test "a reprint and another change at once lose nothing" with scenarios {
  other = each("confirm m 102", "reprint m 103 104", "cancel m")
  after_a_jam(() => check_concurrent("reprint m 101 103", other, busy: ["is using"]))
}

test "the clerk puts letters back in line after a jam, and takes them out again" with scenarios {
  after_a_jam(() => {
    expect run_command("confirm m 102") == CommandResult {}
    expect run_command("reprint m --from 3") == prints("2 put back in line")
    expect run_command("reprint m 101 105")
      == mistake(`no letter with the id "105" has been handed over`)
    expect run_command("reprint m 104 103 103") == prints("1 put back in line")
    expected = """
      to reprint: 103 (line 4)
      to reprint: 104 (line 5)
      to reprint: 102 (line 3)
      set aside: 104 (line 5) has no value for due
      1 handed over, 3 in line, 0 uncertain, 1 set aside
      """
    expect run_command("status t m") == prints(expected)

    write_file("short", "account,name,due\n101,Ann,1 May\n102,Bo,2 May\n104,Di,\n105,Ed,5 May\n")
    expect run_command("serve t short p --progress m.progress") == mistake(
      `short has no row for 1 recorded id, such as "103". Restore the ids, or give --rows-removed`
    )

    expect run_command("cancel m") == prints("3 taken out of line")
    expect run_command("cancel m") == prints("0 taken out of line")
    expect run_command("history m") == prints("1: 103\n2: 101\n3: 104\n4: 102, confirmed")
    expect run_command("status t m") == prints("4 handed over, 1 in line, 0 uncertain, 0 set aside")
  })
}

test "whatever fails, every reprint is canceled or none is" with scenarios {
  after_a_jam(() => {
    expect run_command("reprint m --from 1") == prints("3 put back in line")
    check_all_or_nothing("cancel m", reads: ["status t m", "history m"])
  })
}

test "a letter has its values as they are, with their quotes, lines and braces" with scenarios {
  lines = [`To \textbf{{{name}}}`, `{{ address }}`, `Note: {{note}}. Write {{}}due}} for a date.`]
  table = """
    account,name,address,note
     101 ,"Lee, ""Ann""\","1 High St
    York",\{\{name}}
    102,Bo,  ,none

    """
  with_mailing(lines.join("\n") + "\n", table, () => {
    expected = """
      To \\textbf\{Lee, "Ann"}
      1 High St
      York
      Note: \{\{name}}. Write \{\{due}} for a date.
      """
    expect run_command("show t m 101") == prints(expected)
    expect run_command("show t m 102") == mistake("m: line 4 has no value for address")
  })
}

test "a range counts each letter once, and not one that was resent" with scenarios {
  saved = `{"id_column": "account", "marks": `
    + `{"101": "offered", "102": "handed_over", "103": "handed_over", "104": "handed_over"}, `
    + `"history": [{"id": "101"}, {"id": "102"}, {"id": "103"}, `
    + `{"id": "102", "confirmed": true}, {"id": "104"}]}`
  with_mailing(renewal, four_members, saved, () => {
    expect run_command("resend m 101") == CommandResult {}
    expect run_command("reprint m --from 1 --to 4") == prints("2 put back in line")
    expected = """
      to reprint: 101 (line 2)
      to reprint: 103 (line 4)
      to reprint: 102 (line 3)
      1 handed over, 3 in line, 0 uncertain, 0 set aside
      """
    expect run_command("status t m") == prints(expected)
    expect run_command("history m")
      == prints("1: 101\n2: 102\n3: 103\n4: 102, copy 2, confirmed\n5: 104")
  })
}
