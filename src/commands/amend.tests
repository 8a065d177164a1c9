import server/scenarios {
  CommandResult, check_all_or_nothing, check_concurrent, read_file, run_command, write_file,
}
import /src/main {
  after_a_crash, after_a_jam, four_members, jammed, mistake, prints, renewal, with_mailing,
}

// confirm and resend

test "the clerk settles an uncertain letter, and no other" with scenarios {
  (command, counts) = each(
    ("confirm", "2 handed over, 1 in line, 0 uncertain"),
    ("resend", "1 handed over, 2 in line, 0 uncertain"),
  )
  after_a_crash(() => {
    expect run_command("{command} m 2") == CommandResult {}
    for id in ["1", "2", "4"] {
      expect run_command("{command} m {id}")
        == mistake("no letter with the id \"{id}\" is uncertain")
    }

    expect run_command("status t m").stdout.contains(counts)
  })
}

test "every uncertain letter is named, and can be settled, whatever its id" with scenarios {
  saved = `{"id_column":"account","marks":{"-x":"uncertain","Zoë":"offered"}}`
  table = "account,name,due\nZoë,,May\n-x,Ann,May\n"
  with_mailing(table: table, saved: saved, () => {
    expected = """
      uncertain: -x (line 3) may or may not have reached its reader
      uncertain: "Zoë" (line 2) may or may not have reached its reader
        See it with `show`, and then `confirm` it if it was printed, or `resend` it.
      0 handed over, 0 in line, 2 uncertain, 0 set aside

      """
    expect run_command("status t m") == CommandResult { stdout: expected }
    expect run_command("resend m -- -x") == CommandResult {}
    expect run_command("confirm m Zoë") == CommandResult {}
    expect run_command("status t m").stdout
      == "1 handed over, 1 in line, 0 uncertain, 0 set aside\n"
  })
}

test "whatever fails, a decision is saved whole or not at all" with scenarios {
  after_a_crash(() => check_all_or_nothing("resend m 2", reads: ["status t m"]))
}

test "whatever fails, a letter is confirmed along with its entry, or not at all" with scenarios {
  after_a_crash(() => check_all_or_nothing("confirm m 2", reads: ["status t m", "history m"]))
}

test "of two decisions at once, only one is taken" with scenarios {
  after_a_crash(() => check_concurrent("confirm m 2", "resend m 2", busy: ["is using"]))
}

// reprint

test "a letter that's named twice, or awaits a reprint already, is counted once" with scenarios {
  after_a_jam(() => {
    expect run_command("reprint m 103 103") == prints("1 put back in line")
    expect run_command("reprint gone 101 103 --progress m.progress") == prints("1 put back in line")
    expect run_command("reprint m 101") == prints("0 put back in line")
    expect run_command("status t m").stdout.contains("1 handed over, 3 in line, 1 uncertain")
    expect run_command("history m") == prints("1: 103\n2: 101\n3: 104")
  })
}

test "a range includes both of its ends, or runs to the last entry" with scenarios {
  (range, count, listing) = each(
    ("--from 2 --to 2", 1, "to reprint: 101 (line 2)\n"),
    ("--from 1 --to 2", 2, "to reprint: 103 (line 4)\nto reprint: 101 (line 2)\n"),
    ("--from 2", 2, "to reprint: 101 (line 2)\nto reprint: 104 (line 5)\n"),
  )
  after_a_jam(() => {
    expect run_command("reprint m {range}") == prints("{count} put back in line")
    expect run_command("status t m").stdout.contains("it.\n{listing}")
  })
}

test "a range counts each letter once, and not one that was resent" with scenarios {
  saved = `{"id_column": "account", "marks": `
    + `{"101": "offered", "102": "handed_over", "103": "handed_over", "104": "handed_over"}, `
    + `"history": [{"id": "101"}, {"id": "102"}, {"id": "103"}, `
    + `{"id": "102", "confirmed": true}, {"id": "104"}]}`
  with_mailing(renewal, four_members, saved, () => {
    expect run_command("resend m 101") == CommandResult {}
    expect run_command("reprint m --from 1 --to 4") == prints("2 put back in line")
    expected = """
      to reprint: 101 (line 2)
      to reprint: 103 (line 4)
      to reprint: 102 (line 3)
      1 handed over, 3 in line, 0 uncertain, 0 set aside
      """
    expect run_command("status t m") == prints(expected)
    expect run_command("history m")
      == prints("1: 101\n2: 102\n3: 103\n4: 102, copy 2, confirmed\n5: 104")
  })
}

test "a reprint that's refused says why, and changes nothing" with scenarios {
  (letters, message) = each(
    ("101 102", `the letter with the id "102" is uncertain, so confirm or resend it`),
    ("101 105", `no letter with the id "105" has been handed over`),
    ("-- -x 101", `no letter with the id "-x" has been handed over`),
    ("--from 0", "the history has no entry 0"),
    ("--from -1 --to 2", "the history has no entry -1"),
    ("--from 4", "the history has no entry 4"),
    ("--from 1 --to 4", "the history has no entry 4"),
    ("--from 3 --to 2", "--from 3 is above --to 2"),
  )
  after_a_jam(() => {
    expect run_command("reprint m {letters}") == mistake(message)
    expect read_file("m.progress") == jammed
  })
}

test "whatever fails, all of the letters are put back in line or none is" with scenarios {
  after_a_jam(() => check_all_or_nothing("reprint m 101 103", reads: ["status t m", "history m"]))
}

test "a reprint and another change at once lose nothing" with scenarios {
  other = each("confirm m 102", "reprint m 103 104", "cancel m")
  after_a_jam(() => check_concurrent("reprint m 101 103", other, busy: ["is using"]))
}

// cancel

test "the clerk puts letters back in line after a jam, and takes them out again" with scenarios {
  after_a_jam(() => {
    expect run_command("confirm m 102") == CommandResult {}
    expect run_command("reprint m --from 3") == prints("2 put back in line")
    expect run_command("reprint m 101 105")
      == mistake(`no letter with the id "105" has been handed over`)
    expect run_command("reprint m 104 103 103") == prints("1 put back in line")
    expected = """
      to reprint: 103 (line 4)
      to reprint: 104 (line 5)
      to reprint: 102 (line 3)
      set aside: 104 (line 5) has no value for due
      1 handed over, 3 in line, 0 uncertain, 1 set aside
      """
    expect run_command("status t m") == prints(expected)

    write_file("short", "account,name,due\n101,Ann,1 May\n102,Bo,2 May\n104,Di,\n105,Ed,5 May\n")
    expect run_command("serve t short p --progress m.progress") == mistake(
      `short has no row for 1 recorded id, such as "103". Restore the ids, or give --rows-removed`
    )

    expect run_command("cancel m") == prints("3 taken out of line")
    expect run_command("cancel m") == prints("0 taken out of line")
    expect run_command("history m") == prints("1: 103\n2: 101\n3: 104\n4: 102, confirmed")
    expect run_command("status t m") == prints("4 handed over, 1 in line, 0 uncertain, 0 set aside")
  })
}

test "whatever fails, every reprint is canceled or none is" with scenarios {
  after_a_jam(() => {
    expect run_command("reprint m --from 1") == prints("3 put back in line")
    check_all_or_nothing("cancel m", reads: ["status t m", "history m"])
  })
}
