import server/scenarios { CommandResult, read_file, run_command }
import ./main { after_a_jam, jammed, mistake, prints, renewal, three_members, with_mailing }

test "a time limit that isn't a whole number from 1 to 86400 is refused" with scenarios {
  seconds = each("0", "86401", "1.5", "-1", "2s", "1e3", "ten", "99999999999999999999", "")
  after_a_jam(() => {
    ended = run_command("serve t m letters --time-limit {seconds}")
    expect ended.exit_code == 2 and ended.stdout == "" and ended.stderr.contains("--time-limit")
    expect read_file("m.progress") == jammed and read_file("m.progress.lock") is none
  })
}

test "the other commands accept a time limit, and ignore it" with scenarios {
  option = each("--time-limit 1", "--time-limit 30", "--time-limit 86400")
  decision = each("confirm", "resend")
  after_a_jam(() => {
    for look in ["status t m", "show t m 101", "history m"] {
      ended = run_command("{look} {option}")
      expect ended.exit_code == 0 and ended == run_command(look)
    }

    expect run_command("{decision} m 102 {option}") == CommandResult {}
    expect run_command("reprint m 101 {option}") == prints("1 put back in line")
    expect run_command("cancel m {option}") == prints("1 taken out of line")
  })
}

test "a reprint takes ids or numbers, and not both" with scenarios {
  (letters, message) = each(
    ("", "either ids or --from"),
    (" 101 --from 1", "either ids or --from"),
    (" 101 --to 1", "--to needs --from"),
    (" --to 1", "--to needs --from"),
  )
  after_a_jam(() => {
    ended = run_command("reprint m{letters}")
    expect ended.exit_code == 2 and ended.stdout == "" and ended.stderr.contains(message)
    expect read_file("m.progress") == jammed and read_file("m.progress.lock") is none
  })
}

fn id_refused() -> CommandResult {
  mistake(
    "--id names a column and not a letter, so it's only for serve, status and show (see --help)"
  )
}

test "cancel with --id takes back no reprint" with scenarios {
  entries = `{"id": "101"}, {"id": "102"}, {"id": "103"}`
  saved = `{"id_column": "account", "marks": {}, "history": [` + entries + "]}"
  with_mailing(renewal, three_members, saved, () => {
    expect run_command("cancel m --id 102") == id_refused()
    expected = """
      to reprint: 101 (line 2)
      to reprint: 102 (line 3)
      to reprint: 103 (line 4)
      0 handed over, 3 in line, 0 uncertain, 0 set aside
      """
    expect run_command("status t m --id account") == prints(expected)
  })
}

test "reprint and confirm with --id change no letter" with scenarios {
  saved = `{"id_column": "account", `
    + `"marks": {"101": "handed_over", "102": "handed_over", "103": "uncertain"}, `
    + `"history": [{"id": "101"}, {"id": "102"}]}`
  with_mailing(renewal, three_members, saved, () => {
    expect run_command("reprint m --id 101 102") == id_refused()
    expect run_command("confirm m 103 --id account") == id_refused()
    expect run_command("history m --id 102") == id_refused()
    expected = """
      uncertain: 103 (line 4) may or may not have reached its reader
        See it with `show`, and then `confirm` it if it was printed, or `resend` it.
      2 handed over, 0 in line, 1 uncertain, 0 set aside
      """
    expect run_command("status t m") == prints(expected)
    expect run_command("show t m 103 --id account") == prints("Dear Cy, renew by 3 May.")
  })
}

test "after two dashes, --id is a letter's id" with scenarios {
  after_a_jam(() => {
    expect run_command("confirm m -- --id") == mistake(`no letter with the id "--id" is uncertain`)
    expect run_command("confirm m -- --id 102").stderr.contains("too many arguments")
  })
}
