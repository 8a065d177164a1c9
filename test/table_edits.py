#!/usr/bin/env python3
"""Edits the table between runs of the built program, $PROGRAM, and reads what it reports."""
import json
import os

from harness import *


def test_the_clerk_is_told_before_the_first_letter_and_after_the_last():
    write("template", "Dear {{name}}")
    write("table", "id,name\n1,Ann\n2,\n3,Cy\n")
    write("table.progress", '{"id_column":"id","marks":{"1":"offered"}}')
    listing = (
        "uncertain: 1 (line 2) may or may not have reached its reader\n"
        "  See it with `show`, and then `confirm` it if it was printed, or `resend` it.\n"
        "set aside: 2 (line 3) has no value for name\n"
    )
    opening = listing + "0 handed over, 1 in line, 1 uncertain, 1 set aside\n"
    server = start()
    wait_until(lambda: report() == opening)
    assert run("status", "template", "table").stdout == opening

    assert read_letter() == b"Dear Cy"
    expect_end(server, 3)
    assert report() == opening + listing + "1 handed over, 0 in line, 1 uncertain, 1 set aside\n"


def test_a_run_ends_with_3_until_the_row_that_was_set_aside_is_mended():
    write("template", "Dear {{name}}")
    write("table", "id,name\n1,\n2,Bo\n")
    server = start()
    assert read_letter() == b"Dear Bo"
    assert not os.path.exists(PIPE)
    expect_end(server, 3)
    expect_end(start(), 3)

    write("table", "id,name\n2,Bo\n1,Ann\n")
    server = start()
    assert read_letter() == b"Dear Ann"
    expect_end(server, 0)
    expect_end(start(), 0)


def test_moving_the_columns_between_runs_repeats_no_letter():
    layouts = [([], "id,name", "1,Ann\n"), (["--id", "id"], "name,id", "Ann,1\n")]
    for options, header, rows in in_new_folders(layouts):
        write("template", "Dear {{name}}")
        write("table", f"{header}\n{rows}")
        server = start(*options)
        assert read_letter() == b"Dear Ann"
        expect_end(server)

        write("table", "town,name,id\nYork,Ann,1\nBath,Bo,2\n")
        server = start()
        assert read_letter() == b"Dear Bo"
        expect_end(server)


def test_rows_removed_lasts_for_one_run_and_keeps_the_records():
    write("template", "Dear {{name}}")
    write("table", "account,name\n101,Ann\n")
    recorded = {"101": "handed_over", "102": "handed_over"}
    write("table.progress", json.dumps({"id_column": "account", "marks": recorded}))
    expect_end(start("--rows-removed"))
    assert report() == "2 handed over, 0 in line, 0 uncertain, 0 set aside\n" * 2

    write("table", "account,name\n101,Ann\n103,Cy\n")
    refused = run("serve", "template", "table", PIPE)
    assert (refused.returncode, refused.stdout) == (2, "") and "102" in refused.stderr
    assert not os.path.lexists(PIPE) and not os.path.exists(PIPE + ".pipes")

    server = start("--rows-removed")
    assert read_letter() == b"Dear Cy"
    expect_end(server)

    # The row comes back, and its letter doesn't.
    write("table", "account,name\n101,Ann\n102,Bo\n103,Cy\n")
    expect_end(start())
    assert marks() == {**recorded, "103": "handed_over"}


run_tests(globals())
