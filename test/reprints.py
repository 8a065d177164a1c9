#!/usr/bin/env python3
"""Has the built program, $PROGRAM, put letters back in line and serve them again."""
import json
import signal

from harness import *


def test_a_reprint_goes_out_once_in_the_tables_order_as_its_row_now_is():
    letters = write_mailing(3)
    server = start()
    assert history() == []
    assert [read_letter() for _ in letters] == letters
    expect_end(server)

    assert run("reprint", "table", "m2", "m0", "m2").stdout == "2 put back in line\n"
    write("template", "Dear {{name}}")
    write("table", "id,name\nm0,Ann\nm1,Bo\nnew,Di\nm2,Cy\n")
    server = start()
    with connect() as quitter:
        assert take(quitter, 6) == b"Dear A"
        assert run("status", "template", "table").stdout == (
            "being read: m0 (line 2)\n"
            "to reprint: m2 (line 5)\n"
            "1 handed over, 2 in line, 0 uncertain, 0 set aside\n"
        )
        assert history() == ["1: m0", "2: m1", "3: m2"]
        for refused in [run("reprint", "table", "m1"), run("cancel", "table")]:
            assert refused.returncode == 1 and "a server is using" in refused.stderr

    wait_until(lambda: "to reprint: m0 (line 2)" in run("status", "template", "table").stdout)
    assert [read_letter() for _ in range(3)] == [b"Dear Ann", b"Dear Di", b"Dear Cy"]
    expect_end(server)
    expect_end(start())
    assert history() == ["1: m0", "2: m1", "3: m2", "4: m0, copy 2", "5: new", "6: m2, copy 2"]
    assert run("reprint", "table", "--from", "3").stdout == "3 put back in line\n"


def test_an_interrupted_reprint_is_uncertain_until_the_clerk_decides():
    letters = write_mailing(1)
    write("table.progress", '{"id_column":"id","marks":{"m0":"handed_over"}}')
    assert run("reprint", "table", "m0").returncode == 0
    for stop, decision in [(signal.SIGKILL, "resend"), (signal.SIGTERM, "confirm")]:
        assert run("status", "template", "table").stdout.startswith("to reprint: m0 (line 2)\n")
        server = start()
        with connect() as reader:
            assert take(reader, 3) == letters[0][:3]
            server.send_signal(stop)
            server.wait(30)

        assert run("cancel", "table").stdout == "0 taken out of line\n"
        assert run("reprint", "table", "--from", "1").returncode == 2
        listing = run("status", "template", "table").stdout
        assert listing.endswith("it.\n0 handed over, 0 in line, 1 uncertain, 0 set aside\n")
        assert history() == ["1: m0"]
        assert run(decision, "table", "m0").returncode == 0

    expect_end(start())
    assert history() == ["1: m0", "2: m0, copy 2, confirmed"]


def test_a_reprint_waits_for_its_row_and_its_values():
    write("template", "Dear {{name}}")
    write("table", "id,name\n")
    write("table.progress", '{"id_column":"id","marks":{"1":"handed_over"}}')
    assert run("reprint", "table", "1").returncode == 0
    expect_end(start(), 2)
    expect_end(start("--rows-removed"), 0)
    assert report() == 2 * (
        "to reprint: 1 (no longer in the table)\n"
        "0 handed over, 0 in line, 0 uncertain, 0 set aside\n"
    )

    write("table", "id,name\n1,\n")
    expect_end(start(), 3)
    write("table", "name,id\nAnn,1\n")
    server = start()
    assert read_letter() == b"Dear Ann"
    expect_end(server)


def test_a_whole_large_mailing_can_be_put_back_in_line():
    count = 300_000
    write_mailing(count)
    recorded = {f"m{n}": "handed_over" for n in range(count)}
    write("table.progress", json.dumps({"id_column": "id", "marks": recorded}))
    assert run("reprint", "table", "--from", "1").stdout == f"{count} put back in line\n"
    assert run("status", "template", "table").stdout.count("to reprint: ") == count
    assert run("cancel", "table").stdout == f"{count} taken out of line\n"
    assert len(history()) == count and marks() == recorded


run_tests(globals())
