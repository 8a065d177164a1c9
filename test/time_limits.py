#!/usr/bin/env python3
"""Tries the built program, $PROGRAM, with a time limit and readers that hang."""
import fcntl
import os
import select
import signal
import time

from harness import *


def test_a_hung_reader_loses_its_turn_and_cannot_read_the_letter_later():
    write("template", "Dear {{name}}")
    write("table", "account,name\n101,Ann\n102,Bo\n")
    server = start("--time-limit", "2")
    began = time.monotonic()
    hung = connect_and_wait()
    assert read_letter() == b"Dear Ann"
    assert 2 <= time.monotonic() - began < 3.5
    assert read_letter() == b"Dear Bo"
    expect_end(server)
    assert hung.read() == b""
    assert history() == ["1: 101", "2: 102"]
    assert log() == (
        "the reader of 101 ran out of time, so it's still first in line\n"
        "handed over 101, 1 to go\n"
        "handed over 102, 0 to go\n"
    )


def test_a_time_limit_changes_nothing_when_no_letter_is_in_line():
    write("template", "Dear {{name}}, renew by {{due}}.\n")
    write("table", "account,name,due\n101,Ann,1 May\n102,Bo,2 May\n")
    write("table.progress", '{"id_column":"account","marks":{"101":"handed_over","102":"handed_over"}}')
    expect_end(start("--time-limit", "1"))
    assert report() == "2 handed over, 0 in line, 0 uncertain, 0 set aside\n" * 2

    write("table", "account,name,due\n101,Ann,1 May\n102,Bo,2 May\n103,Cy,\n")
    write("table.progress", '{"id_column":"account","marks":{"101":"handed_over","102":"offered"}}')
    listing = (
        "uncertain: 102 (line 3) may or may not have reached its reader\n"
        "  See it with `show`, and then `confirm` it if it was printed, or `resend` it.\n"
        "set aside: 103 (line 4) has no value for due\n"
        "1 handed over, 0 in line, 1 uncertain, 1 set aside\n"
    )
    expect_end(start("--time-limit", "86400"), 3)
    assert report() == listing * 2
    assert run("status", "template", "table", "--time-limit", "30").stdout == listing


def test_taking_part_of_a_letter_buys_no_time_and_leaves_no_gap():
    letters = write_mailing(1, repeats=2_000_000)
    server = start("--time-limit", "1")
    began = time.monotonic()
    slow = connect_and_wait()
    fcntl.fcntl(slow, fcntl.F_SETPIPE_SZ, 1 << 20)
    received = bytearray()
    while piece := slow.read(1):
        received += piece
    assert 1 <= time.monotonic() - began < 2.5
    assert received != letters[0] and letters[0].startswith(received)
    assert read_letter() == letters[0]
    expect_end(server)


def test_a_reader_that_wakes_as_its_time_runs_out_has_the_letter_or_none_of_it():
    letters = write_mailing(7)
    server = start("--time-limit", "1")
    readings = []
    for delay in [0.5, 0.995, 1, 1.005, 1.01, 1.02]:
        with connect() as reader:
            select.select([reader], [], [])
            time.sleep(delay)
            readings.append(reader.read())
    assert readings[0] == letters[0]
    while os.path.exists(PIPE):
        readings.append(read_letter())
    expect_end(server)
    assert [reading for reading in readings if reading] == letters
    assert log().count("ran out of time") == readings.count(b"")


def test_a_reprint_that_runs_out_of_time_after_a_signal_is_still_awaited():
    letters = write_mailing(1)
    write("table.progress", '{"id_column":"id","marks":{},"history":[{"id":"m0"}]}')
    server = start("--time-limit", "1")
    hung = connect()
    assert take(hung, 3) == letters[0][:3]
    server.terminate()
    expect_end(server, -signal.SIGTERM)
    assert hung.read() == b"" and marks() == {}
    assert report() == 2 * (
        "to reprint: m0 (line 2)\n"
        "0 handed over, 1 in line, 0 uncertain, 0 set aside\n"
    )

    # The limit lasted for that run.
    server = start()
    with connect() as reader:
        time.sleep(1.5)
        assert reader.read() == letters[0]
    expect_end(server)
    assert history() == ["1: m0", "2: m0, copy 2"]


run_tests(globals())
