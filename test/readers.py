#!/usr/bin/env python3
"""Tries the built program, $PROGRAM, with real pipes and awkward readers."""
import os
import random
import select
import stat
import time

from harness import *


def test_a_long_mailing_read_as_fast_as_possible():
    letters = write_mailing(1000, repeats=100)
    server = start()
    assert stat.S_IMODE(os.stat(PIPE).st_mode) == 0o600
    for letter in letters:
        assert read_letter() == letter
    assert not os.path.exists(PIPE)
    expect_end(server)


def test_readers_that_quit_anywhere_and_reopen_at_once():
    rng = random.Random(1)
    # The last makes a letter several times the size of a pipe.
    for repeats in in_new_folders([1, 400, 30_000]):
        letters = write_mailing(40, repeats)
        server = start()
        for letter in letters:
            for count in rng.choices([0, 0, 1, len(letter) - 1, rng.randrange(len(letter))], k=4):
                with connect() as reader:
                    assert take(reader, count) == letter[:count]
            # A reader that knows the size needn't wait for the end of the file.
            with connect() as reader:
                assert take(reader, len(letter) + rng.randrange(2)) == letter
        expect_end(server)


def test_a_storm_of_opens_strands_nobody_and_loses_nothing():
    letters = write_mailing(30)
    server = start()
    for letter in letters:
        until = time.monotonic() + 0.05
        while time.monotonic() < until:
            connect().close()
        assert read_letter() == letter
    expect_end(server)


def test_a_stalled_reader_keeps_its_turn_while_others_wait():
    letters = write_mailing(4)
    server = start()
    stalled = connect()
    assert take(stalled, 3) == letters[0][:3]

    waiting = []
    for _ in range(3):
        waiting.append(connect_and_wait())
    assert select.select(waiting, [], [], 0.3)[0] == []
    assert "being read: m0" in run("status", "template", "table").stdout
    assert run("resend", "table", "m0").returncode == 1

    stalled.close()
    # These stay open after their letters, which holds nobody up.
    assert [reader.read() for reader in waiting] == letters[:3]
    assert read_letter() == letters[3]
    assert [reader.read() for reader in waiting] == [b""] * 3
    expect_end(server)


def test_a_reader_that_does_not_block():
    letters = write_mailing(1)
    server = start()
    reader = os.open(PIPE, os.O_RDONLY | os.O_NONBLOCK)
    received = b""
    while select.select([reader], [], [])[0] and (piece := os.read(reader, 5)):
        received += piece
    assert received == letters[0]
    expect_end(server)


def test_a_letter_is_saved_as_handed_over_after_its_last_byte_and_before_its_end_of_file():
    letters = write_mailing(10)
    server = start()
    for n, letter in enumerate(letters):
        with connect() as reader:
            assert take(reader, len(letter) - 1) == letter[:-1]
            time.sleep(0.05)
            assert marks()[f"m{n}"] == "offered"
            assert reader.read() == letter[-1:]
            assert marks()[f"m{n}"] == "handed_over"
    expect_end(server)


run_tests(globals())
