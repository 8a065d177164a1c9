#!/usr/bin/env python3
"""Stops and kills the built program, $PROGRAM, while it serves."""
import os
import random
import signal
import subprocess
import threading
import time

from harness import *


def test_a_signal_lets_the_reader_finish():
    for stop in in_new_folders(STOP_SIGNALS):
        letters = write_mailing(2, repeats=30_000)
        server = start()
        reader = connect()
        first = take(reader, 3)
        server.send_signal(stop)
        time.sleep(0.1)
        assert server.poll() is None, f"{stop.name} wasn't caught"
        waiting = connect()
        assert first + reader.read() == letters[0]
        assert not os.path.exists(PIPE)
        assert waiting.read() == b""
        expect_end(server, -stop)
        assert marks() == {"m0": "handed_over"}


def test_a_signal_during_a_stall_leaves_the_letter_uncertain():
    letters = write_mailing(2)
    server = start()
    reader = connect()
    first = take(reader, 3)
    server.terminate()
    expect_end(server, -signal.SIGTERM)
    assert marks() == {"m0": "uncertain"}
    assert "uncertain: m0 (line 2)" in report()
    assert first + reader.read() == letters[0]


def test_under_nohup_a_hangup_does_not_stop_the_mailing():
    letters = write_mailing(2)
    server = start(launcher=["nohup"])
    server.send_signal(signal.SIGHUP)
    assert [read_letter(), read_letter()] == letters
    expect_end(server)


def test_a_crash_leaves_one_letter_for_the_clerk():
    letters = write_mailing(3)
    server = start()
    assert read_letter() == letters[0]
    old_reader = connect()
    assert take(old_reader, 3) == letters[1][:3]
    server.kill()
    server.wait()
    assert "uncertain: m1 (line 3)" in run("status", "template", "table").stdout

    # This reader is already blocked in its open when the server comes back.
    early = spawn(["cat", PIPE], stdout=subprocess.PIPE)
    time.sleep(0.2)
    server = start()
    assert early.communicate(timeout=30)[0] == letters[2]
    assert old_reader.read() == letters[1][3:]
    expect_end(server, 3)
    assert "uncertain: m1 (line 3)" in report()

    assert run("resend", "table", "m1").returncode == 0
    server = start()
    assert read_letter() == letters[1]
    expect_end(server)


def test_kills_at_random_lose_no_letter_and_repeat_none():
    letters = write_mailing(300)
    rng = random.Random(2)
    readings = []

    def read_all():
        try:
            while True:
                readings.append(read_letter())
        except FileNotFoundError:
            pass

    server = start()
    reader = threading.Thread(target=read_all, daemon=True)
    reader.start()
    for _ in range(30):
        time.sleep(rng.uniform(0, 0.04))
        server.kill()
        server.wait()
        server = start()
    assert server.wait(100) in (0, 3)
    reader.join(30)

    assert set(readings) <= set(letters) | {b""}
    saved = marks()
    for n, letter in enumerate(letters):
        allowed = {"handed_over": [1], "uncertain": [0, 1]}[saved[f"m{n}"]]
        assert readings.count(letter) in allowed
    assert list(saved.values()).count("uncertain") <= 30
    handed_over = [n for n in range(len(letters)) if saved[f"m{n}"] == "handed_over"]
    assert history() == [f"{at}: m{n}" for at, n in enumerate(handed_over, 1)]


run_tests(globals())
