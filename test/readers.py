#!/usr/bin/env python3
"""Tries the built program, $PROGRAM, with real pipes, awkward readers, signals and kills."""
import contextlib
import fcntl
import itertools
import json
import os
import random
import select
import signal
import stat
import subprocess
import threading
import time

from harness import *


def test_a_long_mailing_read_as_fast_as_possible():
    letters = write_mailing(1000, repeats=100)
    server = start()
    assert stat.S_IMODE(os.stat(PIPE).st_mode) == 0o600
    for letter in letters:
        assert read_letter() == letter
    assert not os.path.exists(PIPE)
    expect_end(server)


def test_readers_that_quit_anywhere_and_reopen_at_once():
    rng = random.Random(1)
    # The last makes a letter several times the size of a pipe.
    for repeats in in_new_folders([1, 400, 30_000]):
        letters = write_mailing(40, repeats)
        server = start()
        for letter in letters:
            for count in rng.choices([0, 0, 1, len(letter) - 1, rng.randrange(len(letter))], k=4):
                with connect() as reader:
                    assert take(reader, count) == letter[:count]
            # A reader that knows the size needn't wait for the end of the file.
            with connect() as reader:
                assert take(reader, len(letter) + rng.randrange(2)) == letter
        expect_end(server)


def test_a_storm_of_opens_strands_nobody_and_loses_nothing():
    letters = write_mailing(30)
    server = start()
    for letter in letters:
        until = time.monotonic() + 0.05
        while time.monotonic() < until:
            connect().close()
        assert read_letter() == letter
    expect_end(server)


def test_a_stalled_reader_keeps_its_turn_while_others_wait():
    letters = write_mailing(4)
    server = start()
    stalled = connect()
    assert take(stalled, 3) == letters[0][:3]

    waiting = []
    for _ in range(3):
        waiting.append(connect_and_wait())
    assert select.select(waiting, [], [], 0.3)[0] == []
    assert "being read: m0" in run("status", "template", "table").stdout
    assert run("resend", "table", "m0").returncode == 1

    stalled.close()
    # These stay open after their letters, which holds nobody up.
    assert [reader.read() for reader in waiting] == letters[:3]
    assert read_letter() == letters[3]
    assert [reader.read() for reader in waiting] == [b""] * 3
    expect_end(server)


def test_a_reader_that_does_not_block():
    letters = write_mailing(1)
    server = start()
    reader = os.open(PIPE, os.O_RDONLY | os.O_NONBLOCK)
    received = b""
    while select.select([reader], [], [])[0] and (piece := os.read(reader, 5)):
        received += piece
    assert received == letters[0]
    expect_end(server)


def test_a_crash_leaves_one_letter_for_the_clerk():
    letters = write_mailing(3)
    server = start()
    assert read_letter() == letters[0]
    old_reader = connect()
    assert take(old_reader, 3) == letters[1][:3]
    server.kill()
    server.wait()
    assert "uncertain: m1 (line 3)" in run("status", "template", "table").stdout

    # This reader is already blocked in its open when the server comes back.
    early = spawn(["cat", PIPE], stdout=subprocess.PIPE)
    time.sleep(0.2)
    server = start()
    assert early.communicate(timeout=30)[0] == letters[2]
    assert old_reader.read() == letters[1][3:]
    expect_end(server, 3)
    assert "uncertain: m1 (line 3)" in report()

    assert run("resend", "table", "m1").returncode == 0
    server = start()
    assert read_letter() == letters[1]
    expect_end(server)


def test_kills_at_random_lose_no_letter_and_repeat_none():
    letters = write_mailing(300)
    rng = random.Random(2)
    readings = []

    def read_all():
        try:
            while True:
                readings.append(read_letter())
        except FileNotFoundError:
            pass

    server = start()
    reader = threading.Thread(target=read_all, daemon=True)
    reader.start()
    for _ in range(30):
        time.sleep(rng.uniform(0, 0.04))
        server.kill()
        server.wait()
        server = start()
    assert server.wait(100) in (0, 3)
    reader.join(30)

    assert set(readings) <= set(letters) | {b""}
    saved = marks()
    for n, letter in enumerate(letters):
        allowed = {"handed_over": [1], "uncertain": [0, 1]}[saved[f"m{n}"]]
        assert readings.count(letter) in allowed
    assert list(saved.values()).count("uncertain") <= 30
    handed_over = [n for n in range(len(letters)) if saved[f"m{n}"] == "handed_over"]
    assert history() == [f"{at}: m{n}" for at, n in enumerate(handed_over, 1)]


def test_moving_the_columns_between_runs_repeats_no_letter():
    layouts = [([], "id,name", "1,Ann\n"), (["--id", "id"], "name,id", "Ann,1\n")]
    for options, header, rows in in_new_folders(layouts):
        write("template", "Dear {{name}}")
        write("table", f"{header}\n{rows}")
        server = start(*options)
        assert read_letter() == b"Dear Ann"
        expect_end(server)

        write("table", "town,name,id\nYork,Ann,1\nBath,Bo,2\n")
        server = start()
        assert read_letter() == b"Dear Bo"
        expect_end(server)


def test_rows_removed_lasts_for_one_run_and_keeps_the_records():
    write("template", "Dear {{name}}")
    write("table", "account,name\n101,Ann\n")
    recorded = {"101": "handed_over", "102": "handed_over"}
    write("table.progress", json.dumps({"id_column": "account", "marks": recorded}))
    expect_end(start("--rows-removed"))
    assert report() == "2 handed over, 0 in line, 0 uncertain, 0 set aside\n" * 2

    write("table", "account,name\n101,Ann\n103,Cy\n")
    refused = run("serve", "template", "table", PIPE)
    assert (refused.returncode, refused.stdout) == (2, "") and "102" in refused.stderr
    assert not os.path.lexists(PIPE) and not os.path.exists(PIPE + ".pipes")

    server = start("--rows-removed")
    assert read_letter() == b"Dear Cy"
    expect_end(server)

    # The row comes back, and its letter doesn't.
    write("table", "account,name\n101,Ann\n102,Bo\n103,Cy\n")
    expect_end(start())
    assert marks() == {**recorded, "103": "handed_over"}


def test_the_clerk_is_told_before_the_first_letter_and_after_the_last():
    write("template", "Dear {{name}}")
    write("table", "id,name\n1,Ann\n2,\n3,Cy\n")
    write("table.progress", '{"id_column":"id","marks":{"1":"offered"}}')
    listing = (
        "uncertain: 1 (line 2) may or may not have reached its reader\n"
        "  See it with `show`, and then `confirm` it if it was printed, or `resend` it.\n"
        "set aside: 2 (line 3) has no value for name\n"
    )
    opening = listing + "0 handed over, 1 in line, 1 uncertain, 1 set aside\n"
    server = start()
    wait_until(lambda: report() == opening)
    assert run("status", "template", "table").stdout == opening

    assert read_letter() == b"Dear Cy"
    expect_end(server, 3)
    assert report() == opening + listing + "1 handed over, 0 in line, 1 uncertain, 1 set aside\n"


def test_a_run_ends_with_3_until_the_row_that_was_set_aside_is_mended():
    write("template", "Dear {{name}}")
    write("table", "id,name\n1,\n2,Bo\n")
    server = start()
    assert read_letter() == b"Dear Bo"
    assert not os.path.exists(PIPE)
    expect_end(server, 3)
    expect_end(start(), 3)

    write("table", "id,name\n2,Bo\n1,Ann\n")
    server = start()
    assert read_letter() == b"Dear Ann"
    expect_end(server, 0)
    expect_end(start(), 0)


def test_a_signal_lets_the_reader_finish():
    for stop in in_new_folders(STOP_SIGNALS):
        letters = write_mailing(2, repeats=30_000)
        server = start()
        reader = connect()
        first = take(reader, 3)
        server.send_signal(stop)
        time.sleep(0.1)
        assert server.poll() is None, f"{stop.name} wasn't caught"
        waiting = connect()
        assert first + reader.read() == letters[0]
        assert not os.path.exists(PIPE)
        assert waiting.read() == b""
        expect_end(server, -stop)
        assert marks() == {"m0": "handed_over"}


def test_under_nohup_a_hangup_does_not_stop_the_mailing():
    letters = write_mailing(2)
    server = start(launcher=["nohup"])
    server.send_signal(signal.SIGHUP)
    assert [read_letter(), read_letter()] == letters
    expect_end(server)


def test_a_signal_during_a_stall_leaves_the_letter_uncertain():
    letters = write_mailing(2)
    server = start()
    reader = connect()
    first = take(reader, 3)
    server.terminate()
    expect_end(server, -signal.SIGTERM)
    assert marks() == {"m0": "uncertain"}
    assert "uncertain: m0 (line 2)" in report()
    assert first + reader.read() == letters[0]


def test_a_second_server_is_refused():
    letters = write_mailing(1)
    server = start()
    same_progress = run("serve", "template", "table", "other")
    assert same_progress.returncode == 1 and "a server is using" in same_progress.stderr
    same_pipe = run("serve", "template", "table", PIPE, "--progress", "other")
    assert same_pipe.returncode == 1 and "another server is using" in same_pipe.stderr
    assert read_letter() == letters[0]
    expect_end(server)


def test_a_removed_pipe_comes_back_and_a_file_is_never_replaced():
    letters = write_mailing(2)
    server = start()
    os.remove(PIPE)
    wait_until(lambda: os.path.exists(PIPE))
    assert read_letter() == letters[0]

    write("notes", "mine")
    os.rename("notes", PIPE)
    assert server.wait(30) == 1
    assert run("serve", "template", "table", PIPE).returncode == 1
    assert open(PIPE).read() == "mine" and marks() == {"m0": "handed_over"}


def test_a_pipe_that_is_taken_over_is_made_private():
    letters = write_mailing(1)
    os.mkfifo(PIPE)
    os.chmod(PIPE, 0o666)
    server = start()
    with connect() as reader:
        first = take(reader, 1)
        assert stat.S_IMODE(os.fstat(reader.fileno()).st_mode) == 0o600
        assert stat.S_IMODE(os.stat(PIPE + ".pipes").st_mode) == 0o700
        assert first + reader.read() == letters[0]
    expect_end(server)


def test_what_an_earlier_program_left_in_the_pipe_reaches_no_reader():
    write_mailing(1)
    make_pipe()
    quitter = connect_at_once()
    with open(PIPE, "wb", buffering=0) as feeder:
        feeder.write(b"Dear Flo, you owe 900.")
        quitter.read(5)
        quitter.close()
        server = start()
        wait_until(lambda: server.poll() is not None or is_taken_over())
    assert server.poll() == 1, read_letter()
    assert marks() == {}


def test_a_pipe_is_taken_over_only_if_it_is_empty_and_has_no_other_name():
    states = itertools.product([b"", b"scrap"], [False, True], [False, True], [False, True])
    wrong = []
    for left, has_writer, has_reader, has_other_name in in_new_folders(states):
        if left and not has_writer and not has_reader:
            continue  # The system empties a pipe that nobody has open.

        letters = write_mailing(1)
        make_pipe()
        if has_other_name:
            os.link(PIPE, "other")
        before = os.stat(PIPE)

        with contextlib.ExitStack() as ends:
            reader = ends.enter_context(connect_at_once())
            writer = ends.enter_context(open(PIPE, "wb", buffering=0))
            writer.write(left)
            if not has_writer:
                writer.close()
            if not has_reader:
                reader.close()

            server = start()
            wait_until(lambda: server.poll() is not None or is_taken_over())
            if not left and not has_other_name:
                writer.close()
                if has_reader:
                    wait_until(lambda: marks() == {"m0": "offered"})
                    os.set_blocking(reader.fileno(), True)
                assert (reader.read() if has_reader else read_letter()) == letters[0]
                expect_end(server)
            elif server.poll() is None:
                wrong.append(f"{left=} {has_writer=} {has_reader=} {has_other_name=}")
            else:
                # It's somebody else's, so it stays just as it was.
                assert server.returncode == 1 and marks() == {}
                after = os.stat(PIPE)
                assert (after.st_ino, after.st_mode) == (before.st_ino, before.st_mode)
                assert (ends.enter_context(connect_at_once()).read(99) or b"") == left
    assert not wrong, "taken over: " + "; ".join(wrong)


def test_a_writer_that_was_waiting_on_the_pipe_adds_nothing_to_a_letter():
    letters = write_mailing(1)
    make_pipe()
    feeder = spawn(["sh", "-c", f"echo Dear Flo > {PIPE}"])
    time.sleep(0.5)
    server = start()
    feeder_wrote = feeder.wait(30) == 0
    wait_until(lambda: server.poll() is not None or is_taken_over())
    if feeder_wrote:
        assert server.poll() == 1 and marks() == {}
    else:
        assert read_letter() == letters[0]
        expect_end(server)


def test_a_link_to_another_pipe_is_left_alone():
    write_mailing(1)
    os.mkfifo("other")
    os.symlink("other", PIPE)
    assert run("serve", "template", "table", PIPE).returncode == 1
    assert os.readlink(PIPE) == "other" and marks() == {}


def test_a_letter_is_saved_as_handed_over_after_its_last_byte_and_before_its_end_of_file():
    letters = write_mailing(10)
    server = start()
    for n, letter in enumerate(letters):
        with connect() as reader:
            assert take(reader, len(letter) - 1) == letter[:-1]
            time.sleep(0.05)
            assert marks()[f"m{n}"] == "offered"
            assert reader.read() == letter[-1:]
            assert marks()[f"m{n}"] == "handed_over"
    expect_end(server)


def test_a_reprint_goes_out_once_in_the_tables_order_as_its_row_now_is():
    letters = write_mailing(3)
    server = start()
    assert history() == []
    assert [read_letter() for _ in letters] == letters
    expect_end(server)

    assert run("reprint", "table", "m2", "m0", "m2").stdout == "2 put back in line\n"
    write("template", "Dear {{name}}")
    write("table", "id,name\nm0,Ann\nm1,Bo\nnew,Di\nm2,Cy\n")
    server = start()
    with connect() as quitter:
        assert take(quitter, 6) == b"Dear A"
        assert run("status", "template", "table").stdout == (
            "being read: m0 (line 2)\n"
            "to reprint: m2 (line 5)\n"
            "1 handed over, 2 in line, 0 uncertain, 0 set aside\n"
        )
        assert history() == ["1: m0", "2: m1", "3: m2"]
        for refused in [run("reprint", "table", "m1"), run("cancel", "table")]:
            assert refused.returncode == 1 and "a server is using" in refused.stderr

    wait_until(lambda: "to reprint: m0 (line 2)" in run("status", "template", "table").stdout)
    assert [read_letter() for _ in range(3)] == [b"Dear Ann", b"Dear Di", b"Dear Cy"]
    expect_end(server)
    expect_end(start())
    assert history() == ["1: m0", "2: m1", "3: m2", "4: m0, copy 2", "5: new", "6: m2, copy 2"]
    assert run("reprint", "table", "--from", "3").stdout == "3 put back in line\n"


def test_an_interrupted_reprint_is_uncertain_until_the_clerk_decides():
    letters = write_mailing(1)
    write("table.progress", '{"id_column":"id","marks":{"m0":"handed_over"}}')
    assert run("reprint", "table", "m0").returncode == 0
    for stop, decision in [(signal.SIGKILL, "resend"), (signal.SIGTERM, "confirm")]:
        assert run("status", "template", "table").stdout.startswith("to reprint: m0 (line 2)\n")
        server = start()
        with connect() as reader:
            assert take(reader, 3) == letters[0][:3]
            server.send_signal(stop)
            server.wait(30)

        assert run("cancel", "table").stdout == "0 taken out of line\n"
        assert run("reprint", "table", "--from", "1").returncode == 2
        listing = run("status", "template", "table").stdout
        assert listing.endswith("it.\n0 handed over, 0 in line, 1 uncertain, 0 set aside\n")
        assert history() == ["1: m0"]
        assert run(decision, "table", "m0").returncode == 0

    expect_end(start())
    assert history() == ["1: m0", "2: m0, copy 2, confirmed"]


def test_a_reprint_waits_for_its_row_and_its_values():
    write("template", "Dear {{name}}")
    write("table", "id,name\n")
    write("table.progress", '{"id_column":"id","marks":{"1":"handed_over"}}')
    assert run("reprint", "table", "1").returncode == 0
    expect_end(start(), 2)
    expect_end(start("--rows-removed"), 0)
    assert report() == 2 * (
        "to reprint: 1 (no longer in the table)\n"
        "0 handed over, 0 in line, 0 uncertain, 0 set aside\n"
    )

    write("table", "id,name\n1,\n")
    expect_end(start(), 3)
    write("table", "name,id\nAnn,1\n")
    server = start()
    assert read_letter() == b"Dear Ann"
    expect_end(server)


def test_a_whole_large_mailing_can_be_put_back_in_line():
    count = 300_000
    write_mailing(count)
    recorded = {f"m{n}": "handed_over" for n in range(count)}
    write("table.progress", json.dumps({"id_column": "id", "marks": recorded}))
    assert run("reprint", "table", "--from", "1").stdout == f"{count} put back in line\n"
    assert run("status", "template", "table").stdout.count("to reprint: ") == count
    assert run("cancel", "table").stdout == f"{count} taken out of line\n"
    assert len(history()) == count and marks() == recorded


def test_a_hung_reader_loses_its_turn_and_cannot_read_the_letter_later():
    write("template", "Dear {{name}}")
    write("table", "account,name\n101,Ann\n102,Bo\n")
    server = start("--time-limit", "2")
    began = time.monotonic()
    hung = connect_and_wait()
    assert read_letter() == b"Dear Ann"
    assert 2 <= time.monotonic() - began < 3.5
    assert read_letter() == b"Dear Bo"
    expect_end(server)
    assert hung.read() == b""
    assert history() == ["1: 101", "2: 102"]
    assert log() == (
        "the reader of 101 ran out of time, so it's still first in line\n"
        "handed over 101, 1 to go\n"
        "handed over 102, 0 to go\n"
    )


def test_a_time_limit_changes_nothing_when_no_letter_is_in_line():
    write("template", "Dear {{name}}, renew by {{due}}.\n")
    write("table", "account,name,due\n101,Ann,1 May\n102,Bo,2 May\n")
    write("table.progress", '{"id_column":"account","marks":{"101":"handed_over","102":"handed_over"}}')
    expect_end(start("--time-limit", "1"))
    assert report() == "2 handed over, 0 in line, 0 uncertain, 0 set aside\n" * 2

    write("table", "account,name,due\n101,Ann,1 May\n102,Bo,2 May\n103,Cy,\n")
    write("table.progress", '{"id_column":"account","marks":{"101":"handed_over","102":"offered"}}')
    listing = (
        "uncertain: 102 (line 3) may or may not have reached its reader\n"
        "  See it with `show`, and then `confirm` it if it was printed, or `resend` it.\n"
        "set aside: 103 (line 4) has no value for due\n"
        "1 handed over, 0 in line, 1 uncertain, 1 set aside\n"
    )
    expect_end(start("--time-limit", "86400"), 3)
    assert report() == listing * 2
    assert run("status", "template", "table", "--time-limit", "30").stdout == listing


def test_taking_part_of_a_letter_buys_no_time_and_leaves_no_gap():
    letters = write_mailing(1, repeats=2_000_000)
    server = start("--time-limit", "1")
    began = time.monotonic()
    slow = connect_and_wait()
    fcntl.fcntl(slow, fcntl.F_SETPIPE_SZ, 1 << 20)
    received = bytearray()
    while piece := slow.read(1):
        received += piece
    assert 1 <= time.monotonic() - began < 2.5
    assert received != letters[0] and letters[0].startswith(received)
    assert read_letter() == letters[0]
    expect_end(server)


def test_a_reader_that_wakes_as_its_time_runs_out_has_the_letter_or_none_of_it():
    letters = write_mailing(7)
    server = start("--time-limit", "1")
    readings = []
    for delay in [0.5, 0.995, 1, 1.005, 1.01, 1.02]:
        with connect() as reader:
            select.select([reader], [], [])
            time.sleep(delay)
            readings.append(reader.read())
    assert readings[0] == letters[0]
    while os.path.exists(PIPE):
        readings.append(read_letter())
    expect_end(server)
    assert [reading for reading in readings if reading] == letters
    assert log().count("ran out of time") == readings.count(b"")


def test_a_reprint_that_runs_out_of_time_after_a_signal_is_still_awaited():
    letters = write_mailing(1)
    write("table.progress", '{"id_column":"id","marks":{},"history":[{"id":"m0"}]}')
    server = start("--time-limit", "1")
    hung = connect()
    assert take(hung, 3) == letters[0][:3]
    server.terminate()
    expect_end(server, -signal.SIGTERM)
    assert hung.read() == b"" and marks() == {}
    assert report() == 2 * (
        "to reprint: m0 (line 2)\n"
        "0 handed over, 1 in line, 0 uncertain, 0 set aside\n"
    )

    # The limit lasted for that run.
    server = start()
    with connect() as reader:
        time.sleep(1.5)
        assert reader.read() == letters[0]
    expect_end(server)
    assert history() == ["1: m0", "2: m0, copy 2"]


run_tests(globals())
