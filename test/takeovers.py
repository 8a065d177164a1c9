#!/usr/bin/env python3
"""Has the built program, $PROGRAM, find a pipe, a file or another server at its path."""
import contextlib
import itertools
import os
import stat
import time

from harness import *


def test_a_second_server_is_refused():
    letters = write_mailing(1)
    server = start()
    same_progress = run("serve", "template", "table", "other")
    assert same_progress.returncode == 1 and "a server is using" in same_progress.stderr
    same_pipe = run("serve", "template", "table", PIPE, "--progress", "other")
    assert same_pipe.returncode == 1 and "another server is using" in same_pipe.stderr
    assert read_letter() == letters[0]
    expect_end(server)


def test_a_removed_pipe_comes_back_and_a_file_is_never_replaced():
    letters = write_mailing(2)
    server = start()
    os.remove(PIPE)
    wait_until(lambda: os.path.exists(PIPE))
    assert read_letter() == letters[0]

    write("notes", "mine")
    os.rename("notes", PIPE)
    assert server.wait(30) == 1
    assert run("serve", "template", "table", PIPE).returncode == 1
    assert open(PIPE).read() == "mine" and marks() == {"m0": "handed_over"}


def test_a_link_to_another_pipe_is_left_alone():
    write_mailing(1)
    os.mkfifo("other")
    os.symlink("other", PIPE)
    assert run("serve", "template", "table", PIPE).returncode == 1
    assert os.readlink(PIPE) == "other" and marks() == {}


def test_a_pipe_that_is_taken_over_is_made_private():
    letters = write_mailing(1)
    os.mkfifo(PIPE)
    os.chmod(PIPE, 0o666)
    server = start()
    with connect() as reader:
        first = take(reader, 1)
        assert stat.S_IMODE(os.fstat(reader.fileno()).st_mode) == 0o600
        assert stat.S_IMODE(os.stat(PIPE + ".pipes").st_mode) == 0o700
        assert first + reader.read() == letters[0]
    expect_end(server)


def test_a_pipe_is_taken_over_only_if_it_is_empty_and_has_no_other_name():
    states = itertools.product([b"", b"scrap"], [False, True], [False, True], [False, True])
    wrong = []
    for left, has_writer, has_reader, has_other_name in in_new_folders(states):
        if left and not has_writer and not has_reader:
            continue  # The system empties a pipe that nobody has open.

        letters = write_mailing(1)
        make_pipe()
        if has_other_name:
            os.link(PIPE, "other")
        before = os.stat(PIPE)

        with contextlib.ExitStack() as ends:
            reader = ends.enter_context(connect_at_once())
            writer = ends.enter_context(open(PIPE, "wb", buffering=0))
            writer.write(left)
            if not has_writer:
                writer.close()
            if not has_reader:
                reader.close()

            server = start()
            wait_until(lambda: server.poll() is not None or is_taken_over())
            if not left and not has_other_name:
                writer.close()
                if has_reader:
                    wait_until(lambda: marks() == {"m0": "offered"})
                    os.set_blocking(reader.fileno(), True)
                assert (reader.read() if has_reader else read_letter()) == letters[0]
                expect_end(server)
            elif server.poll() is None:
                wrong.append(f"{left=} {has_writer=} {has_reader=} {has_other_name=}")
            else:
                # It's somebody else's, so it stays just as it was.
                assert server.returncode == 1 and marks() == {}
                after = os.stat(PIPE)
                assert (after.st_ino, after.st_mode) == (before.st_ino, before.st_mode)
                assert (ends.enter_context(connect_at_once()).read(99) or b"") == left
    assert not wrong, "taken over: " + "; ".join(wrong)


def test_what_an_earlier_program_left_in_the_pipe_reaches_no_reader():
    write_mailing(1)
    make_pipe()
    quitter = connect_at_once()
    with open(PIPE, "wb", buffering=0) as feeder:
        feeder.write(b"Dear Flo, you owe 900.")
        quitter.read(5)
        quitter.close()
        server = start()
        wait_until(lambda: server.poll() is not None or is_taken_over())
    assert server.poll() == 1, read_letter()
    assert marks() == {}


def test_a_writer_that_was_waiting_on_the_pipe_adds_nothing_to_a_letter():
    letters = write_mailing(1)
    make_pipe()
    feeder = spawn(["sh", "-c", f"echo Dear Flo > {PIPE}"])
    time.sleep(0.5)
    server = start()
    feeder_wrote = feeder.wait(30) == 0
    wait_until(lambda: server.poll() is not None or is_taken_over())
    if feeder_wrote:
        assert server.poll() == 1 and marks() == {}
    else:
        assert read_letter() == letters[0]
        expect_end(server)


run_tests(globals())
