#!/usr/bin/env python3
"""Changes things around the built program, $PROGRAM, while it serves."""
import contextlib
import itertools
import os
import pty
import signal
import socket
import subprocess
import termios
import time
import tty
from pathlib import Path

from harness import *

CTRL_S, CTRL_Q = b"\x13", b"\x11"
PRINTING_LOOP = "while [ -p letters ] && cat letters > letter && [ -s letter ]; do cat letter; done"
FEBRUARY = '{"id_column":"id","marks":{"104":"handed_over"},"history":[{"id":"104"}]}'


def shell(command):
    subprocess.run(command, shell=True, check=True)


def test_switching_to_another_mailing_leaves_its_progress_alone():
    for set_up, path, switch in in_new_folders([
        ("ln -s jan current", "current/progress", "ln -sfn feb current"),
        ("mv jan current", "current/progress", "mv current jan; mv feb current"),
        ("ln -s jan/progress link", "link", "ln -sfn feb/progress link"),
    ]):
        letters = write_mailing(3)
        shell(f"mkdir jan feb; {set_up}")
        write("feb/progress", FEBRUARY)
        server = start("--progress", path)
        assert read_letter() == letters[0]

        shell(switch)
        reading = read_letter()
        assert Path(path).read_text() == FEBRUARY
        assert reading == b""
        expect_end(server, 1)
        assert path in log()
        assert run("history", "table", "--progress", "jan/progress").stdout == "1: m0\n"


def test_a_reprint_is_kept_after_the_lock_file_is_removed():
    letters = write_mailing(3)
    server = start()
    assert read_letter() == letters[0]
    os.remove("table.progress.lock")
    assert run("reprint", "table", "m0").stdout == "1 put back in line\n"

    reading = read_letter()
    assert "to reprint: m0" in run("status", "template", "table").stdout
    assert reading == b""
    expect_end(server, 1)
    assert "table.progress" in log()

    # Between runs, it does no harm.
    os.remove("table.progress.lock")
    server = start()
    assert [read_letter() for _ in letters] == letters
    expect_end(server)


def test_a_second_servers_entries_are_kept_after_the_lock_file_is_removed():
    letters = write_mailing(3)
    first = start()
    assert read_letter() == letters[0]
    os.remove("table.progress.lock")
    second = start(pipe="other")
    assert [Path("other").read_bytes() for _ in range(2)] == letters[1:]
    assert second.wait(30) == 0

    assert read_letter() == b""
    expect_end(first, 1)
    assert history() == ["1: m0", "2: m1", "3: m2"]


def test_a_lock_file_that_is_left_over_or_missing_between_runs_is_harmless():
    write_mailing(3)
    shell("mkdir jan feb; touch jan/progress.lock")
    write("jan/progress", '{"marks":{"m0":"handed_over","m1":"handed_over","m2":"handed_over"}}')
    write("feb/table.progress", FEBRUARY)
    expect_end(start("--progress", "jan/progress"))
    assert report() == "3 handed over, 0 in line, 0 uncertain, 0 set aside\n" * 2
    assert run("reprint", "feb/table", "--from", "1").stdout == "1 put back in line\n"


def test_switching_the_pipes_folder_leaves_the_other_server_alone():
    letters = write_mailing(2)
    shell("mkdir jan feb; ln -s jan current")
    january = start(pipe="current/letters")
    february = start("--progress", "feb/progress", pipe="feb/letters")
    with open("current/letters", "rb", buffering=0) as reader:
        assert take(reader, 3) == letters[0][:3]
        shell("ln -sfn feb current")
        assert january.wait(30) == 1 and "current/letters" in log()
    assert history() == []
    assert [Path("feb/letters").read_bytes() for _ in letters] == letters
    assert february.wait(30) == 0


def start_reader(command):
    return spawn(command, shell=True, stdout=subprocess.PIPE)


def test_pausing_the_terminal_splits_no_letter():
    letters = write_mailing(3)
    keyboard, terminal = pty.openpty()
    server = start("--time-limit", "2", stdout=terminal, stderr=terminal)
    os.write(keyboard, CTRL_S)
    time.sleep(0.2)
    assert read_letter() == letters[0]

    start_reader(f"exec < {PIPE}; head -c 8; exec sleep 60")
    time.sleep(1)
    cat = start_reader(f"exec cat {PIPE}")
    time.sleep(0.2)
    os.write(keyboard, CTRL_Q)
    assert cat.communicate(timeout=30)[0] == letters[1]
    assert read_letter() == letters[2]
    expect_end(server)


def read_output(end):
    printed = b""
    with contextlib.suppress(OSError):  # A terminal ends with an error.
        while piece := os.read(end, 65536):
            printed += piece
    return printed


@contextlib.contextmanager
def held_up(kind, printed):
    """Gives an output that takes nothing until the block ends, and then adds it all to `printed`."""
    if kind == "terminal":
        ours, theirs = pty.openpty()
        tty.setraw(theirs)
        termios.tcflow(theirs, termios.TCOOFF)
    else:
        ours, theirs = os.pipe() if kind == "pager" else [end.detach() for end in socket.socketpair()]
        os.set_blocking(theirs, False)
        with contextlib.suppress(BlockingIOError):
            while True:
                os.write(theirs, bytes(4096))
        os.set_blocking(theirs, True)

    yield theirs

    if kind == "terminal":
        termios.tcflow(theirs, termios.TCOON)
    os.close(theirs)
    printed += read_output(ours).lstrip(b"\0")


def test_whatever_output_is_held_up_readers_are_kept_apart_and_all_of_it_arrives():
    streams = [["stdout"], ["stderr"], ["stdout", "stderr"]]
    for kind, held in in_new_folders(itertools.product(["terminal", "pager", "socket"], streams)):
        letters = write_mailing(3)
        # These rows are set aside, and make each report larger than a pipe.
        write("table", Path("table").read_text() + "too,many\n" * 1000)
        opening = run("status", "template", "table").stdout

        printed = bytearray()
        with held_up(kind, printed) as output:
            server = start(**{stream: output for stream in held})
            with connect_and_wait() as quitter:
                assert take(quitter, 8) == letters[0][:8]
                waiting = connect_and_wait()
            assert waiting.read() == letters[0]
            assert start_reader(PRINTING_LOOP).communicate(timeout=30)[0] == b"".join(letters[1:])
        expect_end(server, 3)

        closing = run("status", "template", "table").stdout
        messages = (
            "the reader of m0 left early, so it's still first in line\n"
            "handed over m0, 2 to go\nhanded over m1, 1 to go\nhanded over m2, 0 to go\n"
        )
        parts = [("stdout", opening), ("stderr", messages), ("stdout", closing)]
        assert printed.decode() == "".join(text for stream, text in parts if stream in held)
        assert report() + log() == "".join(text for stream, text in parts if stream not in held)


def test_a_report_that_is_held_up_partway_outlasts_a_stop():
    for make_output in in_new_folders([os.pipe, pty.openpty]):
        letters = write_mailing(2)
        write("table", Path("table").read_text() + "too,many\n" * 1000)
        ours, theirs = make_output()
        server = start(stdout=theirs)
        os.close(theirs)
        assert read_letter() == letters[0]
        server.terminate()
        wait_until(lambda: not os.path.exists(PIPE + ".pipes"))

        assert read_output(ours).count(b"set aside: ") == 2000
        expect_end(server, -signal.SIGTERM)


def test_a_report_that_cannot_be_written_does_not_pass_unnoticed():
    write_mailing(0)
    with open("/dev/full", "w") as full:
        expect_end(start(stdout=full), 101)
    assert "a report was lost" in log()

    write_mailing(1)
    ours, theirs = os.pipe()
    os.close(ours)
    expect_end(start(stdout=theirs), -signal.SIGPIPE)


def test_a_pipe_that_is_moved_or_linked_gets_no_letter():
    for give_name in in_new_folders([os.rename, os.link]):
        write_mailing(1)
        server = start()
        give_name(PIPE, "other")
        # An open that blocks would wait forever if the server had already gone.
        reader = os.open("other", os.O_RDONLY | os.O_NONBLOCK)
        os.set_blocking(reader, True)
        assert os.read(reader, 8) == b""
        expect_end(server, 1)
        assert "second name" in log() and marks() == {} and os.path.exists("other")


def test_a_symbolic_link_is_no_second_name():
    letters = write_mailing(2)
    server = start()
    os.symlink(PIPE, "other")
    with open("other", "rb", buffering=0) as quitter:
        assert take(quitter, 8) == letters[0][:8]
    assert [Path("other").read_bytes() for _ in letters] == letters
    expect_end(server)


run_tests(globals())
