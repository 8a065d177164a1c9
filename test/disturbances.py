#!/usr/bin/env python3
"""Changes things around the built program, $PROGRAM, while it serves."""
import os
import pty
import subprocess
import tempfile
import time
from pathlib import Path

from harness import *

CTRL_S, CTRL_Q = b"\x13", b"\x11"
FEBRUARY = '{"id_column":"id","marks":{"104":"handed_over"},"history":[{"id":"104"}]}'


def shell(command):
    subprocess.run(command, shell=True, check=True)


def test_switching_to_another_mailing_leaves_its_progress_alone():
    for set_up, path, switch in [
        ("ln -s jan current", "current/progress", "ln -sfn feb current"),
        ("mv jan current", "current/progress", "mv current jan; mv feb current"),
        ("ln -s jan/progress link", "link", "ln -sfn feb/progress link"),
    ]:
        os.chdir(tempfile.mkdtemp(dir="."))
        letters = write_mailing(3)
        shell(f"mkdir jan feb; {set_up}")
        write("feb/progress", FEBRUARY)
        server = start("--progress", path)
        assert read_letter() == letters[0]

        shell(switch)
        reading = read_letter()
        assert Path(path).read_text() == FEBRUARY
        assert reading == b""
        expect_end(server, 1)
        assert path in log()
        assert run("history", "table", "--progress", "jan/progress").stdout == "1: m0\n"


def test_a_reprint_is_kept_after_the_lock_file_is_removed():
    letters = write_mailing(3)
    server = start()
    assert read_letter() == letters[0]
    os.remove("table.progress.lock")
    assert run("reprint", "table", "m0").stdout == "1 put back in line\n"

    reading = read_letter()
    assert "to reprint: m0" in run("status", "template", "table").stdout
    assert reading == b""
    expect_end(server, 1)
    assert "table.progress" in log()

    # Between runs, it does no harm.
    os.remove("table.progress.lock")
    server = start()
    assert [read_letter() for _ in letters] == letters
    expect_end(server)


def test_a_second_servers_entries_are_kept_after_the_lock_file_is_removed():
    letters = write_mailing(3)
    first = start()
    assert read_letter() == letters[0]
    os.remove("table.progress.lock")
    second = start(pipe="other")
    assert [Path("other").read_bytes() for _ in range(2)] == letters[1:]
    assert second.wait(30) == 0

    assert read_letter() == b""
    expect_end(first, 1)
    assert history() == ["1: m0", "2: m1", "3: m2"]


def test_switching_the_pipes_folder_leaves_the_other_server_alone():
    letters = write_mailing(2)
    shell("mkdir jan feb; ln -s jan current")
    january = start(pipe="current/letters")
    february = start("--progress", "feb/progress", pipe="feb/letters")
    with open("current/letters", "rb", buffering=0) as reader:
        assert take(reader, 3) == letters[0][:3]
        shell("ln -sfn feb current")
        assert january.wait(30) == 1 and "current/letters" in log()
    assert history() == []
    assert [Path("feb/letters").read_bytes() for _ in letters] == letters
    assert february.wait(30) == 0


def start_reader(command):
    reader = subprocess.Popen(command, shell=True, stdout=subprocess.PIPE)
    servers.append(reader)
    return reader


def test_pausing_the_terminal_splits_no_letter():
    letters = write_mailing(3)
    keyboard, terminal = pty.openpty()
    server = start("--time-limit", "2", stdout=terminal, stderr=terminal)
    os.write(keyboard, CTRL_S)
    time.sleep(0.2)
    assert read_letter() == letters[0]

    start_reader(f"exec < {PIPE}; head -c 8; exec sleep 60")
    time.sleep(1)
    cat = start_reader(f"exec cat {PIPE}")
    time.sleep(0.2)
    os.write(keyboard, CTRL_Q)
    assert cat.communicate(timeout=30)[0] == letters[1]
    assert read_letter() == letters[2]
    expect_end(server)


run_tests(globals())
