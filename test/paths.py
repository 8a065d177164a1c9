#!/usr/bin/env python3
"""Gives the built program, $PROGRAM, paths that lead nowhere, and sees what it leaves on disk."""
import itertools
import os
import shlex
from pathlib import Path

from harness import *

# A mailing that hasn't begun, one with a letter still in line, and one with none.
MARKS = [None, '{"1":"uncertain"}', '{"1":"uncertain","2":"handed_over"}']
NOT_FOLDERS = ["no", "no/such", "folder/no", "no/../folder", "template", "dangling"]
NOT_FILES = ["typo", "no/such", "template/no", "dangling"]


def set_up(saved):
    enter_new_folder()
    Path("template").write_text("Dear {{name}}")
    Path("table").write_text("id,name\n1,Ann\n2,Bo\n")
    if saved:
        Path("table.progress").write_text(f'{{"id_column":"id","marks":{saved}}}')
    os.mkdir("folder")
    os.symlink("folder", "linked")
    os.symlink("gone", "dangling")


def on_disk():
    return {str(path): path.is_file() and path.read_bytes() for path in Path().rglob("*")}


def expect_refusal(saved, command, named):
    set_up(saved)
    before = on_disk()
    ended = run(*shlex.split(command))
    changed = sorted({name for name, _ in before.items() ^ on_disk().items()})
    assert (ended.returncode, ended.stdout, changed) == (2, "", []), (saved, ended, changed)
    assert named in ended.stderr, (saved, ended)


def test_a_pipe_with_no_folder_is_refused_and_changes_nothing():
    for saved, folder, name in itertools.product(MARKS, NOT_FOLDERS, ["letters", ""]):
        expect_refusal(saved, f"serve template table {folder}/{name}", named=folder)


def test_a_pipe_can_be_in_any_folder_that_exists():
    for folder in [".", "folder", "folder/", "folder/.", "folder/..", "linked", TOP]:
        set_up(MARKS[-1])
        ended = run("serve", "template", "table", f"{folder}/letters")
        assert ended.returncode == 3, ended


def test_an_input_that_cannot_be_read_is_refused_and_changes_nothing():
    commands = ["serve {} {} letters", "serve {} {} letters --progress table.progress"]
    for saved, command, typo in itertools.product(MARKS, commands, [*NOT_FILES, "folder"]):
        expect_refusal(saved, command.format("template", typo), named=typo)
        expect_refusal(saved, command.format(typo, "table"), named=typo)


def test_a_command_that_needs_a_progress_file_is_refused_without_one_and_changes_nothing():
    for command in ["confirm {} 1", "resend {} 1", "history {}", "reprint {} 1", "cancel {}"]:
        expect_refusal(None, command.format("table"), named="table.progress")
        for saved, typo in itertools.product(MARKS, NOT_FILES):
            expect_refusal(saved, command.format(typo), named=f"{typo}.progress")
            expect_refusal(saved, command.format(f"table --progress {typo}"), named=typo)


def test_a_wrong_time_limit_is_refused_and_changes_nothing():
    for saved, seconds in itertools.product(MARKS, ["0", "86401", "1.5", "-1", "''", "' 1'", ""]):
        expect_refusal(saved, f"serve template table letters --time-limit {seconds}", "--time-limit")


def test_id_is_refused_wherever_it_stands_by_each_command_that_reads_no_table():
    commands = ["confirm table 1", "resend table 1", "history table", "reprint table 2"]
    commands += ["reprint table --from=1", "cancel table"]
    # Here it has taken the place of the letter's id.
    commands += ["confirm table", "resend table", "reprint table"]
    for command, option in itertools.product(commands, ["--id 1", "--id id", "--id ''", "--id=-x"]):
        words = command.split()
        for at in range(len(words) + 1):
            line = " ".join([*words[:at], option, *words[at:]])
            expect_refusal(MARKS[-1], line, named="--id names a column and not a letter")


def test_a_look_with_no_progress_file_changes_nothing():
    looks = ["status template table", "show template table 1"]
    for look, typo in itertools.product(looks, NOT_FILES):
        set_up(None)
        before = on_disk()
        ended = run(*look.split(), "--progress", typo)
        assert on_disk() == before, ended


run_tests(globals())
