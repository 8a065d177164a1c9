#!/usr/bin/env python3
"""Gives the built program, $PROGRAM, paths that lead nowhere, and sees what it leaves on disk."""
import itertools
import os
import shlex
import subprocess
import tempfile
from pathlib import Path

PROGRAM = os.environ["PROGRAM"]
TOP = os.getcwd()

# A mailing that hasn't begun, one with a letter still in line, and one with none.
MARKS = [None, '{"1":"uncertain"}', '{"1":"uncertain","2":"handed_over"}']
NOT_FOLDERS = ["no", "no/such", "folder/no", "no/../folder", "template", "dangling"]
NOT_FILES = ["typo", "no/such", "template/no", "dangling"]
wrong = []


def set_up(marks):
    os.chdir(tempfile.mkdtemp(dir=TOP))
    Path("template").write_text("Dear {{name}}")
    Path("table").write_text("id,name\n1,Ann\n2,Bo\n")
    if marks:
        Path("table.progress").write_text(f'{{"id_column":"id","marks":{marks}}}')
    os.mkdir("folder")
    os.symlink("folder", "linked")
    os.symlink("gone", "dangling")


def on_disk():
    return {str(path): path.is_file() and path.read_bytes() for path in Path().rglob("*")}


def run(command):
    """Returns the exit code, the output and the errors. A server that's waiting is killed."""
    try:
        ended = subprocess.run([PROGRAM, *shlex.split(command)], capture_output=True, timeout=30)
    except subprocess.TimeoutExpired:
        return None, b"", b""
    return ended.returncode, ended.stdout, ended.stderr


def expect_refusal(marks, command, named):
    set_up(marks)
    before = on_disk()
    code, output, errors = run(command)
    changed = sorted({name for name, _ in before.items() ^ on_disk().items()})
    if (code, output, changed) != (2, b"", []) or named.encode() not in errors:
        wrong.append(f"{command}, with {marks=}: {code=} {output=} {errors=} {changed=}")


def test_a_pipe_with_no_folder_is_refused_and_changes_nothing():
    for marks, folder, name in itertools.product(MARKS, NOT_FOLDERS, ["letters", ""]):
        expect_refusal(marks, f"serve template table {folder}/{name}", named=folder)


def test_a_pipe_can_be_in_any_folder_that_exists():
    for folder in [".", "folder", "folder/", "folder/.", "folder/..", "linked", shlex.quote(TOP)]:
        set_up(MARKS[-1])
        code, _, errors = run(f"serve template table {folder}/letters")
        assert code == 3, (folder, code, errors)


def test_an_input_that_cannot_be_read_is_refused_and_changes_nothing():
    commands = ["serve {} {} letters", "serve {} {} letters --progress table.progress"]
    for marks, command, typo in itertools.product(MARKS, commands, [*NOT_FILES, "folder"]):
        expect_refusal(marks, command.format("template", typo), named=typo)
        expect_refusal(marks, command.format(typo, "table"), named=typo)


def test_a_command_that_needs_a_progress_file_is_refused_without_one_and_changes_nothing():
    for command in ["confirm {} 1", "resend {} 1", "history {}", "reprint {} 1", "cancel {}"]:
        expect_refusal(None, command.format("table"), named="table.progress")
        for marks, typo in itertools.product(MARKS, NOT_FILES):
            expect_refusal(marks, command.format(typo), named=f"{typo}.progress")
            expect_refusal(marks, command.format(f"table --progress {typo}"), named=typo)


def test_a_wrong_time_limit_is_refused_and_changes_nothing():
    for marks, seconds in itertools.product(MARKS, ["0", "86401", "1.5", "-1", "''", "' 1'", ""]):
        expect_refusal(marks, f"serve template table letters --time-limit {seconds}", "--time-limit")


def test_id_is_refused_wherever_it_stands_by_each_command_that_reads_no_table():
    commands = ["confirm table 1", "resend table 1", "history table", "reprint table 2"]
    commands += ["reprint table --from=1", "cancel table"]
    # Here it has taken the place of the letter's id.
    commands += ["confirm table", "resend table", "reprint table"]
    for command, option in itertools.product(commands, ["--id 1", "--id id", "--id ''", "--id=-x"]):
        words = command.split()
        for at in range(len(words) + 1):
            line = " ".join([*words[:at], option, *words[at:]])
            expect_refusal(MARKS[-1], line, named="--id names a column and not a letter")


def test_a_look_with_no_progress_file_changes_nothing():
    looks = ["status template table", "show template table 1"]
    for look, typo in itertools.product(looks, NOT_FILES):
        set_up(None)
        before = on_disk()
        run(f"{look} --progress {typo}")
        if on_disk() != before:
            wrong.append(f"{look} --progress {typo}: left {on_disk().keys() - before.keys()}")


for name, test in list(globals().items()):
    if name.startswith("test_"):
        test()
assert not wrong, f"{len(wrong)} went wrong:\n" + "\n".join(wrong)
