"""What the scripts share. The built program is $PROGRAM."""
import json
import os
import signal
import stat
import subprocess
import sys
import tempfile
import time

PROGRAM = os.environ["PROGRAM"]
PIPE = "letters"
STOP_SIGNALS = [signal.SIGINT, signal.SIGTERM, signal.SIGHUP]
TOP = os.getcwd()
processes = []


def enter_new_folder():
    os.chdir(tempfile.mkdtemp(dir=TOP))


def in_new_folders(cases):
    """Gives each case an empty folder of its own to run in."""
    for case in cases:
        enter_new_folder()
        yield case


def spawn(command, **options):
    """Starts a server, a reader or a writer, which is killed when the test ends."""
    process = subprocess.Popen(command, **options)
    processes.append(process)
    return process


def write(path, text):
    with open(path, "w") as file:
        file.write(text)


def write_mailing(count, repeats=1):
    """Returns the letters. Every line names its recipient, so a scrap can be recognized."""
    write("template", "To {{id}}:\n" + "renew, {{id}}\n" * repeats)
    write("table", "id\n" + "".join(f"m{n}\n" for n in range(count)))
    return [(f"To m{n}:\n" + f"renew, m{n}\n" * repeats).encode() for n in range(count)]


def run(*arguments):
    return subprocess.run([PROGRAM, *arguments], capture_output=True, text=True, timeout=60)


def wait_until(condition):
    deadline = time.monotonic() + 30
    while not condition():
        assert time.monotonic() < deadline, "waited too long"
        time.sleep(0.002)


def start(*options, launcher=(), pipe=PIPE, stdout=None, stderr=None):
    command = [*launcher, PROGRAM, "serve", "template", "table", pipe, *options]
    with open("report", "w") as out, open("log", "a") as log:
        server = spawn(command, stdout=stdout or out, stderr=stderr or log)
    wait_until(lambda: os.path.exists(pipe) or server.poll() is not None)
    return server


def report():
    """What the latest server has printed so far."""
    with open("report") as file:
        return file.read()


def log():
    with open("log") as file:
        return file.read()


def marks():
    with open("table.progress") as file:
        return json.load(file)["marks"]


def history():
    ended = run("history", "table")
    assert ended.returncode == 0, ended.stderr
    return ended.stdout.splitlines()


def connect():
    return open(PIPE, "rb", buffering=0)


def connect_at_once():
    """Opens the pipe even if it has no writer."""
    return open(os.open(PIPE, os.O_RDONLY | os.O_NONBLOCK), "rb", buffering=0)


def make_pipe():
    os.mkfifo(PIPE)
    os.chmod(PIPE, 0o640)


def is_taken_over():
    """Whether the pipe from make_pipe has been made private."""
    return stat.S_IMODE(os.stat(PIPE).st_mode) == 0o600


def take(reader, count):
    """Reads that many bytes and no more, unless the file ends first."""
    received = b""
    while len(received) < count and (piece := reader.read(count - len(received))):
        received += piece
    return received


def read_letter():
    with connect() as reader:
        return reader.read()


def connect_and_wait():
    """Returns once this reader has a pipe to itself."""
    reader = connect()
    wait_until(lambda: os.stat(PIPE).st_ino != os.fstat(reader.fileno()).st_ino)
    return reader


def expect_end(server, exit_code=0):
    assert server.wait(30) == exit_code, server.returncode
    assert not os.path.lexists(PIPE) and not os.path.exists(PIPE + ".pipes")


def give_up(*_):
    raise TimeoutError("a reader is stuck")


def run_tests(names):
    """Runs each test in a new folder, or just those with the script's argument in their names."""
    # A signal that this script ignores, as in the background, would be ignored by a server too.
    for stop in STOP_SIGNALS:
        if signal.getsignal(stop) == signal.SIG_IGN:
            signal.signal(stop, lambda *_: None)

    signal.signal(signal.SIGALRM, give_up)
    for name, test in list(names.items()):
        if name.startswith("test_") and all(word in name for word in sys.argv[1:]):
            enter_new_folder()
            began = time.monotonic()
            signal.alarm(180)
            try:
                test()
            finally:
                for process in processes:
                    process.kill()
                    process.wait()
            print(f"{name}: {time.monotonic() - began:.1f} s", flush=True)
