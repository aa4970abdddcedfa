"""What the scripts share, for running the built program. A command is split at its spaces."""
import os
import subprocess
import time
from pathlib import Path
from subprocess import PIPE

PROGRAM = os.environ["PROGRAM"]


def start(command, stdin=PIPE):
    """Returns the running process. Its pipes carry bytes."""
    return subprocess.Popen([PROGRAM, *command.split()], stdin=stdin, stdout=PIPE, stderr=PIPE)


def ask(server, text):
    """Sends the text, and returns the next reply."""
    server.stdin.write(text.encode())
    server.stdin.flush()
    return server.stdout.readline().decode()


def finish(process, text=""):
    """Sends the rest of its input. Returns its exit status, standard output and standard error."""
    stdout, stderr = process.communicate(text.encode())
    return process.returncode, stdout.decode(), stderr.decode()


def run(command, text="", stdin=PIPE):
    return finish(start(command, stdin), text)


def output(command, text="", stdin=PIPE):
    """Returns what the command prints. It has to succeed, with nothing on standard error."""
    code, stdout, stderr = run(command, text, stdin)
    assert (code, stderr) == (0, ""), (command, code, stderr)
    return stdout


def files(folder):
    return {path.name: path.read_bytes() for path in Path(folder).iterdir()}


def expect_refused(folder, word):
    """Each command has to refuse the store with this word in its message, and change no file."""
    before = files(folder)
    for command in ["status {}", "show {} 0", "recover {}", "serve {}"]:
        code, stdout, stderr = run(command.format(folder), "get 0 0\n")
        assert (code, stdout) == (1, "") and word in stderr, (command, code, stdout, stderr)
        assert files(folder) == before


def shell(line):
    subprocess.run(line, shell=True, check=True, stdout=subprocess.DEVNULL)


def new_stores(*folders):
    """Removes the folders that the checks use, and creates these with three rooms each."""
    shell("rm -rf A B db db.old backup snap")
    for folder in folders:
        output(f"create {folder} 3")


def start_serving(folder, line):
    """Returns a `serve` that has given `ok` to this line."""
    server = start(f"serve {folder}")
    time.sleep(0.2)  # Its idle turns clear any backlog.
    assert ask(server, f"{line}\n").startswith("ok")
    return server


def kill_after(folder, line):
    with start_serving(folder, line) as server:
        server.kill()


def answers(folder, room):
    """Returns the letters of the room's first seat."""
    return output(f"serve {folder}", f"get {room} 0\n").removeprefix("ok ").rstrip(".\n")
