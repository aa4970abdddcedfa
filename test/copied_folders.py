#!/usr/bin/env python3
"""Copies, moves and links real stores, as a person might, and checks that no save is lost."""
import os
import signal
import subprocess
import time
from pathlib import Path
from subprocess import PIPE

PROGRAM = os.environ["PROGRAM"]


def shell(line):
    subprocess.run(line, shell=True, check=True, stdout=subprocess.DEVNULL)


def run(command, lines=""):
    done = subprocess.run([PROGRAM, *command.split()], input=lines, capture_output=True, text=True)
    return done.returncode, done.stdout, done.stderr


def output(command, lines=""):
    code, stdout, stderr = run(command, lines)
    assert (code, stderr) == (0, ""), (command, code, stderr)
    return stdout


def new_stores(*folders):
    shell("rm -rf A B db db.old backup snap")
    for folder in folders:
        output(f"create {folder} 3")


def start(folder, line):
    """Returns a `serve` that has given `ok` to this line."""
    command = [PROGRAM, "serve", folder]
    server = subprocess.Popen(command, stdin=PIPE, stdout=PIPE, stderr=PIPE, text=True)
    time.sleep(0.2)  # Its idle turns clear any backlog.
    print(line, file=server.stdin, flush=True)
    assert server.stdout.readline().startswith("ok")
    return server


def kill_after(folder, line):
    with start(folder, line) as server:
        server.kill()


def answers(folder, room):
    return output(f"serve {folder}", f"get {room} 0\n").removeprefix("ok ").rstrip(".\n")


def files(folder):
    return {path.name: path.read_bytes() for path in Path(folder).iterdir()}


def expect_refused(folder, word):
    before = files(folder)
    for command in ["status {}", "show {} 0", "recover {}", "serve {}"]:
        code, stdout, stderr = run(command.format(folder), "get 0 0\n")
        assert (code, stdout) == (1, "") and word in stderr, (command, code, stdout, stderr)
        assert files(folder) == before


def expect_to_stop(server, lines, folder):
    """It has to say why, give no reply, and leave this folder as it is."""
    before = files(folder)
    stdout, stderr = server.communicate(lines)
    assert (server.returncode, stdout) == (1, ""), (lines, server.returncode, stdout)
    assert stderr.startswith("pagestore: ") and files(folder) == before


def another_stores_log():
    stray = "log-00000000000000030"
    for copy, mixed in [("cp A/* B/", "B"), ("cp B/log-* A/", "A")]:
        new_stores("A", "B")
        kill_after("A", "save 0 0 0 A 0 1 0 A 0 2 0 A")
        kill_after("A", "save 1 0 0 NEW")
        output("serve B", "save 0 0 0 B\n")
        kill_after("B", "save 0 0 0 B")
        shell(copy)
        expect_refused(mixed, stray)

        os.remove(f"{mixed}/{stray}")
        assert answers(mixed, 1) == "NEW"
        assert output(f"recover {mixed}").endswith("Fingerprint: dac0b23d\n")


def replaced_folder():
    for replace in [f"'{PROGRAM}' create db 3", "mv backup db"]:
        for first, rest in [("status", "save 0 0 0 OLD\n"), ("save 1 0 0 A", "")]:
            new_stores("db")
            shell("cp -a db backup")
            server = start("db", first)
            shell(f"mv db db.old && {replace}")
            expect_to_stop(server, rest, "db")
            assert answers("db.old", 1) == ("" if first == "status" else "A")
            assert output("recover db") == "Repaired 0 pages.\nFingerprint: 6ef9dd7f\n"


def replaced_while_created():
    """Pauses `create` as it writes its pages, and tries again if it was too quick for that."""
    new_stores("B")
    before = files("B")
    for _ in range(20):
        shell("rm -rf db && mkdir db")
        command = [PROGRAM, "create", "db", "10000"]
        with subprocess.Popen(command, stdout=PIPE, stderr=PIPE) as creator:
            while creator.poll() is None and not os.listdir("db"):
                time.sleep(0.001)
            creator.send_signal(signal.SIGSTOP)
            time.sleep(0.1)
            is_in_time = "pages" not in os.listdir("db")
            if is_in_time:
                shell("mv db db.old && mv B db")
            creator.send_signal(signal.SIGCONT)
            stdout, _ = creator.communicate()

        if is_in_time:
            assert (creator.returncode, stdout) == (1, b"") and files("db") == before
            return

    raise AssertionError("the pages were always written too soon")


def overwritten_pages():
    for rest in ["get 0 0\n", "get 2 0\n", "progress 0\n", "save 0 0 1 C\n", ""]:
        for transfer in ["cp", "mv"]:
            new_stores("A", "B")
            output("serve A", "save 0 0 0 A\n")
            output("serve B", "save 0 0 0 B\n")
            server = start("A", "save 1 0 0 NEW")
            shell(f"cp A/pages right && {transfer} B/pages A/pages")
            expect_to_stop(server, rest, "A")

            shell("cp right A/pages")
            assert (answers("A", 0), answers("A", 1)) == ("A", "NEW")


def linked_snapshot():
    new_stores("db")
    kill_after("db", "save 0 0 0 A")
    shell("cp -al db snap")
    expect_refused("db", "link")
    expect_refused("snap", "link")
    shell("rm -r snap")

    # A store that's open already goes on, and the snapshot stays shut.
    server = start("db", "status")
    shell("cp -al db snap")
    assert server.communicate("save 0 0 1 B\n") == ("ok\n", "") and server.returncode == 0
    expect_refused("snap", "link")
    shell("rm snap/pages")
    assert answers("db", 0) == "AB"


def dotted_paths():
    for ending in ["/.", "/./.", "//.", "/./"]:
        new_stores()
        output(f"create db{ending} 3")
        output(f"replay {os.getcwd()}/A{ending} --rooms 3 --earlier 3")
        assert output(f"serve db{ending}", "save 0 0 0 A\n") == "ok\n"
        for command in ["status {}", "show {} 0", "recover {}"]:
            assert output(command.format(f"db{ending}")) == output(command.format("db"))


another_stores_log()
replaced_folder()
replaced_while_created()
overwritten_pages()
linked_snapshot()
dotted_paths()
