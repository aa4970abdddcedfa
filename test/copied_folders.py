#!/usr/bin/env python3
"""Copies, moves and links real stores, as a person might, and checks that no save is lost."""
import os
import signal
import subprocess
import time

from pagestore import PROGRAM, ask, expect_refused, files, finish, output, start


def shell(line):
    subprocess.run(line, shell=True, check=True, stdout=subprocess.DEVNULL)


def new_stores(*folders):
    shell("rm -rf A B db db.old backup snap")
    for folder in folders:
        output(f"create {folder} 3")


def start_serving(folder, line):
    """Returns a `serve` that has given `ok` to this line."""
    server = start(f"serve {folder}")
    time.sleep(0.2)  # Its idle turns clear any backlog.
    assert ask(server, f"{line}\n").startswith("ok")
    return server


def kill_after(folder, line):
    with start_serving(folder, line) as server:
        server.kill()


def answers(folder, room):
    return output(f"serve {folder}", f"get {room} 0\n").removeprefix("ok ").rstrip(".\n")


def expect_to_stop(server, lines, folder):
    """It has to say why, give no reply, and leave this folder as it is."""
    before = files(folder)
    code, stdout, stderr = finish(server, lines)
    assert (code, stdout) == (1, ""), (lines, code, stdout)
    assert stderr.startswith("pagestore: ") and files(folder) == before


def another_stores_log():
    stray = "log-00000000000000030"
    for copy, mixed in [("cp A/* B/", "B"), ("cp B/log-* A/", "A")]:
        new_stores("A", "B")
        kill_after("A", "save 0 0 0 A 0 1 0 A 0 2 0 A")
        kill_after("A", "save 1 0 0 NEW")
        output("serve B", "save 0 0 0 B\n")
        kill_after("B", "save 0 0 0 B")
        shell(copy)
        expect_refused(mixed, stray)

        os.remove(f"{mixed}/{stray}")
        assert answers(mixed, 1) == "NEW"
        assert output(f"recover {mixed}").endswith("Fingerprint: dac0b23d\n")


def replaced_folder():
    for replace in [f"'{PROGRAM}' create db 3", "mv backup db"]:
        for first, rest in [("status", "save 0 0 0 OLD\n"), ("save 1 0 0 A", "")]:
            new_stores("db")
            shell("cp -a db backup")
            server = start_serving("db", first)
            shell(f"mv db db.old && {replace}")
            expect_to_stop(server, rest, "db")
            assert answers("db.old", 1) == ("" if first == "status" else "A")
            assert output("recover db") == "Repaired 0 pages.\nFingerprint: 6ef9dd7f\n"


def replaced_while_created():
    """Pauses `create` as it writes its pages, and tries again if it was too quick for that."""
    new_stores("B")
    before = files("B")
    for _ in range(20):
        shell("rm -rf db && mkdir db")
        with start("create db 10000") as creator:
            while creator.poll() is None and not os.listdir("db"):
                time.sleep(0.001)
            creator.send_signal(signal.SIGSTOP)
            time.sleep(0.1)
            is_in_time = "pages" not in os.listdir("db")
            if is_in_time:
                shell("mv db db.old && mv B db")
            creator.send_signal(signal.SIGCONT)
            code, stdout, _ = finish(creator)

        if is_in_time:
            assert (code, stdout) == (1, "") and files("db") == before
            return

    raise AssertionError("the pages were always written too soon")


def overwritten_pages():
    for rest in ["get 0 0\n", "get 2 0\n", "progress 0\n", "save 0 0 1 C\n", ""]:
        for transfer in ["cp", "mv"]:
            new_stores("A", "B")
            output("serve A", "save 0 0 0 A\n")
            output("serve B", "save 0 0 0 B\n")
            server = start_serving("A", "save 1 0 0 NEW")
            shell(f"cp A/pages right && {transfer} B/pages A/pages")
            expect_to_stop(server, rest, "A")

            shell("cp right A/pages")
            assert (answers("A", 0), answers("A", 1)) == ("A", "NEW")


def linked_snapshot():
    new_stores("db")
    kill_after("db", "save 0 0 0 A")
    shell("cp -al db snap")
    expect_refused("db", "link")
    expect_refused("snap", "link")
    shell("rm -r snap")

    # A store that's open already goes on, and the snapshot stays shut.
    server = start_serving("db", "status")
    shell("cp -al db snap")
    ending = finish(server, "save 0 0 1 B\n")
    assert ending == (0, "ok\n", ""), ending
    expect_refused("snap", "link")
    shell("rm snap/pages")
    assert answers("db", 0) == "AB"


def dotted_paths():
    for ending in ["/.", "/./.", "//.", "/./"]:
        new_stores()
        output(f"create db{ending} 3")
        output(f"replay {os.getcwd()}/A{ending} --rooms 3 --earlier 3")
        assert output(f"serve db{ending}", "save 0 0 0 A\n") == "ok\n"
        for command in ["status {}", "show {} 0", "recover {}"]:
            assert output(command.format(f"db{ending}")) == output(command.format("db"))


another_stores_log()
replaced_folder()
replaced_while_created()
overwritten_pages()
linked_snapshot()
dotted_paths()
