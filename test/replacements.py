#!/usr/bin/env python3
"""Replaces a running command's folder or pages, and checks that it stops and loses no save."""
import os
import signal
import time

from pagestore import (
    PROGRAM, answers, files, finish, new_stores, output, shell, start, start_serving,
)


def expect_to_stop(server, lines, folder):
    """It has to say why, give no reply, and leave this folder as it is."""
    before = files(folder)
    code, stdout, stderr = finish(server, lines)
    assert (code, stdout) == (1, ""), (lines, code, stdout)
    assert stderr.startswith("pagestore: ") and files(folder) == before


def replaced_folder():
    for replace in [f"'{PROGRAM}' create db 3", "mv backup db"]:
        for first, rest in [("status", "save 0 0 0 OLD\n"), ("save 1 0 0 A", "")]:
            new_stores("db")
            shell("cp -a db backup")
            server = start_serving("db", first)
            shell(f"mv db db.old && {replace}")
            expect_to_stop(server, rest, "db")
            assert answers("db.old", 1) == ("" if first == "status" else "A")
            assert output("recover db") == "Repaired 0 pages.\nFingerprint: 6ef9dd7f\n"


def replaced_while_created():
    """Pauses `create` as it writes its pages, and tries again if it was too quick for that."""
    new_stores("B")
    before = files("B")
    for _ in range(20):
        shell("rm -rf db && mkdir db")
        with start("create db 10000") as creator:
            while creator.poll() is None and not os.listdir("db"):
                time.sleep(0.001)
            creator.send_signal(signal.SIGSTOP)
            time.sleep(0.1)
            is_in_time = "pages" not in os.listdir("db")
            if is_in_time:
                shell("mv db db.old && mv B db")
            creator.send_signal(signal.SIGCONT)
            code, stdout, _ = finish(creator)

        if is_in_time:
            assert (code, stdout) == (1, "") and files("db") == before
            return

    raise AssertionError("the pages were always written too soon")


def overwritten_pages():
    for rest in ["get 0 0\n", "get 2 0\n", "progress 0\n", "save 0 0 1 C\n", ""]:
        for transfer in ["cp", "mv"]:
            new_stores("A", "B")
            output("serve A", "save 0 0 0 A\n")
            output("serve B", "save 0 0 0 B\n")
            server = start_serving("A", "save 1 0 0 NEW")
            shell(f"cp A/pages right && {transfer} B/pages A/pages")
            expect_to_stop(server, rest, "A")

            shell("cp right A/pages")
            assert (answers("A", 0), answers("A", 1)) == ("A", "NEW")


replaced_folder()
replaced_while_created()
overwritten_pages()
