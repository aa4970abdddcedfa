#!/usr/bin/env python3
"""Opens real stores whose files are missing, damaged, older, another store's or hard-linked."""
import os
import shutil
from pathlib import Path

from pagestore import (
    answers, expect_refused, finish, kill_after, new_stores, output, run, shell, start_serving,
)

COMMANDS = ["status db", "show db 0", "recover db"]
FIRST_LOG, LAST_LOG = "log-00000000000000000", "log-00000000004200000"
RECOVERED = "Repaired 50 pages.\nFingerprint: b06f40cb\n"

# Its checkpoint is partway through its one log file, and has no page behind.
CHECKPOINTED = "--rooms 50 --earlier 1000 --requests 40 --gap 1m --kills 1"
db = Path("db")


def killed_store(folder="db", plan="--rooms 50 --earlier 200000 --requests 0 --kills 0"):
    shutil.rmtree(folder, ignore_errors=True)
    return output(f"replay {folder} {plan} --leave-killed")


def sound_stores():
    assert killed_store() == (
        "Saved 200,000 earlier answers from 50 rooms.\n"
        "request  what                                 replayed    wait ms  backlog    log bytes\n"
    )
    assert output("status db") == "50 of 50 pages behind, and 6,000,000 bytes of log kept\n"
    assert output("recover db") == RECOVERED
    assert output("status db") == "0 of 50 pages behind, and 0 bytes of log kept\n"

    killed_store(plan="--rooms 3 --earlier 0 --requests 0 --kills 0")
    assert output("recover db") == "Repaired 0 pages.\nFingerprint: 6ef9dd7f\n"


def removed_log_files():
    for names in [[LAST_LOG], [FIRST_LOG], [FIRST_LOG, LAST_LOG]]:
        killed_store()
        for name in names:
            os.rename(db / name, name)
        expect_refused("db", "log")
        for name in names:
            os.rename(name, db / name)
        assert output("recover db") == RECOVERED


def emptied_log_file():
    killed_store()
    (db / LAST_LOG).write_bytes(b"")
    expect_refused("db", "log")

    killed_store(plan=CHECKPOINTED)
    (db / FIRST_LOG).write_bytes(b"")
    expect_refused("db", "log")


def dropped_commit():
    for command, expected in zip(COMMANDS, outputs_without_last_commit()):
        killed_store()
        log = bytearray((db / LAST_LOG).read_bytes())
        log[-1] ^= 1
        (db / LAST_LOG).write_bytes(log)
        code, stdout, stderr = run(command)
        assert (code, stdout) == (0, expected), (command, code, stdout)
        assert stderr.count("\n") == 1 and "dropped 30000 bytes" in stderr, (command, stderr)
        output(command)  # They're gone now, so there's nothing more to say.


def outputs_without_last_commit():
    killed_store(plan="--rooms 50 --earlier 199000 --requests 0 --kills 0")
    status, sheet = output("status db"), output("show db 0")
    return [status, sheet, output("recover db").replace("49 pages", "50 pages")]


def older_checkpoint():
    killed_store()
    shutil.copy(db / "checkpoint", "older")
    assert output("recover db") == RECOVERED
    sheet = output("show db 0")
    os.rename(db / "checkpoint", "right")
    os.rename("older", db / "checkpoint")
    expect_refused("db", "checkpoint")
    os.rename("right", db / "checkpoint")
    assert output("show db 0") == sheet


def another_stores_files():
    small = "--rooms 50 --earlier 100 --requests 0 --kills 0"
    for plan, keeps_log in [(small, False), (small, True), (CHECKPOINTED, True)]:
        for folder, seed in [("db", 1), ("other", 2)]:
            shutil.rmtree(folder, ignore_errors=True)
            output(f"replay {folder} {plan} --seed {seed}" + " --leave-killed" * keeps_log)
        sheet = output("show db 1")

        for name in sorted(set(os.listdir(db)) & set(os.listdir("other")), reverse=True):
            os.rename(db / name, "right")
            shutil.copy(f"other/{name}", db)
            expect_refused("db", name.split("-")[0])
            os.rename("right", db / name)
            assert output("show db 1") == sheet


def another_stores_log():
    stray = "log-00000000000000030"
    for copy, mixed in [("cp A/* B/", "B"), ("cp B/log-* A/", "A")]:
        new_stores("A", "B")
        kill_after("A", "save 0 0 0 A 0 1 0 A 0 2 0 A")
        kill_after("A", "save 1 0 0 NEW")
        output("serve B", "save 0 0 0 B\n")
        kill_after("B", "save 0 0 0 B")
        shell(copy)
        expect_refused(mixed, stray)

        os.remove(f"{mixed}/{stray}")
        assert answers(mixed, 1) == "NEW"
        assert output(f"recover {mixed}").endswith("Fingerprint: dac0b23d\n")


def linked_snapshot():
    new_stores("db")
    kill_after("db", "save 0 0 0 A")
    shell("cp -al db snap")
    expect_refused("db", "link")
    expect_refused("snap", "link")
    shell("rm -r snap")

    # A store that's open already goes on, and the snapshot stays shut.
    server = start_serving("db", "status")
    shell("cp -al db snap")
    ending = finish(server, "save 0 0 1 B\n")
    assert ending == (0, "ok\n", ""), ending
    expect_refused("snap", "link")
    shell("rm snap/pages")
    assert answers("db", 0) == "AB"


sound_stores()
removed_log_files()
emptied_log_file()
dropped_commit()
older_checkpoint()
another_stores_files()
another_stores_log()
linked_snapshot()
