#!/usr/bin/env python3
"""Sends SIGKILL to a replay, and then to its recovery, and checks that no answer is lost."""
import os
import time

from pagestore import output, run, start

PLAN = "--rooms 3000 --earlier 30000 --kills 1 --idle-turns 1"


def output_after_kill(command):
    """The kill may have cut a write off, so the command may warn of dropped bytes."""
    code, stdout, stderr = run(command)
    assert code == 0, (command, code, stderr)
    return stdout


def fingerprint(printed):
    return printed.split("Fingerprint: ")[1]


def is_row(line):
    return line.endswith(b"\n") and line.split()[0].isdigit()


def kill_replay(folder, after_rows):
    """Returns how many requests were acknowledged."""
    with start(f"replay {folder} {PLAN} --requests 100000") as replay:
        rows = 0
        for line in replay.stdout:
            rows += is_row(line)
            if rows == after_rows:
                replay.kill()
    assert replay.returncode == -9
    return rows


def kill_recovery(folder):
    """Kills it just after its first checkpoint, unless it's too quick for that."""
    path = f"{folder}/checkpoint"
    before = os.stat(path).st_mtime_ns
    with start(f"recover {folder}") as recovery:
        while recovery.poll() is None and os.stat(path).st_mtime_ns == before:
            time.sleep(0.0005)
        recovery.kill()


for after_rows in [1, 150, 700]:
    folder = f"killed-{after_rows}"
    rows = kill_replay(folder, after_rows)
    print(rows, "acknowledged:", output_after_kill(f"status {folder}"), end="")
    kill_recovery(folder)
    print("after a second kill:", output_after_kill(f"status {folder}"), end="")

    # The request that was under way may have been committed too.
    allowed = [
        fingerprint(output(f"replay {folder}-{n} {PLAN} --requests {n} --full"))
        for n in [rows, rows + 1]
    ]
    assert fingerprint(output_after_kill(f"recover {folder}")) in allowed
