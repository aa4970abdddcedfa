#!/usr/bin/env python3
"""Sends SIGKILL to a replay, and then to its recovery, and checks that no answer is lost."""
import os
import subprocess
import time

PROGRAM = os.environ["PROGRAM"]
PLAN = ["--rooms", "3000", "--earlier", "30000", "--kills", "1", "--idle-turns", "1"]


def run(*arguments):
    return subprocess.run([PROGRAM, *arguments], check=True, capture_output=True, text=True).stdout


def fingerprint(output):
    return output.split("Fingerprint: ")[1]


def is_row(line):
    return line.endswith("\n") and line.split()[0].isdigit()


def kill_replay(folder, after_rows):
    """Returns how many requests were acknowledged."""
    command = [PROGRAM, "replay", folder, *PLAN, "--requests", "100000"]
    with subprocess.Popen(command, stdout=subprocess.PIPE, text=True) as replay:
        rows = 0
        for line in replay.stdout:
            rows += is_row(line)
            if rows == after_rows:
                replay.kill()
    assert replay.returncode == -9
    return rows


def kill_recovery(folder):
    """Kills it just after its first checkpoint, unless it's too quick for that."""
    path = f"{folder}/checkpoint"
    before = os.stat(path).st_mtime_ns
    with subprocess.Popen([PROGRAM, "recover", folder], stdout=subprocess.DEVNULL) as recovery:
        while recovery.poll() is None and os.stat(path).st_mtime_ns == before:
            time.sleep(0.0005)
        recovery.kill()


for after_rows in [1, 150, 700]:
    folder = f"killed-{after_rows}"
    rows = kill_replay(folder, after_rows)
    print(rows, "acknowledged:", run("status", folder), end="")
    kill_recovery(folder)
    print("after a second kill:", run("status", folder), end="")

    # The request that was under way may have been committed too.
    allowed = [
        fingerprint(run("replay", f"{folder}-{n}", *PLAN, "--requests", str(n), "--full"))
        for n in [rows, rows + 1]
    ]
    assert fingerprint(run("recover", folder)) in allowed
