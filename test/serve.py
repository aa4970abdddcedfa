#!/usr/bin/env python3
"""Drives `serve` through real pipes and files, with real kills and the longest lines."""
import os
import random
import time

from pagestore import ask, output, start


def as_file(lines):
    with open("input", "w") as file:
        file.writelines(f"{line}\n" for line in lines)
    return open("input")


def serve(folder, lines):
    return output(f"serve {folder}", stdin=as_file(lines)).splitlines()


def backlog(status):
    return int(status.split()[1].replace(",", ""))


def check_backlog():
    output("replay behind --rooms 20000 --earlier 400000 --requests 0 --kills 0 --leave-killed")

    # A file never pauses, so it gets just the turns that are owed.
    statuses = serve("behind", ["status"] * 10_001)
    assert backlog(statuses[0]) - backlog(statuses[-1]) == 100

    server = start("serve behind")
    assert ask(server, "save 7 0 0 AB\nsta") == "ok\n"
    assert backlog(ask(server, "tus\n")) > 0

    # Requests that come during the idle turns are answered between them.
    seen = set()
    while (left := backlog(ask(server, "status\n"))) > 0:
        seen.add(left)
        time.sleep(0.005)
    assert len(seen) > 2

    server.stdin.close()
    assert server.wait() == 0


def check_sweep():
    output("replay swept --rooms 2000 --earlier 100000 --requests 0 --kills 0 --leave-killed")
    before, *counts, after = serve(
        "swept", ["status", *(f"progress {room}" for room in range(2000)), "status"])
    assert (backlog(before), backlog(after)) == (2000, 2000 - 20)

    # This is how the dashboard used to count.
    rows = serve("swept", [f"get {room} {seat}" for room in range(2000) for seat in range(34)])
    letters = [str(120 - row.count(".")) for row in rows]
    assert counts == [f"ok {' '.join(letters[at:at + 34])}" for at in range(0, 68_000, 34)]


def check_rest():
    output("create quiet 1")
    server = start("serve quiet")
    assert ask(server, "save 0 0 0 A\nget") == "ok\n"
    time.sleep(2)
    server.stdin.close()
    _, status, usage = os.wait4(server.pid, 0)
    assert status == 0 and usage.ru_utime + usage.ru_stime < 0.5


def check_shared_syncs():
    """The size of the log shows each commit. The tests in src/ count the syncs themselves."""
    output("create shared 100")
    replies = serve("shared", [f"save {n % 100} 0 0 A\nstatus" for n in range(10_000)])
    assert replies[::2] == ["ok"] * 10_000 and len(set(replies[1::2])) == 200


def check_closed_pipe():
    server = start("serve quiet")
    server.stdout.close()
    server.stdin.write(b"status\n")
    server.stdin.flush()
    assert server.wait() == 1 and server.stderr.read().startswith(b"pagestore: ")


def check_kills():
    """Each save puts its own number in two rooms, so the sheets show how far the store got."""
    def letters(number):
        return "".join(chr(ord("A") + int(digit)) for digit in f"{number:06}")

    def sheets_after(count):
        rows = ["." * 6] * 200
        for n in range(count):
            rows[n % 100] = rows[100 + n % 97] = letters(n)
        return rows

    def sheets():
        return [row[3:9] for row in serve("killed", [f"get {room} 5" for room in range(200)])]

    saves = [
        f"save {n % 100} 5 0 {letters(n)} {100 + n % 97} 5 0 {letters(n)}" for n in range(60_000)
    ]
    output("create killed 200")
    answered = 0
    for wanted in [1, 150, 3000, 700, 5000]:
        server = start("serve killed", as_file(saves[answered:]))
        for count, reply in enumerate(server.stdout, 1):
            assert reply == b"ok\n"
            answered += 1
            if count == wanted:
                server.kill()
        server.wait()

        stored = sheets()
        latest = max(stored)
        count = 1 + int("".join(str(ord(letter) - ord("A")) for letter in latest))
        assert count >= answered and stored == sheets_after(count)

    assert serve("killed", saves[answered:]) == ["ok"] * (len(saves) - answered)
    assert sheets() == sheets_after(len(saves))


def check_longest_lines():
    rng = random.Random(1)
    output("create wide 6000")
    lines = []
    for letter in "ABCDEFGHIJ":
        groups = [f"{room} 0 0 {letter}" for room in rng.sample(range(6000), 6000)]
        lines.append(f"save {' '.join(groups)}".ljust(65_536) + "\r")
    lines += [lines[0][:-1] + " ", "x" * 50_000_000, "get 5999 0"]
    assert serve("wide", lines) == ["ok"] * 10 + ["error bad request"] * 2 + ["ok J" + "." * 119]


check_backlog()
check_sweep()
check_rest()
check_shared_syncs()
check_closed_pipe()
check_kills()
check_longest_lines()
