# Reviews

## 2027-01-07, at e435deb

I found two bugs. Both need a store's files to be replaced while `serve` is running.

### Bugs

**1. Replacing the folder under a running `serve` loses acknowledged saves, and ruins the store
that's put there.** An operator moves yesterday's store aside and makes today's, while the old
`serve` is still up:

    pagestore create db 3
    (sleep 1; mv db db.old; pagestore create db 3 >&2
     echo 'save 1 0 0 NEW' | pagestore serve db >&2
     echo 'save 0 0 0 OLD') | pagestore serve db
    pagestore show db.old 0
    pagestore show db 1

- Right: a save that got `ok` can be read back (rules 2 and 9 in NOTES.md), and the old `serve`
  leaves the new store alone. It could stop with 1, as it does if the folder is only moved.
- Seen: both saves get `ok`, and both runs exit with 0 and no warning. `db.old` shows room 0 blank,
  with no warning. `db` is refused, even by `recover`: "the pages and the checkpoint aren't marked
  as the same store's". Neither folder has a log left, so no command gets either save back.
- Moving a backup of the same store into place does similar harm. The next save gets `ok` and
  `serve` exits with 0, but that room is then unavailable in `db`, and lacks the save in `db.old`.

**2. A running `serve` gives out another store's answers if its `pages` is copied over.**

    for s in A B; do pagestore create $s 3; echo "save 0 0 0 $s" | pagestore serve $s; done
    (sleep 1; cp B/pages A/pages; echo 'get 0 0') | pagestore serve A

- Right: `ok A...`, `error room 0 unavailable`, or exit 1. By rule 6, another store's file never
  makes a command show a wrong sheet, and this is neither of README.md's two exceptions.
- Seen: `ok B...`, and exit 0 with no warning. `progress` counts the other store's letters too. A
  `save` to that room gets `ok`, and once the right `pages` is put back, the room is damaged.

### For the owner to decide

I saw each of these. They look deliberate, but could hurt a user.

- **A `progress` can stop the store.** Send `save 0 0 0 A`, `progress 0` and `save 1 0 0 B`, one at
  a time, and have the disk fail the `progress`'s read. `serve` exits with 1, and the last save gets
  no reply. Without the `progress` it gets `ok`, against the ticket's second rule. No acknowledged
  answer is lost. This is the open question in NOTES.md.
- **After a kill, sweeping by `progress` is slower than by `get`.** On a store from `replay db
  --earlier 5000000 --requests 0 --kills 0 --leave-killed`, 100 sweeps with no pause took 99 s,
  against 13 s with 34 `get`s a room. Early sweeps took about 2 s each, and a save that's sent after
  one waits for it. Repairing every page takes 2 s, so this needs input that never pauses.
- **A damaged end of the log can lose many commits, though README.md speaks of one.** After 100
  saves, each acknowledged in turn, and a kill, I cut the log to 310 bytes. That lost 90 saves, and
  the only sign was "dropped 10 bytes". Zeroing its last sector lost 15, with "dropped 450 bytes".
  Cutting it to 300 bytes, between two commits, lost 90 with no word, as README.md warns.
- **Damage to `pages` while it's served makes a room unavailable for good, if nothing reads it
  before the next checkpoint.** After `save 0 0 0 A`, I cut `pages` to its label, or copied an older
  one over it. `serve` exited with 0 and released the log. After a kill instead, the answer is back.
- **A damaged room can't be reset, and if it's behind, the log never shrinks.** After 300,000 saves
  to another room, all 9 MB were kept, and `recover` exited with 1.
- **`pages` from a used copy of the same store gives that copy's answers,** as README.md warns.
- **Rule 8, one sync a commit, holds only for the log.** Of single saves sent one at a time, the
  1,025th also waited for a sync of `pages`. One save to 2,000 rooms took three syncs.

### What else I tried, and found sound

- About 6,500 runs of `serve` against a separate model, with 1.1 million `save`, `get` and
  `progress` requests, split and timed at random. Four runs in five ended with a SIGKILL.
- About 17,000 of those stores with one file removed, or replaced by an older copy, between runs.
- 39 runs with a failed read, write, sync, rename or removal.
- `pages` or the log replaced by a rename while in use: `serve` stops, and keeps all that got `ok`.
- Lines at and just over the limit, huge and zero-padded numbers, signs, tabs, CRs, NULs and bytes
  that aren't UTF-8. 500 `progress` requests changed no file.
- Closed standard streams, a full output, SIGTERM, SIGINT and SIGHUP, `serve` piped into itself, a
  store inside a store, and a second opener through a link. A file linked out of its folder is
  refused.
- The replay's options at their edges. On a killed store of 100,000 rooms and 5 million answers, a
  sweep took 6 s, and didn't change the fingerprint.

I didn't try power cuts, which only the project's simulated tests cover.

## 2027-01-07, at 91c0604

I looked where the review above didn't, and found one bug that loses answers, and one small one. The
code hasn't changed since that review, so its two bugs are still open.

The steps below use this, which sends one line to `serve`, and kills it after the `ok`:

    killed() { (sleep 0.5; echo "$2"; sleep 2) | timeout -s KILL 2 pagestore serve $1; }

### Bugs

**1. Another store's log file in the folder can lose acknowledged saves, with no warning.** An
operator restores all of store A into the folder of store B. B's log file has another name, so it
stays. Nothing is running during the copy, and all of A's files are there and intact.

    pagestore create A 3; pagestore create B 3
    killed A 'save 0 0 0 A 0 1 0 A 0 2 0 A'; killed A 'save 1 0 0 NEW'
    echo 'save 0 0 0 B' | pagestore serve B; killed B 'save 0 0 0 B'
    cp A/* B/
    pagestore show B 1
    pagestore recover B

- Right: seat 0 shows `NEW` and the fingerprint is dac0b23d, as for A, or else exit 1 with no file
  changed. Rules 1 and 2 in NOTES.md require that. README.md says that a foreign file never gives a
  wrong page, and this is neither of its two exceptions.
- Seen: `show` prints a blank sheet. `recover` says "Repaired 0 pages." and 6460c098, and removes
  the log that holds `NEW`. Both exit with 0, with nothing on standard error.
- `cp B/log-* A/` does the same to A. `get 1 0` is then blank, `progress 1` counts 0, and `serve`
  removes the log as it closes. With a shorter first save, the only sign is "dropped 27 bytes".
- It depends on the files' names. Here A's log file is numbered 0, and B's 30. When A's was numbered
  2,970,000, the same stray file did no harm.

**2. A folder whose path ends in `/.` is refused.** This is a small one, and loses nothing.

    pagestore create db 3; pagestore status db/.

- Right: the store's status, as for `db/./`, or for `.` inside it, which both work.
- Seen: exit 1, and "the path or the operation is invalid". `create` and `serve` do the same.

### For the owner to decide

- **Looking at a hard-linked snapshot can ruin a room in the live store.** After `killed db 'save 0
  0 0 A'` and `cp -al db snap`, I served `save 0 0 1 B` to `db`, which closed cleanly. Then `show
  snap 0` exited with 0, and left room 0 of `db` damaged, with no log to rebuild it. The two folders
  share `pages`, and nothing warns of that.
- **Two wrong files can go unnoticed, even from a backup that was never used.** Rule 6 covers only
  one, but README.md's list of what can go unnoticed leaves this out. A killed store that had lost
  its log was refused, until I restored the `bookmark` from its last clean close. `show` then gave
  the old answer, and exited with 0. An older `checkpoint` with its own `bookmark` does the same.
- **A store that was killed after a save can't be read on a full disk.** With every write to its
  files failing for lack of space, `status`, `show` and `recover` all exited with 1, so `recover`
  can't free the log's space. Nothing was lost once there was room.
- **Removing the log under a running `serve` shuts off every room for good.** The next save stops
  it. The store is then refused, even for rooms that were last changed in an earlier, clean run.

### What else I tried, and found sound

- About 23,000 power cuts and 10,000 kills, eight in a row on each store, at random points in
  `serve`, `status`, `show` and `recover`. I rebuilt the files from the built program's recorded
  system calls, losing unsynced sectors, renames and removals at random. No store was refused, and
  each held the saves up to some line, with all that got `ok`. The same check failed when I ignored
  the log's syncs. These stores had four rooms, and no log file reached 4 MB.
- 3,072 changed bytes and cuts: at every byte of the log, the checkpoint and the bookmark, and at
  the edges of each block of `pages`. Only the two cuts exactly between commits went unnoticed.
- 240,000 requests against a separate model, over TCP, Unix sockets, terminals and non-blocking
  pipes, with a stalled reader, and with SIGSTOP and SIGCONT.
- 200,000 requests one at a time, and then a 1 GB line. Memory stayed under 3 MB, open files didn't
  pile up, and `serve` used no processor time at rest.
- 500 saves of 8,191 groups each took 1 s, as did 100 million blank lines. `recover` took 11 s on a
  million rooms, and 19 s on 20 million answers. A replay with 3,000 kills passed.
- Too low a limit on open files or on file size, four `create`s at once, odd folder names, and stray
  files whose names only resemble a log's.
