# Reviews

## 2027-01-07, at e435deb

I found two bugs. Both need a store's files to be replaced while `serve` is running.

### Bugs

**1. Replacing the folder under a running `serve` loses acknowledged saves, and ruins the store
that's put there.** An operator moves yesterday's store aside and makes today's, while the old
`serve` is still up:

    pagestore create db 3
    (sleep 1; mv db db.old; pagestore create db 3 >&2
     echo 'save 1 0 0 NEW' | pagestore serve db >&2
     echo 'save 0 0 0 OLD') | pagestore serve db
    pagestore show db.old 0
    pagestore show db 1

- Right: a save that got `ok` can be read back (rules 2 and 9 in NOTES.md), and the old `serve`
  leaves the new store alone. It could stop with 1, as it does if the folder is only moved.
- Seen: both saves get `ok`, and both runs exit with 0 and no warning. `db.old` shows room 0 blank,
  with no warning. `db` is refused, even by `recover`: "the pages and the checkpoint aren't marked
  as the same store's". Neither folder has a log left, so no command gets either save back.
- Moving a backup of the same store into place does similar harm. The next save gets `ok` and
  `serve` exits with 0, but that room is then unavailable in `db`, and lacks the save in `db.old`.

**2. A running `serve` gives out another store's answers if its `pages` is copied over.**

    for s in A B; do pagestore create $s 3; echo "save 0 0 0 $s" | pagestore serve $s; done
    (sleep 1; cp B/pages A/pages; echo 'get 0 0') | pagestore serve A

- Right: `ok A...`, `error room 0 unavailable`, or exit 1. By rule 6, another store's file never
  makes a command show a wrong sheet, and this is neither of README.md's two exceptions.
- Seen: `ok B...`, and exit 0 with no warning. `progress` counts the other store's letters too. A
  `save` to that room gets `ok`, and once the right `pages` is put back, the room is damaged.

### For the owner to decide

I saw each of these. They look deliberate, but could hurt a user.

- **A `progress` can stop the store.** Send `save 0 0 0 A`, `progress 0` and `save 1 0 0 B`, one at
  a time, and have the disk fail the `progress`'s read. `serve` exits with 1, and the last save gets
  no reply. Without the `progress` it gets `ok`, against the ticket's second rule. No acknowledged
  answer is lost. This is the open question in NOTES.md.
- **After a kill, sweeping by `progress` is slower than by `get`.** On a store from `replay db
  --earlier 5000000 --requests 0 --kills 0 --leave-killed`, 100 sweeps with no pause took 99 s,
  against 13 s with 34 `get`s a room. Early sweeps took about 2 s each, and a save that's sent after
  one waits for it. Repairing every page takes 2 s, so this needs input that never pauses.
- **A damaged end of the log can lose many commits, though README.md speaks of one.** After 100
  saves, each acknowledged in turn, and a kill, I cut the log to 310 bytes. That lost 90 saves, and
  the only sign was "dropped 10 bytes". Zeroing its last sector lost 15, with "dropped 450 bytes".
  Cutting it to 300 bytes, between two commits, lost 90 with no word, as README.md warns.
- **Damage to `pages` while it's served makes a room unavailable for good, if nothing reads it
  before the next checkpoint.** After `save 0 0 0 A`, I cut `pages` to its label, or copied an older
  one over it. `serve` exited with 0 and released the log. After a kill instead, the answer is back.
- **A damaged room can't be reset, and if it's behind, the log never shrinks.** After 300,000 saves
  to another room, all 9 MB were kept, and `recover` exited with 1.
- **`pages` from a used copy of the same store gives that copy's answers,** as README.md warns.
- **Rule 8, one sync a commit, holds only for the log.** Of single saves sent one at a time, the
  1,025th also waited for a sync of `pages`. One save to 2,000 rooms took three syncs.

### What else I tried, and found sound

- About 6,500 runs of `serve` against a separate model, with 1.1 million `save`, `get` and
  `progress` requests, split and timed at random. Four runs in five ended with a SIGKILL.
- About 17,000 of those stores with one file removed, or replaced by an older copy, between runs.
- 39 runs with a failed read, write, sync, rename or removal.
- `pages` or the log replaced by a rename while in use: `serve` stops, and keeps all that got `ok`.
- Lines at and just over the limit, huge and zero-padded numbers, signs, tabs, CRs, NULs and bytes
  that aren't UTF-8. 500 `progress` requests changed no file.
- Closed standard streams, a full output, SIGTERM, SIGINT and SIGHUP, `serve` piped into itself, a
  store inside a store, and a second opener through a link. A file linked out of its folder is
  refused.
- The replay's options at their edges. On a killed store of 100,000 rooms and 5 million answers, a
  sweep took 6 s, and didn't change the fingerprint.

I didn't try power cuts, which only the project's simulated tests cover.
