# Open Before Recovery Ends

A page store that accepts work right after scanning its log. The scan only learns which pages are
behind and where their missing changes are. A page is repaired when a request first needs it, and
idle turns repair the rest. The command replays a school district's made-up answers against it,
with kills.

## Running it

    stet build -o tmp/pagestore
    tmp/pagestore replay tmp/lazy           # 40 requests and two kills, in a new store
    tmp/pagestore replay tmp/full --full    # the same, but finishing each recovery before opening

A replay prints a row for each request, with how many changes had to be replayed for it, how long
it waited, and how many pages are still behind. Both runs end with the same fingerprint.

    request  what                                 replayed    wait ms  backlog    log bytes
    -- Kill 1. Open again after 6.302 ms, with 2,000 pages behind.
          1  room 1186 review                           33      6.364    1,999    3,000,000
          2  room 277 review                            33      1.412    1,998    3,000,000

`replay --help` lists the options. With 100,000 rooms and 5 million answers in the log, the longest
wait on a four-core virtual machine was 0.2 s, against 4 s with `--full`.

The other commands work on a store that's already there:

    tmp/pagestore replay tmp/db --leave-killed
    tmp/pagestore status tmp/db      # counts the pages that are behind
    tmp/pagestore show tmp/db 1500   # prints a room's answers, repairing just its page
    tmp/pagestore recover tmp/db     # repairs the rest

It exits with 1 if the store or the disk fails, and with 2 for a wrong command line.

## How it works

The engine is src/store.stet: `create`, `open`, `read`, `commit`, `idle_turn` and `close`. A store
is a folder with three kinds of file.

- `log-…` holds the changes. A commit is synced there before any page is written.
- `pages` has two slots for each page. New copies go to the spare one, so a torn write can't harm
  the safe one.
- `checkpoint` names each page's safe copy, and where the scan starts. That's never after a change
  that some page still lacks, and only the log before it is removed.

## What's proved

- A read returns the page at its latest committed version, going by the changes that the scan found
  and the commits since. It repairs no other page, and opening a store reads and writes no page.
- Applying a change replaces just the bytes that it names.
- Reads, idle turns and checkpoints never change a page's committed version, and a commit raises it
  by one for each change. The backlog is the exact number of pages that are behind.
- A commit succeeds only after the log has been given all of its changes, and has synced its write.
- The log is released only after the page file has been synced and then a checkpoint saved, and
  never past a change that a page is known to lack.
- No page is written to the slot that the store knows as its safe one.

## What's checked at run time

Every page, record and checkpoint that's read has to match its checksum, and a page's changes have
to follow each other with no gap in their versions. A replay compares each review, and at the end
every page, with the answers that were acknowledged.

## What's only tested

That the scan finds every commit, that the right bytes come back from the files, that a release
removes the right files, that a commit is all or nothing, and that the final contents equal those
from a full recovery. src/crashes.tests compares the store with a plain list and with a separate
full recovery. It tries a kill, a power cut, a failed write and a failed sync at each write of a
run, and then again at each write of the recovery. test/real_kills.py sends real SIGKILLs to a
replay and then to its recovery.
