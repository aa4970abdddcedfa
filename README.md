# Open Before Recovery Ends

A page store that accepts work right after scanning its log. The scan only learns which pages are
behind and where their missing changes are. A page is repaired when a request first needs it, and
idle turns repair the rest. The command replays a school district's made-up answers against it,
with kills.

## Running it

    stet build -o tmp/pagestore
    tmp/pagestore replay tmp/lazy           # 40 requests and two kills, in a new store
    tmp/pagestore replay tmp/full --full    # the same, but finishing each recovery before opening

A replay prints a row for each request, with how many changes had to be replayed for it, how long
it waited, and how many pages are still behind. Both runs end with the same fingerprint.

    request  what                                 replayed    wait ms  backlog    log bytes
    -- Kill 1. Open again after 6.302 ms, with 2,000 pages behind.
          1  room 1186 review                           33      6.364    1,999    3,000,000
          2  room 277 review                            33      1.412    1,998    3,000,000

`replay --help` lists the options. With 100,000 rooms and 5 million answers in the log, the longest
wait on a four-core virtual machine was 0.2 s, against 4 s with `--full`.

The other commands work on a store that's already there:

    tmp/pagestore replay tmp/db --leave-killed
    tmp/pagestore status tmp/db      # counts the pages that are behind
    tmp/pagestore show tmp/db 1500   # prints a room's answers, repairing just its page
    tmp/pagestore recover tmp/db     # repairs the rest

It exits with 1 if the store or the disk fails, or if its output can't be written, and with 2 for a
wrong command line.

## If files are missing or mixed

Every command refuses a store that has lost a log file that it needs, or that has another store's
`pages`, `checkpoint` or `bookmark`. It exits with 1 and changes no file, so putting the right one
back restores every answer. With an older copy of a file, a command gives the right answers or exits
with 1.

Damage to the last commit can't be told from a write that was cut off, so that commit is dropped.
The command goes on, and says so on standard error:

    pagestore: dropped 30000 bytes at the log's end

Two things can go unnoticed:

- **A last log file that's cut exactly between two commits.** The later ones are lost, unless a
  checkpoint saw them, in which case the store is refused. An older copy of that file is such a cut.
- **Files mixed from two copies of one store that have both been used since.** Sheets can then be
  wrong. A backup from before a commit was dropped counts as such a copy.

## How it works

The engine is src/store.stet: `create`, `open`, `read`, `commit`, `idle_turn` and `close`. A store
is a folder with four kinds of file.

- `log-…` holds the changes. A commit is synced there before any page is written.
- `bookmark` names the last log file, so that its loss is noticed. It's saved when a log file is
  started. Before the last one is removed, it's given the log's end, so that an older checkpoint
  can't pass for the latest.
- `pages` has two slots for each page. New copies go to the spare one, so a torn write can't harm
  the safe one.
- `checkpoint` names each page's safe copy, and where the scan starts. That's never after a change
  that some page still lacks, and only the log before it is removed.

Each store draws a random 32-bit salt, and every file is tied to it. The checkpoint holds it,
`pages` begins with a label that repeats it, and it seeds the checksums of the log and the bookmark.
Two stores have the same salt by a chance of one in four billion.

## What's proved

**Reads and commits**
- A read returns the page at its latest committed version, going by the changes that the scan found
  and the commits since. Reads, idle turns and checkpoints never change a page's committed version,
  and a commit raises it by one for each change.
- Each byte that a read returns is what the latest change to it says, or else zero, provided that
  the pages and records that came from the files were right. On the same condition, each page that
  a repair or a commit writes is right. So is each record that a commit logs.
- A commit succeeds only after the log has been given all of its changes, and has synced its write.
  None of its changes goes to the page file before that.

**A request works only on its own pages**
- Opening a store reads only the checkpoint, the log, the bookmark and the label of `pages`. It
  writes only to the log and the bookmark.
- A read or a commit reads, writes and repairs only the pages that it names. An idle turn repairs
  one page at most. The backlog is the exact number of pages that are behind. No time limit is
  proved, and a request that arrives during an idle turn waits for it.

**The log outlasts the repairs**
- The log is released only after the page file has been synced and then a checkpoint saved, and
  never past a change that a page is known to lack. A log file is only removed if, by the store's
  list of them, it ends at or before that point.
- No page is written to the slot that's named by the checkpoint that the store last loaded or saved,
  and no two slots overlap.
- If a write, a sync or a removal fails in an open store, the call fails and the store stops. It
  also stops if it can't read a copy that no checkpoint has saved. It then refuses every read,
  commit, idle turn and checkpoint, and changes no file.

**Missing and mixed files**
- A commit that starts a log file succeeds only after that file has been saved and then the
  bookmark. Any other commit syncs the log once, and saves no file.
- A release that removes the last log file succeeds only if it has saved the log's end in the
  bookmark. That it saves it before the removal is only tested.
- Opening a store neither succeeds nor writes until the check of the label against the checkpoint's
  salt has passed. What that check refuses is only tested, and so is what a restart makes of the
  bookmark.

**Formats**
- A page, or a record of version 1 or later, decodes to what was encoded. A page is written to its
  own slot and read from the slot that's asked for, and a commit is encoded for the log's end. That
  a record is written to and read from the right log file is only tested.
- Given the bytes from a commit's start, the scan finds all of its records if it's whole, and
  refuses it if its end is missing. Refusing one that has lost its start or its middle is only
  tested.

**The replay** says that every room holds the acknowledged answers only after it has compared each
room's sheet with its own list of them.

Each of these is about one call, and trusts Stet's file library. No proof follows the files through
a crash, or shows that a valid request succeeds.

## What's checked at run time

Every page, record, bookmark and checkpoint that's read has to match its checksum, and a page's
changes have to follow each other with no gap in their versions. A replay compares each review, and
at the end every page, with the answers that were acknowledged.

## What's only tested

- That a restart finds every commit across the log's files, that the files give back what was
  written, that a commit is all or nothing after a crash, and that the final contents equal those
  from a full recovery. src/crashes.tests compares the store with a plain list and with a separate
  full recovery. It tries a kill, a power cut, a failed write and a failed sync at each write of a
  run, and then again at each write of the recovery. It also fails each file call of a run in turn,
  reads included, and goes on working. test/real_kills.py sends real SIGKILLs to a replay and then
  to its recovery.
- That idle turns get to every page, even after a read error, and that the log is then released.
  That a recovery's checkpoints write less than its repairs do.
- That damage is reported, and that a damaged or unreadable page doesn't hold up the others.
- That a missing, older or foreign file never gives a wrong page, and that a refusal changes no
  file. src/wrong_files.tests tries each file in turn after random work and faults, and
  test/wrong_files.py does so through the commands. The crash tests show that no sound store is
  refused.
- The line about dropped bytes, and the exit status on a full disk.
- The replay's waits, their median and the longest, on a clock that the tests move. Its list of
  acknowledged answers and the fingerprint are only tested too.
