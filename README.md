# Open Before Recovery Ends

A page store that accepts work right after scanning its log. The scan only learns which pages are
behind and where their missing changes are. A page is repaired when a request first needs it, and
idle turns repair the rest. The command serves a school district's answers from it, or replays
made-up ones with kills.

    stet build -o tmp/pagestore

## A district's day

Make a store, and serve it. Each line of input is a request, and gets one line in reply. The rows of
120 characters are shortened here.

    $ tmp/pagestore create tmp/district 2000
    Created a store of 2,000 rooms.
    $ tmp/pagestore serve tmp/district
    save 7 0 0 ABCD
    ok
    save 7 0 1 .Z 1500 33 0 C
    ok
    get 7 0
    ok A.ZD........

Now kill it, with `kill -9` from another terminal, and serve again. It takes requests as soon as it
has scanned the log, and repairs the rest while none is waiting.

    $ tmp/pagestore status tmp/district
    2 of 2,000 pages behind, and 94 bytes of log kept
    $ printf 'get 7 0\nget 1500 33\nget 2000 0\n' | tmp/pagestore serve tmp/district
    ok A.ZD........
    ok C...........
    error out of range

| Request | Reply |
|-|-|
| `save ROOM SEAT QUESTION LETTERS`, and any more such groups | `ok`, once all of it is durable |
| `get ROOM SEAT` | `ok` and the seat's 120 answers, with every earlier save in them |
| `progress ROOM` | `ok` and 34 numbers: how many questions hold a letter, for each seat in order |
| `status` | `ok` and the line that the `status` command prints |

A room has 34 seats, and numbers count from 0. The letters, A to Z, go to that question and the ones
after it, and a dot clears an answer. A refused request changes nothing, and gets the first of these
that applies:

1. `error bad request`, for any other form, a line of over 65,536 bytes, or a last request with no
   newline.
2. `error out of range`, for no such room, seat or question.
3. `error room 7 unavailable`, if that room's page is damaged or can't be read.

A `progress` counts every earlier save, but it's only a look: it repairs no page and writes no file.
A sweep of every room leaves the backlog as it was, apart from the idle turns, which go on as usual.

A sender may wait for each reply, or send many lines at once and read the replies as they come.
Saves that are waiting together share a sync. After a kill, a power cut or a disk failure, the store
holds the saves up to some line, including all that got `ok`, so resend from the first unanswered
line. Some of those saves may be there already, and a resent `get` then sees them.

At the end of its input, `serve` closes the store and exits with 0. If the store stops, or a reply
can't be written, it says why and exits with 1.

## Replaying made-up traffic

    tmp/pagestore replay tmp/lazy           # 40 requests and two kills, in a new store
    tmp/pagestore replay tmp/full --full    # the same, but finishing each recovery before opening

A replay prints a row for each request, with how many changes had to be replayed for it, how long
it waited, and how many pages are still behind. Both runs end with the same fingerprint.

    request  what                                 replayed    wait ms  backlog    log bytes
    -- Kill 1. Open again after 6.302 ms, with 2,000 pages behind.
          1  room 1186 review                           33      6.364    1,999    3,000,000
          2  room 277 review                            33      1.412    1,998    3,000,000

`replay --help` lists the options. With 100,000 rooms and 5 million answers in the log, the longest
wait on a four-core virtual machine was 0.2 s, against 4 s with `--full`.

The other commands work on a store that's already there:

    tmp/pagestore replay tmp/db --leave-killed
    tmp/pagestore status tmp/db      # counts the pages that are behind
    tmp/pagestore show tmp/db 1500   # prints a room's answers, repairing just its page
    tmp/pagestore recover tmp/db     # repairs the rest

It exits with 1 if the store or the disk fails, or if its output can't be written, and with 2 for a
wrong command line.

## If files are missing, mixed or moved

Every command refuses a store that:

- has lost a log file that it needs, or has another store's `pages`, `checkpoint` or `bookmark`. Put
  the right one back.
- holds a log file that isn't its own, whatever its number. Remove the file that the message names.
- has a second hard link to its `pages`, as after `cp -al`. Remove the other link.

It exits with 1 and changes no file, so that restores every answer. With an older copy of a file, a
command gives the right answers or exits with 1.

If a running command's folder is moved or replaced, or another store's `pages` is copied over its
own, it says why and exits with 1 as it goes on with its work. It changes nothing in what took their
place. The moved folder, or the store with its own `pages` back, has every save that got `ok`.

Damage to the last commit can't be told from a write that was cut off, so that commit is dropped.
The command goes on, and says so on standard error:

    pagestore: dropped 30000 bytes at the log's end

## Limits

- **A replacement midway** through opening, closing, a request or an idle turn may go unnoticed.
- **Two wrong files** may go unnoticed, such as a lost log together with an older `bookmark`.
- **Cutting `pages`, copying an older one over it, or removing the log, while it's served,** can
  make rooms unavailable for good. Copying over a log file counts as removing it.
- **A cut or damaged end of the log** can lose many commits, and the warning counts only the bytes
  that are still there.
- **A last log file that's cut exactly between two commits** goes unnoticed. The later ones are
  lost, unless a checkpoint saw them, in which case the store is refused. An older copy of that file
  is such a cut.
- **Files mixed from two copies of one store that have both been used since** can go unnoticed, and
  sheets can then be wrong. A backup from before a commit was dropped counts as such a copy.
- **A killed store** needs some free disk space to open.
- **Repeated `progress` sweeps** are slow while pages are behind.

## How it works

The engine is src/store.stet: `create`, `open`, `peek`, `read`, `commit`, `idle_turn` and `close`. A
store is a folder with four kinds of file.

- `log-…` holds the changes. A commit is synced there before any page is written.
- `bookmark` names the last log file, so that its loss is noticed. It's saved when a log file is
  started. Before the last one is removed, it's given the log's end, so that an older checkpoint
  can't pass for the latest.
- `pages` has two slots for each page. New copies go to the spare one, so a torn write can't harm
  the safe one.
- `checkpoint` names each page's safe copy, and where the scan starts. That's never after a change
  that some page still lacks, and only the log before it is removed.

Each store draws a random 32-bit salt, and every file is tied to it. The checkpoint holds it,
`pages` begins with a label that repeats it, and it seeds the checksums of the log and the bookmark.
Two stores have the same salt by a chance of one in four billion.

A page doesn't hold the salt, so the label is read again with each one. The log and the checkpoint
are reached by name, so before using them the store checks that the names of its folder and of
`pages` still lead to the ones that it has open (src/location.stet).

`serve` is src/serve.stet. It takes a batch of the requests that are waiting (src/inbox.stet), reads
their pages, works out the replies and changes (src/replies.stet), commits once, and then replies.

## What's proved

Each rule here is about one call, and trusts Stet's file library. No proof follows the files through
a crash, or shows that a valid request succeeds.

**Reads and commits**
- A read returns the page at its latest committed version, going by the changes that the scan found
  and the commits since. Reads, idle turns and checkpoints never change a page's committed version,
  and a commit raises it by one for each change.
- Each byte that a read returns is what the latest change to it says, or else zero, provided that
  the pages and records that came from the files were right. On the same condition, each page that
  a repair or a commit writes is right. So is each record that a commit logs.
- A peek, which is how `progress` looks at a page, returns the same version as a read, and on the
  same condition the same bytes. It writes no file, and leaves each page as far behind as it was.
- A commit succeeds only after the log has been given all of its changes, and has synced its write.
  None of its changes goes to the page file before that. One that's refused because a page is
  unavailable has logged nothing, and the store goes on.

**A request works only on its own pages**
- Opening a store reads only the checkpoint, the log, the bookmark and the label of `pages`. It
  writes only to the log and the bookmark.
- A read or a commit reads, writes and repairs only the pages that it names. An idle turn repairs
  one page at most. The backlog is the exact number of pages that are behind. No time limit is
  proved, and a request that arrives during an idle turn waits for it.

**The log outlasts the repairs**
- The log is released only after the page file has been synced and then a checkpoint saved, and
  never past a change that a page is known to lack. A log file is only removed if, by the store's
  list of them, it ends at or before that point.
- No page is written to the slot that's named by the checkpoint that the store last loaded or saved,
  and no two slots overlap.
- If a write, a sync or a removal fails in an open store, the call fails and the store stops. It
  also stops if it can't read a page that was written since the last checkpoint, even for a
  `progress`. It then refuses all work, and changes no file.

**Missing and mixed files**
- A commit that starts a log file succeeds only after that file has been saved and then the
  bookmark. Any other commit syncs the log once, and creates no file. Either may sync `pages` too.
- A release that removes the last log file succeeds only if it has saved the log's end in the
  bookmark. That the bookmark is saved first is only tested.
- Opening a store neither succeeds nor writes until `pages` and the log files that it found have
  passed their checks against the checkpoint's salt. What those checks refuse, hard links included,
  is only tested. So are finding every log file, and what a restart makes of the bookmark.
- A read or a peek returns a page only if the label, read in that same call, has passed its check.
  Before it reads the log, the names of the folder and of `pages` have to pass theirs.
- A commit logs nothing, and a checkpoint isn't saved and releases no log, until both names and the
  label have passed in that same call. A name that fails, or a wrong label, stops the store. That a
  moved or replaced one does fail is only tested.

**Formats**
- A page, or a record of version 1 or later, decodes to what was encoded. A page is written to its
  own slot and read from the slot that's asked for, and a commit is encoded for the log's end. That
  a record is written to and read from the right log file is only tested.
- Given the bytes from a commit's start, the scan finds all of its records if it's whole, and
  refuses it if its end is missing. Refusing one that has lost its start or its middle is only
  tested.

**Serving**
- A line that's taken as a save changes only rooms that exist, and each of its groups stays within
  one seat. Which lines are taken, and what they're taken to mean, is only tested.
- A save gets `ok` just if all of its rooms are available, and otherwise names the first that isn't.
  Just the saves that get `ok` are committed, whole and in order.
- A `get` has each answer from its room's page, or from the latest save before it among the requests
  that are answered together. A `progress` counts the letters among those same answers, for each of
  the 34 seats.
- Requests that are answered together get their replies only after their saves have been committed,
  which happens once at most. `serve` makes no other commit, and sends nothing else.
- Answering a `progress` by itself changes no file, and leaves the backlog as it was. Among other
  requests, its room is only peeked at, unless a `get` or a `save` names it too. But `serve` may
  write as it opens, closes or takes an idle turn, even if its input is all `progress`.
- While it answers a batch of requests, `serve` waits for no more input and takes no idle turn.

The replies are proved right for the pages that they're worked out from. It's only tested that those
are the pages that the store returned, that a room is unavailable only if its page couldn't be read,
and that every request gets one line, in order, with the right text.

**The replay** says that every room holds the acknowledged answers only after it has compared each
room's sheet with its own list of them.

## What's checked at run time

Every page, record, bookmark and checkpoint that's read has to match its checksum, and a page's
changes have to follow each other with no gap in their versions. A replay compares each review, and
at the end every page, with the answers that were acknowledged.

## What's only tested

- That a restart finds every commit across the log's files, that the files give back what was
  written, that a commit is all or nothing after a crash, and that the final contents equal those
  from a full recovery. src/crashes.tests compares the store with a plain list and with a separate
  full recovery. It tries a kill, a power cut, a failed write and a failed sync at each write of a
  run, and then again at each write of the recovery. It also fails each file call of a run in turn,
  reads included, and goes on working. test/real_kills.py sends real SIGKILLs to a replay and then
  to its recovery.
- That idle turns get to every page, even after a read error, and that the log is then released.
  That a recovery's checkpoints write less than its repairs do.
- That damage is reported, and that a damaged or unreadable page doesn't hold up the others.
- That a missing, older or foreign file never gives a wrong page, and that a refusal changes no
  file. src/wrong_files.tests tries each file in turn after random work and faults, and
  test/wrong_files.py does so through the commands. The crash tests show that no sound store is
  refused.
- That a running command shows and changes only its own store. src/replacements.tests replaces its
  folder or its files in seven ways, at each read of its input and each write of its output.
  test/copied_folders.py uses real kills, `cp`, `mv` and hard links, and paths such as `db/.`.
- That `serve`'s replies and sheets are those of one request at a time, however its input is split
  or timed, and that after a fault it holds the saves up to some line, with all that got `ok`.
  src/senders.tests compares it with a plain list, with a fault at each write and at each file call.
  test/serve.py kills it with real SIGKILLs, and resends.
- That a run's `get` and `save` requests get the same replies with or without `progress` lines,
  unless one of those stops the store.
- That `serve` takes the requests that are waiting without waiting for more, shares syncs, takes its
  idle turns and then rests.
- The line about dropped bytes, and the exit status on a full disk.
- The replay's waits, their median and the longest, on a clock that the tests move. Its list of
  acknowledged answers and the fingerprint are only tested too.
