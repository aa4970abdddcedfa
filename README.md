# Open Before Recovery Ends

This program keeps a school district's test answers in files. After it has been killed, it takes
requests again without waiting for its recovery to end, so that no classroom is left waiting.

Each room's answers are one *page* of the store. A save is *committed* by writing it durably to a
*log*, and its page is only made durable later. So after a kill, some pages are *behind*, which
means that they lack changes that are in the log. The number of such pages is the *backlog*.

An ordinary store repairs all of those pages before it opens. This one only scans the log, to learn
which pages are behind and where their changes are. It repairs a page when a request first needs it.
It repairs the rest in *idle turns*, which are small pieces of work that it does between requests.

## Serving a killed store

Run these commands from the project's folder. They build the program, fill a new store of 2,000
rooms with made-up answers, leave it as a kill would, and print its status.

    stet build -o tmp/pagestore
    rm -rf tmp/district
    tmp/pagestore replay tmp/district --requests 0 --kills 0 --leave-killed > /dev/null
    tmp/pagestore status tmp/district

The last one shows that every page is behind:

    2,000 of 2,000 pages behind, and 3,000,000 bytes of log kept

Now serve that store. Each line of input is a request. These read the answers of seat 0 in room 7,
change the first four, read them again, and ask for a room that isn't there.

    printf 'get 7 0\nsave 7 0 0 WXYZ\nget 7 0\nget 2000 0\n' | tmp/pagestore serve tmp/district

Each request gets one line in reply, without waiting for the other rooms to be repaired. A dot
stands for a question that has no answer.

    ok .D..CB.C.C.........BAADD.B.D...AC...C.D.A.D.D...A..CC.A.A.A..CC.C.DCD.DBB...D...DD.D.C.CB...BBA...AA.C..D..DA.DAC...A..A
    ok
    ok WXYZCB.C.C.........BAADD.B.D...AC...C.D.A.D.D...A..CC.A.A.A..CC.C.DCD.DBB...D...DD.D.C.CB...BBA...AA.C..D..DA.DAC...A..A
    error out of range

To start a district with no answers, run `tmp/pagestore create FOLDER ROOMS`, and serve that folder.

## Requests

| Request | Reply |
|-|-|
| `save ROOM SEAT QUESTION LETTERS`, and any more such groups | `ok`, once all of it is durable |
| `get ROOM SEAT` | `ok` and the seat's 120 answers, with every earlier save in them |
| `progress ROOM` | `ok` and 34 numbers: how many questions hold a letter, for each seat in order |
| `status` | `ok` and the line that the `status` command prints |

A room has 34 seats, and numbers count from 0. The letters, A to Z, go to that question and the ones
after it, and a dot clears an answer. A refused request changes nothing, and gets the first of these
that applies:

1. `error bad request`, for any other form, a line of over 65,536 bytes, or a last request with no
   newline.
2. `error out of range`, for no such room, seat or question.
3. `error room 7 unavailable`, if that room's page is damaged or can't be read.

A `progress` counts every earlier save, but it repairs no page and writes no file. If its room's
page is behind, it replays the missing changes in memory each time. `serve` may still write as it
opens, closes or takes an idle turn, even if its input is all `progress`.

A sender may wait for each reply, or send many lines at once and read the replies as they come.
Saves that are waiting together share a sync. After a kill, a power cut or a disk failure, the store
holds the saves up to some line, including all that got `ok`, so resend from the first unanswered
line. Some of those saves may be there already, and a resent `get` then sees them.

At the end of its input, `serve` closes the store and exits with 0. If the store stops, or a reply
can't be written, it says why and exits with 1.

## The other commands

These work on a store that's already there:

    tmp/pagestore status tmp/district      # counts the pages that are behind, and repairs none
    tmp/pagestore show tmp/district 1500   # prints a room's answers, repairing just its page
    tmp/pagestore recover tmp/district     # repairs the rest, and prints the store's fingerprint

A *fingerprint* is a checksum of all the answers, for telling whether two stores hold the same ones.

`replay` sends made-up traffic to a new store, and kills it along the way:

    tmp/pagestore replay tmp/lazy           # 40 requests and two kills
    tmp/pagestore replay tmp/full --full    # the same, but finishing each recovery before opening

A replay prints a row for each request, with how many changes had to be replayed for it, how long
it waited, and how many pages are still behind. Both runs end with the same fingerprint.

    request  what                                 replayed    wait ms  backlog    log bytes
    -- Kill 1. Open again after 6.302 ms, with 2,000 pages behind.
          1  room 1186 review                           33      6.364    1,999    3,000,000
          2  room 277 review                            33      1.412    1,998    3,000,000

`replay --help` lists the options. With 100,000 rooms and 5 million answers in the log, the longest
wait on a four-core virtual machine was 0.2 s, against 4 s with `--full`.

Every command exits with 1 if the store or the disk fails, or if its output can't be written, and
with 2 for a wrong command line.

## How it works

A store is a folder with four kinds of file.

- `log-…` files hold the changes. A commit is synced there before any page is written.
- `pages` has two slots for each page. New copies go to the spare one, so a write that's cut off
  can't harm the safe one.
- `checkpoint` names each page's safe copy, and where the scan starts. That's never after a change
  that some page still lacks, and only the log before it is removed.
- `bookmark` names the last log file, so that its loss is noticed. It's saved when a log file is
  started. Before the last one is removed, it's given the log's end, so that an older checkpoint
  can't pass for the latest.

Each store draws a random 32-bit *salt*, and every file is tied to it. The checkpoint holds it,
`pages` begins with a *label* that repeats it, and it seeds the checksums of the log and the
bookmark. The label is read again with each page, and before each checkpoint.

Every page, log record, bookmark and checkpoint that's read has to match its checksum, and a page's
changes have to follow each other with no gap. A page that's damaged or can't be read is refused,
while the others are served and repaired.

A store *stops* if a write, a sync or a removal fails, if it can't read a page that it wrote since
the last checkpoint, or if it finds its files moved or overwritten. It then refuses all work until
it's opened again.

To read the code, start with src/store.stet, which is the engine. Its reads, commits and idle turns
are in src/store/, and a restart's scan is in src/wal.stet and src/log_scan.stet. `serve` is
src/serve.stet. It takes a batch of the requests that are waiting (src/inbox.stet), reads their
pages, works out the replies and changes (src/replies.stet), commits once, and then replies.

## If files are missing, mixed or moved

Every command refuses a store that:

- has lost a log file that it needs, or has another store's `pages`, `checkpoint` or `bookmark`. Put
  the right one back.
- holds a log file that isn't its own, whatever its number. Remove the file that the message names.
- has a second hard link to its `pages`, as after `cp -al`. Remove the other link.

The command exits with 1 and changes no file, so those steps restore every answer. With an older
copy of a file, a command gives the right answers or exits with 1.

If a running command's folder is moved or replaced, or another store's `pages` is copied over its
own, it says why and exits with 1 as it goes on with its work. It changes nothing in what took their
place. The moved folder, or the store with its own `pages` back, has every save that got `ok`.

Damage to the last commit can't be told from a write that was cut off, so that commit is dropped.
The command goes on, and says so on standard error:

    pagestore: dropped 30000 bytes at the log's end

## Limits

- **A replacement midway** through opening, closing, a request or an idle turn may go unnoticed.
- **Two wrong files** may go unnoticed, such as a lost log together with an older `bookmark`.
- **Cutting `pages`, copying an older one over it, or removing the log, while it's served,** can
  make rooms unavailable for good. Copying over a log file counts as removing it.
- **A cut or damaged end of the log** can lose many commits, and the warning counts only the bytes
  that are still there.
- **A last log file that's cut exactly between two commits** goes unnoticed. The later ones are
  lost, unless a checkpoint saw them, in which case the store is refused. An older copy of that file
  is such a cut.
- **Files mixed from two copies of one store that have both been used since** can go unnoticed, and
  sheets can then be wrong. A backup from before a commit was dropped counts as such a copy.
- **A killed store** needs some free disk space to open.
- **Repeated `progress` sweeps** are slow while pages are behind.
- **A request that arrives during an idle turn** waits for that turn to end.
- **Two stores have the same salt** by a chance of one in four billion, and their files can then be
  mixed unnoticed.

## What's proved

`stet prove --thorough` proves these rules. Each is about one call, and trusts Stet's file library.

- **A read lacks no committed change** that the scan found or that has been committed since. Each
  byte is what its latest change says, provided that the pages and records from the files were
  right. On that condition, each page and record that the store writes is right too.
- **A commit succeeds only after the log has synced all of its changes,** and none of them goes to
  `pages` before that. One that's refused for an unavailable page has logged nothing.
- **A request works only on its own pages.** Opening a store reads no page, a read or a commit
  touches only the pages that it names, and an idle turn repairs one at most.
- **The log outlasts the repairs.** It's removed only after `pages` has been synced and a checkpoint
  saved, and never past a change that a page is known to lack. No safe copy is written over.
- **A failed write, sync or removal stops an open store,** which then refuses all work and changes
  no file.
- **The checks for wrong files come first.** A store opens only after `pages` and the log files that
  it found have passed theirs. It then returns a page only after the label has passed, and logs a
  commit or saves a checkpoint only after the check for a moved folder or `pages` has too.
- **Pages and records decode to what was encoded,** given that a page's changes are numbered from 1.
  From a commit's start, the scan finds all of its records if it's whole, and refuses it if its end
  is missing.
- **Replies are right for the pages that they're worked out from.** A save gets `ok` just if its
  rooms are among those pages, and just those saves are committed, whole and in order. A `get` or a
  `progress` includes the earlier saves that are answered with it. No group of a save spills into
  another seat.
- **A reply is sent only after the saves that are answered with it have been committed.** Answering
  a `progress` by itself changes no file, and leaves the backlog as it was.

## What's only tested

`stet test --thorough --scripts` runs the tests. No proof follows the files through a crash, limits
a wait, or shows that a valid request succeeds.

- **Crashes.** A restart finds every commit, each is all or nothing, the files give back what was
  written, no sound store is refused, and the final contents equal those from a full recovery.
  src/crashes.tests tries a kill, a power cut and a disk failure at each write of a run, and again
  at each write of its recovery. test/real_kills.py sends real kills.
- **Idle turns.** They get to every page, even past one that's damaged or can't be read, and the log
  is then removed.
- **What the checks for wrong files catch.** src/wrong_files.tests tries missing, older, linked and
  other stores' files, and src/replacements.tests replaces them under a running command. The scripts
  with those names in test/ use real files.
- **The rest of `serve`.** That includes what each line means, that replies come from the pages that
  the store returned, their text and order, and when it shares a sync, takes a turn or rests.
  src/senders.tests compares it with a plain list of answers, however the input is split and
  whatever fails. test/serve.py kills it and resends.
- **What the commands print.** That includes warnings, exit statuses, fingerprints and the replay's
  waits. A replay also checks the store as it runs, against its own list of acknowledged answers.
