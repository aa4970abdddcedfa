# Notes

## Rules that must always hold
1. No request ever sees a page that is missing a committed change.
2. Log records are kept until their pages are safely repaired.
3. The final contents equal those from a full recovery, even after a second kill.
4. No kill, power cut or disk failure loses an acknowledged commit, or leaves part of any commit. So
   `serve` leaves just the unrefused saves up to some line, including every one that got `ok`.
   Within README.md's limits, those can always be read back from the store that took them.
5. No kill or power cut, at any moment, makes a sound store be refused.
6. Within README.md's limits, no command changes another store's files or shows a wrong sheet or
   fingerprint, even if a file is removed, or is replaced with an older copy or another store's.
7. Nobody waits for the backlog to clear: a restart reads no room's page, and a request repairs only
   the pages that it needs. Requests that share a sync do wait for each other's pages.
8. A commit that doesn't start a log file takes one sync of the log.
9. However `serve`'s input is split or timed, the sheets and replies, apart from `status`, are those
   of one request at a time on a fully recovered store. No reply is held back for more input.
10. A refused request changes no answer.
11. A `progress` changes no file, no answer, no backlog and no other reply apart from `status`,
    except that it stops the store wherever a `get` would.

## Other rules

### The store
- A store has a fixed number of pages, each with 4,080 bytes of data, and takes 8 KB of disk for
  each. It's only created in an empty folder, so remove what an interrupted creation left.
- One process has a store open at a time, and another is refused at once.
- A kill while a log file or the bookmark is being saved can leave a hidden file, of up to one
  commit's size, in the store's folder. It's never read, and may stay until it's removed by hand.

### Restarts and repairs
- A commit that's cut off is kept if all of it reached the log. Once a restart has shown it, it
  stays. For that, any restart may copy the last commit to a new log file, even that of `status`.
- Each restart warns of dropped bytes while they're still at the log's end, which may be until the
  next commit or `recover`.
- Idle turns repair first the page that has been behind the longest. They make a checkpoint after
  256 repairs, or after repairing a 256th of the pages if that's more. They also make one after 4 MB
  of new log, and when the repairs are done. With no idle turns, the log grows until the store is
  closed.
- A kill undoes the repairs since the last checkpoint, so the backlog can go up. Closing a store
  saves its repairs, and leaves the rest of the backlog for the next run.

### Damage and disk failures
- A damaged page keeps its records, and idle turns try it once in each run. It's never given up, so
  if it's behind, the log keeps growing.
- If the disk fails to read a page or its records, idle turns try it again after each turn that
  finds nothing else to do. A `serve` that's resting doesn't retry it until its next input.
- A damaged checkpoint, log, bookmark or label of `pages` keeps the store from opening. So does a
  damaged last commit, which isn't dropped if a checkpoint saw it or it begins a log file.
- A store is refused if it has lost its bookmark, or its last log file, even one whose commits are
  also in other files. So is a store from before the label and the bookmark.

### Wrong files
- A log file is any file named `log-` and 17 digits. It's the store's own if it has an intact record
  that the store wrote at that place. So one that's empty or wholly damaged is refused too, even if
  it's no longer needed. Of several such files, the message names the first.
- An older checkpoint whose log is still there, or an older `pages`, may open. Each page is then
  right, or is refused as damaged.
- A command looks for a moved folder or `pages` before it uses the log or saves a checkpoint, and
  `serve` also before each batch of requests. A name that can't be looked up counts as moved. The
  moved store is left as after a kill.
- If the disk can't read the label of `pages`, that counts as a failed read of the page, even a
  blank one, or as a failed checkpoint. A `status` request doesn't read the label.
- Hard links to `pages` are counted only as a store opens, so a `serve` that's running goes on.

### Serving
- Up to 100 requests that are waiting together share one commit, or fewer if they're very large. Any
  request between two of their saves is answered once that's durable, and such a `status` counts all
  of it. If a page fails to read, its room is unavailable to all of them.
- `serve` takes an idle turn after every 100 requests, counting refused ones. If that turn makes a
  checkpoint, it takes another, so that heavy saves can't keep the backlog from draining.
- A line of over 65,536 bytes is a bad request even if it's all spaces. A shorter run of spaces with
  no newline at the end of the input gets no reply. A tab, or a CR with no LF next, isn't a space.
- `serve` waits for a reply to be taken, so a sender has to read replies as it sends.
- If `serve` can't read its input, it says why and exits with 1, and doesn't close the store.

### The replay
- A kill in the replay drops the open store with all that it holds in memory, between two requests,
  and opens it again.
- A wait runs from the request's arrival to its answer. It's real time, and includes any restart,
  idle turn or earlier request that was in the way. The time between requests is skipped.
