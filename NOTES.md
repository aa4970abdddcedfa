# Notes

## Open questions
- Does copying over a log file while it's served count as removing it? README.md says so, since the
  saves in it are gone either way. `serve` goes on, because a clean close then keeps them all.

## Rules that must always hold
1. No request ever sees a page that is missing a committed change.
2. Log records are kept until their pages are safely repaired.
3. The final contents equal those from a full recovery, even after a second kill.
4. A commit that was acknowledged survives any kill or power cut, and no commit survives in part.
5. Nobody waits for other pages to be repaired: a restart reads no room's page, and a request
   repairs only the pages that it needs. In `serve`, no request waits for the backlog to clear,
   though requests that share a sync wait for each other's pages.
6. Within the limits in README.md, removing one file, or replacing it with an older copy or another
   store's, never makes a command show a wrong sheet or fingerprint.
7. No kill or power cut, at any moment, makes a sound store be refused.
8. A commit that doesn't start a log file takes one sync of the log.
9. After any kill, power cut or disk failure in `serve`, the store holds just the unrefused saves up
   to some line, each whole, including every one that got `ok`.
10. However `serve`'s input is split or timed, the sheets and replies, apart from `status`, are
    those of one request at a time on a fully recovered store.
11. A refused request changes no answer, and no reply is held back to wait for more input.
12. A `progress` request leaves every file, every answer and the backlog as they were.
13. Every other request, apart from `status`, gets the same reply with or without `progress` lines
    around it, except that a `progress` stops the store wherever a `get` would.
14. Within README.md's limits, a save that got `ok` can be read back from the store that took it.
15. Within those limits, no command shows another store's answers, or changes another store's files.

## Other rules
- A store has a fixed number of pages, each with 4,080 bytes of data, and takes 8 KB of disk for
  each. It's only created in an empty folder, so remove what an interrupted creation left.
- One process has a store open at a time, and another is refused at once. Requests and idle turns
  run one at a time, so a request that arrives during a turn waits for it.
- Idle turns repair first the page that has been behind the longest. They make a checkpoint after
  256 repairs, or after repairing a 256th of the pages if that's more. They also make one after 4 MB
  of new log, and when the repairs are done. With no idle turns, the log grows until the store is
  closed.
- A kill undoes the repairs since the last checkpoint, so the backlog can go up. Closing a store
  saves its repairs, and leaves the rest of the backlog for the next run.
- After a failed write or sync, or a failed read of a copy that no checkpoint has saved, the store
  refuses everything until it's opened again.
- A store whose folder or `pages` has been moved or replaced stops, and doesn't follow it. So does
  one that can't look up either name. The moved store is left as after a kill. `serve` looks before
  each batch of requests, and every command looks before it uses the log or saves a checkpoint.
- The label of `pages` is read with each page, even a blank one, and before each checkpoint. If it
  isn't the store's, the store stops. If the disk can't read it, that counts as a failed read of the
  page, or a failed checkpoint. A `status` request doesn't read it.
- Hard links to `pages` are counted only as a store opens, so a `serve` that's running goes on.
- A commit that's cut off is kept whole if all of it reached the log, and otherwise dropped whole.
  Once a restart has shown it, it stays. Damage to the last commit looks the same, so that's dropped
  too, unless a checkpoint saw it or it begins a log file.
- A restart that drops bytes at the log's end says how many, in one line on standard error. Each
  restart says so while they're still at the end, which may be until the next commit or `recover`.
- A damaged page is refused, and keeps its records, while other pages are served and repaired. Idle
  turns try it once in each run. It's never given up, so if it's behind, the log keeps growing.
- A damaged checkpoint, log, bookmark or label of `pages` stops the store from opening. So does the
  loss of the bookmark, or of a last log file whose commits are also in other files. A store from
  before the label and the bookmark is refused too.
- A log file is any file named `log-` and 17 digits. It's the store's own if it has an intact record
  that the store wrote at that place. So one that's empty or wholly damaged is refused too, even if
  it's no longer needed. Of several such files, the message names the first.
- An older checkpoint whose log is still there, or an older `pages`, may open. Each page is then
  right, or is refused as damaged.
- If the disk fails to read a page or its records, idle turns go on with the other pages. They try
  it again after each turn that finds nothing else to do.
- A kill while a log file or the bookmark is being saved can leave a hidden file, of up to one
  commit's size, in the store's folder. It's never read, and may stay until it's removed by hand.
- A kill in the replay drops the open store with all that it holds in memory, between two requests,
  and opens it again. Kills in the middle of a write, and power cuts, are left to the tests.
- A replay's wait runs from the request's arrival to its answer. It's real time, and includes any
  restart, idle turn or earlier request that was in the way. The time between requests is skipped.
- `status` repairs nothing, but like any restart it may copy the last commit to a new log file.
- In `serve`, up to 100 requests that are waiting together share one commit, or fewer if they're
  very large. Any request between two of their saves is answered once that's durable, and such a
  `status` counts all of it. If a page fails to read, its room is unavailable to all of them.
- A `progress` counts every committed answer, even if the room's page is behind. It then replays the
  missing changes in memory, and does so again each time until something repairs that page.
- A line of over 65,536 bytes is a bad request even if it's all spaces. A shorter run of spaces with
  no newline at the end of the input gets no reply. A tab, or a CR with no LF next, isn't a space.
- Refused requests count toward the 100 after which `serve` takes an idle turn. If that turn makes a
  checkpoint, it takes another, so that heavy saves can't keep the backlog from draining.
- While it rests, `serve` doesn't retry a page that it couldn't read. It does after the next input.
- `serve` waits for a reply to be taken, so a sender has to read replies as it sends.
- If `serve` can't read its input, it says why and exits with 1, and doesn't close the store.
