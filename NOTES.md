# Notes

## Open questions
- **Is a commit that was cut off by a kill committed?** The spec doesn't say. It's kept whole if all
  of it reached the log, and otherwise dropped whole. Once a restart has shown it, it stays.
- **What is a kill, in the replay?** The command drops the open store with all that it holds in
  memory, between two requests, and opens it again. Kills in the middle of a write, and power cuts,
  are left to the tests.

## Rules that must always hold
1. No request ever sees a page that is missing a committed change.
2. Log records are kept until their pages are safely repaired.
3. The final contents equal those from a full recovery, even after a second kill.
4. A commit that was acknowledged survives any kill or power cut, and no commit survives in part.
5. Nobody waits for other pages to be repaired: a restart reads no page, and a request repairs only
   the pages that it needs.
