# Reviews

## 2027-01-07, of a9a6a76

### Bug: a waiting sender is reset for lack of memory, and its batch is stranded
**Input.** This gives the server exactly the memory that README.md asks for:

    STET_MEMORY=136M LOG_LEVEL=warn tmp/main --listen 127.0.0.1:9000 \
      --pages 1048576 --batch-size 65536 --byte-budget 268435456

1. On one connection, send `next ann 0` 16 times, which puts every page in flight.
2. Send `write PAGE 1799334474976000000` for every page, and read the replies. That generation is a time in nanoseconds.
3. Open 16 more connections. On each, send `status` and read its reply, then send `next s0`, `next s1` and so on. They all wait.
4. Pipeline the 16 `ack`s for ann's batches. Have the senders start reading two seconds later.

**The right answer.** Each sender gets its batch, since the server started with this guest. Failing that, NOTES.md says that a client with no room for a long reply gets `error server full`, and rule 7 says that a refused sender holds no batch.

**What it did.** Fifteen got batches. `s15`'s connection was reset with no reply, yet `batches` lists a batch under `s15`. The log has `task stopped: Memory`. That sender never learned the id, so its 65,536 pages stay in flight, and the migration can't complete until an operator finds the batch and has it taken over. No write is lost, and `complete` stays false.

It happened in all 9 runs at this size, even with senders that were only 0.2 seconds late. With 2,097,152 pages and `STET_MEMORY=256M`, 3 of 32 senders were stranded. It's narrow, though. I didn't see it with generations of 16 digits or fewer, with senders that read at once or that didn't have to wait, with 16 MB more memory, or in one run with the default log level and these senders.

### For the owner to decide
README.md or NOTES.md names each of these gaps, so they aren't counted as bugs. I saw each one.

1. **A tracker can leave unnoticed, and `status` then says `complete=true`.** With 1 page in flight, a tracker sent `write 0 0`, then `next b` and 40,000 writes behind it, and closed. After the page's `ack`, `status` had `complete=true broken_trackers=0`, with all of those writes unrun. With `switch` in place of `next b`, the guest switched though its client had gone. With 10,000 writes, both were noticed. NOTES.md gives this 64 KB limit for senders, but says without exception that a tracker who leaves while it waits is broken. Should a tracker be allowed to wait at all?
2. **A tracker that breaks during its first `write` isn't counted.** After half a line and a reset, `switch` gave `switched`. A tracker that reconnects for each report is never covered against that.
3. **One `resynced` clears every tracker's break.** Two broke, one `resynced` was sent, and `switch` gave `switched` with a write still missing.
4. **A tracker that restarts its numbering loses writes.** After `write 0 5` had landed, `write 0 1` got `stale 5`, and `status` still had `complete=true`. README.md says that `stale` does no harm, which holds only of a write that's sent again.
5. **A slow terminal stops the server.** With the default log going to a terminal that took about 400 KB a second, one `next` of 65,536 pages took 22 seconds. A `switch` would count that as downtime.

`take` of a page in flight gives `none`, which is already the open question in NOTES.md. That seems right to me, since SPEC.md forbids a second batch.

### What else I tried, and found right
- 450,000 random commands against a model of my own, comparing the replies and every page's log lines.
- 16 senders using `next` and `take` beside a tracker, and then a switch. No page was held twice or went backward, and the destination matched the source.
- 400 trackers that closed, half-closed or reset with writes under way. Each that lost a write was counted as broken.
- Odd lines, numbers and waits up to 2^63 - 1, the 256-byte limit, bad options, the 60-second timeouts, SIGTERM and SIGINT with clients waiting, and a log that was piped, full or unread.
- All 67,108,864 pages in flight and then switched, in README.md's memory. 600,000 scattered `take`s from a reordered queue of 4,194,304 pages, which kept its order.
- Up to 8,000 waiting clients. The listener admitted a burst of thousands out of order, and as slowly as 100 a second, which seems to be the library's way of holding off callers. In one such run a sender got no batch. My script didn't record whether it timed out or was cut off, and it didn't recur.
