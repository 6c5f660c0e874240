# Reviews

## 2027-01-07, of a9a6a76

### Bug: a waiting sender is reset for lack of memory, and its batch is stranded
**Input.** This gives the server exactly the memory that README.md asks for:

    STET_MEMORY=136M LOG_LEVEL=warn tmp/main --listen 127.0.0.1:9000 \
      --pages 1048576 --batch-size 65536 --byte-budget 268435456

1. On one connection, send `next ann 0` 16 times, which puts every page in flight.
2. Send `write PAGE 1799334474976000000` for every page, and read the replies. That generation is a time in nanoseconds.
3. Open 16 more connections. On each, send `status` and read its reply, then send `next s0`, `next s1` and so on. They all wait.
4. Pipeline the 16 `ack`s for ann's batches. Have the senders start reading two seconds later.

**The right answer.** Each sender gets its batch, since the server started with this guest. Failing that, NOTES.md says that a client with no room for a long reply gets `error server full`, and rule 7 says that a refused sender holds no batch.

**What it did.** Fifteen got batches. `s15`'s connection was reset with no reply, yet `batches` lists a batch under `s15`. The log has `task stopped: Memory`. That sender never learned the id, so its 65,536 pages stay in flight, and the migration can't complete until an operator finds the batch and has it taken over. No write is lost, and `complete` stays false.

It happened in all 9 runs at this size, even with senders that were only 0.2 seconds late. With 2,097,152 pages and `STET_MEMORY=256M`, 3 of 32 senders were stranded. It's narrow, though. I didn't see it with generations of 16 digits or fewer, with senders that read at once or that didn't have to wait, with 16 MB more memory, or in one run with the default log level and these senders.

### For the owner to decide
README.md or NOTES.md names each of these gaps, so they aren't counted as bugs. I saw each one.

1. **A tracker can leave unnoticed, and `status` then says `complete=true`.** With 1 page in flight, a tracker sent `write 0 0`, then `next b` and 40,000 writes behind it, and closed. After the page's `ack`, `status` had `complete=true broken_trackers=0`, with all of those writes unrun. With `switch` in place of `next b`, the guest switched though its client had gone. With 10,000 writes, both were noticed. NOTES.md gives this 64 KB limit for senders, but says without exception that a tracker who leaves while it waits is broken. Should a tracker be allowed to wait at all?
2. **A tracker that breaks during its first `write` isn't counted.** After half a line and a reset, `switch` gave `switched`. A tracker that reconnects for each report is never covered against that.
3. **One `resynced` clears every tracker's break.** Two broke, one `resynced` was sent, and `switch` gave `switched` with a write still missing.
4. **A tracker that restarts its numbering loses writes.** After `write 0 5` had landed, `write 0 1` got `stale 5`, and `status` still had `complete=true`. README.md says that `stale` does no harm, which holds only of a write that's sent again.
5. **A slow terminal stops the server.** With the default log going to a terminal that took about 400 KB a second, one `next` of 65,536 pages took 22 seconds. A `switch` would count that as downtime.

`take` of a page in flight gives `none`, which is already the open question in NOTES.md. That seems right to me, since SPEC.md forbids a second batch.

### What else I tried, and found right
- 450,000 random commands against a model of my own, comparing the replies and every page's log lines.
- 16 senders using `next` and `take` beside a tracker, and then a switch. No page was held twice or went backward, and the destination matched the source.
- 400 trackers that closed, half-closed or reset with writes under way. Each that lost a write was counted as broken.
- Odd lines, numbers and waits up to 2^63 - 1, the 256-byte limit, bad options, the 60-second timeouts, SIGTERM and SIGINT with clients waiting, and a log that was piped, full or unread.
- All 67,108,864 pages in flight and then switched, in README.md's memory. 600,000 scattered `take`s from a reordered queue of 4,194,304 pages, which kept its order.
- Up to 8,000 waiting clients. The listener admitted a burst of thousands out of order, and as slowly as 100 a second, which seems to be the library's way of holding off callers. In one such run a sender got no batch. My script didn't record whether it timed out or was cut off, and it didn't recur.

## 2027-01-07, second review, of a2692b0

The code hasn't changed since the review above, so its bug and its five gaps are still open.

### Bug: senders that wait for work get `error server full`, with most of the memory free
**Input.** This gives the server the memory that README.md asks for:

    STET_MEMORY=136M tmp/main --listen 127.0.0.1:9000 \
      --pages 1048576 --batch-size 65536 --byte-budget 268435456 2>log

1. Start 16 ordinary senders together. Each has a connection of its own, and repeats this: send `next NAME`, read the batch at once, copy for 0.3 seconds, and `ack` it.
2. Write nothing. Once `await 0` is ready, send `status`, and then wait for 35 seconds.

**The right answer.** `status` has `waiting_senders=16`, and all 16 wait until there's a page or a switch. README.md says that "senders wait in line, by default with no limit". NOTES.md allows `error server full` when there's no room for a long reply, but no page is dirty, so there's no reply to make. The server was using 54 MB of its 136.

**What it did.** In all 10 runs, `waiting_senders` was 8 to 10. The other 6 to 8 senders got `error server full` after about 30 seconds, and were cut off. They held no batch, and no write was lost.

**The same trouble shows in two other ways.** Start that server afresh, open 24 connections, and send one `next` on each at the same moment. Sixteen get batches. Acknowledge none.

- **`WAIT_MS` isn't kept.** With `next NAME 5000`, the other eight should get `none` after about 5 seconds. They got it one at a time, after 6, 11, 16, 21, 26, 31, 36 and 41 seconds. That was in 2 of 3 runs.
- **An operator can't `show` a batch.** With a plain `next NAME`, `status` had `waiting_senders=1`, and seven senders were cut off as above. Meanwhile, `show` of a batch in flight hung for 30 seconds and then got `error server full`, with 70 MB in use. That's the command for taking over a dead sender's batch. It happened in all 3 runs with `LOG_LEVEL=warn`, and in 2 of 7 with the default level. With 17 senders, so that just one was waiting, `show` failed in the same way.

**How far it goes.** It needs large batches, and a memory limit near README.md's figure. The first input also failed with 152M, but not with 200M or 272M. Senders were also cut off with 4,194,304 pages in 496M, and with 262,144 pages in 46M and batches of 16,384. I didn't see it with batches of 8,192 or fewer, or with no `STET_MEMORY` on a machine of 24 GB. Unlike the bug above, it needs no long generations and no late reader.

### What else I tried, and found right
- **Long runs.** A million aborted switches, a million empty `next`s, 1.6 million `await`s with differing goals, and 60,000 clients that reset their connections. Memory didn't keep growing.
- **README.md's memory with the default log,** to a file or to a pipe that nobody read, with every page rewritten in flight. It was enough for one sender, from 1,000 to 1,048,576 pages.
- **Slow and odd senders.** Some kept several `next`s outstanding while they copied, some polled with `next NAME 0`, and some closed their sending side after one command. One that didn't read its replies never held up the line.
- **Races.** 600 rounds of two `switch`es, a write and the last `ack` in random order. A write was either recorded with no switch made, or counted as late. A server that was suspended past a switch's time aborted it, though the last `ack` had arrived.
- **Trackers** cut off at every byte of three writes, or sending HTTP, TLS or STUN after a write. Each break was counted, and no part of a line was run.
- **Load.** A full listener refused newcomers, and kept its trackers and its waiting sender. Beside eight trackers that flooded it, `status` took under 3 ms, and `switch 50` under 54 ms. Three bursts of 8,000 connecting senders all got their batches, so I couldn't repeat the miss above.
- **The rest.** The rates against a known pace, an `await` through a brief dip, a million log lines through a pipe, closed standard streams, a second server on the same port, and an old id after a restart.
