# Notes

## Open questions about the spec
None.

## Rules that must always hold
1. A page is in at most one batch in flight at a time.
2. A page that's rewritten in flight is queued again only once its earlier copy is acknowledged, and then goes out with its newest generation.
3. The generation that's acknowledged for a page never goes backward.
4. Every batch stays within the batch size and the byte budget, and holds only pages of the guest.
5. The migration is reported complete exactly when every page's latest generation is acknowledged, nothing is in flight, no tracker is broken and no write has ever come late.
6. No write is forgotten: a page whose latest generation isn't acknowledged is queued or in flight. A write that comes after the switch is refused, and counted as late.
7. A sender whose `next` or `take` is refused holds no batch because of it. Even when memory is short, one that reads its replies either gets its batch or holds none.
8. A batch leaves flight only by an `ack` that gives both its id and its holder's name.
9. Unless the server is stopping, a tracker that ends with a write unrun is counted as broken, however much it had sent. Every break counts until the server is told `resynced`.
10. The server switches only for a `switch` that's still unsettled, at a moment when the migration is complete. One that's told `aborted` never switches it. Nobody is told `finished` or `error switched` before the switch.
11. Once switched, it stays switched, and no page is ever in flight again.
12. A `take` either changes nothing, or makes a batch of just the page that was asked for. No other page changes its state or its order in the queue.
13. A sender for whom there's no batch waits for as long as it asked, and doesn't keep any other client from its reply.

## Other rules
- Every page starts dirty, at generation 0, so one that the guest never writes is still sent.
- A write whose generation isn't above the page's latest changes nothing, and gets `stale`. So a tracker numbers a page's writes from 1, and never gives two the same generation.
- The byte budget is for each batch, and counts the pages' bytes alone.
- A dead sender's batch is never requeued on a timer, since that sender may still be copying. It stays in flight until it's acknowledged.
- Nothing survives a restart, not even the count of broken trackers. Every page goes out again at generation 0, so the destination has to start afresh too.
- The log keeps a line for each page. Every client waits while a batch is logged: about 0.1 seconds for 65,536 pages to a file, and far longer to a slow terminal.
- `next` hands pages out in the order they became dirty, and a rewrite doesn't move a page in the queue. A batch leaves as soon as one page is dirty, without waiting to fill.
- A `take` and a waiting sender may both want a page that has just become dirty, or the last room for a batch. Either may get it, and a sender that doesn't keeps its place in line.
- `take` doesn't search the queue. But once it has handed out a sixteenth of the guest's size, one `take` may tidy the queue while every client waits: about 0.6 seconds for the largest guest, at most once in 4 million.
- A new limit applies from the next batch. Batches in flight stay as they are, also in `show`.
- At most 10,000 batches are in flight. Beyond that, `next` waits for an acknowledgment, and `take` gets `none` unless its page is done.
- A sender that disconnects or closes its sending side while it waits leaves the line with no reply, takes nothing, and has no later commands run. If it had sent over 64 KB of those, its leaving may go unnoticed, and it's given a batch, unless it's a tracker and is cut off first. At a shutdown, waiting senders get `none`.
- `await` and `switch` treat their connections as `next` does. So a `switch` that has to wait is aborted if its client closes its sending side.
- A `switch` starts, with its downtime and its `WAIT_MS`, once the earlier replies on its connection have been sent.
- If several outcomes hold as a `switch` starts, it gets the first of `switched`, `aborted broken_tracker`, `aborted timeout` and `aborted shutdown`. Otherwise nothing switches it once its time has passed or a shutdown has begun, even if the server was too busy to say so yet.
- A switch is logged at the level `info`, and an abort as a warning. The reason for a client that leaves is `client_left`. A `switch` that's refused, or that repeats the `switched` line, isn't logged.
- A late write isn't remembered, so the same one counts again each time that it's sent.
- A tracker must read its replies. One that leaves while it waits in `next`, `await` or `switch` is broken, since that line was never answered. So is one that sends several hundred thousand writes before it reads, which is blocked and then cut off.
- A waiting tracker's backlog is checked four times a second, and each check sends it to the back of its line. So as a sender it may be passed over for as long as others are waiting.
- A tracker's `show` or `batches` waits for memory for a second at most, since its leaving might not be seen meanwhile. It then gets `error server full`, and is broken.
- A reply counts as answered once the system has taken it. So a tracker that closes without reading may still end cleanly, but only if all of its lines were run.
- `resynced` clears only the breaks that the server has seen so far, and a tracker that sends it is still a tracker.
- Batch ids count up from a random number, so an id from before a restart is refused.
- A sender's name has up to 64 letters, digits, `-`, `_` and `.`, and case matters. In `next`, `take` or `ack`, any other makes a bad command. Nothing stops two senders from using the same one.
- An `ack` of an id that isn't in flight gets `error no such batch`, whatever the name.
- A line that isn't a command, or is over 256 bytes, gets an error and closes the connection. Numbers go up to 2^63 - 1.
- If there's no room for a connection, or after a wait for a long reply to `show` or `batches`, the client gets `error server full` and the connection is closed. So does a sender, at once, if its `next` or `take` would make a batch with more than about 84% of the memory limit in use. Other errors leave the connection open.
- A connection is closed after 60 seconds of silence before its first command, or partway through a line. Otherwise it may stay silent, so a tracker with nothing to report yet should send `status`. It's also closed if a reply can't be sent for 60 seconds.
- If standard error isn't read in time, log lines are dropped, and a later line says how many.
