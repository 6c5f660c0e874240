# Notes

## Open questions about the spec
None.

## Rules that must always hold
1. A page is in at most one batch in flight at a time.
2. A page that's rewritten in flight is queued again only once its earlier copy is acknowledged, and then goes out with its newest generation.
3. The generation that's acknowledged for a page never goes backward.
4. Every batch stays within the batch size and the byte budget, and holds only pages of the guest.
5. The migration is reported complete exactly when every page's latest generation is acknowledged, nothing is in flight, no tracker is broken and no write has ever come late.
6. No write is forgotten: a page whose latest generation isn't acknowledged is queued or in flight. A write that comes after the switch is refused, and counted as late.
7. A sender whose `next` or `take` is refused holds no batch because of it. Even when memory is short, one that reads its replies either gets its batch or holds none.
8. A batch leaves flight only by an `ack` that gives both its id and its holder's name.
9. Unless the server is stopping, a tracker that ends with a write unrun is counted as broken, however much it had sent. Every break counts until the server is told `resynced`.
10. The server switches only for a `switch` that's still unsettled, at a moment when the migration is complete. One that's told `aborted` never switches it. Nobody is told `finished` or `error switched` before the switch.
11. Once switched, it stays switched, and no page is ever in flight again.
12. A `take` either changes nothing, or makes a batch of just the page that was asked for. No other page changes its state or its order in the queue.
13. A sender for whom there's no batch waits for as long as it asked, and doesn't keep any other client from its reply.
14. A `next` or `take` is refused for lack of room for a batch only if it would have made one.

## Other rules

**Batches**
- The byte budget counts the pages' bytes alone, and has to hold at least one page.
- `next` fills its batch as far as the limits allow, but doesn't wait for more pages once one is dirty. A rewrite doesn't move a page in the queue.
- A new limit applies from the next batch. Batches in flight stay as they are, also in `show`.
- At most 10,000 batches are in flight. Beyond that, `next` waits for an acknowledgment.
- A `take` and a waiting sender may both want a page that has just become dirty, or the last room for a batch. Either may get it, and a sender that doesn't keeps its place in line.
- `take` doesn't search the queue. But once it has handed out a sixteenth of the guest's size, one `take` may tidy the queue while every client waits: about 0.6 seconds for the largest guest, at most once in 4 million.
- Batch ids count up from a random number, so none is used twice, and one from before a restart is refused. An id that isn't in flight gets `error no such batch`, whatever the name.
- Rates are averages over the last five seconds. `dirtied` counts the writes that make a page need one more copy, and `sent` counts acknowledged pages.

**Trackers**
- A connection is a tracker once the server has run a `write` from it, whatever the reply, or has reached a line that begins with `write` and a space, even one that's cut short, bad or overlong. A first write that's still behind a wait hasn't been reached. Sending `resynced` doesn't stop it being one.
- A tracker ends cleanly if it closes after whole lines, all of which were run and answered. A reply counts as answered once the system has taken it, even if it's never read.
- Any other end but the server's own shutdown breaks a tracker: a reset, a reply that can't be sent, a timeout, half a line, a bad or overlong line, leaving during a wait, or lack of memory. So one that sends several hundred thousand writes before it reads is blocked, cut off and broken. Pages are handed out as usual while a tracker is broken.
- A waiting tracker's backlog is checked four times a second, and each check sends it to the back of its line. A command that needn't wait may have any amount behind it.
- A tracker's `show` or `batches` waits for memory for a second at most, since its leaving might not be seen meanwhile. It then gets `error server full`, and is broken.

**Waiting and switching**
- A client that disconnects or closes its sending side while it waits gets no reply, takes nothing, and has no later commands run. Its `switch` is aborted, if that's still unsettled when the server notices. If it isn't a tracker and had sent over 64 KB behind the wait, its leaving may go unnoticed, so it may be given a batch or switch the guest.
- A `switch` starts, with its downtime and its `WAIT_MS`, once the earlier replies on its connection have been sent. A stale or refused write doesn't abort it.
- If several outcomes hold as a `switch` starts, it gets the first of `switched`, `aborted broken_tracker`, `aborted timeout` and `aborted shutdown`. Otherwise nothing switches it once its time has passed or a shutdown has begun, even if the server was too busy to say so yet.
- A late write changes no page or rate, and isn't remembered, so the same one counts again each time that it's sent.

**Connections**
- A sender's name has up to 64 letters, digits, `-`, `_` and `.`, and case matters. Any other makes a bad command. Nothing stops two senders from using the same one.
- A line that isn't a command, or is over 256 bytes, gets an error and closes the connection. Numbers go up to 2^63 - 1.
- If there's no room for a connection, or after a wait for memory for a long reply to `show` or `batches`, the client gets `error server full` and the connection is closed. Errors other than that and those for a bad line leave it open.
- With over half of the memory limit in use, a batch's reply is sent at once, and isn't held back for the replies to pipelined commands.
- A connection is closed after 60 seconds of silence before its first command, or partway through a line. Otherwise it may stay silent, so a tracker with nothing to report yet should send `status`. It's also closed if a reply can't be sent for 60 seconds.

**The process**
- The exit code is 2 for a bad option or a guest that won't fit in memory, and 1 for any other failure.
- The log gives `client_left` as the reason if a switch's client leaves. A `switch` that's refused, or that repeats the `switched` line, isn't logged.
- If standard error isn't read in time, log lines are dropped, and a later line says how many.
