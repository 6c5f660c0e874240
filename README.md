# Dirty page dispatch server

A TCP server for testing live migration. A tracker reports the pages that a guest writes, and senders wait for batches of dirty pages, copy them and acknowledge them. A page that's rewritten in flight is queued again only after its earlier copy is acknowledged. At the end, an operator pauses the guest and switches it over to the destination.

## Running it

    stet build
    tmp/main --listen 127.0.0.1:9000 --pages 3

`--pages` is the guest's size, up to 67,108,864 pages. The other options are `--page-size` (4096 bytes), `--batch-size` (256 pages, up to 65,536) and `--byte-budget` (1,048,576 bytes a batch).

Allow 120 bytes of memory for each page, and 16 MB more. The server doesn't start if the guest won't fit its limit, which is the machine's or the container's memory unless you set one, as in `STET_MEMORY=2G`.

If other clients take up so much that there's no room for a batch, the sender that asked for it gets `error server full` and is disconnected, and no batch is made.

Every page starts dirty, at generation 0. Nothing is saved, so a restart begins a new migration. Any client may send any command, so listen only where the test's own machines can connect.

The log is JSON on standard error, with a line for each page that's batched, acknowledged or requeued, a line for the switch, and a warning for each broken tracker, aborted switch and late write. Other clients wait while a batch is logged, so with large batches, set `LOG_LEVEL=warn` to leave the pages out. That leaves out the switch too, whose figures you can still get from `switch`.

**A slow terminal holds the server up.** With the log going to one that took 400 KB a second, a `next` of 65,536 pages kept every client waiting for 22 seconds, which a `switch` would count as downtime. Send the log to a file.

## The protocol

Each command is one line, and gets one line in reply. Commands may be pipelined, but read the replies as they come, and all of them before you disconnect, or later commands may be lost. A refusal is `error` and a reason.

| Command | Reply |
|-|-|
| `write PAGE GENERATION` | `ok`, or `stale LATEST` if the generation isn't above the page's latest. After the switch, `error switched` takes the place of `ok` |
| `next SENDER [WAIT_MS]` | `batch ID PAGE:GENERATION …`, or `none` once `WAIT_MS` has passed. Senders wait in line, by default with no limit. After the switch it's `finished` |
| `take SENDER PAGE` | At once, without joining the line of senders: `batch ID PAGE:GENERATION` with just that page, at its latest generation. It's `done GENERATION` if that's already acknowledged, and otherwise `none` if the page is in flight or 10,000 batches are. After the switch, `finished` takes the place of those. A page outside the guest always gets `error no such page` |
| `ack ID SENDER` | `ok`, or `error batch held by NAME` if `SENDER` isn't exactly the name that took the batch. Send it, on any connection, once all of the batch's pages have landed |
| `set batch_size PAGES`, `set byte_budget BYTES` | `ok` |
| `resynced` | `ok`. It says that every unanswered write has been sent again, and sets `broken_trackers` to 0 |
| `await MOST [WAIT_MS]` | `ready LEFT`, once at most `MOST` copies are left and no tracker is broken, or `none` once `WAIT_MS` has passed or at a shutdown. It may miss a dip that's over at once. After the switch it's `finished` |
| `switch [WAIT_MS]` | `switched downtime_ms=D final_copies=F total_copies=T`, `aborted REASON` or `error already switching`, as below |
| `status` | The counts, rates, limits and phase, as below |
| `page PAGE` | The page's state, and its latest and acknowledged generations |
| `batches` | `batches ID:SENDER …`, for those in flight, oldest first |
| `show ID` | That batch again, as `next` or `take` gave it |

Here is a session, such as one with `nc 127.0.0.1 9000`. Your batch ids will differ.

    > next ann
    batch 5170 0:0 1:0 2:0
    > write 1 7
    ok
    > next bob 0
    none
    > ack 5170 ann
    ok
    > next bob
    batch 5171 1:7
    > ack 5171 bob
    ok
    > status
    status complete=true dirty=0 in_flight=0 done=3 writes_per_second=0.2 dirtied_per_second=0.2 sent_per_second=0.8 waiting_senders=0 batch_size=256 byte_budget=1048576 broken_trackers=0 phase=copying left=0 late_writes=0

`left` counts the copies still to be acknowledged if nothing more is written: one for each page that's dirty or in flight, and one more for each that's been rewritten in flight. **A migration is catching up if `left` is falling.** The rates don't show that: in one that never converged, `sent_per_second` was mostly above `dirtied_per_second`.

Rates are averages over the last five seconds. `dirtied` counts the writes that make a page need one more copy, and `sent` counts acknowledged pages. `complete` covers the writes reported so far, and any new one takes it back, so start the guest at the destination only once `switch` says so.

**A tracker that restarts its numbering loses writes.** Each gets `stale` until it's above the page's latest generation, and the page isn't copied again. Nothing counts that as a break, so the guest can still be switched. A page's generations have to keep rising for the whole migration, even if the tracker restarts.

**If a tracker's connection breaks,** writes may have been lost. A connection is a tracker once the server has run a `write` from it, whatever the reply, or has reached a line that begins with `write` and a space, even if that line is cut short, bad or overlong. It ends cleanly if the client closes after whole lines, all of which were run and answered. Any other end but the server's own shutdown breaks it: a reset, a reply that can't be sent, a timeout, half a line, a bad or overlong line, too much input behind a wait, or lack of memory. Each adds one to `broken_trackers`, and while that's above 0, `status` says `complete=false`. Everything else goes on as usual. To recover:

1. Connect again, and send every write whose reply you didn't read. One that had arrived after all gets `stale`, which does no harm.
2. Read all of the replies.
3. Send `resynced`. It clears the count for all trackers, so if several broke, wait until each has caught up.

If the server only notices the old connection's end after that, the count goes up again and needs another `resynced`.

**A tracker may wait in `next`, `await` or `switch`, but with less than 64 KB (65,536 bytes) of input behind that command.** With that much or more, the server couldn't see it leave. So it's disconnected within a second, with no reply, and counts as broken. A command that needn't wait is never affected. A waiting tracker doesn't keep its place among the senders, so give the two jobs separate connections.

The server can't know of writes that were never sent, or of a connection that ended before the server reached its first `write` and the space after it, such as one whose first write was behind a waiting `next`. So a tracker should recover in this way after any lost connection, even if `broken_trackers` is 0.

**To get one page to the destination now,** `take` it, and copy and `ack` that batch like any other. The other pages keep their order. A page is never in two batches, so if it's in flight already you get `none`, even if it has been rewritten since. `page PAGE` shows which batch has it. Once that's acknowledged, `take` it again.

**Give each sender a name of its own.** The name is all that stops a wrong id from releasing another sender's pages.

**If a sender dies,** its batch stays in flight. Make sure that it has stopped copying, find the batch with `batches`, and have another sender `show` it and copy it. Then `ack` it under the dead sender's name, which `batches` shows.

## Switching over

1. Send `await MOST`, where `MOST` is as many copies as you can afford to wait for with the guest paused.
2. When that's `ready`, pause the guest, and wait until the tracker has read the replies to all of its writes.
3. Send `switch`, with the longest downtime that you'll accept. The phase goes from `copying` to `switching`, and the senders carry on.
4. If the reply is `switched`, start the guest at the destination. Every `next` and `await` gets `finished` from then on, so the senders can stop.

`await` and `switch` wait with no limit by default, and hold up their connection's later commands. Keep that connection open in both directions until the reply comes. Here is a whole switchover of 3 pages:

    operator> await 1
    ann>      next ann
    ann       batch 5170 0:0 1:0 2:0
    tracker>  write 1 7
    tracker   ok
    ann>      ack 5170 ann
    ann       ok
    operator  ready 1
              (the operator pauses the guest)
    operator> switch 500
    ann>      next ann
    ann       batch 5171 1:7
    ann>      ack 5171 ann
    ann       ok
    operator  switched downtime_ms=12 final_copies=1 total_copies=4
    ann>      next ann
    ann       finished

`downtime_ms` runs from the `switch` to the step that completes the migration. `final_copies` counts the copies acknowledged in that time, and `total_copies` all since the server started.

**After an abort,** the phase is `copying` again and nothing else has changed. That `switch` will never switch the guest, so resume it at the source, and start again from step 1.

| Reply | What happened first |
|-|-|
| `aborted write` | A write was recorded, so the guest wasn't paused, or its tracker hadn't caught up |
| `aborted broken_tracker` | A tracker broke, or was broken already. Recover as above before you try again |
| `aborted timeout` | `WAIT_MS` passed. Try a lower `MOST` or a longer wait |
| `aborted shutdown` | The server is stopping. A restart begins a new migration |

**After a lost reply,** keep the guest paused, since it may have switched. A client's leaving aborts its `switch` only if that's still unsettled when the server notices. Connect again and send `switch`:

- If the guest had switched, you get the same `switched` line.
- If it was aborted, this is a new attempt, and its reply counts.
- `error already switching` means that an attempt is still unsettled, perhaps your own. Stay paused, and ask again.

If the server has gone, so has the outcome, unless it's in the log. Nobody started the guest at the destination, so resume it at the source.

**After the switch,** a write that would have been recorded gets `error switched`, and changes no page or rate. It means that the destination is out of date. It adds one to `late_writes`, and `status` says `complete=false` for good, even after `resynced`. A tracker that breaks is counted as before. The phase stays `switched` either way, and so does the reply to `switch`, so it's `status` that shows these.

## What's proved

The proofs cover the server's record of the migration, and what each command does once it's parsed. They assume that there's enough memory. They don't cover reading a command, or most of a reply's text.

These hold for any sequence of commands and broken trackers.

**Pages**

- Until the switch, a write to a page of the guest is recorded exactly when its generation is newer.
- A page whose latest generation isn't acknowledged is always queued or in flight.
- A page's acknowledged generation never goes backward.
- The counts of dirty, in-flight and done pages are exact, and so is `left`.
- Migration is complete exactly when every page's latest generation is acknowledged, nothing is in flight, and `broken_trackers` and `late_writes` are 0.
- Counting a broken tracker adds one to `broken_trackers`, and only `resynced` lowers it, to 0. Neither changes a page, a batch or a limit.

**Batches**

- No page is in two batches in flight, or twice in one.
- A batch has only pages of the guest, each at the newest generation that it had when the batch was made. It's within the batch size and byte budget that were then in force.
- Those limits start as the options give them. Only `set` changes one, to the value given. A value that can't work is refused, and changes nothing.
- `next` hands pages out in the order they were queued, and fills its batch as far as the limits allow.
- A batch is available to `next` whenever a page is dirty and fewer than 10,000 batches are in flight. When one becomes available, the line of waiting senders is woken.
- `take` makes a batch exactly when its page is dirty and fewer than 10,000 batches are in flight. That batch has the next id and just that page. No other page changes its state or its order in the queue.
- A `take` that gives no batch changes nothing. For a page of the guest, its outcome is always `finished` after the switch, and never before. Until then it's `done`, with the latest generation, exactly when that's acknowledged.
- A batch stays in flight, unchanged, until it's acknowledged with its id and its holder's name. Its id is then never used again while the server runs. Any other `ack`, including a repeated one, changes no page, count or rate.
- An acknowledgment requeues exactly those of the batch's pages that were rewritten in flight, and reports just those, with their newest generations.

**Switching**

- The guest switches only for a `switch` that's still under way, and only when the migration is complete. One that has been aborted never switches it. Without a `switch`, the phase stays `copying`.
- A waiting `switch` succeeds at the acknowledgment that completes the migration, unless its time has passed or the server is stopping.
- It's aborted as soon as a write is recorded or a tracker is counted as broken. A stale or refused write doesn't abort it, and nor does the end of another `switch`.
- `downtime_ms` and `final_copies` count from the start of the `switch`, and `total_copies` counts every copy acknowledged.
- Once switched, it stays switched with the same figures, every page's latest generation stays acknowledged, and nothing is in flight.
- After the switch, a write that would have been recorded adds one to `late_writes`, and changes nothing else. Nothing else changes that count.

**Commands and replies**

- Each command is run at most once, and its reply is passed to the connection before that connection's next command is run.
- Only a command, its client's leaving or a broken tracker changes the migration, and a command only with the values that it gives.
- `write`, `ack` and `set` reply `ok` exactly when the change was made. `resynced` always clears the count, and replies `ok`.
- `status` says `complete=true` exactly when the migration was complete as the command ran.
- `next` and `take` each make at most one batch, and reply with the one that they made. A long one is passed to the connection a part at a time, in order. If the connection ends first, the batch stays in flight. Neither makes one unless its latest check of the memory has passed. What that check measures is only tested.
- A command that waits in a line doesn't reserve memory for its reply, before or after.
- When `show` finds the batch that was asked for, it replies with that one.
- When `await` finds few enough copies left and no broken tracker, it replies `ready` with that number.
- `switch` begins at most one attempt. When that's settled, it replies `switched` exactly if the attempt succeeded. If the guest had already switched, it reports that switch.
- Each batch, acknowledgment and late write is passed to the log as it was made, and no other is.
- A connection counts as a tracker from before its first `write` is run, and before a line that begins with `write` and a space is read to its end. Its end is treated as clean only if the client closed after a whole line and every reply was sent, or if the server is stopping. That every other end adds to `broken_trackers` is only tested.

For `next`, `show`, `await` and `switch`, the proofs go one way. That `batch`, `ready` and `switched` are never said at other times, such as when a wait runs out, is only tested. So is that `next` and `await` say `finished` only after the switch.

No index or sum in the server's own code can panic, apart from 64-bit counters that step by one, which are checked at run time.

## What's only tested

- Reading and parsing commands, the rest of the replies' text, including a batch's list of pages and the words of each reply to `take`, and sending them.
- That each way of breaking counts a tracker once, with one warning, and that a clean close, a shutdown and a client that never began a write don't count. That a tracker with 64 KB behind a wait is cut off within a second, and one with less isn't. That one which leaves while it waits for memory is counted.
- That a woken sender is in fact served, promptly and in its turn, that it keeps its place if a `take` gets there first, and that one who has left takes nothing. The proof stops where the line is handed to Stet's `server/waiters`.
- That an `await` or a `switch` is woken when it should be, that a client's leaving aborts its `switch`, and that a timeout or a shutdown ends a wait. After the switch, that every `next` and `await` gets `finished`.
- That each outcome of a `switch` is logged once, and that the other commands are answered as they always were until one is sent.
- The lines that the log writes, and that a log which nobody reads doesn't hold the server up.
- That a guest which the server starts with fits in memory, even with all of its pages in flight. That senders then get their batches even if they all read late, and that those with no batch go on waiting. That leaves out replies to `show` and `batches` that are waiting to be read.
- That when other clients fill the memory, a sender gets `error server full` and holds no batch because of it. A flood that goes on to use over 93% of the limit can end any connection, even partway through a batch.
- The rates, the count of waiting senders, the order of `batches`, timeouts, shutdown, and refusing an id from before a restart.
- That concurrent clients' replies fit one sequential order, also when the limits change, trackers break and resync, and senders disconnect, repeat an `ack`, give a wrong id or finish each other's batches. The same goes for several clients that await, switch and `take` pages while the guest writes.

The server takes `ack`, `resynced` and `switch` on trust. Nothing checks that the guest is paused, that the pages did land, that a sender whose batch was taken over has stopped copying, or that lost writes were sent again.
