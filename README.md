# Dirty page dispatch server

This TCP server is for teams that test the live migration of simulated guests. It keeps track of which memory pages still have to be copied, and says when the guest can safely start at its destination. It never sees what's in a page.

It has three kinds of client. A **tracker** reports each page that the guest writes, with a rising number called a generation. **Senders** get batches of dirty pages, copy them and acknowledge them. An **operator** watches the progress, and at the end pauses the guest and switches it over. A page that's rewritten while a copy is in flight is queued again only once that copy is acknowledged, so an older copy can't land after a newer one.

## Running a migration

Build the server, and start it for a guest of three pages.

```sh
stet build
tmp/main --listen 127.0.0.1:9000 --pages 3 2>dispatch.log
```

Every page starts dirty, at generation 0. A migration then has four steps.

1. Each sender repeats `next`, copies the pages that it's given, and sends `ack`. Meanwhile the tracker sends a `write` for each page that the guest writes.
2. The operator sends `await` with the number of copies that it can afford to wait for with the guest paused. When the reply is `ready`, it pauses the guest, and waits until the tracker has read the replies to all of its writes.
3. The operator sends `switch` with the longest downtime that it will accept, in milliseconds. The senders carry on with any copies that are left.
4. If the reply is `switched`, the operator starts the guest at the destination. The senders are told `finished`, and can stop.

To try that, paste this into `bash` in another terminal. It plays all three parts on one connection, where real clients would each have their own. The comments show the replies, though your batch ids will differ.

```bash
exec 3<>/dev/tcp/127.0.0.1/9000

# This sends a command, prints the reply, and keeps the latest batch's id.
ask() {
  echo "$*" >&3
  read -r reply <&3
  echo "$reply"
  if [[ $reply == "batch "* ]]; then read -r _ id _ <<< "$reply"; fi
}

ask next ann       # batch 5170 0:0 1:0 2:0
ask write 1 7      # ok
ask next bob 0     # none
ask ack "$id" ann  # ok
ask await 1        # ready 1
ask next bob       # batch 5171 1:7
ask ack "$id" bob  # ok
ask switch 500     # switched downtime_ms=0 final_copies=0 total_copies=4
ask next ann       # finished
```

The guest rewrites page 1 while ann is copying it, so bob only gets that page once ann has acknowledged her batch. Nothing is left to copy by the time of the `switch`, so there's no downtime. Press Ctrl-C to stop the server.

## The protocol

Each command is one line, and gets one line in reply. A refusal is `error` and a reason. You may pipeline commands, but read the replies as they come, and all of them before you disconnect, or later commands may be lost.

| Command | What it does |
|-|-|
| `write PAGE GENERATION` | It records a write and gets `ok`. If the generation isn't above the page's latest, it changes nothing and gets `stale LATEST`. |
| `next SENDER [WAIT_MS]` | It waits in line for a batch, and gets `batch ID PAGE:GENERATION …`. |
| `take SENDER PAGE` | It gets a batch of just that page, without waiting. It gets `done GENERATION` if the page's latest generation is already acknowledged, and otherwise `none` if the page is in flight or 10,000 batches are. |
| `ack ID SENDER` | It says that all of a batch's pages have landed, and gets `ok`. Any connection may send it, but a name other than the holder's gets `error batch held by NAME`. |
| `await MOST [WAIT_MS]` | It gets `ready LEFT` once at most `MOST` copies are left and no tracker is broken. It may miss a dip that's over at once. |
| `switch [WAIT_MS]` | It waits for the migration to complete, and gets `switched downtime_ms=D final_copies=F total_copies=T` or `aborted REASON`. |
| `set batch_size PAGES`, `set byte_budget BYTES` | It changes a limit and gets `ok`, unless the value can't work. |
| `status` | It gives the counts, rates and limits, and the phase, which is `copying`, `switching` or `switched`. |
| `page PAGE` | It gives the page's state and batch, and its latest and acknowledged generations. |
| `batches` | It lists those in flight, oldest first, as `batches ID:SENDER …`. |
| `show ID` | It gives that batch again. |
| `resynced` | It says that every unanswered write has been sent again, and gets `ok`. |

A wait has no limit unless you give `WAIT_MS`. When that passes or the server stops, `next` and `await` get `none`. A wait holds up its connection's later commands, and needs the connection to stay open in both directions. After the switch, `next`, `take` and `await` get `finished`. A page outside the guest always gets `error no such page`.

`downtime_ms` runs from the `switch` to the step that completes the migration. `final_copies` counts the copies acknowledged in that time, and `total_copies` counts all since the server started.

In `status`, `left` counts the copies still to be acknowledged if nothing more is written, so a page that's been rewritten in flight counts twice. **A migration is catching up if `left` is falling.** The rates don't show that, since `sent_per_second` can stay above `dirtied_per_second` in one that never converges. Any new write takes `complete=true` back, so **start the guest at the destination only once `switch` says so.**

**Give each sender a name of its own.** The name is all that stops a wrong id from releasing another sender's pages.

**A tracker that restarts its numbering loses writes.** Each gets `stale`, the page isn't copied again, and the guest can still be switched. A page's generations have to start above 0 and keep rising for the whole migration, even if the tracker restarts.

## Recovery

**If a sender dies,** its batch stays in flight. No timer requeues it, since the server can't tell whether the sender is still copying. Make sure that it has stopped, find the batch with `batches`, and have another sender `show` it and copy it. Then `ack` it under the dead sender's name.

**If a tracker's connection breaks,** writes may have been lost. The server adds one to `broken_trackers`, and won't call the migration complete or switch it while that's above 0. The server can't know of writes that it never saw, so a tracker should take these steps after any lost connection, even if the count is 0.

1. Connect again, and send every write whose reply you didn't read. One that had arrived after all gets `stale`, which does no harm.
2. Read all of the replies.
3. Send `resynced`. It clears the count for all trackers, so if several broke, wait until each has caught up. If the server only notices the old connection's end after that, you'll need to send it again.

**If a switch is aborted,** the phase is `copying` again and nothing else has changed. That `switch` will never switch the guest, so resume it at the source, and start again from `await`.

| Reply | What happened first |
|-|-|
| `aborted write` | A write was recorded, so the guest wasn't paused, or its tracker hadn't caught up. |
| `aborted broken_tracker` | A tracker broke, or was broken already. Recover as above before you try again. |
| `aborted timeout` | `WAIT_MS` passed. Try a lower `MOST` or a longer wait. |
| `aborted shutdown` | The server is stopping. |

**If the reply to `switch` is lost,** keep the guest paused, since it may have switched. Connect again and send `switch`. If the guest had switched, you get the same `switched` line, and if it was aborted, this is a new attempt. `error already switching` means that an attempt is still unsettled, so stay paused and ask again. If the server has gone, nobody started the guest at the destination, so resume it at the source.

**If the guest writes after the switch,** the destination is out of date. A write that would have been recorded gets `error switched` and adds one to `late_writes`, and `status` says `complete=false` for good. The phase and the reply to `switch` stay as they were, even if a tracker breaks, so watch `status`.

## Options and limits

`--pages` is the guest's size, up to 67,108,864 pages. The other options are `--page-size` (4096 bytes by default), `--batch-size` (256 pages, up to 65,536) and `--byte-budget` (1,048,576 bytes a batch).

**Any client may send any command,** so listen only where the test's own machines can connect. **Nothing is saved,** so a restart begins a new migration, and the destination has to start afresh too.

**Allow 120 bytes of memory for each page, and 16 MB more.** The server doesn't start if the guest won't fit its limit, which is the machine's or the container's memory unless you set one, as in `STET_MEMORY=2G`. If other clients take the memory in use past about 84% of that, a sender gets `error server full` in place of its batch and is disconnected, and no batch is made. A `next` or `take` that would make no batch is treated as usual. A flood that takes it past about 93% can end any connection, even partway through a batch.

**A tracker may wait in `next`, `await` or `switch`, but only with less than 64 KB (65,536 bytes) of input behind that command.** Otherwise the server couldn't see it leave, so it's disconnected within a second, with no reply, and counts as broken. A waiting tracker also doesn't keep its place among the senders, so give the two jobs separate connections.

The log is JSON on standard error. It has a line for each page that's batched, acknowledged or requeued, a line for the switch, and a warning for each broken tracker, aborted switch and late write. Every client waits while a batch is logged, which takes about 0.1 seconds for 65,536 pages. So with large batches, set `LOG_LEVEL=warn` to keep only the warnings.

**A slow terminal holds the server up, so send the log to a file.** On a terminal that took 400 KB a second, a batch of 65,536 pages kept every client waiting for 22 seconds, which a `switch` would count as downtime.

## What's proved and what's only tested

The proofs cover the server's record of the migration, and what each command does once it's parsed. They assume that there's enough memory. These hold for any sequence of commands and broken trackers.

- No page is in two batches in flight. A batch has only pages of the guest, at their newest generations, and keeps to the limits in force when it's made.
- `next` hands pages out in the order they were queued, and `take` moves only its own page. Each makes at most one batch, and that batch is its reply.
- A `next` or `take` is refused for lack of room for a batch only if it would have made one.
- A batch stays in flight until it's acknowledged with its id and its holder's name. Exactly the pages that were rewritten meanwhile are then queued again.
- A page's acknowledged generation never goes backward, and a page whose latest generation isn't acknowledged is always queued or in flight.
- `write`, `ack` and `set` get `ok` exactly when the change was made, and the server's counts of pages and of copies left are exact.
- `status` says `complete=true` exactly when every page's latest generation is acknowledged, nothing is in flight, and `broken_trackers` and `late_writes` are 0.
- The guest switches only when the migration is complete, and only for a `switch` that no write, broken tracker or timeout has aborted. It then stays switched, with nothing in flight.
- No index or sum in the server's own code can panic, apart from 64-bit counters that step by one.

The rest is only tested, in simulations, against a slow model and on real sockets.

- Tests cover reading and parsing commands, most of the replies' text, the log's lines and the rates. They also check that `batch`, `ready` and `switched` are never said at other times.
- Tests check that every way of breaking counts a tracker, and that a clean close doesn't.
- Tests check that waiting clients are served promptly and in turn, that timeouts, disconnects and shutdowns end their waits, and that concurrent clients' replies fit one sequential order.
- Tests check that a guest fits in the memory given above, not counting unread replies to `show` and `batches`, and that a sender is refused before a shortage can strand its batch.

The server takes `ack`, `resynced` and `switch` on trust. Nothing checks that the guest is paused, that the pages did land, that a sender whose batch was taken over has stopped copying, or that lost writes were sent again.
