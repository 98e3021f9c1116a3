# Reviews

## 2027-01-07, at 736130b
I found one bug, which is minor. I found no wrong count, time or list, and nothing wrong with `restart`.

### What I tried
All of this was from a separate program that imports the package.
- README.md's two programs, and the demo.
- 500 random runs of recursive payments with many ties, on 1 to 5 cores, with a full table and a list, each restarted 19 times. All 9,500 tables agreed with a model of my own, in their ledgers, rows, medians and lists.
- The least and greatest Int in each scale, loads at both ends of memory, and names that are empty or have wide characters or a newline.
- 201 patterns of evenly spaced keys, at 262,144 rows each. The slowest took 15 ms. Printing 300,000 rows and charting a million buckets took under 1 s together.
- A value a million levels deep as a filter, a key, a histogram, a variable and a condition for keeping. Each was refused as `too_long`.
- Full allowances against the process's real memory, and the gaps that README.md and NOTES.md name (see below).

### Bug: a detached probe can stop later probes from timing a thread
**Input.** On the default machine, one thread runs `serve()`, which calls README.md's `pay(7, 100)` 1,000 times. The tracer has `Limits { open_calls: 1 }`.
1. Attach `on_any_return().histogram(elapsed())` before the thread starts, run to cycle 150, and detach it.
2. Attach "times", `on_return("pay").histogram(elapsed())`, and run to the end.

**Right answer.** `999 matched = 998 counted + 1 dropped`, where the one is the payment that was already running. That's what it gives if the first probe was never attached. The comment on `Limits.open_calls` says of calls, "Only those that a probe needs take room", and the only attached probe needs one at a time.

**What it did.** `999 matched = 0 counted + 999 dropped`, all as `too_many_calls`. The drops are reported, but no payment on that thread is timed for as long as `serve` runs.

With the default `Limits`, it happens when `serve` is inside 31 other calls: 0 of 1,000 payments are counted, against 999 without the earlier probe.

### For the owner to decide
These follow README.md or NOTES.md, but could hurt a user. The limits are the default ones.
1. **An interval's table can look whole when it lacks the slowest request.** Start 32 of `pay(7, 5000)` and then `pay(8, 7000)`, with README.md's "slow" probe and `list_slowest(1, 5)`. Restart at cycles 4,000 and 8,000. The first table reports the 33rd thread's event as dropped. All the payments return in the second, which says only `32 matched = 32 counted`, and calls one of merchant 7's the slowest.
2. **One probe can use up the room for another's held events, and it's the long requests that lose.** Take two calls of `serve`, with 20 and 300 payments. Alone, `on_return("serve").histogram(elapsed()).keep_if_slower("serve", 1000)` has a maximum of 31,801. Beside `on_entry("bank").keep_if_slower("serve", 1000)` it has 2,121, and one drop as `hold_full`.
3. **A restart doesn't start the ledger from 0 if events are held,** though the ticket says that it does. This is NOTES.md's open question. In item 1, the two tables' `matched` add up to 65, for 33 events.
4. **A table doesn't report unwatched time before the first event that the tracer sees, or after the last.** With `on_entry("pay")` attached from the start, watch `serve` only from cycle 5,000 to 6,000, and restart at 8,000. The table says `9 matched = 9 counted` and nothing more, after more than 70 payments. The later gap shows in the next table, and the earlier one in none.
5. **One missed event stops a counter for the rest of its thread's life.** `on_entry("pay").set("n", variable_or("n", 0).plus(1))` dropped all 98 later payments as `lost_variable`, since it has to read the variable to set it again.
6. **A machine that's put back is counted twice, with no sign in the table.** Running the same 100 payments again gave `200 matched = 200 counted`.
7. **The process can grow by more than the allowance.** Filling 300 MB with 504 probes, each with a key and a histogram, grew it by 304 MB. Filling 1,500 MB grew it by 1,594 MB, while 30 MB held. The standard library's estimate of the tracer itself was within the allowance each time, and README.md leaves out the scratch space of `attach`, so I don't count this as a bug.

## 2027-01-07, second review, at 647ff5b
I found three bugs: a wrong time that takes a rare coincidence, a slow lookup, and a drop under the wrong reason. The code hasn't changed since the review above, so its bug is still open too.

### What I tried
I looked where that review didn't, again from a separate program that imports the package.
- 3,000 random programs with every kind of instruction, crashes, reused thread numbers and 1 to 4 cores. Probes with random filters and values came, restarted and went, with four variables' names competing for room for two. All 312,083 events, 33,455 tables and 60,385 refusals to attach agreed with a machine and a tracer of my own. These runs held no events.
- Programs of 254 to 257 steps, as a chain, as keys and as a branch that's skipped. 256 steps worked, and 257 were refused.
- The largest `Limits`, cores, rows, buckets and lists. Each was refused as `over_allowance`, with no panic.
- 220 patterns of three keys, each with twice as many keys as the table's 262,144 rows. The slowest took 70 ms.
- Deep recursion, threads that share memory, a machine that's put back, and memory while probes come and go (see below).

`pay(merchant, delay)` is README.md's, and `refund` has the same code. The machine and `Limits` are the default ones unless I say otherwise.

### Bug 1: after a machine is put back, a return can be paired with another call's entry
**Input.** Attach README.md's "times", and save a copy of the machine.
1. Run watched to cycle 5,000, spawn `pay(7, 100)`, and run watched to 5,050.
2. Put the saved machine back, spawn `pay(8, 100)`, and run unwatched to cycle 50.
3. Run watched to the end.

**Right answer.** `1 matched = 0 counted + 1 dropped`, as `entry_not_seen`. Only merchant 8's payment returned, and NOTES.md's rule 2 says, "If the entry wasn't seen, I'm told so, and get no guess."

**What it did.** `1 matched = 1 counted`, under merchant 7, with a time of -4,897 cycles and no warning. With `pay(8, 9000)`, it gave merchant 7 a believable 4,003 cycles.

This is rare, since the unwatched run has to stop at the same count of events as the watched one did. In the first case, the thread's time runs backwards. In the second, the events that the tracer sees look like one unbroken run, so perhaps that one can only be warned of.

### Bug 2: comparing two large snapshots by `Table.row` takes minutes
**Input.** Attach `on_entry("pay").by("merchant", argument(0)).room_for(300_000)`. Pay each of 300,000 merchants once, take a snapshot, pay them all again, and take another. Then subtract the counts, as TICKET.md says that the owner does, by calling `before.row(row.key)` for each row of the later table.

**Right answer.** The differences within seconds. README.md speaks of tables of a million rows, and warns of other slow calls but not of this one. Running the payments and taking both snapshots took 0.2 s, and the same subtraction through a `Map` took 0.03 s.

**What it did.** It took 161 s, and gave the right total. 100,000 rows took 8 s, and I stopped 500,000 after 450 s.

### Bug 3: an event outside any request is reported as over `Limits.open_calls` when it isn't
**Input.** With `Limits { open_calls: 2 }`, attach `on_any_return().histogram(elapsed()).keep_if_slower("pay", 1000)`. Run `pay(7, 5000)` and `refund(8, 5000)` to the end.

**Right answer.** The refund's two returns are both dropped as `no_request`, as they are with `open_calls: 3`. No thread ever has more than two calls open, and README.md says that "a drop goes under its own reason".

**What it did.** It gave one as `no_request`, and printed "dropped 1 that had more open calls than Limits.open_calls". The rows are right, but it reads as if a payment's call may have been lost to the limit. With the default `Limits`, it happens with exactly 32 calls open.

### For the owner to decide
I don't count these as bugs, but they could hurt a user.
1. **A thread can see a store before it happens, so a slow wait looks fast.** Thread 0 works for 900 cycles and then sets a flag. Thread 1, on another core, runs `wait()`, which spins until the flag is set. `wait` is timed at 4 cycles, and `keep_if_slower("wait", 500)` discards it. With `time_slice: 1` it takes 904, and is kept. A probe's `load` likewise read the flag as set at cycle 0. events.stet says that different threads' events may be out of order, but nothing says so of memory.
2. **A request that crashes or hangs leaves no sign in a probe on its own return.** Of three requests, one took 104 cycles, one crashed after 9,000, and one was still waiting after a million. With `keep_if_slower` and a list, the table said `1 matched = 1 counted`, and called the first the slowest.
3. **A setter that never fires keeps a stale variable alive.** Set "merchant" on entry to `pay` and on entry to `refund`, and group entries to `bank` by it. Detach the first setter during the first of one thread's 100 payments, each for a different merchant. All 100 were counted under the first merchant, with no drop.
4. **Clearing a variable on a request's return defeats a condition that reads it.** Set "merchant" on entry to `pay`, and to 0 on its return. `on_entry("bank").keep_if("pay", variable("merchant").equals(7))` then discarded merchant 7's call with all the others.
5. **After a burst, even the only thread may never be timed.** Start 32 threads that end at once, and a 33rd that serves payments. A timer that was attached after the others had ended dropped all 96 payments as `too_many_threads`, since `Limits.threads` goes by a thread's number.
6. **The process can need far more than the allowance.** Restarting a million rows of counts took it from 49 MB to a peak of 284 MB, under an allowance of 50 MB, though the table was ignored. Replacing probes of random sizes 20,000 times under 30 MB, with no events, grew it by 45 MB at the peak. That's about 50% over, where README.md's example is 6%. Neither kept growing.
7. **A condition for keeping slows down with the depth of the calls.** With `max_depth` and `open_calls` raised to fit, `on_any_return().histogram(elapsed())` took 15 ms on one recursion 100,000 deep, outside any payment. With `keep_if_slower("pay", 1000)` it took 3.7 s. At 10,000 deep, that made it 50 times slower.
8. **`.set("flag", 1)` doesn't compile,** though a comment in values.stet says that a plain Int can stand wherever a Value does. It needs `number(1)`.
