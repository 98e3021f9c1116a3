# Reviews

## 2027-01-07, at 736130b
I found one bug, which is minor. I found no wrong count, time or list, and nothing wrong with `restart`.

### What I tried
All of this was from a separate program that imports the package.
- README.md's two programs, and the demo.
- 500 random runs of recursive payments with many ties, on 1 to 5 cores, with a full table and a list, each restarted 19 times. All 9,500 tables agreed with a model of my own, in their ledgers, rows, medians and lists.
- The least and greatest Int in each scale, loads at both ends of memory, and names that are empty or have wide characters or a newline.
- 201 patterns of evenly spaced keys, at 262,144 rows each. The slowest took 15 ms. Printing 300,000 rows and charting a million buckets took under 1 s together.
- A value a million levels deep as a filter, a key, a histogram, a variable and a condition for keeping. Each was refused as `too_long`.
- Full allowances against the process's real memory, and the gaps that README.md and NOTES.md name (see below).

### Bug: a detached probe can stop later probes from timing a thread
**Input.** On the default machine, one thread runs `serve()`, which calls README.md's `pay(7, 100)` 1,000 times. The tracer has `Limits { open_calls: 1 }`.
1. Attach `on_any_return().histogram(elapsed())` before the thread starts, run to cycle 150, and detach it.
2. Attach "times", `on_return("pay").histogram(elapsed())`, and run to the end.

**Right answer.** `999 matched = 998 counted + 1 dropped`, where the one is the payment that was already running. That's what it gives if the first probe was never attached. The comment on `Limits.open_calls` says of calls, "Only those that a probe needs take room", and the only attached probe needs one at a time.

**What it did.** `999 matched = 0 counted + 999 dropped`, all as `too_many_calls`. The drops are reported, but no payment on that thread is timed for as long as `serve` runs.

With the default `Limits`, it happens when `serve` is inside 31 other calls: 0 of 1,000 payments are counted, against 999 without the earlier probe.

### For the owner to decide
These follow README.md or NOTES.md, but could hurt a user. The limits are the default ones.
1. **An interval's table can look whole when it lacks the slowest request.** Start 32 of `pay(7, 5000)` and then `pay(8, 7000)`, with README.md's "slow" probe and `list_slowest(1, 5)`. Restart at cycles 4,000 and 8,000. The first table reports the 33rd thread's event as dropped. All the payments return in the second, which says only `32 matched = 32 counted`, and calls one of merchant 7's the slowest.
2. **One probe can use up the room for another's held events, and it's the long requests that lose.** Take two calls of `serve`, with 20 and 300 payments. Alone, `on_return("serve").histogram(elapsed()).keep_if_slower("serve", 1000)` has a maximum of 31,801. Beside `on_entry("bank").keep_if_slower("serve", 1000)` it has 2,121, and one drop as `hold_full`.
3. **A restart doesn't start the ledger from 0 if events are held,** though the ticket says that it does. This is NOTES.md's open question. In item 1, the two tables' `matched` add up to 65, for 33 events.
4. **A table doesn't report unwatched time before the first event that the tracer sees, or after the last.** With `on_entry("pay")` attached from the start, watch `serve` only from cycle 5,000 to 6,000, and restart at 8,000. The table says `9 matched = 9 counted` and nothing more, after more than 70 payments. The later gap shows in the next table, and the earlier one in none.
5. **One missed event stops a counter for the rest of its thread's life.** `on_entry("pay").set("n", variable_or("n", 0).plus(1))` dropped all 98 later payments as `lost_variable`, since it has to read the variable to set it again.
6. **A machine that's put back is counted twice, with no sign in the table.** Running the same 100 payments again gave `200 matched = 200 counted`.
7. **The process can grow by more than the allowance.** Filling 300 MB with 504 probes, each with a key and a histogram, grew it by 304 MB. Filling 1,500 MB grew it by 1,594 MB, while 30 MB held. The standard library's estimate of the tracer itself was within the allowance each time, and README.md leaves out the scratch space of `attach`, so I don't count this as a bug.
