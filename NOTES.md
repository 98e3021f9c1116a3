# Notes

## Rules that must always hold
1. Watching my program never changes what it does, even if a probe reads a bad address. Nor can a probe hang it, since a probe is short and has no loops.
2. A call's time runs from its own entry to its own return, however it recurses and whichever cores it runs on. If the entry wasn't seen, I'm told so, and get no guess. The time is never negative, whatever events the tracer is shown.
3. Every event that matches a probe is counted, discarded on purpose, reported as dropped, or still held, and only one of those. If its callers show that it's outside any request, it's never reported as one that a limit kept from being held.
4. A held event is kept or discarded only by its request's outermost call, whether or not the simulator gives callers. It shows up in my table only if that call met every condition that I gave.
5. The tracer never holds more memory than I allowed, however busy the program gets.
6. Only calls that an attached probe needs take room in `Limits.open_calls`.
7. A snapshot's totals are exactly those of all the cores together, and taking one disturbs nothing.
8. Every filter, key, histogram, variable, condition for keeping and list that I give a probe takes effect, or attaching is refused and nothing changes.
9. An event never reads a value from a variable that no attached probe sets.
10. A table says how many events the tracer found that it had missed since that probe was attached or last restarted.
11. No qualifying request that's left out of a list took longer than one that's in it, and a list with room to spare leaves none out. README.md says which requests qualify.
12. A listed request shows only its own events, in order, and each of its matching events is either shown or counted in `not_shown`. A list affects no row or ledger, its own probe's or another's.
13. Nothing that was counted before a restart shows in that probe's rows after it, and a restart changes no variable and no other probe's table.

## Other rules that a user would notice
### Counting
- An event whose filter can't be worked out counts as matched and dropped, since it might have matched.
- Probes at the same place fire in the order that they were attached.
- A table's keys are shared by the cores, so a row is never partly counted because the table was full. The first keys to arrive get the rows.
- A percentile is an upper bound: the top of a bucket, or the maximum if that's lower.

### Requests
- A request that hops between threads isn't followed.
- If a variable's last setter is detached while an event is held, the event's conditions for keeping find the variable unset.
- A request that's unwound without returning is cut off, as one that crashes is.
- A kept event counts on the core where its request returned.
- An event that would be held is dropped, and not discarded, if its request's entry wasn't remembered. That includes the inner calls of a recursive request that began before the probe did.
- An event is only dropped as `no_callers` if there's no other reason not to hold it, apart from `hold_full`. So if the callers that it does give show that its request began unseen, the reason is `no_request`.

### Lists
- A request that's running when its probe is restarted is listed whole, with its events from before the restart too.
- A request isn't listed if one of its conditions for keeping can't be worked out.
- A listed request's figures print without commas, as a row's do, and its heading says "cycles" even for 1. Each request's columns are as wide as its own events need.

### Variables
- A variable takes one of `Limits.variables` while any attached probe names it, and starts unset in each new thread.
- A variable is lost if a change to it is dropped. A gap loses even the variables that no attached probe sets.
- For a probe that sets a variable, "counted" means that the variable was set.

### The machine
- `run_until` finishes each time slice that it starts, so some events may be later than the time that was asked for.
- The machine gives a new thread the lowest free number. A bad address, an overflow or a stack overflow in the program ends only that thread.
