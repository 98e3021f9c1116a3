# Notes

## Open questions
- Should a table's `rows` be read-only? In a table of over 256 rows, `Table.row` uses an index, and can't notice every edit without reading every row. It checks their number, and 256 of them. So if a caller puts new keys in place of just a few others, `row` may miss the new ones. Read-only rows would rule that out, but programs that build, sort or filter a table would stop compiling. So they can still be edited, and README.md gives the limit.

## Rules that must always hold
1. Watching my program never changes what it does, even if a probe reads a bad address.
2. A call's time runs from its own entry to its own return, however it recurses and whichever cores it runs on. If the entry wasn't seen, I'm told so, and get no guess.
3. Every event that matches a probe is counted, discarded on purpose, reported as dropped, or still held, and only one of those.
4. A held event shows up in my table only if its request met every condition that I gave.
5. The tracer never holds more memory than I allowed, however busy the program gets.
6. A probe can't hang the program: it's short, and has no loops.
7. A snapshot's totals are exactly those of all the cores together, and taking one disturbs nothing.
8. Every filter, key, histogram, variable, condition for keeping and list that I give a probe takes effect, or attaching is refused and nothing changes.
9. An event never reads a value from a variable that no attached probe sets.
10. A held event is kept or discarded only by its request's outermost call, whether or not the simulator gives callers.
11. A table says how many events the tracer found that it had missed since that probe was attached or last restarted.
12. No qualifying request that's left out of a list took longer than one that's in it, and a list with room to spare leaves none out. A request qualifies if it began after the probe was attached, returned since any restart of the probe and with no gap in the events between its entry and its return, met every condition for keeping, and has an event that the probe held or dropped as `hold_full`.
13. A listed request shows only its own events, in order, and each of its matching events is either shown or counted in `not_shown`.
14. Adding a list to a probe changes no row or ledger, its own or another probe's.
15. Nothing that was counted before a restart shows in that probe's rows after it.
16. A restart changes no variable, and no other probe's table.
17. No call's time is ever negative, whatever events the tracer is shown.
18. Only calls that an attached probe needs take room in `Limits.open_calls`.
19. An event whose callers show that it's outside any request is never reported as one that a limit kept from being held.

## Other rules that a user would notice
- A request is the outermost call of the function that the probe names, on one thread. A request that hops between threads isn't followed.
- A kept event goes into its probe's counts or histogram. Only a list of the slowest requests shows single events, though grouping by the time gives a row for each one.
- An event whose filter can't be worked out counts as matched and dropped, since it might have matched.
- Probes at the same place fire in the order that they were attached. Held events are judged after the probes on their request's return have fired.
- A table's keys are shared by the cores, so a row is never partly counted because the table was full. The first keys to arrive get the rows.
- A kept event counts on the core where its request returned.
- An event that would be held is dropped, and not discarded, if it's in no request or its request's entry wasn't remembered. That includes the inner calls of a recursive request that began before the probe did.
- An event is only dropped as `no_callers` if there's no other reason not to hold it, apart from `hold_full`. So if the callers that it does give show that its request began unseen, the reason is `no_request`.
- Events that are still held when their thread crashes, their request is unwound without returning, or their probe is detached are dropped.
- A request that's running when its probe is restarted is listed whole, with its events from before the restart too.
- A request isn't listed if one of its conditions for keeping can't be worked out, or if `Limits.threads` or `Limits.open_calls` left no room to remember its entry.
- A listed request's figures print without commas, as a row's do, and its heading says "cycles" even for 1. Each request's columns are as wide as its own events need.
- A variable takes one of `Limits.variables` while any attached probe names it, and starts unset in each new thread. If a change to it is dropped, reading it drops the event until it's set again or its last setter is detached.
- A condition for keeping reads its variables when the request returns. So if their last setter is detached while an event is held, the condition finds them unset.
- For a probe that sets a variable, "counted" means that the variable was set.
- If the tracer finds that it wasn't shown some events, open calls are forgotten, held events are dropped, and the running threads' variables are lost, even those that no attached probe sets.
- Events before the first that the tracer sees aren't missed events. A machine that's put back has its events counted again, and none as missed.
- A percentile is an upper bound: the top of a bucket, or the maximum if that's lower.
- `run_until` finishes each time slice that it starts, so some events may be later than the time that was asked for.
- The machine gives a new thread the lowest free number. A bad address, an overflow or a stack overflow in the program ends only that thread.
