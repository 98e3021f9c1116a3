# Notes

## Open questions
SPEC.md is a brief, so these were decided here.
- **What is a request?** Here it's the outermost call of a function that the probe names, on one thread. A request that hops between threads isn't followed.
- **What does keeping an event mean?** Here it goes into its probe's counts or histogram. There's no separate log of events, but grouping by the time gives a row for each one.
- **Do snapshots count against the allowance?** Here they don't, since they belong to the caller.

## Rules that must always hold
1. Watching my program never changes what it does, even if a probe reads a bad address.
2. A call's time runs from its own entry to its own return, however it recurses and whichever cores it runs on. If the entry wasn't seen, I'm told so, and get no guess.
3. Every event that matches a probe is counted, discarded on purpose, reported as dropped, or still held, and only one of those.
4. A held event shows up in my table only if its request turned out to be one that I asked to keep.
5. The tracer never holds more memory than I allowed, however busy the program gets.
6. A probe can't hang the program: it's short, and has no loops.
7. A snapshot's totals are exactly those of all the cores together, and taking one disturbs nothing.
