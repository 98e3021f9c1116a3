# probes
This package finds out which calls are slow in a running simulated machine, and why, without stopping the machine or changing what it does. You attach small probes to the entries and returns of its functions. They gather counts, histograms and lists of the slowest requests inside a fixed memory allowance, and you can read those as tables at any time.

## A first program
In your own program's folder, run `stet add DIR acme/probes`, where DIR is this folder and `acme` is any scope that you like. Put this in src/main.stet, and run it with `stet run src/main.stet`.

```stet
import acme/probes { Tracer, on_entry, on_return }
import acme/probes/assembly { Function, link }
import acme/probes/machine { Machine }
import acme/probes/values { argument, elapsed }
import acme/probes/words { Memory }

fn main() {
  // pay(merchant, delay) calls a bank, which takes that long to answer.
  program = link([
    Function { name: "pay", code: [:call(0, "bank", [:r(0), :r(1)])] },
    Function { name: "bank", code: [:sleep(:r(1))] },
  ])

  var machine = Machine(program, Memory(1024))
  var tracer = Tracer(machine.layout(), allowance: 1 << 20)
  tracer.attach("times", on_return("pay").by("merchant", argument(0)).histogram(elapsed()))
  tracer.attach("slow", on_entry("bank").by("merchant", argument(0)).keep_if_slower("pay", 1000))

  machine.spawn("pay", [7, 100])
  machine.spawn("pay", [7, 200])
  machine.spawn("pay", [8, 5000])
  machine.run_until(10_000, event => tracer.observe(event))
  Console.print(tracer.snapshot().text())
}
```
```text
times: 3 matched = 3 counted
  merchant  count   min  mean     p50     p99   max
  7             2   103   153   <=127   <=203   203
  8             1  5003  5003  <=5003  <=5003  5003

slow: 3 matched = 1 counted + 2 discarded
  merchant  count
  8             1
```

The probe named "times" measures every payment in cycles, with a row for each merchant. The one named "slow" holds each call of the bank until its payment returns, and counts it only if the payment took over 1,000 cycles. So it points to merchant 8.

demo/main.stet tracks down the slow payments in a busy service, attaching and detaching probes as it runs, and shows one of them call by call. Build it with `stet build demo/main.stet -o tmp/demo`, and run tmp/demo.

## What you can rely on
The compiler enforces that a probe can't change the machine's registers or memory. These main rules are proved for any events, and for any order of attaching, restarting, detaching and observing:
- Every matching event is counted, discarded on purpose, reported as dropped or still held, and only one of those.
- Going by the events that the tracer saw, a return is paired with its own entry or with none, even in a recursion.
- A held event is only counted if its request met every condition that you gave.
- A table's rows are exactly the counted events of all the cores, and its list has the slowest requests that qualified.
- The bytes that are charged never exceed the allowance.

The simulated machine is only tested, and so are means, percentiles, printing, and finding a probe by its name or a row by its key. It's also only tested that the charges cover the tracer's real memory, and that the tracer doesn't panic.

Read [Limits and pitfalls](#limits-and-pitfalls) before you act on a table. [The checking in detail](#the-checking-in-detail) lists the other proofs, and says where each stops.

## Values
A probe works out values from each event, to filter it, group it or measure it. They come from `probes/values`. Each is an Int, and as a condition, anything but 0 is true.

| Value | What it gives |
|-|-|
| `argument(n)` | An argument of the call, as it was passed. |
| `return_value()`, `elapsed()` | On a return, the call's result and the cycles that it took. |
| `function()`, `thread()`, `core()`, `depth()`, `time()` | Where and when the event happened. |
| `register(n)`, `load(address)` | What's in a register or in memory. |
| `variable(name)`, `variable_or(name, initial)` | A variable that a probe has set on this thread. If it's unset, `variable` drops the event, and `variable_or` gives its initial value. |
| `number(n)`, `choose(condition, a, b)` | A constant, or one of two values. |

Values combine as in `load(argument(0).plus(8)).above(500).and_also(elapsed().at_least(90))`. A plain Int will do inside arithmetic or a comparison, but a probe's own calls need a value, as in `.set("flag", number(1))`.

## Describing a probe
Start with `on_entry(name)`, `on_return(name)`, `on_any_entry()` or `on_any_return()`. That alone counts events, and you add to it by a chain of calls.

| Call | What it adds |
|-|-|
| `.when(condition)` | A filter. An earlier one can guard a later one. |
| `.by(title, value)` | A grouping key. |
| `.room_for(rows)` | The most rows that the table can have, which is 256 by default. |
| `.histogram(value)` | A histogram in each row, by powers of two or with `:linear(low, step, buckets)`. |
| `.set(name, value)` | Sets a per-thread variable, in place of keeping a table. |
| `.keep_if(request, condition)` | Holds each event until the enclosing call of `request` returns, and then keeps or discards it. |
| `.keep_if_slower(request, cycles)` | The same, keeping it if that call took longer than `cycles`. |
| `.list_slowest(requests, events)` | A list of the slowest requests that were kept, each with its first events in order. |

A *request* is a thread's outermost call of the function that `keep_if` or `keep_if_slower` names, and what those two test is a *condition for keeping*. An event that's kept goes into the probe's counts or histogram. To see single events, use a list, or group by `time()`.

Some calls can be repeated:
- **`when`:** an event has to pass every filter. They're tried in the order given.
- **`by`:** each adds a key, in the order given.
- **`keep_if` and `keep_if_slower`:** an event is kept only if every condition is true of its request's return. They're tried in the order given, so an earlier one can guard a later one. The first that's false discards the event, and if one that's reached can't be worked out, the event is dropped for that reason. If they name different requests, `attach` refuses the probe.
- **`room_for`:** the last one counts.

`histogram` and `set` can't be repeated. A probe may have one histogram, or set one variable, or neither, and `attach` refuses one that asks for more. Use a probe for each. A probe that sets a variable has no table, so it's also refused if it has keys or conditions for keeping. `list_slowest` can't be repeated either, and is refused on a probe with no condition for keeping.

A probe is compiled to a program with no loops, which may have 256 steps. That's about one for each call that builds its values, and four for `and_also` or `or_else`. Its conditions for keeping have another 256 between them.

## Reading the results
`tracer.snapshot()` has a `Table` for each probe, and `tracer.detach(name)` returns a probe's last one. A table has `rows`, each with a `key`, a `count`, a `count_by_core` and perhaps a `histogram`, which `chart` draws. Its `ledger` says what became of the events:

    matched = counted + discarded + held + dropped

`ledger.dropped_for(reason)` splits up the drops. The reasons include a bad address, an overflow, a full table, and a return whose entry came before the probe was attached.

## The slowest requests
With `.list_slowest(requests, events)`, a table's `slowest` has the `requests` longest requests from all threads and cores, longest first. Of equals, the one whose return was seen first comes first, and keeps its place. A request qualifies if:
- it began after the probe was attached, and has returned with no gap in the events between,
- it returned after the probe's last restart, if there was one,
- it met every condition for keeping, and
- it has an event that can be shown, which is one that the probe held, or dropped as `hold_full`.

Each has its `thread`, `start` and `elapsed`, and its first `events` that can be shown, as they were when they happened. `not_shown` counts all its other matching events, whether they came later or were dropped. An event has `after` and `depth`, both counted from the request's entry, its `function`'s name, a `key` and `labels` as a row has, and a `value` if the probe has a histogram.

They print after the rows. To see one, add `on_any_return` to the first program's first import, and attach this probe too:
```stet
calls = on_any_return().by("merchant", argument(0)).room_for(4).histogram(elapsed())
tracer.attach("calls", calls.keep_if_slower("pay", 1000).list_slowest(1, 10))
```
Its table ends with:
```text
  slowest 1: 5003 cycles on thread 2, from cycle 0
    after  depth  call  merchant  value
     5002      1  bank  8          5001
     5003      0  pay   8          5003
```

## Reporting interval by interval
`tracer.restart(name)` returns a probe's table as a snapshot would give it, and starts its rows, ledger, `missed_events` and list again from nothing. Its next table covers the time since then. It fails with `unknown_probe` if no probe has that name. To report every 4,000 cycles, replace the last two lines of the first program's `main` with:
```stet
for end in [4000, 8000] {
  machine.run_until(end, event => tracer.observe(event))
  Console.print("Up to cycle {end}:")
  for name in ["times", "slow"] { Console.print(tracer.restart(name).text()) }
}
```
```text
Up to cycle 4000:
times: 2 matched = 2 counted
  merchant  count  min  mean    p50    p99  max
  7             2  103   153  <=127  <=203  203

slow: 3 matched = 0 counted + 2 discarded + 1 held

Up to cycle 8000:
times: 1 matched = 1 counted
  merchant  count   min  mean     p50     p99   max
  8             1  5003  5003  <=5003  <=5003  5003

slow: 1 matched = 1 counted
  merchant  count
  8             1
```

The probe keeps its place in the firing order and in snapshots, open calls go on being timed, and variables keep their values. A restart needs no room in the allowance. It clears all of the probe's room, so it takes longer with a large `room_for` or list.

Events that are held at a restart stay held, as merchant 8's does here, and get their fate in the interval where their request ends. The new ledger begins with them, as matched and held. So over several intervals you can add up `counted`, `discarded` and `dropped`, but for `matched`, first take off the `held` of the interval before.

## Detaching a probe
`tracer.detach(name)` removes a probe, gives its memory back and returns its last table. To swap a probe that sets a variable or times calls without a break, attach the new one first.

When the last attached probe that sets a variable is detached, the variable becomes unset in every thread, even where it was lost. Until then it keeps its values, even if the setters that are left never fire. Events that are already held keep their keys and values.

A probe needs the open calls of its request, and of any function at whose return it reads `elapsed()` or an `argument`. Only calls that an attached probe needs take room in `Limits.open_calls`, so detaching forgets the others. A call that a remaining probe needs keeps its entry, its held events and its chance of being listed. One that had found no room stays untimed, and once there's room it counts as one whose entry wasn't seen.

## Watching your own simulator
`probes/machine` runs programs written with `probes/assembly` on several cores. To watch a simulator of your own, give the tracer a `Layout`, and pass it each `Event` (`probes/events`). `callers` is optional, but `keep_if` and `keep_if_slower` need it: an event that would be held, and that gives fewer callers than its depth, is dropped as `no_callers`, even if the tracer saw its whole request. Probes that hold nothing don't need callers. If several of the simulator's functions have the same name, `attach` refuses a probe that uses that name. An event whose core or function isn't in the tracer's layout panics.

## Limits and pitfalls
### Slow calls that you may not see
- **A slow wait can look fast.** The machine runs each time slice to its end, so a thread or a probe can see another core's store early. A wait for a flag that's set after 900 cycles can be timed at 4. A smaller `time_slice` in the machine's `Options` helps, and with 1 that wait takes 904.
- **A request that crashes or hangs leaves no sign in a probe on its own return.** Give a probe on its entry a condition for keeping. That one shows a hung request as held, and a crashed one as dropped for `never_judged`. Neither is listed.
- **`Limits.threads` goes by a thread's number, however few are running.** A thread that started beside 32 others is beyond the default limit, even after they've all ended. Its events can be counted, but those that need its entries, its variables or room to be held are dropped as `too_many_threads`.
- **A request isn't listed if there was no room to remember its entry,** in `Limits.threads` or `Limits.open_calls`, however slow it was. Its drops may have been reported in an earlier interval than the one where it returns.
- **All the probes share a thread's `Limits.held_words`.** So one probe can use up the room for another's held events, which are dropped as `hold_full`. Long requests are the likeliest to lose.
- **Clearing a variable at a request's return defeats a condition for keeping that reads it.** A condition reads its variables after the probes on that return have fired.

If an event that would be held gives all its callers, and neither they nor its own function is the probe's request, it's dropped as `no_request`, whatever the `Limits` are. A filter, key or value that can't be worked out gives its own reason first.

### Missed events
Events that the tracer wasn't shown make a *gap*. They're in no ledger, so a table may be short if its `missed_events` isn't 0, and it then prints a line that says so. A gap is found at the first event after it, and its whole size is added for every probe that's attached at that moment. So a table doesn't report a gap that's still going on, or the events before the first that the tracer saw. A snapshot's own `missed_events` runs from the tracer's start.

After a gap, open calls are forgotten, held events are dropped and the running threads' variables are *lost*. An event that reads a lost variable is dropped as `lost_variable`, until the variable is set again. **So a counter stays lost after a gap,** since a probe such as `.set("n", variable_or("n", 0).plus(1))` has to read it to set it.

### Putting a machine back
The tracer takes the machine to have been put back to an earlier state if the events' sequence goes backwards, or if an event's time is earlier than that of the last event seen on its thread. Then on every thread, open calls are forgotten, held events are dropped and variables are lost. No event counts as missed, and events that happen again are counted again, with no sign of that in a table. Equal times are fine. Times aren't compared across a thread's end, a gap or an earlier putting back, or on threads beyond `Limits.threads`.

**Where the sequence and the time both run on, the tracer can't tell.** That can happen if a machine is put back, and runs unwatched to just the count of events where watching stopped. A return may then be paired with another call's entry, and get that call's arguments and a believable but wrong time. To stay clear of it, give the machine a new tracer when you put it back. To keep the old tracer, only put back a copy that was saved earlier in the run that it's now watching, and watch from the first event after that.

### Memory
`Tracer(layout, allowance, limits)` sets aside memory for threads at once, and `attach` sets aside all that a probe will need, or fails with `over_allowance`. The default `Limits` take about 380 KB, for 32 threads with 32 timed calls, 8 variables and 512 words of held events each. A histogram by powers of two takes 560 bytes for each row on each core. Snapshots, the tables that `restart` and `detach` return, and the scratch space of `attach` and `detach`, are outside the allowance.

**So the whole process can grow by much more than the allowance.** Restarting a million rows took it to over five times the allowance, and replacing probes often took it about 50% over. One run with about 2,500 probes took it 6% over.

A list has its own room, so `Limits.held_words` and a full table never keep an event out of it. It has room for `events` events in each of its `requests`, and as many again for each of `Limits.threads`, since any running request may turn out to be the slowest. An event takes 24 bytes, and 8 more for each key and for a histogram's value. Each of those requests and threads is also charged up to half as much again for the heap's rounding (4 KB at most), and under 200 bytes for its own record. So with one key, a histogram and the default 32 threads, `list_slowest(10, 100)` takes about 260 KB.

### Speed
On one core of the development machine, bench/main.stet takes about 24 ns an event with no probes, most of it the simulation. A count or a histogram brings that to about 40 ns, and a table of a million rows to about 90 ns. Each `attach` or `detach` takes longer the more probes and functions there are, and attaching 10,000 probes takes over 10 s in all. To watch that many functions, use one `on_any_entry()` or `on_any_return()` with `function()` as a key. Each gap in the events, or putting back, takes time for every thread in `Limits`, so don't sample by skipping events.

Conditions for keeping slow down in very deep recursion, since holding an event may read all its callers. On a recursion 100,000 deep, adding one took a probe from 15 ms to 3.7 s.

### Editing a table
You can edit a table's `rows`. `table.row(key)` is quick in a table of any size from a snapshot, `restart` or `detach`, since one with over 256 rows has an index. It searches the rows one by one in a table that you build, or if it sees that you've changed them. If you put new keys in place of just a few of an indexed table's, it may miss those, so give such rows a new `Table`, leaving out `index`.

## The checking in detail
To run all the checks, use `stet prove --thorough` and then `stet test --thorough --scripts`. [engine/README.md](engine/README.md) is a guide to the code.

### What the compiler enforces
A probe can't change the machine, since an event only lends its registers and memory for reading. The compiler also checks that observing an event never allocates or frees, and that clearing a probe for a restart never allocates.

### What's proved, and where each proof stops
`Tracer.observe` is proved to do just what engine/spec/rules.stet says, so read that to see exactly what's meant. The names in parentheses say where the claims are.

#### Probes and ledgers
A probe works out the filters, keys and value that you described, in order, and drops the event at the first that can't be worked out. Arithmetic is exact. A read of memory gives the right bytes, or fails if any of them is at a bad address (`Probe`'s methods, `Tracer.attach`, `Plan.run`, words.stet). That `on_entry`, `plus`, `and_also` and the like build what their names say is only tested.

Each event goes once into the ledger of each probe that's attached there, unless that probe's filters reject it, and into no other. It has one fate, a drop goes under its own reason, and a ledger always adds up (`Tracer.observe`, `Ledger`). This leaves out events that the tracer wasn't shown, and one that's held at a restart is in the `matched` of both intervals.

Observing an event always ends, and no step of a probe's program runs twice (`Tracer.observe`, `bytecode.run`). There's no proved limit on how long it takes.

#### Timing calls
A return is paired with its own entry, or with none. If an attached probe needs a call's entry, and `Limits` has room for it, it's remembered. It's then paired unless events were missed, the machine was put back or the last probe that needed it was detached (`returns_are_paired`, `Tracer.observe`). A return's own entry is judged from the events that were seen, so this doesn't cover a putting back that they don't show.

No call's time is negative, whether a probe reads it or a list shows it. If the sequence or a thread's time shows that the machine was put back, every thread's calls, held events and variables are given up, and that adds no missed events (`times_are_never_negative`, `Tracer`, `Tracer.observe`).

Only calls that an attached probe needs take room in `Limits.open_calls`. Detaching forgets the rest, and leaves the other probes their calls, held events and lists (`Tracer`, `Tracer.detach`). Need goes by a call's function, so the inner calls of a recursive request take room too, as do calls whose returns a filter will reject.

#### Held events
A held event is judged when its request returns, and never when an inner call does. It's counted if all of the probe's conditions are true and the table has room for its key, and not otherwise. If its request is cut off or its probe is detached, it's reported as dropped. A ledger's `held` is the number of events that are really being held (`Tracer`, `Tracer.observe`, `Tracer.detach`).

An event isn't held if it leaves out any of its callers or doesn't fit in `Limits.held_words`, and it's then reported as dropped. If its callers show that it's outside any request, the reason is `no_request`, and never a limit (`Thread.hold`, `Tracer.observe`). But if a limit keeps its filter, key or value from being worked out, it's dropped for that first.

#### Variables
A variable is set and read on the event's own thread, with the probes in the order that they were attached. Probes share a variable if they use the same name, and not otherwise. No event reads a value from a variable that no attached probe sets. Detaching a variable's last setter unsets it in every thread, and detaching changes no other variable (`Tracer`, `Tracer.observe`, `Tracer.detach`, `values_have_setters`). That attaching clears a new variable, and leaves the others alone, is only tested.

#### Tables
A snapshot has one row for each key that was counted since the probe was attached or last restarted. The row's count, its counts by core, and its histogram's least, greatest, sum and count in each bucket are those of that key's events on all cores. The rows add up to the ledger's `counted`, except in a probe that sets a variable, which has none (`Tracer.snapshot`, engine/spec/samples.stet). That the buckets have the scale that you asked for is only tested.

A table's `missed_events`, in a snapshot or from `restart` or `detach`, is the sum of the gaps that were found since its probe was attached or last restarted. A snapshot's own is the sum of them all (`Tracer`'s methods). A gap is only found between two events that the tracer saw.

#### Lists
A list, in a snapshot or from `restart` or `detach`, has the slowest of the requests that qualified, each once, longest first, and equals in the order that they returned. None that's left out took longer than one that's in it, and with room to spare none is left out. Other tables' lists are empty (`Tracer.observe`, `Tracer.snapshot`, `Tracer.detach`, `Ranking`, engine/spec/listing.stet). A request that `Limits` left no room to remember doesn't qualify. If a recursive request began unseen, it's proved that none of its events is held, but only tested that none of its inner calls is listed as a request.

A listed request shows the first of its own thread's events that can be shown, from its entry to its return, in order and with the keys and values that they had. Each of its other matching events is counted in `not_shown`. Nothing is left over from a request that was cut off (`Tracer`, `Tracer.observe`, `Transcript`, engine/spec/listing.stet).

A probe's rows and ledger follow the same rules whether or not it, or any other probe, has a list (`Tracer.observe`, engine/spec/rules.stet). That a whole run gives the same rows and ledgers with lists and without is only tested.

#### Restarting
`restart` returns the probe's rows, ledger, `missed_events` and list by the same rules as a snapshot. It leaves the probe with no rows, missed events or listed requests, and with only its held events in its ledger, so nothing that was counted before shows afterwards. It changes no variable, open call, held event or other probe, nor the probes' order or the bytes used. It only fails if it finds no probe with that name, and then it changes nothing (`Tracer.restart`). That a probe's intervals add up to one long run is only tested.

#### The allowance and refusals
The bytes that are charged never exceed the allowance, and detaching gives back just what attaching took. A refusal changes nothing, and `attach` only says `over_allowance` if the bytes that it names don't fit (`Allowance`, `Tracer.attach`, `Tracer.detach`). That a refusal names the real charge is only tested. So is that the charges cover the tracer's memory, as the standard library estimates it. Nothing limits [the whole process's memory](#memory).

`attach` refuses a probe that has more than one histogram or variable to set, more than one list, or a list and no condition for keeping. It also refuses one whose conditions name different requests, or that names a function that the layout doesn't have, or has twice (`Tracer.attach`). That it accepts a good probe is only tested.

#### What all the proofs leave out
- **Names.** That `restart` and `detach` pick the probe that you named is only tested. The proofs say what they do with the probe that they pick. `Snapshot.table`, `Table.row` and the refusal of a repeated name are only tested too.
- **What a table looks like.** The order of its rows, its titles, labels, means and percentiles, and all printing are only tested.
- **The events.** The proofs go by each event's `sequence`, `time`, `thread`, `depth` and `callers`. That the machine reports those rightly is only tested.
- **Panics.** The proofs say nothing of a call to this package that panics. Only words.stet, which has the arithmetic and the reads of memory, is proved never to panic. That the rest doesn't is only tested.

### What's tested
tests/model.tests runs random recursive programs on several threads while random probes come, restart and go. Their parts are repeated and come in any order. It compares every row, ledger, list and refusal with those of a plain tracer, which reads the calls that described each probe, and the watched machine with an unwatched one. It also compares the tracers under an allowance that refuses some probes, and on a simulator that unwinds calls, leaves out callers, hides events and goes back in time, with its sequence or without.

A probe that's attached late, misses events or isn't given all their callers is compared with one that sees them all, and a tracer that restarts a probe with one that doesn't. `Table.row` is compared with a plain search, and test/lookups.stet times it on 300,000 rows. test/large.stet runs the other large inputs, and tests/pitfalls.tests shows several of the pitfalls above. The machine itself is only tested.
