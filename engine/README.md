# The engine
Start with tracer.stet, and then follow one event from tracer/observing.stet through dispatch.stet to `Attached.fire` in attached.stet. `stet doc FILE --code` prints a file without its claims and proof steps, which leaves just the lines that run.

The files here and in tracer/ run. Nothing in spec/ or proofs/ is compiled into a program.

## What runs
| Job | Files |
|-|-|
| The tracer's own calls | tracer.stet, tracer/attaching.stet and tracer/observing.stet. |
| Compiling a probe | probe.stet is its description. plan.stet checks that, or gives a reason from refusal.stet. variables.stet numbers its variables, and compiler.stet writes the program that bytecode.stet runs. |
| Handling an event | sites.stet says which probes are at each function, dispatch.stet gives each its turn, and attached.stet fires one. |
| Remembering a thread | threads.stet has its open calls and variables, and held.stet its held events. holding.stet closes calls, and settles the events that waited for them. |
| Counting | ledger.stet has each event's fate. totals.stet has the rows, with their keys in groups.stet and their buckets in histogram.stet. |
| Listing the slowest requests | slowest.stet is the list. It uses ranking.stet to choose the requests, and transcript.stet to store each one's events. |
| Giving results | snapshot.stet has the tables and prints them, and row_index.stet finds a row by its key. |
| Keeping to the allowance | heap.stet works out what memory costs, and allowance.stet charges for it. |

## What the claims are written in
spec/ says what ought to happen, in terms of plain lists, and the running code claims to do just that. Keep the two apart even where they look alike, or one slip would change both. The names in spec/ are `pub` only so that this folder can use them.

| File in spec/ | What it says | What it checks |
|-|-|-|
| rules.stet | What an event or a detaching does. Read this one first. | tracer/, dispatch.stet |
| meaning.stet | What a probe's values mean. | compiler.stet, bytecode.stet |
| state.stet | What's known of a thread. | threads.stet, holding.stet |
| history.stet | Which entry is a return's own. | tracer.stet |
| books.stet | What a probe has gathered. | attached.stet |
| samples.stet | What a table's rows should say. | totals.stet |
| listing.stet | What a list should say. | slowest.stet, transcript.stet |
| tracer.stet | The terms that the tracer's claims use. | tracer.stet, tracer/ |
| theorems.stet | What any probe is told, whatever came before. | tracer.stet |

proofs/ and spec/proofs/ have the lemmas, each file for the module with its name. You only need them when a proof fails.

## Tests
A module's own tests are beside it. Those in ../tests/ use the package as another program would, and ../tests/helpers/ has what they share: the payment service, a second program called billing, and the plain tracer that the real one is compared with. The scripts in ../test/ run the largest inputs.
