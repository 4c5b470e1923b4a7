# Will Every Task Finish

This server tells you whether every repeating task on one processor will meet its deadline. You send each task's period, running time, deadline and holds of shared resources, and a `check` returns the longest that each task can take to respond, and why. The server can also find a priority order that works, find how far each task could grow, and plan one priority table for all your operating modes.

It speaks lines of JSON over TCP. It stores nothing and has no sign-in, so keep it on a network that you trust.

## Run a check
Build the server and start it:

    stet build
    tmp/main --listen 127.0.0.1:7400

Then run this in bash, in another terminal. It checks one mode, whose two tasks share a bus. **A mode lists its tasks from the most urgent to the least.**

```bash
ask() { exec 3<>/dev/tcp/127.0.0.1/7400; echo $1 >&3; sed -uE '/"event":"(done|error)"/q' <&3; }
ask '{"call":"check","modes":[{"name":"cruise","tasks":[
  {"name":"gyro","period":10,"running_time":3,"deadline":10,"holds":[{"resource":"bus","ticks":1}]},
  {"name":"camera","period":50,"running_time":9,"deadline":50,"holds":[{"resource":"bus","ticks":4}]}]}]}'
```
```json
{"event":"task","mode":"cruise","task":"gyro","verdict":"passes","deadline":10,"bound":{"ticks":7,"causes":{"running_time":3,"blocking":{"task":"camera","resource":"bus","ticks":4},"preemptions":[]}}}
{"event":"task","mode":"cruise","task":"camera","verdict":"passes","deadline":50,"bound":{"ticks":15,"causes":{"running_time":9,"preemptions":[{"task":"gyro","releases":2,"ticks":6}]}}}
{"event":"checked","mode":"cruise","verdict":"passes","load":"48.00%"}
{"event":"done"}
```

Read the `checked` line first. It says that the mode passes, so no task misses its deadline, and that the tasks use 48% of the processor. Treat any other verdict as a failure.

Each `task` line has a `bound`, which is the longest time from a job's release to its end, and the `causes` that add up to it. Gyro responds within 7 ticks, since it runs for 3 and can wait 4 for camera to let go of the bus. Camera responds within 15, since it runs for 9 and gyro can interrupt it twice, for 6 in all.

## How far you can trust it
**The main promises are proved** of the calculations, for every input. Under the model below, a bound covers every job of its task, and its causes add up. An overloaded set never passes. A recommended order, a planned table and a task that grows by its room all pass the check.

**The rest is only tested.** That includes the scheduling theory that the proofs assume, reading requests and writing replies, the time limits, and serving many callers at once. [The details](#whats-proved-and-whats-only-tested) come after the protocol.

## The model
Scheduling is preemptive, with fixed priorities. A task's jobs come at least a period apart, at any offset, and never suspend themselves. A deadline may be shorter or longer than the period. Each mode is judged alone, and the moment of switching between two modes isn't analyzed.

A hold is the longest that a task keeps a resource at a time, including any holds nested in it. A running time includes the task's holds, and overhead such as task switches. Times are whole ticks, and a fraction is refused. So round running times and holds up, and periods and deadlines down.

Resources use the immediate priority ceiling protocol, so a task is blocked by at most one hold of a less urgent task. A resource's ceiling is the priority of its most urgent user in that mode and that order. **If your system keeps a higher ceiling from another mode, those bounds don't hold, so send its table.**

A *priority table* names every task of every mode, most urgent first, and ranks each mode's tasks however the mode lists them. One name in several modes is one task, whose times and holds may differ by mode. A resource's ceiling is then the priority of its most urgent user in any mode, even where that task is absent or doesn't hold it. Only a mode's own tasks preempt or block.

A *margin* increases every running time and hold by a percentage, rounded up to a whole tick.

## The protocol
A request is one JSON object on one line. The reply has a line for each event, and ends with `done` or `error`. A call sends `{"event":"working"}` after each quiet second.

`{"call":"model"}` returns the model's `assumptions`. The other four calls take `modes`, as above, in which `holds` is optional. `check` and `growth` also take two optional fields:
- `priorities` is a table, such as `["gyro","camera"]`, and each mode's events then come in its order. It must name each task of the request once, and nothing else, or the request is `invalid` and the message names a task at fault.
- `margin_percent` is a margin from 0, the default, to 1000. Verdicts, bounds, causes and load use the increased times. An increased time over 10^15 is `invalid`.

### check
Each mode in turn gets a `task` event for each task, and then `checked`. A check has no time limit.

| Verdict | Meaning | Has a `bound` |
|-|-|-|
| `passes` | The bound is within the deadline. | Always |
| `undecided` | The analysis reached its fixed limit on effort. Treat it as a failure. | Never |
| `misses` | The bound is past the deadline. | Unless it's over 10^15, or too much effort |
| `overloaded` | This task and those above it need more than the whole processor. | Never |

A mode's verdict is the one of its tasks' that is lowest in that table. Its `load` is rounded up.

If the slowest job has to wait for earlier jobs of its own task, the causes include a backlog, such as `"backlog":{"jobs":4,"ticks":248,"elapsed":400}`. Add its `ticks` for those jobs, and subtract `elapsed`, which is the time from the first one's release to the slowest one's.

**A number in `causes` can exceed 2^53, so a client needs whole 64-bit numbers to add them up.** A bound of 298499999999802 ticks can have an `elapsed` of 39402000000000198, which a floating-point number such as JavaScript's would round.

A task that `misses` with no `bound` has `at_least` in the same form, and no other task does. It describes the task's first late job, and counts that job's running time, its blocking, any `backlog`, and every release of a more urgent task before its deadline. **It isn't a bound,** since the true worst response may be longer. Its `ticks` may exceed 10^15. Here gyro is below a log that runs for a long time:
```json
{"event":"task","mode":"m","task":"gyro","verdict":"misses","deadline":1000,"at_least":{"ticks":300000500,"causes":{"running_time":500,"preemptions":[{"task":"log","releases":1,"ticks":300000000}]}}}
```

### order
Each mode gets one `order` event. An order that already passes is returned as it is, as in the first example:
```json
{"event":"order","mode":"cruise","result":"found","order":["gyro","camera"]}
```
| `result` | Meaning |
|-|-|
| `found` | `order` names the tasks, from the most urgent to the least. |
| `impossible` | No order passes. Whichever task in `conflict` is the least urgent of them misses its deadline. |
| `overloaded` | The load is over 100%. |
| `undecided` | No task in `conflict` could be shown to pass as the least urgent of them. Some order may still pass the check. |

### growth
Each task gets a `room` event, and then its mode gets `growth`, with the verdict and load that `check` gives. A mode that doesn't pass gets no rooms. The first example gives:
```json
{"event":"room","mode":"cruise","task":"gyro","spare_ticks":3,"max_running_time":6,"limited_by":{"task":"gyro","verdict":"misses"},"exact":true}
{"event":"room","mode":"cruise","task":"camera","spare_ticks":26,"max_running_time":35,"limited_by":{"task":"camera","verdict":"overloaded"},"exact":true}
{"event":"growth","mode":"cruise","verdict":"passes","load":"48.00%"}
```
A room is for that task alone, with the same order and the same holds. `limited_by` is the least urgent task that would fail after one more tick.
- If its verdict is `misses` or `overloaded`, the room is `exact`, and the check fails with one tick more. If that tick would take the time over 10^15, the check refuses it as `invalid`, and `limited_by` is the least urgent task, `overloaded`.
- If its verdict is `undecided`, `exact` is `false`. Room is only offered as far as half of the limit on effort is enough, so the true room may be far larger.

Rarely, the check is `undecided` on a running time within the room, though every deadline is still met.

With `margin_percent`, the room is how far the task can grow while its mode passes at that margin, which applies to the added time too. `max_running_time` and `spare_ticks` are in your own ticks, before the margin. `limited_by` and `exact` speak of the check at that margin, with one more of your ticks.

### plan
All the modes together get one `plan` event. The first example gives:
```json
{"event":"plan","result":"found","margin_percent":33,"priorities":["gyro","camera"],"ceilings":[{"resource":"bus","task":"gyro"}],"exact":true,"limited_by":{"mode":"cruise","task":"gyro","verdict":"misses"}}
```
| `result` | Meaning |
|-|-|
| `found` | `margin_percent` is the largest at which some table passes the check in every mode, and `priorities` is such a table. |
| `overloaded` | `modes` names those whose load is over 100%, in the order sent. |
| `impossible` | No table passes, even with no margin. Whichever task in `conflict` is the least urgent of them misses its deadline in some mode. |
| `undecided` | With no margin, no task in `conflict` could be shown to pass as the least urgent of them. No other margin was tried, and some table may still pass the check. |
| `timed_out` | The search reached its time limit. If it had found a table, there are `priorities`, `ceilings` and a `margin_percent` at which it passes, and `exact` is `false`. |

Of the tables with that margin, you get the one whose least urgent task has the longest deadline, and so on upward. That goes by a task's shortest deadline in any mode, and with equal deadlines, the name that's later by bytes goes lower. `ceilings` gives each resource's most urgent user, sorted by resource. With very many resources, the event's line can be tens of megabytes.

In a `found` plan, `exact` is `false` only if the limit on effort leaves a larger margin open. `limited_by` is the first mode that fails under this table with one percent more, its least urgent failing task, and that task's verdict. It's left out if that check would pass or be refused.

### The time limit on searches
`order` and `growth` search all modes at once, so the events of different modes come in any order. A mode that isn't finished after 300 seconds (`--search-seconds`) ends with `{"event":"timed_out","mode":…}`, and any `room` that it has sent still holds. For `growth`, that event also has the mode's `verdict` and `load` if they were known, as they always are once it has sent a `room`. A `plan` is one search, with the same time limit.

### Connections
A connection's requests are answered in turn, so a client that sends megabytes of them has to read while it sends. To run calls at the same time, open more connections. Calls take turns at the cores, so a small one doesn't wait for other searches to end.

To cancel a call, close its connection. Within 5 seconds it stops and frees its memory, even if it was waiting. A client that only closes its sending side still gets its answers, and its last line needs no newline.

There are three limits on a slow client:
- A connection is closed after 60 idle seconds between requests, with no `error`.
- A line gets `too_slow` unless it's whole within 60 seconds of when the server starts to read it. Idle time before its first byte doesn't count, and nor does time spent answering earlier requests.
- A client that stops reading its reply is reset after 60 seconds, with no `error`.

A shutdown ends the running calls with `shutting_down`, and resets a client that has stopped reading.

### Errors and limits
An `error` has a `code` and a `message`. After `invalid` the connection stays open. It's closed after `not_json`, `too_long`, `too_slow`, `full` and `shutting_down`.

A line has at most 8 MiB, and 1 to 32 modes. A mode has at most 256 tasks, and a task at most 32 holds. A table has at most 256 tasks, so the modes of a `plan` have at most 256 different task names between them. A time is 1 to 10^15 ticks, and a name is 1 to 64 bytes.

`full` means that the server is crowded, so connect again and send the same request later. Any events that came before it still hold. A caller who is alone never gets it, once any others have been gone for 5 seconds.

The server shares out its memory, which is `STET_MEMORY` if that's set, and otherwise the container's or the machine's. Give it at least 100 MB, or even one request of the largest size can be reset.
- **Requests** that are arriving or running share a third, and one that doesn't fit gets `full` without waiting. Each counts as six times its line, or eight for a `plan`, plus 128 KB, plus 32 KB for each mode of a search. So 500 MB holds three requests of the largest size.
- **Small requests,** of at most 4,096 bytes, also have a reserve of a 32nd, which larger ones can't use. With 100 MB or more, a small request and any one other call both get their answers.
- **A check's reports** share a sixth. A mode counts as 128 bytes times the square of its number of tasks. It waits for that memory, and gets `full` after 30 seconds.
- **Connections** are limited to 8 for each MiB, or fewer if the system allows fewer open files. Past that, a new client gets `full`, or one that hasn't sent anything yet does. It's reset instead if it's still sending half a second later, or if very many are turned away at once.

## What's proved, and what's only tested
The proofs assume the scheduling theory, which says that at worst a task starts together with all the tasks above it, and is blocked by one hold. They also assume the claims of Stet's library of big numbers.

Below, a mode *drains soon* if its tasks, started together, catch up with their work within 10^18 ticks, and within a million releases divided by the number of tasks. A busy mode of 100 tasks or more, with both fast and slow periods, usually doesn't.

**These are proved:**
- **`check`.** A bound covers every job of its task, and no shorter one would. The causes of a bound or of `at_least` add up exactly, and every number in them is right. A miss has one of the two, and `at_least` is past the deadline and no longer than any true bound. Each verdict means what its table says, a mode gets the worst of its tasks', and `load` is the exact load, rounded up. A mode that drains soon is never `undecided`.
- **Tables and margins.** A list of names is accepted just when it's a table. It ranks a mode's tasks and fixes the ceilings as the model says, and a margin increases the times as it says. What's proved of `check` and `growth` holds with them too, apart from one gap in the next list.
- **`order`.** Each result means what its table says. A recommended order has exactly the tasks that were sent, and passes the check. One that already passes is returned as it is. For a mode that drains soon, an order is found whenever one exists. The meaning of `undecided` is proved for one order of the tasks in `conflict`.
- **`growth`.** A mode's verdict is the check's, and a task that grows by its room passes the check at that margin. With less growth every deadline is still met, and the check passes if the mode drains soon at the full room. An `exact` room and its `limited_by` mean what's said above. Any other room stops where one tick more takes the task in `limited_by` over half of the limit on effort, and may even be 0.
- **`plan`.** A table has exactly the tasks that were sent, and passes the check in every mode at its margin, at each step of the search. No table passes with more than an `exact` margin. `limited_by`, `overloaded` and `impossible` mean what's said above. A plan is only `undecided`, or finishes inexact, if some table exceeds the limit on effort. Even a poor table counts there, so it isn't proved that a table is found whenever one passes.
- **Ending.** The calculation of a check, an order or a room ends, and doesn't panic, short of running out of memory or stack. Each step of a plan ends, and halves the margins that are left.
- **The memory's budgets.** A call is never refused a share if it leaves an eighth free, or if it's alone, apart from small requests in their reserve. Only such a lone call can go over the budget. A small request is never refused while the small ones fit in that reserve.

**These are only tested:**
- The theory agrees with a scheduler that runs a tick at a time, with and without a table's ceilings and a margin's overruns.
- The server reads a request, names a task at fault, hands each calculation its input, and turns the answer into events.
- The verdicts rank as their table shows, and a task whose first job is plainly late gets `misses`.
- A room still holds when you send the grown task and its table in a new request. It's proved for the mode as the table has ranked it.
- A plan doesn't panic, breaks ties as described, and has the right `ceilings`, and the right `conflict` if it's `undecided`.
- Time limits, concurrent and slow clients, canceling and shutdown behave as described. The test that a canceled call's work stops needs Linux.
- A call fits in its share of memory and gives it back, and 100 MB is enough for a small request beside any other.
- A small call is answered within 2 seconds beside sixteen slow orders, plans or checks, or four slow `growth` calls.

## The files
NOTES.md has the rules that must always hold, and the finer points. `stet prove --thorough` proves the claims, and `stet test --thorough --scripts` runs all the tests.

- **The analysis** of one task is in src/, in response.stet, blocking.stet, load.stet, causes.stet and effort.stet. model.stet has the input's types, and table.stet and margin.stet prepare a mode's tasks.
- **The answers** come from check.stet, order.stet, growth.stet and plan.stet. report.stet says what a check's report promises, placement.stet finds a table at one margin, and limit.stet finds the task that limits a room or a plan. The lemmas are in src/proofs/.
- **The server** starts in main.stet. talk.stet serves a connection, protocol.stet has the messages, request.stet prepares a request, search.stet runs the searches, and reply.stet sends events and `working`. turns.stet shares the cores, and memory.stet shares the memory by the rule in budget.stet.
- **A module's tests** are in its .tests file, and scheduler.tests tests the theory. main.tests starts a simulated server and tests its shutdown, and src/scenes/ has a file for each other subject.
- **The scripts** in test/ run the built server, each on the subject that it's named for. They share harness.stet and requests.stet.
