# Will Every Task Finish

A timing server for repeating tasks on one processor. It bounds each task's response time and itemizes the wait, searches for a priority order that meets every deadline, plans one priority table for every mode, and finds how far each task could grow. It speaks lines of JSON over TCP. It stores nothing and has no sign-in, so keep it on a network that you trust.

    stet build
    tmp/main --listen 127.0.0.1:7400

Then, from bash:

```bash
ask() { exec 3<>/dev/tcp/127.0.0.1/7400; echo $1 >&3; sed -uE '/"event":"(done|error)"/q' <&3; }
modes='[{"name":"cruise","tasks":[
  {"name":"camera","period":50,"running_time":9,"deadline":50,"holds":[{"resource":"bus","ticks":4}]},
  {"name":"gyro","period":10,"running_time":3,"deadline":10,"holds":[{"resource":"bus","ticks":1}]}]}]'
ask '{"call":"order","modes":'"$modes"'}'
```
```json
{"event":"order","mode":"cruise","result":"found","order":["gyro","camera"]}
{"event":"done"}
```

## The model
Scheduling is preemptive, with fixed priorities. **A mode lists its tasks from the most urgent to the least.** A task's jobs come at least a period apart, at any offset, and never suspend themselves. A deadline may be shorter or longer than the period. Resources use the immediate priority ceiling protocol, so a task is blocked by at most one hold of a less urgent task. A resource's ceiling is the priority of its most urgent user in that mode and that order. Those bounds don't hold for a system that keeps a higher ceiling from another mode, so for such a system, send its table. The moment of switching between two modes isn't analyzed.

**A priority table** names every task of every mode, most urgent first. One name in several modes is one task, whose times and holds may differ by mode. The table ranks each mode's tasks, however the mode lists them. A resource's ceiling is then the priority of its most urgent user in any mode, even in modes where that task is absent or doesn't hold it. Only a mode's own tasks preempt or block.

**A margin** increases every running time and hold by a percentage, rounded up to a whole tick.

A hold is the longest that a task keeps that resource at a time, including any holds nested in it. A running time includes the task's holds, and overhead such as task switches. Times are whole ticks, and a fraction is refused. So round running times and holds up, and periods and deadlines down.

## The protocol
A request is one JSON object on one line. If the client then closes its sending side, the last line needs no newline. The reply is a line for each event, and ends with `done` or `error`. A connection's requests are answered in turn, so a client that sends megabytes of them has to read while it sends. To run calls at the same time, open more connections, and to cancel a call, close its connection. Its work stops and its memory is freed within 5 seconds, even if it's waiting for memory.

A client that only closes its sending side still gets its answers. A connection is closed after 60 idle seconds between requests, with no `error`. A shutdown ends the calls that are running with `shutting_down`, and resets a client that has stopped reading.

`{"call":"model"}` returns the model's `assumptions`. The other four calls take `modes`, as above, in which `holds` is optional. Two more fields are optional:

| Field | On | Meaning |
|-|-|-|
| `priorities` | `check`, `growth` | A table, such as `["gyro","camera"]`. It names each task of the request once, and nothing else, or the request is `invalid` and the message names a task at fault. Each mode's events come in the table's order. |
| `margin_percent` | `check`, `growth` | A margin from 0, the default, to 1000. Verdicts, bounds, causes and load use the increased times, and a room keeps the margin. An increased time over 10^15 is `invalid`. |

### check
For each mode in turn, there's a `task` event for each task, and then `checked`. A check has no time limit, and sends `{"event":"working"}` after each quiet second. This is the example, with gyro listed first:
```json
{"event":"task","mode":"cruise","task":"gyro","verdict":"passes","deadline":10,"bound":{"ticks":7,"causes":{"running_time":3,"blocking":{"task":"camera","resource":"bus","ticks":4},"preemptions":[]}}}
{"event":"task","mode":"cruise","task":"camera","verdict":"passes","deadline":50,"bound":{"ticks":15,"causes":{"running_time":9,"preemptions":[{"task":"gyro","releases":2,"ticks":6}]}}}
{"event":"checked","mode":"cruise","verdict":"passes","load":"48.00%"}
```
| Verdict | Meaning | `bound` |
|-|-|-|
| `passes` | The bound is within the deadline. | Always |
| `undecided` | The analysis reached its limit on effort. Treat it as a failure. | Never |
| `misses` | The bound is past the deadline. | Unless it's over 10^15, or too much effort. Then it has `at_least` instead. |
| `overloaded` | This task and those above it need more than the whole processor. | Never |

A mode's verdict is the one of its tasks' that is lowest in that table. `load` is rounded up.

The causes add up to the bound. If the slowest job has to wait for earlier jobs of its own task, they include `"backlog":{"jobs":4,"ticks":248,"elapsed":400}`. Add `ticks` for those jobs, and subtract `elapsed`, the time from the first one's release to the slowest one's.

A task that `misses` with no `bound` has `at_least`, in the same form, and no other task does. Here gyro has a period of 1000, and is below a log that runs for 3 × 10^8 ticks:
```json
{"event":"task","mode":"m","task":"gyro","verdict":"misses","deadline":1000,"at_least":{"ticks":300000500,"causes":{"running_time":500,"preemptions":[{"task":"log","releases":1,"ticks":300000000}]}}}
```
It describes the task's first job that misses its deadline. It counts that job's running time, its blocking, any `backlog`, and every release of a more urgent task before that deadline. **It isn't a bound,** since the true worst response may be longer. Its `ticks` may exceed 10^15.

### order
Each mode gets one `order` event. An order that already passes is returned as it is.

| `result` | Meaning |
|-|-|
| `found` | `order` names the tasks, from the most urgent to the least. |
| `impossible` | No order passes. Whichever task in `conflict` is the least urgent of them misses its deadline. |
| `overloaded` | The load is over 100%. |
| `undecided` | No task in `conflict` could be shown to pass as the least urgent of them. Some order may still pass the check. |

### growth
Each task gets a `room` event, and then its mode gets `growth`, with the verdict and load that `check` gives for the same request. A mode that doesn't pass gets no `room` events. Again with gyro first:
```json
{"event":"room","mode":"cruise","task":"gyro","spare_ticks":3,"max_running_time":6,"limited_by":{"task":"gyro","verdict":"misses"},"exact":true}
{"event":"room","mode":"cruise","task":"camera","spare_ticks":26,"max_running_time":35,"limited_by":{"task":"camera","verdict":"overloaded"},"exact":true}
{"event":"growth","mode":"cruise","verdict":"passes","load":"48.00%"}
```
The room is for that task alone, with the same order and the same holds. `limited_by` is the least urgent task that would fail after one more tick. If its verdict is `misses` or `overloaded`, the room is `exact`, and the check fails with one tick more. If it's `undecided`, `exact` is `false` and the room is only a lower bound: the limit is the analysis's effort, and the check may pass a longer running time. Rarely, the check is `undecided` on a running time within the room, though every deadline is still met.

With `margin_percent`, the room is how far the task can grow while its mode passes at that margin, which applies to the added time too. `max_running_time` and `spare_ticks` are in your own ticks, before the margin, so they can go straight into a budget. `limited_by` and `exact` speak of the check at that margin, with one more of your ticks. In the example, a margin of 25 leaves gyro a `max_running_time` of 4, and camera 24.

### plan
There's one `plan` event, for all the modes together. For the example:
```json
{"event":"plan","result":"found","margin_percent":33,"priorities":["gyro","camera"],"ceilings":[{"resource":"bus","task":"gyro"}],"exact":true,"limited_by":{"mode":"cruise","task":"gyro","verdict":"misses"}}
```
| `result` | Meaning |
|-|-|
| `found` | `margin_percent` is the largest at which some table passes the check in every mode, and `priorities` is such a table. |
| `overloaded` | `modes` names those whose load is over 100%, in the order sent. |
| `impossible` | No table passes, even with no margin. Whichever task in `conflict` is the least urgent of them misses its deadline in some mode. |
| `undecided` | With no margin, no task in `conflict` could be shown to pass as the least urgent of them. Some table may still pass the check. |
| `timed_out` | The search reached its time limit. If it had found a table, there are `priorities`, `ceilings` and a `margin_percent` at which it passes, and `exact` is `false`. |

Of the tables with that margin, it's the one whose least urgent task has the longest deadline, and so on upward. That goes by a task's shortest deadline in any mode, and with equal deadlines, the name that's later by bytes goes lower. `ceilings` gives each resource's most urgent user, sorted by resource. With very many resources, the event's line can be tens of megabytes.

`exact` is `false` only if the limit on effort leaves a larger margin open. `limited_by` is the first mode that fails under this table with one percent more, its least urgent failing task, and that task's verdict. It's left out if that check would pass or be refused.

### While a search runs
`order` and `growth` search all modes at once, so the events of different modes come in any order. Calls share the cores, so a small one doesn't wait for other people's searches to end. `working` is sent after each quiet second. A mode that isn't finished after 300 seconds (`--search-seconds`) ends with `{"event":"timed_out","mode":…}`, and any `room` that it has sent still holds. For `growth`, that event also has the `verdict` and `load` that the mode's `growth` event would have had. Both are left out if they weren't yet known, which is never so once the mode has sent a `room`. `plan` is one search, with the same turns, `working` and time limit.

### Errors and limits
An `error` has a `code` and a `message`. After `invalid` the connection stays open. `not_json`, `too_long`, `too_slow`, `full` and `shutting_down` close it.

A line has at most 8 MiB, and 1 to 32 modes. A mode has at most 256 tasks, and a task at most 32 holds. A table has at most 256 tasks, so the modes of a `plan` have at most 256 different task names between them. A time is 1 to 10^15 ticks, and a name is 1 to 64 bytes.

There are two limits on a slow client:
- **A line must be whole within 60 seconds** of when the server starts to read it, or it gets `too_slow`. Idle time before its first byte doesn't count, and nor does time spent answering the connection's earlier requests.
- **A client that stops reading its reply is reset after 60 seconds,** with no `error`, since it can't be told anything.

`full` means that the server is crowded, so connect again and send the same request later. A caller who is alone never gets it, once any others have been gone for 5 seconds. The limits come from the server's memory, which is `STET_MEMORY` if that's set, and otherwise the container's or the machine's. Give it at least 100 MB, or even one request of the largest size can be reset.
- **Requests** that are arriving or running share a third of the memory. Each counts as six times its line, or eight for a `plan`, plus 128 KB, plus 32 KB for each mode of a search, and one that doesn't fit gets `full` without waiting for room. With `STET_MEMORY=500M`, that's three requests of the largest size, or two such plans, or over 30 searches that each have 32 modes of 256 tasks with no holds.
- **Small requests,** whose lines have at most 4,096 bytes, also have a reserve of a 32nd, which larger ones can't use. With 100 MB or more, a small request is answered beside any one other call, whether that's arriving or running, and that call gets its answer too.
- **A check's reports** share a sixth. A mode counts as 128 bytes times the square of its number of tasks, which is 8 MiB at most. It waits for that room, and gets `full` after 30 seconds. The events that came before still hold.
- **Connections** are limited to 8 for each MiB, or fewer if the system allows fewer open files. Past that, a new client gets `full`, or one that hasn't sent anything yet does. Only here can a client be reset instead: if it's still sending half a second later, or if very many are turned away at once.

## What's proved, and what's tested
The proofs are about the calculations. The code around them is only tested: it reads a request, hands each calculation its modes, table and margin, and turns the answer into events.

The proofs also assume the scheduling theory. It says that at worst, a task starts together with all the tasks above it, and is blocked by one hold. A job is then over once there has been time for that hold, for its task's jobs so far, and for all that the higher tasks have released. The theory is only tested, against a scheduler that runs a tick at a time, with and without a table's ceilings and a margin's overruns.

Two terms are used below:
- *The limit on effort* is a fixed cap on the work of finding one task's bound. The analysis gives up there.
- A mode *drains soon* if its tasks, started together, catch up with their work within 10^18 ticks, and within a million releases divided by the number of tasks. For 256 tasks, that's 3,906 releases. A busy mode of 100 tasks or more, with both fast and slow periods, usually doesn't drain soon.

**Proved of `check`,** for every input:
- A bound covers every job of its task, and no shorter bound would. A task that `passes` has a bound within its deadline, and one that `misses` has no bound that short.
- The blocking that's counted is the longest hold that the model lets block the task.
- The causes add up to exactly the bound, and every number in them is right for a job that takes that long, including `releases` and the `backlog`.
- A task has `at_least` just when it `misses` with no bound. That's past the deadline, and no true bound is shorter. Its causes add up to exactly its `ticks`, and every number in them is right for the first late job, up to its deadline.
- A task is `overloaded` just when it and those above it have a load over 100%, and a mode just when all its tasks together do. `load` is the exact load, rounded up.
- A task is only `undecided` if its analysis would exceed the limit on effort, which never happens in a mode that drains soon.
- A mode's verdict is the worst of its tasks'. Which verdict counts as worse than which is only tested.

**Proved of tables and margins:**
- A list of names is accepted as a table just when it has at most 256, and names each task once and nothing else.
- Under a table, a mode is judged with its own tasks, unchanged and in the table's order. A hold can block a task above it just when its resource has a user at that task's place or above, in any mode.
- A margin increases every running time and hold by its percentage, rounded up, and leaves names, periods and deadlines alone.
- What's proved of `check` and `growth` holds with a table or a margin too, with one gap. A room is proved for the mode as the table has ranked it. That it still holds when you send the grown task and the table in a new request is only tested.

**Proved of `order`:**
- A recommended order has exactly the tasks that were sent, and passes the check. One that already passes is returned as it is.
- After `impossible`, no order passes, and in every order the least urgent task in `conflict` misses its deadline.
- After `undecided`, with the tasks in `conflict` placed above all the others, none of them passes as the least urgent of them. That's proved for one such order, and another order may pass.
- The result is `overloaded` just when the load is over 100%, and is never `undecided` for a mode that drains soon. So for such a mode, an order is found whenever one exists.

**Proved of `growth`,** where "the check" has the same margin as the request:
- A mode's verdict is the one that the check gives.
- A task that grows by its room leaves its mode passing the check. The room is in the ticks that were sent, and the margin applies to the whole grown time.
- A room is `exact` just when `limited_by` isn't `undecided`.
- With one tick more than an `exact` room, the check fails. `limited_by` is its least urgent failing task, which does miss or is overloaded, as it says. If that tick would take the running time over 10^15 with its margin, it can't be sent, and `limited_by` is the least urgent task, `overloaded`.
- A room that isn't `exact` stops where one tick more makes the task in `limited_by` take over half of the limit on effort. It may be far less than the true room, or even 0.
- With less growth than the room, every deadline is still met, so the check never says `misses` or `overloaded`. It says `passes` if the mode drains soon at the full room. In other modes it can be `undecided`.

**Proved of `plan`:**
- A planned table has exactly the tasks that were sent, and passes the check in every mode at its margin. So does the best table so far, at each step of the search.
- If the margin is `exact`, no table passes with more.
- `limited_by` is the first mode that fails with one percent more, and its least urgent failing task, with a true verdict. It's left out just when that check would pass or be refused.
- After `impossible` or `overloaded`, no table passes at any margin. After `impossible`, in every table the least urgent task in `conflict` misses its deadline in some mode.
- The result is `overloaded` just when some mode's load is over 100%, and it lists just those modes.
- A plan is only `undecided` if some table takes some task past the limit on effort. A finished plan is only inexact if that happens with one percent more. Any table counts here, however poor, so it isn't proved that a table is found whenever one passes.

The calculation of a check, an order or a task's room is also proved to end, and not to panic, short of running out of memory or stack. Each step of a plan is proved to end, and to halve the margins that are left. The proofs take the claims of Stet's library of big numbers as given.

**Proved of the memory's budgets,** for requests and for reports: a call is never refused a share if it leaves an eighth free, or if it's alone, apart from small requests that fit in their reserve. Only such a lone call can go over the budget. A small request is never refused while the small ones fit in that reserve, whatever the larger ones hold.

**Only tested:**
- A task whose first job is plainly late gets `misses`, even if its whole bound is too much effort.
- Which table wins a tie, a plan's list of `ceilings`, which tasks are in an `undecided` plan's `conflict`, and that a plan doesn't panic.
- A plan that times out sends the table that it had found, with its margin.
- The task that a refusal names, concurrent clients, the limits on a slow client, and shutdown.
- A call fits in the memory that's set aside for it, and gives that back when it ends. So a crowded server gives each caller an answer or `full`.
- With 100 MB, the reserve is enough for any two small requests, and a small check's report fits beside any other.
- A small call is answered within 2 seconds beside sixteen slow orders, plans or checks, or four slow `growth` calls.
- Closing a connection stops its call within 5 seconds, and frees its memory. The test that the work stops needs Linux, and is skipped elsewhere.
- A `growth` call that times out has sent only true `room` events, and ends each mode exactly once, with its verdict and load if they were known.

## The code
In src/, model.stet has the input's types. response.stet, blocking.stet, load.stet and causes.stet are the analysis, and effort.stet says how its effort is counted. check.stet, order.stet and growth.stet build three of the answers from it, and proofs/ has the lemmas. table.stet and margin.stet prepare a mode's tasks for them. placement.stet searches for a table at one margin, by the lemmas in standing.stet, and plan.stet for the largest margin. protocol.stet has the messages, talk.stet serves a connection, search.stet streams the searches, reply.stet sends events and `working` until a shutdown, and turns.stet shares the cores. memory.stet shares the memory, by the rule in budget.stet. test/run.stet runs the built server at its largest sizes, test/crowd.stet with many callers, and test/shut_out.stet with the least memory.
