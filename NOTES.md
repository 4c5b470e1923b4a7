# Notes

## Open questions about the spec
- **Which model?** The spec says "a stated model" and names none. This server uses preemptive fixed priorities with the immediate priority ceiling protocol. Its bounds don't hold for plain mutexes or for priority inheritance, where a task can be blocked more than once.
- **What about a change of mode?** Each mode is judged alone, and may get its own priority order. The moment of switching between two modes isn't analyzed. Each mode also has its own ceilings, so if the flight software fixes one ceiling for all modes, the bounds can be too short.
- **What does it mean for a task to grow?** Here, one task's running time grows while all else stays as it is, including the time that it holds resources. So the room of two tasks can't be added together.
- **What if an exact answer would take too long?** That can happen to a set that isn't overloaded, when its load is very close to 100%, or when thousands of one task's jobs can be waiting at once. The answer is then `undecided`, which never counts as a pass.
- **Must every running time within the room pass the check?** Today all of them meet every deadline, but a shorter one can take more effort to check, and be `undecided`. Keeping half of the effort in reserve makes that rare. It doesn't rule it out: the last test in src/growth.tests has room up to 6,624 ticks, and is `undecided` at 5,798. Ruling it out means either giving no room to most modes of 100 tasks or more, or letting the check pass a task on a bound that's safe but not exact.
- **Should one caller's share of the server be limited?** It isn't. A new call waits for its first turn behind long calls of the same kind. With 512 very slow modes being ordered on four cores, a simple `order` waited 38 seconds, and such a wait can end in `timed_out`. And 40 requests of the largest size at once, with 500 MB of memory, get over half of them reset. A limit on calls would refuse some with `full` instead, including some that would have been answered.

## Rules that must always hold
1. No task ever takes longer to respond than the bound that I was given, so a mode that passes never misses a deadline.
2. The causes of a wait add up to exactly its bound.
3. A recommended priority order has all of my tasks, unchanged, and passes the check that I can request. If I'm told that none is possible, none is.
4. If I grow a task by the room that I was told it has, the mode still passes that check. If I grow it by less, every deadline is still met.
5. An overloaded task set never passes. I'm told that it's overloaded, and the calculation always ends.
6. Time is in whole ticks, and any rounding makes the answer more cautious.
7. Each mode gets its own answer. Other modes and other callers can delay it until it times out, or use up the memory, but never change it.

## Other rules
- One bound may take 2,000,000 visits to a task, and looks at no job released after tick 10^18. Effort is counted and not timed, so the same tasks in the same order always get the same verdict.
- A hold blocks for its whole length, though in whole ticks it must have begun a tick earlier. That's the cautious choice.
- Room is only offered as far as half of that effort is enough, since a shorter running time can take more effort to check. So where `limited_by` says `undecided`, the room is safe, but the true room may be larger, and the check may pass a longer running time.
- A running time that's longer than its period or its deadline is accepted, and gets a failing verdict. A hold that's longer than its running time is `invalid`.
- An unknown field is `invalid`, since a misspelled `holds` would otherwise shorten the bounds.
- Names are compared byte for byte, so `Bus` and `bus` are two resources. A task may list a resource twice, and the longer hold counts.
- A mode with no tasks passes.
- On a busy server, calls take turns, even short ones, and that wait counts toward a search's time limit. So does waiting for a client that reads slowly.
- When memory is short, a check waits for it. It gets `full` if the wait is too long, or if its client has closed its sending side.
- A client that only closes its sending side still gets its answers, even to a last request with no newline. A connection is closed after 60 idle seconds between requests.
- A shutdown ends the checks and searches that are running, with `shutting_down`. A client that has stopped reading is reset instead.
