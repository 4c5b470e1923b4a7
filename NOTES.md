# Notes

## Open questions about the spec
None.

## Rules that must always hold
1. No task ever takes longer to respond than the bound that I was given, so a mode that passes never misses a deadline.
2. The causes of a wait add up to exactly its `ticks`. Every task that `misses` has either a `bound` or `at_least`.
3. A recommended priority order has all of my tasks, unchanged, and passes the check that I can request. If I'm told that none is possible, none is.
4. If I grow a task by the room that I was told it has, the mode still passes that check, at the margin that I asked for. If I grow it by less, every deadline is still met at that margin. The room is in my own ticks, before the margin.
5. An overloaded task set never passes. I'm told that it's overloaded, and the calculation always ends.
6. Time is in whole ticks, and any rounding makes the answer more cautious.
7. Each mode gets its own answer, whatever the other modes and callers are doing, except that modes which share a table share its ceilings, and get one plan. The others may slow a long search until it times out, or have my call refused with `full`, but they never change an answer or cut me off without a word. This rule stops at the limit on connections, and if I stop reading my reply for 60 seconds.
8. If a room is `exact`, the check at that margin fails with one more of my ticks.
9. On a system with my table and its fixed ceilings, no task takes longer than its bound, even if every running time and hold overruns by the margin that I checked.
10. A planned table has all my tasks, and passes my `check` in every mode at its stated margin. If I'm told that none is possible, none is. If the margin is `exact`, no table passes with more.
11. With a table, every rule above about causes, overload and room still holds.
12. `growth` gives each mode the verdict and load that `check` gives for the same request, and refuses whatever `check` refuses as `invalid`. A mode that times out has them too, if they were known, as they always are once it has sent a `room`.
13. `at_least` is past the deadline, and no true bound is shorter than it. It's never offered as a bound.
14. No single other caller, and no caller who has left, keeps my small request from being answered. That's with 100 MB or more, for a request of up to 4 KB, and the other caller still gets its own answer.

## Other rules
- Each mode is judged alone, with its own ceilings unless there's a table. The moment of switching between two modes isn't analyzed.
- `undecided` is an acceptable answer, and never counts as a pass. A set that isn't overloaded can get it when its load is very close to 100%, or when thousands of one task's jobs can be waiting at once.
- A crowded server may refuse a call with `full`, even one that it might have managed.
- A caller is one connection. No number of large requests uses up the small ones' reserve, but a crowd of small ones can.
- One bound may take 2,000,000 visits to a task, and looks at no job released after tick 10^18. Effort is counted and not timed, so the same tasks in the same order always get the same verdict.
- A hold blocks for its whole length, though in whole ticks it must have begun a tick earlier. That's the cautious choice.
- Room is only offered as far as half of that effort is enough, since a shorter running time can take more effort to check. So a room that isn't `exact` is safe, but the true room may be larger.
- A room that takes a running time, with its margin, as near to 10^15 ticks as it can go is `exact`. The check refuses one tick more as `invalid`. That tick would overload the mode, so `limited_by` is its least urgent task, `overloaded`.
- A plan whose margin reaches 1000, or takes a time as near to 10^15 as it can go, is `exact` too.
- A plan that isn't `exact` is safe, but some table may pass the check with a larger margin. A plan that's `undecided` hasn't tried any margin but 0.
- A running time that's longer than its period or its deadline is accepted, and gets a failing verdict. A hold that's longer than its running time is `invalid`.
- An unknown field is `invalid`, since a misspelled `holds` would otherwise shorten the bounds. So is a `priorities` or a `margin_percent` that's null.
- A table with over 256 names is refused with its first task at fault, or else its 257th. With over 8,192 names, or one that no task could have, the message only says where the fault is.
- Names are compared byte for byte, so `Bus` and `bus` are two resources. A task may list a resource twice, and the longer hold counts.
- A mode with no tasks passes. If no mode has any, the plan is an empty table with a margin of 1000.
- On a busy server, calls take turns at the cores, and a call of 32 modes gets no more turns than a call of one. A new call may wait for one round of the others' turns. That wait counts toward a search's time limit. So does waiting for a client that reads slowly.
- A request that's refused while it's arriving gets `full` once its line has ended, even if that line is invalid or too long. If it hasn't ended within its 60 seconds, it gets `too_slow`.
- A call whose client has left keeps its memory until it stops, which is within 5 seconds.
- Checks that wait for memory take turns, a mode at a time.
- A client that only closes its sending side still gets its answers, even to a last request with no newline. A connection is closed after 60 idle seconds between requests, with no `error`.
- A shutdown ends the checks and searches that are running, with `shutting_down`. A client that has stopped reading is reset instead.
