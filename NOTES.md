# Notes

## Open questions about the spec
None.

## Rules that must always hold
These hold with or without a priority table.

1. No task ever takes longer to respond than the bound that I was given, so a mode that passes never misses a deadline. That's so on a system with my table and its fixed ceilings, if I sent one, and even if every running time and hold overruns by the margin that I checked.
2. Every task that `misses` has either a `bound` or `at_least`, and the causes of a wait add up to exactly its `ticks`. `at_least` is past the deadline, and no true bound is shorter, but it's never offered as a bound.
3. A recommended order or a planned table has all of my tasks, unchanged, and passes the check that I can request. A table does so in every mode, at its stated margin, and if that's `exact`, no table passes with more. If I'm told that no order or table is possible, none is.
4. If I grow a task by the room that I was told it has, the mode still passes the check at the margin that I asked for. With less growth every deadline is still met at that margin, and with one tick more than an `exact` room the check fails. The room is in my own ticks, before the margin.
5. An overloaded task set never passes. I'm told that it's overloaded, and the calculation always ends.
6. Time is in whole ticks, and any rounding makes the answer more cautious.
7. Each mode gets its own answer, whatever the other modes and callers are doing, except that modes which share a table share its ceilings, and get one plan. The others may slow a long search until it times out, or have my call refused with `full`, but they never change an answer or cut me off without a word. With 100 MB or more, no single other caller, and no caller who has left, keeps my request of up to 4 KB from being answered, and that other caller still gets its own answer. This rule stops at the limit on connections, and if I stop reading my reply for 60 seconds.
8. `growth` gives each mode the verdict and load that `check` gives for the same request, and refuses whatever `check` refuses as `invalid`. A mode that times out has them too, if they were known, as they always are once it has sent a `room`.

## Other rules
- One bound may take 2,000,000 visits to a task, and looks at no job released after tick 10^18. Effort is counted and not timed, so the same tasks in the same order always get the same verdict.
- A set that isn't overloaded can be `undecided` when its load is very close to 100%, or when thousands of one task's jobs can be waiting at once.
- A hold blocks for its whole length, though in whole ticks it must have begun a tick earlier. That's the cautious choice.
- A plan whose margin reaches 1000, or takes a time as near to 10^15 as it can go, is `exact`.
- A running time that's longer than its period or its deadline is accepted, and gets a failing verdict. A hold that's longer than its running time is `invalid`.
- An unknown field is `invalid`, since a misspelled `holds` would otherwise shorten the bounds. So is a `priorities` or a `margin_percent` that's null.
- A table with over 256 names is refused with its first task at fault, or else its 257th. With over 8,192 names, or one that no task could have, the message only says where the fault is.
- Names are compared byte for byte, so `Bus` and `bus` are two resources. A task may list a resource twice, and the longer hold counts.
- A mode with no tasks passes. If no mode has any, the plan is an empty table with a margin of 1000.
- On a busy server, calls take turns at the cores, and a call of 32 modes gets no more turns than a call of one. A new call may wait for one round of the others' turns. That wait counts toward a search's time limit. So does waiting for a client that reads slowly.
- A crowded server may refuse a call that it could have managed. A caller is one connection, so a crowd of small requests can use up their own reserve.
- A request that's refused while it's arriving gets `full` once its line has ended, even if that line is invalid or too long. If it hasn't ended within its 60 seconds, it gets `too_slow`.
- Checks that wait for memory take turns, a mode at a time.
