# Reviews

## 2027-01-09, at 94e2ea5
**No bug was found.** A task is written as (period, running time, deadline). Times are on four cores.

### What was tried
- **Answers.** About 68,000 drawn systems of up to 3 modes and 4 tasks went to the built server and to a separate model, which tries every order, every table and every tick of growth. They had holds, tables, margins, ties, long deadlines, empty modes and odd names. Every bound, verdict, load, room, order, plan, tie and ceiling agreed, and the causes added up. Times at 10^15, with and without a margin, were tried by hand.
- **Input.** CRLF, a byte-order mark, bad UTF-8, repeated and unknown fields, fractions, huge numbers, deep nesting, lines at and over 8 MiB, lines that end at a read's boundary, a line sent over 90 s, and requests sent ahead of a bad one.
- **Size.** Each call at its largest with `STET_MEMORY=100M`, and 8 MB lists of too many modes, tasks, holds and names. On 32 drawn modes of 256 tasks, `check`, `order` and `plan` took about a second at most, and `growth` with a margin took 31 s. Memory stayed flat over 160,000 calls.
- **Callers.** Small calls beside 4, 16 and 64 slow ones of each kind took under 2 s, and a quick mode among 31 slow ones under 3 s. Thirty mixed callers on 100 MB each got `done` or `full`. Also tried: slow and stalled readers, the limit on connections, a plan that ran to its 300 s limit, and a shutdown and restart while busy.

### For the owner to decide
These look deliberate, but each could hurt a user. The worst is first.

1. **Without `priorities`, a mode can pass and still miss in flight.** Cruise has gyro (100, 30, 100), which holds bus for 10, and then camera (500, 90, 500), which holds it for 40. Safe has gyro (100, 30, 50) with no holds, and the same camera. `check` passes safe, with a bound of 30 for gyro. With the table `["gyro","camera"]`, gyro misses, with 70. README.md and `model` say so, but the reply gives no warning, and `order` can't take a table.
2. **A lightly loaded mode can be `undecided`, or be offered no room.** It takes a fast task with a long deadline, below a long task.
   - Hog (10^10, 6 × 10^8, 10^10) and then b (1000, 1, 10^10) is `undecided` at a load of 6.10%, though b responds within 600,000,001 ticks.
   - Hog (10^9, 10^6, 10^9) and then b (4, 1, 10^9) passes at 25.10%, but hog gets `"spare_ticks":0` and `"exact":false`. The check passes with 400,000 more.
3. **The check can be `undecided` within a room.** Take hog (10^12, 100, 10^12), and then tasks with deadlines of 10^15, whose periods and running times are 90 and 12, 60 and 2, 144 and 27, 720 and 114, 40 and 8, and 721 and 207. Hog's `max_running_time` is 6,624, but the check is `undecided` at 5,798. The owner has accepted this before.
4. **A call that's been abandoned can get the only caller left a `full`,** though README.md says that a caller who is alone never gets it. A closed search stops within about 2 s, but a closed `check` finishes the mode that it's on, or waiting for. With `STET_MEMORY=100M`, 12 clients each sent a `check` of `slow_to_check` (test/requests.stet) and closed a second later. The largest `check` then got `full` for 24 s. With plenty of memory, 64 such checks kept the cores busy for 48 s. A `check` has no time limit and sends no `working`.
5. **A client that stops reading holds up large checks, and is then reset with no `error`.** With `STET_MEMORY=100M`, one client asked for 32 modes of 256 tasks and read nothing. Another's `check` of 256 tasks got `full` after 30 s. The first was reset after 60 s, a limit that neither README.md nor NOTES.md gives.

## 2027-01-09, at cf5aa8d
**No bug was found.** The code is the same as in the review above, and its five points still stand. This one looked where that one didn't.

### What was tried
- **Larger systems.** About 1,900 drawn systems of up to 5 modes and 30 tasks, with periods from 100 to 10^15 ticks, holds, tables and margins. About 84,000 bounds agreed with a separate analysis. About 7,200 rooms were sent back as a new `check`, with the same table and margin. Each passed, and one tick more than an `exact` room failed as `limited_by` said. Every order and plan passed its check.
- **The theory.** A separate scheduler ran 3,000 systems a tick at a time, with nested holds, late releases, short jobs and a table's ceilings. None of about 19,000 bounds was exceeded, and 45% were reached.
- **Lifelike modes** of 10 to 256 tasks, in nanoseconds, with periods from a millisecond to a day. On those of up to 100 tasks, every plan was `exact`, and every inexact room took the load to within 0.1% of full.
- **Input.** A caller's own `place` or `ceiling`, escaped and repeated field names, near-whole numbers, surrogates, control characters, 8 MB in one key, number or name, a 2 GB line, a line sent a byte at a time, and a line cut off at each byte.
- **Running.** A quick request sent ahead of a slow one, a 70 s search on a half-closed connection, a connection used again after such a search, SIGINT, a shutdown partway through a line, one core, and `--search-seconds` up to 2^63 - 1. Crowds of up to 600 `growth` calls, some with a table and a margin, each got `done` or `full`.

### For the owner to decide
The worst is first.

1. **With under 200 MB, one large request can get every other call `full`,** even `model`. Rule 7 allows that, and a call that's alone is meant to be able to exceed the budget. But README.md allows 100 MB, and says that "large requests leave some room for small ones", so either that sentence or the server should change.
   - With `STET_MEMORY=100M`, one client sent a `growth` of 32 modes of `slow_to_grow` (test/requests.stet) with 30 holds on each task, which is 7.8 MB. For all of its 300 s, `model` and a `check` of one task got `full`, 59 times each. The server's memory peaked at 38 MB. A `plan` of that size shut them out at 180M, and not at 200M.
   - A line has no time limit, so this needn't end. At 100M, a client sent 6 MB with no newline, and then a space every 40 s. Everyone else got `full` until it ended the line, 160 s later.
2. **A plain miss can come with no bound and no causes,** just when an engineer needs them. Log (3.6 × 10^9, 3 × 10^8, 3.6 × 10^9) and then gyro (1000, 500, 1000) has a load of 58.34%. Gyro gets `misses` and nothing on what it waits for, though its first job waits 3 × 10^8 ticks for log. In a shuffled lifelike mode of 256 tasks at 60%, 126 of the 220 misses had no bound. README.md puts this down to "too much effort".
3. **A lifelike `growth` of the largest size takes over half of the time limit.** Thirty-two modes of 256 tasks at 60%, with a margin of 25 and some deadlines of 2 or 10 periods, took 175 s alone, where `check` took 1.2 s. A mode that times out has no `growth` event, so its verdict and load are never sent.
4. **Causes can be too large for JavaScript to add up.** Take a (200000000000001, 100000000000001, 200000000000001) and then b (199000000000001, 99499999999999, 10^15). The causes of b's bound include an `elapsed` of 39402000000000198, which is over 2^53. They add up exactly, but come to 2 ticks less in floating point. README.md only gives the limit of 10^15.
