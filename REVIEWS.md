# Reviews

## 2027-01-09, at 94e2ea5
**No bug was found.** A task is written as (period, running time, deadline). Times are on four cores.

### What was tried
- **Answers.** About 68,000 drawn systems of up to 3 modes and 4 tasks went to the built server and to a separate model, which tries every order, every table and every tick of growth. They had holds, tables, margins, ties, long deadlines, empty modes and odd names. Every bound, verdict, load, room, order, plan, tie and ceiling agreed, and the causes added up. Times at 10^15, with and without a margin, were tried by hand.
- **Input.** CRLF, a byte-order mark, bad UTF-8, repeated and unknown fields, fractions, huge numbers, deep nesting, lines at and over 8 MiB, lines that end at a read's boundary, a line sent over 90 s, and requests sent ahead of a bad one.
- **Size.** Each call at its largest with `STET_MEMORY=100M`, and 8 MB lists of too many modes, tasks, holds and names. On 32 drawn modes of 256 tasks, `check`, `order` and `plan` took about a second at most, and `growth` with a margin took 31 s. Memory stayed flat over 160,000 calls.
- **Callers.** Small calls beside 4, 16 and 64 slow ones of each kind took under 2 s, and a quick mode among 31 slow ones under 3 s. Thirty mixed callers on 100 MB each got `done` or `full`. Also tried: slow and stalled readers, the limit on connections, a plan that ran to its 300 s limit, and a shutdown and restart while busy.

### For the owner to decide
These look deliberate, but each could hurt a user. The worst is first.

1. **Without `priorities`, a mode can pass and still miss in flight.** Cruise has gyro (100, 30, 100), which holds bus for 10, and then camera (500, 90, 500), which holds it for 40. Safe has gyro (100, 30, 50) with no holds, and the same camera. `check` passes safe, with a bound of 30 for gyro. With the table `["gyro","camera"]`, gyro misses, with 70. README.md and `model` say so, but the reply gives no warning, and `order` can't take a table.
2. **A lightly loaded mode can be `undecided`, or be offered no room.** It takes a fast task with a long deadline, below a long task.
   - Hog (10^10, 6 × 10^8, 10^10) and then b (1000, 1, 10^10) is `undecided` at a load of 6.10%, though b responds within 600,000,001 ticks.
   - Hog (10^9, 10^6, 10^9) and then b (4, 1, 10^9) passes at 25.10%, but hog gets `"spare_ticks":0` and `"exact":false`. The check passes with 400,000 more.
3. **The check can be `undecided` within a room.** Take hog (10^12, 100, 10^12), and then tasks with deadlines of 10^15, whose periods and running times are 90 and 12, 60 and 2, 144 and 27, 720 and 114, 40 and 8, and 721 and 207. Hog's `max_running_time` is 6,624, but the check is `undecided` at 5,798. The owner has accepted this before.
4. **A call that's been abandoned can get the only caller left a `full`,** though README.md says that a caller who is alone never gets it. A closed search stops within about 2 s, but a closed `check` finishes the mode that it's on, or waiting for. With `STET_MEMORY=100M`, 12 clients each sent a `check` of `slow_to_check` (test/requests.stet) and closed a second later. The largest `check` then got `full` for 24 s. With plenty of memory, 64 such checks kept the cores busy for 48 s. A `check` has no time limit and sends no `working`.
5. **A client that stops reading holds up large checks, and is then reset with no `error`.** With `STET_MEMORY=100M`, one client asked for 32 modes of 256 tasks and read nothing. Another's `check` of 256 tasks got `full` after 30 s. The first was reset after 60 s, a limit that neither README.md nor NOTES.md gives.
