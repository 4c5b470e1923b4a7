// Shares the server's memory among calls, so that it never runs out. If it did, the runtime would
// reset connections without a word, which it can do once three fifths of the limit are in use.
import tasks
import ./budget { Budget, Share }
import ./request { Request }

// A call needs its request throughout, so it's refused if there's no room. A report is soon sent,
// so a check can wait for room. They have a budget each, or requests could leave none for reports.
type Purpose = request | report

pub type Budgets { requests: Budget, reports: Budget, last_holder: Int = 0 }

pub shared port Memory = Budgets { new_holder, resize }

// The rest is for the connections themselves, and for whatever the estimates below leave out.
pub fn Budgets.new(limit: Size) -> Budgets {
  Budgets { requests: Budget.new(limit / 3, reserve: limit / 32), reports: Budget.new(limit / 6) }
}

// With 100 MB, the reserve has room for any two requests of this size.
const max_small_line = 4 << 10

const max_wait = 30s
const freed = tasks.Notify.new()

fn Budgets.new_holder(edit self) -> Int {
  @last_holder += 1
  @last_holder
}

fn Budgets.resize(edit self, purpose: Purpose, holder: Int, share: Share) -> Bool {
  if purpose is :request { return @requests.resize(holder, share) }
  if share.bytes == 0 { freed.wake_all() }
  @reports.resize(holder, share)
}

// Keeps a share of one budget until it's dropped, however its call ends.
pub unique type Holder { purpose: Purpose, number: Int }
  cleanup Memory.resize(purpose, number, Share {})

pub fn for_request() -> Holder { Holder { purpose: :request, number: Memory.new_holder() } }

// Makes room for a line of this size, what's parsed from it, and the searches' copies of that.
pub fn Holder.fit_request(self, line_size: Size) -> Bool {
  @fit(line_size, request_bytes(line_size))
}

// Adds the tasks that run a call's searches, and a plan's index of the resources. The largest
// `growth` was measured at under 50 MB, and the largest `plan` at under 60 MB.
pub fn Holder.fit_call(self, line_size: Size, request: Request) -> Bool {
  @fit(
    line_size,
    request_bytes(line_size) + match request {
      :model | :check(_) => 0
      :order(modes) | :growth(modes, _) => bytes_per_search * modes.size
      :plan(modes) => bytes_per_search * modes.size + 2 * line_size
    },
  )
}

const bytes_per_search = 32_000

fn request_bytes(line_size: Size) -> Size { 128_000 + 6 * line_size }

// If there's no room, this returns false and gives up the whole share, so that those who are left
// can finish.
fn Holder.fit(self, line_size: Size, bytes: Size) -> Bool {
  fits = Memory.resize(@purpose, @number, Share { bytes, is_small: line_size <= max_small_line })
  if not fits { _ = Memory.resize(@purpose, @number, Share {}) }
  fits
}

// Returns none if the wait is too long, or is canceled.
pub fn wait_for_report(task_count: Size) -> Holder? {
  _ = tasks.sleep(0s)  // Checks that are already waiting go ahead of this one's next mode.
  holder = Holder { purpose: :report, number: Memory.new_holder() }

  // Each task's report names all the tasks above it, so a short request can have a large answer.
  share = Share { bytes: 128 * task_count * task_count }
  if freed.wait_until(max_wait, () => Memory.resize(:report, holder.number, share)) {
    holder
  } else {
    none
  }
}
