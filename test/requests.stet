// Builds the requests that the scripts send.
const max_ticks = 1_000_000_000_000_000

pub const calls = ["check", "order", "growth", "plan"]
pub const model_call = `{"call":"model"}`

pub fn task(name: Str, period: Int, running_time: Int, deadline: Int, holds: Str = "") -> Text {
  "\{\"name\":\"{name}\",\"period\":{period},\"running_time\":{running_time},"
    + "\"deadline\":{deadline},\"holds\":[{holds}]}"
}

pub fn mode(name: Str, list: [Text]) -> Text {
  `{"name":"` + name + `","tasks":[` + list.join(",") + "]}"
}

pub fn request(name: Str, modes: [Text]) -> Text {
  `{"call":"` + name + `","modes":[` + modes.join(",") + "]}"
}

// A request with as many copies of one mode as are allowed.
pub fn repeated(name: Str, list: [Text]) -> Text {
  request(name, List.filled_by(32, i => mode("m{i}", list)))
}

// Adds a field to a request.
pub fn with_field(line: Str, name: Str, value: Str) -> Text {
  "{line[..line.size - 1]},\"{name}\":{value}}"
}

// Holds of one tick, for tasks that all use the same resources.
pub fn shared_resources(count: Size) -> Text {
  List.filled_by(count, i => `{"resource":"r` + "{i}" + `","ticks":1}`).join(",")
}

// 256 tasks with 32 holds each. A request with 32 such modes is nearly 8 MiB.
pub fn largest() -> List<Text> {
  holds = shared_resources(32)
  List.filled_by(256, i => task("t{i.zero_pad(3)}", 1_000_000, 1000, 1_000_000, holds))
}

// As many modes and tasks as are allowed, in which every hold is on a resource of its own.
pub fn many_resources(holds_each: Size, name_of: fn(Int) -> Text) -> List<Text> {
  digits = "0123456789ABCDEFGHIJKLMNOPQRSTUVWXYZ_abcdefghijklmnopqrstuvwxyz~"
  List.filled_by(32, m => mode("m{m}", List.filled_by(256, i => {
    holds = List.filled_by(holds_each, k => {
      number = (m * 256 + i) * 32 + k
      resource = [number / 4096, number / 64 % 64, number % 64].map(at => digits[at..=at]).join("")
      `{"resource":"` + resource + `","ticks":1}`
    })

    task(name_of(i), 1_000_000, 1000, 1_000_000, holds.join(","))
  })))
}

// Checking these takes seconds, since every task below the hog uses all of its effort.
pub fn slow_to_check() -> List<Text> {
  hog = task("hog", max_ticks, max_ticks / 10, max_ticks / 10)
  frequent = List.filled_by(255, i => task("frequent{i}", 1_000_000, 1, max_ticks))
  [hog] + frequent
}

// Growing these takes minutes, since each bound creeps up through the clock's releases. The clock
// leaves 2,000 ticks before the deadline, and the rare tasks use 255 of them.
pub fn slow_to_grow(holds: Str = "") -> List<Text> {
  rare = List.filled_by(255, i => task("rare{i}", max_ticks, 1, 2_000_000, holds))
  [task("clock", 1000, 999, 1000, holds)] + rare
}

// Ordering these takes over a minute. At each rank, every frequent task is tried first, and has
// more jobs waiting behind the hog than the analysis will follow.
pub fn slow_to_order() -> List<Text> {
  hog = task("hog", max_ticks, max_ticks / 10, max_ticks / 10)
  rare = List.filled_by(128, i => task("rare{i}", max_ticks, 1, max_ticks))
  frequent = List.filled_by(127, i => task("frequent{i}", 1_000_000, 1, max_ticks))
  rare + frequent + [hog]
}

// Planning these takes over a minute, for the same reason, once the hog is too long for the
// frequent tasks to be decided. A running time of 5 * 10^8 needs a large margin for that.
pub fn slow_to_plan(hog_running_time: Int = max_ticks / 100) -> List<Text> {
  hog = task("hog", max_ticks, hog_running_time, 11 * hog_running_time)
  rare = List.filled_by(128, i => task("rare{i}", max_ticks, 1, max_ticks - 1))
  frequent = List.filled_by(127, i => task("frequent{i}", 1_000_000, 1, max_ticks))
  rare + frequent + [hog]
}

// A call of each kind that takes over a minute.
pub fn slow_requests() -> List<Text> {
  [
    repeated("check", slow_to_check()),
    request("order", [mode("slow", slow_to_order())]),
    request("growth", [mode("slow", slow_to_grow())]),
    request("plan", [mode("slow", slow_to_plan())]),
  ]
}
