fn refusal(line: Str) -> Text {
  _ = parse_request(line) catch problem { return "{problem.code.name}: {problem.message}" }
  "accepted"
}

fn with_modes(modes: Str) -> Text { refusal(`{"call":"check","modes":[` + modes + "]}") }
fn with_tasks(tasks: Str) -> Text { with_modes(`{"name":"m","tasks":[` + tasks + "]}") }

const hold = `{"resource":"bus","ticks":3}`
const valid = `{"name":"a","period":10,"running_time":3,"deadline":9,"holds":[` + hold + "]}"

fn copies(item: Str, count: Size) -> Text {
  List.filled_by(count, i => item.replace(`"name":"`, `"name":"` + "{i}")).join(",")
}

test "a time is a whole number of ticks in range, and is never rounded" {
  expect with_tasks(valid.replace("10", "1000000000000000")) == "accepted"
  period = each("0", "-10", "10.5", `"10"`, "null", "1000000000000001", "99999999999999999999")
  expect with_tasks(valid.replace("10", period)).starts_with(`invalid: "modes[0].tasks[0].period"`)
}

test "a misspelled field is refused, since leaving out a hold would shorten the bounds" {
  expect with_tasks(valid.replace("holds", "hold")).starts_with("invalid:")
}

test "a caller can't set a task's place or a hold's ceiling" {
  expect with_tasks(valid.replace(`"period"`, `"place":0,"period"`)).starts_with("invalid:")
  expect with_tasks(valid.replace(`"ticks"`, `"ceiling":0,"ticks"`)).starts_with("invalid:")
}

test "a hold can't outlast its task" {
  expect with_tasks(valid.replace(`"ticks":3`, `"ticks":4`))
    == `invalid: "modes[0].tasks[0]": has a hold that is longer than its running time`
}

test "names can't repeat" {
  expect with_tasks("{valid},{valid}") == `invalid: "modes[0]": has two tasks with the same name`
  expect with_modes(`{"name":"m","tasks":[]},{"name":"m","tasks":[]}`).contains("two modes")
}

test "no call takes two modes with the same name" {
  start = `{"call":"` + each("check", "order", "growth", "plan")
  expect refusal(start + `","modes":[{"name":"m","tasks":[]},{"name":"m","tasks":[]}]}`)
    .contains("two modes")
}

test "the limits on sizes are exact" {
  expect with_tasks(copies(valid, 256)) == "accepted"
  expect with_tasks(copies(valid, 257)).starts_with("invalid:")
  expect with_tasks(valid.replace(hold, copies(hold, 32))) == "accepted"
  expect with_tasks(valid.replace(hold, copies(hold, 33))).starts_with("invalid:")
  expect with_modes(copies(`{"name":"m","tasks":[]}`, 32)) == "accepted"
  expect with_modes(copies(`{"name":"m","tasks":[]}`, 33)).starts_with("invalid:")
  expect with_modes("").starts_with("invalid:")
}
