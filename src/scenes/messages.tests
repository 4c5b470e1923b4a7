// The requests that the scenes send, and the events that they expect.
import json
import /src/helpers { task }
import /src/model { Mode, Task }

pub const model_call = `{"call":"model"}`
pub const craft_table = `"priorities":["gyro","valve","camera"]`

// Each of `fields` is a name, a colon and a value.
pub fn request(name: Str, modes: [Mode], fields: [Str] = []) -> Text {
  objects =
    modes.map(mode => json.object().put("name", mode.name).put("tasks", mode.tasks).finish())
  `{"call":"`
    + name
    + `","modes":[`
    + objects.join(",")
    + "]"
    + fields.map(field => ",{field}").join("")
    + "}"
}

pub fn padded(size: Size) -> Text { model_call.pad_end(size) }

// Names of the longest size, so that few events fill a connection's buffers.
pub fn long_name(number: Int) -> Text { "{number}".pad_end(64, '-') }

// On the small server, only one report on 60 tasks fits at a time.
pub fn many_tasks(count: Size = 60) -> List<Task> {
  List.filled_by(count, rank => task(long_name(rank), 1000, 1))
}

pub const done = `{"event":"done"}`
pub const working = `{"event":"working"}`

pub const full =
  `{"event":"error","code":"full","message":"the server is full, so try again later"}`

pub const too_slow =
  `{"event":"error","code":"too_slow","message":"a line has to arrive within 60 seconds"}`

// One mode's events, from a reply that has to be whole.
pub fn events_of(mode: Str, reply: [Text]) -> List<Text> {
  expect reply.last() == done
  reply.filter(line => line.contains(`"mode":"` + mode + `"`))
}

pub fn exact_room(
  mode: Str,
  name: Str,
  spare: Int,
  most: Int,
  late: Str,
  verdict: Str = "misses",
) -> Text {
  json.object()
    .put("event", "room")
    .put("mode", mode)
    .put("task", name)
    .put("spare_ticks", spare)
    .put("max_running_time", most)
    .object("limited_by", json.object().put("task", late).put("verdict", verdict))
    .put("exact", true)
    .finish()
}

pub fn growth_event(mode: Str, verdict: Str, load: Str) -> Text {
  `{"event":"growth","mode":"` + mode + `","verdict":"` + verdict + `","load":"` + load + `"}`
}
