// Compares tasks with the same tasks after growth, or with more margin. Nothing here is built.
import ../effort { all_releases }
import ../load { work_due }
import ../model { Task }
import ../response { interference, work_in }

// Whether the tasks differ only in that some running times and holds are longer.
pub spec fn is_heavier(heavy: [Task], light: [Task]) -> Bool {
  heavy.size == light.size and every at, task in light {
    heavy[at].name == task.name
      and heavy[at].period == task.period
      and heavy[at].deadline == task.deadline
      and heavy[at].running_time >= task.running_time
      and heavy[at].holds.size == task.holds.size
      and every k, hold in task.holds {
        heavy[at].holds[k].resource == hold.resource and heavy[at].holds[k].ticks >= hold.ticks
      }
  }
}

pub proof fn heavier_has_more_work(heavy: [Task], light: [Task], window: Int) {
  require is_heavier(heavy, light), window > 0
  claim interference(light, window) <= interference(heavy, window)
  claim work_due(light, window) <= work_due(heavy, window)
  claim all_releases(light, window) == all_releases(heavy, window)
  decreases light.size

  if not light.is_empty() {
    last = light.size - 1
    heavier_has_more_work(heavy[..last], light[..last], window)
    prove work_in(light[last], window) <= work_in(heavy[last], window)
    prove window / light[last].period * light[last].running_time
      <= window / heavy[last].period * heavy[last].running_time
  }
}
