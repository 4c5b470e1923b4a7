// Shares the cores among calls. `cores.compute` takes turns between tenants, and a tenant is
// otherwise a client's address, which all of one machine's callers have in common.
import runtime

shared port Tenants = Counter { next }
default Tenants = Counter {}

type Counter { last: Int = 0 }

fn Counter.next(edit self) -> Int {
  @last += 1
  @last
}

// From here on, this task's work has one turn, however many modes it's for.
pub fn begin_call() { runtime.set_tenant(Tenants.next()) }
