// Follows the other members' reports over time, to tell when they start again.
import ./cluster { Id, Members }
import ./report { Reports }

// A member's latest run, which lasts until it starts again, and when this node first had a report
// from it.
pub data Run { started: Text, seen_at: MonotonicTime }

pub type Runs = Map<Id, Run>

// The runs once the node has these reports. A member that has left the list is forgotten.
pub fn follow_runs(
  runs: Runs,
  me: Str,
  members: Members,
  reports: Reports,
  now: MonotonicTime,
) -> Runs {
  var next = runs.filter((id, _) => members.has(id))
  for id, report in reports {
    if id == me or not members.has(id) or runs.get(id)?.started == report.stamp.started { continue }
    next[id] = Run { started: report.stamp.started, seen_at: now }
  }

  next
}

// When each of these members started. That's empty for one that has never reported.
pub fn starts_of(ids: Set<Id>, runs: Runs) -> Map<Id, Text> {
  Map.of(ids.keys(), id => (id, runs.get(id)?.started else ""))
}
