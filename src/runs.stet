// Follows the other members' reports over time, to tell when they start again, and which keep
// doing so.
import ./all_reports { is_called_restless }
import ./cluster { Id, Members }
import ./flapping { Link, Links }
import ./picture { Picture }
import ./reachability { find_in_touch }
import ./report { Reports, RunId }

// A member's latest run, which lasts until it starts again, and when this node first had a report
// from it.
pub data Run { started: RunId, seen_at: MonotonicTime, habit: Habit = :steady }

// A steady member that starts again has restarted. If it does so again before it's steady, it's
// restless, and is treated as one that flaps.
pub type Habit = steady | restarted | restless

pub type Runs = Map<Id, Run>

// The runs once the node has these reports. A member that has left the list is forgotten.
pub fn follow_runs(
  runs: Runs,
  me: Str,
  members: Members,
  reports: Reports,
  now: MonotonicTime,
  steady_for: Duration,
) -> Runs {
  claim stay_calm(runs, result, members, reports)

  var next = runs.filter((id, _) => members.has(id))
  for id, report in reports {
    if id == me or not members.has(id) { continue }
    started = report.stamp.started
    var run = runs.get(id)?.next(started, now, steady_for) else Run { started, seen_at: now }

    // Nodes can differ over a close call, and one that didn't hear the member on its own might be
    // singled out for that.
    if run.habit == :restarted
        and now < run.seen_at + steady_for
        and is_called_restless(id, started, members, reports) {
      run.habit = :restless
    }

    next[id] = run
  }

  next
}

fn Run.next(self, started: RunId, now: MonotonicTime, steady_for: Duration) -> Run {
  if started == @started { return self }
  habit: Habit = match @habit {
    _ if steady_for == 0s => :steady
    :steady => :restarted
    :restarted | :restless => :restless
  }

  Run { started, seen_at: now, habit }
}

// The runs once the detector has said what `links` has.
pub fn calm_runs(
  runs: Runs,
  links: Links,
  now: MonotonicTime,
  steady_for: Duration,
  takeover_delay: Duration,
) -> Runs {
  claim every id: Id {
    result.get(id) == runs.get(id)?.calmed(links.get(id), now, steady_for, takeover_delay)
  }

  Map.of(runs.keys(), id => (id, runs[id].calmed(links.get(id), now, steady_for, takeover_delay)))
}

// A member that's let back in isn't steady yet, or it could begin its next loop with a clean record
// before the picture had settled. One that's down stays as it is for as long as a takeover takes,
// so that a slow loop can't keep putting off its own.
pub fn Run.calmed(
  self,
  link: Link?,
  now: MonotonicTime,
  steady_for: Duration,
  takeover_delay: Duration,
) -> Run {
  since = max(@seen_at, link?.changed_at else @seen_at)
  is_heard = link?.is_heard == true
  var run = self
  if is_heard and @habit == :restless and now >= since + steady_for { run.habit = :restarted }
  if now >= since + if is_heard { 2 * steady_for } else { takeover_delay } { run.habit = :steady }
  run
}

pub fn find_restless(runs: Runs) -> Set<Id> {
  claim every id: Id { result.has(id) == (runs.get(id)?.habit == :restless) }

  Set.of(runs.filter((_, run) => run.habit == :restless).keys())
}

// The members whose reports can change without restarting the settling period: those that keep
// starting again, and that nobody in touch hears. A lost member's report has no say, so its
// restarts needn't keep the others from deciding.
pub fn find_ignored(runs: Runs, me: Str, picture: Picture) -> Set<Id> {
  restless = find_restless(runs)
  if restless.is_empty() { return restless }
  restless.difference(find_in_touch(me, picture.members, picture.cuts))
}

// Of the members that keep starting again, those that a report names as flapping. One that the
// detector doesn't hear is unheard anyway.
pub fn name_restless(restless: Set<Id>, links: Links) -> Set<Id> {
  restless.filter(id => links.get(id)?.is_heard == true)
}

// The latest run of each of these members. It's none for one that has never reported.
pub fn latest_runs(ids: Set<Id>, runs: Runs) -> Map<Id, RunId?> {
  Map.of(ids.keys(), id => (id, runs.get(id)?.started))
}

// The same, for members that have all reported.
pub fn known_runs(ids: Set<Id>, runs: Runs) -> Map<Id, RunId> {
  proved require every id in ids { runs.has(id) }

  Map.of(ids.keys(), id => (id, runs[id].started))
}

// No member that was steady or unknown has become restless, but by another's word.
pub spec fn stay_calm(before: Runs, after: Runs, members: Members, reports: Reports) -> Bool {
  every id, run in after {
    if run.habit == :restless and (before.get(id)?.habit else :steady) == :steady {
      reports.get(id) is some(report)
        and is_called_restless(id, report.stamp.started, members, reports)
    }
  }
}
