// What each node tells the others.
import json { Json }
import ./cluster { Id, Members }

// A node's member list, those in it that the node counts as unheard, and those that flap for it.
pub type Report {
  pub readonly members: Members,
  pub readonly unheard: Set<Id>,
  pub readonly stamp: Stamp,
  pub readonly flapping: Set<Id> = Set(),
  // For members that are unheard, a count of `stamp.changes` since which no report has heard them.
  // It's for a reader that has skipped some reports.
  unheard_since: Map<Id, Int> = Map(),
  // The same, for all the nodes that aren't in the list. One count does for them all, so that a
  // report doesn't grow with each member that's removed.
  unlisted_since: Int? = none,
  // For each member whose takeover the node is timing, the `started` of the latest run that it
  // knows of. That's empty if it knows of none.
  internal readonly timed_runs: Map<Id, Text> = Map(),
  // The same, for each member that keeps starting again.
  internal readonly restless_runs: Map<Id, Text> = Map(),
}

pub Report is Json
pub Report is Equal

// Two of a node's reports only have the same stamp if it heard the same members all the way from
// one to the other. `started` tells its runs apart, since each counts from zero.
pub data Stamp { started: Text, changes: Int }

// Each node's latest report.
pub type Reports = Map<Id, Report>

pub fn Report.first(
  members: Members,
  unheard: Set<Id>,
  now: MonotonicTime,
  flapping: Set<Id> = Set(),
) -> Report {
  claim identical(result.members, members) and identical(result.unheard, unheard)
  claim identical(result.flapping, flapping)

  // It's text because some readers of JSON would round so large a number.
  started = "{(now - MonotonicTime.distant_past()).micros()}"
  Report { members, unheard, stamp: Stamp { started, changes: 0 }, flapping }
}

pub fn Report.next(self, members: Members, unheard: Set<Id>, flapping: Set<Id>) -> Report {
  claim identical(result.members, members) and identical(result.unheard, unheard)
  claim identical(result.flapping, flapping) and result.follows(self)
  claim result.remembers(self)

  var next = Report { ..self, members, unheard, flapping }
  if not (@hears_all_of(next) and next.hears_all_of(self)) {
    next.stamp.changes += 1
  } else if members == @members {
    return next
  }

  changes = next.stamp.changes
  var unheard_since = Map<Id, Int>()
  for id in unheard {
    invariant every done: Id {
      unheard_since.get(done)
        == if unheard.has(done) and not _rest.has(done) {
          some(@silent_since(done) else changes)
        } else {
          none
        }
    }

    unheard_since[id] = @silent_since(id) else changes
  }

  var unlisted_since = @unlisted_since else @stamp.changes
  for id, _ in @members {
    invariant every done: Id {
      members.has(done) or _rest.has(done) or unlisted_since >= (@silent_since(done) else changes)
    }

    if not members.has(id) {
      unlisted_since = max(unlisted_since, @silent_since(id) else changes)
    }
  }

  next.unheard_since = unheard_since
  next.unlisted_since = unlisted_since
  next
}

pub fn Report.tell_of_runs(edit self, take timed: Map<Id, Text>, take restless: Map<Id, Text>) {
  @timed_runs = timed
  @restless_runs = restless
}

// Whether no report of this run has heard the member, from the one with that count of changes on.
pub fn Report.has_not_heard_since(self, id: Id, changes: Int) -> Bool {
  @silent_since(id) is some(since) and since <= changes <= @stamp.changes
}

// A count of changes since which no report has heard the node. It's none if this one does.
fn Report.silent_since(self, id: Id) -> Int? {
  if @hears(id) { return none }
  since = if @members.has(id) { @unheard_since.get(id) } else { @unlisted_since }
  some(since else @stamp.changes)
}

// A node doesn't hear a member that its own list lacks.
pub fn Report.hears(self, id: Str) -> Bool { @members.has(id) and not @unheard.has(id) }

pub fn Report.hears_only(self, members: Members) -> Bool {
  claim result == @is_within(members)

  @members.all((id, _) => members.has(id) or @unheard.has(id))
}

fn Report.hears_all_of(self, other: Report) -> Bool {
  claim result == every id: Id { @hears(id) or not other.hears(id) }

  other.members.all((id, _) => other.unheard.has(id) or @hears(id))
}

pub spec fn Report.is_within(self, members: Members) -> Bool {
  every id: Id { members.has(id) or not @hears(id) }
}

pub spec fn Report.hears_alike(self, other: Report) -> Bool {
  every id: Id { @hears(id) == other.hears(id) }
}

pub spec fn Report.follows(self, last: Report) -> Bool {
  @stamp.started == last.stamp.started
    and @stamp.changes == last.stamp.changes + if @hears_alike(last) { 0 } else { 1 }
}

// Of the reports up to the last, it only vouches for those that the last one did.
pub spec fn Report.remembers(self, last: Report) -> Bool {
  every id: Id {
    every changes: Int {
      if changes <= last.stamp.changes and @has_not_heard_since(id, changes) {
        last.has_not_heard_since(id, changes)
      }
    }
  }
}
