// What each node tells the others.
import json { Json }
import ./cluster { Id, Members }

// A node's member list, those in it that the node counts as unheard, and those that flap for it.
pub type Report {
  pub readonly members: Members,
  pub readonly unheard: Set<Id>,
  pub readonly stamp: Stamp,
  pub readonly flapping: Set<Id> = Set(),
  // For members that are unheard, a count of `stamp.changes` since which no report has heard them.
  // It's for a reader that has skipped some reports.
  unheard_since: Map<Id, Int> = Map(),
  // The same, for all the nodes that aren't in the list. One count does for them all, so that a
  // report doesn't grow with each member that's removed.
  unlisted_since: Int? = none,
  // For each member whose takeover the node is timing, the latest run that it knows of.
  internal readonly timed_runs: Map<Id, KnownRun> = Map(),
  // For each member that keeps starting again, its latest run.
  internal readonly restless_runs: Map<Id, RunId> = Map(),
}

pub Report is Json
pub Report is Equal

// Two of a node's reports only have the same stamp if it heard the same members all the way from
// one to the other. `started` tells its runs apart, since each counts from zero.
pub data Stamp { started: RunId, changes: Int }

// Names one run of a node, from a start to the next, by the time of its first report. It's text
// because some readers of JSON would round so large a number.
pub type RunId = Text

// A node knows of no run of a member that has never reported.
internal data KnownRun { id: RunId? }

// In JSON it's the run's id, or "" if there's none.
KnownRun is StandIn {
  fn stand_in(self) -> Text { @id else "" }

  fn from_stand_in(take id: Text) -> KnownRun? {
    KnownRun { id: if id.is_empty() { none } else { id } }
  }
}

fn as_known(runs: Map<Id, RunId?>) -> Map<Id, KnownRun> {
  Map.of_pairs(runs.map((member, id) => (member, KnownRun { id })))
}

// Each node's latest report.
pub type Reports = Map<Id, Report>

// The first report of a run.
pub fn Report.first(
  members: Members,
  unheard: Set<Id>,
  now: MonotonicTime,
  flapping: Set<Id> = Set(),
  timed_runs: Map<Id, RunId?> = Map(),
  take restless_runs: Map<Id, RunId> = Map(),
) -> Report {
  claim identical(result.members, members) and identical(result.unheard, unheard)
  claim identical(result.flapping, flapping)

  stamp = Stamp { started: "{(now - MonotonicTime.distant_past()).micros()}", changes: 0 }
  Report { members, unheard, stamp, flapping, timed_runs: as_known(timed_runs), restless_runs }
}

// The report that follows this one.
pub fn Report.next(
  self,
  members: Members,
  take unheard: Set<Id>,
  take flapping: Set<Id>,
  timed_runs: Map<Id, RunId?> = Map(),
  take restless_runs: Map<Id, RunId> = Map(),
) -> Report {
  claim identical(result.members, members) and identical(result.unheard, unheard)
  claim identical(result.flapping, flapping) and result.follows(self)
  claim result.remembers(self)

  is_change = not @hears_just(members, unheard)
  var changes = @stamp.changes
  if is_change { changes += 1 }

  // Most reports hear the same members of the same list as the last, so its counts still hold.
  is_repeat = not is_change and members == @members
  unheard_since = if is_repeat { @unheard_since } else { @next_unheard_since(unheard, changes) }
  unlisted_since = if is_repeat { @unlisted_since } else { @next_unlisted_since(members, changes) }
  Report {
    members,
    unheard,
    stamp: Stamp { ..@stamp, changes },
    flapping,
    unheard_since,
    unlisted_since,
    timed_runs: as_known(timed_runs),
    restless_runs,
  }
}

// `changes` is the next report's count, which goes for any member that this one hears.
fn Report.next_unheard_since(self, unheard: Set<Id>, changes: Int) -> Map<Id, Int> {
  claim every id: Id {
    result.get(id) == if unheard.has(id) { some(@silent_since(id) else changes) } else { none }
  }

  Map.of(unheard.keys(), id => (id, @silent_since(id) else changes))
}

// One count has to do for every node that the next list lacks, so it's the latest of theirs.
fn Report.next_unlisted_since(self, members: Members, changes: Int) -> Int {
  claim every id: Id {
    members.has(id) or result >= (@silent_since(id) else changes)
  }

  var since = @unlisted_since else @stamp.changes
  for id, _ in @members {
    invariant every done: Id {
      members.has(done) or _rest.has(done) or since >= (@silent_since(done) else changes)
    }

    if not members.has(id) { since = max(since, @silent_since(id) else changes) }
  }

  since
}

// Whether no report of this run has heard the member, from the one with that count of changes on.
pub fn Report.has_not_heard_since(self, id: Id, changes: Int) -> Bool {
  @silent_since(id) is some(since) and since <= changes <= @stamp.changes
}

// A count of changes since which no report has heard the node. It's none if this one does.
fn Report.silent_since(self, id: Id) -> Int? {
  if @hears(id) { return none }
  since = if @members.has(id) { @unheard_since.get(id) } else { @unlisted_since }
  some(since else @stamp.changes)
}

// A node doesn't hear a member that its own list lacks.
pub fn Report.hears(self, id: Str) -> Bool { @members.has(id) and not @unheard.has(id) }

pub fn Report.hears_only(self, members: Members) -> Bool {
  claim result == @is_within(members)

  @members.all((id, _) => members.has(id) or @unheard.has(id))
}

// Whether it hears all the members of that list but the `unheard`, and nobody else.
fn Report.hears_just(self, members: Members, unheard: Set<Id>) -> Bool {
  claim result == every id: Id { @hears(id) == (members.has(id) and not unheard.has(id)) }

  members.all((id, _) => unheard.has(id) or @hears(id))
    and @members.all((id, _) => @unheard.has(id) or (members.has(id) and not unheard.has(id)))
}

pub spec fn Report.is_within(self, members: Members) -> Bool {
  every id: Id { members.has(id) or not @hears(id) }
}

pub spec fn Report.hears_alike(self, other: Report) -> Bool {
  every id: Id { @hears(id) == other.hears(id) }
}

pub spec fn Report.follows(self, last: Report) -> Bool {
  @stamp.started == last.stamp.started
    and @stamp.changes == last.stamp.changes + if @hears_alike(last) { 0 } else { 1 }
}

// Of the reports up to the last, it only vouches for those that the last one did.
pub spec fn Report.remembers(self, last: Report) -> Bool {
  every id: Id {
    every changes: Int {
      if changes <= last.stamp.changes and @has_not_heard_since(id, changes) {
        last.has_not_heard_since(id, changes)
      }
    }
  }
}
