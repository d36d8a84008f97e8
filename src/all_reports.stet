// Answers questions about everyone's reports, taken together.
import ./cluster { Id, Members }
import ./report { Reports, RunId }

// Whether a member hears a node that isn't in this list.
pub fn hears_a_stranger(members: Members, reports: Reports) -> Bool {
  claim result == any id, report in reports { members.has(id) and not report.is_within(members) }

  reports.any((id, report) => members.has(id) and not report.hears_only(members))
}

// Whether a member is timing a takeover of this node, and has yet to learn of its present run.
pub fn is_overlooked(me: Str, members: Members, reports: Reports) -> Bool {
  own = reports.get(me) else return false
  reports.any((id, report) => {
    members.has(id) and report.timed_runs.get(me) is some(run) and run.id != own.stamp.started
  })
}

// Whether a member has found that this run of another came too soon after the last.
pub fn is_called_restless(id: Id, started: RunId, members: Members, reports: Reports) -> Bool {
  reports.any(
    (observer, report) => report.restless_runs.get(id) == started and members.has(observer)
  )
}

// The members that this group's reports name as flapping. A node's naming of itself doesn't count.
pub fn named_by(group: Set<Id>, members: Members, reports: Reports) -> Set<Id> {
  claim are_named_by(result, group, members, reports)

  var named = Set<Id>()
  for observer in group {
    invariant every id: Id {
      named.has(id)
        == any done in group { not _rest.has(done) and names(done, id, members, reports) }
    }

    report = reports.get(observer) else continue
    spec earlier = named
    for id in report.flapping {
      invariant every other: Id {
        named.has(other)
          == (earlier.has(other)
            or (names(observer, other, members, reports) and not _rest.has(other)))
      }

      if id != observer and members.has(id) { named.add(id) }
    }
  }

  named
}

pub spec fn are_named_by(ids: Set<Id>, group: Set<Id>, members: Members, reports: Reports) -> Bool {
  every id: Id {
    ids.has(id) == any observer in group { names(observer, id, members, reports) }
  }
}

spec fn names(observer: Id, id: Id, members: Members, reports: Reports) -> Bool {
  id != observer
    and members.has(id)
    and reports.get(observer) is some(report)
    and report.flapping.has(id)
}
