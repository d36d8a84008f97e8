// Follows which members a node doubts. Heartbeats may get through before reports do, so when the
// node begins to hear a member again, what it has of that member's reports may still be old.
import ./cluster { Id, Members }
import ./decision { has_the_votes, wins_outright }
import ./flapping { Links }
import ./picture { Picture }
import ./settings { Settings }

// The members that the node has lately been unable to hear, and when their reports count as current
// again.
pub type Doubts = Map<Id, MonotonicTime>

// What says whom a node has been hearing: the picture at its last call, and its detector's links.
pub data Hearing { me: Str, picture: read Picture?, links: read Links }

// The doubts at a new call. This goes by the last call's report, since a member may have been
// unheard until just now. A node that had none, as when it has just started, is taken to have heard
// nobody.
pub fn follow_doubts(
  doubts: Doubts,
  hearing: Hearing,
  members: Members,
  now: MonotonicTime,
  settle_for: Duration,
) -> Doubts {
  claim doubts_last(doubts, result, hearing, members, now, settle_for)

  var next = copy doubts
  unheard = hearing.picture?.cuts.get(hearing.me)
  for id, _ in members {
    invariant every other: Id {
      next.get(other)
        == if members.has(other) and not _rest.has(other) and hearing.did_not_hear(other) {
          some(
            max(
              (hearing.back_since(other) else now) + settle_for,
              doubts.get(other) else MonotonicTime.distant_past(),
            )
          )
        } else {
          doubts.get(other)
        }
    }

    if id == hearing.me or unheard?.has(id) == false { continue }
    end = (hearing.back_since(id) else now) + settle_for
    next[id] = max(end, next.get(id) else end)
  }

  next.filter((id, until) => members.has(id) and now < until)
}

// A member that the last call's report only left unheard for its flapping has been getting through
// since the detector got it back.
fn Hearing.back_since(self, id: Id) -> MonotonicTime? {
  if @picture?.cuts.has(@me) == true { @links.get(id)?.back_since() } else { none }
}

// Any group that could be taking over this node's work has a member among those that it trusts, and
// that member's reports would say so.
pub fn trusts_enough(doubts: Doubts, members: Members, settings: Settings) -> Bool {
  claim if result { may_trust(doubts, members, settings) }

  if doubts.is_empty() { return true }
  trusted = Set.of(members.keys()).filter(id => not doubts.has(id))
  wins_outright(trusted, members, settings.voters, settings.tie_breaker)
}

// The claims above are written in terms of these definitions.

// The members that the node doubts have no group among them that could win.
pub spec fn may_trust(doubts: Doubts, members: Members, settings: Settings) -> Bool {
  every group: Set<Id> {
    if every id in group { doubts.has(id) } {
      not has_the_votes(group, members, settings.voters, settings.tie_breaker)
    }
  }
}

// No doubt about a member is dropped before its settling period has run.
pub spec fn doubts_last(
  before: Doubts,
  after: Doubts,
  hearing: Hearing,
  members: Members,
  now: MonotonicTime,
  settle_for: Duration,
) -> Bool {
  every id: Id {
    every until: MonotonicTime {
      if members.has(id)
          and now < until <= now + settle_for
          and is_doubted(id, until, before, hearing, settle_for) {
        after.get(id) is some(end) and end >= until
      }
    }
  }
}

// The node will doubt this member until that time at least, or didn't hear it at the last call. If
// that was only for its flapping, the detector can't have got it back too long before.
pub spec fn is_doubted(
  id: Id,
  until: MonotonicTime,
  doubts: Doubts,
  hearing: Hearing,
  settle_for: Duration,
) -> Bool {
  (hearing.did_not_hear(id)
      and if hearing.back_since(id) is some(back) { until <= back + settle_for })
    or (doubts.get(id) is some(end) and end >= until)
}

spec fn Hearing.did_not_hear(self, id: Id) -> Bool {
  id != @me
    and if @picture is some(seen) and seen.cuts.get(@me) is some(unheard) { unheard.has(id) }
}
