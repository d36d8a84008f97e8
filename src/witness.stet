// A party outside the cluster that breaks ties. The first side to ask wins, unless it has lost
// before and the other side hasn't.
//
// It remembers each grant for good. A lease would expire, and a loser that had been paused could
// then wake up and win the same tie.
import json { Json }
import ./cluster { Id }

// A side's members that are up, and everyone outside the side in its member list.
pub data Request is Json { ours: Set<Id>, theirs: Set<Id> }

// An answer carries its request, so that a late one can't be taken for another split's.
pub data Answer is Json { request: Request, is_granted: Bool }

// `barred` has everyone that a grant went against.
pub type Witness { pub readonly barred: Set<Id>, pub readonly grants: List<Request> }
  // allow(slow-guard): there's one grant for each tie in the cluster's life, and ties are rare.
  claim every first in @grants {
    every second in @grants { not are_rivals(first, second) }
  }
  claim every grant in @grants {
    every id in grant.theirs { @barred.has(id) }
  }

pub Witness is Json

pub fn Witness.new() -> Witness { Witness { barred: Set(), grants: [] } }

// Save the witness before you send this answer. One that forgets it could grant the other side too.
pub fn Witness.answer(edit self, request: Request) -> Answer {
  claim result.request == request
  claim result.is_granted == (old self).would_grant(request)
  claim every id: Id {
    @barred.has(id) == ((old @barred).has(id) or (result.is_granted and request.theirs.has(id)))
  }

  claim result.is_granted or identical(self, old self)
  claim if result.is_granted { @grants.has(request) }
  claim identical(@grants, old @grants) or identical(@grants, old @grants + [request])

  // A barred node may still be running, if its tie healed before it asked. So when both sides have
  // one, neither gives way, or they would both stop.
  gives_way = @barred.has_any(request.ours) and not @barred.has_any(request.theirs)

  // A request with nobody of its own is its own rival. To grant it would refuse both sides of a
  // tie.
  is_taken = request.is_rival_of(request) or @grants.any(grant => request.is_rival_of(grant))
  if gives_way or is_taken { return Answer { request, is_granted: false } }

  @barred.add_all(request.theirs)
  @grants.push_unique(request)
  Answer { request, is_granted: true }
}

fn Request.is_rival_of(self, other: Request) -> Bool {
  claim result == are_rivals(self, other)

  other.theirs.has_all(@ours) and @theirs.has_all(other.ours)
}

// They could come from the two sides of one tie, since each names all of the other's members.
pub spec fn are_rivals(first: Request, second: Request) -> Bool {
  (every id in first.ours { second.theirs.has(id) })
    and every id in second.ours { first.theirs.has(id) }
}

pub spec fn Witness.would_grant(self, request: Request) -> Bool {
  not are_rivals(request, request)
    and (every grant in @grants { not are_rivals(request, grant) })
    and ((every id in request.ours { not @barred.has(id) })
      or any id in request.theirs { @barred.has(id) })
}
