// A party outside the cluster that breaks ties. The first side to ask wins.
//
// It bars the losers for good. A lease would expire, and a loser that had been paused could then
// wake up and win the same tie.
import json { Json }
import ./cluster { Id }

// A side's members, and everyone else in its member list.
pub data Request is Json { ours: Set<Id>, theirs: Set<Id> }

// An answer carries its request, so that a late one can't be taken for another split's.
pub data Answer is Json { request: Request, is_granted: Bool }

pub type Witness { pub readonly barred: Set<Id> }

pub Witness is Json

pub fn Witness.new() -> Witness { Witness { barred: Set() } }

// Save the witness before you send this answer. One that forgets it could grant the other side too.
pub fn Witness.answer(edit self, request: Request) -> Answer {
  claim result.request == request
  claim result.is_granted == every id in request.ours { not (old @barred).has(id) }
  claim every id: Id {
    @barred.has(id) == ((old @barred).has(id) or (result.is_granted and request.theirs.has(id)))
  }

  is_granted = not @barred.has_any(request.ours)
  if is_granted { @barred.add_all(request.theirs) }
  Answer { request, is_granted }
}
