// What a node knows about its cluster.
import json { Json }

// Names one member. Ids are compared byte by byte, so every node has to spell them alike.
pub type Id = Text

// Only a member that's up is sure to have a vote. One that's joining or leaving may be up in the
// list that the other side of a split holds, or missing from it.
pub type Status = joining | up | leaving

pub data Member is Json { status: Status = :up, zone: Text = "" }

pub type Members = Map<Id, Member>

// For each member that has reported, those that it can't hear. It hears all the other members.
pub type Cuts = Map<Id, Set<Id>>

pub spec fn are_same(a: Set<Id>, b: Set<Id>) -> Bool {
  every id: Id { a.has(id) == b.has(id) }
}
