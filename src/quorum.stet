// Counts the votes for and against one side of a split.
import ./cluster { Id, Members }

// The votes that a side is sure to have, and all those that another side might have.
pub data Tally { ours: Set<Text>, theirs: Set<Text> }

pub fn Tally.is_majority(self) -> Bool { @ours.size > @theirs.size }

pub fn Tally.is_tie(self) -> Bool { @ours.size == @theirs.size and @ours.size > 0 }

// Whether this side has a majority, or half of the votes and the lowest name among them.
pub fn Tally.wins_by_name(self) -> Bool {
  if not @is_tie() { return @is_majority() }
  lowest = @ours.keys().min() else panic("a tie has votes on both sides")
  @theirs.all(name => lowest < name)
}

// Gives each member a vote. One that's joining or leaving counts against this side if it's outside,
// where it may be up, but never for this side, since the other may not list it at all.
pub fn count_members(members: Members, side: Set<Id>) -> Tally {
  claim every id: Id {
    result.ours.has(id) == (side.has(id) and members.get(id)?.status == :up)
  }

  claim every id: Id {
    result.theirs.has(id) == (members.has(id) and not side.has(id))
  }

  var tally = Tally { ours: Set(), theirs: Set() }
  for id, member in members {
    if not side.has(id) { tally.theirs.add(id) } else if member.status == :up { tally.ours.add(id) }
  }

  tally
}

// Each side has counted against itself every vote that the other is sure of.
pub spec fn are_rivals(a: Tally, b: Tally) -> Bool {
  (every name in a.ours { b.theirs.has(name) }) and every name in b.ours { a.theirs.has(name) }
}

pub proof fn rivals_never_both_win(a: Tally, b: Tally) {
  require are_rivals(a, b)

  claim not (a.wins_by_name() and b.wins_by_name())
  claim if a.is_majority() { not b.is_majority() and not b.is_tie() }

  pigeonhole(a.ours.keys(), name => name, b.theirs.keys())
  pigeonhole(b.ours.keys(), name => name, a.theirs.keys())
}
