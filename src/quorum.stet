// Counts the votes for and against one side of a split.
part quorum_proofs

import ./cluster { Id, Members, are_same }

// What has a vote. With `zones`, each zone has one whatever its size, and its members decide whose
// it is.
pub type Voters = members | zones

// The votes that a side is sure to have, and all those that another side might have.
pub data Tally { ours: Set<Text>, theirs: Set<Text> }

pub fn Tally.is_majority(self) -> Bool { @ours.size > @theirs.size }

pub fn Tally.is_tie(self) -> Bool { @ours.size == @theirs.size and @ours.size > 0 }

// Whether this side has a majority, or half of the votes and the lowest name among them.
pub fn Tally.wins_by_name(self) -> Bool {
  claim result == beats(@ours.keys(), @theirs.keys())

  if not @is_tie() { return @is_majority() }
  lowest = @ours.keys().min() else panic("a tie has votes on both sides")
  @theirs.all(name => lowest < name)
}

pub fn count_votes(voters: Voters, members: Members, side: Set<Id>) -> Tally {
  claim is_count(result, voters, members, side)

  match voters {
    :members => count_members(members, side)
    :zones => count_zones(members, side)
  }
}

// Gives each member a vote. One that's joining or leaving counts against this side if it's outside,
// where it may be up, but never for this side, since the other may not list it at all.
fn count_members(members: Members, side: Set<Id>) -> Tally {
  claim is_count(result, :members, members, side)

  var tally = Tally { ours: Set(), theirs: Set() }
  for id, member in members {
    if not side.has(id) { tally.theirs.add(id) } else if member.status == :up { tally.ours.add(id) }
  }

  tally
}

// Gives each zone a vote. Any zone that this side doesn't hold counts against it, unless all of its
// members are here.
fn count_zones(members: Members, side: Set<Id>) -> Tally {
  claim is_count(result, :zones, members, side)

  zones = Set.of(members.map((_, member) => member.zone))
  prove every id: Id {
    if members.get(id) is some(member) { zones.has(member.zone) }
  }

  prove every zone: Text {
    zones.has(zone)
      or (up_inside(members, side, zone).size == 0 and outside(members, side, zone).size == 0)
  }

  var tally = Tally { ours: Set(), theirs: Set() }
  for zone in zones {
    invariant every name: Text {
      tally.ours.has(name)
        == (zones.has(name) and not _rest.has(name) and holds_zone(members, side, name))
    }

    invariant every name: Text {
      tally.theirs.has(name)
        == (zones.has(name)
          and not _rest.has(name)
          and not holds_zone(members, side, name)
          and outside(members, side, name).size > 0)
    }

    within = count_within(zone, members, side)
    if within.wins_by_name() {
      tally.ours.add(zone)
    } else if not within.theirs.is_empty() {
      tally.theirs.add(zone)
    }
  }

  tally
}

fn count_within(zone: Str, members: Members, side: Set<Id>) -> Tally {
  claim beats(result.ours.keys(), result.theirs.keys()) == holds_zone(members, side, zone)
  claim result.theirs.is_empty() == (outside(members, side, zone).size == 0)

  tally = count_members(members_in(zone, members), side)
  proof same_names_same_result(
    tally.ours.keys(),
    tally.theirs.keys(),
    up_inside(members, side, zone),
    outside(members, side, zone),
  )
  tally
}

fn members_in(zone: Str, members: Members) -> Members {
  claim every id: Id {
    result.get(id) == if members.get(id)?.zone == zone { members.get(id) } else { none }
  }

  members.filter((_, member) => member.zone == zone)
}

// The claims above are written in terms of these definitions.

pub spec fn beats(ours: [Text], theirs: [Text]) -> Bool {
  ours.size > theirs.size
    or (ours.size == theirs.size and any name in ours {
      every other in theirs { name < other }
    })
}

pub spec fn is_count(tally: Tally, voters: Voters, members: Members, side: Set<Id>) -> Bool {
  match voters {
    :members => every id: Id {
      tally.ours.has(id) == (side.has(id) and members.get(id)?.status == :up)
        and tally.theirs.has(id) == (members.has(id) and not side.has(id))
    }
    :zones => every zone: Text {
      tally.ours.has(zone) == holds_zone(members, side, zone)
        and tally.theirs.has(zone)
          == (not holds_zone(members, side, zone) and outside(members, side, zone).size > 0)
    }
  }
}

spec fn holds_zone(members: Members, side: Set<Id>, zone: Str) -> Bool {
  beats(up_inside(members, side, zone), outside(members, side, zone))
}

spec fn up_inside(members: Members, side: Set<Id>, zone: Str) -> [Id] {
  claim result.all_distinct(id => id)
  claim every id: Id {
    result.has(id)
      == (members.get(id)?.zone == zone and members.get(id)?.status == :up and side.has(id))
  }

  members.keys()
    .filter(id => members.get(id)?.zone == zone and members.get(id)?.status == :up and side.has(id))
}

spec fn outside(members: Members, side: Set<Id>, zone: Str) -> [Id] {
  claim result.all_distinct(id => id)
  claim every id: Id {
    result.has(id) == (members.get(id)?.zone == zone and not side.has(id))
  }

  members.keys().filter(id => members.get(id)?.zone == zone and not side.has(id))
}

// Each member that's up on this side is in the other side's list too, in the same zone. The lists
// may differ in any other way.
pub spec fn is_known_to(members: Members, side: Set<Id>, other_list: Members) -> Bool {
  every id, member in members {
    if side.has(id) and member.status == :up { other_list.get(id)?.zone == member.zone }
  }
}

pub spec fn are_apart(a: Set<Id>, b: Set<Id>) -> Bool {
  every id in a { not b.has(id) }
}
