// Why two sides can't both win: each counts against itself every vote that the other is sure of.
part of quorum

pub proof fn one_side_wins_at_most(
  voters: Voters,
  list_a: Members,
  side_a: Set<Id>,
  a: Tally,
  list_b: Members,
  side_b: Set<Id>,
  b: Tally,
) {
  require is_known_to(list_a, side_a, list_b), is_known_to(list_b, side_b, list_a)
  require are_apart(side_a, side_b)
  require is_count(a, voters, list_a, side_a), is_count(b, voters, list_b, side_b)

  claim not (beats(a.ours.keys(), a.theirs.keys()) and beats(b.ours.keys(), b.theirs.keys()))
  claim a.ours.size <= b.theirs.size and b.ours.size <= a.theirs.size

  prove every name in a.ours { b.theirs.has(name) } by {
    if voters == :zones {
      held_zone_counts_against(list_a, side_a, list_b, side_b, name)
    }
  }

  // The same holds the other way round.
  prove every name in b.ours { a.theirs.has(name) } by {
    if voters == :zones {
      held_zone_counts_against(list_b, side_b, list_a, side_a, name)
    }
  }

  rivals_never_both_win(a.ours.keys(), a.theirs.keys(), b.ours.keys(), b.theirs.keys())
}

// When everyone is up and on one of two sides, each vote against one side is the other's.
pub proof fn one_side_wins_at_least(
  voters: Voters,
  list_a: Members,
  side_a: Set<Id>,
  a: Tally,
  list_b: Members,
  side_b: Set<Id>,
  b: Tally,
) {
  require list_a == list_b, are_halves(side_a, side_b, list_a)
  require is_count(a, voters, list_a, side_a), is_count(b, voters, list_b, side_b)

  claim beats(a.ours.keys(), a.theirs.keys()) or beats(b.ours.keys(), b.theirs.keys())
  claim a.ours.size == b.theirs.size and b.ours.size == a.theirs.size

  counts_match(voters, list_b, side_b, b, list_a, side_b)
  one_side_wins_at_most(voters, list_a, side_a, a, list_a, side_b, b)
  prove every name: Text {
    a.theirs.has(name) == b.ours.has(name)
      and b.theirs.has(name) == a.ours.has(name)
      and not (a.ours.has(name) and b.ours.has(name))
  } by {
    if voters == :zones { zone_goes_to_one_half(list_a, side_a, side_b, name) }
  }

  someone = side_a.keys()[0]
  prove side_a.has(someone)
  if voters == :zones and list_a.get(someone) is some(member) {
    prove outside(list_a, side_b, member.zone).has(someone)
    prove b.ours.has(member.zone) or b.theirs.has(member.zone)
  }

  prove a.ours.size + b.ours.size > 0
  one_rival_wins(a.ours.keys(), a.theirs.keys(), b.ours.keys(), b.theirs.keys())
}

// Every member is up and in exactly one of the two, and neither is empty.
pub spec fn are_halves(a: Set<Id>, b: Set<Id>, members: Members) -> Bool {
  a.size > 0 and b.size > 0 and are_apart(a, b) and every id: Id {
    members.has(id) == (a.has(id) or b.has(id))
      and members.has(id) == (members.get(id)?.status == :up)
  }
}

proof fn zone_goes_to_one_half(members: Members, a: Set<Id>, b: Set<Id>, zone: Str) {
  require are_halves(a, b, members)

  claim holds_zone(members, a, zone)
    == (not holds_zone(members, b, zone) and outside(members, b, zone).size > 0)
  claim holds_zone(members, b, zone)
    == (not holds_zone(members, a, zone) and outside(members, a, zone).size > 0)

  for_a = up_inside(members, a, zone)
  for_b = up_inside(members, b, zone)
  against_a = outside(members, a, zone)
  against_b = outside(members, b, zone)
  rivals_never_both_win(for_a, against_a, for_b, against_b)
  one_rival_wins(for_a, against_a, for_b, against_b)
}

proof fn one_rival_wins(for_a: [Text], against_a: [Text], for_b: [Text], against_b: [Text]) {
  require is_subset(against_a, for_b), is_subset(against_b, for_a)
  require every name in for_a { not for_b.has(name) }

  claim against_a.size <= for_b.size and against_b.size <= for_a.size
  claim for_a.size + for_b.size == 0 or beats(for_a, against_a) or beats(for_b, against_b)

  pigeonhole(against_a, name => name, for_b)
  pigeonhole(against_b, name => name, for_a)
  if for_a.min() is some(lowest_a) and for_b.min() is some(lowest_b) {
    prove if lowest_a < lowest_b {
      every name in against_a { lowest_a < name }
    }

    // The same holds the other way round.
    prove if lowest_b < lowest_a {
      every name in against_b { lowest_b < name }
    }
  }
}

pub proof fn votes_need_a_member_up(tally: Tally, voters: Voters, members: Members, side: Set<Id>) {
  require is_count(tally, voters, members, side), tally.ours.size > 0

  claim any id in side { members.get(id)?.status == :up }

  name = tally.ours.keys()[0]
  prove tally.ours.has(name)
  if voters == :zones {
    inside = up_inside(members, side, name)
    prove inside.size > 0 and inside.has(inside[0])
  }
}

proof fn held_zone_counts_against(
  list_a: Members,
  a: Set<Id>,
  list_b: Members,
  b: Set<Id>,
  zone: Str,
) {
  require is_known_to(list_a, a, list_b), is_known_to(list_b, b, list_a)
  require are_apart(a, b), holds_zone(list_a, a, zone)

  claim not holds_zone(list_b, b, zone) and outside(list_b, b, zone).size > 0

  rivals_never_both_win(
    up_inside(list_a, a, zone),
    outside(list_a, a, zone),
    up_inside(list_b, b, zone),
    outside(list_b, b, zone),
  )
}

proof fn rivals_never_both_win(for_a: [Text], against_a: [Text], for_b: [Text], against_b: [Text]) {
  require is_subset(for_a, against_b), is_subset(for_b, against_a)

  claim for_a.size <= against_b.size and for_b.size <= against_a.size
  claim not (beats(for_a, against_a) and beats(for_b, against_b))

  pigeonhole(for_a, name => name, against_b)
  pigeonhole(for_b, name => name, against_a)
}

proof fn same_names_same_result(
  ours: [Text],
  theirs: [Text],
  our_copy: [Text],
  their_copy: [Text],
) {
  require is_subset(ours, our_copy), is_subset(our_copy, ours)
  require is_subset(theirs, their_copy), is_subset(their_copy, theirs)

  claim theirs.size == their_copy.size and beats(ours, theirs) == beats(our_copy, their_copy)

  pigeonhole(ours, name => name, our_copy)
  pigeonhole(our_copy, name => name, ours)
  pigeonhole(theirs, name => name, their_copy)
  pigeonhole(their_copy, name => name, theirs)
}

spec fn is_subset(part: [Text], whole: [Text]) -> Bool {
  part.all_distinct(name => name) and every name in part { whole.has(name) }
}

// The count depends on neither the order of the list nor that of the side.
pub proof fn counts_match(
  voters: Voters,
  list_a: Members,
  side_a: Set<Id>,
  a: Tally,
  list_b: Members,
  side_b: Set<Id>,
) {
  require list_a == list_b, are_same(side_a, side_b)
  require is_count(a, voters, list_a, side_a)

  claim is_count(a, voters, list_b, side_b)

  prove every zone: Text {
    holds_zone(list_a, side_a, zone) == holds_zone(list_b, side_b, zone)
      and outside(list_a, side_a, zone).size == outside(list_b, side_b, zone).size
  } by {
    same_names_same_result(
      up_inside(list_a, side_a, zone),
      outside(list_a, side_a, zone),
      up_inside(list_b, side_b, zone),
      outside(list_b, side_b, zone),
    )
  }
}

pub proof fn count_is_unique(voters: Voters, members: Members, side: Set<Id>, a: Tally, b: Tally) {
  require is_count(a, voters, members, side), is_count(b, voters, members, side)

  claim a.ours.size == b.ours.size and a.theirs.size == b.theirs.size
  claim beats(a.ours.keys(), a.theirs.keys()) == beats(b.ours.keys(), b.theirs.keys())

  same_names_same_result(a.ours.keys(), a.theirs.keys(), b.ours.keys(), b.theirs.keys())
}
