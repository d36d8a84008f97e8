// Why two sides can't both win: each counts against itself every vote that the other is sure of.
part of quorum

pub proof fn one_side_wins_at_most(
  voters: Voters,
  list_a: Members,
  side_a: Set<Id>,
  a: Tally,
  list_b: Members,
  side_b: Set<Id>,
  b: Tally,
) {
  require is_known_to(list_a, side_a, list_b), is_known_to(list_b, side_b, list_a)
  require are_apart(side_a, side_b)
  require is_count(a, voters, list_a, side_a), is_count(b, voters, list_b, side_b)

  claim not (beats(a.ours.keys(), a.theirs.keys()) and beats(b.ours.keys(), b.theirs.keys()))
  claim a.ours.size <= b.theirs.size and b.ours.size <= a.theirs.size

  prove every name in a.ours { b.theirs.has(name) } by {
    if voters == :zones {
      held_zone_counts_against(list_a, side_a, list_b, side_b, name)
    }
  }

  // The same holds the other way round.
  prove every name in b.ours { a.theirs.has(name) } by {
    if voters == :zones {
      held_zone_counts_against(list_b, side_b, list_a, side_a, name)
    }
  }

  rivals_never_both_win(a.ours.keys(), a.theirs.keys(), b.ours.keys(), b.theirs.keys())
}

pub proof fn votes_need_a_member_up(tally: Tally, voters: Voters, members: Members, side: Set<Id>) {
  require is_count(tally, voters, members, side), tally.ours.size > 0

  claim any id in side { members.get(id)?.status == :up }

  name = tally.ours.keys()[0]
  prove tally.ours.has(name)
  if voters == :zones {
    inside = up_inside(members, side, name)
    prove inside.size > 0 and inside.has(inside[0])
  }
}

proof fn held_zone_counts_against(
  list_a: Members,
  a: Set<Id>,
  list_b: Members,
  b: Set<Id>,
  zone: Str,
) {
  require is_known_to(list_a, a, list_b), is_known_to(list_b, b, list_a)
  require are_apart(a, b), holds_zone(list_a, a, zone)

  claim not holds_zone(list_b, b, zone) and outside(list_b, b, zone).size > 0

  rivals_never_both_win(
    up_inside(list_a, a, zone),
    outside(list_a, a, zone),
    up_inside(list_b, b, zone),
    outside(list_b, b, zone),
  )
}

proof fn rivals_never_both_win(for_a: [Text], against_a: [Text], for_b: [Text], against_b: [Text]) {
  require is_subset(for_a, against_b), is_subset(for_b, against_a)

  claim for_a.size <= against_b.size and for_b.size <= against_a.size
  claim not (beats(for_a, against_a) and beats(for_b, against_b))

  pigeonhole(for_a, name => name, against_b)
  pigeonhole(for_b, name => name, against_a)
}

proof fn same_names_same_result(
  ours: [Text],
  theirs: [Text],
  our_copy: [Text],
  their_copy: [Text],
) {
  require is_subset(ours, our_copy), is_subset(our_copy, ours)
  require is_subset(theirs, their_copy), is_subset(their_copy, theirs)

  claim theirs.size == their_copy.size and beats(ours, theirs) == beats(our_copy, their_copy)

  pigeonhole(ours, name => name, our_copy)
  pigeonhole(our_copy, name => name, ours)
  pigeonhole(theirs, name => name, their_copy)
  pigeonhole(their_copy, name => name, theirs)
}

spec fn is_subset(part: [Text], whole: [Text]) -> Bool {
  part.all_distinct(name => name) and every name in part { whole.has(name) }
}

// The count depends on neither the order of the list nor that of the side.
pub proof fn counts_match(
  voters: Voters,
  list_a: Members,
  side_a: Set<Id>,
  a: Tally,
  list_b: Members,
  side_b: Set<Id>,
) {
  require list_a == list_b, are_same(side_a, side_b)
  require is_count(a, voters, list_a, side_a)

  claim is_count(a, voters, list_b, side_b)

  prove every zone: Text {
    holds_zone(list_a, side_a, zone) == holds_zone(list_b, side_b, zone)
      and outside(list_a, side_a, zone).size == outside(list_b, side_b, zone).size
  } by {
    same_names_same_result(
      up_inside(list_a, side_a, zone),
      outside(list_a, side_a, zone),
      up_inside(list_b, side_b, zone),
      outside(list_b, side_b, zone),
    )
  }
}

pub proof fn count_is_unique(voters: Voters, members: Members, side: Set<Id>, a: Tally, b: Tally) {
  require is_count(a, voters, members, side), is_count(b, voters, members, side)

  claim a.ours.size == b.ours.size and a.theirs.size == b.theirs.size
  claim beats(a.ours.keys(), a.theirs.keys()) == beats(b.ours.keys(), b.theirs.keys())

  same_names_same_result(a.ours.keys(), a.theirs.keys(), b.ours.keys(), b.theirs.keys())
  same_names_same_result(a.theirs.keys(), a.ours.keys(), b.theirs.keys(), b.ours.keys())
}
