// Why two nodes that are in touch with the same members keep the same group.
part of decision

pub proof fn choices_match(
  voters: Voters,
  tie_breaker: TieBreaker,
  ours_a: Set<Id>,
  near_a: Set<Id>,
  list_a: Members,
  cuts_a: Cuts,
  ours_b: Set<Id>,
  near_b: Set<Id>,
  list_b: Members,
  cuts_b: Cuts,
) {
  require is_choice(ours_a, near_a, list_a, cuts_a, voters, tie_breaker)
  require is_choice(ours_b, near_b, list_b, cuts_b, voters, tie_breaker)
  require are_same(near_a, near_b), agree_on(near_a, cuts_a, cuts_b)
  require choose_alike(list_a, list_b, near_a, cuts_a, voters, tie_breaker)

  claim are_same(ours_a, ours_b)

  if list_a == list_b {
    equal_lists_choose_alike(
      voters, tie_breaker, ours_a, near_a, list_a, cuts_a, ours_b, near_b, list_b, cuts_b,
    )
  } else {
    prove every first: Set<Id> {
      if is_pick(first, near_a, list_a, cuts_a, Set())
          and has_the_votes(first, list_a, voters, tie_breaker)
          and has_the_votes(first, list_b, voters, tie_breaker) {
        are_same(ours_a, first) and are_same(ours_b, first)
      }
    } by {
      winning_pick_stands(
        voters, tie_breaker, first, near_a, list_a, cuts_a, ours_a, near_a, list_a, cuts_a,
      )
      winning_pick_stands(
        voters, tie_breaker, first, near_a, list_a, cuts_a, ours_b, near_b, list_b, cuts_b,
      )
    }
  }
}

proof fn winning_pick_stands(
  voters: Voters,
  tie_breaker: TieBreaker,
  pick: Set<Id>,
  near_a: Set<Id>,
  list_a: Members,
  cuts_a: Cuts,
  ours_b: Set<Id>,
  near_b: Set<Id>,
  list_b: Members,
  cuts_b: Cuts,
) {
  require is_pick(pick, near_a, list_a, cuts_a, Set()),
    has_the_votes(pick, list_b, voters, tie_breaker)
  require is_choice(ours_b, near_b, list_b, cuts_b, voters, tie_breaker)
  require are_same(near_a, near_b),
    agree_on(near_a, cuts_a, cuts_b),
    are_up_alike(near_a, list_a, list_b)

  claim are_same(ours_b, pick)

  prove every first: Sides {
    if is_choice_after(first, ours_b, near_b, list_b, cuts_b, voters, tie_breaker) {
      are_same(ours_b, pick)
    }
  } by {
    picks_match(pick, near_a, list_a, cuts_a, Set(), first.ours, near_b, list_b, cuts_b, Set())
    votes_match(voters, tie_breaker, pick, list_b, first.ours, list_b)
  }
}

// The order of the second list doesn't matter.
pub proof fn alike_in_any_order(
  list_a: Members,
  list_b: Members,
  reordered: Members,
  near: Set<Id>,
  cuts: Cuts,
  voters: Voters,
  tie_breaker: TieBreaker,
) {
  require choose_alike(list_a, list_b, near, cuts, voters, tie_breaker), list_b == reordered

  claim choose_alike(list_a, reordered, near, cuts, voters, tie_breaker)

  prove every first: Set<Id> {
    has_the_votes(first, list_b, voters, tie_breaker)
      == has_the_votes(first, reordered, voters, tie_breaker)
  } by {
    votes_match(voters, tie_breaker, first, list_b, first, reordered)
  }
}

proof fn equal_lists_choose_alike(
  voters: Voters,
  tie_breaker: TieBreaker,
  ours_a: Set<Id>,
  near_a: Set<Id>,
  list_a: Members,
  cuts_a: Cuts,
  ours_b: Set<Id>,
  near_b: Set<Id>,
  list_b: Members,
  cuts_b: Cuts,
) {
  require is_choice(ours_a, near_a, list_a, cuts_a, voters, tie_breaker)
  require is_choice(ours_b, near_b, list_b, cuts_b, voters, tie_breaker)
  require are_same(near_a, near_b), agree_on(near_a, cuts_a, cuts_b), list_a == list_b

  claim are_same(ours_a, ours_b)

  prove are_up_alike(near_a, list_a, list_b)
  prove every first_a: Sides {
    every first_b: Sides {
      if is_choice_after(first_a, ours_a, near_a, list_a, cuts_a, voters, tie_breaker)
          and is_choice_after(first_b, ours_b, near_b, list_b, cuts_b, voters, tie_breaker) {
        are_same(ours_a, ours_b)
      }
    }
  } by {
    picks_match(
      first_a.ours,
      near_a,
      list_a,
      cuts_a,
      Set(),
      first_b.ours,
      near_b,
      list_b,
      cuts_b,
      Set(),
    )
    votes_match(voters, tie_breaker, first_a.ours, list_a, first_b.ours, list_b)
    prove are_same(first_a.singled_out, first_b.singled_out)
    pigeonhole(first_a.singled_out.keys(), id => id, first_b.singled_out.keys())
    pigeonhole(first_b.singled_out.keys(), id => id, first_a.singled_out.keys())
    prove every second_a: Set<Id> {
      every second_b: Set<Id> {
        if is_pick(second_a, near_a, list_a, cuts_a, first_a.singled_out)
            and is_pick(second_b, near_b, list_b, cuts_b, first_b.singled_out) {
          are_same(second_a, second_b)
            and has_the_votes(second_a, list_a, voters, tie_breaker)
              == has_the_votes(second_b, list_b, voters, tie_breaker)
        }
      }
    } by {
      picks_match(
        second_a, near_a, list_a, cuts_a, first_a.singled_out, second_b, near_b, list_b, cuts_b,
        first_b.singled_out,
      )
      votes_match(voters, tie_breaker, second_a, list_a, second_b, list_b)
    }
  }
}

pub proof fn choice_is_a_pick(
  ours: Set<Id>,
  near: Set<Id>,
  members: Members,
  cuts: Cuts,
  voters: Voters,
  tie_breaker: TieBreaker,
) {
  require is_choice(ours, near, members, cuts, voters, tie_breaker)

  claim are_linked(ours, cuts) and every id in ours { near.has(id) }
  claim every id in near {
    ours.has(id) or any chosen in ours {
      cannot_hear(cuts, chosen, id) or cannot_hear(cuts, id, chosen)
    }
  }
}

proof fn linked_are_all_kept(
  sides: Sides,
  near: Set<Id>,
  members: Members,
  cuts: Cuts,
  voters: Voters,
  tie_breaker: TieBreaker,
) {
  require is_choice(sides.ours, near, members, cuts, voters, tie_breaker),
    sides.divide(members, near)

  claim if are_linked(near, cuts) { sides.singled_out.is_empty() }

  choice_is_a_pick(sides.ours, near, members, cuts, voters, tie_breaker)
  if are_linked(near, cuts) and not sides.singled_out.is_empty() {
    id = sides.singled_out.keys()[0]
    prove sides.singled_out.has(id) and near.has(id) and not sides.ours.has(id)
  }
}

proof fn votes_match(
  voters: Voters,
  tie_breaker: TieBreaker,
  side_a: Set<Id>,
  list_a: Members,
  side_b: Set<Id>,
  list_b: Members,
) {
  require are_same(side_a, side_b), list_a == list_b

  claim has_the_votes(side_a, list_a, voters, tie_breaker)
    == has_the_votes(side_b, list_b, voters, tie_breaker)

  prove every tally: Tally {
    if is_count(tally, voters, list_a, side_a) { is_count(tally, voters, list_b, side_b) }
  } by {
    counts_match(voters, list_a, side_a, tally, list_b, side_b)
  }

  prove every tally: Tally {
    if is_count(tally, voters, list_b, side_b) { is_count(tally, voters, list_a, side_a) }
  } by {
    counts_match(voters, list_b, side_b, tally, list_a, side_a)
  }
}

proof fn any_count_decides(
  tally: Tally,
  side: Set<Id>,
  members: Members,
  voters: Voters,
  tie_breaker: TieBreaker,
) {
  require is_count(tally, voters, members, side)

  claim has_the_votes(side, members, voters, tie_breaker) == is_enough(tally, tie_breaker)

  prove every other: Tally {
    if is_count(other, voters, members, side) {
      is_enough(other, tie_breaker) == is_enough(tally, tie_breaker)
    }
  } by {
    count_is_unique(voters, members, side, tally, other)
  }
}

pub proof fn requests_are_rivals(
  a: Request,
  side_a: Set<Id>,
  list_a: Members,
  b: Request,
  side_b: Set<Id>,
  list_b: Members,
) {
  require is_request_for(a, side_a, list_a), is_request_for(b, side_b, list_b)
  require are_apart(side_a, side_b)
  require is_known_to(list_a, side_a, list_b), is_known_to(list_b, side_b, list_a)

  claim are_rivals(a, b)
}

// In a clean split a node has every report that it needs, and votes with its whole side.
pub proof fn whole_side_votes(
  verdict: Verdict,
  me: Id,
  side: Set<Id>,
  members: Members,
  cuts: Cuts,
  reports: Reports,
  voters: Voters,
  tie_breaker: TieBreaker,
  answer: Answer?,
) {
  require has_cause(verdict, me, members, cuts, reports, voters, tie_breaker, answer)
  require side.has(me), is_cut_off(side, members, cuts)
  require every id in side {
    reports.get(id) is some(report) and report.is_within(members)
  }

  claim verdict.reason is :voted(vote) and are_same(vote.sides.ours, side)

  prove every near: Set<Id> {
    if is_in_touch(near, me, members, cuts) { are_same(near, side) and are_linked(near, cuts) }
  } by {
    in_touch_is_the_side(near, side, me, members, cuts)
  }

  if verdict.reason is :lists_differ(ids) { prove ids.has(ids.keys()[0]) }

  if verdict.reason is :singled_out(sides) {
    side_is_kept(sides.ours, side, me, members, cuts, voters, tie_breaker)
  }

  if verdict.reason is :voted(vote) {
    side_is_kept(vote.sides.ours, side, me, members, cuts, voters, tie_breaker)
  }
}

proof fn side_is_kept(
  ours: Set<Id>,
  side: Set<Id>,
  me: Id,
  members: Members,
  cuts: Cuts,
  voters: Voters,
  tie_breaker: TieBreaker,
) {
  require is_kept(ours, me, members, cuts, voters, tie_breaker)
  require side.has(me), is_cut_off(side, members, cuts)

  claim are_same(ours, side)

  prove every near: Set<Id> {
    if is_in_touch(near, me, members, cuts)
        and is_choice(ours, near, members, cuts, voters, tie_breaker) {
      are_same(ours, side)
    }
  } by {
    in_touch_is_the_side(near, side, me, members, cuts)
    choice_is_a_pick(ours, near, members, cuts, voters, tie_breaker)
    prove every id in near { ours.has(id) } by {
      prove every chosen in ours {
        near.has(chosen)
          and side.has(chosen)
          and side.has(id)
          and members.has(id)
          and members.has(chosen)
          and not cannot_hear(cuts, chosen, id)
          and not cannot_hear(cuts, id, chosen)
      }
    }
  }
}
