// Why two nodes keep either the same group, or groups that have nobody in common.
part of decision

pub proof fn groups_match_or_are_apart(
  truth: Cuts,
  voters: Voters,
  tie_breaker: TieBreaker,
  a: Id,
  ours_a: Set<Id>,
  list_a: Members,
  cuts_a: Cuts,
  b: Id,
  ours_b: Set<Id>,
  list_b: Members,
  cuts_b: Cuts,
) {
  require list_a == list_b, list_a.has(a), list_b.has(b), ours_a.has(a), ours_b.has(b)
  require is_kept(ours_a, a, list_a, cuts_a, voters, tie_breaker),
    has_spread(a, list_a, cuts_a, truth)
  require is_kept(ours_b, b, list_b, cuts_b, voters, tie_breaker),
    has_spread(b, list_b, cuts_b, truth)

  claim are_same(ours_a, ours_b) or are_apart(ours_a, ours_b)

  prove every near_a: Set<Id> {
    every near_b: Set<Id> {
      if is_in_touch(near_a, a, list_a, cuts_a)
          and is_choice(ours_a, near_a, list_a, cuts_a, voters, tie_breaker)
          and is_in_touch(near_b, b, list_b, cuts_b)
          and is_choice(ours_b, near_b, list_b, cuts_b, voters, tie_breaker)
          and not are_apart(ours_a, ours_b) {
        are_same(ours_a, ours_b)
      }
    }
  } by {
    overlapping_choices_match(
      truth, voters, tie_breaker, a, ours_a, near_a, list_a, cuts_a, b, ours_b, near_b, list_b,
      cuts_b,
    )
  }
}

// A member of both groups hears both nodes, so the same members are in touch with each.
proof fn overlapping_choices_match(
  truth: Cuts,
  voters: Voters,
  tie_breaker: TieBreaker,
  a: Id,
  ours_a: Set<Id>,
  near_a: Set<Id>,
  list_a: Members,
  cuts_a: Cuts,
  b: Id,
  ours_b: Set<Id>,
  near_b: Set<Id>,
  list_b: Members,
  cuts_b: Cuts,
) {
  require list_a == list_b, list_a.has(a), list_b.has(b), ours_a.has(a), ours_b.has(b)
  require is_in_touch(near_a, a, list_a, cuts_a), has_spread(a, list_a, cuts_a, truth)
  require is_in_touch(near_b, b, list_b, cuts_b), has_spread(b, list_b, cuts_b, truth)
  require is_choice(ours_a, near_a, list_a, cuts_a, voters, tie_breaker)
  require is_choice(ours_b, near_b, list_b, cuts_b, voters, tie_breaker)
  require not are_apart(ours_a, ours_b)

  claim are_same(ours_a, ours_b)

  in_touch_is_true(near_a, a, list_a, cuts_a, truth)
  in_touch_is_true(near_b, b, list_b, cuts_b, truth)
  choice_is_a_pick(ours_a, near_a, list_a, cuts_a, voters, tie_breaker)
  choice_is_a_pick(ours_b, near_b, list_b, cuts_b, voters, tie_breaker)
  prove every id in ours_a {
    not cannot_hear(cuts_a, id, a) and not cannot_hear(truth, id, a)
  }

  prove every id in ours_b {
    not cannot_hear(cuts_b, id, b) and not cannot_hear(truth, id, b)
  }

  prove near_a.has(b) and near_b.has(a)
  in_touch_match(truth, a, near_a, list_a, b, near_b, list_b)
  agreement_passes_on(near_a, list_a, cuts_a, near_b, list_b, cuts_b, truth)
  choices_match(voters, tie_breaker, ours_a, near_a, list_a, cuts_a, ours_b, near_b, list_b, cuts_b)
}

proof fn choices_match(
  voters: Voters,
  tie_breaker: TieBreaker,
  ours_a: Set<Id>,
  near_a: Set<Id>,
  list_a: Members,
  cuts_a: Cuts,
  ours_b: Set<Id>,
  near_b: Set<Id>,
  list_b: Members,
  cuts_b: Cuts,
) {
  require is_choice(ours_a, near_a, list_a, cuts_a, voters, tie_breaker)
  require is_choice(ours_b, near_b, list_b, cuts_b, voters, tie_breaker)
  require are_same(near_a, near_b), list_a == list_b, every id in near_a { list_a.has(id) }
  require agree_on(near_a, list_a, cuts_a, cuts_b)

  claim are_same(ours_a, ours_b)

  prove every first_a: Sides {
    every first_b: Sides {
      if is_choice_after(first_a, ours_a, near_a, list_a, cuts_a, voters, tie_breaker)
          and is_choice_after(first_b, ours_b, near_b, list_b, cuts_b, voters, tie_breaker) {
        are_same(ours_a, ours_b)
      }
    }
  } by {
    picks_match(
      first_a.ours,
      near_a,
      list_a,
      cuts_a,
      Set(),
      first_b.ours,
      near_b,
      list_b,
      cuts_b,
      Set(),
    )
    votes_match(voters, tie_breaker, first_a.ours, list_a, first_b.ours, list_b)
    prove are_same(first_a.singled_out, first_b.singled_out)
    pigeonhole(first_a.singled_out.keys(), id => id, first_b.singled_out.keys())
    pigeonhole(first_b.singled_out.keys(), id => id, first_a.singled_out.keys())
    prove every second_a: Set<Id> {
      every second_b: Set<Id> {
        if is_pick(second_a, near_a, list_a, cuts_a, first_a.singled_out)
            and is_pick(second_b, near_b, list_b, cuts_b, first_b.singled_out) {
          are_same(second_a, second_b)
            and has_the_votes(second_a, list_a, voters, tie_breaker)
              == has_the_votes(second_b, list_b, voters, tie_breaker)
        }
      }
    } by {
      picks_match(
        second_a, near_a, list_a, cuts_a, first_a.singled_out, second_b, near_b, list_b, cuts_b,
        first_b.singled_out,
      )
      votes_match(voters, tie_breaker, second_a, list_a, second_b, list_b)
    }
  }
}

proof fn choice_is_a_pick(
  ours: Set<Id>,
  near: Set<Id>,
  members: Members,
  cuts: Cuts,
  voters: Voters,
  tie_breaker: TieBreaker,
) {
  require is_choice(ours, near, members, cuts, voters, tie_breaker)

  claim are_linked(ours, cuts) and every id in ours { near.has(id) }
  claim every id in near {
    ours.has(id) or any chosen in ours {
      cannot_hear(cuts, chosen, id) or cannot_hear(cuts, id, chosen)
    }
  }
}

proof fn votes_match(
  voters: Voters,
  tie_breaker: TieBreaker,
  side_a: Set<Id>,
  list_a: Members,
  side_b: Set<Id>,
  list_b: Members,
) {
  require are_same(side_a, side_b), list_a == list_b

  claim has_the_votes(side_a, list_a, voters, tie_breaker)
    == has_the_votes(side_b, list_b, voters, tie_breaker)

  prove every tally: Tally {
    if is_count(tally, voters, list_a, side_a) { is_count(tally, voters, list_b, side_b) }
  } by {
    counts_match(voters, list_a, side_a, tally, list_b, side_b)
  }

  prove every tally: Tally {
    if is_count(tally, voters, list_b, side_b) { is_count(tally, voters, list_a, side_a) }
  } by {
    counts_match(voters, list_b, side_b, tally, list_a, side_a)
  }
}

proof fn any_count_decides(
  tally: Tally,
  side: Set<Id>,
  members: Members,
  voters: Voters,
  tie_breaker: TieBreaker,
) {
  require is_count(tally, voters, members, side)

  claim has_the_votes(side, members, voters, tie_breaker) == is_enough(tally, tie_breaker)

  prove every other: Tally {
    if is_count(other, voters, members, side) {
      is_enough(other, tie_breaker) == is_enough(tally, tie_breaker)
    }
  } by {
    count_is_unique(voters, members, side, tally, other)
  }
}

// If no link is broken, nobody is left out.
pub proof fn all_are_kept(
  ours: Set<Id>,
  me: Id,
  members: Members,
  cuts: Cuts,
  truth: Cuts,
  voters: Voters,
  tie_breaker: TieBreaker,
) {
  require members.has(me), is_kept(ours, me, members, cuts, voters, tie_breaker)
  require has_spread(me, members, cuts, truth), is_whole(members, truth)

  claim every id, _ in members { ours.has(id) }

  prove every near: Set<Id> {
    if is_in_touch(near, me, members, cuts)
        and is_choice(ours, near, members, cuts, voters, tie_breaker) {
      every id, _ in members { ours.has(id) }
    }
  } by {
    in_touch_is_true(near, me, members, cuts, truth)
    choice_is_a_pick(ours, near, members, cuts, voters, tie_breaker)
    prove every id, _ in members { not cannot_hear(truth, me, id) and near.has(id) }
    prove every observer in near {
      every id in near { not cannot_hear(cuts, observer, id) }
    }
  }
}

pub spec fn is_whole(members: Members, cuts: Cuts) -> Bool {
  every observer, _ in members {
    every id, _ in members { not cannot_hear(cuts, observer, id) }
  }
}

pub proof fn requests_are_rivals(
  a: Request,
  side_a: Set<Id>,
  list_a: Members,
  b: Request,
  side_b: Set<Id>,
  list_b: Members,
) {
  require is_request_for(a, side_a, list_a), is_request_for(b, side_b, list_b)
  require are_apart(side_a, side_b), list_a == list_b

  claim are_rivals(a, b)
}

// In a clean split a node has every report that it needs, and votes with its whole side.
pub proof fn whole_side_votes(
  verdict: Verdict,
  me: Id,
  side: Set<Id>,
  members: Members,
  cuts: Cuts,
  truth: Cuts,
  voters: Voters,
  tie_breaker: TieBreaker,
  answer: Answer?,
) {
  require has_cause(verdict, me, members, cuts, voters, tie_breaker, answer)
  require side.has(me), is_cut_off(side, members, truth), has_spread(me, members, cuts, truth)

  claim verdict.reason is :voted(vote) and are_same(vote.sides.ours, side)

  prove every near: Set<Id> {
    if is_in_touch(near, me, members, cuts) {
      are_same(near, side) and agree_on(near, members, cuts, truth)
    }
  } by {
    in_touch_is_true(near, me, members, cuts, truth)
    in_touch_is_the_side(near, side, me, members, truth)
  }

  if verdict.reason is :singled_out(sides) {
    side_is_kept(sides.ours, side, me, members, cuts, truth, voters, tie_breaker)
  }

  if verdict.reason is :voted(vote) {
    side_is_kept(vote.sides.ours, side, me, members, cuts, truth, voters, tie_breaker)
  }
}

proof fn side_is_kept(
  ours: Set<Id>,
  side: Set<Id>,
  me: Id,
  members: Members,
  cuts: Cuts,
  truth: Cuts,
  voters: Voters,
  tie_breaker: TieBreaker,
) {
  require is_kept(ours, me, members, cuts, voters, tie_breaker)
  require side.has(me), is_cut_off(side, members, truth), has_spread(me, members, cuts, truth)

  claim are_same(ours, side)

  prove every near: Set<Id> {
    if is_in_touch(near, me, members, cuts)
        and is_choice(ours, near, members, cuts, voters, tie_breaker) {
      are_same(ours, side)
    }
  } by {
    in_touch_is_true(near, me, members, cuts, truth)
    in_touch_is_the_side(near, side, me, members, truth)
    choice_is_a_pick(ours, near, members, cuts, voters, tie_breaker)
    prove every id in near { ours.has(id) } by {
      prove every chosen in ours {
        near.has(chosen)
          and side.has(chosen)
          and side.has(id)
          and members.has(id)
          and members.has(chosen)
          and not cannot_hear(cuts, chosen, id)
          and not cannot_hear(cuts, id, chosen)
      }
    }
  }
}
