// Finds the members whose lists could lead them to keep another group than this node does.
part of decision

// `sides` is what this node has chosen. If none are found, any node that shares a member with its
// group, and stays, has the same group.
fn find_differing(
  in_touch: Set<Id>,
  sides: Sides,
  members: Members,
  cuts: Cuts,
  reports: Reports,
  voters: Voters,
  tie_breaker: TieBreaker,
) -> Set<Id> {
  require every id in in_touch { cuts.has(id) }
  proved require every id in in_touch { reports.has(id) }

  claim if result.is_empty() {
    are_agreed(in_touch, sides.singled_out.is_empty(), members, cuts, reports, voters, tie_breaker)
  }

  claim every id in result {
    in_touch.has(id)
      and reports.get(id) is some(report)
      and report.members != members
      and not (sides.singled_out.is_empty() and report.is_within(members))
  }

  // A stranger that a member hears may be counting on that member too.
  if sides.singled_out.is_empty() {
    return in_touch.filter(id => not reports[id].hears_only(members))
  }

  // Lists that rank these members alike make the same first pick, which stands if it can win.
  first = find_sides(in_touch, members, cuts).ours
  first_wins = can_win(first, members, voters, tie_breaker)
  var differing = Set<Id>()
  for id in in_touch {
    invariant every other in differing { in_touch.has(other) and reports[other].members != members }

    invariant every done in in_touch {
      _rest.has(done)
        or differing.has(done)
        or (reports[done].is_within(members)
          and choose_alike(members, reports[done].members, in_touch, cuts, voters, tie_breaker))
    }

    report = reports[id]
    is_alike = report.members == members
      or (first_wins
        and report.hears_only(members)
        and ranks_alike(in_touch, members, report.members)
        and can_win(first, report.members, voters, tie_breaker))
    if not is_alike { differing.add(id) }
  }

  differing
}

fn ranks_alike(group: Set<Id>, a: Members, b: Members) -> Bool {
  claim result == are_up_alike(group, a, b)

  group.all(id => (a.get(id)?.status == :up) == (b.get(id)?.status == :up))
}

// Of the members that are in touch with this node, `ours` is the group that's kept, and none of
// them has a list that could lead it to another.
pub spec fn is_kept_by_all(
  ours: Set<Id>,
  me: Str,
  members: Members,
  cuts: Cuts,
  reports: Reports,
  voters: Voters,
  tie_breaker: TieBreaker,
) -> Bool {
  any in_touch: Set<Id> {
    is_in_touch(in_touch, me, members, cuts)
      and is_choice(ours, in_touch, members, cuts, voters, tie_breaker)
      and are_agreed(
        in_touch,
        are_same(ours, in_touch),
        members,
        cuts,
        reports,
        voters,
        tie_breaker,
      )
  }
}

pub spec fn are_agreed(
  in_touch: Set<Id>,
  are_all_kept: Bool,
  members: Members,
  cuts: Cuts,
  reports: Reports,
  voters: Voters,
  tie_breaker: TieBreaker,
) -> Bool {
  every id in in_touch {
    reports.get(id) is some(report)
      and report.is_within(members)
      and (are_all_kept
        or choose_alike(members, report.members, in_touch, cuts, voters, tie_breaker))
  }
}

pub spec fn choose_alike(
  list_a: Members,
  list_b: Members,
  in_touch: Set<Id>,
  cuts: Cuts,
  voters: Voters,
  tie_breaker: TieBreaker,
) -> Bool {
  list_a == list_b
    or (are_up_alike(in_touch, list_a, list_b) and any first: Set<Id> {
      is_pick(first, in_touch, list_a, cuts, Set())
        and has_the_votes(first, list_a, voters, tie_breaker)
        and has_the_votes(first, list_b, voters, tie_breaker)
    })
}

// Each of these members is in touch and has another list. Either it hears a stranger, or some link
// among those in touch is broken.
spec fn are_differing(
  ids: Set<Id>,
  me: Str,
  members: Members,
  cuts: Cuts,
  reports: Reports,
) -> Bool {
  not ids.is_empty() and any in_touch: Set<Id> {
    is_in_touch(in_touch, me, members, cuts) and every id in ids {
      in_touch.has(id)
        and reports.get(id) is some(report)
        and report.members != members
        and not (are_linked(in_touch, cuts) and report.is_within(members))
    }
  }
}
