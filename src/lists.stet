// Finds the members whose lists could lead them to keep another group than this node does.
part of decision

// `sides` is what this node has chosen. If none are found, any node that shares a member with its
// group, and stays, has the same group.
fn find_differing(
  in_touch: Set<Id>,
  sides: Sides,
  members: Members,
  cuts: Cuts,
  reports: Reports,
  voters: Voters,
  tie_breaker: TieBreaker,
) -> Set<Id> {
  require every id in in_touch { cuts.has(id) and reports.has(id) }

  // A stranger that a member hears may be counting on that member too.
  var differing = in_touch.filter(id => not reports[id].hears_only(members))
  if sides.singled_out.is_empty() { return differing }

  others = in_touch.filter(id => reports[id].members != members)
  if others.is_empty() { return differing }

  // Lists that rank these members alike make the same first pick, which stands if it can win.
  first = find_sides(in_touch, members, cuts).ours
  if not can_win(first, members, voters, tie_breaker) { return differing.union(others) }
  differing.union(others.filter(id => {
    list = reports[id].members
    not (ranks_alike(in_touch, members, list) and can_win(first, list, voters, tie_breaker))
  }))
}

fn ranks_alike(group: Set<Id>, a: Members, b: Members) -> Bool {
  group.all(id => (a.get(id)?.status == :up) == (b.get(id)?.status == :up))
}
