// Why nodes that are in touch with each other pick the same group.
part of reachability

proof fn same_count(xs: [Id], f: fn(Id) -> Bool, ys: [Id], g: fn(Id) -> Bool) {
  require xs.all_distinct(id => id), ys.all_distinct(id => id)
  require every id in xs {
    if f(id) { ys.has(id) and g(id) }
  }

  require every id in ys {
    if g(id) { xs.has(id) and f(id) }
  }

  claim xs.count(f) == ys.count(g)

  filter_is(ys, g)
  pigeonhole(xs.filter(f), id => id, ys.filter(g))
  pigeonhole(ys.filter(g), id => id, xs.filter(f))
}

// The two lists of reports say the same, as far as this group's own reports go.
pub spec fn agree_on(group: Set<Id>, members: Members, a: Cuts, b: Cuts) -> Bool {
  every observer in group {
    a.has(observer)
      and b.has(observer)
      and every id, _ in members { cannot_hear(a, observer, id) == cannot_hear(b, observer, id) }
  }
}

// The node has the true report of everyone whose news can get to it. Its others may say anything.
pub spec fn has_spread(me: Str, members: Members, cuts: Cuts, truth: Cuts) -> Bool {
  any sources: Set<Id> {
    sources.has(me)
      and (every id in sources { members.has(id) })
      and is_closed(sources, members, truth)
      and agree_on(sources, members, cuts, truth)
  }
}

// Old reports don't change who is in touch.
pub proof fn in_touch_is_true(found: Set<Id>, me: Str, members: Members, cuts: Cuts, truth: Cuts) {
  require is_in_touch(found, me, members, cuts), has_spread(me, members, cuts, truth)

  claim agree_on(found, members, cuts, truth) and is_in_touch(found, me, members, truth)

  prove every sources: Set<Id> {
    if sources.has(me)
        and is_closed(sources, members, truth)
        and agree_on(sources, members, cuts, truth) {
      agree_on(found, members, cuts, truth)
    }
  } by {
    closed_in_both(sources, members, truth, cuts)
  }

  prove every group: Set<Id> {
    if is_closed_among(group, found, members, truth) {
      is_closed_among(group, found, members, cuts)
    }
  }
}

// Two nodes that are in touch with each other are in touch with the same members.
pub proof fn in_touch_match(
  truth: Cuts,
  a: Id,
  near_a: Set<Id>,
  list_a: Members,
  b: Id,
  near_b: Set<Id>,
  list_b: Members,
) {
  require is_in_touch(near_a, a, list_a, truth), is_in_touch(near_b, b, list_b, truth)
  require list_a == list_b, near_a.has(b), near_b.has(a)

  claim are_same(near_a, near_b)
}

pub proof fn agreement_passes_on(
  group_a: Set<Id>,
  list_a: Members,
  a: Cuts,
  group_b: Set<Id>,
  list_b: Members,
  b: Cuts,
  truth: Cuts,
) {
  require are_same(group_a, group_b), list_a == list_b
  require agree_on(group_a, list_a, a, truth), agree_on(group_b, list_b, b, truth)

  claim agree_on(group_a, list_a, a, b)
}

proof fn closed_in_both(group: Set<Id>, members: Members, a: Cuts, b: Cuts) {
  require is_closed(group, members, a),
    agree_on(group, members, a, b) or agree_on(group, members, b, a)

  claim is_closed(group, members, b)
}

// A pick depends on neither the order of the lists nor the reports from outside.
pub proof fn picks_match(
  ours_a: Set<Id>,
  in_touch_a: Set<Id>,
  list_a: Members,
  cuts_a: Cuts,
  favored_a: Set<Id>,
  ours_b: Set<Id>,
  in_touch_b: Set<Id>,
  list_b: Members,
  cuts_b: Cuts,
  favored_b: Set<Id>,
) {
  require is_pick(ours_a, in_touch_a, list_a, cuts_a, favored_a)
  require is_pick(ours_b, in_touch_b, list_b, cuts_b, favored_b)
  require are_same(in_touch_a, in_touch_b), list_a == list_b, are_same(favored_a, favored_b)
  require every id in in_touch_a { list_a.has(id) }
  require agree_on(in_touch_a, list_a, cuts_a, cuts_b)

  claim are_same(ours_a, ours_b)

  prove every id in in_touch_a {
    rank_of(id, in_touch_a, list_a, cuts_a, favored_a)
      == rank_of(id, in_touch_b, list_b, cuts_b, favored_b)
  } by {
    links_match(id, list_a, in_touch_a, cuts_a, in_touch_b, cuts_b)
    prove list_a.get(id)?.status == list_b.get(id)?.status
  }

  // The first member that they differ on would have been displaced by one that they agree on.
  disputed = in_touch_a.keys().filter(id => ours_a.has(id) != ours_b.has(id))
  if disputed.min_by(id => rank_of(id, in_touch_a, list_a, cuts_a, favored_a)) is some(first) {
    prove in_touch_a.has(first) and ours_a.has(first) != ours_b.has(first)
    prove every id in in_touch_a {
      if rank_of(id, in_touch_a, list_a, cuts_a, favored_a)
          < rank_of(first, in_touch_a, list_a, cuts_a, favored_a) {
        ours_a.has(id) == ours_b.has(id)
      }
    }

    prove every id in in_touch_a {
      cannot_hear(cuts_a, id, first) == cannot_hear(cuts_b, id, first)
        and cannot_hear(cuts_a, first, id) == cannot_hear(cuts_b, first, id)
    }

    prove every id in ours_a {
      if displaces(id, first, in_touch_a, list_a, cuts_a, favored_a) {
        ours_b.has(id) and not ours_b.has(first)
      }
    }

    prove every id in ours_b {
      if displaces(id, first, in_touch_b, list_b, cuts_b, favored_b) {
        ours_a.has(id) and not ours_a.has(first)
      }
    }

    prove false
  }
}

proof fn links_match(
  id: Id,
  members: Members,
  group_a: Set<Id>,
  a: Cuts,
  group_b: Set<Id>,
  b: Cuts,
) {
  require are_same(group_a, group_b), group_a.has(id), agree_on(group_a, members, a, b)
  require every other in group_a { members.has(other) }

  claim broken_links(id, group_a, a) == broken_links(id, group_b, b)

  prove every other in group_a {
    cannot_hear(a, other, id) == cannot_hear(b, other, id)
      and cannot_hear(a, id, other) == cannot_hear(b, id, other)
  }

  same_count(
    group_a.keys(),
    other => cannot_hear(a, other, id),
    group_b.keys(),
    other => cannot_hear(b, other, id),
  )
  same_count(
    group_a.keys(),
    other => cannot_hear(a, id, other),
    group_b.keys(),
    other => cannot_hear(b, id, other),
  )
}

// Every member of `side` hears the rest of it, and nobody else.
pub spec fn is_cut_off(side: Set<Id>, members: Members, truth: Cuts) -> Bool {
  every observer in side {
    members.has(observer)
      and every id, _ in members { cannot_hear(truth, observer, id) != side.has(id) }
  }
}

pub proof fn in_touch_is_the_side(
  near: Set<Id>,
  side: Set<Id>,
  me: Id,
  members: Members,
  truth: Cuts,
) {
  require is_in_touch(near, me, members, truth),
    truth.has(me),
    side.has(me),
    is_cut_off(side, members, truth)

  claim are_same(near, side)
}
