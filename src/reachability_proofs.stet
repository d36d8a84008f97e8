// Why nodes that are in touch with each other pick the same group.
part of reachability

proof fn same_count(xs: [Id], f: fn(Id) -> Bool, ys: [Id], g: fn(Id) -> Bool) {
  require xs.all_distinct(id => id), ys.all_distinct(id => id)
  require every id in xs {
    if f(id) { ys.has(id) and g(id) }
  }

  require every id in ys {
    if g(id) { xs.has(id) and f(id) }
  }

  claim xs.count(f) == ys.count(g)

  filter_is(ys, g)
  pigeonhole(xs.filter(f), id => id, ys.filter(g))
  pigeonhole(ys.filter(g), id => id, xs.filter(f))
}

// The two say the same about the links within this group.
pub spec fn agree_on(group: Set<Id>, a: Cuts, b: Cuts) -> Bool {
  every observer in group {
    every id in group { cannot_hear(a, observer, id) == cannot_hear(b, observer, id) }
  }
}

pub spec fn are_up_alike(group: Set<Id>, a: Members, b: Members) -> Bool {
  every id in group { (a.get(id)?.status == :up) == (b.get(id)?.status == :up) }
}

// A pick depends on nothing in a list but who in touch is up, and on no report from outside.
pub proof fn picks_match(
  ours_a: Set<Id>,
  in_touch_a: Set<Id>,
  list_a: Members,
  cuts_a: Cuts,
  favored_a: Set<Id>,
  ours_b: Set<Id>,
  in_touch_b: Set<Id>,
  list_b: Members,
  cuts_b: Cuts,
  favored_b: Set<Id>,
) {
  require is_pick(ours_a, in_touch_a, list_a, cuts_a, favored_a)
  require is_pick(ours_b, in_touch_b, list_b, cuts_b, favored_b)
  require are_same(in_touch_a, in_touch_b), are_same(favored_a, favored_b)
  require are_up_alike(in_touch_a, list_a, list_b), agree_on(in_touch_a, cuts_a, cuts_b)

  claim are_same(ours_a, ours_b)

  prove every id in in_touch_a {
    rank_of(id, in_touch_a, list_a, cuts_a, favored_a)
      == rank_of(id, in_touch_b, list_b, cuts_b, favored_b)
  } by {
    links_match(id, in_touch_a, cuts_a, in_touch_b, cuts_b)
  }

  // The first member that they differ on would have been displaced by one that they agree on.
  disputed = in_touch_a.keys().filter(id => ours_a.has(id) != ours_b.has(id))
  if disputed.min_by(id => rank_of(id, in_touch_a, list_a, cuts_a, favored_a)) is some(first) {
    prove in_touch_a.has(first) and ours_a.has(first) != ours_b.has(first)
    prove every id in in_touch_a {
      if rank_of(id, in_touch_a, list_a, cuts_a, favored_a)
          < rank_of(first, in_touch_a, list_a, cuts_a, favored_a) {
        ours_a.has(id) == ours_b.has(id)
      }
    }

    prove every id in in_touch_a {
      cannot_hear(cuts_a, id, first) == cannot_hear(cuts_b, id, first)
        and cannot_hear(cuts_a, first, id) == cannot_hear(cuts_b, first, id)
    }

    prove every id in ours_a {
      if displaces(id, first, in_touch_a, list_a, cuts_a, favored_a) {
        ours_b.has(id) and not ours_b.has(first)
      }
    }

    prove every id in ours_b {
      in_touch_a.has(id)
        and rank_of(id, in_touch_a, list_a, cuts_a, favored_a)
          == rank_of(id, in_touch_b, list_b, cuts_b, favored_b)
    }

    prove every id in ours_b {
      if displaces(id, first, in_touch_b, list_b, cuts_b, favored_b) {
        displaces(id, first, in_touch_a, list_a, cuts_a, favored_a) and ours_a.has(id)
      }
    }

    prove every id in ours_b {
      if displaces(id, first, in_touch_b, list_b, cuts_b, favored_b) {
        ours_a.has(id) and not ours_a.has(first)
      }
    }

    prove false
  }
}

proof fn links_match(id: Id, group_a: Set<Id>, a: Cuts, group_b: Set<Id>, b: Cuts) {
  require are_same(group_a, group_b), group_a.has(id), agree_on(group_a, a, b)

  claim broken_links(id, group_a, a) == broken_links(id, group_b, b)

  prove every other in group_a {
    cannot_hear(a, other, id) == cannot_hear(b, other, id)
      and cannot_hear(a, id, other) == cannot_hear(b, id, other)
  }

  same_count(
    group_a.keys(),
    other => cannot_hear(a, other, id),
    group_b.keys(),
    other => cannot_hear(b, other, id),
  )
  same_count(
    group_a.keys(),
    other => cannot_hear(a, id, other),
    group_b.keys(),
    other => cannot_hear(b, id, other),
  )
}

// Every member of `side` has reported, and hears the rest of it and nobody else.
pub spec fn is_cut_off(side: Set<Id>, members: Members, cuts: Cuts) -> Bool {
  every observer in side {
    members.has(observer)
      and cuts.has(observer)
      and every id, _ in members { cannot_hear(cuts, observer, id) != side.has(id) }
  }
}

pub proof fn in_touch_is_the_side(
  near: Set<Id>,
  side: Set<Id>,
  me: Id,
  members: Members,
  cuts: Cuts,
) {
  require is_in_touch(near, me, members, cuts), side.has(me), is_cut_off(side, members, cuts)

  claim are_same(near, side)
}
