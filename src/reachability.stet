// Works out from the reports who is on this node's side.
part reachability_proofs

import ./cluster { Cuts, Id, Members, are_same }

// Every member is in exactly one of the first three.
pub data Sides {
  // Members that all hear each other.
  ours: Set<Id>,
  // Members that are still heard from, but have a broken link with one of ours.
  singled_out: Set<Id>,
  // Members that nobody here can hear.
  lost: Set<Id>,
  // Members that flap for any of those that aren't lost.
  flapping: Set<Id> = Set(),
}

pub spec fn Sides.divide(self, members: Members, in_touch: Set<Id>) -> Bool {
  (every id in @ours { in_touch.has(id) }) and every id: Id {
    @singled_out.has(id) == (in_touch.has(id) and not @ours.has(id))
      and @lost.has(id) == (members.has(id) and not in_touch.has(id))
  }
}

// Returns the members whose news can get to this node, directly or by way of others. Only their
// reports can be current, and the rest date from before the split.
pub fn find_in_touch(me: Str, members: Members, cuts: Cuts) -> Set<Id> {
  claim is_in_touch(result, me, members, cuts)

  var unseen = Set.of(members.keys()), found = Set<Id>(), queue: List<Id> = [me]
  unseen.swap_remove(me)
  while queue.pop() is some(observer) {
    decreases queue.size + unseen.size
    invariant every id in unseen { members.has(id) }
    invariant every id in queue { id == me or members.has(id) }
    invariant every id in found { id == me or members.has(id) }
    invariant every id: Id {
      if id == me or members.has(id) { unseen.has(id) or found.has(id) or queue.has(id) }
    }

    invariant not unseen.has(me)
    invariant every done in found {
      if cuts.get(done) is some(cut) {
        every id in unseen { cut.has(id) }
      }
    }

    invariant every group: Set<Id> {
      if group.has(me) and is_closed_among(group, found, members, cuts) {
        (every id in found { group.has(id) }) and every id in queue { group.has(id) }
      }
    }

    found.add(observer)
    unheard = cuts.get(observer) else continue
    spec unseen_before = unseen
    spec queue_before = queue
    heard = unseen.difference(unheard)
    for id in heard {
      invariant every other: Id {
        unseen.has(other) == (unseen_before.has(other) and (unheard.has(other) or _rest.has(other)))
      }

      invariant every other in queue {
        queue_before.has(other) or (unseen_before.has(other) and not unheard.has(other))
      }

      invariant every other in queue_before { queue.has(other) }
      invariant every other in unseen_before { unseen.has(other) or queue.has(other) }

      if unseen.swap_remove(id) { queue.push(id) }
    }
  }

  found
}

// Chooses among the members that are in touch a group with no broken link inside it. The choice
// depends on neither who makes it nor the order of the lists, so they all make the same one.
// Members in `favored` are considered ahead of better-connected ones.
pub fn find_sides(
  in_touch: Set<Id>,
  members: Members,
  cuts: Cuts,
  favored: Set<Id> = Set(),
) -> Sides {
  require every id in in_touch { cuts.has(id) }

  claim result.divide(members, in_touch)
  claim is_pick(result.ours, in_touch, members, cuts, favored)

  var ours = Set<Id>(), unheard_by_ours = Set<Id>()
  ranked = rank(in_touch, members, cuts, favored)
  for at, id in ranked {
    invariant every chosen in ours { ranked[..at].has(chosen) }
    invariant every other in unheard_by_ours {
      any chosen in ours { cuts[chosen].has(other) }
    }

    invariant every done in ranked[..at] {
      ours.has(done)
        or any chosen in ours { displaces(chosen, done, in_touch, members, cuts, favored) }
    }

    invariant are_linked(ours, cuts) and every chosen in ours { in_touch.has(chosen) }
    invariant every chosen in ours {
      every other in cuts[chosen] { unheard_by_ours.has(other) }
    }

    prove every chosen in ours {
      rank_of(chosen, in_touch, members, cuts, favored)
        < rank_of(id, in_touch, members, cuts, favored)
    }

    unheard = cuts[id]
    if not unheard_by_ours.has(id) and not unheard.has_any(ours) {
      ours.add(id)
      unheard_by_ours.add_all(unheard)
    }
  }

  Sides {
    ours,
    singled_out: in_touch.difference(ours),
    lost: Set.of(members.keys()).difference(in_touch),
  }
}

// The members in the order that a pick considers them.
fn rank(in_touch: Set<Id>, members: Members, cuts: Cuts, favored: Set<Id>) -> List<Id> {
  claim every id: Id { result.has(id) == in_touch.has(id) }
  claim every j in 0..result.size {
    every i in 0..j {
      rank_of(result[i], in_touch, members, cuts, favored)
        < rank_of(result[j], in_touch, members, cuts, favored)
    }
  }

  broken = count_broken_links(in_touch, cuts)
  in_touch.keys().sorted_by(id => rank_key(id, members, favored.has(id), broken.get(id) else 0))
}

// A pick considers the lowest key first. Members that are up come first, since the side needs their
// votes. takeover.stet uses this too, to tell who past picks left out, and counts on a member's
// ranking no better for having more broken links.
pub fn rank_key(
  id: Str,
  members: Members,
  is_favored: Bool,
  broken_links: Int,
) -> (Bool, Bool, Int, Str) {
  (members.get(id)?.status != :up, not is_favored, broken_links, id)
}

// Each direction of a link counts against both ends, since a report doesn't say which is at fault.
fn count_broken_links(in_touch: Set<Id>, cuts: Cuts) -> Map<Id, Int> {
  claim every id in in_touch { (result.get(id) else 0) == broken_links(id, in_touch, cuts) }

  var counts = Map<Id, Int>()
  spec var observers: [Id] = []
  for observer, unheard in cuts {
    invariant observers.all_distinct(id => id) and observers.size + _rest.size() <= cuts.size
    invariant every id: Id {
      observers.has(id) == (in_touch.has(id) and cuts.has(id) and not _rest.has(id))
    }

    invariant every id in in_touch {
      (counts.get(id) else 0)
        == count_deaf_to(id, observers, cuts)
          + if observers.has(id) { count_unheard_by(id, in_touch.keys(), cuts) } else { 0 }
    }

    if not in_touch.has(observer) { continue }
    spec earlier = counts
    spec var ends: [Id] = []
    prove every id in in_touch { (earlier.get(id) else 0) <= cuts.size + in_touch.size }
    for id in unheard {
      invariant ends.all_distinct(end => end) and ends.size + _rest.size() <= unheard.size
      invariant every end: Id {
        ends.has(end)
          == (end != observer and in_touch.has(end) and unheard.has(end) and not _rest.has(end))
      }

      invariant every end in in_touch {
        (counts.get(end) else 0)
          == (earlier.get(end) else 0)
            + if end == observer { ends.size } else { Int(ends.has(end)) }
      }

      if id != observer and in_touch.has(id) {
        counts.increment(observer)
        counts.increment(id)
        spec ends = ends + [id]
      }
    }

    proof same_count(ends, _ => true, in_touch.keys(), id => cannot_hear(cuts, observer, id))
    spec observers = observers + [observer]
  }

  prove every id in in_touch {
    count_deaf_to(id, observers, cuts) == count_deaf_to(id, in_touch.keys(), cuts)
  } by {
    same_count(
      observers,
      other => cannot_hear(cuts, other, id),
      in_touch.keys(),
      other => cannot_hear(cuts, other, id),
    )
  }

  counts
}

// The claims above are written in terms of these definitions.

pub spec fn cannot_hear(cuts: Cuts, observer: Str, id: Str) -> Bool {
  id != observer and cuts.get(observer) is some(unheard) and unheard.has(id)
}

spec fn count_deaf_to(id: Str, group: [Id], cuts: Cuts) -> Int {
  group.count(other => cannot_hear(cuts, other, id))
}

spec fn count_unheard_by(id: Str, group: [Id], cuts: Cuts) -> Int {
  group.count(other => cannot_hear(cuts, id, other))
}

spec fn broken_links(id: Str, group: Set<Id>, cuts: Cuts) -> Int {
  count_deaf_to(id, group.keys(), cuts) + count_unheard_by(id, group.keys(), cuts)
}

spec fn rank_of(
  id: Id,
  in_touch: Set<Id>,
  members: Members,
  cuts: Cuts,
  favored: Set<Id>,
) -> (Bool, Bool, Int, Id) {
  (members.get(id)?.status != :up, not favored.has(id), broken_links(id, in_touch, cuts), id)
}

spec fn displaces(
  chosen: Id,
  id: Id,
  in_touch: Set<Id>,
  members: Members,
  cuts: Cuts,
  favored: Set<Id>,
) -> Bool {
  (cannot_hear(cuts, chosen, id) or cannot_hear(cuts, id, chosen))
    and rank_of(chosen, in_touch, members, cuts, favored)
      < rank_of(id, in_touch, members, cuts, favored)
}

// A member is only left out for a broken link with one that ranks ahead of it and is kept.
pub spec fn is_pick(
  ours: Set<Id>,
  in_touch: Set<Id>,
  members: Members,
  cuts: Cuts,
  favored: Set<Id>,
) -> Bool {
  are_linked(ours, cuts) and (every id in ours { in_touch.has(id) }) and every id in in_touch {
    ours.has(id) or any chosen in ours { displaces(chosen, id, in_touch, members, cuts, favored) }
  }
}

// Each of these members has reported, and hears all of the others.
pub spec fn are_linked(group: Set<Id>, cuts: Cuts) -> Bool {
  every observer in group {
    cuts.get(observer) is some(unheard)
      and every id in group { id == observer or not unheard.has(id) }
  }
}

// `found` is the smallest group around this node that hears nobody outside itself.
pub spec fn is_in_touch(found: Set<Id>, me: Str, members: Members, cuts: Cuts) -> Bool {
  found.has(me)
    and (every id in found { id == me or members.has(id) })
    and is_closed(found, members, cuts)
    and every group: Set<Id> {
      if group.has(me) and is_closed_among(group, found, members, cuts) {
        every id in found { group.has(id) }
      }
    }
}

// Each report from this group names every member outside it.
pub spec fn is_closed(group: Set<Id>, members: Members, cuts: Cuts) -> Bool {
  every observer in group {
    if cuts.get(observer) is some(unheard) {
      every id, _ in members { group.has(id) or unheard.has(id) }
    }
  }
}

// The same, but only for those of its reports that come from `observers`.
pub spec fn is_closed_among(
  group: Set<Id>,
  observers: Set<Id>,
  members: Members,
  cuts: Cuts,
) -> Bool {
  every observer in observers {
    if group.has(observer) and cuts.get(observer) is some(unheard) {
      every id, _ in members { group.has(id) or unheard.has(id) }
    }
  }
}
