// The lemmas behind the laws in proved.stet.
part of proved

proof fn both_need_grants(
  a: Resolver,
  view_a: View,
  reason_a: Reason,
  b: Resolver,
  view_b: View,
  reason_b: Reason,
  left: Set<Id>,
) {
  require a.settings == b.settings and left.has(a.me) and not left.has(b.me)
  require lists_agree(view_a.members, view_b.members, left) and has_a_member_up(view_a.members)
  require sees_split(a.me, view_a, left) and sees_split(b.me, view_b, left)
  require a.may_stay(reason_a, view_a.members, view_a.reports)
  require b.may_stay(reason_b, view_b.members, view_b.reports)

  claim a.settings.tie_breaker == :witness and are_rival_grants(a.answer, b.answer)

  stays_within_its_side(a, view_a, reason_a, left)
  stays_within_its_side(b, view_b, reason_b, left)
  if reason_a is :voted(vote_a) and reason_b is :voted(vote_b) {
    one_side_wins_at_most(
      a.settings.voters, view_a.members, vote_a.sides.ours, vote_a.tally, view_b.members,
      vote_b.sides.ours, vote_b.tally,
    )
    if a.answer is some(first) and b.answer is some(second) {
      requests_are_rivals(
        first.request, vote_a.sides.ours, view_a.members, second.request, vote_b.sides.ours,
        view_b.members,
      )
    }
  }
}

proof fn stays_within_its_side(node: Resolver, view: View, reason: Reason, left: Set<Id>) {
  require sees_split(node.me, view, left), node.may_stay(reason, view.members, view.reports)

  claim if reason is :voted(vote) {
    (every id in vote.sides.ours { left.has(id) == left.has(node.me) })
      and any id in vote.sides.ours { view.members.get(id)?.status == :up }
  } else {
    every id, _ in view.members { left.has(id) == left.has(node.me) }
  }

  if reason is :voted(vote) {
    votes_need_a_member_up(vote.tally, node.settings.voters, view.members, vote.sides.ours)
  }
}

proof fn stay_together(
  a: Resolver,
  view_a: View,
  reason_a: Reason,
  b: Resolver,
  view_b: View,
  reason_b: Reason,
  group_a: Set<Id>,
  group_b: Set<Id>,
  truth: Reports,
) {
  require is_group_of(group_a, reason_a, view_a), is_group_of(group_b, reason_b, view_b)
  require a.settings == b.settings, any id, _ in view_a.members { view_b.members.has(id) }
  require is_current(a.me, view_a, truth), is_current(b.me, view_b, truth)
  require has_voters_in(view_b.members, a.me, view_a.members, truth)
  require has_voters_in(view_a.members, b.me, view_b.members, truth)
  require a.may_stay(reason_a, view_a.members, view_a.reports)
  require b.may_stay(reason_b, view_b.members, view_b.reports)

  claim ((a.me == b.me or hears(truth, a.me, b.me))
      and if reason_a is :voted(vote) { vote.sides.ours.has(b.me) })
    or (a.settings.tie_breaker == :witness and are_rival_grants(a.answer, b.answer))

  voters = a.settings.voters
  group_is_linked(a, view_a, reason_a, group_a, truth)
  group_is_linked(b, view_b, reason_b, group_b, truth)
  if are_apart(group_a, group_b) {
    prove is_known_to(view_a.members, group_a, view_b.members)
    prove is_known_to(view_b.members, group_b, view_a.members)
    if reason_a is :voted(vote) {
      votes_need_a_member_up(vote.tally, voters, view_a.members, group_a)
    }

    if reason_b is :voted(vote) {
      votes_need_a_member_up(vote.tally, voters, view_b.members, group_b)
    }

    prove reason_a is :voted(_) and reason_b is :voted(_)
    if reason_a is :voted(vote_a) and reason_b is :voted(vote_b) {
      one_side_wins_at_most(
        voters, view_a.members, group_a, vote_a.tally, view_b.members, group_b, vote_b.tally,
      )
      prove a.settings.tie_breaker == :witness
      if a.answer is some(first) and b.answer is some(second) {
        requests_are_rivals(
          first.request, group_a, view_a.members, second.request, group_b, view_b.members,
        )
      }
    }
  } else {
    overlapping_group_is_kept(a, view_a, reason_a, b, view_b, reason_b, group_a, group_b, truth)
  }
}

// The members that a node stays with.
spec fn is_group_of(group: Set<Id>, reason: Reason, view: View) -> Bool {
  if reason is :voted(vote) {
    identical(group, vote.sides.ours)
  } else {
    every id: Id { group.has(id) == view.members.has(id) }
  }
}

fn group_of(reason: Reason, view: View) -> Set<Id> {
  claim is_group_of(result, reason, view)

  if reason is :voted(vote) { vote.sides.ours } else { Set.of(view.members.keys()) }
}

spec fn hears(truth: Reports, observer: Id, id: Id) -> Bool {
  truth.get(observer) is some(report) and report.hears(id)
}

spec fn all_hear_each_other(group: Set<Id>, truth: Reports) -> Bool {
  every observer in group {
    every id in group { id == observer or hears(truth, observer, id) }
  }
}

spec fn hears_no_others(group: Set<Id>, truth: Reports) -> Bool {
  every observer in group {
    every id: Id { group.has(id) or not hears(truth, observer, id) }
  }
}

// `near` has just the nodes whose news can get to this one, whoever lists them.
spec fn is_circle(near: Set<Id>, me: Id, truth: Reports) -> Bool {
  near.has(me) and hears_no_others(near, truth) and every group: Set<Id> {
    if group.has(me) and hears_no_others(group, truth) {
      every id in near { group.has(id) }
    }
  }
}

spec fn are_true_cuts(near: Set<Id>, cuts: Cuts, truth: Reports) -> Bool {
  every observer in near {
    every id in near {
      cannot_hear(cuts, observer, id) == (id != observer and not hears(truth, observer, id))
    }
  }
}

spec fn has_true_lists(near: Set<Id>, view: View, truth: Reports) -> Bool {
  every id in near {
    view.reports.get(id) is some(seen)
      and truth.get(id) is some(report)
      and seen.members == report.members
  }
}

proof fn group_is_linked(
  node: Resolver,
  view: View,
  reason: Reason,
  group: Set<Id>,
  truth: Reports,
) {
  require is_current(node.me, view, truth), node.may_stay(reason, view.members, view.reports)
  require is_group_of(group, reason, view)

  claim group.has(node.me) and all_hear_each_other(group, truth)
  claim reason is :voted(_) or hears_no_others(group, truth)

  if reason is :voted(_) and node.picture is some(seen) {
    choice_is_true(group, node, view, seen, truth)
    prove every observer in group {
      every id in group { not cannot_hear(seen.cuts, observer, id) }
    }
  } else {
    prove every sources: Set<Id> {
      if sources.has(node.me) and are_sources(sources, view, truth) {
        all_hear_each_other(group, truth) and hears_no_others(group, truth)
      }
    } by {
      sources_are_true(sources, view, truth)
      prove every id in group { sources.has(id) } by {
        prove not is_cut(view.members, view.reports, node.me, id)
      }

      prove every observer in group {
        every id in group { id == observer or hears(truth, observer, id) }
      } by {
        prove not is_cut(view.members, view.reports, observer, id)
      }
    }
  }
}

proof fn sources_are_true(sources: Set<Id>, view: View, truth: Reports) {
  require are_sources(sources, view, truth)

  claim has_true_lists(sources, view, truth)
  claim every observer in sources {
    view.reports.has(observer) and every id: Id {
      hears(view.reports, observer, id) == hears(truth, observer, id)
        and if view.members.has(id) and hears(truth, observer, id) { sources.has(id) }
    }
  }
}

// Old reports don't change who is in touch, and nor does the list, unless someone hears a stranger.
proof fn in_touch_is_true(near: Set<Id>, me: Id, view: View, seen: Picture, truth: Reports) {
  require view.members.has(me), is_current(me, view, truth), seen.shows(view.members, view.reports)
  require is_in_touch(near, me, view.members, seen.cuts)

  claim are_true_cuts(near, seen.cuts, truth) and has_true_lists(near, view, truth)
  claim if every id in near {
    view.reports.get(id) is some(report) and report.is_within(view.members)
  } {
    is_circle(near, me, truth)
  }

  prove every sources: Set<Id> {
    if sources.has(me) and are_sources(sources, view, truth) {
      has_true_lists(near, view, truth) and every observer in near {
        every id: Id {
          hears(view.reports, observer, id) == hears(truth, observer, id)
        }
      }
    }
  } by {
    sources_are_true(sources, view, truth)
    prove is_closed_among(sources, near, view.members, seen.cuts)
  }

  prove every group: Set<Id> {
    if hears_no_others(group, truth) { is_closed_among(group, near, view.members, seen.cuts) }
  }
}

// A member of both groups hears both nodes, so the same nodes are in touch with each.
proof fn overlapping_group_is_kept(
  a: Resolver,
  view_a: View,
  reason_a: Reason,
  b: Resolver,
  view_b: View,
  reason_b: Reason,
  group_a: Set<Id>,
  group_b: Set<Id>,
  truth: Reports,
) {
  require is_group_of(group_a, reason_a, view_a), is_group_of(group_b, reason_b, view_b)
  require a.settings == b.settings, not are_apart(group_a, group_b)
  require is_current(a.me, view_a, truth), a.may_stay(reason_a, view_a.members, view_a.reports)
  require is_current(b.me, view_b, truth), b.may_stay(reason_b, view_b.members, view_b.reports)

  claim group_a.has(b.me)

  group_is_linked(a, view_a, reason_a, group_a, truth)
  group_is_linked(b, view_b, reason_b, group_b, truth)
  if reason_a is :voted(_) and a.picture is some(seen_a) {
    choice_is_true(group_a, a, view_a, seen_a, truth)
    prove every near_a: Set<Id> {
      if is_true_choice(group_a, near_a, a, view_a, seen_a.cuts, truth) { group_a.has(b.me) }
    } by {
      prove near_a.has(b.me)
      if reason_b is :voted(_) and b.picture is some(seen_b) {
        choice_is_true(group_b, b, view_b, seen_b, truth)
        prove every near_b: Set<Id> {
          if is_true_choice(group_b, near_b, b, view_b, seen_b.cuts, truth) { group_a.has(b.me) }
        } by {
          prove near_b.has(a.me)
          true_choices_match(
            group_a, near_a, a, view_a, seen_a.cuts, group_b, near_b, b, view_b, seen_b.cuts, truth,
          )
        }
      } else {
        prove group_b.has(a.me)
        sound_circle_is_kept(group_a, near_a, a, view_a, seen_a.cuts, group_b, truth)
      }
    }
  }
}

// A node has nobody to single out, if it's in a group that hears all of itself and nobody else.
proof fn sound_circle_is_kept(
  group: Set<Id>,
  near: Set<Id>,
  node: Resolver,
  view: View,
  cuts: Cuts,
  sound: Set<Id>,
  truth: Reports,
) {
  require is_true_choice(group, near, node, view, cuts, truth)
  require sound.has(node.me), all_hear_each_other(sound, truth), hears_no_others(sound, truth)

  claim every id in near { group.has(id) }

  choice_is_a_pick(group, near, view.members, cuts, node.settings.voters, node.settings.tie_breaker)
  prove every id in near { sound.has(id) }
  prove every observer in near {
    every id in near { not cannot_hear(cuts, observer, id) }
  }
}

// The node chose `group` from those that are really in touch with it, by their real links and
// lists.
spec fn is_true_choice(
  group: Set<Id>,
  near: Set<Id>,
  node: Resolver,
  view: View,
  cuts: Cuts,
  truth: Reports,
) -> Bool {
  voters = node.settings.voters
  tie_breaker = node.settings.tie_breaker
  is_circle(near, node.me, truth)
    and (every id in group { near.has(id) })
    and are_true_cuts(near, cuts, truth)
    and has_true_lists(near, view, truth)
    and is_choice(group, near, view.members, cuts, voters, tie_breaker)
    and are_agreed(
      near,
      are_same(group, near),
      view.members,
      cuts,
      view.reports,
      voters,
      tie_breaker,
    )
}

proof fn choice_is_true(group: Set<Id>, node: Resolver, view: View, seen: Picture, truth: Reports) {
  spec voters = node.settings.voters
  spec tie_breaker = node.settings.tie_breaker

  require view.members.has(node.me), is_current(node.me, view, truth)
  require seen.shows(view.members, view.reports)
  require is_kept_by_all(group, node.me, view.members, seen.cuts, view.reports, voters, tie_breaker)

  claim any near: Set<Id> { is_true_choice(group, near, node, view, seen.cuts, truth) }

  prove every near: Set<Id> {
    if is_in_touch(near, node.me, view.members, seen.cuts)
        and is_choice(group, near, view.members, seen.cuts, voters, tie_breaker)
        and are_agreed(
          near,
          are_same(group, near),
          view.members,
          seen.cuts,
          view.reports,
          voters,
          tie_breaker,
        ) {
      is_true_choice(group, near, node, view, seen.cuts, truth)
    }
  } by {
    in_touch_is_true(near, node.me, view, seen, truth)
    choice_is_a_pick(group, near, view.members, seen.cuts, voters, tie_breaker)
  }
}

proof fn true_choices_match(
  group_a: Set<Id>,
  near_a: Set<Id>,
  a: Resolver,
  view_a: View,
  cuts_a: Cuts,
  group_b: Set<Id>,
  near_b: Set<Id>,
  b: Resolver,
  view_b: View,
  cuts_b: Cuts,
  truth: Reports,
) {
  require a.settings == b.settings, near_a.has(b.me), near_b.has(a.me), group_b.has(b.me)
  require truth.get(b.me) is some(own) and own.members == view_b.members
  require is_true_choice(group_a, near_a, a, view_a, cuts_a, truth)
  require is_true_choice(group_b, near_b, b, view_b, cuts_b, truth)

  claim group_a.has(b.me)

  voters = a.settings.voters
  tie_breaker = a.settings.tie_breaker
  if not are_same(group_a, near_a) and view_a.reports.get(b.me) is some(report) {
    prove agree_on(near_a, cuts_a, cuts_b)
    prove report.members == view_b.members
    alike_in_any_order(
      view_a.members, report.members, view_b.members, near_a, cuts_a, voters, tie_breaker,
    )
    choices_match(
      voters, tie_breaker, group_a, near_a, view_a.members, cuts_a, group_b, near_b, view_b.members,
      cuts_b,
    )
  }
}

proof fn both_need_the_witness(
  a: Resolver,
  view_a: View,
  verdict_a: Verdict,
  left: Set<Id>,
  b: Resolver,
  view_b: View,
  verdict_b: Verdict,
  right: Set<Id>,
) {
  require a.settings == b.settings,
    view_a.members == view_b.members,
    are_halves(left, right, view_a.members)
  require is_on(left, a.me, view_a), a.may_not_stay(verdict_a, view_a.members, view_a.reports)
  require is_on(right, b.me, view_b), b.may_not_stay(verdict_b, view_b.members, view_b.reports)

  claim a.settings.tie_breaker == :witness
    and is_up_to_witness(but_for_flapping(verdict_a), left, view_a.members, a.answer)
    and is_up_to_witness(but_for_flapping(verdict_b), right, view_b.members, b.answer)

  if a.picture is some(seen_a) and b.picture is some(seen_b) {
    prove every decided_a: Verdict {
      every decided_b: Verdict {
        if is_caused(decided_a, a, view_a, seen_a) and is_caused(decided_b, b, view_b, seen_b) {
          a.settings.tie_breaker == :witness
            and is_up_to_witness(decided_a.action, left, view_a.members, a.answer)
            and is_up_to_witness(decided_b.action, right, view_b.members, b.answer)
        }
      }
    } by {
      only_a_tie_holds_up_both(
        a, view_a, seen_a, decided_a, left, b, view_b, seen_b, decided_b, right,
      )
    }
  }
}

spec fn is_caused(verdict: Verdict, node: Resolver, view: View, seen: Picture) -> Bool {
  seen.shows(view.members, view.reports)
    and has_cause(
      verdict, node.me, view.members, seen.cuts, view.reports, node.settings.voters,
      node.settings.tie_breaker, node.answer,
    )
}

proof fn only_a_tie_holds_up_both(
  a: Resolver,
  view_a: View,
  seen_a: Picture,
  verdict_a: Verdict,
  left: Set<Id>,
  b: Resolver,
  view_b: View,
  seen_b: Picture,
  verdict_b: Verdict,
  right: Set<Id>,
) {
  require a.settings == b.settings,
    view_a.members == view_b.members,
    are_halves(left, right, view_a.members)
  require is_on(left, a.me, view_a), is_caused(verdict_a, a, view_a, seen_a)
  require is_on(right, b.me, view_b), is_caused(verdict_b, b, view_b, seen_b)

  claim a.settings.tie_breaker == :witness
    and is_up_to_witness(verdict_a.action, left, view_a.members, a.answer)
    and is_up_to_witness(verdict_b.action, right, view_b.members, b.answer)

  voters = a.settings.voters
  tie_breaker = a.settings.tie_breaker

  // Each node votes with the whole of its side.
  side_is_cut_off(left, a.me, view_a, seen_a)
  side_is_cut_off(right, b.me, view_b, seen_b)
  whole_side_votes(
    verdict_a, a.me, left, view_a.members, seen_a.cuts, view_a.reports, voters, tie_breaker,
    a.answer,
  )
  whole_side_votes(
    verdict_b, b.me, right, view_b.members, seen_b.cuts, view_b.reports, voters, tie_breaker,
    b.answer,
  )
  if verdict_a.reason is :voted(vote_a) and verdict_b.reason is :voted(vote_b) {
    counts_match(voters, view_a.members, vote_a.sides.ours, vote_a.tally, view_a.members, left)
    counts_match(voters, view_b.members, vote_b.sides.ours, vote_b.tally, view_b.members, right)
    one_side_wins_at_least(
      voters, view_a.members, left, vote_a.tally, view_b.members, right, vote_b.tally,
    )
  }
}

proof fn side_is_cut_off(side: Set<Id>, me: Id, view: View, seen: Picture) {
  require is_on(side, me, view), seen.shows(view.members, view.reports)
  require every id in side { view.members.has(id) }

  claim is_cut_off(side, view.members, seen.cuts)
  claim every id in side {
    view.reports.get(id) is some(report) and report.is_within(view.members)
  }
}

proof fn pictures_match(
  a: Picture,
  b: Picture,
  members: Members,
  reports_a: Reports,
  reports_b: Reports,
  but_for: Set<Id>,
) {
  require a.shows(members, reports_a), b.shows(members, reports_b)
  require every observer: Id {
    reports_a.get(observer)?.stamp == reports_b.get(observer)?.stamp
  }

  require every observer: Id {
    every id: Id {
      is_cut(members, reports_a, observer, id) == is_cut(members, reports_b, observer, id)
    }
  }

  claim a.is_like(b, but_for)

  prove every id: Id {
    a.cuts.has(id) == b.cuts.has(id) and a.stamps.get(id) == b.stamps.get(id)
  }

  prove every observer, unheard in a.cuts {
    b.cuts.get(observer) is some(other) and unheard == other
  } by {
    if b.cuts.get(observer) is some(other) {
      prove are_same(unheard, other)
      pigeonhole(unheard.keys(), id => id, other.keys())
      pigeonhole(other.keys(), id => id, unheard.keys())
    }
  }
}

// If each side had a rival among the grants, those two would be rivals of each other.
proof fn one_would_be_granted(witness: Witness, left: Request, right: Request) {
  require identical(left.ours, right.theirs), identical(left.theirs, right.ours)
  require not left.ours.is_empty(), not right.ours.is_empty(), are_apart(left.ours, right.ours)

  claim witness.would_grant(left) or witness.would_grant(right)

  prove left.ours.has(left.ours.keys()[0]) and right.ours.has(right.ours.keys()[0])
}
