// The lemmas behind the laws in proved.stet.
part of proved

proof fn both_need_grants(
  a: Resolver,
  view_a: View,
  reason_a: Reason,
  b: Resolver,
  view_b: View,
  reason_b: Reason,
  left: Set<Id>,
) {
  require a.settings == b.settings and left.has(a.me) and not left.has(b.me)
  require lists_agree(view_a.members, view_b.members, left) and has_a_member_up(view_a.members)
  require sees_split(a.me, view_a, left) and sees_split(b.me, view_b, left)
  require a.may_stay(reason_a, view_a.members, view_a.reports)
  require b.may_stay(reason_b, view_b.members, view_b.reports)

  claim a.settings.tie_breaker == :witness and are_rival_grants(a.answer, b.answer)

  stays_within_its_side(a, view_a, reason_a, left)
  stays_within_its_side(b, view_b, reason_b, left)
  if reason_a is :voted(vote_a) and reason_b is :voted(vote_b) {
    one_side_wins_at_most(
      a.settings.voters, view_a.members, vote_a.sides.ours, vote_a.tally, view_b.members,
      vote_b.sides.ours, vote_b.tally,
    )
  }
}

proof fn stays_within_its_side(node: Resolver, view: View, reason: Reason, left: Set<Id>) {
  require sees_split(node.me, view, left), node.may_stay(reason, view.members, view.reports)

  claim if reason is :voted(vote) {
    (every id in vote.sides.ours { left.has(id) == left.has(node.me) })
      and any id in vote.sides.ours { view.members.get(id)?.status == :up }
  } else {
    every id, _ in view.members { left.has(id) == left.has(node.me) }
  }

  if reason is :voted(vote) {
    votes_need_a_member_up(vote.tally, node.settings.voters, view.members, vote.sides.ours)
  }
}

proof fn stay_together(
  a: Resolver,
  view_a: View,
  reason_a: Reason,
  b: Resolver,
  view_b: View,
  reason_b: Reason,
  truth: Cuts,
) {
  require a.settings == b.settings and view_a.members == view_b.members
  require has_spread(a.me, view_a.members, view_a.cuts(), truth)
  require has_spread(b.me, view_b.members, view_b.cuts(), truth)
  require a.may_stay(reason_a, view_a.members, view_a.reports)
  require b.may_stay(reason_b, view_b.members, view_b.reports)

  claim (truth.has(a.me)
      and not cannot_hear(truth, a.me, b.me)
      and if reason_a is :voted(vote) { vote.sides.ours.has(b.me) })
    or (a.settings.tie_breaker == :witness and are_rival_grants(a.answer, b.answer))

  voters = a.settings.voters
  tie_breaker = a.settings.tie_breaker
  prove every id: Id { view_a.members.has(id) == view_b.members.has(id) }
  prove truth.has(a.me) and cannot_hear(truth, a.me, b.me) == cannot_hear(view_a.cuts(), a.me, b.me)
  if reason_a is :voted(vote_a) and a.picture is some(seen_a) {
    picture_has_spread(seen_a, a.me, view_a, truth)
    if reason_b is :voted(vote_b) and b.picture is some(seen_b) {
      picture_has_spread(seen_b, b.me, view_b, truth)
      groups_match_or_are_apart(
        truth, voters, tie_breaker, a.me, vote_a.sides.ours, view_a.members, seen_a.cuts, b.me,
        vote_b.sides.ours, view_b.members, seen_b.cuts,
      )
      if are_apart(vote_a.sides.ours, vote_b.sides.ours) {
        one_side_wins_at_most(
          voters, view_a.members, vote_a.sides.ours, vote_a.tally, view_b.members,
          vote_b.sides.ours, vote_b.tally,
        )
        prove tie_breaker == :witness
        if a.answer is some(first) and b.answer is some(second) {
          requests_are_rivals(
            first.request, vote_a.sides.ours, view_a.members, second.request, vote_b.sides.ours,
            view_b.members,
          )
        }
      }
    } else {
      healthy_means_whole(b.me, view_b, truth)
      all_are_kept(vote_a.sides.ours, a.me, view_a.members, seen_a.cuts, truth, voters, tie_breaker)
    }
  } else {
    prove not is_cut(view_a.members, view_a.reports, a.me, b.me)
  }
}

proof fn picture_has_spread(seen: Picture, me: Id, view: View, truth: Cuts) {
  require seen.shows(view.members, view.reports), has_spread(me, view.members, view.cuts(), truth)

  claim has_spread(me, view.members, seen.cuts, truth)
}

// A node that hears everyone has everyone's true report.
proof fn healthy_means_whole(me: Id, view: View, truth: Cuts) {
  require has_spread(me, view.members, view.cuts(), truth)
  require every observer: Id {
    every id: Id { not is_cut(view.members, view.reports, observer, id) }
  }

  claim is_whole(view.members, truth)
}

proof fn both_need_the_witness(
  a: Resolver,
  view_a: View,
  verdict_a: Verdict,
  left: Set<Id>,
  b: Resolver,
  view_b: View,
  verdict_b: Verdict,
  right: Set<Id>,
  truth: Cuts,
) {
  require a.settings == b.settings,
    view_a.members == view_b.members,
    are_halves(left, right, view_a.members)
  require is_on(left, a.me, view_a, truth),
    a.may_not_stay(verdict_a, view_a.members, view_a.reports)
  require is_on(right, b.me, view_b, truth),
    b.may_not_stay(verdict_b, view_b.members, view_b.reports)

  claim a.settings.tie_breaker == :witness
    and is_up_to_witness(verdict_a.action, left, view_a.members, a.answer)
    and is_up_to_witness(verdict_b.action, right, view_b.members, b.answer)

  voters = a.settings.voters
  tie_breaker = a.settings.tie_breaker
  if a.picture is some(seen_a) and b.picture is some(seen_b) {
    // Each node votes with the whole of its side.
    picture_has_spread(seen_a, a.me, view_a, truth)

    // The same goes for b.
    picture_has_spread(seen_b, b.me, view_b, truth)
    whole_side_votes(
      verdict_a, a.me, left, view_a.members, seen_a.cuts, truth, voters, tie_breaker, a.answer,
    )
    whole_side_votes(
      verdict_b, b.me, right, view_b.members, seen_b.cuts, truth, voters, tie_breaker, b.answer,
    )
    if verdict_a.reason is :voted(vote_a) and verdict_b.reason is :voted(vote_b) {
      counts_match(voters, view_a.members, vote_a.sides.ours, vote_a.tally, view_a.members, left)
      counts_match(voters, view_b.members, vote_b.sides.ours, vote_b.tally, view_b.members, right)
      one_side_wins_at_least(
        voters, view_a.members, left, vote_a.tally, view_b.members, right, vote_b.tally,
      )
    }
  }
}

// If each side had a rival among the grants, those two would be rivals of each other.
proof fn one_would_be_granted(witness: Witness, left: Request, right: Request) {
  require identical(left.ours, right.theirs), identical(left.theirs, right.ours)
  require not left.ours.is_empty(), not right.ours.is_empty(), are_apart(left.ours, right.ours)

  claim witness.would_grant(left) or witness.would_grant(right)

  prove left.ours.has(left.ours.keys()[0]) and right.ours.has(right.ours.keys()[0])
}
