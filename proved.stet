// Laws about several calls. This file is only here for its proofs, and users can't import it.
import ./splitbrain { Resolver }
import ./src/cluster { Id, Members, Reports }
import ./src/quorum { are_apart, one_side_wins_at_most, votes_need_a_member_up }
import ./src/verdict { Reason }
import ./src/witness { Answer, Request, Witness, are_rivals }

// What a node passes to `observe`.
pub data View { members: Members, reports: Reports, now: MonotonicTime }

// The cluster has split into `left` and the rest, with node a on the left and b on the right.
// Whatever they were told before, and whatever anyone else reports, they don't both stay, unless
// they hold rival grants. `witness_grants_one_side` says that a witness never gives those.
pub fn one_side_stays_at_most(
  edit a: Resolver,
  view_a: View,
  edit b: Resolver,
  view_b: View,
  left: Set<Id>,
) -> Bool {
  proved require a.settings == b.settings and left.has(a.me) and not left.has(b.me)
  proved require lists_agree(view_a.members, view_b.members, left)
    and has_a_member_up(view_a.members)
  proved require sees_split(a.me, view_a, left) and sees_split(b.me, view_b, left)

  claim result or (a.settings.tie_breaker == :witness and are_rival_grants(a.answer, b.answer))

  verdict_a = a.observe(view_a.members, view_a.reports, view_a.now)
  verdict_b = b.observe(view_b.members, view_b.reports, view_b.now)
  if verdict_a.action != :stay or verdict_b.action != :stay { return true }

  proof both_need_grants(a, view_a, verdict_a.reason, b, view_b, verdict_b.reason, left)
  false
}

// A member that's up in its own side's list is in the other side's too, in the same zone. That's so
// if the lists are the same, or differ by members that are joining or leaving.
spec fn lists_agree(list_a: Members, list_b: Members, left: Set<Id>) -> Bool {
  (every id, member in list_a {
    if left.has(id) and member.status == :up { list_b.get(id)?.zone == member.zone }
  })
    and every id, member in list_b {
      if not left.has(id) and member.status == :up { list_a.get(id)?.zone == member.zone }
    }
}

spec fn has_a_member_up(members: Members) -> Bool {
  any _, member in members { member.status == :up }
}

// The node's own report names every member across the split.
spec fn sees_split(me: Str, view: View, left: Set<Id>) -> Bool {
  view.reports.get(me) is some(unheard)
    and every id, _ in view.members { left.has(id) == left.has(me) or unheard.has(id) }
}

spec fn are_rival_grants(a: Answer?, b: Answer?) -> Bool {
  a is some(first)
    and b is some(second)
    and first.is_granted
    and second.is_granted
    and are_rivals(first.request, second.request)
}

proof fn both_need_grants(
  a: Resolver,
  view_a: View,
  reason_a: Reason,
  b: Resolver,
  view_b: View,
  reason_b: Reason,
  left: Set<Id>,
) {
  require a.settings == b.settings and left.has(a.me) and not left.has(b.me)
  require lists_agree(view_a.members, view_b.members, left) and has_a_member_up(view_a.members)
  require sees_split(a.me, view_a, left) and sees_split(b.me, view_b, left)
  require a.may_stay(reason_a, view_a.members, view_a.reports)
  require b.may_stay(reason_b, view_b.members, view_b.reports)

  claim a.settings.tie_breaker == :witness and are_rival_grants(a.answer, b.answer)

  stays_within_its_side(a, view_a, reason_a, left)
  stays_within_its_side(b, view_b, reason_b, left)
  if reason_a is :voted(vote_a) and reason_b is :voted(vote_b) {
    one_side_wins_at_most(
      a.settings.voters, view_a.members, vote_a.sides.ours, vote_a.tally, view_b.members,
      vote_b.sides.ours, vote_b.tally,
    )
  }
}

proof fn stays_within_its_side(node: Resolver, view: View, reason: Reason, left: Set<Id>) {
  require sees_split(node.me, view, left), node.may_stay(reason, view.members, view.reports)

  claim if reason is :voted(vote) {
    (every id in vote.sides.ours { left.has(id) == left.has(node.me) })
      and any id in vote.sides.ours { view.members.get(id)?.status == :up }
  } else {
    every id, _ in view.members { left.has(id) == left.has(node.me) }
  }

  if reason is :voted(vote) {
    votes_need_a_member_up(vote.tally, node.settings.voters, view.members, vote.sides.ours)
  }
}

// A witness never grants both sides of a tie, whatever it's asked in between.
pub fn witness_grants_one_side(
  edit witness: Witness,
  first: Request,
  between: [Request],
  last: Request,
) -> Bool {
  proved require are_rivals(first, last)

  claim result

  if not witness.answer(first).is_granted { return true }
  for request in between {
    invariant witness.grants.has(first)

    _ = witness.answer(request)
  }

  not witness.answer(last).is_granted
}

// Nor does it refuse both, whatever it was asked before.
pub fn witness_grants_some_side(edit witness: Witness, left: Set<Id>, right: Set<Id>) -> Bool {
  proved require not left.is_empty() and not right.is_empty() and are_apart(left, right)

  claim result

  from_left = Request { ours: left, theirs: right }
  from_right = Request { ours: right, theirs: left }
  proof one_would_be_granted(witness, from_left, from_right)
  witness.answer(from_left).is_granted or witness.answer(from_right).is_granted
}

// If each side had a rival among the grants, those two would be rivals of each other.
proof fn one_would_be_granted(witness: Witness, left: Request, right: Request) {
  require identical(left.ours, right.theirs), identical(left.theirs, right.ours)
  require not left.ours.is_empty(), not right.ours.is_empty(), are_apart(left.ours, right.ours)

  claim witness.would_grant(left) or witness.would_grant(right)

  prove left.ours.has(left.ours.keys()[0]) and right.ours.has(right.ours.keys()[0])
  prove not are_rivals(left, left) and not are_rivals(right, right)
  prove every first in witness.grants {
    every second in witness.grants {
      if are_rivals(left, first) and are_rivals(right, second) { are_rivals(first, second) }
    }
  }
}

// Each member of the winning side gets the grant, however late it asks.
pub fn witness_keeps_its_word(edit witness: Witness, tie: Request, between: [Request]) -> Bool {
  proved require not tie.theirs.is_empty()

  claim result

  if not witness.answer(tie).is_granted { return true }
  for request in between {
    invariant witness.grants.has(tie)

    _ = witness.answer(request)
  }

  prove tie.theirs.has(tie.theirs.keys()[0])
  prove every id in tie.theirs { witness.barred.has(id) }
  prove every grant in witness.grants { not are_rivals(tie, grant) }
  prove not are_rivals(tie, tie)
  witness.answer(tie).is_granted
}
