// Decides for one node from a picture that has settled.
part decision_proofs, lists

import ./all_reports { are_named_by, named_by }
import ./cluster { Cuts, Id, Members, are_same }
import ./quorum {
  Tally, Voters, are_apart, beats, count_is_unique, count_votes, counts_match, is_count,
  is_known_to, one_side_wins_at_most,
}
import ./reachability {
  Sides, agree_on, are_linked, are_up_alike, cannot_hear, find_in_touch, find_sides,
  in_touch_is_the_side, is_cut_off, is_in_touch, is_pick, picks_match,
}
import ./report { Reports }
import ./verdict { Action, Outcome, Verdict, Vote }
import ./witness { Answer, Request, are_rivals }

// Who wins when a side has exactly half of the votes: the side with the lowest member id or zone
// name, or the first to ask a witness.
pub type TieBreaker = lowest_name | witness

pub fn decide(
  me: Str,
  members: Members,
  cuts: Cuts,
  reports: Reports,
  voters: Voters,
  tie_breaker: TieBreaker,
  answer: Answer?,
) -> Verdict {
  proved require every id, _ in cuts { reports.has(id) }

  claim result.takeover is none
  claim if result.action is :stay {
    result.reason is :voted(vote) and is_won(vote, me, members, cuts, voters, tie_breaker, answer)
  }

  claim if result.action is :stay | :ask_witness(_) {
    result.reason is :voted(vote)
      and is_kept_by_all(vote.sides.ours, me, members, cuts, reports, voters, tie_breaker)
  }

  claim if result.reason is :lists_differ(_) { result.action is :wait }
  claim result.reason is not :left_out(_)
  claim if result.reason is :voted(_) | :singled_out(_) {
    are_named_in_touch(result.reason.flapping(), me, members, cuts, reports)
  }

  claim if members.has(me) and result.reason is :voted(vote) {
    every id: Id {
      (vote.sides.lost.has(id) or vote.sides.singled_out.has(id))
        == (members.has(id) and not vote.sides.ours.has(id))
    }
  }

  claim if result.reason is :voted(vote) {
    is_kept(vote.sides.ours, me, members, cuts, voters, tie_breaker)
  }

  claim result.action is :stay
    or has_cause(result, me, members, cuts, reports, voters, tie_breaker, answer)

  in_touch = find_in_touch(me, members, cuts)

  // To leave a silent member out would be unsafe, since it may have every report and stay.
  silent = in_touch.filter(id => not cuts.has(id))
  if not silent.is_empty() {
    return Verdict { action: :wait, reason: :missing_reports(silent) }
  }

  var sides = choose_sides(in_touch, members, cuts, voters, tie_breaker)
  sides.flapping = named_by(in_touch, members, reports)
  if not sides.ours.has(me) {
    return Verdict { action: :stop, reason: :singled_out(sides) }
  }

  tally = count_votes(voters, members, sides.ours)
  request = request_for(sides.ours, members)
  outcome = outcome_of(tally, tie_breaker, request, answer)
  action: Action = match outcome {
    :majority | :has_lowest_name | :witness_granted => :stay
    :minority | :lacks_lowest_name | :witness_refused => :stop
    :awaiting_witness => :ask_witness(request)
  }

  // To stop is safe whatever the lists say, and it turns a broken link into a clean split.
  if action is not :stop {
    differing = find_differing(in_touch, sides, members, cuts, reports, voters, tie_breaker)
    if not differing.is_empty() {
      proof linked_are_all_kept(sides, in_touch, members, cuts, voters, tie_breaker)
      return Verdict { action: :wait, reason: :lists_differ(differing) }
    }
  }

  Verdict { action, reason: :voted(Vote { sides, voters, tally, outcome }) }
}

// Whether either pick among all the members could win, with the flapping links broken too. Old
// reports count here, and a member with none hears everyone.
pub fn could_any_win(
  members: Members,
  cuts: Cuts,
  reports: Reports,
  voters: Voters,
  tie_breaker: TieBreaker,
) -> Bool {
  everyone = Set.of(members.keys())
  var broken = Cuts()
  for id in everyone {
    var unheard = cuts.get(id) else Set<Id>()
    if reports.get(id) is some(report) { unheard.add_all(report.flapping) }
    broken[id] = unheard
  }

  // allow(slow-guard): it looks each member up once, which is nothing beside the picks.
  sides = choose_sides(everyone, members, broken, voters, tie_breaker)
  can_win(sides.ours, members, voters, tie_breaker)
}

// The best-connected group may lose a vote that the members it leaves out would win, as when it's
// one large zone. So they get a turn before everyone stops.
fn choose_sides(
  in_touch: Set<Id>,
  members: Members,
  cuts: Cuts,
  voters: Voters,
  tie_breaker: TieBreaker,
) -> Sides {
  require every id in in_touch { cuts.has(id) }

  claim are_linked(result.ours, cuts) and result.divide(members, in_touch)
  claim is_choice(result.ours, in_touch, members, cuts, voters, tie_breaker)

  first = find_sides(in_touch, members, cuts)
  if first.singled_out.is_empty() or can_win(first.ours, members, voters, tie_breaker) {
    return first
  }

  second = find_sides(in_touch, members, cuts, favored: first.singled_out)
  if can_win(second.ours, members, voters, tie_breaker) { second } else { first }
}

// It leaves out the side's members that are joining or leaving. The other side may not list them,
// and the witness wouldn't see that the two requests are rivals.
fn request_for(side: Set<Id>, members: Members) -> Request {
  claim is_request_for(result, side, members)

  Request {
    ours: side.filter(id => members.get(id)?.status == :up),
    theirs: Set.of(members.keys()).difference(side),
  }
}

pub fn can_win(side: Set<Id>, members: Members, voters: Voters, tie_breaker: TieBreaker) -> Bool {
  claim result == has_the_votes(side, members, voters, tie_breaker)

  tally = count_votes(voters, members, side)
  proof any_count_decides(tally, side, members, voters, tie_breaker)
  match tie_breaker {
    :lowest_name => tally.wins_by_name()
    :witness => tally.is_majority() or tally.is_tie()
  }
}

// Whether the side would win with no help from a witness. No group outside it can then win.
pub fn wins_outright(
  side: Set<Id>,
  members: Members,
  voters: Voters,
  tie_breaker: TieBreaker,
) -> Bool {
  claim if result {
    every group: Set<Id> {
      if are_apart(side, group) { not has_the_votes(group, members, voters, tie_breaker) }
    }
  }

  tally = count_votes(voters, members, side)
  prove every group: Set<Id> {
    every other: Tally {
      if are_apart(side, group) and is_count(other, voters, members, group) {
        tally.ours.size <= other.theirs.size
          and other.ours.size <= tally.theirs.size
          and not (beats(tally.ours.keys(), tally.theirs.keys())
            and beats(other.ours.keys(), other.theirs.keys()))
      }
    }
  } by {
    one_side_wins_at_most(voters, members, side, tally, members, group, other)
  }

  match tie_breaker {
    :lowest_name => tally.wins_by_name()
    :witness => tally.is_majority()
  }
}

fn outcome_of(tally: Tally, tie_breaker: TieBreaker, request: Request, answer: Answer?) -> Outcome {
  if tally.is_majority() { return :majority }
  if not tally.is_tie() { return :minority }

  match tie_breaker {
    :lowest_name => if tally.wins_by_name() { :has_lowest_name } else { :lacks_lowest_name }
    :witness => match answer {
      some(given) if given.request == request => if given.is_granted {
        :witness_granted
      } else {
        :witness_refused
      }
      else => :awaiting_witness
    }
  }
}

// This node is in a group whose members all hear each other, and which has won the vote.
pub spec fn is_won(
  vote: Vote,
  me: Str,
  members: Members,
  cuts: Cuts,
  voters: Voters,
  tie_breaker: TieBreaker,
  answer: Answer?,
) -> Bool {
  side = vote.sides.ours
  tally = vote.tally
  side.has(me)
    and are_linked(side, cuts)
    and is_count(tally, voters, members, side)
    and match tie_breaker {
      :lowest_name => beats(tally.ours.keys(), tally.theirs.keys())
      :witness => tally.ours.size > tally.theirs.size
        or (tally.ours.size == tally.theirs.size
          and tally.ours.size > 0
          and is_grant_for(answer, side, members))
    }
}

pub spec fn is_grant_for(answer: Answer?, side: Set<Id>, members: Members) -> Bool {
  answer is some(given) and given.is_granted and is_request_for(given.request, side, members)
}

pub spec fn is_request_for(request: Request, side: Set<Id>, members: Members) -> Bool {
  every id: Id {
    request.ours.has(id) == (side.has(id) and members.get(id)?.status == :up)
      and request.theirs.has(id) == (members.has(id) and not side.has(id))
  }
}

// These are just the members that those in touch with this node name as flapping.
pub spec fn are_named_in_touch(
  ids: Set<Id>,
  me: Str,
  members: Members,
  cuts: Cuts,
  reports: Reports,
) -> Bool {
  any in_touch: Set<Id> {
    is_in_touch(in_touch, me, members, cuts) and are_named_by(ids, in_touch, members, reports)
  }
}

// These are the only grounds for not staying, once the picture has settled.
pub spec fn has_cause(
  verdict: Verdict,
  me: Str,
  members: Members,
  cuts: Cuts,
  reports: Reports,
  voters: Voters,
  tie_breaker: TieBreaker,
  answer: Answer?,
) -> Bool {
  match verdict.reason {
    :missing_reports(_) => any in_touch: Set<Id> {
      is_in_touch(in_touch, me, members, cuts) and any id in in_touch { not cuts.has(id) }
    }
    :lists_differ(ids) => are_differing(ids, me, members, cuts, reports)
    :singled_out(sides) =>
      is_kept(sides.ours, me, members, cuts, voters, tie_breaker) and not sides.ours.has(me)
    :voted(vote) => is_kept(vote.sides.ours, me, members, cuts, voters, tie_breaker)
      and is_count(vote.tally, voters, members, vote.sides.ours)
      and (not is_enough(vote.tally, tie_breaker)
        or (tie_breaker == :witness
          and vote.tally.ours.size == vote.tally.theirs.size
          and is_up_to_witness(verdict.action, vote.sides.ours, members, answer)))
    else => false
  }
}

// The side has yet to hear from the witness, or has been refused.
pub spec fn is_up_to_witness(
  action: Action,
  side: Set<Id>,
  members: Members,
  answer: Answer?,
) -> Bool {
  match action {
    :ask_witness(request) => is_request_for(request, side, members) and answer?.request != request
    :stop => answer is some(given)
      and not given.is_granted
      and is_request_for(given.request, side, members)
    :stay | :wait => false
  }
}

// Of the members that are in touch with this node, `ours` is the group that's kept.
pub spec fn is_kept(
  ours: Set<Id>,
  me: Str,
  members: Members,
  cuts: Cuts,
  voters: Voters,
  tie_breaker: TieBreaker,
) -> Bool {
  any in_touch: Set<Id> {
    is_in_touch(in_touch, me, members, cuts)
      and is_choice(ours, in_touch, members, cuts, voters, tie_breaker)
  }
}

pub spec fn is_choice(
  ours: Set<Id>,
  in_touch: Set<Id>,
  members: Members,
  cuts: Cuts,
  voters: Voters,
  tie_breaker: TieBreaker,
) -> Bool {
  any first: Sides {
    is_choice_after(first, ours, in_touch, members, cuts, voters, tie_breaker)
  }
}

// `first` is the first pick. It stands, unless it lacks the votes and the second pick has them.
spec fn is_choice_after(
  first: Sides,
  ours: Set<Id>,
  in_touch: Set<Id>,
  members: Members,
  cuts: Cuts,
  voters: Voters,
  tie_breaker: TieBreaker,
) -> Bool {
  first.divide(members, in_touch)
    and is_pick(first.ours, in_touch, members, cuts, Set())
    and if first.singled_out.is_empty() or has_the_votes(first.ours, members, voters, tie_breaker) {
      are_same(ours, first.ours)
    } else {
      any second: Set<Id> {
        is_pick(second, in_touch, members, cuts, first.singled_out)
          and are_same(
            ours,
            if has_the_votes(second, members, voters, tie_breaker) { second } else { first.ours },
          )
      }
    }
}

pub spec fn has_the_votes(
  side: Set<Id>,
  members: Members,
  voters: Voters,
  tie_breaker: TieBreaker,
) -> Bool {
  any tally: Tally {
    is_count(tally, voters, members, side) and is_enough(tally, tie_breaker)
  }
}

spec fn is_enough(tally: Tally, tie_breaker: TieBreaker) -> Bool {
  match tie_breaker {
    :lowest_name => beats(tally.ours.keys(), tally.theirs.keys())
    :witness => tally.ours.size >= tally.theirs.size and tally.ours.size > 0
  }
}
