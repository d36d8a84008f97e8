// Laws about several calls. This file is only here for its proofs, and users can't import it.
part proofs/laws

import ./splitbrain { Resolver, but_for_flapping }
import ./src/all_reports { is_called_restless }
import ./src/cluster { Cuts, Id, Members, are_same }
import ./src/decision {
  alike_in_any_order, are_agreed, choice_is_a_pick, choices_match, has_cause, has_the_votes,
  is_choice, is_kept_by_all, is_up_to_witness, requests_are_rivals, whole_side_votes,
}
import ./src/doubts { is_doubted }
import ./src/picture { Picture, is_cut }
import ./src/quorum {
  are_apart, are_halves, counts_match, is_known_to, one_side_wins_at_least, one_side_wins_at_most,
  votes_need_a_member_up,
}
import ./src/reachability { agree_on, cannot_hear, is_closed_among, is_cut_off, is_in_touch }
import ./src/report { Report, Reports }
import ./src/verdict { Reason, Verdict }
import ./src/witness { Answer, Request, Witness, are_rivals }

// What a node passes to `observe`.
pub data View { members: Members, reports: Reports, now: MonotonicTime }

// The cluster has split into `left` and the rest, with node a on the left and b on the right.
// Whatever they were told before, and whatever anyone else reports, they don't both stay, unless
// they hold rival grants. `witness_grants_one_side` says that a witness never gives those.
pub fn one_side_stays_at_most(
  edit a: Resolver,
  view_a: View,
  edit b: Resolver,
  view_b: View,
  left: Set<Id>,
) -> Bool {
  proved require a.settings == b.settings and left.has(a.me) and not left.has(b.me)
  proved require lists_agree(view_a.members, view_b.members, left)
    and has_a_member_up(view_a.members)
  proved require sees_split(a.me, view_a, left) and sees_split(b.me, view_b, left)

  claim result or (a.settings.tie_breaker == :witness and are_rival_grants(a.answer, b.answer))

  verdict_a = a.observe(view_a.members, view_a.reports, view_a.now)
  verdict_b = b.observe(view_b.members, view_b.reports, view_b.now)
  if verdict_a.action != :stay or verdict_b.action != :stay { return true }

  proof both_need_grants(a, view_a, verdict_a.reason, b, view_b, verdict_b.reason, left)
  false
}

// A member that's up in its own side's list is in the other side's too, in the same zone. That's so
// if the lists are the same, or differ by members that are joining or leaving.
spec fn lists_agree(list_a: Members, list_b: Members, left: Set<Id>) -> Bool {
  (every id, member in list_a {
    if left.has(id) and member.status == :up { list_b.get(id)?.zone == member.zone }
  })
    and every id, member in list_b {
      if not left.has(id) and member.status == :up { list_a.get(id)?.zone == member.zone }
    }
}

spec fn has_a_member_up(members: Members) -> Bool {
  any _, member in members { member.status == :up }
}

// The node's own report names every member across the split.
spec fn sees_split(me: Str, view: View, left: Set<Id>) -> Bool {
  view.reports.get(me) is some(report)
    and every id, _ in view.members { left.has(id) == left.has(me) or not report.hears(id) }
}

spec fn are_rival_grants(a: Answer?, b: Answer?) -> Bool {
  a is some(first)
    and b is some(second)
    and first.is_granted
    and second.is_granted
    and are_rivals(first.request, second.request)
}

// `truth` has each node's present report, with any links broken in either direction. Once those
// have spread, two nodes only both stay if they hear each other, and then neither takes over from
// the other. Their lists may differ. Again the exception is for rival grants.
pub fn survivors_hear_each_other(
  edit a: Resolver,
  view_a: View,
  edit b: Resolver,
  view_b: View,
  truth: Reports,
) -> Bool {
  proved require a.settings == b.settings and any id, _ in view_a.members { view_b.members.has(id) }
  proved require is_current(a.me, view_a, truth) and is_current(b.me, view_b, truth)
  proved require has_voters_in(view_b.members, a.me, view_a.members, truth)
  proved require has_voters_in(view_a.members, b.me, view_b.members, truth)

  claim result or (a.settings.tie_breaker == :witness and are_rival_grants(a.answer, b.answer))

  verdict_a = a.observe(view_a.members, view_a.reports, view_a.now)
  verdict_b = b.observe(view_b.members, view_b.reports, view_b.now)
  if verdict_a.action != :stay or verdict_b.action != :stay { return true }

  group_a = group_of(verdict_a.reason, view_a)
  group_b = group_of(verdict_b.reason, view_b)
  proof stay_together(
    a, view_a, verdict_a.reason, b, view_b, verdict_b.reason, group_a, group_b, truth,
  )
  gets_along(a.me, verdict_a, b.me, truth)
}

// The node's report goes with its list, and it has the true report of everyone whose news can get
// to it. Its others may say anything.
spec fn is_current(me: Str, view: View, truth: Reports) -> Bool {
  truth.get(me) is some(own)
    and own.members == view.members
    and any sources: Set<Id> { sources.has(me) and are_sources(sources, view, truth) }
}

spec fn are_sources(sources: Set<Id>, view: View, truth: Reports) -> Bool {
  every observer in sources {
    view.reports.get(observer) is some(seen)
      and truth.get(observer) is some(report)
      and seen == report
      and every id, _ in view.members { sources.has(id) or not report.hears(id) }
  }
}

// If this node, or a member that it hears, is up in its list, it's in the other list too, in the
// same zone. That leaves the lists free to differ over who is joining or leaving, or has been
// removed since it stopped.
spec fn has_voters_in(other_list: Members, me: Str, members: Members, truth: Reports) -> Bool {
  every id, member in members {
    if member.status == :up and (id == me or truth.get(me)?.hears(id) == true) {
      other_list.get(id)?.zone == member.zone
    }
  }
}

// The law holds for any a and b, so it covers the other direction too.
fn gets_along(me: Str, verdict: Verdict, other: Str, truth: Reports) -> Bool {
  is_heard = me == other or truth.get(me)?.hears(other) == true
  is_heard and verdict.takeover?.from.has(other) != true
}

// The cluster has split cleanly into `left` and `right`, and everyone is up. Once the reports have
// spread and settled, one of a and b stays, or else they have a tie that's up to the witness.
// `witness_grants_some_side` says that it doesn't refuse both.
pub fn one_side_stays_at_least(
  edit a: Resolver,
  view_a: View,
  left: Set<Id>,
  edit b: Resolver,
  view_b: View,
  right: Set<Id>,
) -> ProofOnly<Bool> {
  proved require a.settings == b.settings and view_a.members == view_b.members
  proved require are_halves(left, right, view_a.members)
  proved require is_on(left, a.me, view_a) and is_on(right, b.me, view_b)
  proved require is_in_time(a, view_a.now) and is_in_time(b, view_b.now)

  claim result

  verdict_a = a.observe(view_a.members, view_a.reports, view_a.now)
  verdict_b = b.observe(view_b.members, view_b.reports, view_b.now)
  if is_settling(a, view_a.now) or is_settling(b, view_b.now) { return proof_only(true) }
  if verdict_a.action == :stay or verdict_b.action == :stay { return proof_only(true) }

  proof both_need_the_witness(a, view_a, verdict_a, left, b, view_b, verdict_b, right)
  proof_only(
    a.settings.tie_breaker == :witness
      and is_up_to_witness(but_for_flapping(verdict_a), left, view_a.members, a.answer)
      and is_up_to_witness(but_for_flapping(verdict_b), right, view_b.members, b.answer)
  )
}

// The node has a report from each member of its side, which hears that side and nobody else. The
// lists in those reports may say anything else.
spec fn is_on(side: Set<Id>, me: Str, view: View) -> Bool {
  side.has(me) and every observer in side {
    view.reports.get(observer) is some(report)
      and every id: Id { id == observer or report.hears(id) == side.has(id) }
  }
}

spec fn is_in_time(node: Resolver, now: MonotonicTime) -> Bool {
  node.verdict?.action != :stop and if node.deadline is some(deadline) { now < deadline }
}

fn is_settling(node: Resolver, now: MonotonicTime) -> Bool {
  now < node.changed_at + node.settings.settle_for
}

// What a node passes to `report`.
pub data Survey { members: Members, unheard: Set<Id>, now: MonotonicTime }

pub type Call = report(Survey) | observe(View)

// A node has just started, or its detector can't hear `winners`, who have the votes and so may be
// timing a takeover of its work. Whatever it detects and is given for the next settling period, it
// isn't told that all is well, which would drop its deadline.
pub fn a_glimpse_saves_nobody(
  edit node: Resolver,
  first: View,
  winners: Set<Id>,
  later: [Call],
) -> Bool {
  proved require node.verdict?.action != :stop and first.now < first.now + node.settings.settle_for
  proved require every id in winners { first.members.has(id) and id != node.me }
  proved require has_the_votes(
    winners, first.members, node.settings.voters, node.settings.tie_breaker,
  )
  proved require node.picture is none or every id in winners {
    is_cut(first.members, first.reports, node.me, id) and node.links.get(id)?.is_heard != true
  }

  proved require every call in later {
    match call {
      :report(survey) => first.now <= survey.now
      :observe(view) => identical(view.members, first.members)
        and first.now <= view.now < first.now + node.settings.settle_for
    }
  }

  claim result

  spec is_new = node.picture is none
  spec until = first.now + node.settings.settle_for
  prove if is_new {
    every id in winners { doubts_until(node, id, until) }
  }

  verdict = node.observe(first.members, first.reports, first.now)
  prove if is_new {
    every id in winners { node.doubts.get(id) is some(end) and end >= until }
  }

  if is_all_well(verdict) {
    prove is_new
    return false
  }

  for call in later {
    invariant node.verdict?.action == :stop
      or every id in winners { doubts_until(node, id, first.now + node.settings.settle_for) }

    match call {
      :report(survey) => _ = node.report(survey.members, survey.unheard, survey.now)
      :observe(view) => if is_all_well(node.observe(view.members, view.reports, view.now)) {
        return false
      }
    }
  }

  true
}

spec fn doubts_until(node: Resolver, id: Id, until: MonotonicTime) -> Bool {
  is_doubted(id, until, node.doubts, node.hearing(), node.settings.settle_for)
}

fn is_all_well(verdict: Verdict) -> Bool {
  verdict.action == :stay and verdict.reason == :all_reachable
}

// The listener's last call had the speaker's latest report. The speaker makes more, and the
// listener only gets the last of them. If any differed from the first over hearing `id`, the
// listener's settling period restarts, unless it finds that the speaker keeps starting again.
pub fn no_change_is_missed(
  edit speaker: Resolver,
  first: Report,
  surveys: [Survey],
  id: Id,
  edit listener: Resolver,
  before: View,
  after: View,
) -> Bool {
  proved require identical(speaker.last_report, some(first))
  proved require identical(before.reports.get(speaker.me), some(first))
  proved require before.members.has(speaker.me)

  claim result

  if listener.observe(before.members, before.reports, before.now).action == :stop { return true }
  var latest = first, has_changed = false
  for survey in surveys {
    invariant speaker.me == old speaker.me and identical(speaker.last_report, some(latest))
    invariant latest.stamp.changes >= first.stamp.changes
    invariant if has_changed {
      latest.stamp.changes > first.stamp.changes
    } else {
      latest.hears(id) == first.hears(id)
    }

    latest = speaker.report(survey.members, survey.unheard, survey.now)
    if latest.hears(id) != first.hears(id) { has_changed = true }
  }

  var reports = after.reports
  reports[speaker.me] = latest
  _ = listener.observe(after.members, reports, after.now)
  not has_changed or listener.changed_at == after.now or listener.ignored.has(speaker.me)
}

// The listener's last call had a report from a member that was steady, and its next has one from
// another run. Unless some member says that this one came too soon, that's a change like any other,
// and the listener's next report hears the member if its detector does, and their link isn't
// flapping.
pub fn one_restart_is_a_change(
  edit listener: Resolver,
  id: Id,
  view: View,
  survey: Survey,
) -> Bool {
  proved require listener.verdict?.action != :stop and id != listener.me and view.members.has(id)
  proved require view.reports.get(id) is some(report)
    and listener.picture?.stamps.get(id) is some(last)
    and last.started != report.stamp.started
    and not is_called_restless(id, report.stamp.started, view.members, view.reports)
  proved require listener.runs.get(id)?.habit == :steady and says(survey, id, true)

  claim result

  _ = listener.observe(view.members, view.reports, view.now)
  if listener.changed_at != view.now { return false }
  report = listener.report(survey.members, survey.unheard, survey.now)
  report.hears(id)
    or listener.links.get(id)?.is_flapping(survey.now, listener.settings.steady_for) == true
}

// The speaker makes more reports after `first`. If any of them hears `id`, the last doesn't say
// that it has been unheard all along, so a listener that skips the rest isn't misled.
pub fn no_hearing_is_hidden(
  edit speaker: Resolver,
  first: Report,
  surveys: [Survey],
  id: Id,
) -> Bool {
  proved require identical(speaker.last_report, some(first))

  claim result

  var latest = first, has_heard = first.hears(id)
  for survey in surveys {
    invariant identical(speaker.last_report, some(latest))
    invariant latest.stamp.changes >= first.stamp.changes

    // Each report vouches for no more than the last did, so a hearing is never forgotten.
    invariant not (has_heard and latest.has_not_heard_since(id, first.stamp.changes))

    latest = speaker.report(survey.members, survey.unheard, survey.now)
    if latest.hears(id) { has_heard = true }
  }

  not (has_heard and latest.has_not_heard_since(id, first.stamp.changes))
}

// The speaker's next report hears whom its last one did, whatever has become of its list. That
// doesn't restart the listener's settling period, and so doesn't postpone its takeover.
pub fn a_repeat_restarts_nothing(
  edit speaker: Resolver,
  first: Report,
  survey: Survey,
  edit listener: Resolver,
  before: View,
  now: MonotonicTime,
) -> ProofOnly<Bool> {
  proved require identical(speaker.last_report, some(first))
  proved require identical(before.reports.get(speaker.me), some(first))

  claim result

  if listener.observe(before.members, before.reports, before.now).action == :stop {
    return proof_only(true)
  }

  spec seen_before = listener.picture
  changed_at = listener.changed_at
  second = speaker.report(survey.members, survey.unheard, survey.now)
  spec is_repeat = second.hears_alike(first)
  var reports = before.reports
  reports[speaker.me] = second
  _ = listener.observe(before.members, reports, now)
  prove not is_repeat or not listener.has_changed_from(seen_before) by {
    if is_repeat and seen_before is some(earlier) and listener.picture is some(later) {
      pictures_match(earlier, later, before.members, before.reports, reports, listener.ignored)
    }
  }

  proof_only(not is_repeat or listener.changed_at == changed_at)
}

// A node that has heard `id` loses it, gets it back, and soon loses it again. Whatever its detector
// says for the next `steady_for`, each report names that member. It only hears it if the last call
// found that nobody could win otherwise.
pub fn a_second_loss_is_flapping(
  edit node: Resolver,
  id: Id,
  heard: Survey,
  lost: Survey,
  back: Survey,
  lost_again: Survey,
  later: [Survey],
) -> Bool {
  proved require id != node.me and lost_again.now < back.now + node.settings.steady_for
  proved require says(heard, id, true) and says(lost, id, false)
  proved require says(back, id, true) and says(lost_again, id, false)
  proved require every survey in later {
    survey.members.has(id)
      and lost_again.now <= survey.now < lost_again.now + node.settings.steady_for
  }

  claim result

  _ = node.report(heard.members, heard.unheard, heard.now)
  _ = node.report(lost.members, lost.unheard, lost.now)
  _ = node.report(back.members, back.unheard, back.now)
  _ = node.report(lost_again.members, lost_again.unheard, lost_again.now)
  for survey in later {
    invariant node.links.get(id) is some(link)
      and link.was_flap
      and link.changed_at is some(change)
      and change >= lost_again.now

    report = node.report(survey.members, survey.unheard, survey.now)
    if not report.flapping.has(id) or (report.hears(id) and not node.nobody_could_win) {
      return false
    }
  }

  true
}

// Nobody is held to be flapping for good. Once the detector has said the same of `id` for
// `steady_for`, and no new run of it has been seen, the reports don't name it, and say what the
// detector does. With zero, they all do.
pub fn flapping_ends(
  edit node: Resolver,
  id: Id,
  is_heard: Bool,
  since: MonotonicTime,
  surveys: [Survey],
) -> Bool {
  proved require id != node.me and every survey in surveys { says(survey, id, is_heard) }
  proved require surveys.size > 0 and surveys[0].now == since
  proved require if node.links.get(id) is some(link) and link.changed_at is some(change) {
    change <= since
  }

  proved require if node.runs.get(id) is some(run) { run.seen_at <= since }

  claim result

  for at, survey in surveys {
    invariant if node.links.get(id) is some(link) {
      (at == 0 or link.is_heard == is_heard)
        and if link.changed_at is some(change) { change <= since }
    }

    invariant if node.runs.get(id) is some(run) { run.seen_at <= since }

    report = node.report(survey.members, survey.unheard, survey.now)
    is_over = survey.now >= since + node.settings.steady_for
    if is_over and (report.flapping.has(id) or report.hears(id) != is_heard) { return false }
  }

  true
}

spec fn says(survey: Survey, id: Id, is_heard: Bool) -> Bool {
  survey.members.has(id) and survey.unheard.has(id) != is_heard
}

// A witness never grants both sides of a tie, whatever it's asked in between.
pub fn witness_grants_one_side(
  edit witness: Witness,
  first: Request,
  between: [Request],
  last: Request,
) -> Bool {
  proved require are_rivals(first, last)

  claim result

  if not witness.answer(first).is_granted { return true }
  for request in between {
    invariant witness.grants.has(first)

    _ = witness.answer(request)
  }

  not witness.answer(last).is_granted
}

// Nor does it refuse both, whatever it was asked before.
pub fn witness_grants_some_side(edit witness: Witness, left: Set<Id>, right: Set<Id>) -> Bool {
  proved require not left.is_empty() and not right.is_empty() and are_apart(left, right)

  claim result

  from_left = Request { ours: left, theirs: right }
  from_right = Request { ours: right, theirs: left }
  proof one_would_be_granted(witness, from_left, from_right)
  witness.answer(from_left).is_granted or witness.answer(from_right).is_granted
}

// Each member of the winning side gets the grant, however late it asks.
pub fn witness_keeps_its_word(edit witness: Witness, tie: Request, between: [Request]) -> Bool {
  proved require not tie.theirs.is_empty()

  claim result

  if not witness.answer(tie).is_granted { return true }
  for request in between {
    invariant witness.grants.has(tie)

    _ = witness.answer(request)
  }

  prove tie.theirs.has(tie.theirs.keys()[0])
  prove every grant in witness.grants { not are_rivals(tie, grant) }
  witness.answer(tie).is_granted
}
