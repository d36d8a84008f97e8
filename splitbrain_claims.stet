// What the claims on `Resolver.observe` mean. Nothing here runs.
part of splitbrain

// One call of `observe`, with the resolver as it was before. Its methods are also given the
// resolver as it is afterward, and the verdict.
data Observation { before: Resolver, members: Members, reports: Reports, now: MonotonicTime }

spec fn Observation.was_running(self) -> Bool { @before.verdict?.action != :stop }

spec fn Observation.is_late(self) -> Bool {
  @before.deadline is some(deadline) and @now >= deadline
}

spec fn Observation.is_settled(self, after: Resolver) -> Bool {
  @now >= after.changed_at + after.settings.settle_for
}

spec fn is_decided_by_reports(verdict: Verdict) -> Bool {
  verdict.reason is :voted(_) | :singled_out(_) | :left_out(_)
}

spec fn says_all_is_well(verdict: Verdict) -> Bool {
  verdict.action is :stay and verdict.reason is :all_reachable
}

// The deadline is set when the node is first undecided, never moves, and is always kept.
spec fn Observation.keeps_the_deadline(self, after: Resolver, verdict: Verdict) -> Bool {
  (if verdict.action is :wait | :ask_witness(_) {
    after.deadline == (@before.deadline else (@now + after.settings.decide_within))
  })
    and (if @is_late() { verdict.action is :stop })
    and if verdict.action is :stay { after.deadline is none }
}

// A node only stays if nothing is wrong, or its side has won.
spec fn Observation.only_stays_with_cause(self, after: Resolver, verdict: Verdict) -> Bool {
  if verdict.action is :stay { after.may_stay(verdict.reason, @members, @reports) }
}

// A node that has just started doesn't take silence for good news. Nor is it quick to take up work
// that a member may be about to take from its earlier run.
spec fn Observation.is_wary_while_new(self, after: Resolver, verdict: Verdict) -> Bool {
  after.has_stayed == (@before.has_stayed or verdict.action is :stay)
    and if verdict.action is :stay and not @before.has_stayed {
      (if says_all_is_well(verdict) {
        every id, _ in @members { @reports.has(id) }
      }) and if is_overlooked(after.me, @members, @reports) { @is_settled(after) }
    }
}

// No node goes by the good news of members that it has only just begun to hear.
spec fn Observation.is_wary_of_doubted_members(self, after: Resolver, verdict: Verdict) -> Bool {
  settings = after.settings
  (if @was_running() {
    doubts_last(
      @before.doubts,
      after.doubts,
      @before.hearing(),
      @members,
      @now,
      settings.settle_for,
    )
  }) and if says_all_is_well(verdict) { may_trust(after.doubts, @members, settings) }
}

// The winners take over from every member outside their group, and from nobody in it. No other
// verdict has a takeover.
spec fn Observation.takes_over_from_the_rest(self, verdict: Verdict) -> Bool {
  (if verdict.action is :stay and verdict.reason is :voted(vote) {
    verdict.takeover is some(takeover) and every id: Id {
      takeover.from.has(id) == (@members.has(id) and not vote.sides.ours.has(id))
    }
  })
    and if @was_running() and verdict.takeover is not none {
      verdict.action is :stay and verdict.reason is :voted(_)
    }
}

// Any change restarts the settling period, and nothing is decided from the reports until it ends.
// The witness's answer lasts exactly as long as the picture that it was about.
spec fn Observation.settles_after_a_change(self, after: Resolver, verdict: Verdict) -> Bool {
  is_change = after.has_changed_from(@before.picture)
  (after.picture is some(seen) and seen.shows(@members, @reports))
    and after.changed_at == (if is_change { @now } else { @before.changed_at })
    and identical(after.answer, if is_change { none } else { @before.answer })
    and if is_decided_by_reports(verdict) { @is_settled(after) }
}

// The period only runs on while the list is the same, and each member that isn't ignored hears whom
// it did.
spec fn Observation.misses_no_change(self, after: Resolver) -> Bool {
  if after.changed_at != @now {
    @before.picture is some(last) and last.members == @members and every observer: Id {
      every id: Id {
        after.ignored.has(observer)
          or not @members.has(observer)
          or (last.cuts.get(observer)?.has(id) == true) == is_cut(@members, @reports, observer, id)
      }
    }
  }
}

// A member is only ignored if it keeps starting again, and nobody in touch hears it. A steady
// member has to start again twice for that, unless another member says that it has.
spec fn Observation.only_ignores_restless_members(self, after: Resolver) -> Bool {
  stay_calm(@before.runs, after.runs, @members, @reports)
    and after.picture is some(seen)
    and every id in after.ignored {
      after.runs.get(id)?.habit == :restless and any in_touch: Set<Id> {
        is_in_touch(in_touch, after.me, @members, seen.cuts) and not in_touch.has(id)
      }
    }
}

// A member that's in time stays, unless it's settling or the reports give it cause not to.
spec fn Observation.only_waits_or_stops_with_cause(
  self,
  after: Resolver,
  verdict: Verdict,
) -> Bool {
  if not @is_late() and @members.has(after.me) and verdict.action is not :stay {
    if @is_settled(after) {
      after.may_not_stay(verdict, @members, @reports)
    } else {
      verdict.action is :wait
    }
  }
}

// A verdict says who flaps, and while anyone does, a node that's left out waits.
spec fn Observation.says_who_flaps(self, after: Resolver, verdict: Verdict) -> Bool {
  flapping = verdict.reason.flapping()
  (if is_decided_by_reports(verdict) {
    after.picture is some(seen)
      and are_named_in_touch(flapping, after.me, @members, seen.cuts, @reports)
  })
    and (if verdict.action is :stop { flapping.is_empty() })
    and if verdict.reason is :left_out(ids) { verdict.action is :wait and not ids.is_empty() }
}

// A takeover is timed from the latest change, or keeps the earlier time of the last one. It's due
// once that time has come.
spec fn Observation.times_the_takeover(self, after: Resolver, verdict: Verdict) -> Bool {
  latest = after.changed_at + after.settings.decide_within + after.settings.stop_margin
  if verdict.takeover is some(takeover) {
    takeover.at <= latest
      and takeover.is_due == (@now >= takeover.at)
      and (takeover.at == latest
        or (@before.pending is some(last)
          and last.from == takeover.from
          and last.at == takeover.at))
  }
}

// The last one is that of the last verdict to stay, whatever the node has been told since.
spec fn Observation.remembers_the_takeover(self, after: Resolver, verdict: Verdict) -> Bool {
  pending = after.pending
  if verdict.action is :stay {
    pending?.at == verdict.takeover?.at and identical(pending?.from, verdict.takeover?.from)
  } else {
    pending?.at == @before.pending?.at and identical(pending?.from, @before.pending?.from)
  }
}

// The laws in proved.stet use the rest too.

// The last call's picture differs from this one, in more than the reports that it ignored.
internal spec fn Resolver.has_changed_from(self, before: Picture?) -> Bool {
  not (before is some(earlier) and @picture is some(seen) and earlier.is_like(seen, @ignored))
}

internal spec fn Resolver.may_stay(
  self,
  reason: Reason,
  members: Members,
  reports: Reports,
) -> Bool {
  members.has(@me) and match reason {
    :all_reachable => reports.has(@me)
      and (every observer: Id {
        every id: Id { not is_cut(members, reports, observer, id) }
      })
      and every id, report in reports { not members.has(id) or report.is_within(members) }
    :voted(vote) => (every id in vote.sides.ours { members.has(id) })
      and @picture is some(seen)
      and seen.shows(members, reports)
      and is_won(vote, @me, members, seen.cuts, @settings.voters, @settings.tie_breaker, @answer)
      and is_kept_by_all(
        vote.sides.ours, @me, members, seen.cuts, reports, @settings.voters, @settings.tie_breaker,
      )
    else => false
  }
}

internal spec fn Resolver.may_not_stay(
  self,
  verdict: Verdict,
  members: Members,
  reports: Reports,
) -> Bool {
  @picture is some(seen) and seen.shows(members, reports) and any decided: Verdict {
    decided.action == but_for_flapping(verdict)
      and (verdict.reason is :left_out(_) or identical(decided, verdict))
      and has_cause(
        decided, @me, members, seen.cuts, reports, @settings.voters, @settings.tie_breaker, @answer,
      )
  }
}

// A node only waits with `:left_out` where it would otherwise stop.
internal spec fn but_for_flapping(verdict: Verdict) -> Action {
  if verdict.reason is :left_out(_) { :stop } else { verdict.action }
}
