// Decides, on each side of a network partition, which members of a cluster stay up.
//
// Each node keeps a Resolver, and regularly gives it the member list, everyone's reachability
// reports and the time. The package does no input or output, and reads no clock.

pub module

must only panic explicitly

part splitbrain_claims

import ./src/all_reports { hears_a_stranger, is_overlooked }
import ./src/cluster
import ./src/decision {
  are_named_in_touch, could_any_win, decide, has_cause, is_kept_by_all, is_won,
}
import ./src/doubts { Doubts, Hearing, doubts_last, follow_doubts, may_trust, trusts_enough }
import ./src/flapping { Links, find_flapping, follow, link_after }
import ./src/picture { Picture, is_cut }
import ./src/quorum
import ./src/reachability { is_in_touch }
import ./src/report as reporting
import ./src/runs {
  Runs, calm_runs, find_ignored, find_restless, follow_runs, known_runs, latest_runs, name_restless,
  stay_calm,
}
import ./src/settings as configuration
import ./src/takeover { Pending, takeover_delay, time_takeover }
import ./src/verdict as verdicts
import ./src/witness

pub type Id = cluster.Id
pub type Status = cluster.Status
pub type Member = cluster.Member
pub type Members = cluster.Members

pub type Report = reporting.Report
pub type Reports = reporting.Reports
pub type Stamp = reporting.Stamp

pub type Settings = configuration.Settings
pub type Voters = quorum.Voters
pub type TieBreaker = decision.TieBreaker

pub type Verdict = verdicts.Verdict
pub type Action = verdicts.Action
pub type Takeover = verdicts.Takeover
pub type Reason = verdicts.Reason
pub type Vote = verdicts.Vote
pub type Outcome = verdicts.Outcome
pub type Sides = reachability.Sides
pub type Tally = quorum.Tally

pub type Witness = witness.Witness
pub type Request = witness.Request
pub type Answer = witness.Answer

pub type SettingsError = negative_duration | no_time_to_decide

SettingsError is Shown {
  fn text(self) -> Text {
    match self {
      :negative_duration => "a duration in the settings is negative"
      :no_time_to_decide => "decide_within has to be longer than settle_for"
    }
  }
}

// One node's side of the decision.
pub type Resolver {
  pub readonly me: Id,
  pub readonly settings: Settings,
  // The verdict that `observe` last returned.
  pub readonly verdict: Verdict? = none,
  // While the node is undecided, this is when it will stop.
  pub readonly deadline: MonotonicTime? = none,
  // The report that it made last.
  internal readonly last_report: Report? = none,
  // What its detector has said of the other members.
  internal readonly links: Links = Map(),
  // What their reports have said of when they started.
  internal readonly runs: Runs = Map(),
  // Whether its last call found that nobody could win if flapping members went unheard. If so, its
  // reports go by the detector alone.
  internal readonly nobody_could_win: Bool = false,
  // Whether it has ever been told to stay.
  has_stayed: Bool = false,
  internal readonly picture: Picture? = none,
  // The members whose reports could change at the last call without restarting the settling period.
  internal readonly ignored: Set<Id> = Set(),
  internal readonly changed_at: MonotonicTime = MonotonicTime.distant_past(),
  // The members whose reports may be old, since it has lately been unable to hear them.
  internal readonly doubts: Doubts = Map(),
  // What the witness has said about the present picture.
  pub readonly answer: Answer? = none,
  // The takeover in its last verdict to stay.
  internal readonly pending: Pending? = none,
}
  claim @settings.decide_within >= 0s and @settings.stop_margin >= 0s

pub fn Resolver.new(me: Str, settings: Settings = Settings {}) -> Resolver fails SettingsError {
  claim if succeeds {
    result.me == me
      and result.settings == settings
      and result.verdict is none
      and result.deadline is none
      and result.picture is none
      and result.pending is none
      and not result.has_stayed
  }

  if settings.settle_for < 0s or settings.stop_margin < 0s or settings.steady_for < 0s {
    fail :negative_duration
  }

  if settings.decide_within <= settings.settle_for { fail :no_time_to_decide }
  Resolver { me, settings }
}

// Makes this node's report, given the members that its detector can't hear. Make one before each
// `observe`, put it among the node's own reports, and send it to the others.
pub fn Resolver.report(
  edit self,
  members: Members,
  unheard: Set<Id>,
  now: MonotonicTime,
) -> Report {
  claim identical(result.members, members)
  claim every id: Id {
    result.hears(id)
      == (members.has(id)
        and (id == @me or not unheard.has(id))
        and (@nobody_could_win or not result.flapping.has(id)))
  }

  // Whatever flaps, it never hears a member that the detector doesn't.
  claim every id in unheard { id == @me or not result.hears(id) }

  // It names the members that flap, going by all that the detector has said, and those that the
  // detector hears but keep starting again.
  claim every id: Id {
    @links.get(id) == link_after(old @links, id, @me, members, unheard, now, @settings.steady_for)
      and result.flapping.has(id)
        == (@links.get(id)?.is_flapping(now, @settings.steady_for) == true
          or (@links.get(id)?.is_heard == true and @runs.get(id)?.habit == :restless))
  }

  claim every id: Id {
    @runs.get(id) == (old @runs).get(id)?.calmed(
      @links.get(id),
      now,
      @settings.steady_for,
      @settings.decide_within + @settings.stop_margin,
    )
  }

  claim if old @last_report is some(last) { result.follows(last) and result.remembers(last) }
  claim identical(self, Resolver { ..old self, last_report: result, links: @links, runs: @runs })

  @links = follow(@links, @me, members, unheard, now, @settings.steady_for)
  @runs = calm_runs(@runs, @links, now, @settings.steady_for, takeover_delay(@settings))
  restless = find_restless(@runs)
  flapping = find_flapping(@links, now, @settings.steady_for).union(name_restless(restless, @links))
  var silent = unheard.filter(id => id != @me and members.has(id))
  if not @nobody_could_win { silent.add_all(flapping) }
  timed_runs = latest_runs(@pending?.from.filter(id => members.has(id)) else Set<Id>(), @runs)
  restless_runs = known_runs(restless, @runs)
  report = if @last_report is some(last) {
    last.next(members, silent, flapping, timed_runs, restless_runs)
  } else {
    Report.first(members, silent, now, flapping, timed_runs, restless_runs)
  }

  @last_report = report
  report
}

// Says what this node should do now. Call it about once a second, even if nothing has changed.
pub fn Resolver.observe(
  edit self,
  members: Members,
  reports: Reports,
  now: MonotonicTime,
) -> Verdict {
  // splitbrain_claims.stet says what each of these means.
  spec call = Observation { before: old self, members, reports, now }

  claim @me == old @me and @settings == old @settings and identical(@verdict, some(result))
  claim identical(@last_report, old @last_report) and identical(@links, old @links)
  claim call.was_running() or identical(self, old self)  // A stop is final.
  claim call.keeps_the_deadline(self, result)
  claim call.only_stays_with_cause(self, result)
  claim call.is_wary_while_new(self, result)
  claim call.is_wary_of_doubted_members(self, result)
  claim call.takes_over_from_the_rest(result)
  claim if call.was_running() { call.settles_after_a_change(self, result) }
  claim if call.was_running() { call.misses_no_change(self) }
  claim if call.was_running() { call.only_ignores_restless_members(self) }
  claim if call.was_running() { call.only_waits_or_stops_with_cause(self, result) }
  claim if call.was_running() { call.says_who_flaps(self, result) }
  claim if call.was_running() { call.times_the_takeover(self, result) }
  claim if call.was_running() { call.remembers_the_takeover(self, result) }

  if @verdict is some(last) and last.action is :stop { return last }

  @doubts = follow_doubts(@doubts, @hearing(), members, now, @settings.settle_for)
  @runs = follow_runs(@runs, @me, members, reports, now, @settings.steady_for)
  picture = Picture.of(members, reports)
  @nobody_could_win = @finds_no_winner(picture, reports)
  @follow_picture(picture, reports, now)

  verdict = @judge(picture, reports, now)
  @picture = picture
  @remember(verdict, now)
  verdict
}

// Keeps the witness's answer for the next `observe`. An answer to any request but the one in the
// latest verdict is out of date, and is ignored.
pub fn Resolver.hear_witness(edit self, answer: Answer) {
  spec is_awaited = old @verdict?.action is some(:ask_witness(asked)) and asked == answer.request

  claim identical(self, if is_awaited { Resolver { ..old self, answer } } else { old self })

  if @verdict?.action is some(:ask_witness(request)) and request == answer.request {
    @answer = answer
  }
}

internal fn Resolver.hearing(self) -> Hearing {
  Hearing { me: @me, picture: @picture, links: @links }
}

// Whether nobody could win if flapping members went unheard. A node whose last report names nobody
// skips the picks, which are costly, so its next report leaves out any member that begins to flap.
fn Resolver.finds_no_winner(self, picture: Picture, reports: Reports) -> Bool {
  @last_report is some(own)
    and not own.flapping.is_empty()
    and not could_any_win(
      picture.members, picture.cuts, reports, @settings.voters, @settings.tie_breaker,
    )
}

// Restarts the settling period if this picture differs from the last call's.
fn Resolver.follow_picture(edit self, picture: Picture, reports: Reports, now: MonotonicTime) {
  ignored = find_ignored(@runs, @me, picture)
  if @picture?.is_like(picture, ignored) != true {
    @changed_at = now
    @answer = none
    if edit @pending is some(pending) and @picture is some(before) {
      pending.note_change(before, @ignored, picture, reports)
    }
  }

  @ignored = ignored
}

fn Resolver.judge(self, picture: Picture, reports: Reports, now: MonotonicTime) -> Verdict {
  proved require every id, _ in picture.cuts { reports.has(id) }

  // This comes before any good news, since the others count on this node having stopped by now.
  if @deadline is some(deadline) and now >= deadline {
    return Verdict { action: :stop, reason: :deadline_passed }
  }

  if not picture.members.has(@me) { return Verdict { action: :stop, reason: :not_a_member } }

  settled_at = @changed_at + @settings.settle_for
  if @is_all_well(picture, reports, is_settled: now >= settled_at) {
    return Verdict { action: :stay, reason: :all_reachable }
  }

  if now < settled_at {
    return Verdict { action: :wait, reason: :settling(settled_at) }
  }

  var verdict = decide(
    @me, picture.members, picture.cuts, reports, @settings.voters, @settings.tie_breaker, @answer,
  )
  if verdict.action is :stay and verdict.reason is :voted(vote) {
    verdict.takeover =
      time_takeover(@me, vote, picture, @pending, @runs, @changed_at, now, @settings)
  }

  // The links may yet steady. The winners lose nothing by it, since they wait out the deadline.
  flapping = verdict.reason.flapping()
  if verdict.action is :stop and not flapping.is_empty() {
    return Verdict { action: :wait, reason: :left_out(flapping) }
  }

  verdict
}

// Whether the node can stay with no vote. No link may be reported broken, but that isn't enough for
// a node that has just started, or just begun to hear the others again. It may be cut off all the
// same, with its work about to be taken over.
fn Resolver.is_all_well(self, picture: Picture, reports: Reports, is_settled: Bool) -> Bool {
  picture.is_healthy(@me)
    and (@has_stayed or @may_take_up_work(picture, reports, is_settled))
    and trusts_enough(@doubts, picture.members, @settings)
    and not hears_a_stranger(picture.members, reports)
}

// A new node needs every member's report. It lets even good news settle while a member may be about
// to take work from its earlier run.
fn Resolver.may_take_up_work(self, picture: Picture, reports: Reports, is_settled: Bool) -> Bool {
  picture.is_complete() and (is_settled or not is_overlooked(@me, picture.members, reports))
}

// Keeps what later calls need of this verdict: the takeover of a stay, or the deadline of a wait.
fn Resolver.remember(edit self, verdict: Verdict, now: MonotonicTime) {
  @verdict = verdict
  if verdict.action is :stay {
    @has_stayed = true
    @pending = Pending.of(verdict, @pending.take(), @changed_at, now, @settings)
  }

  @deadline = match verdict.action {
    :stay | :stop => none
    :wait | :ask_witness(_) => @deadline else (now + @settings.decide_within)
  }
}
