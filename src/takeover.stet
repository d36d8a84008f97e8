// Works out when a takeover is due, and whether it can keep the time that it had.
//
// That time counts on the deadlines that its members had then. One that has started again, or been
// told to stay since, has a new deadline, and this node may have been waiting all the while. So the
// time is only kept if no mix of the reports that were made in between could have let one of them
// stay. Reports can be late for them too, so that mix may have some that this node saw replaced
// before it last stayed.
import ./cluster { Id, Members }
import ./decision { can_win, wins_outright }
import ./picture { Picture }
import ./reachability { rank_key }
import ./report { Report, Reports }
import ./runs { Runs }
import ./settings { Settings }
import ./verdict { Takeover, Verdict, Vote }

// How long after a change any member that it left out is sure to have stopped. Those members may
// not settle when this side does, so only their deadline is sure to stop them.
pub fn takeover_delay(settings: Settings) -> Duration {
  settings.decide_within + settings.stop_margin
}

// The takeover for a node that stays by `vote`. It's timed from the latest change, which may be the
// one that cut its members off, unless they're known to have been out ever since the pending one.
pub fn time_takeover(
  me: Id,
  vote: Vote,
  picture: Picture,
  pending: Pending?,
  runs: Runs,
  changed_at: MonotonicTime,
  now: MonotonicTime,
  settings: Settings,
) -> Takeover {
  from = vote.sides.lost.union(vote.sides.singled_out)
  var at = changed_at + takeover_delay(settings)
  if pending is some(last)
      and last.from == from
      and from.all(
        id => last.allows_for_run(id, runs, settings) or last.never_heard(me, id, picture)
      )
      and last.kept_out(vote, picture, settings) {
    at = min(at, last.at)
  }

  Takeover { from, at, is_due: now >= at }
}

// The takeover in a node's last verdict to stay, and what has changed since, or shortly before.
pub type Pending {
  pub readonly from: Set<Id>,
  pub readonly at: MonotonicTime,
  // Whether the witness granted that verdict, or an earlier one whose changes are remembered.
  was_granted: Bool,
  has_changed_since_verdict: Bool = false,
  changes: Changes = Changes {},
}

// What the changes that are remembered add up to.
type Changes {
  // The member lists that the node had before and after each, oldest first.
  lists: List<Members> = [],
  // For each member, those that it may have begun or ceased to hear.
  unsure: Map<Id, Set<Id>> = Map(),
}

fn Changes.is_unsure(self, observer: Id, id: Id) -> Bool { @unsure.get(observer)?.has(id) == true }

// What to remember of a verdict to stay. `before` is what was remembered of the last one.
pub fn Pending.of(
  verdict: Verdict,
  take before: Pending?,
  changed_at: MonotonicTime,
  now: MonotonicTime,
  settings: Settings,
) -> Pending? {
  claim result?.at == verdict.takeover?.at and identical(result?.from, verdict.takeover?.from)

  takeover = try verdict.takeover
  was_granted = verdict.reason is :voted(vote) and vote.outcome == :witness_granted
  var pending = Pending { from: takeover.from, at: takeover.at, was_granted }

  // A report may be late on its way here, and another late on its way to a member that's taken
  // over. The margin covers both, so changes that far apart are never seen in the other order.
  is_recent = now < changed_at + settings.stop_margin
  if is_recent
      and edit before is some(last)
      and last.from == pending.from
      and last.at == pending.at {
    pending.was_granted = was_granted or last.was_granted
    swap(edit pending.changes, edit last.changes)
  }

  pending
}

// The reports of those that were `ignored` may have changed since the last change that was noted.
pub fn Pending.note_change(
  edit self,
  before: Picture,
  ignored: Set<Id>,
  after: Picture,
  reports: Reports,
) {
  claim identical(@from, old @from) and @at == old @at

  @has_changed_since_verdict = true
  @changes.add(before, ignored, after, reports)
}

fn Changes.add(edit self, before: Picture, ignored: Set<Id>, after: Picture, reports: Reports) {
  @lists.push_unique(before.members)
  @lists.push_unique(after.members)
  for observer, report in reports {
    unheard = after.cuts.get(observer) else continue
    last = if ignored.has(observer) { none } else { @count_before(observer, before, report) }
    changed = if before.cuts.get(observer) is some(earlier) and is_next(report, last) {
      unheard.difference(earlier).union(earlier.difference(unheard))
    } else {
      Set.of(after.members.keys())
        .filter(id => not (last is some(count) and report.has_not_heard_since(id, count)))
    }

    if not changed.is_empty() { @unsure.get_or_insert(observer, Set()).add_all(changed) }
  }
}

// How many of the changes in the report's run were made by the time of the picture before. It's
// none if the observer may have had another run meanwhile, with reports that never came.
fn Changes.count_before(self, observer: Id, before: Picture, report: Report) -> Int? {
  if before.stamps.get(observer) is some(last) {
    return if last.started == report.stamp.started { last.changes } else { none }
  }

  // A member that was listed meanwhile had no vote before, so only its present run matters.
  if @lists.first()?.has(observer) == false { 0 } else { none }
}

// Whether no change was skipped between the report with that count and this one. The counts come
// from another node's JSON and can be any Int, so their difference may not fit in one.
fn is_next(report: Report, last: Int?) -> Bool {
  last is some(count) and 0 <= i128(report.stamp.changes) - i128(count) <= 1
}

// Whether the member's run is one whose deadline the takeover's time allows for. A later run may be
// told that all is well just before that time, unless this node's own reports keep it from that.
fn Pending.allows_for_run(self, id: Id, runs: Runs, settings: Settings) -> Bool {
  runs.get(id).map(run => run.seen_at + takeover_delay(settings) <= @at) else true
}

// Whether none of this node's reports has heard the member, in all the time that's noted.
fn Pending.never_heard(self, me: Id, id: Id, picture: Picture) -> Bool {
  picture.cuts.get(me)?.has(id) == true and not @changes.is_unsure(me, id)
}

// The node is staying by `vote`, with a takeover of the same members. Returns true only if none of
// them can have been told to stay since it last was.
fn Pending.kept_out(self, vote: Vote, picture: Picture, settings: Settings) -> Bool {
  if not @has_changed_since_verdict { return true }
  is_granted = @was_granted or vote.outcome == :witness_granted
  interval = Interval { pending: self, picture, vote, settings, is_granted }
  interval.kept_out()
}

// All that's known of the time between two verdicts to stay, and shortly before.
type Interval {
  pending: read Pending,
  picture: read Picture,
  vote: read Vote,
  settings: Settings,
  // Whether the witness has ruled against the members that are taken over.
  is_granted: Bool,
}

fn Interval.kept_out(self) -> Bool {
  in_touch = @vote.sides.ours.union(@vote.sides.singled_out)
  var unheard = @vote.sides.lost
  for observer, ids in @pending.changes.unsure {
    if in_touch.has(observer) { unheard = unheard.difference(ids) }
  }

  // Members that were glimpsed together are parted from the same group, which is counted once.
  maybe_heard = @pending.from.difference(unheard)
  var parted = List<Set<Id>>()
  for id in maybe_heard { parted.push_unique(@parted_from(id)) }

  // Nobody in touch has heard the rest all along, so one count does for them all.
  @pending.changes.lists.all(list => {
    (unheard.is_empty() or @prevails(in_touch, list))
      and (parted.all(group => @prevails(group, list)) or @were_never_picked(maybe_heard, list))
  })
}

// Whether every pick by that list left out these members, which may have been in touch.
fn Interval.were_never_picked(self, maybe_heard: Set<Id>, list: Members) -> Bool {
  // A member that's lost now may have been in touch with any of the others.
  candidates = if maybe_heard.has_any(@vote.sides.lost) { @pending.from } else { maybe_heard }
  among = @vote.sides.ours.union(candidates)
  list.size == @picture.members.size
    and list.all((id, _) => @picture.members.has(id))
    and candidates.all(id => @is_outranked(id, among, list))
    and @first_pick_prevails(list)
}

// Whether the observer heard that member all along, or never did. It's none if that's not known, as
// of a lost observer, whose later reports haven't come.
fn Interval.heard(self, observer: Id, id: Id) -> Bool? {
  if @vote.sides.lost.has(observer) or @pending.changes.is_unsure(observer, id) { return none }

  @picture.cuts.get(observer).map(unheard => not unheard.has(id))
}

fn Interval.stayed_broken(self, one: Id, other: Id) -> Bool {
  @heard(one, other) == false or @heard(other, one) == false
}

fn Interval.stayed_sound(self, one: Id, other: Id) -> Bool {
  @heard(one, other) == true and @heard(other, one) == true
}

// The members that were never in a group with this one.
fn Interval.parted_from(self, id: Id) -> Set<Id> {
  Set.of(@picture.members.keys()).filter(other => @stayed_broken(id, other))
}

// Whether no group outside this one could win by that list.
fn Interval.prevails(self, group: Set<Id>, list: Members) -> Bool {
  wins_outright(group, list, @settings.voters, @settings.tie_breaker)
    or (@is_granted
      and list.all((id, _) => group.has(id) or @pending.from.has(id))
      and can_win(group, list, @settings.voters, @settings.tie_breaker))
}

// Whether every first pick among these members left this one out. One of ours is sure to be picked
// if its only bad link was with this member, and it ranks ahead even if the rest were all sound.
fn Interval.is_outranked(self, id: Id, among: Set<Id>, list: Members) -> Bool {
  keepers = @vote.sides.ours.filter(keeper => {
    @stayed_broken(keeper, id)
      and among.all(other => other == id or other == keeper or @stayed_sound(keeper, other))
  })

  // A first pick favors nobody. This member has a broken link with each keeper at least.
  best_case = rank_key(id, list, is_favored: false, broken_links: keepers.size)
  keepers.any(keeper => rank_key(keeper, list, is_favored: false, broken_links: 1) < best_case)
}

// Whether every first pick won, so that no second pick favored those it left out. It had all of
// ours whose links with each other stayed sound, and at least one of the rest.
fn Interval.first_pick_prevails(self, list: Members) -> Bool {
  ours = @vote.sides.ours
  var shaken = Set<Id>()
  for observer, ids in @pending.changes.unsure {
    if ours.has(observer) and ids.has_any(ours) {
      shaken.add(observer)
      shaken.add_all(ids.intersection(ours))
    }
  }

  unshaken = ours.difference(shaken)
  @prevails(unshaken, list)
    or (not shaken.is_empty() and shaken.all(id => @prevails(Set.of([id]).union(unshaken), list)))
}
