// Works out whether a takeover can keep the time that it had.
//
// That time counts on the deadlines that its members had then. One that has been told to stay since
// has a new deadline, and this node may have been waiting all the while. So the time is only kept
// if no mix of the reports that were made in between could have let one of them stay.
import ./cluster { Id, Members }
import ./decision { TieBreaker, can_win, wins_outright }
import ./picture { Picture }
import ./quorum { Voters }
import ./report { Report, Reports }
import ./verdict { Verdict, Vote }

// The takeover in a node's last verdict to stay, and what has changed since.
pub type Pending {
  pub readonly from: Set<Id>,
  pub readonly at: MonotonicTime,
  was_granted: Bool,
  // The member lists that the node has had since. There are none until the picture changes.
  lists: List<Members> = [],
  // For each member, those that it may have begun or ceased to hear.
  unsure: Map<Id, Set<Id>> = Map(),
}

pub fn Pending.of(verdict: Verdict) -> Pending? {
  takeover = try verdict.takeover
  was_granted = verdict.reason is :voted(vote) and vote.outcome == :witness_granted
  Pending { from: takeover.from, at: takeover.at, was_granted }
}

pub fn Pending.note_change(edit self, before: Picture, after: Picture, reports: Reports) {
  if @lists.is_empty() { @lists.push(before.members) }
  @lists.push_unique(after.members)
  for observer, report in reports {
    unheard = after.cuts.get(observer) else continue
    changed = if before.cuts.get(observer) is some(earlier) and is_next(report, observer, before) {
      unheard.difference(earlier).union(earlier.difference(unheard))
    } else if @is_newcomer(observer, before) and report.stamp.changes == 0 {
      Set<Id>()
    } else {
      Set.of(after.members.keys())
    }

    if not changed.is_empty() { @unsure.get_or_insert(observer, Set()).add_all(changed) }
  }
}

// Whether no change was skipped between the observer's report in the picture and this one.
fn is_next(report: Report, observer: Id, before: Picture) -> Bool {
  before.stamps.get(observer) is some(last)
    and last.started == report.stamp.started
    and 0 <= i128(report.stamp.changes) - i128(last.changes) <= 1
}

// A member that was listed meanwhile had no vote before, so only its present run matters.
fn Pending.is_newcomer(self, id: Id, before: Picture) -> Bool {
  not before.cuts.has(id) and @lists.first()?.has(id) == false
}

// The node is staying by `vote`, with a takeover of the same members. Returns true only if none of
// them can have been told to stay since it last was.
pub fn Pending.kept_out(
  self,
  vote: Vote,
  picture: Picture,
  voters: Voters,
  tie_breaker: TieBreaker,
) -> Bool {
  is_granted = @was_granted or vote.outcome == :witness_granted
  interval = Interval { pending: self, picture, vote, voters, tie_breaker, is_granted }
  @lists.all(list => @from.all(id => interval.prevails(interval.parted_from(id), list)))
}

// All that's known of the time between two verdicts to stay.
type Interval {
  pending: read Pending,
  picture: read Picture,
  vote: read Vote,
  voters: Voters,
  tie_breaker: TieBreaker,
  // Whether the witness has ruled against the members that are taken over.
  is_granted: Bool,
}

// Whether the observer heard that member all along, or never did. It's none if that's not known, as
// of a lost observer, whose later reports haven't come.
fn Interval.heard(self, observer: Id, id: Id) -> Bool? {
  if @vote.sides.lost.has(observer) or @pending.unsure.get(observer)?.has(id) == true {
    return none
  }

  @picture.cuts.get(observer).map(unheard => not unheard.has(id))
}

fn Interval.stayed_broken(self, one: Id, other: Id) -> Bool {
  @heard(one, other) == false or @heard(other, one) == false
}

// The members that were never in a group with this one.
fn Interval.parted_from(self, id: Id) -> Set<Id> {
  Set.of(@picture.members.keys()).filter(other => @stayed_broken(id, other))
}

// Whether no group outside this one could win by that list.
fn Interval.prevails(self, group: Set<Id>, list: Members) -> Bool {
  wins_outright(group, list, @voters, @tie_breaker)
    or (@is_granted
      and list.all((id, _) => group.has(id) or @pending.from.has(id))
      and can_win(group, list, @voters, @tie_breaker))
}
