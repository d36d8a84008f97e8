// What a node should do, and why.
import ./cluster { Id }
import ./quorum { Tally, Voters }
import ./reachability { Sides }
import ./witness { Request }

// There's a takeover when this node stays and others don't.
pub data Verdict { action: Action, reason: Reason, takeover: Takeover? = none }

// The members whose work is free to take from the time `at`. A change before then can postpone or
// cancel it, so don't set a timer. Act when the latest verdict says that it `is_due`.
pub data Takeover { from: Set<Id>, at: MonotonicTime, is_due: Bool }

// With `wait` and `ask_witness`, nothing is decided yet.
pub type Action = stay | stop | wait | ask_witness(Request)

pub type Reason =
  | all_reachable
  | settling(until: MonotonicTime)
  | missing_reports(Set<Id>)
  | lists_differ(Set<Id>)
  | singled_out(Sides)
  | voted(Vote)
  | left_out(flapping: Set<Id>)
  | deadline_passed
  | not_a_member

pub data Vote { sides: Sides, voters: Voters, tally: Tally, outcome: Outcome }

pub type Outcome =
  | majority
  | minority
  | has_lowest_name
  | lacks_lowest_name
  | awaiting_witness
  | witness_granted
  | witness_refused

// The members that flap for those in touch with this node, if the reason says.
pub fn Reason.flapping(self) -> Set<Id> {
  match self {
    :singled_out(sides) => sides.flapping
    :voted(vote) => vote.sides.flapping
    :left_out(ids) => ids
    else => Set()
  }
}

// One line for a log. It has no times in it, since a monotonic one means nothing to a reader.
pub Verdict is Shown {
  fn text(self) -> Text {
    action = match @action {
      :stay => "stay"
      :stop => "stop"
      :wait => "wait"
      :ask_witness(_) => "ask the witness"
    }

    if @takeover is some(takeover) and takeover.is_due {
      return "{action}, and take over from {listed(takeover.from)}: {@reason}"
    }

    "{action}: {@reason}"
  }
}

pub Reason is Shown {
  fn text(self) -> Text {
    match self {
      :all_reachable => "no link is reported broken"
      :settling(_) => "the picture hasn't settled"
      :missing_reports(ids) => "there's no report from {listed(ids)}"
      :lists_differ(ids) => "this node's member list differs from that of {listed(ids)}"
      :singled_out(sides) =>
        "this node has a broken link with the group that was kept ({describe(sides)})"
      :voted(vote) => explain(vote)
      :left_out(ids) => "this node is left out while links flap (flapping: {listed(ids)})"
      :deadline_passed => "the deadline passed with no decision"
      :not_a_member => "this node isn't in the member list"
    }
  }
}

fn explain(vote: Vote) -> Text {
  ours = vote.tally.ours.size.with_noun(if vote.voters == :zones { "zone" } else { "member" })
  "{ours} to {vote.tally.theirs.size.with_commas()} is {result_of(vote.outcome)} ({describe(vote.sides)})"
}

table result_of(outcome: Outcome) -> Str {
  :majority          => "a majority"
  :minority          => "no majority"
  :has_lowest_name   => "a tie, won by the lowest name"
  :lacks_lowest_name => "a tie, lost to the lowest name"
  :awaiting_witness  => "a tie"
  :witness_granted   => "a tie, which the witness granted"
  :witness_refused   => "a tie, which the witness refused"
}

fn describe(sides: Sides) -> Text {
  var text = "together: {listed(sides.ours)}"
  if not sides.singled_out.is_empty() { text += "; singled out: {listed(sides.singled_out)}" }
  if not sides.lost.is_empty() { text += "; lost: {listed(sides.lost)}" }
  if not sides.flapping.is_empty() { text += "; flapping: {listed(sides.flapping)}" }
  text
}

fn listed(ids: Set<Id>) -> Text { ids.keys().sorted().join(", ") }
