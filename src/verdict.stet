// What a node should do, and why.
import ./cluster { Id }
import ./quorum { Tally, Voters }
import ./reachability { Sides }
import ./witness { Request }

// There's a takeover when this node stays and others don't.
pub data Verdict { action: Action, reason: Reason, takeover: Takeover? = none }

// The members whose work is free to take from the time `at`. Any change before then postpones or
// cancels it, so don't set a timer. Act when the latest verdict says that it `is_due`.
pub data Takeover { from: Set<Id>, at: MonotonicTime, is_due: Bool }

// With `wait` and `ask_witness`, nothing is decided yet.
pub type Action = stay | stop | wait | ask_witness(Request)

pub type Reason =
  | all_reachable
  | settling(until: MonotonicTime)
  | missing_reports(Set<Id>)
  | singled_out(Sides)
  | voted(Vote)
  | deadline_passed
  | not_a_member

pub data Vote { sides: Sides, voters: Voters, tally: Tally, outcome: Outcome }

pub type Outcome =
  | majority
  | minority
  | has_lowest_name
  | lacks_lowest_name
  | awaiting_witness
  | witness_granted
  | witness_refused
