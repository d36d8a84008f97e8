// What a node should do, and why.
import ./cluster { Id }
import ./quorum { Tally, Voters }
import ./reachability { Sides }
import ./witness { Request }

pub data Verdict { action: Action, reason: Reason }

// With `wait` and `ask_witness`, nothing is decided yet.
pub type Action = stay | stop | wait | ask_witness(Request)

pub type Reason =
  | all_reachable
  | settling(until: MonotonicTime)
  | missing_reports(Set<Id>)
  | singled_out(Sides)
  | voted(Vote)
  | deadline_passed
  | not_a_member

pub data Vote { sides: Sides, voters: Voters, tally: Tally, outcome: Outcome }

pub type Outcome =
  | majority
  | minority
  | has_lowest_name
  | lacks_lowest_name
  | awaiting_witness
  | witness_granted
  | witness_refused
