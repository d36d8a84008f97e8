// What a cluster chooses about how it decides.
import ./decision { TieBreaker }
import ./quorum { Voters }

// Every node of a cluster needs the same settings.
pub data Settings {
  voters: Voters = :members,
  tie_breaker: TieBreaker = :lowest_name,
  // How long the picture has to be still before a node decides.
  settle_for: Duration = 10s,
  // How long a node may be undecided before it stops.
  decide_within: Duration = 45s,
  // At least twice the time that a report may take to get around, plus twice the gap between calls,
  // plus how much later one detector may notice a fault than another, the time to stop, and drift.
  stop_margin: Duration = 15s,
  // A member flaps if it's lost again within this long of coming back, and until the detector has
  // said the same of it for this long. So does one that keeps starting again, until it has kept
  // running for this long. With zero, nobody flaps.
  steady_for: Duration = 15s,
}
