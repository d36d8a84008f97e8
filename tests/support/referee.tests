// Checks the verdicts in a simulated cluster for the two harms that must never happen: work that's
// taken from a node that may still be doing it, and two sides that both stay. They're rules 6 and 1
// in NOTES.md.
import splitbrain { Resolver, Takeover }

pub type Referee {
  // For each node that has been told to stay, the earliest that its next deadline could be.
  earliest_deadlines: Map<Text, MonotonicTime> = Map(),
  // For each node whose latest verdict is to stay by a vote, the members of its side.
  sides: Map<Text, Set<Text>> = Map(),
  // The takeovers that were due in this round of calls.
  due: List<Takeover> = [],
}

pub fn Referee.new() -> Referee { Referee {} }

// Notes the verdict that the node has just been given.
pub fn Referee.note_call(edit self, node: Resolver, now: MonotonicTime) {
  verdict = node.verdict else panic("the node has been called")
  @sides.swap_remove(node.me)
  if verdict.action != :stay { return }

  @earliest_deadlines[node.me] = now + node.settings.decide_within
  if verdict.reason is :voted(vote) { @sides[node.me] = vote.sides.ours }
  if verdict.takeover is some(takeover) and takeover.is_due { @due.push(takeover) }
}

// `working` has the nodes that had work at any point in this round, even if it told them to stop.
pub fn Referee.end_round(edit self, working: Set<Text>) {
  for takeover in @due {
    expect takeover.from.intersection(working) == Set()

    // A member that happens to have crashed doesn't excuse a takeover that's too early.
    for id in takeover.from {
      if @earliest_deadlines.get(id) is some(deadline) { expect deadline < takeover.at }
    }
  }

  @due.clear()
  @sides.retain((id, _) => working.has(id))
  expect @sides.all((_, side) => @sides.all((_, other) => side.has_any(other)))
}
