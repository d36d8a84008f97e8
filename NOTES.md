# Notes

## Open questions
None.

## Rules that must always hold
Rules 3 and 6 need reports to get around within `settle_for`, and a member that's up and running in one list to be in the others.

1. Two sides of a split never both stay, however links flap and nodes start again, even when they're equal, or disagree about who has finished joining or leaving.
2. A cluster doesn't stop for nothing: when it breaks cleanly in two, and nobody is joining or leaving, one side stays, provided that it settles and hears from any witness it needs in time.
3. Once the reports have spread, two nodes that can't hear each other, even in one direction, never both stay, even while their lists differ over who is joining, leaving or removed.
4. Nothing is decided about a split until the picture has been still for the settling period. A change in whom a node's reports hear restarts that period wherever a later report of that node arrives, even if it was undone in between. The one exception is a member that keeps starting again, while nobody in touch hears it. A report that's made again with nothing changed, or only the members that it names as flapping, restarts nothing.
5. A node that hasn't decided by its deadline stops, and a node that was told to stop is never told anything else.
6. Nobody takes over a node's work while that node may still be doing it, provided that `stop_margin` meets README.md's sum. That's so however links flap and nodes start again, whichever reports are late, and even if only each node's latest report gets around. This outranks keeping a takeover's time.
7. One fault that keeps coming back doesn't spread, whatever its rhythm. That's with the default settings, prompt detectors, a majority left, and nothing else changing.
   - One flapping link, or one node whose links flap together, stops one node at most, even while a dead member is listed. Reports may take up to a second for each hop. Where both directions of a link flap, they have to be in step. A member's dying shortly before the flapping starts counts as something else changing.
   - One node that keeps starting again under its old id stops no other, whether it crashes or is deaf. Reports have to be prompt, and the list must never change.
8. A report never hears a member that its detector doesn't.
9. No takeover is due later than `decide_within + stop_margin` after the latest change. Keeping an earlier time changes nothing in a verdict but its takeover's time, and whether that's due.

## Other rules
These are the ones that neither SPEC.md nor README.md gives.

### Deciding
- Settings are refused if a duration is negative, or `decide_within` isn't longer than `settle_for`.
- The deadline runs from the first undecided call after the node starts or was last told to stay. It holds even if the split has healed by then.
- A node that isn't in its own member list stops at once.
- Reports by nodes that aren't members are ignored, and so is what a node says of itself. So is a flapping name that the node's own list lacks.
- A report from a member that nobody on this side hears is taken to be old. It has no say in the decision, nor in who is said to flap, though rule 4 still applies to it.
- While any link is broken, a node waits for a report from every member that its side still hears. It always needs its own.
- The group to keep is picked greedily: members that are up first, then those with the fewest broken links, then the lowest ids. If that group can't win, a second pick favors the members it left out. If neither can win, they all stop.
- Members with no zone are all in one zone, whose name is empty.
- If both sides of a tie have members that lost an earlier one, the first to ask the witness wins.
- A saved witness that lacks its `grants`, or has rival ones, doesn't load.

### Lists that differ
- The wait with `:lists_differ` only takes the place of staying or asking the witness, and never keeps a node from stopping. It ends as soon as the lists match.
- A node waits for a member on its side that hears a stranger even if no link among its own members is broken.
- A node that would single out others waits for any member on its side with another list, unless the two lists agree on who on that side is up, and the first pick can win by both.

### Doubts and flapping
- When a node hears a member again, it doubts that member for `settle_for`. For one that only went unheard for its flapping, that counts from when the detector last got it back. A node that has just started, or had no report of its own, doubts them all. While it doubts anyone, it's only told that all is well if the rest would win a vote with no witness.
- Not having heard a member yet is no loss, so it doesn't count toward flapping. A member that leaves the list is forgotten, with its flapping and its restarts.
- What the detector says holds until the next report, so a change that comes exactly as `steady_for` runs out finds the flapping over.
- To find whether anyone could win without the flapping links, a call makes the two picks among all members, from every member's latest report, with those links broken too. A member with no report hears everyone. If neither pick could win, even with the witness, the node's reports until the next call hear whomever its detector hears, and still name those that flap.
- A node whose last report names nobody as flapping skips those picks. Its reports until the next call don't hear a member that they name.

### Starting again
Each node judges the others by the reports that it gets, and by its own detector.
- A member is steady at first, and one restart leaves it unsteady. It's steady again once, with no new start, the detector has heard it for twice `steady_for`, or hasn't heard it for `decide_within + stop_margin`.
- It keeps starting again if it restarts while it's unsteady. So it does if another member's report says that of this restart, within `steady_for` of this node's seeing it.
- The node's reports then name it in `flapping` whenever the detector hears it, and don't hear it, unless nobody could win that way. That ends once the detector has heard it for `steady_for` with no new start, or it's steady again.
- A report says which start it knows of for each member whose takeover its node is timing, or that keeps starting again.

### Keeping a takeover's time
- A takeover only keeps its time if one of these has held for its members all along, by each list that the node has had since:
  - The members whose links with one stayed broken would win a vote, or a tie that the witness granted.
  - Each that may have been in touch ranked behind a member whose only bad link was with it, the first pick was sure to win, and nobody was listed or removed.
- Reports can be late, so changes from before the last verdict to stay count too. They go back to when the time was set, or to a verdict to stay whose picture had been still for `stop_margin`.
- A link isn't known to have stayed as it was if it changed, if the node skipped a change in its observer's reports, or if its observer has started again, has been removed, is lost now or had its reports ignored.
- But a skip doesn't hide that a link stayed broken, since a report says since which of its node's changes each member has been unheard. It has one such count for all the nodes outside its list. A report whose JSON lacks `unheard_since` or `unlisted_since` only vouches for itself there.
- A member counts as having started again if the node first saw its present run after the change that the takeover is timed from.
