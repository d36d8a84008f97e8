# Notes

## Open questions
- **May a node come back under its old id in a cluster that removes members?** Here it may not, and the resolver can't tell if it does. A new resolver doesn't know that its id was told to stop, so nodes that come back with an old list could outvote those that removed them, against rules 1 and 6. With a list that never changes, the old id is safe.
- **Should lost members that are joining be able to stop a side that has everyone who is up?** Here they can: three that are up stop if they lose four joiners, and one that's up stops if it loses a joiner with a lower id. The other side may have marked them as up. They could be left out of the count only if marking a member as up took a majority of those that already are.
- **Is the witness a tie-breaker, or does it judge every split?** Here it only breaks ties, so that its own outage can't stop a side that has a majority.
- **May a node that lost to the witness come back under the same id?** Here its side loses any tie to a side with no past losers, and a tie that comes again always goes the same way. A pardon or an expiry that came during a later split could let both sides stay.

## Rules that must always hold
1. Two sides of a split never both stay, even when they're equal, or disagree about who has finished joining or leaving.
2. A cluster doesn't stop for nothing: when it breaks cleanly in two, and nobody is joining or leaving, one side stays, provided that it settles and hears from any witness it needs in time.
3. Once the reports have spread, two nodes that can't hear each other, even in one direction, never both stay, even while their lists differ over who is joining, leaving or removed.
4. Nothing is decided about a split until the picture has been still for the settling period, and a change in whom a node hears restarts that period wherever a later report of that node arrives, even if it was undone in between. A report that's made again with nothing changed restarts nothing.
5. A node that hasn't decided by its deadline stops, and a node that was told to stop is never told anything else.
6. Nobody takes over a node's work while that node may still be doing it, even if only each node's latest report gets around, provided that `stop_margin` is long enough.

## Other rules
- The deadline runs from the first undecided call after the node starts or was last told to stay. A call at or after it says to stop, even if the split has healed.
- A node doesn't hear a member that its own list lacks. So its removal of a member that it already couldn't hear is no change for the others, and nor is its listing of one that it can't hear yet.
- A node that isn't in its own member list stops at once.
- Reports by nodes that aren't members are ignored, and so is a node's report of itself.
- A node waits, with `:lists_differ`, in place of staying or asking the witness, while a member on its side hears a node that its own list lacks. That's so even if no link among its members is broken.
- A node that would single out others also waits while a member on its side has another list, unless the two lists agree on who on that side is up, and the first pick can win by both.
- Lists that differ never keep a node from stopping. One that its own list singles out, or leaves without the votes, stops once the picture has settled.
- Lists that come to match end the wait at once. A change to another node's list only restarts the settling period if it changes whom that node hears.
- A report from a member that nobody on this side hears is taken to be old. It has no say in the decision, though a change to it restarts the settling period.
- While any link is broken, a node waits for a report from every member that its side still hears. It always needs its own.
- The first report that a node makes after it starts again counts as a change.
- A node that has just started waits for those reports even if no link is reported broken.
- When a node hears a member again, it doubts that member for `settle_for`, and a node that has just started, or had no report of its own, doubts them all. While it doubts anyone, it's only told that all is well if the rest would win a vote with no witness.
- A node that kept a majority stays as soon as a split heals. Only one that may have been outvoted has to let it settle.
- The group to keep is picked greedily: members that are up first, then those with the fewest broken links, then the lowest ids. If that group can't win, a second pick favors the members it left out. If neither can win, they all stop, even if some third group could have.
- If both sides of a tie have members that lost an earlier one, the first to ask the witness wins.
- A saved witness that lacks its `grants`, or has rival ones, doesn't load.
- Members with no zone are all in one zone, whose name is empty.
- Settings are refused if a duration is negative, or `decide_within` isn't longer than `settle_for`.
