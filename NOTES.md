# Notes

## Open questions
None.

## Rules that must always hold
1. Two sides of a split never both stay, however nodes start again, even when they're equal, or disagree about who has finished joining or leaving.
2. A cluster doesn't stop for nothing: when it breaks cleanly in two, and nobody is joining or leaving, one side stays, provided that it settles and hears from any witness it needs in time.
3. Once the reports have spread, two nodes that can't hear each other, even in one direction, never both stay, even while their lists differ over who is joining, leaving or removed. Reports have to get around within `settle_for`, and a member that's up and running in one list has to be in the others.
4. Nothing is decided about a split until the picture has been still for the settling period, and a change in whom a node's reports hear restarts that period wherever a later report of that node arrives, even if it was undone in between. The one exception is a member that keeps starting again, while nobody in touch hears it. A report that's made again with nothing changed, or only the members that it names as flapping, restarts nothing.
5. A node that hasn't decided by its deadline stops, and a node that was told to stop is never told anything else.
6. Nobody takes over a node's work while that node may still be doing it, however nodes start again, whichever reports are late, and even if only each node's latest report gets around, provided that `stop_margin` meets README.md's sum. Reports have to get around within `settle_for`, and a member that's up and running in one list has to be in the others.
7. One flapping link, or one node whose links flap together, stops one node at most, whatever the rhythm, and even while a dead member is listed. That's with the default settings, prompt detectors, reports that take up to a second for each hop, a majority left, and nothing else changing. A member's dying shortly before the flapping starts counts as something else changing. Where both directions of a link flap, they have to be in step.
8. A report never hears a member that its detector doesn't. Rules 1 and 6 hold however links flap.
9. No takeover is due later than `decide_within + stop_margin` after the latest change. Keeping an earlier time changes nothing in a verdict but its takeover's time, and whether that's due.
10. One node that keeps starting again under its old id, whether it crashes or is deaf, stops no other, whatever the rhythm. That's with the default settings, prompt detectors and reports, a list that never changes, a majority left, and nothing else changing.

## Other rules
- The deadline runs from the first undecided call after the node starts or was last told to stay. A call at or after it says to stop, even if the split has healed.
- A node doesn't hear a member that its own list lacks. So its removal of a member that it already couldn't hear is no change for the others, and nor is its listing of one that it can't hear yet.
- A takeover keeps its time if the node's last verdict to stay had a takeover of exactly the same members, singled out or lost, and none of them can have been told to stay since. Verdicts to wait or to ask the witness in between don't matter. Any other takeover is timed from the latest change, since rule 6 outranks keeping a time.
- So a loser's stop puts off its takeover once, if it alone reported its bad links, and can if the takeover has other members too. The winners can't tell its stop from its having been saved and then cut off.
- So does listing or removing a member, for one that's singled out for a bad link or two. While the lists differ, the link's other end can be the one that's singled out.
- A takeover also loses its time if the node first saw a member's present run after the change that it's timed from, unless the node's own reports haven't heard that member.
- A member can't have been told to stay if those whose link with it stayed broken would win a vote, or one that the witness granted. Nor can it if each that's taken over, and may have been in touch, ranked behind one whose only bad link was with it, the first pick was sure to win, and nobody was listed or removed. That has to hold by each list that the node has had since. Earlier changes count too, back to when the time was set, or to a verdict to stay whose picture had been still for `stop_margin`.
- For that, a link is unknown if it changed, if the node skipped a change in its observer's reports, or if its observer has started again, has been removed, is lost now or had its reports ignored. But a report says since which of its node's changes each member has been unheard, so a skip doesn't hide that a link stayed broken. One with no `unheard_since` in its JSON only vouches for itself.
- A report has one such count for all the nodes outside its list. So a skip hides nothing of a removed member, unless the reporter has also removed one that it heard since the last report that arrived. One with no `unlisted_since` in its JSON only vouches for itself there.
- A node that isn't in its own member list stops at once.
- Reports by nodes that aren't members are ignored, and so is a node's report of itself.
- A node waits, with `:lists_differ`, in place of staying or asking the witness, while a member on its side hears a node that its own list lacks. That's so even if no link among its members is broken.
- A node that would single out others also waits while a member on its side has another list, unless the two lists agree on who on that side is up, and the first pick can win by both. Deadlines keep running, and the reason names those members.
- Lists that differ never keep a node from stopping. One that its own list singles out, or leaves without the votes, stops once the picture has settled, unless it's waiting for links to stop flapping.
- Lists that come to match end the wait at once. A change to another node's list only restarts the settling period if it changes whom that node hears.
- A report from a member that nobody on this side hears is taken to be old. It has no say in the decision, nor in who is said to flap, though a change in whom it hears restarts the settling period, unless it keeps starting again.
- While any link is broken, a node waits for a report from every member that its side still hears. It always needs its own.
- A node that has just started waits for those reports even if no link is reported broken.
- The first report that a node makes after it starts again counts as a change, unless it keeps starting again and nobody in touch hears it. README.md says when that is.
- A node that has never been told to stay lets even good news settle, while a member's report is timing a takeover of it and doesn't know of its present run.
- When a node hears a member again, it doubts that member for `settle_for`, and a node that has just started, or had no report of its own, doubts them all. A member that only went unheard for its flapping is doubted until `settle_for` after the detector last got it back. While it doubts anyone, it's only told that all is well if the rest would win a vote with no witness.
- A node that kept a majority stays as soon as the reports show that a split has healed. Only one that may have been outvoted has to let it settle.
- A member flaps for a node that loses it, gets it back, and loses it again less than `steady_for` after getting it back. Not having heard it yet is no loss, and a member that leaves the list is forgotten.
- The flapping ends once the detector has said the same of the member for `steady_for`. What the detector says holds until the next report, so a change that comes exactly then finds the flapping over.
- A report names its node's flapping members, and doesn't hear them. It names one that keeps starting again whenever the detector hears that member. One with no `flapping` in its JSON names nobody.
- At each call, a node whose last report names any member as flapping makes the two picks among all members, from every member's latest report, with the flapping links broken too. A member with no report hears everyone. If neither pick could win, even with the witness, its reports until the next call hear whomever its detector hears, and still name those that flap. A node whose last report names nobody skips the picks, so its reports until the next call don't hear a member that they name.
- A node that's singled out, outvoted or refused by the witness waits, with `:left_out`, while a member in touch with it, itself included, names a flapping member. Its deadline keeps running.
- That reason, and each that gives the sides, has the members that those in touch name. Names that the node's own list lacks are ignored, and so is a node's naming of itself.
- The group to keep is picked greedily: members that are up first, then those with the fewest broken links, then the lowest ids. If that group can't win, a second pick favors the members it left out. If neither can win, they all stop, even if some third group could have.
- In a cluster that removes members, a node comes back under a new id.
- A lost member that's joining counts against a side, even one that has everyone who is up.
- The witness only breaks ties, and pardons nobody.
- If both sides of a tie have members that lost an earlier one, the first to ask the witness wins.
- A saved witness that lacks its `grants`, or has rival ones, doesn't load.
- Members with no zone are all in one zone, whose name is empty.
- Settings are refused if a duration is negative, or `decide_within` isn't longer than `settle_for`.
