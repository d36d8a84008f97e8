# splitbrain
When a network fault breaks a cluster in two, each half may believe that the other has died, and both may start doing the same work. This package prevents that. It tells each node whether to stay up or stop, why, and when it's safe to take over the work of the members that stopped.

Each node decides for itself, from its member list, the time, and everyone's *reports* of whom they can't hear. Together, the list and the reports are the node's *picture*. Once the picture has been still for a while, the side with a majority stays, and the rest stop. A node that can't decide by its deadline stops too.

The package does no input or output. Detecting failures, sending the reports and stopping the node are up to you.

## An example
Add the package to your project with `stet add DIR local/splitbrain`, where DIR is this folder. In this program, a and b can't hear c.

```stet
import local/splitbrain { Member, Members, Reports, Resolver }

fn main() {
  var members = Members(), reports = Reports()
  for id in ["a", "b", "c"] { members[id] = Member {} }

  // Each node has a resolver of its own. Here b's report would come over the network, as JSON.
  var a = Resolver.new("a"), b = Resolver.new("b")
  start = Clock.monotonic()
  for elapsed in [0s, 10s, 60s] {
    now = start + elapsed
    unheard: Set<Text> = Set.of(["c"])
    reports["a"] = a.report(members, unheard, now)
    reports["b"] = b.report(members, unheard, now)
    Console.print("{a.observe(members, reports, now)}")
  }
}
```
It prints what a is told at once, after 10 s and after 60 s.
```
wait: the picture hasn't settled
stay: 2 members to 1 is a majority (together: a, b; lost: c)
stay, and take over from c: 2 members to 1 is a majority (together: a, b; lost: c)
```
For a longer example with zones and a witness, run `stet run demo/main.stet` in this folder. Its nodes don't pass on each other's reports, as yours have to.

## What each node does
A node keeps one `Resolver` for as long as it runs, and takes these steps about once a second.
1. Call `resolver.report(members, unheard, now)`, where `unheard` has the members that the node's failure detector can't hear. Put the result among the node's own `reports`.
2. Send that report to the other nodes, and pass on the reports that came from them. Use `json.encode` and `json.decode<Report>`. A report carries its node's list, at about 50 bytes for each member.
3. Call `resolver.observe(members, reports, now)`, and act on the verdict.

| `verdict.action` | What to do |
|-|-|
| `:stay` | Carry on. If `verdict.takeover` is there and `is_due`, take over the work of its members, and then remove them from the list. |
| `:wait` | Nothing is decided, so start no new work that needs one owner. Put off your own changes to the list, since each restarts the settling period, but go on taking in other nodes' changes. |
| `:ask_witness(request)` | Wait, and send the request to the witness. Pass its answer to `hear_witness`. Asking twice is harmless. |
| `:stop` | Stop the node. This is final. |

A verdict prints as one line, and `verdict.reason` has the same reasoning as data. It gives the votes, and says who is *together* (they all hear each other), *singled out* (still heard, but with a broken link to that group) or *lost* (heard by nobody here). Or it says why the node is waiting. The members that aren't lost are *in touch*.

## What you have to do to be safe
The resolver can't check any of these. If you break one, work can get two owners, or the whole cluster can stop.

**In every cluster**
- Give every node the same settings, with a `stop_margin` that meets the sum under Settings.
- Have each node watch every other, and report a member as unheard until it has heard from it.
- Get reports around within `settle_for`, and soon enough for that sum, so send them with the heartbeats. That includes reports to and from members that flap. Only each node's latest report has to get around, but don't let an older one replace it.
- Start no work before a node's first `:stay`.
- Only take over work when the latest verdict says that it `is_due`. Don't set a timer by the takeover's `at`, since a change can postpone or cancel it.
- A frozen process can't stop itself, and may be told to stay when it wakes. If a node may pause for longer than `stop_margin`, have your storage reject a former owner's writes too.
- Upgrade every node. Reports by earlier versions still load, but they rule out less.

**If the member list changes**
- Pass on changes to the list along with the reports. A member that's up and running in one list has to be in the others.
- List a new member as `:joining`, and add only a few at a time. Mark it `:up` only once every node lists it, and give it no work before then.
- Remove a member only once every node has it as `:leaving`, or its takeover is due.
- If you ever remove members, a node has to come back under a new id, as `:joining`. Otherwise nodes that come back with an old list could outvote the cluster that removed them. With a list that never changes, the old id is safe.
- List a machine's new id only once its old one has been removed. Otherwise each crash adds a dead id and restarts the takeover's time, until the dead outvote the living.
- Never change a member's zone, since two sides that disagree about it can both stay. Have it leave, and join under a new id.

**If you use a witness**
- Run one `Witness`, at a third site. Call `witness.answer(request)`, save the witness, and only then reply. `Witness`, `Request` and `Answer` can all be written as JSON.
- Give a node a new id each time it starts, and restart one that's in `witness.barred` but still running. The witness never pardons the losers of a tie.

## Settings
Pass them when you make a resolver, as in `Resolver.new("a", Settings { voters: :zones })`.

| Setting | Default | Meaning |
|-|-|-|
| `voters` | `:members` | A side needs a majority of these. With `:zones`, each zone has one vote, which goes to the side with most of its members, or with half and their lowest id. |
| `tie_breaker` | `:lowest_name` | A side with exactly half wins if it has the lowest member id or zone name. With `:witness`, it wins if it asks first. |
| `settle_for` | 10s | The picture must be still for this long before a node decides. |
| `decide_within` | 45s | A node that's undecided for this long stops. Leave room for a few settling periods. |
| `stop_margin` | 15s | A takeover waits this much longer than `decide_within`, to be sure that its members have stopped. |
| `steady_for` | 15s | A link must be steady for this long not to count as flapping. With zero, nobody flaps, and every start is a change. |

**Work can be taken from a running node unless `stop_margin` is at least the sum of these:**
- **twice** the longest that a report may take to get around, since a node can be late to learn of its fault, and the others as late again to learn that it was saved
- twice the gap between calls
- how much later one detector may notice a fault than another
- the time that a node takes to stop, and clock drift

With the defaults, prompt detectors and a call each second, **reports may be 6 s late**, which leaves 1 s for stopping and drift. Reports that are 9 s late need a `stop_margin` of 20 s, plus that time. However long the margin is, they still have to get around within `settle_for`.

Make `settle_for` longer than the spread of times at which nodes notice one fault, plus the time that a report takes to get around. If it's shorter, a node that hears heartbeats but no reports can stay while its work is taken over.

Make `steady_for` longer than `settle_for`, plus the time to notice that a node has stopped, plus the time that a report takes to get around. If it's shorter, some rhythms never let the picture settle. But keep it well under `decide_within`. A node that stutters twice only survives if it has been steady for this long by its deadline, and for `settle_for` more if a member is lost.

## When healthy nodes stop or wait
The package would rather stop a node than let work have two owners. These are the known ways for that to cost you healthy nodes.

**Members**
- A dead member that's still listed counts against both sides. An even split of the rest then stops them all, even with a witness.
- A member that's joining or leaving counts against a side that has lost it, and never for its own. So three members that are up stop if they lose four joiners, and one that's alone stops if it loses a joiner with a lower id.
- Lists that stay different until the deadline can stop every node.
- With votes by zone and only two zones, one death can stop everyone. So can one broken link while the witness is down.

**Starts**
- When a cluster first starts, a node that's alone for `settle_for` stops, so start a majority within that time.
- A rolling restart that never leaves `settle_for` of quiet can stop everyone. Wait for each node to be told to stay.
- A node that runs for a little longer than `steady_for` between crashes keeps the others waiting for much of the time, and its work is never taken over. With the defaults, one that's down for 2 s and then runs for 20 s has them waiting for 10 s in every 22. Keep such a node down until it's mended.

**Links**
- A few broken links can stop everyone, even though some majority all hear each other.
- A link that keeps flapping costs a node, which stops at its deadline, however brief each outage is. If the link's two directions flap out of step, it can stop everyone.
- Several faults at once can stop everyone too, as when a node begins to flap just after another has died, or the whole network stutters and is never quiet for `settle_for`.

**The witness**
- Two halves with a witness can both stop if they heal within `settle_for` of their deadline.
- Of two nodes with a witness, the healthy one can be singled out in favor of a deaf one, which then stops too.
- A side with a barred member loses a tie to a side with none, even to one that has died.
- While a dead member is listed, a witness that has settled earlier ties can refuse both sides.

## What's proved
The compiler proves these for any number of members, with either kind of voter and tie-breaker, if every node has the same settings. The rules about several nodes are in proved.stet. Nothing is proved about your detector, your clocks, or how you spread reports and change the list.

**Who stays.** The first two hold even if two nodes' lists differ, so long as they share a member that's up. But a member that's up in one list, and is running or still heard, has to be in the other, in the same zone.
- At most one side stays. In a clean split, once a node on each side reports the whole other side unheard, at most one of the two is told to stay, even if the sides are equal.
- Once the reports have spread, nodes that stay hear each other, and neither is told to take over from the other. That's so however links are broken, and whoever is joining or leaving. Each needs the present report of every member whose news can get to it, so this says nothing while a report is late.
- One side does stay, if the cluster splits cleanly in two and the reports have spread and settled before the deadline. Of two nodes on opposite sides, one is told to stay, or they have a tie, and the one that holds the witness's grant stays. They need the same list, in which every member is up and on one of the sides, and no report may hear a node outside its side.
- The witness never grants both sides of a tie, and grants a request again whenever it's repeated. It does grant one side, whatever ties came before, if both have the same list, and every member is up and on one of the sides. The rules above count on there being one witness, which loses nothing that it saved.
- A node is only told to stay if no link is reported broken, or it's in a group that all hear each other and has won the vote.

**Waiting**
- An undecided node's deadline never moves, and the first call at or after it says to stop. A stop is final.
- A change in a node's own list, or in which of its members hear each other, restarts the settling period and drops the witness's answer. No vote is taken, and nobody is singled out, until the period ends. The one exception is the reports of a member that the node has found to keep starting again, and that nobody in touch hears.
- With that exception, no change is missed. If a node that keeps running changes whom its reports hear, any later report of it restarts the settling period of a node that lists it and had an earlier one, even if the change was undone.
- If a report hears the same members as the one before it, it restarts nothing for a node that had that one, even if its list or its flapping members have changed.
- A new node is only told that no link is broken once every member has reported. While a member's report says that it's timing a takeover of another run of that node, the picture has to settle first. Making and finding such a report is only tested.
- Say that a group of other members has the votes, and a node has just started, or its detector and report don't hear them. It isn't told that no link is broken for the next `settle_for`, whatever reports it gets. That's proved for a list that doesn't change meanwhile.
- With `:lists_differ`, a node only waits for members whose lists do differ from its own. If no link is broken among the members in touch, it only waits for those that hear a node that it doesn't list.

**Reports and flapping**
- A report never hears a member that its detector doesn't. Of the listed members that the detector does hear, it only leaves out those that it names as flapping.
- If a report says that a member has been unheard ever since an earlier report by the same resolver, none in between heard that member.
- If a node loses a member again less than `steady_for` after getting it back, its reports name that member as flapping for the next `steady_for`, so long as it's listed. They don't hear it, unless the node has found that nobody could win that way. Finding that is only tested.
- Flapping ends. Once the detector has said the same of a member for `steady_for`, and no new start of it has been seen meanwhile, the reports don't name it.
- A verdict that gives the sides, or is `:left_out`, names exactly the listed members that flap for those in touch with the node. While there are any, the node waits with `:left_out` where it would have stopped for being singled out, outvoted or refused. It still stops at its deadline.
- One restart is a change. If a steady member starts again, and no member's report says that it keeps doing so, the settling period restarts, and the node's next report doesn't leave it unheard for that. The rest of the rule for a node that keeps starting again is only tested.

**Takeovers**
- A node gets a takeover exactly when it stays by a vote. It names every member outside the node's group, and nobody else.
- It's due `decide_within + stop_margin` after the latest change, or earlier if it keeps the time from the node's last verdict to stay, which named the same members. It isn't proved that the time is kept when it should be, or that those members have stopped by either time.

## What's only tested
**Takeovers**
- **Nobody's work is taken while it's still running.** The proofs say who is named and when, but not that the node has stopped by then. That's tested in simulated clusters with slow detectors, crashes, changing and flapping links, late and skipped reports, lists that differ and witness outages. Their members join, leave and start again while they're cut off, and news takes one to three seconds for each hop. Those clusters also end up as one group at most.
- The sum for `stop_margin` is enough. That's tested on five members with margins that only just meet it, and reports up to 10 s late, while a bad link heals near its node's deadline or moves to another member, and while that node starts again.
- A takeover only keeps its time if none of its members can have been told to stay since. That's tested on five members, by showing each of those members every mix of the reports in between, and in clusters whose reports are up to 7 s late.
- A dead member's takeover does keep its time from one stay to the next, whatever the others' links do, while it names nobody else. Keeping it changes nothing else in a verdict.
- The members that are taken over are exactly those that stop. That's tested for every way that the links among three or four nodes can break, and for samples of nine. Some of them are joining or leaving.

**Who stays**
- The side that stays is the right one, in every two-way split of several clusters of up to six members that are all up.
- A running node in a healthy cluster stays without waiting to settle.
- With a vote for each of five members, one node with bad links costs only one node. With zones it can cost more, if its zone's vote is needed. A node that bridges a split stays with one side.
- A joiner that nobody lists stops, and the others stay. If only one of three lists it, they wait until it has stopped, and then carry on.

**Flapping and restarts**
- One flapping link, or one node whose links flap together, stops one node at most, even while a dead member is listed. That's tested on five members with drawn rhythms, the default settings, prompt detectors, reports that take up to a second for each hop, and nothing else changing.
- While several links flap to different rhythms, two sides never both stay, with any `steady_for` up to 30 s.
- A network that stutters for 2 s in every 14 stops nobody, and nor does a node that stutters twice. A member that only went unheard for its flapping is doubted no longer than `settle_for` after it came back.
- One node that keeps starting again under its old id stops no other, whether it crashes or is deaf, and even while a dead member is listed. That's tested on three and five members with drawn rhythms, the default settings, prompt detectors and reports, a list that never changes, and nothing else changing. Its work is taken over in a few loops whose runs are shorter than `steady_for`, and it's let back in when it keeps running.
- A change isn't hidden by its node's starting again. That counts on the two starts' first reports having different times, to the microsecond.

**JSON**
- A report or a witness is the same after it's written and read back, and loading checks that a witness's grants are consistent.
- A report from before any later field still loads, and one from before there was `flapping` names nobody. A report doesn't grow as members are removed.

## Fine points
### When a takeover is due
A takeover is due `decide_within + stop_margin` after the latest change. But it keeps the time that it had if the node's last verdict to stay had a takeover of exactly the same members, and the reports show that none of them can have been told to stay since. So it usually isn't put off by a link that drops elsewhere, a change to the list, or its member's going from singled out to lost.

A verdict to wait or to ask the witness has no takeover. If the time goes by meanwhile, the takeover is due with the next verdict to stay. Each node goes by its own verdicts, so one that has just joined has a later time.

A member that's told to stay gets a new deadline, and the old time could then take work that it's still doing. So where the node can't rule that out, the takeover is put off. That can happen in these cases, and NOTES.md has the exact rule:
- It names more members or fewer than the last one, or the last verdict to stay had none.
- Its member is dead, and too many of the others have started again or been removed.
- Its member is singled out for a bad link or two, and then a member is listed or removed, or the link's other end gets a second bad link.
- Its member alone reported its bad links, as a deaf one does, and then stops. That puts it off once. A member's stop can also put off a takeover that has other members too.
- Its member starts again, unless this node's own reports haven't heard it all along.
- This node skipped a report from another that has removed both its member and one that it still heard.

### Lists that differ
A node doesn't hear a member that its list lacks, so you needn't report one that you've removed. A clean split is decided even while the lists differ. But a node waits, with `:lists_differ`, while a member that it's in touch with hears a node that its own list lacks, or while they might single out different members. The reason names those members, and the deadline keeps running.

### Links that break one way, or heal
The resolver keeps a group whose members all hear each other, and singles out the rest, who stop.

A node that kept a majority stays as soon as the reports show that a split has healed. One that was cut off from a side that could win waits for `settle_for` after its detector hears them again, since its reports of them may be old. Its deadline keeps running.

### Links that flap
A member *flaps* for a node that loses it, gets it back, and loses it again less than `steady_for` after getting it back. The node's reports then name it in `flapping`, and don't hear it, until the detector has said the same of it for `steady_for`. So the picture settles, and the link counts as broken. If nobody could then win, as when the whole network stutters, the reports go by the detector again.

While any member in touch names one as flapping, a node that would stop for being singled out, outvoted or refused by the witness waits instead, with `:left_out`. If its links steady before its deadline, it can stay after all. `verdict.reason.flapping()` has those members, if the reason is `:left_out` or gives the sides.

### Nodes that start again
A new resolver says to wait until it has a report from each member that it hears, and has heard enough of them for `settle_for`, since its first reports may be old. It also lets even good news settle while a member is timing a takeover of it and doesn't know of this start.

One restart under the old id is a change like any other, and the node is *steady* again once it has been heard for twice `steady_for`. If it restarts before then, it's treated as one that flaps, so the others settle and take over its work. It's let back in once it has been heard for `steady_for`. NOTES.md has the exact rule.

### The witness
The witness only breaks ties, so its outage can't stop a side that has a majority. It keeps each grant for good, so a tie that comes again goes the same way. It puts the losers' ids in `witness.barred`.

## Speed
A call reads every report's list, so its time grows with the square of the number of members. The reports of 2,000 members take about 0.5 GB. These timings are for a built program, since `stet run` and tests aren't optimized. All but the last two come from test/large.stet and slow/takeovers.stet.

| The cluster | One call takes about |
|-|-|
| 200 healthy members | 1 ms |
| 2,000 healthy members | 0.15 s |
| 2,000 that are split in half | 0.3 s |
| The same, if the links between the halves flap | 0.6 s |
| 2,000 in 100 zones, where one is singled out and every list differs from the node's | 0.9 s |
| 2,000 with a takeover, after a skipped report from each, or a wait in which half were glimpsed and the list changed 30 times | 0.8 s |
| 2,000 with a takeover, after a wait in which a different node glimpsed each of 980 lost members | 4 to 6 s |
| The same, with votes by zone and 30 changes to the list | 18 to 23 s, **which is longer than the default `stop_margin`** |
