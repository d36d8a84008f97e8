# splitbrain
Decides, on each side of a network partition, which members of a cluster stay up. Each node gives its `Resolver` the member list, everyone's reachability reports and the time. It gets back a verdict, the reasoning, and the earliest time for taking over others' work. The package does no input or output, so detecting failures, spreading the reports and stopping the node are up to you.

Add it with `stet add DIR local/splitbrain`, where DIR is this folder.

```stet
import local/splitbrain { Member, Members, Reports, Resolver }

fn main() {
  var members = Members(), reports = Reports()
  for id in ["a", "b", "c"] { members[id] = Member {} }

  // Each node has a resolver of its own. Here b's report would come over the network, as JSON.
  var a = Resolver.new("a"), b = Resolver.new("b")
  start = Clock.monotonic()
  for elapsed in [0s, 10s, 60s] {
    now = start + elapsed
    unheard: Set<Text> = Set.of(["c"])
    reports["a"] = a.report(members, unheard, now)
    reports["b"] = b.report(members, unheard, now)
    Console.print("{a.observe(members, reports, now)}")
  }
}
```
```
wait: the picture hasn't settled
stay: 2 members to 1 is a majority (together: a, b; lost: c)
stay, and take over from c: 2 members to 1 is a majority (together: a, b; lost: c)
```
demo/main.stet has a node's loop, with zones and a witness. Its nodes don't pass on each other's reports, as yours have to.

## Reports
Before each `observe`, call `resolver.report(members, unheard, now)`, where `unheard` has the members that the node's detector can't hear. Put the `Report` among the node's own `reports`, and send it to the others, with `json.encode` and `json.decode<Report>`. Make all of a node's reports with its one resolver, which counts the changes in them, and works out who flaps.
- Reports have to get around within `settle_for`, and soon enough for `stop_margin` (see Settings), so send them with the heartbeats. That includes to and from members that flap.
- Only each node's latest report has to get around. It's up to you to keep an older one from replacing it.
- A report carries its node's list, at about 50 bytes of JSON for each member. A node doesn't hear a member that its list lacks, so you needn't report one that you've removed.
- It also says since when each member has been unheard, so that skipping a report needn't put off a takeover. One count does for all the nodes that it doesn't list, so it doesn't grow as members are removed.
- It says which start it knows of for each member whose takeover its node is timing, or that keeps starting again. Reports by earlier versions still load, but rule out less, so upgrade every node.

## Verdicts
Call `observe` about once a second, and act on the latest verdict.

| `verdict.action` | What to do |
|-|-|
| `:stay` | Carry on. If `verdict.takeover` is there and `is_due`, take over the work of its members, and then remove them from the list. Its `at` is the earliest time, and a change can postpone or cancel it (see Takeovers). |
| `:wait` | Nothing is decided. Start no new work that needs one owner. Put off changes of your own to the member list, since each restarts the settling period, but go on taking in other nodes' changes. |
| `:ask_witness(request)` | Wait, and send the request to the witness. Pass its answer to `hear_witness`. Asking twice is harmless. |
| `:stop` | Stop the node. This is final. |

`verdict.reason` has the reasoning as data: who is together, singled out or lost, and the votes, or whose lists differ. `verdict.reason.flapping()` has the members that flap for those in touch with the node, if the reason is `:left_out` or gives the sides.

## Takeovers
A takeover is due `decide_within + stop_margin` after the latest change. But it **keeps the time that it had** if the node's last verdict to stay had a takeover of exactly the same members, and the reports show that none of them can have been told to stay since. So, but for the cases below, it isn't put off by a link that drops elsewhere, a change to the list, or its member's going from singled out to lost.
- A verdict to wait or to ask the witness has no takeover. If the time goes by meanwhile, the takeover is due with the next verdict to stay.
- One that names more members or fewer is timed from the latest change, and so is the first after a stay with no takeover.
- Each node goes by its own verdicts, so a node that has just joined has a later time.

A member that's told to stay gets a new deadline, and the old time could then take work that it's still doing. It may have had any mix of the reports in between, and a lost member's last reports may never have come. Since its reports can be late too, changes from before the last verdict to stay count as well, until the node has stayed with a picture that was still for `stop_margin`. So the takeover is timed from the latest change unless one of these held all along:
- The members whose links with it stayed broken would win a vote. That's so for a dead member, unless too many of the others have started again or been removed.
- It ranked behind a member whose only bad link was with it, the rest were sure to have the votes, and nobody was listed or removed.

So the takeover of a member that's singled out for a bad link or two is still put off when a member is listed or removed, or when the other end gets a second bad link. Its own stop puts it off once if it alone reported its bad links, as when it's deaf, and can if the takeover has other members too. A skipped report can put off a removed member's takeover, if its node also removed a member that it still heard.

A member that starts again has a new deadline too, so its takeover is timed from the latest change, unless this node's own reports haven't heard it all along. In case the news of its start is late, a new node lets even good news settle while a member is timing a takeover of it and doesn't know of that start.

## Settings
Every node needs the same `Settings`, as in `Resolver.new("a", Settings { voters: :zones })`.

| Setting | Default | Meaning |
|-|-|-|
| `voters` | `:members` | A side needs a majority of these. With `:zones`, each zone has one vote, which goes to the side with most of its members, or with half and their lowest id. |
| `tie_breaker` | `:lowest_name` | A side with exactly half wins if it has the lowest member id or zone name. With `:witness`, it wins if it asks first. |
| `settle_for` | 10s | How long the picture must be still. Make it longer than the spread of times at which nodes notice one fault, plus the time that a report takes to get around. If it's shorter, a node that hears heartbeats but no reports can stay while its work is taken over. |
| `decide_within` | 45s | A node that's undecided for this long stops. Leave room for a few settling periods. |
| `stop_margin` | 15s | It has to meet the sum below. A takeover comes `decide_within + stop_margin` after the latest change, unless it keeps an earlier time. |
| `steady_for` | 15s | How long a link must be steady not to count as flapping. Make it longer than `settle_for`, plus the time to notice that a node has stopped, plus the time that a report takes to get around. If it's shorter, some rhythms never let the picture settle. Keep it well under `decide_within`, since a node that stutters twice only survives if it has been steady for this long by its deadline, and for `settle_for` more if a member is lost. With zero, nobody flaps, and every start is a change. |

Work can be taken from a running node unless `stop_margin` is at least the sum of these:
- **twice** the longest that a report may take to get around, since a node can be late to learn of its fault, and the others as late again to learn that it was saved
- twice the gap between calls
- how much later one detector may notice a fault than another
- the time that a node takes to stop, and clock drift

With the defaults, prompt detectors and a call each second, **reports may be 6 s late**, which leaves 1 s for stopping and drift. Reports that are 9 s late need a `stop_margin` of 20 s, plus that time. However long it is, they still have to get around within `settle_for`.

- **Joining and leaving.** Such a member counts against a side that has lost it, and never for its own. That's safe when the sides' lists differ, but it can stop both sides. Three members that are up stop if they lose four joiners, and one that's alone stops if it loses a joiner with a lower id. So add only a few members at a time. Mark a member `:up` only once every node lists it, and give it no work before then. Remove one only once every node has it as `:leaving`, or its takeover is due.
- **Lists that differ.** A member that's up and running in one list has to be in the others. A clean split is then decided whatever else the lists say. But a node waits, with `:lists_differ`, while a member that it's in touch with hears a node that its own list lacks, or while they might single out different members. Deadlines keep running, so pass on changes to the list along with the reports. Lists that stay apart until the deadline can stop every node.
- **Zones.** Never change a member's zone, since two sides that disagree about it can both stay. Have it leave, and join under a new id.
- **One-way and partial links.** The resolver keeps a group whose members all hear each other, and singles out the rest, who stop. Each node has to watch every other, and pass on the reports that it gets.
- **Links that heal.** A node that has been cut off from a side that could win waits for `settle_for` after its detector hears them again, since its reports of them may be old. Its deadline keeps running. A node that kept a majority stays as soon as the reports show that a split has healed. Two halves with a witness can both stop if they heal within `settle_for` of their deadline.
- **Links that flap.** A member flaps for a node that loses it, gets it back, and loses it again less than `steady_for` after getting it back. The node's reports then name it in `flapping`, and don't hear it, until the detector has said the same of it for `steady_for`. So the picture settles, and the link counts as broken. If nobody could then win, as when the whole network stutters, the reports go by the detector again. A node that would stop for being singled out, outvoted or refused by the witness waits, with `:left_out`, while a member in touch with it names any as flapping. If its links steady before its deadline, it can stay after all.
- **What flapping costs.** A link that keeps flapping costs a node, which stops at its deadline, however brief each outage is. One link can stop everyone if its two directions flap out of step. So can several faults at once, as when a node begins to flap just after another has died, or the whole network stutters and is never quiet for `settle_for`.
- **The witness** runs at a third site, and only breaks ties, so its outage can't stop a side that has a majority. Call `witness.answer(request)`, save the witness, and only then reply. `Witness`, `Request` and `Answer` can all be written as JSON. It keeps each grant for good, so a tie that comes again goes the same way. It puts the losers' ids in `witness.barred`, and pardons nobody. A side with one of them loses a tie to a side with none, even to one that has died. So give a node a new id each time it starts, and restart one that's barred but still running.
- **Starting again.** A new resolver says to wait until it has a report from each member that it hears, and has heard enough of them for `settle_for`, since its first reports may be old. So start no work before its first `:stay`. Until a node has heard from a member, have it report that member as unheard. If you ever remove members, a node has to come back under a new id, as `:joining`. Otherwise nodes that come back with an old list could outvote the cluster that removed them, and the resolver can't tell. With a list that never changes, the old id is safe. **List a machine's new id only once its old one has been removed.** Otherwise each crash adds a dead id and restarts the takeover's time, until the dead outvote the living.
- **A node that keeps starting again** under its old id is treated as one that flaps. Each node goes by the reports that it gets, and by its own detector:
  - A member is *steady* at first. One restart is a change like any other, and leaves it unsteady. It's steady again once the detector has heard it for twice `steady_for` with no new start, or hasn't heard it for `decide_within + stop_margin` with no new start.
  - It *keeps starting again* if it restarts while it's unsteady. So it does if another member's report says that of this restart, within `steady_for` of this node's seeing it.
  - The node's reports then name it in `flapping` whenever the detector hears it, and don't hear it, unless nobody could win that way. While nobody in touch hears it, its reports restart nothing, so the others settle and take over its work.
  - It's let back in once the detector has heard it for `steady_for` with no new start, or it's steady again.
- **A frozen process can't stop itself.** If a node may pause for longer than `stop_margin`, have your storage reject a former owner's writes too.

REVIEWS.md has the inputs for these other ways to stop healthy nodes:
- A dead member that's still listed counts against both sides, so an even split of the rest stops them all, even with a witness.
- When a cluster first starts, a node that's alone for `settle_for` stops, so start a majority within that time.
- A rolling restart that never leaves `settle_for` of quiet can stop everyone. Wait for each node to be told to stay.
- With votes by zone and only two zones, one death can stop everyone, and so can one broken link while the witness is down.
- Of two nodes with a witness, the healthy one can be singled out in favor of a deaf one, which then stops too.
- A few broken links can stop everyone, though some majority all hear each other.

## What's proved
These hold for any number of members, with either kind of voter and tie-breaker, if every node has the same settings. The rules about several nodes are in proved.stet.

The first two hold even if two nodes' lists differ, so long as they share a member that's up. But a member that's up in one list, and is running or still heard, has to be in the other, in the same zone.
- **At most one side stays.** In a clean split, once a node on each side reports the whole other side unheard, at most one of the two is told to stay, equal sides included.
- **Once the reports have spread, nodes that stay hear each other,** however links are broken, and whoever is joining or leaving. Neither is told to take over from the other. Each needs the present report of every member whose news can get to it, so this says nothing while a report is late.
- **One side does stay.** Say that the cluster splits cleanly in two, the reports have spread and settled before the deadline, and no report hears a node outside its side. Take two nodes on opposite sides that have the same list, in which every member is up and on one of the sides. Then one of the two is told to stay, or they have a tie, and the one that holds the witness's grant stays. With a dead member still listed, both sides can stop.
- **The witness never grants both sides of a tie,** and grants a request again whenever it's repeated. It does grant one side, whatever ties came before, but that's only proved where both have the same list, and every member is up and on one of the sides. With a dead member listed, it can refuse both (REVIEWS.md). The rules above count on there being one witness, which loses nothing that it saved.
- **No change is missed.** If a node that keeps running changes whom its reports hear, any later report of it restarts the settling period of a node that lists it and had an earlier one, even if the change was undone. The one exception is a member that the node has found to keep starting again, and that nobody in touch hears. If a report hears the same members as the one before it, it restarts nothing for a node that had that one, even if its list or its flapping members have changed.
- **One restart is a change.** If a steady member starts again, and no member's report says that it keeps doing so, the settling period restarts, and the node's next report doesn't leave it unheard for that. The rest of the rule for a node that keeps starting again is only tested.
- **A report never hears a member that its detector doesn't.** Of the listed members that the detector does hear, it only leaves out those that it names as flapping.
- **A second loss is flapping, and flapping ends.** If a node loses a member again less than `steady_for` after getting it back, its reports name that member for the next `steady_for`, so long as it's listed. They don't hear it, unless the node has found that nobody could win that way. Once the detector has said the same of a member for `steady_for`, and no new start of it has been seen meanwhile, they don't name it. Finding that nobody could win is only tested.
- A verdict that gives the sides, or is `:left_out`, names exactly the listed members that flap for those in touch with the node. While there are any, the node waits with `:left_out` where it would have stopped for being singled out, outvoted or refused. It still stops at its deadline.
- With `:lists_differ`, a node only waits for members whose lists do differ from its own. If no link is broken among the members in touch, it only waits for those that hear a node that it doesn't list.
- A node is only told to stay if no link is reported broken, or it's in a group that all hear each other and has won the vote. A new node is only told that no link is broken once every member has reported. While a member's report says that it's timing a takeover of another run of that node, the picture has to settle first. Making and finding such a report is only tested.
- If a group of other members has the votes, a node whose detector and report don't hear them, or that has just started, isn't told that no link is broken for the next `settle_for`, whatever reports it gets. That's proved for a member list that doesn't change meanwhile.
- A change in a node's own list, or in which of its members hear each other, restarts the settling period and drops the witness's answer, with the same exception for a member that keeps starting again. No vote is taken, and nobody is singled out, until the period ends.
- An undecided node's deadline never moves, and the first call at or after it says to stop. A stop is final.
- A node gets a takeover exactly when it stays by a vote. It names every member outside the node's group, and nobody else. It's due `decide_within + stop_margin` after the latest change, or earlier if it keeps the time from the node's last verdict to stay, which named the same members. It isn't proved that the time is kept when it should be, or that those members have stopped by either time.
- If a report says that a member has been unheard ever since an earlier report, none that the node made in between heard that member. That's for two reports by the same resolver.

Nothing is proved about your detector, your clocks, or how you spread reports and change the list, and the resolver can't check them.

## What's only tested
- Nobody's work is taken while it's still running. The proofs say who is named and when, but not that the node has stopped by then. It's tested in simulated clusters with slow detectors, crashes, changing and flapping links, late and skipped reports, lists that differ and witness outages, in which members join, leave and start again while they're cut off. Their news takes one to three seconds for each hop.
- The sum for `stop_margin` is enough. That's tested on five members with margins that only just meet it, and reports up to 10 s late, while a bad link heals near its node's deadline or moves to another member, and while that node starts again.
- Those clusters end up as one group at most, though their lists differ while a change spreads.
- A takeover only keeps its time if none of its members can have been told to stay since. That's tested on five members, by showing each of those members every mix of the reports in between, and in clusters whose reports are up to 7 s late. A dead member's takeover does keep its time from one stay to the next, whatever the others' links do, while it names nobody else. Keeping it changes nothing else in a verdict.
- A change isn't hidden by its node's starting again. That counts on the two starts' first reports having different times, to the microsecond.
- A joiner that nobody lists stops, and the others stay. If only one of three lists it, they wait until it has stopped, and then carry on.
- The side that stays is the right one, in every two-way split of several clusters of up to six members that are all up.
- The members that are taken over are exactly those that stop, for every way that the links among three or four nodes can break, and for samples of nine. Some of them are joining or leaving.
- With a vote for each of five members, one node with bad links costs only one node. With zones it can cost more, if its zone's vote is needed. A node that bridges a split stays with one side. A tangled network can still stop everyone.
- One flapping link, or one node whose links flap together, stops one node at most, even while a dead member is listed. That's tested on five members with drawn rhythms, the default settings, prompt detectors, reports that take up to a second for each hop, and nothing else changing.
- One node that keeps starting again under its old id stops no other, whether it crashes or is deaf. That's tested on three and five members with drawn rhythms, even while a dead member is listed, with the default settings, prompt detectors and reports, a list that never changes, and nothing else changing. Its work is taken over in a few loops whose runs are shorter than `steady_for`, and it's let back in when it keeps running.
- While several links flap to different rhythms, two sides never both stay, with any `steady_for` up to 30 s.
- A network that stutters for 2 s in every 14 stops nobody, and nor does a node that stutters twice. A member that only went unheard for its flapping is doubted no longer than `settle_for` after it came back.
- A running node in a healthy cluster stays without waiting to settle, and a report or a witness is the same after it's written as JSON and read back. A report from before there was `flapping` loads, and names nobody. Those from before any later field load too, and a report doesn't grow as members are removed. Loading checks that a witness's grants are consistent.
- A call reads every report's list, so its time grows with the square of the number of members. It takes about 1 ms for 200 healthy members. For 2,000 it takes about 0.15 s when they're healthy and 0.3 s when they're split in half, or 0.6 s if the links between the halves flap, and their reports take about 0.5 GB. To single out a member takes a count of the votes for each list that differs, so with 2,000 such lists and 100 zones a call takes about 0.9 s (test/large.stet). While there's a takeover, a call that has skipped a report from every member, or that ends a wait in which half of them were glimpsed, takes about 0.8 s, even after 30 changes to the list (slow/takeovers.stet). If different nodes glimpsed each of them, it takes a count of the votes for each, by each of those lists, which can be longer than `stop_margin` (REVIEWS.md).
