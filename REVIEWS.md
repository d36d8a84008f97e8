# Reviews
Bugs 1, 3, 5, 6 and 7 have since been fixed, and a deaf node that keeps being started again now has its work taken over. The rest are limits, which README.md names.

## 2027-01-07, at 8065b56
I called the package from a simulated cluster of my own, which isn't committed. It tried late reports, 52,500 drawn flapping rhythms on three to seven members, every set of broken two-way links among five, zones, a witness with a history, and most of the gaps that README.md and NOTES.md name. Odd ids sent as JSON, huge durations and an empty list gave no trouble. The slowest call for 2,000 members took 1.9 s, with one member unheard by 900, and 30 changes to the list in one wait.

Unless a case says otherwise, the members are a to e, all up, with the default settings, and healthy before 0 s. Each second, every node makes a report, passes on all the reports that it has, and is called. Detectors notice a link at once, and a stop after 3 s.

### Bugs
**1. Work is taken over 15 s before its node stops, when reports take 6 s.**
- *Input.* a and c are at one site, and b, d and e at another. Reports take 6 s between the sites, and no time within one. d can't hear e from 0 s to 2 s, from 6 s to 8 s, and so on, the last time from 24 s to 26 s. c can't hear e from 30 s to 32 s, from 36 s to 38 s, and so on for good.
- *Right answer.* No takeover of e is due until e has stopped. Rule 6 promises that if reports get around within `settle_for`, and none here is more than 6 s old. README.md also says that a takeover only keeps its time if none of its members can have been told to stay since.
- *What it did.* At 22 s, a and c stay, with a takeover of e for 72 s. At 41 s, e is told "stay: no link is reported broken", and its next deadline is 87 s. At 46 s and 57 s, a and c stay again, still with 72 s. From 72 s they're told "stay, and take over from e", and e runs until 87 s.
- It also fails with delays of 7, 8 and 9 s, and with a `stop_margin` of 25 s. This input is safe with delays of 5 s or less.

**2. One flapping link stops the whole cluster, if its two directions are out of step.**
- *Input.* d can't hear e for 15 s in every 17, from 0 s. e can't hear d for 15 s in every 17, from 5 s. Reports get around at once, and nothing else changes.
- *Right answer.* a, b, c and one end of the link stay. Rule 7 says that one flapping link stops one node at most, whatever the rhythm, and SPEC.md has nodes with one-way or partial connections singled out. With both directions in step, just one node stops.
- *What it did.* All five wait from 0 s, and at 45 s are told "stop: the deadline passed with no decision".
- With a drawn rhythm for each direction of one link, 164 runs of 7,500 stopped more than one node. So did 133 of 7,500 with one rhythm for a node's incoming links and another for its outgoing ones. None of the 37,500 with a single rhythm did.

**3. Work is taken from a node that has been told to stay, when reports are twice 9 s late.**
- *Input.* c can't hear e from 0 s to 2 s, and then for 2 s in every 6 from 12 s, the last time from 48 s to 50 s. No reports get to e from 12 s until 21 s, and none to a from 65 s until 74 s, though heartbeats do. Otherwise they get around at once.
- *Right answer.* e is never taken over, by rule 6. Reports get around within `settle_for`, and `stop_margin` is long enough by README.md's sum: 9 s to learn of the fault and 1 s between calls, against 15 s.
- *What it did.* e's deadline is 66 s, and from 65 s on it's told "stay: no link is reported broken". At 72 s and 73 s, a is told "stay, and take over from e". e never stops.
- Unlike bug 1, this takeover is timed from the latest change. This input is safe with a `stop_margin` of 20 s.

**4. The witness can refuse both sides of a tie, when a listed member is on neither.** It's rare, since this case takes three earlier ties whose losers kept running.
- *Input.* A new witness is asked these, written as `ours | theirs`, and grants each: `a c | b d x`, `c d x | a b` and `a b x | c d`. Then x is dead, and it's asked `a b | c d x` and `c d | a b x`. All are ties by zone, with a, b and x in one zone and c and d in another.
- *Right answer.* One of the last two is granted. README.md said, "If their requests name the same members, it does grant one, whatever ties came before". The claim only covers two sides that make up the whole list, and README.md now says so.
- *What it did.* It refused both.

### For the owner to decide
I saw each of these. All but the last two are named in README.md or NOTES.md, but they could hurt a user.

Work can get two owners, with no warning:
- Nobody hears e, and e gets heartbeats but no reports. It's taken over from 60 s, and never stops.
- c, d and e come back with their old ids and list after a and b removed them. Both groups stay, and c, d and e are told to take over from a and b.
- Two nodes are split, and their lists disagree about one's zone. Each is told to take over from the other.

Every node can stop:
- e dies at 0 s, and d's links are down for 9 s in every 18, from 9 s. a, b and c hear each other all along.
- The whole network is down for 2 s in every 10.
- a, b and c lose four joiners, or a lone b loses the joiner a.
- a lists and hears a joiner that never reports, and b and c don't list it by the deadline.
- Of a to g, the links a–e, a–f, b–d, b–g, d–f and e–g are down. a, c, d and g all hear each other, and are a majority.
- With votes by zone and two zones, the only member of the lower-named zone dies.
- b lost a tie to a at the witness, but kept running. If a then dies, the witness refuses b.

A takeover is later than the ticket asked:
- e can't hear d, and stops at 10 s. Its stop puts its takeover off from 60 s to 73 s.

These follow from the rules, but README.md gives no warning:
- A dead member that's still listed counts against both sides. If the other four of five split evenly, they all stop, even with a witness.
- When a cluster first starts, a node that's alone for `settle_for` is told to stop, so a majority has to start within that time.

## 2027-01-08, at 2bc25a4
I looked where the review above didn't, mostly at nodes that start again, from a simulated cluster that isn't committed. The code is the same as it was then. I tried crash loops, restarts by a supervisor, rolling restarts, a frozen process, a witness that can't be reached, and nodes that act as the demo's do.

Two searches used reports that get around at once, or take a second for each hop. One drew 82,000 runs of three to six members, with up to four faults, either kind of voter and tie-breaker, and crashes, restarts, joins and leaves. Only one took work from a running node, and it led to bug 5. The other drew 40,000 irregular rhythms for one link or one node, and none stopped more than one node.

The cases begin as in the review above, and the bugs' numbers go on from its. In all three the list never changes, and e starts again with a new resolver and its old id, which README.md calls safe.

### Bugs
**5. Work is taken from a node that has started again and been told to stay, when one report is 2 s late.**
- *Input.* The link between d and e is down from 0 s to 2 s, from 6 s to 8 s, and so on, the last time from 48 s to 50 s. e is told to stop at 51 s, and starts again at 52 s. Reports get around at once, except that none get to a from 65 s until 67 s.
- *Right answer.* No takeover of e comes due, by rule 6. Reports get around within `settle_for`, and 2 s is far less than `stop_margin`.
- *What it did.* At 16 s, a stays, with a takeover of e for 66 s, and at 62 s it stays again with the same time. At 65 s, e is told "stay: no link is reported broken", so it takes up its work. At 66 s, a is told "stay, and take over from e", which no node was told before.
- If no reports get to a until 74 s, it's told that from 66 s to 73 s. Without the restart, both inputs are safe. A `stop_margin` of 25 s fails in the same way, given one more outage from 54 s to 60 s, and the late reports 10 s later.

**6. One node in a crash loop stops all the others.**
- *Input.* e crashes at 0 s, 8 s, 16 s and so on, and starts again 4 s after each crash. No link is broken, and reports get around at once.
- *Right answer.* a to d stay, since they're a majority and hear each other all along. Rule 7 says that one node whose links flap together stops one node at most, and that's all that their detectors see. If e keeps running, and its links are down for 4 s in every 8, only e stops.
- *What it did.* a to d wait from 11 s, and at 56 s all four are told "stop: the deadline passed with no decision".
- It's the same for every loop of 10 s or less in which e is down for at least 4 s. If a node takes a second after it starts to hear and be heard, 1 s down is enough.

**7. One deaf node stops all the others, if it's started again as soon as it's told to stop.** This takes no crash.
- *Input.* From 0 s, e hears nobody and gets no reports, but the others hear it and get its reports. Each time that it's told to stop, it starts again 100 ms later, and is called once a second from then. The others are called on the second.
- *Right answer.* a to d stay, as they do if e isn't started again. SPEC.md has a node with one-way connections singled out.
- *What it did.* e stops at 10 s, 20.1 s, 30.2 s and so on. a to d stay at 10 s, wait from 11 s, and at 56 s are all told "stop: the deadline passed with no decision".
- A restart after 200 ms does the same. After 300 ms to 2 s, a to d survive an hour, but are told to wait for over 80% of it.

### For the owner to decide
I saw each of these. They follow from the rules, but could hurt a user.

README.md gives no warning of these:
- **One machine that keeps crashing stops the cluster, even if it comes back under a new id, as README.md advises.** e crashes every 30 s, and joins 5 s later as e2, e3 and so on. Each dead id makes a takeover of more members, which the ticket has timed afresh, so none comes due and none is removed. At 135 s, all are told "stop: 4 members to 5 is no majority". A crash every 62 s does it too, and one every 65 s doesn't. Of three members, a second crash of a stops them all at 45 s.
- **A deaf node's work is never taken over if it keeps being started again.** Take bug 7's input, with a restart 1 s, 2 s or 30 s after each stop. e is never told to stay, and no takeover comes due in an hour.
- **With a witness, the healthy one of two nodes can stop in favor of the deaf one.** Nothing gets to a, not even the witness's answer. b is singled out at 10 s without asking, and a stops at 45 s.
- **One broken link can stop everyone while the witness is down, though a group has every zone.** With votes by zone, a1 and a2 are in one zone and b1 in another, and the link between a2 and b1 is down. a1 and b1 would win by 2 zones to 0. But b1 is singled out, and a1 and a2 have a tie, and stop at 45 s.
- **With votes by zone, one death in four stops everyone.** a1 and a2 are in one zone, b1 and b2 in another, and a1 dies.
- **A quick rolling restart stops everyone.** Nine members restart in turn, one every 6 s. Each is down for 5 s, and takes a second more to hear and be heard. One every 8 s is safe.
- **The demo's node doesn't pass on others' reports,** though README.md requires that, and calls it "a whole node's loop". With four such nodes, if a can't hear c and b can't hear a, all four stop. If they pass reports on, only a does.

README.md names these, and the review above hadn't seen them:
- e is frozen for 70 s, and is taken over at 60 s. If it hears the others when it wakes, its first verdict is "stay: no link is reported broken", so it can't tell that its work has gone.
- Two halves are split while the witness is down, and heal at 36 s. All four stop at 45 s, with no link broken.
- In the ticket's case 3, listing or removing a member at 30 s puts the takeover off from 66 s to 90 s. A drop between a and d from 30 s to 32 s puts it off to 92 s.
- Of 2,000 members in 100 zones, 980 are lost, and a different node glimpses each. The call that ends the wait takes 4 s to 6 s. With votes by zone and 30 changes to the list in that wait, it takes 18 s to 23 s, which is longer than `stop_margin`.
