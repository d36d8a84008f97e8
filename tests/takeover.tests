// Follows takeovers through the changes that come before they're due.
import splitbrain { Settings, Takeover, TieBreaker }
import /src/helpers { at, names }
import ./support/cluster { Cluster }
import ./support/links { Fault, Index, Links, both_ways, five, id_at, one_way, only_if }

fn Cluster.expect_due(self, ids: Str, from: Str, since: Duration) {
  for id in names(ids) {
    expect @verdict(id).action == :stay
    expect @verdict(id).takeover == Takeover { from: names(from), at: at(since), is_due: true }
  }
}

fn Cluster.expect_waiting(self, ids: Str) {
  for id in names(ids) {
    expect @verdict(id).action == :wait and @verdict(id).takeover is none
  }
}

test "a link that drops now and then doesn't put off a dead member's takeover" {
  history =
    Cluster(five, dead: "e").flap(both_ways("a", "b"), 130, second => second % 40 is 30..=31)
  for cluster in history[10..30] { cluster.expect_takeover("a b c d", "e", 60s) }
  for cluster in history[30..42] { cluster.expect_waiting("a b c d") }
  for cluster in history[42..60] { cluster.expect_takeover("a b c d", "e", 60s) }
  history[60].expect_line(
    "a b c d",
    "stay, and take over from e: 4 members to 1 is a majority (together: a, b, c, d; lost: e)",
  )
  history[130].expect_due("a b c d", "e", 60s)
}

test "a dead member's takeover isn't put off by a drop that keeps the others' reports apart" {
  (ids, dead, links) = each(("a b c", "c", both_ways("a", "b")), (five, "e", both_ways("a", five)))
  history = Cluster(ids, dead: dead).flap(links, 60, second => second is 30..=31)
  for id in history[60].running() { history[60].expect_due(id, dead, 60s) }
}

test "a takeover whose time goes by during a wait is due with the next verdict to stay" {
  history = Cluster(five, dead: "e").flap(both_ways("a", "b"), 67, second => second is 55..=56)
  for cluster in history[55..67] { cluster.expect_waiting("a b c d") }
  history[67].expect_due("a b c d", "e", 60s)
}

test "a joiner doesn't put off a takeover, and times its own from when it started" {
  var cluster = Cluster(five, dead: "e")
  cluster.run_to(19)
  cluster.add_joiner("x")
  for end in [30, 45] {
    cluster.run_to(end)
    cluster.expect_takeover("a b c d", "e", 60s)
    cluster.expect_takeover("x", "e", 80s)
    cluster.run_to(34)
    cluster.mark("x", :up)
  }
}

test "a takeover isn't put off by a joiner whose vote could have given the dead member a tie" {
  settings = Settings { tie_breaker: each(TieBreaker.all) }
  var cluster = Cluster("a b c", settings, dead: "a")
  cluster.run_to(19)
  cluster.add_joiner("x")
  cluster.run_to(24)
  cluster.mark("x", :up)
  cluster.run_to(35)
  cluster.expect_takeover("b c", "a", 60s)
}

test "a member that leaves doesn't put off a dead member's takeover" {
  var cluster = Cluster(five, dead: "e")
  cluster.run_to(19)
  cluster.mark("b", :leaving)
  cluster.run_to(24)
  cluster.remove("b")
  cluster.run_to(35)
  cluster.expect_takeover("a c d", "e", 60s)
}

test "a side that has to ask the witness again keeps its takeover's time" {
  var cluster = Cluster("a b c d e f", Settings { tie_breaker: :witness })
  for end in 0..=60 {
    cluster.run_with(end, second => {
      both_ways("a b c", "d e f").union(only_if(second is 30..=31, both_ways("a", "b")))
    })

    if end is 11..=29 | 43..=59 { cluster.expect_takeover("a b c", "d e f", 60s) }
    if end == 42 {
      for id in names("a b c") {
        expect cluster.verdict(id).action is :ask_witness(_)
          and cluster.verdict(id).takeover is none
      }
    }
  }

  cluster.expect_due("a b c", "d e f", 60s)
}

test "a takeover that the witness granted keeps its time once a joiner makes its side a majority" {
  var cluster = Cluster("a b c d", Settings { tie_breaker: :witness })
  split = both_ways("a b x", "c d")
  cluster.down = split
  cluster.run_to(11)
  cluster.expect_takeover("a b", "c d", 60s)
  cluster.run_to(19)
  cluster.add_joiner("x")
  cluster.run_to(21)
  cluster.mark("x", :up)
  for end in [32, 46] {
    cluster.run_with(end, second => split.union(only_if(second is 34..=35, both_ways("a", "b"))))
    cluster.expect_line("a b", "stay: 3 members to 2 is a majority (together: a, b, x; lost: c, d)")
    cluster.expect_takeover("a b", "c d", 60s)
    cluster.expect_takeover("x", "c d", 82s)
  }
}

test "a takeover of more members is timed from the latest change" {
  var cluster = Cluster(five, dead: "e")
  cluster.run_to(26)
  cluster.crash("d")
  cluster.run_to(40)
  cluster.expect_takeover("a b c", "d e", 90s)
}

test "a takeover of fewer members is timed from the latest change" {
  var cluster = Cluster(five, dead: "d e")
  cluster.run_to(19)
  cluster.expect_takeover("a b c", "d e", 60s)
  cluster.remove("d")
  cluster.run_to(30)
  cluster.expect_takeover("a b c", "e", 80s)
}

test "the first takeover after a stay with none is timed from the latest change" {
  history =
    Cluster(five).flap(both_ways("e", five), 50, second => second is 0..=1 | 6..=7 or second >= 40)
  history[18].expect_takeover("a b c d", "e", 68s)
  history[23].expect_line("a b c d", "stay: no link is reported broken")
  history[50].expect_takeover("a b c d", "e", 100s)
}

test "a glimpse of a lost member by too few to save it doesn't put off its takeover" {
  var cluster = Cluster(five)
  cluster.run_with(42, second => both_ways("e", if second is 30..=31 { "b c d" } else { five }))
  cluster.expect_takeover("a b c d", "e", 60s)
}

// All of e's links stutter twice, so that it's left out from 18 s to 23 s, and flap from `again`.
fn e_relapses(second: Int, again: Int) -> Links {
  is_down = second is 0..=1 | 6..=7 or (second >= again and (second - again) % 6 < 2)
  only_if(is_down, both_ways("e", five))
}

test "a takeover loses its time if its member was told to stay while this node was left out" {
  var cluster = Cluster(five)
  for end in 0..=120 {
    cluster.run_with(end, second => {
      e_relapses(second, 37).union(only_if(second is 20..=21 | 24..=25, both_ways("a", five)))
    })

    if end == 18 { cluster.expect_takeover("a", "e", 68s) }
    if end is 20..=54 { cluster.expect_waiting("a") }
    if end == 36 { expect cluster.told_to(:stay) == names("b c d e") }
    if end == 68 { cluster.expect_takeover("a", "e", 105s) }
  }

  cluster.expect_stopped("e", 82)
}

test "a takeover loses its time if its member was told to stay between two reports that this node got" {
  var cluster = Cluster(five)
  for end in 0..=120 {
    cluster.muffled = only_if(end is 23..=30, one_way("a", five))
    cluster.run_with(end, second => e_relapses(second, 25))
    if end == 18 { cluster.expect_takeover("a", "e", 68s) }
    if end == 23 { expect cluster.told_to(:stay) == names("b c d e") }
    if end is 23..=42 { cluster.expect_waiting("a") }
    if end == 68 { cluster.expect_takeover("a", "e", 93s) }
  }

  cluster.expect_stopped("e", 70)
}

test "a member that's singled out doesn't put off its takeover by stopping" {
  history = Cluster(five).flap(both_ways("d", "e"), 60, _ => true)
  history[10].expect_stopped("e", 10)
  history[10].expect_takeover("a b c d", "e", 60s)
  for cluster in history[13..23] { cluster.expect_waiting("a b c d") }
  history[23].expect_line(
    "a b c d",
    "stay: 4 members to 1 is a majority (together: a, b, c, d; lost: e)",
  )
  history[23].expect_takeover("a b c d", "e", 60s)
  history[60].expect_due("a b c d", "e", 60s)
}

test "a member that's left out for a flapping link doesn't put off its takeover by stopping" {
  history = Cluster(five).flap(both_ways("d", "e"), 66, second => second % 6 < 2)
  history[16].expect_takeover("a b c d", "e", 66s)
  history[51].expect_stopped("e", 51)
  for cluster in history[54..64] { cluster.expect_waiting("a b c d") }
  for cluster in history[64..66] { cluster.expect_takeover("a b c d", "e", 66s) }
  history[66].expect_due("a b c d", "e", 66s)
}

// The link between d and e flaps, and these drop for 2 s from `start`.
fn flap_and_drop(second: Int, links: Links, start: Int) -> Links {
  only_if(second % 6 < 2, both_ways("d", "e")).union(only_if(start <= second < start + 2, links))
}

test "a link that drops elsewhere doesn't put off the takeover of a member whose link flaps" {
  var cluster = Cluster(five)
  start = each(30, 50)
  cluster.run_with(66, second => flap_and_drop(second, both_ways("a", "b"), start))
  cluster.expect_due("a b c d", "e", 66s)
}

test "members that begin to leave only put off a takeover if the bad link's other end was first" {
  // While d is leaving and e isn't, it's d that would be singled out.
  (leaver, other, due_at) = each(("b", "a", 66s), ("d", "e", 90s))
  var cluster = Cluster(five)
  cluster.run_with(27, second => only_if(second % 6 < 2, both_ways("d", "e")))
  cluster.mark(leaver, :leaving)
  cluster.run_with(29, _ => Set())
  cluster.mark(other, :leaving)
  cluster.run_with(40, second => only_if(second % 6 < 2, both_ways("d", "e")))
  cluster.expect_takeover("a c", "e", due_at)
}

test "a link that drops doesn't put off a takeover of one singled-out member and one dead one" {
  var cluster = Cluster("a b c d e f g", dead: "g")
  cluster.run_with(42, second => flap_and_drop(second, both_ways("a", "b"), 30))
  cluster.expect_takeover("a b c d f", "e g", 66s)
}

test "a takeover loses its time if a second bad link at the other end may have saved its member" {
  var cluster = Cluster(five)
  for end in 0..=120 {
    // With the link to c down, d is singled out in place of e. That settles for all but a.
    cluster.muffled = only_if(end is 20..=22, one_way("a", five))
    cluster.run_with(end, second => {
      only_if(second % 6 < 2, both_ways("d", "e"))
        .union(only_if(second is 20..=30, both_ways("c", "d")))
    })

    if end == 22 { cluster.expect_takeover("a", "e", 66s) }
    if end is 23..=40 { cluster.expect_waiting("a") }
    if end == 30 { expect cluster.told_to(:stay) == names("b c e") }
    if end == 66 { cluster.expect_takeover("a", "e", 91s) }
  }

  cluster.expect_stopped("e", 76)
}

test "a takeover loses its time if its member alone reported the bad link, and may have got it back" {
  var cluster = Cluster(five)
  for end in 0..=120 {
    // The flapping ends at 41 s, and e is cut off before its news gets out.
    cluster.muffled = only_if(end == 41, one_way(five, "e"))
    cluster.run_with(end, second => {
      only_if(second < 26 and second % 6 < 2, one_way("e", "d"))
        .union(only_if(second >= 42, one_way(five, "e")))
        .union(only_if(second >= 42 and second % 6 < 2, one_way("e", five)))
    })

    if end == 41 {
      cluster.expect_takeover("a b c d", "e", 66s)
      cluster.expect_line("e", "stay: no link is reported broken")
    }

    if end == 66 { cluster.expect_takeover("a b c d", "e", 102s) }
  }

  cluster.expect_stopped("e", 87)
}

type Spell = Int where 1 <= it <= 14
type Delay = Int where 0 <= it <= 7

// The late node gets no reports for the first `delay` seconds of every ten.
fn Cluster.suffer(edit self, links: Links, late: Index, delay: Delay) {
  @down = links
  @muffled = only_if(@now.seconds() % 10 < delay, one_way(id_at(late), five))
  @run_for(1s)
}

test "whatever the others' links do, a dead member's takeover keeps its time from stay to stay" (
  tie_breaker: TieBreaker,
  spells: [(Fault?, Spell, Spell); 5],
  late: Index,
  delay: Delay,
) {
  set_time_limit(120s)
  var cluster = Cluster(five, Settings { tie_breaker }, dead: "e"), last = Map<Text, Takeover?>()
  for (fault, down_for, up_for) in spells {
    for second in 0..down_for + 2 * up_for {
      cluster.suffer(only_if(second < down_for, fault?.links() else Links()), late, delay)
      for id in cluster.told_to(:stay) {
        takeover = cluster.verdict(id).takeover
        if takeover?.from == names("e") and last.get(id) is some(some(earlier)) {
          expect (takeover?.at == earlier.at) == (earlier.from == names("e"))
        }

        last[id] = takeover
      }
    }
  }
}

test "no takeover counts on an old deadline, when a member recovers while reports are late" (
  tie_breaker: TieBreaker,
  other: Fault?,
  other_from: Spell,
  other_for: Spell,
  late: Index,
  delay: Delay,
  well_for: Spell,
) {
  set_time_limit(120s)
  for flapping in [both_ways("e", five), both_ways("e", "d"), one_way("e", "d")] {
    var cluster = Cluster(five, Settings { tie_breaker })
    again = 22 + well_for
    for second in 0..=100 {
      is_down = second is 0..=1 | 6..=7 or (second >= again and (second - again) % 6 < 2)
      is_other_down = 0 <= second - 16 - other_from < other_for
      cluster.suffer(
        only_if(is_down, flapping).union(only_if(is_other_down, other?.links() else Links())),
        late,
        delay,
      )
    }
  }
}
