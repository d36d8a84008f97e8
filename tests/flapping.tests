// Follows small clusters whose links flap.
import splitbrain { Settings, TieBreaker, Voters }
import /src/helpers { names }
import ./support/cluster { Cluster }
import ./support/links { Fault, FaultKind, Index, Links, both_ways, five, id_at, one_way, only_if }

test "five nodes outlast a sixth that flaps, while a seventh is dead" {
  history = Cluster("a b c d e f g", dead: "g")
    .flap(both_ways("f", "a b c d e g"), 120, second => second % 16 < 8)
  for cluster in history[..34] { expect cluster.told_to(:wait) == names("a b c d e f") }
  history[34].expect_line(
    "a b c d e",
    "stay: 5 members to 2 is a majority (together: a, b, c, d, e; lost: f, g; flapping: f)",
  )
  history[34].expect_takeover("a b c d e", "f g", 84s)
  expect history[84].verdict("a").takeover?.is_due == true
  history[120].expect_stopped("f", 45)
}

test "with a steady_for of zero, one node that flaps while another is dead stops them all" {
  history = Cluster("a b c d e f g", Settings { steady_for: 0s }, dead: "g")
    .flap(both_ways("f", "a b c d e g"), 45, second => second % 16 < 8)
  history[45].expect_stopped("a b c d e f", 45)
}

test "a link that keeps flapping costs one of its ends" {
  history = Cluster("a b c d e").flap(both_ways("d", "e"), 150, second => second % 6 < 2)
  expect history[2].told_to(:stay).size == 5
  for cluster in history[6..16] { expect cluster.told_to(:wait).size == 5 }
  history[16].expect_line(
    "a b c d",
    "stay: 4 members to 1 is a majority (together: a, b, c, d; singled out: e; flapping: d, e)",
  )
  history[16].expect_line("e", "wait: this node is left out while links flap (flapping: d, e)")
  history[150].expect_stopped("e", 51)
}

test "a node that stutters twice is left out for a while, and nobody stops" {
  history =
    Cluster("a b c d e").flap(both_ways("e", "a b c d"), 100, second => second is 0..=1 | 6..=7)
  history[18].expect_line(
    "a b c d",
    "stay: 4 members to 1 is a majority (together: a, b, c, d; lost: e; flapping: e)",
  )
  history[18].expect_line(
    "e",
    "wait: this node is left out while links flap (flapping: a, b, c, d)",
  )
  expect history[22].verdict("e").action == :wait
  for cluster in history[23..] {
    cluster.expect_line("a b c d e", "stay: no link is reported broken")
  }

  expect history.all(cluster => cluster.verdict("a").takeover?.is_due != true)
}

test "a second loss that comes steady_for after the recovery is no flapping" {
  history = Cluster("a b c").flap(one_way("a", "c"), 18, second => second is 0..=1 | 17)
  expect history.all(cluster => cluster.nodes["a"].reports["a"].flapping.is_empty())
  expect history[18].told_to(:stay) == names("a b c")
}

test "a second loss that comes a second short of steady_for after the recovery is flapping" {
  history = Cluster("a b c").flap(one_way("a", "c"), 32, second => second is 0..=1 | 16)
  for cluster in history[16..26] { expect cluster.told_to(:wait) == names("a b c") }
  for cluster in history[26..32] {
    cluster.expect_line(
      "a b",
      "stay: 2 members to 1 is a majority (together: a, b; singled out: c; flapping: c)",
    )
    expect cluster.verdict("c").action == :wait
  }

  history[32].expect_line("a b c", "stay: no link is reported broken")
}

test "a link that flaps and then stays down stops its node, and doesn't put off the takeover" {
  history = Cluster("a b c").flap(one_way("c", "a"), 21, second => second != 5)
  history[16].expect_line(
    "a b",
    "stay: 2 members to 1 is a majority (together: a, b; singled out: c; flapping: a)",
  )
  for cluster in history[16..] { cluster.expect_takeover("a b", "c", 66s) }
  for cluster in history[16..21] { expect cluster.verdict("c").action == :wait }
  history[21].expect_line(
    "c",
    "stop: this node has a broken link with the group that was kept (together: a, b; singled out: c)",
  )
}

test "of two halves whose links flap, the one that the witness grants stays" {
  history = Cluster("a b c d", Settings { tie_breaker: :witness })
    .flap(both_ways("a b", "c d"), 100, second => second % 8 < 4)
  expect history[21].told_to(:wait) == names("a b c d")
  for id in names("a b c d") { expect history[22].verdict(id).action is :ask_witness(_) }
  for cluster in history[23..72] { cluster.expect_takeover("a b", "c d", 72s) }
  for cluster in history[23..45] { expect cluster.told_to(:wait) == names("c d") }
  history[100].expect_stopped("c d", 45)
}

test "a whole network that stutters stops nobody" {
  all = "a b c d e"
  history = Cluster(all).flap(one_way(all, all), 200, second => second % 14 < 2)
  for second, cluster in history {
    expect cluster.told_to(if second % 14 < 12 { :wait } else { :stay }) == names(all)
  }
}

type Spell = Int where 1 <= it <= 27

// The spells are down and up in turn, and then begin again.
fn is_down_at(second: Int, spells: [Spell]) -> Bool {
  var left = second % spells.sum()
  for i, spell in spells {
    if left < spell { return i % 2 == 0 }
    left -= spell
  }

  panic("the second is in one of the spells")
}

fn Cluster.expect_one_stop_at_most(edit self, links: Links, spells: [Spell]) {
  running = @running()
  for second in 0..130 {
    @down = only_if(is_down_at(second, spells), links)
    @run_for(1s)
  }

  expect running.difference(@running()).size <= 1
}

test "one flapping link or node stops one node at most, whatever the rhythm, and if one is dead" (
  fault: Fault,
  dead: Index?,
  spells: [Spell; 8],
  is_slow: [Bool; 5],
) {
  set_time_limit(120s)
  var cluster = Cluster(five, dead: dead.map(index => id_at(index)) else "")
  for i, id in names(five).keys() {
    if is_slow[i] { cluster.slow.add_all(one_way(five, id)) }
  }

  cluster.expect_one_stop_at_most(fault.links(), spells)
}

test "the rhythms that keep the picture moving longest stop one node at most, with slow reports" {
  var cluster = Cluster(five, dead: "a")
  cluster.slow = one_way(five, five)
  spells: List<Spell> = each(
    // Each spell is just too short to settle in, or to end the flapping.
    [10, 10],
    [11, 11],
    [11, 14],
    [14, 11],
    // The flapping ends, and then begins again as slowly as it can.
    [1, 1, 1, 26, 11, 11, 11, 11],
    [1, 1, 1, 24, 9, 9, 9, 9],
  )
  b_with_c = Fault { kind: each(FaultKind.all), node: 1, peer: 2 }
  cluster.expect_one_stop_at_most(b_with_c.links(), spells)
}

type Steadiness = Int where 0 <= it <= 30

test "however links flap, two sides never both stay, and no work is taken from a running node" (
  voters: Voters,
  tie_breaker: TieBreaker,
  steady_for: Steadiness,
  is_left: [Bool; 5],
  split: [Spell; 4],
  faults: [(Fault, [Spell; 2]); 2],
  is_slow: Bool,
) {
  set_time_limit(120s)
  ids = ["a1", "a2", "b1", "b2", "c1", "d1"]
  all = ids.join(" ")
  var cluster = Cluster(all, Settings { voters, tie_breaker, steady_for: steady_for * 1s })
  if is_slow { cluster.slow = one_way(all, all) }
  var left = "", right = "d1"
  for i, goes_left in is_left {
    if goes_left { left += " {ids[i]}" } else { right += " {ids[i]}" }
  }

  for second in 0..150 {
    cluster.down = only_if(is_down_at(second, split), both_ways(left, right))
    for (fault, spells) in faults {
      if is_down_at(second, spells) { cluster.down.add_all(fault.links(all)) }
    }

    cluster.run_for(1s)
  }
}
