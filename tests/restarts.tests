// Follows clusters in which one node keeps starting again under its old id.
import splitbrain { Action, Reports, Resolver, Settings, TieBreaker, Voters }
import /src/helpers { all_up, at, names }
import ./support/cluster { Cluster }
import ./support/links { both_ways, five, id_at, one_way }

// These nodes crash now, and start again after `down_for`. They then run for `up_for`.
fn Cluster.bounce(edit self, ids: Str, down_for: Duration, up_for: Duration) {
  for id in names(ids) { @crash(id) }
  @run_for(down_for)
  for id in names(ids) { @start_again(id) }
  @run_for(up_for)
}

// The others never stop, stay from `steady_from` on, and take over from e by `due_by`.
fn Cluster.expect_e_is_outlasted(self, steady_from: Duration = 45s, due_by: Duration = 105s) {
  expect @times_told("a b c d", :stop).is_empty() and @times_told("e", :stay).is_empty()
  for call in @calls.filter(call => call.id != "e") {
    if call.time >= steady_from { expect call.verdict.action == :stay }
    if call.time >= due_by {
      expect "{call.verdict}".starts_with("stay, and take over from e:")
    }
  }
}

test "four nodes outlast a fifth in a crash loop, and take over its work" {
  var cluster = Cluster(five)
  while cluster.now < 600s { cluster.bounce("e", 4s, 4s) }
  cluster.expect_e_is_outlasted()
}

test "four nodes outlast a fifth that's deaf, and is started again whenever it stops" {
  var cluster = Cluster(five)
  cluster.down = one_way("e", five)
  cluster.restart_after["e"] = each(100ms, 1s, 2s)
  cluster.run_until(600s)
  cluster.expect_e_is_outlasted()
}

test "a slow restart doesn't keep putting off its takeover" {
  var cluster = Cluster(five)
  cluster.down = one_way("e", five)
  cluster.restart_after["e"] = 30s
  cluster.run_until(600s)
  cluster.expect_e_is_outlasted(steady_from: 91s, due_by: 141s)
}

test "with a steady_for of zero, every start is a change, and a deaf node stops them all" {
  var cluster = Cluster(five, Settings { steady_for: 0s })
  cluster.down = one_way("e", five)
  cluster.restart_after["e"] = 100ms
  cluster.run_until(60s)
  expect cluster.times_told("a b c d", :stop) == [56s, 56s, 56s, 56s]
}

// Whether a ever names e as flapping, if e starts again twice.
fn does_e_flap(up_for: Duration, down_for: Duration) -> Bool {
  var cluster = Cluster(five)
  cluster.bounce("e", 1s, up_for)
  cluster.bounce("e", down_for, 40s)
  cluster.expect_all_well()
  cluster.calls.any(call => call.id == "a" and call.verdict.reason.flapping().has("e"))
}

test "a second restart is like the first once the node has been heard for 30 s, or unheard for 60" {
  expect does_e_flap(28s, 1s) and not does_e_flap(29s, 1s)
  expect does_e_flap(5s, 63s) and not does_e_flap(5s, 64s)
}

test "a node that keeps running again is let back in" {
  var cluster = Cluster(five)
  for _ in 0..5 { cluster.bounce("e", 4s, 4s) }
  cluster.run_until(70s)
  cluster.expect_all_well()
  expect cluster.calls.last_where(call => call.verdict.takeover is not none)?.time == 50s
  cluster.run_until(150s)
  expect cluster.times_told(five, :stop).is_empty() and cluster.first_takeover() is none
}

test "a takeover loses its time when a member whose reports were ignored is in touch again" {
  var cluster = Cluster(five)
  cluster.down = one_way("e", "a b c")
  cluster.run_to(0)
  for _ in 0..2 { cluster.bounce("e", 1s, 1s) }
  cluster.run_to(15)
  cluster.expect_line(
    "a",
    "stay: 4 members to 1 is a majority (together: a, b, c, d; lost: e; flapping: e)",
  )
  cluster.expect_takeover("a", "e", 65s)

  cluster.run_to(29)
  expect cluster.times_told("a", :wait).filter(time => time >= 15s)
    == List.filled_by(10, i => (19 + i) * 1s)
  cluster.expect_stopped("e", 29)
  cluster.expect_takeover("a", "e", 79s)
  expect cluster.verdict("a").reason is :voted(vote) and vote.sides.singled_out == names("e")
}

test "a node that runs a little longer than steady_for each time keeps the others waiting often" {
  var cluster = Cluster(five)
  while cluster.now < 600s { cluster.bounce("e", 2s, 20s) }
  expect cluster.times_told(five, :stop).is_empty() and cluster.first_takeover() is none
  for call in cluster.calls {
    second = call.time.seconds()
    is_staying = if call.id == "e" {
      second is 12..=21 or (second >= 39 and (second - 39) % 22 < 5)
    } else {
      second < 25 or (second - 25) % 22 >= 10
    }

    expect call.verdict.action == if is_staying { Action.stay } else { Action.wait }
  }
}

test "three nodes outlast two that are in the same crash loop, and take over from both" {
  var cluster = Cluster(five)
  while cluster.now < 300s { cluster.bounce("d e", 4s, 4s) }
  expect cluster.times_told(five, :stop).is_empty() and cluster.times_told("d e", :stay).is_empty()
  expect cluster.calls.first_where(call => call.id == "a" and call.time == 21s) is some(call)
    and "{call.verdict}"
      == "stay: 3 members to 2 is a majority (together: a, b, c; lost: d, e; flapping: d, e)"
  expect cluster.first_takeover() == 71s
  expect cluster.calls
      .filter(call => call.time == 71s and call.verdict.takeover?.is_due == true)
      .map(call => (call.id, call.verdict.takeover?.from))
    == names("a b c").map(id => (id, some(names("d e"))))
}

test "a node whose crash loop ends with its staying down stops flapping, and keeps its takeover" {
  var cluster = Cluster(five)
  for _ in 0..4 { cluster.bounce("e", 4s, 4s) }
  cluster.crash("e")
  cluster.run_to(150)
  for call in cluster.calls.filter(call => call.id == "a" and call.time >= 21s) {
    expect call.verdict.action == :stay
    expect call.verdict.takeover?.from == names("e") and call.verdict.takeover?.at == at(71s)
    expect "{call.verdict}".ends_with(
      if call.time < 50s { "lost: e; flapping: e)" } else { "lost: e)" }
    )
  }
}

test "a member's restarts are forgotten if it's missing from the list for one call" {
  (list_at_6s, flapping) = each(("a b c", "c"), ("a b", ""))
  var nodes = Map.of(names("a b c").keys(), id => (id, Resolver.new(id))), reports = Reports()
  for second in -20..=9 {
    now = at(second * 1s)
    if second is 0 | 4 | 8 { nodes["c"] = Resolver.new("c") }
    list = all_up(if second == 6 { list_at_6s } else { "a b c" })
    reports["a"] = nodes["a"].report(list, Set(), now)
    for id in ["b", "c"] { reports[id] = nodes[id].report(all_up("a b c"), Set(), now) }
    _ = nodes["a"].observe(list, reports, now)
  }

  expect reports["a"].flapping == names(flapping)
}

type Shape = three | five | five_with_one_dead
type FirstThree = Int where 0 <= it <= 2
type Phase = Int where 0 <= it <= 9

// The cluster is steady when the node begins to start again. A dead member is the last.
fn cluster_of(shape: Shape, id: Str, is_deaf: Bool, phases: [Phase]) -> Cluster {
  ids = if shape == :three { "a b c" } else { five }
  var cluster = Cluster(ids, phases: phases.map(phase => phase * 100ms))
  if shape == :five_with_one_dead {
    cluster.crash("e")
    cluster.run_until(15s)
  }

  if is_deaf { cluster.down = one_way(id, ids) }
  cluster
}

fn Cluster.expect_no_other_stop(edit self, id: Str) {
  @run_for(50s)
  expect @calls.filter(call => call.verdict.action == :stop and call.id != id).is_empty()
}

type Spell { seconds: Int where 0 <= it <= 35, tenths: Int where 1 <= it <= 10 }

fn Spell.length(self) -> Duration { @seconds * 1s + @tenths * 100ms }

test "one node that keeps starting again stops no other, whatever the rhythm" (
  shape: Shape,
  node: FirstThree,
  is_deaf: Bool,
  is_slow_to_hear: Bool,
  phases: [Phase; 5],
  spells: [(Spell, Spell); 3],
) {
  set_time_limit(120s)
  id = id_at(node)
  var cluster = cluster_of(shape, id, is_deaf, phases)
  if is_slow_to_hear { cluster.warm_up = 1s }
  while cluster.now < 120s {
    for (down_for, up_for) in spells { cluster.bounce(id, down_for.length(), up_for.length()) }
  }

  cluster.expect_no_other_stop(id)
}

// d is called half a second before b and c, so only d finds that a's first run here was too short
// to be steady. That leaves d at one end of the only bad link.
test "a node stops no other if they disagree about whether it started again too soon" {
  var cluster = cluster_of(:five_with_one_dead, "a", false, [0, 5, 5, 0, 0])
  cluster.run_until(15200ms)
  cluster.bounce("a", 100ms, 27s + each(0..10) * 100ms)
  cluster.bounce("a", 12s, each(21500ms, 22s))
  cluster.bounce("a", 12s, 20s)
  cluster.expect_no_other_stop("a")
}

type Host = Int where 0 <= it <= 5
type Lateness = Int where 0 <= it <= 6

// The referee checks that no work is taken from a running node, while they're split and after.
test "two sides never both stay, however nodes start again" (
  voters: Voters,
  tie_breaker: TieBreaker,
  is_left: [Bool; 5],
  lateness: [Lateness; 6],
  while_split: [(Host, Spell, Spell); 5],
  once_healed: [(Host, Spell, Spell); 2],
) {
  set_time_limit(120s)
  ids = ["a1", "a2", "b1", "b2", "c1", "d1"]
  var cluster = Cluster(ids.join(" "), Settings { voters, tie_breaker }), left = "", right = "d1"
  for i, id in ids {
    cluster.delay(one_way(id, ids.join(" ")), lateness[i] * 1s)
    cluster.restart_after[id] = 1s
  }

  for i, goes_left in is_left {
    if goes_left { left += " {ids[i]}" } else { right += " {ids[i]}" }
  }

  cluster.down = both_ways(left, right)
  for (host, down, up) in while_split { cluster.bounce(ids[host], down.length(), up.length()) }
  expect cluster.times_told(left, :stay).is_empty() or cluster.times_told(right, :stay).is_empty()

  cluster.down = Set()
  for (host, down, up) in once_healed { cluster.bounce(ids[host], down.length(), up.length()) }
}
