// Follows takeovers while reports are late. The referee checks that no work is taken from a
// node that's doing it.
import splitbrain { Settings }
import /src/helpers { at }
import ./support/cluster { Cluster }
import ./support/links { Fault, FaultKind, Links, both_ways, five, one_way, only_if }

// The links are down for 2 s in every 6, the first time at `from` and the last before `until`.
fn stutter(second: Int, links: Links, from: Int, until: Int = Int.max_value()) -> Links {
  only_if(from <= second < until and (second - from) % 6 < 2, links)
}

test "a takeover loses its time if its member saw one bad link heal before it saw the next" {
  (stop_margin, lateness) = each((15s, 6s), (25s, 6s), (25s, 7s), (25s, 8s), (25s, 9s))
  var cluster = Cluster(five, Settings { stop_margin })
  cluster.delay(both_ways("a c", "b d e"), lateness)
  cluster.run_with(160, second => {
    stutter(second, one_way("d", "e"), 0, 26).union(stutter(second, one_way("c", "e"), 30))
  })

  [stop] = cluster.times_told("e", :stop) else panic("e stops")
  expect cluster.times_told("a b c d", :stop).is_empty()
  expect cluster.first_takeover() is some(due) and due > stop
  if lateness == 6s { expect stop == 87s }
}

type Peer = Int where 0 <= it <= 3
type Offset = Int where 0 <= it <= 11

// Each of a to d in turn has the one bad link with e. The next begins to flap up to 11 s before the
// last one's flapping ends, or up to 3 s after.
test "no work is taken from a running node, as its bad link moves while reports are late" (
  is_far: [Bool; 4],
  first: Peer,
  turns: [(Peer, Offset); 2],
  is_two_way: Bool,
) {
  set_time_limit(120s)
  ids = ["a", "b", "c", "d"]
  var near = "", far = "e"
  for i, id in ids {
    if is_far[i] { far += " {id}" } else { near += " {id}" }
  }

  var cluster = Cluster(five, Settings { stop_margin: 22s })
  cluster.delay(both_ways(near, far), 10s)
  var spells: List<(Int, Int)> = [(first, 0)]
  for (peer, offset) in turns { spells.push((peer, spells[spells.size - 1].1 + 24 + offset)) }
  cluster.run_with(150, second => {
    var down = Links()
    for i, (peer, from) in spells {
      links = if is_two_way { both_ways(ids[peer], "e") } else { one_way(ids[peer], "e") }
      down.add_all(stutter(second, links, from, if i == turns.size { 150 } else { from + 26 }))
    }

    down
  })
}

test "a takeover loses its time if its member starts again" {
  (stop_margin, late_until) = each((15s, 66), (20s, 73))
  var cluster = Cluster(five, Settings { stop_margin })
  cluster.restart_after["e"] = 1s
  cluster.run_with(64, second => stutter(second, both_ways("d", "e"), 0, 50))
  due_at = cluster.verdict("a").takeover?.at
  cluster.delay(one_way("a", five), 10s)
  cluster.run_with(late_until, _ => Set())
  cluster.late.clear()
  cluster.run_with(80, _ => Set())
  cluster.expect_all_well()
  expect due_at == at(52s + 45s + stop_margin)
  expect cluster.times_told(five, :stop) == [51s] and cluster.first_takeover() is none
  expect cluster.times_told("e", :stay).first_where(time => time > 51s) == 65s
}

test "a node whose new start hasn't got through takes up no work on old reports that hear it" {
  var cluster = Cluster(five)
  bad_link = one_way("d", "e")
  cluster.restart_after["e"] = 100ms
  cluster.run_with(50, second => if second < 42 { stutter(second, bad_link, 0) } else { bad_link })

  // e starts again at 51.1 s. It goes mute at 57 s, and the reports that were on their way are
  // lost.
  cluster.delay(both_ways("a b c", "d e"), 6s)
  cluster.run_with(56, _ => bad_link)
  cluster.skips = one_way("a b c d", "e")
  cluster.run_with(61, _ => one_way("a b c d", "e"))

  // d hears it from 62 s, which the others only learn at 68 s.
  cluster.run_with(67, _ => one_way("a b c", "e"))
  expect cluster.times_told("e", :stop) == [51s] and cluster.first_takeover() == 67s
}

type Tenths = Int where 1 <= it <= 150
type Spell = Int where 0 <= it <= 30
type Lateness = Int where 1 <= it <= 10

// e is left out for its link with d, stops at 51 s, and starts again after each stop. The link
// heals. For a while a, b and c may not hear e, and then what it had sent them is lost.
test "no work is taken from a node that starts again, whenever that is and whoever learns of it" (
  restart_after: Tenths,
  does_e_hear_d: Bool,
  heals_after: Spell,
  mute: (Spell, Spell),
  lateness: Lateness,
  is_late: [Bool; 3],
) {
  set_time_limit(120s)
  var cluster = Cluster(five, Settings { stop_margin: (2 * lateness + 2) * 1s })
  cluster.restart_after["e"] = restart_after * 100ms
  bad_link = if does_e_hear_d { one_way("d", "e") } else { both_ways("d", "e") }
  cluster.run_with(39, second => stutter(second, bad_link, 0))
  for second in 40..=110 {
    cluster.late.clear()
    for i, links in [one_way("a", "d"), one_way("a", "e"), one_way("e", "a b c")] {
      if is_late[i] { cluster.delay(links, lateness * 1s) }
    }

    var down = if second < 45 + heals_after { bad_link } else { Links() }
    if 0 <= second - 50 - mute.0 < mute.1 { down.add_all(one_way("a b c", "e")) }
    cluster.skips = only_if(down.has_all(one_way("a b c d", "e")), one_way("a b c d", "e"))
    cluster.run_with(second, _ => down)
  }
}

// README.md's sum for `stop_margin`, with a call each second and no drift.
fn margin_for(lateness: Duration, lag: Duration = 0s, time_to_stop: Duration = 0s) -> Duration {
  2 * lateness + 2 * 1s + lag + time_to_stop
}

test "a margin that meets the sum is enough for reports that are twice 9 s late" {
  expect margin_for(6s) <= Settings {}.stop_margin
  var cluster = Cluster(five, Settings { stop_margin: max(margin_for(9s), 15s) })
  bad_link = one_way("c", "e")
  for second in 0..=150 {
    cluster.late.clear()
    if second is 12..=20 { cluster.delay(one_way("e", five), 9s) }
    if second is 65..=73 { cluster.delay(one_way("a", five), 9s) }
    cluster.run_with(second, _ => if second < 2 {
      bad_link
    } else {
      stutter(second, bad_link, 12, 50)
    })
  }

  expect cluster.first_takeover() is none and cluster.times_told(five, :stop).is_empty()
  expect margin_for(9s) == 20s
}

type Seconds = Int where 0 <= it <= 10
type Moments = Int where 0 <= it <= 4
type Phase = Int where 0 <= it <= 9

// e learns of its fault as late as it can. The flapping ends at about the time of its deadline,
// and a learns of that as late as it can.
test "no work is taken from a running node, with a margin that only just meets the sum" (
  kind: FaultKind,
  lateness: Seconds,
  lag: Moments,
  time_to_stop: Moments,
  phases: [Phase; 5],
  ends_early_by: Moments,
) {
  set_time_limit(120s)
  settings = Settings {
    settle_for: max(10, lateness + lag) * 1s,
    stop_margin: margin_for(lateness * 1s, lag * 1s, time_to_stop * 1s),
  }

  var cluster = Cluster(five, settings, phases: phases.map(phase => phase * 100ms))
  cluster.lags["e"] = lag * 1s
  cluster.time_to_stop = time_to_stop * 1s
  cluster.delay(one_way("e", five), lateness * 1s)
  e_with_c = Fault { kind, node: 4, peer: 2 }
  steady_from = 36 + max(lateness, lag) - ends_early_by
  for second in 0..=100 {
    if second == 30 {
      cluster.late.clear()
      cluster.lags.clear()
      cluster.delay(one_way("a", five), lateness * 1s)
    }

    is_down = second is 0 | 5 or (5 < second < steady_from and (steady_from - second) % 4 == 1)
    cluster.run_with(second, _ => only_if(is_down, e_with_c.links()))
  }
}
