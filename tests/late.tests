// Follows takeovers while reports are late. The fleet itself checks that no work is taken from a
// node that's doing it.
import splitbrain { Settings }
import /src/helpers { at }
import ./fleet { Fleet }
import ./support/links { Fault, FaultKind, Links, both_ways, five, one_way, only_if }

// Makes the calls up to and including second `end`, with the links that `down_at` gives.
fn Fleet.run_to(edit self, end: Int, down_at: fn(Int) -> Links) {
  for second in @now.seconds()..=end {
    @down = down_at(second)
    @run_until((second + 1) * 1s)
  }
}

// The links are down for 2 s in every 6, the first time at `from` and the last before `until`.
fn stutter(second: Int, links: Links, from: Int, until: Int = Int.max_value()) -> Links {
  only_if(from <= second < until and (second - from) % 6 < 2, links)
}

test "a takeover loses its time if its member saw one bad link heal before it saw the next" {
  (stop_margin, lateness) = each((15s, 6s), (25s, 6s), (25s, 7s), (25s, 8s), (25s, 9s))
  var fleet = Fleet(five, Settings { stop_margin })
  fleet.delay(both_ways("a c", "b d e"), lateness)
  fleet.run_to(160, second => {
    stutter(second, one_way("d", "e"), 0, 26).union(stutter(second, one_way("c", "e"), 30))
  })

  [stop] = fleet.times_told("e", :stop) else panic("e stops")
  expect fleet.times_told("a b c d", :stop).is_empty()
  expect fleet.first_takeover() is some(due) and due > stop
  if lateness == 6s { expect stop == 87s }
}

type Peer = Int where 0 <= it <= 3
type Offset = Int where 0 <= it <= 11

// Each of a to d in turn has the one bad link with e. The next begins to flap up to 11 s before the
// last one's flapping ends, or up to 3 s after.
test "no work is taken from a running node, as its bad link moves while reports are late" (
  is_far: [Bool; 4],
  first: Peer,
  turns: [(Peer, Offset); 2],
  is_two_way: Bool,
) {
  set_time_limit(120s)
  ids = ["a", "b", "c", "d"]
  var near = "", far = "e"
  for i, id in ids {
    if is_far[i] { far += " {id}" } else { near += " {id}" }
  }

  var fleet = Fleet(five, Settings { stop_margin: 22s })
  fleet.delay(both_ways(near, far), 10s)
  var spells: List<(Int, Int)> = [(first, 0)]
  for (peer, offset) in turns { spells.push((peer, spells[spells.size - 1].1 + 24 + offset)) }
  fleet.run_to(150, second => {
    var down = Links()
    for i, (peer, from) in spells {
      links = if is_two_way { both_ways(ids[peer], "e") } else { one_way(ids[peer], "e") }
      down.add_all(stutter(second, links, from, if i == turns.size { 150 } else { from + 26 }))
    }

    down
  })
}

test "a takeover loses its time if its member starts again" {
  (stop_margin, late_until) = each((15s, 66), (20s, 73))
  var fleet = Fleet(five, Settings { stop_margin })
  fleet.restart_after["e"] = 1s
  fleet.run_to(64, second => stutter(second, both_ways("d", "e"), 0, 50))
  due_at = fleet.verdict("a").takeover?.at
  fleet.delay(one_way("a", five), 10s)
  fleet.run_to(late_until, _ => Set())
  fleet.late.clear()
  fleet.run_to(80, _ => Set())
  fleet.expect_all_well()
  expect due_at == at(52s + 45s + stop_margin)
  expect fleet.times_told(five, :stop) == [51s] and fleet.first_takeover() is none
  expect fleet.times_told("e", :stay).first_where(time => time > 51s) == 65s
}

test "a node whose new start hasn't got through takes up no work on old reports that hear it" {
  var fleet = Fleet(five)
  bad_link = one_way("d", "e")
  fleet.restart_after["e"] = 100ms
  fleet.run_to(50, second => if second < 42 { stutter(second, bad_link, 0) } else { bad_link })

  // e starts again at 51.1 s. It goes mute at 57 s, and the reports that were on their way are
  // lost.
  fleet.delay(both_ways("a b c", "d e"), 6s)
  fleet.run_to(56, _ => bad_link)
  fleet.delay(one_way("a b c d", "e"), 1h)
  fleet.run_to(61, _ => one_way("a b c d", "e"))

  // d hears it from 62 s, which the others only learn at 68 s.
  fleet.run_to(67, _ => one_way("a b c", "e"))
  expect fleet.times_told("e", :stop) == [51s] and fleet.first_takeover() == 67s
}

type Tenths = Int where 1 <= it <= 150
type Spell = Int where 0 <= it <= 30
type Lateness = Int where 1 <= it <= 10

// e is left out for its link with d, stops at 51 s, and starts again after each stop. The link
// heals. For a while a, b and c may not hear e, and then what it had sent them is lost.
test "no work is taken from a node that starts again, whenever that is and whoever learns of it" (
  restart_after: Tenths,
  does_e_hear_d: Bool,
  heals_after: Spell,
  mute: (Spell, Spell),
  lateness: Lateness,
  is_late: [Bool; 3],
) {
  set_time_limit(120s)
  var fleet = Fleet(five, Settings { stop_margin: (2 * lateness + 2) * 1s })
  fleet.restart_after["e"] = restart_after * 100ms
  bad_link = if does_e_hear_d { one_way("d", "e") } else { both_ways("d", "e") }
  fleet.run_to(39, second => stutter(second, bad_link, 0))
  for second in 40..=110 {
    fleet.late.clear()
    for i, links in [one_way("a", "d"), one_way("a", "e"), one_way("e", "a b c")] {
      if is_late[i] { fleet.delay(links, lateness * 1s) }
    }

    var down = if second < 45 + heals_after { bad_link } else { Links() }
    if 0 <= second - 50 - mute.0 < mute.1 { down.add_all(one_way("a b c", "e")) }
    if down.has_all(one_way("a b c d", "e")) { fleet.delay(one_way("a b c d", "e"), 1h) }
    fleet.run_to(second, _ => down)
  }
}

// README.md's sum for `stop_margin`, with a call each second and no drift.
fn margin_for(lateness: Duration, lag: Duration = 0s, time_to_stop: Duration = 0s) -> Duration {
  2 * lateness + 2 * 1s + lag + time_to_stop
}

test "a margin that meets the sum is enough for reports that are twice 9 s late" {
  expect margin_for(6s) <= Settings {}.stop_margin
  var fleet = Fleet(five, Settings { stop_margin: max(margin_for(9s), 15s) })
  bad_link = one_way("c", "e")
  for second in 0..=150 {
    fleet.late.clear()
    if second is 12..=20 { fleet.delay(one_way("e", five), 9s) }
    if second is 65..=73 { fleet.delay(one_way("a", five), 9s) }
    fleet.run_to(second, _ => if second < 2 { bad_link } else { stutter(second, bad_link, 12, 50) })
  }

  expect fleet.first_takeover() is none and fleet.times_told(five, :stop).is_empty()
  expect margin_for(9s) == 20s
}

type Seconds = Int where 0 <= it <= 10
type Moments = Int where 0 <= it <= 4
type Phase = Int where 0 <= it <= 9

// e learns of its fault as late as it can. The flapping ends at about the time of its deadline,
// and a learns of that as late as it can.
test "no work is taken from a running node, with a margin that only just meets the sum" (
  kind: FaultKind,
  lateness: Seconds,
  lag: Moments,
  time_to_stop: Moments,
  phases: [Phase; 5],
  ends_early_by: Moments,
) {
  set_time_limit(120s)
  settings = Settings {
    settle_for: max(10, lateness + lag) * 1s,
    stop_margin: margin_for(lateness * 1s, lag * 1s, time_to_stop * 1s),
  }

  var fleet = Fleet(five, settings, phases.map(phase => phase * 100ms))
  fleet.lags["e"] = lag * 1s
  fleet.time_to_stop = time_to_stop * 1s
  fleet.delay(one_way("e", five), lateness * 1s)
  e_with_c = Fault { kind, node: 4, peer: 2 }
  steady_from = 36 + max(lateness, lag) - ends_early_by
  for second in 0..=100 {
    if second == 30 {
      fleet.late.clear()
      fleet.lags.clear()
      fleet.delay(one_way("a", five), lateness * 1s)
    }

    is_down = second is 0 | 5 or (5 < second < steady_from and (steady_from - second) % 4 == 1)
    fleet.run_to(second, _ => only_if(is_down, e_with_c.links()))
  }
}
