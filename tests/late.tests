// Follows takeovers while reports are late. The fleet itself checks that no work is taken from a
// node that's doing it.
import splitbrain { Settings }
import ./fleet { Fleet }
import ./network { Links, both_ways, one_way }

const five = "a b c d e"

// Makes the calls up to and including second `end`, with the links that `down_at` gives.
fn Fleet.run_to(edit self, end: Int, down_at: fn(Int) -> Links) {
  for second in @now.seconds()..=end {
    @down = down_at(second)
    @run_until((second + 1) * 1s)
  }
}

// The links are down for 2 s in every 6, the first time at `from` and the last before `until`.
fn stutter(second: Int, links: Links, from: Int, until: Int = Int.max_value()) -> Links {
  if from <= second < until and (second - from) % 6 < 2 { links } else { Set() }
}

test "a takeover loses its time if its member saw one bad link heal before it saw the next" {
  (stop_margin, lateness) = each((15s, 6s), (25s, 6s), (25s, 7s), (25s, 8s), (25s, 9s))
  var fleet = Fleet(five, Settings { stop_margin })
  fleet.delay(both_ways("a c", "b d e"), lateness)
  fleet.run_to(160, second => {
    stutter(second, one_way("d", "e"), 0, 26).union(stutter(second, one_way("c", "e"), 30))
  })

  [stop] = fleet.times_told("e", :stop) else panic("e stops")
  expect fleet.times_told("a b c d", :stop).is_empty()
  expect fleet.first_takeover() is some(due) and due > stop
  if lateness == 6s { expect stop == 87s }
}

type Peer = Int where 0 <= it <= 3
type Offset = Int where 0 <= it <= 11

// Each of a to d in turn has the one bad link with e. The next begins to flap up to 11 s before the
// last one's flapping ends, or up to 3 s after.
test "no work is taken from a running node, as its bad link moves while reports are late" (
  is_far: [Bool; 4],
  first: Peer,
  turns: [(Peer, Offset); 2],
  is_two_way: Bool,
) {
  set_time_limit(120s)
  ids = ["a", "b", "c", "d"]
  var near = "", far = "e"
  for i, id in ids {
    if is_far[i] { far += " {id}" } else { near += " {id}" }
  }

  var fleet = Fleet(five, Settings { stop_margin: 22s })
  fleet.delay(both_ways(near, far), 10s)
  var spells: List<(Int, Int)> = [(first, 0)]
  for (peer, offset) in turns { spells.push((peer, spells[spells.size - 1].1 + 24 + offset)) }
  fleet.run_to(150, second => {
    var down = Links()
    for i, (peer, from) in spells {
      links = if is_two_way { both_ways(ids[peer], "e") } else { one_way(ids[peer], "e") }
      down.add_all(stutter(second, links, from, if i == turns.size { 150 } else { from + 26 }))
    }

    down
  })
}
