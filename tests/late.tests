// Follows takeovers while reports are late. The fleet itself checks that no work is taken from a
// node that's doing it.
import splitbrain { Settings }
import ./fleet { Fleet }
import ./network { Links, both_ways, one_way }

const five = "a b c d e"

// Makes the calls up to and including second `end`, with the links that `down_at` gives.
fn Fleet.run_to(edit self, end: Int, down_at: fn(Int) -> Links) {
  for second in @now.seconds()..=end {
    @down = down_at(second)
    @run_until((second + 1) * 1s)
  }
}

// The links are down for 2 s in every 6, the first time at `from` and the last before `until`.
fn stutter(second: Int, links: Links, from: Int, until: Int = Int.max_value()) -> Links {
  if from <= second < until and (second - from) % 6 < 2 { links } else { Set() }
}

test "a takeover loses its time if its member saw one bad link heal before it saw the next" {
  (stop_margin, lateness) = each((15s, 6s), (25s, 6s), (25s, 7s), (25s, 8s), (25s, 9s))
  var fleet = Fleet(five, Settings { stop_margin })
  fleet.delay(both_ways("a c", "b d e"), lateness)
  fleet.run_to(160, second => {
    stutter(second, one_way("d", "e"), 0, 26).union(stutter(second, one_way("c", "e"), 30))
  })

  [stop] = fleet.times_told("e", :stop) else panic("e stops")
  expect fleet.times_told("a b c d", :stop).is_empty()
  expect fleet.first_takeover() is some(due) and due > stop
  if lateness == 6s { expect stop == 87s }
}
