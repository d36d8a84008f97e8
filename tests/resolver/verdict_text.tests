// Tests the line that a verdict gives for a log.
import /splitbrain {
  Resolver, Settings, Sides, Tally, Verdict, Vote, c_is_lost, healthy, sees, sees_in,
}
import /src/helpers { all_up }

fn explained(me: Str, ids: Str, reports: Str, settings: Settings = Settings {}) -> Text {
  var node = Resolver.new(me, settings)
  _ = sees_in(edit node, all_up(ids), reports, 0s)
  "{sees_in(edit node, all_up(ids), reports, 10s)}"
}

test "a verdict explains itself" {
  expect explained("a", "a b c", healthy) == "stay: no link is reported broken"
  expect explained("a", "a b c", "a: c") == "wait: there's no report from b"
  expect explained("a", "c b a", c_is_lost)
    == "stay: 2 members to 1 is a majority (together: a, b; lost: c)"
  expect explained("c", "a b c", "c: a b")
    == "stop: 1 member to 2 is no majority (together: c; lost: a, b)"
  expect explained("b", "a b", "b: a")
    == "stop: 1 member to 1 is a tie, lost to the lowest name (together: b; lost: a)"
  expect explained("c", "a b c", "a:, b: c, c:")
    == "stop: this node has a broken link with the group that was kept (together: a, b; singled out: c)"
  expect explained("a1", "a1 b1 b2", "a1: b1 b2", Settings {
    voters: :zones,
    tie_breaker: :witness,
  }) == "ask the witness: 1 zone to 1 is a tie (together: a1; lost: b1, b2)"
}

test "a verdict writes both of its counts with commas" {
  ids = List.filled_by(2000, n => "n{n.zero_pad(4)}")
  near = Set.of(ids[..1000])
  far = Set.of(ids[1000..])
  sides = Sides { ours: near, singled_out: Set(), lost: far }
  tally = Tally { ours: near, theirs: far }
  vote = Vote { sides, voters: :members, tally, outcome: :has_lowest_name }
  expect "{Verdict { action: :stay, reason: :voted(vote) }}".starts_with(
    "stay: 1,000 members to 1,000 is a tie, won by the lowest name"
  )
}

test "a verdict says when a takeover is due" {
  var node = Resolver.new("a")
  _ = sees(edit node, c_is_lost, 0s)
  _ = sees(edit node, c_is_lost, 10s)
  expect "{sees(edit node, c_is_lost, 60s)}".starts_with(
    "stay, and take over from c: 2 members to 1"
  )
}
