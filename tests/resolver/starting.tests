// Tests a node that has just started, or started again.
import json
import /splitbrain { Report, Resolver, Settings, Verdict, c_is_lost, healthy, sees, sees_in }
import /src/helpers { all_up, at, cuts, names, reports_of }

test "settings that could never work are refused" {
  expect Resolver.new("a", Settings { settle_for: -1s }) fails :negative_duration
  expect Resolver.new("a", Settings { stop_margin: -1s }) fails :negative_duration
  expect Resolver.new("a", Settings { steady_for: -1s }) fails :negative_duration
  expect Resolver.new("a", Settings { settle_for: 45s }) fails :no_time_to_decide
}

test "a node that has just started stays after a settling period, or at once if it's alone" {
  var node = Resolver.new("a"), alone = Resolver.new("a")
  expect sees(edit node, healthy, 0s).reason == :settling(at(10s))
  expect sees(edit node, healthy, 10s - 1us).action == :wait
  expect sees(edit node, healthy, 10s) == Verdict { action: :stay, reason: :all_reachable }
  expect sees_in(edit alone, all_up("a"), "a:", 0s).action == :stay
}

test "a node that has just started waits until the others have reported" {
  var node = Resolver.new("a")
  expect sees(edit node, "a:", 0s).action == :wait
  expect sees(edit node, "a:, b:", 1s).action == :wait
  expect sees(edit node, "a:, b:", 11s).reason == :missing_reports(names("c"))
  expect sees(edit node, healthy, 12s).action == :stay
}

test "a node that starts again while it briefly hears the winners isn't told to take up its work" {
  // Its reports of a and b come from d, which is cut off too, and date from before.
  var node = Resolver.new("c")
  expect sees_in(edit node, all_up("a b c d"), "a:, b:, c:, d:", 0s).action == :wait
}

test "a new node lets good news settle while a member is timing a takeover of its earlier run" {
  members = all_up("a b c")
  (has_seen_it, stays_at) = each((true, 31s), (false, 41s))
  var winner = Resolver.new("a"), node = Resolver.new("c")
  for elapsed in [0s, 10s] { _ = sees(edit winner, c_is_lost, elapsed) }

  var reports = reports_of(cuts("a:, b: c"), members)
  reports["c"] = node.report(members, Set(), at(20s))
  _ = node.observe(members, reports, at(20s))
  if has_seen_it { _ = winner.observe(members, reports, at(20s)) }
  reports["a"] = json.decode<Report>(json.encode(winner.report(members, Set(), at(31s))))
  reports["b"] = Report.first(members, Set(), at(0s))
  for second in 31..=41 {
    verdict = node.observe(members, reports, at(second * 1s))
    expect verdict.reason
      == if second * 1s < stays_at { :settling(at(41s)) } else { :all_reachable }
  }
}
