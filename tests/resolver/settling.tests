// Tests what restarts the settling period, and what doesn't.
import /splitbrain {
  Resolver, Settings, TieBreaker, Verdict, c_is_lost, healthy, running, sees, sees_in,
}
import /src/helpers { all_up, at, cuts, names, reports_of }

test "a healthy node stays at once, and goes on staying while a report is missing" {
  var node = running("a")
  expect sees(edit node, healthy, 0s) == Verdict { action: :stay, reason: :all_reachable }
  expect sees(edit node, "a:", 1s) == Verdict { action: :stay, reason: :all_reachable }
  expect node.deadline is none
}

test "a node decides when the picture has settled, and the deadline then no longer applies" {
  var node = Resolver.new("a")
  expect sees(edit node, c_is_lost, 0s) == Verdict { action: :wait, reason: :settling(at(10s)) }
  expect sees(edit node, c_is_lost, 10s - 1us).action == :wait
  expect sees(edit node, c_is_lost, 10s).action == :stay
  expect sees(edit node, c_is_lost, 1h).action == :stay
}

test "a change in reachability restarts the settling period, but not the deadline" {
  var node = Resolver.new("a")
  _ = sees(edit node, "a: c, b:", 0s)
  expect sees(edit node, c_is_lost, 9s).reason == :settling(at(19s))
  expect sees(edit node, c_is_lost, 18s).action == :wait
  expect node.deadline == at(45s)
  expect sees(edit node, c_is_lost, 19s).action == :stay
}

test "a change in the member list restarts the settling period" {
  var node = Resolver.new("a"), members = all_up("a b c")
  _ = sees(edit node, c_is_lost, 0s)
  members["b"].status = :leaving
  expect sees_in(edit node, members, c_is_lost, 9s).reason == :settling(at(19s))
}

test "a report that's made again restarts nothing, and a change that's undone at once does" {
  var node = Resolver.new("a"), speaker = Resolver.new("b")
  members = all_up("a b c")
  var reports = reports_of(cuts("a: c"), members)
  reports["b"] = speaker.report(members, names("c"), at(0s))
  _ = node.observe(members, reports, at(0s))
  reports["b"] = speaker.report(members, names("x c b"), at(10s))
  expect node.observe(members, reports, at(10s)).action == :stay

  _ = speaker.report(members, names(""), at(11s))
  reports["b"] = speaker.report(members, names("c"), at(11s))
  expect node.observe(members, reports, at(11s)).reason == :settling(at(21s))
}

test "a change to another's list only restarts the settling period if it changes whom that hears" {
  var node = Resolver.new("a"), speaker = Resolver.new("b")
  members = all_up("a b c")
  var reports = reports_of(cuts("a: c"), members), leaving = members
  leaving["a"].status = :leaving
  reports["b"] = speaker.report(members, names("c"), at(0s))
  _ = node.observe(members, reports, at(0s))
  for list in [all_up("a b"), all_up("a b c x"), leaving] {
    reports["b"] = speaker.report(list, names("c x"), at(10s))
    expect node.observe(members, reports, at(10s)).takeover?.at == at(60s)
  }

  _ = speaker.report(all_up(each("b c", "a b c x")), names("c"), at(11s))
  reports["b"] = speaker.report(members, names("c"), at(12s))
  expect node.observe(members, reports, at(12s)).reason == :settling(at(22s))
}

test "a change isn't hidden by its node's starting again" {
  var node = Resolver.new("a")
  members = all_up("a b c")
  var reports = reports_of(cuts("a: c"), members)
  for start in [0s, 20s] {
    var speaker = Resolver.new("b")
    _ = speaker.report(members, names(""), at(start))
    reports["b"] = speaker.report(members, names("c"), at(start + 1s))
    expect node.observe(members, reports, at(start + 1s)).reason == :settling(at(start + 11s))
  }
}

test "a list in a new order, or news of strangers, doesn't restart the settling period" {
  var node = Resolver.new("a")
  _ = sees(edit node, c_is_lost, 0s)
  expect sees_in(edit node, all_up("c b a"), "x: a, b: x c, a: a c", 10s).action == :stay
}

test "lists that differ only over a lost member hold up a choice that turns on its vote" {
  // The three in zone a are picked first, with the bridge. They have the votes unless e1 counts.
  (short, long) = (all_up("a1 a2 a3 b1 c1 d1"), all_up("a1 a2 a3 b1 c1 d1 e1"))
  unheard = cuts("a1: c1 d1 e1, a2: c1 d1 e1, a3: c1 d1 e1, b1: e1, c1: e1, d1: e1")
  var reports = reports_of(unheard, short)
  reports["c1"] = reports_of(unheard, long)["c1"]
  for (me, members, differing) in [("a1", short, "c1"), ("c1", long, "a1 a2 a3 b1 d1")] {
    var node = Resolver.new(me, Settings { voters: :zones, tie_breaker: each(TieBreaker.all) })
    _ = node.observe(members, reports, at(0s))
    expect node.observe(members, reports, at(10s))
      == Verdict { action: :wait, reason: :lists_differ(names(differing)) }
  }
}
