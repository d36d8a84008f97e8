// Tests how soon a node goes by good news, once it hears members again.
import /splitbrain {
  Action, Resolver, Settings, TieBreaker, Verdict, c_is_lost, healthy, running, sees, sees_in,
}
import /src/helpers { all_up, at, cuts, names, reports_of }

// Node c makes its own report. Those of a and b say that all is well.
fn Resolver.detects(edit self, unheard: Str, elapsed: Duration) -> Verdict {
  members = all_up("a b c")
  var reports = reports_of(cuts("a:, b:"), members)
  reports["c"] = @report(members, names(unheard), at(elapsed))
  @observe(members, reports, at(elapsed))
}

// Its detector last got a and b back at 3 s, and their flapping ends at 7 s.
fn stuttered_node() -> Resolver {
  var node = running("c", "a b c", Settings { steady_for: 4s })
  for second in -1..=3 {
    _ = node.detects(if second % 2 == 0 { "a b" } else { "" }, second * 1s)
  }

  node
}

test "a node that has heard a majority all along stays as soon as a split heals" {
  var node = running("a", "a b c", Settings { tie_breaker: each(TieBreaker.all) })
  _ = sees(edit node, c_is_lost, 0s)
  expect sees(edit node, healthy, 1s).action == :stay and node.deadline is none
}

test "half of a cluster only stays as soon as a split heals if it has the lowest name" {
  (me, cut, tie_breaker, action) = each(
    ("a", "a: b", TieBreaker.lowest_name, Action.stay),
    ("b", "b: a", TieBreaker.lowest_name, Action.wait),
    ("a", "a: b", TieBreaker.witness, Action.wait),
  )
  var node = running(me, "a b", Settings { tie_breaker })
  _ = sees_in(edit node, all_up("a b"), cut, 0s)
  expect sees_in(edit node, all_up("a b"), "a:, b:", 1s).action == action
}

test "members that went unheard in turn are each doubted for a settling period" {
  var node = running("c")
  _ = sees(edit node, "a:, b:, c: a", 0s)
  _ = sees(edit node, "a:, b:, c: b", 1s)
  expect sees(edit node, healthy, 5s).action == :wait
  expect sees(edit node, healthy, 10s).action == :wait
  expect sees(edit node, healthy, 11s).action == :stay
}

test "a node that only hears the winners for a moment at a time stops before they take its work" {
  var winner = running("a"), loser = running("c")
  for second in 1..=61 {
    // Heartbeats get through to c now and then, but its reports of a and b date from before.
    _ = sees(edit loser, if second % 8 == 0 { healthy } else { "a:, b:, c: a b" }, second * 1s)
    _ = sees(edit winner, c_is_lost, second * 1s)
  }

  expect winner.verdict?.takeover?.is_due == true
  expect loser.verdict?.action == :stop
}

test "a member that flapped is doubted for a settling period after the detector got it back" {
  var node = stuttered_node()
  for second in 4..13 { expect node.detects("", second * 1s).action == :wait }
  expect node.detects("", 13s - 1us).action == :wait
  expect node.detects("", 13s) == Verdict { action: :stay, reason: :all_reachable }
}

test "a member that flapped is doubted from its last recovery, even one between two calls" {
  var node = stuttered_node()
  for unheard in ["a b", ""] { _ = node.report(all_up("a b c"), names(unheard), at(5s)) }
  for second in 9..15 { expect node.detects("", second * 1s).action == :wait }
  expect node.detects("", 15s).action == :stay
}

test "an early recovery doesn't shorten the doubts of a node that had no report of its own" {
  var node = stuttered_node()
  _ = sees(edit node, "a:, b:", 4s)
  for second in 5..15 { expect node.detects("", second * 1s).action == :wait }
  expect node.detects("", 15s).action == :stay
}
