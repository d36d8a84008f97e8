// Tests the deadline, and that a stop is final.
import /splitbrain { Resolver, Verdict, c_is_lost, healthy, running, sees }
import /src/helpers { at, names }

test "a node whose picture never settles stops at its deadline" {
  var node = Resolver.new("a")
  for second in 0..45 {
    expect sees(edit node, if second % 2 == 0 { c_is_lost } else { "a: c, b:" }, second * 1s).action
      == :wait
  }

  expect sees(edit node, c_is_lost, 45s) == Verdict { action: :stop, reason: :deadline_passed }
}

test "a node stops at its deadline if a report never comes, even its own" {
  var node = Resolver.new("a")
  (reports, silent) = each(("a: c", "b"), ("b:, c:", "a"))
  _ = sees(edit node, reports, 0s)
  expect sees(edit node, reports, 44s).reason == :missing_reports(names(silent))
  expect sees(edit node, reports, 45s).action == :stop
}

test "a node that sleeps through its deadline stops, whatever it wakes up to" {
  var node = Resolver.new("a")
  _ = sees(edit node, c_is_lost, 0s)
  expect sees(edit node, each(healthy, c_is_lost), 45s).reason == :deadline_passed
}

test "a split that heals is forgotten, and the next one gets its own deadline" {
  var node = running("c")
  _ = sees(edit node, "c: a b", 0s)
  expect sees(edit node, healthy, 9s).reason == :settling(at(19s))
  expect sees(edit node, healthy, 19s - 1us).action == :wait
  expect sees(edit node, healthy, 19s).action == :stay
  expect sees(edit node, "c: a b", 60s).reason == :settling(at(70s))
  expect node.deadline == at(105s)
}

test "a node that was told to stop isn't revived when the network heals" {
  var node = Resolver.new("c")
  _ = sees(edit node, "c: a b", 0s)
  stop = sees(edit node, "c: a b", 10s)
  expect stop.action == :stop and sees(edit node, healthy, 11s) == stop
}

test "a node that has been removed from the list stops" {
  var node = Resolver.new("x")
  expect sees(edit node, healthy, 0s) == Verdict { action: :stop, reason: :not_a_member }
}
