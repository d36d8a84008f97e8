// Helpers for the tests in tests/resolver/, which show one resolver reports that are written by
// hand. The tests directly in tests/ run whole clusters, and tests/support/ has what those share.
import ./src/helpers { all_up, at, cuts, names, reports_of }

pub const healthy = "a:, b:, c:"
pub const c_is_lost = "a: c, b: c"

// What the node is told with this list, and reports written as `cuts` takes them.
pub fn sees_in(edit node: Resolver, members: Members, reports: Str, elapsed: Duration) -> Verdict {
  node.observe(members, reports_of(cuts(reports), members), at(elapsed))
}

// What a member of the cluster a, b, c is told.
pub fn sees(edit node: Resolver, reports: Str, elapsed: Duration) -> Verdict {
  sees_in(edit node, all_up("a b c"), reports, elapsed)
}

// A node whose cluster has been healthy for a while when the test's clock starts.
pub fn running(me: Str, ids: Str = "a b c", settings: Settings = Settings {}) -> Resolver
    fails SettingsError {
  var node = Resolver.new(me, settings)
  reports = reports_of(Map.of(names(ids).keys(), id => (id, Set<Id>())), all_up(ids))
  for elapsed in [-20s, -10s] { _ = node.observe(all_up(ids), reports, at(elapsed)) }
  expect node.verdict?.action == :stay
  node
}

// What node b of a and b is told when it can't hear a.
pub fn sees_tie(edit node: Resolver, elapsed: Duration) -> Verdict {
  sees_in(edit node, all_up("a b"), "b: a", elapsed)
}

// The node's next takeover is timed as if it had never had one.
pub fn forget_takeover(edit node: Resolver) { node.pending = none }
