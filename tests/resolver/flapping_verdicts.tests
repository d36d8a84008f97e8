// Tests what a node is told while the reports name members as flapping.
import /splitbrain { Answer, Resolver, Settings, TieBreaker, Verdict, sees_tie }
import /src/helpers { all_up, at, cuts, names, reports_of }

// d is singled out, and e is lost.
const d_and_e_are_out = "a: e, b: e, c: d e, d: c e, e: a b c d"

// What a member of the cluster a to e is told, when the reports also name these as flapping.
fn sees_flaps(edit node: Resolver, reports: Str, flapping: Str, elapsed: Duration) -> Verdict {
  members = all_up("a b c d e")
  node.observe(members, reports_of(cuts(reports), members, cuts(flapping)), at(elapsed))
}

fn settled(me: Str, reports: Str, flapping: Str) -> Verdict {
  var node = Resolver.new(me)
  _ = sees_flaps(edit node, reports, flapping, 0s)
  sees_flaps(edit node, reports, flapping, 10s)
}

test "a verdict says who flaps for the members in touch, whether they're kept or singled out" {
  verdict = settled("a", d_and_e_are_out, "a: e, c: d, d: c")
  expect verdict.reason is :voted(vote) and vote.sides.flapping == names("c d e")
  expect "{verdict}"
    == "stay: 3 members to 2 is a majority (together: a, b, c; singled out: d; lost: e; flapping: c, d, e)"
}

test "flapping names count for nothing if they're a lost member's, a stranger's or the namer's own" {
  expect "{settled("a", d_and_e_are_out, each("e: a b", "b: x", "b: b"))}"
    == "stay: 3 members to 2 is a majority (together: a, b, c; singled out: d; lost: e)"
}

test "a change only in whom the reports name as flapping restarts nothing" {
  var node = Resolver.new("a")
  _ = sees_flaps(edit node, d_and_e_are_out, "a: e", 0s)
  expect sees_flaps(edit node, d_and_e_are_out, "c: d", 10s).takeover?.at == at(60s)
}

test "a node that's singled out or outvoted waits while anyone flaps, until its deadline" {
  (me, flapping) = each(("d", "d: c"), ("d", "a: c"), ("e", "e: c"))
  var node = Resolver.new(me)
  _ = sees_flaps(edit node, d_and_e_are_out, flapping, 0s)
  verdict = sees_flaps(edit node, d_and_e_are_out, flapping, 10s)
  expect verdict == Verdict { action: :wait, reason: :left_out(names("c")) }
  expect "{verdict}" == "wait: this node is left out while links flap (flapping: c)"
  expect sees_flaps(edit node, d_and_e_are_out, flapping, 45s - 1us) == verdict
  expect sees_flaps(edit node, d_and_e_are_out, flapping, 45s).reason == :deadline_passed
}

test "a node that's left out stops if the only flapping names are those that count for nothing" {
  expect settled("d", d_and_e_are_out, each("e: a b", "b: x", "d: d")).reason is :singled_out(_)
  expect settled("e", d_and_e_are_out, each("a: e", "e: x", "e: e")).action == :stop
}

test "a node that loses a tie, by name or at the witness, waits until the flapping ends" {
  var node = Resolver.new("b", Settings { tie_breaker: each(TieBreaker.all) })
  members = all_up("a b")
  reports = reports_of(cuts("b: a"), members, cuts("b: a"))
  _ = node.observe(members, reports, at(0s))
  if node.observe(members, reports, at(10s)).action is :ask_witness(request) {
    node.hear_witness(Answer { request, is_granted: false })
  }

  expect node.observe(members, reports, at(11s)).reason == :left_out(names("a"))
  stop = sees_tie(edit node, 12s)
  expect stop.action == :stop and stop.reason is :voted(_)
}
