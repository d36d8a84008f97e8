// Tests a node that has a tie, and asks the witness.
import /splitbrain { Answer, Request, Resolver, Settings, sees_in, sees_tie }
import /src/helpers { all_up, names }

// Node b of two, which has lost a and is asking the witness after 10s.
fn tied_node() -> (Resolver, Request) {
  var node = Resolver.new("b", Settings { tie_breaker: :witness })
  _ = sees_tie(edit node, 0s)
  :ask_witness(request) = sees_tie(edit node, 10s).action else panic("a tie asks the witness")
  (node, request)
}

test "a grant holds, even if an answer to an old request comes after it" {
  (tied, request) = tied_node()
  var node = tied
  node.hear_witness(Answer { request, is_granted: true })
  node.hear_witness(Answer {
    request: Request { ..request, theirs: names("x") },
    is_granted: false,
  })

  expect sees_tie(edit node, 11s).action == :stay
}

test "a grant is forgotten when the picture changes, even if the same tie comes back" {
  (tied, request) = tied_node()
  var node = tied
  node.hear_witness(Answer { request, is_granted: true })
  expect sees_tie(edit node, 11s).action == :stay
  _ = sees_in(edit node, all_up("a b"), "a:, b:", 12s)
  expect sees_in(edit node, all_up("a b"), "a:, b:", 22s).action == :stay
  _ = sees_tie(edit node, 23s)
  expect sees_tie(edit node, 33s).action == :ask_witness(request)
}

test "a witness's answer that arrives while a new picture settles is ignored" {
  (tied, request) = tied_node()
  var node = tied
  _ = sees_in(edit node, all_up("a b"), "a: b, b: a", 11s)
  node.hear_witness(Answer { request, is_granted: each(true, false) })
  expect sees_in(edit node, all_up("a b"), "a: b, b: a", 21s).action == :ask_witness(request)
}

test "a node stops if the witness doesn't answer in time" {
  (tied, request) = tied_node()
  var node = tied
  expect sees_tie(edit node, 44s).action == :ask_witness(request)
  node.hear_witness(Answer { request, is_granted: true })
  expect sees_tie(edit node, 45s).reason == :deadline_passed
}
