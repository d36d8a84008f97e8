import ./cluster { Status }
import ./helpers { all_up, cuts, names, reports_of }
import ./witness { Witness }

fn decided(
  me: Str,
  members: Members,
  reports: Str,
  tie_breaker: TieBreaker = :lowest_name,
  answer: Answer? = none,
) -> Verdict {
  unheard = cuts(reports)
  decide(me, members, unheard, reports_of(unheard, members), :members, tie_breaker, answer)
}

fn action_of(
  me: Str,
  ids: Str,
  reports: Str,
  tie_breaker: TieBreaker = :lowest_name,
  answer: Answer? = none,
) -> Action {
  decided(me, all_up(ids), reports, tie_breaker, answer).action
}

test "a majority stays and a minority stops, without asking the witness" {
  tie_breaker = each(TieBreaker.all)
  expect action_of("b", "a b c", "b: a, c: a", tie_breaker) == :stay
  expect action_of("a", "a b c", "a: b c", tie_breaker) == :stop
}

test "of two equal sides, the one with the lowest id stays" {
  expect action_of("d", "a b c d", "a: b c, d: b c") == :stay
  expect action_of("b", "a b c d", "b: a d, c: a d") == :stop
}

test "a tie waits for the witness, and goes by its answer" {
  request = Request { ours: names("b"), theirs: names("a") }
  expect action_of("b", "a b", "b: a", :witness) == :ask_witness(request)
  expect action_of("b", "a b", "b: a", :witness, Answer { request, is_granted: true }) == :stay
  expect action_of("b", "a b", "b: a", :witness, Answer { request, is_granted: false }) == :stop
}

test "the other side's grant is no use to this one" {
  theirs = Answer { request: Request { ours: names("a"), theirs: names("b") }, is_granted: true }
  expect action_of("b", "a b", "b: a", :witness, theirs) is :ask_witness(_)
}

test "a member that only one side lists doesn't get both sides a grant" {
  var left = all_up("a b x"), witness = Witness.new()
  left["x"].status = each(Status.joining, Status.leaving)
  :ask_witness(first) = decided("a", left, "a: b, x: b", :witness).action else panic("it's a tie")
  :ask_witness(second) = action_of("b", "a b", "b: a", :witness) else panic("it's a tie")

  // If both have lost before, the witness can only go by the requests being rivals.
  _ = witness.answer(Request { ours: names("z"), theirs: names(each("y", "a b")) })
  expect witness.answer(first).is_granted and not witness.answer(second).is_granted
}

test "a node that's singled out stops, though it hears a majority" {
  expect action_of("c", "a b c", "a:, b: c, c:") == :stop
  expect action_of(each("a", "b"), "a b c", "a:, b: c, c:") == :stay
}

test "nothing is decided until every member in touch has reported" {
  verdict = decided("a", all_up("a b c"), "a: c")
  expect verdict == Verdict { action: :wait, reason: :missing_reports(names("b")) }
}

test "of two sides that disagree about who has joined, only one stays" {
  // Each side would have a majority by the members that it knows to be up.
  var left = all_up("a b c d e"), right = all_up("a b c d e")
  for id in ["d", "e"] { left[id].status = :joining }
  reports = "a: c d e, b: c d e, c: a b, d: a b, e: a b"
  expect decided("a", left, reports).action == :stop
  expect decided("c", right, reports).action == :stay
}
