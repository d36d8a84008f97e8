// Tests whose work is taken over, and when.
import /splitbrain {
  Answer, Resolver, Settings, Status, Takeover, TieBreaker, c_is_lost, forget_takeover, healthy,
  sees, sees_in,
}
import /src/helpers { all_up, at, cuts, names, reports_of }

const pictures: List<Text> = [
  "a:, b:, c:, d:", "a: d, b: d, c: d", "a: b d, b: d, c: d", "a:, b:, c: d, d: c",
  "a: c d, b: c d", "a: c, b: c, d: c",
]

type PictureIndex = Int where 0 <= it <= 5
type Pause = Int where 1 <= it <= 20

test "work is taken over once the others' deadline and the margin have passed" {
  var node = Resolver.new("a")
  reports = each(c_is_lost, "a:, b: c, c:")
  expect sees(edit node, reports, 0s).takeover is none
  expect sees(edit node, reports, 10s).takeover
    == Takeover { from: names("c"), at: at(60s), is_due: false }
  expect sees(edit node, reports, 60s - 1us).takeover?.is_due == false
  expect sees(edit node, reports, 60s).takeover?.is_due == true
}

test "work is taken from a lost member that's joining or leaving, and not from one that's here" {
  var node = Resolver.new("a"), members = all_up("a b c here lost")
  for id in ["here", "lost"] { members[id].status = each(Status.joining, Status.leaving) }
  reports = reports_of(cuts("a: lost, b: lost, c: lost, here: lost"), members)
  _ = node.observe(members, reports, at(0s))
  expect node.observe(members, reports, at(10s)).takeover?.from == names("lost")
}

test "a takeover is timed from the latest change, and not from the first" {
  var node = Resolver.new("a")
  _ = sees(edit node, "a: b, c: b", 0s)
  _ = sees(edit node, c_is_lost, 9s)
  expect sees(edit node, c_is_lost, 19s).takeover?.at == at(69s)
}

test "a takeover is canceled if the split heals first" {
  var node = Resolver.new("a")
  _ = sees(edit node, c_is_lost, 0s)
  expect sees(edit node, c_is_lost, 10s).takeover is not none
  expect sees(edit node, healthy, 60s).takeover is none
}

test "a deadline too far off to count never brings a takeover forward" {
  var node = Resolver.new("a", Settings { decide_within: Duration.from_seconds(Int.max_value()) })
  _ = sees(edit node, c_is_lost, 0s)
  expect sees(edit node, c_is_lost, 1_000_000h).takeover?.at == MonotonicTime.distant_future()
}

test "a verdict only differs from one that keeps no time by an earlier takeover" (
  tie_breaker: TieBreaker,
  spells: [(PictureIndex, Pause); 8],
) {
  var node = Resolver.new("a", Settings { tie_breaker }), forgetful = copy node, second = 0
  for (picture, pause) in spells {
    for _ in 0..pause {
      second += 1
      forget_takeover(edit forgetful)
      var verdict = sees_in(edit node, all_up("a b c d"), pictures[picture], second * 1s)
      plain = sees_in(edit forgetful, all_up("a b c d"), pictures[picture], second * 1s)
      if edit verdict.takeover is some(takeover) and plain.takeover is some(latest) {
        expect takeover.at <= latest.at and takeover.is_due == (at(second * 1s) >= takeover.at)
        takeover = Takeover { ..latest, from: takeover.from }
      }

      expect verdict == plain
      if verdict.action is :ask_witness(request) {
        node.hear_witness(Answer { request, is_granted: true })
        forgetful.hear_witness(Answer { request, is_granted: true })
      }
    }
  }
}
